import ./plain_merge { Item, Key, by_key, merged, sorted_lists }

test "its winners are a stable merge's items, until every seat is empty" (keys: List<List<Key>>) {
  lists = sorted_lists(keys)
  all = merged(lists)
  var tournament = Tournament<Item>.new(lists.size, all.first() else return)
  for seat, items in lists {
    if items.first() is some(item) { tournament.enter(seat, item) }
  }

  var winner = tournament.play(lists.size, by_key, :forward)
  for item in all {
    expect winner?.item == item and winner?.seat == item.list
    winner = match lists[item.list].get(item.index + 1) {
      some(next) => tournament.replace(item.list, next, by_key, :forward)
      none => tournament.retire(item.list, by_key, :forward)
    }
  }

  expect winner is none
}

test "it can be played again, with other seats and another comparison" {
  var tournament = Tournament<Int>.new(3, 0)
  for seat, item in [5, 1, 9] { tournament.enter(seat, item) }
  expect tournament.play(3, (a, b) => a < b, :forward)?.seat == 1
  expect tournament.retire(1, (a, b) => a < b, :forward)?.seat == 0

  tournament.enter(1, 7)
  tournament.vacate(2)
  expect tournament.play(3, (a, b) => a > b, :forward)?.seat == 1
}

test "going backward, the last item wins, and a tie still goes to the lower seat" {
  var tournament = Tournament<Int>.new(3, 0)
  for seat, item in [5, 9, 9] { tournament.enter(seat, item) }
  expect tournament.play(3, (a, b) => a < b, :backward)?.seat == 1
  expect tournament.replace(1, 7, (a, b) => a < b, :backward).seat == 2
  expect tournament.retire(2, (a, b) => a < b, :backward)?.seat == 1
}
