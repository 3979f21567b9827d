import ./plain_merge { Key, by_key, merged, sorted_lists }

type Stride = Int where 1 <= it <= 3

test "it merges the last item of each stride, and ties go to the earlier list" (
  keys: List<List<Key>>,
  stride: Stride,
) {
  owned = sorted_lists(keys)
  lists = owned.map(list => list[..])
  var tournament = Tournament(lists, List.filled(lists.size, 0), stride, by_key)
  for item in merged(owned).filter(item => (item.index + 1) % stride == 0) {
    expect tournament.step(lists, by_key) == Position { list: item.list, index: item.index }
    expect tournament.cuts[item.list] == item.index + 1
  }
}

test "it starts from the cuts that it's given" {
  lists: [[Int]] = [[1, 2, 8, 9], [3, 4, 5, 6]]
  var tournament = Tournament(lists, [1, 1], 2, (a, b) => a < b)
  expect tournament.step(lists, (a, b) => a < b) == Position { list: 1, index: 2 }
  expect tournament.step(lists, (a, b) => a < b) == Position { list: 0, index: 2 }
  expect tournament.cuts == [3, 3]
}
