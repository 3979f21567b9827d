// Merges the items that come after some cuts.

import ./position { Position }
import ./tournament { Tournament }

// Seats each list's first item after its cut. There has to be one.
fn tournament_at<T>(lists: [[T]], cuts: [Size]) -> Tournament<T> {
  from lists

  filled = lists.first_where(items => not items.is_empty()) else panic("there is an item")
  var tournament = Tournament<T>.new(lists.size, filled[0])
  for list, items in lists {
    if cuts[list] < items.size { tournament.enter(list, items[cuts[list]]) }
  }

  tournament
}

// Returns where the first item after the cuts is. There has to be one.
internal fn next_position<T>(lists: [[T]], cuts: [Size], before: fn(T, T) -> Bool) -> Position {
  var tournament = tournament_at(lists, cuts)
  list = (tournament.play(lists.size, before) else panic("there is an item")).seat
  Position { list, index: cuts[list] }
}

// Returns copies of the first `count` items after the cuts. There have to be that many.
internal fn next_items<T: Copy>(
  lists: [[T]],
  take cuts: List<Size>,
  count: Size,
  before: fn(T, T) -> Bool,
) -> List<T> {
  var merged = List<T>()
  if count == 0 { return merged }
  merged.reserve_exact(count)
  var tournament = tournament_at(lists, cuts)
  var winner = tournament.play(lists.size, before) else panic("there is an item")
  loop {
    merged.push(winner.item)
    if merged.size == count { return merged }
    list = winner.seat
    items = lists[list]
    cut = cuts[list] + 1
    cuts[list] = cut
    items.prefetch(cut + 3)
    winner = if cut < items.size {
      tournament.replace(list, items[cut], before)
    } else {
      tournament.retire(list, before) else panic("there are enough items")
    }
  }
}
