// Merges the items that come after some cuts.

import ./position { Position }
import ./tournament { Tournament }

// Items are merged as borrows, and then copied this many at a time. Copying one that owns memory
// often misses the cache, and in a loop of its own, those misses overlap.
const batch_size = 8192

// Seats each list's first item after its cut. There has to be one.
fn tournament_at<T>(lists: [[T]], cuts: [Size]) -> Tournament<T> {
  from lists

  filled = lists.first_where(items => not items.is_empty()) else panic("there is an item")
  var tournament = Tournament<T>.new(lists.size, filled[0])
  for list, items in lists {
    if cuts[list] < items.size { tournament.enter(list, items[cuts[list]]) }
    items.prefetch(cuts[list] + 2)
  }

  tournament
}

// Returns where the first item after the cuts is. There has to be one.
internal fn next_position<T>(lists: [[T]], cuts: [Size], before: fn(T, T) -> Bool) -> Position {
  var tournament = tournament_at(lists, cuts)
  list = (tournament.play(lists.size, before) else panic("there is an item")).seat
  Position { list, index: cuts[list] }
}

// Returns copies of the first `count` items after the cuts. There have to be that many.
internal fn next_items<T: Copy>(
  lists: [[T]],
  take cuts: List<Size>,
  count: Size,
  before: fn(T, T) -> Bool,
) -> List<T> {
  var merged = List<T>()
  if count == 0 { return merged }
  merged.reserve_exact(count)
  filled = lists.first_where(items => not items.is_empty()) else panic("there is an item")
  var batch = List<read T>.filled(min(count, batch_size), filled[0])
  while merged.size < count {
    size = min(count - merged.size, batch_size)
    merge_by_tournament(lists, edit cuts, edit batch[..size], before)
    for item in batch[..size] { merged.push(item) }
  }

  merged
}

// Fills `out` with the next items after the cuts, and moves the cuts past them.
fn merge_by_tournament<T>(
  lists: [[T]],
  edit cuts: [Size],
  edit out: [read T],
  before: fn(T, T) -> Bool,
) {
  from lists

  var tournament = tournament_at(lists, cuts), done: Size = 0
  var winner = tournament.play(lists.size, before) else panic("there is an item")
  loop {
    list = winner.seat
    items = lists[list]
    var cut = cuts[list] + 1
    out[done] = winner.item
    done += 1

    // An item that ties with the winner would win too, so it needs no matches.
    while done < out.size and cut < items.size and not before(winner.item, items[cut]) {
      out[done] = items[cut]
      done += 1
      cut += 1
    }

    cuts[list] = cut
    if done == out.size { return }
    items.prefetch(cut + 3)
    winner = if cut < items.size {
      tournament.replace(list, items[cut], before)
    } else {
      tournament.retire(list, before) else panic("there are enough items")
    }
  }
}
