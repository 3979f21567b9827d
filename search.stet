// The binary search that narrows a cut in every list at once.

import ./tournament { Tournament }

// Returns the cuts that lie `count` items further along the merged order. The lists have to have
// that many items left.
//
// Each round takes strides for as long as it's sure not to overshoot, and then halves the stride.
// With k lists, that's about k steps a round, for log2(count / k) rounds. Cuts only ever move
// forward, so they stay in order and add up even if the lists aren't sorted.
pub fn advance<T>(
  lists: [[T]],
  take cuts: List<Size>,
  count: Int,
  before: fn(T, T) -> Bool,
) -> List<Size> {
  if count == 0 { return cuts }

  // With powers of two, a round rereads half of the last round's items, and every search from the
  // start begins with the same ones, so many of them are still in the cache.
  var stride = 1
  while stride <= count / lists.size / 2 { stride *= 2 }

  var moved = cuts, left = count
  while left > 0 {
    var tournament = Tournament(lists, moved, stride, before)

    // If more than this many items are left to pass, some list has a whole stride of them. Its
    // entry lies before the final cut, and so does the winner, which comes no later.
    slack = lists.size * (stride - 1)
    while left > slack {
      _ = tournament.step(lists, before)
      left -= stride
    }

    moved = tournament.into_cuts()
    stride /= 2
  }

  moved
}
