// The binary search that narrows a cut in every list at once.

import ./tournament { Tournament }

// Returns the cuts that lie `count` items further along the merged order. The lists have to have
// that many items left.
//
// Each round takes long strides for as long as it's sure not to overshoot, which at least halves
// what's left. With k lists, that's about k steps a round, for log2(count / k) rounds. Cuts only
// ever move forward, so they stay in order and add up even if the lists aren't sorted.
pub fn advance<T>(
  lists: [[T]],
  take cuts: List<Size>,
  count: Int,
  before: fn(T, T) -> Bool,
) -> List<Size> {
  var moved = cuts, left = count
  while left > 0 {
    stride = left.ceil_div(2 * lists.size)
    var tournament = Tournament(lists, moved, stride, before)

    // If more than this many items are left to pass, some list has a whole stride of them. Its
    // entry lies before the final cut, and so does the winner, which comes no later.
    slack = lists.size * (stride - 1)
    while left > slack {
      _ = tournament.step(lists, before)
      left -= stride
    }

    moved = tournament.into_cuts()
  }

  moved
}
