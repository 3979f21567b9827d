// The binary search that narrows a cut in every list at once.

part proofs/search

import ./bits { bits, fewer_bits }
import ./cuts { fits, gaps_add_up, is_no_further, item_count, same_sum_same_cuts }
import ./model {
  are_sorted, is_split, merge_counts, merge_moves_forward, merge_splits, merged_cuts,
  split_orders_all,
}
import ./position { goes_first }
import ./tournament { Tournament, has_first_entry }

// Returns the cuts that lie `count` items further along the merged order. The lists have to have
// that many items left.
//
// Each round takes strides for as long as it's sure not to overshoot, and then halves the stride.
// With k lists, that's about k steps a round, for log2(count / k) rounds. Cuts only ever move
// forward, so they stay in order and add up even if the lists aren't sorted.
internal fn advance<T>(
  lists: [[T]],
  take cuts: List<Size>,
  count: Int,
  before: fn(T, T) -> Bool,
) -> List<Size> {
  proved require fits(lists, cuts) and 0 <= count <= item_count(lists) - cuts.sum()
  spec start = old cuts
  spec is_on_track = are_sorted(lists, before) and start == merged_cuts(lists, start.sum(), before)
  spec goal = merged_cuts(lists, start.sum() + count, before)
  spec per_round = lists.size + 2 * lists.size * bits(lists.size)
  claim goes_first.calls.size <= bits(count) * per_round
  claim if is_on_track { result == goal }
  claim fits(lists, result) and result.sum() == cuts.sum() + count and is_no_further(cuts, result)

  if count == 0 { return cuts }

  // With powers of two, a round rereads half of the items of the one before, and every search from
  // the start begins with the same ones, so many of them are still in the cache.
  var stride: Size = 1
  while stride <= count / lists.size / 2 { stride *= 2 }

  proof fewer_bits(stride, count)

  proof merge_counts(lists, start.sum() + count, before)
  proof merge_moves_forward(lists, start.sum(), start.sum() + count, before)
  proof if is_on_track { merge_splits(lists, start.sum() + count, before) }
  var moved = cuts, left = count
  while left > 0 {
    // The cuts have moved by all but `left` items, and have never gone past the goal.
    invariant left >= 0 and (left == 0 or stride >= 1)
    invariant fits(lists, moved) and is_no_further(start, moved)
    invariant moved.sum() + left == start.sum() + count
    invariant if is_on_track { is_no_further(moved, goal) }
    invariant left <= 2 * lists.size * stride
    invariant goes_first.calls.size + bits(stride) * per_round <= bits(count) * per_round
    decreases stride

    var tournament = Tournament(lists, moved, stride, before)

    // If more than this many items are left to pass, some list has a whole stride of them. Its
    // entry lies before the final cut, and so does the winner, which comes no later.
    slack = lists.size * (stride - 1)
    spec so_far = goes_first.calls.size
    spec left_at_first = left
    spec var steps = 0
    while left > slack {
      invariant left + steps * stride == left_at_first and 0 <= steps <= 2 * lists.size
      invariant goes_first.calls.size <= so_far + steps * bits(lists.size)
      invariant left >= 0 and tournament.is_sound(lists) and tournament.stride == stride
      invariant tournament.cuts.sum() + left == start.sum() + count
      invariant tournament.is_fair(lists, before)
      invariant if is_on_track { is_no_further(tournament.cuts, goal) }

      spec behind = tournament.cuts
      _winner = tournament.step(lists, before)
      proof if is_on_track {
        winner_is_short_of_goal(lists, behind, goal, stride, _winner.list, before)
      }

      left -= stride
      spec steps += 1
    }

    // A round takes at most 2k steps, and uses up one of the stride's bits.
    prove steps * bits(lists.size) <= 2 * lists.size * bits(lists.size)
    prove bits(stride) * per_round == bits(stride / 2) * per_round + per_round
    moved = tournament.into_cuts()
    stride /= 2
  }

  proof if is_on_track { same_sum_same_cuts(moved, goal) }
  moved
}
