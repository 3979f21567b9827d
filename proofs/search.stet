// Why the search never overshoots.

part of search

// The winner's entry lies before the goal. If it didn't, no entry would, since they all come later.
// Each list would then have less than a stride to go, and more than that is left.
proof fn winner_is_short_of_goal<T>(
  lists: [[T]],
  cuts: [Int],
  goal: [Int],
  stride: Int,
  winner: Int,
  before: fn(T, T) -> Bool,
) {
  require are_sorted(lists, before), is_split(lists, goal, before), fits(lists, cuts), stride >= 1
  require has_first_entry(lists, cuts, stride, winner, before)
  require goal.sum() - cuts.sum() > lists.size * (stride - 1)
  claim cuts[winner] + stride <= goal[winner]

  if cuts[winner] + stride > goal[winner] {
    // An entry before the goal would precede the winner's, which is after it.
    prove every i in 0..lists.size { goal[i] - cuts[i] <= stride - 1 } by {
      split_orders_all(
        lists,
        goal,
        i,
        cuts[i] + stride - 1,
        winner,
        cuts[winner] + stride - 1,
        before,
      )
    }

    gaps_add_up(cuts, goal, stride - 1)
  }
}
