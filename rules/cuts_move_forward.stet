// When a later rank is asked for, no cut moves backward.

part of proved

pub type TwoCuts = (List<Size>, List<Size>)

pub fn two_cuts(lists: [[Int]], earlier: Int, later: Int, pairs: Pairs) -> TwoCuts? {
  cuts_at_both(lists, earlier, later, (x, y) => pairs.has((x, y)))
}

fn cuts_at_both(
  lists: [[Int]],
  earlier: Int,
  later: Int,
  before: fn(Int, Int) -> Bool,
) -> TwoCuts? {
  // As the rank grows, no cut moves backward.
  claim if are_sorted(lists, before) and 0 <= earlier <= later <= item_count(lists) {
    result is some(both) and is_no_further(both.0, both.1)
  }

  // The merge's own cuts only move forward, and `cuts_at` claims to return those.
  proof if earlier <= later { merge_moves_forward(lists, earlier, later, before) }
  (try unmerged.cuts_at(lists, earlier, before), try unmerged.cuts_at(lists, later, before))
}
