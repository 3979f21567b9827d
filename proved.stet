// This file is only here for its proofs. A generic function is proved for the types and comparisons
// that the package calls it with, so these are those calls.

import ./unmerged { Position, Share }

// Any comparison at all: `a` comes before `b` if `pairs` says so.
pub fn with_any_comparison(lists: [[Int]], pairs: Set<(Int, Int)>, a: Int, b: Int, at: Position) {
  _ = unmerged.cuts_at(lists, a, (x, y) => pairs.has((x, y)))
  _ = unmerged.item_at(lists, a, (x, y) => pairs.has((x, y)))
  _ = unmerged.page(lists, a, b, (x, y) => pairs.has((x, y)))
  _ = unmerged.shares(lists, a, (x, y) => pairs.has((x, y)))
  _ = unmerged.rank_of(lists, at, (x, y) => pairs.has((x, y)))
  _ = unmerged.rank_of_value(lists, a, (x, y) => pairs.has((x, y)))
}
