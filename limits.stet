// How the claims count comparisons, and the limit that they put on them.

import ./bits { bits, fewer_bits }

// A claim can't count the calls of a closure, so the searches and the tournament make every
// comparison through this. Only the tests would count one that went around it.
internal inline fn compare<T>(a: T, b: T, before: fn(T, T) -> Bool) -> Bool { before(a, b) }

// The most comparisons that finding the cuts at this rank takes, in k lists of any length.
pub spec fn search_limit(k: Int, rank: Int) -> Int {
  (bits(rank) + 3) * ((6 * k + 9) * (bits(k) + 2))
}

// The most comparisons that finding a rank takes, in k lists that have `total` items in all.
pub spec fn rank_limit(k: Int, total: Int) -> Int { k * (bits(total) + 1) }

pub proof fn earlier_rank_has_lower_limit(k: Int, earlier: Int, later: Int) {
  require k >= 0, earlier <= later
  claim search_limit(k, earlier) <= search_limit(k, later)

  // The limit only depends on the rank through its number of digits.
  fewer_bits(earlier, later)
}

pub proof fn fewer_lists_have_lower_limit(k: Int, total: Int, more_lists: Int, more_items: Int) {
  require 0 <= k <= more_lists, total <= more_items
  claim rank_limit(k, total) <= rank_limit(more_lists, more_items)
}
