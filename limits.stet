// The limits on work that the claims use, none of which leaves room to scan a long list. A *step*
// is one iteration of a loop, or 16 bytes that are copied. Nothing here is compiled.

import ./bits { bits, fewer_bits }

// The most steps that finding the cuts at this rank takes, in k lists.
pub spec fn search_limit(k: Int, rank: Int) -> Int {
  (bits(rank) + 3) * (6 * (k + 2) * (bits(k) + 4))
}

// The most steps that finding a rank takes, in k lists. No binary search has more than 64 rounds.
pub spec fn rank_limit(k: Int) -> Int { 150 * (k + 1) }

// The most steps that each share takes, in k lists that have `total` items.
pub spec fn share_limit(k: Int, total: Int) -> Int { search_limit(k, total) + 8 * k + 20 }

pub proof fn earlier_rank_has_lower_limit(k: Int, earlier: Int, later: Int) {
  require k >= 0, earlier <= later
  claim search_limit(k, earlier) <= search_limit(k, later)

  fewer_bits(earlier, later)
}
