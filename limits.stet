// The limits on work that the claims use, none of which grows with the lists' lengths. A *step* is
// one iteration of a loop, or 16 bytes that are copied. Nothing here is compiled.

import ./bits { bits }

// The most steps that finding the cuts at this rank takes, in k lists.
pub spec fn search_limit(k: Int, rank: Int) -> Int {
  (bits(rank) + 3) * (6 * (k + 2) * (bits(k) + 4))
}
