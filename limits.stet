// The limits that the claims put on the number of comparisons. Nothing here is compiled.

import ./bits { bits, fewer_bits }

// The most comparisons that this many rounds of the search for cuts take, in k lists.
pub spec fn rounds_limit(k: Int, rounds: Int) -> Int {
  opaque

  claim if k >= 0 and rounds >= 0 { result >= 0 }

  rounds * k * (1 + 2 * bits(k))
}

// The most comparisons that finding the cuts at this rank takes, in k lists of any length. There's
// a round for each stride, from one that covers the rank down to 1. The sixteenth is there because
// the longer strides fall a little short of powers of two.
pub spec fn cuts_limit(k: Int, rank: Int) -> Int { rounds_limit(k, bits(rank + rank / 16) + 1) }

// The most comparisons that one binary search of this many items takes.
pub spec fn binary_search_limit(size: Int) -> Int { bits(size) + 1 }

// The most comparisons that finding a rank takes, in k lists that have `total` items in all.
pub spec fn rank_limit(k: Int, total: Int) -> Int { k * binary_search_limit(total) }

// The most comparisons that locating a bookmark takes. It may search its own list twice.
pub spec fn locate_limit(k: Int, total: Int) -> Int { (k + 1) * binary_search_limit(total) }

// The most that it takes to find the item at a rank, and then one end of its ties.
pub spec fn ties_limit(k: Int, total: Int) -> Int {
  cuts_limit(k, total) + 2 * k + locate_limit(k, total)
}

// The most that it takes to merge a page of this size from its cuts, and make its two bookmarks.
pub spec fn merge_page_limit(k: Int, total: Int, size: Int) -> Int {
  k + size * bits(k) + 2 * binary_search_limit(total)
}

// A next page is merged from its bookmark's cuts.
pub spec fn next_page_limit(k: Int, total: Int, size: Int) -> Int {
  locate_limit(k, total) + merge_page_limit(k, total, size)
}

// A previous page also has to search for the cuts where it starts.
pub spec fn previous_page_limit(k: Int, total: Int, size: Int) -> Int {
  next_page_limit(k, total, size) + cuts_limit(k, total)
}

pub proof fn fewer_rounds_have_lower_limit(k: Int, fewer: Int, more: Int) {
  require k >= 0, fewer <= more
  claim rounds_limit(k, fewer) <= rounds_limit(k, more)
}

pub proof fn earlier_rank_has_lower_limit(k: Int, earlier: Int, later: Int) {
  require k >= 0, earlier <= later
  claim cuts_limit(k, earlier) <= cuts_limit(k, later)

  // The limit only depends on the rank through its number of digits.
  fewer_bits(earlier + earlier / 16, later + later / 16)
}

pub proof fn fewer_lists_have_lower_limit(k: Int, total: Int, more_lists: Int, more_items: Int) {
  require 0 <= k <= more_lists, total <= more_items
  claim rank_limit(k, total) <= rank_limit(more_lists, more_items)
}
