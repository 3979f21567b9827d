// This file is only here for its proofs. A generic function is proved for the types and comparisons
// that the package calls it with, so these are those calls. `pairs` stands for any comparison at
// all: `x` comes before `y` if it has `(x, y)`.

import ./cuts { is_no_further, item_count }
import ./model { are_sorted, merge_moves_forward }
import ./unmerged { Bookmark, Location, Page, Position, Share }

pub type Pairs = Set<(Int, Int)>

// The lists' sizes are ones that a machine could hold.
spec fn fit_in_memory(lists: [[Int]]) -> Bool {
  lists.size <= 1 << 40 and item_count(lists) <= 1 << 48
}

pub fn cuts_at(lists: [[Int]], rank: Int, pairs: Pairs) -> List<Size>? {
  proved require fit_in_memory(lists)
  claim never panics
  claim terminates

  unmerged.cuts_at(lists, rank, (x, y) => pairs.has((x, y)))
}

pub fn position_at(lists: [[Int]], rank: Int, pairs: Pairs) -> Position? {
  proved require fit_in_memory(lists)
  claim never panics
  claim terminates

  unmerged.position_at(lists, rank, (x, y) => pairs.has((x, y)))
}

pub fn item_at(lists: [[Int]], rank: Int, pairs: Pairs) -> Int? {
  proved require fit_in_memory(lists)
  claim never panics
  claim terminates

  try unmerged.item_at(lists, rank, (x, y) => pairs.has((x, y)))
}

// A cascade recurses. Its depth is limited by `most_runs`, but a claim can't say that the stack has
// room for that. So that part is only tested, here and in `page`.
pub fn slice(lists: [[Int]], start: Int, end: Int, pairs: Pairs) -> List<Int>? {
  proved require fit_in_memory(lists)
  claim never panics except ["deep recursion"]
  tested claim never panics
  claim terminates

  unmerged.slice(lists, start, end, (x, y) => pairs.has((x, y)))
}

pub fn page(lists: [[Int]], start: Int, limit: Int, pairs: Pairs) -> List<Int>? {
  proved require fit_in_memory(lists)
  claim never panics except ["deep recursion"]
  tested claim never panics
  claim terminates

  unmerged.page(lists, start, limit, (x, y) => pairs.has((x, y)))
}

pub fn shares(lists: [[Int]], count: Int, pairs: Pairs) -> List<Share>? {
  proved require fit_in_memory(lists) and count <= 1 << 48
  claim never panics
  claim terminates

  unmerged.shares(lists, count, (x, y) => pairs.has((x, y)))
}

pub fn rank_of(lists: [[Int]], at: Position, pairs: Pairs) -> Int? {
  proved require fit_in_memory(lists)
  claim never panics
  claim terminates

  unmerged.rank_of(lists, at, (x, y) => pairs.has((x, y)))
}

pub fn rank_of_value(lists: [[Int]], value: Int, pairs: Pairs) -> Int {
  proved require fit_in_memory(lists)
  claim never panics
  claim terminates

  unmerged.rank_of_value(lists, value, (x, y) => pairs.has((x, y)))
}

pub fn locate(lists: [[Int]], bookmark: Bookmark<Int>, pairs: Pairs) -> Location? {
  proved require fit_in_memory(lists)
  claim never panics
  claim terminates

  unmerged.locate(lists, bookmark, (x, y) => pairs.has((x, y)))
}

pub fn bookmark_at(lists: [[Int]], rank: Int, pairs: Pairs) -> Bookmark<Int>? {
  proved require fit_in_memory(lists)
  claim never panics
  claim terminates

  unmerged.bookmark_at(lists, rank, (x, y) => pairs.has((x, y)))
}

pub fn next_page(lists: [[Int]], bookmark: Bookmark<Int>, limit: Int, pairs: Pairs) -> Page<Int>? {
  proved require fit_in_memory(lists)
  claim never panics
  claim terminates

  unmerged.next_page(lists, bookmark, limit, (x, y) => pairs.has((x, y)))
}

pub fn previous_page(
  lists: [[Int]],
  bookmark: Bookmark<Int>,
  limit: Int,
  pairs: Pairs,
) -> Page<Int>? {
  proved require fit_in_memory(lists)
  claim never panics
  claim terminates

  unmerged.previous_page(lists, bookmark, limit, (x, y) => pairs.has((x, y)))
}

// Every claim about order only applies if `are_sorted` is true, so a slip that made it too strict
// would leave them all proved. Here 10 and 11 are different items that tie, and a list may be
// empty.
pub proof fn lists_with_ties_are_sorted(lists: [[Int]]) {
  require every list in lists {
    every later in 0..list.size {
      every earlier in 0..later { list[earlier] / 10 <= list[later] / 10 }
    }
  }

  claim are_sorted(lists, (x, y) => x / 10 < y / 10)
}

pub type TwoCuts = (List<Size>, List<Size>)

pub fn two_cuts(lists: [[Int]], earlier: Int, later: Int, pairs: Pairs) -> TwoCuts? {
  cuts_at_both(lists, earlier, later, (x, y) => pairs.has((x, y)))
}

fn cuts_at_both(
  lists: [[Int]],
  earlier: Int,
  later: Int,
  before: fn(Int, Int) -> Bool,
) -> TwoCuts? {
  // As the rank grows, no cut moves backward.
  claim if are_sorted(lists, before) and 0 <= earlier <= later <= item_count(lists) {
    result is some(both) and is_no_further(both.0, both.1)
  }

  // The merge's own cuts only move forward, and `cuts_at` claims to return those.
  proof if earlier <= later { merge_moves_forward(lists, earlier, later, before) }
  (try unmerged.cuts_at(lists, earlier, before), try unmerged.cuts_at(lists, later, before))
}
