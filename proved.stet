// This file is only here for its proofs. A generic function is proved for the types and comparisons
// that the package calls it with, so these are those calls. `pairs` stands for any comparison at
// all: `x` comes before `y` if it has `(x, y)`.
//
// Its parts in rules/ prove the rules that take several calls, and check the claims' definitions.

part rules/cuts_move_forward, rules/definitions, rules/paging, rules/polling, proofs/paging

import unicode
import ./bookmarks { are_tied, tie_count }
import ./cuts { ends, has_item, is_no_further, item_count, same_sum_same_cuts }
import ./model {
  are_merged_from, are_sorted, has_rank, merge_counts, merge_moves_forward, merge_splits,
  merged_cuts, precedes, split_orders_all,
}
import ./order { is_before }
import ./unmerged { Bookmark, Location, Page, Position, Share }

pub type Pairs = Set<(Int, Int)>

// The lists' sizes are ones that a machine could hold.
spec fn fit_in_memory(lists: [[Int]]) -> Bool {
  lists.size <= 1 << 40 and item_count(lists) <= 1 << 48
}

pub fn cuts_at(lists: [[Int]], rank: Int, pairs: Pairs) -> List<Size>? {
  proved require fit_in_memory(lists)
  claim never panics
  claim terminates

  unmerged.cuts_at(lists, rank, (x, y) => pairs.has((x, y)))
}

pub fn position_at(lists: [[Int]], rank: Int, pairs: Pairs) -> Position? {
  proved require fit_in_memory(lists)
  claim never panics
  claim terminates

  unmerged.position_at(lists, rank, (x, y) => pairs.has((x, y)))
}

pub fn item_at(lists: [[Int]], rank: Int, pairs: Pairs) -> Int? {
  proved require fit_in_memory(lists)
  claim never panics
  claim terminates

  try unmerged.item_at(lists, rank, (x, y) => pairs.has((x, y)))
}

// A cascade recurses. Its depth is limited by `most_runs`, but a claim can't say that the stack has
// room for that. So that part is only tested, here and in `page`.
pub fn slice(lists: [[Int]], start: Int, end: Int, pairs: Pairs) -> List<Int>? {
  proved require fit_in_memory(lists)
  claim never panics except ["deep recursion"]
  tested claim never panics
  claim terminates

  unmerged.slice(lists, start, end, (x, y) => pairs.has((x, y)))
}

pub fn page(lists: [[Int]], start: Int, limit: Int, pairs: Pairs) -> List<Int>? {
  proved require fit_in_memory(lists)
  claim never panics except ["deep recursion"]
  tested claim never panics
  claim terminates

  unmerged.page(lists, start, limit, (x, y) => pairs.has((x, y)))
}

pub fn shares(lists: [[Int]], count: Int, pairs: Pairs) -> List<Share>? {
  proved require fit_in_memory(lists) and count <= 1 << 48
  claim never panics
  claim terminates

  unmerged.shares(lists, count, (x, y) => pairs.has((x, y)))
}

// A share can always be read from the lists that were divided.
pub fn read_shares(lists: [[Int]], count: Int, pairs: Pairs) {
  proved require fit_in_memory(lists) and count <= 1 << 48
  claim never panics

  divided = unmerged.shares(lists, count, (x, y) => pairs.has((x, y))) else return
  for share in divided { _ = share.parts(lists) }
}

pub fn rank_of(lists: [[Int]], at: Position, pairs: Pairs) -> Int? {
  proved require fit_in_memory(lists)
  claim never panics
  claim terminates

  unmerged.rank_of(lists, at, (x, y) => pairs.has((x, y)))
}

pub fn rank_of_value(lists: [[Int]], value: Int, pairs: Pairs) -> Int {
  proved require fit_in_memory(lists)
  claim never panics
  claim terminates

  unmerged.rank_of_value(lists, value, (x, y) => pairs.has((x, y)))
}

pub fn locate(lists: [[Int]], bookmark: Bookmark<Int>, pairs: Pairs) -> Location? {
  proved require fit_in_memory(lists)
  claim never panics
  claim terminates

  unmerged.locate(lists, bookmark, (x, y) => pairs.has((x, y)))
}

pub fn bookmark_at(lists: [[Int]], rank: Int, pairs: Pairs) -> Bookmark<Int>? {
  proved require fit_in_memory(lists)
  claim never panics
  claim terminates

  unmerged.bookmark_at(lists, rank, (x, y) => pairs.has((x, y)))
}

pub fn next_page(lists: [[Int]], bookmark: Bookmark<Int>, limit: Int, pairs: Pairs) -> Page<Int>? {
  proved require fit_in_memory(lists)
  claim never panics
  claim terminates

  unmerged.next_page(lists, bookmark, limit, (x, y) => pairs.has((x, y)))
}

pub fn previous_page(
  lists: [[Int]],
  bookmark: Bookmark<Int>,
  limit: Int,
  pairs: Pairs,
) -> Page<Int>? {
  proved require fit_in_memory(lists)
  claim never panics
  claim terminates

  unmerged.previous_page(lists, bookmark, limit, (x, y) => pairs.has((x, y)))
}

pub fn next_grouped_page(
  lists: [[Int]],
  bookmark: Bookmark<Int>,
  limit: Int,
  pairs: Pairs,
) -> Page<Int>? {
  proved require fit_in_memory(lists)
  claim never panics
  claim terminates

  unmerged.next_grouped_page(lists, bookmark, limit, (x, y) => pairs.has((x, y)))
}

pub fn previous_grouped_page(
  lists: [[Int]],
  bookmark: Bookmark<Int>,
  limit: Int,
  pairs: Pairs,
) -> Page<Int>? {
  proved require fit_in_memory(lists)
  claim never panics
  claim terminates

  unmerged.previous_grouped_page(lists, bookmark, limit, (x, y) => pairs.has((x, y)))
}

// An importer proves the claims again for its own items and comparison. These two stand for the
// kinds that the prover finds harder than Ints: floats, and a comparison that builds a value.
pub fn call_on_floats(lists: [[F64]], n: Int, at: Position, value: F64, bookmark: Bookmark<F64>) {
  make_every_call(lists, n, at, value, bookmark, by_number)
}

pub fn call_on_text(lists: [[Text]], n: Int, at: Position, value: Text, bookmark: Bookmark<Text>) {
  make_every_call(lists, n, at, value, bookmark, by_lower_case)
}

fn by_number(a: F64, b: F64) -> Bool { a < b }
fn by_lower_case(a: Text, b: Text) -> Bool { unicode.lower(a) < unicode.lower(b) }

fn make_every_call<T: Copy>(
  lists: [[T]],
  n: Int,
  at: Position,
  value: T,
  bookmark: Bookmark<T>,
  before: fn(T, T) -> Bool,
) {
  _ = unmerged.cuts_at(lists, n, before)
  _ = unmerged.position_at(lists, n, before)
  _ = unmerged.item_at(lists, n, before)
  _ = unmerged.slice(lists, 0, n, before)
  _ = unmerged.page(lists, n, n, before)
  _ = unmerged.rank_of(lists, at, before)
  _ = unmerged.rank_of_value(lists, value, before)
  _ = unmerged.locate(lists, bookmark, before)
  _ = unmerged.bookmark_at(lists, n, before)
  _ = unmerged.next_page(lists, bookmark, n, before)
  _ = unmerged.previous_page(lists, bookmark, n, before)
  _ = unmerged.next_grouped_page(lists, bookmark, n, before)
  _ = unmerged.previous_grouped_page(lists, bookmark, n, before)
  divided = unmerged.shares(lists, n, before) else return
  for share in divided { _ = share.parts(lists) }
}
