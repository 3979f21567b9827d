// This file is only here for its proofs. A generic function is proved for the types and comparisons
// that the package calls it with, so these are those calls. `pairs` stands for any comparison at
// all: `x` comes before `y` if it has `(x, y)`.

part proofs/paging

import unicode
import ./bookmarks { are_tied, tie_count }
import ./cuts { ends, has_item, is_no_further, item_count, same_sum_same_cuts }
import ./model {
  are_merged_from, are_sorted, has_rank, merge_counts, merge_moves_forward, merge_splits,
  merged_cuts, precedes, split_orders_all,
}
import ./order { is_before }
import ./unmerged { Bookmark, Location, Page, Position, Share }

pub type Pairs = Set<(Int, Int)>

// The lists' sizes are ones that a machine could hold.
spec fn fit_in_memory(lists: [[Int]]) -> Bool {
  lists.size <= 1 << 40 and item_count(lists) <= 1 << 48
}

pub fn cuts_at(lists: [[Int]], rank: Int, pairs: Pairs) -> List<Size>? {
  proved require fit_in_memory(lists)
  claim never panics
  claim terminates

  unmerged.cuts_at(lists, rank, (x, y) => pairs.has((x, y)))
}

pub fn position_at(lists: [[Int]], rank: Int, pairs: Pairs) -> Position? {
  proved require fit_in_memory(lists)
  claim never panics
  claim terminates

  unmerged.position_at(lists, rank, (x, y) => pairs.has((x, y)))
}

pub fn item_at(lists: [[Int]], rank: Int, pairs: Pairs) -> Int? {
  proved require fit_in_memory(lists)
  claim never panics
  claim terminates

  try unmerged.item_at(lists, rank, (x, y) => pairs.has((x, y)))
}

// A cascade recurses. Its depth is limited by `most_runs`, but a claim can't say that the stack has
// room for that. So that part is only tested, here and in `page`.
pub fn slice(lists: [[Int]], start: Int, end: Int, pairs: Pairs) -> List<Int>? {
  proved require fit_in_memory(lists)
  claim never panics except ["deep recursion"]
  tested claim never panics
  claim terminates

  unmerged.slice(lists, start, end, (x, y) => pairs.has((x, y)))
}

pub fn page(lists: [[Int]], start: Int, limit: Int, pairs: Pairs) -> List<Int>? {
  proved require fit_in_memory(lists)
  claim never panics except ["deep recursion"]
  tested claim never panics
  claim terminates

  unmerged.page(lists, start, limit, (x, y) => pairs.has((x, y)))
}

pub fn shares(lists: [[Int]], count: Int, pairs: Pairs) -> List<Share>? {
  proved require fit_in_memory(lists) and count <= 1 << 48
  claim never panics
  claim terminates

  unmerged.shares(lists, count, (x, y) => pairs.has((x, y)))
}

// A share can always be read from the lists that were divided.
pub fn read_shares(lists: [[Int]], count: Int, pairs: Pairs) {
  proved require fit_in_memory(lists) and count <= 1 << 48
  claim never panics

  divided = unmerged.shares(lists, count, (x, y) => pairs.has((x, y))) else return
  for share in divided { _ = share.parts(lists) }
}

pub fn rank_of(lists: [[Int]], at: Position, pairs: Pairs) -> Int? {
  proved require fit_in_memory(lists)
  claim never panics
  claim terminates

  unmerged.rank_of(lists, at, (x, y) => pairs.has((x, y)))
}

pub fn rank_of_value(lists: [[Int]], value: Int, pairs: Pairs) -> Int {
  proved require fit_in_memory(lists)
  claim never panics
  claim terminates

  unmerged.rank_of_value(lists, value, (x, y) => pairs.has((x, y)))
}

pub fn locate(lists: [[Int]], bookmark: Bookmark<Int>, pairs: Pairs) -> Location? {
  proved require fit_in_memory(lists)
  claim never panics
  claim terminates

  unmerged.locate(lists, bookmark, (x, y) => pairs.has((x, y)))
}

pub fn bookmark_at(lists: [[Int]], rank: Int, pairs: Pairs) -> Bookmark<Int>? {
  proved require fit_in_memory(lists)
  claim never panics
  claim terminates

  unmerged.bookmark_at(lists, rank, (x, y) => pairs.has((x, y)))
}

pub fn next_page(lists: [[Int]], bookmark: Bookmark<Int>, limit: Int, pairs: Pairs) -> Page<Int>? {
  proved require fit_in_memory(lists)
  claim never panics
  claim terminates

  unmerged.next_page(lists, bookmark, limit, (x, y) => pairs.has((x, y)))
}

pub fn previous_page(
  lists: [[Int]],
  bookmark: Bookmark<Int>,
  limit: Int,
  pairs: Pairs,
) -> Page<Int>? {
  proved require fit_in_memory(lists)
  claim never panics
  claim terminates

  unmerged.previous_page(lists, bookmark, limit, (x, y) => pairs.has((x, y)))
}

pub fn next_grouped_page(
  lists: [[Int]],
  bookmark: Bookmark<Int>,
  limit: Int,
  pairs: Pairs,
) -> Page<Int>? {
  proved require fit_in_memory(lists)
  claim never panics
  claim terminates

  unmerged.next_grouped_page(lists, bookmark, limit, (x, y) => pairs.has((x, y)))
}

pub fn previous_grouped_page(
  lists: [[Int]],
  bookmark: Bookmark<Int>,
  limit: Int,
  pairs: Pairs,
) -> Page<Int>? {
  proved require fit_in_memory(lists)
  claim never panics
  claim terminates

  unmerged.previous_grouped_page(lists, bookmark, limit, (x, y) => pairs.has((x, y)))
}

// An importer proves the claims again for its own items and comparison. These two stand for the
// kinds that the prover finds harder than Ints: floats, and a comparison that builds a value.
pub fn call_on_floats(lists: [[F64]], n: Int, at: Position, value: F64, bookmark: Bookmark<F64>) {
  make_every_call(lists, n, at, value, bookmark, by_number)
}

pub fn call_on_text(lists: [[Text]], n: Int, at: Position, value: Text, bookmark: Bookmark<Text>) {
  make_every_call(lists, n, at, value, bookmark, by_lower_case)
}

fn by_number(a: F64, b: F64) -> Bool { a < b }
fn by_lower_case(a: Text, b: Text) -> Bool { unicode.lower(a) < unicode.lower(b) }

fn make_every_call<T: Copy>(
  lists: [[T]],
  n: Int,
  at: Position,
  value: T,
  bookmark: Bookmark<T>,
  before: fn(T, T) -> Bool,
) {
  _ = unmerged.cuts_at(lists, n, before)
  _ = unmerged.position_at(lists, n, before)
  _ = unmerged.item_at(lists, n, before)
  _ = unmerged.slice(lists, 0, n, before)
  _ = unmerged.page(lists, n, n, before)
  _ = unmerged.rank_of(lists, at, before)
  _ = unmerged.rank_of_value(lists, value, before)
  _ = unmerged.locate(lists, bookmark, before)
  _ = unmerged.bookmark_at(lists, n, before)
  _ = unmerged.next_page(lists, bookmark, n, before)
  _ = unmerged.previous_page(lists, bookmark, n, before)
  _ = unmerged.next_grouped_page(lists, bookmark, n, before)
  _ = unmerged.previous_grouped_page(lists, bookmark, n, before)
  divided = unmerged.shares(lists, n, before) else return
  for share in divided { _ = share.parts(lists) }
}

// The claims say `is_before` for the comparison's own answer.
pub proof fn is_before_is_the_comparison(a: Int, b: Int, pairs: Pairs) {
  claim is_before(a, b, (x, y) => pairs.has((x, y))) == pairs.has((a, b))
}

// Every claim about order only applies if `are_sorted` is true, so a slip that made it too strict
// would leave them all proved. Here 10 and 11 are different items that tie, and a list may be
// empty.
pub proof fn lists_with_ties_are_sorted(lists: [[Int]]) {
  require every list in lists {
    every later in 0..list.size {
      every earlier in 0..later { list[earlier] / 10 <= list[later] / 10 }
    }
  }

  claim are_sorted(lists, (x, y) => x / 10 < y / 10)
  claim every bookmark: Bookmark<Int> { bookmark.is_ordered_with(lists, (x, y) => x / 10 < y / 10) }
}

pub type TwoCuts = (List<Size>, List<Size>)

pub fn two_cuts(lists: [[Int]], earlier: Int, later: Int, pairs: Pairs) -> TwoCuts? {
  cuts_at_both(lists, earlier, later, (x, y) => pairs.has((x, y)))
}

fn cuts_at_both(
  lists: [[Int]],
  earlier: Int,
  later: Int,
  before: fn(Int, Int) -> Bool,
) -> TwoCuts? {
  // As the rank grows, no cut moves backward.
  claim if are_sorted(lists, before) and 0 <= earlier <= later <= item_count(lists) {
    result is some(both) and is_no_further(both.0, both.1)
  }

  // The merge's own cuts only move forward, and `cuts_at` claims to return those.
  proof if earlier <= later { merge_moves_forward(lists, earlier, later, before) }
  (try unmerged.cuts_at(lists, earlier, before), try unmerged.cuts_at(lists, later, before))
}

// A reader is shown the latest page of the lists `was`, and polls once they've become `now`.
pub data Feed<T> { was: [[T]], latest_limit: Size, is_grouped: Bool, now: [[T]] }

pub fn poll(feed: Feed<Int>, limit: Size, pairs: Pairs) -> Page<Int>? {
  poll_from_latest(feed, limit, (x, y) => pairs.has((x, y)))
}

fn poll_from_latest<T: Copy>(feed: Feed<T>, limit: Size, before: fn(T, T) -> Bool) -> Page<T>? {
  // If the feed was empty, the poll shows whatever has been added, from the first item on.
  claim if item_count(feed.was) == 0 and are_sorted(feed.now, before) {
    result is some(polled)
      and polled.items.size == min(limit, item_count(feed.now))
      and are_merged_from(feed.now, 0, polled.items, before)
  }

  latest = if feed.is_grouped {
    try unmerged.previous_grouped_page(feed.was, :end, feed.latest_limit, before)
  } else {
    try unmerged.previous_page(feed.was, :end, feed.latest_limit, before)
  }

  shown = try unmerged.next_page(feed.now, latest.after_last, limit, before)
  proof if item_count(feed.was) == 0 and are_sorted(feed.now, before) {
    start_has_rank_zero(feed.now, latest.after_last, shown.start, before)
  }

  shown
}

// A request for a page, with the lists as they are by then. `near` and `far` are where two items
// are that stay in their lists. The reader should come to `near` first, unless they're the same.
pub data Request<T> { lists: [[T]], limit: Size, is_grouped: Bool, near: Position, far: Position }

// The reader takes it that nothing follows an ordinary page that's short, or a grouped one that's
// also empty.
fn Request.ends_with(self, shown: Page<T>) -> Bool {
  shown.items.size < @limit and (not @is_grouped or shown.items.is_empty())
}

// The bookmark that each request sent, how often each item was seen, and how the last page ended.
pub data Reading<T> { sent: List<Bookmark<T>>, near_seen: Int, far_seen: Int, is_at_end: Bool }

pub fn read_pages(requests: [Request<Int>], is_forward: Bool, pairs: Pairs) -> Reading<Int> {
  page_through(requests, is_forward, (x, y) => pairs.has((x, y)))
}

// Pages from one end, through lists that may change in any other way between requests.
fn page_through<T: Copy>(
  requests: [Request<T>],
  is_forward: Bool,
  before: fn(T, T) -> Bool,
) -> Reading<T> {
  // Neither item is seen twice, `far` isn't seen first, and both have been by the end.
  claim if both_stay(requests, result.sent, is_forward, before) {
    result.sent.size == requests.size
      and Int(result.is_at_end) <= result.far_seen <= result.near_seen <= 1
  }

  var bookmark: Bookmark<T> = if is_forward { :start } else { :end }
  var sent = List<Bookmark<T>>(), near_seen = 0, far_seen = 0, is_at_end = false
  for _done, request in requests {
    invariant if _done == 0 {
      near_seen == 0
        and far_seen == 0
        and not is_at_end
        and if is_forward { bookmark is :start } else { bookmark is :end }
    }

    invariant if _done > 0 and both_stay(requests, sent, is_forward, before) {
      requests[_done - 1].has_passed(near_seen, far_seen, bookmark, is_forward, before)
        and Int(is_at_end) <= far_seen <= near_seen
        and bookmark.is_valid_for(requests[_done - 1].lists)
    }

    spec earlier = sent
    sent.push(bookmark)
    spec last = requests[max(_done - 1, 0)]
    prove if both_stay(requests, sent, is_forward, before) {
      both_stay(requests, earlier, is_forward, before)
        and request.follows(last, bookmark, is_forward, before)
    }

    proof if both_stay(requests, sent, is_forward, before) {
      staying_keeps_side(last.lists, last.near, request.lists, request.near, bookmark, before)
      staying_keeps_side(last.lists, last.far, request.lists, request.far, bookmark, before)
    }

    shown = turn_page(request, bookmark, is_forward, before) else break
    near_seen += shown.positions.count(at => at == request.near)
    far_seen += shown.positions.count(at => at == request.far)
    is_at_end = request.ends_with(shown)
    bookmark = if is_forward { shown.after_last } else { shown.before_first }
  }

  Reading { sent, near_seen, far_seen, is_at_end }
}

fn turn_page<T: Copy>(
  request: Request<T>,
  bookmark: Bookmark<T>,
  is_forward: Bool,
  before: fn(T, T) -> Bool,
) -> Page<T>? {
  claim (result is not none) == bookmark.is_valid_for(request.lists)
  spec is_on_track = bookmark.is_ordered_with(request.lists, before)
    and are_in_order(request.lists, request.near, request.far, is_forward, before)
  claim if is_on_track and result is some(shown) {
    request.is_answered_by(shown, bookmark, is_forward, before)
  }

  lists = request.lists
  shown = match (is_forward, request.is_grouped) {
    (true, false) => try unmerged.next_page(lists, bookmark, request.limit, before)
    (true, true) => try unmerged.next_grouped_page(lists, bookmark, request.limit, before)
    (false, false) => try unmerged.previous_page(lists, bookmark, request.limit, before)
    (false, true) => try unmerged.previous_grouped_page(lists, bookmark, request.limit, before)
  }

  proof if is_on_track {
    page_passes_its_items(lists, shown, request.near, bookmark, is_forward, before)
    page_passes_its_items(lists, shown, request.far, bookmark, is_forward, before)
    near_is_passed_first(lists, request.near, request.far, shown, is_forward, before)
  }

  shown
}

spec fn both_stay<T>(
  requests: [Request<T>],
  sent: [Bookmark<T>],
  is_forward: Bool,
  before: fn(T, T) -> Bool,
) -> Bool {
  opaque

  sent.size <= requests.size and every i, bookmark in sent {
    requests[i].follows(requests[max(i - 1, 0)], bookmark, is_forward, before)
  }
}

// The lists are sorted, none has been taken away, and both items have stayed since the last
// request.
spec fn Request.follows(
  self,
  last: Request<T>,
  bookmark: Bookmark<T>,
  is_forward: Bool,
  before: fn(T, T) -> Bool,
) -> Bool {
  @lists.size >= last.lists.size
    and bookmark.is_ordered_with(@lists, before)
    and are_in_order(@lists, @near, @far, is_forward, before)
    and stays(last.lists, last.near, @lists, @near, bookmark, before)
    and stays(last.lists, last.far, @lists, @far, bookmark, before)
}

// The item that was at `was_at` is now at `at`, and hasn't joined or left the ties that the
// bookmark counted.
spec fn stays<T>(
  was: [[T]],
  was_at: Position,
  lists: [[T]],
  at: Position,
  bookmark: Bookmark<T>,
  before: fn(T, T) -> Bool,
) -> Bool {
  has_item(was, was_at.list, was_at.index)
    and has_item(lists, at.list, at.index)
    and at.list == was_at.list
    and identical(lists[at.list][at.index], was[at.list][was_at.index])
    and is_counted(lists, at, bookmark, before) == is_counted(was, was_at, bookmark, before)
}

spec fn is_counted<T>(
  lists: [[T]],
  at: Position,
  bookmark: Bookmark<T>,
  before: fn(T, T) -> Bool,
) -> Bool {
  require has_item(lists, at.list, at.index)

  :among(value, list, count) = bookmark else return false
  list == at.list
    and are_tied(lists[list][at.index], value, before)
    and tie_count(lists[list][..at.index], value, before) < count
}

spec fn are_in_order<T>(
  lists: [[T]],
  near: Position,
  far: Position,
  is_forward: Bool,
  before: fn(T, T) -> Bool,
) -> Bool {
  (first, second) = if is_forward { (near, far) } else { (far, near) }
  (first == second and has_item(lists, first.list, first.index))
    or precedes(lists, first.list, first.index, second.list, second.index, before)
}

// A slip that made `follows` too strict would leave the claim proved too. Here the reader has seen
// the first 4 of the second list, and everything before that has then expired.
pub proof fn expiring_items_are_allowed(
  last: Request<Int>,
  request: Request<Int>,
  bookmark: Bookmark<Int>,
) {
  require last.lists == [[1, 4], [2, 4, 4, 9]], request.lists == [[], [4, 4, 9]]
  require last.near == Position { list: 1, index: 1 }, last.far == Position { list: 1, index: 2 }
  require request.near == Position { list: 1, index: 0 },
    request.far == Position { list: 1, index: 1 }
  require bookmark == :among(4, 1, 1)
  claim request.follows(last, bookmark, true, (x, y) => x < y)
}
