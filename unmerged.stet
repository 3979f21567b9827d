// Finds any position, slice or equal division of several sorted lists' combined order, without
// building the merged list.
//
// The combined order is that of a stable merge: ties go to the earlier list, and each list keeps
// its own order. An item's *rank* is its index in that order, counting from 0.
//
// `before(a, b)` says whether `a` comes strictly before `b`, as it does for `sort_with`, so compare
// with `<` or `>` and never with `<=`. Each list has to be sorted by it. That isn't checked, since
// it would take a scan.

pub module

part proofs/unmerged

import ./bits { bits }
import ./bookmarks { beside_is_at_rank, bookmark_splits, just_after, just_before }
import ./counting { are_divided, count_ahead, count_before, count_divides, count_up_to }
import ./cuts {
  are_countable, ends, fits, has_item, is_no_further, item_count, item_of, same_sum_same_cuts,
}
import ./groups {
  item_is_ordered_with_lists, ranks_tie, ties_end_at_bookmark, ties_start_at_bookmark,
}
import ./limits {
  compare, earlier_rank_has_lower_limit, fewer_lists_have_lower_limit, locate_limit, page_limit,
  rank_limit, rounds_limit, search_limit, ties_limit,
}
import ./merging { next_items, next_position, next_positions }
import ./model {
  are_merged_from, are_sorted, has_rank, is_split, least_is_next, merged_cuts, merged_item,
  precedes, precedes_chains, split_is_merged,
}
import ./order { is_before }
import ./position
import ./search { find_cuts, find_later_cuts }

// Where an item is: `lists[position.list][position.index]`.
pub type Position = position.Position

// Borrows each list as a slice, which is how the other functions take them. No item is copied.
pub fn borrow_all<T>(lists: [List<T>]) -> List<[T]> {
  claim result.size == lists.size and every i, list in lists { identical(result[i], list[..]) }

  lists.map(list => list[..])
}

// The number of items in all the lists together.
pub fn total_size<T>(lists: [[T]]) -> Int {
  claim result == item_count(lists)

  lists.sum(list => list.size)
}

// Returns a cut for each list, such that the first `rank` items of the combined order are those in
// `lists[i][..cuts[i]]`. Returns none unless `0 <= rank <= total_size(lists)`.
pub fn cuts_at<T>(lists: [[T]], rank: Int, before: fn(T, T) -> Bool) -> List<Size>? {
  claim (result is not none) == (0 <= rank <= item_count(lists))
  claim result is none or are_countable(lists)
  claim if result is some(cuts) { fits(lists, cuts) and cuts.sum() == rank }
  claim if result is some(cuts) and are_sorted(lists, before) {
    cuts == merged_cuts(lists, rank, before)
  }

  // It never scans.
  claim if succeeds { compare.calls.size <= search_limit(lists.size, rank) }
  claim if succeeds and every list in lists { 3 * list.size <= rank } {
    compare.calls.size <= rounds_limit(lists.size, bits(rank))
  }

  if rank < 0 or rank > total_size(lists) { return none }
  found = find_cuts(lists, rank, before)
  proof if are_sorted(lists, before) { split_is_merged(lists, found, before) }
  found
}

// Returns where the item of this rank is, or none unless `0 <= rank < total_size(lists)`.
pub fn position_at<T>(lists: [[T]], rank: Int, before: fn(T, T) -> Bool) -> Position? {
  claim (result is not none) == (0 <= rank < item_count(lists))
  claim result is none or are_countable(lists)
  claim if result is some(found) { has_item(lists, found.list, found.index) }
  claim if result is some(found) and are_sorted(lists, before) {
    has_rank(lists, found.list, found.index, rank, before)
  }

  claim if succeeds {
    compare.calls.size <= search_limit(lists.size, rank) + 2 * lists.size
  }

  if rank >= total_size(lists) { return none }
  next_position(lists, try cuts_at(lists, rank, before), before)
}

// Returns the item of this rank without copying it, or none unless `0 <= rank < total_size(lists)`.
pub fn item_at<T>(lists: [[T]], rank: Int, before: fn(T, T) -> Bool) -> read T? {
  claim (result is not none) == (0 <= rank < item_count(lists))
  claim result is none or are_countable(lists)
  claim if result is some(item) and are_sorted(lists, before) {
    identical(some(item), merged_item(lists, rank, before))
  }

  claim if succeeds {
    compare.calls.size <= search_limit(lists.size, rank) + 2 * lists.size
  }

  found = try position_at(lists, rank, before)
  lists[found.list][found.index]
}

// Returns copies of the items whose ranks are `start..end`, in order. Only those items are merged.
// Returns none unless `0 <= start <= end <= total_size(lists)`.
pub fn slice<T: Copy>(lists: [[T]], start: Int, end: Int, before: fn(T, T) -> Bool) -> List<T>? {
  claim (result is not none) == (0 <= start <= end <= item_count(lists))
  claim if result is some(found) { found.size == end - start }
  claim if result is some(found) and are_sorted(lists, before) {
    are_merged_from(lists, start, found, before)
  }

  if end < start or end > total_size(lists) { return none }
  next_items(lists, try cuts_at(lists, start, before), end - start, before)
}

// Like `slice`, but returns at most `limit` items, so the last page may be short or empty. Returns
// none if `limit` is negative, or unless `0 <= start <= total_size(lists)`.
pub fn page<T: Copy>(lists: [[T]], start: Int, limit: Int, before: fn(T, T) -> Bool) -> List<T>? {
  claim (result is not none) == (0 <= start <= item_count(lists) and limit >= 0)
  claim if result is some(found) { found.size == min(limit, item_count(lists) - start) }
  claim if result is some(found) and are_sorted(lists, before) {
    are_merged_from(lists, start, found, before)
  }

  total = total_size(lists)
  if start < 0 or start > total or limit < 0 { return none }
  slice(lists, start, start + min(limit, total - start), before)
}

// Returns the rank of the item at this position, or none if there's no item there.
pub fn rank_of<T>(lists: [[T]], at: Position, before: fn(T, T) -> Bool) -> Int? {
  claim (result is not none) == has_item(lists, at.list, at.index)
  claim if result is some(rank) { 0 <= rank < item_count(lists) }
  claim if result is some(rank) and are_sorted(lists, before) {
    has_rank(lists, at.list, at.index, rank, before)
  }

  claim if succeeds {
    compare.calls.size <= rank_limit(lists.size, item_count(lists))
  }

  item = try (try lists.get(at.list)).get(at.index)
  proof if are_sorted(lists, before) { counts_give_rank(lists, at, before) }
  prove item_count(lists)
    == item_count(lists[..at.list]) + lists[at.list].size + item_count(lists[at.list + 1..])
  spec others = item_count(lists[..at.list]) + item_count(lists[at.list + 1..])
  proof fewer_lists_have_lower_limit(lists.size - 1, others, lists.size, item_count(lists))
  at.index + count_ahead(lists[..at.list], lists[at.list + 1..], item, before)
}

// Returns how many items come strictly before `value`, which needn't be in any list. That's the
// rank of the first item that ties with it, or else of the first item after it.
pub fn rank_of_value<T>(lists: [[T]], value: T, before: fn(T, T) -> Bool) -> Int {
  claim 0 <= result <= item_count(lists)
  claim if are_sorted(lists + [[value]], before) {
    result == lists.sum(list => list.count(item => is_before(item, value, before)))
  }

  claim if succeeds {
    compare.calls.size <= rank_limit(lists.size, item_count(lists))
  }

  count_ahead([], lists, value, before)
}

// One worker's part of the combined order: the items whose ranks are `start..end`. In list i, those
// are the items at `start_cuts[i]..end_cuts[i]`.
pub data Share { start: Int, end: Int, start_cuts: List<Size>, end_cuts: List<Size> }

// Divides the combined order into `count` consecutive shares, or returns none if `count` is less
// than 1. If they can't all be equal, the earlier ones get one item more than the rest, so with
// fewer items than shares the last are empty.
pub fn shares<T>(lists: [[T]], count: Int, before: fn(T, T) -> Bool) -> List<Share>? {
  claim (result is not none) == (count >= 1)
  claim if result is some(divided) { divided.size == count }
  claim if result is some(divided) { covers_once(divided, lists) }
  claim if result is some(divided) {
    every i, share in divided {
      share.end - share.start == share_size(item_count(lists), count, i)
    }
  }

  // No worker gets two items more than another.
  claim if result is some(divided) {
    every one in divided {
      every other in divided { one.end - one.start <= other.end - other.start + 1 }
    }
  }

  claim if result is some(divided) and are_sorted(lists, before) {
    every share in divided { share.is_cut_as_merged(lists, before) }
  }

  claim if succeeds {
    compare.calls.size <= max(count, 0) * search_limit(lists.size, item_count(lists))
  }

  if count < 1 { return none }
  total = total_size(lists)
  var all = List<Share>(), start = 0, cuts = List<Size>.filled(lists.size, 0)
  for number in 0..count {
    // The shares so far are even, and cover everything before `cuts`.
    invariant all.size == number and start == number * (total / count) + min(number, total % count)
    invariant compare.calls.size <= number * search_limit(lists.size, total)
    invariant fits(lists, cuts) and cuts.sum() == start

    // Each share lies inside the lists.
    invariant every i in 0..number { all[i].is_part_of(lists) }

    // In sorted lists, all of the cuts are the merge's.
    invariant if are_sorted(lists, before) {
      is_split(lists, cuts, before) and every share in all { share.is_cut_as_merged(lists, before) }
    }

    // Each share begins where the one before it ended.
    invariant every i in 1..number { all[i].follows(all[i - 1]) }
    invariant if number == 0 {
      cuts.all(cut => cut == 0)
    } else {
      all[0].start == 0
        and all[0].start_cuts.all(cut => cut == 0)
        and all[number - 1].end == start
        and all[number - 1].end_cuts == cuts
    }

    size = total / count + Int(number < total % count)
    proof earlier_rank_has_lower_limit(lists.size, size, total)

    // Going on from the last share's cuts is quicker than a new search, and it means that shares
    // can't overlap or leave a gap even if the lists aren't sorted.
    end_cuts = find_later_cuts(lists, cuts, size, before)
    proof if are_sorted(lists, before) {
      split_is_merged(lists, cuts, before)
      split_is_merged(lists, end_cuts, before)
    }

    all.push(Share { start, end: start + size, start_cuts: cuts, end_cuts })
    start += size
    cuts = end_cuts
  }

  proof same_sum_same_cuts(cuts, ends(lists))
  all
}

// Borrows this share's part of each list. The parts are sorted lists themselves, so they can be
// passed to any function here. Pass the lists that were divided. It panics if a cut doesn't fit.
pub fn Share.parts<T>(self, lists: [[T]]) -> List<[T]> {
  from lists
  claim fits(lists, @end_cuts) and is_no_further(@start_cuts, @end_cuts)
  claim result.size == lists.size
  claim every i, part in result { identical(part, lists[i][@start_cuts[i]..@end_cuts[i]]) }

  // A caller that may only panic explicitly would have to prove a `require`, and often couldn't.
  is_inside = @start_cuts.size == lists.size
    and @end_cuts.size == lists.size
    and every i, list in lists { @start_cuts[i] <= @end_cuts[i] <= list.size }
  if not is_inside { panic("a share's cuts have to lie inside its lists") }
  List.filled_by(lists.size, i => lists[i][@start_cuts[i]..@end_cuts[i]])
}

// A gap in the combined order, which keeps its place while the lists gain and lose items. It's
// `:start`, `:end`, `:before(value)`, `:after(value)` or `:among(value, list, count)`.
//
// The last has the first `count` of the value's ties in that list behind it. If those ties change,
// the count stands, so another tie may be skipped or seen again.
pub type Bookmark<T> = bookmarks.Bookmark<T>

// Where a bookmark is in some lists. The `rank` items behind it are those in `lists[i][..cuts[i]]`.
pub data Location { cuts: List<Size>, rank: Int }

// Returns where the bookmark is in these lists, or none if it has a negative count or names a list
// that doesn't exist.
pub fn locate<T>(lists: [[T]], bookmark: Bookmark<T>, before: fn(T, T) -> Bool) -> Location? {
  claim (result is not none) == bookmark.is_valid_for(lists)
  claim if result is some(found) {
    fits(lists, found.cuts)
      and found.cuts.sum() == found.rank
      and 0 <= found.rank <= item_count(lists)
  }

  claim if result is some(found) and bookmark is :end { found.rank == item_count(lists) }
  claim if result is some(found) and bookmark.is_ordered_with(lists, before) {
    bookmark.is_at(lists, found.cuts, before)
      and found.cuts == merged_cuts(lists, found.rank, before)
  }

  claim if succeeds {
    compare.calls.size <= locate_limit(lists.size, item_count(lists))
  }

  cuts = try bookmark.cuts_in(lists, before)
  proof same_sum_same_cuts(cuts, ends(lists))
  proof if bookmark.is_ordered_with(lists, before) {
    bookmark_splits(lists, bookmark, cuts, before)
    split_is_merged(lists, cuts, before)
  }

  Location { rank: cuts.sum(), cuts }
}

// Returns a bookmark that has `rank` items behind it: the start for 0, and otherwise the one just
// after the last of them. Returns none unless `0 <= rank <= total_size(lists)`.
pub fn bookmark_at<T: Copy>(lists: [[T]], rank: Int, before: fn(T, T) -> Bool) -> Bookmark<T>? {
  claim (result is not none) == (0 <= rank <= item_count(lists))
  claim if result is some(found) {
    found.is_valid_for(lists) and (found is :start) == (rank == 0)
  }

  claim if result is some(found) and are_sorted(lists, before) {
    found.is_at_rank(lists, rank, before)
  }

  claim if result is some(found) and are_sorted(lists, before) and rank > 0 {
    any at: Position {
      has_rank(lists, at.list, at.index, rank - 1, before) and found.is_beside(lists, at, 1, before)
    }
  }

  claim if succeeds {
    compare.calls.size
      <= search_limit(lists.size, rank - 1) + 2 * lists.size + rank_limit(1, item_count(lists))
  }

  if rank < 0 { return none }
  if rank == 0 { return :start }
  last = try position_at(lists, rank - 1, before)
  bookmark = just_after(lists, last, before)
  proof if are_sorted(lists, before) {
    beside_is_at_rank(lists, bookmark, last, rank - 1, 1, before)
  }

  bookmark
}

// Consecutive items of the combined order, and where each is. The first has the rank `start`. To go
// on, pass `after_last` to `next_page`, or `before_first` to `previous_page`. An empty page has the
// bookmark that it was asked from at both ends, and starts at that bookmark's rank. But if the
// lists hold no items, a previous page from `:end` has `:start` as its `after_last`, to poll from.
pub data Page<T> {
  items: List<T>,
  positions: List<Position>,
  start: Int,
  before_first: Bookmark<T>,
  after_last: Bookmark<T>,
}

// Returns up to `limit` of the first items that aren't behind the bookmark. Returns none if `limit`
// is negative, or if `locate` would.
pub fn next_page<T: Copy>(
  lists: [[T]],
  bookmark: Bookmark<T>,
  limit: Int,
  before: fn(T, T) -> Bool,
) -> Page<T>? {
  claim (result is not none) == (limit >= 0 and bookmark.is_valid_for(lists))
  claim if result is some(found) { found.is_part_of(lists) and found.items.size <= limit }
  claim if result is some(found) and found.items.is_empty() {
    identical(found.before_first, bookmark) and identical(found.after_last, bookmark)
  }

  claim if result is some(found) and bookmark.is_ordered_with(lists, before) {
    found.is_as_merged(lists, before)
      and bookmark.is_at_rank(lists, found.start, before)
      and found.items.size == min(limit, item_count(lists) - found.start)
  }

  spec k = lists.size
  spec total = item_count(lists)
  claim if succeeds {
    compare.calls.size <= locate_limit(k, total) + page_limit(k, total, result?.items.size else 0)
  }

  if limit < 0 { return none }
  Location { cuts, rank } = try locate(lists, bookmark, before)
  size = min(limit, total_size(lists) - rank)
  if size == 0 { return empty_page(bookmark, rank) }
  page_after(lists, cuts, size, before)
}

// Returns up to `limit` of the last items that are behind the bookmark, in combined order. Returns
// none if `limit` is negative, or if `locate` would.
pub fn previous_page<T: Copy>(
  lists: [[T]],
  bookmark: Bookmark<T>,
  limit: Int,
  before: fn(T, T) -> Bool,
) -> Page<T>? {
  claim (result is not none) == (limit >= 0 and bookmark.is_valid_for(lists))
  claim if result is some(found) { found.is_part_of(lists) and found.items.size <= limit }
  claim if result is some(found) and found.items.is_empty() {
    found.has_empty_previous_bookmarks(lists, bookmark)
  }

  claim if result is some(found) and bookmark.is_ordered_with(lists, before) {
    found.is_as_merged(lists, before)
      and bookmark.is_at_rank(lists, found.start + found.items.size, before)
      and (found.items.size == limit or found.start == 0)
  }

  spec k = lists.size
  spec total = item_count(lists)
  claim if succeeds {
    compare.calls.size
      <= locate_limit(k, total)
        + search_limit(k, total)
        + page_limit(k, total, result?.items.size else 0)
  }

  if limit < 0 { return none }
  rank = (try locate(lists, bookmark, before)).rank
  size = min(limit, rank)
  if size == 0 { return empty_previous_page(bookmark, rank) }
  proof earlier_rank_has_lower_limit(k, rank - size, total)
  page_after(lists, try cuts_at(lists, rank - size, before), size, before)
}

// Like `next_page`, but leaves off the items that tie with the one just after the page, so it may
// be short although more items follow. If they all do, it keeps them, or paging could never go on.
pub fn next_grouped_page<T: Copy>(
  lists: [[T]],
  bookmark: Bookmark<T>,
  limit: Int,
  before: fn(T, T) -> Bool,
) -> Page<T>? {
  claim (result is not none) == (limit >= 0 and bookmark.is_valid_for(lists))
  claim if result is some(found) { found.is_part_of(lists) and found.items.size <= limit }
  claim if result is some(found) and found.items.is_empty() {
    (limit == 0 or found.start == item_count(lists))
      and identical(found.before_first, bookmark)
      and identical(found.after_last, bookmark)
  }

  claim if result is some(found) and bookmark.is_ordered_with(lists, before) {
    ordinary_end = min(found.start + limit, item_count(lists))
    found.is_as_merged(lists, before)
      and bookmark.is_at_rank(lists, found.start, before)
      and found.is_trimmed_from(lists, found.start, ordinary_end, ordinary_end, before)
  }

  // It only ends among ties if they fill it.
  claim if result is some(found) and bookmark.is_ordered_with(lists, before) and limit > 0 {
    end = found.start + found.items.size
    if ranks_tie(lists, end - 1, end, before) {
      found.items.size == limit and ranks_tie(lists, found.start, end, before)
    }
  }

  spec k = lists.size
  spec total = item_count(lists)
  claim if succeeds {
    compare.calls.size
      <= locate_limit(k, total)
        + ties_limit(k, total)
        + page_limit(k, total, result?.items.size else 0)
  }

  if limit < 0 { return none }
  Location { cuts, rank } = try locate(lists, bookmark, before)
  var size = min(limit, total_size(lists) - rank)
  if size == 0 { return empty_page(bookmark, rank) }
  proof earlier_rank_has_lower_limit(k, rank + size, total)

  // The ties are found by a search, so those that are left off are never merged.
  if item_at(lists, rank + size, before) is some(beyond) {
    ties_start = try locate(lists, :before(beyond), before)
    proof if are_sorted(lists, before) {
      item_is_ordered_with_lists(lists, :before(beyond), rank + size, before)
      ties_start_at_bookmark(lists, beyond, rank + size, ties_start.rank, before)
    }

    if rank < ties_start.rank < rank + size { size = ties_start.rank - rank }
  }

  page_after(lists, cuts, size, before)
}

// Like `previous_page`, but leaves off the items that tie with the one just before the page, unless
// they all do.
pub fn previous_grouped_page<T: Copy>(
  lists: [[T]],
  bookmark: Bookmark<T>,
  limit: Int,
  before: fn(T, T) -> Bool,
) -> Page<T>? {
  claim (result is not none) == (limit >= 0 and bookmark.is_valid_for(lists))
  claim if result is some(found) { found.is_part_of(lists) and found.items.size <= limit }
  claim if result is some(found) and found.items.is_empty() {
    (limit == 0 or found.start == 0) and found.has_empty_previous_bookmarks(lists, bookmark)
  }

  claim if result is some(found) and bookmark.is_ordered_with(lists, before) {
    end = found.start + found.items.size
    ordinary_start = max(end - limit, 0)
    found.is_as_merged(lists, before)
      and bookmark.is_at_rank(lists, end, before)
      and found.is_trimmed_from(lists, ordinary_start, end, ordinary_start - 1, before)
  }

  // It only starts among ties if they fill it.
  claim if result is some(found) and bookmark.is_ordered_with(lists, before) and limit > 0 {
    if ranks_tie(lists, found.start - 1, found.start, before) {
      found.items.size == limit
        and ranks_tie(lists, found.start + limit - 1, found.start - 1, before)
    }
  }

  spec k = lists.size
  spec total = item_count(lists)
  claim if succeeds {
    compare.calls.size
      <= locate_limit(k, total)
        + ties_limit(k, total)
        + search_limit(k, total)
        + page_limit(k, total, result?.items.size else 0)
  }

  if limit < 0 { return none }
  rank = (try locate(lists, bookmark, before)).rank
  size = min(limit, rank)
  if size == 0 { return empty_previous_page(bookmark, rank) }
  proof earlier_rank_has_lower_limit(k, rank - size - 1, total)
  if item_at(lists, rank - size - 1, before) is some(beyond) {
    ties_end = try locate(lists, :after(beyond), before)
    proof if are_sorted(lists, before) {
      item_is_ordered_with_lists(lists, :after(beyond), rank - size - 1, before)
      ties_end_at_bookmark(lists, beyond, rank - size - 1, ties_end.rank, before)
    }

    if rank - size <= ties_end.rank < rank {
      return page_after(lists, ties_end.cuts, rank - ties_end.rank, before)
    }
  }

  proof earlier_rank_has_lower_limit(k, rank - size, total)
  page_after(lists, try cuts_at(lists, rank - size, before), size, before)
}

fn empty_page<T: Copy>(bookmark: Bookmark<T>, start: Int) -> Page<T> {
  Page { items: [], positions: [], start, before_first: bookmark, after_last: bookmark }
}

// Nothing ever comes after the end. So if there are no items, a reader polls from the start.
fn empty_previous_page<T: Copy>(bookmark: Bookmark<T>, start: Int) -> Page<T> {
  var empty = empty_page(bookmark, start)
  if bookmark is :end and start == 0 { empty.after_last = :start }
  empty
}

// The page of the first `size` items after the cuts. There have to be that many, and at least one.
fn page_after<T: Copy>(
  lists: [[T]],
  take cuts: List<Size>,
  size: Size,
  before: fn(T, T) -> Bool,
) -> Page<T> {
  proved require fits(lists, cuts) and size >= 1 and cuts.sum() + size <= item_count(lists)
  proved require are_countable(lists)
  claim never panics
  claim result.is_part_of(lists) and result.start == (old cuts).sum() and result.items.size == size
  spec is_on_track =
    are_sorted(lists, before) and old cuts == merged_cuts(lists, (old cuts).sum(), before)
  claim if is_on_track { result.is_as_merged(lists, before) }
  claim if succeeds {
    compare.calls.size <= page_limit(lists.size, item_count(lists), size)
  }

  start = cuts.sum()
  positions = next_positions(lists, cuts, size, before)
  items: List<T> = positions.map(at => lists[at.list][at.index])
  before_first = just_before(lists, positions[0], before)
  after_last = just_after(lists, positions[size - 1], before)
  proof if is_on_track {
    beside_is_at_rank(lists, before_first, positions[0], start, 0, before)
    beside_is_at_rank(lists, after_last, positions[size - 1], start + size - 1, 1, before)
  }

  Page { items, positions, start, before_first, after_last }
}

// The claims above use these definitions, which are never compiled.

// In each list, the shares run from its start to its end, with no gap and no overlap.
pub spec fn covers_once<T: Exact>(divided: [Share], lists: [[T]]) -> Bool {
  divided.size > 0
    and (every i in 0..divided.size { divided[i].is_part_of(lists) })
    and (every i in 1..divided.size { divided[i].follows(divided[i - 1]) })
    and divided[0].start == 0
    and divided[0].start_cuts.all(cut => cut == 0)
    and divided[divided.size - 1].end == item_count(lists)
    and divided[divided.size - 1].end_cuts == ends(lists)
}

// The share's cuts lie inside the lists, are in order, and add up to its ranks.
pub spec fn Share.is_part_of<T: Exact>(self, lists: [[T]]) -> Bool {
  fits(lists, @start_cuts)
    and fits(lists, @end_cuts)
    and is_no_further(@start_cuts, @end_cuts)
    and @start_cuts.sum() == @start
    and @end_cuts.sum() == @end
}

pub spec fn Share.follows(self, previous: Share) -> Bool {
  @start == previous.end and @start_cuts == previous.end_cuts
}

pub spec fn Share.is_cut_as_merged<T>(self, lists: [[T]], before: fn(T, T) -> Bool) -> Bool {
  @start_cuts == merged_cuts(lists, @start, before)
    and @end_cuts == merged_cuts(lists, @end, before)
}

spec fn share_size(total: Int, count: Int, number: Int) -> Int {
  require count >= 1

  if number < total % count { total / count + 1 } else { total / count }
}

// Each item is the one at its position, and both bookmarks can be used with these lists.
pub spec fn Page.is_part_of(self, lists: [[T]]) -> Bool {
  0 <= @start <= item_count(lists) - @items.size
    and @before_first.is_valid_for(lists)
    and @after_last.is_valid_for(lists)
    and @positions.size == @items.size
    and every i, at in @positions {
      identical(some(@items[i]), item_of(lists, at.list, at.index))
    }
}

// Both bookmarks are the one that was sent, except that the end of no items leads on to the start.
pub spec fn Page.has_empty_previous_bookmarks(self, lists: [[T]], sent: Bookmark<T>) -> Bool {
  identical(@before_first, sent)
    and if sent is :end and item_count(lists) == 0 {
      @after_last is :start
    } else {
      identical(@after_last, sent)
    }
}

// The items and positions are the merge's from `start` on, and the bookmarks are at their two ends.
pub spec fn Page.is_as_merged(self, lists: [[T]], before: fn(T, T) -> Bool) -> Bool {
  opaque

  are_merged_from(lists, @start, @items, before)
    and (every i, at in @positions { has_rank(lists, at.list, at.index, @start + i, before) })
    and @before_first.is_at_rank(lists, @start, before)
    and @after_last.is_at_rank(lists, @start + @items.size, before)
    and if @positions.size > 0 {
      @before_first.is_beside(lists, @positions[0], 0, before)
        and @after_last.is_beside(lists, @positions[@positions.size - 1], 1, before)
    }
}

// The page has just those of the ranks `start..end` that don't tie with the rank `beyond`, or all
// of them if they all do.
pub spec fn Page.is_trimmed_from(
  self,
  lists: [[T]],
  start: Int,
  end: Int,
  beyond: Int,
  before: fn(T, T) -> Bool,
) -> Bool {
  all_tie = every rank in start..end { ranks_tie(lists, rank, beyond, before) }
  start <= @start and @start + @items.size <= end and every rank in start..end {
    is_kept = @start <= rank < @start + @items.size
    is_kept == (all_tie or not ranks_tie(lists, rank, beyond, before))
  }
}
