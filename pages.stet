// The calls that make a bookmark, locate one, and page from one.

part of unmerged

// A gap in the combined order, which keeps its place while the lists gain and lose items. It's
// `:start`, `:end`, `:before(value)`, `:after(value)` or `:among(value, list, count)`.
//
// The last has the first `count` of the value's ties in that list behind it. If those ties change,
// the count stands, so another tie may be skipped or seen again.
pub type Bookmark<T> = bookmarks.Bookmark<T>

// Where a bookmark is in some lists. The `rank` items behind it are those in `lists[i][..cuts[i]]`.
pub data Location { cuts: List<Size>, rank: Int }

// Returns where the bookmark is in these lists, or none if it has a negative count or names a list
// that doesn't exist.
pub fn locate<T>(lists: [[T]], bookmark: Bookmark<T>, before: fn(T, T) -> Bool) -> Location? {
  claim (result is not none) == bookmark.is_valid_for(lists)
  claim if result is some(found) {
    fits(lists, found.cuts)
      and found.cuts.sum() == found.rank
      and 0 <= found.rank <= item_count(lists)
  }

  claim if result is some(found) and bookmark is :end { found.rank == item_count(lists) }
  claim if result is some(found) and bookmark.is_ordered_with(lists, before) {
    bookmark.is_at(lists, found.cuts, before)
      and found.cuts == merged_cuts(lists, found.rank, before)
  }

  claim if succeeds {
    compare.calls.size <= locate_limit(lists.size, item_count(lists))
  }

  cuts = try bookmark.cuts_in(lists, before)
  proof same_sum_same_cuts(cuts, ends(lists))
  proof if bookmark.is_ordered_with(lists, before) {
    bookmark_splits(lists, bookmark, cuts, before)
    split_is_merged(lists, cuts, before)
  }

  Location { rank: cuts.sum(), cuts }
}

// Returns a bookmark that has `rank` items behind it: the start for 0, and otherwise the one just
// after the last of them. Returns none unless `0 <= rank <= total_size(lists)`.
pub fn bookmark_at<T: Copy>(lists: [[T]], rank: Int, before: fn(T, T) -> Bool) -> Bookmark<T>? {
  claim (result is not none) == (0 <= rank <= item_count(lists))
  claim if result is some(found) {
    found.is_valid_for(lists) and (found is :start) == (rank == 0)
  }

  claim if result is some(found) and are_sorted(lists, before) {
    found.is_at_rank(lists, rank, before)
  }

  claim if result is some(found) and are_sorted(lists, before) and rank > 0 {
    any at: Position {
      has_rank(lists, at.list, at.index, rank - 1, before)
        and found.is_just_after(lists, at, before)
    }
  }

  claim if succeeds {
    compare.calls.size
      <= cuts_limit(lists.size, rank - 1) + 2 * lists.size + binary_search_limit(item_count(lists))
  }

  if rank < 0 { return none }
  if rank == 0 { return :start }
  last = try position_at(lists, rank - 1, before)
  bookmark = just_after(lists, last, before)
  proof if are_sorted(lists, before) { beside_is_at_rank(lists, bookmark, last, rank - 1, before) }

  bookmark
}

// Consecutive items of the combined order, and where each is. The first has the rank `start`. To go
// on, pass `after_last` to `next_page`, or `before_first` to `previous_page`. An empty page has the
// bookmark that it was asked from at both ends, and starts at that bookmark's rank. But if the
// lists hold no items, a previous page from `:end` has `:start` as its `after_last`, to poll from.
pub data Page<T> {
  items: List<T>,
  positions: List<Position>,
  start: Int,
  before_first: Bookmark<T>,
  after_last: Bookmark<T>,
}

// Returns up to `limit` of the first items that aren't behind the bookmark. Returns none if `limit`
// is negative, or if `locate` would.
pub fn next_page<T: Copy>(
  lists: [[T]],
  bookmark: Bookmark<T>,
  limit: Int,
  before: fn(T, T) -> Bool,
) -> Page<T>? {
  claim is_page_unless_refused(result, lists, bookmark, limit)
  claim if result is some(found) { found.is_next_from(lists, bookmark, limit, before) }
  claim if result is some(found) and bookmark.is_ordered_with(lists, before) {
    found.items.size == min(limit, item_count(lists) - found.start)
  }

  claim if succeeds {
    compare.calls.size <= next_page_limit(lists.size, item_count(lists), result?.items.size else 0)
  }

  Span { start, end, bookmark_cuts } = try ordinary_span(lists, bookmark, limit, :forward, before)
  if start == end { return empty_page(bookmark, start, :forward) }
  page_after(lists, bookmark_cuts, end - start, before)
}

// Returns up to `limit` of the last items that are behind the bookmark, in combined order. Returns
// none if `limit` is negative, or if `locate` would.
pub fn previous_page<T: Copy>(
  lists: [[T]],
  bookmark: Bookmark<T>,
  limit: Int,
  before: fn(T, T) -> Bool,
) -> Page<T>? {
  claim is_page_unless_refused(result, lists, bookmark, limit)
  claim if result is some(found) { found.is_previous_from(lists, bookmark, limit, before) }
  claim if result is some(found) and bookmark.is_ordered_with(lists, before) {
    found.items.size == limit or found.start == 0
  }

  claim if succeeds {
    compare.calls.size
      <= previous_page_limit(lists.size, item_count(lists), result?.items.size else 0)
  }

  Span { start, end, .. } = try ordinary_span(lists, bookmark, limit, :backward, before)
  if start == end { return empty_page(bookmark, start, :backward) }
  proof earlier_rank_has_lower_limit(lists.size, start, item_count(lists))
  page_after(lists, try cuts_at(lists, start, before), end - start, before)
}

// Like `next_page`, but leaves off the items that tie with the one just after the page, so it may
// be short although more items follow. If they all do, it keeps them, or paging could never go on.
pub fn next_grouped_page<T: Copy>(
  lists: [[T]],
  bookmark: Bookmark<T>,
  limit: Int,
  before: fn(T, T) -> Bool,
) -> Page<T>? {
  claim is_page_unless_refused(result, lists, bookmark, limit)
  claim if result is some(found) { found.is_next_from(lists, bookmark, limit, before) }
  claim if result is some(found) and bookmark.is_ordered_with(lists, before) {
    ordinary_end = min(found.start + limit, item_count(lists))
    found.is_trimmed_from(lists, found.start, ordinary_end, ordinary_end, before)
  }

  // It only ends among ties if they fill it.
  claim if result is some(found) and bookmark.is_ordered_with(lists, before) and limit > 0 {
    end = found.start + found.items.size
    if ranks_tie(lists, end - 1, end, before) {
      found.items.size == limit and ranks_tie(lists, found.start, end, before)
    }
  }

  claim if succeeds {
    compare.calls.size
      <= next_page_limit(lists.size, item_count(lists), result?.items.size else 0)
        + ties_limit(lists.size, item_count(lists))
  }

  Span { start, end, bookmark_cuts } = try ordinary_span(lists, bookmark, limit, :forward, before)
  if start == end { return empty_page(bookmark, start, :forward) }
  kept_end = end_before_ties(lists, start, end, before) else end
  page_after(lists, bookmark_cuts, kept_end - start, before)
}

// Like `previous_page`, but leaves off the items that tie with the one just before the page, unless
// they all do.
pub fn previous_grouped_page<T: Copy>(
  lists: [[T]],
  bookmark: Bookmark<T>,
  limit: Int,
  before: fn(T, T) -> Bool,
) -> Page<T>? {
  claim is_page_unless_refused(result, lists, bookmark, limit)
  claim if result is some(found) { found.is_previous_from(lists, bookmark, limit, before) }
  claim if result is some(found) and bookmark.is_ordered_with(lists, before) {
    end = found.start + found.items.size
    ordinary_start = max(end - limit, 0)
    found.is_trimmed_from(lists, ordinary_start, end, ordinary_start - 1, before)
  }

  // It only starts among ties if they fill it.
  claim if result is some(found) and bookmark.is_ordered_with(lists, before) and limit > 0 {
    if ranks_tie(lists, found.start - 1, found.start, before) {
      found.items.size == limit
        and ranks_tie(lists, found.start + limit - 1, found.start - 1, before)
    }
  }

  claim if succeeds {
    compare.calls.size
      <= previous_page_limit(lists.size, item_count(lists), result?.items.size else 0)
        + ties_limit(lists.size, item_count(lists))
  }

  Span { start, end, .. } = try ordinary_span(lists, bookmark, limit, :backward, before)
  if start == end { return empty_page(bookmark, start, :backward) }
  proof earlier_rank_has_lower_limit(lists.size, start, item_count(lists))
  proof ties_go_both_ways(lists, start - 1, start, before)  // This saves a long search.
  kept_start = start_after_ties(lists, start, end, before)
    else Location { cuts: try cuts_at(lists, start, before), rank: start }
  page_after(lists, kept_start.cuts, end - kept_start.rank, before)
}

// A page's ranks are `start..end`. Its bookmark is at one end of those, and has these cuts.
data Span { start: Int, end: Int, bookmark_cuts: List<Size> }

// Where the ordinary page beside the bookmark lies, or none if the request is refused.
inline fn ordinary_span<T>(
  lists: [[T]],
  bookmark: Bookmark<T>,
  limit: Int,
  direction: Direction,
  before: fn(T, T) -> Bool,
) -> Span? {
  if limit < 0 { return none }
  Location { cuts, rank } = try locate(lists, bookmark, before)
  (start, end) = match direction {
    :forward => (rank, rank + min(limit, total_size(lists) - rank))
    :backward => (rank - min(limit, rank), rank)
  }

  Span { start, end, bookmark_cuts: cuts }
}

// Where the ranks `start..end` end without the ties of the item just after them, or none if that
// would keep them all or leave none. The ties are found by a search, so they're never merged.
fn end_before_ties<T: Copy>(lists: [[T]], start: Int, end: Int, before: fn(T, T) -> Bool) -> Int? {
  proved require 0 <= start < end <= item_count(lists)
  claim if result is some(edge) { start < edge < end }
  claim if are_sorted(lists, before) and result is some(edge) {
    not ranks_tie(lists, edge - 1, edge, before)
      and every rank in start..end { ranks_tie(lists, rank, end, before) == (rank >= edge) }
  }

  claim if are_sorted(lists, before) and result is none {
    all_or_none_tie(lists, start, end, end, before)
  }

  claim if succeeds {
    compare.calls.size <= ties_limit(lists.size, item_count(lists))
  }

  proof earlier_rank_has_lower_limit(lists.size, end, item_count(lists))
  beyond = try item_at(lists, end, before)
  ties_start = try locate(lists, :before(beyond), before)
  proof if are_sorted(lists, before) {
    item_is_ordered_with_lists(lists, :before(beyond), end, before)
    ties_start_at_bookmark(lists, beyond, end, ties_start.rank, before)
  }

  if start < ties_start.rank < end { ties_start.rank } else { none }
}

// Where the ranks `start..end` begin without the ties of the item just before them, or none if
// there's no such item or that would leave none.
fn start_after_ties<T: Copy>(
  lists: [[T]],
  start: Int,
  end: Int,
  before: fn(T, T) -> Bool,
) -> Location? {
  proved require 0 <= start < end <= item_count(lists)
  claim if result is some(edge) {
    start <= edge.rank < end and fits(lists, edge.cuts) and edge.cuts.sum() == edge.rank
  }

  claim result is none or are_countable(lists)
  claim if are_sorted(lists, before) and result is some(edge) {
    edge.cuts == merged_cuts(lists, edge.rank, before)
      and not ranks_tie(lists, edge.rank - 1, edge.rank, before)
      and every rank in start..end {
        ranks_tie(lists, rank, start - 1, before) == (rank < edge.rank)
      }
  }

  claim if are_sorted(lists, before) and result is none {
    all_or_none_tie(lists, start, end, start - 1, before)
  }

  claim if succeeds {
    compare.calls.size <= ties_limit(lists.size, item_count(lists))
  }

  proof earlier_rank_has_lower_limit(lists.size, start - 1, item_count(lists))
  beyond = try item_at(lists, start - 1, before)
  ties_end = try locate(lists, :after(beyond), before)
  proof if are_sorted(lists, before) {
    item_is_ordered_with_lists(lists, :after(beyond), start - 1, before)
    ties_end_at_bookmark(lists, beyond, start - 1, ties_end.rank, before)
  }

  if start <= ties_end.rank < end { ties_end } else { none }
}

// The page of no items at a bookmark, which has this rank.
fn empty_page<T: Copy>(bookmark: Bookmark<T>, rank: Int, direction: Direction) -> Page<T> {
  // Every item is behind the end, so it only has rank 0 if the lists hold none.
  is_end_of_empty_feed = bookmark is :end and rank == 0

  // A reader polls from the latest page's `after_last`, and nothing would ever come after the end.
  after_last: Bookmark<T> = if direction is :backward and is_end_of_empty_feed {
    :start
  } else {
    bookmark
  }

  Page { items: [], positions: [], start: rank, before_first: bookmark, after_last }
}

// The page of the first `size` items after the cuts. There have to be that many, and at least one.
fn page_after<T: Copy>(
  lists: [[T]],
  take cuts: List<Size>,
  size: Size,
  before: fn(T, T) -> Bool,
) -> Page<T> {
  proved require fits(lists, cuts) and size >= 1 and cuts.sum() + size <= item_count(lists)
  proved require are_countable(lists)
  claim never panics
  claim result.is_part_of(lists) and result.start == (old cuts).sum() and result.items.size == size
  spec is_on_track =
    are_sorted(lists, before) and old cuts == merged_cuts(lists, (old cuts).sum(), before)
  claim if is_on_track { result.is_as_merged(lists, before) }
  claim if succeeds {
    compare.calls.size <= merge_page_limit(lists.size, item_count(lists), size)
  }

  start = cuts.sum()
  positions = next_positions(lists, cuts, size, before)
  items: List<T> = positions.map(at => lists[at.list][at.index])
  before_first = just_before(lists, positions[0], before)
  after_last = just_after(lists, positions[size - 1], before)
  proof if is_on_track {
    beside_is_at_rank(lists, before_first, positions[0], start, before)
    beside_is_at_rank(lists, after_last, positions[size - 1], start + size - 1, before)
  }

  Page { items, positions, start, before_first, after_last }
}

// The claims above use these definitions, which are never compiled.

// There's a page unless the limit or the bookmark is refused, and it keeps to that limit.
pub spec fn is_page_unless_refused<T>(
  answer: Page<T>?,
  lists: [[T]],
  bookmark: Bookmark<T>,
  limit: Int,
) -> Bool {
  (answer is not none) == (limit >= 0 and bookmark.is_valid_for(lists))
    and if answer is some(found) { found.is_part_of(lists) and found.items.size <= limit }
}

// The page is only empty if it has to be, and then has the bookmark at both ends. In sorted lists,
// it's the merge's items just after the bookmark.
pub spec fn Page.is_next_from(
  self,
  lists: [[T]],
  bookmark: Bookmark<T>,
  limit: Int,
  before: fn(T, T) -> Bool,
) -> Bool {
  may_be_empty = (limit == 0 or @start == item_count(lists))
    and identical(@before_first, bookmark)
    and identical(@after_last, bookmark)
  (may_be_empty or not @items.is_empty())
    and if bookmark.is_ordered_with(lists, before) {
      @is_as_merged(lists, before) and bookmark.is_at_rank(lists, @start, before)
    }
}

// The same, for the items just before the bookmark.
pub spec fn Page.is_previous_from(
  self,
  lists: [[T]],
  bookmark: Bookmark<T>,
  limit: Int,
  before: fn(T, T) -> Bool,
) -> Bool {
  may_be_empty = (limit == 0 or @start == 0) and @has_empty_previous_bookmarks(lists, bookmark)
  (may_be_empty or not @items.is_empty())
    and if bookmark.is_ordered_with(lists, before) {
      @is_as_merged(lists, before) and bookmark.is_at_rank(lists, @start + @items.size, before)
    }
}

// Each item is the one at its position, and both bookmarks can be used with these lists.
pub spec fn Page.is_part_of(self, lists: [[T]]) -> Bool {
  0 <= @start <= item_count(lists) - @items.size
    and @before_first.is_valid_for(lists)
    and @after_last.is_valid_for(lists)
    and @positions.size == @items.size
    and every i, at in @positions {
      identical(some(@items[i]), item_of(lists, at.list, at.index))
    }
}

// Both bookmarks are the one that was sent, except that the end of no items leads on to the start.
pub spec fn Page.has_empty_previous_bookmarks(self, lists: [[T]], sent: Bookmark<T>) -> Bool {
  identical(@before_first, sent)
    and if sent is :end and item_count(lists) == 0 {
      @after_last is :start
    } else {
      identical(@after_last, sent)
    }
}

// The items and positions are the merge's from `start` on, and the bookmarks are at their two ends.
pub spec fn Page.is_as_merged(self, lists: [[T]], before: fn(T, T) -> Bool) -> Bool {
  opaque

  are_merged_from(lists, @start, @items, before)
    and (every i, at in @positions { has_rank(lists, at.list, at.index, @start + i, before) })
    and @before_first.is_at_rank(lists, @start, before)
    and @after_last.is_at_rank(lists, @start + @items.size, before)
    and if @positions.size > 0 {
      @before_first.is_just_before(lists, @positions[0], before)
        and @after_last.is_just_after(lists, @positions[@positions.size - 1], before)
    }
}

// The page has just those of the ranks `start..end` that don't tie with the rank `beyond`, or all
// of them if they all do.
pub spec fn Page.is_trimmed_from(
  self,
  lists: [[T]],
  start: Int,
  end: Int,
  beyond: Int,
  before: fn(T, T) -> Bool,
) -> Bool {
  all_tie = every rank in start..end { ranks_tie(lists, rank, beyond, before) }
  start <= @start and @start + @items.size <= end and every rank in start..end {
    is_kept = @start <= rank < @start + @items.size
    is_kept == (all_tie or not ranks_tie(lists, rank, beyond, before))
  }
}
