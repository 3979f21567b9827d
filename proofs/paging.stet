// Why a page shows just the items that its bookmark moves past.

part of proved

// It's 1 if a reader who has reached the bookmark has gone past this item, and otherwise 0.
spec fn times_passed<T>(
  lists: [[T]],
  at: Position,
  bookmark: Bookmark<T>,
  is_forward: Bool,
  before: fn(T, T) -> Bool,
) -> Int {
  Int(is_behind(lists, at, bookmark, before) == is_forward)
}

spec fn Request.has_passed(
  self,
  near_seen: Int,
  far_seen: Int,
  bookmark: Bookmark<T>,
  is_forward: Bool,
  before: fn(T, T) -> Bool,
) -> Bool {
  near_seen == times_passed(@lists, @near, bookmark, is_forward, before)
    and far_seen == times_passed(@lists, @far, bookmark, is_forward, before)
}

// The page has just those of the two items that lie between the last bookmark and the next.
spec fn Request.is_answered_by(
  self,
  shown: Page<T>,
  bookmark: Bookmark<T>,
  is_forward: Bool,
  before: fn(T, T) -> Bool,
) -> Bool {
  next = if is_forward { shown.after_last } else { shown.before_first }
  near_seen =
    times_passed(@lists, @near, bookmark, is_forward, before) + shown.positions.count_of(@near)
  far_seen =
    times_passed(@lists, @far, bookmark, is_forward, before) + shown.positions.count_of(@far)
  next.is_valid_for(@lists)
    and @has_passed(near_seen, far_seen, next, is_forward, before)
    and Int(@ends_with(shown)) <= far_seen <= near_seen
}

spec fn is_behind<T>(
  lists: [[T]],
  at: Position,
  bookmark: Bookmark<T>,
  before: fn(T, T) -> Bool,
) -> Bool {
  opaque

  claim if bookmark is :start { not result }
  claim if bookmark is :end { result == has_item(lists, at.list, at.index) }

  at.list < lists.size and bookmark.is_past(lists[at.list], at.list, at.index, before)
}

proof fn staying_keeps_side<T>(
  was: [[T]],
  was_at: Position,
  lists: [[T]],
  at: Position,
  bookmark: Bookmark<T>,
  before: fn(T, T) -> Bool,
) {
  require stays(was, was_at, lists, at, bookmark, before)
  claim is_behind(lists, at, bookmark, before) == is_behind(was, was_at, bookmark, before)
}

proof fn behind_is_before_cut<T>(
  lists: [[T]],
  at: Position,
  bookmark: Bookmark<T>,
  rank: Int,
  before: fn(T, T) -> Bool,
) {
  require has_item(lists, at.list, at.index), bookmark.is_at_rank(lists, rank, before)

  cut = merged_cuts(lists, rank, before)[at.list]
  claim is_behind(lists, at, bookmark, before) == (at.index < cut)
}

// Between two ranks, the merge takes each item that lies between their cuts once.
proof fn merge_takes_once<T>(
  lists: [[T]],
  positions: [Position],
  start: Int,
  at: Position,
  before: fn(T, T) -> Bool,
) {
  require at.list < lists.size, start >= 0
  require every i, taken in positions {
    has_rank(lists, taken.list, taken.index, start + i, before)
  }

  claim Int(at.index < merged_cuts(lists, start, before)[at.list]) + positions.count_of(at)
    == Int(at.index < merged_cuts(lists, start + positions.size, before)[at.list])

  if positions.size > 0 {
    merge_takes_once(lists, positions[..positions.size - 1], start, at, before)
  }
}

proof fn page_passes_its_items<T>(
  lists: [[T]],
  shown: Page<T>,
  at: Position,
  bookmark: Bookmark<T>,
  is_forward: Bool,
  before: fn(T, T) -> Bool,
) {
  end = shown.start + shown.items.size
  next = if is_forward { shown.after_last } else { shown.before_first }

  require has_item(lists, at.list, at.index),
    shown.is_part_of(lists),
    shown.is_as_merged(lists, before)
  require bookmark.is_at_rank(lists, if is_forward { shown.start } else { end }, before)

  claim times_passed(lists, at, next, is_forward, before)
    == times_passed(lists, at, bookmark, is_forward, before) + shown.positions.count_of(at)
  claim if (is_forward and end == item_count(lists)) or (not is_forward and shown.start == 0) {
    times_passed(lists, at, next, is_forward, before) == 1
  }

  // Each of the three bookmarks stands for the cuts at one end of the page.
  behind_is_before_cut(lists, at, bookmark, if is_forward { shown.start } else { end }, before)
  behind_is_before_cut(lists, at, shown.before_first, shown.start, before)
  behind_is_before_cut(lists, at, shown.after_last, end, before)  // This is the other end.
  merge_takes_once(lists, shown.positions, shown.start, at, before)
  merge_counts(lists, end, before)
  same_sum_same_cuts(merged_cuts(lists, end, before), ends(lists))
}

proof fn near_is_passed_first<T>(
  lists: [[T]],
  near: Position,
  far: Position,
  shown: Page<T>,
  is_forward: Bool,
  before: fn(T, T) -> Bool,
) {
  next = if is_forward { shown.after_last } else { shown.before_first }

  require are_sorted(lists, before),
    are_in_order(lists, near, far, is_forward, before),
    shown.is_as_merged(lists, before)

  claim times_passed(lists, far, next, is_forward, before)
    <= times_passed(lists, near, next, is_forward, before)

  if near == far { return }
  rank = if is_forward { shown.start + shown.items.size } else { shown.start }
  (first, second) = if is_forward { (near, far) } else { (far, near) }

  cuts = merged_cuts(lists, rank, before)

  // If only the second item were before the cuts, it would precede the first.
  behind_is_before_cut(lists, first, next, rank, before)
  behind_is_before_cut(lists, second, next, rank, before)  // The same cuts decide for both.
  merge_splits(lists, rank, before)
  if second.index < cuts[second.list] and first.index >= cuts[first.list] {
    split_orders_all(lists, cuts, second.list, second.index, first.list, first.index, before)
  }
}
