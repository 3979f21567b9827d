// Finds any position, slice or equal division of several sorted lists' combined order, without
// building the merged list.
//
// The combined order is that of a stable merge: ties go to the earlier list, and each list keeps
// its own order. An item's *rank* is its index in that order, counting from 0.
//
// `before(a, b)` says whether `a` comes strictly before `b`, as it does for `sort_with`, so compare
// with `<` or `>` and never with `<=`. Each list has to be sorted by it. That isn't checked, since
// it would take a scan.
//
// This file has the calls by rank. Shares are in shares.stet, and bookmarks and their pages are in
// pages.stet.

pub module

part shares, pages, proofs/unmerged

import ./bits { bits }
import ./bookmarks {
  beside_is_at_rank, bookmark_splits, item_divides_list, just_after, just_before,
}
import ./counting { are_divided, count_ahead, count_before, count_divides, count_up_to }
import ./cuts {
  are_countable, ends, fits, has_item, is_no_further, item_count, item_of, same_sum_same_cuts,
}
import ./groups {
  all_or_none_tie, item_is_ordered_with_lists, ranks_tie, ties_end_at_bookmark, ties_go_both_ways,
  ties_start_at_bookmark,
}
import ./limits {
  binary_search_limit, cuts_limit, earlier_rank_has_lower_limit, fewer_lists_have_lower_limit,
  locate_limit, merge_page_limit, next_page_limit, previous_page_limit, rank_limit, rounds_limit,
  ties_limit,
}
import ./merging { next_items, next_position, next_positions }
import ./model {
  are_merged_from, are_sorted, has_rank, is_split, least_is_next, merged_cuts, merged_item,
  precedes, precedes_chains, split_is_merged,
}
import ./order { Direction, compare, is_before }
import ./position
import ./search { find_cuts, find_later_cuts }

// Where an item is: `lists[position.list][position.index]`.
pub type Position = position.Position

// Borrows each list as a slice, which is how the other functions take them. No item is copied.
pub fn borrow_all<T>(lists: [List<T>]) -> List<[T]> {
  claim result.size == lists.size and every i, list in lists { identical(result[i], list[..]) }

  lists.map(list => list[..])
}

// The number of items in all the lists together.
pub fn total_size<T>(lists: [[T]]) -> Int {
  claim result == item_count(lists)

  lists.sum(list => list.size)
}

// Returns a cut for each list, such that the first `rank` items of the combined order are those in
// `lists[i][..cuts[i]]`. Returns none unless `0 <= rank <= total_size(lists)`.
pub fn cuts_at<T>(lists: [[T]], rank: Int, before: fn(T, T) -> Bool) -> List<Size>? {
  claim (result is not none) == (0 <= rank <= item_count(lists))
  claim result is none or are_countable(lists)
  claim if result is some(cuts) { fits(lists, cuts) and cuts.sum() == rank }
  claim if result is some(cuts) and are_sorted(lists, before) {
    cuts == merged_cuts(lists, rank, before)
  }

  // It never scans.
  claim if succeeds { compare.calls.size <= cuts_limit(lists.size, rank) }
  claim if succeeds and every list in lists { 3 * list.size <= rank } {
    compare.calls.size <= rounds_limit(lists.size, bits(rank))
  }

  if rank < 0 or rank > total_size(lists) { return none }
  found = find_cuts(lists, rank, before)
  proof if are_sorted(lists, before) { split_is_merged(lists, found, before) }
  found
}

// Returns where the item of this rank is, or none unless `0 <= rank < total_size(lists)`.
pub fn position_at<T>(lists: [[T]], rank: Int, before: fn(T, T) -> Bool) -> Position? {
  claim (result is not none) == (0 <= rank < item_count(lists))
  claim result is none or are_countable(lists)
  claim if result is some(found) { has_item(lists, found.list, found.index) }
  claim if result is some(found) and are_sorted(lists, before) {
    has_rank(lists, found.list, found.index, rank, before)
  }

  claim if succeeds {
    compare.calls.size <= cuts_limit(lists.size, rank) + 2 * lists.size
  }

  if rank >= total_size(lists) { return none }
  next_position(lists, try cuts_at(lists, rank, before), before)
}

// Returns the item of this rank without copying it, or none unless `0 <= rank < total_size(lists)`.
pub fn item_at<T>(lists: [[T]], rank: Int, before: fn(T, T) -> Bool) -> read T? {
  claim (result is not none) == (0 <= rank < item_count(lists))
  claim result is none or are_countable(lists)
  claim if result is some(item) and are_sorted(lists, before) {
    identical(some(item), merged_item(lists, rank, before))
  }

  claim if succeeds {
    compare.calls.size <= cuts_limit(lists.size, rank) + 2 * lists.size
  }

  found = try position_at(lists, rank, before)
  lists[found.list][found.index]
}

// Returns copies of the items whose ranks are `start..end`, in order. Only those items are merged.
// Returns none unless `0 <= start <= end <= total_size(lists)`.
pub fn slice<T: Copy>(lists: [[T]], start: Int, end: Int, before: fn(T, T) -> Bool) -> List<T>? {
  claim (result is not none) == (0 <= start <= end <= item_count(lists))
  claim if result is some(found) { found.size == end - start }
  claim if result is some(found) and are_sorted(lists, before) {
    are_merged_from(lists, start, found, before)
  }

  if end < start or end > total_size(lists) { return none }
  next_items(lists, try cuts_at(lists, start, before), end - start, before)
}

// Like `slice`, but returns at most `limit` items, so the last page may be short or empty. Returns
// none if `limit` is negative, or unless `0 <= start <= total_size(lists)`.
pub fn page<T: Copy>(lists: [[T]], start: Int, limit: Int, before: fn(T, T) -> Bool) -> List<T>? {
  claim (result is not none) == (0 <= start <= item_count(lists) and limit >= 0)
  claim if result is some(found) { found.size == min(limit, item_count(lists) - start) }
  claim if result is some(found) and are_sorted(lists, before) {
    are_merged_from(lists, start, found, before)
  }

  total = total_size(lists)
  if start < 0 or start > total or limit < 0 { return none }
  slice(lists, start, start + min(limit, total - start), before)
}

// Returns the rank of the item at this position, or none if there's no item there.
pub fn rank_of<T>(lists: [[T]], at: Position, before: fn(T, T) -> Bool) -> Int? {
  claim (result is not none) == has_item(lists, at.list, at.index)
  claim if result is some(rank) { 0 <= rank < item_count(lists) }
  claim if result is some(rank) and are_sorted(lists, before) {
    has_rank(lists, at.list, at.index, rank, before)
  }

  claim if succeeds {
    compare.calls.size <= rank_limit(lists.size, item_count(lists))
  }

  item = try (try lists.get(at.list)).get(at.index)
  proof if are_sorted(lists, before) { counts_give_rank(lists, at, before) }
  prove item_count(lists)
    == item_count(lists[..at.list]) + lists[at.list].size + item_count(lists[at.list + 1..])
  spec others = item_count(lists[..at.list]) + item_count(lists[at.list + 1..])
  proof fewer_lists_have_lower_limit(lists.size - 1, others, lists.size, item_count(lists))
  at.index + count_ahead(lists[..at.list], lists[at.list + 1..], item, before)
}

// Returns how many items come strictly before `value`, which needn't be in any list. That's the
// rank of the first item that ties with it, or else of the first item after it.
pub fn rank_of_value<T>(lists: [[T]], value: T, before: fn(T, T) -> Bool) -> Int {
  claim 0 <= result <= item_count(lists)
  claim if are_sorted(lists + [[value]], before) {
    result == lists.sum(list => list.count(item => is_before(item, value, before)))
  }

  claim if succeeds {
    compare.calls.size <= rank_limit(lists.size, item_count(lists))
  }

  count_ahead([], lists, value, before)
}
