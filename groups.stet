// What the claims say about runs of tied items. Nothing here is compiled.

part proofs/groups

import ./bookmarks { Bookmark, are_tied }
import ./cuts { has_item, item_count }
import ./model {
  are_sorted, list_is_sorted, merge_counts, merge_moves_forward, merge_splits, merged_cuts,
  merged_item, next_list, order_is_valid, split_orders_all,
}
import ./order { is_before }

// The merge has items at both ranks, and they tie.
pub spec fn ranks_tie<T>(lists: [[T]], one: Int, other: Int, before: fn(T, T) -> Bool) -> Bool {
  opaque

  claim if result {
    0 <= one < item_count(lists) and 0 <= other < item_count(lists)
  }

  0 <= one < item_count(lists)
    and 0 <= other < item_count(lists)
    and merged_item(lists, one, before) is some(a)
    and merged_item(lists, other, before) is some(b)
    and are_tied(a, b, before)
}

// Either all of the ranks `start..end` tie with the rank `beyond`, or none of them does.
pub spec fn all_or_none_tie<T>(
  lists: [[T]],
  start: Int,
  end: Int,
  beyond: Int,
  before: fn(T, T) -> Bool,
) -> Bool {
  every rank in start..end {
    ranks_tie(lists, rank, beyond, before) == ranks_tie(lists, start, beyond, before)
  }
}
