// Why the bookmarks before and after an item's value are at the two ends of its ties.

part of groups

pub proof fn item_is_ordered_with_lists<T>(
  lists: [[T]],
  bookmark: Bookmark<T>,
  rank: Int,
  before: fn(T, T) -> Bool,
) {
  require are_sorted(lists, before), identical(bookmark.value(), merged_item(lists, rank, before))
  claim bookmark.is_ordered_with(lists, before)
}

proof fn merge_is_sorted<T>(lists: [[T]], earlier: Int, later: Int, before: fn(T, T) -> Bool) {
  require are_sorted(lists, before), 0 <= earlier <= later < item_count(lists)
  claim merged_item(lists, earlier, before) is some(a)
    and merged_item(lists, later, before) is some(b)
    and not is_before(b, a, before)

  merge_counts(lists, earlier, before)
  merge_counts(lists, later, before)
  earlier_cuts = merged_cuts(lists, earlier, before)
  cuts = merged_cuts(lists, later, before)
  i = next_list(lists, earlier_cuts, lists.size, before) else return
  j = next_list(lists, cuts, lists.size, before) else return
  order_is_valid(lists, i, earlier_cuts[i], j, cuts[j], j, cuts[j], before)
  if earlier < later {
    merge_moves_forward(lists, earlier + 1, later, before)
    merge_splits(lists, later, before)
    split_orders_all(lists, cuts, i, earlier_cuts[i], j, cuts[j], before)
    if i == j { list_is_sorted(lists, i, earlier_cuts[i], cuts[j], before) }
  }
}

// The items that are behind the bookmark are those whose ranks are less than its own.
proof fn rank_gives_side<T>(
  lists: [[T]],
  bookmark: Bookmark<T>,
  gap: Int,
  rank: Int,
  before: fn(T, T) -> Bool,
) {
  require bookmark.is_at_rank(lists, gap, before), 0 <= rank < item_count(lists)
  claim merged_item(lists, rank, before) is some(item) and match bookmark {
    :before(value) => is_before(item, value, before) == (rank < gap)
    :after(value) =>
      (is_before(item, value, before) or are_tied(item, value, before)) == (rank < gap)
    else => true
  }

  merge_counts(lists, rank, before)
  cuts = merged_cuts(lists, rank, before)
  list = next_list(lists, cuts, lists.size, before) else return
  if rank < gap {
    merge_moves_forward(lists, rank + 1, gap, before)
  } else {
    merge_moves_forward(lists, gap, rank, before)
  }

  prove bookmark.is_past(lists[list], list, cuts[list], before) == (rank < gap)
}

proof fn merged_order_chains<T>(lists: [[T]], a: Int, b: Int, c: Int, before: fn(T, T) -> Bool) {
  require are_sorted(lists, before)
  claim if merged_item(lists, a, before) is some(x)
      and merged_item(lists, b, before) is some(y)
      and merged_item(lists, c, before) is some(z)
      and is_before(x, z, before) {
    is_before(x, y, before) or is_before(y, z, before)
  }

  cuts_a = merged_cuts(lists, a, before)
  cuts_b = merged_cuts(lists, b, before)
  cuts_c = merged_cuts(lists, c, before)
  i = next_list(lists, cuts_a, lists.size, before) else return
  j = next_list(lists, cuts_b, lists.size, before) else return
  k = next_list(lists, cuts_c, lists.size, before) else return
  order_is_valid(lists, i, cuts_a[i], j, cuts_b[j], k, cuts_c[k], before)
}

pub proof fn ties_go_both_ways<T>(lists: [[T]], a: Int, b: Int, before: fn(T, T) -> Bool) {
  claim ranks_tie(lists, a, b, before) == ranks_tie(lists, b, a, before)
}

proof fn ties_chain<T>(lists: [[T]], a: Int, b: Int, c: Int, before: fn(T, T) -> Bool) {
  require are_sorted(lists, before)
  claim if ranks_tie(lists, a, b, before) {
    ranks_tie(lists, a, c, before) == ranks_tie(lists, b, c, before)
  }

  unfold ranks_tie(lists, a, b, before)
  unfold ranks_tie(lists, a, c, before)
  unfold ranks_tie(lists, b, c, before)
  merged_order_chains(lists, a, b, c, before)
  merged_order_chains(lists, b, a, c, before)
  merged_order_chains(lists, c, a, b, before)
  merged_order_chains(lists, c, b, a, before)
}

pub proof fn ties_start_at_bookmark<T>(
  lists: [[T]],
  item: T,
  rank: Int,
  start: Int,
  before: fn(T, T) -> Bool,
) {
  bookmark = Bookmark<T>.before(item)

  require are_sorted(lists, before), 0 <= rank < item_count(lists), start >= 0
  require identical(some(item), merged_item(lists, rank, before))
  require bookmark.is_at_rank(lists, start, before)

  claim start <= rank and not ranks_tie(lists, start - 1, start, before)
  claim every other in 0..=rank { ranks_tie(lists, other, rank, before) == (other >= start) }

  merge_is_sorted(lists, rank, rank, before)
  rank_gives_side(lists, bookmark, start, rank, before)
  prove every other in 0..=rank { ranks_tie(lists, other, rank, before) == (other >= start) } by {
    merge_is_sorted(lists, other, rank, before)
    rank_gives_side(lists, bookmark, start, other, before)
  }

  ties_chain(lists, start - 1, start, rank, before)
}

pub proof fn ties_end_at_bookmark<T>(
  lists: [[T]],
  item: T,
  rank: Int,
  end: Int,
  before: fn(T, T) -> Bool,
) {
  bookmark = Bookmark<T>.after(item)
  total = item_count(lists)

  require are_sorted(lists, before), 0 <= rank < total, end <= total
  require identical(some(item), merged_item(lists, rank, before))
  require bookmark.is_at_rank(lists, end, before)

  claim end > rank and not ranks_tie(lists, end - 1, end, before)
  claim every other in rank..total { ranks_tie(lists, other, rank, before) == (other < end) }

  merge_is_sorted(lists, rank, rank, before)
  rank_gives_side(lists, bookmark, end, rank, before)
  prove every other in rank..total { ranks_tie(lists, other, rank, before) == (other < end) } by {
    merge_is_sorted(lists, rank, other, before)
    rank_gives_side(lists, bookmark, end, other, before)
  }

  ties_chain(lists, end - 1, end, rank, before)
}
