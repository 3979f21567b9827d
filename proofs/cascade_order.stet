// Why merging the runs two at a time gives a stable merge's items, if the lists are sorted.

part of cascade

// The merge keeps one list's items in their own order.
proof fn items_from_one_list<T>(
  lists: [[T]],
  runs: [Run],
  start: Int,
  end: Int,
  before: fn(T, T) -> Bool,
) {
  require runs.size == 1, runs[0].list < lists.size, 0 <= start <= end
  decreases end - start

  list = runs[0].list
  first = merged_cuts(lists, start, before)[list]
  last = merged_cuts(lists, end, before)[list]
  claim first <= last
    and identical(items_from(lists, runs, start, end, before), lists[list][first..last])

  if start < end { items_from_one_list(lists, runs, start + 1, end, before) }
}

// Item p of list i has been taken, so it precedes the next item that comes from these runs.
proof fn taken_item_precedes<T>(
  lists: [[T]],
  runs: [Run],
  i: Int,
  p: Int,
  start: Int,
  end: Int,
  before: fn(T, T) -> Bool,
) {
  require are_sorted(lists, before),
    has_item(lists, i, p),
    start >= 0,
    p < merged_cuts(lists, start, before)[i]
  decreases end - start

  items = items_from(lists, runs, start, end, before)
  claim if items.size > 0 and (every run in runs { run.list > i }) {
    not is_before(items[0], lists[i][p], before)
  }

  claim if items.size > 0 and (every run in runs { run.list < i }) {
    is_before(lists[i][p], items[0], before)
  }

  if start >= end { return }
  taken_item_precedes(lists, runs, i, p, start + 1, end, before)
  cuts = merged_cuts(lists, start, before)
  if next_list(lists, cuts, lists.size, before) is some(next) { merge_splits(lists, start, before) }
}

proof fn list_is_on_one_side(runs: [Run], split: Int, list: Int) {
  require are_in_list_order(runs), 0 <= split <= runs.size
  claim has_list(runs, list) == (has_list(runs[..split], list) or has_list(runs[split..], list))
  claim if has_list(runs[..split], list) {
    not has_list(runs[split..], list) and every run in runs[split..] { run.list > list }
  }

  claim if has_list(runs[split..], list) {
    every run in runs[..split] { run.list < list }
  }
}

// Merging the earlier runs' items with the later runs' gives all of theirs.
proof fn sides_merge<T>(
  lists: [[T]],
  runs: [Run],
  split: Int,
  start: Int,
  end: Int,
  before: fn(T, T) -> Bool,
) {
  require are_sorted(lists, before), are_in_list_order(runs), 0 <= split <= runs.size, start >= 0
  decreases end - start

  left = items_from(lists, runs[..split], start, end, before)
  right = items_from(lists, runs[split..], start, end, before)
  claim identical(merged_two(left, right, before), items_from(lists, runs, start, end, before))

  if start >= end { return }
  sides_merge(lists, runs, split, start + 1, end, before)
  cuts = merged_cuts(lists, start, before)
  if next_list(lists, cuts, lists.size, before) is some(next) {
    list_is_on_one_side(runs, split, next)
    taken_item_precedes(lists, runs[..split], next, cuts[next], start + 1, end, before)
    taken_item_precedes(lists, runs[split..], next, cuts[next], start + 1, end, before)
    left_rest = items_from(lists, runs[..split], start + 1, end, before)
    right_rest = items_from(lists, runs[split..], start + 1, end, before)
    first_item_leads_merge(lists[next][cuts[next]], left_rest, right_rest, before)
  }
}

proof fn first_item_leads_merge<T>(item: T, left: [T], right: [T], before: fn(T, T) -> Bool) {
  whole = [item] + merged_two(left, right, before)
  claim if right.size == 0 or not is_before(right[0], item, before) {
    identical(merged_two([item] + left, right, before), whole)
  }

  claim if left.size == 0 or is_before(item, left[0], before) {
    identical(merged_two(left, [item] + right, before), whole)
  }
}

// If every list that has an item among those ranks has a run, no item is left out.
pub proof fn items_from_all_lists<T>(
  lists: [[T]],
  runs: [Run],
  start: Int,
  end: Int,
  before: fn(T, T) -> Bool,
) {
  require 0 <= start <= end <= item_count(lists)
  require cover_gaps(
    runs,
    merged_cuts(lists, start, before),
    merged_cuts(lists, end, before),
    lists.size,
  )
  decreases end - start

  items = items_from(lists, runs, start, end, before)
  claim items.size == end - start and are_merged_from(lists, start, items, before)

  if start == end { return }
  merge_counts(lists, start, before)
  merge_moves_forward(lists, start + 1, end, before)
  items_from_all_lists(lists, runs, start + 1, end, before)
}
