// Why the items behind a bookmark are the first ones of the combined order.

part of bookmarks

// The items that come before the value are first, and its ties are next.
pub spec fn is_divided_by<T>(items: [T], value: T, before: fn(T, T) -> Bool) -> Bool {
  items.is_partitioned(item => is_before(item, value, before))
    and items.is_partitioned(item => not is_before(value, item, before))
    and every item in items {
      not (is_before(item, value, before) and is_before(value, item, before))
    }
}

spec fn Bookmark.divides(self, items: [T], before: fn(T, T) -> Bool) -> Bool {
  if @value() is some(value) { is_divided_by(items, value, before) }
}

proof fn value_divides_list<T>(
  lists: [[T]],
  bookmark: Bookmark<T>,
  list: Int,
  before: fn(T, T) -> Bool,
) {
  require bookmark.is_ordered_with(lists, before), 0 <= list < lists.size
  claim bookmark.divides(lists[list], before)
}

pub proof fn item_divides_list<T>(lists: [[T]], at: Position, list: Int, before: fn(T, T) -> Bool) {
  require are_sorted(lists, before), has_item(lists, at.list, at.index), 0 <= list < lists.size
  claim is_divided_by(lists[list], lists[at.list][at.index], before)
}

// The value's ties lie between the answers of the two searches.
proof fn ties_are_together<T>(items: [T], value: T, index: Int, before: fn(T, T) -> Bool) {
  first = items.count(item => is_before(item, value, before))
  end = items.count(item => not is_before(value, item, before))

  require is_divided_by(items, value, before), 0 <= index <= items.size

  claim tie_count(items[..index], value, before) == max(min(index, end) - first, 0)

  count_divides(items, item => not is_before(value, item, before))
  if index > 0 { ties_are_together(items, value, index - 1, before) }
}

// What `cut_in` returns, if its searches are exact.
spec fn Bookmark.counted_cut(self, items: [T], list: Int, before: fn(T, T) -> Bool) -> Int {
  value = @value() else return if self is :end { items.size } else { 0 }
  first = items.count(item => is_before(item, value, before))
  end = items.count(item => not is_before(value, item, before))
  :among(_, own, count) = self else return if self is :after(_) { end } else { first }
  if list < own { end } else if list > own { first } else { min(first + max(count, 0), end) }
}

proof fn counts_give_cut<T>(
  items: [T],
  bookmark: Bookmark<T>,
  list: Int,
  before: fn(T, T) -> Bool,
) {
  cut = bookmark.counted_cut(items, list, before)

  require bookmark.divides(items, before)

  claim bookmark.is_at_cut(items, list, cut, before)

  value = bookmark.value() else return
  count_divides(items, item => is_before(item, value, before))
  count_divides(items, item => not is_before(value, item, before))
  prove every index in 0..items.size {
    bookmark.is_past(items, list, index, before) == (index < cut)
  } by {
    ties_are_together(items, value, index, before)
  }
}

// A search of just the first `count` items from the first tie stops at the last of them.
proof fn counted_ties_end<T>(items: [T], value: T, count: Int, before: fn(T, T) -> Bool) {
  first = items.count(item => is_before(item, value, before))
  end = items.count(item => not is_before(value, item, before))

  require is_divided_by(items, value, before), count >= 0

  counted = items[first..][..min(count, items.size - first)]
  claim counted.is_partitioned(item => not is_before(value, item, before))
  claim first + counted.count(item => not is_before(value, item, before)) == min(first + count, end)

  count_divides(items, item => is_before(item, value, before))
}

// The bookmark's value lies between the two items.
proof fn behind_precedes<T>(
  lists: [[T]],
  bookmark: Bookmark<T>,
  i: Int,
  p: Int,
  j: Int,
  q: Int,
  before: fn(T, T) -> Bool,
) {
  require bookmark.is_ordered_with(lists, before),
    has_item(lists, i, p),
    has_item(lists, j, q),
    i != j
  require bookmark.is_past(lists[i], i, p, before), not bookmark.is_past(lists[j], j, q, before)
  claim precedes(lists, i, p, j, q, before)
}

pub proof fn bookmark_splits<T>(
  lists: [[T]],
  bookmark: Bookmark<T>,
  cuts: [Int],
  before: fn(T, T) -> Bool,
) {
  require bookmark.is_ordered_with(lists, before),
    fits(lists, cuts),
    bookmark.is_at(lists, cuts, before)
  claim is_split(lists, cuts, before)

  prove every i in 0..lists.size {
    every j in 0..lists.size {
      cuts[i] == 0
        or cuts[j] == lists[j].size
        or precedes(lists, i, cuts[i] - 1, j, cuts[j], before)
    }
  } by {
    if i != j and cuts[i] > 0 and cuts[j] < lists[j].size {
      behind_precedes(lists, bookmark, i, cuts[i] - 1, j, cuts[j], before)
    }
  }
}

proof fn search_counts_ties<T>(lists: [[T]], at: Position, before: fn(T, T) -> Bool) {
  require are_sorted(lists, before), has_item(lists, at.list, at.index)

  items = lists[at.list]
  earlier = items[..at.index]
  value = items[at.index]
  claim earlier.is_partitioned(item => is_before(item, value, before))
  claim tie_count(earlier, value, before)
    == at.index - earlier.count(item => is_before(item, value, before))
}

// In the item's own list, the count puts the bookmark right beside it.
proof fn count_finds_item<T>(
  lists: [[T]],
  bookmark: Bookmark<T>,
  at: Position,
  before: fn(T, T) -> Bool,
) {
  is_after = bookmark.is_just_after(lists, at, before)

  require are_sorted(lists, before), is_after or bookmark.is_just_before(lists, at, before)

  claim bookmark.is_at_cut(lists[at.list], at.list, at.index + Int(is_after), before)

  items = lists[at.list]
  value = items[at.index]
  item_divides_list(lists, at, at.list, before)
  count_divides(items, item => not is_before(value, item, before))
  ties_are_together(items, value, at.index, before)
}

// The bookmark just before an item is at that item's rank, and the one just after it is at the
// next.
pub proof fn beside_is_at_rank<T>(
  lists: [[T]],
  bookmark: Bookmark<T>,
  at: Position,
  rank: Int,
  before: fn(T, T) -> Bool,
) {
  is_after = bookmark.is_just_after(lists, at, before)

  require are_sorted(lists, before), is_after or bookmark.is_just_before(lists, at, before)
  require has_rank(lists, at.list, at.index, rank, before)

  claim bookmark.is_at_rank(lists, rank + Int(is_after), before)

  earlier = merged_cuts(lists, rank, before)
  later = merged_cuts(lists, rank + 1, before)
  prove later == earlier.with_item_at(at.list, at.index + 1)

  // In any other list, the items before the cut precede this one, and it precedes the rest.
  merge_splits(lists, rank, before)
  merge_splits(lists, rank + 1, before)
  count_finds_item(lists, bookmark, at, before)
  prove every j in 0..lists.size {
    j == at.list or bookmark.is_at_cut(lists[j], j, earlier[j], before)
  } by {
    if j != at.list {
      prove every q in 0..lists[j].size {
        bookmark.is_past(lists[j], j, q, before) == (q < earlier[j])
      } by {
        if q < earlier[j] {
          split_orders_all(lists, earlier, j, q, at.list, at.index, before)
        } else {
          split_orders_all(lists, later, at.list, at.index, j, q, before)
        }
      }
    }
  }
}
