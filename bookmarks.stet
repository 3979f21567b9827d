// Bookmarks, which name a gap in the combined order by a value and not by a rank.

part proofs/bookmarks

import ./bits { bits, fewer_bits }
import ./counting { count_divides, search_before, search_up_to }
import ./cuts { ends, fits, has_item, item_count, list_is_within_count }
import ./limits { binary_search_limit, locate_limit }
import ./model {
  are_sorted, has_rank, is_split, merge_splits, merged_cuts, order_is_valid, precedes,
  split_orders_all,
}
import ./order { compare, is_before }
import ./position { Position }

// A gap in the combined order. It has its own copy of the value, which needn't be in any list, so
// it still works after the lists have changed. Each case says which items are *behind* the gap.
pub type Bookmark<T> =
  // No items.
  | start
  // All of them.
  | end
  // Those that come strictly before the value.
  | before(T)
  // Those, and the value's ties.
  | after(T)
  // Those strictly before the value, its ties in earlier lists, and its first `count` ties in this
  // list, or all of them if there are fewer.
  | among(value: T, list: Int, count: Int)

// Returns how many items of each list are behind the bookmark, or none if it has a negative count
// or names a list that doesn't exist.
internal fn Bookmark.cuts_in(self, lists: [[T]], before: fn(T, T) -> Bool) -> List<Size>? {
  claim (result is not none) == @is_valid_for(lists)
  claim if result is some(cuts) { fits(lists, cuts) }
  claim if result is some(cuts) and self is :end { cuts == ends(lists) }
  claim if result is some(cuts) and @is_ordered_with(lists, before) { @is_at(lists, cuts, before) }
  claim if succeeds {
    compare.calls.size <= locate_limit(lists.size, item_count(lists))
  }

  if self is :among(_, list, count) and (list < 0 or list >= lists.size or count < 0) {
    return none
  }

  var cuts = List<Size>.filled(lists.size, 0)
  for list, items in lists {
    invariant fits(lists, cuts)
    invariant self is not :end or every i in 0..list { cuts[i] == lists[i].size }
    invariant compare.calls.size
      <= (list + Int(self is :among(_, own, _) and own < list))
        * binary_search_limit(item_count(lists))
    invariant if @is_ordered_with(lists, before) {
      every i in 0..list { @is_at_cut(lists[i], i, cuts[i], before) }
    }

    proof if @is_ordered_with(lists, before) { value_divides_list(lists, self, list, before) }
    proof list_is_within_count(lists, list)
    proof fewer_bits(items.size, item_count(lists))
    cuts[list] = @cut_in(items, list, before)
  }

  cuts
}

// The same for one list, which has this number.
fn Bookmark.cut_in(self, items: [T], list: Int, before: fn(T, T) -> Bool) -> Size {
  proved require if self is :among(_, _, count) { count >= 0 }
  claim result <= items.size
  claim if self is :end { result == items.size }
  claim if @divides(items, before) { @is_at_cut(items, list, result, before) }
  spec searches = if self is :among(_, own, _) and own == list { 2 } else { 1 }
  claim if succeeds {
    compare.calls.size <= searches * binary_search_limit(items.size)
  }

  proof if @divides(items, before) { counts_give_cut(items, self, list, before) }
  match self {
    :start => 0
    :end => items.size
    :before(value) => search_before(items, value, before)
    :after(value) => search_up_to(items, value, before)
    :among(value, own, _) if list < own => search_up_to(items, value, before)
    :among(value, own, _) if list > own => search_before(items, value, before)
    :among(value, _, count) => {
      proof if @divides(items, before) { counted_ties_end(items, value, count, before) }
      first_tie = search_before(items, value, before)
      proof fewer_bits(min(count, items.size - first_tie), items.size)
      first_tie + search_up_to(items[first_tie..].first_items(count), value, before)
    }
  }
}

// The bookmark just before the item at this position.
internal fn just_before<T: Copy>(
  lists: [[T]],
  at: Position,
  before: fn(T, T) -> Bool,
) -> Bookmark<T> {
  proved require has_item(lists, at.list, at.index)
  claim result.is_valid_for(lists)
  claim if are_sorted(lists, before) { result.is_just_before(lists, at, before) }
  claim if succeeds { compare.calls.size <= binary_search_limit(item_count(lists)) }

  :among(lists[at.list][at.index], at.list, earlier_ties(lists, at, before))
}

// The bookmark just after it.
internal fn just_after<T: Copy>(
  lists: [[T]],
  at: Position,
  before: fn(T, T) -> Bool,
) -> Bookmark<T> {
  proved require has_item(lists, at.list, at.index)
  claim result.is_valid_for(lists)
  claim if are_sorted(lists, before) { result.is_just_after(lists, at, before) }
  claim if succeeds { compare.calls.size <= binary_search_limit(item_count(lists)) }

  :among(lists[at.list][at.index], at.list, earlier_ties(lists, at, before) + 1)
}

// How many ties the item at this position has earlier in its own list.
fn earlier_ties<T>(lists: [[T]], at: Position, before: fn(T, T) -> Bool) -> Int {
  proved require has_item(lists, at.list, at.index)
  claim 0 <= result <= at.index
  claim if are_sorted(lists, before) {
    result == tie_count(lists[at.list][..at.index], lists[at.list][at.index], before)
  }

  claim if succeeds { compare.calls.size <= binary_search_limit(item_count(lists)) }

  proof if are_sorted(lists, before) { search_counts_ties(lists, at, before) }
  proof list_is_within_count(lists, at.list)
  proof fewer_bits(at.index, item_count(lists))
  items = lists[at.list]
  at.index - search_before(items[..at.index], items[at.index], before)
}

// The claims use these definitions, which are never compiled.

pub spec fn Bookmark.is_valid_for(self, lists: [[T]]) -> Bool {
  :among(_, list, count) = self else return true
  0 <= list < lists.size and count >= 0
}

// The lists are sorted, and the order is valid for the bookmark's value too.
pub spec fn Bookmark.is_ordered_with(self, lists: [[T]], before: fn(T, T) -> Bool) -> Bool {
  are_sorted(lists, before) and if @value() is some(value) { are_sorted(lists + [[value]], before) }
}

pub spec fn Bookmark.value(self) -> T? {
  match self {
    :start | :end => none
    :before(value) | :after(value) | :among(value, _, _) => value
  }
}

// `items[index]` is behind the bookmark, where `list` is that list's number.
pub spec fn Bookmark.is_past(
  self,
  items: [T],
  list: Int,
  index: Int,
  before: fn(T, T) -> Bool,
) -> Bool {
  item = items.get(index) else return false
  match self {
    :start => false
    :end => true
    :before(value) => is_before(item, value, before)
    :after(value) => is_before(item, value, before) or are_tied(item, value, before)
    :among(value, own, count) => {
      is_counted = list < own or (list == own and tie_count(items[..index], value, before) < count)
      is_before(item, value, before) or (are_tied(item, value, before) and is_counted)
    }
  }
}

pub spec fn are_tied<T>(a: T, b: T, before: fn(T, T) -> Bool) -> Bool {
  not is_before(a, b, before) and not is_before(b, a, before)
}

pub spec fn tie_count<T>(items: [T], value: T, before: fn(T, T) -> Bool) -> Int {
  opaque

  claim 0 <= result <= items.size

  items.count(item => are_tied(item, value, before))
}

// The items that are behind the bookmark are exactly those before the cuts.
pub spec fn Bookmark.is_at(self, lists: [[T]], cuts: [Int], before: fn(T, T) -> Bool) -> Bool {
  cuts.size == lists.size and every i in 0..lists.size { @is_at_cut(lists[i], i, cuts[i], before) }
}

pub spec fn Bookmark.is_at_cut(
  self,
  items: [T],
  list: Int,
  cut: Int,
  before: fn(T, T) -> Bool,
) -> Bool {
  opaque

  every index in 0..items.size { @is_past(items, list, index, before) == (index < cut) }
}

// The items that are behind the bookmark are exactly the first `rank` that the merge takes.
pub spec fn Bookmark.is_at_rank(self, lists: [[T]], rank: Int, before: fn(T, T) -> Bool) -> Bool {
  @is_at(lists, merged_cuts(lists, rank, before), before)
}

pub spec fn Bookmark.is_just_before(
  self,
  lists: [[T]],
  at: Position,
  before: fn(T, T) -> Bool,
) -> Bool {
  @is_beside(lists, at, 0, before)
}

pub spec fn Bookmark.is_just_after(
  self,
  lists: [[T]],
  at: Position,
  before: fn(T, T) -> Bool,
) -> Bool {
  @is_beside(lists, at, 1, before)  // It counts the item itself too.
}

// It has this item's value and list, and counts `extra` more than the ties that are earlier there.
// The two above are easier to read. This is `pub` because an importer's claims may name it.
pub spec fn Bookmark.is_beside(
  self,
  lists: [[T]],
  at: Position,
  extra: Int,
  before: fn(T, T) -> Bool,
) -> Bool {
  :among(value, list, count) = self else return false
  list == at.list
    and has_item(lists, list, at.index)
    and identical(value, lists[list][at.index])
    and count == tie_count(lists[list][..at.index], value, before) + extra
}
