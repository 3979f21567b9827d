// Bookmarks, which name a gap in the combined order by a value and not by a rank.

import ./counting { search_before, search_up_to }
import ./position { Position }

// A gap in the combined order. It has its own copy of the value, which needn't be in any list, so
// it still works after the lists have changed. Each case says which items are *behind* the gap.
pub type Bookmark<T> =
  // No items.
  | start
  // All of them.
  | end
  // Those that come strictly before the value.
  | before(T)
  // Those, and the value's ties.
  | after(T)
  // Those strictly before the value, its ties in earlier lists, and its first `count` ties in this
  // list, or all of them if there are fewer.
  | among(value: T, list: Int, count: Int)

// Returns how many items of each list are behind the bookmark, or none if it has a negative count
// or names a list that doesn't exist.
internal fn Bookmark.cuts_in(self, lists: [[T]], before: fn(T, T) -> Bool) -> List<Size>? {
  if self is :among(_, list, count) and (list < 0 or list >= lists.size or count < 0) {
    return none
  }

  List.filled_by(lists.size, list => @cut_in(lists[list], list, before))
}

// The same for one list, which has this number.
fn Bookmark.cut_in(self, items: [T], list: Int, before: fn(T, T) -> Bool) -> Size {
  match self {
    :start => 0
    :end => items.size
    :before(value) => search_before(items, value, before)
    :after(value) => search_up_to(items, value, before)
    :among(value, own, _) if list < own => search_up_to(items, value, before)
    :among(value, own, _) if list > own => search_before(items, value, before)
    :among(value, _, count) => {
      first_tie = search_before(items, value, before)
      first_tie + search_up_to(items[first_tie..].first_items(count), value, before)
    }
  }
}

// The bookmark just before the item at this position.
internal fn just_before<T: Copy>(
  lists: [[T]],
  at: Position,
  before: fn(T, T) -> Bool,
) -> Bookmark<T> {
  items = lists[at.list]
  :among(items[at.index], at.list, earlier_ties(items, at.index, before))
}

// The bookmark just after it.
internal fn just_after<T: Copy>(
  lists: [[T]],
  at: Position,
  before: fn(T, T) -> Bool,
) -> Bookmark<T> {
  items = lists[at.list]
  :among(items[at.index], at.list, earlier_ties(items, at.index, before) + 1)
}

fn earlier_ties<T>(items: [T], index: Size, before: fn(T, T) -> Bool) -> Int {
  index - search_before(items[..index], items[index], before)
}
