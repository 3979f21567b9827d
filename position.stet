// Where an item is, and how two items from different lists are ordered.

// The item `lists[list][index]`.
pub data Position { list: Size, index: Size }

// Whether a stable merge puts the item at `a` ahead of the one at `b`, which is in another list.
// The earlier list wins a tie, so one comparison is enough.
pub inline fn goes_first<T>(
  lists: [[T]],
  a: Position,
  b: Position,
  before: fn(T, T) -> Bool,
) -> Bool {
  if a.list < b.list {
    not before(lists[b.list][b.index], lists[a.list][a.index])
  } else {
    before(lists[a.list][a.index], lists[b.list][b.index])
  }
}
