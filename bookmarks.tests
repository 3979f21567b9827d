import ./plain_merge { Item, Key, by_key, merged, plain_cuts, sorted_lists }
import ./unmerged { Location, bookmark_at, borrow_all, locate }

// The combined order is 1, 2, 3, 4, 4, 4, 9.
const small: List<List<Int>> = [[1, 4, 4], [2, 4, 9], [3]]
const more_ties: List<List<Int>> = [[1, 4, 4, 4], [2, 4, 4, 9], [3], [4]]

fn ascending(a: Int, b: Int) -> Bool { a < b }

// The plain model, which decides for one item at a time, and counts its ties by a scan.
fn is_plainly_behind(lists: [List<Item>], item: Item, bookmark: Bookmark<Item>) -> Bool {
  match bookmark {
    :start => false
    :end => true
    :before(value) => item.key < value.key
    :after(value) => item.key <= value.key
    :among(value, list, count) =>
      (item.key, item.list, plain_ties(lists, item)) < (value.key, list, count)
  }
}

fn plain_ties(lists: [List<Item>], item: Item) -> Int {
  lists[item.list][..item.index].count(other => other.key == item.key)
}

fn plain_rank(lists: [List<Item>], bookmark: Bookmark<Item>) -> Int {
  lists.flatten().count(item => is_plainly_behind(lists, item, bookmark))
}

// Bookmarks of every kind for this key, with counts that are less and more than its ties.
fn bookmarks_for(key: Int, list_count: Int) -> List<Bookmark<Item>> {
  value = Item { key, list: 0, index: 0 }
  var all: List<Bookmark<Item>> = [:start, :end, :before(value), :after(value)]
  for list in 0..list_count {
    for count in [0, 1, 2, 70, Int.max_value()] { all.push(:among(value, list, count)) }
  }

  all
}

fn small_location(bookmark: Bookmark<Int>) -> Location? {
  locate(borrow_all(small), bookmark, ascending)
}

test small_location {
  :start                        => Location { cuts: [0, 0, 0], rank: 0 }
  :end                          => Location { cuts: [3, 3, 1], rank: 7 }
  :before(4)                    => Location { cuts: [1, 1, 1], rank: 3 }
  :after(4)                     => Location { cuts: [3, 2, 1], rank: 6 }
  :before(5)                    => Location { cuts: [3, 2, 1], rank: 6 }
  :after(5)                     => Location { cuts: [3, 2, 1], rank: 6 }
  :among(4, 0, 9)               => Location { cuts: [3, 1, 1], rank: 5 }
  :among(4, 0, Int.max_value()) => Location { cuts: [3, 1, 1], rank: 5 }
  :among(4, 3, 0)               => none
  :among(4, -1, 0)              => none
  :among(4, Int.max_value(), 0) => none
  :among(4, 0, -1)              => none
  :among(4, 0, Int.min_value()) => none
}

test "a bookmark is past its ties in earlier lists, and short of those in later ones" {
  expect locate(borrow_all(more_ties), :among(4, 1, 1), ascending)
    == Location { cuts: [4, 2, 1, 0], rank: 7 }
}

test "a bookmark may name an empty list, but not a missing one" {
  emptied: List<List<Int>> = [[], [4]]
  expect locate(borrow_all(emptied), :among(4, 0, 1), ascending)
    == Location { cuts: [0, 0], rank: 0 }
  expect locate(List<[Int]>(), :among(4, 0, 0), ascending) is none
  expect locate(List<[Int]>(), :after(4), ascending) == Location { cuts: [], rank: 0 }
}

test "a bookmark's cuts divide off what's behind it, and are those at its rank" (
  keys: List<List<Key>>,
  key: Key,
) {
  owned = sorted_lists(keys)
  for bookmark in bookmarks_for(key, owned.size) {
    rank = plain_rank(owned, bookmark)
    expect locate(borrow_all(owned), bookmark, by_key)
      == Location { cuts: plain_cuts(owned, rank), rank }
  }
}

fn small_bookmark_at(rank: Int) -> Bookmark<Int>? {
  bookmark_at(borrow_all(small), rank, ascending)
}

test small_bookmark_at {
  0               => :start
  4               => :among(4, 0, 1)
  6               => :among(4, 1, 1)
  7               => :among(9, 1, 1)
  -1              => none
  8               => none
  Int.min_value() => none
  Int.max_value() => none
}

test "the bookmark at a rank is just after the previous item, and is located at that rank" (
  keys: List<List<Key>>,
) {
  owned = sorted_lists(keys)
  lists = borrow_all(owned)
  all = merged(owned)
  for rank, item in all {
    bookmark = try bookmark_at(lists, rank + 1, by_key)
    expect bookmark == :among(item, item.list, plain_ties(owned, item) + 1)
    expect locate(lists, bookmark, by_key)?.rank == rank + 1
  }

  expect bookmark_at(lists, 0, by_key) == :start
  expect bookmark_at(lists, all.size + 1, by_key) is none
}

test "a bookmark outlives its lists" {
  var owned: List<List<Text>> = [["crow", "gull"], ["hawk"]]
  bookmark = try bookmark_at(borrow_all(owned), 2, (a, b) => a < b)
  owned = [["crow", "wren"], ["dove", "hawk"]]
  expect bookmark == :among("gull", 0, 1)
  expect locate(borrow_all(owned), bookmark, (a, b) => a < b) == Location { cuts: [1, 1], rank: 2 }
}
