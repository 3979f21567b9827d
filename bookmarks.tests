import ./plain_bookmarks { bookmarks_for, plain_rank, plain_ties }
import ./plain_merge { Key, ascending, by_key, merged, more_ties, plain_cuts, small, sorted_lists }
import ./unmerged { Location, bookmark_at, borrow_all, locate }

fn small_location(bookmark: Bookmark<Int>) -> Location? {
  locate(borrow_all(small), bookmark, ascending)
}

test small_location {
  :start                        => Location { cuts: [0, 0, 0], rank: 0 }
  :end                          => Location { cuts: [3, 3, 1], rank: 7 }
  :before(4)                    => Location { cuts: [1, 1, 1], rank: 3 }
  :after(4)                     => Location { cuts: [3, 2, 1], rank: 6 }
  :before(5)                    => Location { cuts: [3, 2, 1], rank: 6 }
  :after(5)                     => Location { cuts: [3, 2, 1], rank: 6 }
  :among(4, 0, 9)               => Location { cuts: [3, 1, 1], rank: 5 }
  :among(4, 0, Int.max_value()) => Location { cuts: [3, 1, 1], rank: 5 }
  :among(4, 3, 0)               => none
  :among(4, -1, 0)              => none
  :among(4, Int.max_value(), 0) => none
  :among(4, 0, -1)              => none
  :among(4, 0, Int.min_value()) => none
}

test "a bookmark is past its ties in earlier lists, and short of those in later ones" {
  expect locate(borrow_all(more_ties), :among(4, 1, 1), ascending)
    == Location { cuts: [4, 2, 1, 0], rank: 7 }
}

test "a bookmark may name an empty list, but not a missing one" {
  emptied: List<List<Int>> = [[], [4]]
  expect locate(borrow_all(emptied), :among(4, 0, 1), ascending)
    == Location { cuts: [0, 0], rank: 0 }
  expect locate(List<[Int]>(), :among(4, 0, 0), ascending) is none
  expect locate(List<[Int]>(), :after(4), ascending) == Location { cuts: [], rank: 0 }
}

test "a bookmark's cuts divide off what's behind it, and are those at its rank" (
  keys: List<List<Key>>,
  key: Key,
) {
  owned = sorted_lists(keys)
  for bookmark in bookmarks_for(key, owned.size) {
    rank = plain_rank(owned, bookmark)
    expect locate(borrow_all(owned), bookmark, by_key)
      == Location { cuts: plain_cuts(owned, rank), rank }
  }
}

fn small_bookmark_at(rank: Int) -> Bookmark<Int>? {
  bookmark_at(borrow_all(small), rank, ascending)
}

test small_bookmark_at {
  0               => :start
  4               => :among(4, 0, 1)
  6               => :among(4, 1, 1)
  7               => :among(9, 1, 1)
  -1              => none
  8               => none
  Int.min_value() => none
  Int.max_value() => none
}

test "the bookmark at a rank is just after the previous item, and is located at that rank" (
  keys: List<List<Key>>,
) {
  owned = sorted_lists(keys)
  lists = borrow_all(owned)
  all = merged(owned)
  for rank, item in all {
    bookmark = try bookmark_at(lists, rank + 1, by_key)
    expect bookmark == :among(item, item.list, plain_ties(owned, item) + 1)
    expect locate(lists, bookmark, by_key)?.rank == rank + 1
  }

  expect bookmark_at(lists, 0, by_key) == :start
  expect bookmark_at(lists, all.size + 1, by_key) is none
}

test "a bookmark outlives its lists" {
  var owned: List<List<Text>> = [["crow", "gull"], ["hawk"]]
  bookmark = try bookmark_at(borrow_all(owned), 2, (a, b) => a < b)
  owned = [["crow", "wren"], ["dove", "hawk"]]
  expect bookmark == :among("gull", 0, 1)
  expect locate(borrow_all(owned), bookmark, (a, b) => a < b) == Location { cuts: [1, 1], rank: 2 }
}
