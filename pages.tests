import random
import ./plain_bookmarks { bookmarks_for, plain_group, plain_page, plain_previous_page, plain_rank }
import ./plain_merge {
  Item, Key, ascending, by_key, merged, more_ties, small, sorted_lists, uneven_lists,
}

fn page_of(
  items: [Int],
  places: [(Size, Size)],
  start: Int,
  before_first: Bookmark<Int>,
  after_last: Bookmark<Int>,
) -> Page<Int> {
  positions = places.map(((list, index)) => Position { list, index })
  Page { items, positions, start, before_first, after_last }
}

fn next_in(owned: [List<Int>], bookmark: Bookmark<Int>, limit: Int) -> Page<Int>? {
  next_page(borrow_all(owned), bookmark, limit, ascending)
}

fn previous_in(owned: [List<Int>], bookmark: Bookmark<Int>, limit: Int) -> Page<Int>? {
  previous_page(borrow_all(owned), bookmark, limit, ascending)
}

fn next_grouped_in(owned: [List<Int>], bookmark: Bookmark<Int>, limit: Int) -> Page<Int>? {
  next_grouped_page(borrow_all(owned), bookmark, limit, ascending)
}

fn previous_grouped_in(owned: [List<Int>], bookmark: Bookmark<Int>, limit: Int) -> Page<Int>? {
  previous_grouped_page(borrow_all(owned), bookmark, limit, ascending)
}

test "the next page has the same items when earlier ones come or go" {
  expect next_in(small, :start, 3)
    == page_of([1, 2, 3], [(0, 0), (1, 0), (2, 0)], 0, :among(1, 0, 0), :among(3, 2, 1))
  expect next_in([[0, 1, 4, 4], [2, 4, 9], [3]], :among(3, 2, 1), 3)
    == page_of([4, 4, 4], [(0, 2), (0, 3), (1, 1)], 4, :among(4, 0, 0), :among(4, 1, 1))
  expect next_in([[4, 4], [4, 9], []], :among(3, 2, 1), 3)
    == page_of([4, 4, 4], [(0, 0), (0, 1), (1, 0)], 0, :among(4, 0, 0), :among(4, 1, 1))
}

test "the next page can start among ties" {
  expect next_in(small, :among(4, 0, 1), 2)
    == page_of([4, 4], [(0, 2), (1, 1)], 4, :among(4, 0, 1), :among(4, 1, 1))
  expect next_in(more_ties, :among(4, 1, 1), 5)
    == page_of([4, 4, 9], [(1, 2), (3, 0), (1, 3)], 7, :among(4, 1, 1), :among(9, 1, 1))
}

test "the bookmark at the total finds only the new items that come after the last one" {
  bookmark = try bookmark_at(borrow_all(small), 7, ascending)
  expect next_in([[1, 4, 4, 5, 9], [2, 4, 9], [3, 9]], bookmark, 5)
    == page_of([9], [(2, 1)], 9, :among(9, 2, 0), :among(9, 2, 1))
}

test "a new list's ties come after a bookmark in an earlier list" {
  expect next_in([[1, 4, 4], [2, 4, 9], [3], [4, 5]], :among(4, 1, 1), 3)
    == page_of([4, 5, 9], [(3, 0), (3, 1), (1, 2)], 6, :among(4, 3, 0), :among(9, 1, 1))
}

test "the previous page is in combined order, and is short at the start" {
  expect previous_in(small, :end, 3)
    == page_of([4, 4, 9], [(0, 2), (1, 1), (1, 2)], 4, :among(4, 0, 1), :among(9, 1, 1))
  expect previous_in(small, :among(4, 0, 1), 10)
    == page_of([1, 2, 3, 4], [(0, 0), (1, 0), (2, 0), (0, 1)], 0, :among(1, 0, 0), :among(4, 0, 1))
}

test "the next grouped page leaves off the ties of the item after it" {
  expect next_grouped_in(small, :start, each(4, 5))
    == page_of([1, 2, 3], [(0, 0), (1, 0), (2, 0)], 0, :among(1, 0, 0), :among(3, 2, 1))
  expect next_in(small, :start, 5)?.items == [1, 2, 3, 4, 4]
  expect next_grouped_in(small, :among(3, 2, 1), 3)
    == page_of([4, 4, 4], [(0, 1), (0, 2), (1, 1)], 3, :among(4, 0, 0), :among(4, 1, 1))
  expect next_grouped_in(small, :among(3, 2, 1), 5)
    == page_of([4, 4, 4, 9], [(0, 1), (0, 2), (1, 1), (1, 2)], 3, :among(4, 0, 0), :among(9, 1, 1))
}

test "the previous grouped page leaves off the ties of the item before it" {
  expect previous_grouped_in(small, :end, 3)
    == page_of([9], [(1, 2)], 6, :among(9, 1, 0), :among(9, 1, 1))
  expect previous_grouped_in(small, :among(9, 1, 0), 4)
    == page_of([3, 4, 4, 4], [(2, 0), (0, 1), (0, 2), (1, 1)], 2, :among(3, 2, 0), :among(4, 1, 1))
}

test "a previous grouped page from before a value ends there, whatever its limit" {
  expect previous_grouped_in(small, :before(5), 1)
    == page_of([4], [(1, 1)], 5, :among(4, 1, 0), :among(4, 1, 1))
  expect previous_grouped_in(small, :before(5), 3)
    == page_of([4, 4, 4], [(0, 1), (0, 2), (1, 1)], 3, :among(4, 0, 0), :among(4, 1, 1))
  longest = try previous_grouped_in(small, :before(5), Int.max_value())
  expect longest.items == [1, 2, 3, 4, 4, 4] and longest.start == 0
  expect longest.after_last == :among(4, 1, 1)
}

test "a grouped page stays at its bookmark, even among ties" {
  owned: List<List<Int>> = [[1, 4, 4, 9], [2, 4, 9], [3]]
  expect next_grouped_in(owned, :among(4, 0, 1), 3)
    == page_of([4, 4], [(0, 2), (1, 1)], 4, :among(4, 0, 1), :among(4, 1, 1))
  expect previous_grouped_in(owned, :among(4, 0, 1), 2)
    == page_of([3, 4], [(2, 0), (0, 1)], 2, :among(3, 2, 0), :among(4, 0, 1))
}

test "items are grouped by the comparison, and needn't be equal" {
  owned: List<List<Int>> = [[10, 25], [11, 21, 30]]
  expect next_grouped_page(borrow_all(owned), :start, 3, (a, b) => a / 10 < b / 10)
    == page_of([10, 11], [(0, 0), (1, 0)], 0, :among(10, 0, 0), :among(11, 1, 1))
}

test "ties that don't fit on a grouped page of their own are split, so that paging goes on" {
  expect next_grouped_in(small, :among(3, 2, 1), 2)
    == page_of([4, 4], [(0, 1), (0, 2)], 3, :among(4, 0, 0), :among(4, 0, 2))
  expect next_grouped_in(small, :among(4, 0, 2), 2)?.items == [4, 9]
  expect previous_grouped_in(small, :among(9, 1, 0), 2)
    == page_of([4, 4], [(0, 2), (1, 1)], 4, :among(4, 0, 1), :among(4, 1, 1))
  expect previous_grouped_in(small, :among(4, 0, 1), 2)?.items == [3, 4]
}

// A grouped page is empty or refused just when an ordinary one is, so these two ask for both.
fn both_next(owned: [List<Int>], bookmark: Bookmark<Int>, limit: Int) -> Page<Int>? {
  ordinary = next_in(owned, bookmark, limit)
  expect next_grouped_in(owned, bookmark, limit) == ordinary
  ordinary
}

fn both_previous(owned: [List<Int>], bookmark: Bookmark<Int>, limit: Int) -> Page<Int>? {
  ordinary = previous_in(owned, bookmark, limit)
  expect previous_grouped_in(owned, bookmark, limit) == ordinary
  ordinary
}

fn empty_at(start: Int, bookmark: Bookmark<Int>) -> Page<Int> {
  page_of([], [], start, bookmark, bookmark)
}

test "there's no page for a negative count, or a list that doesn't exist" {
  bookmark: Bookmark<Int> = each(:among(4, 3, 0), :among(4, -1, 0), :among(4, 0, -1))
  limit = each(0, 3)
  expect both_next(small, bookmark, limit) is none and both_previous(small, bookmark, limit) is none
}

test "there's no page for a negative limit, even of an empty feed" {
  expect both_next(small, :start, -1) is none and both_previous(small, :start, -1) is none
  expect both_previous([[], []], :end, -1) is none
}

// An empty page has the bookmark that it was asked from at both ends.
test both_next {
  small, :among(3, 2, 1), 0 => empty_at(3, :among(3, 2, 1))
  small, :among(9, 1, 1), 5 => empty_at(7, :among(9, 1, 1))
  small, :after(9), 3       => empty_at(7, :after(9))
  small, :end, 5            => empty_at(7, :end)
  [[], []], :end, 3         => empty_at(0, :end)
  [], :end, 5               => empty_at(0, :end)
}

test both_previous {
  small, :among(3, 2, 1), 0    => empty_at(3, :among(3, 2, 1))
  small, :before(1), 3         => empty_at(0, :before(1))
  small, :start, 5             => empty_at(0, :start)
  small, :end, 0               => empty_at(7, :end)
  [[], []], :among(4, 0, 1), 3 => empty_at(0, :among(4, 0, 1))
}

test "polling from an empty next page finds the items that come later" {
  empty = try both_next(small, :among(9, 1, 1), 5)
  expect next_in([[1, 4, 4], [2, 4, 9], [3, 12]], empty.after_last, 5)
    == page_of([12], [(2, 1)], 7, :among(12, 2, 0), :among(12, 2, 1))
}

test "polling from the latest page of an empty feed finds what has been added" {
  latest = try both_previous(List.filled(each(0, 1, 2), List<Int>()), :end, each(0, 3))
  expect latest == page_of([], [], 0, :end, :start)
  expect next_in([[1]], latest.after_last, 3)?.items == [1]
  expect next_in([[2], [1]], latest.after_last, 3)
    == page_of([1, 2], [(1, 0), (0, 0)], 0, :among(1, 1, 0), :among(2, 0, 1))
}

fn expect_plain_pages(owned: [List<Item>], bookmarks: [Bookmark<Item>], limit: Int) {
  lists = borrow_all(owned)
  all = merged(owned)
  for bookmark in bookmarks {
    rank = plain_rank(owned, bookmark)
    next = all[rank..].first_items(limit)
    previous = all[..rank].last_items(limit)
    expect next_page(lists, bookmark, limit, by_key) == plain_page(owned, next, rank, bookmark)
    expect previous_page(lists, bookmark, limit, by_key)
      == plain_previous_page(owned, previous, rank, bookmark)

    next_kept = plain_group(next, all.get(rank + next.size))
    expect next_grouped_page(lists, bookmark, limit, by_key)
      == plain_page(owned, next_kept, rank, bookmark)
    previous_kept = plain_group(previous, all.get(rank - previous.size - 1))
    expect previous_grouped_page(lists, bookmark, limit, by_key)
      == plain_previous_page(owned, previous_kept, rank, bookmark)
  }
}

type Limit = Int where 0 <= it <= 8

test "the pages on either side of a bookmark are a stable merge's" (
  keys: List<List<Key>>,
  key: Key,
  limit: Limit,
) {
  expect_plain_pages(sorted_lists(keys), bookmarks_for(key, keys.size), limit)
}

test "long pages of many uneven lists are a stable merge's" (seed: u32) {
  owned = uneven_lists(seed, 200)
  var rng = random.new(seed)
  key = rng.choice(owned.flatten())?.key else 0
  bookmark = try rng.choice(bookmarks_for(key, owned.size))
  for limit in [rng.below(300), Int.max_value()] { expect_plain_pages(owned, [bookmark], limit) }
}

test "cuts add up and positions hold in unsorted lists, whatever the comparison answers" (
  owned: List<List<Int>>,
  value: Int,
  seed: u32,
) {
  lists = borrow_all(owned)
  total = owned.flatten().size
  var rng = random.new(seed)
  var bookmarks: List<Bookmark<Int>> = [:end, :before(value), :after(value)]
  for rank in 0..=total {
    bookmarks.push(try bookmark_at(lists, rank, (_, _) => rng.below(2) == 0))
  }

  for bookmark in bookmarks {
    Location { cuts, rank } = try locate(lists, bookmark, (_, _) => rng.below(2) == 0)
    expect cuts.size == lists.size and cuts.sum() == rank
    expect every i in 0..lists.size { cuts[i] <= lists[i].size }
    next = try next_page(lists, bookmark, 5, (_, _) => rng.below(2) == 0)
    previous = try previous_page(lists, bookmark, 5, (_, _) => rng.below(2) == 0)
    next_grouped = try next_grouped_page(lists, bookmark, 5, (_, _) => rng.below(2) == 0)
    previous_grouped = try previous_grouped_page(lists, bookmark, 5, (_, _) => rng.below(2) == 0)
    for page in [next, previous, next_grouped, previous_grouped] {
      expect page.items.size <= 5
      expect page.items == page.positions.map(at => lists[at.list][at.index])
      expect Set.of(page.positions).size == page.items.size
      expect 0 <= page.start <= total - page.items.size
    }
  }
}

test "a page of borrowed items outlives its lists, and the bookmark that it came from" {
  var bookmark: Bookmark<Str> = :start, seen = List<Str>()
  for texts in [["e,c,a", "d,b"], ["f,c,a", "b"], ["a", "z"]] {
    owned = texts.map(text => text.split(',').list())
    page = try next_page(borrow_all(owned), bookmark, 2, (a, b) => a > b)
    seen.extend(page.items)
    bookmark = page.after_last
  }

  expect seen.join("") == "edcba" and bookmark == :among("a", 0, 1)
}

test "a grouped page of borrowed items outlives its lists" {
  var forward: Bookmark<Str> = :start, backward: Bookmark<Str> = :end, seen = List<Str>()
  for texts in [["a,b", "b,c"], ["b", "b"]] {
    owned = texts.map(text => text.split(',').list())
    next = try next_grouped_page(borrow_all(owned), forward, 2, (a, b) => a < b)
    previous = try previous_grouped_page(borrow_all(owned), backward, 2, (a, b) => a < b)
    seen.extend(next.items + previous.items)
    (forward, backward) = (next.after_last, previous.before_first)
  }

  expect seen.join("") == "acbbbb"
}

test "items that own memory can be grouped, in descending order" {
  owned: List<List<Text>> = [["wren", "gull"], ["gull", "crow"]]
  lists = borrow_all(owned)
  expect next_grouped_page(lists, :start, 2, (a, b) => a > b)?.items == ["wren"]
  expect previous_grouped_page(lists, :end, 2, (a, b) => a > b)?.items == ["crow"]
}

// A function can't be compared with `==`.
data Job { due: F64, order: fn(Int, Int) -> Bool }

test "items that have no equality can be paged" {
  owned: List<List<Job>> = [
    [Job { due: 0.0, order: ascending }, Job { due: -0.0, order: ascending }],
  ]
  page = try previous_page(borrow_all(owned), :end, 1, (a, b) => a.due < b.due)
  expect page.before_first is :among(_, 0, 1)
  next = try next_grouped_page(borrow_all(owned), :start, 1, (a, b) => a.due < b.due)
  previous = try previous_grouped_page(borrow_all(owned), :end, 1, (a, b) => a.due < b.due)
  expect next.after_last is :among(_, 0, 1) and previous.before_first is :among(_, 0, 1)
}

// This is the README's comparison.
fn nan_last(a: F64, b: F64) -> Bool { a < b or (b.is_nan() and not a.is_nan()) }

const nan = 0.0 / 0.0

test "putting NaN last is a valid order" {
  values = [nan, -nan, -F64.infinity(), -1.0, -0.0, 0.0, F64.infinity()]
  (a, b, c) = (each(values), each(values), each(values))
  expect not (nan_last(a, b) and nan_last(b, a))
  expect not nan_last(a, c) or nan_last(a, b) or nan_last(b, c)
}

test "paging with NaN last reaches the end" {
  owned: List<List<F64>> = [[1.0, 5.0], [2.0, nan], [3.0, 4.0]]
  var bookmark: Bookmark<F64> = :start
  for expected in ["[1, 2] at 0", "[3, 4] at 2", "[5, NaN] at 4", "[] at 6"] {
    page = try next_page(borrow_all(owned), bookmark, 2, nan_last)
    expect "{page.items} at {page.start}" == expected
    bookmark = page.after_last
  }
}
