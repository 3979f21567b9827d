// No call scans the lists. Each test counts one call's comparisons. Most use lists that are long
// enough for a scan of just one of them to go over the limit, and the last two give false answers.

import random
import ./plain_merge { Item, by_key, long_unsorted_lists, uneven_lists }
import ./unmerged { Bookmark, Position }

const list_size = 50_000

// How the lists' keys lie relative to each other.
type Shape = interleaved | apart | apart_in_reverse | all_tied

fn shaped_key(shape: Shape, list: Int, index: Int) -> Int {
  match shape {
    :interleaved => index * 40 + list
    :apart => list * 1_000_000 + index
    :apart_in_reverse => index - list * 1_000_000
    :all_tied => 0
  }
}

fn shaped_lists(shape: Shape, count: Size, size: Size) -> List<List<Int>> {
  List.filled_by(count, list => List.filled_by(size, index => shaped_key(shape, list, index)))
}

type Counter { comparisons: Int = 0 }

fn Counter.less(edit self, a: Int, b: Int) -> Bool {
  @comparisons += 1
  a < b
}

// Ranks near both ends, on the border between two lists that lie apart, and inside a list.
fn sample_ranks(lists: [[Int]]) -> List<Int> {
  total = unmerged.total_size(lists)
  [0, 1, list_size, total - list_size / 3, total - 1]
}

// What one search for the cuts at this rank may take. It allows a round or two fewer than
// `limits.cuts_limit`, which is the limit that's proved at every rank.
fn tighter_cuts_limit<T>(lists: [[T]], rank: Int) -> Int {
  rank.bit_width() * lists.size * (1 + 2 * lists.size.bit_width())
}

test "finding cuts doesn't scan: each doubling of the lists adds a few hundred comparisons" {
  doublings = each(6, 10, 14)
  size = 1 << doublings
  owned = shaped_lists(each(Shape.all), 40, size)
  for rank in [1, size, 9 * size + 7, 40 * size - 1, 40 * size] {
    var counter = Counter {}
    cuts = unmerged.cuts_at(unmerged.borrow_all(owned), rank, (a, b) => counter.less(a, b))

    // That allows each round one comparison a list, and 40 steps of a tournament.
    expect cuts is not none and counter.comparisons <= (doublings + 2) * (39 + 40 * 6)
  }
}

test "a position or an item takes one search, and one more comparison a list" {
  owned = shaped_lists(each(Shape.all), each(2, 7), list_size)
  lists = unmerged.borrow_all(owned)
  for rank in sample_ranks(lists) {
    var for_position = Counter {}, for_item = Counter {}
    position = try unmerged.position_at(lists, rank, (a, b) => for_position.less(a, b))
    item = try unmerged.item_at(lists, rank, (a, b) => for_item.less(a, b))
    expect item == lists[position.list][position.index]
    expect for_position.comparisons <= tighter_cuts_limit(lists, rank) + lists.size
    expect for_item.comparisons <= tighter_cuts_limit(lists, rank) + lists.size
  }
}

test "a page or a slice takes one search, and then only merges its own items" {
  owned = shaped_lists(each(Shape.all), each(2, 7), list_size)
  lists = unmerged.borrow_all(owned)
  for start in sample_ranks(lists) {
    // The longest is merged by a cascade, unless it's full of ties.
    for limit in [1, 100, 1000] {
      var for_page = Counter {}, for_slice = Counter {}
      page = try unmerged.page(lists, start, limit, (a, b) => for_page.less(a, b))
      slice = try unmerged.slice(lists, start, start + page.size, (a, b) => for_slice.less(a, b))
      most =
        tighter_cuts_limit(lists, start) + lists.size + page.size * (1 + lists.size.bit_width())
      expect slice == page
      expect for_page.comparisons <= most and for_slice.comparisons <= most
    }
  }
}

test "a slice of several batches only merges its own items" {
  // 248 lists are the most that a cascade takes.
  owned = shaped_lists(each(Shape.all), each(40, 248, 249), 3000)
  lists = unmerged.borrow_all(owned)
  start = unmerged.total_size(lists) / 2
  size = 20_000
  var counter = Counter {}
  _ = try unmerged.slice(lists, start, start + size, (a, b) => counter.less(a, b))
  expect counter.comparisons
    <= tighter_cuts_limit(lists, start) + size * (2 + lists.size.bit_width())
}

test "a rank takes one binary search of each list" {
  // With few lists or short ones, the searches don't take turns.
  size = each(63, 64, list_size)
  owned = shaped_lists(each(Shape.all), each(2, 3, 7), size)
  lists = unmerged.borrow_all(owned)
  for list in 0..lists.size {
    for index in [0, size / 3, size - 1] {
      var by_position = Counter {}, by_value = Counter {}
      _ = try unmerged.rank_of(lists, Position { list, index }, (a, b) => by_position.less(a, b))
      _ = unmerged.rank_of_value(lists, lists[list][index], (a, b) => by_value.less(a, b))
      expect by_position.comparisons <= (lists.size - 1) * (size.bit_width() + 1)
      expect by_value.comparisons <= lists.size * (size.bit_width() + 1)
    }
  }
}

test "shares take one search each" {
  owned = shaped_lists(each(Shape.all), each(2, 7), list_size)
  lists = unmerged.borrow_all(owned)
  for count in [1, 2, 7] {
    var counter = Counter {}
    divided = try unmerged.shares(lists, count, (a, b) => counter.less(a, b))
    expect counter.comparisons <= count * tighter_cuts_limit(lists, divided[0].end)
  }
}

test "a bookmark takes a few binary searches, and its pages then only merge their own items" {
  owned = shaped_lists(each(Shape.all), each(1, 2, 7), list_size)
  lists = unmerged.borrow_all(owned)
  one_search = list_size.bit_width() + 1
  to_locate = (lists.size + 1) * one_search
  to_page = to_locate + 2 * one_search + lists.size + 100 * lists.size.bit_width()
  for rank in sample_ranks(lists) {
    var making = Counter {}
    made = try unmerged.bookmark_at(lists, rank, (a, b) => making.less(a, b))
    expect making.comparisons <= tighter_cuts_limit(lists, rank) + lists.size + one_search
    value = unmerged.item_at(lists, rank, (a, b) => a < b) else Int.max_value()
    bookmarks: List<Bookmark<Int>> = [made, :end, :before(value), :after(value)]
    for bookmark in bookmarks {
      var locating = Counter {}, next = Counter {}, previous = Counter {}
      found = try unmerged.locate(lists, bookmark, (a, b) => locating.less(a, b))
      _ = try unmerged.next_page(lists, bookmark, 100, (a, b) => next.less(a, b))
      _ = try unmerged.previous_page(lists, bookmark, 100, (a, b) => previous.less(a, b))
      expect locating.comparisons <= to_locate and next.comparisons <= to_page
      expect previous.comparisons <= to_page + tighter_cuts_limit(lists, found.rank)
    }
  }
}

test "a bookmark among four million ties takes few comparisons" {
  sevens = List.filled(1_000_000, 7)
  lists = List.filled(4, sevens[..])
  var making = Counter {}, locating = Counter {}, paging = Counter {}
  bookmark = try unmerged.bookmark_at(lists, 2_500_000, (a, b) => making.less(a, b))
  found = try unmerged.locate(lists, bookmark, (a, b) => locating.less(a, b))
  page = try unmerged.previous_page(lists, bookmark, 2, (a, b) => paging.less(a, b))
  expect bookmark == :among(7, 2, 500_000) and found.cuts == [1_000_000, 1_000_000, 500_000, 0]
  expect page.positions
    == [Position { list: 2, index: 499_998 }, Position { list: 2, index: 499_999 }]
  expect page.start == 2_499_998
  expect page.before_first == :among(7, 2, 499_998) and page.after_last == bookmark
  for counter in [making, locating, paging] { expect counter.comparisons <= 5000 }
}

test "a grouped page doesn't merge the millions of ties that it leaves off" {
  limit = each(100, 3_000_000)
  sevens = List.filled(1_000_000, 7)
  low: List<Int> = [1, 2]
  var forward = Counter {}, backward = Counter {}
  lists = [low[..], sevens[..], sevens[..], sevens[..], sevens[..]]
  next = try unmerged.next_grouped_page(lists, :start, limit, (a, b) => forward.less(a, b))
  expect next.items == [1, 2] and next.start == 0
  expect next.positions == [Position { list: 0, index: 0 }, Position { list: 0, index: 1 }]
  expect next.before_first == :among(1, 0, 0) and next.after_last == :among(2, 0, 1)
  expect forward.comparisons <= 5000

  high: List<Int> = [8, 9]
  mirrored = [high[..], sevens[..], sevens[..], sevens[..], sevens[..]]
  previous =
    try unmerged.previous_grouped_page(mirrored, :end, limit, (a, b) => backward.less(a, b))
  expect previous.items == [8, 9] and previous.start == 4_000_000
  expect backward.comparisons <= 5000
}

type Answers = truthful | always | random | mostly_no

fn Answers.give(self, a: Item, b: Item, edit rng: random.Rng) -> Bool {
  match self {
    :truthful => by_key(a, b)
    :always => true
    :random => rng.below(2) == 0
    :mostly_no => rng.below(20) == 0
  }
}

test "comparisons have a logarithmic limit, whatever they answer" (seed: u32, answers: Answers) {
  owned = uneven_lists(seed, 500)
  lists = unmerged.borrow_all(owned)
  var rng = random.new(seed)
  for _ in 0..20 {
    rank = rng.below(unmerged.total_size(lists) + 1) >> rng.below(12)
    var comparisons = 0
    cuts = try unmerged.cuts_at(lists, rank, (a, b) => {
      comparisons += 1
      answers.give(a, b, edit rng)
    })

    expect cuts.sum() == rank and every i in 0..lists.size { cuts[i] <= lists[i].size }
    expect comparisons <= tighter_cuts_limit(lists, rank)
  }
}

test "ranks in long unsorted lists stay in range and don't scan, whatever the comparison answers" (
  seed: u32,
  answers: Answers,
) {
  var rng = random.new(seed)
  owned = long_unsorted_lists(edit rng)
  lists = unmerged.borrow_all(owned)
  total = owned.flatten().size
  most_comparisons = lists.sum(items => items.size.bit_width() + 1)
  for list, items in lists {
    index = rng.below(items.size)
    var by_position = 0, by_value = 0
    rank = try unmerged.rank_of(lists, Position { list, index }, (a, b) => {
      by_position += 1
      answers.give(a, b, edit rng)
    })

    value_rank = unmerged.rank_of_value(lists, items[index], (a, b) => {
      by_value += 1
      answers.give(a, b, edit rng)
    })

    // The rest of the item's own list has to fit on either side of it.
    expect index <= rank <= total - (items.size - index)
    expect 0 <= value_rank <= total
    expect by_position <= most_comparisons and by_value <= most_comparisons
  }
}
