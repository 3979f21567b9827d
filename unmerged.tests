import random
import ./plain_merge {
  Item, Key, ascending, by_key, labeled, long_lists, long_unsorted_lists, merged, plain_cuts,
  sorted_lists, tied, uneven_lists,
}

fn tied_cuts_at(rank: Int) -> List<Size>? { cuts_at(borrow_all(tied), rank, ascending) }

test tied_cuts_at {
  -1              => none
  0               => [0, 0, 0, 0]
  2               => [1, 0, 1, 0]
  3               => [2, 0, 1, 0]
  4               => [3, 0, 1, 0]
  5               => [3, 0, 2, 0]
  6               => [3, 0, 2, 1]
  7               => [3, 0, 3, 1]
  8               => none
  Int.max_value() => none
  Int.min_value() => none
}

test "with no lists, only rank 0 has cuts" {
  lists = List<[Int]>()
  expect cuts_at(lists, 0, ascending) == []
  expect cuts_at(lists, 1, ascending) is none
}

test "empty lists can throw the estimate off when there's nothing left to pass" {
  lists = List.filled_by(10, list => List.filled(if list == 1 { 33 } else { 0 }, 0))
  for rank in 0..=33 {
    expect (try cuts_at(borrow_all(lists), rank, ascending))[1] == rank
  }
}

test "the cuts at every rank are a stable merge's" (keys: List<List<Key>>) {
  owned = sorted_lists(keys)
  lists = borrow_all(owned)
  for rank in 0..=merged(owned).size {
    expect cuts_at(lists, rank, by_key) == plain_cuts(owned, rank)
  }
}

test "the cuts in long lists are a stable merge's" (seed: u32, pick: u32) {
  owned = long_lists(seed)
  total = merged(owned).size
  for rank in [Int(pick) % (total + 1), total / 2, max(total - 1, 0), total] {
    expect cuts_at(borrow_all(owned), rank, by_key) == plain_cuts(owned, rank)
  }
}

test "the cuts in many uneven lists are a stable merge's, near both ends too" (seed: u32) {
  owned = uneven_lists(seed, 500)
  lists = borrow_all(owned)
  all = merged(owned)
  var rng = random.new(seed), cuts = List<Size>.filled(owned.size, 0)
  for rank, item in all {
    if rng.below(min(rank, all.size - rank) / 2 + 1) == 0 {
      expect cuts_at(lists, rank, by_key) == cuts
    }

    cuts[item.list] += 1
  }
}

test "no cut moves backward as the rank grows" (seed: u32, pick: u32) {
  owned = long_lists(seed)
  lists = borrow_all(owned)
  start = Int(pick) % (total_size(lists) + 1)
  for rank in start..min(start + 10, total_size(lists)) {
    earlier = try cuts_at(lists, rank, by_key)
    later = try cuts_at(lists, rank + 1, by_key)
    expect every i in 0..lists.size { earlier[i] <= later[i] }
  }
}

test "cuts add up and stay inside unsorted lists, whatever the comparison answers" (
  owned: List<List<Int>>,
  seed: u32,
) {
  lists = borrow_all(owned)
  var rng = random.new(seed)
  for rank in 0..=total_size(lists) {
    cuts = try cuts_at(lists, rank, (_, _) => rng.below(2) == 0)
    expect cuts.size == lists.size and cuts.sum() == rank
    expect every i in 0..lists.size { cuts[i] <= lists[i].size }
  }
}

fn tied_position_at(rank: Int) -> Position? { position_at(borrow_all(tied), rank, ascending) }

test tied_position_at {
  -1 => none
  0  => Position { list: 0, index: 0 }
  2  => Position { list: 0, index: 1 }
  3  => Position { list: 0, index: 2 }
  4  => Position { list: 2, index: 1 }
  5  => Position { list: 3, index: 0 }
  6  => Position { list: 2, index: 2 }
  7  => none
}

test "the item at every rank is a stable merge's" (keys: List<List<Key>>) {
  owned = sorted_lists(keys)
  lists = borrow_all(owned)
  all = merged(owned)
  for rank, item in all {
    expect item_at(lists, rank, by_key) == item
    expect position_at(lists, rank, by_key) == Position { list: item.list, index: item.index }
  }

  expect item_at(lists, -1, by_key) is none and item_at(lists, all.size, by_key) is none
}

fn tied_slice(start: Int, end: Int) -> List<Int>? { slice(borrow_all(tied), start, end, ascending) }

test tied_slice {
  0, 7                             => [1, 2, 4, 4, 4, 4, 9]
  1, 3                             => [2, 4]
  7, 7                             => []
  -1, 2                            => none
  3, 2                             => none
  5, 8                             => none
  Int.min_value(), Int.max_value() => none
}

fn tied_page(start: Int, limit: Int) -> List<Int>? {
  page(borrow_all(tied), start, limit, ascending)
}

test tied_page {
  0, 3               => [1, 2, 4]
  5, 3               => [4, 9]
  5, Int.max_value() => [4, 9]
  2, 0               => []
  7, 3               => []
  8, 3               => none
  -1, 3              => none
  2, -1              => none
  Int.min_value(), 1 => none
}

test "a slice or a page is that part of a stable merge" (seed: u32, a: u32, b: u32) {
  owned = long_lists(seed)
  lists = borrow_all(owned)
  all = merged(owned)
  start = Int(a) % (all.size + 1)
  end = start + Int(b) % (all.size - start + 1)
  expect slice(lists, start, end, by_key) == copy all[start..end]
  expect page(lists, start, 25, by_key) == copy all[start..].first_items(25)
}

test "a slice of several batches is that part of a stable merge" {
  owned = uneven_lists(u32(each(0..12)), 6000)
  all = merged(owned)
  start = all.size / 7
  expect slice(borrow_all(owned), start, all.size, by_key) == copy all[start..]
}

test "a long slice of unsorted lists has each item once, whatever the comparison answers" {
  seed = each(0..6)
  var rng = random.new(u32(seed)), next = 0
  owned = List.filled_by(2 + seed, _ => List.filled_by(rng.below(6000), _ => {
    next += 1
    next
  }))

  // Mostly true answers make short turns, which is when a cascade is used.
  items = try slice(borrow_all(owned), 0, next, (_, _) => rng.below(2 + seed) > 0)
  expect items.sorted() == owned.flatten()
}

// Past 2,048 lists, a batch grows with their number. These have several batches of items in all.
fn thousands_of_lists(count: Size, key_count: Int) -> List<List<Item>> {
  var rng = random.new(1)
  List.filled_by(count, list => {
    labeled(List.filled_by(rng.below(20), _ => rng.below(key_count)).sorted(), list)
  })
}

test "every call gives a stable merge's answer for thousands of lists" {
  owned = thousands_of_lists(each(2048, 2049, 3000), each(3, 10_000))
  lists = borrow_all(owned)
  all = merged(owned)
  start = all.size / 20
  item = all[start]
  position = Position { list: item.list, index: item.index }
  expect all.size - start > 2 * 4 * lists.size
  expect slice(lists, start, all.size, by_key) == copy all[start..]
  expect page(lists, start, 10, by_key) == copy all[start..start + 10]
  expect position_at(lists, start, by_key) == position and rank_of(lists, position, by_key) == start
  expect rank_of_value(lists, item, by_key) == all.count(other => other.key < item.key)
  middle = (try shares(lists, 3, by_key))[1]
  expect middle.end_cuts == plain_cuts(owned, middle.end)
}

test "a slice of thousands of lists has each item once, whatever the comparison answers" {
  owned = thousands_of_lists(2049, 1)
  all = owned.flatten()
  var rng = random.new(1)
  items = try slice(borrow_all(owned), 0, all.size, (_, _) => rng.below(2) == 0)
  expect items.sorted_by(item => (item.list, item.index)) == all
}

test "a slice is right at each size where it changes how it merges" {
  // A batch has 8,192 items. A cascade needs 256 and 32 a list, so 248 lists are the most it takes.
  count = each(3, 248, 249)
  lists = List.filled_by(count, list => List.filled_by(17_000 / count, i => i * count + list))
  for border in [256 + 32 * count, 8192, 8192 + 256 + 32 * count] {
    for size in border - 1..=border + 1 {
      expect slice(borrow_all(lists), 5, 5 + size, ascending) == List.filled_by(size, i => 5 + i)
    }
  }
}

test "a list that's passed twice counts as two lists" {
  twice: List<Int> = [1, 2]
  lists = [twice[..], twice[..]]
  first = try next_page(lists, :start, 9, ascending)
  expect first.items == [1, 1, 2, 2]
  expect first.positions.map(at => (at.list, at.index)) == [(0, 0), (1, 0), (0, 1), (1, 1)]
  expect cuts_at(lists, 3, ascending) == [2, 1]
  expect rank_of(lists, Position { list: 1, index: 0 }, ascending) == 1
}

data Shard { names: List<Text> }

test "lists can be fields of other values, hold text, and run from high to low" {
  shards = [Shard { names: ["tern", "gull"] }, Shard { names: ["wren", "hawk", "crow"] }]
  lists = shards.map(shard => shard.names[..])
  expect slice(lists, 1, 4, (a, b) => a > b) == ["tern", "hawk", "gull"]
  expect item_at(lists, 4, (a, b) => a > b) == "crow"
}

test "items can be borrowed" {
  lists = ["a,c,e".split(',').list(), "b,d".split(',').list()]
  expect (try page(borrow_all(lists), 1, 3, (a, b) => a < b)).join("") == "bcd"
}

unique type Ticket { number: Int }

test "an item that can't be copied can still be found" {
  lists: List<List<Ticket>> = [[Ticket { number: 1 }, Ticket { number: 3 }], [Ticket { number: 2 }]]
  expect item_at(borrow_all(lists), 1, (a, b) => a.number < b.number)?.number == 2
}

fn tied_rank_of(list: Size, index: Size) -> Int? {
  rank_of(borrow_all(tied), Position { list, index }, ascending)
}

test tied_rank_of {
  0, 0 => 0
  0, 1 => 2
  0, 2 => 3
  2, 1 => 4
  3, 0 => 5
  2, 2 => 6
  0, 3 => none
  1, 0 => none
  4, 0 => none
}

fn tied_rank_of_value(value: Int) -> Int { rank_of_value(borrow_all(tied), value, ascending) }

test tied_rank_of_value {
  0  => 0
  1  => 0
  3  => 2
  4  => 2
  5  => 6
  10 => 7
}

test "ranks are those of a stable merge" (seed: u32) {
  owned = long_lists(seed)
  lists = borrow_all(owned)
  all = merged(owned)
  for rank, item in all {
    expect rank_of(lists, Position { list: item.list, index: item.index }, by_key) == rank
  }

  for key in -1..=500 by 25 {
    value = Item { key, list: 0, index: 0 }
    expect rank_of_value(lists, value, by_key) == all.count(item => item.key < key)
  }
}

test "a value that's outside all of the items has an exact rank in unsorted lists too" (seed: u32) {
  var rng = random.new(seed)
  owned = long_unsorted_lists(edit rng)
  lists = borrow_all(owned)
  expect rank_of_value(lists, Item { key: -1, list: 0, index: 0 }, by_key) == 0
  expect rank_of_value(lists, Item { key: 50, list: 0, index: 0 }, by_key) == owned.flatten().size
}
