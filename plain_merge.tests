// The model that the package is tested against, and the lists that tests share. The model builds
// the whole merged list with std's stable sort, and calls nothing of the package's.

import random

// The combined order is 1, 2, 3, 4, 4, 4, 9.
pub const small: List<List<Int>> = [[1, 4, 4], [2, 4, 9], [3]]
pub const tied: List<List<Int>> = [[1, 4, 4], [], [2, 4, 9], [4]]
pub const more_ties: List<List<Int>> = [[1, 4, 4, 4], [2, 4, 4, 9], [3], [4]]

pub fn ascending(a: Int, b: Int) -> Bool { a < b }

// With so few keys, most generated items tie with others.
pub type Key = Int where 0 <= it <= 5

// An item that knows where it came from, so that a test can tell tied items apart.
pub data Item { key: Int, list: Size, index: Size }

pub fn by_key(a: Item, b: Item) -> Bool { a.key < b.key }

// Makes a sorted list of items from each list of keys.
pub fn sorted_lists(keys: [List<Key>]) -> List<List<Item>> {
  List.filled_by(keys.size, list => labeled(keys[list].map(key => Int(key)).sorted(), list))
}

pub fn labeled(keys: [Int], list: Size) -> List<Item> {
  List.filled_by(keys.size, index => Item { key: keys[index], list, index })
}

pub fn merged(lists: [List<Item>]) -> List<Item> {
  var all = List<Item>()
  for list in lists { all.extend(list) }
  all.sort_with(by_key)
  all
}

// How many of the first `rank` merged items came from each list.
pub fn plain_cuts(lists: [List<Item>], rank: Int) -> List<Size> {
  var cuts = List<Size>.filled(lists.size, 0)
  for item in merged(lists)[..rank] { cuts[item.list] += 1 }
  cuts
}

// Generated lists are short, so these have up to 400 items each, which takes several rounds of
// long strides. Some are empty, some overlap, some lie apart, and some are one long tie.
pub fn long_lists(seed: u32) -> List<List<Item>> {
  var rng = random.new(seed), lists = List<List<Item>>()
  for list in 0..1 + rng.below(9) {
    size = [0, 1, rng.below(20), rng.below(400), 400][rng.below(5)]
    lowest = rng.below(3) * 100
    spread = [1, 4, 100, 300][rng.below(4)]
    keys = List.filled_by(size, _ => lowest + rng.below(spread))
    lists.push(labeled(keys.sorted(), list))
  }

  lists
}

// Up to 70 lists, whose sizes differ as a service's do, with anything from no ties to all ties.
pub fn uneven_lists(seed: u32, longest: Size) -> List<List<Item>> {
  var rng = random.new(seed), lists = List<List<Item>>()
  spread = 1 << rng.below(16)
  for list in 0..1 + rng.below(70) {
    size = rng.below(1 + (longest >> rng.below(8)))
    lowest = rng.below(spread) * rng.below(3)
    keys = List.filled_by(size, _ => lowest + rng.below(spread))
    lists.push(labeled(keys.sorted(), list))
  }

  lists
}

// Lists of 64 items or more are searched in turns, so these lie on both sides of that.
pub fn long_unsorted_lists(edit rng: random.Rng) -> List<List<Item>> {
  List.filled_by(4 + rng.below(6), list => {
    size = [1, 63, 64, 65, 127, 128, 64 + rng.below(1000)][rng.below(7)]
    labeled(List.filled_by(size, _ => rng.below(50)), list)
  })
}
