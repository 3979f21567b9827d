// The model that the package is tested against. It builds the whole merged list with std's stable
// sort, and calls nothing of the package's.

// With so few keys, most generated items tie with others.
pub type Key = Int where 0 <= it <= 5

// An item that knows where it came from, so that a test can tell tied items apart.
pub data Item { key: Int, list: Size, index: Size }

pub fn by_key(a: Item, b: Item) -> Bool { a.key < b.key }

// Makes a sorted list of items from each list of keys.
pub fn sorted_lists(keys: [List<Key>]) -> List<List<Item>> {
  List.filled_by(keys.size, list => labeled(keys[list].map(key => Int(key)).sorted(), list))
}

pub fn labeled(keys: [Int], list: Size) -> List<Item> {
  List.filled_by(keys.size, index => Item { key: keys[index], list, index })
}

pub fn merged(lists: [List<Item>]) -> List<Item> {
  var all = List<Item>()
  for list in lists { all.extend(list) }
  all.sort_with(by_key)
  all
}
