import random
import ./plain_merge { Item, by_key, long_lists, merged }

// Merges the whole of every list.
fn cascaded(lists: [[Item]], before: fn(Item, Item) -> Bool) -> List<Item> {
  var runs = List<Run>()
  for list, items in lists {
    if not items.is_empty() { runs.push(Run { list, start: 0, size: items.size }) }
  }

  size = runs.sum(run => Int(run.size))
  first = runs.first() else return []
  var buffer = List<read Item>.filled(buffer_size(size), lists[first.list][0])
  merge_runs(
    lists,
    runs,
    size,
    edit buffer,
    0,
    size,
    proof_only(Ranks { start: 0, end: size }),
    before,
  )
  List.filled_by(size, i => Item { ..buffer[i] })
}

test "it gives a stable merge" (seed: u32) {
  owned = long_lists(seed)
  expect cascaded(owned.map(list => list[..]), by_key) == merged(owned)
}

test "it keeps each item once, whatever the comparison answers" (seed: u32) {
  owned = long_lists(seed)
  var rng = random.new(seed)
  odds = rng.below(11)
  items = cascaded(owned.map(list => list[..]), (_, _) => rng.below(10) < odds)
  expect items.sorted_by(item => (item.list, item.index)) == owned.flatten()
}
