// Times the package on forty lists of a million numbers, beside merging up to item nine million.
import random
import unmerged
import extra/timing

const list_count = 40
const list_size = 1_000_000

fn ascending(a: Int, b: Int) -> Bool { a < b }

fn rising_list(edit rng: random.Rng) -> List<Int> {
  var list = List<Int>(), value = 0
  for _ in 0..list_size {
    value += rng.below(100)
    list.push(value)
  }

  list
}

fn main() {
  var rng = random.new(1)
  owned = List.filled_by(list_count, _ => rising_list(edit rng))
  lists = unmerged.borrow_all(owned)

  // The ranks are far apart, so that one call doesn't leave the next one's items in the cache.
  ranks = timing.inputs(List.filled_by(2000, _ => rng.below(list_count * list_size)))
  report = timing.run((edit bench) => {
    bench.time("cuts_at", ranks, rank => unmerged.cuts_at(lists, rank, ascending))
    bench.time("page of 100", ranks, rank => unmerged.page(lists, rank, 100, ascending))
    bench.time("rank_of_value", ranks, value => unmerged.rank_of_value(lists, value, ascending))
    bench.time("64 shares", timing.inputs([64]), count => unmerged.shares(lists, count, ascending))
  })

  Console.print(report.text())

  start = Clock.monotonic()
  merged = unmerged.slice(lists, 0, 9_000_000, ascending) else panic("there are enough items")
  Console.print("merging the first {merged.size} items takes {Clock.monotonic() - start}")
}
