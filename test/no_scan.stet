// No call scans a list, even without comparing its items, which a count of comparisons would miss.
// This times each call on short lists, and on lists that are a thousand times as long.
import unmerged { Bookmark, Position }
import extra/timing

const list_count = 40
const short_size = 4000
const long_size = 1000 * short_size

// A search takes about twice as long in the long lists, and a scan of just one of them makes it
// take over fifty times as long. Only the best rounds are compared, so a busy machine doesn't
// matter.
const most_slowdown = 10.0

const calls: List<Text> = [
  "cuts_at",
  "position_at",
  "item_at",
  "page",
  "slice",
  "rank_of",
  "rank_of_value",
  "shares",
  "bookmark_at",
  "locate",
  "next_page",
  "previous_page",
  "next_grouped_page",
  "previous_grouped_page",
  "tied bookmark_at",
  "tied locate",
  "tied next_page",
  "tied previous_page",
  "tied next_grouped_page",
  "tied previous_grouped_page",
  "trimmed next_grouped_page",
  "trimmed previous_grouped_page",
]

fn ascending(a: Int, b: Int) -> Bool { a < b }

// The lists overlap in memory, so that together they take no more of it than one.
fn windows(numbers: [Int], size: Size) -> List<[Int]> {
  List.filled_by(list_count, list => numbers[list..list + size])
}

fn time_calls(edit bench: timing.Bench, length: Str, lists: [[Int]]) {
  ranks = timing.inputs([unmerged.total_size(lists) * 2 / 3])
  indexes = timing.inputs([lists[0].size * 2 / 3])
  bench.time("{length} cuts_at", ranks, rank => unmerged.cuts_at(lists, rank, ascending))
  bench.time("{length} position_at", ranks, rank => unmerged.position_at(lists, rank, ascending))
  bench.time("{length} item_at", ranks, rank => unmerged.item_at(lists, rank, ascending))
  bench.time("{length} page", ranks, rank => unmerged.page(lists, rank, 100, ascending))

  // This one is long enough to be merged by a cascade.
  bench.time("{length} slice", ranks, rank => unmerged.slice(lists, rank, rank + 1600, ascending))
  bench.time("{length} rank_of", indexes, index => {
    unmerged.rank_of(lists, Position { list: list_count / 2, index }, ascending)
  })

  bench.time("{length} rank_of_value", indexes, n => unmerged.rank_of_value(lists, n, ascending))
  bench.time("{length} shares", timing.inputs([3]), n => unmerged.shares(lists, n, ascending))
  time_bookmarks(edit bench, length, lists)
}

fn time_bookmarks(edit bench: timing.Bench, kind: Str, lists: [[Int]]) {
  rank = unmerged.total_size(lists) * 2 / 3
  marks = timing.inputs([unmerged.bookmark_at(lists, rank, ascending) else panic("it's in range")])
  bench.time(
    "{kind} bookmark_at",
    timing.inputs([rank]),
    n => unmerged.bookmark_at(lists, n, ascending),
  )
  bench.time("{kind} locate", marks, mark => unmerged.locate(lists, mark, ascending))
  bench.time("{kind} next_page", marks, mark => unmerged.next_page(lists, mark, 100, ascending))
  bench.time("{kind} previous_page", marks, mark => {
    unmerged.previous_page(lists, mark, 100, ascending)
  })

  bench.time("{kind} next_grouped_page", marks, mark => {
    unmerged.next_grouped_page(lists, mark, 100, ascending)
  })

  bench.time("{kind} previous_grouped_page", marks, mark => {
    unmerged.previous_grouped_page(lists, mark, 100, ascending)
  })
}

// Each of these pages keeps one item, and leaves off half of all the ties.
fn time_trimming(edit bench: timing.Bench, length: Str, ties: [[Int]]) {
  outer: List<Int> = [Int.min_value(), Int.max_value()]
  lists = ties + [outer[..]]
  limits = timing.inputs([unmerged.total_size(lists) / 2])
  bench.time("{length} trimmed next_grouped_page", limits, limit => {
    unmerged.next_grouped_page(lists, :start, limit, ascending)
  })

  bench.time("{length} trimmed previous_grouped_page", limits, limit => {
    unmerged.previous_grouped_page(lists, :end, limit, ascending)
  })
}

fn best_time(report: timing.Report, name: Str) -> F64 {
  (report.get(name) else panic("every call was timed")).best()
}

fn main() -> u8 {
  numbers = List.filled_by(long_size + list_count, i => i)
  ties = List.filled(numbers.size, 7)
  report = timing.run(timing.Options { time_per_case: 30ms, rounds: 30 }, (edit bench) => {
    time_calls(edit bench, "short", windows(numbers, short_size))
    time_calls(edit bench, "long", windows(numbers, long_size))
    time_bookmarks(edit bench, "short tied", windows(ties, short_size))
    time_bookmarks(edit bench, "long tied", windows(ties, long_size))
    time_trimming(edit bench, "short", windows(ties, short_size))
    time_trimming(edit bench, "long", windows(ties, long_size))
  })

  var exit_code: u8 = 0
  for call in calls {
    slowdown = best_time(report, "long {call}") / best_time(report, "short {call}")
    Console.print("{call} takes {slowdown.to_fixed(1)} times as long in the long lists")
    if slowdown > most_slowdown { exit_code = 1 }
  }

  exit_code
}
