import random
import sim
import tasks
import ./plain_merge { Item, ascending, by_key, long_lists, merged, small, tied }

fn copied(parts: [[Int]]) -> List<List<Int>> { parts.map(part => copy part) }

test "seven items make shares of three, two and two, which split a tie" {
  lists = borrow_all(tied)
  divided = try shares(lists, 3, ascending)
  expect divided == [
    Share { start: 0, end: 3, start_cuts: [0, 0, 0, 0], end_cuts: [2, 0, 1, 0] },
    Share { start: 3, end: 5, start_cuts: [2, 0, 1, 0], end_cuts: [3, 0, 2, 0] },
    Share { start: 5, end: 7, start_cuts: [3, 0, 2, 0], end_cuts: [3, 0, 3, 1] },
  ]

  expect copied(divided[1].parts(lists)) == [[4], [], [4], []]
}

test "with more shares than items, the last are empty, and lie at the end of every list" {
  lists = borrow_all(small)
  divided = try shares(lists, 9, ascending)
  expect divided.map(share => share.end - share.start) == [1, 1, 1, 1, 1, 1, 1, 0, 0]
  expect copied(divided[3].parts(lists)) == [[4], [], []]
  for share in divided[7..] {
    expect share == Share { start: 7, end: 7, start_cuts: [3, 3, 1], end_cuts: [3, 3, 1] }
    expect copied(share.parts(lists)) == [[], [], []]
  }
}

test "a share's parts can be divided again" {
  lists = borrow_all(small)
  parts = (try shares(lists, 2, ascending))[1].parts(lists)
  expect copied(parts) == [[4], [4, 9], []]
  divided = try shares(parts, 2, ascending)
  expect divided.map(share => (share.start, share.end)) == [(0, 2), (2, 3)]
  expect divided.map(share => copied(share.parts(parts))) == [[[4], [4], []], [[], [9], []]]
}

fn reading_panics(share: Share, owned: [List<Int>]) -> Bool {
  _ = tasks.isolated(() => share.parts(borrow_all(owned)).size) catch stop {
    return stop.reason is :panic
  }

  false
}

test "reading a share panics unless its cuts lie inside the lists" {
  sim.allow_panics(7)
  share = Share { start: 1, end: 3, start_cuts: [1, 0], end_cuts: [2, 1] }
  expect not reading_panics(share, [[1, 2], [3]])
  expect reading_panics(share, [[1], [3]])
  expect reading_panics(share, [[1, 2], []])
  expect reading_panics(share, [[1, 2]])
  expect reading_panics(share, [[1, 2], [3], []])
  expect reading_panics(Share { ..share, end_cuts: [0, 1] }, [[1, 2], [3]])
  expect reading_panics(Share { ..share, start_cuts: [1, 0, 0] }, [[1, 2], [3]])
  expect reading_panics(Share { ..share, end_cuts: [2, 1, 0] }, [[1, 2], [3]])
}

test "there has to be at least one share, but it may be empty" {
  expect shares(borrow_all(tied), each(0, -1), ascending) is none
  empty = Share { start: 0, end: 0, start_cuts: [], end_cuts: [] }
  expect shares(List<[Int]>(), 2, ascending) == [empty, empty]
}

type Workers = Int where 1 <= it <= 12

test "shares are even, and merged in turn they give the whole stable merge" (
  seed: u32,
  workers: Workers,
) {
  owned = long_lists(seed)
  lists = borrow_all(owned)
  all = merged(owned)
  divided = try shares(lists, workers, by_key)
  expect divided.size == workers
  var joined = List<Item>()
  for share in divided {
    size = share.end - share.start
    expect share.start == joined.size
    expect all.size / workers <= size <= all.size.ceil_div(workers)
    expect total_size(share.parts(lists)) == size
    joined.append(try slice(share.parts(lists), 0, size, by_key))
  }

  expect joined == all
}

test "each item of unsorted lists is in one share, whatever the comparison answers" (
  owned: List<List<Int>>,
  workers: Workers,
  seed: u32,
) {
  lists = borrow_all(owned)
  var rng = random.new(seed), rebuilt = List.filled(lists.size, List<Int>())
  for share in try shares(lists, workers, (_, _) => rng.below(2) == 0) {
    for i, part in share.parts(lists) { rebuilt[i].extend(part) }
  }

  expect rebuilt == owned
}
