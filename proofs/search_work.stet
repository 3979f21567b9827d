// Why a round takes only a few moves for each list, whatever the comparison answers.

part of search

// The most comparisons that moving the pivot takes in one round, with k lists.
spec fn move_limit(k: Int) -> Int { (6 * k + 9) * (bits(k) + 1) + 2 * k }

// The same for a whole round.
spec fn round_limit(k: Int) -> Int {
  opaque

  claim if k >= 0 { result >= move_limit(k) + k and result >= k }

  (6 * k + 9) * (bits(k) + 2)
}

// The cuts add up to within this many strides of `goal`.
spec fn are_near<T>(lanes: [Lane<T>], goal: Int, strides: Int, stride: Int) -> Bool {
  -(strides * stride) <= cut_total(lanes) - goal <= strides * stride
}

// A move is only shorter than a stride if it takes its lane past one of these two marks.
spec fn marks_going_forward<T>(lanes: [Lane<T>]) -> Int {
  claim 0 <= result <= 2 * lanes.size

  lanes.count(lane => lane.cut > 0) + lanes.count(lane => lane.cut == lane.items.size)
}

spec fn marks_going_back<T>(lanes: [Lane<T>]) -> Int {
  claim 0 <= result <= 2 * lanes.size

  lanes.count(lane => lane.cut <= 1) + lanes.count(lane => lane.cut == 0)
}

proof fn probing_stays_between<T>(was: [Lane<T>], lanes: [Lane<T>]) {
  require lanes.size == was.size, every i, lane in lanes { was[i].cut <= lane.cut <= was[i].probe }
  claim cut_total(was) <= cut_total(lanes) <= probe_total(was)

  if was.size > 0 {
    probing_stays_between(was[..was.size - 1], lanes[..was.size - 1])
  }
}

// Probing moves each cut by a stride at most. The estimate is taken from the probes, less half an
// item a list, so a move aims them that far past the rank.
proof fn probing_stays_near<T>(
  was: [Lane<T>],
  lanes: [Lane<T>],
  lists: [[T]],
  rank: Int,
  stride: Int,
) {
  k = was.size

  require stride >= 1, are_set(was, lists, stride), are_near(was, rank, 2 * k + 8, stride)
  require lanes.size == k, every i, lane in lanes { was[i].cut <= lane.cut <= was[i].probe }

  claim are_near(lanes, rank, 3 * k + 8, stride)
    and are_near(lanes, rank + k / 2, 3 * k + 8, stride)

  totals_are_close(was, lists, stride)

  // The cuts' total ends up between what it was and the probes' total.
  probing_stays_between(was, lanes)
}

proof fn moves_are_few(k: Int, whole: Int, short: Int, stride: Int) {
  require k >= 0, stride >= 1, whole * stride <= (4 * k + 8) * stride, short <= 2 * k
  claim (whole + short + 1) * (bits(k) + 1) + 2 * k <= move_limit(k)
}

// The estimate is within the slack, and it's within a probe a list of the cuts' total.
proof fn round_ends_near(k: Int, stride: Int, next_stride: Int, error: Int) {
  require k >= 0, stride >= 2, next_stride == (stride + 1) / 2

  slack = 4 * stride + k * (stride / 2)

  require -slack - k * next_stride <= error <= slack + k / 2

  claim -((2 * k + 8) * next_stride) <= error <= (2 * k + 8) * next_stride
}
