// Why a round takes at most k × (1 + 2 × bits(k)) comparisons on average, whatever they answer.
//
// With k lists, that pays for k probes, a tournament, and k each of its `replace` and `retire`
// steps. Those are enough if the round starts within a stride of the rank, as it does after the
// pivot has moved. A round that leaves the pivot alone may end some more strides off, which is its
// *debt*. Each of those costs one more `replace` later, and is paid for by what that round saved.

part of search

// The most comparisons that this many steps of a tournament take, with k lists.
spec fn steps_cost(k: Int, replaced: Int, retired: Int) -> Int {
  replaced * bits(k - 1) + retired * (bits(k) - 1)
}

// The most comparisons that moving the pivot takes in one round. In the last, every step passes an
// item, so there are k fewer.
spec fn move_limit(k: Int, debt: Int, stride: Int) -> Int {
  opaque

  k + steps_cost(k, k + debt, if stride > 1 { k } else { 0 })
}

// The most comparisons that the first probes and this many rounds take, if they leave this debt.
spec fn allowance(k: Int, rounds: Int, debt: Int) -> Int {
  opaque

  k + rounds_limit(k, rounds) - steps_cost(k, debt, 0)
}

// The debt after a round that leaves the pivot alone. The slack allows k + 7. With only a few
// lists, one round doesn't save that much, but nor can it drift that far.
spec fn next_debt(k: Int, debt: Int) -> Int {
  if debt == 0 and 2 <= k < 7 { 2 * k } else { k + 7 }
}

// Each list's only samples are its first and last, as in the first round.
spec fn are_short<T>(lanes: [Lane<T>], stride: Int) -> Bool {
  every lane in lanes { lane.items.size <= stride }
}

// The probes add up to within `debt + 1` strides of where a move would aim them, or can go no
// nearer.
spec fn is_near(probes: Int, total: Int, k: Int, rank: Int, debt: Int, stride: Int) -> Bool {
  error = probes - (rank + k / 2)
  (-error <= (debt + 1) * stride or probes == total)
    and (error <= (debt + 1) * stride or probes <= k)
}

// What holds at the start of each round.
spec fn are_on_course<T>(lanes: [Lane<T>], rank: Int, debt: Int, stride: Int) -> Bool {
  opaque

  are_short(lanes, stride)
    or is_near(probe_total(lanes), item_total(lanes), lanes.size, rank, debt, stride)
}

// The cuts' total, as it would be if the step to a list's first item were a whole stride. Each
// `replace` on the way forward adds a stride to it.
spec fn forward_total<T>(lanes: [Lane<T>], stride: Int) -> Int {
  lanes.sum(lane => if lane.cut == 0 { 1 - stride } else { Int(lane.cut) })
}

// The same for the way back, where each `replace` takes at least a stride off.
spec fn back_total<T>(lanes: [Lane<T>], stride: Int) -> Int {
  lanes.sum(lane => if lane.cut > 1 { lane.cut + stride - 1 } else { Int(lane.cut) })
}

spec fn can_afford_forward<T>(lanes: [Lane<T>], goal: Int, debt: Int, stride: Int) -> Bool {
  opaque

  reach = forward_total(lanes, stride) + lanes.size * stride
  are_short(lanes, stride) or goal <= reach + (debt + 1) * stride or item_total(lanes) <= reach
}

spec fn can_afford_back<T>(lanes: [Lane<T>], goal: Int, debt: Int, stride: Int) -> Bool {
  opaque

  furthest = goal + (debt + 1) * stride + if stride == 1 { lanes.size } else { 0 }
  are_short(lanes, stride) or cut_total(lanes) <= furthest or cut_total(lanes) <= lanes.size
}

proof fn steps_cost_alike(k: Int) {
  require k >= 1
  claim 0 <= bits(k) - 1 <= bits(k - 1) <= bits(k) and bits(k - 1) <= 2 * (bits(k) - 1)
}

proof fn setting_up_is_paid_for(k: Int, debt: Int, stride: Int) {
  require k >= 1, debt >= 0
  claim k <= move_limit(k, debt, stride) and allowance(k, 0, 0) == k
}

// A list that isn't retired pays for half of a `replace` instead.
proof fn few_steps_are_paid_for(k: Int, replaced: Int, retired: Int, debt: Int, stride: Int) {
  require k >= 1, 0 <= retired <= k
  require 2 * replaced <= 2 * (k + debt) + (k - retired)
  require stride > 1 or replaced + retired <= k + debt
  claim k + steps_cost(k, replaced, retired) <= move_limit(k, debt, stride)

  steps_cost_alike(k)
}

proof fn totals_follow_probes<T>(lanes: [Lane<T>], lists: [[T]], stride: Int) {
  require stride >= 1, are_set(lanes, lists, stride_after(stride))

  k = lanes.size
  back = back_total(lanes, stride)
  claim forward_total(lanes, stride) <= probe_total(lanes)
  claim 0 <= back <= cut_total(lanes) + k * (stride - 1)
  claim 2 * probe_total(lanes) <= 2 * (back + k) + (k - lanes.count(lane => lane.cut == 0)) * stride
  claim if stride == 1 { back == probe_total(lanes) }
  claim cut_total(lanes) >= 0 and if cut_total(lanes) == 0 { probe_total(lanes) <= k }

  if k > 0 { totals_follow_probes(lanes[..k - 1], lists[..k - 1], stride) }
}

proof fn forward_steps_are_few<T>(
  was: [Lane<T>],
  lanes: [Lane<T>],
  lists: [[T]],
  goal: Int,
  replaced: Int,
  retired: Int,
  debt: Int,
  stride: Int,
) {
  k = lanes.size

  require k >= 1, stride >= 1, debt >= 0, can_afford_forward(was, goal, debt, stride)
  require are_set(was, lists, stride_after(stride)), are_set(lanes, lists, stride_after(stride))
  require probe_total(lanes) < goal, 0 <= retired <= k
  require forward_total(was, stride) + replaced * stride + retired <= forward_total(lanes, stride)
  require if are_short(was, stride) {
    replaced <= if stride > 1 { k } else { 0 }
  }

  claim k + steps_cost(k, replaced, retired) <= move_limit(k, debt, stride)

  totals_are_close(was, lists, stride_after(stride))
  totals_are_close(lanes, lists, stride_after(stride))

  // Each `replace` has gained a stride, and the probes are still short of the goal.
  prove replaced <= k + debt
  few_steps_are_paid_for(k, replaced, retired, debt, stride)
}

proof fn back_steps_are_few<T>(
  was: [Lane<T>],
  lanes: [Lane<T>],
  lists: [[T]],
  goal: Int,
  replaced: Int,
  retired: Int,
  debt: Int,
  stride: Int,
) {
  k = lanes.size

  require k >= 1, stride >= 1, debt >= 0, can_afford_back(was, goal, debt, stride)
  require are_set(was, lists, stride_after(stride)), are_set(lanes, lists, stride_after(stride))
  require probe_total(lanes) - goal > stride / 2, 0 <= retired <= lanes.count(lane => lane.cut == 0)
  require back_total(lanes, stride) + replaced * stride + retired <= back_total(was, stride)
  require if are_short(was, stride) {
    replaced <= if stride > 1 { k } else { 0 }
  }

  claim k + steps_cost(k, replaced, retired) <= move_limit(k, debt, stride)

  totals_follow_probes(was, lists, stride)
  totals_follow_probes(lanes, lists, stride)
  seated = k - lanes.count(lane => lane.cut == 0)
  if stride > 1 and not are_short(was, stride) {
    prove 2 * replaced * stride < (2 * (k + debt) + seated + 1) * stride
  }

  few_steps_are_paid_for(k, replaced, retired, debt, stride)
}

// Probing moves each cut by a stride at most, and each probe by half of one.
proof fn probing_stays_near<T>(was: [Lane<T>], lanes: [Lane<T>], stride: Int) {
  k = was.size
  half = (stride + 1) / 2

  require stride >= 1, lanes.size == k, every lane in was { lane.is_set(stride) }
  require every i, lane in lanes { lane.is_probed_from(was[i], stride_after(stride)) }

  claim cut_total(lanes) <= probe_total(was) <= forward_total(lanes, stride) + k * stride
  claim -(k * half) <= probe_total(lanes) - probe_total(was) <= k * half
  claim item_total(lanes) == item_total(was)
  claim if are_short(was, stride) { item_total(was) <= k * stride }

  if k > 0 { probing_stays_near(was[..k - 1], lanes[..k - 1], stride) }
}

proof fn drift_is_within_debt(
  was: Int,
  probes: Int,
  total: Int,
  k: Int,
  rank: Int,
  debt: Int,
  stride: Int,
) {
  half = (stride + 1) / 2

  require k >= 1, stride >= 2, 0 <= probes <= total, 0 <= rank <= total
  require total <= k * stride or is_near(was, total, k, rank, debt, stride)
  require -(k * half) <= probes - was <= k * half, is_within_slack(probes, k, rank, stride)

  claim is_near(probes, total, k, rank, next_debt(k, debt), half)
}

// The pivot is only left alone if this holds.
spec fn is_within_slack(probes: Int, k: Int, rank: Int, stride: Int) -> Bool {
  slack = tolerance * (stride - 1) + k * (stride / 2)
  0 <= probes - (rank + k / 2) + slack <= 2 * slack
}

// After the probes, a move either way is affordable, and so is leaving the pivot alone.
proof fn probing_stays_on_course<T>(
  was: [Lane<T>],
  lanes: [Lane<T>],
  lists: [[T]],
  rank: Int,
  debt: Int,
  stride: Int,
) {
  k = was.size
  goal = if stride > 1 { rank + k / 2 } else { rank }

  require k >= 1, stride >= 1, debt >= 0, 0 <= rank <= item_count(lists), lanes.size == k
  require are_set(was, lists, stride), are_on_course(was, rank, debt, stride)
  require every i, lane in lanes { lane.is_probed_from(was[i], stride_after(stride)) }

  claim can_afford_forward(lanes, goal, debt, stride)
  claim can_afford_back(lanes, goal, debt, stride)
  claim if stride > 1 and is_within_slack(probe_total(lanes), k, rank, stride) {
    are_on_course(lanes, rank, next_debt(k, debt), stride_after(stride))
  }

  unfold are_on_course(was, rank, debt, stride)
  probing_stays_near(was, lanes, stride)
  if stride > 1 and is_within_slack(probe_total(lanes), k, rank, stride) {
    drift_is_within_debt(
      probe_total(was),
      probe_total(lanes),
      item_total(was),
      k,
      rank,
      debt,
      stride,
    )
  }
}

// A move ends within half a stride of its goal, or where the samples run out.
proof fn moving_clears_debt<T>(lanes: [Lane<T>], lists: [[T]], rank: Int, stride: Int) {
  half = stride_after(stride)
  error = probe_total(lanes) - (rank + lanes.size / 2)

  require stride >= 2, are_set(lanes, lists, half)
  require -error <= half or cut_total(lanes) == item_count(lists)
  require error <= half or cut_total(lanes) == 0

  claim are_on_course(lanes, rank, 0, half)
}

// What the last round saves pays for the first probes.
proof fn round_is_paid_for(k: Int, rounds: Int, debt: Int, stride: Int) {
  probed = allowance(k, rounds, debt) + k
  moved = probed + move_limit(k, debt, stride)

  require k >= 1, debt == 0 or debt >= next_debt(k, 0)

  claim probed <= allowance(k, rounds + 1, next_debt(k, debt))
  claim probed <= moved <= allowance(k, rounds + 1, 0)
  claim if stride == 1 { moved <= rounds_limit(k, rounds + 1) }

  steps_cost_alike(k)

  // A round that only probes saves enough to pay for the debt that it adds.
  prove (next_debt(k, debt) - debt) * bits(k - 1) <= 2 * k * bits(k)
}

// `widest` is the first stride, which covers the rank or the longest list.
proof fn rounds_are_few(k: Int, rank: Int, longest: Int, widest: Size) {
  size = min(rank, longest)
  limit = rounds_limit(k, bits(widest - 1) + 1)

  require k >= 0, 1 <= size <= 1 << 48, widest >= 1
  require (widest - 1).bit_width() <= (size + size / 16).bit_width()

  claim limit <= cuts_limit(k, rank)
  claim if 3 * longest <= rank { limit <= rounds_limit(k, bits(rank)) }

  bits_is_bit_width(size + size / 16)
  fewer_bits(size + size / 16, rank + rank / 16)
  if 3 * longest <= rank { fewer_bits(size + size / 16, rank / 2) }
}
