// The binary search that narrows a cut in every list at once.
//
// It works on *samples*, which are a stride apart, and include each list's first and last item. In
// every list, the items before the cut come ahead of one item, the *pivot*, and the next sample
// doesn't. Each round halves the stride, so one comparison a list brings the cuts up to date. Those
// comparisons don't depend on each other, so their cache misses overlap.
//
// The cuts then give a better estimate of the pivot's rank. If that's too far from the rank that's
// wanted, a tournament moves the pivot there, a sample at a time. With a stride of 1, every item is
// a sample, and the estimate is exact.

part proofs/search, proofs/search_order, proofs/search_work

import ./bits { bits, bits_is_bit_width, fewer_bits }
import ./cuts {
  are_countable, fits, has_item, is_no_further, item_count, item_of, two_cuts_are_within_sum,
}
import ./limits { cuts_limit, fewer_rounds_have_lower_limit, rounds_limit }
import ./model {
  are_sorted, is_split, parts_are_sorted, precedes, precedes_chains, split_orders_all,
}
import ./order { compare, is_before }
import ./tournament { Entry, Tournament, winner_precedes }

// `probe` is where the cut moves in the next round, if the item before there is ahead of the pivot.
type Lane<T> { items: [T], cut: Size, probe: Size }

// The samples that are ahead of the pivot in its own list are those before `cut`.
type Pivot<T> { item: read T, list: Size, cut: Size }

// How many strides the estimate may be off before the pivot is moved. Chance alone puts it a few
// off in every round, and setting up a tournament costs as much as several of its steps.
const tolerance = 4

// A stride is this number's leading bits, plus one, since powers of two would crowd the samples
// into a few of the cache's sets. Every search uses the same ones, so the first rounds hit the
// cache.
const stride_bits = 0xf1_d7a9_c4e6_b35a

// Returns the cuts that have `rank` items before them. The lists have to have that many.
//
// The last round counts its way to the rank, so the cuts add up even if the lists aren't sorted.
internal fn find_cuts<T>(lists: [[T]], rank: Size, before: fn(T, T) -> Bool) -> List<Size> {
  proved require are_countable(lists) and rank <= item_count(lists)
  claim never panics
  claim terminates
  claim if succeeds { compare.calls.size <= cuts_limit(lists.size, rank) }
  claim if succeeds and every list in lists { 3 * list.size <= rank } {
    compare.calls.size <= rounds_limit(lists.size, bits(rank))
  }

  claim fits(lists, result) and result.sum() == rank
  claim if are_sorted(lists, before) { is_split(lists, result, before) }

  spec k = lists.size
  if rank == 0 { return List.filled(lists.size, 0) }
  var total = 0, longest = 0, most: Size = 0
  for list, items in lists {
    invariant total == item_count(lists[..list]) and every i in 0..list { lists[i].size <= most }
    invariant most <= total
      and (total == 0 or (longest < list and most > 0 and lists[longest].size == most))

    total += items.size
    if items.size > most { (longest, most) = (list, items.size) }
  }

  if rank == total { return lists.map(items => items.size) }

  // The first pivot is a guess at the last item before the cuts, which is close if the lists' items
  // are all spread alike.
  guess = Size(i128(rank - 1) * i128(most) / i128(total))
  prove guess < min(rank, most)
  var pivot = Pivot { item: lists[longest][guess], list: longest, cut: guess + 1 }
  var tournament = Tournament<T>.new(lists.size, pivot.item)

  // No cut can be past `rank`, so the rest of a list is left out. At the first stride, the only
  // samples are each list's first and last, and this probes the first.
  var stride = stride_covering(min(rank, most))
  var lanes = lists.map(items => {
    Lane { items: items.first_items(stride), cut: 0, probe: min(items.size, 1) }
  })

  spec fronts = items_of(lanes)
  spec widest = stride

  // The fronts leave out nothing that a cut could reach.
  prove rank <= widest or every list in lists { list.size <= widest }
  proof fronts_have_enough(fronts, lists, widest)
  prove pivot.is_at(fronts, pivot.cut - 1)
  proof if are_sorted(lists, before) { parts_are_sorted(fronts, lists, lists.map(_ => 0), before) }
  average_cut = rank / lanes.size
  proof totals_are_close(lanes, fronts, stride)
  spec unprobed = lanes
  _ = probe_all(edit lanes, pivot, stride, before)
  proof first_probe_starts_brackets(unprobed, lanes, fronts, stride, pivot, before)
  proof totals_are_close(lanes, fronts, stride)
  prove are_on_course(lanes, rank, 0, stride) by { prove are_short(lanes, stride) }
  prove rank <= item_count(fronts)
  proof setting_up_is_paid_for(k, 0, stride)
  proof rounds_are_few(k, rank, most, widest)
  spec var rounds = 0, debt = 0
  loop {
    invariant are_on_course(lanes, rank, debt, stride) and (debt == 0 or debt >= next_debt(k, 0))
    invariant rounds + bits(stride - 1) == bits(widest - 1)
    invariant compare.calls.size <= allowance(k, rounds, debt)
    invariant 1 <= stride <= widest and are_set(lanes, fronts, stride) and pivot.list < lanes.size
    invariant tournament.is_sound() and tournament.seats == lanes.size
    invariant if are_sorted(lists, before) { will_bracket(lanes, fronts, stride, pivot, before) }
    decreases stride

    proof lanes_have_lists(lanes, fronts)
    proof totals_are_close(lanes, fronts, stride)
    proof round_is_paid_for(k, rounds, debt, stride)
    prove halved(stride) == stride_after(stride)
    spec was = lanes
    probes = probe_all(edit lanes, pivot, halved(stride), before)
    proof probing_stays_on_course(was, lanes, fronts, rank, debt, stride)
    prove k * (stride / 2) >= 0
    proof totals_are_close(lanes, fronts, halved(stride))
    proof lanes_have_lists(lanes, fronts)
    prove if are_sorted(lists, before) { all_bracket(lanes, fronts, stride, pivot, before) }

    // A list's true cut is between two samples, and its next probe is just past the middle. But
    // while the stride is longer than the average cut, the middle may be far off in every list.
    estimate = if stride > 1 { probes - lanes.size / 2 } else { probes }
    doubt = if stride > average_cut { i128(lanes.size) * (stride >> 1) } else { 0 }
    slack = tolerance * (stride - 1) + doubt
    if rank - estimate > slack {
      pivot = move_forward(
        edit lanes,
        edit tournament,
        stride,
        rank - estimate,
        proof_only(pivot),
        proof_only(debt),
        before,
      ) else pivot
    } else if estimate - rank > slack {
      pivot = move_back(
        edit lanes,
        edit tournament,
        stride,
        estimate - rank,
        proof_only(pivot),
        proof_only(debt),
        before,
      ) else pivot
    }

    // Whichever way the pivot moved, the cuts still bracket it.
    prove if are_sorted(lists, before) { all_bracket(lanes, fronts, stride, pivot, before) }
    proof totals_are_close(lanes, fronts, halved(stride))
    if stride == 1 {
      cuts = lanes.map(lane => lane.cut)
      prove cuts.sum() == rank
      proof if are_sorted(lists, before) {
        last_round_splits(lanes, fronts, cuts, pivot, before)
        split_of_fronts(fronts, lists, widest, cuts, before)
      }

      return cuts
    }

    proof if are_sorted(lists, before) {
      halving_keeps_brackets(lanes, fronts, stride, halved(stride), pivot, before)
    }

    spec has_moved = rank - estimate > slack or estimate - rank > slack
    proof if has_moved { moving_clears_debt(lanes, fronts, rank, stride) }
    prove has_moved or is_within_slack(probes, k, rank, stride)
    spec debt = if has_moved { 0 } else { next_debt(k, debt) }
    spec rounds += 1
    prove bits(halved(stride) - 1) == bits(stride - 1) - 1
    stride = halved(stride)
  }
}

// Returns the cuts that lie `count` items past these. The lists have to have that many left. It
// only searches those, so no cut moves backward even if the lists aren't sorted.
internal fn find_later_cuts<T>(
  lists: [[T]],
  cuts: [Size],
  count: Size,
  before: fn(T, T) -> Bool,
) -> List<Size> {
  proved require are_countable(lists)
  proved require fits(lists, cuts) and cuts.sum() + count <= item_count(lists)
  claim never panics
  claim terminates
  claim if succeeds { compare.calls.size <= cuts_limit(lists.size, count) }
  claim fits(lists, result) and result.sum() == cuts.sum() + count and is_no_further(cuts, result)
  spec is_on_track = are_sorted(lists, before) and is_split(lists, cuts, before)
  claim if is_on_track { is_split(lists, result, before) }

  rests = List.filled_by(lists.size, i => lists[i][cuts[i]..])
  proof rests_add_up(rests, lists, cuts)
  proof if is_on_track { parts_are_sorted(rests, lists, cuts, before) }
  var later = find_cuts(rests, count, before)
  spec steps = later
  for i, cut in cuts {
    invariant later.size == cuts.size and later.sum() == count + cuts[..i].sum()
    invariant every j in 0..cuts.size {
      later[j] == steps[j] + if j < i { cuts[j] } else { 0 }
    }

    later[i] += cut
  }

  proof if is_on_track { split_of_rests(rests, lists, cuts, steps, later, before) }
  later
}

// The shortest stride that's at least `size`.
fn stride_covering(size: Size) -> Size {
  proved require 1 <= size <= 1 << 48
  claim size <= result <= 2 * size
  claim (result - 1).bit_width() <= (size + size / 16).bit_width()

  shift = stride_bits.bit_width() - (size - 1).bit_width()
  stride = (stride_bits >> shift) + 1
  if stride >= size { stride } else { (stride_bits >> (shift - 1)) + 1 }
}

// The next round's stride, which is 0 after the last round.
fn halved(stride: Size) -> Size {
  if stride > 1 { (stride + 1) >> 1 } else { 0 }
}

// The cut just after the next sample. If there is none, or the stride is 0, that's the same cut.
inline fn Lane.next_cut(self, stride: Size) -> Size {
  min(@cut + if @cut == 0 { min(stride, 1) } else { stride }, @items.size)
}

// The cut a stride earlier. It stops after the first item, which is always a sample.
inline fn Lane.previous_cut(self, stride: Size) -> Size {
  if @cut > 1 { max(@cut - stride, 1) } else { 0 }
}

// Sets the cut, and starts to load the item that the next round will compare.
inline fn Lane.move_to(edit self, cut: Size, next_stride: Size) {
  @cut = cut
  @probe = @next_cut(next_stride)
  @items.prefetch(@probe - 1)
}

// Starts to load what would be needed if the cut moved by `step`: the next round's probe, and the
// list's next entry in the tournament, which is just before `reach` items past the new cut.
inline fn Lane.prefetch_step(self, step: Int, reach: Size) {
  @items.prefetch(@cut + step + reach - 1)
  @items.prefetch(@probe + step - 1)
}

// Moves each cut to its probe if that's ahead of the pivot, and returns the sum of the next probes.
inline fn probe_all<T>(
  edit lanes: [Lane<T>],
  pivot: Pivot<T>,
  next_stride: Size,
  before: fn(T, T) -> Bool,
) -> Int {
  proved require pivot.list < lanes.size and every lane in lanes { lane.can_probe() }
  proved require item_total(lanes) <= Int.max_value()
  claim never panics
  claim if succeeds { compare.calls.size <= lanes.size }
  claim every i, lane in lanes { lane.is_probed_from((old lanes)[i], next_stride) }
  claim result == probe_total(lanes)
  claim every i, lane in old lanes {
    lanes[i].cut == lane.probed_cut(items_of(old lanes), i, pivot, before)
  }

  own = pivot.list
  proof item_total_splits(lanes, own)
  item: read T = pivot.item
  probe_each(edit lanes[..own], next_stride, (items, at) => not compare(item, items[at], before))
    + probe_each(edit lanes[own..own + 1], next_stride, (_, at) => at < pivot.cut)
    + probe_each(
      edit lanes[own + 1..],
      next_stride,
      (items, at) => compare(items[at], item, before),
    )
}

inline fn probe_each<T>(
  edit lanes: [Lane<T>],
  next_stride: Size,
  is_ahead: fn([T], Int) -> Bool,
) -> Int {
  proved require every lane in lanes { lane.can_probe() }
  claim every i, lane in lanes { lane.is_probed_from((old lanes)[i], next_stride) }
  claim result == probe_total(lanes)
  claim 0 <= result <= item_total(old lanes)
  claim every i, lane in old lanes { lane.is_tested_to(lanes[i].cut, is_ahead) }

  var probes = 0
  spec compared_before = compare.calls.size
  for _done, edit lane in lanes {
    invariant every i in 0.._done { lanes[i].is_probed_from((old lanes)[i], next_stride) }
    invariant every i in _done..lanes.size { identical(lanes[i], (old lanes)[i]) }
    invariant every i in 0.._done { (old lanes)[i].is_tested_to(lanes[i].cut, is_ahead) }
    invariant compare.calls.size <= compared_before + _done
    invariant probes == probe_total(lanes[.._done])
    invariant 0 <= probes <= item_total((old lanes)[.._done])

    proof item_total_splits(old lanes, _done)
    prove lane.can_probe() and probes + lane.items.size <= item_total(old lanes)
    if lane.probe == 0 { continue }
    cut = if is_ahead(lane.items, lane.probe - 1) { lane.probe } else { lane.cut }
    lane.move_to(cut, next_stride)
    probes += lane.probe
  }

  probes
}

// Passes the samples after the cuts in merged order, until the estimate has moved by `distance`, or
// nearly. Returns the last of them, as the new pivot, or none if no list has a sample left.
fn move_forward<T>(
  edit lanes: [Lane<T>],
  edit tournament: Tournament<T>,
  stride: Size,
  distance: Int,
  old_pivot: ProofOnly<Pivot<T>>,
  debt: ProofOnly<Int>,
  before: fn(T, T) -> Bool,
) -> Pivot<T>? {
  spec lists = items_of(old lanes)
  spec goal = probe_total(old lanes) + distance
  proved require distance <= 1 << 62
  proved require are_set(lanes, lists, halved(stride)) and stride >= 1 and distance > stride / 2
  proved require tournament.is_sound() and tournament.seats == lanes.size
  proved require debt >= 0 and can_afford_forward(lanes, goal, debt, stride)
  claim never panics
  claim terminates
  claim if succeeds { compare.calls.size <= move_limit(lanes.size, debt, stride) }
  claim are_set(lanes, lists, halved(stride))
    and tournament.is_sound()
    and tournament.seats == lanes.size
  claim if result is some(pivot) { pivot.list < lanes.size } else { identical(lanes, old lanes) }
  claim goal - probe_total(lanes) > stride / 2 - stride
  claim goal - probe_total(lanes) <= stride / 2 or cut_total(lanes) == item_count(lists)
  spec is_on_track =
    are_sorted(lists, before) and all_bracket(old lanes, lists, stride, old_pivot, before)
  claim if is_on_track and result is some(pivot) {
    all_bracket(lanes, lists, stride, pivot, before)
  }

  for list, lane in lanes {
    invariant tournament.is_sound() and tournament.seats == lanes.size
    invariant seats_next_samples(tournament, lanes, list, stride)

    if lane.cut < lane.items.size {
      tournament.enter(list, lane.items[lane.next_cut(stride) - 1])
    } else {
      tournament.vacate(list)
    }
  }

  next_stride = halved(stride)
  proof setting_up_is_paid_for(lanes.size, debt, stride)
  proof totals_at_the_ends(lanes, lists, next_stride)
  var winner = try tournament.play(lanes.size, before, :forward), left = distance
  tournament.each_favorite(seat => lanes[seat].prefetch_step(stride, stride))
  spec var replaced = 0, retired = 0
  spec var last_pivot: Pivot<T> = old_pivot
  loop {
    invariant are_set(lanes, lists, next_stride)
      and left == goal - probe_total(lanes)
      and left > stride / 2
    invariant tournament.is_won_by(winner)
      and seats_next_samples(tournament, lanes, lanes.size, stride)
    invariant tournament.is_fair(before, :forward) and tournament.is_first(winner, before, :forward)
    invariant if is_on_track { all_bracket(lanes, lists, stride, last_pivot, before) }
    invariant left <= distance
    invariant forward_total(old lanes, stride) + replaced * stride + retired
      <= forward_total(lanes, stride)
    invariant 0 <= retired <= lanes.count(lane => lane.cut == lane.items.size)
    invariant if are_short(old lanes, stride) {
      replaced <= if stride > 1 { lanes.count(lane => lane.cut > 0) } else { 0 }
    }

    invariant compare.calls.size <= lanes.size + steps_cost(lanes.size, replaced, retired)
    decreases item_count(lists) - cut_total(lanes)

    proof totals_are_close(lanes, lists, next_stride)
    proof forward_steps_are_few(old lanes, lanes, lists, goal, replaced, retired, debt, stride)
    spec was = lanes
    list = winner.seat
    edit lane = lanes[list]
    left += lane.probe
    lane.move_to(lane.next_cut(stride), next_stride)
    left -= lane.probe
    pivot = Pivot { item: winner.item, list, cut: lane.cut }
    proof totals_at_the_ends(lanes, lists, next_stride)
    proof if is_on_track {
      forward_step_keeps_brackets(
        was, lanes, lists, tournament, winner, stride, last_pivot, pivot, before,
      )
    }

    spec last_pivot = pivot
    spec will_retire = lanes[list].cut == lanes[list].items.size
    spec replaced += Int(not will_retire)
    spec retired += Int(will_retire)
    if left <= stride >> 1 { return pivot }
    winner = if lane.cut < lane.items.size {
      tournament.replace(list, lane.items[lane.next_cut(stride) - 1], before, :forward)
    } else {
      tournament.retire(list, before, :forward) else return pivot
    }
  }
}

// The same, but it takes back the samples before the cuts, last first. The lists are seated in
// reverse, since a tie now goes to the later one.
fn move_back<T>(
  edit lanes: [Lane<T>],
  edit tournament: Tournament<T>,
  stride: Size,
  distance: Int,
  old_pivot: ProofOnly<Pivot<T>>,
  debt: ProofOnly<Int>,
  before: fn(T, T) -> Bool,
) -> Pivot<T>? {
  spec lists = items_of(old lanes)
  spec goal = probe_total(old lanes) - distance
  proved require are_set(lanes, lists, halved(stride)) and stride >= 1 and distance > stride / 2
  proved require tournament.is_sound() and tournament.seats == lanes.size
  proved require debt >= 0 and can_afford_back(lanes, goal, debt, stride)
  claim never panics
  claim terminates
  claim if succeeds { compare.calls.size <= move_limit(lanes.size, debt, stride) }
  claim are_set(lanes, lists, halved(stride))
    and tournament.is_sound()
    and tournament.seats == lanes.size
  claim if result is some(pivot) { pivot.list < lanes.size } else { identical(lanes, old lanes) }
  claim probe_total(lanes) - goal > stride / 2 - stride
  claim probe_total(lanes) - goal <= stride / 2 or cut_total(lanes) == 0
  spec is_on_track =
    are_sorted(lists, before) and all_bracket(old lanes, lists, stride, old_pivot, before)
  claim if is_on_track and result is some(pivot) {
    all_bracket(lanes, lists, stride, pivot, before)
  }

  last = lanes.size - 1
  for list, lane in lanes {
    invariant tournament.is_sound() and tournament.seats == lanes.size
    invariant seats_last_samples(tournament, lanes, list)

    if lane.cut > 0 {
      tournament.enter(last - list, lane.items[lane.cut - 1])
    } else {
      tournament.vacate(last - list)
    }
  }

  next_stride = halved(stride)
  proof setting_up_is_paid_for(lanes.size, debt, stride)
  proof totals_at_the_ends(lanes, lists, next_stride)
  var winner = try tournament.play(lanes.size, before, :backward), left = distance
  tournament.each_favorite(seat => lanes[last - seat].prefetch_step(-stride, 0))
  spec var replaced = 0, retired = 0
  spec var last_pivot: Pivot<T> = old_pivot
  loop {
    invariant are_set(lanes, lists, next_stride)
      and left == probe_total(lanes) - goal
      and left > stride / 2
    invariant tournament.is_won_by(winner) and seats_last_samples(tournament, lanes, lanes.size)
    invariant tournament.is_fair(before, :backward)
      and tournament.is_first(winner, before, :backward)
    invariant if is_on_track { all_bracket(lanes, lists, stride, last_pivot, before) }
    invariant left <= distance
    invariant back_total(lanes, stride) + replaced * stride + retired
      <= back_total(old lanes, stride)
    invariant 0 <= retired <= lanes.count(lane => lane.cut == 0)
    invariant if are_short(old lanes, stride) {
      replaced <= if stride > 1 { lanes.count(lane => lane.cut <= 1) } else { 0 }
    }

    invariant compare.calls.size <= lanes.size + steps_cost(lanes.size, replaced, retired)
    decreases cut_total(lanes)

    proof totals_are_close(lanes, lists, next_stride)
    proof back_steps_are_few(old lanes, lanes, lists, goal, replaced, retired, debt, stride)
    spec was = lanes
    list = last - winner.seat
    edit lane = lanes[list]
    pivot = Pivot { item: winner.item, list, cut: lane.cut - 1 }
    left -= lane.probe
    lane.move_to(lane.previous_cut(stride), next_stride)
    left += lane.probe
    proof totals_at_the_ends(lanes, lists, next_stride)
    proof if is_on_track {
      back_step_keeps_brackets(
        was, lanes, lists, tournament, winner, stride, last_pivot, pivot, before,
      )
    }

    spec last_pivot = pivot
    spec will_retire = lanes[list].cut == 0
    spec replaced += Int(not will_retire)
    spec retired += Int(will_retire)
    if left <= stride >> 1 { return pivot }
    winner = if lane.cut > 0 {
      tournament.replace(winner.seat, lane.items[lane.cut - 1], before, :backward)
    } else {
      tournament.retire(winner.seat, before, :backward) else return pivot
    }
  }
}
