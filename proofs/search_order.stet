// Why the search's cuts are a stable merge's, if the lists are sorted.

part of search

spec fn Pivot.is_at(self, lists: [[T]], index: Int) -> Bool {
  identical(item_of(lists, @list, index), some(@item))
}

// The pivot is the item on one side of its cut or the other.
spec fn Pivot.is_in(self, lists: [[T]]) -> Bool { @is_at(lists, @cut) or @is_at(lists, @cut - 1) }

// What `probe_all` tests of item p of list i.
spec fn is_ahead<T>(
  lists: [[T]],
  i: Int,
  p: Int,
  pivot: Pivot<T>,
  before: fn(T, T) -> Bool,
) -> Bool {
  has_item(lists, i, p)
    and if i < pivot.list {
      not is_before(pivot.item, lists[i][p], before)
    } else if i == pivot.list {
      p < pivot.cut
    } else {
      is_before(lists[i][p], pivot.item, before)
    }
}

// The items before the cut are ahead of the pivot, and the next sample isn't.
spec fn brackets<T>(
  lists: [[T]],
  i: Int,
  cut: Int,
  stride: Int,
  pivot: Pivot<T>,
  before: fn(T, T) -> Bool,
) -> Bool {
  opaque

  0 <= i < lists.size
    and (cut == 0 or is_ahead(lists, i, cut - 1, pivot, before))
    and (cut == lists[i].size
      or not is_ahead(lists, i, cut_after(cut, lists[i].size, stride) - 1, pivot, before))
}

spec fn all_bracket<T>(
  lanes: [Lane<T>],
  lists: [[T]],
  stride: Int,
  pivot: Pivot<T>,
  before: fn(T, T) -> Bool,
) -> Bool {
  pivot.is_in(lists)
    and every i, lane in lanes { brackets(lists, i, lane.cut, stride, pivot, before) }
}

// Where lane i's cut will be after the next round of probes.
spec fn Lane.probed_cut(
  self,
  lists: [[T]],
  i: Int,
  pivot: Pivot<T>,
  before: fn(T, T) -> Bool,
) -> Int {
  if is_ahead(lists, i, @probe - 1, pivot, before) { @probe } else { @cut }
}

// The test of the probed item gave an answer, and that answer leads to this cut.
spec fn Lane.is_tested_to(self, cut: Int, passes: fn([T], Int) -> Bool) -> Bool {
  if @probe == 0 or @probe > @items.size { return cut == @cut }
  run_test(@items, @probe - 1, passes) returns _
    and cut == if run_test(@items, @probe - 1, passes) { @probe } else { @cut }
}

// A claim can only ask whether a call returns if it's an ordinary function's.
inline fn run_test<T>(items: [T], at: Int, passes: fn([T], Int) -> Bool) -> Bool {
  passes(items, at)
}

spec fn will_bracket<T>(
  lanes: [Lane<T>],
  lists: [[T]],
  stride: Int,
  pivot: Pivot<T>,
  before: fn(T, T) -> Bool,
) -> Bool {
  pivot.is_in(lists) and every i, lane in lanes {
    brackets(lists, i, lane.probed_cut(lists, i, pivot, before), stride, pivot, before)
  }
}

proof fn ahead_precedes<T>(
  lists: [[T]],
  i: Int,
  p: Int,
  j: Int,
  q: Int,
  pivot: Pivot<T>,
  before: fn(T, T) -> Bool,
) {
  require are_sorted(lists, before), pivot.is_in(lists)
  claim if is_ahead(lists, i, p, pivot, before) and has_item(lists, j, q) {
    is_ahead(lists, j, q, pivot, before) or precedes(lists, i, p, j, q, before)
  }

  at = if pivot.is_at(lists, pivot.cut) { Int(pivot.cut) } else { pivot.cut - 1 }

  // The pivot lies between the two items.
  precedes_chains(lists, i, p, pivot.list, at, j, q, before)
}

// Once each list's first item has been probed, the only sample left is its last.
proof fn first_probe_starts_brackets<T>(
  was: [Lane<T>],
  lanes: [Lane<T>],
  lists: [[T]],
  stride: Int,
  pivot: Pivot<T>,
  before: fn(T, T) -> Bool,
) {
  require stride >= 1,
    are_set(was, lists, stride),
    are_set(lanes, lists, stride),
    pivot.is_in(lists)
  require every lane in was { lane.cut == 0 and lane.items.size <= stride }
  require every i, lane in was { lanes[i].cut == lane.probed_cut(lists, i, pivot, before) }
  claim will_bracket(lanes, lists, stride, pivot, before)
}

// Two of the next round's strides reach at least as far as one of this round's.
proof fn halving_keeps_brackets<T>(
  lanes: [Lane<T>],
  lists: [[T]],
  stride: Int,
  next_stride: Int,
  pivot: Pivot<T>,
  before: fn(T, T) -> Bool,
) {
  require are_sorted(lists, before),
    are_set(lanes, lists, next_stride),
    1 <= stride <= 2 * next_stride
  require all_bracket(lanes, lists, stride, pivot, before)
  claim will_bracket(lanes, lists, next_stride, pivot, before)
}

// Once the first of the next samples is passed, it can be the pivot.
proof fn forward_step_keeps_brackets<T>(
  was: [Lane<T>],
  lanes: [Lane<T>],
  lists: [[T]],
  tournament: Tournament<T>,
  winner: Entry<T>,
  stride: Int,
  old_pivot: Pivot<T>,
  pivot: Pivot<T>,
  before: fn(T, T) -> Bool,
) {
  require are_sorted(lists, before), stride >= 1, are_inside(was, lists)
  require all_bracket(was, lists, stride, old_pivot, before)
  require seats_next_samples(tournament, was, was.size, stride)
  require tournament.holds(winner.seat, winner.item), tournament.is_first(winner, before, :forward)
  require pivot.list == winner.seat, identical(pivot.item, winner.item)
  require pivot.cut == cut_after(was[pivot.list].cut, lists[pivot.list].size, stride)
  require only_moves(was, lanes, pivot.list, pivot.cut)
  claim all_bracket(lanes, lists, stride, pivot, before)

  own = pivot.list
  samples = next_samples(was, stride)
  winner_precedes(tournament, winner, lists, samples, before)
  unfold brackets(lists, own, was[own].cut, stride, old_pivot, before)
  prove pivot.is_at(lists, samples[own])
    and not is_ahead(lists, own, samples[own], old_pivot, before)
  prove every i, lane in lanes { brackets(lists, i, lane.cut, stride, pivot, before) } by {
    unfold brackets(lists, i, was[i].cut, stride, old_pivot, before)
    unfold brackets(lists, i, lane.cut, stride, pivot, before)
    prove i == own
      or was[i].cut == lists[i].size
      or precedes(lists, own, samples[own], i, samples[i], before)
    ahead_precedes(lists, i, was[i].cut - 1, own, samples[own], old_pivot, before)
  }
}

// Once the last of the samples before the cuts is taken back, it can be the pivot.
proof fn back_step_keeps_brackets<T>(
  was: [Lane<T>],
  lanes: [Lane<T>],
  lists: [[T]],
  tournament: Tournament<T>,
  winner: Entry<T>,
  stride: Int,
  old_pivot: Pivot<T>,
  pivot: Pivot<T>,
  before: fn(T, T) -> Bool,
) {
  require are_sorted(lists, before), stride >= 1, are_inside(was, lists)
  require all_bracket(was, lists, stride, old_pivot, before)
  require seats_last_samples(tournament, was, was.size)
  require tournament.holds(winner.seat, winner.item), tournament.is_first(winner, before, :backward)
  require pivot.list == was.size - 1 - winner.seat, identical(pivot.item, winner.item)
  require pivot.cut == was[pivot.list].cut - 1
  require only_moves(was, lanes, pivot.list, cut_before(pivot.cut + 1, stride))
  claim all_bracket(lanes, lists, stride, pivot, before)

  own = pivot.list
  last_samples_are_ordered(tournament, was, lists, before)
  unfold tournament.is_first(winner, before, :backward)
  unfold brackets(lists, own, was[own].cut, stride, old_pivot, before)
  prove pivot.is_at(lists, pivot.cut) and is_ahead(lists, own, pivot.cut, old_pivot, before)
  prove every i, lane in lanes { brackets(lists, i, lane.cut, stride, pivot, before) } by {
    unfold brackets(lists, i, was[i].cut, stride, old_pivot, before)
    unfold brackets(lists, i, lane.cut, stride, pivot, before)
    prove identical(tournament.seated(was.size - 1 - i), was[i].last_sample())
    prove i == own or was[i].cut == 0 or is_ahead(lists, i, was[i].cut - 1, pivot, before)
    ahead_precedes(
      lists,
      own,
      pivot.cut,
      i,
      cut_after(was[i].cut, lists[i].size, stride) - 1,
      old_pivot,
      before,
    )
  }
}

// No cut has moved but this list's.
spec fn only_moves<T>(was: [Lane<T>], lanes: [Lane<T>], list: Int, cut: Int) -> Bool {
  lanes.size == was.size and every i, lane in lanes {
    lane.cut == if i == list { cut } else { was[i].cut }
  }
}

// The index of each lane's next sample, or -1 if it has none.
spec fn next_samples<T>(lanes: [Lane<T>], stride: Int) -> [Int] {
  lanes.map(lane => if lane.cut < lane.items.size {
    cut_after(lane.cut, lane.items.size, stride) - 1
  } else {
    -1
  })
}

proof fn last_samples_are_ordered<T>(
  tournament: Tournament<T>,
  lanes: [Lane<T>],
  lists: [[T]],
  before: fn(T, T) -> Bool,
) {
  require are_sorted(lists, before),
    are_inside(lanes, lists),
    seats_last_samples(tournament, lanes, lanes.size)
  claim tournament.is_ordered(before)
}

proof fn lanes_have_lists<T>(lanes: [Lane<T>], lists: [[T]]) {
  require are_inside(lanes, lists)
  claim identical(items_of(lanes), lists)
}

// With a stride of 1, the pivot splits the items into those before the cuts and those after.
proof fn last_round_splits<T>(
  lanes: [Lane<T>],
  lists: [[T]],
  cuts: [Int],
  pivot: Pivot<T>,
  before: fn(T, T) -> Bool,
) {
  require are_sorted(lists, before),
    are_inside(lanes, lists),
    all_bracket(lanes, lists, 1, pivot, before)
  require cuts.size == lanes.size, every i, lane in lanes { cuts[i] == lane.cut }
  claim is_split(lists, cuts, before)

  // The first of these items is ahead of the pivot, and the second is a sample that isn't.
  prove every i in 0..lists.size {
    every j in 0..lists.size {
      cuts[i] == 0
        or cuts[j] == lists[j].size
        or precedes(lists, i, cuts[i] - 1, j, cuts[j], before)
    }
  } by {
    // The last item before list i's cut is ahead of the pivot.
    unfold brackets(lists, i, lanes[i].cut, 1, pivot, before)

    // The first item after list j's cut isn't.
    unfold brackets(lists, j, lanes[j].cut, 1, pivot, before)

    // So the pivot lies between them.
    ahead_precedes(lists, i, cuts[i] - 1, j, cuts[j], pivot, before)
  }
}

// A cut only reaches the end of a list's front if all of the other cuts are 0.
proof fn split_of_fronts<T>(
  fronts: [[T]],
  lists: [[T]],
  limit: Int,
  cuts: [Int],
  before: fn(T, T) -> Bool,
) {
  require are_fronts(fronts, lists, limit), is_split(fronts, cuts, before)
  require cuts.sum() <= limit or every list in lists { list.size <= limit }
  claim is_split(lists, cuts, before)

  // If cut i is past 0, then cut j is short of the limit, so its next item is in its front.
  prove every i in 0..lists.size {
    every j in 0..lists.size {
      cuts[i] == 0
        or cuts[j] == lists[j].size
        or precedes(lists, i, cuts[i] - 1, j, cuts[j], before)
    }
  } by {
    // Once list i has given an item, list j's cut can't be where its front was cut short.
    if i != j {
      two_cuts_are_within_sum(cuts, i, j)
      prove cuts[i] == 0
        or cuts[j] == lists[j].size
        or precedes(fronts, i, cuts[i] - 1, j, cuts[j], before)
    }
  }
}

// A split of what's left after one split is a split of the whole.
proof fn split_of_rests<T>(
  rests: [[T]],
  lists: [[T]],
  cuts: [Int],
  steps: [Int],
  later: [Int],
  before: fn(T, T) -> Bool,
) {
  require are_sorted(lists, before), are_rests(rests, lists, cuts)
  require is_split(lists, cuts, before), is_split(rests, steps, before)
  require later.size == lists.size, every i in 0..lists.size { later[i] == cuts[i] + steps[i] }
  claim is_split(lists, later, before)

  // A cut that hasn't moved is covered by the first split, and any other by the second.
  prove every i in 0..lists.size {
    every j in 0..lists.size {
      later[i] == 0
        or later[j] == lists[j].size
        or precedes(lists, i, later[i] - 1, j, later[j], before)
    }
  } by {
    // The item before list i's cut was passed either by the old cuts or by the new search.
    if later[i] > 0 and later[j] < lists[j].size {
      if steps[i] == 0 {
        split_orders_all(lists, cuts, i, later[i] - 1, j, later[j], before)
      } else {
        prove precedes(rests, i, steps[i] - 1, j, steps[j], before)
      }
    }
  }
}
