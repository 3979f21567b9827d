// Why the search's cuts stay inside the lists and add up, whatever the comparison answers.

part of search

// What `Lane.next_cut` returns.
spec fn cut_after(cut: Int, size: Int, stride: Int) -> Int {
  min(cut + if cut == 0 { min(stride, 1) } else { stride }, size)
}

// What `Lane.previous_cut` returns.
spec fn cut_before(cut: Int, stride: Int) -> Int {
  if cut > 1 { max(cut - stride, 1) } else { 0 }
}

// What `halved` returns.
spec fn stride_after(stride: Int) -> Int {
  if stride > 1 { (stride + 1) / 2 } else { 0 }
}

spec fn items_of<T>(lanes: [Lane<T>]) -> [[T]] {
  opaque

  claim result.size == lanes.size and every i, lane in lanes { identical(lane.items, result[i]) }

  lanes.map(lane => lane.items)
}

spec fn item_total<T>(lanes: [Lane<T>]) -> Int { lanes.sum(lane => lane.items.size) }
spec fn cut_total<T>(lanes: [Lane<T>]) -> Int { lanes.sum(lane => Int(lane.cut)) }
spec fn probe_total<T>(lanes: [Lane<T>]) -> Int { lanes.sum(lane => Int(lane.probe)) }

// The cut is inside the list, and the probe is one stride on.
spec fn Lane.is_set(self, stride: Int) -> Bool {
  @cut <= @items.size and @probe == cut_after(@cut, @items.size, stride)
}

spec fn Lane.can_probe(self) -> Bool {
  @cut <= @probe <= @items.size and (@probe > 0 or @items.size == 0)
}

spec fn Lane.is_probed_from(self, was: Lane<T>, next_stride: Int) -> Bool {
  identical(@items, was.items) and @is_set(next_stride) and (@cut == was.cut or @cut == was.probe)
}

// There's a lane for each of these lists, and its cut is inside it.
spec fn are_inside<T>(lanes: [Lane<T>], lists: [[T]]) -> Bool {
  lanes.size == lists.size and every i, lane in lanes {
    identical(lane.items, lists[i]) and lane.cut <= lane.items.size
  }
}

spec fn are_set<T>(lanes: [Lane<T>], lists: [[T]], stride: Int) -> Bool {
  are_inside(lanes, lists) and every lane in lanes { lane.is_set(stride) }
}

// The sample after the cut.
spec fn Lane.next_sample(self, stride: Int) -> T? {
  if @cut < @items.size and stride >= 1 {
    @items[cut_after(@cut, @items.size, stride) - 1]
  } else {
    none
  }
}

// The sample before the cut.
spec fn Lane.last_sample(self) -> T? {
  if 0 < @cut <= @items.size { @items[@cut - 1] } else { none }
}

// The first `count` lanes have entered their next samples.
spec fn seats_next_samples<T>(
  tournament: Tournament<T>,
  lanes: [Lane<T>],
  count: Int,
  stride: Int,
) -> Bool {
  tournament.seats == lanes.size and every i, lane in lanes {
    i >= count or identical(tournament.seated(i), lane.next_sample(stride))
  }
}

// The first `count` lanes have entered their last samples, in reverse.
spec fn seats_last_samples<T>(tournament: Tournament<T>, lanes: [Lane<T>], count: Int) -> Bool {
  tournament.seats == lanes.size and every i, lane in lanes {
    i >= count or identical(tournament.seated(lanes.size - 1 - i), lane.last_sample())
  }
}

proof fn totals_are_close<T>(lanes: [Lane<T>], lists: [[T]], stride: Int) {
  require are_set(lanes, lists, stride), stride >= 0
  claim item_total(lanes) == item_count(lists)
  claim 0 <= cut_total(lanes) <= probe_total(lanes) <= item_count(lists)
  claim probe_total(lanes) <= cut_total(lanes) + lanes.size * stride

  if lanes.size > 0 {
    totals_are_close(lanes[..lanes.size - 1], lists[..lanes.size - 1], stride)
  }
}

proof fn item_total_splits<T>(lanes: [Lane<T>], own: Int) {
  require 0 <= own < lanes.size

  (earlier, later) = (item_total(lanes[..own]), item_total(lanes[own + 1..]))
  claim earlier >= 0 and later >= 0
  claim item_total(lanes) == earlier + item_total(lanes[own..own + 1]) + later
}

// A tournament only runs out at one end of the lists or the other.
proof fn totals_at_the_ends<T>(lanes: [Lane<T>], lists: [[T]], stride: Int) {
  require are_set(lanes, lists, stride)
  claim if every lane in lanes { lane.cut == 0 } { cut_total(lanes) == 0 }
  claim if every lane in lanes { lane.cut == lane.items.size } {
    cut_total(lanes) == item_count(lists)
  }

  if lanes.size > 0 {
    totals_at_the_ends(lanes[..lanes.size - 1], lists[..lanes.size - 1], stride)
  }
}

// These are the lists, each cut short at `limit` items.
spec fn are_fronts<T>(fronts: [[T]], lists: [[T]], limit: Int) -> Bool {
  limit >= 0
    and fronts.size == lists.size
    and every i, list in lists { identical(fronts[i], list[..min(limit, list.size)]) }
}

proof fn fronts_have_enough<T>(fronts: [[T]], lists: [[T]], limit: Int) {
  require are_fronts(fronts, lists, limit)
  claim min(limit, item_count(lists)) <= item_count(fronts) <= item_count(lists)
  claim item_count(fronts) <= lists.size * limit
  claim if every list in lists { list.size <= limit } { item_count(fronts) == item_count(lists) }

  if lists.size > 0 {
    fronts_have_enough(fronts[..lists.size - 1], lists[..lists.size - 1], limit)
  }
}

// These are the lists' parts after the cuts.
spec fn are_rests<T>(rests: [[T]], lists: [[T]], cuts: [Int]) -> Bool {
  fits(lists, cuts)
    and rests.size == lists.size
    and every i, list in lists { identical(rests[i], list[cuts[i]..]) }
}

proof fn rests_add_up<T>(rests: [[T]], lists: [[T]], cuts: [Int]) {
  require are_rests(rests, lists, cuts)
  claim cuts.sum() + item_count(rests) == item_count(lists)

  last = lists.size - 1
  if last >= 0 { rests_add_up(rests[..last], lists[..last], cuts[..last]) }
}
