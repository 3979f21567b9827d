// The calls that divide the combined order among workers.

part of unmerged

// One worker's part of the combined order: the items whose ranks are `start..end`. In list i, those
// are the items at `start_cuts[i]..end_cuts[i]`.
pub data Share { start: Int, end: Int, start_cuts: List<Size>, end_cuts: List<Size> }

// Divides the combined order into `count` consecutive shares, or returns none if `count` is less
// than 1. If they can't all be equal, the earlier ones get one item more than the rest, so with
// fewer items than shares the last are empty.
pub fn shares<T>(lists: [[T]], count: Int, before: fn(T, T) -> Bool) -> List<Share>? {
  claim (result is not none) == (count >= 1)
  claim if result is some(divided) { divided.size == count }
  claim if result is some(divided) { covers_once(divided, lists) }
  claim if result is some(divided) {
    every i, share in divided {
      share.end - share.start == share_size(item_count(lists), count, i)
    }
  }

  // No worker gets two items more than another.
  claim if result is some(divided) {
    every one in divided {
      every other in divided { one.end - one.start <= other.end - other.start + 1 }
    }
  }

  claim if result is some(divided) and are_sorted(lists, before) {
    every share in divided { share.is_cut_as_merged(lists, before) }
  }

  claim if succeeds {
    compare.calls.size <= max(count, 0) * cuts_limit(lists.size, item_count(lists))
  }

  if count < 1 { return none }
  total = total_size(lists)
  var all = List<Share>(), start = 0, cuts = List<Size>.filled(lists.size, 0)
  for number in 0..count {
    // The shares so far are even, and cover everything before `cuts`.
    invariant all.size == number and start == number * (total / count) + min(number, total % count)
    invariant compare.calls.size <= number * cuts_limit(lists.size, total)
    invariant fits(lists, cuts) and cuts.sum() == start

    // Each share lies inside the lists.
    invariant every i in 0..number { all[i].is_part_of(lists) }

    // In sorted lists, all of the cuts are the merge's.
    invariant if are_sorted(lists, before) {
      is_split(lists, cuts, before) and every share in all { share.is_cut_as_merged(lists, before) }
    }

    // Each share begins where the one before it ended.
    invariant every i in 1..number { all[i].follows(all[i - 1]) }
    invariant if number == 0 {
      cuts.all(cut => cut == 0)
    } else {
      all[0].start == 0
        and all[0].start_cuts.all(cut => cut == 0)
        and all[number - 1].end == start
        and all[number - 1].end_cuts == cuts
    }

    size = total / count + Int(number < total % count)
    proof earlier_rank_has_lower_limit(lists.size, size, total)

    // Going on from the last share's cuts is quicker than a new search, and it means that shares
    // can't overlap or leave a gap even if the lists aren't sorted.
    end_cuts = find_later_cuts(lists, cuts, size, before)
    proof if are_sorted(lists, before) {
      split_is_merged(lists, cuts, before)
      split_is_merged(lists, end_cuts, before)
    }

    all.push(Share { start, end: start + size, start_cuts: cuts, end_cuts })
    start += size
    cuts = end_cuts
  }

  proof same_sum_same_cuts(cuts, ends(lists))
  all
}

// Borrows this share's part of each list. The parts are sorted lists themselves, so they can be
// passed to any function here. Pass the lists that were divided. It panics if a cut doesn't fit.
pub fn Share.parts<T>(self, lists: [[T]]) -> List<[T]> {
  from lists
  claim fits(lists, @end_cuts) and is_no_further(@start_cuts, @end_cuts)
  claim result.size == lists.size
  claim every i, part in result { identical(part, lists[i][@start_cuts[i]..@end_cuts[i]]) }

  // A caller that may only panic explicitly would have to prove a `require`, and often couldn't.
  is_inside = @start_cuts.size == lists.size
    and @end_cuts.size == lists.size
    and every i, list in lists { @start_cuts[i] <= @end_cuts[i] <= list.size }
  if not is_inside { panic("a share's cuts have to lie inside its lists") }
  List.filled_by(lists.size, i => lists[i][@start_cuts[i]..@end_cuts[i]])
}

// The claims above use these definitions, which are never compiled.

// In each list, the shares run from its start to its end, with no gap and no overlap.
pub spec fn covers_once<T: Exact>(divided: [Share], lists: [[T]]) -> Bool {
  divided.size > 0
    and (every i in 0..divided.size { divided[i].is_part_of(lists) })
    and (every i in 1..divided.size { divided[i].follows(divided[i - 1]) })
    and divided[0].start == 0
    and divided[0].start_cuts.all(cut => cut == 0)
    and divided[divided.size - 1].end == item_count(lists)
    and divided[divided.size - 1].end_cuts == ends(lists)
}

// The share's cuts lie inside the lists, are in order, and add up to its ranks.
pub spec fn Share.is_part_of<T: Exact>(self, lists: [[T]]) -> Bool {
  fits(lists, @start_cuts)
    and fits(lists, @end_cuts)
    and is_no_further(@start_cuts, @end_cuts)
    and @start_cuts.sum() == @start
    and @end_cuts.sum() == @end
}

pub spec fn Share.follows(self, previous: Share) -> Bool {
  @start == previous.end and @start_cuts == previous.end_cuts
}

pub spec fn Share.is_cut_as_merged<T>(self, lists: [[T]], before: fn(T, T) -> Bool) -> Bool {
  @start_cuts == merged_cuts(lists, @start, before)
    and @end_cuts == merged_cuts(lists, @end, before)
}

spec fn share_size(total: Int, count: Int, number: Int) -> Int {
  require count >= 1

  if number < total % count { total / count + 1 } else { total / count }
}
