// Merges runs of items two at a time, which is quicker than a tournament if the runs are long.
//
// The items are only borrowed. Each merge reads one half of a buffer, and writes to the other.

part proofs/cascade, proofs/cascade_order

import ./cuts { has_item, item_count }
import ./model {
  are_merged_from, are_sorted, merge_counts, merge_moves_forward, merge_splits, merged_cuts,
  next_list,
}
import ./order { compare, is_before }

// The items `lists[list][start..start + size]`.
internal data Run { list: Size, start: Size, size: Size }

// The next item of each of two runs, as indexes of the buffer.
data Cursor { left: Int, right: Int }

// `merge_runs` recurses no deeper than it has runs, so this limits the stack that it needs.
//
// It's the most lists for which a batch is long enough for a cascade, which by merging.stet's
// constants is (usual_batch - trial_size) / cascade_items_per_list. It's written out so that tuning
// those can't deepen the recursion unnoticed: `merge_by_cascade`'s caller has to prove this limit.
internal const most_runs = 248

// Merges shorter than this aren't worth dividing into quarters.
const shortest_divided = 64

// The size of a buffer that can merge this many items. A quarter's cursor may stray past the end of
// an unsorted run, so there's room for that.
internal fn buffer_size(items: Size) -> Size { 2 * items + items / 4 }

// Merges the runs into `buffer[to..to + size]`, and overwrites as much of it at `spare`. There are
// `size` items in all, and no run is empty.
internal fn merge_runs<T>(
  lists: [[T]],
  runs: [Run],
  size: Size,
  edit buffer: [read T],
  to: Size,
  spare: Size,
  ranks: ProofOnly<Ranks>,
  before: fn(T, T) -> Bool,
) {
  from lists
  decreases runs.size
  require runs.size <= most_runs  // A `proved require` wouldn't count as a limit on the depth.
  proved require runs.size >= 1 and are_runs_in(runs, lists) and size == run_total(runs)
  proved require min(to, spare) + size <= max(to, spare) <= buffer.size - size - size / 4
  claim never panics except ["deep recursion"]
  claim terminates
  claim every i in 0..buffer.size {
    to <= i < to + size or spare <= i < spare + size or identical(buffer[i], (old buffer)[i])
  }

  spec is_on_track = are_sorted(lists, before) and are_runs_of(runs, lists, ranks, before)
  claim if is_on_track {
    identical(buffer[to..to + size], items_from(lists, runs, ranks.start, ranks.end, before))
  }

  if runs is [run] {
    items = lists[run.list][run.start..run.start + size]
    edit out = buffer[to..to + size]
    for i in 0..size {
      out[i] = items[i]
      items.prefetch(i)  // Borrowing a record doesn't load it.
    }

    proof if is_on_track {
      items_from_one_list(lists, runs, ranks.start, ranks.end, before)
    }

    return
  }

  // Splitting the items evenly, and not the runs, puts a long run through fewer merges.
  var split = 1, first = runs[0].size
  while split + 1 < runs.size and 2 * first + runs[split].size < size {
    first += runs[split].size
    split += 1
  }

  // allow(deep-input): every few levels halve the items, or leave one run by itself.
  merge_runs(lists, runs[..split], first, edit buffer, spare, to, ranks, before)
  merge_runs(
    lists,
    runs[split..],
    size - first,
    edit buffer,
    spare + first,
    to + first,
    ranks,
    before,
  )
  start = Cursor { left: spare, right: spare + first }
  end = Cursor { left: spare + first, right: spare + size }
  merge_two(edit buffer, start, end, to, before)
  proof if is_on_track {
    sides_merge(lists, runs, split, ranks.start, ranks.end, before)
  }
}

// Merges the two runs that lie between `start` and `end`.
fn merge_two<T>(
  edit buffer: [read T],
  start: Cursor,
  end: Cursor,
  to: Size,
  before: fn(T, T) -> Bool,
) {
  proved require has_room(buffer.size, start, end, to)
  spec merge = merge_in(old buffer, start, end, to)
  claim never panics
  claim terminates
  claim only_changes(old buffer, buffer, to, to + merge.size())
  claim identical(buffer[to..to + merge.size()], merged_two(merge.left, merge.right, before))

  var at = start
  if end.right - start.left >= shortest_divided {
    at = merge_in_quarters(edit buffer, start, end, to, before) else start
  }

  var out = to + (at.left - start.left) + (at.right - start.right)
  while at.left < end.left and at.right < end.right {
    invariant merge.has(at) and out == to + merge.taken(at)

    // The output so far is the start of the plain merge.
    invariant merge.is_part(buffer, start, at, before)
    decreases merge.size() - merge.taken(at)

    spec was = buffer
    spec last = at
    at = step(edit buffer, at, out, before)
    proof step_extends_part(merge, was, was, buffer, start, last, at, before)
    out += 1
  }

  (rest, rest_end) = if at.left < end.left { (at.left, end.left) } else { (at.right, end.right) }
  spec before_rest = buffer
  for i in 0..rest_end - rest { buffer[out + i] = buffer[rest + i] }

  proof rest_ends_merge(merge, before_rest, buffer, at, rest, before)
}

// Takes one item, without a branch. The left run wins a tie.
inline fn step<T>(edit buffer: [read T], at: Cursor, out: Int, before: fn(T, T) -> Bool) -> Cursor {
  claim result.is_past(at, 1)
    and 0 <= out < buffer.size
    and only_changes(old buffer, buffer, out, out + 1)
  claim is_step_in(old buffer, at, result, buffer[out], before)

  left: read T = buffer[at.left]
  right: read T = buffer[at.right]
  takes_right = compare(right, left, before)
  buffer[out] = if takes_right { right } else { left }
  Cursor { left: at.left + 1 - Int(takes_right), right: at.right + Int(takes_right) }
}

// Merges nearly until one run is used up, and returns how far it got. Each step has to wait for the
// one before, so this works on four parts side by side. Returns none if the parts don't meet, which
// only happens if the runs aren't sorted.
fn merge_in_quarters<T>(
  edit buffer: [read T],
  start: Cursor,
  end: Cursor,
  to: Size,
  before: fn(T, T) -> Bool,
) -> Cursor? {
  proved require has_room(buffer.size, start, end, to)
  spec merge = merge_in(old buffer, start, end, to)
  claim never panics
  claim terminates
  claim only_changes(old buffer, buffer, to, to + merge.size())
  claim if result is some(reached) { merge.has(reached) }
  claim if result is some(reached) { merge.is_part(buffer, start, reached, before) }

  left = buffer[start.left..end.left]
  right = buffer[start.right..end.right]
  quarter = contested(left, right, before) / 4
  start_b = start.after(quarter, left, right, before)
  start_c = start.after(2 * quarter, left, right, before)
  start_d = start.after(3 * quarter, left, right, before)
  var a = start, b = start_b, c = start_c, d = start_d
  for out in to..to + quarter {
    invariant a.is_past(start, out - to) and b.is_past(start_b, out - to)
    invariant c.is_past(start_c, out - to) and d.is_past(start_d, out - to)
    invariant only_changes(old buffer, buffer, to, to + merge.size())
    invariant merge.is_part(buffer, start, a, before) and merge.is_part(buffer, start_b, b, before)
    invariant merge.is_part(buffer, start_c, c, before)
      and merge.is_part(buffer, start_d, d, before)

    spec (last_a, last_b, last_c, last_d) = (a, b, c, d)
    spec was = buffer
    a = step(edit buffer, a, out, before)
    spec seen_b = buffer
    b = step(edit buffer, b, out + quarter, before)
    spec seen_c = buffer
    c = step(edit buffer, c, out + 2 * quarter, before)
    spec seen_d = buffer
    d = step(edit buffer, d, out + 3 * quarter, before)
    proof {
      step_extends_part(merge, was, was, buffer, start, last_a, a, before)
      step_extends_part(merge, was, seen_b, buffer, start_b, last_b, b, before)
      step_extends_part(merge, was, seen_c, buffer, start_c, last_c, c, before)
      step_extends_part(merge, was, seen_d, buffer, start_d, last_d, d, before)
    }
  }

  parts_meet = a == start_b and b == start_c and c == start_d
  proof if parts_meet {
    parts_join(merge, buffer, start, a, b, before)
    parts_join(merge, buffer, start, b, c, before)
    parts_join(merge, buffer, start, c, d, before)
  }

  if parts_meet and d.left <= end.left and d.right <= end.right { d } else { none }
}

// How many items a merge takes before one of the runs is used up.
fn contested<T>(left: [read T], right: [read T], before: fn(T, T) -> Bool) -> Size {
  claim result <= left.size + right.size

  last_left = left[left.size - 1]
  last_right = right[right.size - 1]
  if compare(last_right, last_left, before) {
    right.size + left.partition_point(item => not compare(last_right, item, before))
  } else {
    left.size + right.partition_point(item => compare(item, last_left, before))
  }
}

// Where a merge that starts here will be after `count` items, found by binary search.
fn Cursor.after<T>(
  self,
  count: Size,
  left: [read T],
  right: [read T],
  before: fn(T, T) -> Bool,
) -> Cursor {
  proved require count <= left.size + right.size
  claim result.is_past(self, count)
    and result.left <= @left + left.size
    and result.right <= @right + right.size

  var low = max(count - right.size, 0), span = min(count, left.size) - low
  while span > 0 {
    invariant max(count - right.size, 0) <= low
      and span >= 0
      and low + span <= min(count, left.size)

    half = span >> 1
    is_ahead = not compare(right[count - 1 - low - half], left[low + half], before)
    low += if is_ahead { span - half } else { 0 }
    span = half
  }

  Cursor { left: @left + low, right: @right + count - low }
}

// The claims above use these definitions, which are never compiled.

// Each run lies inside its list, and none is empty.
pub spec fn are_runs_in<T>(runs: [Run], lists: [[T]]) -> Bool {
  every run in runs {
    run.list < lists.size and run.size >= 1 and run.start + run.size <= lists[run.list].size
  }
}

pub spec fn run_total(runs: [Run]) -> Int { runs.sum(run => Int(run.size)) }

// A range of ranks in the lists' stable merge.
pub spec data Ranks { start: Int, end: Int }

// Each run has just the items that its list has among these ranks.
pub spec fn are_runs_of<T>(
  runs: [Run],
  lists: [[T]],
  ranks: Ranks,
  before: fn(T, T) -> Bool,
) -> Bool {
  0 <= ranks.start <= ranks.end
    and are_in_list_order(runs)
    and are_gaps(
      runs,
      merged_cuts(lists, ranks.start, before),
      merged_cuts(lists, ranks.end, before),
    )
}

pub spec fn are_in_list_order(runs: [Run]) -> Bool {
  every j in 0..runs.size {
    every i in 0..j { runs[i].list < runs[j].list }
  }
}

// Each run goes from its list's cut to its list's end.
pub spec fn are_gaps(runs: [Run], cuts: [Int], ends: [Int]) -> Bool {
  every run in runs {
    run.list < min(cuts.size, ends.size)
      and run.start == cuts[run.list]
      and run.start + run.size == ends[run.list]
  }
}

// Each of the first `count` lists has a run, unless it has nothing between its cut and its end.
pub spec fn cover_gaps(runs: [Run], cuts: [Int], ends: [Int], count: Int) -> Bool {
  count <= min(cuts.size, ends.size)
    and every list in 0..count { cuts[list] >= ends[list] or has_list(runs, list) }
}

pub spec fn has_list(runs: [Run], list: Int) -> Bool {
  opaque

  any run in runs { run.list == list }
}

// Of the items whose ranks are `start..end`, those that come from these runs' lists.
pub spec fn items_from<T>(
  lists: [[T]],
  runs: [Run],
  start: Int,
  end: Int,
  before: fn(T, T) -> Bool,
) -> [T] {
  opaque

  decreases end - start

  if start >= end { return [] }
  rest = items_from(lists, runs, start + 1, end, before)
  cuts = merged_cuts(lists, start, before)
  list = next_list(lists, cuts, lists.size, before) else return rest
  if has_list(runs, list) { [lists[list][cuts[list]]] + rest } else { rest }
}
