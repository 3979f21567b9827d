// Merges runs of items two at a time, which is quicker than a tournament if the runs are long.
//
// The items are only borrowed. Each merge reads one half of a buffer, and writes to the other.

// The items `lists[list][start..start + size]`.
internal data Run { list: Size, start: Size, size: Size }

// The next item of each of two runs, as indexes of the buffer.
data Cursor { left: Int, right: Int }

// Merges shorter than this aren't worth dividing into quarters.
const shortest_divided = 64

// The size of a buffer that can merge this many items. A quarter's cursor may stray past the end of
// an unsorted run, so there's room for that.
internal fn buffer_size(items: Size) -> Size { 2 * items + items / 4 }

// Merges the runs into `buffer[to..to + size]`, and overwrites as much of it at `spare`. There are
// `size` items in all, and no run is empty.
internal fn merge_runs<T>(
  lists: [[T]],
  runs: [Run],
  size: Size,
  edit buffer: [read T],
  to: Size,
  spare: Size,
  before: fn(T, T) -> Bool,
) {
  from lists
  decreases runs.size

  if runs is [run] {
    items = lists[run.list][run.start..run.start + size]
    edit out = buffer[to..to + size]
    for i in 0..size {
      out[i] = items[i]
      items.prefetch(i)  // Borrowing a record doesn't load it.
    }

    return
  }

  // Splitting the items evenly, and not the runs, puts a long run through fewer merges.
  var split = 1, first = runs[0].size
  while split + 1 < runs.size and 2 * first + runs[split].size < size {
    first += runs[split].size
    split += 1
  }

  // allow(deep-input): every few levels halve the items, or leave one run by itself.
  merge_runs(lists, runs[..split], first, edit buffer, spare, to, before)
  merge_runs(lists, runs[split..], size - first, edit buffer, spare + first, to + first, before)
  start = Cursor { left: spare, right: spare + first }
  end = Cursor { left: spare + first, right: spare + size }
  merge_two(edit buffer, start, end, to, (a, b) => before(a, b))
}

// Merges the two runs that lie between `start` and `end`. R is a borrow, so copying it is free.
fn merge_two<R: Copy>(
  edit buffer: [R],
  start: Cursor,
  end: Cursor,
  to: Size,
  before: fn(R, R) -> Bool,
) {
  var at = start
  if end.right - start.left >= shortest_divided {
    at = merge_in_quarters(edit buffer, start, end, to, before) else start
  }

  var out = to + (at.left - start.left) + (at.right - start.right)
  while at.left < end.left and at.right < end.right {
    at = step(edit buffer, at, out, before)
    out += 1
  }

  (rest, rest_end) = if at.left < end.left { (at.left, end.left) } else { (at.right, end.right) }
  for i in 0..rest_end - rest { buffer[out + i] = buffer[rest + i] }
}

// Takes one item, without a branch. The left run wins a tie.
inline fn step<R: Copy>(
  edit buffer: [R],
  at: Cursor,
  out: Int,
  before: fn(R, R) -> Bool,
) -> Cursor {
  left = copy buffer[at.left]
  right = copy buffer[at.right]
  takes_right = before(right, left)
  buffer[out] = if takes_right { right } else { left }
  Cursor { left: at.left + 1 - Int(takes_right), right: at.right + Int(takes_right) }
}

// Merges nearly until one run is used up, and returns how far it got. Each step has to wait for the
// one before, so this works on four parts side by side. Returns none if the parts don't meet, which
// only happens if the runs aren't sorted.
fn merge_in_quarters<R: Copy>(
  edit buffer: [R],
  start: Cursor,
  end: Cursor,
  to: Size,
  before: fn(R, R) -> Bool,
) -> Cursor? {
  left = buffer[start.left..end.left]
  right = buffer[start.right..end.right]
  quarter = contested(left, right, before) / 4
  start_b = start.after(quarter, left, right, before)
  start_c = start.after(2 * quarter, left, right, before)
  start_d = start.after(3 * quarter, left, right, before)
  var a = start, b = start_b, c = start_c, d = start_d
  for out in to..to + quarter {
    a = step(edit buffer, a, out, before)
    b = step(edit buffer, b, out + quarter, before)
    c = step(edit buffer, c, out + 2 * quarter, before)
    d = step(edit buffer, d, out + 3 * quarter, before)
  }

  parts_meet = a == start_b and b == start_c and c == start_d
  if parts_meet and d.left <= end.left and d.right <= end.right { d } else { none }
}

// How many items a merge takes before one of the runs is used up.
fn contested<R>(left: [R], right: [R], before: fn(R, R) -> Bool) -> Size {
  last_left = left[left.size - 1]
  last_right = right[right.size - 1]
  if before(last_right, last_left) {
    right.size + left.partition_point(item => not before(last_right, item))
  } else {
    left.size + right.partition_point(item => before(item, last_left))
  }
}

// Where a merge that starts here will be after `count` items, found by binary search.
fn Cursor.after<R>(self, count: Size, left: [R], right: [R], before: fn(R, R) -> Bool) -> Cursor {
  var low = max(count - right.size, 0), span = min(count, left.size) - low
  while span > 0 {
    half = span >> 1
    is_ahead = not before(right[count - 1 - low - half], left[low + half])
    low += if is_ahead { span - half } else { 0 }
    span = half
  }

  Cursor { left: @left + low, right: @right + count - low }
}
