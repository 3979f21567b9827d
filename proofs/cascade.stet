// Why merging two runs in quarters gives what a plain merge of them would.

part of cascade

// The plain merge of two runs. The left one wins a tie.
spec fn merged_two<T>(left: [read T], right: [read T], before: fn(T, T) -> Bool) -> [read T] {
  opaque

  decreases left.size + right.size
  claim result.size == left.size + right.size

  if left.size == 0 { return right }
  if right.size == 0 { return left }
  if is_before(right[0], left[0], before) {
    [right[0]] + merged_two(left, right[1..], before)
  } else {
    [left[0]] + merged_two(left[1..], right, before)
  }
}

// Two runs that lie side by side in the buffer from `start` on, and are being merged to `to`.
spec data Merge<T> { left: [read T], right: [read T], start: Cursor, to: Int }

// The runs aren't empty, they don't overlap the output, and there's room for a cursor to stray.
spec fn has_room(size: Int, start: Cursor, end: Cursor, to: Int) -> Bool {
  count = end.right - start.left
  0 <= start.left < end.left
    and end.left == start.right
    and start.right < end.right
    and end.right + count / 4 <= size
    and 0 <= to <= size - count
    and (to + count <= start.left or end.right <= to)
}

spec fn merge_in<T>(buffer: [read T], start: Cursor, end: Cursor, to: Int) -> Merge<T> {
  require has_room(buffer.size, start, end, to)

  Merge { left: buffer[start.left..end.left], right: buffer[start.right..end.right], start, to }
}

// Nothing has changed outside of `start..end`.
spec fn only_changes<T>(was: [read T], buffer: [read T], start: Int, end: Int) -> Bool {
  buffer.size == was.size
    and every i in 0..buffer.size { start <= i < end or identical(buffer[i], was[i]) }
}

spec fn Merge.size(self) -> Int { @left.size + @right.size }

spec fn Merge.is_in(self, buffer: [read T]) -> Bool {
  0 <= @start.left
    and @start.right == @start.left + @left.size
    and @start.left + @size() <= buffer.size
    and (every i in @start.left..@start.right { identical(buffer[i], @left[i - @start.left]) })
    and every i in @start.right..@start.left + @size() {
      identical(buffer[i], @right[i - @start.right])
    }
}

spec fn Merge.has(self, at: Cursor) -> Bool {
  0 <= at.left - @start.left <= @left.size and 0 <= at.right - @start.right <= @right.size
}

spec fn Merge.taken(self, at: Cursor) -> Int { at.left - @start.left + at.right - @start.right }

// This cursor is `count` items past the other, and behind it in neither run.
spec fn Cursor.is_past(self, other: Cursor, count: Int) -> Bool {
  @left >= other.left
    and @right >= other.right
    and @left + @right == other.left + other.right + count
}

// Merging on from this cursor gives the rest of the plain merge.
spec fn Merge.passes(self, at: Cursor, before: fn(T, T) -> Bool) -> Bool {
  opaque

  claim if result { @has(at) }
  claim if at == @start { result }

  @has(at)
    and identical(
      merged_two(@left[at.left - @start.left..], @right[at.right - @start.right..], before),
      merged_two(@left, @right, before)[@taken(at)..],
    )
}

// The output has the plain merge's items `first..end`.
spec fn Merge.is_written(
  self,
  buffer: [read T],
  first: Int,
  end: Int,
  before: fn(T, T) -> Bool,
) -> Bool {
  0 <= first
    and end <= @size()
    and 0 <= @to <= buffer.size - end
    and every i in @to + first..@to + end {
      identical(buffer[i], merged_two(@left, @right, before)[i - @to])
    }
}

// A part that began at `first` is right so far, unless it began in a wrong place or has strayed.
spec fn Merge.is_part(
  self,
  buffer: [read T],
  first: Cursor,
  at: Cursor,
  before: fn(T, T) -> Bool,
) -> Bool {
  opaque

  claim if first == at and 0 <= @to <= buffer.size - @size() { result }

  not (@passes(first, before) and @has(at))
    or (@passes(at, before) and @is_written(buffer, @taken(first), @taken(at), before))
}

// The step read `seen`. Other parts may have written to the buffer both before and after it.
proof fn step_extends_part<T>(
  merge: Merge<T>,
  was: [read T],
  seen: [read T],
  buffer: [read T],
  first: Cursor,
  at: Cursor,
  next: Cursor,
  before: fn(T, T) -> Bool,
) {
  out = merge.to + merge.taken(at)

  require first.left <= at.left, first.right <= at.right, next.is_past(at, 1)
  require 0 <= merge.to + merge.taken(first), out < buffer.size, buffer.size == was.size
  require every i in merge.to + merge.taken(first)..out { identical(buffer[i], was[i]) }
  require merge.is_in(seen), is_step_in(seen, at, next, buffer[out], before)

  claim if merge.is_part(was, first, at, before) { merge.is_part(buffer, first, next, before) }
}

// What `step` does, in terms of the buffer that it read.
spec fn is_step_in<T>(
  buffer: [read T],
  at: Cursor,
  next: Cursor,
  item: read T,
  before: fn(T, T) -> Bool,
) -> Bool {
  opaque

  0 <= at.left < buffer.size
    and 0 <= at.right < buffer.size
    and if is_before(buffer[at.right], buffer[at.left], before) {
      next.left == at.left and identical(item, buffer[at.right])
    } else {
      next.right == at.right and identical(item, buffer[at.left])
    }
}

proof fn parts_join<T>(
  merge: Merge<T>,
  buffer: [read T],
  first: Cursor,
  middle: Cursor,
  last: Cursor,
  before: fn(T, T) -> Bool,
) {
  require first.left <= middle.left <= last.left, first.right <= middle.right <= last.right
  require merge.is_part(buffer, first, middle, before), merge.is_part(buffer, middle, last, before)
  claim merge.is_part(buffer, first, last, before)
}

// Once one run is used up, the merge ends with the rest of the other, which begins at `rest`.
proof fn rest_ends_merge<T>(
  merge: Merge<T>,
  was: [read T],
  buffer: [read T],
  at: Cursor,
  rest: Int,
  before: fn(T, T) -> Bool,
) {
  out = merge.to + merge.taken(at)
  end = merge.to + merge.size()

  require merge.has(at), merge.is_in(was), merge.is_part(was, merge.start, at, before)
  require if at.left < merge.start.right {
    rest == at.left and at.right == merge.start.left + merge.size()
  } else {
    rest == at.right
  }

  require merge.to >= 0, end <= buffer.size, only_changes(was, buffer, out, end)
  require every i in out..end { identical(buffer[i], was[rest + i - out]) }

  claim identical(buffer[merge.to..end], merged_two(merge.left, merge.right, before))
}
