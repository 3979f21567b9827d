// Keeps track of which of many lists has the first item, as those items are replaced one by one.

// An item, and the number of the seat that entered it. A `read T` is the item itself if that's a
// number or a plain record, so most matches don't have to look in the lists.
internal data Entry<T> { item: read T, seat: Int }

// The seat of an entry that stands for no item. Its `item` is never compared.
const vacant = -1

// The second half of the nodes are the seats. Any other node n, from 1 on, holds the winner of
// nodes 2n and 2n + 1, so node 1 has the winner of them all. The number of seats is a power of two,
// which puts lower seats on the left of every match, and the left wins a tie.
//
// Every call on one tournament has to pass the same comparison, until its next `play`.
internal type Tournament<T> { nodes: List<Entry<T>> }

// Every seat starts out empty. `filler` can be any item.
internal fn Tournament.new(seats: Size, take filler: read T) -> Tournament<T> {
  Tournament {
    nodes: List.filled(2 << max(seats - 1, 0).bit_width(), Entry { item: filler, seat: vacant }),
  }
}

internal inline fn Tournament.enter(edit self, seat: Size, take item: read T) {
  @nodes[(@nodes.size >> 1) + seat] = Entry { item, seat }
}

internal inline fn Tournament.vacate(edit self, seat: Size) {
  @nodes[(@nodes.size >> 1) + seat].seat = vacant
}

// Plays every match among the first `seats`, and returns the winner, or none if all are empty.
internal inline fn Tournament.play(edit self, seats: Size, before: fn(T, T) -> Bool) -> Entry<T>? {
  var first = @nodes.size >> 2, matches = (seats + 1) >> 1
  while first > 0 {
    for node in first..first + matches {
      left = @nodes[2 * node]
      right = @nodes[2 * node + 1]
      if (left.seat | right.seat) < 0 {
        @nodes[node] = if left.seat == vacant { right } else { left }
      } else {
        right_wins = before(right.item, left.item)
        item: read T = if right_wins { right.item } else { left.item }
        @nodes[node] = Entry { item, seat: if right_wins { right.seat } else { left.seat } }
      }
    }

    first >>= 1
    matches = (matches + 1) >> 1
  }

  if @nodes[1].seat == vacant { none } else { @nodes[1] }
}

// Gives the last winner's seat a new item, and returns the new winner.
internal inline fn Tournament.replace(
  edit self,
  seat: Int,
  take item: read T,
  before: fn(T, T) -> Bool,
) -> Entry<T> {
  @climb((@nodes.size >> 1) + seat, Entry { item, seat }, before)
}

// Empties the last winner's seat, and returns the new winner, or none if every seat is empty.
internal inline fn Tournament.retire(edit self, seat: Int, before: fn(T, T) -> Bool) -> Entry<T>? {
  var node = (@nodes.size >> 1) + seat
  while node > 1 {
    @nodes[node].seat = vacant
    if @nodes[node ^ 1].seat != vacant { return @climb(node >> 1, @nodes[node ^ 1], before) }
    node >>= 1
  }

  none
}

// Puts an entry in a node, and replays the matches above it. Nobody can predict who wins one, so
// each choice here is between two values, which needs no branch.
inline fn Tournament.climb(
  edit self,
  start: Int,
  take entry: Entry<T>,
  before: fn(T, T) -> Bool,
) -> Entry<T> {
  var node = start, item: read T = entry.item, seat = entry.seat
  while node > 1 {
    @nodes[node] = Entry { item, seat }
    rival = @nodes[node ^ 1]
    if rival.seat != vacant {
      is_right = (node & 1) == 1
      left: read T = if is_right { rival.item } else { item }
      right: read T = if is_right { item } else { rival.item }
      right_wins = before(right, left)
      item = if right_wins { right } else { left }
      seat = if right_wins == is_right { seat } else { rival.seat }
    }

    node >>= 1
  }

  Entry { item, seat }
}

// Calls `visit` with up to eight seats that won their part of the draw, so are likely to win soon.
internal inline fn Tournament.each_favorite(self, visit: fn(Size)) {
  if @nodes.size < 16 { return }
  for entry in @nodes[8..16] {
    if entry.seat != vacant { visit(entry.seat) }
  }
}
