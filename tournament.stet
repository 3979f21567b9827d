// Keeps track of which of many lists has the first item, as those items are replaced one by one.

part proofs/tournament

import ./bits {
  bits, fewer_bits, fewer_bits_below_power_of_two, is_power_of_two, powers_of_two_are_apart,
  shift_is_power_of_two,
}
import ./cuts { fits, has_item, item_of }
import ./model { are_sorted, least_is_next, next_list, precedes }
import ./order { Direction, compare, is_before }

// An item, and the number of the seat that entered it. A `read T` is the item itself if that's a
// number or a plain record, so most matches don't have to look in the lists.
internal data Entry<T> { item: read T, seat: Int }

// The seat of an entry that stands for no item. Its `item` is never compared. This has to be
// negative, since `play` tells it from a real seat by its sign.
const vacant = -1

// The second half of the nodes are the seats. Any other node n, from 1 on, holds the winner of
// nodes 2n and 2n + 1, though only `play` stores the winner of them all in node 1. The number of
// seats is a power of two, which puts lower seats on the left of every match, and the left wins a
// tie. Only the first `seats` are ever used.
//
// Going backward, the last item wins instead of the first. Every call on one tournament has to pass
// the same comparison and direction, until its next `play`.
internal type Tournament<T> { nodes: List<Entry<T>>, pub readonly seats: ProofOnly<Int> }

// Every seat starts out empty. `filler` can be any item. There are at least two seats, so that
// node 1 is always a match.
internal fn Tournament.new(seats: Size, take filler: read T) -> Tournament<T> {
  proved require seats >= 1
  claim result.is_sound() and result.seats == seats and result.is_empty()

  proof shift_is_power_of_two(max(seats - 1, 1).bit_width())
  Tournament {
    nodes: List.filled(2 << max(seats - 1, 1).bit_width(), Entry { item: filler, seat: vacant }),
    seats: proof_only(seats),
  }
}

internal inline fn Tournament.enter(edit self, seat: Size, take item: read T) {
  proved require @is_sound() and seat < @seats
  claim @is_reseated(old self, seat) and @holds(seat, item)

  @nodes[(@nodes.size >> 1) + seat] = Entry { item, seat }
}

internal inline fn Tournament.vacate(edit self, seat: Size) {
  proved require @is_sound() and seat < @seats
  claim @is_reseated(old self, seat) and @seated(seat) is none

  @nodes[(@nodes.size >> 1) + seat].seat = vacant
}

// Plays every match among the first `seats`, and returns the winner, or none if all are empty.
internal inline fn Tournament.play(
  edit self,
  seats: Size,
  before: fn(T, T) -> Bool,
  direction: Direction,
) -> Entry<T>? {
  proved require @is_sound() and seats == @seats
  claim never panics
  claim if succeeds { compare.calls.size < seats }
  claim @is_reseated(old self, vacant) and @is_played()
  claim if result is some(winner) { @holds(winner.seat, winner.item) } else { @is_empty() }
  claim @is_fair(before, direction)
    and if result is some(winner) { @is_first(winner, before, direction) }

  spec width = @width()
  var first = @nodes.size >> 2, matches = (seats + 1) >> 1
  spec var players = seats  // How many of the nodes below this row are in use.
  while first > 0 {
    invariant players >= 1 and matches == (players + 1) / 2
    invariant compare.calls.size + players <= seats
    invariant @is_sound() and @has_seats_of(old self, 0)
    invariant first == 0
      or (is_power_of_two(first) and 0 <= matches <= first and 2 * first <= width)
    invariant are_decided(@nodes, max(2 * first, 1), 0)
    invariant are_fair(@nodes, max(2 * first, 1), 0, before, direction)
    invariant first == 0 or every n in first + matches..2 * first { first_seat(width, n) >= seats }
    invariant first == 0 or players % 2 == 0 or first_seat(width, 2 * first + players) >= seats

    for node in first..first + matches {
      invariant compare.calls.size + players <= seats + min(node - first, players / 2)
      invariant @is_sound() and @has_seats_of(old self, 0)
      invariant are_decided(@nodes, 2 * first, 0)
        and every n in first..node { is_decided(@nodes, n) }
      invariant are_fair(@nodes, 2 * first, 0, before, direction)
        and every n in first..node { is_fair_match(@nodes, n, before, direction) }

      spec was = @nodes
      left = @nodes[2 * node]
      right = @nodes[2 * node + 1]
      proof sides_are_in_order(left.seat, right.seat, node, width, seats)

      // Only a vacant seat is negative, so one test of the sign bit covers both sides.
      proof sign_shows_vacancy(left.seat, right.seat)
      if (left.seat | right.seat) < 0 {
        @nodes[node] = if left.seat == vacant { right } else { left }
      } else {
        right_wins = beats(right.item, left.item, before, direction)
        item: read T = if right_wins { right.item } else { left.item }
        @nodes[node] = Entry { item, seat: if right_wins { right.seat } else { left.seat } }
      }

      proof others_stay_decided(was, @nodes, node)
      proof others_stay_fair(was, @nodes, node, before, direction)
    }

    prove every n in first + matches..2 * first { is_decided(@nodes, n) } by {
      unused_is_decided(self, n)
    }

    prove every n in first + matches..2 * first { is_fair_match(@nodes, n, before, direction) }

    spec players = matches
    first >>= 1
    matches = (matches + 1) >> 1
  }

  proof final_winner_is_seated(self, @nodes[1])
  proof final_winner_leads(self, @nodes[1], before, direction)
  if @nodes[1].seat == vacant { none } else { @nodes[1] }
}

// Gives the last winner's seat a new item, and returns the new winner.
internal inline fn Tournament.replace(
  edit self,
  seat: Int,
  take item: read T,
  before: fn(T, T) -> Bool,
  direction: Direction,
) -> Entry<T> {
  proved require @is_sound() and @is_played() and 0 <= seat < @seats
  claim never panics
  claim if succeeds { compare.calls.size <= bits(@seats - 1) }
  claim @is_reseated(old self, seat) and @holds(seat, item) and @is_played()
  claim @holds(result.seat, result.item)
  claim if (old self).is_fair(before, direction) {
    @is_fair(before, direction) and @is_first(result, before, direction)
  }

  proof depth_is_logarithmic(self, seat)
  @climb((@nodes.size >> 1) + seat, Entry { item, seat }, before, direction)
}

// Empties the last winner's seat, and returns the new winner, or none if every seat is empty.
internal inline fn Tournament.retire(
  edit self,
  seat: Int,
  before: fn(T, T) -> Bool,
  direction: Direction,
) -> Entry<T>? {
  proved require @is_sound() and @is_played() and 0 <= seat < @seats
  claim never panics
  claim if succeeds {
    compare.calls.size <= if result is none { 0 } else { bits(@seats) - 1 }
  }

  claim @is_reseated(old self, seat) and @seated(seat) is none and @is_played()
  claim if result is some(winner) { @holds(winner.seat, winner.item) } else { @is_empty() }
  claim if (old self).is_fair(before, direction) {
    @is_fair(before, direction)
      and if result is some(winner) { @is_first(winner, before, direction) }
  }

  var node = (@nodes.size >> 1) + seat
  proof depth_is_logarithmic(self, seat)
  spec start = node
  while node > 1 {
    invariant compare.calls.size == 0 and bits(node) <= bits(start)
    invariant @is_sound() and @has_seats_of(old self, start) and are_decided(@nodes, 2, node)
    invariant if (old self).is_fair(before, direction) {
      are_fair(@nodes, 2, node, before, direction)
    }

    invariant node == start
      or (1 <= node < @width()
        and @nodes[start].seat == vacant
        and @nodes[2 * node].seat == vacant
        and @nodes[2 * node + 1].seat == vacant)

    spec was = @nodes
    @nodes[node].seat = vacant
    proof others_stay_decided(was, @nodes, node)
    proof others_stay_fair(was, @nodes, node, before, direction)
    proof rivals_are_in_order(self, node)
    if @nodes[node ^ 1].seat != vacant {
      return @climb(node >> 1, @nodes[node ^ 1], before, direction)
    }

    node >>= 1
  }

  proof final_winner_is_seated(self, @nodes[2])
  none
}

// Puts an entry in a node, and replays the matches above it. Nobody can predict who wins one, so
// each choice here is between two values, which needs no branch.
inline fn Tournament.climb(
  edit self,
  start: Int,
  take entry: Entry<T>,
  before: fn(T, T) -> Bool,
  direction: Direction,
) -> Entry<T> {
  proved require @is_sound() and @may_hold(start, entry)
  claim never panics
  claim if succeeds { compare.calls.size <= bits(start) - 1 }
  claim if succeeds and @seats == 1 { compare.calls.size == 0 }
  claim @is_sound() and @has_seats_of(old self, start) and @is_played()
  claim if start >= @width() { identical(@nodes[start], entry) }
  claim @holds(result.seat, result.item)
  spec was_fair = (old self).may_fairly_hold(start, old entry, before, direction)
  claim if was_fair {
    @is_fair(before, direction) and @is_first(result, before, direction)
  }

  var node = start, item: read T = entry.item, seat = entry.seat
  while node > 1 {
    invariant compare.calls.size + bits(node) <= bits(start)
    invariant @seats > 1 or compare.calls.size == 0
    invariant @may_hold(node, Entry { item, seat })
    invariant if was_fair {
      @may_fairly_hold(node, Entry { item, seat }, before, direction)
    }

    invariant node == start or node < @width()
    invariant if start >= @width() {
      identical(entry, if node == start { Entry { item, seat } } else { @nodes[start] })
    }

    @nodes[node] = Entry { item, seat }
    proof rivals_are_in_order(self, node)
    rival = @nodes[node ^ 1]
    if rival.seat != vacant {
      is_right = (node & 1) == 1
      left: read T = if is_right { rival.item } else { item }
      right: read T = if is_right { item } else { rival.item }
      right_wins = beats(right, left, before, direction)
      item = if right_wins { right } else { left }
      seat = if right_wins == is_right { seat } else { rival.seat }
    }

    node >>= 1
  }

  proof final_winner_is_seated(self, Entry { item, seat })
  proof if was_fair {
    final_winner_leads(self, Entry { item, seat }, before, direction)
  }

  Entry { item, seat }
}

// Whether `a` wins a match against `b` outright.
inline fn beats<T>(a: T, b: T, before: fn(T, T) -> Bool, direction: Direction) -> Bool {
  match direction {
    :forward => compare(a, b, before)
    :backward => compare(b, a, before)
  }
}

// Calls `visit` with up to eight seats that won their part of the draw, so are likely to win soon.
internal inline fn Tournament.each_favorite(self, visit: fn(Size)) {
  proved require @is_sound()

  if @nodes.size < 16 { return }
  for entry in @nodes[8..16] {
    if entry.seat != vacant { visit(entry.seat) }
  }
}

// The claims above use these definitions, which are never compiled.

pub spec fn Tournament.seated(self, seat: Int) -> T? {
  opaque

  claim result is none or 0 <= seat < @seats

  if seat < 0 or seat >= min(@seats, @width()) { return none }
  entry = @nodes[@width() + seat]
  if entry.seat == vacant { none } else { entry.item }
}

pub spec fn Tournament.holds(self, seat: Int, item: T) -> Bool {
  identical(@seated(seat), some(item))
}

// The tree has the right shape, and no entry has strayed from above its own seat.
pub spec fn Tournament.is_sound(self) -> Bool {
  // A wider tree would take more comparisons to climb. Even one seat needs a match, for node 1.
  is_narrowest = if @seats == 1 { @width() == 2 } else { @seats <= @width() < 2 * @seats }
  @nodes.size == 2 * @width()
    and is_power_of_two(@width())
    and is_narrowest
    and every node in 1..@nodes.size { is_under(@nodes[node].seat, node, @width(), @seats) }
}

// It's still sound, and no seat has changed but this one.
pub spec fn Tournament.is_reseated(self, was: Tournament<T>, seat: Int) -> Bool {
  @is_sound() and @seats == was.seats and every other in 0..@seats {
    other == seat or identical(@seated(other), was.seated(other))
  }
}

pub spec fn Tournament.is_played(self) -> Bool { are_decided(@nodes, 2, 0) }

pub spec fn Tournament.is_fair(self, before: fn(T, T) -> Bool, direction: Direction) -> Bool {
  are_fair(@nodes, 2, 0, before, direction)
}

pub spec fn Tournament.is_won_by(self, winner: Entry<T>) -> Bool {
  @is_sound() and @is_played() and @holds(winner.seat, winner.item)
}

// Each list has a seat, with its item at this index, or none if it has no such item.
pub spec fn Tournament.is_seated_at(self, lists: [[T]], indexes: [Int]) -> Bool {
  @seats == lists.size
    and indexes.size == lists.size
    and every i in 0..lists.size { identical(@seated(i), item_of(lists, i, indexes[i])) }
}

pub spec fn Tournament.is_empty(self) -> Bool {
  every seat in 0..@seats { @seated(seat) is none }
}

// If the comparison is a valid order, the winner comes first among the seats' items.
pub spec fn Tournament.is_first(
  self,
  winner: Entry<T>,
  before: fn(T, T) -> Bool,
  direction: Direction,
) -> Bool {
  opaque

  not @is_ordered(before) or every seat in 0..@seats {
    if @seated(seat) is some(item) { winner.leads(seat, item, before, direction) }
  }
}

// This entry comes before that seat's item, or ties with it and doesn't have a higher seat.
pub spec fn Entry.leads(
  self,
  seat: Int,
  item: T,
  before: fn(T, T) -> Bool,
  direction: Direction,
) -> Bool {
  if seat < @seat {
    is_met_first(@item, item, before, direction)
  } else {
    seat == @seat or not is_met_first(item, @item, before, direction)
  }
}

// Going in this direction, `a` comes strictly before `b`.
pub spec fn is_met_first<T>(a: T, b: T, before: fn(T, T) -> Bool, direction: Direction) -> Bool {
  if direction is :forward { is_before(a, b, before) } else { is_before(b, a, before) }
}

// `before` is a strict weak order on the seats' items.
pub spec fn Tournament.is_ordered(self, before: fn(T, T) -> Bool) -> Bool {
  opaque

  every a in 0..@seats {
    every b in 0..@seats {
      every c in 0..@seats { @orders(a, b, c, before) }
    }
  }
}

pub spec fn Tournament.orders(self, a: Int, b: Int, c: Int, before: fn(T, T) -> Bool) -> Bool {
  x = @seated(a) else return true
  y = @seated(b) else return true
  z = @seated(c) else return true
  not (is_before(x, y, before) and is_before(y, x, before))
    and (not is_before(x, z, before) or is_before(x, y, before) or is_before(y, z, before))
}
