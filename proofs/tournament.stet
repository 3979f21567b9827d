// Why the winner of the last match comes first among all the seats' items.

part of tournament

spec fn Tournament.width(self) -> Int { @nodes.size / 2 }

// The seats are as they were, except perhaps the one at node `changed`.
spec fn Tournament.has_seats_of(self, was: Tournament<T>, changed: Int) -> Bool {
  @seats == was.seats and @nodes.size == was.nodes.size and every node in @width()..@nodes.size {
    node == changed or identical(@nodes[node], was.nodes[node])
  }
}

// Putting this entry in the node would decide the only match that's open.
spec fn Tournament.may_hold(self, node: Int, entry: Entry<T>) -> Bool {
  1 <= node < @nodes.size
    and entry.seat != vacant
    and is_under(entry.seat, node, @width(), @seats)
    and are_decided(@nodes, 2, node)
    and (node >= @width() or entry.is_one_of(@nodes[2 * node], @nodes[2 * node + 1]))
}

// Every match would then be fair.
spec fn Tournament.may_fairly_hold(
  self,
  node: Int,
  entry: Entry<T>,
  before: fn(T, T) -> Bool,
  direction: Direction,
) -> Bool {
  node >= 1
    and are_fair(@nodes, 2, node, before, direction)
    and (node >= @width() or entry.wins(@nodes[2 * node], @nodes[2 * node + 1], before, direction))
}

// The seats under a node are `first_seat..end_seat`, in a tournament that has `width` of them.
spec fn first_seat(width: Int, node: Int) -> Int {
  require node >= 1
  decreases 2 * width - node
  claim result >= 0

  if node >= width { node - width } else { first_seat(width, 2 * node) }
}

spec fn end_seat(width: Int, node: Int) -> Int {
  require node >= 1
  decreases 2 * width - node

  if node >= width { node - width + 1 } else { end_seat(width, 2 * node + 1) }
}

// The entry is vacant, or is from a seat that's in use and lies under this node.
spec fn is_under(seat: Int, node: Int, width: Int, seats: Int) -> Bool {
  opaque

  claim if seat == vacant { result }
  claim if result { vacant <= seat < max(seats, 0) }
  claim if node >= width >= 1 {
    result == (seat == vacant or (seat == node - width and seat < seats))
  }

  seat == vacant
    or (node >= 1 and first_seat(width, node) <= seat < min(end_seat(width, node), seats))
}

proof fn neighbors_meet(width: Int, node: Int) {
  require is_power_of_two(width), node >= 1, not is_power_of_two(node + 1)
  decreases 2 * width - node
  claim end_seat(width, node) == first_seat(width, node + 1)

  if node < width { neighbors_meet(width, 2 * node + 1) }
}

proof fn node_has_seats(width: Int, node: Int) {
  require is_power_of_two(width), node >= 1
  decreases 2 * width - node
  claim first_seat(width, node) < end_seat(width, node)

  if node < width {
    neighbors_meet(width, 2 * node)
    node_has_seats(width, 2 * node)
    node_has_seats(width, 2 * node + 1)
  }
}

// Either side of a match may go up, and the left one has the lower seat.
proof fn sides_are_in_order(left: Int, right: Int, node: Int, width: Int, seats: Int) {
  require is_power_of_two(width), 1 <= node < width
  require is_under(left, 2 * node, width, seats), is_under(right, 2 * node + 1, width, seats)
  claim is_under(left, node, width, seats) and is_under(right, node, width, seats)
  claim left >= vacant and right >= vacant and (right == vacant or left < right)

  neighbors_meet(width, 2 * node)
  node_has_seats(width, 2 * node)
}

// It's one of the two entries, and only vacant if both are.
spec fn Entry.is_one_of(self, left: Entry<T>, right: Entry<T>) -> Bool {
  if @seat == vacant {
    left.seat == vacant and right.seat == vacant
  } else {
    identical(self, left) or identical(self, right)
  }
}

// The right entry only wins if it comes strictly first.
spec fn Entry.wins(
  self,
  left: Entry<T>,
  right: Entry<T>,
  before: fn(T, T) -> Bool,
  direction: Direction,
) -> Bool {
  left.seat == vacant
    or right.seat == vacant
    or @seat
      == if is_met_first(right.item, left.item, before, direction) { right.seat } else { left.seat }
}

// A match is *decided* if either side has gone up, and *fair* if that's the proper one. They're
// kept apart, since the first also holds for a comparison that has side effects.
spec fn is_decided<T>(nodes: [Entry<T>], node: Int) -> Bool {
  opaque

  1 <= node
    and 2 * node + 1 < nodes.size
    and nodes[node].is_one_of(nodes[2 * node], nodes[2 * node + 1])
}

spec fn is_fair_match<T>(
  nodes: [Entry<T>],
  node: Int,
  before: fn(T, T) -> Bool,
  direction: Direction,
) -> Bool {
  opaque

  1 <= node
    and 2 * node + 1 < nodes.size
    and nodes[node].wins(nodes[2 * node], nodes[2 * node + 1], before, direction)
}

// Every match from `first` on is decided, except perhaps the one at `pending`.
spec fn are_decided<T>(nodes: [Entry<T>], first: Int, pending: Int) -> Bool {
  every node in first..nodes.size / 2 { node == pending or is_decided(nodes, node) }
}

spec fn are_fair<T>(
  nodes: [Entry<T>],
  first: Int,
  pending: Int,
  before: fn(T, T) -> Bool,
  direction: Direction,
) -> Bool {
  every node in first..nodes.size / 2 {
    node == pending or is_fair_match(nodes, node, before, direction)
  }
}

// Writing to a node can only upset its own match, and the one above it.
proof fn others_stay_decided<T>(was: [Entry<T>], nodes: [Entry<T>], node: Int) {
  require 0 <= node < was.size,
    nodes.size == was.size,
    identical(nodes, was.with_item_at(node, nodes[node]))
  claim every n in 1..nodes.size / 2 {
    n == node or n == node / 2 or is_decided(nodes, n) == is_decided(was, n)
  }
}

proof fn others_stay_fair<T>(
  was: [Entry<T>],
  nodes: [Entry<T>],
  node: Int,
  before: fn(T, T) -> Bool,
  direction: Direction,
) {
  require 0 <= node < was.size,
    nodes.size == was.size,
    identical(nodes, was.with_item_at(node, nodes[node]))
  claim every n in 1..nodes.size / 2 {
    n == node
      or n == node / 2
      or is_fair_match(nodes, n, before, direction) == is_fair_match(was, n, before, direction)
  }
}

// Where no seat is in use, there's nothing to play.
proof fn unused_is_decided<T>(tournament: Tournament<T>, node: Int) {
  nodes = tournament.nodes
  width = tournament.width()
  seats = tournament.seats

  require tournament.is_sound(), 1 <= node < width, first_seat(width, node) >= seats

  claim is_decided(nodes, node) and nodes[2 * node].seat == vacant

  sides_are_in_order(nodes[2 * node].seat, nodes[2 * node + 1].seat, node, width, seats)
}

// A match's winner has its own seat's item, and is only vacant if every seat under it is.
proof fn winner_is_seated<T>(tournament: Tournament<T>, winner: Entry<T>, node: Int, seat: Int) {
  nodes = tournament.nodes
  width = tournament.width()

  require tournament.is_sound(), tournament.is_played(), 1 <= node < nodes.size
  require if node < width {
    winner.is_one_of(nodes[2 * node], nodes[2 * node + 1])
  } else {
    identical(winner, nodes[node])
  }

  decreases 2 * width - node

  claim winner.seat == vacant or tournament.holds(winner.seat, winner.item)
  claim if winner.seat == vacant and first_seat(width, node) <= seat < end_seat(width, node) {
    tournament.seated(seat) is none
  }

  if node < width {
    neighbors_meet(width, 2 * node)
    winner_is_seated(tournament, nodes[2 * node], 2 * node, seat)
    winner_is_seated(tournament, nodes[2 * node + 1], 2 * node + 1, seat)
  }
}

// Whoever wins a match fairly comes first among the seats under it.
proof fn winner_leads<T>(
  tournament: Tournament<T>,
  winner: Entry<T>,
  node: Int,
  seat: Int,
  item: T,
  before: fn(T, T) -> Bool,
  direction: Direction,
) {
  nodes = tournament.nodes
  width = tournament.width()

  require tournament.is_sound(), tournament.is_played(), 1 <= node < nodes.size
  require tournament.is_fair(before, direction), tournament.is_ordered(before)
  require if node < width {
    winner.is_one_of(nodes[2 * node], nodes[2 * node + 1])
      and winner.wins(nodes[2 * node], nodes[2 * node + 1], before, direction)
  } else {
    identical(winner, nodes[node])
  }

  require tournament.holds(seat, item), first_seat(width, node) <= seat < end_seat(width, node)
  decreases 2 * width - node

  claim winner.leads(seat, item, before, direction)

  if node >= width { return }
  left = nodes[2 * node]
  right = nodes[2 * node + 1]
  neighbors_meet(width, 2 * node)
  winner_is_seated(tournament, left, 2 * node, seat)
  winner_is_seated(tournament, right, 2 * node + 1, seat)
  if seat < end_seat(width, 2 * node) {
    winner_leads(tournament, left, 2 * node, seat, item, before, direction)
  } else {
    winner_leads(tournament, right, 2 * node + 1, seat, item, before, direction)
  }
}

proof fn edges_reach_the_ends(width: Int, node: Int) {
  require is_power_of_two(width), is_power_of_two(node), node <= width
  decreases width - node
  claim first_seat(width, node) == 0 and end_seat(width, 2 * node - 1) == width

  if node < width {
    powers_of_two_are_apart(node, width)
    edges_reach_the_ends(width, 2 * node)
  }
}

// The same two for the last match, which has every seat under it.
proof fn final_winner_is_seated<T>(tournament: Tournament<T>, winner: Entry<T>) {
  require tournament.is_sound(), tournament.is_played()
  require winner.is_one_of(tournament.nodes[2], tournament.nodes[3])
  claim if winner.seat == vacant {
    tournament.is_empty()
  } else {
    tournament.holds(winner.seat, winner.item)
  }

  edges_reach_the_ends(tournament.width(), 1)
  winner_is_seated(tournament, winner, 1, 0)
  prove every seat in 0..tournament.seats {
    winner.seat != vacant or tournament.seated(seat) is none
  } by {
    winner_is_seated(tournament, winner, 1, seat)
  }
}

proof fn final_winner_leads<T>(
  tournament: Tournament<T>,
  winner: Entry<T>,
  before: fn(T, T) -> Bool,
  direction: Direction,
) {
  require tournament.is_sound(),
    tournament.is_played(),
    tournament.may_fairly_hold(1, winner, before, direction)
  require winner.is_one_of(tournament.nodes[2], tournament.nodes[3])
  claim tournament.is_first(winner, before, direction)

  if not tournament.is_ordered(before) { return }
  edges_reach_the_ends(tournament.width(), 1)
  prove every seat in 0..tournament.seats {
    if tournament.seated(seat) is some(item) { winner.leads(seat, item, before, direction) }
  } by {
    if tournament.seated(seat) is some(its_item) {
      winner_leads(tournament, winner, 1, seat, its_item, before, direction)
    }
  }
}

// What a climb needs to know of a node and its rival.
proof fn rivals_are_in_order<T>(tournament: Tournament<T>, node: Size) {
  nodes = tournament.nodes
  parent = node / 2

  require tournament.is_sound(), 2 <= node < nodes.size

  claim if node & 1 == 1 {
    node == 2 * parent + 1 and node ^ 1 == 2 * parent
  } else {
    node == 2 * parent and node ^ 1 == 2 * parent + 1
  }

  claim is_under(nodes[2 * parent].seat, parent, tournament.width(), tournament.seats)
  claim is_under(nodes[2 * parent + 1].seat, parent, tournament.width(), tournament.seats)
  claim nodes[2 * parent + 1].seat == vacant or nodes[2 * parent].seat < nodes[2 * parent + 1].seat

  sides_are_in_order(
    nodes[2 * parent].seat,
    nodes[2 * parent + 1].seat,
    parent,
    tournament.width(),
    tournament.seats,
  )
}

proof fn sign_shows_vacancy(left: Int, right: Int) {
  require vacant <= left <= 1 << 56, vacant <= right <= 1 << 56
  claim ((left | right) < 0) == (left == vacant or right == vacant) by bits
}

// If each seat has an item of a sorted list, the merge takes the winner before the others.
pub proof fn winner_precedes<T>(
  tournament: Tournament<T>,
  winner: Entry<T>,
  lists: [[T]],
  indexes: [Int],
  before: fn(T, T) -> Bool,
) {
  require are_sorted(lists, before), tournament.is_seated_at(lists, indexes)
  require tournament.holds(winner.seat, winner.item), tournament.is_first(winner, before, :forward)
  claim every j in 0..lists.size {
    j == winner.seat
      or not has_item(lists, j, indexes[j])
      or precedes(lists, winner.seat, indexes[winner.seat], j, indexes[j], before)
  }
}

// If those are the items after the cuts, the winner is the merge's next.
pub proof fn winner_is_next<T>(
  tournament: Tournament<T>,
  winner: Entry<T>,
  lists: [[T]],
  cuts: [Int],
  before: fn(T, T) -> Bool,
) {
  require are_sorted(lists, before), fits(lists, cuts), tournament.is_seated_at(lists, cuts)
  require tournament.holds(winner.seat, winner.item), tournament.is_first(winner, before, :forward)
  claim next_list(lists, cuts, lists.size, before) == winner.seat

  // The winner precedes every other list's next item.
  winner_precedes(tournament, winner, lists, cuts, before)
  least_is_next(lists, cuts, winner.seat, before)
}

proof fn depth_is_logarithmic<T>(tournament: Tournament<T>, seat: Int) {
  require tournament.is_sound(), 0 <= seat < tournament.seats

  node = tournament.width() + seat
  claim bits(node) <= bits(tournament.seats) + 1
  claim tournament.seats == 1 or bits(node) <= bits(tournament.seats - 1) + 1

  // More than half of the seats are in use.
  fewer_bits_below_power_of_two(node / 2, tournament.width())
  fewer_bits(tournament.width() / 2, max(tournament.seats - 1, 1))
  fewer_bits(tournament.width() / 2, tournament.seats)
}
