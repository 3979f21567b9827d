// Why node 1 always holds the winner.

part of tournament

// The tree has the right shape, whoever won each match.
pub spec fn Tournament.is_sound<T>(self, lists: [[T]]) -> Bool {
  fits(lists, @cuts)
    and @stride >= 1
    and @nodes.size == 2 * lists.size
    and (every i in 0..lists.size { is_entered(lists, @cuts, @stride, @nodes, i) })
    and every n in 1..lists.size { holds_a_child(@nodes, n) }
}

// This list's leaf says whether it has a whole stride left.
spec fn is_entered<T>(lists: [[T]], cuts: [Int], stride: Int, nodes: [Size?], list: Int) -> Bool {
  0 <= list < lists.size
    and cuts.size == lists.size
    and nodes.size == 2 * lists.size
    and if cuts[list] + stride <= lists[list].size {
      nodes[lists.size + list] is some(held) and held == list
    } else {
      nodes[lists.size + list] is none
    }
}

// This node holds what one of its children does, and is only empty if they both are.
spec fn holds_a_child(nodes: [Size?], node: Int) -> Bool {
  1 <= node
    and 2 * node + 1 < nodes.size
    and if nodes[node] is none {
      nodes[2 * node] is none and nodes[2 * node + 1] is none
    } else {
      nodes[node] == nodes[2 * node] or nodes[node] == nodes[2 * node + 1]
    }
}

proof fn comes_from_a_leaf<T>(lists: [[T]], tournament: Tournament, node: Int) {
  require tournament.is_sound(lists), 1 <= node < tournament.nodes.size
  decreases tournament.nodes.size - node
  claim if tournament.nodes[node] is some(list) {
    list < lists.size and tournament.cuts[list] + tournament.stride <= lists[list].size
  }

  if node < lists.size {
    comes_from_a_leaf(lists, tournament, 2 * node)
    comes_from_a_leaf(lists, tournament, 2 * node + 1)
  }
}

proof fn reaches_the_root<T>(lists: [[T]], tournament: Tournament, node: Int) {
  require tournament.is_sound(lists), 1 <= node < tournament.nodes.size
  claim if tournament.nodes[node] is not none { tournament.nodes[1] is not none }

  if node > 1 { reaches_the_root(lists, tournament, node / 2) }
}

proof fn root_has_an_entry<T>(lists: [[T]], tournament: Tournament) {
  require tournament.is_sound(lists)
  require item_count(lists) - tournament.cuts.sum() > lists.size * (tournament.stride - 1)
  claim tournament.nodes[1] is some(list)
    and list < lists.size
    and tournament.cuts[list] + tournament.stride <= lists[list].size

  if every i in 0..lists.size { tournament.cuts[i] + tournament.stride > lists[i].size } {
    gaps_add_up(tournament.cuts, ends(lists), tournament.stride - 1)
  }

  comes_from_a_leaf(lists, tournament, 1)
  prove every i in 0..lists.size {
    if tournament.cuts[i] + tournament.stride <= lists[i].size { tournament.nodes[1] is not none }
  } by {
    reaches_the_root(lists, tournament, lists.size + i)
  }
}

// Each match went to the list whose entry comes first.
pub spec fn Tournament.is_fair<T>(self, lists: [[T]], before: fn(T, T) -> Bool) -> Bool {
  every n in 1..lists.size { is_won_fairly(lists, @cuts, @stride, @nodes, n, before) }
}

// This list has an entry, and it precedes every other list's.
pub spec fn has_first_entry<T>(
  lists: [[T]],
  cuts: [Int],
  stride: Int,
  list: Int,
  before: fn(T, T) -> Bool,
) -> Bool {
  0 <= list < lists.size
    and cuts.size == lists.size
    and cuts[list] + stride <= lists[list].size
    and every i in 0..lists.size {
      cuts[i] + stride > lists[i].size or beats(lists, cuts, stride, list, i, before)
    }
}

// List a is list b, or its entry precedes b's.
spec fn beats<T>(
  lists: [[T]],
  cuts: [Int],
  stride: Int,
  a: Int,
  b: Int,
  before: fn(T, T) -> Bool,
) -> Bool {
  0 <= a < cuts.size
    and 0 <= b < cuts.size
    and (a == b or precedes(lists, a, cuts[a] + stride - 1, b, cuts[b] + stride - 1, before))
}

spec fn is_won_fairly<T>(
  lists: [[T]],
  cuts: [Int],
  stride: Int,
  nodes: [Size?],
  node: Int,
  before: fn(T, T) -> Bool,
) -> Bool {
  1 <= node
    and 2 * node + 1 < nodes.size
    and if nodes[2 * node] is some(a) and nodes[2 * node + 1] is some(b) {
      nodes[node] is some(winner)
        and beats(lists, cuts, stride, winner, a, before)
        and beats(lists, cuts, stride, winner, b, before)
    } else {
      true
    }
}

// `node` is on the way from `below` up to the root.
spec fn is_above(node: Int, below: Int) -> Bool {
  claim if result { node <= below }

  below >= 1 and (below == node or is_above(node, below / 2))
}

proof fn beats_all_below<T>(
  lists: [[T]],
  tournament: Tournament,
  node: Int,
  before: fn(T, T) -> Bool,
) {
  require are_sorted(lists, before), tournament.is_sound(lists), tournament.is_fair(lists, before)
  require 1 <= node < tournament.nodes.size
  claim if tournament.nodes[node] is some(list) {
    tournament.nodes[1] is some(winner)
      and beats(lists, tournament.cuts, tournament.stride, winner, list, before)
  }

  comes_from_a_leaf(lists, tournament, node)
  if node > 1 {
    cuts = tournament.cuts
    last = tournament.stride - 1
    prove holds_a_child(tournament.nodes, node / 2)
    prove is_won_fairly(lists, cuts, tournament.stride, tournament.nodes, node / 2, before)
    beats_all_below(lists, tournament, node / 2, before)
    if tournament.nodes[1] is some(a)
        and tournament.nodes[node / 2] is some(b)
        and tournament.nodes[node] is some(c) {
      precedes_chains(lists, a, cuts[a] + last, b, cuts[b] + last, c, cuts[c] + last, before)
    }
  }
}

proof fn root_has_first_entry<T>(
  lists: [[T]],
  tournament: Tournament,
  winner: Int,
  before: fn(T, T) -> Bool,
) {
  require tournament.is_sound(lists),
    lists.size > 0,
    tournament.nodes[1] is some(list) and list == winner
  claim if are_sorted(lists, before) and tournament.is_fair(lists, before) {
    has_first_entry(lists, tournament.cuts, tournament.stride, winner, before)
  }

  comes_from_a_leaf(lists, tournament, 1)
  if are_sorted(lists, before) and tournament.is_fair(lists, before) {
    prove every i in 0..lists.size {
      tournament.cuts[i] + tournament.stride > lists[i].size
        or beats(lists, tournament.cuts, tournament.stride, winner, i, before)
    } by {
      beats_all_below(lists, tournament, lists.size + i, before)
    }
  }
}

// A list only plays in the matches above its own leaf.
proof fn plays_above_its_leaf<T>(lists: [[T]], tournament: Tournament, node: Int) {
  require tournament.is_sound(lists), 1 <= node < tournament.nodes.size
  decreases tournament.nodes.size - node
  claim if tournament.nodes[node] is some(list) { is_above(node, lists.size + list) }

  if node < lists.size {
    plays_above_its_leaf(lists, tournament, 2 * node)
    plays_above_its_leaf(lists, tournament, 2 * node + 1)
    if tournament.nodes[node] is some(list) {
      parent_is_above(2 * node, lists.size + list)
      parent_is_above(2 * node + 1, lists.size + list)
    }
  }
}

proof fn parent_is_above(node: Int, below: Int) {
  require node >= 2
  claim if is_above(node, below) { is_above(node / 2, below / 2) and is_above(node / 2, below) }

  if below > 1 { parent_is_above(node, below / 2) }
}

// So when its cut moves, the lists in all the other nodes still have their entries.
proof fn other_entries_stand<T>(lists: [[T]], tournament: Tournament, list: Int, moved: [Int]) {
  require tournament.is_sound(lists), 0 <= list < lists.size
  require moved.size == lists.size,
    every i in 0..lists.size { i == list or moved[i] == tournament.cuts[i] }
  claim every n in 1..tournament.nodes.size {
    is_above(n, lists.size + list)
      or has_entry(lists, moved, tournament.stride, tournament.nodes[n])
  } by {
    comes_from_a_leaf(lists, tournament, n)
    plays_above_its_leaf(lists, tournament, n)
  }
}

// And when its cut moves, only those matches have to be played again.
proof fn other_matches_stand<T>(
  lists: [[T]],
  tournament: Tournament,
  list: Int,
  moved: [Int],
  before: fn(T, T) -> Bool,
) {
  require tournament.is_sound(lists), tournament.is_fair(lists, before), 0 <= list < lists.size
  require moved.size == lists.size,
    every i in 0..lists.size { i == list or moved[i] == tournament.cuts[i] }
  claim every n in 1..lists.size {
    is_above(n, (lists.size + list) / 2)
      or is_won_fairly(lists, moved, tournament.stride, tournament.nodes, n, before)
  } by {
    plays_above_its_leaf(lists, tournament, 2 * n)
    plays_above_its_leaf(lists, tournament, 2 * n + 1)
    parent_is_above(2 * n, lists.size + list)
    parent_is_above(2 * n + 1, lists.size + list)
  }
}

spec fn has_entry<T>(lists: [[T]], cuts: [Int], stride: Int, held: Size?) -> Bool {
  if held is some(list) {
    list < cuts.size and has_item(lists, list, cuts[list] + stride - 1)
  } else {
    true
  }
}
