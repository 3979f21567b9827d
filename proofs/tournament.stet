// Why node 1 always holds the winner.

part of tournament

// The tree has the right shape, whoever won each match.
pub spec fn Tournament.is_sound<T: Exact>(self, lists: [[T]]) -> Bool {
  fits(lists, @cuts)
    and @stride >= 1
    and @nodes.size == 2 * lists.size
    and (every i in 0..lists.size { is_entered(lists, @cuts, @stride, @nodes, i) })
    and every n in 1..lists.size { holds_a_child(@nodes, n) }
}

// This list's leaf says whether it has a whole stride left.
spec fn is_entered<T: Exact>(
  lists: [[T]],
  cuts: [Int],
  stride: Int,
  nodes: [Size?],
  list: Int,
) -> Bool {
  0 <= list < lists.size
    and cuts.size == lists.size
    and nodes.size == 2 * lists.size
    and if cuts[list] + stride <= lists[list].size {
      nodes[lists.size + list] is some(held) and held == list
    } else {
      nodes[lists.size + list] is none
    }
}

// This node holds what one of its children does, and is only empty if they both are.
spec fn holds_a_child(nodes: [Size?], node: Int) -> Bool {
  1 <= node
    and 2 * node + 1 < nodes.size
    and if nodes[node] is none {
      nodes[2 * node] is none and nodes[2 * node + 1] is none
    } else {
      nodes[node] == nodes[2 * node] or nodes[node] == nodes[2 * node + 1]
    }
}

proof fn comes_from_a_leaf<T: Exact>(lists: [[T]], tournament: Tournament, node: Int) {
  require tournament.is_sound(lists), 1 <= node < tournament.nodes.size
  decreases tournament.nodes.size - node
  claim if tournament.nodes[node] is some(list) {
    list < lists.size and tournament.cuts[list] + tournament.stride <= lists[list].size
  }

  if node < lists.size {
    prove holds_a_child(tournament.nodes, node)
    comes_from_a_leaf(lists, tournament, 2 * node)
    comes_from_a_leaf(lists, tournament, 2 * node + 1)
  } else {
    prove is_entered(lists, tournament.cuts, tournament.stride, tournament.nodes, node - lists.size)
  }
}

proof fn reaches_the_root<T: Exact>(lists: [[T]], tournament: Tournament, node: Int) {
  require tournament.is_sound(lists), 1 <= node < tournament.nodes.size
  claim if tournament.nodes[node] is not none { tournament.nodes[1] is not none }

  if node > 1 {
    prove holds_a_child(tournament.nodes, node / 2)
    reaches_the_root(lists, tournament, node / 2)
  }
}

proof fn root_has_an_entry<T: Exact>(lists: [[T]], tournament: Tournament) {
  require tournament.is_sound(lists)
  require item_count(lists) - tournament.cuts.sum() > lists.size * (tournament.stride - 1)
  claim tournament.nodes[1] is some(list)
    and list < lists.size
    and tournament.cuts[list] + tournament.stride <= lists[list].size

  if every i in 0..lists.size { tournament.cuts[i] + tournament.stride > lists[i].size } {
    gaps_add_up(tournament.cuts, ends(lists), tournament.stride - 1)
  }

  comes_from_a_leaf(lists, tournament, 1)
  prove every i in 0..lists.size {
    if tournament.cuts[i] + tournament.stride <= lists[i].size { tournament.nodes[1] is not none }
  } by {
    prove is_entered(lists, tournament.cuts, tournament.stride, tournament.nodes, i)
    reaches_the_root(lists, tournament, lists.size + i)
  }
}
