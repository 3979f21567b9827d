// A merge that moves through the lists a whole stride at a time.
//
// Each list enters the last item of the stride that starts at its cut, and the list whose entry
// comes first is the next to move. With a stride of 1, that's an ordinary stable merge.

part proofs/tournament

import ./bits { bits, fewer_bits }
import ./cuts { ends, fits, gaps_add_up, has_item, item_count }
import ./model { are_sorted, precedes, precedes_chains }
import ./position { Position, goes_first }

// Each node holds a list's number. With k lists, node k + i holds i, or none if that list has less
// than a stride left. For 0 < n < k, node n holds the winner of nodes 2n and 2n + 1, so node 1 has
// the winner of them all. Finding the next winner takes about log2(k) comparisons, which is fewer
// than a Heap makes.
//
// Every call on one tournament has to pass the same lists and the same comparison.
pub type Tournament { pub readonly cuts: List<Size>, pub readonly stride: Size, nodes: List<Size?> }

internal fn Tournament.new<T>(
  lists: [[T]],
  take cuts: List<Size>,
  stride: Size,
  before: fn(T, T) -> Bool,
) -> Tournament {
  proved require fits(lists, cuts) and stride >= 1
  claim result.is_sound(lists) and result.cuts == cuts and result.stride == stride
  claim result.is_fair(lists, before)
  claim goes_first.calls.size <= lists.size

  var nodes = List<Size?>.filled(2 * lists.size, none)
  for list, items in lists {
    invariant nodes.size == 2 * lists.size
    invariant every i in 0..list { is_entered(lists, cuts, stride, nodes, i) }

    nodes[lists.size + list] = entrant(lists, cuts, stride, list)

    // These are the list's first and third entries. The round before has read the second.
    items.prefetch(cuts[list] + stride - 1)
    items.prefetch(cuts[list] + 3 * stride - 1)
  }

  for node in reverse 1..lists.size {
    invariant goes_first.calls.size <= lists.size - node
      or lists.size == 0 and goes_first.calls.size == 0
    invariant nodes.size == 2 * lists.size
    invariant every i in 0..lists.size { is_entered(lists, cuts, stride, nodes, i) }
    invariant every n in node..lists.size { holds_a_child(nodes, n) }
    invariant every n in node..lists.size { is_won_fairly(lists, cuts, stride, nodes, n, before) }
    invariant every n in node..nodes.size { has_entry(lists, cuts, stride, nodes[n]) }

    nodes[node] = winner_of(lists, cuts, stride, nodes[2 * node], nodes[2 * node + 1], before)
  }

  Tournament { cuts, stride, nodes }
}

// Moves one list's cut just past the winning entry, and returns where that entry is. Some list has
// to have a whole stride left.
internal fn Tournament.step<T>(edit self, lists: [[T]], before: fn(T, T) -> Bool) -> Position {
  proved require @is_sound(lists) and item_count(lists) - @cuts.sum() > lists.size * (@stride - 1)
  claim @is_sound(lists) and @stride == old @stride
  claim result.list < lists.size and result.index == (old @cuts)[result.list] + @stride - 1
  claim @cuts == (old @cuts).with_item_at(result.list, result.index + 1)
  claim @cuts.sum() == (old @cuts).sum() + @stride
  claim goes_first.calls.size <= bits(lists.size)
  claim if (old self).is_fair(lists, before) { @is_fair(lists, before) }
  claim if (old self).is_fair(lists, before) and are_sorted(lists, before) {
    has_first_entry(lists, old @cuts, @stride, result.list, before)
  }

  proof root_has_an_entry(lists, self)
  list = copy (@nodes[1] else panic("no list has a whole stride left"))
  proof root_has_first_entry(lists, self, list, before)
  @cuts[list] += @stride
  proof other_entries_stand(lists, old self, list, @cuts)
  proof if (old self).is_fair(lists, before) {
    other_matches_stand(lists, old self, list, @cuts, before)
  }

  var node = lists.size + list
  proof fewer_bits(node / 2, lists.size)
  @nodes[node] = entrant(lists, @cuts, @stride, list)
  while node > 1 {
    invariant goes_first.calls.size + bits(node / 2) <= bits(lists.size)
    invariant 1 <= node < @nodes.size and @nodes.size == 2 * lists.size
    invariant every i in 0..lists.size { is_entered(lists, @cuts, @stride, @nodes, i) }
    invariant every n in 1..lists.size { n == node / 2 or holds_a_child(@nodes, n) }
    invariant every n in 1..@nodes.size {
      is_above(n, node / 2) or has_entry(lists, @cuts, @stride, @nodes[n])
    }

    invariant if (old self).is_fair(lists, before) {
      every n in 1..lists.size {
        is_above(n, node / 2) or is_won_fairly(lists, @cuts, @stride, @nodes, n, before)
      }
    }

    node /= 2
    @nodes[node] = winner_of(lists, @cuts, @stride, @nodes[2 * node], @nodes[2 * node + 1], before)
  }

  Position { list, index: @cuts[list] - 1 }
}

internal fn Tournament.into_cuts(take self) -> List<Size> { @cuts }

fn entrant<T>(lists: [[T]], cuts: [Size], stride: Size, list: Size) -> Size? {
  if stride <= lists[list].size - cuts[list] { list } else { none }
}

inline fn winner_of<T>(
  lists: [[T]],
  cuts: [Size],
  stride: Size,
  left: Size?,
  right: Size?,
  before: fn(T, T) -> Bool,
) -> Size? {
  a = left else return right
  b = right else return left
  entry_a = Position { list: a, index: cuts[a] + stride - 1 }
  entry_b = Position { list: b, index: cuts[b] + stride - 1 }
  if goes_first(lists, entry_a, entry_b, before) { a } else { b }
}
