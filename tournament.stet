// A merge that moves through the lists a whole stride at a time.
//
// Each list enters the last item of the stride that starts at its cut, and the list whose entry
// comes first is the next to move. With a stride of 1, that's an ordinary stable merge.

import ./position { Position, goes_first }

// With k lists, `nodes[k + i]` is list i's entry, or none if it has less than a stride left. For
// 0 < n < k, `nodes[n]` is the winner of nodes 2n and 2n + 1, so node 1 is the winner of them all.
// Finding the next winner takes about log2(k) comparisons, which is fewer than a Heap makes.
//
// Every call on one tournament has to pass the same lists and the same comparison.
pub type Tournament {
  pub readonly cuts: List<Size>,
  pub readonly stride: Int,
  nodes: List<Position?>,
}

pub fn Tournament.new<T>(
  lists: [[T]],
  take cuts: List<Size>,
  stride: Int,
  before: fn(T, T) -> Bool,
) -> Tournament {
  var nodes = List<Position?>.filled(2 * lists.size, none)
  for list in 0..lists.size {
    nodes[lists.size + list] = entry(lists, list, cuts[list], stride)
  }

  for node in reverse 1..lists.size {
    nodes[node] = winner_of(lists, nodes[2 * node], nodes[2 * node + 1], before)
  }

  Tournament { cuts, stride, nodes }
}

// Moves one list's cut just past the winning entry, and returns where that entry is. Some list has
// to have a whole stride left.
pub fn Tournament.step<T>(edit self, lists: [[T]], before: fn(T, T) -> Bool) -> Position {
  winner = copy (@nodes[1] else panic("no list has a whole stride left"))
  @cuts[winner.list] += @stride

  var node = lists.size + winner.list
  @nodes[node] = entry(lists, winner.list, @cuts[winner.list], @stride)
  while node > 1 {
    node /= 2
    @nodes[node] = winner_of(lists, @nodes[2 * node], @nodes[2 * node + 1], before)
  }

  winner
}

pub fn Tournament.into_cuts(take self) -> List<Size> { @cuts }

fn entry<T>(lists: [[T]], list: Size, cut: Size, stride: Int) -> Position? {
  if stride <= lists[list].size - cut { Position { list, index: cut + stride - 1 } } else { none }
}

inline fn winner_of<T>(
  lists: [[T]],
  left: Position?,
  right: Position?,
  before: fn(T, T) -> Bool,
) -> Position? {
  a = left else return right
  b = right else return left
  if goes_first(lists, a, b, before) { a } else { b }
}
