// Why the merge's cuts are the only ones that split the items into earlier and later.

part of model

// The merge takes item p of list i before item q of list j.
pub spec fn precedes<T>(
  lists: [[T]],
  i: Int,
  p: Int,
  j: Int,
  q: Int,
  before: fn(T, T) -> Bool,
) -> Bool {
  has_item(lists, i, p)
    and has_item(lists, j, q)
    and if i == j {
      p < q
    } else if i < j {
      not is_before(lists[j][q], lists[i][p], before)
    } else {
      is_before(lists[i][p], lists[j][q], before)
    }
}

// The last item before each cut precedes the first item after every cut.
pub spec fn is_split<T>(lists: [[T]], cuts: [Int], before: fn(T, T) -> Bool) -> Bool {
  fits(lists, cuts) and every i in 0..lists.size {
    every j in 0..lists.size {
      cuts[i] == 0
        or cuts[j] == lists[j].size
        or precedes(lists, i, cuts[i] - 1, j, cuts[j], before)
    }
  }
}

pub proof fn order_is_valid<T>(
  lists: [[T]],
  i: Int,
  p: Int,
  j: Int,
  q: Int,
  k: Int,
  r: Int,
  before: fn(T, T) -> Bool,
) {
  require are_sorted(lists, before)
  require has_item(lists, i, p), has_item(lists, j, q), has_item(lists, k, r)
  claim not (is_before(lists[i][p], lists[j][q], before)
    and is_before(lists[j][q], lists[i][p], before))
  claim if is_before(lists[i][p], lists[k][r], before) {
    is_before(lists[i][p], lists[j][q], before) or is_before(lists[j][q], lists[k][r], before)
  }
}

pub proof fn list_is_sorted<T>(lists: [[T]], list: Int, p: Int, q: Int, before: fn(T, T) -> Bool) {
  require are_sorted(lists, before), has_item(lists, list, q), 0 <= p <= q
  claim not is_before(lists[list][q], lists[list][p], before)
}

pub proof fn precedes_chains<T>(
  lists: [[T]],
  i: Int,
  p: Int,
  j: Int,
  q: Int,
  k: Int,
  r: Int,
  before: fn(T, T) -> Bool,
) {
  require are_sorted(lists, before)
  claim if precedes(lists, i, p, j, q, before) and precedes(lists, j, q, k, r, before) {
    precedes(lists, i, p, k, r, before)
  }

  // The comparison chains, and so do the lists' numbers, which break its ties.
  if precedes(lists, i, p, j, q, before) and precedes(lists, j, q, k, r, before) {
    order_is_valid(lists, i, p, j, q, k, r, before)
  }
}

// Every item before a split precedes every item after it.
pub proof fn split_orders_all<T>(
  lists: [[T]],
  cuts: [Int],
  i: Int,
  p: Int,
  j: Int,
  q: Int,
  before: fn(T, T) -> Bool,
) {
  require are_sorted(lists, before), is_split(lists, cuts, before)
  require has_item(lists, i, p), has_item(lists, j, q), p < cuts[i], q >= cuts[j]
  claim precedes(lists, i, p, j, q, before)

  // The chain goes through the items on either side of the cuts.
  precedes_chains(lists, i, p, i, cuts[i] - 1, j, cuts[j], before)
  precedes_chains(lists, i, p, j, cuts[j], j, q, before)  // Then it goes along list j.
}

pub proof fn next_list_is_least<T>(
  lists: [[T]],
  cuts: [Int],
  count: Int,
  j: Int,
  before: fn(T, T) -> Bool,
) {
  require are_sorted(lists, before), cuts.size == lists.size, 0 <= j < count <= lists.size
  claim if has_item(lists, j, cuts[j]) {
    next_list(lists, cuts, count, before) is some(i)
      and (i == j or precedes(lists, i, cuts[i], j, cuts[j], before))
  }

  last = count - 1
  if j < last { next_list_is_least(lists, cuts, last, j, before) }
}

pub proof fn merge_counts<T>(lists: [[T]], rank: Int, before: fn(T, T) -> Bool) {
  require 0 <= rank <= item_count(lists)
  claim merged_cuts(lists, rank, before).sum() == rank
  claim if rank < item_count(lists) {
    next_list(lists, merged_cuts(lists, rank, before), lists.size, before) is not none
  }

  if rank > 0 { merge_counts(lists, rank - 1, before) }
}

pub proof fn merge_splits<T>(lists: [[T]], rank: Int, before: fn(T, T) -> Bool) {
  require are_sorted(lists, before)
  claim is_split(lists, merged_cuts(lists, rank, before), before)

  if rank > 0 {
    merge_splits(lists, rank - 1, before)
    cuts = merged_cuts(lists, rank - 1, before)
    if next_list(lists, cuts, lists.size, before) is some(list) {
      next_item_keeps_split(lists, cuts, list, before)
    }
  }
}

proof fn next_item_keeps_split<T>(lists: [[T]], cuts: [Int], list: Int, before: fn(T, T) -> Bool) {
  require are_sorted(lists, before), is_split(lists, cuts, before)
  require next_list(lists, cuts, lists.size, before) == list
  claim is_split(lists, cuts.with_item_at(list, cuts[list] + 1), before)

  prove every j in 0..lists.size {
    j == list or cuts[j] == lists[j].size or precedes(lists, list, cuts[list], j, cuts[j], before)
  } by {
    next_list_is_least(lists, cuts, lists.size, j, before)
  }

  prove every i in 0..lists.size {
    if cuts[i] > 0 and cuts[list] + 1 < lists[list].size {
      precedes(lists, i, cuts[i] - 1, list, cuts[list] + 1, before)
    }
  } by {
    split_orders_all(lists, cuts, i, cuts[i] - 1, list, cuts[list] + 1, before)
  }
}

pub proof fn merge_moves_forward<T>(
  lists: [[T]],
  earlier: Int,
  later: Int,
  before: fn(T, T) -> Bool,
) {
  require earlier <= later
  decreases later - earlier
  claim is_no_further(merged_cuts(lists, earlier, before), merged_cuts(lists, later, before))

  if earlier < later { merge_moves_forward(lists, earlier, later - 1, before) }
}

// A list whose next item precedes every other list's is the one that the merge takes from.
pub proof fn least_is_next<T>(lists: [[T]], cuts: [Int], list: Int, before: fn(T, T) -> Bool) {
  require are_sorted(lists, before),
    fits(lists, cuts),
    0 <= list < lists.size,
    cuts[list] < lists[list].size
  require every j in 0..lists.size {
    j == list or cuts[j] == lists[j].size or precedes(lists, list, cuts[list], j, cuts[j], before)
  }

  claim next_list(lists, cuts, lists.size, before) == list

  next_list_is_least(lists, cuts, lists.size, list, before)
}

// There's only one split for each rank. Two different ones would each be ahead of the other in some
// list, and then two items would each precede the other.
pub proof fn split_is_merged<T>(lists: [[T]], cuts: [Int], before: fn(T, T) -> Bool) {
  require are_sorted(lists, before), is_split(lists, cuts, before)
  claim cuts.sum() >= 0 and cuts == merged_cuts(lists, cuts.sum(), before)

  merge_counts(lists, cuts.sum(), before)
  merge_splits(lists, cuts.sum(), before)
  goal = merged_cuts(lists, cuts.sum(), before)
  prove every i in 0..lists.size {
    every j in 0..lists.size { cuts[i] <= goal[i] or goal[j] <= cuts[j] }
  } by {
    split_orders_all(lists, cuts, i, goal[i], j, cuts[j], before)
    split_orders_all(lists, goal, j, cuts[j], i, goal[i], before)
  }

  // So one is nowhere ahead of the other, and they add up to the same.
  if is_no_further(cuts, goal) {
    same_sum_same_cuts(cuts, goal)
  } else {
    same_sum_same_cuts(goal, cuts)
  }
}

// Slices of sorted lists are sorted too.
pub proof fn parts_are_sorted<T>(
  parts: [[T]],
  lists: [[T]],
  starts: [Int],
  before: fn(T, T) -> Bool,
) {
  require are_sorted(lists, before), parts.size == lists.size, fits(lists, starts)
  require every i, part in parts {
    starts[i] + part.size <= lists[i].size
      and identical(part, lists[i][starts[i]..starts[i] + part.size])
  }

  claim are_sorted(parts, before)
}

// Once the merge is taking from a list, it goes on for as long as that list's items tie.
pub proof fn tie_is_next<T>(
  lists: [[T]],
  list: Int,
  first: Int,
  index: Int,
  rank: Int,
  before: fn(T, T) -> Bool,
) {
  require are_sorted(lists, before), has_rank(lists, list, index - 1, rank - 1, before)
  require has_item(lists, list, index),
    0 <= first < index,
    not is_before(lists[list][first], lists[list][index], before)
  claim has_rank(lists, list, index, rank, before)

  earlier = merged_cuts(lists, rank - 1, before)
  cuts = merged_cuts(lists, rank, before)

  // The merge's last step only moved this list's cut.
  prove cuts == earlier.with_item_at(list, index)

  // The item before this one lies between two that tie, so it ties too.
  prove not is_before(lists[list][index - 1], lists[list][index], before) by {
    list_is_sorted(lists, list, first, index - 1, before)  // It isn't before the first of them.

    // So if it came before this one, the first would too.
    order_is_valid(lists, list, index - 1, list, first, list, index, before)
  }

  prove every j in 0..lists.size {
    j == list or cuts[j] == lists[j].size or precedes(lists, list, index, j, cuts[j], before)
  } by {
    next_list_is_least(lists, earlier, lists.size, j, before)

    // Two items that tie compare alike with list j's next item.
    if cuts[j] < lists[j].size {
      order_is_valid(lists, list, index - 1, list, index, j, cuts[j], before)
      order_is_valid(lists, j, cuts[j], list, index - 1, list, index, before)
    }
  }

  least_is_next(lists, cuts, list, before)
}
