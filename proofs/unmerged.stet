// Why counting the items that are ahead of one gives its rank.

part of unmerged

// How many items of list j precede the item at `at`.
spec fn preceding_count<T>(lists: [[T]], j: Int, at: Position, before: fn(T, T) -> Bool) -> Int {
  if not has_item(lists, at.list, at.index) or j < 0 or j >= lists.size { return 0 }
  value = lists[at.list][at.index]
  if j < at.list {
    lists[j].count(item => not is_before(value, item, before))
  } else if j > at.list {
    lists[j].count(item => is_before(item, value, before))
  } else {
    at.index
  }
}

// The same for each of the first `count` lists. These are the cuts at that item's rank.
spec fn preceding_counts<T>(
  lists: [[T]],
  count: Int,
  at: Position,
  before: fn(T, T) -> Bool,
) -> [Int] {
  require count >= 0
  claim result.size == count
  claim every j in 0..count { result[j] == preceding_count(lists, j, at, before) }

  if count == 0 { return [] }
  preceding_counts(lists, count - 1, at, before) + [preceding_count(lists, count - 1, at, before)]
}

proof fn preceding_counts_add_up<T>(
  lists: [[T]],
  count: Int,
  at: Position,
  before: fn(T, T) -> Bool,
) {
  require has_item(lists, at.list, at.index), 0 <= count <= lists.size

  value = lists[at.list][at.index]
  claim preceding_counts(lists, count, at, before).sum()
    == if count <= at.list {
      count_up_to(lists[..count], value, before)
    } else {
      count_up_to(lists[..at.list], value, before)
        + at.index
        + count_before(lists[at.list + 1..count], value, before)
    }

  if count > 0 { preceding_counts_add_up(lists, count - 1, at, before) }
}

proof fn item_is_at_cut<T>(lists: [[T]], j: Int, at: Position, before: fn(T, T) -> Bool) {
  require are_sorted(lists, before), has_item(lists, at.list, at.index), 0 <= j < lists.size

  cut = preceding_count(lists, j, at, before)
  claim cut == 0 or precedes(lists, j, cut - 1, at.list, at.index, before)
  claim j == at.list or cut == lists[j].size or precedes(lists, at.list, at.index, j, cut, before)

  value = lists[at.list][at.index]
  item_divides_list(lists, at, j, before)
  count_divides(lists[j], item => not is_before(value, item, before))
  count_divides(lists[j], item => is_before(item, value, before))
}

proof fn counts_give_rank<T>(lists: [[T]], at: Position, before: fn(T, T) -> Bool) {
  require are_sorted(lists, before), has_item(lists, at.list, at.index)

  value = lists[at.list][at.index]
  earlier = lists[..at.list]
  later = lists[at.list + 1..]
  rank = count_up_to(earlier, value, before) + at.index + count_before(later, value, before)
  claim are_divided(earlier, later, value, before)
  claim has_rank(lists, at.list, at.index, rank, before)

  prove every j in 0..lists.size {
    lists[j].is_partitioned(item => not is_before(value, item, before))
      and lists[j].is_partitioned(item => is_before(item, value, before))
  }

  cuts = preceding_counts(lists, lists.size, at, before)
  prove every j in 0..lists.size {
    j == at.list
      or cuts[j] == lists[j].size
      or precedes(lists, at.list, at.index, j, cuts[j], before)
  } by {
    item_is_at_cut(lists, j, at, before)
  }

  prove every i in 0..lists.size {
    every j in 0..lists.size {
      cuts[i] == 0
        or cuts[j] == lists[j].size
        or precedes(lists, i, cuts[i] - 1, j, cuts[j], before)
    }
  } by {
    item_is_at_cut(lists, i, at, before)
    precedes_chains(lists, i, cuts[i] - 1, at.list, at.index, j, cuts[j], before)
  }

  split_is_merged(lists, cuts, before)
  least_is_next(lists, cuts, at.list, before)
  preceding_counts_add_up(lists, lists.size, at, before)
}
