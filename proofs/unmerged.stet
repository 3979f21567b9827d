// Why counting the items ahead of one gives its rank.

part of unmerged

// In list j, exactly the items before `cut` precede the item at `at`.
spec fn is_cut_at<T>(
  lists: [[T]],
  j: Int,
  cut: Int,
  at: Position,
  before: fn(T, T) -> Bool,
) -> Bool {
  0 <= j < lists.size
    and 0 <= cut <= lists[j].size
    and (cut == 0 or precedes(lists, j, cut - 1, at.list, at.index, before))
    and if j == at.list {
      cut == at.index
    } else {
      cut == lists[j].size or precedes(lists, at.list, at.index, j, cut, before)
    }
}

proof fn cuts_give_rank<T>(lists: [[T]], cuts: [Int], at: Position, before: fn(T, T) -> Bool) {
  require are_sorted(lists, before), has_item(lists, at.list, at.index), cuts.size == lists.size
  require every j in 0..lists.size { is_cut_at(lists, j, cuts[j], at, before) }
  claim has_rank(lists, at.list, at.index, cuts.sum(), before)

  prove every i in 0..lists.size {
    every j in 0..lists.size {
      cuts[i] == 0
        or cuts[j] == lists[j].size
        or precedes(lists, i, cuts[i] - 1, j, cuts[j], before)
    }
  } by {
    prove is_cut_at(lists, i, cuts[i], at, before) and is_cut_at(lists, j, cuts[j], at, before)
  }

  split_is_merged(lists, cuts, before)
  least_is_next(lists, cuts, at.list, before)
}

// The items that come before a value are at the front of each list.
proof fn value_partitions<T>(lists: [[T]], value: T, before: fn(T, T) -> Bool) {
  require are_sorted(lists + [[value]], before)
  claim every items in lists { items.is_partitioned(item => before(item, value)) }
}

proof fn count_of_front<T>(items: [T], end: Int, passes: fn(T) -> Bool) {
  require 0 <= end <= items.size, items[..end].all(passes), not items[end..].any(passes)
  claim items.count(passes) == end
}
