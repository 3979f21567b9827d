// The plain stable merge that the claims compare the package with. It takes one item at a time, and
// shares no code with the calls that it checks: it even asks the caller's comparison by a route of
// its own, `is_before`. Nothing here is compiled.

part proofs/model

import ./cuts { fits, has_item, is_no_further, item_count, same_sum_same_cuts }
import ./order { is_before }

// `before` is a valid order on the lists' items, and each list is sorted by it.
pub spec fn are_sorted<T>(lists: [[T]], before: fn(T, T) -> Bool) -> Bool {
  opaque

  (every list in lists { list.sorted((a, b) => is_before(a, b, before)) }) and every xs in lists {
    every ys in lists {
      every zs in lists { is_order_among(xs, ys, zs, before) }
    }
  }
}

// The rules of a strict weak order, which are also what `sort_with` needs.
spec fn is_order_among<T>(xs: [T], ys: [T], zs: [T], before: fn(T, T) -> Bool) -> Bool {
  every x in xs {
    every y in ys {
      not (is_before(x, y, before) and is_before(y, x, before)) and every z in zs {
        not is_before(x, z, before) or is_before(x, y, before) or is_before(y, z, before)
      }
    }
  }
}

// Which of the first `count` lists has the least item after its cut. A later list is only chosen if
// its item comes strictly before, so ties go to the earlier list.
pub spec fn next_list<T>(lists: [[T]], cuts: [Int], count: Int, before: fn(T, T) -> Bool) -> Int? {
  require cuts.size == lists.size, 0 <= count <= lists.size
  claim if result is some(list) { list < count and has_item(lists, list, cuts[list]) }
  claim if result is none {
    every i in 0..count { not has_item(lists, i, cuts[i]) }
  }

  if count == 0 { return none }
  last = count - 1
  earlier = next_list(lists, cuts, last, before)
  if not has_item(lists, last, cuts[last]) { return earlier }
  best = earlier else return last
  if is_before(lists[last][cuts[last]], lists[best][cuts[best]], before) { last } else { best }
}

// How many items the merge has taken from each list, once it has taken `rank` in all.
pub spec fn merged_cuts<T>(lists: [[T]], rank: Int, before: fn(T, T) -> Bool) -> [Int] {
  claim fits(lists, result)

  if rank <= 0 { return lists.map(_ => 0) }
  cuts = merged_cuts(lists, rank - 1, before)
  list = next_list(lists, cuts, lists.size, before) else return cuts
  cuts.with_item_at(list, cuts[list] + 1)
}

// The item that the merge takes after `rank` others is `lists[list][index]`.
pub spec fn has_rank<T>(
  lists: [[T]],
  list: Int,
  index: Int,
  rank: Int,
  before: fn(T, T) -> Bool,
) -> Bool {
  cuts = merged_cuts(lists, rank, before)
  rank >= 0 and next_list(lists, cuts, lists.size, before) == list and cuts[list] == index
}

// The item that the merge takes after `rank` others, or none if it has run out.
pub spec fn merged_item<T>(lists: [[T]], rank: Int, before: fn(T, T) -> Bool) -> T? {
  cuts = merged_cuts(lists, rank, before)
  list = try next_list(lists, cuts, lists.size, before)
  lists[list][cuts[list]]
}

// These are the items that the merge takes, in order, once it has taken `start` others.
pub spec fn are_merged_from<T>(
  lists: [[T]],
  start: Int,
  items: [T],
  before: fn(T, T) -> Bool,
) -> Bool {
  every i in 0..items.size {
    identical(some(items[i]), merged_item(lists, start + i, before))
  }
}
