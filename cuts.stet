// What the claims say about cuts, in terms that don't depend on the items' order. Nothing here is
// compiled.

// There's one cut for each list, and it lies inside that list.
pub spec fn fits<T: Exact>(lists: [[T]], cuts: [Int]) -> Bool {
  cuts.size == lists.size and every i in 0..lists.size { 0 <= cuts[i] <= lists[i].size }
}

pub spec fn item_count<T: Exact>(lists: [[T]]) -> Int { lists.sum(list => list.size) }

// The number of items fits in an Int, as it does if `total_size` has returned.
pub spec fn are_countable<T: Exact>(lists: [[T]]) -> Bool { item_count(lists) <= Int.max_value() }

pub spec fn has_item<T: Exact>(lists: [[T]], list: Int, index: Int) -> Bool {
  0 <= list < lists.size and 0 <= index < lists[list].size
}

pub spec fn item_of<T: Exact>(lists: [[T]], list: Int, index: Int) -> T? {
  if has_item(lists, list, index) { lists[list][index] } else { none }
}

// No cut of `later` lies behind the same cut of `earlier`.
pub spec fn is_no_further(earlier: [Int], later: [Int]) -> Bool {
  earlier.size == later.size and every i in 0..earlier.size { earlier[i] <= later[i] }
}

// The cuts at the end of every list.
pub spec fn ends<T: Exact>(lists: [[T]]) -> [Int] {
  claim fits(lists, result) and result.sum() == item_count(lists)
  claim every i in 0..lists.size { result[i] == lists[i].size }

  lists.map(list => list.size)
}

// Cuts that have passed as many items as the goal, without passing it in any list, are at the goal.
pub proof fn same_sum_same_cuts(cuts: [Int], goal: [Int]) {
  require is_no_further(cuts, goal)
  claim cuts.sum() <= goal.sum()
  claim if cuts.sum() == goal.sum() { cuts == goal }

  if cuts.size > 0 {
    same_sum_same_cuts(cuts[..cuts.size - 1], goal[..cuts.size - 1])
  }
}

pub proof fn some_item_is_left<T: Exact>(lists: [[T]], cuts: [Int]) {
  require fits(lists, cuts), cuts.sum() < item_count(lists)
  claim any i in 0..lists.size { cuts[i] < lists[i].size }
}

pub proof fn list_is_within_count<T: Exact>(lists: [[T]], list: Int) {
  require 0 <= list < lists.size
  claim lists[list].size <= item_count(lists)
}

pub proof fn two_cuts_are_within_sum(cuts: [Int], i: Int, j: Int) {
  require 0 <= i < cuts.size, 0 <= j < cuts.size, i != j, every cut in cuts { cut >= 0 }
  claim cuts[i] + cuts[j] <= cuts.sum()
}
