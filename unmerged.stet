// Finds any position, slice or equal division of several sorted lists' combined order, without
// building the merged list.
//
// The combined order is that of a stable merge: ties go to the earlier list, and each list keeps
// its own order. An item's *rank* is its index in that order, counting from 0.
//
// `before(a, b)` says whether `a` comes strictly before `b`, as it does for `sort_with`, so compare
// with `<` or `>` and never with `<=`. Each list has to be sorted by it. That isn't checked, since
// it would take a scan.

pub module

import ./search { advance }

// Borrows each list as a slice, which is how the other functions take them. No item is copied.
pub fn borrow_all<T>(lists: [List<T>]) -> List<[T]> { lists.map(list => list[..]) }

// The number of items in all the lists together.
pub fn total_size<T>(lists: [[T]]) -> Int { lists.sum(list => list.size) }

// Returns a cut for each list, such that the first `rank` items of the combined order are those in
// `lists[i][..cuts[i]]`. Returns none unless `0 <= rank <= total_size(lists)`.
pub fn cuts_at<T>(lists: [[T]], rank: Int, before: fn(T, T) -> Bool) -> List<Size>? {
  if rank < 0 or rank > total_size(lists) { return none }
  advance(lists, List.filled(lists.size, 0), rank, before)
}
