// Checks that the words which every claim about order uses mean what they should.

part of proved

// The claims say `is_before` for the comparison's own answer.
pub proof fn is_before_is_the_comparison(a: Int, b: Int, pairs: Pairs) {
  claim is_before(a, b, (x, y) => pairs.has((x, y))) == pairs.has((a, b))
}

// Every claim about order only applies if `are_sorted` is true, so a slip that made it too strict
// would leave them all proved. Here 10 and 11 are different items that tie, and a list may be
// empty.
pub proof fn lists_with_ties_are_sorted(lists: [[Int]]) {
  require every list in lists {
    every later in 0..list.size {
      every earlier in 0..later { list[earlier] / 10 <= list[later] / 10 }
    }
  }

  claim are_sorted(lists, (x, y) => x / 10 < y / 10)
  claim every bookmark: Bookmark<Int> { bookmark.is_ordered_with(lists, (x, y) => x / 10 < y / 10) }
}
