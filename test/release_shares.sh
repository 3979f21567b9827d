#!/bin/sh
# Programs that may only panic explicitly can be released, and can read their shares.
set -eu
. test/support/importer.sh

expect_release two_shares '[[1, 4], [2], [3]]
[[4], [4, 9], []]' <<'END'
must only panic explicitly

import my/unmerged

fn ascending(a: Int, b: Int) -> Bool { a < b }

fn show(lists: [[Int]]) {
  shares = unmerged.shares(lists, 2, ascending) else panic("two workers")
  for share in shares { Console.print("{share.parts(lists)}") }
}

fn main() {
  results: List<List<Int>> = [[1, 4, 4], [2, 4, 9], [3]]
  show(unmerged.borrow_all(results))
}
END

# No call leaves its caller anything to prove, even where nothing is known of the arguments.
expect_release every_call '[10, 17]' <<'END'
must only panic explicitly

import my/unmerged { Bookmark, Position, Share }
import parallel

fn ascending(a: Int, b: Int) -> Bool { a < b }

fn make_other_calls(lists: [[Int]], n: Int, at: Position, bookmark: Bookmark<Int>) {
  _ = unmerged.total_size(lists)
  _ = unmerged.cuts_at(lists, n, ascending)
  _ = unmerged.position_at(lists, n, ascending)
  _ = unmerged.item_at(lists, n, ascending)
  _ = unmerged.slice(lists, n, n, ascending)
  _ = unmerged.page(lists, n, n, ascending)
  _ = unmerged.rank_of(lists, at, ascending)
  _ = unmerged.rank_of_value(lists, n, ascending)
  _ = unmerged.locate(lists, bookmark, ascending)
  _ = unmerged.bookmark_at(lists, n, ascending)
  _ = unmerged.next_page(lists, bookmark, n, ascending)
  _ = unmerged.previous_page(lists, bookmark, n, ascending)
  _ = unmerged.next_grouped_page(lists, bookmark, n, ascending)
  _ = unmerged.previous_grouped_page(lists, bookmark, n, ascending)
}

fn checksum(share: Share, lists: [[Int]]) -> Int {
  var sum = 0
  for part in share.parts(lists) {
    for item in part { sum +%= item }
  }

  sum
}

fn main() {
  results: List<List<Int>> = [[1, 4, 4], [2, 4, 9], [3]]
  lists = unmerged.borrow_all(results)
  make_other_calls(lists, 2, Position { list: 0, index: 1 }, :end)
  shares = unmerged.shares(lists, 2, ascending) else panic("two workers")
  Console.print("{parallel.map(shares, share => checksum(share, lists))}")
}
END
