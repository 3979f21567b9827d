#!/bin/sh
# Programs that may only panic explicitly can be released, and can read their shares.
set -eu
. test/support/importer.sh

expect_release two_shares '[[1, 4], [2], [3]]
[[4], [4, 9], []]' <<'END'
must only panic explicitly

import my/unmerged

fn ascending(a: Int, b: Int) -> Bool { a < b }

fn show(lists: [[Int]]) {
  shares = unmerged.shares(lists, 2, ascending) else panic("two workers")
  for share in shares { Console.print("{share.parts(lists)}") }
}

fn main() {
  results: List<List<Int>> = [[1, 4, 4], [2, 4, 9], [3]]
  show(unmerged.borrow_all(results))
}
END
