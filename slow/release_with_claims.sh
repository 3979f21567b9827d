#!/bin/sh
# Programs with a claim can be released, though each has to prove the package's claims again for its
# own items and comparison. That takes a minute or two a program. Run this from the project's folder.
set -eu
. test/support/importer.sh

# first_ten ITEM LISTS COMPARISON [IMPORT]: prints a program that makes a claim about one page.
first_ten() {
  cat <<END
import my/unmerged
${4-}

fn ascending(a: $1, b: $1) -> Bool { $3 }

fn first_ten(lists: [[$1]]) -> List<$1>? {
  claim if result is some(items) { items.size <= 10 }

  unmerged.page(lists, 0, 10, ascending)
}

fn main() {
  results: List<List<$1>> = $2
  if first_ten(unmerged.borrow_all(results)) is some(items) { Console.print("{items}") }
}
END
}

floats='[[1.0, 4.0], [2.0]]'
first_ten F64 "$floats" 'a < b' | expect_release page_of_f64 '[1, 2, 4]'
first_ten F32 "$floats" 'a < b' | expect_release page_of_f32 '[1, 2, 4]'

texts='[["a", "C"], ["B"]]'
lower_case='unicode.lower(a) < unicode.lower(b)'
first_ten Text "$texts" "$lower_case" 'import unicode' |
  expect_release page_of_text '["a", "B", "C"]'
