#!/bin/sh
# Programs with a claim can be released, though each has to prove the package's claims again for its
# own items and comparison. That takes a minute or two a program. Run this from the project's folder.
set -eu
. test/support/importer.sh

# first_ten ITEM LISTS COMPARISON [IMPORT]: prints a program that makes a claim about one page.
first_ten() {
  cat <<END
import my/unmerged
${4-}

fn ascending(a: $1, b: $1) -> Bool { $3 }

fn first_ten(lists: [[$1]]) -> List<$1>? {
  claim if result is some(items) { items.size <= 10 }

  unmerged.page(lists, 0, 10, ascending)
}

fn main() {
  results: List<List<$1>> = $2
  if first_ten(unmerged.borrow_all(results)) is some(items) { Console.print("{items}") }
}
END
}

# The body of a function that has a claim, and makes each of the calls on `results` by `ascending`.
body_with_every_call='{
  claim if result is some(items) { items.size <= 10 }

  lists = unmerged.borrow_all(results)
  _ = unmerged.total_size(lists)
  _ = unmerged.cuts_at(lists, n, ascending)
  _ = unmerged.rank_of(lists, try unmerged.position_at(lists, n, ascending), ascending)
  _ = unmerged.rank_of_value(lists, try unmerged.item_at(lists, n, ascending), ascending)
  _ = unmerged.slice(lists, 0, n, ascending)
  for share in try unmerged.shares(lists, n, ascending) { _ = share.parts(lists) }
  bookmark = try unmerged.bookmark_at(lists, n, ascending)
  _ = unmerged.locate(lists, bookmark, ascending)
  _ = unmerged.next_page(lists, bookmark, n, ascending)
  _ = unmerged.previous_page(lists, bookmark, n, ascending)
  _ = unmerged.next_grouped_page(lists, bookmark, n, ascending)
  _ = unmerged.previous_grouped_page(lists, bookmark, n, ascending)
  unmerged.page(lists, 0, 10, ascending)
}'

# Like first_ten, but the program makes every call.
every_call() {
  cat <<END
import my/unmerged
${4-}

fn ascending(a: $1, b: $1) -> Bool { $3 }

fn first_ten(results: [List<$1>], n: Int) -> List<$1>? $body_with_every_call

fn main() {
  results: List<List<$1>> = $2
  if first_ten(results, 2) is some(items) { Console.print("{items}") }
}
END
}

# The same, but main passes the comparison in as a closure, which the prover treats differently.
every_call_by_closure() {
  cat <<END
import my/unmerged
${4-}

fn first_ten(
  results: [List<$1>],
  n: Int,
  ascending: fn($1, $1) -> Bool,
) -> List<$1>? $body_with_every_call

fn main() {
  results: List<List<$1>> = $2
  if first_ten(results, 2, (a, b) => $3) is some(items) { Console.print("{items}") }
}
END
}

floats='[[1.0, 4.0], [2.0]]'
first_ten F64 "$floats" 'a < b' | expect_release page_of_f64 '[1, 2, 4]'
first_ten F32 "$floats" 'a < b' | expect_release page_of_f32 '[1, 2, 4]'
every_call F64 "$floats" 'a < b' | expect_release calls_on_f64 '[1, 2, 4]'
every_call F32 "$floats" 'a < b' | expect_release calls_on_f32 '[1, 2, 4]'

nan_last='a < b or (b.is_nan() and not a.is_nan())'
first_ten F64 "$floats" "$nan_last" | expect_release page_with_nan_last '[1, 2, 4]'
every_call F32 "$floats" "$nan_last" | expect_release calls_with_nan_last '[1, 2, 4]'

texts='[["a", "C"], ["B"]]'
lower_case='unicode.lower(a) < unicode.lower(b)'
first_ten Text "$texts" "$lower_case" 'import unicode' |
  expect_release page_of_text '["a", "B", "C"]'
every_call_by_closure Str "$texts" "$lower_case" 'import unicode' |
  expect_release calls_by_a_closure '["a", "B", "C"]'

name_key='unicode.name_key(a) < unicode.name_key(b)'
first_ten Text "$texts" "$name_key" 'import unicode' |
  expect_release page_by_name_key '["a", "B", "C"]'

# An importer's claims can name the package's definitions, so those are part of its interface.
expect_release claims_by_definitions '[2, 4]
[1, 2]' <<'END'
import my/unmerged { Bookmark, Page }

fn ascending(a: Int, b: Int) -> Bool { a < b }

fn latest(lists: [[Int]], before: fn(Int, Int) -> Bool) -> Page<Int>? {
  claim result is some(page) and page.is_part_of(lists) and page.items.size <= 2
  claim if result is some(page) and page.items.is_empty() {
    page.has_empty_previous_bookmarks(lists, :end)
  }

  unmerged.previous_grouped_page(lists, :end, 2, before)
}

fn next_two(lists: [[Int]], bookmark: Bookmark<Int>, before: fn(Int, Int) -> Bool) -> Page<Int>? {
  claim (result is not none) == bookmark.is_valid_for(lists)
  claim if result is some(page) and page.items.is_empty() { identical(page.after_last, bookmark) }
  claim if result is some(page) and bookmark.is_ordered_with(lists, before) {
    page.is_as_merged(lists, before)
      and bookmark.is_at_rank(lists, page.start, before)
      and if page.positions.first() is some(at) {
        page.before_first.is_beside(lists, at, 0, before)
      }
  }

  unmerged.next_page(lists, bookmark, 2, before)
}

fn main() {
  results: List<List<Int>> = [[1, 4], [2]]
  lists = unmerged.borrow_all(results)
  for found in [latest(lists, ascending), next_two(lists, :start, ascending)] {
    if found is some(page) { Console.print("{page.items}") }
  }
}
END
