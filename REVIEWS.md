# Reviews

## 2027-01-08, at be297c3 (after grouped pages)
**No bug found.**

Tried from a separate program that imports the package, in optimized builds:
- Every call against a plain sort, on 110,000 generated sets of up to 512 lists: empty, uneven,
  overlapping and full of ties. That made 2.6 million ordinary and grouped pages, in both directions
  from all five kinds of bookmark.
- 19 kinds of item in those runs, including text, borrowed text, floats with -0 and -infinity,
  optionals, variants, empty records and records of 1 KB.
- The least and greatest Int as a rank, a limit, a bookmark's count and its list.
- Comparisons that answer at random, on 30,000 sets. Nothing crashed, cuts added up, pages kept to
  their limits, and no search went over the tested limit on comparisons.
- Forty lists of a million in four shapes, where a page of 100 took at most 0.2 ms, and one of five
  million 0.3 s. In a million lists with 2 × 10^13 items, a page took at most 3 s.

The README's two programs and its grouped pages give what it says.

### For the owner to decide
Each of these follows from a ticket or a documented limit, so none counts as a bug. But each was
seen, gives no warning, and could hurt a user. The worst is first. L is [1, 4, 4], [2, 4, 9], [3].

1. **Deleting the items that you've handled skips their ties.** Compare by tens, and page through
   [40, 41, 42, 43, 44, 50] two at a time, deleting each page's items. You get 40, 41, then 44, 50,
   then an empty page, and never 42 or 43. Grouped pages do the same. This is the limit on counted
   ties. The README's remedy is to break ties by an id, but then nothing ties, so it can't be used
   together with grouping. Do you need both at once?
2. **One item out of order can make a paging loop run forever.** In [1, 2, 4, 5, 3], the next pages
   of 3 are 1, 2, 4, then 5, 3, then 4, 5, 3 again and again. So can `<=` in place of `<`: in L, every
   previous page of 1 from the end is 9. Each call ends, but no page is ever empty. Is a warning in
   the README enough?
3. **Polling from an empty latest page never finds anything.** With one empty list, the previous
   page from `:end` has `:end` as its `after_last`. Add 1 to the list, and the next page from that
   bookmark is empty, as it always will be. Had the first page held an item, polling would find what's
   added after it. Should an empty page keep `:end`?
4. **Nothing notices a bookmark or a share that's used with the wrong lists, if it's still in range.**
   By tens, read two items of [40], [41], [42], [50], and drop the first list. The next page is 50,
   without 42. Divide [1, 2, 3, 4] into two shares, and then put 0 at the front. Their `parts` are
   0, 1 and 2, 3, so no worker gets 4. (If the list has become too short, `parts` panics.)
5. **A grouped page that splits ties doesn't say so.** In L, grouped pages of 2 are 1, 2, then 3,
   then 4, 4, then 4, 9, so the heading for 4 comes twice. This departs from the ticket, whose rule
   would stop paging at the 4s, and is the open question in NOTES.md.

## 2027-01-08, at c731bb3 (what the last review left out)
**Three bugs, each of which stops a program that imports the package from being released.** No call
gave a wrong answer for sorted lists and a valid order.

Tried from new programs, each made by `stet new DIR tool empty` and `stet add PATH my/unmerged`:
- Releasing about 40 of them, most with a claim of their own or `must only panic explicitly`. With a
  claim, those that order Ints, bytes, text, tuples or records by `<` or `>` took about a minute at
  most, and passed.
- The calls against a plain sort in development, optimized, release, JavaScript and Wasm builds, with
  seven types of item and at least 140 sets of lists in each build. That included slices at a batch's
  borders, 247 to 249 and 2,048 or 2,049 lists, lists that halve in length, and shares of a share.
- Workers that slice their shares at once, a slice computed at build time, the same list passed
  twice, and a slice stored back in one of its lists.
- Comparisons that sleep, are stored, or call the package; items that can't be copied; records of
  512 KB; and a bookmark written as JSON.

### Bugs
The README's "In your own proofs" puts two limits on importers: the comparison mustn't be able to
panic, and `must not panic` and `claim never panics` are refused. These programs keep to both, so
`stet release` should pass. Each prints the right answer under `stet run`.

1. **A program that says `must only panic explicitly` is refused if it reads its shares.** The README
   says that this line works, and that shares are proved to cover each list.

   ```stet
   must only panic explicitly

   import my/unmerged

   fn ascending(a: Int, b: Int) -> Bool { a < b }

   fn show(lists: [[Int]]) {
     shares = unmerged.shares(lists, 2, ascending) else panic("two workers")
     for share in shares { Console.print("{share.parts(lists)}") }
   }

   fn main() {
     results: List<List<Int>> = [[1, 4, 4], [2, 4, 9], [3]]
     show(unmerged.borrow_all(results))
   }
   ```

   The release fails, with `--fresh` too, since it can't prove either `require` of `share.parts`,
   although these are the lists that were just divided. demo/main.stet gets the same two errors if
   it's given that line. The program above is released without its first line, or if it tests every
   cut by hand, in a loop with an invariant.

2. **A program with a claim can't be released if it pages floats by a named comparison.**

   ```stet
   import my/unmerged

   fn ascending(a: F64, b: F64) -> Bool { a < b }

   fn first_ten(lists: [[F64]]) -> List<F64>? {
     claim if result is some(items) { items.size <= 10 }

     unmerged.page(lists, 0, 10, ascending)
   }

   fn main() {
     results: List<List<F64>> = [[1.0, 4.0], [2.0]]
     if first_ten(unmerged.borrow_all(results)) is some(items) { Console.print("{items}") }
   }
   ```

   After a minute, the release fails on one of the package's own claims: "the claim at
   deps/my.unmerged/unmerged.stet:58 isn't proved". So it does with `--fresh`, and with F32. A
   function that makes ten different calls on F64s fails at search.stet:180 instead. The program above
   is released with Int, without its claim, or with `(a, b) => a < b` in place of `ascending`.

3. **Nor can one that compares text by `unicode.lower`.** In the second program, write Text for F64,
   compare by `unicode.lower(a) < unicode.lower(b)`, with `import unicode`, and use the lists
   ["a", "C"], ["B"]. After nearly five minutes, the release fails on four of the package's claims,
   such as cascade.stet:44. With a closure, it fails on three. Stet says that the comparison's text
   might grow past 2^48 bytes, but it proves `claim never panics` and `claim terminates` of that same
   comparison, so a user would take it to meet the README's limit. The program is released without
   its claim, and one with a claim that compares records by `title.lower_ascii()` is released too.

### For the owner to decide
The README says that `<` isn't a valid order if a float may be NaN, so this isn't a bug.

- **One NaN can make a paging loop run forever, even in lists that `sort_by` has sorted.** In [1, 5],
  [2, NaN], [3, 4], the next pages of 2 by `<` are 1, 2, then 3, 4, then 5, then NaN, and then 3, 4
  again. Should the README show a comparison that's safe for NaN?
