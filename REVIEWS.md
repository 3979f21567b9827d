# Reviews

## 2027-01-08, at be297c3 (after grouped pages)
**No bug found.**

Tried from a separate program that imports the package, in optimized builds:
- Every call against a plain sort, on 110,000 generated sets of up to 512 lists: empty, uneven,
  overlapping and full of ties. That made 2.6 million ordinary and grouped pages, in both directions
  from all five kinds of bookmark.
- 19 kinds of item in those runs, including text, borrowed text, floats with -0 and -infinity,
  optionals, variants, empty records and records of 1 KB.
- The least and greatest Int as a rank, a limit, a bookmark's count and its list.
- Comparisons that answer at random, on 30,000 sets. Nothing crashed, cuts added up, pages kept to
  their limits, and no search went over the tested limit on comparisons.
- Forty lists of a million in four shapes, where a page of 100 took at most 0.2 ms, and one of five
  million 0.3 s. In a million lists with 2 × 10^13 items, a page took at most 3 s.

The README's two programs and its grouped pages give what it says.

### For the owner to decide
Each of these follows from a ticket or a documented limit, so none counts as a bug. But each was
seen, gives no warning, and could hurt a user. The worst is first. L is [1, 4, 4], [2, 4, 9], [3].

1. **Deleting the items that you've handled skips their ties.** Compare by tens, and page through
   [40, 41, 42, 43, 44, 50] two at a time, deleting each page's items. You get 40, 41, then 44, 50,
   then an empty page, and never 42 or 43. Grouped pages do the same. This is the limit on counted
   ties. The README's remedy is to break ties by an id, but then nothing ties, so it can't be used
   together with grouping. Do you need both at once?
2. **One item out of order can make a paging loop run forever.** In [1, 2, 4, 5, 3], the next pages
   of 3 are 1, 2, 4, then 5, 3, then 4, 5, 3 again and again. So can `<=` in place of `<`: in L, every
   previous page of 1 from the end is 9. Each call ends, but no page is ever empty. Is a warning in
   the README enough?
3. **Polling from an empty latest page never finds anything.** With one empty list, the previous
   page from `:end` has `:end` as its `after_last`. Add 1 to the list, and the next page from that
   bookmark is empty, as it always will be. Had the first page held an item, polling would find what's
   added after it. Should an empty page keep `:end`?
4. **Nothing notices a bookmark or a share that's used with the wrong lists, if it's still in range.**
   By tens, read two items of [40], [41], [42], [50], and drop the first list. The next page is 50,
   without 42. Divide [1, 2, 3, 4] into two shares, and then put 0 at the front. Their `parts` are
   0, 1 and 2, 3, so no worker gets 4. (If the list has become too short, `parts` panics.)
5. **A grouped page that splits ties doesn't say so.** In L, grouped pages of 2 are 1, 2, then 3,
   then 4, 4, then 4, 9, so the heading for 4 comes twice. This departs from the ticket, whose rule
   would stop paging at the 4s, and is the open question in NOTES.md.
