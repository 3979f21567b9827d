# unmerged
This Stet package lets you read several sorted lists as if they were one, without merging them. A
service that keeps its results in forty lists can fetch the page that starts at item nine million,
look up an item's rank, or divide the items equally among workers. It works by binary search. In
forty lists of a million numbers, any page takes about 10 µs to find, where merging up to item nine
million takes over 100 ms.

## A first program
Make a program, and add the package to it:

```sh
stet new pager tool empty
cd pager
stet add PATH/TO/THIS/FOLDER my/unmerged
```

Put this in src/main.stet. It asks for three items, after skipping the first two.

```stet
import my/unmerged

fn ascending(a: Int, b: Int) -> Bool { a < b }

fn main() {
  results: List<List<Int>> = [[1, 4, 4], [2, 4, 9], [3]]
  lists = unmerged.borrow_all(results)  // The combined order is 1, 2, 3, 4, 4, 4, 9.

  items = unmerged.page(lists, 2, 3, ascending) else panic("the page is in range")
  Console.print("{items}")
}
```

Then `stet run src/main.stet` prints `[3, 4, 4]`. For a longer example, see demo/main.stet, which also
looks up a rank and divides the items among workers.

## What you can rely on
If your lists are sorted, and your comparison is a valid order such as `<`, these are **proved**:
- Every item, page, rank and share is exactly what a full stable merge would give.
- Paging by bookmarks shows each item that stays in its list exactly once, while others come and go.
  The one exception is when the tied items that a bookmark counted change.
- Every item goes to exactly one worker, and no worker gets two items more than another.
- Finding a place in the order takes few comparisons, and doubling the lists adds only a few more.

The proofs are for lists of Int, and those about a single call are repeated for floats and text.

It's **only tested** that the calls work on other types of item, that `slice` and `page` make few
comparisons and fit on the stack, and that no call scans a list without comparing its items. Polling
a feed for new items is proved if the feed began empty, and otherwise only tested. The full lists are
under "What's proved, in detail" and "What's only tested, in detail".

## Calls
The combined order is a stable merge's: ties go to the earlier list, and each list keeps its own
order. An item's *rank* is its index in that order, from 0. The *cuts* at a rank say how many of
each list's items come before it. A call returns none if what you ask for is out of range.

| Call | What it returns |
|-|-|
| `cuts_at(lists, rank, before)` | The cuts at that rank, such as `[3, 1, 1]` for rank 5 of the lists above |
| `item_at(lists, rank, before)` | The item of that rank, borrowed |
| `position_at(lists, rank, before)` | Where that item is, as `Position { list, index }` |
| `slice(lists, start, end, before)` | Copies of the items whose ranks are `start..end`, in order |
| `page(lists, start, limit, before)` | The same for up to `limit` items, so the last page may be short |
| `rank_of(lists, position, before)` | The rank of the item at that position |
| `rank_of_value(lists, value, before)` | How many items come strictly before a value, which needn't be in a list |
| `shares(lists, count, before)` | `count` consecutive shares, each with the ranks and cuts at its two ends |
| `share.parts(lists)` | A share's part of each list, borrowed |
| `total_size(lists)` | The number of items in all |

- **`lists` is a list of slices,** so nothing is copied. `borrow_all` makes one from a list of lists.
  If the lists are fields, write `shards.map(shard => shard.hits[..])`, and don't leave out the `[..]`.
- **`before(a, b)` is true if `a` comes strictly first,** as for `sort_with`. Use `<` or `>`, not `<=`.
  Unlike `sort_with`'s, the comparison can't `fail`.
- **If a float may be NaN, `<` isn't a valid order,** and one NaN can send a paging loop round in a
  circle. Sort and search by this instead, which puts NaN last:

  ```stet
  fn nan_last(a: F64, b: F64) -> Bool { a < b or (b.is_nan() and not a.is_nan()) }
  ```
- **Each list has to be sorted by `before`.** That isn't checked, since it would take a scan. If one
  isn't, the answers are in no useful order, and paging through them may repeat an item, miss
  another, or never reach an empty page.

With k lists, finding cuts takes a few times k × log2(rank) comparisons, which is about 2,000 for
item nine million of forty lists. Each item of a slice adds about log2(k), or as little as one where
a list has long runs of ties. `shares` does one search for each share, and keeps 2k cuts for it, even
if it's empty. Every call runs on one thread.

A call needs a few words of memory for each list, and a long slice also has a buffer, which takes
about 150 KB for numbers or for records that hold text. But Stet borrows a record that only holds
numbers by copying it, so with those a call holds up to four items a list, and the buffer about
18,000. That's 18 MB for records of 1 KB.

## Paging while the lists change
If the lists gain or lose items between requests, paging by rank repeats some and skips others. Page
from a *bookmark* instead. It names a gap in the combined order by a value, and works even if no list
has that value any more.

```stet
import my/unmerged { Bookmark }

fn ascending(a: Int, b: Int) -> Bool { a < b }

fn main() {
  var results: List<List<Int>> = [[1, 4, 4], [2, 4, 9], [3]]
  var bookmark: Bookmark<Int> = :start
  loop {
    lists = unmerged.borrow_all(results)
    page = unmerged.next_page(lists, bookmark, 3, ascending) else panic("its list is still there")
    if page.items.is_empty() { break }
    Console.print("{page.items}")  // [1, 2, 3], then [4, 4, 4], then [9]
    bookmark = page.after_last

    for edit list in results { list.retain(n => n > 3) }  // The first three items expire.
  }
}
```

To page backward, begin at `:end`, and pass each page's `before_first` to `previous_page`.

| Call | What it returns |
|-|-|
| `next_page(lists, bookmark, limit, before)` | Up to `limit` of the first items that aren't behind the bookmark |
| `previous_page(lists, bookmark, limit, before)` | Up to `limit` of the last items behind it |
| `next_grouped_page(lists, bookmark, limit, before)` | The next page, without the items that tie with the one just after it |
| `previous_grouped_page(lists, bookmark, limit, before)` | The previous page, without the items that tie with the one just before it |
| `locate(lists, bookmark, before)` | The cuts that divide off what's behind it, as `Location { cuts, rank }` |
| `bookmark_at(lists, rank, before)` | `:start` for 0, and otherwise the bookmark just after the previous item |

A `Page` has copies of its `items` in combined order, their `positions`, the rank of its `start`, and
the bookmarks `before_first` and `after_last`. An empty page starts at the rank of the bookmark that
you passed, and has that bookmark at both ends, except for the latest page of an empty feed (see
"Polling for new items"). A negative limit or count gives none, and so does a list that doesn't
exist, or a rank that isn't from 0 to the total.

| Bookmark | What's behind it |
|-|-|
| `:start` | Nothing |
| `:end` | Everything |
| `:before(value)` | The items that come strictly before the value |
| `:after(value)` | Those, and the value's ties |
| `:among(value, list, count)` | The items strictly before the value, its ties in earlier lists, and its first `count` ties in that list, or all if there are fewer |

The bookmark just before an item is `:among` with its value, its list, and the count of its ties
earlier in that list. Just after it, the count is one more. To send a bookmark to a client, `match`
on it for its parts, and write the same case to make it again.

- **If the ties that a bookmark counted change, its count stands,** since nothing can tell which were
  seen. Say you've seen the first of a list's three 4s. If that one goes, the next page skips the
  second, and if a new 4 is put ahead of it, you see it again. Going backward, a loss repeats an item
  and a gain skips one. To rule that out, have `before` break ties by an id, though that leaves no
  ties to group.
- **If you delete all the items that you've handled, ask for each page from `:start`.** That skips
  nothing, and works with grouped pages too. A page's `after_last` would still count the ties that
  you deleted, and skip as many of those that are left.
- **Lists have to keep their numbers.** Leave an empty list in its place, and put new ones last.
- **A bookmark has its own copy of its value,** so you can change or drop the lists. If the items are
  borrows, such as Strs, it still borrows what they do.

Locating a bookmark takes a binary search of each list, and each item of a page adds about log2(k)
comparisons. `previous_page` also has to find the cuts where it starts.

### Polling for new items
Show the latest page, which is the previous page from `:end`, and keep its `after_last`. To poll, ask
for the next page from that bookmark, and keep that page's `after_last`, even if it's empty.

```stet
import my/unmerged

fn ascending(a: Int, b: Int) -> Bool { a < b }

fn main() {
  var feed: List<List<Int>> = [[], []]
  latest = unmerged.previous_page(unmerged.borrow_all(feed), :end, 3, ascending)
    else panic("the limit isn't negative")
  var bookmark = latest.after_last
  for time in 1..=2 {
    feed[time % 2].push(time)  // An item arrives.

    page = unmerged.next_page(unmerged.borrow_all(feed), bookmark, 3, ascending)
      else panic("its list is still there")
    Console.print("{page.items}")  // [1], then [2]
    bookmark = page.after_last
  }
}
```

- **The feed may start out empty.** If the lists hold no items, a previous page from `:end`, grouped
  or not, has `:start` as its `after_last`. Its `before_first` is still `:end`.
- **Don't poll from `:end`,** since nothing ever comes after it. That's the bookmark that you get with
  a limit of 0, if the lists do hold items. To begin without showing any, poll from
  `bookmark_at(lists, total_size(lists), before)`.
- **A poll only finds what comes after its bookmark** in the combined order, so it misses a new item
  that sorts earlier.

### Keeping tied items together
If you show tied items under one heading, ask for *grouped* pages. In the lists [1, 4, 4], [2, 4, 9]
and [3], `next_grouped_page` with a limit of 5 gives 1, 2, 3 and then 4, 4, 4, 9, where `next_page`
would end its first page between two 4s. Items tie if `before` puts neither first, whichever lists
they're in.

- **A grouped page may be short although more items follow.** Stop at an empty page, and not at a
  short one.
- **Ties that don't fit in the limit are still split.** If all of a page's items tie with the one
  beyond it, you get the ordinary page, since an empty one would never move on. With a limit of 2,
  those lists give 1, 2, then 3, then 4, 4, then 4, 9.
- **The page's other edge stays at your bookmark,** even if that's among ties.

Its positions, start and bookmarks are those of the items that it keeps. It searches for the item
beyond the page, and then for the end of that item's ties, so it never merges what it leaves off.

## In your own proofs
If a function of yours has a claim and calls this package, Stet proves the package's claims again for
your items and comparison. That may take a few minutes the first time. A program with no claims isn't
affected.
- **The comparison then mustn't be able to panic, for any two values,** even if your claim isn't about
  the call. `scores[a] < scores[b]` is refused, so compare a key that the item holds. It may compare
  floats, or build values, as `unicode.lower(a) < unicode.lower(b)` does.
- **A comparison that does more work takes longer to prove.** The heaviest that has been tried is
  `unicode.name_key(a) < unicode.name_key(b)`, and that program is released in a few minutes. If
  yours stalls, keep its key in each item, and compare those, which is faster too.
- **The proof that calls don't panic doesn't carry over.** Stet refuses `must not panic` and
  `claim never panics` on code that searches the lists. `must only panic explicitly` works, and no
  call leaves you anything to prove, not even `share.parts`.

## What's proved, in detail
The proofs are for lists of Int, under any comparison that has no side effects and always returns.
That includes one that calls different numbers a tie, so they cover the order of ties. The claims on
what one call returns, and on how many comparisons it makes, are also proved for F64s by `<`, and for
text by `unicode.lower`.

If the lists are sorted, and the comparison is a valid order (as `<` is, and `<=` isn't):
- Cuts, positions, items, slices, pages, `rank_of` and the shares' cuts are exactly those of a plain
  stable merge that takes one item at a time (model.stet).
- `rank_of_value` is the number of items that come before the value, if the order is valid for that
  value too.
- No cut moves backward as the rank grows.
- `bookmark_at` gives the bookmark described above, and just the first `rank` items are behind it.
- If your latest page, grouped or not, was of lists with no items, `next_page` from its `after_last`
  gives the first items of whatever they hold by then, up to your limit.

If the order is valid for a bookmark's value too:
- `locate` gives the merge's cuts at its rank, and they divide off just the items behind the bookmark.
- An ordinary page is the merge's items and positions just after or just before the bookmark, and is
  only short at an end of the order. Its two bookmarks are the ones described above.
- A grouped page is consecutive items of the merge, right beside the bookmark. They're the ordinary
  page's, without those that tie with the item beyond it, unless they all do. The edge away from the
  bookmark only splits a run of ties if that run fills the limit.
- Paging from `:start` or `:end` shows each item that stays in its list exactly once, and in order,
  while other items come and go. You may vary the limit, and mix ordinary and grouped pages. The
  lists have to stay sorted and keep their numbers. You've reached the end when an ordinary page is
  short, or a grouped one is empty with a limit above 0.

  **There's one exception.** If the ties that your bookmark counted lose or gain an item, another of
  that list's ties may be skipped or seen twice, even though it stayed.

Whether or not they're sorted:
- A call returns none exactly when what you ask for is out of range.
- The cuts lie inside their lists, and add up to the rank. A position is that of an item.
- `slice` and `page` return the right number of items. A page from a bookmark has at most `limit`,
  and each is the item at its position. A grouped page is only empty if its limit is 0, or its
  `start` is the total (going forward) or 0 (going backward).
- A rank is never negative. `rank_of` is less than the total, and `rank_of_value` is at most that.
- There are as many shares as you asked for, and none has two items more than another. They cover
  each list with no gap or overlap.
- `borrow_all` returns each list whole, and `share.parts` returns the part of each list between the
  share's cuts. It checks on every call that those cuts lie inside the lists, and panics if they
  don't, which never happens with the lists that you divided. It can't tell whether they've changed
  since, if the cuts still fit.
- For up to 2^40 lists, 2^48 items and 2^48 shares, each call that takes a comparison ends without a
  panic, unless memory runs out, or `slice` or `page` runs out of stack. That's about one call: with
  unsorted lists or an invalid order, a loop that follows bookmarks may never end.
- `slice` and `page` recurse at most 248 calls deep, however many lists and items there are.

### Limits on comparisons
These are proved whether or not the lists are sorted. There are k lists, and bits(n) is the number
of n's binary digits.
- Searching one list takes at most B = bits(total) + 1 comparisons.
- Finding the cuts at a rank takes at most C(rank) = R × k × (1 + 2 × bits(k)), however long the lists
  are. R is bits(rank + rank / 16) + 1, the most rounds that the search can take.

| Call | The most comparisons that it makes |
|-|-|
| `cuts_at` | C(rank) |
| `position_at`, `item_at` | C(rank) + 2k |
| `bookmark_at` | C(rank) + 2k + B |
| `shares` | `count` × C(total) |
| `rank_of`, `rank_of_value` | k × B |
| `locate` | (k + 1) × B |
| `next_page`, returning n items | (k + 3) × B + k + n × bits(k) |
| `previous_page`, returning n items | The same, plus C(total) |
| A grouped page that keeps n items | As for an ordinary page of n, plus C(total) + 2k + (k + 1) × B |

These limits count the calls of one helper, `compare`, and only the tests would count a comparison
that went around it.

A tighter limit for `cuts_at`, with bits(rank) in place of R, is proved if the rank is at least three
times the longest list's size. At other ranks it's only tested.

## What's only tested, in detail
- `slice` and `page` don't scan. Tests count the comparisons of every call.
- No call scans a list without comparing its items. test/no_scan.stet times each one on short lists,
  and on lists that are a thousand times as long, and also times bookmarks among nothing but ties.
- Polling from the latest page of a feed that had items shows each later one exactly once.
- The stack has room for the recursion in `slice` and `page`.
- A slice or a page of unsorted lists repeats no item.
- The search for cuts keeps to bits(rank) × k × (1 + 2 × bits(k)) comparisons at every rank.
- The calls work on other types of item, such as records, text and borrows.
- Programs that import the package can be released. test/release_shares.sh releases some that may
  only panic explicitly. slow/release_with_claims.sh releases some that have claims, on floats and on
  text.

The tests also compare the calls with std's stable sort on generated lists that are full of ties,
and on up to 3,000 lists. They give them comparisons that answer at random, and find the page at
item nine million of twenty million. They page through all of those by bookmarks in both directions,
with ordinary and grouped pages, and through small lists that change at random.

## Working on the package
Run `stet test` after an edit. Before you finish, run `stet prove --thorough` and then
`stet test --thorough --scripts`. If you changed a proof, also run `sh slow/release_with_claims.sh`,
which takes too long to be one of those scripts.

| Files | What they hold |
|-|-|
| unmerged.stet, shares.stet, pages.stet | The public calls, and what each one claims |
| search.stet, counting.stet, bookmarks.stet | The searches for cuts, for ranks and for bookmarks |
| merging.stet, tournament.stet, cascade.stet | The merge of a page's own items |
| order.stet | How code and claims use the caller's comparison |
| model.stet, cuts.stet, groups.stet, limits.stet | The plain merge and the other definitions that claims use |
| proved.stet | The items and comparisons that the calls are proved for |
| rules/ | The rules that take several calls, such as paging, and checks on the definitions |
| proofs/ | The lemmas |
| plain_merge.tests, plain_bookmarks.tests | The slow models that tests compare with |
| bench/ | Timings of the calls, and of a service's requests against uneven lists |
