# unmerged
Finds any position, slice or equal division of several sorted lists' combined order by binary
search, without building the merged list. In forty lists of a million numbers, any page takes about
0.1 ms to find, where merging up to item nine million takes most of a second.

Add it to your program with `stet add PATH/TO/THIS/FOLDER my/unmerged`, and then:

```stet
import my/unmerged

fn ascending(a: Int, b: Int) -> Bool { a < b }

fn main() {
  results: List<List<Int>> = [[1, 4, 4], [2, 4, 9], [3]]
  lists = unmerged.borrow_all(results)  // The combined order is 1, 2, 3, 4, 4, 4, 9.

  if unmerged.page(lists, 2, 3, ascending) is some(items) { Console.print("{items}") }  // [3, 4, 4]
  if unmerged.cuts_at(lists, 5, ascending) is some(cuts) { Console.print("{cuts}") }  // [3, 1, 1]
}
```

demo/main.stet also looks up a rank and divides the items among workers, and bench/main.stet times
the calls.

## Calls
The combined order is a stable merge's: ties go to the earlier list, and each list keeps its own
order. An item's *rank* is its index in that order, from 0. A call returns none if what you ask for
is out of range.

| Call | What it returns |
|-|-|
| `cuts_at(lists, rank, before)` | For each list, how many of its items come before that rank |
| `item_at(lists, rank, before)` | The item of that rank, borrowed |
| `position_at(lists, rank, before)` | Where that item is, as `Position { list, index }` |
| `slice(lists, start, end, before)` | Copies of the items whose ranks are `start..end`, in order |
| `page(lists, start, limit, before)` | The same for up to `limit` items, so the last page may be short |
| `rank_of(lists, position, before)` | The rank of the item at that position |
| `rank_of_value(lists, value, before)` | How many items come strictly before a value, which needn't be in a list |
| `shares(lists, count, before)` | `count` consecutive shares, each with the ranks and cuts at its two ends |
| `share.parts(lists)` | A share's part of each list, borrowed |
| `total_size(lists)` | The number of items in all |

- **`lists` is a list of slices,** so nothing is copied. `borrow_all` makes one from a list of lists.
  If the lists are fields, write `shards.map(shard => shard.hits[..])`, and don't leave out the `[..]`.
- **`before(a, b)` is true if `a` comes strictly first,** as for `sort_with`. Use `<` or `>`, not `<=`.
- **Each list has to be sorted by `before`.** That isn't checked, since it would take a scan. If one
  isn't, the answers are in no useful order.

With k lists, finding cuts takes about k × log2(k) × log2(rank / k) comparisons, which is under
5,000 for item nine million of forty lists. Each item of a slice adds about log2(k). `shares` does
one search for each share, and keeps 2k cuts for it.

## What's proved
The proofs are for lists of Int under any comparison that has no side effects. Other types of item
use the same code, and are only tested.

If the lists are sorted, and the comparison is a valid order:
- Cuts, positions, items, slices, pages, `rank_of` and the shares' cuts are exactly those of a plain
  stable merge that takes one item at a time (model.stet).
- `rank_of_value` is the number of items that come before the value.
- No cut moves backward as the rank grows (proved.stet).

Whether or not they're sorted:
- A call returns none exactly when what you ask for is out of range.
- The cuts lie inside their lists, and add up to the rank.
- The shares cover each list with no gap or overlap, and their sizes differ by at most one.
- The search for cuts compares at most bits(rank) × k × (1 + 2 × bits(k)) pairs of items, however long
  the lists are, where bits(n) is the number of n's binary digits. That counts the calls of the one
  helper that compares. That nothing else calls your comparison is only tested.
- Each call that takes a comparison ends without a panic, for up to 2^40 lists, 2^48 items and 2^48
  shares, if memory doesn't run out.

`share.parts` checks at run time that the share fits the lists, and panics if it doesn't.

The tests compare the calls with std's stable sort on generated lists that are full of ties, count
the comparisons made, and find the page at item nine million of twenty million.
