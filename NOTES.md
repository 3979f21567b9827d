# Notes

## Open questions about the spec
- **Is "an item's overall rank" asked by its place or by its value?** Both are offered. Equal items
  have different ranks, so by value the answer is the rank of the first of them.
- **What if a list isn't sorted?** Noticing would take a scan, which the spec forbids, so it isn't
  checked. The order of the answers then means nothing, but rules 2 and 4 still hold.

## Rules that must always hold
1. I get the same cuts, items, slices and ranks as if I had merged all the lists, with ties going to
   the earlier list, and each list keeping its own order.
2. The cuts that I get lie inside their lists, and add up to exactly the rank that I asked for.
3. When I ask for a later rank, no cut moves backward.
4. Every item goes to exactly one of my workers, and no worker gets two items more than another.
5. Finding cuts never scans my lists. Doubling them adds only a little work.
6. If I ask for something that isn't there, I'm told so, and never get a nearby answer instead.
