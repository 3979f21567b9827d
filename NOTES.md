# Notes

## Open questions about the spec
- **Is "an item's overall rank" asked by its place or by its value?** Both are offered. Equal items
  have different ranks, so by value the answer is the rank of the first of them.
- **What if a list isn't sorted?** Noticing would take a scan, which the spec forbids, so it isn't
  checked. The order of the answers then means nothing, and a cut may move backward, so that one
  item is on two pages and another is on none. Rules 2, 4, 5 and 6 still hold. The alternative is a
  separate call that checks the lists once, when they're loaded.
- **May a comparison fail,** as `sort_with`'s may? Today that doesn't compile. Allowing it would add
  a failure to every call that takes one, and to their claims.
- **Does the package have to suit a program that says `must not panic`, or one with claims whose
  comparison may panic?** Today neither can be released, as README.md says. The first would need the
  guards to be proved without claims, and the second would need the claims about order to be moved
  off the calls, where importers could no longer rely on them.

## Rules that must always hold
1. I get the same cuts, items, slices and ranks as if I had merged all the lists, with ties going to
   the earlier list, and each list keeping its own order.
2. The cuts that I get lie inside their lists, and add up to exactly the rank that I asked for.
3. When I ask for a later rank, no cut moves backward.
4. Every item goes to exactly one of my workers, and no worker gets two items more than another.
5. Finding cuts never scans my lists. Doubling them adds only a little work.
6. If I ask for something that isn't there, I'm told so, and never get a nearby answer instead.

## Other rules
- There are cuts at every rank from 0 to the total, including the total, but no item at the total.
- A page that starts at the total is empty. One that starts past it, or has a negative start or
  limit, is none.
- If the shares can't all be equal, the earlier ones get the extra item. With more shares than items,
  the last are empty. Asking for fewer than one share gives none.
- A run of tied items may be split between two shares or two pages.
- Empty lists are allowed, and so is having no lists.
