# Notes

## Open questions about the spec
None.

## Rules that must always hold
1. Whether I ask by rank or by bookmark, I get the same cuts, items, pages and ranks as if I had
   merged all the lists, with ties going to the earlier list, and each list keeping its own order.
2. My cuts lie inside their lists, and add up to exactly the rank that I asked for.
3. When I ask for a later rank, no cut moves backward.
4. Every item goes to exactly one of my workers, and no worker gets two items more than another.
5. Finding cuts, or making or using a bookmark, never scans my lists, even among millions of ties.
   Doubling the lists adds only a little work.
6. If I ask for something that isn't there, I'm told so, and never get a nearby answer instead.
7. Paging on in one direction by bookmarks, I see every item that stays in its list exactly once, in
   combined order, whatever else comes and goes, unless the ties that a bookmark counted change.
8. A page from a bookmark, grouped or not, never has more items than my limit. They're consecutive in
   the combined order, and lie right beside that bookmark.
9. Polling from the latest page of an empty feed shows me whatever has been added since.
10. If my program keeps to the README's limits, it isn't refused a release over the package's own
    claims, or for reading shares from the lists that it has just divided.

It's up to me to pass sorted lists and a valid order, and to use a bookmark or a share with the right
lists. If my lists aren't sorted, rules 2, 4, 5 and 6 still hold, and every call ends without a crash.
A page still keeps to my limit, and its positions are those of its items.

## Other rules
- There are cuts at every rank from 0 to the total, including the total, but no item at the total.
- A page that starts at the total is empty. One that starts past it, or has a negative start or
  limit, is none.
- If the shares can't all be equal, the earlier ones get the extra item. With more shares than items,
  the last are empty. Asking for fewer than one share gives none.
- A run of tied items may be split between two shares.
- Empty lists are allowed, and so is having no lists. A bookmark may name an empty list.
- A limit of 0 gives an empty page at the bookmark, in either direction, unless the bookmark is
  refused.
