// Runs the spec's own case: forty lists, and the page that starts at item nine million.
import unmerged { Bookmark, Page, Position }

const list_count = 40
const list_size = 500_000

// Every list holds 0, 0, 1, 1, 2, 2 and so on, so each key is a tie among all of the lists. The
// merged order is then known without a merge: 80 items a key, two from each list in turn.
fn position_of(rank: Int) -> Position {
  Position { list: rank % 80 / 2, index: rank / 80 * 2 + rank % 2 }
}

data Item { key: u32, list: u8 }

fn item_of(at: Position) -> Item { Item { key: u32(at.index / 2), list: u8(at.list) } }
fn by_key(a: Item, b: Item) -> Bool { a.key < b.key }

fn cuts_of(rank: Int) -> List<Size> {
  List.filled_by(list_count, list => rank / 80 * 2 + (rank % 80 - 2 * list).clamp(0, 2))
}

data Mismatch { what: Text }

fn check(holds: Bool, what: Str) {
  if not holds { fail Mismatch { what } }
}

fn check_page(page: Page<Item>, start: Int, size: Size) {
  positions = List.filled_by(size, i => position_of(start + i))
  check(page.start == start and page.positions == positions, "the positions from {start}")
  check(page.items == positions.map(item_of), "the items from {start}")
}

// Pages through all of the items in both directions. The limit is odd, so it splits runs of ties.
fn check_bookmarks(lists: [[Item]]) {
  total = list_count * list_size
  limit = 1_000_001
  var forward: Bookmark<Item> = :start, backward: Bookmark<Item> = :end
  for seen in 0..total by limit {
    size = min(limit, total - seen)
    next = unmerged.next_page(lists, forward, limit, by_key) else fail Mismatch { what: "no page" }
    previous = unmerged.previous_page(lists, backward, limit, by_key)
      else fail Mismatch { what: "no page" }
    check_page(next, seen, size)
    check_page(previous, total - seen - size, size)
    check(unmerged.bookmark_at(lists, seen, by_key) == forward, "the bookmark at {seen}")
    (forward, backward) = (next.after_last, previous.before_first)
  }
}

// The same by grouped pages. Each limit stops one short of the end of a run of 80 ties.
fn check_grouped_pages(lists: [[Item]]) {
  total = list_count * list_size
  size = 1_000_000
  var forward: Bookmark<Item> = :start, backward: Bookmark<Item> = :end
  for seen in 0..total by size {
    next = unmerged.next_grouped_page(lists, forward, size + 79, by_key)
      else fail Mismatch { what: "no page" }
    previous = unmerged.previous_grouped_page(lists, backward, size + 79, by_key)
      else fail Mismatch { what: "no page" }
    check_page(next, seen, size)
    check_page(previous, total - seen - size, size)
    (forward, backward) = (next.after_last, previous.before_first)
  }
}

fn main() {
  owned = List.filled_by(list_count, list => {
    List.filled_by(list_size, index => item_of(Position { list, index }))
  })

  lists = unmerged.borrow_all(owned)
  for rank in [0, 9_000_000, 9_000_037, 19_999_900] {
    var comparisons = 0
    cuts = unmerged.cuts_at(lists, rank, (a, b) => {
      comparisons = comparisons +% 1  // The search claims that nothing it calls can panic.
      by_key(a, b)
    })

    check(cuts == cuts_of(rank), "the cuts at {rank}")
    check(comparisons <= 5000, "{comparisons} comparisons for the cuts at {rank}")
    check(unmerged.position_at(lists, rank, by_key) == position_of(rank), "the position at {rank}")
    check(unmerged.rank_of(lists, position_of(rank), by_key) == rank, "the rank {rank}")
    expected = List.filled_by(100, i => item_of(position_of(rank + i)))
    check(unmerged.page(lists, rank, 100, by_key) == expected, "the page at {rank}")
  }

  shares = unmerged.shares(lists, 7, by_key) else fail Mismatch { what: "no shares" }
  check(shares.size == 7 and shares[6].end == list_count * list_size, "the last share's end")
  for share in shares {
    check(share.end_cuts == cuts_of(share.end), "the share at {share.start}")
    items = unmerged.slice(lists, share.start, share.end, by_key)
    expected = List.filled_by(share.end - share.start, i => item_of(position_of(share.start + i)))
    check(items == expected, "the items of the share at {share.start}")
  }

  check_bookmarks(lists)
  check_grouped_pages(lists)
}
