// Runs the spec's own case: forty lists, and the page that starts at item nine million.
import unmerged { Bookmark, Page, Position }

const list_count = 40
const list_size = 500_000

// Every list holds 0, 0, 1, 1, 2, 2 and so on, so each key is a tie among all of the lists. The
// merged order is then known without a merge: 80 items a key, two from each list in turn.
fn position_of(rank: Int) -> Position {
  Position { list: rank % 80 / 2, index: rank / 80 * 2 + rank % 2 }
}

data Item { key: u32, list: u8 }

fn item_of(at: Position) -> Item { Item { key: u32(at.index / 2), list: u8(at.list) } }
fn by_key(a: Item, b: Item) -> Bool { a.key < b.key }

fn cuts_of(rank: Int) -> List<Size> {
  List.filled_by(list_count, list => rank / 80 * 2 + (rank % 80 - 2 * list).clamp(0, 2))
}

data Mismatch { what: Text }

fn check(holds: Bool, what: Str) {
  if not holds { fail Mismatch { what } }
}

// Returns the page, once it's known to have the `size` items from the rank `start` on.
fn checked(take answer: Page<Item>?, start: Int, size: Size) -> Page<Item> {
  page = answer else fail Mismatch { what: "no page from {start}" }
  positions = List.filled_by(size, i => position_of(start + i))
  check(page.start == start and page.positions == positions, "the positions from {start}")
  check(page.items == positions.map(item_of), "the items from {start}")
  page
}

// Each limit ends among a run of 80 ties. An ordinary page splits that run, and a grouped one
// leaves off the 79 that it would have had.
table Paging | limit: Size | page_size: Size {
  ordinary   | 1_000_001   | 1_000_001
  grouped    | 1_000_079   | 1_000_000
}

// Pages through all of the items in both directions.
fn check_paging(lists: [[Item]], paging: Paging) {
  total = list_count * list_size
  var forward: Bookmark<Item> = :start, backward: Bookmark<Item> = :end
  for seen in 0..total by paging.page_size {
    check(unmerged.bookmark_at(lists, seen, by_key) == forward, "the bookmark at {seen}")
    next = match paging {
      :ordinary => unmerged.next_page(lists, forward, paging.limit, by_key)
      :grouped => unmerged.next_grouped_page(lists, forward, paging.limit, by_key)
    }

    previous = match paging {
      :ordinary => unmerged.previous_page(lists, backward, paging.limit, by_key)
      :grouped => unmerged.previous_grouped_page(lists, backward, paging.limit, by_key)
    }

    size = min(paging.page_size, total - seen)
    forward = checked(next, seen, size).after_last
    backward = checked(previous, total - seen - size, size).before_first
  }
}

fn main() {
  owned = List.filled_by(list_count, list => {
    List.filled_by(list_size, index => item_of(Position { list, index }))
  })

  lists = unmerged.borrow_all(owned)
  for rank in [0, 9_000_000, 9_000_037, 19_999_900] {
    var comparisons = 0
    cuts = unmerged.cuts_at(lists, rank, (a, b) => {
      comparisons = comparisons +% 1  // The search claims that nothing it calls can panic.
      by_key(a, b)
    })

    check(cuts == cuts_of(rank), "the cuts at {rank}")
    check(comparisons <= 5000, "{comparisons} comparisons for the cuts at {rank}")
    check(unmerged.position_at(lists, rank, by_key) == position_of(rank), "the position at {rank}")
    check(unmerged.rank_of(lists, position_of(rank), by_key) == rank, "the rank {rank}")
    expected = List.filled_by(100, i => item_of(position_of(rank + i)))
    check(unmerged.page(lists, rank, 100, by_key) == expected, "the page at {rank}")
  }

  shares = unmerged.shares(lists, 7, by_key) else fail Mismatch { what: "no shares" }
  check(shares.size == 7 and shares[6].end == list_count * list_size, "the last share's end")
  for share in shares {
    check(share.end_cuts == cuts_of(share.end), "the share at {share.start}")
    items = unmerged.slice(lists, share.start, share.end, by_key)
    expected = List.filled_by(share.end - share.start, i => item_of(position_of(share.start + i)))
    check(items == expected, "the items of the share at {share.start}")
  }

  for paging in Paging.all { check_paging(lists, paging) }
}
