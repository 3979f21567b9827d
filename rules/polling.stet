// Polling from the latest page of an empty feed shows whatever has been added since.

part of proved

// A reader is shown the latest page of the lists `was`, and polls once they've become `now`.
pub data Feed<T> { was: [[T]], latest_limit: Size, is_grouped: Bool, now: [[T]] }

pub fn poll(feed: Feed<Int>, limit: Size, pairs: Pairs) -> Page<Int>? {
  poll_from_latest(feed, limit, (x, y) => pairs.has((x, y)))
}

fn poll_from_latest<T: Copy>(feed: Feed<T>, limit: Size, before: fn(T, T) -> Bool) -> Page<T>? {
  // If the feed was empty, the poll shows whatever has been added, from the first item on.
  claim if item_count(feed.was) == 0 and are_sorted(feed.now, before) {
    result is some(polled)
      and polled.items.size == min(limit, item_count(feed.now))
      and are_merged_from(feed.now, 0, polled.items, before)
  }

  latest = if feed.is_grouped {
    try unmerged.previous_grouped_page(feed.was, :end, feed.latest_limit, before)
  } else {
    try unmerged.previous_page(feed.was, :end, feed.latest_limit, before)
  }

  shown = try unmerged.next_page(feed.now, latest.after_last, limit, before)
  proof if item_count(feed.was) == 0 and are_sorted(feed.now, before) {
    start_has_rank_zero(feed.now, latest.after_last, shown.start, before)
  }

  shown
}

proof fn start_has_rank_zero<T>(
  lists: [[T]],
  bookmark: Bookmark<T>,
  rank: Int,
  before: fn(T, T) -> Bool,
) {
  require bookmark is :start,
    0 <= rank <= item_count(lists),
    bookmark.is_at_rank(lists, rank, before)
  claim rank == 0

  cuts = merged_cuts(lists, rank, before)
  prove every i in 0..lists.size { cuts[i] == 0 }
}
