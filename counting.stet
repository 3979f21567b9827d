// Binary searches in many lists at once, which is how ranks are found.

// A search in progress, whose answer is in `low..=low + span`.
type Search<T> { items: [T], low: Size, span: Size }

// Taking turns doesn't pay for a couple of lists, or for one that spans only a few cache lines.
const most_searched_alone = 2
const shortest_in_turns = 64

// Returns how many items come ahead of `value`. Items that tie with it count in `earlier`, and
// don't count in `later`.
//
// One search has to wait for memory at nearly every step. So the searches take turns, and each asks
// for its next item a whole round before it reads it.
internal fn count_ahead<T>(
  earlier: [[T]],
  later: [[T]],
  value: T,
  before: fn(T, T) -> Bool,
) -> Int {
  var searches = List<Search<T>>(), ahead = 0
  is_few = earlier.size + later.size <= most_searched_alone
  for items in earlier {
    if is_few or items.size < shortest_in_turns {
      ahead += items.partition_point(item => not before(value, item))
    } else {
      searches.push(Search { items, low: 0, span: items.size })
    }
  }

  first_later = searches.size
  for items in later {
    if is_few or items.size < shortest_in_turns {
      ahead += items.partition_point(item => before(item, value))
    } else {
      searches.push(Search { items, low: 0, span: items.size })
    }
  }

  var longest: Size = 0
  for search in searches { longest = max(longest, search.span) }

  // Shorter lists join late, so that the last steps, which miss the cache, all come together.
  var wide = (1 << longest.bit_width()) >> 1
  while wide > 0 {
    halve(edit searches[..first_later], wide, item => not before(value, item))
    halve(edit searches[first_later..], wide, item => before(item, value))
    wide >>= 1
  }

  ahead + searches.sum(search => Int(search.low))
}

// Takes one step of each search whose span is at least `wide`.
inline fn halve<T>(edit searches: [Search<T>], wide: Int, is_ahead: fn(T) -> Bool) {
  for edit search in searches {
    if search.span < wide { continue }
    span = search.span >> 1
    middle = search.low + span
    low = if is_ahead(search.items[middle]) { search.low + search.span - span } else { search.low }
    search.items.prefetch(low + (span >> 1))
    search.low = low
    search.span = span
  }
}
