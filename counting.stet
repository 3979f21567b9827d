// Binary searches in many lists at once, which is how ranks are found.

part proofs/counting

import ./bits { bits, fewer_bits, is_power_of_two, top_bit_is_over_half }
import ./cuts { item_count }
import ./limits { binary_search_limit, rank_limit }
import ./order { compare, is_before }

// A search in progress, whose answer is in `low..=low + span`.
type Search<T> { items: [T], low: Size, span: Size }

// Taking turns doesn't pay for a couple of lists, or for one that spans only a few cache lines.
const most_searched_alone = 2
const shortest_in_turns = 64

// Returns how many items come ahead of `value`. Items that tie with it count in `earlier`, and
// don't count in `later`.
//
// One search has to wait for memory at nearly every step. So the searches take turns, and each asks
// for its next item a whole round before it reads it.
internal fn count_ahead<T>(
  earlier: [[T]],
  later: [[T]],
  value: T,
  before: fn(T, T) -> Bool,
) -> Int {
  claim 0 <= result <= item_count(earlier) + item_count(later)
  spec is_divided = are_divided(earlier, later, value, before)
  claim if is_divided {
    result == count_up_to(earlier, value, before) + count_before(later, value, before)
  }

  spec total = item_count(earlier) + item_count(later)
  spec per_list = binary_search_limit(total)
  claim if succeeds {
    compare.calls.size <= rank_limit(earlier.size + later.size, total)
  }

  var searches = List<Search<T>>(), ahead = 0
  spec var long_earlier: [[T]] = [], long_later: [[T]] = []
  is_few = earlier.size + later.size <= most_searched_alone
  for _done, items in earlier {
    invariant searches.size <= _done and are_fresh(searches, long_earlier)
    invariant compare.calls.size <= (_done - searches.size) * per_list
    invariant ahead >= 0 and ahead + item_count(long_earlier) <= item_count(earlier[.._done])
    invariant if is_divided {
      are_divided(long_earlier, [], value, before)
        and ahead + count_up_to(long_earlier, value, before)
          == count_up_to(earlier[.._done], value, before)
    }

    if is_few or items.size < shortest_in_turns {
      proof fewer_bits(items.size, total)
      ahead += search_up_to(items, value, before)
    } else {
      searches.push(Search { items, low: 0, span: items.size })
      spec long_earlier += [items]
    }
  }

  first_later = searches.size
  for _done, items in later {
    invariant searches.size <= earlier.size + _done
      and are_fresh(searches, long_earlier + long_later)
    invariant compare.calls.size <= (earlier.size + _done - searches.size) * per_list
    invariant ahead >= 0
      and ahead + item_count(long_earlier + long_later)
        <= item_count(earlier) + item_count(later[.._done])
    invariant if is_divided {
      are_divided(long_earlier, long_later, value, before)
        and ahead
            + count_up_to(long_earlier, value, before)
            + count_before(long_later, value, before)
          == count_up_to(earlier, value, before) + count_before(later[.._done], value, before)
    }

    if is_few or items.size < shortest_in_turns {
      proof fewer_bits(items.size, total)
      ahead += search_before(items, value, before)
    } else {
      searches.push(Search { items, low: 0, span: items.size })
      spec long_later += [items]
    }
  }

  var longest: Size = 0
  for _seen, search in searches {
    // It's the longest so far.
    invariant every i in 0.._seen { searches[i].span <= longest }
    invariant longest <= total

    longest = max(longest, search.span)
  }

  // Shorter lists join late, so that the last steps, which miss the cache, all come together.
  var wide = (1 << longest.bit_width()) >> 1

  // No span is twice as wide as that.
  proof top_bit_is_over_half(longest, wide)
  proof fewer_bits(wide, total)
  while wide > 0 {
    invariant compare.calls.size + searches.size * bits(wide)
      <= (earlier.size + later.size) * per_list
    invariant searches.size == first_later + long_later.size
    invariant are_inside(searches, long_earlier + long_later)
    invariant wide == 0 or is_power_of_two(wide)
    invariant every search in searches { search.is_inside() and search.span < max(2 * wide, 1) }
    invariant if is_divided {
      all_seek(searches[..first_later], long_earlier, item => not is_before(value, item, before))
    }

    invariant if is_divided {
      all_seek(searches[first_later..], long_later, item => is_before(item, value, before))
    }

    spec compared_before = compare.calls.size
    spec was = searches
    halve(edit searches[..first_later], wide, item => not compare(value, item, before))
    prove compare.calls.size <= compared_before + first_later
    halve(edit searches[first_later..], wide, item => compare(item, value, before))
    prove compare.calls.size <= compared_before + searches.size
    proof if is_divided {
      steps_keep_seeking(
        was[..first_later],
        searches[..first_later],
        long_earlier,
        wide,
        item => not is_before(value, item, before),
      )
      steps_keep_seeking(
        was[first_later..],
        searches[first_later..],
        long_later,
        wide,
        item => is_before(item, value, before),
      )
    }

    prove bits(wide >> 1) == bits(wide) - 1
    prove searches.size * bits(wide >> 1) == searches.size * bits(wide) - searches.size
    wide >>= 1
  }

  proof if is_divided {
    lows_add_up(searches[..first_later], long_earlier, item => not is_before(value, item, before))
    lows_add_up(searches[first_later..], long_later, item => is_before(item, value, before))
  }

  proof lows_are_inside(searches, long_earlier + long_later)
  ahead + searches.sum(search => Int(search.low))
}

// Searches one list by itself, for how many of its items come before `value` or tie with it.
internal inline fn search_up_to<T>(items: [T], value: T, before: fn(T, T) -> Bool) -> Int {
  claim 0 <= result <= items.size
  claim if succeeds { compare.calls.size <= binary_search_limit(items.size) }
  claim if items.is_partitioned(item => not is_before(value, item, before)) {
    result == items.count(item => not is_before(value, item, before))
  }

  proof count_divides(items, item => not is_before(value, item, before))
  items.partition_point(item => not compare(value, item, before))
}

// The same, but ties don't count.
internal inline fn search_before<T>(items: [T], value: T, before: fn(T, T) -> Bool) -> Int {
  claim 0 <= result <= items.size
  claim if succeeds { compare.calls.size <= binary_search_limit(items.size) }
  claim if items.is_partitioned(item => is_before(item, value, before)) {
    result == items.count(item => is_before(item, value, before))
  }

  proof count_divides(items, item => is_before(item, value, before))
  items.partition_point(item => compare(item, value, before))
}

// Takes one step of each search whose span is at least `wide`.
inline fn halve<T>(edit searches: [Search<T>], wide: Int, is_ahead: fn(T) -> Bool) {
  proved require wide >= 1 and every search in searches { search.is_inside() }
  claim every i, search in searches { search.is_step_from((old searches)[i], wide, is_ahead) }

  for _done, edit search in searches {
    invariant every i in 0.._done { searches[i].is_step_from((old searches)[i], wide, is_ahead) }
    invariant every i in _done..searches.size { identical(searches[i], (old searches)[i]) }

    if search.span < wide { continue }
    span = search.span >> 1
    middle = search.low + span
    low = if is_ahead(search.items[middle]) { search.low + search.span - span } else { search.low }
    search.items.prefetch(low + (span >> 1))
    search.low = low
    search.span = span
  }
}

// The claims above use these definitions, which are never compiled.

// How many items come strictly before `value`.
pub spec fn count_before<T>(lists: [[T]], value: T, before: fn(T, T) -> Bool) -> Int {
  lists.sum(list => list.count(item => is_before(item, value, before)))
}

// How many items come before `value`, or tie with it.
pub spec fn count_up_to<T>(lists: [[T]], value: T, before: fn(T, T) -> Bool) -> Int {
  lists.sum(list => list.count(item => not is_before(value, item, before)))
}

// In each list, the items that are ahead of `value` come first.
pub spec fn are_divided<T>(
  earlier: [[T]],
  later: [[T]],
  value: T,
  before: fn(T, T) -> Bool,
) -> Bool {
  (every items in earlier {
    items.is_partitioned(item => not is_before(value, item, before))
  }) and every items in later { items.is_partitioned(item => is_before(item, value, before)) }
}
