// Why the searches' answers add up to the number of items that are ahead.

part of counting

spec fn Search.is_inside(self) -> Bool { @low + @span <= @items.size }

spec fn are_inside<T>(searches: [Search<T>], lists: [[T]]) -> Bool {
  searches.size == lists.size
    and every i, search in searches { identical(search.items, lists[i]) and search.is_inside() }
}

// There's a search of each list, which hasn't begun.
spec fn are_fresh<T>(searches: [Search<T>], lists: [[T]]) -> Bool {
  searches.size == lists.size and every i, search in searches {
    identical(search.items, lists[i]) and search.low == 0 and search.span == lists[i].size
  }
}

// The items that are ahead come first, and the search hasn't ruled out their number.
spec fn Search.seeks(self, is_ahead: fn(T) -> Bool) -> Bool {
  @items.is_partitioned(is_ahead) and @low <= @items.count(is_ahead) <= @low + @span
}

spec fn all_seek<T>(searches: [Search<T>], lists: [[T]], is_ahead: fn(T) -> Bool) -> Bool {
  searches.size == lists.size
    and every i, search in searches { identical(search.items, lists[i]) and search.seeks(is_ahead) }
}

// What one round does to a search.
spec fn Search.is_step_from(self, was: Search<T>, wide: Int, is_ahead: fn(T) -> Bool) -> Bool {
  middle = was.low + was.span / 2
  moves_on = was.span >= wide and middle < was.items.size and is_ahead(was.items[middle])
  identical(@items, was.items)
    and @is_inside()
    and @span == (if was.span < wide { was.span } else { was.span / 2 })
    and @low == if moves_on { was.low + was.span - @span } else { was.low }
}

proof fn steps_keep_seeking<T>(
  was: [Search<T>],
  searches: [Search<T>],
  lists: [[T]],
  wide: Int,
  is_ahead: fn(T) -> Bool,
) {
  require wide >= 1, searches.size == was.size, all_seek(was, lists, is_ahead)
  require every search in was { search.is_inside() }
  require every i, search in searches { search.is_step_from(was[i], wide, is_ahead) }
  claim all_seek(searches, lists, is_ahead)

  // The middle item says which half the answer is in.
  prove every i in 0..searches.size { searches[i].seeks(is_ahead) } by {
    count_divides(was[i].items, is_ahead)
  }
}

// If the items that pass come first, their count says which they are.
pub proof fn count_divides<T>(items: [T], passes: fn(T) -> Bool) {
  claim if items.is_partitioned(passes) {
    every i in 0..items.size { passes(items[i]) == (i < items.count(passes)) }
  }

  if items.size > 0 { count_divides(items[..items.size - 1], passes) }
}

proof fn lows_add_up<T>(searches: [Search<T>], lists: [[T]], is_ahead: fn(T) -> Bool) {
  require all_seek(searches, lists, is_ahead), every search in searches { search.span == 0 }
  claim searches.sum(search => Int(search.low)) == lists.sum(list => list.count(is_ahead))

  if lists.size > 0 {
    lows_add_up(searches[..lists.size - 1], lists[..lists.size - 1], is_ahead)
  }
}

proof fn lows_are_inside<T>(searches: [Search<T>], lists: [[T]]) {
  require are_inside(searches, lists)
  claim 0 <= searches.sum(search => Int(search.low)) <= item_count(lists)

  if lists.size > 0 {
    lows_are_inside(searches[..lists.size - 1], lists[..lists.size - 1])
  }
}
