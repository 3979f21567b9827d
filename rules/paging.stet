// Paging on by bookmarks shows every item that stays in its list exactly once, and in order.
//
// `page_through` claims that of a model reader, who makes the real calls and watches for any two
// items. Its lemmas are in proofs/paging.stet.

part of proved

// A request for a page, with the lists as they are by then. `near` and `far` are where two items
// are that stay in their lists. The reader should come to `near` first, unless they're the same.
pub data Request<T> { lists: [[T]], limit: Size, is_grouped: Bool, near: Position, far: Position }

// The reader takes it that nothing follows an ordinary page that's short, or a grouped one that's
// also empty.
fn Request.ends_with(self, shown: Page<T>) -> Bool {
  shown.items.size < @limit and (not @is_grouped or shown.items.is_empty())
}

// The bookmark that each request sent, how often each item was seen, and how the last page ended.
pub data Reading<T> { sent: List<Bookmark<T>>, near_seen: Int, far_seen: Int, is_at_end: Bool }

pub fn read_pages(requests: [Request<Int>], is_forward: Bool, pairs: Pairs) -> Reading<Int> {
  page_through(requests, is_forward, (x, y) => pairs.has((x, y)))
}

// Pages from one end, through lists that may change in any other way between requests.
fn page_through<T: Copy>(
  requests: [Request<T>],
  is_forward: Bool,
  before: fn(T, T) -> Bool,
) -> Reading<T> {
  // Neither item is seen twice, `far` isn't seen first, and both have been by the end.
  claim if both_stay(requests, result.sent, is_forward, before) {
    result.sent.size == requests.size
      and Int(result.is_at_end) <= result.far_seen <= result.near_seen <= 1
  }

  var bookmark: Bookmark<T> = if is_forward { :start } else { :end }
  var sent = List<Bookmark<T>>(), near_seen = 0, far_seen = 0, is_at_end = false
  for _done, request in requests {
    invariant if _done == 0 {
      near_seen == 0
        and far_seen == 0
        and not is_at_end
        and if is_forward { bookmark is :start } else { bookmark is :end }
    }

    invariant if _done > 0 and both_stay(requests, sent, is_forward, before) {
      requests[_done - 1].has_passed(near_seen, far_seen, bookmark, is_forward, before)
        and Int(is_at_end) <= far_seen <= near_seen
        and bookmark.is_valid_for(requests[_done - 1].lists)
    }

    spec earlier = sent
    sent.push(bookmark)
    spec last = requests[max(_done - 1, 0)]
    prove if both_stay(requests, sent, is_forward, before) {
      both_stay(requests, earlier, is_forward, before)
        and request.follows(last, bookmark, is_forward, before)
    }

    proof if both_stay(requests, sent, is_forward, before) {
      staying_keeps_side(last.lists, last.near, request.lists, request.near, bookmark, before)
      staying_keeps_side(last.lists, last.far, request.lists, request.far, bookmark, before)
    }

    shown = turn_page(request, bookmark, is_forward, before) else break
    near_seen += shown.positions.count(at => at == request.near)
    far_seen += shown.positions.count(at => at == request.far)
    is_at_end = request.ends_with(shown)
    bookmark = if is_forward { shown.after_last } else { shown.before_first }
  }

  Reading { sent, near_seen, far_seen, is_at_end }
}

fn turn_page<T: Copy>(
  request: Request<T>,
  bookmark: Bookmark<T>,
  is_forward: Bool,
  before: fn(T, T) -> Bool,
) -> Page<T>? {
  claim (result is not none) == bookmark.is_valid_for(request.lists)
  spec is_on_track = bookmark.is_ordered_with(request.lists, before)
    and are_in_order(request.lists, request.near, request.far, is_forward, before)
  claim if is_on_track and result is some(shown) {
    request.is_answered_by(shown, bookmark, is_forward, before)
  }

  lists = request.lists
  shown = match (is_forward, request.is_grouped) {
    (true, false) => try unmerged.next_page(lists, bookmark, request.limit, before)
    (true, true) => try unmerged.next_grouped_page(lists, bookmark, request.limit, before)
    (false, false) => try unmerged.previous_page(lists, bookmark, request.limit, before)
    (false, true) => try unmerged.previous_grouped_page(lists, bookmark, request.limit, before)
  }

  proof if is_on_track {
    page_passes_its_items(lists, shown, request.near, bookmark, is_forward, before)
    page_passes_its_items(lists, shown, request.far, bookmark, is_forward, before)
    near_is_passed_first(lists, request.near, request.far, shown, is_forward, before)
  }

  shown
}

spec fn both_stay<T>(
  requests: [Request<T>],
  sent: [Bookmark<T>],
  is_forward: Bool,
  before: fn(T, T) -> Bool,
) -> Bool {
  opaque

  sent.size <= requests.size and every i, bookmark in sent {
    requests[i].follows(requests[max(i - 1, 0)], bookmark, is_forward, before)
  }
}

// The lists are sorted, none has been taken away, and both items have stayed since the last
// request.
spec fn Request.follows(
  self,
  last: Request<T>,
  bookmark: Bookmark<T>,
  is_forward: Bool,
  before: fn(T, T) -> Bool,
) -> Bool {
  @lists.size >= last.lists.size
    and bookmark.is_ordered_with(@lists, before)
    and are_in_order(@lists, @near, @far, is_forward, before)
    and stays(last.lists, last.near, @lists, @near, bookmark, before)
    and stays(last.lists, last.far, @lists, @far, bookmark, before)
}

// The item that was at `was_at` is now at `at`, and hasn't joined or left the ties that the
// bookmark counted.
spec fn stays<T>(
  was: [[T]],
  was_at: Position,
  lists: [[T]],
  at: Position,
  bookmark: Bookmark<T>,
  before: fn(T, T) -> Bool,
) -> Bool {
  has_item(was, was_at.list, was_at.index)
    and has_item(lists, at.list, at.index)
    and at.list == was_at.list
    and identical(lists[at.list][at.index], was[at.list][was_at.index])
    and is_counted(lists, at, bookmark, before) == is_counted(was, was_at, bookmark, before)
}

spec fn is_counted<T>(
  lists: [[T]],
  at: Position,
  bookmark: Bookmark<T>,
  before: fn(T, T) -> Bool,
) -> Bool {
  require has_item(lists, at.list, at.index)

  :among(value, list, count) = bookmark else return false
  list == at.list
    and are_tied(lists[list][at.index], value, before)
    and tie_count(lists[list][..at.index], value, before) < count
}

spec fn are_in_order<T>(
  lists: [[T]],
  near: Position,
  far: Position,
  is_forward: Bool,
  before: fn(T, T) -> Bool,
) -> Bool {
  (first, second) = if is_forward { (near, far) } else { (far, near) }
  (first == second and has_item(lists, first.list, first.index))
    or precedes(lists, first.list, first.index, second.list, second.index, before)
}

// A slip that made `follows` too strict would leave the claim proved too. Here the reader has seen
// the first 4 of the second list, and everything before that has then expired.
pub proof fn expiring_items_are_allowed(
  last: Request<Int>,
  request: Request<Int>,
  bookmark: Bookmark<Int>,
) {
  require last.lists == [[1, 4], [2, 4, 4, 9]], request.lists == [[], [4, 4, 9]]
  require last.near == Position { list: 1, index: 1 }, last.far == Position { list: 1, index: 2 }
  require request.near == Position { list: 1, index: 0 },
    request.far == Position { list: 1, index: 1 }
  require bookmark == :among(4, 1, 1)
  claim request.follows(last, bookmark, true, (x, y) => x < y)
}
