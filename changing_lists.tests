// A reader pages by bookmarks, while the lists gain and lose items between requests.

import random
import ./unmerged { Bookmark }

// The id tells tied items apart, and stays the same when an item moves along its list.
data Post { key: Int, id: Int }

fn by_key(a: Post, b: Post) -> Bool { a.key < b.key }

type Service { lists: List<List<Post>>, key_count: Int, next_id: Int = 0 }

// Adds a post anywhere among its ties, or removes one.
fn Service.change(edit self, edit rng: random.Rng) {
  edit posts = @lists[rng.below(@lists.size)]
  if posts.size > 0 and rng.below(5) < 2 {
    _ = posts.remove(rng.below(posts.size))
    return
  }

  key = rng.below(@key_count)
  index = posts.count(post => post.key < key) + rng.below(posts.count(post => post.key == key) + 1)
  posts.insert(index, Post { key, id: @next_id })
  @next_id += 1
}

fn Service.counted_ties(self, bookmark: Bookmark<Post>) -> List<Post> {
  :among(value, list, count) = bookmark else return []
  copy @lists[list].filter(post => post.key == value.key).first_items(count)
}

// Makes a few changes. They may even remove the ties that the bookmark counted, but none moves a
// post that stays into those ties or out of them.
fn Service.change_around(edit self, bookmark: Bookmark<Post>, edit rng: random.Rng) {
  for _ in 0..rng.below(4) {
    var changed = copy self
    changed.change(edit rng)
    (was, now) = (@counted_ties(bookmark), changed.counted_ties(bookmark))
    if (was + now).all(post => was.has(post) == now.has(post) or @has(post) != changed.has(post)) {
      self = changed
    }
  }
}

fn Service.has(self, post: Post) -> Bool { @lists.any(posts => posts.has(post)) }

test "paging either way shows each item that stays exactly once, in order" (
  seed: u32,
  is_forward: Bool,
) {
  grouped_percent = each(0, 50, 100)
  var rng = random.new(seed)
  var service = Service { lists: List.filled(1 + rng.below(5), []), key_count: 1 << rng.below(6) }
  for _ in 0..rng.below(400) { service.change(edit rng) }
  at_first = service.lists.flatten().sorted_by(post => post.key)

  var bookmark: Bookmark<Post> = if is_forward { :start } else { :end }, seen = List<Post>()
  loop {
    lists = unmerged.borrow_all(service.lists)
    limit = 1 + rng.below(5)
    is_grouped = rng.below(100) < grouped_percent
    page = match (is_forward, is_grouped) {
      (true, false) => try unmerged.next_page(lists, bookmark, limit, by_key)
      (true, true) => try unmerged.next_grouped_page(lists, bookmark, limit, by_key)
      (false, false) => try unmerged.previous_page(lists, bookmark, limit, by_key)
      (false, true) => try unmerged.previous_grouped_page(lists, bookmark, limit, by_key)
    }

    if page.items.is_empty() { break }
    seen = if is_forward { seen + page.items } else { page.items + seen }
    bookmark = if is_forward { page.after_last } else { page.before_first }
    service.change_around(bookmark, edit rng)
  }

  stayed = at_first.filter(post => service.has(post))
  expect seen.filter(post => stayed.has(post)) == stayed
  expect Set.of(seen).size == seen.size and seen.map(post => post.key).is_sorted()
}

test "polling from the latest page shows each later post exactly once, in order" (seed: u32) {
  is_grouped = each(false, true)
  var rng = random.new(seed)
  var service = Service { lists: List.filled(1 + rng.below(5), []), key_count: 4 }
  for _ in 0..each(0, 2, 20) { service.change(edit rng) }
  at_first = unmerged.borrow_all(service.lists)
  latest = if is_grouped {
    try unmerged.previous_grouped_page(at_first, :end, 1 + rng.below(5), by_key)
  } else {
    try unmerged.previous_page(at_first, :end, 1 + rng.below(5), by_key)
  }

  var bookmark = latest.after_last, added = List<Post>(), seen = List<Post>()
  for _ in 0..5 {
    for _ in 0..rng.below(4) {
      post = Post { key: service.key_count + added.size, id: service.next_id + added.size }
      service.lists[rng.below(service.lists.size)].push(post)
      added.push(post)
    }

    page = try unmerged.next_page(unmerged.borrow_all(service.lists), bookmark, 3, by_key)
    seen.extend(page.items)
    bookmark = page.after_last
    expect seen == added
  }
}

// The next page after the first of a list's ties, once that list has the ties with these ids.
fn ids_after_one_tie(ids: [Int]) -> List<Int>? {
  posts = ids.map(id => Post { key: 4, id })
  page = try unmerged.next_page([posts[..]], :among(Post { key: 4, id: 1 }, 0, 1), 9, by_key)
  page.items.map(post => post.id)
}

test "if the ties that a bookmark counted change, its count stands" {
  expect ids_after_one_tie([1, 2, 3]) == [2, 3]
  expect ids_after_one_tie([2, 3]) == [3]
  expect ids_after_one_tie([0, 1, 2, 3]) == [1, 2, 3]
}

fn by_tens(a: Int, b: Int) -> Bool { a / 10 < b / 10 }

test "a reader who deletes each page, and asks again from the start, skips no ties" {
  is_grouped = each(false, true)
  var waiting: List<Int> = [40, 41, 42, 43, 44, 50], pages = List<List<Int>>()
  for _ in 0..4 {
    page = if is_grouped {
      try unmerged.next_grouped_page([waiting[..]], :start, 2, by_tens)
    } else {
      try unmerged.next_page([waiting[..]], :start, 2, by_tens)
    }

    for at in reverse page.positions { _ = waiting.remove(at.index) }
    pages.push(page.items)
  }

  expect pages == [[40, 41], [42, 43], [44, 50], []]
}
