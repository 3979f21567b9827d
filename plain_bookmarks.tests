// The model that bookmarks and their pages are tested against. It decides for one item at a time,
// counts ties by a scan, and uses nothing of the package's but its types.

import ./plain_merge { Item }
import ./unmerged { Bookmark, Page, Position }

fn is_plainly_behind(lists: [List<Item>], item: Item, bookmark: Bookmark<Item>) -> Bool {
  match bookmark {
    :start => false
    :end => true
    :before(value) => item.key < value.key
    :after(value) => item.key <= value.key
    :among(value, _, _) if item.key != value.key => item.key < value.key
    :among(_, list, _) if item.list != list => item.list < list
    :among(_, _, count) => plain_ties(lists, item) < count
  }
}

pub fn plain_ties(lists: [List<Item>], item: Item) -> Int {
  lists[item.list][..item.index].count(other => other.key == item.key)
}

pub fn plain_rank(lists: [List<Item>], bookmark: Bookmark<Item>) -> Int {
  lists.flatten().count(item => is_plainly_behind(lists, item, bookmark))
}

// Bookmarks of every kind for this key, with counts that are less and more than its ties.
pub fn bookmarks_for(key: Int, list_count: Int) -> List<Bookmark<Item>> {
  value = Item { key, list: 0, index: 0 }
  var all: List<Bookmark<Item>> = [:start, :end, :before(value), :after(value)]
  for list in 0..list_count {
    for count in [0, 1, 2, 70, Int.max_value()] { all.push(:among(value, list, count)) }
  }

  all
}

// The page of these items, as asked for from this bookmark.
pub fn plain_page(
  lists: [List<Item>],
  items: [Item],
  start: Int,
  bookmark: Bookmark<Item>,
) -> Page<Item> {
  positions = items.map(item => Position { list: item.list, index: item.index })
  var before_first = bookmark, after_last = bookmark
  if items.first() is some(first) and items.last() is some(last) {
    before_first = :among(first, first.list, plain_ties(lists, first))
    after_last = :among(last, last.list, plain_ties(lists, last) + 1)
  }

  Page { items, positions, start, before_first, after_last }
}

// When the lists hold no items, a previous page from the end has the start as its later bookmark.
pub fn plain_previous_page(
  lists: [List<Item>],
  items: [Item],
  end: Int,
  bookmark: Bookmark<Item>,
) -> Page<Item> {
  var page = plain_page(lists, items, end - items.size, bookmark)
  if bookmark is :end and lists.all(list => list.is_empty()) { page.after_last = :start }
  page
}

// What a grouped page keeps of an ordinary page's items, given the item just beyond them.
pub fn plain_group(items: [Item], beyond: Item?) -> List<Item> {
  kept = items.filter(item => item.key != beyond?.key)
  if kept.is_empty() { items } else { kept }
}
