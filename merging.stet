// Merges the items that come after some cuts.

import ./bits { bits, fewer_bits }
import ./cascade {
  Ranks, Run, are_gaps, are_in_list_order, buffer_size, cover_gaps, items_from_all_lists,
  merge_runs, most_runs, run_total,
}
import ./cuts { are_countable, fits, has_item, item_count, some_item_is_left }
import ./model {
  are_merged_from, are_sorted, has_rank, merge_splits, merged_cuts, next_list, split_is_merged,
  tie_is_next,
}
import ./order { compare }
import ./position { Position }
import ./search { find_later_cuts }
import ./tournament { Tournament, winner_is_next }

// Items are merged as borrows, and then copied about this many at a time. Copying one that owns
// memory often misses the cache, and in a loop of its own, those misses overlap.
const usual_batch = 8192

// A cascade has to search for its runs and set up each merge, so it needs this many items a list.
const cascade_items_per_list = 32

// A tournament is quicker than a cascade if it takes this many tied items in an average turn. It
// merges the first few items of a batch, which shows whether it does.
const long_turn = 3
const trial_size = 256

// A list of borrows has to start out with something in it.
fn any_item<T>(lists: [[T]]) -> read T {
  (lists.first_where(items => not items.is_empty()) else panic("there is an item"))[0]
}

// Seats each list's first item after its cut. There has to be one.
fn tournament_at<T>(lists: [[T]], cuts: [Size]) -> Tournament<T> {
  from lists
  proved require fits(lists, cuts) and cuts.sum() < item_count(lists)
  claim never panics
  claim result.is_sound() and result.is_seated_at(lists, cuts)

  var tournament = Tournament<T>.new(lists.size, any_item(lists))
  for list, items in lists {
    invariant every i in list..lists.size { tournament.seated(i) is none }

    if cuts[list] < items.size { tournament.enter(list, items[cuts[list]]) }
    items.prefetch(cuts[list] + 2)
  }

  tournament
}

// Returns where the first item after the cuts is. There has to be one.
internal fn next_position<T>(lists: [[T]], cuts: [Size], before: fn(T, T) -> Bool) -> Position {
  proved require fits(lists, cuts) and cuts.sum() < item_count(lists)
  claim never panics
  claim if succeeds { compare.calls.size <= 2 * lists.size }
  claim terminates
  claim has_item(lists, result.list, result.index) and result.index == cuts[result.list]
  claim if are_sorted(lists, before) { next_list(lists, cuts, lists.size, before) == result.list }

  proof some_item_is_left(lists, cuts)
  var tournament = tournament_at(lists, cuts)
  winner = tournament.play(lists.size, before, :forward) else panic("there is an item")
  proof if are_sorted(lists, before) { winner_is_next(tournament, winner, lists, cuts, before) }
  Position { list: winner.seat, index: cuts[winner.seat] }
}

// Returns where the first `count` items after the cuts are. There have to be that many, and at
// least one.
internal fn next_positions<T>(
  lists: [[T]],
  take cuts: List<Size>,
  count: Size,
  before: fn(T, T) -> Bool,
) -> List<Position> {
  spec start = (old cuts).sum()
  proved require fits(lists, cuts) and count >= 1 and start + count <= item_count(lists)
  claim never panics
  claim terminates
  claim if succeeds { compare.calls.size <= lists.size + count * bits(lists.size) }
  claim result.size == count and every at in result { has_item(lists, at.list, at.index) }
  spec is_on_track = are_sorted(lists, before) and old cuts == merged_cuts(lists, start, before)
  claim if is_on_track {
    every i, at in result { has_rank(lists, at.list, at.index, start + i, before) }
  }

  var positions = List<Position>(), tournament = tournament_at(lists, cuts)
  positions.reserve_exact(count)
  proof fewer_bits(lists.size - 1, lists.size)
  var winner = tournament.play(lists.size, before, :forward) else panic("there is an item")
  loop {
    invariant positions.size < count and fits(lists, cuts) and cuts.sum() == start + positions.size
    invariant compare.calls.size <= lists.size + positions.size * bits(lists.size)
    invariant every at in positions { has_item(lists, at.list, at.index) }
    invariant tournament.is_won_by(winner) and tournament.is_seated_at(lists, cuts)
    invariant tournament.is_fair(before, :forward) and tournament.is_first(winner, before, :forward)
    invariant if is_on_track {
      cuts == merged_cuts(lists, start + positions.size, before)
        and every i, at in positions { has_rank(lists, at.list, at.index, start + i, before) }
    }

    decreases count - positions.size

    proof if is_on_track { winner_is_next(tournament, winner, lists, cuts, before) }
    list = winner.seat
    items = lists[list]
    positions.push(Position { list, index: cuts[list] })
    if positions.size == count { return positions }
    cuts[list] += 1
    items.prefetch(cuts[list] + 3)
    proof some_item_is_left(lists, cuts)
    winner = if cuts[list] < items.size {
      tournament.replace(list, items[cuts[list]], before, :forward)
    } else {
      tournament.retire(list, before, :forward) else panic("there are enough items")
    }
  }
}

// Returns copies of the first `count` items after the cuts. There have to be that many.
internal fn next_items<T: Copy>(
  lists: [[T]],
  take cuts: List<Size>,
  count: Size,
  before: fn(T, T) -> Bool,
) -> List<T> {
  spec start = (old cuts).sum()
  proved require fits(lists, cuts) and start + count <= item_count(lists)
  proved require are_countable(lists)
  claim never panics except ["deep recursion"]
  claim terminates
  claim result.size == count
  spec is_on_track = are_sorted(lists, before) and old cuts == merged_cuts(lists, start, before)
  claim if is_on_track { are_merged_from(lists, start, result, before) }

  var merged = List<T>()
  if count == 0 { return merged }
  merged.reserve_exact(count)

  // Each batch begins with a look at every list, so with very many lists it has to be longer.
  batch_size = min(count, max(usual_batch, 4 * lists.size))
  shortest_cascade = trial_size + cascade_items_per_list * lists.size
  room = if batch_size < shortest_cascade { batch_size } else { buffer_size(batch_size) }
  var buffer = List<read T>.filled(room, any_item(lists))
  while merged.size < count {
    invariant fits(lists, cuts) and cuts.sum() == start + merged.size
    invariant if is_on_track {
      cuts == merged_cuts(lists, start + merged.size, before)
        and are_merged_from(lists, start, merged, before)
    }

    decreases count - merged.size

    size = min(count - merged.size, batch_size)
    if size < shortest_cascade {
      _ = merge_by_tournament(lists, edit cuts, edit buffer[..size], before)
    } else {
      turns = merge_by_tournament(lists, edit cuts, edit buffer[..trial_size], before)
      if turns * long_turn <= trial_size {
        _ = merge_by_tournament(lists, edit cuts, edit buffer[trial_size..size], before)
      } else {
        merge_by_cascade(lists, edit cuts, size - trial_size, edit buffer[trial_size..], before)
      }
    }

    spec earlier = merged
    for _copied, item in buffer[..size] {
      invariant identical(merged[..], earlier + buffer[.._copied])

      merged.push(item)
    }
  }

  merged
}

// Puts the next `count` items at the start of `buffer`, and moves the cuts past them.
fn merge_by_cascade<T>(
  lists: [[T]],
  edit cuts: [Size],
  count: Size,
  edit buffer: [read T],
  before: fn(T, T) -> Bool,
) {
  from lists
  spec start = (old cuts).sum()
  proved require fits(lists, cuts) and count >= 1 and start + count <= item_count(lists)
  proved require buffer.size >= 2 * count + count / 4 and are_countable(lists)
  proved require lists.size <= most_runs  // With more lists, no batch is long enough for a cascade.
  claim never panics except ["deep recursion"]
  claim terminates
  claim fits(lists, cuts) and cuts.sum() == start + count
  spec is_on_track = are_sorted(lists, before) and old cuts == merged_cuts(lists, start, before)
  claim if is_on_track {
    cuts == merged_cuts(lists, start + count, before)
      and are_merged_from(lists, start, buffer[..count], before)
  }

  var runs = List<Run>()
  runs.reserve(lists.size)
  ends = find_later_cuts(lists, cuts, count, before)
  for list, end in ends {
    invariant are_in_list_order(runs) and every run in runs { run.list < list }
    invariant are_gaps(runs, old cuts, ends) and cover_gaps(runs, old cuts, ends, list)
    invariant run_total(runs) == ends[..list].sum() - (old cuts)[..list].sum()

    if end > cuts[list] {
      runs.push(Run { list, start: cuts[list], size: end - cuts[list] })
    }

    cuts[list] = end
  }

  prove cuts == ends
  proof if is_on_track {
    merge_splits(lists, start, before)
    split_is_merged(lists, ends, before)
    items_from_all_lists(lists, runs, start, start + count, before)
  }

  spec ranks = Ranks { start, end: start + count }
  merge_runs(lists, runs, count, edit buffer, 0, count, proof_only(ranks), before)
}

// Fills `out` with the next items after the cuts, and moves the cuts past them. Returns how many
// turns that took, where a turn takes one list's items for as long as they tie.
fn merge_by_tournament<T>(
  lists: [[T]],
  edit cuts: [Size],
  edit out: [read T],
  before: fn(T, T) -> Bool,
) -> Int {
  from lists
  spec start = (old cuts).sum()
  proved require fits(lists, cuts) and out.size >= 1 and start + out.size <= item_count(lists)
  claim never panics
  claim terminates
  claim fits(lists, cuts) and cuts.sum() == start + out.size and 0 <= result <= out.size
  spec is_on_track = are_sorted(lists, before) and old cuts == merged_cuts(lists, start, before)
  claim if is_on_track {
    cuts == merged_cuts(lists, start + out.size, before)
      and are_merged_from(lists, start, out, before)
  }

  var tournament = tournament_at(lists, cuts), done: Size = 0, turns = 0
  var winner = tournament.play(lists.size, before, :forward) else panic("there is an item")
  loop {
    invariant 0 <= turns <= done < out.size and fits(lists, cuts) and cuts.sum() == start + done
    invariant tournament.is_won_by(winner) and tournament.is_seated_at(lists, cuts)
    invariant tournament.is_fair(before, :forward) and tournament.is_first(winner, before, :forward)
    invariant if is_on_track {
      cuts == merged_cuts(lists, start + done, before)
        and are_merged_from(lists, start, out[..done], before)
    }

    decreases out.size - done

    proof if is_on_track { winner_is_next(tournament, winner, lists, cuts, before) }
    spec done_before = done
    list = winner.seat
    items = lists[list]
    var cut = cuts[list] + 1
    out[done] = winner.item
    done += 1

    // An item that ties with the winner would win too, so it needs no matches.
    while done < out.size and cut < items.size and not compare(winner.item, items[cut], before) {
      invariant done <= out.size
        and cuts[list] < cut <= items.size
        and done - done_before == cut - cuts[list]
      invariant if is_on_track {
        has_rank(lists, list, cut - 1, start + done - 1, before)
          and merged_cuts(lists, start + done, before) == cuts.with_item_at(list, cut)
          and are_merged_from(lists, start, out[..done], before)
      }

      proof if is_on_track {
        tie_is_next(lists, list, cuts[list], cut, start + done, before)
      }

      out[done] = items[cut]
      done += 1
      cut += 1
    }

    cuts[list] = cut
    turns += 1
    if done == out.size { return turns }
    items.prefetch(cut + 3)
    proof some_item_is_left(lists, cuts)
    winner = if cut < items.size {
      tournament.replace(list, items[cut], before, :forward)
    } else {
      tournament.retire(list, before, :forward) else panic("there are enough items")
    }
  }
}
