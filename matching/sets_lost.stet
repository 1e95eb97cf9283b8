// Counts the sets that each required list costs.

part sets_lost_proofs

import ../rules {
  all_ascending, are_sets_lost, are_valid, fits, follows, has_one_from_each, is_at_or_before,
  is_before, is_greatest, is_most_possible,
}
import ./earliest {
  are_earliest, fewer_left, has_items_at, items_left, none_has_more, skips_nothing,
}
import ./picks { Picks, earliest_list, span_of }
import ./timeline { Entry, covers, is_in_order, is_timeline, timeline_of }

// With no more lists than this, looking through them all is faster than sorting a timeline.
const few_lists = 4

// `formed` is the number of sets that all the lists form together.
pub fn count_sets_lost(lists: [List<Int>], formed: Size, max_spread: Int) -> List<Int> {
  proved require all_ascending(lists) and not is_most_possible(lists, formed - 1, max_spread)
  claim are_sets_lost(result, lists, formed, max_spread)

  prove every list in 0..lists.size {
    not is_most_possible(lists.without(list), formed - 1, max_spread)
  } by {
    fewer_lists_lose_nothing(lists, list, formed, max_spread)
  }

  could_gain = List.filled_by(lists.size, list => others_have_spare(lists, list, formed))
  if lists.size == 1 or not could_gain.has(true) { return List.filled(lists.size, 0) }

  timeline = if lists.size > few_lists { some(timeline_of(lists)) } else { none }
  var lost = List<Int>()
  for list in 0..lists.size {
    most = if could_gain[list] {
      most_sets_without(lists, list, timeline, max_spread)
    } else {
      formed
    }

    lost.push(most - formed)
  }

  lost
}

// Doing without a list gains nothing if another has every item in a set already.
fn others_have_spare(lists: [List<Int>], left_out: Size, formed: Size) -> Bool {
  proved require left_out < lists.size
  claim result == every times in lists.without(left_out) { times.size > formed }
  claim every max_spread: Int {
    result or is_most_possible(lists.without(left_out), formed, max_spread)
  } by {
    shortest_list_limits(lists.without(left_out), formed, max_spread)
  }

  every list in 0..lists.size { list == left_out or lists[list].size > formed }
}

fn most_sets_without(
  lists: [List<Int>],
  left_out: Size,
  timeline: List<Entry>?,
  max_spread: Int,
) -> Size {
  proved require lists.size > 1 and left_out < lists.size
  proved require all_ascending(lists)
  proved require if timeline is some(entries) { is_timeline(entries, lists) }
  proved require every times in lists.without(left_out) { times.size > 0 }
  claim is_greatest(lists.without(left_out), result, max_spread)

  others = lists[..left_out] + lists[left_out + 1..]

  // Without this step and the next, the proof takes a search that's too long for a user's project.
  proof others_stay_ascending(lists, left_out)
  if timeline is some(entries) {
    // The others' items are all in the timeline, under the numbers that their lists had before.
    proof timeline_serves_others(entries, lists, left_out)
  }

  count_sets(others, left_out, timeline, max_spread)
}

// Counts the sets that `earliest_sets` would form from the other lists. That looks through every
// list for the earliest item, which is too slow to repeat for each of many lists. For those a
// timeline says which is the earliest, so the time for an item doesn't grow with their number.
fn count_sets(
  others: [List<Int>],
  left_out: Size,
  timeline: List<Entry>?,
  max_spread: Int,
) -> Size {
  proved require others.size > 0 and every times in others { times.size > 0 }
  proved require all_ascending(others)
  proved require if timeline is some(entries) { is_timeline_of_others(entries, others, left_out) }
  claim is_greatest(others, result, max_spread)

  var count: Size = 0, next: Picks = List.filled(others.size, 0), passed: Size = 0
  var latest = span_of(others, next).latest
  spec var sets = List<Picks>()
  loop {
    invariant has_one_from_each(others, next) and count == sets.size and count <= next[0]
    invariant is_on_course(others, sets, next, max_spread) and is_latest(others, next, latest)

    // The timeline is only read once, since no next item is ever among the entries passed.
    invariant if timeline is some(entries) { has_passed(others, next, entries, passed, left_out) }
    decreases items_left(others, next, others.size)

    spec before = next
    list = if timeline is some(entries) {
      earliest_on_timeline(others, left_out, next, entries, edit passed)
    } else {
      earliest_list(others, next)
    }

    if i128(latest) - others[list][next[list]] <= max_spread {
      count += 1
      step_all(edit next)
      spec sets = sets + [before]
      if not has_items_at(others, next) { break }
      latest = span_of(others, next).latest
    } else {
      next[list] += 1
      proof skipping_keeps_course(others, sets, before, next, list, max_spread)
      if next[list] == others[list].size { break }
      latest = max(latest, others[list][next[list]])
    }

    proof fewer_left(others, before, next, others.size)
  }

  proof ends_with_greatest(others, sets, count, next, max_spread)
  count
}

// With this loop inside `count_sets`, a user's project can't prove that a call ends. Only a run of
// test/importer.sh with an empty cache shows that.
fn step_all(edit next: Picks) {
  proved require every index in next { index < Size.max_items() }
  claim next.size == old next.size
    and every list in 0..next.size { next[list] == (old next)[list] + 1 }

  for edit index in next { index += 1 }
}

// Returns which of the other lists has the earliest next item. It and `next` number those lists
// without the one that's left out. The first `passed` entries are of items that have had their
// turn.
fn earliest_on_timeline(
  others: [List<Int>],
  left_out: Size,
  next: [Size],
  timeline: [Entry],
  edit passed: Size,
) -> Size {
  proved require others.size > 0 and is_timeline_of_others(timeline, others, left_out)
  proved require has_passed(others, next, timeline, passed, left_out)
  claim has_passed(others, next, timeline, passed, left_out) and result < others.size
  claim every list in 0..others.size { others[result][next[result]] <= others[list][next[list]] }

  loop {
    decreases timeline.size - passed

    // So there's always another entry, and the first that's still a next item is the earliest.
    proof none_is_earlier(others, left_out, next, timeline, passed)
    entry = timeline[passed]
    if entry.list != left_out {
      list = if entry.list < left_out { entry.list } else { entry.list - 1 }
      if others[list][next[list]] <= entry.time { return list }
    }

    passed += 1
  }
}
