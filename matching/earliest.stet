// Forms as many sets as the required lists allow.

import ../rules {
  all_ascending, are_valid, fits, follows, has_one_from_each, is_at_or_before, is_most_possible,
}
import ./picks { Picks, earliest_list, span_of }

// Takes each set as early as it can be, which leaves the most items for the sets after it.
pub fn earliest_sets(lists: [List<Int>], max_spread: Int) -> List<Picks> {
  proved require lists.size > 0 and all_ascending(lists)
  claim are_valid(lists, result, max_spread)
  claim are_earliest(lists, result, max_spread)
  claim is_most_possible(lists, result.size, max_spread)

  var sets = List<Picks>(), next: Picks = List.filled(lists.size, 0)
  while has_items_at(lists, next) {
    invariant next.size == lists.size and follows(sets, sets.size, next)
    invariant skips_nothing(lists, sets, sets.size, next, max_spread)
    decreases items_left(lists, next, lists.size)

    spec before = next
    if span_of(lists, next).spread() <= max_spread {
      sets.push(next)
      next = next.map(index => index + 1)
    } else {
      // The earliest item is too early for all that's left of the list with the latest one.
      next[earliest_list(lists, next)] += 1
    }

    proof fewer_left(lists, before, next, lists.size)
  }

  proof none_has_more(lists, sets, next, max_spread)
  sets
}

pub fn has_items_at(lists: [List<Int>], next: [Size]) -> Bool {
  every list in 0..lists.size { next[list] < lists[list].size }
}

// Nothing that fits and follows the first `count` sets is earlier than `next`, in any list.
pub spec fn skips_nothing(
  lists: [List<Int>],
  sets: [Picks],
  count: Int,
  next: [Size],
  max_spread: Int,
) -> Bool {
  every picks: Picks {
    if fits(lists, picks, max_spread) and follows(sets, count, picks) {
      is_at_or_before(next, picks)
    }
  }
}

pub spec fn are_earliest(lists: [List<Int>], sets: [Picks], max_spread: Int) -> Bool {
  every at in 0..sets.size { skips_nothing(lists, sets, at, sets[at], max_spread) }
}

// If a rival had another set, that one could follow ours too, but a list has run out.
pub proof fn none_has_more(lists: [List<Int>], sets: [Picks], next: [Size], max_spread: Int) {
  require are_earliest(lists, sets, max_spread)
  require skips_nothing(lists, sets, sets.size, next, max_spread)
  require next.size == lists.size <= Size.max_items() and not has_one_from_each(lists, next)
  claim is_most_possible(lists, sets.size, max_spread)

  prove every rival: List<Picks> {
    if are_valid(lists, rival, max_spread) { rival.size <= sets.size }
  } by {
    stays_ahead(lists, sets, rival, min(sets.size, rival.size), max_spread)

    // Ours stay ahead of the rival's, so its extra set would follow them.
    prove if rival.size > sets.size {
      fits(lists, rival[sets.size], max_spread) and follows(sets, sets.size, rival[sets.size])
    }
  }
}

// No other way of forming sets gets through `count` of them sooner, in any list.
proof fn stays_ahead(
  lists: [List<Int>],
  sets: [Picks],
  rival: [Picks],
  count: Int,
  max_spread: Int,
) {
  require are_earliest(lists, sets, max_spread), are_valid(lists, rival, max_spread)
  require 0 <= count <= sets.size, count <= rival.size, lists.size <= Size.max_items()
  claim count == 0 or is_at_or_before(sets[count - 1], rival[count - 1])
  decreases count

  if count > 0 { stays_ahead(lists, sets, rival, count - 1, max_spread) }
}

// How many items the first `count` lists have from `next` on.
pub spec fn items_left(lists: [List<Int>], next: [Size], count: Int) -> Int {
  claim result >= 0

  if count <= 0 or count > lists.size or count > next.size { return 0 }
  items_left(lists, next, count - 1) + max(lists[count - 1].size - next[count - 1], 0)
}

pub proof fn fewer_left(lists: [List<Int>], before: [Size], after: [Size], count: Int) {
  require has_one_from_each(lists, before), is_at_or_before(before, after), 0 <= count <= lists.size
  claim items_left(lists, after, count) <= items_left(lists, before, count)
  claim if any list in 0..count { before[list] < after[list] } {
    items_left(lists, after, count) < items_left(lists, before, count)
  }

  decreases count

  if count > 0 { fewer_left(lists, before, after, count - 1) }
}
