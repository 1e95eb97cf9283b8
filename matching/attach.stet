// Attaches the items of an optional list to sets that are already formed.
//
// The searches here rely on the spans being in order. Attaching keeps them so, because an item that
// would stretch a set past a neighbor with no item is closer to that neighbor, and goes there.

part attach_proofs

import ../attachment_rules {
  are_valid_pairs, can_attach, could_replace, from_middle, has_room, is_attached_closest,
  is_attached_most, is_best_attached, leaves_no_room, precedes, with_items,
}
import ../rules { is_ascending, moves_forward }
import ./span { Span, are_in_order }

// A set, and the item that's attached to it.
pub data Pair { set: Int, item: Int }

// Returns each set's item, if it gets one. As many sets as possible do, and then each pair is made
// as close as the pairs beside it allow.
pub fn attachments(spans: [Span], times: [Int], max_spread: Int) -> List<Size?> {
  proved require are_in_order(spans, max_spread) and is_ascending(times)
  claim can_attach_all(spans, times, max_spread, result) and moves_forward(result)
  claim passes_no_neighbor(spans, times, result)
  claim is_best_attached(spans, times, max_spread, result)
  claim leaves_no_room(spans, times, max_spread, result)

  earliest = earliest_pairs(spans, times, max_spread)
  pairs = brought_closer(spans, times, max_spread, earliest)
  items = items_by_set(pairs, spans.size)
  proof neighbors_are_not_passed(spans, times, max_spread, earliest, pairs, items)
  proof none_has_more_pairs(spans, times, max_spread, earliest, items)
  proof none_is_closer(spans, times, max_spread, earliest, pairs, items)
  proof no_room_is_left(spans, times, max_spread, earliest, pairs, items)
  items
}

// Returns the spans that the sets have with those items attached.
pub fn widened(
  spans: [Span],
  times: [Int],
  items: [Size?],
  max_spread: ProofOnly<Int>,
) -> List<Span> {
  proved require are_in_order(spans, max_spread) and is_ascending(times)
  proved require can_attach_all(spans, times, max_spread, items) and moves_forward(items)
  proved require passes_no_neighbor(spans, times, items)
  claim result == with_items(spans, times, items)
  claim are_in_order(result, max_spread)

  List.filled_by(spans.size, set => {
    if items[set] is some(item) { spans[set].including(times[item]) } else { spans[set] }
  })
}

fn earliest_pairs(spans: [Span], times: [Int], max_spread: Int) -> List<Pair> {
  proved require are_in_order(spans, max_spread) and is_ascending(times)
  claim are_earliest_pairs(spans, times, max_spread, result)

  var pairs = List<Pair>(), item: Size = 0
  for set, span in spans {
    invariant pairs.size == 0
      or (pairs[pairs.size - 1].set < set and pairs[pairs.size - 1].item < item)

    // The sets and items that have been passed over couldn't be in the next pair.
    invariant skips_no_pair(spans, times, max_spread, pairs, pairs.size, Pair { set, item })

    while item < times.size and span.is_too_late_for(times[item], max_spread) { item += 1 }

    if item < times.size and span.admits(times[item], max_spread) {
      pairs.push(Pair { set, item })
      item += 1
    }
  }

  pairs
}

// Works from the last pair back, just as sets are tightened.
fn brought_closer(spans: [Span], times: [Int], max_spread: Int, earliest: [Pair]) -> List<Pair> {
  proved require are_in_order(spans, max_spread) and is_ascending(times)
  proved require are_earliest_pairs(spans, times, max_spread, earliest)
  claim are_settled(spans, times, max_spread, earliest, result)

  var pairs = copy earliest, end = Pair { set: spans.size, item: times.size }
  for at in reverse 0..pairs.size {
    invariant pairs.size == earliest.size and end == pair_or_end(spans, times, pairs, at)
    invariant every done in at..pairs.size {
      is_settled(
        spans,
        times,
        max_spread,
        earliest[done],
        pairs[done],
        pair_or_end(spans, times, pairs, done + 1),
      )
    }

    end = closest_pair(spans, times, max_spread, earliest[at], end)
    pairs[at] = end
  }

  pairs
}

fn items_by_set(pairs: [Pair], sets: Size) -> List<Size?> {
  proved require are_ascending_pairs(pairs)
  proved require every pair in pairs { 0 <= pair.set < sets and 0 <= pair.item <= Size.largest() }
  claim result.size == sets and has_just(result, pairs)
  claim result.count(item => item is not none) == pairs.size

  var items: List<Size?> = List.filled(sets, none)
  for pair in pairs { items[pair.set] = pair.item }

  items
}

// Returns the closest pair from `first` up to, but not including, `end`. It has the set or the item
// of `first`, since otherwise there would be room for one more pair than is possible.
fn closest_pair(spans: [Span], times: [Int], max_spread: Int, first: Pair, end: Pair) -> Pair {
  proved require are_in_order(spans, max_spread) and is_ascending(times)
  proved require can_attach(spans, times, max_spread, first.set, first.item)
  proved require first.set < end.set <= spans.size and first.item < end.item <= times.size
  proved require has_no_pair_between(spans, times, max_spread, first, end)
  claim is_settled(spans, times, max_spread, first, result, end)

  // The first item that's after the set's middle, and the first set whose middle is after the item.
  // The closest is one of those, or comes just before one.
  (span, time) = (spans[first.set], times[first.item])
  item = first.item + times[first.item..end.item].partition_point(each => span.offset_of(each) <= 0)
  set = first.set + spans[first.set..end.set].partition_point(each => each.offset_of(time) >= 0)
  prove every other in first.item..end.item {
    (other < item) == (span.offset_of(times[other]) <= 0)
  }

  prove every other in first.set..end.set { (other < set) == (spans[other].offset_of(time) >= 0) }

  candidates = [
    Pair { set: first.set, item: item - 1 },
    Pair { set: first.set, item },
    Pair { set: set - 1, item: first.item },
    Pair { set, item: first.item },
  ]

  var best = first
  for pair in candidates {
    if not is_between(first, pair, end) { continue }
    if not spans[pair.set].admits(times[pair.item], max_spread) { continue }

    // The later candidate has to win a tie, or the spans could end up out of order.
    if distance(spans, times, pair) <= distance(spans, times, best) { best = pair }
  }

  // Of the pairs with `first`'s set or its item, none is closer than the candidate on its side.
  prove every other in first.item..end.item {
    if can_attach(spans, times, max_spread, first.set, other) {
      from_middle(spans, times, best.set, best.item) <= from_middle(spans, times, first.set, other)
    }
  } by {
    prove can_attach(
      spans,
      times,
      max_spread,
      first.set,
      if other < item { item - 1 } else { item },
    )
  }

  prove every other in first.set..end.set {
    if can_attach(spans, times, max_spread, other, first.item) {
      from_middle(spans, times, best.set, best.item) <= from_middle(spans, times, other, first.item)
    }
  } by {
    prove can_attach(spans, times, max_spread, if other < set { set - 1 } else { set }, first.item)
  }

  // If the item were later than the next set, that set would have room for it, and be no further.
  spec moved = Pair { set: best.set + 1, item: best.item }
  prove if moved.set < end.set and times[best.item] > spans[moved.set].latest {
    can_attach(spans, times, max_spread, moved.set, moved.item)
      and best.item == first.item
      and moved.set < set
      and can_attach(spans, times, max_spread, set - 1, first.item)
  }

  best
}

fn is_between(first: Pair, pair: Pair, end: Pair) -> Bool {
  pair != first and first.set <= pair.set < end.set and first.item <= pair.item < end.item
}

fn distance(spans: [Span], times: [Int], pair: Pair) -> i128 {
  spans[pair.set].offset_of(times[pair.item]).abs()
}

pub spec fn can_attach_all(spans: [Span], times: [Int], max_spread: Int, items: [Size?]) -> Bool {
  items.size == spans.size and every set in 0..spans.size {
    if items[set] is some(item) { can_attach(spans, times, max_spread, set, item) }
  }
}

// No item stretches its set past a neighbor that has no item.
pub spec fn passes_no_neighbor(spans: [Span], times: [Int], items: [Size?]) -> Bool {
  items.size == spans.size and every set in 0..spans.size {
    if items[set] is some(item) {
      item < times.size
        and (if set > 0 and items[set - 1] is none { spans[set - 1].earliest <= times[item] })
        and (if set + 1 < spans.size and items[set + 1] is none {
          times[item] <= spans[set + 1].latest
        })
    }
  }
}
