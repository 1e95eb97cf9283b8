// Attaches the items of an optional list to sets that are already formed.
//
// The searches here rely on the spans being in order: neither end of one is earlier than the same
// end of the one before. Attaching keeps them so, because an item that would stretch a set past a
// neighbor with no item is closer to that neighbor, and goes there.

import ../rules { moves_forward }
import ./span { Span }

// A set, and the item that's attached to it.
data Pair { set: Int, item: Int }

// Returns each set's item, if it gets one. As many sets as possible do, and then each pair is made
// as close as the pairs beside it allow, from the last one back, just as sets are tightened.
pub fn attachments(spans: [Span], times: [Int], max_spread: Int) -> List<Size?> {
  claim result.size == spans.size and moves_forward(result)
  claim every set in 0..spans.size {
    if result[set] is some(item) { can_attach(spans, times, max_spread, set, item) }
  }

  var items: List<Size?> = List.filled(spans.size, none)
  var next = Pair { set: spans.size, item: times.size }
  earliest = earliest_pairs(spans, times, max_spread)
  for first in reverse earliest {
    invariant every set in 0..spans.size {
      if items[set] is some(item) {
        set >= next.set and item >= next.item and can_attach(spans, times, max_spread, set, item)
      }
    }

    next = closest_pair(spans, times, max_spread, first, next)
    items[next.set] = next.item
  }

  items
}

// Returns the spans that the sets have with those items attached.
pub fn widened(spans: [Span], times: [Int], items: [Size?]) -> List<Span> {
  List.filled_by(spans.size, set => {
    if items[set] is some(item) { spans[set].including(times[item]) } else { spans[set] }
  })
}

fn earliest_pairs(spans: [Span], times: [Int], max_spread: Int) -> List<Pair> {
  claim every pair in result { can_attach(spans, times, max_spread, pair.set, pair.item) }
  claim every at in 1..result.size {
    result[at - 1].set < result[at].set and result[at - 1].item < result[at].item
  }

  var pairs = List<Pair>(), item: Size = 0
  for set, span in spans {
    while item < times.size and span.is_too_late_for(times[item], max_spread) { item += 1 }
    if item < times.size and span.admits(times[item], max_spread) {
      pairs.push(Pair { set, item })
      item += 1
    }
  }

  pairs
}

// Returns the closest pair from `first` up to, but not including, `end`. It has the set or the item
// of `first`, since otherwise there would be room for one more pair than is possible.
fn closest_pair(spans: [Span], times: [Int], max_spread: Int, first: Pair, end: Pair) -> Pair {
  proved require can_attach(spans, times, max_spread, first.set, first.item)
  proved require first.set < end.set <= spans.size and first.item < end.item <= times.size
  claim first.set <= result.set < end.set and first.item <= result.item < end.item
  claim can_attach(spans, times, max_spread, result.set, result.item)

  // The first item that's after the set's middle, and the first set whose middle is after the item.
  // The closest is one of those, or comes just before one.
  (span, time) = (spans[first.set], times[first.item])
  item = first.item + times[first.item..end.item].partition_point(each => span.offset_of(each) <= 0)
  set = first.set + spans[first.set..end.set].partition_point(each => each.offset_of(time) >= 0)
  candidates = [
    Pair { set: first.set, item: item - 1 },
    Pair { set: first.set, item },
    Pair { set: set - 1, item: first.item },
    Pair { set, item: first.item },
  ]

  var best = first
  for pair in candidates {
    if not is_between(first, pair, end) { continue }
    if not spans[pair.set].admits(times[pair.item], max_spread) { continue }

    // The later candidate has to win a tie, or the spans could end up out of order.
    if distance(spans, times, pair) <= distance(spans, times, best) { best = pair }
  }

  best
}

fn is_between(first: Pair, pair: Pair, end: Pair) -> Bool {
  pair != first and first.set <= pair.set < end.set and first.item <= pair.item < end.item
}

fn distance(spans: [Span], times: [Int], pair: Pair) -> i128 {
  spans[pair.set].offset_of(times[pair.item]).abs()
}

pub spec fn can_attach(spans: [Span], times: [Int], max_spread: Int, set: Int, item: Int) -> Bool {
  0 <= set < spans.size
    and 0 <= item < times.size
    and max(spans[set].latest, times[item]) - min(spans[set].earliest, times[item]) <= max_spread
}
