// The terms for claims about optional items. Like those in rules.stet, they're never compiled, and
// call none of the code that they judge.

import ./matching/attach { Pair }
import ./matching/span { Span }
import ./rules { has_one_from_each, optional_column }
import ./timesets { Leftover, Reason, TimeSet }

// A set with this span would be within the allowed spread with another member at this time.
pub spec fn has_room(span: Span, time: Int, max_spread: Int) -> Bool {
  max(span.latest, time) - min(span.earliest, time) <= max_spread
}

pub spec fn can_attach(spans: [Span], times: [Int], max_spread: Int, set: Int, item: Int) -> Bool {
  0 <= set < spans.size and 0 <= item < times.size and has_room(spans[set], times[item], max_spread)
}

pub spec fn precedes(first: Pair, second: Pair) -> Bool {
  first.set < second.set and first.item < second.item
}

// Each item fits its set, and a later set has a later item.
pub spec fn are_valid_pairs(spans: [Span], times: [Int], max_spread: Int, pairs: [Pair]) -> Bool {
  (every at in 0..pairs.size {
    can_attach(spans, times, max_spread, pairs[at].set, pairs[at].item)
  }) and every at in 1..pairs.size { precedes(pairs[at - 1], pairs[at]) }
}

// There's no valid way to give more sets an item.
pub spec fn is_attached_most(spans: [Span], times: [Int], max_spread: Int, items: [Size?]) -> Bool {
  every rival: List<Pair> {
    if are_valid_pairs(spans, times, max_spread, rival) {
      rival.size <= items.count(item => item is not none)
    }
  }
}

// Twice the distance from the middle of the set to the item, so that nothing has to be rounded.
pub spec fn from_middle(spans: [Span], times: [Int], set: Int, item: Int) -> Int {
  if not (0 <= set < spans.size and 0 <= item < times.size) { return 0 }
  (2 * times[item] - spans[set].earliest - spans[set].latest).abs()
}

// Whether this pair could replace a set's attachment without moving any of the others.
pub spec fn could_replace(items: [Size?], set: Int, pair: Pair) -> Bool {
  every other in 0..items.size {
    if items[other] is some(item) {
      (if other < set { other < pair.set and item < pair.item })
        and (if other > set { other > pair.set and item > pair.item })
    }
  }
}

// No attachment could be closer, by another item or another set, unless one beside it moved.
pub spec fn is_attached_closest(
  spans: [Span],
  times: [Int],
  max_spread: Int,
  items: [Size?],
) -> Bool {
  every set in 0..items.size {
    every other: Pair {
      if items[set] is some(item)
          and can_attach(spans, times, max_spread, other.set, other.item)
          and could_replace(items, set, other) {
        from_middle(spans, times, set, item) <= from_middle(spans, times, other.set, other.item)
      }
    }
  }
}

// The span of each set's required members.
pub spec fn required_spans(required: [List<Int>], sets: [TimeSet]) -> [Span] {
  sets.map(set => required_span(required, set.required))
}

pub spec fn required_span(required: [List<Int>], picks: [Size]) -> Span {
  if not has_one_from_each(required, picks) { return Span { earliest: 0, latest: 0 } }
  times = range_list(0, required.size).map(list => required[list][picks[list]])
  Span { earliest: times.min() else 0, latest: times.max() else 0 }
}

// What those spans become with the sets' members from the optional lists before this one.
pub spec fn spans_before(
  spans: [Span],
  optional: [List<Int>],
  sets: [TimeSet],
  list: Int,
) -> [Span] {
  if list <= 0 or list > optional.size { return spans }
  with_items(
    spans_before(spans, optional, sets, list - 1),
    optional[list - 1],
    optional_column(sets, list - 1),
  )
}

pub spec fn with_items(spans: [Span], times: [Int], items: [Size?]) -> [Span] {
  range_list(0, spans.size).map(set => {
    if set < items.size and items[set] is some(item) and item < times.size {
      with_member(spans[set], times[item])
    } else {
      spans[set]
    }
  })
}

spec fn with_member(span: Span, time: Int) -> Span {
  // A proof's numbers have no limit, though no caller can pass a time outside this range.
  if not (Int.min_value() <= time <= Int.max_value()) { return span }
  Span { earliest: min(span.earliest, time), latest: max(span.latest, time) }
}

// Each optional list is attached as well as it can be, given those before it.
pub spec fn are_best_attached(
  spans: [Span],
  optional: [List<Int>],
  sets: [TimeSet],
  max_spread: Int,
) -> Bool {
  every list in 0..optional.size {
    is_best_attached(
      spans_before(spans, optional, sets, list),
      optional[list],
      max_spread,
      optional_column(sets, list),
    )
  }
}

pub spec fn is_best_attached(spans: [Span], times: [Int], max_spread: Int, items: [Size?]) -> Bool {
  opaque
  is_attached_most(spans, times, max_spread, items)
    and is_attached_closest(spans, times, max_spread, items)
}

// No set that has no item from this list has room for one of its unused items.
pub spec fn leaves_no_room(spans: [Span], times: [Int], max_spread: Int, items: [Size?]) -> Bool {
  items.size == spans.size and every set in 0..spans.size {
    every item in 0..times.size {
      if items[set] is none and not items.has(some(item)) {
        not has_room(spans[set], times[item], max_spread)
      }
    }
  }
}

// The span that each set reports, with all of its members.
pub spec fn whole_spans(sets: [TimeSet]) -> [Span] {
  sets.map(
    set => with_member(
      Span { earliest: set.earliest, latest: set.earliest },
      set.earliest + set.spread,
    )
  )
}

// The reason is true of an item at this time, given the spans of the sets' required members, and
// the sets' items from its list.
pub spec fn is_optional_reason(
  spans: [Span],
  items: [Size?],
  time: Int,
  max_spread: Int,
  reason: Reason,
) -> Bool {
  any_in_reach = any set in 0..spans.size { has_room(spans[set], time, max_spread) }
  any_vacant = any set in 0..spans.size {
    set < items.size and items[set] is none and has_room(spans[set], time, max_spread)
  }

  match reason {
    :no_set_in_reach => not any_in_reach
    :sets_already_served => any_in_reach and not any_vacant
    :crowded_out => any_vacant
    :no_partner(_) | :partners_taken(_) | :partners_too_far_apart => false
  }
}

pub spec fn has_optional_reason(
  spans: [Span],
  sets: [TimeSet],
  max_spread: Int,
  leftover: Leftover,
) -> Bool {
  leftover.list is :optional(list)
    and is_optional_reason(
      spans,
      optional_column(sets, list),
      leftover.time,
      max_spread,
      leftover.reason,
    )
}
