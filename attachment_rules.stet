// The terms for claims about optional items. Like those in rules.stet, they're never compiled, and
// call none of the code that they judge.

import ./matching/attach { Pair }
import ./matching/span { Span }

// A set with this span would be within the allowed spread with another member at this time.
pub spec fn has_room(span: Span, time: Int, max_spread: Int) -> Bool {
  max(span.latest, time) - min(span.earliest, time) <= max_spread
}

pub spec fn can_attach(spans: [Span], times: [Int], max_spread: Int, set: Int, item: Int) -> Bool {
  0 <= set < spans.size and 0 <= item < times.size and has_room(spans[set], times[item], max_spread)
}

pub spec fn precedes(first: Pair, second: Pair) -> Bool {
  first.set < second.set and first.item < second.item
}

// Each item fits its set, and a later set has a later item.
pub spec fn are_valid_pairs(spans: [Span], times: [Int], max_spread: Int, pairs: [Pair]) -> Bool {
  (every at in 0..pairs.size {
    can_attach(spans, times, max_spread, pairs[at].set, pairs[at].item)
  }) and every at in 1..pairs.size { precedes(pairs[at - 1], pairs[at]) }
}
