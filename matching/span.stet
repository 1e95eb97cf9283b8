// The stretch of time that a set covers, from its earliest member to its latest.

pub data Span { earliest: Int, latest: Int }

// This is an i128 because two Ints can be further apart than an Int can say.
pub fn Span.spread(self) -> i128 { i128(@latest) - @earliest }

pub fn Span.including(self, time: Int) -> Span {
  Span { earliest: min(@earliest, time), latest: max(@latest, time) }
}

// Whether the set would be within the allowed spread with another member at this time.
pub fn Span.admits(self, time: Int, max_spread: Int) -> Bool {
  @including(time).spread() <= max_spread
}

// Whether the set ends too long after this time to have a member at it.
pub fn Span.is_too_late_for(self, time: Int, max_spread: Int) -> Bool {
  i128(@latest) - time > max_spread
}

// How far a time is after the middle of the span. It's doubled, so that nothing has to be rounded.
pub fn Span.offset_of(self, time: Int) -> i128 { 2 * i128(time) - @earliest - @latest }

// Each span is within the allowed spread, and neither of its ends is earlier than the same end of a
// span before it. Every search among spans relies on this.
pub spec fn are_in_order(spans: [Span], max_spread: Int) -> Bool {
  (every at in 0..spans.size { 0 <= spans[at].latest - spans[at].earliest <= max_spread })
    and every later in 0..spans.size {
      every earlier in 0..later { is_no_later(spans[earlier], spans[later]) }
    }
}

pub spec fn is_no_later(first: Span, second: Span) -> Bool {
  first.earliest <= second.earliest and first.latest <= second.latest
}

pub proof fn neighbors_give_order(spans: [Span], max_spread: Int) {
  require every at in 0..spans.size { 0 <= spans[at].latest - spans[at].earliest <= max_spread }
  require every at in 1..spans.size { is_no_later(spans[at - 1], spans[at]) }
  claim are_in_order(spans, max_spread)
}
