// The stretch of time that a set covers, from its earliest member to its latest.

pub data Span { earliest: Int, latest: Int }

// This is an i128 because two Ints can be further apart than an Int can say.
pub fn Span.spread(self) -> i128 { i128(@latest) - @earliest }

pub fn Span.including(self, time: Int) -> Span {
  Span { earliest: min(@earliest, time), latest: max(@latest, time) }
}

// Whether the set would be within the allowed spread with another member at this time.
pub fn Span.admits(self, time: Int, max_spread: Int) -> Bool {
  @including(time).spread() <= max_spread
}

// Whether the set ends too long after this time to have a member at it.
pub fn Span.is_too_late_for(self, time: Int, max_spread: Int) -> Bool {
  i128(@latest) - time > max_spread
}

// How far a time is after the middle of the span. It's doubled, so that nothing has to be rounded.
pub fn Span.offset_of(self, time: Int) -> i128 { 2 * i128(time) - @earliest - @latest }
