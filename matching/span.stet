// The stretch of time that a set covers, from its earliest member to its latest.

pub data Span { earliest: Int, latest: Int }

// This is an i128 because two Ints can be further apart than an Int can say.
pub fn Span.spread(self) -> i128 { i128(@latest) - @earliest }
