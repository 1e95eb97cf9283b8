// The searches in model.tests only take small times. These tests carry what they show to the rest.

import timesets { Leftover, Matching, TimeSet, form_sets }
import ./model { Call }

// The model's times run from -6 to 6, so this spreads them over nearly all of the Ints.
const huge_unit = Int.max_value() / 8

fn converted(lists: [List<Int>], unit: Int, origin: Int) -> List<List<Int>> {
  lists.map(times => times.map(time => origin + time * unit))
}

fn check_conversion(call: Call, unit: Int, origin: Int) {
  plain = form_sets(call.required, call.max_spread, call.optional)
  (required, optional) =
    (converted(call.required, unit, origin), converted(call.optional, unit, origin))
  expect form_sets(required, call.max_spread * unit, optional) == Matching {
    ..plain,
    sets: plain.sets.map(set => {
      TimeSet { ..set, earliest: origin + set.earliest * unit, spread: set.spread * unit }
    }),
    leftovers: plain.leftovers.map(item => Leftover { ..item, time: origin + item.time * unit }),
  }
}

test "where the clock starts makes no difference, even at the ends of the Ints" (seed: u64) {
  for call in model.calls_with_many_lists(seed) {
    for origin in [Int.min_value() + 6, -7, Int.max_value() - 6] {
      check_conversion(call, 1, origin)
    }
  }
}

test "the unit makes no difference, even if times are further apart than an Int can say" (
  seed: u64,
) {
  for call in model.calls_with_many_lists(seed) { check_conversion(call, huge_unit, 0) }
}
