// Whole live runs, compared with the one call.

import timesets { LiveMatcher, form_sets }
import ./model { Call, OptionalLists, RequiredLists, Spread }

fn check_finish(call: Call) {
  var matcher = LiveMatcher(call.required.size, call.max_spread, call.optional.size)
  for list, times in call.optional {
    for time in times { matcher.feed(:optional(list), time) }
  }

  for list, times in call.required {
    for time in times { matcher.feed(:required(list), time) }
  }

  expect matcher.finish() == form_sets(call.required, call.max_spread, call.optional)
}

test "feeding whole lists and then finishing gives what the one call does" (
  required: RequiredLists,
  max_spread: Spread,
  optional: OptionalLists,
) {
  check_finish(Call {
    required: model.in_order(required),
    max_spread,
    optional: model.in_order(optional),
  })
}

test "so it does with many lists" (seed: u64) {
  for call in model.calls_with_many_lists(seed) { check_finish(call) }
}
