import timesets { FeedError, InputError, Leftover, LiveMatcher }
import ./list_ids { a, b, t }

const wild = 1_000_000_000_000
const lowest = Int.min_value()
const highest = Int.max_value()

test "a wild time is refused, and matching goes on" {
  var matcher = LiveMatcher(2, 10, longest_jump: 1000)
  matcher.feed(a, 0)
  matcher.feed(b, 2)
  expect matcher.feed(a, wild) fails :too_far_ahead(:required(0), 0)
  matcher.feed(b, 35)
  expect matcher.feed(a, 66) == 1
  matcher.feed(b, 68)

  matching = matcher.finish()
  expect matching.sets.map(set => set.required) == [[0, 0], [1, 2]]
  expect matching.leftovers == [Leftover { list: b, index: 1, time: 35, reason: :no_partner(0) }]
}

test "with no longest jump, a wild time is accepted and shuts its list out" {
  var matcher = LiveMatcher(2, 10)
  matcher.feed(a, 0)
  matcher.feed(b, 2)
  expect matcher.feed(a, wild) == 1
  matcher.feed(b, 35)
  expect matcher.feed(a, 66) fails :too_early(:required(0), 1_000_000_000_000)
}

test "a jump goes by stamped times, and a promise bridges a true gap" {
  var matcher = LiveMatcher(1, 10, delays: Map.of_pairs([(a, 80)]), longest_jump: 1000)
  expect matcher.feed(a, 5000) == 0
  expect matcher.feed(a, 6000) == 1
  expect matcher.feed(a, 7001) fails :too_far_ahead(:required(0), 6000)
  expect matcher.feed(a, 5999) fails :too_early(:required(0), 6000)
  matcher.promise(a, 50_000)
  expect matcher.feed(a, 51_001) fails :too_far_ahead(:required(0), 50_000)
  expect matcher.feed(a, 50_400) == 2
}

test "a wild time within the longest jump is accepted, and earlier readings are then refused" {
  var matcher = LiveMatcher(1, 10, longest_jump: 1000)
  matcher.feed(a, 0)
  expect matcher.feed(a, 900) == 1
  expect matcher.feed(a, 33) fails :too_early(:required(0), 900)
  expect matcher.feed(a, 899) fails :too_early(:required(0), 900)
  expect matcher.feed(a, 900) == 2
}

test "a jump is measured from the list's own clock, however far the others have come" {
  var matcher = LiveMatcher(2, 10, longest_jump: 1000)
  for (list, time) in [(a, 0), (b, 0), (a, 900), (a, 1800)] { matcher.feed(list, time) }

  expect matcher.feed(b, 1800) fails :too_far_ahead(:required(1), 0)
  expect matcher.feed(b, 1801) fails :too_far_ahead(:required(1), 0)
  matcher.promise(b, 1800)
  expect matcher.feed(b, 1801) == 1

  matching = matcher.finish()
  expect matching.sets.map(set => set.required) == [[0, 0], [2, 1]]
  expect matching.leftovers == [Leftover { list: a, index: 1, time: 900, reason: :no_partner(1) }]
}

test "a promise limits a list's first reading, even an optional list's" {
  var matcher = LiveMatcher(1, 10, optional_lists: 1, longest_jump: 0)
  matcher.promise_all(100)
  expect matcher.feed(t, 101) fails :too_far_ahead(:optional(0), 100)
  expect matcher.feed(t, 100) == 0
}

test "a wild first reading or promise still shuts a list out" {
  var matcher = LiveMatcher(2, 10, longest_jump: 1000)
  matcher.feed(a, wild)
  matcher.feed(b, 0)
  matcher.promise(b, wild)
  expect matcher.feed(a, 33) fails :too_early(:required(0), 1_000_000_000_000)
  expect matcher.feed(b, 33) fails :too_early(:required(1), 1_000_000_000_000)
}

test "a clock that's still the least Int has no limit, even after a reading or a promise" {
  var matcher = LiveMatcher(2, 10, longest_jump: 0)
  matcher.promise_all(lowest)
  matcher.feed(a, lowest)
  expect matcher.feed(a, highest) == 1
  matcher.feed(b, lowest + 1)
  expect matcher.feed(b, lowest + 2) fails :too_far_ahead(:required(1), _)
}

test "a jump can be longer than an Int can say, and a limit can be past the last Int" {
  var matcher = LiveMatcher(1, 10, longest_jump: highest)
  matcher.feed(a, -1)
  expect matcher.feed(a, highest) fails :too_far_ahead(:required(0), -1)
  expect matcher.feed(a, highest - 1) == 1
  expect matcher.feed(a, highest) == 2
}

test "any other refusal is given before one for a jump" {
  var matcher = LiveMatcher(1, 10, delays: Map.of_pairs([(a, -1)]), longest_jump: 1000)
  matcher.feed(a, 0)
  expect matcher.feed(b, wild) fails :no_such_list(:required(1))
  expect matcher.feed(a, highest) fails :out_of_range(:required(0))
  expect matcher.feed(a, highest - 1) fails :too_far_ahead(:required(0), 0)
}

test "a negative longest jump is refused, if nothing else is wrong" {
  expect LiveMatcher(1, 10, longest_jump: -1) fails :negative_jump
  expect LiveMatcher(0, 10, longest_jump: -1) fails :no_required_list
  expect LiveMatcher(1, -1, longest_jump: -1) fails :negative_spread
  expect LiveMatcher(1, 10, 0, Map.of_pairs([(b, 80)]), -1) fails :no_list_for_delay(:required(1))
}

test "a refusal for a jump says what's wrong" {
  expect "{InputError.negative_jump}" == "the longest jump can't be negative"
  expect "{FeedError.too_far_ahead(b, 20)}"
    == "the reading for required list 1 is too far ahead of its clock, 20"
}
