import timesets { FeedError, Leftover, ListId, LiveMatcher, Matching, Ready, TimeSet }
import ./list_ids { a, b, t }

const nothing = Ready { sets: [], leftovers: [] }

fn feed_all(edit matcher: LiveMatcher, readings: [(ListId, Int)]) {
  for (list, time) in readings { matcher.feed(list, time) }
}

fn members(sets: [TimeSet]) -> List<List<Size>> { sets.map(set => set.required) }

// One of A's items, for which B has no item in reach.
fn unpartnered(index: Size, time: Int) -> Leftover {
  Leftover { list: a, index, time, reason: :no_partner(1) }
}

test "a run needs a required list, and a spread that isn't negative" {
  expect LiveMatcher(0, 5, optional_lists: 1) fails :no_required_list
  expect LiveMatcher(1, -1) fails :negative_spread
  expect LiveMatcher(0, -1) fails :no_required_list
}

test "a run with no readings finishes with nothing" {
  expect LiveMatcher(2, 0, optional_lists: 1).finish()
    == Matching { sets: [], leftovers: [], holdups: [0, 0], sets_lost: [0, 0], bottleneck: none }
}

test "a refused reading or promise changes nothing, and the run goes on" {
  var matcher = LiveMatcher(1, 0)
  expect matcher.feed(a, 10) == 0
  expect matcher.feed(a, 5) fails :too_early(:required(0), 10)
  expect matcher.feed(a, 10) == 1
  matcher.promise(a, 20)
  matcher.promise(a, 12)
  expect matcher.feed(a, 15) fails :too_early(:required(0), 20)
  expect matcher.feed(b, 30) fails :no_such_list(:required(1))
  expect matcher.promise(t, 30) fails :no_such_list(:optional(0))
  expect matcher.feed(a, 20) == 2
  expect matcher.held() == 3

  matching = matcher.finish()
  expect matching.sets.map(set => set.earliest) == [10, 10, 20] and matching.leftovers.is_empty()
}

test "readings that are sent twice count twice" {
  var matcher = LiveMatcher(2, 10)
  feed_all(edit matcher, [(a, 0), (b, 2), (a, 0), (b, 2)])

  matching = matcher.finish()
  expect members(matching.sets) == [[0, 0], [1, 1]] and matching.leftovers.is_empty()
  expect matching.sets.all(set => set.earliest == 0 and set.spread == 2)
}

test "a required list that doesn't exist isn't taken for an optional one" {
  var matcher = LiveMatcher(1, 0, optional_lists: 1)
  expect matcher.feed(b, 0) fails :no_such_list(:required(1))
  expect matcher.feed(:optional(1), 0) fails :no_such_list(:optional(1))
  expect matcher.feed(t, 0) == 0
}

test "a promise for every list moves just the clocks that are behind it" {
  var matcher = LiveMatcher(2, 0, optional_lists: 1)
  matcher.feed(b, 50)
  matcher.promise_all(20)
  expect matcher.feed(a, 19) fails :too_early(:required(0), 20)
  expect matcher.feed(b, 49) fails :too_early(:required(1), 50)
  expect matcher.feed(t, 19) fails :too_early(:optional(0), 20)
}

test "a refusal says what's wrong" {
  expect "{FeedError.no_such_list(t)}" == "there's no optional list 0"
  expect "{FeedError.too_early(b, 20)}" == "required list 1 can't have a reading before 20"
  expect "{FeedError.out_of_range(b)}"
    == "the reading for required list 1, less its delay, doesn't fit in an Int"
}

test "with a wide spread, the last reading can change the first set" {
  var matcher = LiveMatcher(2, 25)
  feed_all(edit matcher, [(a, 0), (b, 20), (a, 33), (b, 53), (a, 66), (b, 86)])
  expect matcher.take_ready() == nothing
  expect matcher.held() == 6

  so_far = matcher.preview()
  expect members(so_far.sets) == [[0, 0], [1, 1], [2, 2]]
  expect so_far.leftovers.is_empty() and so_far.bottleneck is none

  matcher.feed(a, 99)
  matching = matcher.finish()
  expect members(matching.sets) == [[1, 0], [2, 1], [3, 2]]
  expect matching.sets.all(set => set.spread == 13)
  expect matching.leftovers == [Leftover { list: a, index: 0, time: 0, reason: :partners_taken(1) }]
}

test "a reading at its list's clock can still change the sets" {
  var matcher = LiveMatcher(2, 5)
  feed_all(edit matcher, [(a, 0), (a, 5), (b, 5)])
  expect matcher.take_ready() == nothing

  so_far = matcher.preview()
  expect members(so_far.sets) == [[1, 0]]
  expect so_far.leftovers == [Leftover { list: a, index: 0, time: 0, reason: :partners_taken(1) }]

  matcher.feed(b, 5)
  matching = matcher.finish()
  expect members(matching.sets) == [[0, 0], [1, 1]] and matching.leftovers.is_empty()
}

const first_set = TimeSet { required: [1, 0], optional: [none], earliest: 30, spread: 3 }
const second_set = TimeSet { required: [3, 1], optional: [0], earliest: 95, spread: 9 }
const late_temperature = Leftover { list: t, index: 1, time: 400, reason: :no_set_in_reach }

test "each set is handed out once no later reading could change it" {
  var matcher = LiveMatcher(2, 10, optional_lists: 1)
  feed_all(edit matcher, [(a, 0), (b, 30), (a, 33), (a, 66), (t, 95), (a, 100), (b, 104)])
  expect matcher.take_ready()
    == Ready { sets: [first_set], leftovers: [unpartnered(0, 0), unpartnered(2, 66)] }

  feed_all(edit matcher, [(a, 133), (t, 400)])
  expect matcher.take_ready() == nothing

  matcher.promise_all(115)
  expect matcher.take_ready() == Ready { sets: [second_set], leftovers: [] }
  expect matcher.finish() == Matching {
    sets: [],
    leftovers: [unpartnered(4, 133), late_temperature],
    holdups: [0, 3],
    sets_lost: [0, 3],
    bottleneck: 1,
  }
}

test "the lists can be fed whole, one after another, with the optional one first" {
  var matcher = LiveMatcher(2, 10, optional_lists: 1)
  feed_all(edit matcher, [(t, 95), (t, 400), (b, 30), (b, 104)])
  feed_all(edit matcher, [(a, 0), (a, 33), (a, 66), (a, 100), (a, 133)])
  expect matcher.finish() == Matching {
    sets: [first_set, second_set],
    leftovers: [unpartnered(0, 0), unpartnered(2, 66), unpartnered(4, 133), late_temperature],
    holdups: [0, 3],
    sets_lost: [0, 3],
    bottleneck: 1,
  }
}

test "a promise keeps a slow list from stalling the others" {
  var matcher = LiveMatcher(2, 2)
  feed_all(edit matcher, [(a, 0), (b, 0), (a, 10), (a, 20), (a, 30)])
  expect matcher.take_ready() == nothing

  matcher.promise(b, 30)
  ready = matcher.take_ready()
  expect members(ready.sets) == [[0, 0]]
  expect ready.leftovers == [unpartnered(1, 10), unpartnered(2, 20)]
  expect matcher.held() == 1

  matcher.feed(b, 30)
  rest = matcher.finish()
  expect members(rest.sets) == [[3, 1]] and rest.leftovers.is_empty()
  expect rest.holdups == [0, 2] and rest.sets_lost == [0, 2] and rest.bottleneck == 1
}

test "a set waits for the optional lists too" {
  var matcher = LiveMatcher(2, 5, optional_lists: 1)
  feed_all(edit matcher, [(a, 0), (b, 1), (a, 100), (b, 101)])
  expect matcher.take_ready() == nothing

  matcher.feed(t, 2)
  matcher.promise(t, 8)
  expect matcher.take_ready().sets
    == [TimeSet { required: [0, 0], optional: [0], earliest: 0, spread: 2 }]
  expect matcher.finish().sets
    == [TimeSet { required: [1, 1], optional: [none], earliest: 100, spread: 1 }]
}

fn take_at(edit matcher: LiveMatcher, time: Int) -> Ready {
  matcher.promise_all(time)
  matcher.take_ready()
}

const lone_temperature = Leftover { list: t, index: 0, time: 100, reason: :no_set_in_reach }

test "an optional leftover is ready one spread sooner than a required one" {
  var matcher = LiveMatcher(2, 10, optional_lists: 1)
  feed_all(edit matcher, [(a, 100), (t, 100)])
  expect take_at(edit matcher, 110) == nothing
  expect take_at(edit matcher, 111) == Ready { sets: [], leftovers: [lone_temperature] }
  expect matcher.held() == 1

  expect take_at(edit matcher, 120) == nothing
  expect take_at(edit matcher, 121) == Ready { sets: [], leftovers: [unpartnered(0, 100)] }
  expect matcher.held() == 0
}

test "a late optional list is waited for by its corrected clock, and its leftover is as stamped" {
  var matcher = LiveMatcher(1, 10, optional_lists: 1, delays: Map.of_pairs([(t, 50)]))
  feed_all(edit matcher, [(a, 100), (t, 100), (t, 148)])
  expect take_at(edit matcher, 160) == Ready { sets: [], leftovers: [lone_temperature] }

  set = TimeSet { required: [0], optional: [1], earliest: 98, spread: 2 }
  expect take_at(edit matcher, 161) == Ready { sets: [set], leftovers: [] }
}

test "a break is found with the widest spread, between the ends of the Ints" {
  (lowest, highest) = (Int.min_value(), Int.max_value())
  var matcher = LiveMatcher(2, highest)
  feed_all(edit matcher, [(a, lowest), (b, -1), (a, highest), (b, highest)])
  expect matcher.take_ready().sets
    == [TimeSet { required: [0, 0], optional: [], earliest: lowest, spread: highest }]
  expect matcher.finish().sets
    == [TimeSet { required: [1, 1], optional: [], earliest: highest, spread: 0 }]
}

test "a leftover's reason counts a reading in reach that was handed out before it" {
  var matcher = LiveMatcher(3, 5)
  feed_all(edit matcher, [(:required(2), 0), (a, 0), (b, 5), (a, 10)])
  matcher.promise_all(11)
  expect members(matcher.take_ready().sets) == [[0, 0, 0]]
  expect matcher.finish().leftovers
    == [Leftover { list: a, index: 1, time: 10, reason: :no_partner(2) }]
}

test "the sets lost count those that would cross a break" {
  var matcher = LiveMatcher(3, 5)
  for (list, time) in [(a, 0), (b, 5), (a, 10), (b, 15), (a, 20), (b, 25)] {
    matcher.promise_all(time)
    _ = matcher.take_ready()
    matcher.feed(list, time)
  }

  expect matcher.finish().sets_lost == [0, 0, 3]
}

test "a run with a delay is fed stamped times, and a refusal gives the stamped clock" {
  var matcher = LiveMatcher(2, 10, delays: Map.of_pairs([(b, 80)]))
  feed_all(edit matcher, [(a, 0), (b, 80), (a, 200), (b, 283)])
  expect matcher.feed(b, 250) fails :too_early(:required(1), 283)
  feed_all(edit matcher, [(a, 400), (b, 478)])

  matching = matcher.finish()
  expect matching.sets == [
    TimeSet { required: [0, 0], optional: [], earliest: 0, spread: 0 },
    TimeSet { required: [1, 1], optional: [], earliest: 200, spread: 3 },
    TimeSet { required: [2, 2], optional: [], earliest: 398, spread: 2 },
  ]

  expect matching.leftovers.is_empty()
}

test "a run can't start with a delay for a list that doesn't exist" {
  (for_b, for_t) = (Map.of_pairs([(b, 80)]), Map.of_pairs([(t, 80)]))
  expect LiveMatcher(1, 5, delays: for_b) fails :no_list_for_delay(:required(1))
  expect LiveMatcher(1, 5, delays: for_t) fails :no_list_for_delay(:optional(0))
  expect LiveMatcher(1, 5, 1, for_b) fails :no_list_for_delay(:required(1))
  expect LiveMatcher(1, -1, delays: for_b) fails :negative_spread
  expect LiveMatcher(1, -1, delays: for_t) fails :negative_spread
  expect LiveMatcher(0, 5, delays: for_b) fails :no_required_list
}

test "a promise is as stamped, so a late device's reading is waited for" {
  var matcher = LiveMatcher(2, 10, delays: Map.of_pairs([(b, 80)]))
  matcher.feed(a, 0)
  matcher.promise_all(85)
  expect matcher.take_ready() == nothing
  expect matcher.feed(b, 84) fails :too_early(:required(1), 85)

  matcher.feed(b, 85)
  matcher.promise(b, 95)
  expect matcher.take_ready() == nothing

  matcher.promise(b, 96)
  expect members(matcher.take_ready().sets) == [[0, 0]]
}

test "a preview counts readings whose partners are still to come, so its figures can fall" {
  var matcher = LiveMatcher(2, 10, delays: Map.of_pairs([(b, 80)]))
  feed_all(edit matcher, [(a, 0), (a, 33), (a, 66), (b, 80)])
  so_far = matcher.preview()
  expect so_far.leftovers == [unpartnered(1, 33), unpartnered(2, 66)]
  expect so_far.holdups == [0, 2] and so_far.sets_lost == [0, 2] and so_far.bottleneck == 1

  feed_all(edit matcher, [(b, 113), (b, 146)])
  matching = matcher.finish()
  expect members(matching.sets) == [[0, 0], [1, 1], [2, 2]]
  expect matching.holdups == [0, 0] and matching.sets_lost == [0, 0] and matching.bottleneck is none
}

test "a reading whose corrected time doesn't fit in an Int is refused, and the run goes on" {
  (lowest, highest) = (Int.min_value(), Int.max_value())
  var matcher = LiveMatcher(1, 0, 1, Map.of_pairs([(a, -1), (t, 1)]))
  expect matcher.feed(a, highest) fails :out_of_range(:required(0))
  expect matcher.feed(t, lowest) fails :out_of_range(:optional(0))
  expect matcher.feed(a, highest - 1) == 0
  expect matcher.feed(t, lowest + 1) == 0
  expect matcher.feed(t, lowest) fails :too_early(:optional(0), _)

  matching = matcher.finish()
  expect matching.sets[0].earliest == highest and matching.leftovers[0].time == lowest + 1
}

test "a promise counts even if its corrected time doesn't fit in an Int" {
  (lowest, highest) = (Int.min_value(), Int.max_value())
  var early = LiveMatcher(1, 5, delays: Map.of_pairs([(a, -10)]))
  early.feed(a, highest - 10)
  early.promise_all(highest)
  expect members(early.take_ready().sets) == [[0]]
  expect early.finish().sets.is_empty()

  var late = LiveMatcher(1, highest, delays: Map.of_pairs([(a, highest)]))
  late.promise_all(lowest)
  expect late.take_ready() == nothing
  late.feed(a, -1)
  expect late.finish().sets[0].earliest == lowest
}
