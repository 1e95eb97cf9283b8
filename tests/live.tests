import timesets { FeedError, Leftover, ListId, LiveMatcher, Matching, Reason, TimeSet }

const a = ListId.required(0)
const b = ListId.required(1)
const t = ListId.optional(0)

fn feed_all(edit matcher: LiveMatcher, readings: [(ListId, Int)]) {
  for (list, time) in readings { matcher.feed(list, time) }
}

fn members(sets: [TimeSet]) -> List<List<Size>> { sets.map(set => set.required) }

test "a run needs a required list, and a spread that isn't negative" {
  expect LiveMatcher(0, 5, optional_lists: 1) fails :no_required_list
  expect LiveMatcher(1, -1) fails :negative_spread
  expect LiveMatcher(0, -1) fails :no_required_list
}

test "a run with no readings finishes with nothing" {
  expect LiveMatcher(2, 0, optional_lists: 1).finish()
    == Matching { sets: [], leftovers: [], holdups: [0, 0], sets_lost: [0, 0], bottleneck: none }
}

test "a refused reading or promise changes nothing, and the run goes on" {
  var matcher = LiveMatcher(1, 0)
  expect matcher.feed(a, 10) == 0
  expect matcher.feed(a, 5) fails :too_early(:required(0), 10)
  expect matcher.feed(a, 10) == 1
  matcher.promise(a, 20)
  matcher.promise(a, 12)
  expect matcher.feed(a, 15) fails :too_early(:required(0), 20)
  expect matcher.feed(b, 30) fails :no_such_list(:required(1))
  expect matcher.promise(t, 30) fails :no_such_list(:optional(0))
  expect matcher.feed(a, 20) == 2
  expect matcher.held() == 3

  matching = matcher.finish()
  expect matching.sets.map(set => set.earliest) == [10, 10, 20] and matching.leftovers.is_empty()
}

test "a required list that doesn't exist isn't taken for an optional one" {
  var matcher = LiveMatcher(1, 0, optional_lists: 1)
  expect matcher.feed(b, 0) fails :no_such_list(:required(1))
  expect matcher.feed(:optional(1), 0) fails :no_such_list(:optional(1))
  expect matcher.feed(t, 0) == 0
}

test "a promise for every list moves just the clocks that are behind it" {
  var matcher = LiveMatcher(2, 0, optional_lists: 1)
  matcher.feed(b, 50)
  matcher.promise_all(20)
  expect matcher.feed(a, 19) fails :too_early(:required(0), 20)
  expect matcher.feed(b, 49) fails :too_early(:required(1), 50)
  expect matcher.feed(t, 19) fails :too_early(:optional(0), 20)
}

test "a refusal says what's wrong" {
  expect "{FeedError.no_such_list(t)}" == "there's no optional list 0"
  expect "{FeedError.too_early(b, 20)}" == "required list 1 can't have a reading before 20"
}

test "with a wide spread, the last reading can change the first set" {
  var matcher = LiveMatcher(2, 25)
  feed_all(edit matcher, [(a, 0), (b, 20), (a, 33), (b, 53), (a, 66), (b, 86)])
  expect matcher.held() == 6

  so_far = matcher.preview()
  expect members(so_far.sets) == [[0, 0], [1, 1], [2, 2]]
  expect so_far.leftovers.is_empty() and so_far.bottleneck is none

  matcher.feed(a, 99)
  matching = matcher.finish()
  expect members(matching.sets) == [[1, 0], [2, 1], [3, 2]]
  expect matching.sets.all(set => set.spread == 13)
  expect matching.leftovers == [Leftover { list: a, index: 0, time: 0, reason: :partners_taken(1) }]
}

test "a reading at its list's clock can still change the sets" {
  var matcher = LiveMatcher(2, 5)
  feed_all(edit matcher, [(a, 0), (a, 5), (b, 5)])

  so_far = matcher.preview()
  expect members(so_far.sets) == [[1, 0]]
  expect so_far.leftovers == [Leftover { list: a, index: 0, time: 0, reason: :partners_taken(1) }]

  matcher.feed(b, 5)
  matching = matcher.finish()
  expect members(matching.sets) == [[0, 0], [1, 1]] and matching.leftovers.is_empty()
}
