// What a preview costs. A test's clock is simulated, so these count the bytes that it allocates,
// and test/large_previews.stet times it.

import random
import sim
import timesets { ListId, LiveMatcher }
import ../test/frames { feed_frame, scale }
import ./list_ids { all_ids }

fn preview_cost(matcher: LiveMatcher) -> Int {
  sim.bytes_allocated(() => { _ = matcher.preview() })
}

test "after an outage, a preview costs what it would if the scale had been promised" {
  var stalled = LiveMatcher(4, 10), promised = LiveMatcher(4, 10)
  for frame in 0..1000 {
    feed_frame(edit stalled, frame, frame >= 900)
    feed_frame(edit promised, frame, frame >= 900)
    if frame < 900 { promised.promise(scale, frame * 33) }
    _ = stalled.take_ready()
    _ = promised.take_ready()
  }

  expect stalled.preview() == promised.preview()
  expect preview_cost(stalled) == preview_cost(promised)
}

test "after one large take, a preview costs what it would after many small ones" {
  var once = LiveMatcher(4, 10), often = LiveMatcher(4, 10)
  for frame in 0..=900 {
    feed_frame(edit once, frame, true)
    feed_frame(edit often, frame, true)
    _ = often.take_ready()
  }

  _ = once.take_ready()
  expect once.held() == 4 and once.preview() == often.preview()
  expect preview_cost(once) == preview_cost(often)
}

// A live matcher, beside each list's id and the times that it was fed.
type Feeder { matcher: LiveMatcher, ids: List<ListId>, fed: List<List<Int>>, now: Int = 0 }

// Feeds a spell of readings, which may be all at one time, too close for a break, without some of
// the lists, or never taken. Any of those makes a backlog.
fn Feeder.feed_spell(edit self, edit rng: random.Rng) {
  is_on = @fed.map(_ => rng.below(4) > 0)
  (frames, period, is_taken) = ([3, 300][rng.below(2)], [0, 1, 33][rng.below(3)], rng.below(2) == 0)
  for _ in 0..frames {
    @now += period
    for list in 0..@fed.size {
      if not is_on[list] { continue }
      @matcher.feed(@ids[list], @now)
      @fed[list].push(@now)
    }

    if is_taken { _ = @matcher.take_ready() }
  }
}

// A new run that's been fed just the readings that this one holds.
fn Feeder.without_its_past(self) -> LiveMatcher {
  required_lists = @ids.count(id => id is :required(_))
  var fresh = LiveMatcher(required_lists, @matcher.max_spread, @ids.size - required_lists)
  rest = @matcher.preview()
  for list, times in @fed {
    in_sets = rest.sets.filter_map(set => match @ids[list] {
      :required(number) => some(set.required[number])
      :optional(number) => set.optional[number]
    })

    unused = rest.leftovers.filter(item => item.list == @ids[list]).map(item => item.index)
    for index in (in_sets + unused).sorted() { fresh.feed(@ids[list], times[index]) }
  }

  expect fresh.held() == @matcher.held()
  fresh
}

test "a preview costs about what it would in a new run that holds the same readings" (seed: u64) {
  var rng = random.new(seed)
  (required_lists, optional_lists) = (1 + rng.below(3), rng.below(3))
  max_spread = [0, 10, 5000][rng.below(3)]
  var feeder = Feeder {
    matcher: LiveMatcher(required_lists, max_spread, optional_lists),
    ids: all_ids(required_lists, optional_lists),
    fed: List.filled(required_lists + optional_lists, []),
  }

  for _ in 0..4 {
    feeder.feed_spell(edit rng)

    // A backlog is taken a part at a time, and some of what's taken is still in reach at the end.
    for ahead in [-1000, -33, 0, max_spread + 1] {
      feeder.matcher.promise_all(feeder.now + ahead)
      _ = feeder.matcher.take_ready()
      expect preview_cost(feeder.matcher) <= 2 * preview_cost(feeder.without_its_past())
    }

    feeder.now += max_spread + 1
  }
}
