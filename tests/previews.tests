// What a preview costs. A test's clock is simulated, so these count the bytes that it allocates,
// and test/large_previews.stet times it.

import sim
import timesets { ListId, LiveMatcher }

const scale = ListId.required(3)

fn preview_cost(matcher: LiveMatcher) -> Int {
  sim.bytes_allocated(() => { _ = matcher.preview() })
}

// Three cameras read at every frame, and a scale at every 15th if it's on.
fn feed_frame(edit matcher: LiveMatcher, frame: Int, is_scale_on: Bool) {
  for camera in 0..3 { matcher.feed(:required(camera), frame * 33) }
  if is_scale_on and frame % 15 == 0 { matcher.feed(scale, frame * 33) }
}

test "after an outage, a preview costs what it would if the scale had been promised" {
  var stalled = LiveMatcher(4, 10), promised = LiveMatcher(4, 10)
  for frame in 0..1000 {
    feed_frame(edit stalled, frame, frame >= 900)
    feed_frame(edit promised, frame, frame >= 900)
    if frame < 900 { promised.promise(scale, frame * 33) }
    _ = stalled.take_ready()
    _ = promised.take_ready()
  }

  expect stalled.preview() == promised.preview()
  expect preview_cost(stalled) == preview_cost(promised)
}

test "after one large take, a preview costs what it would after many small ones" {
  var once = LiveMatcher(4, 10), often = LiveMatcher(4, 10)
  for frame in 0..=900 {
    feed_frame(edit once, frame, true)
    feed_frame(edit often, frame, true)
    _ = often.take_ready()
  }

  _ = once.take_ready()
  expect once.held() == 4 and once.preview() == often.preview()
  expect preview_cost(once) == preview_cost(often)
}
