// Times a live run's previews after an hour's backlog, against those of a run that never had one.
import timesets { LiveMatcher }
import ./checks { Mistake }
import ./frames { feed_frame, scale }

// In frames, which are 33 ms apart.
const hour = 108_000

// The two runs take turns, so a busy machine slows both alike.
type Timer { after_backlog: Duration = 0s, without: Duration = 0s }

fn Timer.preview_both(edit self, after_backlog: LiveMatcher, without: LiveMatcher) {
  start = Clock.monotonic()
  one = after_backlog.preview()
  middle = Clock.monotonic()
  other = without.preview()
  @after_backlog += middle - start
  @without += Clock.monotonic() - middle
  if one != other { fail Mistake { what: "a backlog changed a preview" } }
}

// Previews that copied the backlog would take about a hundred times as long.
fn Timer.check(self, name: Str) {
  Console.print("{name}: {@after_backlog.ms()} ms, and {@without.ms()} ms with no backlog")
  if @after_backlog > @without * 3 + 100ms { fail Mistake { what: "{name} left previews slow" } }
}

fn after_an_outage() {
  var stalled = LiveMatcher(4, 10), promised = LiveMatcher(4, 10), timer = Timer {}
  for frame in 0..2 * hour {
    feed_frame(edit stalled, frame, frame >= hour)
    feed_frame(edit promised, frame, frame >= hour)
    if frame < hour { promised.promise(scale, frame * 33) }
    _ = stalled.take_ready()
    _ = promised.take_ready()
    if frame < hour + 100 { continue }
    if stalled.held() > 46 {
      fail Mistake { what: "{stalled.held()} were held at frame {frame}" }
    }

    timer.preview_both(stalled, promised)
  }

  lost = stalled.finish().sets_lost
  if lost != [0, 0, 0, 208_800] { fail Mistake { what: "the sets lost were {lost}" } }
  timer.check("an outage")
}

fn after_one_large_take() {
  var once = LiveMatcher(4, 10), often = LiveMatcher(4, 10), timer = Timer {}
  for frame in 0..=hour {
    feed_frame(edit once, frame, true)
    feed_frame(edit often, frame, true)
    _ = often.take_ready()
  }

  _ = once.take_ready()
  if once.held() != 4 {
    fail Mistake { what: "{once.held()} were held after the take" }
  }

  for _ in 0..20_000 { timer.preview_both(once, often) }

  timer.check("one large take")
}

fn main() {
  after_an_outage()
  after_one_large_take()
}
