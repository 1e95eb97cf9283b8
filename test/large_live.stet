// Feeds a live matcher millions of readings, and takes after each, with limits on time and memory.
import tasks
import timesets { ListId, LiveMatcher, Matching }
import ./checks { Mistake, time_limit }

const ten_hours = 36_000_000

// Each run has at least 1.4 million readings, so keeping even a byte for each would break this
// limit.
const little_memory = 1 << 20

// It's due to read every `period` milliseconds. From `stops` on, it only promises at those times.
pub data Device { period: Int, first: Int = 0, stops: Int = ten_hours, delay: Int = 0 }

data Figures {
  sets: Int,
  leftovers: Int,
  holdups: List<Int>,
  sets_lost: List<Int>,
  bottleneck: Size?,
}

fn figures_of(rest: Matching, sets_taken: Int, leftovers_taken: Int) -> Figures {
  Figures {
    sets: sets_taken + rest.sets.size,
    leftovers: leftovers_taken + rest.leftovers.size,
    holdups: rest.holdups,
    sets_lost: rest.sets_lost,
    bottleneck: rest.bottleneck,
  }
}

fn delays_of(devices: [Device]) -> Map<ListId, Int> {
  var delays = Map<ListId, Int>()
  for list, device in devices {
    if device.delay != 0 { delays[:required(list)] = device.delay }
  }

  delays
}

// Feeds ten hours of readings in time order, and calls `check` after each take with the time that
// every list has reached, the number of sets so far and the number of readings held.
fn run_live(devices: [Device], max_spread: Int, check: fn(Int, Int, Int) fails Mistake) -> Figures {
  var matcher = LiveMatcher(devices.size, max_spread, delays: delays_of(devices))
  var sets = 0, leftovers = 0
  var due = devices.map(device => device.first), reached = List.filled(devices.size, -1)
  while due.find_min_by(time => time) is some(list) and due[list] < ten_hours {
    if due[list] < devices[list].stops {
      matcher.feed(:required(list), due[list])
    } else {
      matcher.promise(:required(list), due[list])
    }

    reached[list] = due[list]
    due[list] += devices[list].period
    ready = matcher.take_ready()
    sets += ready.sets.size
    leftovers += ready.leftovers.size
    check(reached.min() else panic("there's a device"), sets, matcher.held())
  }

  figures_of(matcher.finish(), sets, leftovers)
}

fn recording(device: Device) -> List<Int> {
  count = (device.stops - device.first).ceil_div(device.period)
  List.filled_by(count, n => device.first + n * device.period)
}

// Returns the live run's time as a multiple of the one call's.
pub fn compare(
  name: Str,
  devices: [Device],
  max_spread: Int,
  sets: Int,
  memory: Int,
  check: concurrent fn(Int, Int, Int) fails Mistake,
) -> F64 {
  lists = devices.map(recording)
  start = Clock.monotonic()
  expected = figures_of(timesets.form_sets(lists, max_spread, delays: delays_of(devices)), 0, 0)
  call_time = Clock.monotonic() - start
  figures =
    tasks.isolated(limits: tasks.Limits { memory }, () => run_live(devices, max_spread, check))
  live_time = Clock.monotonic() - start - call_time

  Console.print(
    "{name}: {figures.sets} sets, {live_time.ms()} ms live, {call_time.ms()} ms at once"
  )
  if figures.sets != sets { fail Mistake { what: "{name} should have {sets} sets" } }
  if figures != expected {
    fail Mistake { what: "{name} gave {figures}, and not {expected}" }
  }

  if live_time > time_limit { fail Mistake { what: "{name} was too slow" } }
  live_time.float_seconds() / call_time.float_seconds()
}

// The scale reads every 100, and each of its readings has a set.
fn check_keeps_up(reached: Int, sets: Int, held: Int) fails Mistake {
  if sets < (reached - 40).ceil_div(100) { fail Mistake { what: "a set was late at {reached}" } }
  if held >= 50 {
    fail Mistake { what: "{held} readings were held at {reached}" }
  }
}

pub fn no_check(_reached: Int, _sets: Int, _held: Int) {}

pub fn cameras_and_scale() -> List<Device> { [33, 40, 17, 100].map(period => Device { period }) }

fn main() {
  line = cameras_and_scale()
  ratio = compare("cameras and a scale", line, 20, 360_000, little_memory, check_keeps_up)
  if ratio > 5.0 {
    fail Mistake { what: "a live run took {ratio} times as long as the one call" }
  }

  // The scale's last weighing would be stamped after the ten hours.
  late = [line[0], Device { period: 100, first: 180, delay: 180 }]
  _ = compare("a late scale", late, 20, 359_999, little_memory, no_check)

  // The other three could form sets that leave no gap, so the sets lost cross every break.
  stopped = [Device { period: 33, stops: 30_000 }] + line[1..]
  _ = compare("a stopped camera", stopped, 200, 302, little_memory, no_check)

  in_step = List.filled_by(4, first => Device { period: 33, first })
  _ = compare("everything matches", in_step, 10, 1_090_909, little_memory, no_check)
}
