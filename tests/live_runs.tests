// Whole live runs, compared at every step with the one call and with a search for the last break.

import random
import timesets { Leftover, ListId, LiveMatcher, Matching, Ready, TimeSet, form_sets }
import ./list_ids { all_ids, delays_by_id }
import ./model { Call, OptionalLists, RequiredLists, Spread }

// A live matcher, beside a plain record of what it was given and what it has handed out.
type Run {
  matcher: LiveMatcher,
  max_spread: Int,
  longest_jump: Int?,
  required_lists: Size,
  // These four have the required lists, and then the optional ones. The times are as stamped.
  ids: List<ListId>,
  delays: List<Int>,
  accepted: List<List<Int>>,
  clocks: List<Int?>,
  sets: List<TimeSet> = [],
  leftovers: List<Leftover> = [],
}

fn Run.new(call: Call, delays: [Int], longest_jump: Int? = none) -> Run {
  ids = all_ids(call.required.size, call.optional.size)
  Run {
    matcher: LiveMatcher(
      call.required.size,
      call.max_spread,
      call.optional.size,
      delays_by_id(ids, delays),
      longest_jump,
    ),
    max_spread: call.max_spread,
    longest_jump,
    required_lists: call.required.size,
    ids,
    delays,
    accepted: List.filled(ids.size, []),
    clocks: List.filled(ids.size, none),
  }
}

fn Run.note_time(edit self, list: Size, time: Int) {
  @clocks[list] = max(@clocks[list] else time, time)
}

fn Run.feed(edit self, list: Size, time: Int) {
  id = @ids[list]
  if @clocks[list] is some(clock) and time < clock {
    expect @matcher.feed(id, time) fails :too_early(named, given) and named == id and given == clock
    return
  }

  if @clocks[list] is some(clock) and @longest_jump is some(jump) and time > clock + jump {
    expect @matcher.feed(id, time) fails :too_far_ahead(named, given)
      and named == id
      and given == clock
    return
  }

  expect @matcher.feed(id, time) == @accepted[list].size
  @accepted[list].push(time)
  @note_time(list, time)
}

// Feeds a reading that has to be refused, if the list has a clock to refuse it by.
fn Run.feed_stray(edit self, list: Size, edit rng: random.Rng) {
  clock = @clocks[list] else return
  if @longest_jump is some(jump) and rng.below(3) > 0 {
    @feed(list, clock + jump + [1, 1_000_000_000_000][rng.below(2)])
  } else {
    @feed(list, clock - 1 - rng.below(3))
  }
}

fn Run.promise(edit self, list: Size, time: Int) {
  @matcher.promise(@ids[list], time)
  @note_time(list, time)
}

fn Run.promise_all(edit self, time: Int) {
  @matcher.promise_all(time)
  for list in 0..@clocks.size { @note_time(list, time) }
}

fn Run.call(self) -> Call {
  Call {
    required: @accepted[..@required_lists],
    max_spread: @max_spread,
    optional: @accepted[@required_lists..],
  }
}

// The sort is stable, so each list's leftovers stay in the order that they came in.
fn by_list(leftovers: [Leftover]) -> List<Leftover> {
  leftovers.sorted_by(leftover => match leftover.list {
    :required(list) => (0, list)
    :optional(list) => (1, list)
  })
}

// Whatever is still to come, the run could end here, so this also shows that nothing came too soon.
fn Run.check_whole(self, rest: Matching) {
  call = @call()
  expect Matching {
    ..rest,
    sets: @sets + rest.sets,
    leftovers: by_list(@leftovers + rest.leftovers),
  } == form_sets(call.required, call.max_spread, call.optional, delays_by_id(@ids, @delays))
}

fn Run.check_held(self) {
  used = @sets.sum(set => set.required.size + set.optional.count(item => item is not none))
  expect @matcher.held() == @accepted.sum(times => times.size) - used - @leftovers.size
}

fn Run.take_ready(edit self) {
  Ready { sets, leftovers } = @matcher.take_ready()
  expect leftovers == by_list(leftovers)
  @sets.append(sets)
  @leftovers.append(leftovers)
  @check_whole(@matcher.preview())
}

fn Run.check_nothing_is_kept_back(self) {
  if @clocks.has(none) { return }
  clocks = @clocks.filter_map(clock => clock)
  slowest = List.filled_by(clocks.size, list => clocks[list] - @delays[list]).min()
    else panic("there's a required list")
  corrected = model.shifted(@call(), @delays.map(delay => -delay))
  last_break = model.last_break(corrected, slowest - @max_spread - 1)
  rest = @matcher.preview()
  expect rest.sets.all(set => set.earliest > last_break)
  delays = delays_by_id(@ids, @delays)
  for leftover in rest.leftovers {
    expect leftover.time - (delays.get(leftover.list) else 0) > last_break - @max_spread
  }
}

fn no_delays(call: Call) -> List<Int> { List.filled(call.required.size + call.optional.size, 0) }

// Runs the call as it is, then from devices that stamp the same readings late or early, and then
// with a longest jump too.
fn check_run(call: Call, edit rng: random.Rng) {
  check_stamped_run(call, no_delays(call), none, edit rng)
  delays = model.random_delays(call, edit rng)
  check_stamped_run(model.shifted(call, delays), delays, none, edit rng)
  longest_jump = rng.below(12)
  check_stamped_run(model.shifted(call, delays), delays, longest_jump, edit rng)
}

// Feeds the call's readings in a random order of lists, among promises, takes and stray readings.
// One that's refused after a true gap is fed again, until a promise has let it in.
fn check_stamped_run(call: Call, delays: [Int], longest_jump: Int?, edit rng: random.Rng) {
  lists = call.required + call.optional
  var run = Run(call, delays, longest_jump)

  // In some runs the lists keep pace, and in others one gets far ahead.
  (disorder, takes) = (rng.below(4), 1 + rng.below(3))
  loop {
    next = List.filled_by(lists.size, list => lists[list].get(run.accepted[list].size))
    soonest = next.filter_map(time => time).min() else break
    list = if rng.below(3) < disorder { rng.below(lists.size) } else { next.find(soonest) else 0 }
    match rng.below(8) {
      0 => run.promise(list, (next[list] else (soonest + 30)) - rng.below(3))
      1 | 2 => run.promise_all(soonest - rng.below(2))
      3 => run.feed_stray(list, edit rng)
      else => if next[list] is some(time) { run.feed(list, time) }
    }

    if rng.below(takes) == 0 {
      run.take_ready()
      run.check_nothing_is_kept_back()
    }

    run.check_held()
  }

  rest = run.matcher.preview()
  run.check_whole(rest)
  expect run.matcher.finish() == rest
}

test "a live run hands out what the one call gives, as soon as it's ready" (
  required: RequiredLists,
  max_spread: Spread,
  optional: OptionalLists,
  seed: u64,
) {
  var rng = random.new(seed)
  call = Call.sorted(required, max_spread, optional)
  check_run(call, edit rng)
}

test "a live run with many lists hands out what the one call gives, on time" (seed: u64) {
  var rng = random.new(seed)
  for call in model.calls_with_many_lists(seed) { check_run(call, edit rng) }
}

// Each list has its own rate, with repeats and gaps, and some stop early.
fn recording(edit rng: random.Rng, lists: Size) -> List<List<Int>> {
  List.filled_by(lists, _ => {
    (longest_gap, end) = (4 + rng.below(14), if rng.below(4) == 0 { rng.below(50) } else { 50 })
    var times = List<Int>(), time = rng.below(10) - 40
    while time < end {
      times.push(time)
      time += rng.below(longest_gap)
    }

    times
  })
}

test "a longer run with many breaks hands out what the one call gives, on time" (seed: u64) {
  var rng = random.new(seed)
  required = recording(edit rng, 1 + rng.below(4))
  optional = recording(edit rng, rng.below(3))
  check_run(Call { required, max_spread: rng.below(8), optional }, edit rng)
}

// Feeds the readings in time order with their times converted, and returns how many are held after
// each take.
fn held_in_run(call: Call, unit: Int, origin: Int) -> List<Int> {
  var readings = List<(Int, Size)>()
  for list, times in call.required + call.optional {
    for time in times { readings.push((origin + time * unit, list)) }
  }

  var run = Run(Call { ..call, max_spread: call.max_spread * unit }, no_delays(call))
  var held = List<Int>()
  for (time, list) in readings.sorted() {
    run.promise_all(time)
    run.feed(list, time)
    run.take_ready()
    held.push(run.matcher.held())
  }

  held
}

// These calls' times run from -6 to 6.
test "a run is the same at the ends of the Ints, and right if it spans nearly all of them" (
  seed: u64,
) {
  for call in model.calls_with_many_lists(seed) {
    for origin in [Int.min_value() + 6, Int.max_value() - 6] {
      expect held_in_run(call, 1, origin) == held_in_run(call, 1, 0)
    }

    _ = held_in_run(call, Int.max_value() / 8, 0)
  }
}

fn check_finish(call: Call) {
  var matcher = LiveMatcher(call.required.size, call.max_spread, call.optional.size)
  for list, times in call.optional {
    for time in times { matcher.feed(:optional(list), time) }
  }

  for list, times in call.required {
    for time in times { matcher.feed(:required(list), time) }
  }

  expect matcher.finish() == form_sets(call.required, call.max_spread, call.optional)
}

test "feeding whole lists and then finishing gives what the one call does" (
  required: RequiredLists,
  max_spread: Spread,
  optional: OptionalLists,
) {
  check_finish(Call.sorted(required, max_spread, optional))
}

test "feeding many whole lists and then finishing gives what the one call does" (seed: u64) {
  for call in model.calls_with_many_lists(seed) { check_finish(call) }
}
