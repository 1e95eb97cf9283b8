// Matches millions of items, in the shapes that would make a careless search take quadratic time.
import random
import timesets { ListId }
import ./checks { Mistake, time_limit }

const million = 1_000_000

fn steady(count: Int, period: Int, first: Int = 0) -> List<Int> {
  List.filled_by(count, n => first + n * period)
}

// The lists take turns, evenly through each period.
fn staggered(lists: Int, count: Int, period: Int) -> List<List<Int>> {
  List.filled_by(lists, list => steady(count, period, first: list * period / lists))
}

// Each time is late by up to a tenth of the period.
fn jittered(count: Int, period: Int) -> List<Int> {
  var rng = random.new(u64(period))
  List.filled_by(count, n => n * period + rng.below(period / 10))
}

fn run(
  name: Str,
  required: [List<Int>],
  max_spread: Int,
  optional: [List<Int>],
  sets: Int,
  lost: [Int],
  delays: Map<ListId, Int> = Map(),
) {
  start = Clock.monotonic()
  matching = timesets.form_sets(required, max_spread, optional, delays)
  elapsed = Clock.monotonic() - start

  items = required.sum(times => times.size) + optional.sum(times => times.size)
  used = matching.sets.sum(set => set.required.size + set.optional.count(item => item is not none))
  Console.print("{name}: {items} items, {matching.sets.size} sets, {elapsed.ms()} ms")
  if matching.sets.size != sets { fail Mistake { what: "{name} should have {sets} sets" } }
  if matching.sets_lost != lost { fail Mistake { what: "{name} should lose {lost}" } }
  if used + matching.leftovers.size != items { fail Mistake { what: "{name} lost count of items" } }
  if elapsed > time_limit { fail Mistake { what: "{name} was too slow" } }
}

fn main() {
  // Ten hours, in microseconds.
  cameras = [jittered(2_250_000, 16_000), jittered(1_125_000, 32_000), jittered(900_000, 40_000)]
  scale = jittered(360_000, 100_000)
  thermometer = jittered(36_000, million)
  run("cameras and a scale", cameras + [scale], 45_000, [thermometer], 360_000, [0, 0, 0, 540_000])

  (late_scale, early_thermometer) =
    (scale.map(time => time + 80_000), thermometer.map(time => time - million))
  run(
    "the same with delays",
    cameras + [late_scale],
    45_000,
    [early_thermometer],
    360_000,
    [0, 0, 0, 540_000],
    Map.of_pairs([(ListId.required(3), 80_000), (ListId.optional(0), -million)]),
  )

  no_limit = Int.max_value()
  (fast, late) = (steady(million, 1), steady(100_000, 1, first: million))
  run("everything in reach", [fast, late], no_limit, [fast], 100_000, [0, 900_000])
  run("few optional items in reach of every set", [fast], no_limit, [late], million, [0])

  (many, few) = (steady(million, 0), steady(100_000, 0))
  run("all at one time", [many, few], 0, [many], 100_000, [0, 900_000])
  run("nothing in reach", staggered(2, million, 10), 4, [fast], 0, [million, million])
  run("many lists", staggered(100, 10_000, 100), 99, [], 10_000, List.filled(100, 0))

  // Any 99 of these lists just fit, and all 100 never do.
  run(
    "many lists, no match",
    staggered(100, 3000, 100),
    98,
    [],
    0,
    [3000] + List.filled(98, 2999) + [3000],
  )

  // Matching the other lists from scratch for each of these would take minutes.
  run("very many lists", staggered(1000, 100, 1000), 0, [], 0, List.filled(1000, 0))
}
