// Matches millions of items, in the shapes that would make a careless search take quadratic time.
import random
import timesets

const million = 1_000_000

// Each case takes a few seconds at most, and would take hours if its time were quadratic.
const time_limit = 60s

data Mistake { what: Text }

fn steady(count: Int, period: Int, first: Int = 0) -> List<Int> {
  List.filled_by(count, n => first + n * period)
}

// Each time is late by up to a tenth of the period.
fn jittered(count: Int, period: Int) -> List<Int> {
  var rng = random.new(u64(period))
  List.filled_by(count, n => n * period + rng.below(period / 10))
}

fn run(name: Str, required: [List<Int>], max_spread: Int, optional: [List<Int>], sets: Int) {
  start = Clock.monotonic()
  matching = timesets.form_sets(required, max_spread, optional)
  elapsed = Clock.monotonic() - start

  items = required.sum(times => times.size) + optional.sum(times => times.size)
  used = matching.sets.sum(set => set.required.size + set.optional.count(item => item is not none))
  Console.print("{name}: {items} items, {matching.sets.size} sets, {elapsed.ms()} ms")
  if matching.sets.size != sets { fail Mistake { what: "{name} should have {sets} sets" } }
  if used + matching.leftovers.size != items { fail Mistake { what: "{name} lost count of items" } }
  if elapsed > time_limit { fail Mistake { what: "{name} was too slow" } }
}

fn main() {
  // Ten hours, in microseconds.
  cameras = [jittered(2_250_000, 16_000), jittered(1_125_000, 32_000), jittered(900_000, 40_000)]
  scale = jittered(360_000, 100_000)
  run("cameras and a scale", cameras + [scale], 45_000, [jittered(36_000, million)], 360_000)

  no_limit = Int.max_value()
  (fast, late) = (steady(million, 1), steady(100_000, 1, first: million))
  run("everything in reach", [fast, late], no_limit, [fast], 100_000)
  run("few optional items in reach of every set", [fast], no_limit, [late], million)
  run("all at one time", [steady(million, 0), steady(100_000, 0)], 0, [steady(million, 0)], 100_000)
  run("nothing in reach", [steady(million, 10), steady(million, 10, first: 5)], 4, [fast], 0)
  run("many lists", List.filled_by(100, list => steady(10_000, 100, first: list)), 99, [], 10_000)
}
