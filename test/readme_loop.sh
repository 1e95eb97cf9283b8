#!/bin/sh
# Cuts the live loops out of README.md, and tests them on other readings than the ones it shows.
set -eu

package=$PWD
project=$(mktemp -d)
trap 'rm -rf "$project"' EXIT

# Prints one of README.md's loops that take what's ready, which is the `first` or the `last`.
loop() {
  awk -v wanted="$1" '
    /^  for \(list, time\) in readings \{$/ { inside = 1; text = "" }
    inside { text = text $0 "\n" }
    inside && $0 == "  }" { inside = 0; if (text ~ /take_ready/) loops[++count] = text }
    END { printf "%s", loops[wanted == "first" ? 1 : count] }
  ' "$package/README.md"
}

# Prints a function of that name, which runs that loop and then finishes.
runner() {
  cat <<END

fn $1(line: Line, readings: [(ListId, Int)]) -> Outcome {
  (lists, delays) = (line.lists(), line.delays)
  _ = lists  // A loop needn't use them.
  var matcher = LiveMatcher(line.required_lists, line.max_spread, line.optional_lists, delays)
  var shown = Ready { sets: [], leftovers: [] }
$(loop "$2" | sed 's/ show(/ record(edit shown, /')
  Outcome { shown, rest: matcher.finish() }
}
END
}

cd "$project"
cp "$package/package.stet" .
stet add "$package" local/timesets

cat > loops.tests <<'END'
import local/timesets { Leftover, ListId, LiveMatcher, Matching, Ready, TimeSet, form_sets }
import random

data Line { required_lists: Size, optional_lists: Size, max_spread: Int, delays: Map<ListId, Int> }
data Outcome { shown: Ready, rest: Matching }

fn Line.lists(self) -> List<ListId> {
  List.filled_by(@required_lists, list => ListId.required(list))
    + List.filled_by(@optional_lists, list => ListId.optional(list))
}

fn record(edit shown: Ready, _moment: Str, sets: [TimeSet], leftovers: [Leftover]) {
  shown.sets.extend(sets)
  shown.leftovers.extend(leftovers)
}

test "a device that stamps ahead and delivers at once costs no reading" {
  (a, b) = (ListId.required(0), ListId.required(1))
  delays = Map.of_pairs([(b, 80)])
  line = Line { required_lists: 2, optional_lists: 0, max_spread: 10, delays }
  Outcome { shown, rest } =
    in_corrected_order(line, [(a, 0), (b, 80), (a, 33), (b, 113), (a, 66), (b, 146)])
  expect (shown.sets + rest.sets).map(set => set.required) == [[0, 0], [1, 1], [2, 2]]
  expect shown.leftovers.is_empty() and rest.leftovers.is_empty()
}

fn random_line(edit rng: random.Rng) -> Line {
  (required_lists, optional_lists) = (1 + rng.below(3), rng.below(3))
  var line = Line { required_lists, optional_lists, max_spread: rng.below(12), delays: Map() }
  for list in line.lists() {
    if rng.below(3) > 0 { line.delays[list] = rng.below(201) - 100 }
  }

  line
}

// The readings of random lists, at times that never go back. The last comes long after the others.
fn random_readings(line: Line, edit rng: random.Rng) -> List<(ListId, Int)> {
  lists = line.lists()
  var time = -50
  List.filled_by(40, at => {
    time += if at == 39 { 1000 } else { rng.below(8) }
    (lists[rng.below(lists.size)], time)
  })
}

// The loop lost no reading, and no quiet list kept it from showing all but the last.
fn check(line: Line, readings: [(ListId, Int)], outcome: Outcome) {
  times = line.lists().map(list => readings.filter(it => it.0 == list).map(it => it.1))
  (required, optional) = (times[..line.required_lists], times[line.required_lists..])
  whole = form_sets(required, line.max_spread, optional, line.delays)
  Outcome { shown, rest } = outcome
  expect shown.sets + rest.sets == whole.sets
  expect Set.of(shown.leftovers + rest.leftovers) == Set.of(whole.leftovers)
  expect rest.sets.size + rest.leftovers.size == 1
}

test "the first loop suits any readings that arrive in stamped order" (seed: u64) {
  var rng = random.new(seed)
  line = random_line(edit rng)
  readings = random_readings(line, edit rng)
  check(line, readings, in_stamped_order(line, readings))
}

test "the last loop suits any that arrive in corrected order" (seed: u64) {
  var rng = random.new(seed)
  line = random_line(edit rng)
  readings = random_readings(line, edit rng)
    .map(((list, time)) => (list, time + (line.delays.get(list) else 0)))
  check(line, readings, in_corrected_order(line, readings))
}
END

runner in_stamped_order first >> loops.tests
runner in_corrected_order last >> loops.tests
stet test --thorough loops.tests
