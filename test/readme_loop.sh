#!/bin/sh
# Cuts a live loop out of README.md, and tests it on other readings than those that it's shown with.
set -eu

package=$PWD
project=$(mktemp -d)
trap 'rm -rf "$project"' EXIT

# Prints one of README.md's loops that take what's ready, which is the `first` or the `last`.
loop() {
  awk -v wanted="$1" '
    /^  for \(list, time\) in readings \{$/ { inside = 1; text = "" }
    inside { text = text $0 "\n" }
    inside && $0 == "  }" { inside = 0; if (text ~ /take_ready/) loops[++count] = text }
    END { printf "%s", loops[wanted == "first" ? 1 : count] }
  ' "$package/README.md"
}

# Prints a function of that name, which runs that loop and then finishes.
runner() {
  cat <<END

fn $1(line: Line, readings: [(ListId, Int)]) -> Outcome {
  (lists, delays) = (line.lists(), line.delays)
  _ = lists  // A loop needn't use them.
  var matcher = LiveMatcher(line.required_lists, line.max_spread, line.optional_lists, delays)
  var shown = Ready { sets: [], leftovers: [] }
$(loop "$2" | sed 's/ show(/ record(edit shown, /')
  Outcome { shown, rest: matcher.finish() }
}
END
}

cd "$project"
cp "$package/package.stet" .
stet add "$package" local/timesets

cat > loops.stet <<'END'
import local/timesets { Leftover, ListId, LiveMatcher, Matching, Ready, TimeSet }

data Line { required_lists: Size, optional_lists: Size, max_spread: Int, delays: Map<ListId, Int> }
data Outcome { shown: Ready, rest: Matching }

fn Line.lists(self) -> List<ListId> {
  List.filled_by(@required_lists, list => ListId.required(list))
    + List.filled_by(@optional_lists, list => ListId.optional(list))
}

fn record(edit shown: Ready, _moment: Str, sets: [TimeSet], leftovers: [Leftover]) {
  shown.sets.extend(sets)
  shown.leftovers.extend(leftovers)
}

test "a device that stamps ahead and delivers at once costs no reading" {
  (a, b) = (ListId.required(0), ListId.required(1))
  delays = Map.of_pairs([(b, 80)])
  line = Line { required_lists: 2, optional_lists: 0, max_spread: 10, delays }
  Outcome { shown, rest } =
    in_corrected_order(line, [(a, 0), (b, 80), (a, 33), (b, 113), (a, 66), (b, 146)])
  expect (shown.sets + rest.sets).map(set => set.required) == [[0, 0], [1, 1], [2, 2]]
  expect shown.leftovers.is_empty() and rest.leftovers.is_empty()
}
END

runner in_corrected_order last >> loops.stet
stet test --thorough loops.stet
