#!/bin/sh
# Proves a user's own claims from the spec's promises, in a new project. Stet proves the package
# again there, and a proof that passes in this folder can fail in that one.
set -eu

package=$PWD
project=$(mktemp -d)
trap 'rm -rf "$project"' EXIT

cd "$project"
cp "$package/package.stet" .
cat > inspection.stet <<'END'
import local/timesets { ListId, LiveMatcher, TimeSet, form_sets }

// A call ends without a panic, its indexes are real, and no set exceeds the allowed spread.
pub fn paired_times(camera: List<Int>, scale: List<Int>, max_spread: Int) -> List<(Int, Int)> {
  claim terminates
  claim never panics
  claim if succeeds {
    every pair in result { (pair.0 - pair.1).abs() <= max_spread }
  }

  var pairs = List<(Int, Int)>()
  for set in form_sets([camera, scale], max_spread).sets {
    pairs.push((camera[set.required[0]], scale[set.required[1]]))
  }

  pairs
}

// With a delay, it's the corrected times that are within the spread.
pub fn paired_with_delay(camera: List<Int>, scale: List<Int>, delay: Int) -> List<(Int, Int)> {
  claim terminates
  claim never panics
  claim if succeeds {
    every pair in result { (pair.0 - (pair.1 - delay)).abs() <= 10 }
  }

  var delays = Map<ListId, Int>(), pairs = List<(Int, Int)>()
  delays[:required(1)] = delay
  for set in form_sets([camera, scale], 10, delays: delays).sets {
    pairs.push((camera[set.required[0]], scale[set.required[1]]))
  }

  pairs
}

// Successive sets move forward, so no item is used twice.
pub fn used_frames(camera: List<Int>, scale: List<Int>, max_spread: Int) -> List<Size> {
  claim if succeeds {
    every at in 1..result.size { result[at - 1] < result[at] }
  }

  form_sets([camera, scale], max_spread).sets.map(set => set.required[0])
}

pub proof fn optional_lists_cost_no_set(required: [List<Int>], spread: Int, optional: [List<Int>]) {
  claim if form_sets(required, spread) returns bare
      and form_sets(required, spread, optional) returns full {
    bare.sets.size == full.sets.size
  }
}

// The bottleneck is a real list, and no list's figure is negative or more than the bottleneck's.
pub proof fn bottleneck_loses_the_most(required: [List<Int>], spread: Int, list: Size) {
  require list < required.size
  claim if form_sets(required, spread) returns matching and matching.bottleneck is some(named) {
    0 <= matching.sets_lost[list] <= matching.sets_lost[named]
  }
}

pub proof fn figure_is_regained(required: [List<Int>], list: Size, others: [List<Int>], spread: Int) {
  require list < required.size, others == required.without(list)
  claim if form_sets(required, spread) returns before and form_sets(others, spread) returns after {
    after.sets.size == before.sets.size + before.sets_lost[list]
  }
}

// A live run ends, and each set that it hands out has both members and is within the spread.
pub fn live_sets(frame: Int, weighing: Int, max_spread: Int) -> List<TimeSet> {
  claim terminates
  claim succeeds == (max_spread >= 0)
  claim if succeeds {
    every set in result { set.required.size == 2 and set.spread <= max_spread }
  }

  var matcher = LiveMatcher(2, max_spread)
  matcher.feed(:required(0), frame)
  matcher.feed(:required(1), weighing)
  ready = matcher.take_ready()
  ready.sets + matcher.finish().sets
}
END

stet add "$package" local/timesets
stet prove inspection.stet

# Nothing can be fed to a matcher that has finished.
cat > misuse.stet <<'END'
import local/timesets { LiveMatcher }

fn main() {
  var matcher = LiveMatcher(1, 0)
  _ = matcher.finish()
  matcher.feed(:required(0), 5)
}
END

if stet check misuse.stet > refusal.txt 2>&1; then exit 1; fi
grep use-after-move refusal.txt
