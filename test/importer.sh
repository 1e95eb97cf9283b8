#!/bin/sh
# Proves a user's own claims from the spec's promises, in a new project. Stet proves the package
# again there, and a proof that passes in this folder can fail in that one.
set -eu

package=$PWD
project=$(mktemp -d)
trap 'rm -rf "$project"' EXIT

cd "$project"
cp "$package/package.stet" .
cat > inspection.stet <<'END'
import local/timesets { form_sets }

// A call ends without a panic, its indexes are real, and no set exceeds the allowed spread.
pub fn paired_times(camera: List<Int>, scale: List<Int>, max_spread: Int) -> List<(Int, Int)> {
  claim terminates
  claim never panics
  claim if succeeds {
    every pair in result { (pair.0 - pair.1).abs() <= max_spread }
  }

  var pairs = List<(Int, Int)>()
  for set in form_sets([camera, scale], max_spread).sets {
    pairs.push((camera[set.required[0]], scale[set.required[1]]))
  }

  pairs
}

// Successive sets move forward, so no item is used twice.
pub fn used_frames(camera: List<Int>, scale: List<Int>, max_spread: Int) -> List<Size> {
  claim if succeeds {
    every at in 1..result.size { result[at - 1] < result[at] }
  }

  form_sets([camera, scale], max_spread).sets.map(set => set.required[0])
}

pub proof fn optional_lists_cost_no_set(required: [List<Int>], spread: Int, optional: [List<Int>]) {
  claim if form_sets(required, spread) returns bare
      and form_sets(required, spread, optional) returns full {
    bare.sets.size == full.sets.size
  }
}
END

stet add "$package" local/timesets
stet prove inspection.stet
