import random
import timesets { form_sets }
import ./model { Call, OptionalLists, RequiredLists, Spread }

test "a list loses the sets that the others could form without it" {
  matching = form_sets([[0, 10, 20, 30, 40, 50], [0, 10, 20, 30], [0, 20, 40]], 2)
  expect matching.sets.size == 2 and matching.sets_lost == [0, 1, 2]
}

test "the others may be matched afresh, and not just from their leftovers" {
  // Making 5, 5 and 5 a set leaves 0 and 10, which are too far apart for another.
  matching = form_sets([[0, 5], [5, 10], [5]], 5)
  expect matching.sets.size == 1 and matching.sets_lost == [0, 0, 1]
}

test "items with the same time each count toward the sets lost" {
  matching = form_sets([[5, 5, 5], [5, 5], [5]], 0)
  expect matching.sets.size == 1 and matching.sets_lost == [0, 0, 1]
}

test "two lists that fail together each show 0" {
  expect form_sets([[0, 10, 20], [], []], 5).sets_lost == [0, 0, 0]
  expect form_sets([[0, 10, 20], [0], [0]], 5).sets_lost == [0, 0, 0]
}

test "the only required list loses no sets" {
  matching = form_sets([[0, 10, 20]], 0)
  expect matching.sets.size == 3 and matching.sets_lost == [0]
  expect form_sets([[]], 0, optional: [[1]]).sets_lost == [0]
}

fn check_sets_lost(call: Call) {
  Call { required, max_spread, optional } = call
  expect form_sets(required, max_spread, optional).sets_lost
    == model.sets_lost(required, max_spread)
}

test "the sets lost match a search that knows of no optional list" (
  required: RequiredLists,
  max_spread: Spread,
  optional: OptionalLists,
) {
  check_sets_lost(Call.sorted(required, max_spread, optional))
}

test "with many lists, the sets lost match a search" (seed: u64) {
  for call in model.calls_with_many_lists(seed) { check_sets_lost(call) }
}

// These lists are too long for the model's search.
test "making a list optional gains just what its figure said" (seed: u64, max_spread: Spread) {
  var rng = random.new(seed)
  required = List.filled_by(2 + rng.below(7), _ => {
    List.filled_by(rng.below(60), _ => Int(rng.below(100)) - 50).sorted()
  })

  before = form_sets(required, max_spread)
  for list, times in required {
    after = form_sets(model.all_but(required, list), max_spread, optional: [times])
    expect after.sets.size - before.sets.size == before.sets_lost[list]
  }
}
