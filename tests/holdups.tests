import timesets { form_sets }
import ./model { Call, OptionalLists, RequiredLists, Spread }

fn every_nth(period: Int, until: Int) -> List<Int> {
  List.filled_by(until / period, n => n * period)
}

test "the slowest list is the bottleneck, however wide the spread" {
  lists = [every_nth(10, 1000), every_nth(100, 1000), every_nth(20, 1000)]
  expect form_sets(lists, each(0, 5, 50, 5000)).bottleneck == 1
}

test "a fast list that stops is the bottleneck" {
  expect form_sets([every_nth(20, 1000), every_nth(10, 200), every_nth(20, 1000)], 5).bottleneck
    == 1
}

test "a list that's out of step is named, though a slow one has more holdups" {
  matching = form_sets([[0, 40, 80, 120], [20, 60, 100, 140], [40]], 5)
  expect matching.sets.is_empty()
  expect matching.sets_lost == [0, 1, 0]
  expect matching.holdups == [4, 5, 7] and matching.bottleneck == 1
  expect matching.leftovers.last()?.reason == :no_partner(1)
}

test "an empty required list is the bottleneck" {
  matching = form_sets([[1, 2], [], [2]], 5)
  expect matching.holdups == [0, 3, 0] and matching.bottleneck == 1
}

test "an optional list holds nothing up" {
  matching = form_sets([[1, 2], [1, 2]], 0, optional: [[], [90]])
  expect matching.holdups == [0, 0] and matching.bottleneck is none
}

test "lists that miss the same item share the blame, and the first is named" {
  matching = form_sets([[0, 10], [0], [0]], 1)
  expect matching.holdups == [0, 1, 1] and matching.bottleneck == 1
}

test "the list with the most sets lost is named" {
  matching = form_sets([[0, 10, 20, 30, 40, 50], [0, 10, 20, 30], [0, 20, 40]], 2)
  expect matching.sets_lost == [0, 1, 2]
  expect matching.holdups == [0, 3, 5] and matching.bottleneck == 2
}

test "a tie in sets lost goes to the list with the most holdups" {
  matching = form_sets([[0, 20], [4], [8]], 5)
  expect matching.sets.is_empty() and matching.sets_lost == [1, 0, 1]
  expect matching.holdups == [1, 1, 2] and matching.bottleneck == 2
}

test "a tie at 0 sets lost goes to the list with the most holdups, and then to the first" {
  matching = form_sets([[0, 10, 20], [], []], 5)
  expect matching.sets.is_empty() and matching.sets_lost == [0, 0, 0]
  expect matching.holdups == [0, 3, 3] and matching.bottleneck == 1
}

test "a healthy list can be named when two others stop together" {
  matching = form_sets([[0, 10, 20, 30], [0, 10], [0, 10], [0, 20]], 2)
  expect matching.sets.map(set => set.required) == [[0, 0, 0, 0]]
  expect matching.sets_lost == [0, 0, 0, 1]
  expect matching.holdups == [0, 3, 3, 4] and matching.bottleneck == 3
}

test "the shortest list is named when all the items have one time" {
  expect form_sets([[5, 5, 5], [5, 5], [5]], 0).bottleneck == 2
}

test "an optional list has no say in the sets lost or the bottleneck" {
  required: List<List<Int>> = [[0, 33, 66, 100, 133], [30, 104]]
  for matching in [form_sets(required, 10, optional: [[95, 400]]), form_sets(required, 10)] {
    expect matching.sets.size == 2
    expect matching.sets_lost == [0, 3] and matching.bottleneck == 1
  }
}

test "there's no bottleneck if no required item is left over" {
  matching = form_sets([[0, 10], [0, 10]], 0, optional: [[]])
  expect matching.sets.size == 2
  expect matching.sets_lost == [0, 0] and matching.bottleneck is none
  expect form_sets([[0, 10, 20]], 0).bottleneck is none
  expect form_sets([[], []], 0).bottleneck is none
}

// Thirty frames a second, in milliseconds.
fn camera(seconds: Int, late_by: Int = 0) -> List<Int> {
  List.filled_by(seconds * 30, frame => late_by + frame * 1000 / 30)
}

test "of three cameras and a scale, the camera that's out of step is named" {
  scale = every_nth(500, 600_000)
  matching = form_sets([camera(600), camera(600, late_by: 16), camera(600), scale], 10)
  expect matching.sets.is_empty()
  expect matching.sets_lost == [0, 1200, 0, 0] and matching.bottleneck == 1
}

test "a scale may be named when a camera has stopped, but only that camera loses sets" {
  scale = every_nth(500, 600_000)
  halfway = form_sets([camera(600), camera(300), camera(600), scale], 10)
  expect halfway.sets_lost == [0, 600, 0, 8400] and halfway.bottleneck == 3

  early = form_sets([camera(600), camera(30), camera(600), scale], 10)
  expect early.sets_lost == [0, 1140, 0, 840] and early.bottleneck == 1
}

fn check_holdups(call: Call) {
  Call { required, max_spread, optional } = call
  matching = form_sets(required, max_spread, optional)
  spare = model.spare_times(required, matching.sets.map(set => set.required))
  var expected = List.filled(required.size, 0)
  for leftover in matching.leftovers {
    if leftover.list is :optional(_) { continue }
    for list, times in spare {
      if not model.reaches(times, leftover.time, max_spread) { expected[list] += 1 }
    }
  }

  expect matching.holdups == expected
  expect matching.bottleneck
    == if spare.all(times => times.is_empty()) {
      none
    } else {
      model.bottleneck(model.sets_lost(required, max_spread), expected)
    }
}

test "the holdups and the bottleneck match a plain count" (
  required: RequiredLists,
  max_spread: Spread,
  optional: OptionalLists,
) {
  check_holdups(Call.sorted(required, max_spread, optional))
}

test "with many lists, the holdups and the bottleneck match a plain count" (seed: u64) {
  for call in model.calls_with_many_lists(seed) { check_holdups(call) }
}
