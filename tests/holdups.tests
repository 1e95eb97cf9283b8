import timesets { form_sets }
import ./model { OptionalLists, RequiredLists, Spread }

fn every_nth(period: Int, until: Int) -> List<Int> {
  List.filled_by(until / period, n => n * period)
}

test "the slowest list is the bottleneck, however wide the spread" {
  lists = [every_nth(10, 1000), every_nth(100, 1000), every_nth(20, 1000)]
  expect form_sets(lists, each(0, 5, 50, 5000)).bottleneck == 1
}

test "a fast list that stops is the bottleneck" {
  expect form_sets([every_nth(20, 1000), every_nth(10, 200), every_nth(20, 1000)], 5).bottleneck
    == 1
}

test "a slow list can be named when two others are out of step" {
  matching = form_sets([[0, 40, 80, 120], [20, 60, 100, 140], [40]], 5)
  expect matching.sets.is_empty()
  expect matching.holdups == [4, 5, 7] and matching.bottleneck == 2
  expect matching.leftovers.last()?.reason == :no_partner(1)
}

test "an empty required list is the bottleneck" {
  matching = form_sets([[1, 2], [], [2]], 5)
  expect matching.holdups == [0, 3, 0] and matching.bottleneck == 1
}

test "an optional list holds nothing up" {
  matching = form_sets([[1, 2], [1, 2]], 0, optional: [[], [90]])
  expect matching.holdups == [0, 0] and matching.bottleneck is none
}

test "lists that miss the same item share the blame, and the first is named" {
  matching = form_sets([[0, 10], [0], [0]], 1)
  expect matching.holdups == [0, 1, 1] and matching.bottleneck == 1
}

fn check_holdups(required: [List<Int>], max_spread: Int, optional: [List<Int>]) {
  matching = form_sets(required, max_spread, optional)
  spare = model.spare_times(required, matching.sets.map(set => set.required))
  var expected = List.filled(required.size, 0)
  for leftover in matching.leftovers {
    if leftover.list is :optional(_) { continue }
    for list, times in spare {
      if not model.reaches(times, leftover.time, max_spread) { expected[list] += 1 }
    }
  }

  expect matching.holdups == expected
  expect matching.bottleneck == expected.find_where(count => count > 0 and count == expected.max())
}

test "the holdups match a plain count" (
  required: RequiredLists,
  max_spread: Spread,
  optional: OptionalLists,
) {
  check_holdups(model.in_order(required), max_spread, model.in_order(optional))
}

test "so they do with many lists" (seed: u64) {
  for call in model.calls_with_many_lists(seed) {
    check_holdups(call.required, call.max_spread, call.optional)
  }
}
