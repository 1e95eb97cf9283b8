import timesets { InputError, TimeSet, form_sets }
import ./model { Call, RequiredLists, Spread }

fn members(required: [List<Int>], max_spread: Int) -> List<List<Size>> {
  form_sets(required, max_spread).sets.map(set => set.required)
}

test "a set has one item from each list, and reports its spread" {
  expect form_sets([[0, 50, 100], [2, 99], [-1, 103]], 5).sets == [
    TimeSet { required: [0, 0, 0], optional: [], earliest: -1, spread: 3 },
    TimeSet { required: [2, 1, 1], optional: [], earliest: 99, spread: 4 },
  ]
}

test "a set may be exactly as wide as allowed" {
  expect members([[0], [5]], 5) == [[0, 0]]
  expect members([[0], [6]], 5) == []
}

test "the spread is of the whole set, and not the distance from one list" {
  expect members([[5], [0], [10]], 5) == []
}

test "two loose sets are better than one exact one" {
  expect members([[0, 5], [5, 10]], 5) == [[0, 0], [1, 1]]
}

test "items with the same time are separate items" {
  expect members([[7, 7], [7, 7]], 0) == [[0, 0], [1, 1]]
}

test "a single list gives a set for each item" { expect members([[1, 1, 9]], 0) == [[0], [1], [2]] }

test "an empty list gives no sets" { expect members([[1, 2], []], 100) == [] }

test "times can be as far apart as Ints allow" {
  (low, high) = (Int.min_value(), Int.max_value())
  expect members([[low], [high]], high) == []
  expect members([[low], [0]], high) == []
  expect form_sets([[low], [-1]], high).sets[0].spread == high
}

test "bad input is refused" {
  expect form_sets([], 1) fails :no_required_list
  expect form_sets([[1]], -1) fails :negative_spread
  expect form_sets([[], [1, 3, 2]], 1) fails :unsorted(:required(1), 2)
  expect form_sets([[1]], 1, optional: [[2, 1]]) fails :unsorted(:optional(0), 1)
}

test "of several faults, the first is named" {
  expect form_sets([], -1, optional: [[2, 1]]) fails :no_required_list
  expect form_sets([[2, 1]], -1) fails :negative_spread
  expect form_sets([[3, 2, 1], [2, 1]], 1, optional: [[2, 1]]) fails :unsorted(:required(0), 1)
}

fn check_sets(call: Call) {
  Call { required, max_spread, .. } = call
  possible = model.possible_sets(required, max_spread)
  sets = form_sets(required, max_spread).sets
  expect sets.size == model.longest_chain(possible)
  for at, set in sets {
    times = model.times_at(required, set.required)
    expect possible.has(set.required)
    expect set.earliest == times.min() and set.spread == model.spread_of(times)
    expect at == 0 or model.is_before(sets[at - 1].required, set.required)
  }
}

test "the sets keep the rules, and no search finds more" (
  lists: RequiredLists,
  max_spread: Spread,
) {
  check_sets(Call.sorted(lists, max_spread, []))
}

test "with many lists, the sets keep the rules, and no search finds more" (seed: u64) {
  for call in model.calls_with_many_lists(seed) { check_sets(call) }
}

test "a set takes the closest item of a faster list" {
  expect members([[0, 10, 20, 30, 40], [21]], 100) == [[2, 0]]
}

test "a set moves into the room that the next one leaves" {
  expect members([[0, 10, 20, 30], [11, 21, 31]], 15) == [[1, 0], [2, 1], [3, 2]]
}

// The last frame is 15 early, and so it's a little closer to the wrong partner.
test "a set isn't loosened to let the ones before it tighten" {
  cameras: List<List<Int>> = [[0, 33, 66, 99], [31, 64, 82]]
  expect form_sets(cameras, 33).sets.map(set => set.spread) == [31, 31, 16]
  expect form_sets(cameras, 20).sets.map(set => set.spread) == [2, 2, 17]
}

test "tightening can replace every member but one" {
  expect members([[0, 9], [1, 11], [10]], 10) == [[1, 1, 0]]
}

test "of equally tight choices, the latest is taken" {
  expect members([[0, 10], [5]], 5) == [[1, 0]]
}

test "tightening passes over choices whose spread doesn't fit in an Int" {
  (low, high) = (Int.min_value(), Int.max_value())
  expect members([[low, high], [low + 1]], high) == [[0, 0]]
}

fn check_tightness(call: Call) {
  Call { required, max_spread, .. } = call
  possible = model.possible_sets(required, max_spread)
  sets = form_sets(required, max_spread).sets
  for at, set in sets {
    for choice in model.between_neighbors(possible, sets.map(each => each.required), at) {
      spread = model.spread_of(model.times_at(required, choice))
      expect spread >= set.spread
      if spread == set.spread { expect choice <= set.required }
    }
  }
}

test "no choice between a set's neighbors is tighter" (lists: RequiredLists, max_spread: Spread) {
  check_tightness(Call.sorted(lists, max_spread, []))
}

test "with many lists, no choice between a set's neighbors is tighter" (seed: u64) {
  for call in model.calls_with_many_lists(seed) { check_tightness(call) }
}

test "a refusal says what's wrong, and where" {
  expect "{InputError.no_required_list}" == "at least one list has to be required"
  expect "{InputError.negative_spread}" == "the allowed spread can't be negative"
  unsorted = InputError.unsorted(:optional(1), 4)
  expect "{unsorted}" == "item 4 of optional list 1 is earlier than the one before it"
}
