import random
import timesets { InputError, Leftover, ListId, Matching, TimeSet, form_sets }
import ./list_ids { a, all_ids, b, delays_by_id, t }
import ./model { Call, OptionalLists, RequiredLists, Spread }

fn pair(first: Size, second: Size, earliest: Int, spread: Int) -> TimeSet {
  TimeSet { required: [first, second], optional: [], earliest, spread }
}

test "a late device's readings match once its delay is given" {
  lists: List<List<Int>> = [[0, 200, 400], [80, 283, 478]]
  expect form_sets(lists, 10).sets.is_empty()

  matching = form_sets(lists, 10, delays: Map.of_pairs([(b, 80)]))
  expect matching.sets == [pair(0, 0, 0, 0), pair(1, 1, 200, 3), pair(2, 2, 398, 2)]
  expect matching.leftovers.is_empty() and matching.bottleneck is none
}

test "an optional list can have a delay, and a device can be early" {
  delays = Map.of_pairs([(b, 80), (t, -50)])
  expect form_sets([[0, 33, 66, 100, 133], [110, 184]], 10, [[45, 350]], delays) == Matching {
    sets: [
      TimeSet { required: [1, 0], optional: [none], earliest: 30, spread: 3 },
      TimeSet { required: [3, 1], optional: [0], earliest: 95, spread: 9 },
    ],
    leftovers: [
      Leftover { list: a, index: 0, time: 0, reason: :no_partner(1) },
      Leftover { list: a, index: 2, time: 66, reason: :no_partner(1) },
      Leftover { list: a, index: 4, time: 133, reason: :no_partner(1) },
      Leftover { list: t, index: 1, time: 350, reason: :no_set_in_reach },
    ],
    holdups: [0, 3],
    sets_lost: [0, 3],
    bottleneck: 1,
  }
}

test "the tightest choice goes by corrected times" {
  lists: List<List<Int>> = [[0, 33, 66, 100], [80]]
  expect form_sets(lists, 20).sets == [pair(2, 0, 66, 14)]
  expect form_sets(lists, 20, delays: Map.of_pairs([(b, 0)])).sets == [pair(2, 0, 66, 14)]
  expect form_sets(lists, 20, delays: Map.of_pairs([(b, 80)])).sets == [pair(0, 0, 0, 0)]
}

test "a delay can part equal stamps, and the leftovers keep them" {
  expect form_sets([[10], [10]], 5, delays: Map.of_pairs([(b, 80)])) == Matching {
    sets: [],
    leftovers: [
      Leftover { list: a, index: 0, time: 10, reason: :no_partner(1) },
      Leftover { list: b, index: 0, time: 10, reason: :no_partner(0) },
    ],
    holdups: [1, 1],
    sets_lost: [1, 1],
    bottleneck: 0,
  }

  expect form_sets([[10], [10]], 5, delays: Map.of_pairs([(a, 80), (b, 80)])).sets
    == [pair(0, 0, -70, 0)]
}

test "an optional item is attached by its corrected time" {
  matching = form_sets([[100]], 5, [[100, 148]], Map.of_pairs([(t, 50)]))
  expect matching.sets == [TimeSet { required: [0], optional: [1], earliest: 98, spread: 2 }]
  expect matching.leftovers == [Leftover { list: t, index: 0, time: 100, reason: :no_set_in_reach }]
}

test "a delay for a list that doesn't exist is refused, even if it's 0" {
  delay = each(80, 0)
  expect form_sets([[1]], 5, delays: Map.of_pairs([(b, delay)])) fails :no_list_for_delay(
    :required(1)
  )
  expect form_sets([[1]], 5, delays: Map.of_pairs([(t, delay)])) fails :no_list_for_delay(
    :optional(0)
  )
  expect form_sets([[1]], 5, [[1]], Map.of_pairs([(b, delay)])) fails :no_list_for_delay(
    :required(1)
  )
}

test "any other bad input is named before such a delay, and then the first of those" {
  delays = Map.of_pairs([(a, 1), (ListId.optional(1), 80), (b, 80)])
  expect form_sets([], 5, [], delays) fails :no_required_list
  expect form_sets([[1]], -1, [], delays) fails :negative_spread
  expect form_sets([[2, 1]], 5, [], delays) fails :unsorted(:required(0), 1)
  expect form_sets([[1]], 5, [[2, 1]], delays) fails :unsorted(:optional(0), 1)
  expect form_sets([[Int.min_value()]], 5, [], delays) fails :no_list_for_delay(:optional(1))
}

test "a corrected time has to fit in an Int" {
  (low, high) = (Int.min_value(), Int.max_value())
  delays = Map.of_pairs([(a, 1), (t, -1)])
  expect form_sets([[low, 0]], 5, [[high]], delays) fails :out_of_range(:required(0), 0)
  expect form_sets([[0]], 5, [[0, high, high]], delays) fails :out_of_range(:optional(0), 1)

  matching = form_sets([[low + 1]], 5, [[high - 1]], delays)
  expect matching.sets[0].earliest == low and matching.leftovers[0].time == high - 1
}

test "a delay can be any Int" {
  (low, high) = (Int.min_value(), Int.max_value())
  matching = form_sets([[low, -1], [-1, high]], 0, delays: Map.of_pairs([(a, low), (b, high)]))
  expect matching.sets == [pair(0, 1, 0, 0)]
  expect matching.leftovers.map(leftover => leftover.time) == [-1, -1]
}

test "a refusal for a delay says what's wrong" {
  expect "{InputError.no_list_for_delay(b)}"
    == "there's a delay for required list 1, but no such list"
  expect "{InputError.out_of_range(t, 4)}"
    == "item 4 of optional list 0, less its delay, doesn't fit in an Int"
}

// Some of the devices stamp everything later or earlier, and are given that as their delay.
fn check_late_devices(call: Call, edit rng: random.Rng) {
  ids = all_ids(call.required.size, call.optional.size)
  amounts = model.random_delays(call, edit rng)
  late = model.shifted(call, amounts)

  // A device that's on time may be given a delay of 0, or none.
  var delays = delays_by_id(ids, amounts)
  for id in ids {
    if not delays.has(id) and rng.below(4) == 0 { delays[id] = 0 }
  }

  plain = form_sets(call.required, call.max_spread, call.optional)
  leftovers = plain.leftovers.map(leftover => {
    log = match leftover.list {
      :required(list) => late.required[list]
      :optional(list) => late.optional[list]
    }

    Leftover { ..leftover, time: log[leftover.index] }
  })

  expect form_sets(late.required, late.max_spread, late.optional, delays)
    == Matching { ..plain, leftovers }
}

test "a delay undoes a device's lateness, except in its leftovers' times" (
  required: RequiredLists,
  max_spread: Spread,
  optional: OptionalLists,
  seed: u64,
) {
  var rng = random.new(seed)
  call = Call.sorted(required, max_spread, optional)
  check_late_devices(call, edit rng)
}

test "with many lists, each delay undoes its device's lateness" (seed: u64) {
  var rng = random.new(seed)
  for call in model.calls_with_many_lists(seed) { check_late_devices(call, edit rng) }
}
