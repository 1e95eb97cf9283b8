import timesets { Leftover, ListId, Reason, TimeSet, form_sets }
import ./model { Call, OptionalLists, RequiredLists, Spread }

fn reasons(required: [List<Int>], max_spread: Int, optional: [List<Int>] = []) -> List<Reason> {
  form_sets(required, max_spread, optional).leftovers.map(leftover => leftover.reason)
}

test "leftovers come list by list, with their indexes and times" {
  expect form_sets([[0, 50], [1, 2]], 5, optional: [[90]]).leftovers == [
    Leftover { list: :required(0), index: 1, time: 50, reason: :no_partner(1) },
    Leftover { list: :required(1), index: 1, time: 2, reason: :partners_taken(0) },
    Leftover { list: :optional(0), index: 0, time: 90, reason: :no_set_in_reach },
  ]
}

test "an item's partners may be out of each other's reach" {
  expect reasons([[5], [0], [10]], 5) == [:partners_too_far_apart, :no_partner(2), :no_partner(1)]
}

test "an optional item may lose to its own list or to another" {
  expect reasons([[10]], 5, [[6, 15], [14]]) == [:sets_already_served, :crowded_out]
}

test "reasons are found for times as far apart as Ints allow" {
  (low, high) = (Int.min_value(), Int.max_value())
  expect reasons([[low], [high]], high) == [:no_partner(1), :no_partner(0)]
  expect reasons([[high]], high, [[low]]) == [:no_set_in_reach]
}

fn in_words(required: [List<Int>], max_spread: Int, optional: [List<Int>] = []) -> List<Text> {
  form_sets(required, max_spread, optional).leftovers
    .map(leftover => "{leftover.list}: {leftover.reason}")
}

test "a required item's reason is put in words" {
  expect in_words([[5], [0], [10]], 5) == [
    "required list 0: the unused items in reach are too far from each other",
    "required list 1: required list 2 has no item in reach",
    "required list 2: required list 1 has no item in reach",
  ]

  expect in_words([[0, 1], [0]], 5)
    == ["required list 0: required list 1's items in reach are in other sets"]
}

test "an optional item's reason is put in words" {
  expect in_words([[10]], 5, [[6, 15], [14, 90]]) == [
    "optional list 0: the sets in reach have other items from this list",
    "optional list 1: it doesn't fit with another optional list's item",
    "optional list 1: no set is in reach",
  ]
}

fn check_leftovers(call: Call) {
  Call { required, max_spread, optional } = call
  matching = form_sets(required, max_spread, optional)
  sets = matching.sets
  spare = model.spare_times(required, sets.map(set => set.required))
  var expected = List<Leftover>()
  for list, times in required {
    for index, time in times {
      if sets.any(set => set.required[list] == index) { continue }
      reason = required_reason(required, spare, time, max_spread)
      expected.push(Leftover { list: :required(list), index, time, reason })
    }
  }

  // This is what makes :partners_too_far_apart true.
  expect model.possible_sets(spare, max_spread).is_empty()

  for list, times in optional {
    for index, time in times {
      if sets.any(set => set.optional[list] == index) { continue }
      in_reach = sets.filter(set => {
        model.spread_of(model.times_at(required, set.required) + [time]) <= max_spread
      })

      vacant = in_reach.filter(set => set.optional[list] is none)
      reason: Reason = if in_reach.is_empty() {
        :no_set_in_reach
      } else if vacant.is_empty() {
        :sets_already_served
      } else {
        :crowded_out
      }

      expected.push(Leftover { list: :optional(list), index, time, reason })

      // And this makes :crowded_out true.
      for set in vacant {
        expect model.spread_of([set.earliest, set.earliest + set.spread, time]) > max_spread
      }
    }
  }

  expect matching.leftovers == expected
}

fn required_reason(lists: [List<Int>], spare: [List<Int>], time: Int, max_spread: Int) -> Reason {
  if lists.find_where(times => not model.reaches(times, time, max_spread)) is some(list) {
    :no_partner(list)
  } else if spare.find_where(times => not model.reaches(times, time, max_spread)) is some(list) {
    :partners_taken(list)
  } else {
    :partners_too_far_apart
  }
}

test "every unused item is reported once, with a true reason" (
  required: RequiredLists,
  max_spread: Spread,
  optional: OptionalLists,
) {
  check_leftovers(Call.sorted(required, max_spread, optional))
}

test "every unused item is reported with a true reason, for all short lists of a few times" {
  lists = model.all_lists(3, 4)
  for first in lists {
    for second in lists {
      for third in lists {
        check_leftovers(Call { required: [first, second, third], max_spread: 1, optional: [] })
        check_leftovers(Call { required: [first], max_spread: 1, optional: [second, third] })
      }
    }
  }
}

test "with many lists, every unused item is reported once, with a true reason" (seed: u64) {
  for call in model.calls_with_many_lists(seed) { check_leftovers(call) }
}
