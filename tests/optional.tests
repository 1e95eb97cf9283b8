import random
import timesets { Leftover, TimeSet, form_sets }
import ./model { Call, OptionalLists, RequiredLists, Spread }

fn attached(required: [List<Int>], max_spread: Int, optional: [List<Int>]) -> List<List<Size?>> {
  form_sets(required, max_spread, optional).sets.map(set => set.optional)
}

test "a set stands whether or not it gets an optional item, which counts toward its spread" {
  expect form_sets([[10, 50], [11, 51]], 5, optional: [[7], []]).sets == [
    TimeSet { required: [0, 0], optional: [0, none], earliest: 7, spread: 4 },
    TimeSet { required: [1, 1], optional: [none, none], earliest: 50, spread: 1 },
  ]
}

test "a set gets the item that's closest to its middle" {
  expect attached([[10], [20]], 30, [[0, 11, 16, 19, 25]]) == [[2]]
}

test "an item goes to the set that it's closest to" {
  expect attached([[0, 10, 20]], 30, [[9]]) == [[none], [0], [none]]
}

test "of two times that are equally close, the later is taken" {
  expect attached([[5]], 5, [[4, 6]]) == [[1]]
  expect attached([[4, 6]], 5, [[5]]) == [[none], [0]]
}

test "of sets at the same time, an early item goes to the first and a late one to the last" {
  expect attached([[5, 5, 5]], 1, [[4]]) == [[0], [none], [none]]
  expect attached([[5, 5, 5]], 1, [[6]]) == [[none], [none], [0]]
}

test "two loose attachments are better than one exact one" {
  expect attached([[0, 5]], 5, [[5, 10]]) == [[0], [1]]
}

test "one stray item moves every attachment a frame, if the spread reaches that far" {
  frames: List<Int> = [0, 33, 66, 99]
  expect attached([frames], 33, [[33, 66, 99]]) == [[none], [0], [1], [2]]
  expect attached([frames], 33, [[33, 66, 99, 115]]) == [[0], [1], [2], [3]]

  narrower = form_sets([frames], 32, [[33, 66, 99, 115]])
  expect narrower.sets.map(set => set.optional) == [[none], [0], [1], [2]]
  expect narrower.leftovers.map(item => (item.list, item.index)) == [(:optional(0), 3)]
}

test "of two optional items that don't fit together, the first list's is attached" {
  expect attached([[10]], 5, [[6], [14]]) == [[0, none]]
  expect attached([[10]], 5, [[14], [6]]) == [[0, none]]
}

test "a list doesn't make way for a later one, even with an item that's just as close" {
  expect attached([[10]], 5, [[6, 14], [6]]) == [[1, none]]
  expect attached([[10]], 5, [[6], [6, 14]]) == [[0, 0]]
}

test "a tie between required items is settled without the optional lists, and can cost an item" {
  matching = form_sets([[0, 10], [5]], 10, optional: [[-3]])
  expect matching.sets == [TimeSet { required: [1, 0], optional: [none], earliest: 5, spread: 5 }]
  expect matching.leftovers == [
    Leftover { list: :required(0), index: 0, time: 0, reason: :partners_taken(1) },
    Leftover { list: :optional(0), index: 0, time: -3, reason: :no_set_in_reach },
  ]
}

test "optional times can be as far apart as Ints allow" {
  (low, high) = (Int.min_value(), Int.max_value())
  expect attached([[low, high]], high, [[low, low, high], [0]]) == [[1, none], [2, 0]]
}

// Replays the optional lists in turn, and compares each one's attachments with a full search.
fn check_attachments(call: Call) {
  Call { required, max_spread, optional } = call
  sets = form_sets(required, max_spread, optional).sets
  expect sets.map(set => set.required)
    == form_sets(required, max_spread).sets.map(set => set.required)

  var members = sets.map(set => model.times_at(required, set.required))
  for list, times in optional {
    var possible = List<List<Size>>(), pairs = List<List<Size>>()
    for at, set in sets {
      if set.optional[list] is some(item) { pairs.push([at, item]) }
      for item, time in times {
        if model.spread_of(members[at] + [time]) <= max_spread { possible.push([at, item]) }
      }
    }

    expect pairs.size == model.longest_chain(possible)
    for at, pair in pairs {
      expect possible.has(pair)
      expect at == 0 or model.is_before(pairs[at - 1], pair)
      distance = from_middle(members[pair[0]], times[pair[1]])
      for other in model.between_neighbors(possible, pairs, at) {
        expect from_middle(members[other[0]], times[other[1]]) >= distance
      }
    }

    for pair in pairs { members[pair[0]].push(times[pair[1]]) }
  }

  for at, set in sets {
    expect set.earliest == members[at].min() and set.spread == model.spread_of(members[at])
  }
}

fn from_middle(members: [Int], time: Int) -> F64 {
  sorted = members.sorted()
  (F64(time) - F64(sorted[0] + sorted[sorted.size - 1]) / 2.0).abs()
}

test "each optional list is attached as often and as closely as it can be" (
  required: RequiredLists,
  max_spread: Spread,
  optional: OptionalLists,
) {
  check_attachments(Call.sorted(required, max_spread, optional))
}

// Generated inputs seldom have the ties between sets that could put their spans out of order.
test "the attachments match a search, for all short lists of a few times" {
  lists = model.all_lists(3, 4)
  for required in lists {
    for first in lists {
      for second in lists {
        for max_spread in 1..=2 {
          check_attachments(Call { required: [required], max_spread, optional: [first, second] })
        }
      }
    }
  }
}

// Generated inputs are often empty, and these have several optional lists competing for every set.
test "the attachments match a search when optional lists compete for every set" (seed: u64) {
  var rng = random.new(seed)
  for _ in 0..50 {
    lists =
      List.filled_by(5, _ => List.filled_by(2 + rng.below(6), _ => Int(rng.below(12))).sorted())
    check_attachments(Call { required: lists[..2], max_spread: rng.below(7), optional: lists[2..] })
  }
}

test "with many lists, the attachments match a search" (seed: u64) {
  for call in model.calls_with_many_lists(seed) { check_attachments(call) }
}
