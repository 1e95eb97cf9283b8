import ../live/lane { Lane }
import ../live/sweep { Sweep }
import ./model { Call, OptionalLists, RequiredLists, Spread }

fn lanes_of(call: Call) -> List<Lane> {
  (call.required + call.optional).map(times => {
    var lane = Lane()
    for time in times { _ = lane.add(time, corrected: time) }

    lane
  })
}

fn last_break(call: Call, horizon: Int) -> i128 {
  var sweep = Sweep(call.required.size, call.max_spread), lanes = lanes_of(call)
  sweep.advance(edit lanes, horizon)
  sweep.last_break
}

test "readings that no possible set joins have a break between them, however close they are" {
  expect last_break(Call { required: [[0, 1, 2]], max_spread: 5, optional: [] }, 1) == 1
  expect last_break(Call { required: [[0], [2], []], max_spread: 5, optional: [] }, 1) == 1
}

test "an optional reading can close a break" {
  expect last_break(Call { required: [[0], [0]], max_spread: 5, optional: [[5]] }, 4) == -1
  expect last_break(Call { required: [[0], [0]], max_spread: 5, optional: [[6]] }, 4) == 4
}

fn check_breaks(call: Call, stride: Int) {
  var sweep = Sweep(call.required.size, call.max_spread), lanes = lanes_of(call)
  for step in 0..=24 / stride {
    horizon = step * stride - 7
    sweep.advance(edit lanes, horizon)
    expect sweep.last_break == model.last_break(call, horizon)
  }
}

test "the last break is the one that a search of every possible set finds" (
  required: RequiredLists,
  max_spread: Spread,
  optional: OptionalLists,
) {
  call = Call.sorted(required, max_spread, optional)
  for stride in [1, 5] { check_breaks(call, stride) }
}

test "with many lists, the last break is the one that a search finds" (seed: u64) {
  for call in model.calls_with_many_lists(seed) { check_breaks(call, 2) }
}

fn check_tally(call: Call) {
  var sweep = Sweep(call.required.size, call.max_spread), lanes = lanes_of(call)
  sweep.advance(edit lanes, Int.max_value())
  formed = model.longest_chain(model.possible_sets(call.required, call.max_spread))
  expect sweep.tally.sets_lost(formed) == model.sets_lost(call.required, call.max_spread)
}

test "the tally's sets lost are those that a search finds" (
  required: RequiredLists,
  max_spread: Spread,
  optional: OptionalLists,
) {
  check_tally(Call.sorted(required, max_spread, optional))
}

test "with many lists, the tally's sets lost are those that a search finds" (seed: u64) {
  for call in model.calls_with_many_lists(seed) { check_tally(call) }
}
