// An inspection line, where three cameras and a scale record at different rates. Each moment that's
// examined needs a reading from all four, and takes a temperature if there's one nearby.
import timesets { ListId, Matching, Reason, TimeSet }

data Reading { ms: Int, value: Text }
data Device { name: Text, readings: List<Reading> }

const max_spread_ms = 25

fn camera(name: Str, first_ms: Int, period_ms: Int) -> Device {
  count = (400 - first_ms).ceil_div(period_ms)
  Device {
    name,
    readings: List.filled_by(count, n => Reading {
      ms: first_ms + n * period_ms,
      value: "frame {n}",
    }),
  }
}

fn gauge(name: Str, readings: [(Int, Str)]) -> Device {
  Device { name, readings: readings.map(((ms, value)) => Reading { ms, value }) }
}

fn times_of(devices: [Device]) -> List<List<Int>> {
  devices.map(device => device.readings.map(reading => reading.ms))
}

fn print_set(set: TimeSet, required: [Device], optional: [Device]) {
  var members = List<Text>()
  for list, device in required {
    members.push("{device.name} {device.readings[set.required[list]].value}")
  }

  for list, device in optional {
    if set.optional[list] is some(index) { members.push(device.readings[index].value) }
  }

  Console.print("{set.earliest} ms, spread {set.spread}: {members.join(", ")}")
}

// A reason prints as it is, but calls lists by their numbers.
fn explain(reason: Reason, required: [Device]) -> Text {
  match reason {
    :no_partner(list) => "nothing in reach from {required[list].name}"
    :partners_taken(list) => "nothing to spare from {required[list].name}"
    else => "{reason}"
  }
}

fn print_leftovers(matching: Matching, list: ListId, name: Str, required: [Device]) {
  var counts = Map<Text, Int>()
  for leftover in matching.leftovers {
    if leftover.list == list { counts.increment(explain(leftover.reason, required)) }
  }

  for reason, count in counts { Console.print("{name}, {count} unused: {reason}") }
}

fn main() {
  required = [
    camera("left", 0, 33),
    camera("right", 5, 40),
    camera("top", 12, 50),
    gauge("scale", [(10, "502 g"), (115, "498 g"), (205, "505 g"), (370, "499 g")]),
  ]

  optional = [gauge("thermometer", [(120, "21.5 C"), (290, "21.7 C")])]

  matching = timesets.form_sets(times_of(required), max_spread_ms, optional: times_of(optional))
  for set in matching.sets { print_set(set, required, optional) }
  for list, device in required {
    print_leftovers(matching, :required(list), device.name, required)
  }

  for list, device in optional {
    print_leftovers(matching, :optional(list), device.name, required)
  }

  if matching.bottleneck is some(list) {
    lost = matching.sets_lost[list].with_noun("set", "sets")
    Console.print("Bottleneck: {required[list].name} ({lost} lost)")
  }
}
