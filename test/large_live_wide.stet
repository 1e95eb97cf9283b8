// The live runs whose spread is so wide that they hold many readings, so only their time is
// limited.
import ./large_live { Device, cameras_and_scale, compare, no_check }

const any_memory = Size.max_items()

fn main() {
  line = cameras_and_scale()

  // There's a break at every reading, and hundreds of thousands of readings are in reach of it.
  silent = [Device { period: 33, stops: 0 }] + line[1..]
  _ = compare("a silent camera and a wide spread", silent, 2_000_000, 0, any_memory, no_check)

  _ = compare("no break", line, 200, 360_000, any_memory, no_check)
}
