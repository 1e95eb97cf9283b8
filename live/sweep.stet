// Finds the breaks, by sliding a window that's as wide as the spread along the readings.
//
// The window starts at each reading in turn. Every possible set lies in the window that starts at
// its earliest member, so a time is a break unless one of those windows joins its two sides.

import ./lane { Lane, all_continue }
import ./tally { Tally }

// Earlier than any reading, and so always a break.
const before_all = i128(Int.min_value()) - 1

pub type Sweep {
  max_spread: Int,
  required_lists: Size,
  // The latest reading that has come into the window.
  latest: Int = Int.min_value(),
  // The latest member of any possible set that starts at a reading that's been passed.
  joined_until: i128 = before_all,
  pub readonly last_break: i128 = before_all,
  // This is told of each required reading that enters or leaves the window.
  pub readonly tally: Tally,
}

pub fn Sweep.new(required_lists: Size, max_spread: Int) -> Sweep {
  Sweep { max_spread, required_lists, tally: Tally(required_lists) }
}

// Finds the last break up to the horizon, and only looks at what earlier calls haven't passed. All
// the readings up to one spread after the horizon must have arrived.
pub fn Sweep.advance(edit self, edit lanes: [Lane], horizon: i128) {
  claim all_continue(lanes, old lanes)

  while earliest_next(lanes) is some((list, start)) and start <= horizon {
    decreases unpassed(lanes)

    if @joined_until < start { @last_break = i128(start) - 1 }
    @fill_window(edit lanes, i128(start) + @max_spread)
    if joins_its_readings(lanes, @required_lists) { @joined_until = @latest }
    lanes[list].leave_window()
    if list < @required_lists { @tally.leave(list, lanes[list].in_window()) }
  }

  if @joined_until <= horizon { @last_break = horizon }
}

fn Sweep.fill_window(edit self, edit lanes: [Lane], deadline: i128) {
  claim all_continue(lanes, old lanes) and unpassed(lanes) == unpassed(old lanes)

  for list, edit lane in lanes {
    while lane.enter_window(deadline) is some(time) {
      @latest = max(@latest, time)
      if list < @required_lists { @tally.enter(list) }
    }
  }
}

// Returns the list and the time of the earliest reading that hasn't been passed.
fn earliest_next(lanes: [Lane]) -> (Size, Int)? {
  var found: (Size, Int)? = none
  for list, lane in lanes {
    time = lane.next_time() else continue
    if found is not some((_, earliest)) or time < earliest { found = (list, time) }
  }

  found
}

// Whether a possible set crosses each gap between the window's readings. That takes two lists,
// since a set has only one member from each. Given two, any gap has a reading of one list before it
// and a reading of another after it.
fn joins_its_readings(lanes: [Lane], required_lists: Size) -> Bool {
  lanes[..required_lists].all(lane => lane.in_window() > 0)
    and lanes.count(lane => lane.in_window() > 0) > 1
}

spec fn unpassed(lanes: [Lane]) -> Int { lanes.sum(lane => lane.unpassed()) }
