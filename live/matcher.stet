// Matches readings as they arrive, with the same outcome as one call on the whole recording.

import ../matching/holdups { worst_list }
import ../timesets { FeedError, InputError, ListId, Matching, Ready }
import ./lane { Lane }
import ./pending { Pending }
import ./stretch { Stretch, match_stretch }
import ./sweep { Sweep }

// It's unique so that `finish` uses it up, and feeding it afterwards doesn't compile.
pub unique type LiveMatcher {
  max_spread: Int,
  required_lists: Size,
  // The required lists, and then the optional ones.
  lanes: List<Lane>,
  sweep: Sweep,
  pending: Pending,
  sets_formed: Size = 0,
}
  claim 0 < @required_lists <= @lanes.size
  claim @pending.holdups.size == @required_lists and @sweep.tally.lists() == @required_lists

// Starts a run with this many lists of each kind.
pub fn LiveMatcher.new(
  required_lists: Size,
  max_spread: Int,
  optional_lists: Size = 0,
) -> LiveMatcher fails InputError {
  if required_lists == 0 { fail :no_required_list }
  if max_spread < 0 { fail :negative_spread }
  LiveMatcher {
    max_spread,
    required_lists,
    lanes: List.filled(required_lists + optional_lists, Lane()),
    sweep: Sweep(required_lists, max_spread),
    pending: Pending(required_lists),
  }
}

// Adds a list's next reading, and returns the index that sets and leftovers will know it by.
pub fn LiveMatcher.feed(edit self, list: ListId, time: Int) -> ignorable Size fails FeedError {
  edit lane = @lanes[@position_of(list)]
  if time < lane.clock { fail :too_early(list, lane.clock) }
  lane.add(time)
}

// Promises that a list has no more readings before this time. It may still have some at that time.
pub fn LiveMatcher.promise(edit self, list: ListId, time: Int) fails FeedError {
  @lanes[@position_of(list)].promise(time)
}

// Promises the same of every list.
pub fn LiveMatcher.promise_all(edit self, time: Int) {
  for edit lane in @lanes { lane.promise(time) }
}

// Hands out the sets and leftovers that are ready. Each comes once, and is final.
pub fn LiveMatcher.take_ready(edit self) -> Ready {
  var slowest = Int.max_value()
  for lane in @lanes { slowest = min(slowest, lane.clock) }

  // A list can still have a reading at its clock, so that has to be more than the spread away.
  @hand_out(i128(slowest) - @max_spread - 1)
}

// How many readings have been accepted and not yet handed out.
pub fn LiveMatcher.held(self) -> Int { @lanes.sum(lane => lane.times.size) + @pending.count() }

// Returns what `finish` would, and lets the run go on.
pub fn LiveMatcher.preview(self) -> Matching {
  LiveMatcher {
    max_spread: @max_spread,
    required_lists: @required_lists,
    lanes: @lanes,
    sweep: @sweep,
    pending: @pending,
    sets_formed: @sets_formed,
  }.finish()
}

// Ends the run, and returns the sets and leftovers that weren't taken, with the figures for the
// whole run.
pub fn LiveMatcher.finish(take self) -> Matching {
  // With no more to come, there's a break a whole spread after every reading.
  Ready { sets, leftovers } = @hand_out(i128(Int.max_value()) + @max_spread)
  (holdups, sets_lost) = (@pending.holdups, @sweep.tally.sets_lost(@sets_formed))
  is_any_left = @lanes[..@required_lists].any(lane => lane.matched > @sets_formed)
  bottleneck = if is_any_left { some(worst_list(sets_lost, holdups)) } else { none }
  Matching { sets, leftovers, holdups, sets_lost, bottleneck }
}

// Hands out what the last break up to the horizon makes ready. All the readings up to one spread
// after the horizon must have arrived.
fn LiveMatcher.hand_out(edit self, horizon: i128) -> Ready {
  @sweep.advance(edit @lanes, horizon)
  Ready { sets, leftovers } = @match_up_to(@sweep.last_break)
  @sets_formed += sets.size
  Ready { sets, leftovers: @pending.release(@sweep.last_break, @max_spread) + leftovers }
}

// Returns the sets and the optional leftovers.
fn LiveMatcher.match_up_to(edit self, last_break: i128) -> Ready {
  // Most takes have nothing new to match, and matching nothing would still allocate.
  if not @lanes.any(lane => lane.has_reading_by(last_break)) {
    return Ready { sets: [], leftovers: [] }
  }

  var stretch = Stretch { lists: [], first_indexes: @lanes.map(lane => lane.matched) }
  for edit lane in @lanes { stretch.lists.push(lane.cut(last_break)) }

  match_stretch(stretch, @required_lists, @max_spread, edit @pending)
}

fn LiveMatcher.position_of(self, list: ListId) -> Size fails FeedError {
  match list {
    :required(number) if number < @required_lists => number
    :optional(number) if number < @lanes.size - @required_lists => @required_lists + number
    else => fail :no_such_list(list)
  }
}
