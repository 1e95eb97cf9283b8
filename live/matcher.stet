// Matches readings as they arrive, with the same outcome as one call on the whole recording.

import ../delay_rules { are_for_real_lists, delay_of, is_an_int }
import ../live_rules { are_well_formed, covers, member, move_forward_in }
import ../matching/delays { check_delays, delay_for, restamp }
import ../matching/holdups { worst_list }
import ../rules { is_a_list }
import ../timesets { FeedError, InputError, ListId, Matching, Ready, TimeSet }
import ./lane { Lane, all_continue }
import ./pending { Pending }
import ./stretch { MatchedStretch, Stretch, match_stretch }
import ./sweep { Sweep }

// It's unique so that `finish` uses it up, and feeding it afterwards doesn't compile.
pub unique type LiveMatcher {
  pub readonly max_spread: Int,
  pub readonly longest_jump: Int?,
  required_lists: Size,
  delays: Map<ListId, Int>,
  // The required lists, and then the optional ones.
  lanes: List<Lane>,
  sweep: Sweep,
  pending: Pending,
  sets_formed: Size = 0,
}
  claim 0 < @required_lists <= @lanes.size
  claim if @longest_jump is some(jump) { jump >= 0 }
  claim @pending.holdups.size == @required_lists and @sweep.tally.lists() == @required_lists
  claim every list: ListId {
    if @has(list) { @lanes[@position(list)].delay == @delay(list) }
  }
  claim every method {
    @max_spread == old @max_spread
      and @longest_jump == old @longest_jump
      and identical(@delays, old @delays)
  }

// Starts a run with this many lists of each kind. `delays` says how late a list's device stamps its
// readings, and is negative if it's early. Every time that's fed or promised is as stamped.
//
// A reading that's more than `longest_jump` past its list's clock is refused, so that a wild time
// can't shut the list out. Promises aren't limited, so after a true gap, promise and feed again.
pub fn LiveMatcher.new(
  required_lists: Size,
  max_spread: Int,
  optional_lists: Size = 0,
  delays: Map<ListId, Int> = Map(),
  longest_jump: Int? = none,
) -> LiveMatcher fails InputError {
  spec is_jump_negative = longest_jump is some(jump) and jump < 0
  spec is_otherwise_right = required_lists > 0
    and max_spread >= 0
    and are_for_real_lists(delays, required_lists, optional_lists)

  claim (fails :no_required_list) == (required_lists == 0)
  claim (fails :negative_spread) == (required_lists > 0 and max_spread < 0)
  claim never fails :unsorted(_, _) | :out_of_range(_, _)
  claim succeeds == (is_otherwise_right and not is_jump_negative)
  claim (fails :negative_jump) == (is_otherwise_right and is_jump_negative)
  claim if fails :no_list_for_delay(list) {
    delays.has(list) and not is_a_list(list, required_lists, optional_lists)
  }

  // It has just those lists and delays, and no time is too early to be a list's item 0.
  claim if succeeds {
    result.max_spread == max_spread and result.longest_jump == longest_jump and every list: ListId {
      result.has(list) == is_a_list(list, required_lists, optional_lists)
        and result.delay(list) == delay_of(delays, list)
        and result.clock(list) == Int.min_value()
        and result.accepted(list) == 0
    }
  }

  if required_lists == 0 { fail :no_required_list }
  if max_spread < 0 { fail :negative_spread }
  check_delays(delays, required_lists, optional_lists)
  if longest_jump is some(jump) and jump < 0 { fail :negative_jump }
  LiveMatcher {
    max_spread,
    longest_jump,
    required_lists,
    delays,
    lanes: List.filled_by(required_lists, list => Lane(delay_for(delays, :required(list))))
      + List.filled_by(optional_lists, list => Lane(delay_for(delays, :optional(list)))),
    sweep: Sweep(required_lists, max_spread),
    pending: Pending(required_lists),
  }
}

// Adds a list's next reading, and returns the index that sets and leftovers will know it by.
pub fn LiveMatcher.feed(edit self, list: ListId, time: Int) -> ignorable Size fails FeedError {
  spec is_otherwise_right =
    (old @has(list)) and time >= (old @clock(list)) and is_an_int(time - (old @delay(list)))
  spec is_too_far_ahead = (old @longest_jump) is some(jump)
    and (old @clock(list)) > Int.min_value()
    and time > (old @clock(list)) + jump

  // Only a bad reading is refused, the refusal is true, and it changes nothing.
  claim succeeds == (is_otherwise_right and not is_too_far_ahead)
  claim if fails :no_such_list(named) { named == list and not @has(list) }
  claim if fails :too_early(named, clock) { named == list and time < clock == @clock(list) }
  claim if fails :out_of_range(named) { named == list and not is_an_int(time - @delay(list)) }
  claim if fails :too_far_ahead(named, clock) { named == list and clock == @clock(list) }
  claim (fails :too_far_ahead(_, _)) == (is_otherwise_right and is_too_far_ahead)
  claim if fails { identical(self, old self) }

  // However wild it is, it can't put any list's clock more than the longest jump ahead.
  claim every other: ListId {
    if @longest_jump is some(jump) and (old self).clock(other) > Int.min_value() {
      @clock(other) - (old self).clock(other) <= jump
    }
  }

  // An accepted one gets its list's next index, and moves just that list's clock.
  claim if succeeds {
    result == old @accepted(list) and @time_of(list, result) == time - @delay(list)
  }

  claim every other: ListId {
    every index: Int {
      (succeeds and other == list and index == result)
        or @time_of(other, index) == (old self).time_of(other, index)
    }
  }

  claim every other: ListId {
    @has(other) == (old self).has(other)
      and if succeeds and other == list {
        @clock(other) == time and @accepted(other) == (old self).accepted(other) + 1
      } else {
        @clock(other) == (old self).clock(other) and @accepted(other) == (old self).accepted(other)
      }
  }

  edit lane = @lanes[@position_of(list)]
  if time < lane.clock { fail :too_early(list, lane.clock) }

  // This comes before the jump, so that promising and feeding again works for any reading that's
  // called too far ahead.
  corrected = time.checked_sub(lane.delay) else fail :out_of_range(list)
  if @longest_jump is some(jump) and lane.would_jump(time, jump) {
    fail :too_far_ahead(list, lane.clock)
  }

  lane.add(time, corrected)
}

// Promises that a list has no more readings before this time. It may still have some at that time.
pub fn LiveMatcher.promise(edit self, list: ListId, time: Int) fails FeedError {
  claim succeeds == old @has(list)
  claim @has_same_readings(old self)
  claim if fails {
    fails :no_such_list(named) and named == list and identical(self, old self)
  }

  claim every other: ListId {
    @has(other) == (old self).has(other)
      and @accepted(other) == (old self).accepted(other)
      and @clock(other)
        == if succeeds and other == list {
          max((old self).clock(other), time)
        } else {
          (old self).clock(other)
        }
  }

  @lanes[@position_of(list)].promise(time)
}

// Promises the same of every list.
pub fn LiveMatcher.promise_all(edit self, time: Int) {
  claim @has_same_readings(old self)
  claim every list: ListId {
    @has(list) == (old self).has(list)
      and @accepted(list) == (old self).accepted(list)
      and if @has(list) { @clock(list) == max((old self).clock(list), time) }
  }

  for edit lane in @lanes { lane.promise(time) }
}

// Hands out the sets and leftovers that are ready. Each comes once, and is final.
pub fn LiveMatcher.take_ready(edit self) -> Ready {
  claim terminates

  // The sets are made of readings from the lanes. Those have been cut off, so none comes again.
  claim (old self).could_form(result.sets)
  claim are_used_up(result.sets, @lanes) and all_continue(@lanes, old @lanes)

  // Taking makes no difference to which readings are accepted, or to their indexes.
  claim every list: ListId {
    @has(list) == (old self).has(list)
      and @clock(list) == (old self).clock(list)
      and @accepted(list) == (old self).accepted(list)
  }

  // A list can still have a reading at its clock, so that has to be more than the spread away.
  @hand_out(@slowest_clock() - @max_spread - 1)
}

// No reading that's still to come has an earlier corrected time.
fn LiveMatcher.slowest_clock(self) -> i128 {
  // Every take does this, and Ints are quicker to compare.
  if @delays.is_empty() {
    var slowest = Int.max_value()
    for lane in @lanes { slowest = min(slowest, lane.clock) }

    return slowest
  }

  var slowest = i128.max_value()
  for lane in @lanes { slowest = min(slowest, i128(lane.clock) - lane.delay) }

  slowest
}

// How many readings have been accepted and not yet handed out.
pub fn LiveMatcher.held(self) -> Int { @lanes.sum(lane => lane.times.size) + @pending.count() }

// Returns what `finish` would, and lets the run go on. Its time depends on what's held now.
//
// Readings whose partners are still to come count as left over, so its figures can fall again.
pub fn LiveMatcher.preview(self) -> Matching {
  claim terminates
  claim @could_form(result.sets)

  @compact_copy().finish()
}

// Copies just what's held. The queues in `lanes` and `pending` keep the room that their largest
// backlog needed, and a plain copy of them would take time for all of it. Each field is written out
// because a unique type can't be built with `..self`.
fn LiveMatcher.compact_copy(self) -> LiveMatcher {
  LiveMatcher {
    max_spread: @max_spread,
    longest_jump: @longest_jump,
    required_lists: @required_lists,
    delays: @delays,
    lanes: @lanes.map(lane => lane.compact_copy()),
    sweep: @sweep,
    pending: @pending.compact_copy(),
    sets_formed: @sets_formed,
  }
}

// Ends the run, and returns the sets and leftovers that weren't taken, with the figures for the
// whole run.
pub fn LiveMatcher.finish(take self) -> Matching {
  claim terminates
  claim (old self).could_form(result.sets)

  // With no more to come, there's a break a whole spread after every reading.
  Ready { sets, leftovers } = @hand_out(i128(Int.max_value()) + @max_spread)
  (holdups, sets_lost) = (@pending.holdups, @sweep.tally.sets_lost(@sets_formed))

  // The lanes are empty now, so each one's first index counts all of its list's readings.
  is_any_left = @lanes[..@required_lists].any(lane => lane.first_index > @sets_formed)
  bottleneck = if is_any_left { some(worst_list(sets_lost, holdups)) } else { none }
  Matching { sets, leftovers, holdups, sets_lost, bottleneck }
}

// Hands out what the last break up to the horizon makes ready. All the readings up to one spread
// after the horizon must have arrived.
fn LiveMatcher.hand_out(edit self, horizon: i128) -> Ready {
  claim (old self).could_form(result.sets) and are_used_up(result.sets, @lanes)
  claim all_continue(@lanes, old @lanes)

  @sweep.advance(edit @lanes, horizon)
  MatchedStretch { sets, optional_leftovers } = @match_up_to(@sweep.last_break)
  @sets_formed += sets.size
  var leftovers = @pending.release(@sweep.last_break, @max_spread) + optional_leftovers
  if not @delays.is_empty() { restamp(edit leftovers, @delays) }
  Ready { sets, leftovers }
}

// Cuts the readings up to a break from the lanes, and matches them.
fn LiveMatcher.match_up_to(edit self, last_break: i128) -> MatchedStretch {
  claim (old self).could_form(result.sets) and are_used_up(result.sets, @lanes)
  claim all_continue(@lanes, old @lanes)

  // Most takes have nothing new to match, and matching nothing would still allocate.
  if not @lanes.any(lane => lane.has_reading_by(last_break)) {
    return MatchedStretch { sets: [], optional_leftovers: [] }
  }

  var stretch = Stretch { lists: [], first_indexes: @lanes.map(lane => lane.first_index) }
  for edit lane in @lanes { stretch.lists.push(lane.cut(last_break)) }

  match_stretch(stretch, @required_lists, @max_spread, edit @pending)
}

fn LiveMatcher.position_of(self, list: ListId) -> Size fails FeedError {
  match list {
    :required(number) if number < @required_lists => number
    :optional(number) if number < @lanes.size - @required_lists => @required_lists + number
    else => fail :no_such_list(list)
  }
}

// The rest are the terms that the claims above are written in.

pub spec fn LiveMatcher.has(self, list: ListId) -> Bool {
  is_a_list(list, @required_lists, @lanes.size - @required_lists)
}

pub spec fn LiveMatcher.delay(self, list: ListId) -> Int { delay_of(@delays, list) }

// The latest stamped time that was fed or promised for the list.
pub spec fn LiveMatcher.clock(self, list: ListId) -> Int {
  if @has(list) { @lanes[@position(list)].clock } else { Int.min_value() }
}

// How many of the list's readings have been accepted.
pub spec fn LiveMatcher.accepted(self, list: ListId) -> Int {
  if @has(list) { @lanes[@position(list)].accepted() } else { 0 }
}

// The corrected time of a reading that's still in its lane.
spec fn LiveMatcher.time_of(self, list: ListId, index: Int) -> Int? {
  if @has(list) { @lanes[@position(list)].time_of(index) } else { none }
}

spec fn LiveMatcher.has_same_readings(self, before: LiveMatcher) -> Bool {
  every list: ListId {
    every index: Int { @time_of(list, index) == before.time_of(list, index) }
  }
}

// The sets move forward, and each is made of readings in the lanes that are within the spread.
spec fn LiveMatcher.could_form(self, sets: [TimeSet]) -> Bool {
  are_well_formed(sets, @required_lists, @lanes.size, @max_spread) and every list, lane in @lanes {
    move_forward_in(sets, list) and every set in sets {
      if member(set, list) is some(index) {
        lane.time_of(index) is some(time) and covers(set, time)
      }
    }
  }
}

// Every reading that's still in a lane comes after all of the sets' members from its list.
spec fn are_used_up(sets: [TimeSet], lanes: [Lane]) -> Bool {
  every list, lane in lanes {
    every set in sets {
      if member(set, list) is some(index) { index < lane.first_index }
    }
  }
}

spec fn LiveMatcher.position(self, list: ListId) -> Int {
  match list {
    :required(number) => number
    :optional(number) => @required_lists + number
  }
}
