// Matches readings as they arrive, with the same outcome as one call on the whole recording.

import ../timesets { FeedError, InputError, ListId, Matching, form_sets }
import ./lane { Lane }

// It's unique so that `finish` uses it up, and feeding it afterwards doesn't compile.
pub unique type LiveMatcher {
  max_spread: Int,
  required_lists: Size,
  // The required lists, and then the optional ones.
  lanes: List<Lane>,
}

// Starts a run with this many lists of each kind.
pub fn LiveMatcher.new(
  required_lists: Size,
  max_spread: Int,
  optional_lists: Size = 0,
) -> LiveMatcher fails InputError {
  if required_lists == 0 { fail :no_required_list }
  if max_spread < 0 { fail :negative_spread }
  LiveMatcher {
    max_spread,
    required_lists,
    lanes: List.filled(required_lists + optional_lists, Lane()),
  }
}

// Adds a list's next reading, and returns the index that sets and leftovers will know it by.
pub fn LiveMatcher.feed(edit self, list: ListId, time: Int) -> ignorable Size fails FeedError {
  edit lane = @lanes[@position_of(list)]
  if time < lane.clock { fail :too_early(list, lane.clock) }
  lane.add(time)
}

// Promises that a list has no more readings before this time. It may still have some at that time.
pub fn LiveMatcher.promise(edit self, list: ListId, time: Int) fails FeedError {
  @lanes[@position_of(list)].promise(time)
}

// Promises the same of every list.
pub fn LiveMatcher.promise_all(edit self, time: Int) {
  for edit lane in @lanes { lane.promise(time) }
}

// How many readings have been accepted and not yet handed out.
pub fn LiveMatcher.held(self) -> Int { @lanes.sum(lane => lane.times.size) }

// Returns what `finish` would, and lets the run go on.
pub fn LiveMatcher.preview(self) -> Matching {
  LiveMatcher { max_spread: @max_spread, required_lists: @required_lists, lanes: @lanes }.finish()
}

// Ends the run, and returns its sets, leftovers and figures.
pub fn LiveMatcher.finish(take self) -> Matching {
  lists = @lanes.map(lane => lane.times.into_list())
  form_sets(lists[..@required_lists], @max_spread, lists[@required_lists..]) catch _ {
    panic("the start and every reading were checked")
  }
}

fn LiveMatcher.position_of(self, list: ListId) -> Size fails FeedError {
  match list {
    :required(number) if number < @required_lists => number
    :optional(number) if number < @lanes.size - @required_lists => @required_lists + number
    else => fail :no_such_list(list)
  }
}
