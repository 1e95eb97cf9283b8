// One list of a live run: its clock, and its readings until they're cut off for matching.

import ../rules { is_ascending }
import ./queues { compact_copy }

pub type Lane {
  pub readonly delay: Int,
  // The latest stamped time that was fed or promised. No reading can be earlier than where it
  // starts.
  pub readonly clock: Int = Int.min_value(),
  // These are corrected, so nothing that matches them has to know about delays.
  pub readonly times: Deque<Int> = Deque(),
  // The index of the first of those. Each earlier reading has been cut off, and may be in no set.
  pub readonly first_index: Size = 0,
  // The sweep has left the times before `window_start`, and hasn't reached those from `window_end`.
  window_start: Size = 0,
  window_end: Size = 0,
} where window_start <= window_end <= times.size
  claim every later in 0..@times.size {
    @times[later] <= @clock - @delay
      and every earlier in 0..later { @times[earlier] <= @times[later] }
  }

pub fn Lane.new(delay: Int = 0) -> Lane { Lane { delay } }

pub fn Lane.compact_copy(self) -> Lane { Lane { ..self, times: compact_copy(@times) } }

pub spec fn Lane.accepted(self) -> Int { @first_index + @times.size }

// The corrected time of the reading with this index, if it's still in the lane.
pub spec fn Lane.time_of(self, index: Int) -> Int? {
  if @first_index <= index < @accepted() { @times[index - @first_index] } else { none }
}

// The lane is as it was before, apart from its window and any readings that have been cut off.
pub spec fn Lane.continues(self, before: Lane) -> Bool {
  @clock == before.clock
    and @delay == before.delay
    and @accepted() == before.accepted()
    and @first_index >= before.first_index
    and every at in 0..@times.size {
      @times[at] == before.times[@first_index - before.first_index + at]
    }
}

pub spec fn all_continue(lanes: [Lane], before: [Lane]) -> Bool {
  lanes.size == before.size and every list in 0..lanes.size { lanes[list].continues(before[list]) }
}

// Whether a stamped time is more than this far past the clock. A clock that's still where it starts
// says nothing about the time, so no reading jumps from it.
pub fn Lane.would_jump(self, time: Int, longest_jump: Int) -> Bool {
  @clock != Int.min_value() and i128(time) - @clock > longest_jump
}

// Takes a reading's stamped and corrected times, and returns its index.
pub fn Lane.add(edit self, time: Int, corrected: Int) -> Size {
  proved require time >= @clock and corrected == time - @delay

  @clock = time
  @times.push_back(corrected)
  @first_index + @times.size - 1
}

pub fn Lane.promise(edit self, time: Int) { @clock = max(@clock, time) }

// The earliest reading that the sweep hasn't left behind.
pub fn Lane.next_time(self) -> Int? { @times.get(@window_start) }

pub spec fn Lane.unpassed(self) -> Int { @times.size - @window_start }

pub fn Lane.in_window(self) -> Size { @window_end - @window_start }

// Brings one more reading into the window and returns its time, if there's one by this deadline.
pub fn Lane.enter_window(edit self, deadline: i128) -> Int? {
  time = try @times.get(@window_end)
  if time > deadline { return none }
  @window_end += 1
  time
}

pub fn Lane.leave_window(edit self) {
  require @in_window() > 0

  @window_start += 1
}

// Whether there's a reading up to a break that the sweep has found. It has passed all of those.
pub fn Lane.has_reading_by(self, last_break: i128) -> Bool {
  @window_start > 0 and @times[0] <= last_break
}

// Removes and returns the times up to a break that the sweep has found.
pub fn Lane.cut(edit self, last_break: i128) -> List<Int> {
  claim is_ascending(result) and @continues(old self)
  claim @first_index == old @first_index + result.size
  claim every at in 0..result.size { result[at] == (old @times)[at] }

  var count: Size = 0
  while count < @window_start and @times[count] <= last_break { count += 1 }

  cut = List.filled_by(count, index => @times[index])
  @window_start -= count
  @window_end -= count
  @first_index += count
  drop_first(edit @times, count)
  cut
}

fn drop_first(edit times: Deque<Int>, count: Size) {
  proved require count <= times.size
  claim times.size == old times.size - count
  claim every index in 0..times.size { times[index] == (old times)[count + index] }

  for dropped in 0..count {
    invariant times.size == old times.size - dropped

    times.pop_front()
  }
}
