// One list of a live run: its clock, and its readings that haven't been matched yet.

pub type Lane {
  // The latest time that was fed or promised. No reading can be earlier than where it starts.
  pub readonly clock: Int = Int.min_value(),
  pub readonly times: Deque<Int> = Deque(),
}

pub fn Lane.new() -> Lane { Lane {} }

// Returns the reading's index.
pub fn Lane.add(edit self, time: Int) -> Size {
  require time >= @clock

  @clock = time
  @times.push_back(time)
  @times.size - 1
}

pub fn Lane.promise(edit self, time: Int) { @clock = max(@clock, time) }
