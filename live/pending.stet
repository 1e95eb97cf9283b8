// Keeps the unused required readings until their reasons are final.
//
// A reason or a holdup depends on every reading in reach, even one on the other side of a break. So
// a leftover waits until those after it are matched, and those before it are remembered for it.

import ../matching/leftovers { has_item_in_reach, required_reason }
import ../timesets { Leftover }
import ./queues { compact_copy }

// Each field has an entry for each required list.
pub type Pending {
  waiting: List<Deque<Reading>>,
  // The times of the readings that have been through matching. A release keeps at most the latest.
  recent: List<List<Int>>,
  // The same, for just the readings that are in no set.
  spare: List<List<Int>>,
  // Counts the leftovers that have been released.
  pub readonly holdups: List<Int>,
}

data Reading { index: Size, time: Int }

pub fn Pending.new(required_lists: Size) -> Pending {
  Pending {
    waiting: List.filled(required_lists, Deque()),
    recent: List.filled(required_lists, []),
    spare: List.filled(required_lists, []),
    holdups: List.filled(required_lists, 0),
  }
}

pub fn Pending.compact_copy(self) -> Pending {
  Pending { ..self, waiting: @waiting.map(readings => compact_copy(readings)) }
}

pub fn Pending.count(self) -> Int { @waiting.sum(readings => readings.size) }

pub fn Pending.add_used(edit self, list: Size, time: Int) { @recent[list].push(time) }

pub fn Pending.add_unused(edit self, list: Size, index: Size, time: Int) {
  @recent[list].push(time)
  @spare[list].push(time)
  @waiting[list].push_back(Reading { index, time })
}

// Returns the leftovers that have nothing in reach after this break. Every reading up to the break
// must have been added.
pub fn Pending.release(edit self, last_break: i128, max_spread: Int) -> List<Leftover> {
  deadline = last_break - max_spread
  var leftovers = List<Leftover>()
  for list, edit readings in @waiting {
    while readings.first() is some(Reading { index, time }) and time <= deadline {
      reason = required_reason(@recent, @spare, time, max_spread)
      leftovers.push(Leftover { list: :required(list), index, time, reason })
      for other, times in @spare {
        if not has_item_in_reach(times, time, max_spread) { @holdups[other] += 1 }
      }

      readings.pop_front()
    }
  }

  // Each leftover that's still to be released is after the deadline, so no time up to the break is
  // too late to be in its reach. If any of a list's times is in reach, then, its latest is.
  for edit times in @recent { forget_unneeded(edit times, deadline - max_spread) }
  for edit times in @spare { forget_unneeded(edit times, deadline - max_spread) }

  leftovers
}

// Only the latest time is needed, and not even that unless it's after `stale`. Keeping it would
// change no answer, but an empty list is quicker to search.
fn forget_unneeded(edit times: List<Int>, stale: i128) {
  latest = times.last() else return
  times[0] = latest
  times.truncate(if latest > stale { 1 } else { 0 })
}
