// Counts how often each required list held things up, and picks the bottleneck.

import ../rules { all_ascending, are_holdups, count_held_up, is_bottleneck, is_worst, reaches }
import ../timesets { Leftover }
import ./leftovers { has_item_in_reach }

// `spare` has the times of each required list's unused items. A list never holds up an item of its
// own, since that item is in reach of itself.
pub fn count_holdups(leftovers: [Leftover], spare: [List<Int>], max_spread: Int) -> List<Int> {
  proved require all_ascending(spare)
  claim are_holdups(result, leftovers, spare, max_spread)

  // Each list goes through all of these, which is faster than going through whole leftovers.
  var waiting = List<Int>()
  for at, leftover in leftovers {
    invariant every times in spare {
      waiting.count(time => not reaches(times, time, max_spread))
        == count_held_up(leftovers[..at], times, max_spread)
    }

    if leftover.list is :required(_) { waiting.push(leftover.time) }
  }

  spare.map(times => waiting.count(time => not has_item_in_reach(times, time, max_spread)))
}

pub fn find_bottleneck(leftovers: [Leftover], sets_lost: [Int], holdups: [Int]) -> Size? {
  proved require sets_lost.size == holdups.size > 0
  claim is_bottleneck(result, leftovers, sets_lost, holdups)

  if not leftovers.any(leftover => leftover.list is :required(_)) { return none }
  worst_list(sets_lost, holdups)
}

pub fn worst_list(sets_lost: [Int], holdups: [Int]) -> Size {
  proved require sets_lost.size == holdups.size > 0
  claim is_worst(result, sets_lost, holdups)

  var worst: Size = 0
  for list in 1..sets_lost.size {
    if (sets_lost[list], holdups[list]) > (sets_lost[worst], holdups[worst]) { worst = list }
  }

  worst
}
