// Finds the required list that most often held things up.

import ./leftovers { has_item_in_reach }

// Takes the times of each required list's unused items. A list never holds up an item of its own,
// since that item is in reach of itself.
pub fn count_holdups(spare: [List<Int>], max_spread: Int) -> List<Int> {
  waiting = spare.flat_map(times => times)
  spare.map(times => waiting.count(time => not has_item_in_reach(times, time, max_spread)))
}

pub fn worst_list(holdups: [Int]) -> Size? {
  var worst: Size? = none, most = 0
  for list, count in holdups {
    if count > most { (worst, most) = (list, count) }
  }

  worst
}
