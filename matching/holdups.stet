// Finds the required list that most often held things up.

import ../rules { all_ascending, are_holdups, is_bottleneck }
import ../timesets { Leftover }
import ./leftovers { has_item_in_reach }

// `spare` has the times of each required list's unused items. A list never holds up an item of its
// own, since that item is in reach of itself.
pub fn count_holdups(leftovers: [Leftover], spare: [List<Int>], max_spread: Int) -> List<Int> {
  proved require all_ascending(spare)
  claim are_holdups(result, leftovers, spare, max_spread)

  spare.map(times => leftovers.count(item => {
    item.list is :required(_) and not has_item_in_reach(times, item.time, max_spread)
  }))
}

pub fn worst_list(holdups: [Int]) -> Size? {
  claim is_bottleneck(result, holdups)

  var worst: Size? = none, most = 0
  for list, count in holdups {
    invariant most == if worst is some(found) { holdups[found] } else { 0 }

    if count > most { (worst, most) = (list, count) }
  }

  worst
}
