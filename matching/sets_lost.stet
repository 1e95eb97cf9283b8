// Counts the sets that each required list costs.

import ../rules { all_ascending }
import ./earliest { earliest_sets }

// `formed` is the number of sets that all the lists form together.
pub fn count_sets_lost(lists: [List<Int>], formed: Size, max_spread: Int) -> List<Int> {
  proved require all_ascending(lists)

  if lists.size == 1 { return [0] }
  List.filled_by(lists.size, list => {
    var others = copy lists
    others.remove(list)
    earliest_sets(others, max_spread).size - formed
  })
}
