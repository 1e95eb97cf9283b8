// Forms as many sets as the required lists allow.

import ./picks { Picks, earliest_list, span_of }

// Takes each set as early as it can be, which leaves the most items for the sets after it.
pub fn earliest_sets(lists: [List<Int>], max_spread: Int) -> List<Picks> {
  var sets = List<Picks>(), next: Picks = List.filled(lists.size, 0)
  while has_items_at(lists, next) {
    if span_of(lists, next).spread() <= max_spread {
      sets.push(next)
      next = next.map(index => index + 1)
    } else {
      // The earliest item is too early for all that's left of the list with the latest one.
      next[earliest_list(lists, next)] += 1
    }
  }

  sets
}

fn has_items_at(lists: [List<Int>], next: [Size]) -> Bool {
  every list in 0..lists.size { next[list] < lists[list].size }
}
