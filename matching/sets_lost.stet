// Counts the sets that each required list costs.

import ../rules { all_ascending }
import ./picks { Picks, span_of }
import ./timeline { Entry, timeline_of }

// `formed` is the number of sets that all the lists form together.
pub fn count_sets_lost(lists: [List<Int>], formed: Size, max_spread: Int) -> List<Int> {
  proved require all_ascending(lists)

  could_gain = List.filled_by(lists.size, list => others_have_spare(lists, list, formed))
  if lists.size == 1 or not could_gain.has(true) { return List.filled(lists.size, 0) }

  timeline = timeline_of(lists)
  List.filled_by(lists.size, list => {
    if could_gain[list] {
      most_sets_without(lists, list, timeline, max_spread) - formed
    } else {
      0
    }
  })
}

// Doing without a list gains nothing if another has every item in a set already.
fn others_have_spare(lists: [List<Int>], left_out: Size, formed: Size) -> Bool {
  every list in 0..lists.size { list == left_out or lists[list].size > formed }
}

// Counts the sets that `earliest_sets` would form from the other lists. That looks through every
// list for the earliest item, which is too slow to repeat for each of them. Here the timeline says
// which is the earliest, so the time for an item doesn't grow with the number of lists.
fn most_sets_without(
  lists: [List<Int>],
  left_out: Size,
  timeline: [Entry],
  max_spread: Int,
) -> Size {
  var others = copy lists
  others.remove(left_out)

  var count: Size = 0, next: Picks = List.filled(others.size, 0)
  var latest = span_of(others, next).latest
  for entry in timeline {
    if entry.list == left_out { continue }
    list = if entry.list < left_out { entry.list } else { entry.list - 1 }
    while others[list][next[list]] <= entry.time {
      if i128(latest) - entry.time <= max_spread {
        count += 1
        for edit index in next { index += 1 }
        if any other in 0..others.size { next[other] == others[other].size } { return count }
        latest = span_of(others, next).latest
      } else {
        next[list] += 1
        if next[list] == others[list].size { return count }
        latest = max(latest, others[list][next[list]])
      }
    }
  }

  count
}
