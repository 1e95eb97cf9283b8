// One item from each required list, whether or not they're close enough to be a set.

import ./span { Span }

// `picks[list]` is an index into `lists[list]`.
pub type Picks = List<Size>

// Returns the list whose picked item is the earliest.
pub fn earliest_list(lists: [List<Int>], picks: [Size]) -> Size {
  var found: Size = 0
  for list in 1..lists.size {
    if lists[list][picks[list]] < lists[found][picks[found]] { found = list }
  }

  found
}

pub fn span_of(lists: [List<Int>], picks: [Size]) -> Span {
  var earliest = lists[0][picks[0]], latest = earliest
  for list in 1..lists.size {
    time = lists[list][picks[list]]
    earliest = min(earliest, time)
    latest = max(latest, time)
  }

  Span { earliest, latest }
}
