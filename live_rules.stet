// The terms for claims about the sets of a live run. Like those in rules.stet, they're never
// compiled, and call none of the code that they judge.
//
// A list is given by its position among all the lists, with the required ones first.

import ./timesets { TimeSet }

// The set's item from this list, if it has one.
pub spec fn member(set: TimeSet, list: Int) -> Size? {
  if 0 <= list < set.required.size { return set.required[list] }
  optional = list - set.required.size
  if 0 <= optional < set.optional.size { set.optional[optional] } else { none }
}

// Each set has a place for every list, and is within the allowed spread.
pub spec fn are_well_formed(
  sets: [TimeSet],
  required_lists: Int,
  lists: Int,
  max_spread: Int,
) -> Bool {
  every set in sets {
    set.required.size == required_lists
      and set.optional.size == lists - required_lists
      and set.spread <= max_spread
  }
}

// A later set has a later item from this list.
pub spec fn move_forward_in(sets: [TimeSet], list: Int) -> Bool {
  every later in 0..sets.size {
    every earlier in 0..later {
      if member(sets[earlier], list) is some(first) and member(sets[later], list) is some(second) {
        first < second
      }
    }
  }
}

pub spec fn covers(set: TimeSet, time: Int) -> Bool {
  set.earliest <= time <= set.earliest + set.spread
}

// The sets' items from this list are among these times, which are numbered from `first`, and each
// is within the extent that its set reports.
pub spec fn are_drawn_from(sets: [TimeSet], list: Int, times: [Int], first: Int) -> Bool {
  every set in sets {
    if member(set, list) is some(index) {
      first <= index < first + times.size and covers(set, times[index - first])
    }
  }
}
