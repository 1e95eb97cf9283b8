// The terms for claims about delays. Like those in rules.stet, they're never compiled, and call
// none of the code that they judge.

import ./rules { is_a_list }
import ./timesets { Leftover, ListId }

pub spec fn delay_of(delays: Map<ListId, Int>, list: ListId) -> Int { delays.get(list) else 0 }

pub spec fn are_for_real_lists(
  delays: Map<ListId, Int>,
  required_lists: Int,
  optional_lists: Int,
) -> Bool {
  every list: ListId {
    if delays.has(list) { is_a_list(list, required_lists, optional_lists) }
  }
}

pub spec fn is_an_int(time: Int) -> Bool { Int.min_value() <= time <= Int.max_value() }

pub spec fn are_all_ints(lists: [List<Int>]) -> Bool {
  every list in 0..lists.size {
    every index in 0..lists[list].size { is_an_int(lists[list][index]) }
  }
}

pub spec fn is_out_of_range(lists: [List<Int>], list: Int, index: Int) -> Bool {
  0 <= list < lists.size and 0 <= index < lists[list].size and not is_an_int(lists[list][index])
}

pub spec fn corrected_times(times: [Int], delay: Int) -> List<Int> {
  times.map(time => time - delay)
}

// The required lists, with each time less its list's delay. This and the next two have a first line
// so that a user's proofs about a call with no delays needn't look further.
pub spec fn corrected_required(lists: [List<Int>], delays: Map<ListId, Int>) -> [List<Int>] {
  if delays.is_empty() or lists.size > Size.largest() { return lists }
  range_list(0, lists.size)
    .map(list => corrected_times(lists[list], delay_of(delays, :required(list))))
}

pub spec fn corrected_optional(lists: [List<Int>], delays: Map<ListId, Int>) -> [List<Int>] {
  if delays.is_empty() or lists.size > Size.largest() { return lists }
  range_list(0, lists.size)
    .map(list => corrected_times(lists[list], delay_of(delays, :optional(list))))
}

pub spec fn corrected_leftovers(leftovers: [Leftover], delays: Map<ListId, Int>) -> [Leftover] {
  if delays.is_empty() { return leftovers }
  leftovers.map(leftover => at_time(leftover, leftover.time - delay_of(delays, leftover.list)))
}

pub spec fn at_time(leftover: Leftover, time: Int) -> Leftover {
  // A proof's numbers have no limit, though a call is refused if a time would be outside this
  // range.
  if not is_an_int(time) { return leftover }
  Leftover { ..leftover, time }
}
