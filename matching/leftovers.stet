// Finds the items that are in no set, and says why.

import ../timesets { Leftover, Reason, TimeSet }
import ./span { Span }

// Returns the indexes of a required list's items that are in no set.
fn unused_required(sets: [TimeSet], list: Size, size: Size) -> List<Size> {
  unused(sets.map(set => some(set.required[list])), size)
}

fn unused(used: [Size?], size: Size) -> List<Size> {
  var is_used = List.filled(size, false)
  for item in used {
    if item is some(index) { is_used[index] = true }
  }

  var indexes = List<Size>()
  for index in 0..size {
    if not is_used[index] { indexes.push(index) }
  }

  indexes
}

// Returns the times of each required list's items that are in no set.
pub fn spare_times(lists: [List<Int>], sets: [TimeSet]) -> List<List<Int>> {
  List.filled_by(lists.size, list => {
    unused_required(sets, list, lists[list].size).map(index => lists[list][index])
  })
}

pub fn required_leftovers(
  lists: [List<Int>],
  sets: [TimeSet],
  spare: [List<Int>],
  max_spread: Int,
) -> List<Leftover> {
  var leftovers = List<Leftover>()
  for list, times in lists {
    for index in unused_required(sets, list, times.size) {
      reason = required_reason(lists, spare, times[index], max_spread)
      leftovers.push(Leftover { list: :required(list), index, time: times[index], reason })
    }
  }

  leftovers
}

// The spans are those of the sets' required members.
pub fn optional_leftovers(
  lists: [List<Int>],
  sets: [TimeSet],
  spans: [Span],
  max_spread: Int,
) -> List<Leftover> {
  var leftovers = List<Leftover>()
  for list, times in lists {
    items = sets.map(set => set.optional[list])
    vacant = vacant_spans(spans, items)
    for index in unused(items, times.size) {
      reason = optional_reason(spans, vacant, times[index], max_spread)
      leftovers.push(Leftover { list: :optional(list), index, time: times[index], reason })
    }
  }

  leftovers
}

fn vacant_spans(spans: [Span], items: [Size?]) -> List<Span> {
  var vacant = List<Span>()
  for set, span in spans {
    if items[set] is none { vacant.push(span) }
  }

  vacant
}

fn required_reason(lists: [List<Int>], spare: [List<Int>], time: Int, max_spread: Int) -> Reason {
  if first_out_of_reach(lists, time, max_spread) is some(list) { return :no_partner(list) }
  if first_out_of_reach(spare, time, max_spread) is some(list) { return :partners_taken(list) }

  // If the spare items did fit together, there would be one more set than is possible.
  :partners_too_far_apart
}

fn optional_reason(spans: [Span], vacant: [Span], time: Int, max_spread: Int) -> Reason {
  if not any_admits(spans, time, max_spread) { return :no_set_in_reach }
  if not any_admits(vacant, time, max_spread) { return :sets_already_served }

  // If it fit a vacant set's optional members too, the list could have been attached once more.
  :crowded_out
}

fn first_out_of_reach(lists: [List<Int>], time: Int, max_spread: Int) -> Size? {
  for list, times in lists {
    if not has_item_in_reach(times, time, max_spread) { return list }
  }

  none
}

pub fn has_item_in_reach(times: [Int], time: Int, max_spread: Int) -> Bool {
  at = times.partition_point(other => i128(time) - other > max_spread)
  at < times.size and i128(times[at]) - time <= max_spread
}

fn any_admits(spans: [Span], time: Int, max_spread: Int) -> Bool {
  at = spans.partition_point(span => i128(time) - span.earliest > max_spread)
  at < spans.size and spans[at].admits(time, max_spread)
}
