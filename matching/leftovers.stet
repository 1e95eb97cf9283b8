// Finds the items that are in no set, and says why.

import ../attachment_rules { has_optional_reason, has_room }
import ../rules {
  accounts_for, all_ascending, is_ascending, is_required_reason, reaches, all_reach,
  is_first_out_of_reach, spare_lists, unused_indexes, are_listed_in_order, are_within,
  has_one_from_each, optional_column, required_column,
}
import ../timesets { Leftover, ListId, Reason, TimeSet }
import ./span { Span, are_in_order }

// Returns the times of each required list's items that are in no set.
pub fn spare_times(lists: [List<Int>], sets: [TimeSet]) -> List<List<Int>> {
  proved require all_ascending(lists)
    and every set in sets { has_one_from_each(lists, set.required) }
  claim result == spare_lists(lists, sets) and all_ascending(result)

  List.filled_by(lists.size, list => {
    unused(required_items(sets, list), lists[list].size).map(index => lists[list][index])
  })
}

pub fn required_leftovers(
  lists: [List<Int>],
  sets: [TimeSet],
  spare: [List<Int>],
  max_spread: Int,
) -> List<Leftover> {
  proved require every set in sets { has_one_from_each(lists, set.required) }
  proved require all_ascending(lists) and all_ascending(spare)
  claim every leftover in result { leftover.list is :required(list) and list < lists.size }
  claim every leftover in result {
    is_required_reason(lists, spare, leftover.time, max_spread, leftover.reason)
  }

  claim are_listed_in_order(result)
  claim every list, times in lists {
    accounts_for(result, :required(list), times, required_column(sets, list))
  }

  var leftovers = List<Leftover>()
  for list, times in lists {
    items = required_items(sets, list)
    found = leftovers_of(
      :required(list),
      times,
      items,
      time => required_reason(lists, spare, time, max_spread),
    )

    leftovers.append(found)
  }

  leftovers
}

// The spans are those of the sets' required members.
pub fn optional_leftovers(
  lists: [List<Int>],
  sets: [TimeSet],
  spans: [Span],
  max_spread: Int,
) -> List<Leftover> {
  proved require spans.size == sets.size and are_in_order(spans, max_spread)
  proved require every set in sets {
    are_within(lists, set.optional, set.earliest, set.earliest + set.spread)
  }

  claim every leftover in result { leftover.list is :optional(list) and list < lists.size }
  claim every leftover in result { has_optional_reason(spans, sets, max_spread, leftover) }
  claim are_listed_in_order(result)
  claim every list, times in lists {
    accounts_for(result, :optional(list), times, optional_column(sets, list))
  }

  var leftovers = List<Leftover>()
  for list, times in lists {
    invariant every leftover in leftovers { leftover.list is :optional(done) and done < list }

    items = sets.map(set => set.optional[list])
    vacant = vacant_spans(spans, items, proof_only(max_spread))
    found = leftovers_of(
      :optional(list),
      times,
      items,
      time => optional_reason(spans, vacant, time, max_spread),
    )

    leftovers.append(found)
  }

  leftovers
}

fn leftovers_of(
  list: ListId,
  times: [Int],
  used: [Size?],
  reason_at: fn(Int) -> Reason,
) -> List<Leftover> {
  proved require are_below(used, times.size)
  claim accounts_for(result, list, times, used) and are_listed_in_order(result)
  claim every leftover in result {
    leftover.list == list and leftover.reason == reason_at(leftover.time)
  }

  unused(used, times.size)
    .map(index => Leftover { list, index, time: times[index], reason: reason_at(times[index]) })
}

fn required_items(sets: [TimeSet], list: Size) -> List<Size?> {
  proved require every set in sets { list < set.required.size }
  claim result == required_column(sets, list)

  sets.map(set => some(set.required[list]))
}

fn unused(used: [Size?], size: Size) -> List<Size> {
  proved require are_below(used, size)
  claim are_the_unused(result, used, size) and result == unused_indexes(used, size)
  claim every later in 0..result.size {
    every earlier in 0..later { result[earlier] < result[later] }
  }

  var is_used = List.filled(size, false)
  for at, item in used {
    invariant every index in 0..size { is_used[index] == used[..at].has(some(index)) }

    if item is some(index) { is_used[index] = true }
  }

  var indexes = List<Size>()
  for index in 0..size {
    if not is_used[index] { indexes.push(index) }
  }

  indexes
}

fn vacant_spans(spans: [Span], items: [Size?], max_spread: ProofOnly<Int>) -> List<Span> {
  proved require items.size == spans.size and are_in_order(spans, max_spread)
  claim are_in_order(result, max_spread) and are_the_vacant(result, spans, items, spans.size)

  var vacant = List<Span>()
  for set, span in spans {
    if items[set] is none { vacant.push(span) }
  }

  vacant
}

pub fn required_reason(
  lists: [List<Int>],
  spare: [List<Int>],
  time: Int,
  max_spread: Int,
) -> Reason {
  claim if all_ascending(lists) and all_ascending(spare) {
    is_required_reason(lists, spare, time, max_spread, result)
  }

  if first_out_of_reach(lists, time, max_spread) is some(list) { return :no_partner(list) }
  if first_out_of_reach(spare, time, max_spread) is some(list) { return :partners_taken(list) }

  // If the spare items did fit together, there would be one more set than is possible.
  :partners_too_far_apart
}

fn optional_reason(spans: [Span], vacant: [Span], time: Int, max_spread: Int) -> Reason {
  if not any_admits(spans, time, max_spread) { return :no_set_in_reach }
  if not any_admits(vacant, time, max_spread) { return :sets_already_served }

  // If it fit a vacant set's optional members too, the list could have been attached once more.
  :crowded_out
}

fn first_out_of_reach(lists: [List<Int>], time: Int, max_spread: Int) -> Size? {
  claim if all_ascending(lists) {
    if result is some(list) {
      is_first_out_of_reach(lists, list, time, max_spread)
    } else {
      all_reach(lists, time, max_spread)
    }
  }

  for list, times in lists {
    if not has_item_in_reach(times, time, max_spread) { return list }
  }

  none
}

pub fn has_item_in_reach(times: [Int], time: Int, max_spread: Int) -> Bool {
  claim if is_ascending(times) { result == reaches(times, time, max_spread) }

  at = times.partition_point(other => i128(time) - other > max_spread)
  at < times.size and i128(times[at]) - time <= max_spread
}

fn any_admits(spans: [Span], time: Int, max_spread: Int) -> Bool {
  claim if are_in_order(spans, max_spread) {
    result == any set in 0..spans.size { has_room(spans[set], time, max_spread) }
  }

  at = spans.partition_point(span => i128(time) - span.earliest > max_spread)
  at < spans.size and spans[at].admits(time, max_spread)
}

spec fn are_below(used: [Size?], size: Size) -> Bool {
  every item in used {
    if item is some(index) { index < size }
  }
}

spec fn are_the_unused(indexes: [Size], used: [Size?], size: Size) -> Bool {
  (every index in indexes { index < size and not used.has(some(index)) })
    and every index in 0..size { used.has(some(index)) or indexes.has(index) }
}

// Of the first `count` sets, these are the spans of just those that have no item.
spec fn are_the_vacant(vacant: [Span], spans: [Span], items: [Size?], count: Int) -> Bool {
  count <= spans.size
    and count <= items.size
    and (every span in vacant {
      any set in 0..count { items[set] is none and spans[set] == span }
    })
    and every set in 0..count { items[set] is not none or vacant.has(spans[set]) }
}
