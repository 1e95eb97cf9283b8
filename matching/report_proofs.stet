// Lemmas about a finished report, for the laws in proved.stet. This file is only here for its
// proofs.

import ../delay_rules {
  are_all_ints, corrected_leftovers, corrected_required, corrected_times, delay_of,
}
import ../rules {
  accounts_for, are_holdups, are_listed_in_order, are_sets_lost, count_held_up, required_column,
  required_members, spare_lists,
}
import ../timesets { Leftover, ListId, Matching }
import ./sets_lost { shortest_list_limits }

pub spec fn corrected_report(matching: Matching, delays: Map<ListId, Int>) -> Matching {
  Matching { ..matching, leftovers: copy corrected_leftovers(matching.leftovers, delays) }
}

// So the lemmas below, which know nothing of delays, apply to the corrected report.
pub proof fn correcting_keeps_account(
  required: [List<Int>],
  delays: Map<ListId, Int>,
  matching: Matching,
) {
  require required.size <= Size.max_items(), are_all_ints(corrected_required(required, delays))
  require accounts_for_required(required, matching), are_listed_in_order(matching.leftovers)
  claim accounts_for_required(
    corrected_required(required, delays),
    corrected_report(matching, delays),
  )
  claim are_listed_in_order(corrected_leftovers(matching.leftovers, delays))
}

// With no required item left over, no list has more items than there are sets.
pub proof fn nothing_is_lost(
  required: [List<Int>],
  max_spread: Int,
  matching: Matching,
  list: Size,
) {
  require list < required.size, accounts_for_required(required, matching)
  require are_sets_lost(matching.sets_lost, required, matching.sets.size, max_spread)
  require every leftover in matching.leftovers { leftover.list is not :required(_) }
  claim matching.sets_lost[list] == 0

  if required.size > 1 {
    other = if list == 0 { 1 } else { 0 }
    all_used(required_column(matching.sets, other), required[other].size)
    shortest_list_limits(required.without(list), matching.sets.size, max_spread)
  }
}

proof fn all_used(used: [Size?], size: Int) {
  require size >= 0, every index in 0..size { used.has(some(index)) }
  claim size <= used.size

  pigeonhole_in_range(range_list(0, size), index => used.find(some(index)) else 0, 0, used.size)
}

// The same required members leave the same required items over, in the same order.
pub proof fn same_holdups(required: [List<Int>], max_spread: Int, one: Matching, other: Matching) {
  require required_members(one.sets) == required_members(other.sets)
  require accounts_for_required(required, one), accounts_for_required(required, other)
  require are_listed_in_order(one.leftovers), are_listed_in_order(other.leftovers)
  require are_holdups(one.holdups, one.leftovers, spare_lists(required, one.sets), max_spread)
  require are_holdups(other.holdups, other.leftovers, spare_lists(required, other.sets), max_spread)
  claim one.holdups == other.holdups
  claim are_among(one.leftovers, other.leftovers) and are_among(other.leftovers, one.leftovers)

  leaves_the_same(required, one, other)
  prove every list in 0..required.size { one.holdups[list] == other.holdups[list] } by {
    same_count(one.leftovers, other.leftovers, spare_lists(required, one.sets)[list], max_spread)
  }
}

proof fn leaves_the_same(required: [List<Int>], one: Matching, other: Matching) {
  require accounts_for_required(required, one), accounts_for_required(required, other)
  require every list in 0..required.size {
    required_column(one.sets, list) == required_column(other.sets, list)
  }

  claim are_among(one.leftovers, other.leftovers)

  prove every item in one.leftovers {
    if item.list is :required(_) {
      any twin in other.leftovers { is_same_item(item, twin) }
    }
  } by {
    if item.list is :required(list) {
      used = required_column(one.sets, list)
      prove required[list].get(item.index) == item.time and not used.has(some(item.index))
    }
  }
}

proof fn same_count(a: [Leftover], b: [Leftover], spare: [Int], max_spread: Int) {
  require are_listed_in_order(a), are_listed_in_order(b), are_among(a, b), are_among(b, a)
  claim count_held_up(a, spare, max_spread) == count_held_up(b, spare, max_spread)
  decreases a.size + b.size

  if a.size > 0 and a[a.size - 1].list is :optional(_) {
    same_count(a[..a.size - 1], b, spare, max_spread)
  } else if b.size > 0 and b[b.size - 1].list is :optional(_) {
    same_count(a, b[..b.size - 1], spare, max_spread)
  } else if a.size > 0 and b.size > 0 {
    same_count(a[..a.size - 1], b[..b.size - 1], spare, max_spread)
  }
}

spec fn accounts_for_required(required: [List<Int>], matching: Matching) -> Bool {
  (every leftover in matching.leftovers {
    if leftover.list is :required(list) { list < required.size }
  })
    and every list, times in required {
      accounts_for(matching.leftovers, :required(list), times, required_column(matching.sets, list))
    }
}

// Each required item of the first is in the second.
spec fn are_among(first: [Leftover], second: [Leftover]) -> Bool {
  every item in first {
    if item.list is :required(_) {
      any other in second { is_same_item(item, other) }
    }
  }
}

spec fn is_same_item(a: Leftover, b: Leftover) -> Bool {
  a.list == b.list and a.index == b.index and a.time == b.time
}
