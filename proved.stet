// Laws that compare two calls. This file is only here for its proofs.

import ./delay_rules { corrected_optional, corrected_required, delay_of }
import ./matching/report_proofs {
  corrected_report, correcting_keeps_account, nothing_is_lost, same_holdups,
}
import ./rules { required_members }
import ./timesets { Leftover, ListId, form_sets }

// Whatever optional lists are added or taken away, and whatever their delays, there are as many
// sets, and they have the same required members.
pub proof fn optional_lists_cost_nothing(
  required: [List<Int>],
  max_spread: Int,
  some_lists: [List<Int>],
  other_lists: [List<Int>],
  some_delays: Map<ListId, Int>,
  other_delays: Map<ListId, Int>,
) {
  require corrected_required(required, some_delays) == corrected_required(required, other_delays)
  claim if form_sets(required, max_spread, some_lists, some_delays) returns one
      and form_sets(required, max_spread, other_lists, other_delays) returns other {
    one.sets.size == other.sets.size and required_members(one.sets) == required_members(other.sets)
  }
}

// Nor do they change the sets lost, or which list is named.
pub proof fn optional_lists_have_no_say(
  required: [List<Int>],
  max_spread: Int,
  some_lists: [List<Int>],
  other_lists: [List<Int>],
  some_delays: Map<ListId, Int>,
  other_delays: Map<ListId, Int>,
) {
  require corrected_required(required, some_delays) == corrected_required(required, other_delays)
  claim if form_sets(required, max_spread, some_lists, some_delays) returns one
      and form_sets(required, max_spread, other_lists, other_delays) returns other {
    one.sets_lost == other.sets_lost
  }

  claim if form_sets(required, max_spread, some_lists, some_delays) returns one
      and form_sets(required, max_spread, other_lists, other_delays) returns other {
    one.bottleneck == other.bottleneck
  } by {
    one = form_sets(required, max_spread, some_lists, some_delays)
    other = form_sets(required, max_spread, other_lists, other_delays)
    correcting_keeps_account(required, some_delays, one)
    correcting_keeps_account(required, other_delays, other)
    same_holdups(
      corrected_required(required, some_delays),
      max_spread,
      corrected_report(one, some_delays),
      corrected_report(other, other_delays),
    )
  }
}

// Calling again without a required list gains exactly the sets that its figure said, whether that
// list is then passed as optional or left out. The others keep their delays.
pub proof fn sets_lost_are_regained(
  required: [List<Int>],
  list: Size,
  others: [List<Int>],
  max_spread: Int,
  optional_before: [List<Int>],
  optional_after: [List<Int>],
  delays_before: Map<ListId, Int>,
  delays_after: Map<ListId, Int>,
) {
  require list < required.size
  require corrected_required(others, delays_after)
    == corrected_required(required, delays_before).without(list)
  claim if form_sets(required, max_spread, optional_before, delays_before) returns before
      and form_sets(others, max_spread, optional_after, delays_after) returns after {
    after.sets.size == before.sets.size + before.sets_lost[list]
  }
}

// Doing without a list never gains more sets than the named list's figure, and gains none if no
// list is named.
pub proof fn no_list_costs_more(
  required: [List<Int>],
  list: Size,
  others: [List<Int>],
  max_spread: Int,
  optional_before: [List<Int>],
  optional_after: [List<Int>],
  delays_before: Map<ListId, Int>,
  delays_after: Map<ListId, Int>,
) {
  require list < required.size
  require corrected_required(others, delays_after)
    == corrected_required(required, delays_before).without(list)
  claim if form_sets(required, max_spread, optional_before, delays_before) returns before
      and form_sets(others, max_spread, optional_after, delays_after) returns after {
    after.sets.size - before.sets.size
      <= if before.bottleneck is some(named) { before.sets_lost[named] } else { 0 }
  } by {
    before = form_sets(required, max_spread, optional_before, delays_before)
    correcting_keeps_account(required, delays_before, before)
    if before.bottleneck is none {
      nothing_is_lost(
        corrected_required(required, delays_before),
        max_spread,
        corrected_report(before, delays_before),
        list,
      )
    }
  }
}

// If devices stamp everything later, each by its own amount, and those amounts are added to their
// delays, then only their leftovers' times change.
pub proof fn a_delay_undoes_lateness(
  required: [List<Int>],
  optional: [List<Int>],
  delays: Map<ListId, Int>,
  late_required: [List<Int>],
  late_optional: [List<Int>],
  late_delays: Map<ListId, Int>,
  max_spread: Int,
) {
  require late_required.size == required.size, late_optional.size == optional.size
  require every list, times in required {
    is_later(late_required[list], times, added(delays, late_delays, :required(list)))
  }

  require every list, times in optional {
    is_later(late_optional[list], times, added(delays, late_delays, :optional(list)))
  }

  claim if form_sets(required, max_spread, optional, delays) returns plain
      and form_sets(late_required, max_spread, late_optional, late_delays) returns late {
    late.sets == plain.sets
      and late.holdups == plain.holdups
      and late.sets_lost == plain.sets_lost
      and late.bottleneck == plain.bottleneck
      and are_left_alike(late.leftovers, plain.leftovers)
  }

  prove corrected_required(late_required, late_delays) == corrected_required(required, delays)
  prove corrected_optional(late_optional, late_delays) == corrected_optional(optional, delays)
}

spec fn added(before: Map<ListId, Int>, after: Map<ListId, Int>, list: ListId) -> Int {
  delay_of(after, list) - delay_of(before, list)
}

spec fn is_later(late: [Int], times: [Int], amount: Int) -> Bool {
  late.size == times.size and every index in 0..times.size { late[index] == times[index] + amount }
}

// The same items are left over, for the same reasons.
spec fn are_left_alike(one: [Leftover], other: [Leftover]) -> Bool {
  one.size == other.size and every at in 0..one.size {
    one[at].list == other[at].list
      and one[at].index == other[at].index
      and one[at].reason == other[at].reason
  }
}
