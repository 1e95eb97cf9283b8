// Draws one item from each of several timestamped lists to form tight, non-overlapping sets.
//
// A list is just its items' times, in order, and the answer refers to items by their indexes. A
// time is any Int, in a unit of your choice that all the lists and the allowed spread share.
//
// A list can have a delay, which is how late its device stamps each item. An item's corrected time
// is its stamped time less that delay, and matching goes by corrected times.

pub module

import ./attachment_rules {
  are_best_attached, has_optional_reason, leaves_no_room, required_spans, whole_spans,
}
import ./delay_rules {
  are_all_ints, are_for_real_lists, corrected_leftovers, corrected_optional, corrected_required,
  is_out_of_range,
}
import ./live/matcher
import ./matching/delays {
  check_delays, correct_lists, restamp, restamping_keeps_accounts, stamped_times_are_ints,
}
import ./matching/input { check_input }
import ./matching/steps { match_times }
import ./rules {
  accounts_for, are_holdups, are_latest_of_ties, are_listed_in_order, are_sets_lost, are_tight,
  are_valid, has_no_set, is_a_list, is_acceptable, is_bottleneck, is_measured, is_most_possible,
  is_required_reason, moves_forward, optional_column, required_column, required_members,
  spare_lists, steps_back_at,
}

// The items that were matched for one moment.
pub data TimeSet {
  // For each required list, the index of this set's item in it.
  required: List<Size>,
  // The same for each optional list, or none if this set has no item from it.
  optional: List<Size?>,
  // The corrected time of the earliest member, whether it's required or optional.
  earliest: Int,
  // How much later than that the latest member is.
  spread: Int,
}

pub data Matching {
  // In the order that their items have in the lists.
  sets: List<TimeSet>,
  // Every item that's in no set, list by list, with the required lists first.
  leftovers: List<Leftover>,
  // For each required list, how many unused required items it held up, by having no unused item of
  // its own within the allowed spread. Several lists can hold up one item.
  holdups: List<Int>,
  // For each required list, how many more sets there would be if it alone were optional. That's 0
  // if it's the only required list.
  sets_lost: List<Int>,
  // The required list with the most sets lost. A tie goes to the one with the most holdups, and
  // then to the first. It's none if no required item is left over.
  bottleneck: Size?,
}

// Its time is as stamped.
pub data Leftover { list: ListId, index: Size, time: Int, reason: Reason }

// Why an item is in no set. The first three are for required items and the rest for optional ones,
// and an item gets the first that applies. Two items are in reach of each other if they're within
// the allowed spread.
pub type Reason =
  // This required list has no item in reach.
  | no_partner(list: Size)
  // This required list has items in reach, but they're all in sets.
  | partners_taken(list: Size)
  // Every required list has an unused item in reach, but no choice of those fits in one set.
  | partners_too_far_apart
  // No set has all of its required members in reach.
  | no_set_in_reach
  // Each set that does has another item from this list.
  | sets_already_served
  // Each such set with no item from this list has an optional member that's out of reach.
  | crowded_out

Reason is Shown {
  fn text(self) -> Text {
    match self {
      :no_partner(list) => "required list {list} has no item in reach"
      :partners_taken(list) => "required list {list}'s items in reach are in other sets"
      :partners_too_far_apart => "the unused items in reach are too far from each other"
      :no_set_in_reach => "no set is in reach"
      :sets_already_served => "the sets in reach have other items from this list"
      :crowded_out => "it doesn't fit with another optional list's item"
    }
  }
}

// A list, by its position among the required lists or the optional ones.
pub type ListId = required(Size) | optional(Size)

ListId is Shown {
  fn text(self) -> Text {
    match self {
      :required(list) => "required list {list}"
      :optional(list) => "optional list {list}"
    }
  }
}

pub type InputError =
  | no_required_list
  | negative_spread
  // The item at this index is earlier than the one before it.
  | unsorted(list: ListId, index: Size)
  // A delay was given for this list, which doesn't exist.
  | no_list_for_delay(list: ListId)
  // This item's corrected time doesn't fit in an Int.
  | out_of_range(list: ListId, index: Size)
  // Only a live run has a longest jump.
  | negative_jump

InputError is Shown {
  fn text(self) -> Text {
    match self {
      :no_required_list => "at least one list has to be required"
      :negative_spread => "the allowed spread can't be negative"
      :unsorted(list, index) => "item {index} of {list} is earlier than the one before it"
      :no_list_for_delay(list) => "there's a delay for {list}, but no such list"
      :out_of_range(list, index) => "item {index} of {list}, less its delay, doesn't fit in an Int"
      :negative_jump => "the longest jump can't be negative"
    }
  }
}

// Matches readings as they arrive, for a caller who can't wait for the whole recording.
pub type LiveMatcher = matcher.LiveMatcher

// The sets and leftovers that a live run can hand out, since no later reading could change them.
// They're ordered as a Matching's are, and their indexes count from the start of the run.
pub data Ready { sets: List<TimeSet>, leftovers: List<Leftover> }

// Why a live matcher refused a reading or a promise.
pub type FeedError =
  | no_such_list(list: ListId)
  // The reading is earlier than its list's clock, which is the latest time fed or promised for it.
  | too_early(list: ListId, clock: Int)
  // The reading's corrected time doesn't fit in an Int.
  | out_of_range(list: ListId)
  // The reading is more than the run's longest jump past its list's clock.
  | too_far_ahead(list: ListId, clock: Int)

FeedError is Shown {
  fn text(self) -> Text {
    match self {
      :no_such_list(list) => "there's no {list}"
      :too_early(list, clock) => "{list} can't have a reading before {clock}"
      :out_of_range(list) => "the reading for {list}, less its delay, doesn't fit in an Int"
      :too_far_ahead(list, clock) => "the reading for {list} is too far ahead of its clock, {clock}"
    }
  }
}

// Forms as many sets as possible that have one item from each required list, and whose earliest and
// latest members are at most `max_spread` apart. Each is as tight as the sets beside it allow.
//
// Items of the optional lists are then attached where they fit within that spread. The lists take
// turns in the order given, so put the one that matters most first.
//
// `delays` says how late a list's device stamps its items, and is negative if it's early.
pub fn form_sets(
  required: [List<Int>],
  max_spread: Int,
  optional: [List<Int>] = [],
  delays: Map<ListId, Int> = Map(),
) -> Matching fails InputError {
  spec required_times = corrected_required(required, delays)
  spec optional_times = corrected_optional(optional, delays)

  // Whatever the input, the call ends with an answer or a refusal.
  claim terminates
  claim never panics

  // Only bad input is refused.
  claim succeeds
    == (is_acceptable(required, max_spread, optional)
      and are_for_real_lists(delays, required.size, optional.size)
      and are_all_ints(required_times)
      and are_all_ints(optional_times))

  // What a refusal says is true.
  claim if fails :no_required_list { required.size == 0 }
  claim if fails :negative_spread { max_spread < 0 }
  claim if fails :unsorted(:required(list), index) { steps_back_at(required, list, index) }
  claim if fails :unsorted(:optional(list), index) { steps_back_at(optional, list, index) }
  claim if fails :no_list_for_delay(list) {
    delays.has(list) and not is_a_list(list, required.size, optional.size)
  }

  claim if fails :out_of_range(:required(list), index) {
    is_out_of_range(required_times, list, index)
  }

  claim if fails :out_of_range(:optional(list), index) {
    is_out_of_range(optional_times, list, index)
  }

  claim never fails :negative_jump

  // The delays are only blamed if nothing else is wrong.
  claim if fails :no_list_for_delay(_) | :out_of_range(_, _) {
    is_acceptable(required, max_spread, optional)
  }

  // Each set has an item from each required list, and those are within the spread and move forward.
  claim if succeeds {
    are_valid(required_times, required_members(result.sets), max_spread)
  }

  // Nothing that keeps those rules has more sets.
  claim if succeeds {
    is_most_possible(required_times, result.sets.size, max_spread)
  }

  // No set's required members could be tighter, unless a set beside it moved.
  claim if succeeds { are_tight(required_times, required_members(result.sets)) }

  // Of equally tight choices, each set is the latest.
  claim if succeeds {
    are_latest_of_ties(required_times, required_members(result.sets))
  }

  // Each set reports its true extent, with its optional members, and that's within the spread.
  claim if succeeds {
    every set in result.sets {
      is_measured(required_times, optional_times, set) and set.spread <= max_spread
    }
  }

  // A later set has a later item in every list, so no item is used twice.
  claim if succeeds {
    every list in 0..required.size { moves_forward(required_column(result.sets, list)) }
  }

  claim if succeeds {
    every list in 0..optional.size { moves_forward(optional_column(result.sets, list)) }
  }

  // Each optional list is attached to as many sets as the lists before it leave room for, and
  // none of its items could be closer to a set's middle, unless one beside it moved.
  claim if succeeds {
    are_best_attached(
      required_spans(required_times, result.sets),
      optional_times,
      result.sets,
      max_spread,
    )
  }

  // Every item is either in a set or a leftover, and never both. A leftover's time is as stamped.
  claim if succeeds {
    every list, times in required {
      accounts_for(result.leftovers, :required(list), times, required_column(result.sets, list))
    }
  }

  claim if succeeds {
    every list, times in optional {
      accounts_for(result.leftovers, :optional(list), times, optional_column(result.sets, list))
    }
  }

  // Each leftover is from a list that was passed, and is listed once, in order.
  claim if succeeds {
    every leftover in result.leftovers { is_a_list(leftover.list, required.size, optional.size) }
  }

  claim if succeeds { are_listed_in_order(result.leftovers) }

  // Each leftover's reason is true, and is the first that applies.
  claim if succeeds {
    every leftover in corrected_leftovers(result.leftovers, delays) {
      if leftover.list is :required(_) {
        is_required_reason(
          required_times,
          spare_lists(required_times, result.sets),
          leftover.time,
          max_spread,
          leftover.reason,
        )
      } else {
        has_optional_reason(
          required_spans(required_times, result.sets),
          result.sets,
          max_spread,
          leftover,
        )
      }
    }
  }

  // The unused items couldn't form another set, so any that are in reach are too far apart.
  claim if succeeds {
    has_no_set(spare_lists(required_times, result.sets), max_spread)
  }

  // No unused optional item fits a set that lacks one, so any that's in reach is crowded out.
  claim if succeeds {
    every list, times in optional_times {
      leaves_no_room(
        whole_spans(result.sets),
        times,
        max_spread,
        optional_column(result.sets, list),
      )
    }
  }

  // The holdups are counted exactly.
  claim if succeeds {
    are_holdups(
      result.holdups,
      corrected_leftovers(result.leftovers, delays),
      spare_lists(required_times, result.sets),
      max_spread,
    )
  }

  // Each list's sets lost are exactly how many more sets the other required lists could form.
  claim if succeeds {
    are_sets_lost(result.sets_lost, required_times, result.sets.size, max_spread)
  }

  // If a required item is left over, the bottleneck is the list that has the most sets lost.
  claim if succeeds {
    is_bottleneck(result.bottleneck, result.leftovers, result.sets_lost, result.holdups)
  }

  check_input(required, max_spread, optional)
  check_delays(delays, required.size, optional.size)

  // Correcting the lists copies them, which a caller with no delays shouldn't pay for.
  if delays.is_empty() { return match_times(required, max_spread, optional) }
  var matching = match_times(
    correct_lists(required, :required, delays),
    max_spread,
    correct_lists(optional, :optional, delays),
  )
  spec before = matching.leftovers
  proof stamped_times_are_ints(required, optional, delays, matching.sets, before)
  restamp(edit matching.leftovers, delays)
  proof restamping_keeps_accounts(
    required, optional, delays, matching.sets, before, matching.leftovers,
  )
  matching
}
