// Turns stamped times into the corrected ones that matching goes by, and back again.

part delays_proofs

import ../delay_rules {
  are_all_ints, are_for_real_lists, corrected_leftovers, corrected_optional, corrected_required,
  corrected_times, delay_of, is_an_int, is_out_of_range,
}
import ../rules { accounts_for, all_ascending, is_a_list, optional_column, required_column }
import ../timesets { InputError, Leftover, ListId, TimeSet }

pub type ListKind = required | optional

fn ListKind.id(self, number: Size) -> ListId {
  match self {
    :required => :required(number)
    :optional => :optional(number)
  }
}

// The claims have their own `delay_of`, so that one slip can't change both.
pub fn delay_for(delays: Map<ListId, Int>, list: ListId) -> Int { delays.get(list) else 0 }

// Refuses a delay for a list that doesn't exist.
pub fn check_delays(delays: Map<ListId, Int>, required_lists: Size, optional_lists: Size)
    fails InputError {
  claim succeeds == are_for_real_lists(delays, required_lists, optional_lists)
  claim if fails {
    fails :no_list_for_delay(list)
      and delays.has(list)
      and not is_a_list(list, required_lists, optional_lists)
  }

  for list, _ in delays {
    exists = match list {
      :required(number) => number < required_lists
      :optional(number) => number < optional_lists
    }

    if not exists { fail :no_list_for_delay(list) }
  }
}

pub fn correct_lists(
  lists: [List<Int>],
  kind: ListKind,
  delays: Map<ListId, Int>,
) -> List<List<Int>> fails InputError {
  spec corrected = match kind {
    :required => corrected_required(lists, delays)
    :optional => corrected_optional(lists, delays)
  }

  claim succeeds == are_all_ints(corrected)
  claim if succeeds { result == corrected }
  claim if succeeds and all_ascending(lists) { all_ascending(result) }
  claim if fails and kind == :required {
    fails :out_of_range(:required(list), index) and is_out_of_range(corrected, list, index)
  }

  claim if fails and kind == :optional {
    fails :out_of_range(:optional(list), index) and is_out_of_range(corrected, list, index)
  }

  prove every list in 0..lists.size {
    corrected[list] == corrected_times(lists[list], delay_of(delays, kind.id(list)))
  }

  List.filled_by(lists.size, list => correct_list(lists[list], kind.id(list), delays))
}

fn correct_list(times: [Int], list: ListId, delays: Map<ListId, Int>) -> List<Int>
    fails InputError {
  claim succeeds
    == every index in 0..times.size { is_an_int(times[index] - delay_of(delays, list)) }
  claim if succeeds { result == corrected_times(times, delay_of(delays, list)) }
  claim if fails {
    fails :out_of_range(named, index)
      and named == list
      and index < times.size
      and not is_an_int(times[index] - delay_of(delays, list))
  }

  delay = delay_for(delays, list)
  List.filled_by(times.size, index => {
    times[index].checked_sub(delay) else fail InputError.out_of_range(list, index)
  })
}

// Changes the leftovers' corrected times back to the stamped ones.
pub fn restamp(edit leftovers: [Leftover], delays: Map<ListId, Int>) {
  claim are_restamped(leftovers, old leftovers, delays)
  claim corrected_leftovers(leftovers, delays) == old leftovers

  for edit leftover in leftovers { leftover.time += delay_for(delays, leftover.list) }
}

spec fn is_restamped(leftover: Leftover, before: Leftover, delays: Map<ListId, Int>) -> Bool {
  leftover.list == before.list
    and leftover.index == before.index
    and leftover.reason == before.reason
    and leftover.time == before.time + delay_of(delays, before.list)
}

spec fn are_restamped(leftovers: [Leftover], before: [Leftover], delays: Map<ListId, Int>) -> Bool {
  leftovers.size == before.size
    and every at in 0..before.size { is_restamped(leftovers[at], before[at], delays) }
}
