// Turns stamped times into the corrected ones that matching goes by, and back again.

import ../timesets { InputError, Leftover, ListId }

// Refuses a delay for a list that doesn't exist.
pub fn check_delays(delays: Map<ListId, Int>, required_lists: Size, optional_lists: Size)
    fails InputError {
  for list, _ in delays {
    exists = match list {
      :required(number) => number < required_lists
      :optional(number) => number < optional_lists
    }

    if not exists { fail :no_list_for_delay(list) }
  }
}

// `id_of` gives the id of the list at each position.
pub fn corrected(
  lists: [List<Int>],
  id_of: fn(Size) -> ListId,
  delays: Map<ListId, Int>,
) -> List<List<Int>> fails InputError {
  List.filled_by(lists.size, list => corrected_list(lists[list], id_of(list), delays))
}

fn corrected_list(times: [Int], list: ListId, delays: Map<ListId, Int>) -> List<Int>
    fails InputError {
  delay = delays.get(list) else 0
  List.filled_by(times.size, index => {
    times[index].checked_sub(delay) else fail InputError.out_of_range(list, index)
  })
}

// Changes the leftovers' corrected times back to the stamped ones.
pub fn restamp(edit leftovers: [Leftover], delays: Map<ListId, Int>) {
  for edit leftover in leftovers { leftover.time += delays.get(leftover.list) else 0 }
}
