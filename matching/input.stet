// Checks the lists and the spread that `form_sets` is given.

import ../rules { all_ascending, is_acceptable, is_ascending, steps_back_at }
import ../timesets { InputError }

pub fn check_input(required: [List<Int>], max_spread: Int, optional: [List<Int>]) fails InputError {
  claim succeeds == is_acceptable(required, max_spread, optional)
  claim if fails :no_required_list { required.size == 0 }
  claim if fails :negative_spread { max_spread < 0 }
  claim if fails :unsorted(:required(list), index) { steps_back_at(required, list, index) }
  claim if fails :unsorted(:optional(list), index) { steps_back_at(optional, list, index) }
  claim never (fails :no_list_for_delay(_) | :out_of_range(_, _) | :negative_jump)

  if required.is_empty() { fail :no_required_list }
  if max_spread < 0 { fail :negative_spread }
  for list, times in required {
    if first_out_of_order(times) is some(index) { fail :unsorted(:required(list), index) }
  }

  for list, times in optional {
    if first_out_of_order(times) is some(index) { fail :unsorted(:optional(list), index) }
  }
}

fn first_out_of_order(times: [Int]) -> Size? {
  claim (result is none) == is_ascending(times)

  for index in 1..times.size {
    if times[index] < times[index - 1] { return index }
  }

  none
}
