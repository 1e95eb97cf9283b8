// Laws that compare two calls. This file is only here for its proofs.

import ./rules { required_members }
import ./timesets { form_sets }

// Whatever optional lists are added or taken away, there are as many sets, and they have the same
// required members.
pub proof fn optional_lists_cost_nothing(
  required: [List<Int>],
  max_spread: Int,
  some_lists: [List<Int>],
  other_lists: [List<Int>],
) {
  claim if form_sets(required, max_spread, some_lists) returns one
      and form_sets(required, max_spread, other_lists) returns other {
    one.sets.size == other.sets.size and required_members(one.sets) == required_members(other.sets)
  }
}
