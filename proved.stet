// Laws that compare two calls. This file is only here for its proofs.

import ./matching/report_proofs { nothing_is_lost, same_holdups }
import ./rules { required_members }
import ./timesets { form_sets }

// Whatever optional lists are added or taken away, there are as many sets, and they have the same
// required members.
pub proof fn optional_lists_cost_nothing(
  required: [List<Int>],
  max_spread: Int,
  some_lists: [List<Int>],
  other_lists: [List<Int>],
) {
  claim if form_sets(required, max_spread, some_lists) returns one
      and form_sets(required, max_spread, other_lists) returns other {
    one.sets.size == other.sets.size and required_members(one.sets) == required_members(other.sets)
  }
}

// Nor do they change the sets lost, or which list is named.
pub proof fn optional_lists_have_no_say(
  required: [List<Int>],
  max_spread: Int,
  some_lists: [List<Int>],
  other_lists: [List<Int>],
) {
  claim if form_sets(required, max_spread, some_lists) returns one
      and form_sets(required, max_spread, other_lists) returns other {
    one.sets_lost == other.sets_lost
  }

  claim if form_sets(required, max_spread, some_lists) returns one
      and form_sets(required, max_spread, other_lists) returns other {
    one.bottleneck == other.bottleneck
  } by {
    same_holdups(
      required,
      max_spread,
      form_sets(required, max_spread, some_lists),
      form_sets(required, max_spread, other_lists),
    )
  }
}

// Calling again without a required list gains exactly the sets that its figure said, whether that
// list is then passed as optional or left out.
pub proof fn sets_lost_are_regained(
  required: [List<Int>],
  list: Size,
  others: [List<Int>],
  max_spread: Int,
  optional_before: [List<Int>],
  optional_after: [List<Int>],
) {
  require list < required.size, others == required.without(list)
  claim if form_sets(required, max_spread, optional_before) returns before
      and form_sets(others, max_spread, optional_after) returns after {
    after.sets.size == before.sets.size + before.sets_lost[list]
  }
}

// Doing without a list never gains more sets than the named list's figure, and gains none if no
// list is named.
pub proof fn no_list_costs_more(
  required: [List<Int>],
  list: Size,
  others: [List<Int>],
  max_spread: Int,
  optional_before: [List<Int>],
  optional_after: [List<Int>],
) {
  require list < required.size, others == required.without(list)
  claim if form_sets(required, max_spread, optional_before) returns before
      and form_sets(others, max_spread, optional_after) returns after {
    after.sets.size - before.sets.size
      <= if before.bottleneck is some(named) { before.sets_lost[named] } else { 0 }
  } by {
    before = form_sets(required, max_spread, optional_before)
    if before.bottleneck is none { nothing_is_lost(required, max_spread, before, list) }
  }
}
