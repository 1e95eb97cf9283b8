// Lemmas that carry what's proved of corrected leftovers over to the stamped ones.

part of delays

// Adding its delay back to a leftover's time can't overflow, since that gives a time that was
// passed.
pub proof fn stamped_times_are_ints(
  required: [List<Int>],
  optional: [List<Int>],
  delays: Map<ListId, Int>,
  sets: [TimeSet],
  leftovers: [Leftover],
) {
  require required.size <= Size.max_items(), optional.size <= Size.max_items()
  require are_all_ints(required), are_all_ints(optional)
  require every leftover in leftovers { is_a_list(leftover.list, required.size, optional.size) }
  require accounts_for_all(
    leftovers,
    corrected_required(required, delays),
    corrected_optional(optional, delays),
    sets,
  )
  claim every leftover in leftovers {
    is_an_int(leftover.time + delay_of(delays, leftover.list))
  } by {
    match leftover.list {
      :required(list) => {
        prove corrected_required(required, delays)[list].get(leftover.index) == leftover.time
      }
      :optional(list) => {
        prove corrected_optional(optional, delays)[list].get(leftover.index) == leftover.time
      }
    }
  }
}

// The leftovers had their corrected times, so they now have their stamped ones.
pub proof fn restamping_keeps_accounts(
  required: [List<Int>],
  optional: [List<Int>],
  delays: Map<ListId, Int>,
  sets: [TimeSet],
  before: [Leftover],
  leftovers: [Leftover],
) {
  require required.size <= Size.max_items(), optional.size <= Size.max_items()
  require accounts_for_all(
    before,
    corrected_required(required, delays),
    corrected_optional(optional, delays),
    sets,
  )
  require are_restamped(leftovers, before, delays)
  claim accounts_for_all(leftovers, required, optional, sets)
}

spec fn accounts_for_all(
  leftovers: [Leftover],
  required: [List<Int>],
  optional: [List<Int>],
  sets: [TimeSet],
) -> Bool {
  (every list, times in required {
    accounts_for(leftovers, :required(list), times, required_column(sets, list))
  })
    and every list, times in optional {
      accounts_for(leftovers, :optional(list), times, optional_column(sets, list))
    }
}
