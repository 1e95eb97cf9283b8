// Lemmas that carry what's proved of corrected leftovers over to the stamped ones.

part of delays

// Adding its delay back to a leftover's time can't overflow, since that gives a time that was
// passed.
pub proof fn stamped_times_are_ints(
  required: [List<Int>],
  optional: [List<Int>],
  delays: Map<ListId, Int>,
  sets: [TimeSet],
  leftovers: [Leftover],
) {
  require required.size <= Size.max_items(), optional.size <= Size.max_items()
  require are_all_ints(required), are_all_ints(optional)
  require every leftover in leftovers { is_a_list(leftover.list, required.size, optional.size) }
  require accounts_for_all(
    leftovers,
    corrected_required(required, delays),
    corrected_optional(optional, delays),
    sets,
  )
  claim every leftover in leftovers {
    is_an_int(leftover.time + delay_of(delays, leftover.list))
  } by {
    stamped = leftover.time + delay_of(delays, leftover.list)
    match leftover.list {
      :required(list) => {
        prove corrected_required(required, delays)[list].get(leftover.index) == leftover.time
        prove required[list].get(leftover.index) == stamped
      }
      :optional(list) => {
        prove corrected_optional(optional, delays)[list].get(leftover.index) == leftover.time
        prove optional[list].get(leftover.index) == stamped
      }
    }
  }
}

pub proof fn restamping_keeps_accounts(
  required: [List<Int>],
  optional: [List<Int>],
  delays: Map<ListId, Int>,
  sets: [TimeSet],
  before: [Leftover],
  leftovers: [Leftover],
) {
  require required.size <= Size.max_items(), optional.size <= Size.max_items()
  require accounts_for_all(
    before,
    corrected_required(required, delays),
    corrected_optional(optional, delays),
    sets,
  )
  require are_restamped(leftovers, before, delays)
  claim accounts_for_all(leftovers, required, optional, sets)

  prove every list, times in required {
    accounts_for(leftovers, :required(list), times, required_column(sets, list))
  } by {
    prove corrected_required(required, delays)[list]
      == corrected_times(times, delay_of(delays, :required(list)))
    restamping_keeps_account(
      leftovers,
      before,
      delays,
      :required(list),
      times,
      required_column(sets, list),
    )
  }

  prove every list, times in optional {
    accounts_for(leftovers, :optional(list), times, optional_column(sets, list))
  } by {
    prove corrected_optional(optional, delays)[list]
      == corrected_times(times, delay_of(delays, :optional(list)))
    restamping_keeps_account(
      leftovers,
      before,
      delays,
      :optional(list),
      times,
      optional_column(sets, list),
    )
  }
}

// A list's leftovers had their corrected times, so they now have their stamped ones.
proof fn restamping_keeps_account(
  leftovers: [Leftover],
  before: [Leftover],
  delays: Map<ListId, Int>,
  list: ListId,
  times: [Int],
  used: [Size?],
) {
  require are_restamped(leftovers, before, delays)
  require accounts_for(before, list, corrected_times(times, delay_of(delays, list)), used)
  claim accounts_for(leftovers, list, times, used)
}

spec fn accounts_for_all(
  leftovers: [Leftover],
  required: [List<Int>],
  optional: [List<Int>],
  sets: [TimeSet],
) -> Bool {
  (every list, times in required {
    accounts_for(leftovers, :required(list), times, required_column(sets, list))
  })
    and every list, times in optional {
      accounts_for(leftovers, :optional(list), times, optional_column(sets, list))
    }
}
