// Matches the readings between two breaks, by the one call's own steps.
//
// That gives the sets that the whole recording would. No set or attachment can span a break. Nor is
// one moved across a break to tighten it, since there would then be room for one more.

import ../matching/assemble { with_optional_items }
import ../matching/leftovers { optional_leftovers }
import ../matching/picks { spans_of }
import ../rules { all_ascending }
import ../timesets { Ready, TimeSet, choose_members }
import ./pending { Pending }

// Each field has the required lists, and then the optional ones.
pub data Stretch {
  lists: List<List<Int>>,
  // The index that each list's first reading here has in the whole run.
  first_indexes: List<Size>,
}

// Returns the sets and the optional leftovers, and passes the required readings on to `pending`.
pub fn match_stretch(
  stretch: Stretch,
  required_lists: Size,
  max_spread: Int,
  edit pending: Pending,
) -> Ready {
  proved require 0 < required_lists <= stretch.lists.size and all_ascending(stretch.lists)

  (required, optional) = (stretch.lists[..required_lists], stretch.lists[required_lists..])
  picks = choose_members(required, max_spread)
  spans = spans_of(required, picks, proof_only(max_spread))
  var sets = with_optional_items(picks, spans, optional, max_spread)
  var leftovers = optional_leftovers(optional, sets, spans, max_spread)

  for list, times in required {
    var set: Size = 0
    for index, time in times {
      if set < picks.size and picks[set][list] == index {
        pending.add_used(list, time)
        set += 1
      } else {
        pending.add_unused(list, stretch.first_indexes[list] + index, time)
      }
    }
  }

  for edit set in sets { renumber(edit set, stretch.first_indexes) }
  for edit leftover in leftovers {
    if leftover.list is :optional(list) {
      leftover.index += stretch.first_indexes[required_lists + list]
    }
  }

  Ready { sets, leftovers }
}

fn renumber(edit set: TimeSet, first_indexes: [Size]) {
  for list, edit index in set.required { index += first_indexes[list] }
  for list, edit item in set.optional {
    if edit item is some(index) { index += first_indexes[set.required.size + list] }
  }
}
