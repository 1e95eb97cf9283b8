// Matches the readings between two breaks, by the one call's own steps.
//
// That gives the sets that the whole recording would. No set or attachment can span a break. Nor is
// one moved across a break to tighten it, since there would then be room for one more.

import ../live_rules { are_drawn_from, are_well_formed, member, move_forward_in }
import ../matching/steps { Draw, draw_sets }
import ../rules { all_ascending, are_valid, moves_forward, optional_column, required_members }
import ../timesets { Leftover, TimeSet }
import ./pending { Pending }

// Each field has the required lists, and then the optional ones.
pub data Stretch {
  lists: List<List<Int>>,
  // The index that each list's first reading here has in the whole run.
  first_indexes: List<Size>,
}

// Its indexes count from the start of the run, but its leftovers' times are still corrected.
pub data MatchedStretch { sets: List<TimeSet>, optional_leftovers: List<Leftover> }

// A required leftover's reason can depend on the next stretch, so this passes the required readings
// on to `pending`.
pub fn match_stretch(
  stretch: Stretch,
  required_lists: Size,
  max_spread: Int,
  edit pending: Pending,
) -> MatchedStretch {
  proved require 0 < required_lists <= stretch.lists.size and all_ascending(stretch.lists)
  proved require stretch.first_indexes.size == stretch.lists.size
  claim are_well_formed(result.sets, required_lists, stretch.lists.size, max_spread)
  claim every list, times in stretch.lists {
    are_drawn_from(result.sets, list, times, stretch.first_indexes[list])
  }

  claim every list in 0..stretch.lists.size { move_forward_in(result.sets, list) }

  (required, optional) = (stretch.lists[..required_lists], stretch.lists[required_lists..])
  var draw = draw_sets(required, max_spread, optional)
  proof all_move_forward(required, optional.size, draw.sets, max_spread)
  prove every list, times in stretch.lists { are_drawn_from(draw.sets, list, times, 0) }
  pass_on(required, draw.sets, stretch.first_indexes, edit pending)
  renumber(edit draw.sets, stretch.first_indexes)
  for edit leftover in draw.optional_leftovers {
    if leftover.list is :optional(list) {
      leftover.index += stretch.first_indexes[required_lists + list]
    }
  }

  MatchedStretch { sets: draw.sets, optional_leftovers: draw.optional_leftovers }
}

fn pass_on(required: [List<Int>], sets: [TimeSet], first_indexes: [Size], edit pending: Pending) {
  for list, times in required {
    var set: Size = 0
    for index, time in times {
      if set < sets.size and sets[set].required[list] == index {
        pending.add_used(list, time)
        set += 1
      } else {
        pending.add_unused(list, first_indexes[list] + index, time)
      }
    }
  }
}

// Makes the sets' indexes count from the start of the run.
fn renumber(edit sets: [TimeSet], first_indexes: [Size]) {
  claim every at in 0..sets.size { is_renumbered(sets[at], (old sets)[at], first_indexes) }

  for edit set in sets { renumber_set(edit set, first_indexes) }
}

fn renumber_set(edit set: TimeSet, first_indexes: [Size]) {
  claim is_renumbered(set, old set, first_indexes)

  for list, edit index in set.required { index += first_indexes[list] }
  for list, edit item in set.optional {
    if edit item is some(index) { index += first_indexes[set.required.size + list] }
  }
}

spec fn is_renumbered(set: TimeSet, before: TimeSet, first_indexes: [Size]) -> Bool {
  set.earliest == before.earliest
    and set.spread == before.spread
    and set.required.size == before.required.size
    and set.optional.size == before.optional.size
    and every list in 0..first_indexes.size {
      if member(before, list) is some(index) {
        member(set, list) is some(moved) and moved == index + first_indexes[list]
      } else {
        member(set, list) is none
      }
    }
}

proof fn all_move_forward(
  required: [List<Int>],
  optional_lists: Int,
  sets: [TimeSet],
  max_spread: Int,
) {
  require are_valid(required, required_members(sets), max_spread)
  require every list in 0..optional_lists { moves_forward(optional_column(sets, list)) }
  claim every list in 0..required.size + optional_lists { move_forward_in(sets, list) }

  prove every list in 0..required.size { move_forward_in(sets, list) }
}
