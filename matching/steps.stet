// Puts the steps of matching in order. The lists have been checked, and their times are corrected.

import ../attachment_rules { has_optional_reason, required_spans }
import ../rules {
  all_ascending, are_latest_of_ties, are_tight, are_valid, is_acceptable, is_most_possible,
  moves_forward, optional_column, required_column, required_members,
}
import ../timesets { Leftover, Matching, TimeSet }
import ./assemble { with_optional_items }
import ./earliest { earliest_sets }
import ./holdups { count_holdups, find_bottleneck }
import ./leftovers { optional_leftovers, required_leftovers, spare_times }
import ./no_more_sets { spare_items_form_no_set }
import ./picks { Picks, spans_of }
import ./sets_lost { count_sets_lost }
import ./tighten { tightened }

// The sets that were drawn from some lists, and the optional items that they left. Its times and
// indexes are those of the lists that it was drawn from.
pub data Draw { sets: List<TimeSet>, optional_leftovers: List<Leftover> }

// Draws the sets, and reports on what they left. Its leftovers' times are still corrected.
pub fn match_times(required: [List<Int>], max_spread: Int, optional: [List<Int>]) -> Matching {
  proved require is_acceptable(required, max_spread, optional)

  Draw { sets, optional_leftovers: unattached } = draw_sets(required, max_spread, optional)
  spare = spare_times(required, sets)
  proof spare_items_form_no_set(required, sets, max_spread)
  leftovers = required_leftovers(required, sets, spare, max_spread) + unattached
  holdups = count_holdups(leftovers, spare, max_spread)
  sets_lost = count_sets_lost(required, sets.size, max_spread)
  bottleneck = find_bottleneck(leftovers, sets_lost, holdups)
  Matching { sets, leftovers, holdups, sets_lost, bottleneck }
}

// These are the steps that a live run shares, since nothing beyond a break affects them.
pub fn draw_sets(required: [List<Int>], max_spread: Int, optional: [List<Int>]) -> Draw {
  proved require required.size > 0 and all_ascending(required) and all_ascending(optional)
  claim are_valid(required, required_members(result.sets), max_spread)
  claim is_most_possible(required, result.sets.size, max_spread)
  claim are_tight(required, required_members(result.sets))
  claim are_latest_of_ties(required, required_members(result.sets))
  claim every list in 0..required.size { moves_forward(required_column(result.sets, list)) }
  claim every list in 0..optional.size { moves_forward(optional_column(result.sets, list)) }

  picks = choose_members(required, max_spread)
  spans = spans_of(required, picks, proof_only(max_spread))
  sets = with_optional_items(picks, spans, optional, max_spread)
  prove spans == required_spans(required, sets)
  proof required_items_move_forward(required, sets, max_spread)
  unattached = optional_leftovers(optional, sets, spans, max_spread)
  Draw { sets, optional_leftovers: unattached }
}

// This isn't given the optional lists, so they have no say, as proved.stet claims.
fn choose_members(required: [List<Int>], max_spread: Int) -> List<Picks> {
  proved require required.size > 0 and all_ascending(required)

  tightened(required, earliest_sets(required, max_spread), proof_only(max_spread))
}

proof fn required_items_move_forward(required: [List<Int>], sets: [TimeSet], max_spread: Int) {
  require are_valid(required, required_members(sets), max_spread)
  claim every list in 0..required.size { moves_forward(required_column(sets, list)) }
}
