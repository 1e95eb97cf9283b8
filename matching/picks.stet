// One item from each required list, whether or not they're close enough to be a set.

import ../attachment_rules { required_span }
import ../rules { all_ascending, are_valid, has_one_from_each }
import ./span { Span, are_in_order, neighbors_give_order }

// `picks[list]` is an index into `lists[list]`.
pub type Picks = List<Size>

// Returns the list whose picked item is the earliest.
pub fn earliest_list(lists: [List<Int>], picks: [Size]) -> Size {
  proved require lists.size > 0 and has_one_from_each(lists, picks)
  claim result < lists.size
  claim every list in 0..lists.size { lists[result][picks[result]] <= lists[list][picks[list]] }

  var found: Size = 0
  for list in 1..lists.size {
    if lists[list][picks[list]] < lists[found][picks[found]] { found = list }
  }

  found
}

pub fn span_of(lists: [List<Int>], picks: [Size]) -> Span {
  proved require lists.size > 0 and has_one_from_each(lists, picks)
  claim is_span_of(lists, picks, result)

  var earliest = lists[0][picks[0]], latest = earliest
  for list in 1..lists.size {
    time = lists[list][picks[list]]
    earliest = min(earliest, time)
    latest = max(latest, time)
  }

  Span { earliest, latest }
}

pub fn spans_of(lists: [List<Int>], sets: [Picks], max_spread: ProofOnly<Int>) -> List<Span> {
  proved require lists.size > 0 and all_ascending(lists) and are_valid(lists, sets, max_spread)
  claim result.size == sets.size
  claim every at in 0..sets.size { is_span_of(lists, sets[at], result[at]) }
  claim every at in 0..sets.size { result[at] == required_span(lists, sets[at]) }
  claim are_in_order(result, max_spread) by { neighbors_give_order(result, max_spread) }

  sets.map(picks => span_of(lists, picks))
}

pub spec fn is_span_of(lists: [List<Int>], picks: [Size], span: Span) -> Bool {
  has_one_from_each(lists, picks)
    and (every list in 0..lists.size { span.earliest <= lists[list][picks[list]] <= span.latest })
    and (any list in 0..lists.size { lists[list][picks[list]] == span.earliest })
    and (any list in 0..lists.size { lists[list][picks[list]] == span.latest })
}
