// Draws one item from each of several timestamped lists to form tight, non-overlapping sets.
//
// A list is just its items' times, in order, and the answer refers to items by their indexes. A
// time is any Int, in a unit of your choice that all the lists and the allowed spread share.

pub module

import ./matching/earliest { earliest_sets }
import ./matching/picks { span_of }
import ./matching/tighten { tightened }

// The items that were matched for one moment.
pub data TimeSet {
  // For each required list, the index of this set's item in it.
  required: List<Size>,
  // The time of the earliest member.
  earliest: Int,
  // How much later than that the latest member is.
  spread: Int,
}

pub data Matching {
  // In the order that their items have in the lists.
  sets: List<TimeSet>,
}

pub type InputError =
  | no_required_list
  | negative_spread
  // The item at this index is earlier than the one before it.
  | unsorted(list: Size, index: Size)

InputError is Shown {
  fn text(self) -> Text {
    match self {
      :no_required_list => "at least one list has to be required"
      :negative_spread => "the allowed spread can't be negative"
      :unsorted(list, index) =>
        "item {index} of required list {list} is earlier than the one before it"
    }
  }
}

// Forms as many sets as possible that have one item from each list, and whose earliest and latest
// members are at most `max_spread` apart. Each is as tight as the sets beside it allow.
pub fn form_sets(required: [List<Int>], max_spread: Int) -> Matching fails InputError {
  if required.is_empty() { fail :no_required_list }
  if max_spread < 0 { fail :negative_spread }
  for list, times in required {
    if first_out_of_order(times) is some(index) { fail :unsorted(list, index) }
  }

  sets = tightened(required, earliest_sets(required, max_spread)).map(picks => {
    span = span_of(required, picks)
    TimeSet { required: picks, earliest: span.earliest, spread: Int(span.spread()) }
  })

  Matching { sets }
}

fn first_out_of_order(times: [Int]) -> Size? {
  for index in 1..times.size {
    if times[index] < times[index - 1] { return index }
  }

  none
}
