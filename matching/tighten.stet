// Makes each set as tight as the sets beside it allow.

import ./picks { Picks, earliest_list, span_of }

// Starts from the earliest sets, so that a set can only move later, and works from the last one
// back. The set after this one has then made all the room that it will, and whatever the set before
// it does can't open up a tighter choice.
pub fn tightened(lists: [List<Int>], earliest: [Picks]) -> List<Picks> {
  var sets = copy earliest
  for at in reverse 0..sets.size {
    end: Picks = if at + 1 < sets.size { sets[at + 1] } else { lists.map(times => times.size) }
    sets[at] = tightest(lists, earliest[at], end)
  }

  sets
}

// Returns the tightest choice from `first` up to, but not including, `end`. Of equally tight ones
// it returns the latest, which leaves the most room for the set before.
//
// The tightest choice that ends by a given deadline has each list's last item up to then. So this
// tries deadlines, and skips those that wouldn't replace the earliest member.
fn tightest(lists: [List<Int>], first: [Size], end: [Size]) -> Picks {
  var best = copy first, deadline = span_of(lists, first).latest
  loop {
    picks = last_picks_by(deadline, lists, first, end)
    if span_of(lists, picks).spread() <= span_of(lists, best).spread() { best = picks }

    list = earliest_list(lists, picks)
    if picks[list] + 1 == end[list] { return best }
    deadline = lists[list][picks[list] + 1]
  }
}

fn last_picks_by(deadline: Int, lists: [List<Int>], first: [Size], end: [Size]) -> Picks {
  List.filled_by(lists.size, list => last_item_by(deadline, lists[list], first[list], end[list]))
}

// This is a binary search, since a fast list can have most of its items in reach of every set.
fn last_item_by(deadline: Int, times: [Int], first: Size, end: Size) -> Size {
  first + times[first + 1..end].partition_point(time => time <= deadline)
}
