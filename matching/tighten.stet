// Makes each set as tight as the sets beside it allow.

import ../rules {
  all_ascending, are_latest_of_ties, are_tight, are_valid, fits, follows, has_one_from_each,
  is_at_or_before, is_before, is_between_neighbors, is_no_wider, wins_a_tie,
}
import ./earliest { are_earliest }
import ./picks { Picks, earliest_list, span_of }

// Starts from the earliest sets, so that a set can only move later, and works from the last one
// back. The set after this one has then made all the room that it will, and whatever the set before
// it does can't open up a tighter choice. So one pass is enough.
pub fn tightened(lists: [List<Int>], earliest: [Picks], max_spread: ProofOnly<Int>) -> List<Picks> {
  proved require lists.size > 0 and all_ascending(lists)
  proved require are_valid(lists, earliest, max_spread)
    and are_earliest(lists, earliest, max_spread)
  claim result.size == earliest.size and are_valid(lists, result, max_spread)
  claim are_tight(lists, result) and are_latest_of_ties(lists, result)

  var sets = copy earliest
  for at in reverse 0..sets.size {
    invariant every waiting in 0..at { sets[waiting] == earliest[waiting] }
    invariant every set in 0..sets.size { is_at_or_before(earliest[set], sets[set]) }
    invariant are_valid(lists, sets, max_spread)
    invariant every done in at..sets.size {
      every other: Picks {
        if is_at_or_before(earliest[done], other)
            and (done + 1 == sets.size or is_before(other, sets[done + 1])) {
          is_no_wider(lists, sets[done], other) and wins_a_tie(lists, sets[done], other)
        }
      }
    }

    end: Picks = if at + 1 < sets.size { sets[at + 1] } else { lists.map(times => times.size) }
    sets[at] = tightest(lists, earliest[at], end)
  }

  // Whatever fits between a set's neighbors is no earlier than where its search started.
  prove every at in 0..sets.size {
    every other: Picks {
      if is_between_neighbors(sets, at, other) {
        is_no_wider(lists, sets[at], other) and wins_a_tie(lists, sets[at], other)
      }
    }
  } by {
    prove follows(earliest, at, other)

    // A choice that doesn't fit is wider than the set, so it needn't have been searched.
    prove if fits(lists, other, max_spread) { is_at_or_before(earliest[at], other) }
  }

  sets
}

// Returns the tightest choice from `first` up to, but not including, `end`. Of equally tight ones
// it returns the latest, which leaves the most room for the set before.
//
// The tightest choice that ends by a given deadline has each list's last item up to then. So this
// tries deadlines, and skips those that wouldn't replace the earliest member.
fn tightest(lists: [List<Int>], first: [Size], end: [Size]) -> Picks {
  proved require lists.size > 0 and all_ascending(lists) and is_range(lists, first, end)
  claim is_in_range(first, result, end)
  claim is_no_wider(lists, result, first)
  claim every other: Picks {
    if is_in_range(first, other, end) {
      is_no_wider(lists, result, other) and wins_a_tie(lists, result, other)
    }
  }

  var best = copy first, deadline = span_of(lists, first).latest
  loop {
    invariant every other: Picks {
      if is_in_range(first, other, end) and ends_by(deadline - 1, lists, other) {
        is_no_wider(lists, best, other)
      }
    }

    invariant is_in_range(first, best, end) and ends_by(deadline, lists, best)
    invariant every other: Picks {
      if is_in_range(first, other, end) and ends_by(deadline - 1, lists, other) {
        wins_a_tie(lists, best, other)
      }
    }

    decreases Int.max_value() - deadline

    picks = last_picks_by(deadline, lists, first, end)
    prove is_at_or_before(best, picks)
    if span_of(lists, picks).spread() <= span_of(lists, best).spread() { best = picks }

    list = earliest_list(lists, picks)

    // A choice that doesn't replace the earliest member either ends before the deadline, and so has
    // been covered, or starts no later and ends no earlier than this one.
    prove every other: Picks {
      if is_in_range(first, other, end) and other[list] <= picks[list] {
        is_no_wider(lists, best, other)
      }
    }

    prove every other: Picks {
      if is_in_range(first, other, end) and other[list] <= picks[list] {
        wins_a_tie(lists, best, other)
      }
    }

    if picks[list] + 1 == end[list] { return best }
    deadline = lists[list][picks[list] + 1]
  }
}

fn last_picks_by(deadline: Int, lists: [List<Int>], first: [Size], end: [Size]) -> Picks {
  proved require all_ascending(lists)
    and is_range(lists, first, end)
    and ends_by(deadline, lists, first)
  claim is_in_range(first, result, end) and ends_by(deadline, lists, result)
  claim every list in 0..lists.size {
    result[list] + 1 == end[list] or lists[list][result[list] + 1] > deadline
  }

  List.filled_by(lists.size, list => last_item_by(deadline, lists[list], first[list], end[list]))
}

// This is a binary search, since a fast list can have most of its items in reach of every set.
fn last_item_by(deadline: Int, times: [Int], first: Size, end: Size) -> Size {
  proved require first < end <= times.size and times[first] <= deadline
  claim first <= result < end and times[result] <= deadline
  claim result + 1 == end or times[result + 1] > deadline

  first + times[first + 1..end].partition_point(time => time <= deadline)
}

spec fn is_range(lists: [List<Int>], first: [Size], end: [Size]) -> Bool {
  first.size == lists.size
    and is_before(first, end)
    and every list in 0..lists.size { end[list] <= lists[list].size }
}

spec fn is_in_range(first: [Size], picks: [Size], end: [Size]) -> Bool {
  is_at_or_before(first, picks) and is_before(picks, end)
}

spec fn ends_by(deadline: Int, lists: [List<Int>], picks: [Size]) -> Bool {
  has_one_from_each(lists, picks)
    and every list in 0..lists.size { lists[list][picks[list]] <= deadline }
}
