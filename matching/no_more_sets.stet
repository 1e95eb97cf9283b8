// Proves that the unused items can't form a set. This file is only here for its proofs.
//
// Such a set might cross the others, by being before one in some lists and after it in the rest.
// But swapping members uncrosses them, and then there would be one more set than is possible.

import ../rules {
  all_ascending, are_valid, fits, has_no_set, has_one_from_each, is_before, is_most_possible,
  required_column, required_members, spare_lists, unused_indexes,
}
import ../timesets { TimeSet }
import ./picks { Picks }

pub proof fn spare_items_form_no_set(lists: [List<Int>], sets: [TimeSet], max_spread: Int) {
  require all_ascending(lists), are_valid(lists, required_members(sets), max_spread)
  require can_be_passed(lists), is_most_possible(lists, sets.size, max_spread)
  claim has_no_set(spare_lists(lists, sets), max_spread)

  prove every picks: Picks { not fits(spare_lists(lists, sets), picks, max_spread) } by {
    if fits(spare_lists(lists, sets), picks, max_spread) {
      extra = in_whole_lists(lists, sets, picks)
      prove every list in 0..lists.size {
        extra[list] < lists[list].size
          and lists[list][extra[list]] == spare_lists(lists, sets)[list][picks[list]]
          and not required_column(sets, list).has(some(extra[list]))
      } by {
        stands_for_the_same_item(lists, sets, picks, list)
      }

      one_more_is_valid(lists, required_members(sets), extra, max_spread)
    }
  }
}

// Turns indexes among the unused items into indexes among all of them.
spec fn in_whole_lists(lists: [List<Int>], sets: [TimeSet], picks: [Size]) -> Picks {
  range_list(0, lists.size).map(list => {
    index = unused_indexes(required_column(sets, list), lists[list].size)
        .get(picks.get(list) else 0)
      else 0
    Size.of(index) else 0
  })
}

proof fn stands_for_the_same_item(lists: [List<Int>], sets: [TimeSet], picks: [Size], list: Int) {
  spec index = in_whole_lists(lists, sets, picks)[list]

  require has_one_from_each(spare_lists(lists, sets), picks), 0 <= list < lists.size
  require lists[list].size <= Size.max_items()

  claim index < lists[list].size and not required_column(sets, list).has(some(index))
  claim lists[list][index] == spare_lists(lists, sets)[list][picks[list]]

  unused = unused_indexes(required_column(sets, list), lists[list].size)

  // So `in_whole_lists` never falls back on 0.
  prove 0 <= unused[picks[list]] < lists[list].size
}

proof fn one_more_is_valid(lists: [List<Int>], sets: [Picks], extra: Picks, max_spread: Int) {
  require can_be_passed(lists)
  require all_ascending(lists), are_valid(lists, sets, max_spread), fits(lists, extra, max_spread)
  require every at in 0..sets.size { shares_nothing(sets[at], extra) }
  claim not is_most_possible(lists, sets.size, max_spread)

  rival = range_list(0, sets.size + 1).map(at => uncrossed(sets, extra, at))
  prove every at in 0..=sets.size { fits(lists, uncrossed(sets, extra, at), max_spread) } by {
    if at < sets.size { swapping_fits(lists, sets[at], extra, max_spread) }
    if at > 0 {
      swapping_fits(
        lists,
        sets[at - 1],
        if at < sets.size { earlier_of(sets[at], extra) } else { extra },
        max_spread,
      )
    }
  }

  prove every at in 1..=sets.size {
    is_before(uncrossed(sets, extra, at - 1), uncrossed(sets, extra, at))
  }

  prove are_valid(lists, rival, max_spread)
  prove every at in 0..rival.size { rival[at][0] >= at }
  prove rival.size <= lists[0].size
}

// The set at this position, once each list's extra item has been sorted in among its others.
spec fn uncrossed(sets: [Picks], extra: Picks, at: Int) -> Picks {
  picks = if 0 <= at < sets.size { earlier_of(sets[at], extra) } else { extra }
  if 0 < at <= sets.size { later_of(sets[at - 1], picks) } else { picks }
}

proof fn swapping_fits(lists: [List<Int>], a: Picks, b: Picks, max_spread: Int) {
  require all_ascending(lists), fits(lists, a, max_spread), fits(lists, b, max_spread)
  claim fits(lists, earlier_of(a, b), max_spread) and fits(lists, later_of(a, b), max_spread)
}

spec fn earlier_of(a: Picks, b: Picks) -> Picks {
  range_list(0, min(a.size, b.size)).map(list => if a[list] < b[list] { a[list] } else { b[list] })
}

spec fn later_of(a: Picks, b: Picks) -> Picks {
  range_list(0, min(a.size, b.size)).map(list => if a[list] < b[list] { b[list] } else { a[list] })
}

spec fn shares_nothing(a: [Size], b: [Size]) -> Bool {
  a.size == b.size and every list in 0..a.size { a[list] != b[list] }
}

// A lemma's lists can be of any size, but the rivals in `is_most_possible` have to fit in memory.
spec fn can_be_passed(lists: [List<Int>]) -> Bool {
  0 < lists.size <= Size.max_items() and every times in lists { times.size <= Size.max_items() }
}
