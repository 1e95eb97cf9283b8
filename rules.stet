// The terms that the package's claims are written in. They're never compiled, and call none of the
// code that they judge.

import ./matching/picks { Picks }
import ./timesets { Leftover, ListId, Reason, TimeSet }

pub spec fn is_ascending(times: [Int]) -> Bool {
  every later in 0..times.size {
    every earlier in 0..later { times[earlier] <= times[later] }
  }
}

pub spec fn all_ascending(lists: [List<Int>]) -> Bool {
  every list in 0..lists.size { is_ascending(lists[list]) }
}

pub spec fn is_acceptable(required: [List<Int>], max_spread: Int, optional: [List<Int>]) -> Bool {
  required.size > 0 and max_spread >= 0 and all_ascending(required) and all_ascending(optional)
}

pub spec fn steps_back_at(lists: [List<Int>], list: Int, index: Int) -> Bool {
  0 <= list < lists.size
    and 0 < index < lists[list].size
    and lists[list][index] < lists[list][index - 1]
}

pub spec fn has_one_from_each(lists: [List<Int>], picks: [Size]) -> Bool {
  picks.size == lists.size and every list in 0..lists.size { picks[list] < lists[list].size }
}

// There's one item from each list, and no two of them are more than `spread` apart.
pub spec fn fits(lists: [List<Int>], picks: [Size], spread: Int) -> Bool {
  has_one_from_each(lists, picks) and every a in 0..lists.size {
    every b in 0..lists.size { lists[a][picks[a]] - lists[b][picks[b]] <= spread }
  }
}

pub spec fn is_before(first: [Size], second: [Size]) -> Bool {
  first.size == second.size and every list in 0..first.size { first[list] < second[list] }
}

pub spec fn is_at_or_before(first: [Size], second: [Size]) -> Bool {
  first.size == second.size and every list in 0..first.size { first[list] <= second[list] }
}

// Each set fits, and is after the one before it in every list.
pub spec fn are_valid(lists: [List<Int>], sets: [Picks], max_spread: Int) -> Bool {
  (every at in 0..sets.size { fits(lists, sets[at], max_spread) })
    and every at in 1..sets.size { is_before(sets[at - 1], sets[at]) }
}

// Whether these picks could come next after the first `count` sets.
pub spec fn follows(sets: [Picks], count: Int, picks: [Size]) -> Bool {
  count == 0 or (0 < count <= sets.size and is_before(sets[count - 1], picks))
}

// There's no valid way to form more than `count` sets.
pub spec fn is_most_possible(lists: [List<Int>], count: Int, max_spread: Int) -> Bool {
  every rival: List<Picks> {
    if are_valid(lists, rival, max_spread) { rival.size <= count }
  }
}

// There's a valid way to form `count` sets, and none to form more.
pub spec fn is_greatest(lists: [List<Int>], count: Int, max_spread: Int) -> Bool {
  is_most_possible(lists, count, max_spread) and not is_most_possible(lists, count - 1, max_spread)
}

// Any spread that `other` fits in, `picks` fits in too.
pub spec fn is_no_wider(lists: [List<Int>], picks: [Size], other: [Size]) -> Bool {
  every spread: Int {
    if fits(lists, other, spread) { fits(lists, picks, spread) }
  }
}

// Whether these picks could replace `sets[at]` without moving the sets beside it.
pub spec fn is_between_neighbors(sets: [Picks], at: Int, picks: [Size]) -> Bool {
  follows(sets, at, picks) and (at + 1 >= sets.size or is_before(picks, sets[at + 1]))
}

pub spec fn are_tight(lists: [List<Int>], sets: [Picks]) -> Bool {
  every at in 0..sets.size {
    every other: Picks {
      if is_between_neighbors(sets, at, other) { is_no_wider(lists, sets[at], other) }
    }
  }
}

// `other` is no later than `picks` in any list, or else it's wider.
pub spec fn wins_a_tie(lists: [List<Int>], picks: [Size], other: [Size]) -> Bool {
  is_at_or_before(other, picks) or every spread: Int {
    if fits(lists, other, spread) { fits(lists, picks, spread - 1) }
  }
}

pub spec fn are_latest_of_ties(lists: [List<Int>], sets: [Picks]) -> Bool {
  every at in 0..sets.size {
    every other: Picks {
      if is_between_neighbors(sets, at, other) { wins_a_tie(lists, sets[at], other) }
    }
  }
}

// Given each set's item from one list, if it has one: a later set has a later item.
pub spec fn moves_forward(items: [Size?]) -> Bool {
  every later in 0..items.size {
    every earlier in 0..later {
      if items[earlier] is some(first) and items[later] is some(second) { first < second }
    }
  }
}

pub spec fn required_members(sets: [TimeSet]) -> [Picks] { sets.map(set => set.required) }

pub spec fn required_column(sets: [TimeSet], list: Int) -> [Size?] {
  sets.map(set => set.required.get(list))
}

pub spec fn optional_column(sets: [TimeSet], list: Int) -> [Size?] {
  sets.map(set => if 0 <= list < set.optional.size { set.optional[list] } else { none })
}

// The set's members exist, and run from `earliest` to exactly `spread` later.
pub spec fn is_measured(required: [List<Int>], optional: [List<Int>], set: TimeSet) -> Bool {
  latest = set.earliest + set.spread
  has_one_from_each(required, set.required)
    and (every list in 0..required.size {
      set.earliest <= required[list][set.required[list]] <= latest
    })
    and are_within(optional, set.optional, set.earliest, latest)
    and (has_pick_at(required, set.required, set.earliest)
      or has_item_at(optional, set.optional, set.earliest))
    and (has_pick_at(required, set.required, latest) or has_item_at(optional, set.optional, latest))
}

pub spec fn has_pick_at(lists: [List<Int>], picks: [Size], time: Int) -> Bool {
  has_one_from_each(lists, picks) and any list in 0..lists.size { lists[list][picks[list]] == time }
}

pub spec fn are_within(lists: [List<Int>], items: [Size?], earliest: Int, latest: Int) -> Bool {
  items.size == lists.size and every list in 0..lists.size {
    if items[list] is some(item) {
      item < lists[list].size and earliest <= lists[list][item] <= latest
    }
  }
}

pub spec fn has_item_at(lists: [List<Int>], items: [Size?], time: Int) -> Bool {
  items.size == lists.size and any list in 0..lists.size {
    items[list] is some(item) and item < lists[list].size and lists[list][item] == time
  }
}

// Of the list that has these times and this id, the leftovers have just the items that aren't used.
pub spec fn accounts_for(leftovers: [Leftover], id: ListId, times: [Int], used: [Size?]) -> Bool {
  (every leftover in leftovers {
    if leftover.list == id {
      times.get(leftover.index) == leftover.time and not used.has(some(leftover.index))
    }
  })
    and every index in 0..times.size {
      used.has(some(index))
        or any leftover in leftovers { leftover.list == id and leftover.index == index }
    }
}

pub spec fn is_a_list(id: ListId, required_lists: Int, optional_lists: Int) -> Bool {
  match id {
    :required(list) => list < required_lists
    :optional(list) => list < optional_lists
  }
}

// They come list by list, with the required lists first, and none comes twice.
pub spec fn are_listed_in_order(leftovers: [Leftover]) -> Bool {
  every later in 0..leftovers.size {
    every earlier in 0..later { is_listed_before(leftovers[earlier], leftovers[later]) }
  }
}

spec fn is_listed_before(first: Leftover, second: Leftover) -> Bool {
  if first.list == second.list { return first.index < second.index }
  match first.list {
    :required(list) => not (second.list is :required(other) and other < list)
    :optional(list) => second.list is :optional(other) and list < other
  }
}

pub spec fn unused_indexes(used: [Size?], size: Int) -> [Int] {
  range_list(0, size).filter(index => not used.has(some(index)))
}

pub spec fn unused_times(times: [Int], used: [Size?]) -> List<Int> {
  unused_indexes(used, times.size).map(index => times[index])
}

// For each required list, the times of its items that are in no set.
pub spec fn spare_lists(required: [List<Int>], sets: [TimeSet]) -> [List<Int>] {
  range_list(0, required.size)
    .map(list => unused_times(required[list], required_column(sets, list)))
}

pub spec fn has_no_set(lists: [List<Int>], max_spread: Int) -> Bool {
  every picks: Picks { not fits(lists, picks, max_spread) }
}

// Whether any of these times is within the allowed spread of that one.
pub spec fn reaches(times: [Int], time: Int, max_spread: Int) -> Bool {
  any index in 0..times.size { -max_spread <= times[index] - time <= max_spread }
}

pub spec fn all_reach(lists: [List<Int>], time: Int, max_spread: Int) -> Bool {
  every list in 0..lists.size { reaches(lists[list], time, max_spread) }
}

pub spec fn is_first_out_of_reach(
  lists: [List<Int>],
  list: Int,
  time: Int,
  max_spread: Int,
) -> Bool {
  0 <= list < lists.size
    and not reaches(lists[list], time, max_spread)
    and every earlier in 0..list { reaches(lists[earlier], time, max_spread) }
}

// The reason is true of a required item at this time, and no earlier reason or list could be named.
pub spec fn is_required_reason(
  required: [List<Int>],
  spare: [List<Int>],
  time: Int,
  max_spread: Int,
  reason: Reason,
) -> Bool {
  match reason {
    :no_partner(list) => is_first_out_of_reach(required, list, time, max_spread)
    :partners_taken(list) =>
      all_reach(required, time, max_spread) and is_first_out_of_reach(spare, list, time, max_spread)
    :partners_too_far_apart => all_reach(spare, time, max_spread)
    :no_set_in_reach | :sets_already_served | :crowded_out => false
  }
}

// A list whose unused items have these times held up this many items.
pub spec fn count_held_up(leftovers: [Leftover], spare: [Int], max_spread: Int) -> Int {
  leftovers.count(item => item.list is :required(_) and not reaches(spare, item.time, max_spread))
}

pub spec fn are_holdups(
  holdups: [Int],
  leftovers: [Leftover],
  spare: [List<Int>],
  max_spread: Int,
) -> Bool {
  holdups.size == spare.size and every list in 0..spare.size {
    holdups[list] == count_held_up(leftovers, spare[list], max_spread)
  }
}

// Each list's figure is the greatest number of sets that the others could form, less the number
// that were formed. It's never negative, and it's 0 if there are no others.
pub spec fn are_sets_lost(lost: [Int], lists: [List<Int>], formed: Int, max_spread: Int) -> Bool {
  lost.size == lists.size and every list in 0..lists.size {
    lost[list] >= 0
      and if lists.size == 1 {
        lost[list] == 0
      } else {
        is_greatest(lists.without(list), formed + lost[list], max_spread)
      }
  }
}

// It has the most sets lost. Of the lists with as many, it's the first with the most holdups.
pub spec fn is_worst(worst: Int, sets_lost: [Int], holdups: [Int]) -> Bool {
  0 <= worst < sets_lost.size
    and holdups.size == sets_lost.size
    and every list in 0..sets_lost.size {
      sets_lost[list] <= sets_lost[worst]
        and if sets_lost[list] == sets_lost[worst] {
          holdups[list] < holdups[worst] or (holdups[list] == holdups[worst] and worst <= list)
        }
    }
}

// It's the worst list, or none if no required item is left over.
pub spec fn is_bottleneck(
  bottleneck: Size?,
  leftovers: [Leftover],
  sets_lost: [Int],
  holdups: [Int],
) -> Bool {
  is_any_left = any leftover in leftovers { leftover.list is :required(_) }
  worst = bottleneck else return not is_any_left
  is_any_left and is_worst(worst, sets_lost, holdups)
}
