// The terms and lemmas that sets_lost.stet's proofs use.

part of sets_lost

// These are the earliest sets, and no item before `next` could be in the one that follows them.
spec fn is_on_course(lists: [List<Int>], sets: [Picks], next: [Size], max_spread: Int) -> Bool {
  opaque
  are_valid(lists, sets, max_spread)
    and are_earliest(lists, sets, max_spread)
    and follows(sets, sets.size, next)
    and skips_nothing(lists, sets, sets.size, next, max_spread)
}

spec fn is_latest(lists: [List<Int>], next: [Size], latest: Int) -> Bool {
  has_one_from_each(lists, next)
    and (every list in 0..lists.size { lists[list][next[list]] <= latest })
    and any list in 0..lists.size { lists[list][next[list]] == latest }
}

// Turns a list's position among the others into its position among all the lists.
spec fn among_all(list: Int, left_out: Int) -> Int {
  if list < left_out { list } else { list + 1 }
}

spec fn is_timeline_of_others(timeline: [Entry], others: [List<Int>], left_out: Int) -> Bool {
  opaque
  left_out <= others.size
    and (every entry in timeline { entry.list <= others.size })
    and (every list in 0..others.size { covers(timeline, among_all(list, left_out), others[list]) })
    and is_in_order(timeline)
}

proof fn others_stay_ascending(lists: [List<Int>], left_out: Int) {
  require all_ascending(lists), 0 <= left_out < lists.size
  claim all_ascending(lists.without(left_out))
}

proof fn timeline_serves_others(timeline: [Entry], lists: [List<Int>], left_out: Int) {
  require is_timeline(timeline, lists), 0 <= left_out < lists.size
  claim is_timeline_of_others(timeline, lists.without(left_out), left_out)
}

// Each list's next item is later than its entries among the first `count`.
spec fn has_passed(
  others: [List<Int>],
  next: [Size],
  timeline: [Entry],
  count: Int,
  left_out: Int,
) -> Bool {
  opaque
  has_one_from_each(others, next) and count <= timeline.size and every list in 0..others.size {
    every at in 0..count {
      if timeline[at].list == among_all(list, left_out) {
        timeline[at].time < others[list][next[list]]
      }
    }
  }
}

// Each list's next item has an entry, and that hasn't been passed.
proof fn none_is_earlier(
  others: [List<Int>],
  left_out: Int,
  next: [Size],
  timeline: [Entry],
  at: Int,
) {
  require others.size > 0, is_timeline_of_others(timeline, others, left_out), at >= 0
  require has_passed(others, next, timeline, at, left_out)
  claim at < timeline.size
  claim every list in 0..others.size { timeline[at].time <= others[list][next[list]] }
}

// An item can be skipped if it's too early for all that's left of another list.
proof fn skipping_keeps_course(
  lists: [List<Int>],
  sets: [Picks],
  before: Picks,
  after: Picks,
  list: Size,
  max_spread: Int,
) {
  require all_ascending(lists), is_on_course(lists, sets, before, max_spread)
  require has_one_from_each(lists, before), list < lists.size
  require any other in 0..lists.size {
    lists[other][before[other]] - lists[list][before[list]] > max_spread
  }

  require after == before.with_item_at(list, before[list] + 1)
  claim is_on_course(lists, sets, after, max_spread)
}

proof fn ends_with_greatest(
  lists: [List<Int>],
  sets: List<Picks>,
  count: Size,
  next: [Size],
  max_spread: Int,
) {
  require is_on_course(lists, sets, next, max_spread), sets.size == count <= Size.max_items()
  require next.size == lists.size <= Size.max_items(), not has_one_from_each(lists, next)
  claim is_greatest(lists, count, max_spread) by { none_has_more(lists, sets, next, max_spread) }
}

// The same sets will do, less their items from that list.
proof fn fewer_lists_lose_nothing(lists: [List<Int>], left_out: Int, count: Int, max_spread: Int) {
  require 0 <= left_out < lists.size, not is_most_possible(lists, count - 1, max_spread)
  claim not is_most_possible(lists.without(left_out), count - 1, max_spread)

  prove every sets: List<Picks> {
    if are_valid(lists, sets, max_spread) {
      not is_most_possible(lists.without(left_out), sets.size - 1, max_spread)
    }
  } by {
    rival = sets.map(picks => all_but(picks, left_out))
    prove every at in 0..sets.size { fits(lists.without(left_out), rival[at], max_spread) }
    prove every at in 1..sets.size { is_before(rival[at - 1], rival[at]) }
  }
}

spec fn all_but(picks: Picks, left_out: Int) -> Picks {
  range_list(0, picks.size - 1).map(list => picks[among_all(list, left_out)])
}

pub proof fn shortest_list_limits(lists: [List<Int>], count: Int, max_spread: Int) {
  claim every list in 0..lists.size {
    if lists[list].size <= count { is_most_possible(lists, count, max_spread) }
  } by {
    prove every rival: List<Picks> {
      if are_valid(lists, rival, max_spread) { rival.size <= count }
    } by {
      prove every at in 0..rival.size { rival[at][list] >= at }
    }
  }
}
