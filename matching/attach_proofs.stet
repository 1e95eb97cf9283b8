// The terms and lemmas that attach.stet's proofs use.

part of attach

spec fn is_at_or_after(pair: Pair, first: Pair) -> Bool {
  first.set <= pair.set and first.item <= pair.item
}

spec fn are_ascending_pairs(pairs: [Pair]) -> Bool {
  every later in 0..pairs.size {
    every earlier in 0..later { precedes(pairs[earlier], pairs[later]) }
  }
}

// `pairs[at]`, or after the last of them, a pair that's past every set and item.
spec fn pair_or_end(spans: [Span], times: [Int], pairs: [Pair], at: Int) -> Pair {
  if 0 <= at < pairs.size {
    pairs[at]
  } else {
    Pair { set: min(spans.size, Int.max_value()), item: min(times.size, Int.max_value()) }
  }
}

// Whether this pair could come next after the first `count` of them.
spec fn comes_after(pairs: [Pair], count: Int, pair: Pair) -> Bool {
  count == 0 or (0 < count <= pairs.size and precedes(pairs[count - 1], pair))
}

// No pair that fits and comes after the first `count` is earlier than `next`, in its set or its
// item.
spec fn skips_no_pair(
  spans: [Span],
  times: [Int],
  max_spread: Int,
  pairs: [Pair],
  count: Int,
  next: Pair,
) -> Bool {
  every other: Pair {
    if can_attach(spans, times, max_spread, other.set, other.item)
        and comes_after(pairs, count, other) {
      is_at_or_after(other, next)
    }
  }
}

spec fn are_earliest_pairs(spans: [Span], times: [Int], max_spread: Int, pairs: [Pair]) -> Bool {
  are_valid_pairs(spans, times, max_spread, pairs)
    and (every at in 0..pairs.size {
      skips_no_pair(spans, times, max_spread, pairs, at, pairs[at])
    })
    and every other: Pair {
      not (can_attach(spans, times, max_spread, other.set, other.item)
        and comes_after(pairs, pairs.size, other))
    }
}

spec fn has_no_pair_between(
  spans: [Span],
  times: [Int],
  max_spread: Int,
  first: Pair,
  end: Pair,
) -> Bool {
  every other: Pair {
    if precedes(first, other) and precedes(other, end) {
      not can_attach(spans, times, max_spread, other.set, other.item)
    }
  }
}

// What's known of the pair that was chosen from `first` up to, but not including, `end`.
spec fn is_settled(
  spans: [Span],
  times: [Int],
  max_spread: Int,
  first: Pair,
  pair: Pair,
  end: Pair,
) -> Bool {
  can_attach(spans, times, max_spread, pair.set, pair.item)
    and first.set >= 0
    and end.set <= spans.size
    and is_at_or_after(pair, first)
    and not precedes(first, pair)
    and precedes(pair, end)
    and (pair.set == first.set or spans[pair.set - 1].earliest <= times[pair.item])
    and (pair.set + 1 == end.set or times[pair.item] <= spans[pair.set + 1].latest)
    and every other: Pair {
      if is_at_or_after(other, first)
          and precedes(other, end)
          and can_attach(spans, times, max_spread, other.set, other.item) {
        from_middle(spans, times, pair.set, pair.item)
          <= from_middle(spans, times, other.set, other.item)
      }
    }
}

spec fn are_settled(
  spans: [Span],
  times: [Int],
  max_spread: Int,
  earliest: [Pair],
  pairs: [Pair],
) -> Bool {
  pairs.size == earliest.size
    and are_valid_pairs(spans, times, max_spread, pairs)
    and every at in 0..pairs.size {
      is_settled(
        spans,
        times,
        max_spread,
        earliest[at],
        pairs[at],
        pair_or_end(spans, times, pairs, at + 1),
      )
    }
}

// Each set's item is the one that it's paired with, if any.
spec fn has_just(items: [Size?], pairs: [Pair]) -> Bool {
  (every at in 0..pairs.size {
    0 <= pairs[at].set < items.size
      and items[pairs[at].set] is some(item)
      and item == pairs[at].item
  })
    and every set in 0..items.size {
      items[set] is none or any at in 0..pairs.size { pairs[at].set == set }
    }
}

proof fn neighbors_are_not_passed(
  spans: [Span],
  times: [Int],
  max_spread: Int,
  earliest: [Pair],
  pairs: [Pair],
  items: [Size?],
) {
  require are_in_order(spans, max_spread), are_earliest_pairs(spans, times, max_spread, earliest)
  require are_settled(spans, times, max_spread, earliest, pairs)
  require spans.size <= Int.max_value(), items.size == spans.size, has_just(items, pairs)
  claim passes_no_neighbor(spans, times, items)

  // If the item were earlier than the set before, that set would have had room for it, and would
  // have come first.
  prove every at in 0..pairs.size {
    if pairs[at].set > 0 and items[pairs[at].set - 1] is none {
      spans[pairs[at].set - 1].earliest <= times[pairs[at].item]
    }
  } by {
    other = Pair { set: pairs[at].set - 1, item: pairs[at].item }
    prove comes_after(earliest, at, other)
    prove if can_attach(spans, times, max_spread, other.set, other.item) {
      is_at_or_after(other, earliest[at])
    }
  }

  prove every at in 0..pairs.size {
    if pairs[at].set + 1 < spans.size and items[pairs[at].set + 1] is none {
      times[pairs[at].item] <= spans[pairs[at].set + 1].latest
    }
  }
}

// If a rival had another pair, that one could come after the earliest pairs too.
proof fn none_has_more_pairs(
  spans: [Span],
  times: [Int],
  max_spread: Int,
  earliest: [Pair],
  items: [Size?],
) {
  require are_earliest_pairs(spans, times, max_spread, earliest)
  require items.count(item => item is not none) == earliest.size
  claim is_attached_most(spans, times, max_spread, items)

  prove every rival: List<Pair> {
    if are_valid_pairs(spans, times, max_spread, rival) { rival.size <= earliest.size }
  } by {
    if rival.size > earliest.size {
      stays_ahead(spans, times, max_spread, earliest, rival, earliest.size)
    }
  }
}

proof fn stays_ahead(
  spans: [Span],
  times: [Int],
  max_spread: Int,
  earliest: [Pair],
  rival: [Pair],
  count: Int,
) {
  require are_earliest_pairs(spans, times, max_spread, earliest)
  require are_valid_pairs(spans, times, max_spread, rival),
    0 <= count <= earliest.size,
    count < rival.size
  claim comes_after(earliest, count, rival[count])
  decreases count

  if count > 0 {
    stays_ahead(spans, times, max_spread, earliest, rival, count - 1)
  }
}

// Whatever could replace a pair is in the range that was searched for it.
proof fn none_is_closer(
  spans: [Span],
  times: [Int],
  max_spread: Int,
  earliest: [Pair],
  pairs: [Pair],
  items: [Size?],
) {
  require are_earliest_pairs(spans, times, max_spread, earliest)
  require are_settled(spans, times, max_spread, earliest, pairs), has_just(items, pairs)
  require spans.size <= Int.max_value(), times.size <= Int.max_value()
  claim is_attached_closest(spans, times, max_spread, items)

  prove every at in 0..pairs.size {
    every other: Pair {
      if can_attach(spans, times, max_spread, other.set, other.item)
          and could_replace(items, pairs[at].set, other) {
        from_middle(spans, times, pairs[at].set, pairs[at].item)
          <= from_middle(spans, times, other.set, other.item)
      }
    }
  }
}

proof fn no_room_is_left(
  spans: [Span],
  times: [Int],
  max_spread: Int,
  earliest: [Pair],
  pairs: [Pair],
  items: [Size?],
) {
  require are_in_order(spans, max_spread),
    is_ascending(times),
    are_earliest_pairs(spans, times, max_spread, earliest)
  require are_settled(spans, times, max_spread, earliest, pairs),
    items.size == spans.size,
    has_just(items, pairs)
  require spans.size <= Int.max_value(), times.size <= Int.max_value()
  claim leaves_no_room(spans, times, max_spread, items)

  prove every set in 0..spans.size {
    every item in 0..times.size {
      if items[set] is none and not items.has(some(item)) {
        not has_room(spans[set], times[item], max_spread)
      }
    }
  } by {
    if has_room(spans[set], times[item], max_spread) {
      one_more_comes_after(
        spans,
        times,
        max_spread,
        earliest,
        pairs,
        Pair { set, item },
        pairs.size,
      )
    }
  }
}

// An extra pair might cross the others. But it can swap its set or its item with each one that it
// crosses, and so be carried past them all.
proof fn one_more_comes_after(
  spans: [Span],
  times: [Int],
  max_spread: Int,
  earliest: [Pair],
  pairs: [Pair],
  extra: Pair,
  count: Int,
) {
  require are_in_order(spans, max_spread),
    is_ascending(times),
    are_earliest_pairs(spans, times, max_spread, earliest)
  require are_settled(spans, times, max_spread, earliest, pairs), 0 <= count <= pairs.size
  require can_attach(spans, times, max_spread, extra.set, extra.item)
  require every at in 0..pairs.size { pairs[at].set != extra.set and pairs[at].item != extra.item }

  spec pair = carried_past(pairs, count, extra)

  claim can_attach(spans, times, max_spread, pair.set, pair.item)
    and comes_after(earliest, count, pair)

  decreases count

  if count > 0 {
    one_more_comes_after(spans, times, max_spread, earliest, pairs, extra, count - 1)
  }
}

spec fn carried_past(pairs: [Pair], count: Int, extra: Pair) -> Pair {
  if count <= 0 or count > pairs.size { return extra }
  Pair { set: max(extra.set, pairs[count - 1].set), item: max(extra.item, pairs[count - 1].item) }
}
