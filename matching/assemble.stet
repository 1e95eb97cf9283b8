// Gives each optional list its turn, and puts the finished sets together.

import ../attachment_rules {
  are_best_attached, is_best_attached, leaves_no_room, spans_before, whole_spans, with_items,
}
import ../rules {
  all_ascending, are_within, has_item_at, moves_forward, optional_column, required_members,
}
import ../timesets { TimeSet }
import ./attach { attachments, widened }
import ./picks { Picks }
import ./span { Span, are_in_order }

pub fn with_optional_items(
  picks: [Picks],
  required_spans: [Span],
  optional: [List<Int>],
  max_spread: Int,
) -> List<TimeSet> {
  proved require required_spans.size == picks.size
  proved require are_in_order(required_spans, max_spread) and all_ascending(optional)
  claim required_members(result) == picks
  claim every at, set in result {
    set.spread <= max_spread
      and is_stretched(
        required_spans[at],
        optional,
        set.optional,
        set.earliest,
        set.earliest + set.spread,
      )
  }

  claim every list in 0..optional.size { moves_forward(optional_column(result, list)) }
  claim are_best_attached(required_spans, optional, result, max_spread)
  claim every list, times in optional {
    leaves_no_room(whole_spans(result), times, max_spread, optional_column(result, list))
  }

  var spans = copy required_spans, attached = List<List<Size?>>()
  spec var history: [List<Span>] = [copy required_spans]
  for list, times in optional {
    invariant is_history(history, required_spans, optional, attached) and history[list] == spans

    // Each list was attached as well as it could be to the spans that it found.
    invariant every done in 0..list {
      is_best_attached(history[done], optional[done], max_spread, attached[done])
    }

    invariant spans.size == picks.size and attached.size == list
    invariant every done in 0..list {
      leaves_no_room(spans, optional[done], max_spread, attached[done])
    }

    invariant every items in attached { items.size == picks.size and moves_forward(items) }
    invariant every at, span in spans {
      span.latest - span.earliest <= max_spread
        and is_stretched(
          required_spans[at],
          optional[..list],
          row(attached, at),
          span.earliest,
          span.latest,
        )
    }

    items = attachments(spans, times, max_spread)
    spec before = spans
    spans = widened(spans, times, items, proof_only(max_spread))
    prove every at, span in spans {
      is_stretched(
        required_spans[at],
        optional[..list + 1],
        row(attached + [items], at),
        span.earliest,
        span.latest,
      )
    } by {
      prove row(attached + [items], at) == row(attached, at) + [items[at]]
      stretch_again(
        required_spans[at],
        optional[..list],
        row(attached, at),
        before[at],
        times,
        items[at],
        span,
      )
    }

    attached.push(items)
    spec history = history + [spans]
  }

  sets = List.filled_by(picks.size, at => TimeSet {
    required: picks[at],
    optional: attached.map(items => items[at]),
    earliest: spans[at].earliest,
    spread: Int(spans[at].spread()),
  })

  prove every list in 0..optional.size { optional_column(sets, list) == attached[list] }
  prove every list in 0..optional.size {
    spans_before(required_spans, optional, sets, list) == history[list]
  }

  sets
}

// `history` has the spans as they were at first, and after each list that's been attached.
spec fn is_history(
  history: [List<Span>],
  first: [Span],
  optional: [List<Int>],
  attached: [List<Size?>],
) -> Bool {
  history.size == attached.size + 1
    and attached.size <= optional.size
    and history[0] == first
    and every list in 0..attached.size {
      history[list + 1] == with_items(history[list], optional[list], attached[list])
    }
}

spec fn row(attached: [List<Size?>], at: Int) -> [Size?] {
  attached.map(items => if 0 <= at < items.size { items[at] } else { none })
}

// A span that's stretched just enough to hold these items runs from `earliest` to `latest`.
spec fn is_stretched(
  span: Span,
  lists: [List<Int>],
  items: [Size?],
  earliest: Int,
  latest: Int,
) -> Bool {
  earliest <= span.earliest
    and span.latest <= latest
    and are_within(lists, items, earliest, latest)
    and (earliest == span.earliest or has_item_at(lists, items, earliest))
    and (latest == span.latest or has_item_at(lists, items, latest))
}

proof fn stretch_again(
  span: Span,
  lists: [List<Int>],
  items: [Size?],
  before: Span,
  times: List<Int>,
  item: Size?,
  after: Span,
) {
  require is_stretched(span, lists, items, before.earliest, before.latest)
  require if item is some(index) {
    index < times.size and after == before.including(times[index])
  } else {
    after == before
  }

  claim is_stretched(span, lists + [times], items + [item], after.earliest, after.latest)
}
