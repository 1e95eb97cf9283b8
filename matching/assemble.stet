// Gives each optional list its turn, and puts the finished sets together.

import ../rules {
  all_ascending, are_within, has_item_at, moves_forward, optional_column, required_members,
}
import ../timesets { TimeSet }
import ./attach { attachments, widened }
import ./picks { Picks }
import ./span { Span, are_in_order }

pub fn with_optional_items(
  picks: [Picks],
  required_spans: [Span],
  optional: [List<Int>],
  max_spread: Int,
) -> List<TimeSet> {
  proved require required_spans.size == picks.size
  proved require are_in_order(required_spans, max_spread) and all_ascending(optional)
  claim required_members(result) == picks
  claim every at, set in result {
    set.spread <= max_spread
      and is_stretched(
        required_spans[at],
        optional,
        set.optional,
        set.earliest,
        set.earliest + set.spread,
      )
  }

  claim every list in 0..optional.size { moves_forward(optional_column(result, list)) }

  var spans = copy required_spans, attached = List<List<Size?>>()
  for list, times in optional {
    invariant spans.size == picks.size and attached.size == list
    invariant are_in_order(spans, max_spread)
    invariant every items in attached { items.size == picks.size and moves_forward(items) }
    invariant every at, span in spans {
      span.latest - span.earliest <= max_spread
        and is_stretched(
          required_spans[at],
          optional[..list],
          row(attached, at),
          span.earliest,
          span.latest,
        )
    }

    items = attachments(spans, times, max_spread)
    spec before = spans
    spans = widened(spans, times, items, proof_only(max_spread))
    prove every at, span in spans {
      is_stretched(
        required_spans[at],
        optional[..list + 1],
        row(attached + [items], at),
        span.earliest,
        span.latest,
      )
    } by {
      prove row(attached + [items], at) == row(attached, at) + [items[at]]
      prove optional[..list + 1] == optional[..list] + [times]
      stretch_again(
        required_spans[at],
        optional[..list],
        row(attached, at),
        before[at],
        times,
        items[at],
        span,
      )
    }

    attached.push(items)
  }

  List.filled_by(picks.size, at => TimeSet {
    required: picks[at],
    optional: attached.map(items => items[at]),
    earliest: spans[at].earliest,
    spread: Int(spans[at].spread()),
  })
}

spec fn row(attached: [List<Size?>], at: Int) -> [Size?] {
  attached.map(items => if 0 <= at < items.size { items[at] } else { none })
}

// A span that's stretched just enough to hold these items runs from `earliest` to `latest`.
spec fn is_stretched(
  span: Span,
  lists: [List<Int>],
  items: [Size?],
  earliest: Int,
  latest: Int,
) -> Bool {
  earliest <= span.earliest
    and span.latest <= latest
    and are_within(lists, items, earliest, latest)
    and (earliest == span.earliest or has_item_at(lists, items, earliest))
    and (latest == span.latest or has_item_at(lists, items, latest))
}

proof fn stretch_again(
  span: Span,
  lists: [List<Int>],
  items: [Size?],
  before: Span,
  times: List<Int>,
  item: Size?,
  after: Span,
) {
  require is_stretched(span, lists, items, before.earliest, before.latest)
  require if item is some(index) {
    index < times.size and after == before.including(times[index])
  } else {
    after == before
  }

  claim is_stretched(span, lists + [times], items + [item], after.earliest, after.latest)
}
