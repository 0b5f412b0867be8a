// Why sorting lanes side by side loses no start or end, and moves none to another lane.

part of spans

// Only these lanes have changed, and only in their order.
spec fn are_reordered(items: [Span], before: [Span], bounds: [Size]) -> Bool {
  items.size == before.size
    and are_bounds(bounds, items.size)
    and every at, item in items {
      bounds[0] <= at < bounds[bounds.size - 1] or item == before[at]
    }
    and every lane in 0..bounds.size - 1 {
      are_same_marks(items[bounds[lane]..bounds[lane + 1]], before[bounds[lane]..bounds[lane + 1]])
    }
}

spec fn is_padded_from(rows: [Row], column: Int, height: Int) -> Bool {
  0 <= column < 2 * column_count and every at, row in rows { at < height or row[column] == 0xffff }
}

spec fn holds_lane(rows: [Row], lane: Int, spans: [Span]) -> Bool {
  spans.size <= rows.size
    and is_padded_from(rows, 2 * lane, spans.size)
    and is_padded_from(rows, 2 * lane + 1, spans.size)
    and every at, span in spans {
      rows[at][2 * lane] == span.start and rows[at][2 * lane + 1] == span.end
    }
}

spec fn count_up_to(rows: [Row], column: Int, position: Int) -> Int {
  require 0 <= column < 2 * column_count

  rows.count(row => row[column] <= position)
}

// Each column has the same numbers, and its padding is still at the end.
spec fn are_same_columns(rows: [Row], before: [Row]) -> Bool {
  rows.size == before.size and every column in 0..2 * column_count {
    (every position in 0..0xffff {
      count_up_to(rows, column, position) == count_up_to(before, column, position)
    })
      and every height in 0..=rows.size {
        if is_padded_from(before, column, height) { is_padded_from(rows, column, height) }
      }
  }
}

proof fn columns_keep_marks(
  rows: [Row],
  unsorted: [Row],
  lane: Int,
  spans: [Span],
  before: [Span],
) {
  require are_same_columns(rows, unsorted),
    holds_lane(unsorted, lane, before),
    spans.size == before.size
  require every at, span in spans {
    rows[at][2 * lane] == span.start and rows[at][2 * lane + 1] == span.end
  }

  claim are_same_marks(spans, before)

  prove every position in 0..0xffff {
    spans.count(it => it.start <= position) == before.count(it => it.start <= position)
      and spans.count(it => it.end <= position) == before.count(it => it.end <= position)
  } by {
    column_counts_marks(rows, lane, spans, position)
    column_counts_marks(unsorted, lane, before, position)
  }
}

proof fn column_counts_marks(rows: [Row], lane: Int, spans: [Span], position: Int) {
  require holds_lane(rows, lane, spans), position < 0xffff
  decreases rows.size
  claim count_up_to(rows, 2 * lane, position) == spans.count(it => it.start <= position)
  claim count_up_to(rows, 2 * lane + 1, position) == spans.count(it => it.end <= position)

  if rows.size > 0 {
    column_counts_marks(
      rows[..rows.size - 1],
      lane,
      spans[..min(spans.size, rows.size - 1)],
      position,
    )
  }
}

proof fn marks_are_counted(spans: [Span], starts: [Position], ends: [Position], position: Int) {
  require starts.size == spans.size, ends.size == spans.size
  require every at, span in spans { span.start == starts[at] and span.end == ends[at] }
  claim spans.count(it => it.start <= position) == starts.count(it => it <= position)
  claim spans.count(it => it.end <= position) == ends.count(it => it <= position)

  last = spans.size - 1
  if last >= 0 {
    marks_are_counted(spans[..last], starts[..last], ends[..last], position)
  }
}
