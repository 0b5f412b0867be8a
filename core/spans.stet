// The blocked spans of a set of parallel lanes, before they're pruned.
//
// A position is blocked if more spans have started than ended, so it doesn't matter which end came
// with which start. They're added separately and in any order, and then each kind is sorted.

part proofs/spans

import cpu/simd512

pub type Position = u16 where it < 0xffff

// The positions in start..end are blocked.
pub data Span { start: Position, end: Position }

// Lane i's spans are items[bounds[i]..bounds[i + 1]].
pub data Spans { items: List<Span>, bounds: List<Size> } where bounds.size > 0

pub fn Spans.lane_count(self) -> Int { @bounds.size - 1 }

pub fn Spans.lane(self, lane: Int) -> [Span] { @items[@bounds[lane]..@bounds[lane + 1]] }

// This many lanes are sorted side by side, unless one has more than longest_column spans.
const column_count = 16
const longest_column = 512

// A start and an end from each lane.
type Row = [u16; 2 * column_count]

// Sorts each lane's starts, and each lane's ends.
internal simd fn Spans.sort(edit self) {
  proved require are_bounds(@bounds, @items.size)
  claim has_same_marks(self, old self)

  simd512.enable()
  var rows = List<Row>()
  for first in 0..@lane_count() by column_count {
    bounds = @bounds[first..].first_items(column_count + 1)
    var height = 0
    for lane in 0..bounds.size - 1 { height = max(height, bounds[lane + 1] - bounds[lane]) }

    if height > longest_column {
      sort_each_alone(edit @items, bounds)
    } else {
      rows.clear()
      rows.grow_by(height, [0xffff; 2 * column_count])
      sort_side_by_side(edit @items, bounds, edit rows)
    }
  }
}

inline fn sort_each_alone(edit items: [Span], bounds: [Size]) {
  proved require are_bounds(bounds, items.size)
  claim are_reordered(items, old items, bounds)

  for lane in 0..bounds.size - 1 { sort_alone(edit items[bounds[lane]..bounds[lane + 1]]) }
}

fn sort_alone(edit spans: [Span]) {
  claim are_same_marks(spans, old spans)

  (starts, ends) = (spans.map(span => span.start).sorted(), spans.map(span => span.end).sorted())
  for at, edit span in spans { span = Span { start: starts[at], end: ends[at] } }
  prove every position in 0..0xffff {
    spans.count(it => it.start <= position) == (old spans).count(it => it.start <= position)
      and spans.count(it => it.end <= position) == (old spans).count(it => it.end <= position)
  } by {
    marks_are_counted(spans, starts, ends, position)
    marks_are_counted(
      old spans,
      (old spans).map(span => span.start),
      (old spans).map(span => span.end),
      position,
    )
  }
}

inline fn sort_side_by_side(edit items: [Span], bounds: [Size], edit rows: [Row]) {
  proved require are_bounds(bounds, items.size), bounds.size <= column_count + 1
  proved require every k in 0..2 * column_count { is_padded_from(rows, k, 0) }
  claim are_reordered(items, old items, bounds)

  for lane in 0..min(bounds.size - 1, column_count) {
    invariant every k in 2 * lane..2 * column_count { is_padded_from(rows, k, 0) }
    invariant every done in 0..lane {
      holds_lane(rows, done, items[bounds[done]..bounds[done + 1]])
    }

    spec before = rows
    spans = items[bounds[lane]..bounds[lane + 1]]
    for at, edit row in rows[..spans.size] {
      invariant every it in 0..rows.size {
        every k in 0..2 * column_count {
          rows[it][k]
            == if it < at and k / 2 == lane {
              if k % 2 == 0 { spans[it].start } else { spans[it].end }
            } else {
              before[it][k]
            }
        }
      }

      (row[2 * lane], row[2 * lane + 1]) = (spans[at].start, spans[at].end)
    }
  }

  spec unsorted = rows
  sort_columns(edit rows)
  for lane in 0..min(bounds.size - 1, column_count) {
    spec before = (old items)[bounds[lane]..bounds[lane + 1]]
    edit spans = items[bounds[lane]..bounds[lane + 1]]
    for at, row in rows[..spans.size] {
      spans[at] = Span { start: Position(row[2 * lane]), end: Position(row[2 * lane + 1]) }
    }

    proof columns_keep_marks(rows, unsorted, lane, spans, before)
  }
}

// Batcher's merge exchange (Knuth's Algorithm 5.2.2M). Which rows it compares doesn't depend on
// what's in them, so it sorts every column at once.
inline fn sort_columns(edit rows: [Row]) {
  claim are_same_columns(rows, old rows)

  if rows.size < 2 { return }

  top = 1 << ((rows.size - 1).bit_width() - 1)
  var bit = top
  while bit > 0 {
    exchange(edit rows, bit, 0, bit)
    var reach = top
    while reach > bit {
      exchange(edit rows, bit, bit, reach - bit)
      reach /= 2
    }

    bit /= 2
  }
}

// Orders each row whose number has `wanted` in that bit against the row that's `apart` after it.
inline fn exchange(edit rows: [Row], bit: Size, wanted: Size, apart: Size) {
  claim are_same_columns(rows, old rows)

  var at = wanted
  while at + apart < rows.size {
    (a, b) = (copy rows[at], copy rows[at + apart])
    var least = a, most = b
    for k in 0..2 * column_count { (least[k], most[k]) = (min(a[k], b[k]), max(a[k], b[k])) }
    (rows[at], rows[at + apart]) = (least, most)

    // This steps over the numbers whose bit is wrong.
    at = (((at | bit) + 1) & ~bit) | wanted
  }
}

// How many more spans have started than ended at a position.
pub spec fn depth_of(spans: [Span], position: Int) -> Int {
  spans.count(span => span.start <= position) - spans.count(span => span.end <= position)
}

// Among such spans, a position's depth is how many of them cover it.
pub spec fn are_forward(spans: [Span]) -> Bool {
  every span in spans { span.start <= span.end }
}

pub spec fn are_bounds(bounds: [Size], item_count: Int) -> Bool {
  bounds.size > 0 and every j, bound in bounds {
    bound <= item_count and every i in 0..j { bounds[i] <= bound }
  }
}

// Each lane has the same starts and the same ends, in any order.
pub spec fn has_same_marks(spans: Spans, other: Spans) -> Bool {
  spans.bounds == other.bounds
    and spans.items.size == other.items.size
    and are_bounds(spans.bounds, spans.items.size)
    and every lane in 0..spans.lane_count() { are_same_marks(spans.lane(lane), other.lane(lane)) }
}

pub spec fn are_same_marks(spans: [Span], others: [Span]) -> Bool {
  every position in 0..0xffff {
    spans.count(it => it.start <= position) == others.count(it => it.start <= position)
      and spans.count(it => it.end <= position) == others.count(it => it.end <= position)
  }
}
