// The blocked spans of a set of parallel lanes, before they're pruned.
//
// A position is blocked if more spans have started than ended, so it doesn't matter which end came
// with which start. They're added separately and in any order, and then each kind is sorted.

import cpu/simd512

pub type Position = u16 where it < 0xffff

// The positions in start..end are blocked.
pub data Span { start: Position, end: Position }

// Lane i's spans are items[bounds[i]..bounds[i + 1]].
pub data Spans { items: List<Span>, bounds: List<Size> } where bounds.size > 0

pub fn Spans.lane_count(self) -> Int { @bounds.size - 1 }

pub fn Spans.lane(self, lane: Int) -> [Span] { @items[@bounds[lane]..@bounds[lane + 1]] }

// This many lanes are sorted side by side, unless one has more than longest_column spans.
const column_count = 16
const longest_column = 512

// A start and an end from each lane.
type Row = [u16; 2 * column_count]

// Sorts each lane's starts, and each lane's ends.
pub simd fn Spans.sort(edit self) {
  simd512.enable()
  var rows = List<Row>()
  for first in 0..@lane_count() by column_count {
    bounds = @bounds[first..].first_items(column_count + 1)
    var height = 0
    for lane in 0..bounds.size - 1 { height = max(height, bounds[lane + 1] - bounds[lane]) }

    if height > longest_column {
      for lane in 0..bounds.size - 1 { sort_alone(edit @items[bounds[lane]..bounds[lane + 1]]) }
      continue
    }

    rows.clear()
    rows.grow_by(height, [0xffff; 2 * column_count])
    for lane in 0..min(bounds.size - 1, column_count) {
      spans = @items[bounds[lane]..bounds[lane + 1]]
      for at, edit row in rows[..spans.size] {
        (row[2 * lane], row[2 * lane + 1]) = (spans[at].start, spans[at].end)
      }
    }

    sort_columns(edit rows)
    for lane in 0..min(bounds.size - 1, column_count) {
      edit spans = @items[bounds[lane]..bounds[lane + 1]]
      for at, row in rows[..spans.size] {
        spans[at] = Span { start: Position(row[2 * lane]), end: Position(row[2 * lane + 1]) }
      }
    }
  }
}

fn sort_alone(edit spans: [Span]) {
  (starts, ends) = (spans.map(span => span.start).sorted(), spans.map(span => span.end).sorted())
  for at, edit span in spans { span = Span { start: starts[at], end: ends[at] } }
}

// Batcher's merge exchange (Knuth's Algorithm 5.2.2M). Which rows it compares doesn't depend on
// what's in them, so it sorts every column at once.
inline fn sort_columns(edit rows: [Row]) {
  if rows.size < 2 { return }

  top = 1 << ((rows.size - 1).bit_width() - 1)
  var bit = top
  while bit > 0 {
    exchange(edit rows, bit, 0, bit)
    var reach = top
    while reach > bit {
      exchange(edit rows, bit, bit, reach - bit)
      reach /= 2
    }

    bit /= 2
  }
}

// Orders each row whose number has `wanted` in that bit against the row that's `apart` after it.
inline fn exchange(edit rows: [Row], bit: Size, wanted: Size, apart: Size) {
  var at = wanted
  while at + apart < rows.size {
    (a, b) = (copy rows[at], copy rows[at + apart])
    var least = a, most = b
    for k in 0..2 * column_count { (least[k], most[k]) = (min(a[k], b[k]), max(a[k], b[k])) }
    (rows[at], rows[at + apart]) = (least, most)

    // This steps over the numbers whose bit is wrong.
    at = (((at | bit) + 1) & ~bit) | wanted
  }
}
