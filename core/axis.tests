import random

import ./grid { Grid, outline_of }
import ./lanes { Gap, prune, start_of, stop_of }

// Returns each lane's crossings, with cells of ten units and eight headings.
fn crossings_of(drawing: Str, heading: Size, lane_width: Length) -> List<List<u16>> {
  grid = Grid.from_drawing(drawing)
  extent = Extent { width: grid.width * 10, height: grid.height * 10 }
  spans = Axis.new(Bearing.of(heading, 8), extent, lane_width).spans(outline_of(grid), 10)
  List.filled_by(spans.lane_count(), lane => {
    var gaps = List<Gap>.filled(spans.lane(lane).size + 1, 0)
    count = prune(spans.lane(lane), edit gaps)
    ends = gaps[..count].flat_map(gap => [start_of(gap), stop_of(gap)].list())
    copy ends[1..ends.size - 1]
  })
}

test "lanes along the grid follow its rows and columns" {
  expect crossings_of("#.##\n....\n.##.", 0, 10) == [[0, 10, 20, 40], [], [10, 30]]
  expect crossings_of("#.\n#.\n.#", 2, 10) == [[20, 30], [0, 20]]
}

test "a wall blocks a lane that it only partly covers" {
  expect crossings_of("#...\n..#.\n....", 0, 15) == [[0, 10, 20, 30], [20, 30]]
}

test "a slanted lane is blocked only where the wall is within it" {
  // The cell is a diamond 14.1 units across, and the outer lanes hold just 2.1 units of its tips.
  expect crossings_of("#", 1, 5) == [[5, 10], [0, 15], [0, 15], [5, 10]]
}

test "the inside of a thick wall is blocked, though it has no edges" {
  expect crossings_of("###\n###\n###", 0, 4)[3] == [0, 30]
}

type Few = u8 where 1 <= it <= 7

test "the map's corners fit, even at the longest diagonal" (heading: u8, lane_width: Few) {
  (width, height) = each((46_315, 46_315), (65_499, 361), (1, 65_499), (1, 1))
  axis = Axis.new(Bearing.of(heading, 512), Extent { width, height }, lane_width)
  for (x, y) in [(0, 0), (width - 1, 0), (0, height - 1), (width - 1, height - 1)] {
    place = axis.locate(u16(x), u16(y))
    expect place.lane < axis.lane_count and place.position < 65_534
  }
}

fn expect_exact_place(heading: u8, lane_width: Length, x: u16, y: u16) {
  axis = Axis.new(Bearing.of(heading, 512), Extent { width: 46_315, height: 46_315 }, lane_width)
  corner = axis.project(x, y)
  place = axis.locate(x, y)
  expect place.position == (2 * corner.along + axis.cos + axis.sin) / (2 * one)
  expect place.lane == (2 * corner.across + axis.cos - axis.sin) / (2 * one * lane_width)
}

test "locate's wrapping arithmetic is exact" (heading: u8, lane_width: Length, x: u16, y: u16) {
  expect_exact_place(heading, lane_width, x % 46_315, y % 46_315)
}

test "it's exact at the corners of the largest map, where wide lanes reach past 16 bits" {
  lane_width = each(1, 2, 7, 1000, 21_845, 32_769, 50_000, 65_500)
  for heading in 0..256 {
    for (x, y) in [(0, 0), (46_314, 0), (0, 46_314), (46_314, 46_314)] {
      expect_exact_place(u8(heading), lane_width, u16(x), u16(y))
    }
  }
}

// The plain version of Axis.spans, which divides to find each end of each span.
fn plain_spans(axis: Axis, outline: Outline, cell_size: Int) -> List<(List<Int>, List<Int>)> {
  var lanes = List.filled(axis.lane_count, (List<Int>(), List<Int>()))
  lane_size = axis.lane_width * one
  for way in Direction.all {
    for edge in outline.edges_going(way) {
      (x, y, length) = (edge.column * cell_size, edge.row * cell_size, edge.length * cell_size)
      (from, to) =
        (axis.project(x, y), axis.project(x + way.columns * length, y + way.rows * length))
      is_entering = to.across < from.across
      (low, high) = if is_entering { (to, from) } else { (from, to) }
      run = (high.along - low.along) / length
      rise = max((high.across - low.across) / length, 1)

      for lane in low.across / lane_size..high.across.ceil_div(lane_size) {
        side = lane * lane_size
        near = low.along * rise + max(side - low.across, 0) * run
        far = if side + lane_size < high.across {
          low.along * rise + (side + lane_size - low.across) * run
        } else {
          high.along * rise
        }

        crosses_side = low.across <= side
        if not crosses_side and to.along <= from.along { continue }
        if is_entering or not crosses_side { lanes[lane].0.push(min(near, far) / (rise * one)) }
        if not is_entering or not crosses_side {
          lanes[lane].1.push(max(near, far).ceil_div(rise * one))
        }
      }
    }
  }

  lanes.map(((starts, ends)) => (starts.sorted(), ends.sorted()))
}

test "spans are where dividing puts them, at any scale and angle" (seed: u32) {
  var rng = random.new(seed)
  density = rng.float()
  grid = Grid.filled_by(1 + rng.below(9), 1 + rng.below(9), (_, _) => rng.chance(density))
  cell_size = Length(rng.choice([1, 2, 5, 77, 4096, 5146]) else 1)
  lane_width =
    Length(min(1 + cell_size / 20 + rng.below(rng.choice([3, 40, 70_000]) else 1), max_diagonal))
  extent = Extent { width: grid.width * cell_size, height: grid.height * cell_size }

  // With so many headings, some have a sine or a cosine of just one 65,536th.
  count = rng.choice([8, 12, 720, 400_000]) else 2
  for heading in [
    0,
    1,
    count / 4 - 1,
    count / 4,
    count / 4 + 1,
    count / 2 - 1,
    rng.below(count / 2),
  ] {
    axis = Axis.new(Bearing.of(heading, count), extent, lane_width)
    spans = axis.spans(outline_of(grid), cell_size)
    fast = List.filled_by(spans.lane_count(), lane => {
      (spans.lane(lane).map(span => Int(span.start)), spans.lane(lane).map(span => Int(span.end)))
    })

    expect fast == plain_spans(axis, outline_of(grid), cell_size)
  }
}

// The proofs start from a bearing, so these test the floats that make one.
test "quarter turns have exact bearings, and eighths are rounded" {
  count = each(8, 360, 400_000)
  expect Bearing.of(0, count) == Bearing { cos: one, sin: 0 }
  expect Bearing.of(count / 8, count) == Bearing { cos: 46_341, sin: 46_341 }
  expect Bearing.of(count / 4, count) == Bearing { cos: 0, sin: one }
  expect Bearing.of(3 * count / 8, count) == Bearing { cos: -46_341, sin: 46_341 }
}

// A million headings are closer together than the rounding, so they try nearly every bearing.
test "every heading's bearing passes its check, and points within a 65,536th of its angle" {
  count = each(2, 6, 50, 720, 1_000_000)
  for heading in 0..count / 2 {
    bearing = Bearing.of(heading, count)
    angle = F64(bearing.sin).atan2(F64(bearing.cos))
    expect (angle - tau * F64(heading) / F64(count)).abs() < 1.0 / 65_536.0
  }
}
