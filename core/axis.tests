import ./grid { Grid, edges_of }
import ./lanes { prune }

// Returns each lane's crossings, with cells of ten units and eight headings.
fn crossings_of(drawing: Str, heading: Size, lane_width: Length) -> List<List<u16>> {
  grid = Grid.from_drawing(drawing)
  extent = Extent { width: grid.width * 10, height: grid.height * 10 }
  Axis.new(heading, 8, extent, lane_width).spans(edges_of(grid), 10).map(spans => prune(spans))
}

test "lanes along the grid follow its rows and columns" {
  expect crossings_of("#.##\n....\n.##.", 0, 10) == [[0, 10, 20, 40], [], [10, 30]]
  expect crossings_of("#.\n#.\n.#", 2, 10) == [[20, 30], [0, 20]]
}

test "a wall blocks a lane that it only partly covers" {
  expect crossings_of("#...\n..#.\n....", 0, 15) == [[0, 10, 20, 30], [20, 30]]
}

test "a slanted lane is blocked only where the wall is within it" {
  // The cell is a diamond 14.1 units across, and the outer lanes hold just 2.1 units of its tips.
  expect crossings_of("#", 1, 5) == [[5, 10], [0, 15], [0, 15], [5, 10]]
}

test "the inside of a thick wall is blocked, though it has no edges" {
  expect crossings_of("###\n###\n###", 0, 4)[3] == [0, 30]
}

type Few = u8 where 1 <= it <= 7

test "the map's corners fit, even at the longest diagonal" (heading: u8, lane_width: Few) {
  (width, height) = each((46_315, 46_315), (65_499, 361), (1, 65_499), (1, 1))
  axis = Axis.new(heading, 512, Extent { width, height }, lane_width)
  for (x, y) in [(0, 0), (width - 1, 0), (0, height - 1), (width - 1, height - 1)] {
    place = axis.locate(u16(x), u16(y))
    expect place.lane < axis.lane_count and place.position < 65_534
  }
}

fn expect_exact_place(heading: u8, lane_width: Length, x: u16, y: u16) {
  axis = Axis.new(heading, 512, Extent { width: 46_315, height: 46_315 }, lane_width)
  corner = axis.project(x, y)
  place = axis.locate(x, y)
  expect place.position == (2 * corner.along + axis.cos + axis.sin) / (2 * one)
  expect place.lane == (2 * corner.across + axis.cos - axis.sin) / (2 * one * lane_width)
}

test "locate's wrapping arithmetic is exact" (heading: u8, lane_width: Length, x: u16, y: u16) {
  expect_exact_place(heading, lane_width, x % 46_315, y % 46_315)
}

test "it's exact at the corners of the largest map, where wide lanes reach past 16 bits" {
  lane_width = each(1, 2, 7, 1000, 21_845, 32_769, 50_000, 65_500)
  for heading in 0..256 {
    for (x, y) in [(0, 0), (46_314, 0), (0, 46_314), (46_314, 46_314)] {
      expect_exact_place(u8(heading), lane_width, u16(x), u16(y))
    }
  }
}
