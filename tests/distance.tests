import math { pi }
import walls { Grid, OffMap, Options, Pose, Table }

import ./samples { room, room_grid }

test "a query counts the units to the first one that's in a wall" {
  table = room(heading_count: 8)
  expect table.distance(Pose { x: 14, y: 23, heading: 0 }) == 16
  expect table.distance(Pose { x: 14, y: 23, heading: 2 }) == 7
  expect table.distance(Pose { x: 14, y: 23, heading: 4 }) == 5
  expect table.distance(Pose { x: 14, y: 23, heading: 6 }) == 14
  expect table.distance(Pose { x: 29, y: 23, heading: 0 }) == 1
}

test "a query from inside a wall is zero, and one through the door hits nothing" {
  table = room(heading_count: 8)
  expect table.distance(Pose { x: 14, y: 15, heading: 0 }) is none
  expect table.distance(Pose { x: 30, y: 29, heading: each(0..8) }) == 0
}

test "headings wrap around" {
  heading = each(-8, 8, 800, Int.min_value(), Int.max_value() - 7)
  expect room(heading_count: 8).distance(Pose { x: 14, y: 23, heading }) == 16
  expect room(heading_count: 8).distance(Pose { x: 14, y: 23, heading: -2 }) == 14
}

test "a query from outside the map is refused" {
  (x, y) = each((-1, 5), (5, -1), (60, 5), (5, 40), (Int.max_value(), Int.min_value()))
  expect room(heading_count: 8).distance(Pose { x, y, heading: 0 }) fails OffMap { .. }
}

test "a map may have no walls, or no cells" {
  open = Table.new(Grid.from_drawing("..\n.."), Options { cell_size: 3 })
  expect open.distance(Pose { x: 5, y: 0, heading: 77 }) is none

  empty = Table.new(Grid.from_drawing(""), Options { cell_size: 3 })
  expect empty.distance(Pose { x: 0, y: 0, heading: 0 }) fails OffMap { .. }
}

test "a map with columns but no rows, or rows but no columns, has no place on it" {
  (width, height) = each((0, 5), (5, 0), (0, 65_500), (65_500, 0))
  options = Options { cell_size: 1, heading_count: 8, lane_width: each(1, 65_500) }
  table = Table.new(Grid.filled_by(width, height, (_, _) => true), options)
  pose = Pose { x: 0, y: 0, heading: 0 }
  expect table.distance(pose) fails OffMap { .. }
  expect table.score([pose], [], walls.Sensor { max_range: 1, max_error: 1 })[0] is none
}

test "an angle is rounded to the nearest heading" {
  table = room(heading_count: 8)
  angles = [0.0, 0.39, 0.4, pi, -pi / 2.0, -0.1, 4.5 * pi]
  expect angles.filter_map(angle => table.nearest_heading(angle)) == [0, 0, 1, 4, 6, 0, 2]
  expect table.nearest_heading(each(F64.infinity(), 0.0 / 0.0)) is none
}

test "bad options are refused" {
  grid = room_grid()
  length = each(-1, 0, 65_501)
  heading_count = each(-2, 0, 1, 359)
  expect Table.new(grid, Options { cell_size: length }) fails :bad_cell_size
  expect Table.new(grid, Options { cell_size: 1, lane_width: length }) fails :bad_lane_width
  expect Table.new(grid, Options { cell_size: 1, heading_count }) fails :bad_heading_count
}

fn refusal(cell_size: Int, heading_count: Int, lane_width: Int) -> Text? {
  _ = Table.new(room_grid(), Options { cell_size, heading_count, lane_width }) catch e {
    return "{e}"
  }

  none
}

test "if several options are bad, the message is about the first that's checked" {
  expect refusal(0, 3, 0) == "cell_size has to be from 1 to 65500"
  expect refusal(20_000, 3, 0) == "lane_width has to be from 1 to 65500"
  expect refusal(20_000, 3, 1) == "heading_count has to be even, and from 2 to 1000000"
  expect refusal(20_000, 4, 1) == "the map's diagonal is over 65500 units: try a smaller cell_size"
}

test "there may be 1,000,000 headings" {
  set_time_limit(120s)
  table = room(heading_count: 1_000_000)
  expect table.distance(Pose { x: 14, y: 23, heading: 0 }) == 16
}

// This drops the table, which would be too large for a failing test to print.
fn build_room(heading_count: Int) { _ = room(heading_count) }

test "any more are refused, and the message gives the limit" {
  expect build_room(each(1_000_002, Int.max_value() - 1)) fails :bad_heading_count
  expect "{walls.BuildError.bad_heading_count}".contains("1000000")
}

test "a map's diagonal may be 65,500 units, and no more" {
  grid = Grid.from_drawing("#...\n....\n...#")
  table = Table.new(grid, Options { cell_size: 13_100 })
  expect table.distance(Pose { x: 0, y: 39_299, heading: 0 }) == 39_300
  expect Table.new(grid, Options { cell_size: each(13_101, 65_500) }) fails :map_too_large
}

test "a table's size depends on its walls' outlines, and not on what's inside them" {
  options = Options { cell_size: 1, heading_count: 4 }
  empty = Table.new(Grid.filled_by(100, 100, (_, _) => false), options)
  solid = Table.new(Grid.filled_by(100, 100, (_, _) => true), options)

  // Four headings need two sets of 100 lanes, and each lane has two crossings of two bytes.
  expect solid.size_in_bytes() - empty.size_in_bytes() == 2 * 100 * 2 * 2

  // With no walls, a set has a gap for each lane, 16 of padding, and 7 bundles with 2 entries each.
  expect empty.size_in_bytes() == 2 * (100 + 16 + 7 * 2) * 4
}

test "failures say what's wrong" {
  grid = Grid.filled_by(65_501, 1, (_, _) => false)
  expect Table.new(grid, Options { cell_size: 1 }) fails :map_too_large
  expect "{walls.BuildError.map_too_large}".contains("over 65500 units")
  expect "{OffMap { x: -1, y: 5 }}" == "(-1, 5) is outside the map"
}
