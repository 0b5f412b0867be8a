import math { tau }
import random
import walls { Grid, Options, Pose, Table }

import ./inputs { World, any_world }
import ./plain { plain_distance, plain_laser }

fn expect_plain_answers(world: World, count: Size, edit rng: random.Rng) {
  table = Table.new(world.grid, world.options)
  for _ in 0..count {
    pose = world.any_pose(edit rng)
    expect table.distance(pose) == plain_distance(world.grid, world.options, pose)
  }
}

test "every answer equals a plain scan of the same lane" (seed: u32) {
  var rng = random.new(seed)
  expect_plain_answers(any_world(edit rng), 150, edit rng)
}

// Multiples of 45 degrees put the corners of cells exactly on the sides of lanes.
test "so does every query on every map of 3 by 3 cells" {
  set_time_limit(120s)
  options = Options { cell_size: 2, heading_count: 8, lane_width: each(1, 2, 3) }
  for bits in 0..512 {
    grid = Grid.filled_by(3, 3, (column, row) => ((bits >> (3 * row + column)) & 1) == 1)
    table = Table.new(grid, options)
    for at in 0..6 * 6 * 8 {
      pose = Pose { x: at % 6, y: at / 6 % 6, heading: at / 36 }
      expect table.distance(pose) == plain_distance(grid, options, pose)
    }
  }
}

test "so do queries on a map whose lanes have hundreds of crossings" {
  var rng = random.new(2)
  grid = Grid.filled_by(900, 6, (_, _) => rng.chance(0.25))
  options = Options { cell_size: 4, heading_count: 120, lane_width: 1 }
  expect_plain_answers(World { grid, options }, 3000, edit rng)
}

test "so do queries on a map with the longest diagonal" {
  set_time_limit(120s)
  var rng = random.new(3)
  grid = Grid.filled_by(16, 12, (_, _) => rng.chance(0.3))
  options = Options { cell_size: 3275, heading_count: 22, lane_width: each(1, 1000, 65_500) }
  expect_plain_answers(World { grid, options }, 25, edit rng)
}

// The tests below are about what would hurt a robot. They use true angles, and know of no lanes.

fn point_along(world: World, pose: Pose, distance: F64) -> (F64, F64) {
  angle = tau * F64(pose.heading) / F64(world.options.heading_count)
  (F64(pose.x) + 0.5 + distance * angle.cos(), F64(pose.y) + 0.5 + distance * angle.sin())
}

fn cell_of(world: World, coordinate: F64) -> Int {
  (coordinate / F64(world.options.cell_size)).floor().to_int() else panic("it's finite")
}

// Counts the wall cells and the free ones that a square around the point touches.
fn cells_near(world: World, point: (F64, F64), reach: F64) -> (Int, Int) {
  var walls = 0, free = 0
  for row in cell_of(world, point.1 - reach)..=cell_of(world, point.1 + reach) {
    for column in cell_of(world, point.0 - reach)..=cell_of(world, point.0 + reach) {
      if world.grid.is_wall(column, row) { walls += 1 } else { free += 1 }
    }
  }

  (walls, free)
}

test "a query from inside a wall is always zero" (seed: u32) {
  var rng = random.new(seed)
  world = any_world(edit rng)
  table = Table.new(world.grid, world.options)
  size = world.options.cell_size
  for _ in 0..500 {
    pose = world.any_pose(edit rng)
    if world.grid.is_wall(pose.x / size, pose.y / size) { expect table.distance(pose) == 0 }
  }
}

test "the way is clear up to the last unit of an answer, and a wall is at its end" (seed: u32) {
  var rng = random.new(seed)
  world = any_world(edit rng)
  table = Table.new(world.grid, world.options)
  lane_width = world.options.lane_width else world.options.cell_size
  for _ in 0..40 {
    pose = world.any_pose(edit rng)
    answer = table.distance(pose)
    for quarters in 0..4 * ((answer else 140) - 1) {
      (_, free) = cells_near(world, point_along(world, pose, F64(quarters) / 4.0), 0.01)
      expect free > 0
    }

    if answer is some(distance) {
      end = point_along(world, pose, F64(distance))
      (walls, _) = cells_near(world, end, F64(lane_width + 1))
      expect walls > 0
    }
  }
}

test "no ray escapes from a room whose walls only meet at their corners" {
  grid = Grid.filled_by(11, 11, (column, row) => (column - 5).abs() + (row - 5).abs() == 5)
  table = Table.new(grid, Options { cell_size: 4, heading_count: 72, lane_width: each(1, 4) })
  for y in 0..44 {
    for x in 0..44 {
      if (x / 4 - 5).abs() + (y / 4 - 5).abs() >= 5 { continue }
      for heading in 0..72 { expect table.distance(Pose { x, y, heading }) is not none }
    }
  }
}

// Whether a robot could drive between two places, going from each free cell to one beside it.
fn is_reachable(world: World, from: Pose, to: Pose) -> Bool {
  (grid, size) = (world.grid, world.options.cell_size)
  var waiting: List<(Int, Int)> = [(from.x / size, from.y / size)], reached = Set<(Int, Int)>()
  while waiting.pop() is some((x, y)) {
    is_free = 0 <= x < grid.width and 0 <= y < grid.height and not grid.is_wall(x, y)
    if not is_free or reached.has((x, y)) { continue }
    reached.add((x, y))
    waiting.extend([(x - 1, y), (x + 1, y), (x, y - 1), (x, y + 1)])
  }

  reached.has((to.x / size, to.y / size))
}

test "a laser sees nothing unless the way to it from the center is clear" (seed: u32) {
  var rng = random.new(seed)
  world = any_world(edit rng)
  table = Table.new(world.grid, world.options)
  for _ in 0..60 {
    (pose, mount) = (world.any_pose(edit rng), rng.between(-20, 20))
    answer = table.beam_distance(pose, rng.below(360), mount) catch _ { continue }
    if answer == 0 { continue }

    expect is_reachable(world, pose, plain_laser(world.options, pose, mount))
    for quarters in min(4 * mount, 0)..=max(4 * mount, 0) {
      (_, free) = cells_near(world, point_along(world, pose, F64(quarters) / 4.0), 0.01)
      expect free > 0
    }
  }
}
