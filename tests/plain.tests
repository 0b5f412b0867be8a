// The plain version of a query, written from README.md's words. It knows nothing of edges,
// crossings or pruning: it walks along the lane, and looks at the grid's cells at each position.

import math { tau }
import walls { Grid, Options, Pose }

const one = 65_536

// Lengths along and across the lanes are in 65,536ths of a unit.
data Frame { cos: Int, sin: Int }

fn Frame.along(self, x: Int, y: Int) -> Int { x * @cos + y * @sin }
fn Frame.across(self, x: Int, y: Int) -> Int { y * @cos - x * @sin }

data Range { low: Int, high: Int }

fn shadow_of(corners: [(Int, Int); 4], project: fn((Int, Int)) -> Int) -> Range {
  var range = Range { low: Int.max_value(), high: Int.min_value() }
  for corner in corners {
    value = project(corner)
    range = Range { low: min(range.low, value), high: max(range.high, value) }
  }

  range
}

fn Range.overlaps(self, other: Range) -> Bool { @low < other.high and other.low < @high }

// Whether a rectangle in the frame shares any area with a wall. Two rectangles overlap if their
// shadows do on the axes of both.
fn touches_wall(grid: Grid, cell_size: Int, frame: Frame, along: Range, across: Range) -> Bool {
  corners = [
    (along.low, across.low),
    (along.low, across.high),
    (along.high, across.low),
    (along.high, across.high),
  ]

  cell = (frame.cos * frame.cos + frame.sin * frame.sin) * cell_size
  xs = shadow_of(corners, ((u, v)) => u * frame.cos - v * frame.sin)
  ys = shadow_of(corners, ((u, v)) => u * frame.sin + v * frame.cos)
  for row in ys.low.floor_div(cell)..ys.high.ceil_div(cell) {
    for column in xs.low.floor_div(cell)..xs.high.ceil_div(cell) {
      if not grid.is_wall(column, row) { continue }
      square = [(column, row), (column + 1, row), (column, row + 1), (column + 1, row + 1)]
      us = shadow_of(square, ((x, y)) => frame.along(x, y) * cell_size)
      vs = shadow_of(square, ((x, y)) => frame.across(x, y) * cell_size)
      if us.overlaps(along) and vs.overlaps(across) { return true }
    }
  }

  false
}

pub fn plain_distance(grid: Grid, options: Options, pose: Pose) -> Int? {
  half = options.heading_count / 2
  heading = pose.heading.floor_mod(options.heading_count)
  angle = tau * F64(heading % half) / F64(options.heading_count)
  frame = Frame { cos: fixed(angle.cos()), sin: fixed(angle.sin()) }
  step = if heading < half { 1 } else { -1 }

  // The ray starts from the middle of the pose's unit square, which is whole once it's doubled.
  width = (options.lane_width else options.cell_size) * one
  lane = frame.across(2 * pose.x + 1, 2 * pose.y + 1).floor_div(2 * width)
  start = frame.along(2 * pose.x + 1, 2 * pose.y + 1).floor_div(2 * one)
  across = Range { low: lane * width, high: (lane + 1) * width }

  for distance in 0..=(grid.width + grid.height) * options.cell_size + 2 {
    position = start + step * distance
    along = Range { low: position * one, high: (position + 1) * one }
    if touches_wall(grid, options.cell_size, frame, along, across) { return distance }
  }

  none
}

// Where a laser is, whether or not that's on the map. The mount has to be small enough for a float.
pub fn plain_laser(options: Options, pose: Pose, mount: Int) -> Pose {
  angle = tau * F64(pose.heading.floor_mod(options.heading_count)) / F64(options.heading_count)
  Pose {
    ..pose,
    x: pose.x + nearest_unit(mount * fixed(angle.cos())),
    y: pose.y + nearest_unit(mount * fixed(angle.sin())),
  }
}

// What a beam reads, if the robot's center and its laser are on the map.
pub fn plain_beam_distance(
  grid: Grid,
  options: Options,
  pose: Pose,
  offset: Int,
  mount: Int,
) -> Int? {
  turn = if mount < 0 { options.heading_count / 2 } else { 0 }
  toward_laser = plain_distance(grid, options, Pose { ..pose, heading: pose.heading + turn })
  if mount != 0 and toward_laser is some(distance) and distance <= mount.abs() { return 0 }

  laser = plain_laser(options, pose, mount)
  plain_distance(grid, options, Pose { ..laser, heading: laser.heading + offset })
}

// A float's halves are rounded away from zero.
fn nearest_unit(length: Int) -> Int {
  (F64(length) / F64(one)).round().to_int() else panic("it's finite")
}

fn fixed(ratio: F64) -> Int {
  (ratio * F64(one)).round().to_int() else panic("it's finite")
}
