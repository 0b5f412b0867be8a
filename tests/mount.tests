// A laser that's ahead of the robot's center, or behind it. scoring.tests compares its scores with
// single queries.

import random
import walls { Beam, Grid, OffMap, Options, Pose, Sensor, Table }

import ./inputs { any_world }
import ./plain { plain_beam_distance, plain_laser }
import ./samples { lopsided, readings, room }

test "ranges are measured from the laser" {
  expect readings(14, 23, 0, 5, [0, 90, 180, -90]) == [11, 7, 10, 14]
  expect readings(14, 23, 0, -3, [0, 90, 180, -90]) == [19, 7, 2, 14]
}

test "the laser turns with the robot" {
  expect readings(24, 23, each(270, -90), 8, [0, 90, 180, 270]) == [6, none, 15, 15]
}

test "halves are rounded away from zero" {
  expect readings(20, 18, 60, 5, [-60, 30]) == [7, 8]
  expect readings(20, 18, 120, 5, [-120, 60]) == [13, 8]
  expect readings(20, 18, 60, -5, [120, 210]) == [8, 5]
  expect readings(20, 18, 240, 5, [-60, 30]) == [8, 5]
}

test "a query is refused with the robot's place if the center or the laser is off the map" {
  expect readings(54, 15, 0, 5, [180]) == [50]
  expect readings(55, 15, 0, 5, [180]) fails OffMap { x: 55, y: 15 }
  expect readings(60, 15, 180, 5, [180]) fails OffMap { x: 60, y: 15 }
}

test "the longest mounts are off the map on every heading" {
  table = room()
  mount = each(Int.max_value(), Int.min_value(), 1 << 48, -(1 << 48), 1 << 32, 1 << 16)
  for heading in 0..360 {
    expect table.beam_distance(Pose { x: 14, y: 15, heading }, 180, mount) fails OffMap {
      x: 14,
      y: 15,
    }
  }
}

test "a mount may reach across the longest map" {
  grid = Grid.filled_by(65_499, 1, (column, _) => column == 0)
  table = Table.new(grid, Options { cell_size: 1, heading_count: 2 })
  expect table.beam_distance(Pose { x: 1, y: 0, heading: 0 }, 1, 65_497) == 65_498
  expect table.beam_distance(Pose { x: 1, y: 0, heading: 1 }, 0, -65_497) == 65_498

  // This center is in the wall.
  expect table.beam_distance(Pose { x: 0, y: 0, heading: 0 }, 1, 65_498) == 0
  expect table.beam_distance(Pose { x: 0, y: 0, heading: 1 }, 0, -65_498) == 0
  expect table.beam_distance(Pose { x: 0, y: 0, heading: 0 }, 1, 65_499) fails OffMap { .. }
}

test "a heading and an offset wrap around, even if their sum is too large for an Int" {
  // These are both whole turns.
  turns = each(Int.max_value() - 7, Int.min_value() + 8)
  expect readings(14, 23, turns, 5, [turns]) == [11]
}

test "a laser in a wall reads zero, and so does one whose center is in a wall" {
  expect readings(24, 23, 0, 8, [0, 90, 180, 270]) == [0, 0, 0, 0]
  expect readings(35, 23, 0, 8, [0, 180]) == [0, 0]
}

test "every reading equals a plain scan from the laser, unless the robot is walled in" (seed: u32) {
  var rng = random.new(seed)
  world = any_world(edit rng)
  table = Table.new(world.grid, world.options)
  for _ in 0..150 {
    (center, offset, mount) =
      (world.any_pose(edit rng), rng.between(-800, 800), rng.between(-15, 15))
    pose = Pose { ..center, x: center.x + rng.between(-2, 2) }
    laser = plain_laser(world.options, pose, mount)
    if table.is_on_map(pose) and table.is_on_map(laser) {
      expect table.beam_distance(pose, offset, mount)
        == plain_beam_distance(world.grid, world.options, pose, offset, mount)
    } else {
      expect table.beam_distance(pose, offset, mount) fails OffMap { .. }
    }
  }
}

const guesses = [
  Pose { x: 14, y: 23, heading: 0 },
  Pose { x: 17, y: 23, heading: 0 },
  Pose { x: 14, y: 15, heading: 0 },
  Pose { x: 55, y: 15, heading: 0 },
  Pose { x: 60, y: 15, heading: 180 },
]

const two_beams = [Beam { offset: 0, range: 11 }, Beam { offset: 90, range: 7 }]
const sensor = Sensor { max_range: 100, max_error: 20 }

test "a score is from the laser, and there's none if it or the center is off the map" {
  expect room().score(guesses, two_beams, sensor, mount: 5) == [0, 9, 464, none, none]
  expect room().score(guesses, two_beams, sensor, mount: 0) == [25, 4, 464, 404, none]
  expect room().score(guesses, two_beams, sensor) == [25, 4, 464, 404, none]
}

test "so is a score under a model, even with an empty scan" {
  expect room().score_with(guesses, two_beams, lopsided(), mount: 5) == [0, 50, 18, none, none]
  expect room().score_with(guesses, [], lopsided(), mount: 5) == [0, 0, 0, none, none]
}

test "with the longest mounts, no pose has a score" {
  mount = each(Int.max_value(), Int.min_value())
  expect room().score(guesses, two_beams, sensor, mount).all(score => score is none)
  expect room().score_with(guesses, two_beams, lopsided(), mount).all(score => score is none)
}
