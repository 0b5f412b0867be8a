// A robot that has a wall between its center and its laser, or around its center.

import walls { Beam, Grid, OffMap, Options, Pose, Sensor, Table, weights }

import ./samples { lopsided, readings, room }

const all_around = [0, 90, 180, 270]

test "a robot can't see out of a wall, or through one" {
  expect readings(5, 23, 0, 14, all_around) == [0, 0, 0, 0]
  expect readings(24, 23, 0, 20, all_around) == [0, 0, 0, 0]
  expect readings(43, 25, 0, -16, all_around) == [0, 0, 0, 0]
}

test "a laser that stops short of a wall reads as usual" {
  expect readings(14, 23, 0, 15, all_around) == [1, 7, 20, 14]
  expect readings(43, 25, 0, -3, all_around) == [10, 5, 1, 16]
}

test "a robot is walled in once its mount is as long as the query from its center" {
  expect room().distance(Pose { x: 20, y: 18, heading: 60 }) == 8
  expect readings(20, 18, 60, 7, [-60, 30]) == [6, 6]
  expect readings(20, 18, 60, 8, [-60, 30]) == [0, 0]
}

test "so is one that faces the second half of a turn, with its laser behind it" {
  expect readings(14, 23, 180, -15, all_around) == [20, 14, 1, 7]
  expect readings(14, 23, 180, -16, all_around) == [0, 0, 0, 0]
  expect readings(24, 15, 270, -14, all_around) == [20, 6, 1, 15]
  expect readings(24, 15, 270, -15, all_around) == [0, 0, 0, 0]
}

// README.md's one exception is the mount between these two.
test "so is one whose mount is over 10,000 units long" {
  set_time_limit(120s)
  grid = Grid.filled_by(10_300, 1300, (x, y) => x + y == 11_511)
  table = Table.new(grid, Options { cell_size: 1, heading_count: 360 })
  pose = Pose { x: 52, y: 15, heading: 7 }
  expect table.distance(pose) == 10_270
  expect table.beam_distance(pose, 0, 10_268) == 1
  for offset in 0..360 { expect table.beam_distance(pose, offset, 10_270) == 0 }
}

test "a wall that grazes the center's lane counts, unless the mount is 0" {
  expect room().distance(Pose { x: 14, y: 15, heading: 45 }) == 0
  expect readings(14, 15, 45, 0, [-45, 45]) == [none, 15]
  expect readings(14, 15, 45, 1, [-45, 45]) == [0, 0]
}

test "a laser can't reach between cells that only meet at their corners" {
  grid = Grid.from_drawing("....#\n...#.\n..#..\n.#...\n#....")
  table = Table.new(grid, Options { cell_size: 1 })
  expect table.beam_distance(Pose { x: 1, y: 1, heading: 20 }, each(-20, 160), 2) == 0
}

test "a laser that's off the map is refused, even if the center is in a wall" {
  expect readings(5, 23, 180, 14, [0]) fails OffMap { x: 5, y: 23 }
  expect readings(35, 25, 0, 25, [0]) fails OffMap { x: 35, y: 25 }
}

const guesses = [
  Pose { x: 5, y: 23, heading: 0 },
  Pose { x: 14, y: 23, heading: 0 },
  Pose { x: 24, y: 23, heading: 0 },
  Pose { x: 14, y: 15, heading: 0 },
  Pose { x: 5, y: 23, heading: 180 },
]

const two_beams = [Beam { offset: 0, range: 11 }, Beam { offset: 90, range: 7 }]
const sensor = Sensor { max_range: 100, max_error: 20 }

test "a walled-in robot is scored as expecting 0 on every beam" {
  expect room().score(guesses, two_beams, sensor, mount: 14) == [170, 81, 170, 464, none]
  expect room().score_with(guesses, two_beams, lopsided(), mount: 14) == [150, 100, 150, 18, none]
  expect room().score_with(guesses, [], lopsided(), mount: 14) == [0, 0, 0, 0, none]
}

test "that counts a beam that's repeated, or that hit nothing" {
  poses = [Pose { x: 5, y: 23, heading: 0 }, Pose { x: 14, y: 15, heading: 0 }]
  missed = Beam { offset: 0, range: none }
  scan = [missed, missed, Beam { offset: 90, range: 0 }]
  expect room().score(poses, scan, sensor, mount: 14) == [800, 225]
  expect room().score_with(poses, scan, lopsided(), mount: 14) == [360, 15]
}

test "a walled-in robot has a weight" {
  found = weights(room().score(guesses, two_beams, sensor, mount: 14), 100) else []
  expect found.map(weight => weight.to_fixed(4))
    == ["0.2228", "0.5426", "0.2228", "0.0118", "0.0000"]
}
