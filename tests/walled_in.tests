// A robot that has a wall between its center and its laser, or around its center.

import walls { Beam, Grid, OffMap, Options, Pose, Sensor, Table }

import ./samples { lopsided, readings, room }

const all_around = [0, 90, 180, 270]

test "a robot can't see out of a wall, or through one" {
  expect readings(5, 23, 0, 14, all_around) == [0, 0, 0, 0]
  expect readings(24, 23, 0, 20, all_around) == [0, 0, 0, 0]
  expect readings(43, 25, 0, -16, all_around) == [0, 0, 0, 0]
}

test "a laser that stops short of a wall reads as usual" {
  expect readings(14, 23, 0, 15, all_around) == [1, 7, 20, 14]
  expect readings(43, 25, 0, -3, all_around) == [10, 5, 1, 16]
}

test "a robot is walled in once its mount is as long as the query from its center" {
  expect room().distance(Pose { x: 20, y: 18, heading: 60 }) == 8
  expect readings(20, 18, 60, 7, [-60, 30]) == [6, 6]
  expect readings(20, 18, 60, 8, [-60, 30]) == [0, 0]
}

test "a wall that grazes the center's lane counts, unless the mount is 0" {
  expect room().distance(Pose { x: 14, y: 15, heading: 45 }) == 0
  expect readings(14, 15, 45, 0, [-45, 45]) == [none, 15]
  expect readings(14, 15, 45, 1, [-45, 45]) == [0, 0]
}

test "a laser can't reach between cells that only meet at their corners" {
  grid = Grid.from_drawing("....#\n...#.\n..#..\n.#...\n#....")
  table = Table.new(grid, Options { cell_size: 1 })
  expect table.beam_distance(Pose { x: 1, y: 1, heading: 20 }, each(-20, 160), 2) == 0
}

test "a laser that's off the map is refused, even if the center is in a wall" {
  expect readings(5, 23, 180, 14, [0]) fails OffMap { x: 5, y: 23 }
  expect readings(35, 25, 0, 25, [0]) fails OffMap { x: 35, y: 25 }
}

test "a walled-in robot is scored as expecting 0 on every beam" {
  poses = [
    Pose { x: 5, y: 23, heading: 0 },
    Pose { x: 14, y: 23, heading: 0 },
    Pose { x: 24, y: 23, heading: 0 },
    Pose { x: 14, y: 15, heading: 0 },
    Pose { x: 5, y: 23, heading: 180 },
  ]

  scan = [Beam { offset: 0, range: 11 }, Beam { offset: 90, range: 7 }]
  sensor = Sensor { max_range: 100, max_error: 20 }
  expect room().score(poses, scan, sensor, mount: 14) == [170, 81, 170, 464, none]
  expect room().score_with(poses, scan, lopsided(), mount: 14) == [150, 100, 150, 18, none]
  expect room().score_with(poses, [], lopsided(), mount: 14) == [0, 0, 0, 0, none]
}
