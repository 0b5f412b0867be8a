import random
import walls { Beam, Grid, Options, Pose, Sensor, Table }

import /core/scan { Rule }
import /core/table { method_name }
import ./inputs { World, any_scan, any_world, cloud_around, model_like }
import ./samples { hall, room }
import ./single_queries

// Checks both kinds of score.
fn expect_plain_scores(table: Table, poses: [Pose], scan: [Beam], sensor: Sensor, mount: Int = 0) {
  expect table.score(poses, scan, sensor, mount)
    == single_queries.score(table, poses, scan, sensor, mount)

  model = model_like(sensor)
  expect table.score_with(poses, scan, model, mount)
    == single_queries.score_with(table, poses, scan, model, mount)
}

// From the middle, the walls are 16 units to the east and 15 to the west, and there are no others.
fn corridor() -> Table {
  Table.new(Grid.from_drawing("#...#"), Options { cell_size: 10, heading_count: 4 })
}

const middle = Pose { x: 24, y: 5, heading: 0 }

fn score_of(pose: Pose, scan: [Beam]) -> Int? {
  corridor().score([pose], scan, Sensor { max_range: 20, max_error: 10 })[0]
}

test "a score adds up squared errors" {
  scan = [Beam { offset: 0, range: 16 }, Beam { offset: 2, range: 15 }]
  expect score_of(middle, scan) == 0
  expect score_of(Pose { ..middle, heading: 2 }, scan) == 1 + 1
  expect score_of(Pose { ..middle, x: 27 }, scan) == 9 + 9
}

test "an error is capped, even from inside a wall" {
  expect score_of(middle, [Beam { offset: 0, range: 0 }]) == 100
  expect score_of(Pose { ..middle, x: 3 }, [Beam { offset: 0, range: 16 }]) == 100
}

test "hitting nothing, or something too far away, counts as the sensor's longest range" {
  expect score_of(middle, [Beam { offset: 1, range: each(none, 20, 999) }]) == 0
  expect score_of(middle, [Beam { offset: 1, range: 17 }]) == 9
  expect score_of(middle, [Beam { offset: 0, range: none }]) == 16
  expect score_of(Pose { ..middle, x: 10 }, [Beam { offset: 0, range: none }]) == 0
}

test "a pose outside the map has no score, and an empty scan matches any other" {
  expect score_of(Pose { ..middle, x: each(-1, 50) }, [Beam { offset: 0, range: 1 }]) is none
  expect score_of(middle, []) == 0
  expect corridor().score([], [], Sensor { max_range: 1, max_error: 1 }).is_empty()
}

test "the largest errors don't overflow, alone or in a batch" {
  scan = List.filled(1000, Beam { offset: 1, range: 0 })
  sensor = Sensor { max_range: u32.max_value(), max_error: u16.max_value() }
  (count, method) = each((1, "singly"), (200, "scattered"))
  in_the_middle = List.filled(count, middle)
  expect method_name(corridor(), in_the_middle, scan, :squared(sensor)) == method
  expect corridor().score(in_the_middle, scan, sensor)
    == List<Int?>.filled(count, 1000 * 65_535 * 65_535)

  at_the_door = List.filled(count, Pose { x: 14, y: 15, heading: 0 })
  ahead = List.filled(1000, Beam { offset: 0, range: 0 })
  expect method_name(room(), at_the_door, ahead, :squared(sensor)) == method
  expect room().score(at_the_door, ahead, sensor) == List<Int?>.filled(count, 4_294_836_225_000)
}

test "any numbers are scored as single queries would" (
  poses: [Pose],
  scan: [Beam],
  sensor: Sensor,
) {
  expect_plain_scores(corridor(), poses + [middle], scan, sensor)
}

test "so are batches on any map, with beams that repeat, oppose or stand alone" (seed: u32) {
  var rng = random.new(seed)
  world = any_world(edit rng)
  poses = List.filled_by(rng.below(200), _ => {
    pose = world.any_pose(edit rng)
    Pose { ..pose, x: pose.x + rng.between(-1, 1) }
  })

  scan = List.filled_by(rng.below(70), _ => {
    Beam {
      offset: rng.between(-400, 400),
      range: if rng.chance(0.1) { none } else { u32(rng.below(60)) },
    }
  })

  sensor = Sensor { max_range: u32(rng.below(100)), max_error: u16(rng.below(50)) }
  expect_plain_scores(Table.new(world.grid, world.options), poses, scan, sensor)
}

test "so is a large batch on a map whose lanes have hundreds of crossings" {
  var rng = random.new(4)
  grid = Grid.filled_by(700, 300, (_, _) => rng.chance(0.1))
  table = Table.new(grid, Options { cell_size: 7, heading_count: 12, lane_width: 5 })
  poses = List.filled_by(20_000, _ => {
    Pose { x: rng.below(5000), y: rng.below(2100), heading: rng.below(12) }
  })

  scan = List.filled_by(9, offset => Beam { offset, range: u32(rng.below(200)) })
  expect_plain_scores(table, poses, scan, Sensor { max_range: 300, max_error: 250 })
}

test "so are more poses than are handled at one time" {
  poses = List.filled_by(270_000, i => Pose { x: i % 53, y: i % 7, heading: i % 5 })
  scan = [Beam { offset: 0, range: 16 }, Beam { offset: 3, range: 2 }]
  expect_plain_scores(corridor(), poses, scan, Sensor { max_range: 40, max_error: 30 })
}

test "so are poses whose headings lie on any arc, with beams at any spacing" (seed: u32) {
  var rng = random.new(seed)
  world = any_world(edit rng)
  (first, arc) = (rng.between(-400, 400), 1 + rng.below(world.options.heading_count))
  poses = List.filled_by(rng.below(100), _ => {
    Pose { ..world.any_pose(edit rng), heading: first + rng.below(arc) }
  })

  (middle_beam, spacing) = (rng.below(20), rng.below(7))
  scan = List.filled_by(rng.below(30), at => {
    Beam { offset: at * spacing - middle_beam, range: u32(rng.below(60)) }
  })

  sensor = Sensor { max_range: 50, max_error: 30 }
  expect_plain_scores(Table.new(world.grid, world.options), poses, scan, sensor)
}

test "so are clouds of poses, from a point to over 64 lanes wide, among few walls or many" (
  seed: u32,
) {
  var rng = random.new(seed)
  density = rng.choice([0.0, 0.01, 0.1, 0.4]) else 0.0
  grid = Grid.filled_by(60, 50, (_, _) => rng.chance(density))
  options = Options {
    cell_size: 1 + rng.below(6),
    heading_count: rng.choice([2, 8, 12, 26]) else 2,
    lane_width: 1 + rng.below(5),
  }

  center = World { grid, options }.any_pose(edit rng)
  reach = rng.below(25 * (options.lane_width else 1))
  poses = cloud_around(center, reach, rng.below(15), 200, edit rng)
  sensor = Sensor { max_range: u32(rng.below(300)), max_error: u16(rng.below(300)) }
  expect_plain_scores(Table.new(grid, options), poses, any_scan(12, 200, edit rng), sensor)
}

test "so are clouds on the largest map, with sensors on both sides of what fits in 16 bits" {
  max_range = each(20_000, 32_000, 32_700, 32_768, 65_535, 100_000)
  var rng = random.new(max_range)
  grid = Grid.filled_by(16, 12, (_, _) => rng.chance(0.06))
  options = Options { cell_size: 3275, heading_count: 12, lane_width: each(40, 500, 9000) }
  table = Table.new(grid, options)
  for _ in 0..12 {
    center = World { grid, options }.any_pose(edit rng)
    poses = cloud_around(center, rng.below(rng.choice([40, 600, 9000]) else 1), 6, 160, edit rng)
    sensor = Sensor {
      max_range: u32(max_range),
      max_error: u16(rng.choice([100, 20_000, 65_535]) else 0),
    }

    expect_plain_scores(table, poses, any_scan(6, 40_000, edit rng), sensor)
  }
}

fn several_clouds(edit rng: random.Rng) -> (Table, List<Pose>) {
  grid = Grid.filled_by(120, 100, (_, _) => rng.chance(0.02))
  world = World { grid, options: Options { cell_size: 3, heading_count: 8, lane_width: 1 } }
  var poses = List.filled_by(rng.below(100), _ => world.any_pose(edit rng))
  poses.push(Pose { x: Int.max_value(), y: Int.min_value(), heading: 0 })
  for _ in 0..rng.below(5) {
    poses.append(cloud_around(world.any_pose(edit rng), rng.below(40), 4, rng.below(200), edit rng))
  }

  if rng.chance(0.5) { rng.shuffle(edit poses) }
  (Table.new(grid, world.options), poses)
}

test "so are several clouds, mixed up with strays and with poses that are off the map" (seed: u32) {
  var rng = random.new(seed)
  (table, poses) = several_clouds(edit rng)
  sensor = Sensor { max_range: 90, max_error: 60 }
  for beam_count in [6, 24] {
    expect_plain_scores(table, poses, any_scan(beam_count, 100, edit rng), sensor)
  }
}

test "with the longer scan, a good share of those batches are split" {
  var rng = random.new(1), splits = 0
  sensor = Sensor { max_range: 90, max_error: 60 }
  for _ in 0..40 {
    (table, poses) = several_clouds(edit rng)
    scan = any_scan(24, 100, edit rng)
    for rule in [Rule.squared(sensor), Rule.modeled(model_like(sensor))] {
      if method_name(table, poses, scan, rule) == "in parts" { splits += 1 }
    }
  }

  expect splits >= 10
}

test "a cloud and its strays each get their own scores" {
  cloud = List.filled_by(3600, at => Pose { x: 470 + at % 60, y: 470 + at / 60, heading: 0 })
  poses = cloud + [
    Pose { x: 20, y: 20, heading: 0 },
    Pose { x: 980, y: 500, heading: 90 },
    Pose { x: 5, y: 5, heading: 0 },
    Pose { x: 1000, y: 500, heading: 0 },
  ]

  scan =
    List.filled_by(8, at => Beam { offset: 45 * at, range: if at % 2 == 0 { 490 } else { 690 } })
  (table, sensor) = (hall(), Sensor { max_range: 1000, max_error: 100 })
  expect method_name(table, poses, scan, :squared(sensor)) == "in parts"
  expect method_name(table, cloud, scan, :squared(sensor)) == "cloud"

  scores = table.score(poses, scan, sensor)
  expect scores[0] == 11_069
  expect scores[..3600].filter_map(score => score).sum() == 13_904_740
  expect scores[3600..] == [80_000, 40_010, 80_000, none]
  expect_plain_scores(table, poses, scan, sensor)
}

test "with any mount, any numbers are scored as its single queries would" (
  poses: [Pose],
  scan: [Beam],
  sensor: Sensor,
  mount: Int,
) {
  expect_plain_scores(corridor(), poses + [middle], scan, sensor, mount)
}

test "so are mounted clouds and strays, whose centers and lasers may be off the map" (seed: u32) {
  var rng = random.new(seed)
  grid = Grid.filled_by(60, 50, (_, _) => rng.chance(0.02))
  heading_count = rng.choice([2, 12, 26, 72]) else 2
  world = World { grid, options: Options { cell_size: 3, heading_count, lane_width: 1 } }
  var poses = List.filled_by(rng.below(100), _ => world.any_pose(edit rng))
  for _ in 0..rng.below(3) {
    poses.append(cloud_around(world.any_pose(edit rng), rng.below(30), 3, rng.below(300), edit rng))
  }

  longest = rng.choice([0, 3, 30, 200]) else 0
  (scan, mount) = (any_scan(rng.below(12), 100, edit rng), rng.between(-longest, longest))
  sensor = Sensor { max_range: 90, max_error: 60 }
  expect_plain_scores(Table.new(grid, world.options), poses, scan, sensor, mount)
}

test "so are more mounted poses than are handled at one time" {
  poses = List.filled_by(140_000, i => Pose { x: i % 53, y: i % 7, heading: i % 5 })
  scan = [Beam { offset: 0, range: 16 }, Beam { offset: 3, range: 2 }]
  expect_plain_scores(corridor(), poses, scan, Sensor { max_range: 40, max_error: 30 }, 4)
}

test "so are a few poses that face every way, among 36,000 headings" {
  set_time_limit(120s)
  var rng = random.new(8)
  table = room(heading_count: 36_000)
  scan = List.filled_by(1081, at => Beam { offset: 25 * at - 13_500, range: u32(rng.below(50)) })
  poses = cloud_around(Pose { x: 20, y: 20, heading: 0 }, 9, 18_000, each(1, 10, 100), edit rng)
  sensor = Sensor { max_range: 100, max_error: 20 }
  expect_plain_scores(table, poses, scan, sensor)
  expect_plain_scores(table, poses, scan, sensor, 3)
}
