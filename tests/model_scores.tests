// Scores under a model, worked out by hand. scoring.tests compares them with single queries.

import walls { Beam, CostModel, Grid, Options, Pose, Sensor, Shares, Table, weights }

import /core/table { method_name }
import ./samples { lopsided, room }

const facing_a_wall = Pose { x: 14, y: 23, heading: 0 }
const facing_the_door = Pose { x: 14, y: 15, heading: 0 }
const in_a_wall = Pose { x: 14, y: 5, heading: 0 }
const off_the_map = Pose { x: 60, y: 15, heading: 0 }

const two_beams = [Beam { offset: 0, range: 16 }, Beam { offset: 90, range: 7 }]

test "a score is the sum of the beams' costs" {
  (table, model) = (room(), lopsided())
  poses = [facing_a_wall, facing_the_door, in_a_wall, off_the_map]
  expect table.score_with(poses, two_beams, model) == [0, 13, 200, none]

  short = Beam { offset: 0, range: 3 }
  expect table.score_with(poses, [short, short, Beam { offset: -90, range: none }], model)
    == [110, 166, 180, none]
  expect table.score_with(poses, [], model) == [0, 0, 0, none]
  expect table.score_with([], two_beams, model).is_empty()
}

test "a model of capped, squared errors scores as a sensor does" {
  model = CostModel.new(100, 1, (m, e) => u16(min((m - e).abs(), 20).pow(2)))
  guesses = [facing_a_wall, Pose { ..facing_a_wall, x: 17 }]
  expect room().score_with(guesses, two_beams, model) == [0, 9]
  expect room().score(guesses, two_beams, Sensor { max_range: 100, max_error: 20 }) == [0, 9]
}

test "README.md's filter update gives the weights that it says" {
  model = CostModel.beam(100, 1, 2, Shares { hit: 70, short: 20, miss: 5, stray: 5 })
  guesses = [14, 17, 60].map(x => Pose { x, y: 23, heading: 0 })
  found = weights(room().score_with(guesses, two_beams, model), 100) else []
  expect found.map(weight => weight.to_fixed(2)) == ["0.75", "0.25", "0.00"]
}

test "a score may pass 32 bits, alone or in a batch" {
  set_time_limit(120s)
  model = CostModel.new(18, 5, (_, _) => 65_535)
  scan = List.filled_by(70_000, offset => Beam { offset, range: 7 })
  count = each(1, 200)
  expect room().score_with(List.filled(count, facing_a_wall), scan, model)
    == List<Int?>.filled(count, 4_587_450_000)
}

test "nothing is in the last bin, even if the maximum is beyond every distance and every beam" {
  step = each(1 << 16, 1 << 32, 1 << 61)
  model = CostModel.new(3 * step, step, (m, e) => u16(10 * (m / step) + e / step))
  (copies, method) = each((1, "singly"), (2000, "scattered"))
  poses = [facing_a_wall, facing_the_door].repeat(copies)
  cases: List<(u32?, List<Int?>)> = [
    (0, [0, 3]),
    (none, [30, 33]),
    (u32.max_value(), if step < 1 << 32 { [30, 33] } else { [0, 3] }),
  ]

  for (range, scores) in cases {
    scan = [Beam { offset: 0, range }]
    expect method_name(room(), poses, scan, :modeled(model)) == method
    expect room().score_with(poses, scan, model) == scores.repeat(copies)
  }
}

test "every distance on the longest map falls in its own bin" {
  set_time_limit(120s)
  step = each(100, 255, 257, 21_846, 32_769, 64_000, 70_000)
  table = Table.new(Grid.filled_by(655, 1, (column, _) => column == 0), Options {
    cell_size: 99,
    heading_count: 2,
  })

  poses = List.filled_by(655 * 99 - 98, at => Pose { x: 98 + at, y: 0, heading: 1 })
  model = CostModel.new(65_000, step, (_, e) => u16(e))
  expect table.score_with(poses, [Beam { offset: 0, range: 0 }], model)
    == List<Int?>.filled_by(poses.size, distance => distance - distance % step)
}
