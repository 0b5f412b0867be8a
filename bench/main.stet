// Times the package on a cluttered office floor, with cells of 5 cm and units of 1 cm. The floor is
// 2,000 cells square, unless an argument gives another size.

import math { tau }
import random
import walls { Beam, Grid, Options, Pose, Sensor, Table }
import extra/timing

const cell_size = 5
const heading_count = 360
const sensor = Sensor { max_range: 3000, max_error: 50 }

// Rooms of 5 m have a door in each wall, and about ten small obstacles.
fn office(side: Size) -> Grid {
  Grid.filled_by(side, side, (column, row) => {
    (x, y) = (column % 100, row % 100)
    is_partition = (x < 3 and not (40 <= y < 60)) or (y < 3 and not (20 <= x < 40))
    is_partition or (hash(column / 4, row / 4) >> 40) % 64 == 0
  })
}

fn hash(a: Int, b: Int) -> u64 {
  mixed = u64(a * 65_537 + b) *% 0x9e37_79b9_7f4a_7c15
  (mixed ^ (mixed >> 29)) *% 0xbf58_476d_1ce4_e5b9
}

// What the table replaces: a walk along the ray, a cell's width at a time.
fn march(grid: Grid, pose: Pose) -> Int? {
  angle = tau * F64(pose.heading) / F64(heading_count)
  (dx, dy) = (angle.cos(), angle.sin())
  var x = F64(pose.x) / F64(cell_size), y = F64(pose.y) / F64(cell_size), steps = 0
  while 0.0 <= x < F64(grid.width) and 0.0 <= y < F64(grid.height) {
    if grid.is_wall(x.to_int_clamped(0, grid.width), y.to_int_clamped(0, grid.height)) {
      return steps * cell_size
    }

    (x, y, steps) = (x + dx, y + dy, steps + 1)
  }

  none
}

fn spread(deviation: Int, edit rng: random.Rng) -> Int {
  (rng.normal() * F64(deviation)).to_int_clamped(-1000, 1000)
}

fn as_input(poses: [Pose], readings_each: Size) -> timing.Inputs<List<Pose>> {
  timing.inputs_with_size([copy poses], "readings", batch => batch.size * readings_each)
}

fn main() -> u8 {
  side = match Env.args() {
    [] => 2000
    [arg] if arg.to_int() is some(cells) and cells >= 100 => cells
    else => {
      Log.line("usage: bench [CELLS], where CELLS is at least 100")
      return 2
    }
  }

  grid = office(side)
  start = Clock.monotonic()
  table = Table.new(grid, Options { cell_size, heading_count })
  elapsed = (Clock.monotonic() - start).ms()
  Console.print("{side} x {side} cells: {table.size_in_bytes() / 1000} kB, built in {elapsed} ms")

  var rng = random.new(1)
  units = side * cell_size
  scattered = List.filled_by(100_000, _ => {
    Pose { x: rng.below(units), y: rng.below(units), heading: rng.below(heading_count) }
  })

  // This is how a particle filter's guesses look once it has found the robot.
  clustered = List.filled_by(100_000, _ => {
    Pose { x: units / 3 + rng.below(100), y: units / 2 + rng.below(100), heading: rng.below(20) }
  })

  // And this is how they look on the way there: bell curves around three places, and some strays.
  mixed = List.filled_by(100_000, at => {
    if rng.chance(0.05) { return scattered[at] }
    middle = scattered[rng.below(3)]
    Pose {
      x: middle.x + spread(30, edit rng),
      y: middle.y + spread(30, edit rng),
      heading: middle.heading + spread(5, edit rng),
    }
  })

  full_turn = List.filled_by(90, i => Beam { offset: 4 * i, range: u32(rng.below(500)) })
  half_turn = List.filled_by(90, i => Beam { offset: 2 * i - 90, range: u32(rng.below(500)) })

  singles = as_input(scattered, 1)
  batches = [
    ("100,000 scattered", as_input(scattered, 90)),
    ("100,000 clustered", as_input(clustered, 90)),
    ("100,000 mixed", as_input(mixed, 90)),
    ("2,000 scattered", as_input(scattered[..2000], 90)),
    ("2,000 clustered", as_input(clustered[..2000], 90)),
    ("2,000 mixed", as_input(mixed[..2000], 90)),
    ("100 clustered", as_input(clustered[..100], 90)),
    ("1 pose", as_input(scattered[..1], 90)),
  ]

  report = timing.run(timing.Options { rounds: 10 }, (edit bench) => {
    bench.time("ray marching", singles, poses => poses.sum(pose => march(grid, pose) else 0))
    bench.time("single queries", singles, poses => poses.sum(pose => table.distance(pose) else 0))
    for (name, batch) in batches {
      bench.time("{name}, half turn", batch, poses => table.score(poses, half_turn, sensor))
      bench.time("{name}, full turn", batch, poses => table.score(poses, full_turn, sensor))
    }
  })

  Console.print(report.text())
  0
}
