// Builds a table for the largest square map, and checks millions of readings. test/largest.sh runs
// it in an optimized build, where the searches use the processor's vectors and cores.

import math
import parallel
import random
import walls { Beam, CostModel, Grid, Options, Pose, Sensor, Shares, Table, weights }

import ../single_queries

const side = 5789
const cell_size = 8
const heading_count = 72
const units = side * cell_size

data Mismatch { what: Text, x: Int, y: Int, heading: Int }

// Along a row or a column, the answer can be counted on the grid itself.
fn count_to_wall(grid: Grid, pose: Pose, dx: Int, dy: Int) -> Int? {
  var x = pose.x, y = pose.y
  while 0 <= x < units and 0 <= y < units {
    if grid.is_wall(x / cell_size, y / cell_size) { return (x - pose.x).abs() + (y - pose.y).abs() }
    (x, y) = (x + dx, y + dy)
  }

  none
}

fn compare(what: Str, poses: [Pose], scores: [Int?], sums: [Int?]) {
  for at, pose in poses {
    if scores[at] != sums[at] {
      fail Mismatch { what, x: pose.x, y: pose.y, heading: pose.heading }
    }
  }
}

fn check_scores(table: Table, poses: [Pose], scan: [Beam], sensor: Sensor, mount: Int = 0) {
  sums = single_queries.score(table, poses, scan, sensor, mount)
  compare("score, mount {mount}", poses, table.score(poses, scan, sensor, mount), sums)
}

fn check_costs(table: Table, poses: [Pose], scan: [Beam], model: CostModel, mount: Int = 0) {
  sums = single_queries.score_with(table, poses, scan, model, mount)
  compare("cost, mount {mount}", poses, table.score_with(poses, scan, model, mount), sums)
}

data Interference {}

// Several filters may share one table and one model.
fn check_sharing(table: Table, poses: [Pose], scan: [Beam], model: CostModel) {
  together = parallel.filled_by(poses.size, at => table.score_with(poses[at..=at], scan, model)[0])
  if together != table.score_with(poses, scan, model) { fail Interference {} }
}

data BadTotal { total: F64 }

// Each of the others is too small to change a running total that has the first, but together they
// weigh over a billionth.
fn check_many_weights() {
  scores = List<Int?>.filled_by(12_000_000, at => if at == 0 { 0 } else { 3680 })
  total = math.exact_sum(weights(scores, 100) else [])
  if not ((total - 1.0).abs() <= 1e-9) { fail BadTotal { total } }
}

fn main() {
  check_many_weights()

  var rng = random.new(1)
  grid = Grid.filled_by(side, side, (_, _) => rng.below(200) == 0)
  table = Table.new(grid, Options { cell_size, heading_count })
  poses = List.filled_by(200_000, _ => {
    Pose { x: rng.below(units), y: rng.below(units), heading: rng.below(heading_count) }
  })

  for pose in poses[..5000] {
    for quarter, (dx, dy) in [(1, 0), (0, 1), (-1, 0), (0, -1)] {
      heading = quarter * heading_count / 4
      if table.distance(Pose { ..pose, heading }) != count_to_wall(grid, pose, dx, dy) {
        fail Mismatch { what: "distance", x: pose.x, y: pose.y, heading }
      }
    }
  }

  // Every beam reads zero and nothing is capped, so a score is the sum of the squared distances.
  scan = List.filled_by(18, i => Beam { offset: 3 * i, range: 0 })
  check_scores(table, poses, scan, Sensor { max_range: 65_535, max_error: 65_535 })

  // These totals fit in 32 bits. The clouds fit a narrow patch, a wide one, or only in parts.
  readings = List.filled_by(40, i => Beam { offset: 2 * i - 39, range: u32(rng.below(3000)) })
  sensor = Sensor { max_range: 3000, max_error: 2000 }
  check_scores(table, poses[..20_000], readings, sensor)

  // Both models have the most bins. One reaches past the map, and the other suits a cloud.
  far_model = CostModel.beam(4095 * 17, 17, 40, Shares { hit: 6, short: 2, miss: 1, stray: 1 })
  near_model = CostModel.new(4095, 1, (_, _) => u16(rng.below(65_536)))
  check_costs(table, poses, readings, far_model)
  check_costs(table, poses[..20_000], readings, near_model)
  check_sharing(table, poses[..20_000], readings, near_model)
  check_costs(table, poses[..200], List.filled_by(200_000, i => readings[i % 40]), near_model)

  // The longest mount that fits reaches from one corner to the opposite one.
  corner = Pose { x: 0, y: 0, heading: heading_count / 8 }
  if table.score([corner], [], sensor, 65_494) != [0]
      or table.score([corner], [], sensor, 65_495) != [none] {
    fail Mismatch { what: "corner", x: corner.x, y: corner.y, heading: corner.heading }
  }

  for mount in [25, -30_000, 60_000, Int.min_value()] {
    check_scores(table, poses, readings, sensor, mount)
    check_costs(table, poses, readings, far_model, mount)
  }

  for at, middle in poses[..60] {
    reach = [40, 150, 250][at % 3]
    (x, y) = (middle.x.clamp(reach, units - 1 - reach), middle.y.clamp(reach, units - 1 - reach))
    cloud = List.filled_by(2000, _ => {
      Pose {
        x: x + rng.between(-reach, reach),
        y: y + rng.between(-reach, reach),
        heading: middle.heading + rng.between(-5, 5),
      }
    })

    for mount in [0, 25] {
      check_scores(table, cloud, readings, sensor, mount)
      check_costs(table, cloud, readings, near_model, mount)
    }
  }
}
