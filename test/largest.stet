// Builds a table for the largest square map, and checks millions of readings in a real build, where
// the searches use the processor's vectors and cores.

import random
import walls { Beam, Grid, Options, Pose, Sensor, Table }

const side = 5789
const cell_size = 8
const heading_count = 72

data Mismatch { what: Text, x: Int, y: Int, heading: Int }

// Along a row or a column, the answer can be counted on the grid itself.
fn count_to_wall(grid: Grid, pose: Pose, dx: Int, dy: Int) -> Int? {
  var x = pose.x, y = pose.y
  while 0 <= x < side * cell_size and 0 <= y < side * cell_size {
    if grid.is_wall(x / cell_size, y / cell_size) { return (x - pose.x).abs() + (y - pose.y).abs() }
    (x, y) = (x + dx, y + dy)
  }

  none
}

fn main() {
  var rng = random.new(1)
  grid = Grid.filled_by(side, side, (_, _) => rng.below(200) == 0)
  table = Table.new(grid, Options { cell_size, heading_count })
  poses = List.filled_by(200_000, _ => {
    Pose {
      x: rng.below(side * cell_size),
      y: rng.below(side * cell_size),
      heading: rng.below(heading_count),
    }
  })

  for pose in poses[..5000] {
    for quarter, (dx, dy) in [(1, 0), (0, 1), (-1, 0), (0, -1)] {
      heading = quarter * heading_count / 4
      if table.distance(Pose { ..pose, heading }) != count_to_wall(grid, pose, dx, dy) {
        fail Mismatch { what: "distance", x: pose.x, y: pose.y, heading }
      }
    }
  }

  // Every beam reads zero and nothing is capped, so a score is the sum of the squared distances.
  scan = List.filled_by(18, i => Beam { offset: 3 * i, range: 0 })
  scores = table.score(poses, scan, Sensor { max_range: 65_535, max_error: 65_535 })
  for at, pose in poses {
    plain = scan.sum(beam => {
      (table.distance(Pose { ..pose, heading: pose.heading + beam.offset }) else 65_535).pow(2)
    })

    if scores[at] != plain {
      fail Mismatch { what: "score", x: pose.x, y: pose.y, heading: pose.heading }
    }
  }
}
