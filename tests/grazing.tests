// What README.md says about lanes that graze a wall.

import walls { Pose, Table }

import ./samples { hall }

// The readings on the 179 headings that face away from the left wall.
fn facing_away(table: Table, x: Int, y: Int) -> List<Int?> {
  List.filled_by(179, at => table.distance(Pose { x, y, heading: at - 89 }))
}

test "narrower lanes make errors from grazing rarer, but no smaller" {
  expect facing_away(hall(10), 11, 500).count(reading => reading == 0) == 128
  expect facing_away(hall(5), 11, 500).count(reading => reading == 0) == 95
}

test "no beam reads 0 if the walls are a unit further away than a lane is wide" {
  lane_width = each(1, 2, 5, 10, 25)
  table = hall(lane_width)
  for y in 400..600 { expect not facing_away(table, 10 + lane_width + 1, y).has(0) }
}
