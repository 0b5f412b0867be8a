// A floor plan of 100 m by 100 m in cells of 5 cm, and a route through it.

import random
import walls { Grid }

const side = 2000

// Corridors are 2.4 m wide, and run the length of the building between two rows of rooms.
const wing_depth = 285
const corridor_width = 48
const room_depth = (wing_depth - corridor_width) / 2

data Box { left: Int, top: Int, right: Int, bottom: Int }

const hall = Box { left: 1100, top: 2 * wing_depth, right: 1800, bottom: 4 * wing_depth }

// The robot drives from each of these cells to the next, along corridors and through the hall.
const waypoints = [
  (1900, 142),
  (524, 142),
  (524, 712),
  (1200, 712),
  (1650, 850),
  (1200, 997),
  (524, 997),
  (524, 1567),
  (1900, 1567),
]

type Plan { cells: List<Bool> }

fn Plan.paint(edit self, box: Box, is_wall: Bool) {
  for row in max(box.top, 0)..min(box.bottom, side) {
    for column in max(box.left, 0)..min(box.right, side) { @cells[row * side + column] = is_wall }
  }
}

fn square(column: Int, row: Int, reach: Int) -> Box {
  Box { left: column - reach, top: row - reach, right: column + reach + 1, bottom: row + reach + 1 }
}

// Draws a wall three cells thick. A ragged one wavers, as in a map that a robot has made.
fn Plan.draw_wall(
  edit self,
  from: (Int, Int),
  to: (Int, Int),
  is_ragged: Bool,
  edit rng: random.Rng,
) {
  for (column, row) in cells_between(from, to) {
    waver = if is_ragged and rng.chance(0.3) { rng.between(-1, 1) } else { 0 }
    @paint(square(column + waver, row + waver, 1), true)
  }
}

fn cells_between(from: (Int, Int), to: (Int, Int)) -> List<(Int, Int)> {
  steps = max((to.0 - from.0).abs(), (to.1 - from.1).abs())
  List.filled_by(steps, at => {
    (from.0 + (to.0 - from.0) * at / steps, from.1 + (to.1 - from.1) * at / steps)
  })
}

// Draws a row of rooms between two rows of cells, with their doors in the second.
fn Plan.draw_rooms(edit self, back: Int, front: Int, edit rng: random.Rng) {
  @draw_wall((0, front), (side, front), false, edit rng)
  var left = 0
  while left < side {
    slant = if rng.chance(0.1) { rng.between(-30, 30) } else { 0 }
    @draw_wall((left + slant, back), (left, front), rng.chance(0.1), edit rng)
    @paint(square(left + 45, front, 9), false)
    left += rng.between(80, 180)
  }
}

// Returns the cells that the robot drives through, in order.
pub fn route() -> List<(Int, Int)> {
  List
    .filled_by(waypoints.size - 1, leg => cells_between(waypoints[leg], waypoints[leg + 1]))
    .flatten()
}

pub fn floor_plan() -> Grid {
  var rng = random.new(1), plan = Plan { cells: List.filled(side * side, false) }
  for top in 0..side - wing_depth by wing_depth {
    plan.draw_wall((0, top), (side, top), rng.chance(0.3), edit rng)
    plan.draw_rooms(top, top + room_depth, edit rng)
    plan.draw_rooms(top + wing_depth, top + wing_depth - room_depth, edit rng)
  }

  plan.paint(hall, false)
  plan.paint(Box { left: 500, top: 0, right: 500 + corridor_width, bottom: side }, false)
  for _ in 0..2000 {
    (left, top) = (rng.below(side), rng.below(side))
    (right, bottom) = (left + rng.between(2, 24), top + rng.between(2, 16))
    plan.paint(Box { left, top, right, bottom }, true)
  }

  for (column, row) in route() { plan.paint(square(column, row, 8), false) }

  corners = [(1, 1), (side - 2, 1), (side - 2, side - 2), (1, side - 2)]
  for at, corner in corners {
    plan.draw_wall(corner, corners[(at + 1) % 4], true, edit rng)
  }

  Grid.filled_by(side, side, (column, row) => plan.cells[row * side + column])
}
