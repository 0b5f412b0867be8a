// What a table that has just a grid's walls says from inside one, and on the way to one.

part of table

pub proof fn inside_a_wall_is_zero(table: Table, grid: Grid, cell_size: Int, pose: Pose) {
  require table.has_walls_of(grid, cell_size), cell_size > 0, table.extent.has(pose.x, pose.y)
  require grid.has_wall(pose.x / cell_size, pose.y / cell_size)
  claim table.plain_distance(pose.x, pose.y, pose.heading) == 0

  middle_is_in_its_cell(pose.x, cell_size)
  middle_is_in_its_cell(pose.y, cell_size)
  ray_stops_at_walls(table, grid, cell_size, pose, 0, 1)
}

proof fn middle_is_in_its_cell(at: Int, cell_size: Int) {
  require at >= 0, cell_size > 0

  spec (middle, size) = ((2 * at + 1) * one, cell_size * (2 * one))
  claim middle.floor_div(size) == at / cell_size and middle.floor_mod(size) != 0
}

// The answer is less than a unit past any wall on the ray, apart from the rounding of the bearing.
pub proof fn ray_stops_at_walls(
  table: Table,
  grid: Grid,
  cell_size: Int,
  pose: Pose,
  steps: Int,
  parts: Int,
) {
  require table.has_walls_of(grid, cell_size),
    table.extent.has(pose.x, pose.y),
    steps >= 0,
    parts > 0
  require spot_along(table, pose, steps, parts).is_in_wall(grid, cell_size)
  claim table.plain_distance(pose.x, pose.y, pose.heading) is some(distance)
    and (distance - 1) * parts * one * one < steps * (one + 1) * (one + 1)

  turned = pose.heading.floor_mod(2 * table.views.size)
  is_reversed = turned >= table.views.size
  view = table.views[if is_reversed { turned - table.views.size } else { turned }]
  (place, spot) = (view.axis.place_of(pose.x, pose.y), spot_along(table, pose, steps, parts))
  wall = view.axis.place_at(spot).1
  unfold view.has_walls_of(grid, cell_size)
  prove view.blocks(spot)
  ray_keeps_its_lane(view.axis, pose.x, pose.y, if is_reversed { -steps } else { steps }, parts)
  scan_stops_at_walls(view.lanes, place, wall, is_reversed)
  if table.plain_distance(pose.x, pose.y, pose.heading) is some(distance) {
    mul_monotonic(distance - 1, (wall - place.position).abs() - 1, parts)
  }
}

pub proof fn no_wall_is_missed(table: Table, grid: Grid, cell_size: Int, pose: Pose, spot: Spot) {
  require table.has_walls_of(grid, cell_size), table.extent.has(pose.x, pose.y)
  require spot.is_in_wall(grid, cell_size)
  claim if steps_to(table, pose, spot) is some(steps) and steps >= 0 {
    table.plain_distance(pose.x, pose.y, pose.heading) is some(distance) and distance <= steps
  }

  turned = pose.heading.floor_mod(2 * table.views.size)
  is_reversed = turned >= table.views.size
  view = table.views[if is_reversed { turned - table.views.size } else { turned }]
  if steps_to(table, pose, spot) is some(steps) and steps >= 0 {
    place = view.axis.place_of(pose.x, pose.y)
    place_is_inside(view.axis, pose.x, pose.y)
    scan_stops_at_walls(view.lanes, place, view.axis.place_at(spot).1, is_reversed)
  }
}

pub proof fn no_wall_is_made_up(table: Table, grid: Grid, cell_size: Int, pose: Pose) {
  require table.has_only_walls_of(grid, cell_size), table.extent.has(pose.x, pose.y)
  claim if table.plain_distance(pose.x, pose.y, pose.heading) is some(distance) {
    any spot: Spot {
      spot.is_in_wall(grid, cell_size) and steps_to(table, pose, spot) == distance
    }
  }

  turned = pose.heading.floor_mod(2 * table.views.size)
  is_reversed = turned >= table.views.size
  view = table.views[if is_reversed { turned - table.views.size } else { turned }]
  place = view.axis.place_of(pose.x, pose.y)
  place_is_inside(view.axis, pose.x, pose.y)
  scan_ends_at_a_wall(view.lanes, place, is_reversed)
  if table.plain_distance(pose.x, pose.y, pose.heading) is some(distance) {
    wall = place.position + if is_reversed { -distance } else { distance }
    prove not view.axis.is_clear(place.lane, wall, grid, cell_size)

    prove every spot: Spot {
      if spot.scale > 0 and view.axis.holds(place.lane, wall, spot) {
        steps_to(table, pose, spot) == distance
      }
    } by {
      if spot.scale > 0 and view.axis.holds(place.lane, wall, spot) {
        spot_is_placed(view.axis, place.lane, wall, spot)
      }
    }
  }
}
