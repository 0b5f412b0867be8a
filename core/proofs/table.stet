// What a table that has just a grid's walls says from inside one, and on the way to one. Then come
// when a robot is walled in, why a mount can be too long, and two facts about splitting a batch.

part of table

pub proof fn inside_a_wall_is_zero(table: Table, grid: Grid, cell_size: Int, pose: Pose) {
  require table.has_walls_of(grid, cell_size), cell_size > 0, table.extent.has(pose.x, pose.y)
  require grid.has_wall(pose.x / cell_size, pose.y / cell_size)
  claim table.plain_distance(pose.x, pose.y, pose.heading) == 0

  middle_is_in_its_cell(pose.x, cell_size)
  middle_is_in_its_cell(pose.y, cell_size)
  ray_stops_at_walls(table, grid, cell_size, pose, 0, 1)
}

proof fn middle_is_in_its_cell(at: Int, cell_size: Int) {
  require at >= 0, cell_size > 0

  spec (middle, size) = ((2 * at + 1) * one, cell_size * (2 * one))
  claim middle.floor_div(size) == at / cell_size and middle.floor_mod(size) != 0
}

// The answer is less than a unit past any wall on the ray, apart from the rounding of the bearing.
pub proof fn ray_stops_at_walls(
  table: Table,
  grid: Grid,
  cell_size: Int,
  pose: Pose,
  steps: Int,
  parts: Int,
) {
  require table.has_walls_of(grid, cell_size),
    table.extent.has(pose.x, pose.y),
    steps >= 0,
    parts > 0
  require spot_along(table, pose, steps, parts).is_in_wall(grid, cell_size)
  claim table.plain_distance(pose.x, pose.y, pose.heading) is some(distance)
    and (distance - 1) * parts * one * one < steps * (one + 1) * (one + 1)

  turned = pose.heading.floor_mod(2 * table.views.size)
  is_reversed = turned >= table.views.size
  view = table.views[if is_reversed { turned - table.views.size } else { turned }]
  (place, spot) = (view.axis.place_of(pose.x, pose.y), spot_along(table, pose, steps, parts))
  wall = view.axis.place_at(spot).1
  unfold view.has_walls_of(grid, cell_size)
  prove view.blocks(spot)
  ray_keeps_its_lane(view.axis, pose.x, pose.y, if is_reversed { -steps } else { steps }, parts)
  scan_stops_at_walls(view.lanes, place, wall, is_reversed)
  if table.plain_distance(pose.x, pose.y, pose.heading) is some(distance) {
    mul_monotonic(distance - 1, (wall - place.position).abs() - 1, parts)
  }
}

pub proof fn no_wall_is_missed(table: Table, grid: Grid, cell_size: Int, pose: Pose, spot: Spot) {
  require table.has_walls_of(grid, cell_size), table.extent.has(pose.x, pose.y)
  require spot.is_in_wall(grid, cell_size)
  claim if steps_to(table, pose, spot) is some(steps) and steps >= 0 {
    table.plain_distance(pose.x, pose.y, pose.heading) is some(distance) and distance <= steps
  }

  turned = pose.heading.floor_mod(2 * table.views.size)
  is_reversed = turned >= table.views.size
  view = table.views[if is_reversed { turned - table.views.size } else { turned }]
  if steps_to(table, pose, spot) is some(steps) and steps >= 0 {
    place = view.axis.place_of(pose.x, pose.y)
    place_is_inside(view.axis, pose.x, pose.y)
    scan_stops_at_walls(view.lanes, place, view.axis.place_at(spot).1, is_reversed)
  }
}

pub proof fn no_wall_is_made_up(table: Table, grid: Grid, cell_size: Int, pose: Pose) {
  require table.has_only_walls_of(grid, cell_size), table.extent.has(pose.x, pose.y)
  claim if table.plain_distance(pose.x, pose.y, pose.heading) is some(distance) {
    any spot: Spot {
      spot.is_in_wall(grid, cell_size) and steps_to(table, pose, spot) == distance
    }
  }

  turned = pose.heading.floor_mod(2 * table.views.size)
  is_reversed = turned >= table.views.size
  view = table.views[if is_reversed { turned - table.views.size } else { turned }]
  place = view.axis.place_of(pose.x, pose.y)
  place_is_inside(view.axis, pose.x, pose.y)
  scan_ends_at_a_wall(view.lanes, place, is_reversed)
  if table.plain_distance(pose.x, pose.y, pose.heading) is some(distance) {
    wall = place.position + if is_reversed { -distance } else { distance }
    prove not view.axis.is_clear(place.lane, wall, grid, cell_size)

    prove every spot: Spot {
      if spot.scale > 0 and view.axis.holds(place.lane, wall, spot) {
        steps_to(table, pose, spot) == distance
      }
    } by {
      if spot.scale > 0 and view.axis.holds(place.lane, wall, spot) {
        spot_is_placed(view.axis, place.lane, wall, spot)
      }
    }
  }
}

// The wall is steps / parts units along the robot's ray, toward its laser.
pub proof fn wall_on_the_way_reads_zero(
  table: Table,
  grid: Grid,
  cell_size: Int,
  pose: Pose,
  offset: Int,
  mount: Int,
  steps: Int,
  parts: Int,
) {
  spec wall = spot_along(table, pose, if mount < 0 { -steps } else { steps }, parts)

  require table.has_walls_of(grid, cell_size), table.extent.has(pose.x, pose.y)
  require steps >= 0, parts > 0, steps * (one + 1) * (one + 1) <= mount.abs() * parts * one * one
  require wall.is_in_wall(grid, cell_size)

  claim table.plain_beam(pose, offset, mount) == 0 or table.plain_laser(pose, mount) is none

  // With no mount the wall is at the center, so it's on the beam's own ray too.
  turn = if mount == 0 { offset } else if mount < 0 { table.views.size } else { 0 }
  count = table.heading_count()
  ray = Pose { ..pose, heading: pose.heading.floor_mod(count) + turn.floor_mod(count) }
  turns_add(table.views, pose.x, pose.y, pose.heading, turn)
  prove spot_along(table, ray, steps, parts) == wall by {
    if mount == 0 {
      prove steps == 0
    } else {
      turning_reverses_the_ray(table, pose, ray, mount < 0, steps, parts)
    }
  }

  ray_stops_at_walls(table, grid, cell_size, ray, steps, parts)
  if table.plain_distance(ray.x, ray.y, ray.heading) is some(distance) {
    cancel_parts(distance - 1, mount.abs(), parts)
  }
}

proof fn turning_reverses_the_ray(
  table: Table,
  pose: Pose,
  ray: Pose,
  is_turned: Bool,
  steps: Int,
  parts: Int,
) {
  spec half = table.views.size

  require ray.x == pose.x, ray.y == pose.y
  require ray.heading == pose.heading.floor_mod(2 * half) + if is_turned { half } else { 0 }

  claim spot_along(table, ray, steps, parts)
    == spot_along(table, pose, if is_turned { -steps } else { steps }, parts)

  prove ray.heading.floor_mod(2 * half)
    == if ray.heading < 2 * half { ray.heading } else { ray.heading - 2 * half }
}

proof fn cancel_parts(a: Int, b: Int, parts: Int) {
  require parts > 0, a * parts * one * one < b * parts * one * one
  claim a < b
}

pub proof fn inside_a_wall_reads_zero(
  table: Table,
  grid: Grid,
  cell_size: Int,
  pose: Pose,
  offset: Int,
  mount: Int,
) {
  require table.has_walls_of(grid, cell_size), cell_size > 0, table.extent.has(pose.x, pose.y)
  require grid.has_wall(pose.x / cell_size, pose.y / cell_size)
  claim table.plain_beam(pose, offset, mount) == 0 or table.plain_laser(pose, mount) is none

  middle_is_in_its_cell(pose.x, cell_size)
  middle_is_in_its_cell(pose.y, cell_size)
  wall_on_the_way_reads_zero(table, grid, cell_size, pose, offset, mount, 0, 1)
}

proof fn long_mounts_leave_the_map(table: Table, pose: Pose, mount: Int) {
  claim if mount.abs() > longest_mount { table.plain_laser(pose, mount) is none }

  (half, turned) = (table.views.size, pose.heading.floor_mod(2 * table.views.size))
  axis = table.views[if turned < half { turned } else { turned - half }].axis
  ahead = if turned < half { mount } else { -mount }
  if mount.abs() > longest_mount { one_side_is_long(ahead, axis.cos, axis.sin) }
}

proof fn one_side_is_long(mount: Int, cos: Int, sin: Int) {
  require mount.abs() > longest_mount, cos * cos + sin * sin >= (one - 1) * (one - 1)
  claim plain_nearest_unit(mount * cos).abs() >= max_diagonal
    or plain_nearest_unit(mount * sin).abs() >= max_diagonal

  prove cos.abs() >= one / 2 or sin.abs() >= one / 2
}

proof fn filter_keeps_order(poses: [Pose], at: Int, is_kept: fn(Pose) -> Bool) {
  require 0 <= at < poses.size
  claim if is_kept(poses[at]) {
    poses.filter(is_kept).get(poses[..at].count(is_kept)) == poses[at]
  }
}

proof fn filters_split(poses: [Pose], area: Area) {
  spec inside = poses.count(pose => area.has(pose))
  claim poses.filter(pose => area.has(pose)).size == inside
  claim poses.filter(pose => not area.has(pose)).size == poses.size - inside
}
