// Why a robot with a wall on the way to its laser reads zero, and why a mount can be too long.

part of table

// The wall is steps / parts units along the robot's ray, toward its laser.
pub proof fn wall_on_the_way_reads_zero(
  table: Table,
  grid: Grid,
  cell_size: Int,
  pose: Pose,
  offset: Int,
  mount: Int,
  steps: Int,
  parts: Int,
) {
  spec wall = spot_along(table, pose, if mount < 0 { -steps } else { steps }, parts)

  require table.has_walls_of(grid, cell_size), table.extent.has(pose.x, pose.y)
  require steps >= 0, parts > 0, steps * (one + 1) * (one + 1) <= mount.abs() * parts * one * one
  require wall.is_in_wall(grid, cell_size)

  claim table.plain_beam(pose, offset, mount) == 0 or table.plain_laser(pose, mount) is none

  // With no mount the wall is at the center, so it's on the beam's own ray too.
  turn = if mount == 0 { offset } else if mount < 0 { table.views.size } else { 0 }
  count = table.heading_count()
  ray = Pose { ..pose, heading: pose.heading.floor_mod(count) + turn.floor_mod(count) }
  turns_add(table.views, pose.x, pose.y, pose.heading, turn)
  prove spot_along(table, ray, steps, parts) == wall by {
    if mount == 0 {
      prove steps == 0
    } else {
      turning_reverses_the_ray(table, pose, ray, mount < 0, steps, parts)
    }
  }

  ray_stops_at_walls(table, grid, cell_size, ray, steps, parts)
  if table.plain_distance(ray.x, ray.y, ray.heading) is some(distance) {
    cancel_parts(distance - 1, mount.abs(), parts)
  }
}

proof fn turning_reverses_the_ray(
  table: Table,
  pose: Pose,
  ray: Pose,
  is_turned: Bool,
  steps: Int,
  parts: Int,
) {
  spec half = table.views.size

  require ray.x == pose.x, ray.y == pose.y
  require ray.heading == pose.heading.floor_mod(2 * half) + if is_turned { half } else { 0 }

  claim spot_along(table, ray, steps, parts)
    == spot_along(table, pose, if is_turned { -steps } else { steps }, parts)

  prove ray.heading.floor_mod(2 * half)
    == if ray.heading < 2 * half { ray.heading } else { ray.heading - 2 * half }
}

proof fn cancel_parts(a: Int, b: Int, parts: Int) {
  require parts > 0, a * parts * one * one < b * parts * one * one
  claim a < b
}

pub proof fn inside_a_wall_reads_zero(
  table: Table,
  grid: Grid,
  cell_size: Int,
  pose: Pose,
  offset: Int,
  mount: Int,
) {
  require table.has_walls_of(grid, cell_size), cell_size > 0, table.extent.has(pose.x, pose.y)
  require grid.has_wall(pose.x / cell_size, pose.y / cell_size)
  claim table.plain_beam(pose, offset, mount) == 0 or table.plain_laser(pose, mount) is none

  middle_is_in_its_cell(pose.x, cell_size)
  middle_is_in_its_cell(pose.y, cell_size)
  wall_on_the_way_reads_zero(table, grid, cell_size, pose, offset, mount, 0, 1)
}

proof fn long_mounts_leave_the_map(table: Table, pose: Pose, mount: Int) {
  claim if mount.abs() > longest_mount { table.plain_laser(pose, mount) is none }

  (half, turned) = (table.views.size, pose.heading.floor_mod(2 * table.views.size))
  axis = table.views[if turned < half { turned } else { turned - half }].axis
  ahead = if turned < half { mount } else { -mount }
  if mount.abs() > longest_mount { one_side_is_long(ahead, axis.cos, axis.sin) }
}

proof fn one_side_is_long(mount: Int, cos: Int, sin: Int) {
  require mount.abs() > longest_mount, cos * cos + sin * sin >= (one - 1) * (one - 1)
  claim plain_nearest_unit(mount * cos).abs() >= max_diagonal
    or plain_nearest_unit(mount * sin).abs() >= max_diagonal

  prove cos.abs() >= one / 2 or sin.abs() >= one / 2
}
