// This file is only here for its proofs. Each function joins the claims on several steps into one
// that's about the real calls, and mentions only what goes in.

import ./core/costs { CostModel, ModelError, Range }
import ./core/grid { Grid, Spot }
import ./core/lanes { Lanes, Place, is_covered }
import ./core/pose { Pose }
import ./core/scan { Beam, Rule, Sensor }
import ./core/spans { Spans }
import ./core/table {
  BuildError, OffMap, Options, Table, inside_a_wall_is_zero, inside_a_wall_reads_zero,
  no_wall_is_made_up, no_wall_is_missed, plain_score, ray_stops_at_walls, spot_along, steps_to,
  wall_on_the_way_reads_zero,
}

pub fn pack_and_look(unpruned: Spans, place: Place, is_reversed: Bool) -> Int? {
  require place.lane < unpruned.lane_count(), place.position < 0xffff
  spec lane = unpruned.lane(place.lane)
  spec here = place.position
  spec step = if is_reversed { -1 } else { 1 }

  // The answer is zero from inside a wall, and from nowhere else.
  claim (result == 0) == is_covered(lane, here)

  // No wall is missed.
  claim every span in lane {
    every other in span.start..span.end {
      (other - here) * step < 0 or (result is some(distance) and distance <= (other - here) * step)
    }
  }

  // No wall is made up.
  claim if result is some(distance) { distance >= 0 and is_covered(lane, here + step * distance) }

  Lanes.of(unpruned, 0xffff).distance(place, is_reversed)
}

pub fn build_and_look(grid: Grid, options: Options, pose: Pose) -> (Table, Int?)
    fails BuildError | OffMap {
  spec cell_size = options.cell_size
  claim if fails OffMap(_) {
    not (0 <= pose.x < grid.width * cell_size and 0 <= pose.y < grid.height * cell_size)
  }

  // From inside a wall, the distance is zero on every heading.
  claim if succeeds and grid.is_wall(pose.x / cell_size, pose.y / cell_size) { result.1 == 0 }

  // No wall is made up: there's one in the pose's lane, exactly as far ahead as the answer says.
  claim if succeeds and result.1 is some(distance) {
    any spot: Spot {
      spot.is_in_wall(grid, cell_size) and steps_to(result.0, pose, spot) == distance
    }
  } by {
    no_wall_is_made_up(result.0, grid, cell_size, pose)
  }

  // No wall in the lane is nearer, and the answer is only none if there's no wall ahead.
  claim if succeeds {
    every spot: Spot {
      if spot.is_in_wall(grid, cell_size) and steps_to(result.0, pose, spot) is some(steps) {
        steps < 0 or (result.1 is some(distance) and distance <= steps)
      }
    }
  } by {
    no_wall_is_missed(result.0, grid, cell_size, pose, spot)
  }

  // A ray never passes through a wall. If the spot that's steps / parts units along it is in one,
  // the distance is less than a unit more than that, apart from 2 parts in 65,536 for rounding.
  claim if succeeds {
    every steps: Size {
      every parts: Size {
        if parts > 0 and spot_along(result.0, pose, steps, parts).is_in_wall(grid, cell_size) {
          result.1 is some(distance)
            and (distance - 1) * parts * 65_536 * 65_536 < steps * 65_537 * 65_537
        }
      }
    }
  } by {
    ray_stops_at_walls(result.0, grid, cell_size, pose, steps, parts)
  }

  table = Table.new(grid, options)
  answer = table.distance(pose)
  proof if grid.has_wall(pose.x / cell_size, pose.y / cell_size) {
    inside_a_wall_is_zero(table, grid, cell_size, pose)
  }

  (table, answer)
}

// The rules about walls are about the robot, wherever its laser is.
pub fn build_and_look_mounted(
  grid: Grid,
  options: Options,
  pose: Pose,
  offset: Int,
  mount: Int,
) -> (Table, Int?) fails BuildError | OffMap {
  spec cell_size = options.cell_size

  // A robot whose center is in a wall reads zero on every beam.
  claim if succeeds and grid.is_wall(pose.x / cell_size, pose.y / cell_size) { result.1 == 0 }

  // So does one with a wall on the way to its laser, at the spot that's steps / parts units along
  // its ray. That leaves out the last 2 parts in 65,536 of the mount, for rounding.
  claim if succeeds {
    every steps: Size {
      every parts: Size {
        if parts > 0
            and steps * 65_537 * 65_537 <= mount.abs() * parts * 65_536 * 65_536
            and spot_along(result.0, pose, if mount < 0 { -steps } else { steps }, parts)
              .is_in_wall(grid, cell_size) {
          result.1 == 0
        }
      }
    }
  } by {
    wall_on_the_way_reads_zero(result.0, grid, cell_size, pose, offset, mount, steps, parts)
  }

  table = Table.new(grid, options)
  answer = table.beam_distance(pose, offset, mount)
  proof if grid.has_wall(pose.x / cell_size, pose.y / cell_size) {
    inside_a_wall_reads_zero(table, grid, cell_size, pose, offset, mount)
  }

  (table, answer)
}

// A mount of 0 reads what a query without one does, and is refused just when that is.
pub fn ask_with_no_mount(table: Table, pose: Pose, offset: Int) -> (Int?, Int?) fails OffMap {
  claim succeeds == table.is_on_map(pose)
  claim if succeeds { result.0 == result.1 }

  (
    table.beam_distance(pose, offset, 0),
    table.distance(Pose { ..pose, heading: pose.heading + offset }),
  )
}

// A laser is never on the wrong side of the robot, or out to one side. Its unit square touches the
// spot that's `mount` units along the robot's own ray.
pub proof fn laser_is_on_the_ray(table: Table, pose: Pose, mount: Int) {
  spec spot = spot_along(table, pose, mount, 1)
  claim if table.plain_laser(pose, mount) is some(laser) {
    laser.heading == pose.heading
      and laser.x * spot.scale <= spot.x <= (laser.x + 1) * spot.scale
      and laser.y * spot.scale <= spot.y <= (laser.y + 1) * spot.scale
  }
}

// A pose's score in a batch is what single queries would give it, whatever else is in the batch.
// A mount of none stands for the calls that don't give one.
pub fn score_and_ask(
  table: Table,
  poses: [Pose],
  at: Size,
  scan: [Beam],
  sensor: Sensor,
  mount: Int?,
) -> (List<Int?>, Int?) {
  require at < poses.size
  claim result.0.size == poses.size and result.0[at] == result.1

  scores = match mount {
    some(length) => table.score(poses, scan, sensor, length)
    none => table.score(poses, scan, sensor)
  }

  (scores, add_up_queries(table, poses[at], scan, :squared(sensor), mount))
}

// So is its score under any model.
pub fn score_with_and_ask(
  table: Table,
  poses: [Pose],
  at: Size,
  scan: [Beam],
  model: CostModel,
  mount: Int?,
) -> (List<Int?>, Int?) {
  require at < poses.size
  claim result.0.size == poses.size and result.0[at] == result.1

  scores = match mount {
    some(length) => table.score_with(poses, scan, model, length)
    none => table.score_with(poses, scan, model)
  }

  (scores, add_up_queries(table, poses[at], scan, :modeled(model), mount))
}

// This and the two below are written from README.md's words. Their code makes only the calls that a
// user could, and shares no helper with the scoring.
fn add_up_queries(table: Table, pose: Pose, scan: [Beam], rule: Rule, mount: Int?) -> Int? {
  claim result == plain_score(table, pose, scan, rule, mount else 0)

  // A robot that's on the map with its laser is never ruled out, and no other has a score.
  claim (result is none) == (table.plain_laser(pose, mount else 0) is none)
  claim if mount is none { (result is not none) == table.is_on_map(pose) }

  // No sum of costs wraps around to make a bad pose look good.
  claim if rule is :modeled(_) and result is some(total) { 0 <= total <= 65_535 * scan.size }

  _ = ask(table, pose, 0, mount) catch _ { return none }

  var total = 0
  for at, beam in scan {
    invariant total == plain_score(table, pose, scan[..at], rule, mount else 0)

    answer = ask(table, pose, beam.offset, mount) catch _ { return none }
    total += match rule {
      :squared(sensor) => capped_square(sensor, beam, answer)
      :modeled(model) => model.cost(beam.range, answer)
    }
  }

  total
}

fn ask(table: Table, pose: Pose, offset: Int, mount: Int?) -> Int? fails OffMap {
  match mount {
    some(length) => table.beam_distance(pose, offset, length)
    none => table.distance(Pose { ..pose, heading: pose.heading + offset })
  }
}

fn capped_square(sensor: Sensor, beam: Beam, answer: Int?) -> Int {
  var expected = Int(sensor.max_range), measured = Int(sensor.max_range)
  if answer is some(distance) and distance < expected { expected = distance }
  if beam.range is some(range) and range < measured { measured = range }
  error = min((expected - measured).abs(), sensor.max_error)
  error * error
}

// A model gives back what its function said about the two ranges' bins. CostModel.new is only
// proved for the functions that it's passed, so this passes one that can give any answers at all.
pub fn build_and_cost(
  max_range: Int,
  step: Int,
  answers: Map<(Int, Int), u16>,
  measured: Range?,
  expected: Range?,
) -> Int fails ModelError {
  claim if succeeds {
    m = if measured is some(range) and range < max_range { range / step * step } else { max_range }
    e = if expected is some(range) and range < max_range { range / step * step } else { max_range }
    result == (answers.get((m, e)) else 0)
  }

  model = CostModel.new(max_range, step, (m, e) => answers.get((m, e)) else 0)
  model.cost(measured, expected)
}
