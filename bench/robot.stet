// Times a robot's run through a building: it builds a table, is lost for a while, tracks itself as
// it drives, and asks for single distances. Each part prints the time that it spent in the package,
// and a checksum of the answers, which no tuning may change. To run only some parts, name them:
// lost, tracking, queries, sweeps, models, mounts or turned.

import math { tau }
import random
import walls { Beam, CostModel, Grid, Options, Pose, Sensor, Shares, Table }

import ./building { floor_plan, route }
import /tests/single_queries

const cell_size = 5
const heading_count = 720
const sensor = Sensor { max_range: 3000, max_error: 50 }
const shares = Shares { hit: 6, short: 2, miss: 1, stray: 1 }

type Meter { spent: Duration = 0s, checksum: u64 = 0 }

fn Meter.score(edit self, table: Table, poses: [Pose], scan: [Beam]) {
  start = Clock.monotonic()
  @add(start, table.score(poses, scan, sensor))
}

fn Meter.score_with(
  edit self,
  table: Table,
  poses: [Pose],
  scan: [Beam],
  model: CostModel,
  mount: Int,
) {
  start = Clock.monotonic()
  @add(start, table.score_with(poses, scan, model, mount))
}

// What score_with replaces.
fn Meter.add_up_costs(
  edit self,
  table: Table,
  poses: [Pose],
  scan: [Beam],
  model: CostModel,
  mount: Int,
) {
  start = Clock.monotonic()
  @add(start, single_queries.score_with(table, poses, scan, model, mount))
}

fn Meter.add(edit self, start: MonotonicTime, scores: [Int?]) {
  @spent += Clock.monotonic() - start
  for at, score in scores { @checksum +%= u64.wrap(score else -1) *% u64(at + 1) }
}

fn Meter.query(edit self, table: Table, poses: [Pose]) {
  start = Clock.monotonic()
  total = poses.sum(pose => table.distance(pose) else -1)
  @spent += Clock.monotonic() - start
  @checksum +%= u64.wrap(total)
}

fn Meter.report(self, name: Str) {
  Console.print("{name.pad_end(10)} {@spent.ms()} ms, checksum {@checksum}")
}

// Returns where the robot is at each of `count` moments, evenly spread over its route.
fn drive(count: Size) -> List<Pose> {
  cells = route()
  List.filled_by(count, moment => {
    at = moment * (cells.size - 20) / count
    (here, ahead) = (cells[at], cells[at + 19])
    turns = F64(ahead.1 - here.1).atan2(F64(ahead.0 - here.0)) / tau
    heading = (turns * F64(heading_count)).to_int_clamped(-heading_count, heading_count)
    Pose { x: here.0 * cell_size + moment % 5, y: here.1 * cell_size + moment % 3, heading }
  })
}

// The laser has 181 beams over 270 degrees, and is off by a few centimeters.
fn take_scan(table: Table, robot: Pose, edit rng: random.Rng) -> List<Beam> {
  List.filled_by(181, beam => {
    offset = 3 * (beam - 90)
    distance = table.distance(Pose { ..robot, heading: robot.heading + offset })
    range = if distance is some(exact) and exact <= sensor.max_range {
      u32.of(exact + rng.between(-3, 3))
    } else {
      none
    }

    Beam { offset, range }
  })
}

fn any_pose(grid: Grid, edit rng: random.Rng) -> Pose {
  Pose {
    x: rng.below(grid.width * cell_size),
    y: rng.below(grid.height * cell_size),
    heading: rng.below(heading_count),
  }
}

fn poses_all_over(grid: Grid, edit rng: random.Rng) -> List<Pose> {
  var poses = List<Pose>()
  while poses.size < 100_000 {
    pose = any_pose(grid, edit rng)
    if not grid.is_wall(pose.x / cell_size, pose.y / cell_size) { poses.push(pose) }
  }

  poses
}

fn cloud_around(robot: Pose, edit rng: random.Rng, turn: Int = 20) -> List<Pose> {
  List.filled_by(4000, _ => {
    Pose {
      x: robot.x + rng.between(-50, 50),
      y: robot.y + rng.between(-50, 50),
      heading: robot.heading + rng.between(-turn, turn),
    }
  })
}

fn be_lost(grid: Grid, table: Table) -> Meter {
  var rng = random.new(2), meter = Meter {}
  for robot in drive(50) {
    poses = poses_all_over(grid, edit rng)
    meter.score(table, poses, take_scan(table, robot, edit rng))
  }

  meter
}

fn track(table: Table) -> Meter {
  var rng = random.new(2), meter = Meter {}
  for robot in drive(10_000) {
    poses = cloud_around(robot, edit rng)
    meter.score(table, poses, take_scan(table, robot, edit rng))
  }

  meter
}

fn query_all_over(grid: Grid, table: Table) -> Meter {
  var rng = random.new(2), meter = Meter {}
  for _ in 0..1000 {
    meter.query(table, List.filled_by(10_000, _ => any_pose(grid, edit rng)))
  }

  meter
}

fn sweep(table: Table) -> Meter {
  var meter = Meter {}
  for robot in drive(20_000) {
    meter.query(table, List.filled_by(500, at => Pose {
      ..robot,
      heading: robot.heading + at - 250,
    }))
  }

  meter
}

// Scores the same scans in batches and by single queries, whose checksums have to agree.
fn compare(
  name: Str,
  table: Table,
  model: CostModel,
  mount: Int,
  scan_count: Size,
  poses_for: fn(Pose, edit random.Rng) -> List<Pose>,
) {
  var batches = Meter {}, singles = Meter {}
  for is_batch in [true, false] {
    var rng = random.new(2)
    for robot in drive(scan_count) {
      (poses, scan) = (poses_for(robot, edit rng), take_scan(table, robot, edit rng))
      if is_batch {
        batches.score_with(table, poses, scan, model, mount)
      } else {
        singles.add_up_costs(table, poses, scan, model, mount)
      }
    }
  }

  batches.report("{name}, {scan_count} scans by score_with:")
  singles.report("{name}, {scan_count} scans by single queries:")
}

fn compare_loads(grid: Grid, table: Table, model: CostModel, mount: Int) {
  compare("  lost", table, model, mount, 5, (_, edit rng) => poses_all_over(grid, edit rng))
  compare(
    "  tracking",
    table,
    model,
    mount,
    500,
    (robot, edit rng) => cloud_around(robot, edit rng),
  )
}

// The finest model is too large for the cache, and the last reaches much further than the map.
fn compare_models(grid: Grid, table: Table) {
  for (max_range, step) in [(3000, 5), (3000, 1), (100_000, 50)] {
    model = CostModel.beam(max_range, step, 10, shares)
    Console.print("a beam model with a maximum of {max_range} and a step of {step}")
    compare_loads(grid, table, model, 0)
  }
}

// The longer mount walls in many robots, and swings a cloud's lasers too far apart to be one cloud.
fn compare_mounts(grid: Grid, table: Table) {
  model = CostModel.beam(3000, 5, 10, shares)
  for mount in [25, 1000] {
    Console.print("a mount of {mount}")
    compare_loads(grid, table, model, mount)
  }
}

// The robot knows roughly where it is, but not which way it faces. This gains less than the others.
fn compare_turned(table: Table) {
  model = CostModel.beam(3000, 5, 10, shares)
  compare(
    "turned",
    table,
    model,
    0,
    200,
    (robot, edit rng) => cloud_around(robot, edit rng, heading_count / 2),
  )
}

fn is_wanted(part: Str) -> Bool { Env.args().is_empty() or Env.args().any(arg => arg == part) }

fn main() {
  grid = floor_plan()
  start = Clock.monotonic()
  table = Table.new(grid, Options { cell_size, heading_count })
  Console.print(
    "build      {(Clock.monotonic() - start).ms()} ms, {table.size_in_bytes() / 1000} kB"
  )

  if is_wanted("lost") { be_lost(grid, table).report("lost") }
  if is_wanted("tracking") { track(table).report("tracking") }
  if is_wanted("queries") { query_all_over(grid, table).report("all over") }
  if is_wanted("sweeps") { sweep(table).report("sweeps") }
  if is_wanted("models") { compare_models(grid, table) }
  if is_wanted("mounts") { compare_mounts(grid, table) }
  if is_wanted("turned") { compare_turned(table) }
  Console.print("whole run  {(Clock.monotonic() - start).ms()} ms")
}
