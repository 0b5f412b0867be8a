// Checks that on one core, a score never takes more than twice as long as adding up its single
// queries, plus 0.05 ms. Without AVX-512, a few of these loads do, as README.md says.
// test/speed.sh runs it in an optimized build.

import cores
import random
import unix
import walls { Beam, CostModel, Grid, Options, Pose, Sensor, Shares, Table }

import ../samples { room, room_grid }
import ../single_queries

const sensor = Sensor { max_range: 3000, max_error: 50 }

// A busy machine can only add time, so a load that seems slow is timed again, and the best times
// count.
const fewest_rounds = 3
const most_rounds = 30

data Load { name: Str, poses: [Pose], scan: [Beam], mount: Int }

data WrongScore { load: Text }
data TooSlow { load: Text, batch: Duration, singly: Duration }

// A wall clock would also count the turns that other programs get.
fn time_used() -> Duration { 1us * (unix.Process.read_clock(:thread) / 1000) }

fn race(name: Str, score: fn() -> List<Int?>, add_up: fn() -> List<Int?>) {
  var batch = 1h, singly = 1h
  for round in 1..=most_rounds {
    start = time_used()
    scores = score()
    halfway = time_used()
    sums = add_up()
    (batch, singly) = (min(batch, halfway - start), min(singly, time_used() - halfway))
    if scores != sums { fail WrongScore { load: name } }
    if round >= fewest_rounds and batch <= singly * 2 + 50us { return }
  }

  fail TooSlow { load: name, batch, singly }
}

fn Load.check(self, table: Table, model: CostModel) {
  name = "{@name}, {table.heading_count()} headings, {@poses.size} poses, {@scan.size} beams, mount {@mount}"
  race(
    "score, {name}",
    () => table.score(@poses, @scan, sensor, @mount),
    () => single_queries.score(table, @poses, @scan, sensor, @mount),
  )
  race(
    "score_with, {name}",
    () => table.score_with(@poses, @scan, model, @mount),
    () => single_queries.score_with(table, @poses, @scan, model, @mount),
  )
}

fn check_fine_headings(model: CostModel, edit rng: random.Rng) {
  table = room(heading_count: 36_000)
  scan = List.filled_by(1081, at => Beam { offset: 25 * at - 13_500, range: u32(rng.below(50)) })
  for count in [1, 10, 100, 1000, 4000] {
    poses = List.filled_by(count, _ => {
      Pose { x: rng.between(11, 29), y: rng.between(11, 29), heading: rng.below(36_000) }
    })

    for mount in [0, 3] {
      Load { name: "room", poses, scan, mount }.check(table, model)
    }
  }
}

fn pick(choices: [Int], edit rng: random.Rng) -> Int {
  rng.choice(choices) else panic("there are choices")
}

// They make a few clouds of any size, or cover the map. Some or all of them may be off it.
fn any_poses(count: Size, width: Int, height: Int, turn: Int, edit rng: random.Rng) -> List<Pose> {
  reach = pick([1, 20, 100, 300, 10_000, 10_000], edit rng)
  (across, down) = (min(reach, width), min(reach, height))
  corners = List.filled_by(pick([1, 1, 1, 3], edit rng), _ => {
    (rng.between(0, width - across), rng.between(0, height - down))
  })

  arc = turn.ceil_div(pick([1, 1, 4, 18, 100, turn], edit rng))
  off_map = pick([0, 0, 0, 0, 50, 99, 100], edit rng)
  List.filled_by(count, _ => {
    (left, top) = corners[rng.below(corners.size)]
    x = if rng.below(100) < off_map { -1 } else { left + rng.below(across) }
    Pose { x, y: top + rng.below(down), heading: rng.below(arc) }
  })
}

// The beams may be side by side, spread around a turn, or anywhere.
fn any_scan(count: Size, turn: Int, edit rng: random.Rng) -> List<Beam> {
  (spacing, is_even) =
    (turn.ceil_div(pick([turn, count + 1, 2 * count + 1], edit rng)), rng.chance(0.7))
  List.filled_by(count, at => {
    offset = if is_even { (at - count / 2) * spacing } else { rng.below(turn) }
    Beam { offset, range: u32(rng.below(500)) }
  })
}

// This keeps a run to about half a minute.
const most_queries = 400_000

fn check_any_loads(
  name: Str,
  grid: Grid,
  options: Options,
  model: CostModel,
  edit rng: random.Rng,
) {
  table = Table.new(grid, options)
  (width, height) = (grid.width * options.cell_size, grid.height * options.cell_size)
  for _ in 0..100 {
    beam_count = pick([0, 1, 2, 4, 8, 20, 60, 181, 1081, 50_000], edit rng)
    wanted = pick([0, 1, 3, 10, 30, 100, 300, 1000, 4000, 20_000, 300_000], edit rng)
    pose_count = min(wanted, most_queries / max(beam_count, 1))
    poses = any_poses(pose_count, width, height, options.heading_count, edit rng)
    scan = any_scan(beam_count, options.heading_count, edit rng)
    mount = pick([0, 0, 0, 0, 3, -25, 2000, Int.max_value()], edit rng)
    Load { name, poses, scan, mount }.check(table, model)
  }
}

fn main() {
  cores.at_most(1)
  model = CostModel.beam(3000, 5, 10, Shares { hit: 6, short: 2, miss: 1, stray: 1 })
  var rng = random.new(1)
  check_fine_headings(model, edit rng)
  for heading_count in [2, 36, 360, 3600, 1_000_000] {
    options = Options { cell_size: 10, heading_count }
    check_any_loads("room", room_grid(), options, model, edit rng)
  }

  // A cloud's lanes cross few walls on the first of these maps, and hundreds on the last.
  hall = Grid.filled_by(400, 400, (_, _) => rng.chance(0.002))
  clutter = Grid.filled_by(200, 200, (_, _) => rng.chance(0.2))
  fence = Grid.filled_by(1000, 20, (column, _) => column % 2 == 0)
  for heading_count in [4, 360] {
    options = Options { cell_size: 5, heading_count }
    check_any_loads("hall", hall, options, model, edit rng)
    check_any_loads("clutter", clutter, options, model, edit rng)
    check_any_loads(
      "fence",
      fence,
      Options { cell_size: 1, heading_count, lane_width: 20 },
      model,
      edit rng,
    )
  }
}
