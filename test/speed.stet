// Checks that on one core, a score never takes more than twice as long as adding up its single
// queries, plus 0.05 ms.

import cores
import random
import walls { Beam, CostModel, Grid, Options, Pose, Sensor, Shares, Table }

const room = """
  ######
  #.....
  #..#.#
  ######
  """

const sensor = Sensor { max_range: 3000, max_error: 50 }

// A busy machine can only add time, so a load that seems slow is timed again, and the best times
// count.
const fewest_rounds = 3
const most_rounds = 30

data Load { name: Str, poses: [Pose], scan: [Beam], mount: Int }

data WrongScore { load: Text }
data TooSlow { count: Int }

inline fn squared_error(beam: Beam, distance: Int?) -> Int {
  expected = min(distance else sensor.max_range, sensor.max_range)
  measured = min(beam.range else sensor.max_range, sensor.max_range)
  error = min((expected - measured).abs(), sensor.max_error)
  error * error
}

// This is what a caller would write in place of a score.
fn Load.add_up(self, table: Table, error_of: fn(Beam, Int?) -> Int) -> List<Int?> {
  if @mount == 0 {
    return @poses.map(pose => {
      if not table.is_on_map(pose) { return none }
      some(@scan.sum(beam => error_of(beam, table.distance(Pose {
        ..pose,
        heading: pose.heading + beam.offset,
      })))) catch _ {
        none
      }
    })
  }

  @poses.map(pose => {
    if @scan.is_empty() {
      _ = table.beam_distance(pose, 0, @mount) catch _ { return none }
    }

    some(
      @scan.sum(beam => error_of(beam, table.beam_distance(pose, beam.offset, @mount)))
    ) catch _ {
      none
    }
  })
}

fn is_quick(name: Str, score: fn() -> List<Int?>, add_up: fn() -> List<Int?>) -> Bool {
  var batch = 1h, singly = 1h
  for round in 1..=most_rounds {
    start = Clock.monotonic()
    scores = score()
    halfway = Clock.monotonic()
    sums = add_up()
    (batch, singly) = (min(batch, halfway - start), min(singly, Clock.monotonic() - halfway))
    if scores != sums { fail WrongScore { load: name } }
    if round >= fewest_rounds and batch <= singly * 2 + 50us { return true }
  }

  Log.line("{name}: {batch}, against {singly} for single queries")
  false
}

// Returns how many of the two kinds of score were too slow.
fn Load.count_slow(self, table: Table, model: CostModel) -> Int {
  name = "{@name}, {table.heading_count()} headings, {@poses.size} poses, {@scan.size} beams, mount {@mount}"
  [
    is_quick(
      "score, {name}",
      () => table.score(@poses, @scan, sensor, @mount),
      () => @add_up(table, (beam, distance) => squared_error(beam, distance)),
    ),
    is_quick(
      "score_with, {name}",
      () => table.score_with(@poses, @scan, model, @mount),
      () => @add_up(table, (beam, distance) => model.cost(beam.range, distance)),
    ),
  ].count(it => not it)
}

fn count_slow_with_fine_headings(model: CostModel, edit rng: random.Rng) -> Int {
  table = Table.new(Grid.from_drawing(room), Options { cell_size: 10, heading_count: 36_000 })
  scan = List.filled_by(1081, at => Beam { offset: 25 * at - 13_500, range: u32(rng.below(50)) })
  var slow = 0
  for count in [1, 10, 100, 1000, 4000] {
    poses = List.filled_by(count, _ => {
      Pose { x: rng.between(11, 29), y: rng.between(11, 29), heading: rng.below(36_000) }
    })

    for mount in [0, 3] {
      slow += Load { name: "room", poses, scan, mount }.count_slow(table, model)
    }
  }

  slow
}

fn main() {
  cores.at_most(1)
  model = CostModel.beam(3000, 5, 10, Shares { hit: 6, short: 2, miss: 1, stray: 1 })
  var rng = random.new(1)
  count = count_slow_with_fine_headings(model, edit rng)
  if count > 0 { fail TooSlow { count } }
}
