// Times one load on one core, with a sensor and with a model. core/planning.stet says how to
// measure its estimates with this.

import cores
import random
import walls { Beam, CostModel, Options, Pose, Sensor, Shares, Table }

import ./building { floor_plan }

const usage = """
  usage: load HEADINGS POSES ARC REACH BEAMS
  The poses face the first ARC headings, and are up to REACH units from the middle of the building.
  The beams are one heading apart.
  """

// The building is 2,000 cells square.
const cell_size = 5
const middle = 5000

// A busy machine can only add time, so the best round counts.
fn report(name: Str, score: fn() -> List<Int?>) {
  var best = 1h, scored = 0
  for _ in 0..50 {
    start = Clock.monotonic()
    scores = score()
    best = min(best, Clock.monotonic() - start)
    scored = scores.count(it => it is not none)
  }

  Console.print("{name}: {best} for {scored} poses on the map")
}

fn main() -> u8 {
  numbers = Env.args().map(arg => arg.to_int() else 0)
  [heading_count, pose_count, arc, reach, beam_count] = numbers else {
    Console.print(usage)
    return 2
  }

  if numbers.any(number => number < 1) {
    Log.line("each argument has to be a whole number, and at least 1")
    return 2
  }

  table = Table.new(floor_plan(), Options { cell_size, heading_count })
  cores.at_most(1)

  var rng = random.new(1)
  poses = List.filled_by(pose_count, _ => {
    Pose {
      x: middle + rng.between(-reach, reach),
      y: middle + rng.between(-reach, reach),
      heading: rng.below(arc),
    }
  })

  scan = List.filled_by(beam_count, offset => Beam { offset, range: u32(rng.below(500)) })
  model = CostModel.beam(3000, 5, 10, Shares { hit: 6, short: 2, miss: 1, stray: 1 })
  report("score", () => table.score(poses, scan, Sensor { max_range: 3000, max_error: 50 }))
  report("score_with", () => table.score_with(poses, scan, model))
  0
}
