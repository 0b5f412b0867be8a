import random

// A row of posts, with a free cell after each, and poses spread evenly along it.
data Fence { post_count: Size, options: Options }

// A lookup in a cloud steps through the cloud's walls one by one, where a search would halve them.
// Returns how many that is for the fence, or none if its poses aren't scored as a cloud.
fn Fence.steps_in_cloud(self) -> Int? {
  grid = Grid.filled_by(2 * @post_count, 1, (column, _) => column % 2 == 0)
  table = Table.new(grid, @options) catch _ { panic("the fence fits") }
  poses =
    List.filled_by(101, at => Pose { x: at * (table.extent.width - 1) / 100, y: 0, heading: 0 })
  fan = Fan.of(
    [Beam { offset: 0, range: 5 }],
    :squared(Sensor { max_range: 100, max_error: 10 }),
    2,
  )
  batch = table.batch_of(poses, fan) else panic("they're on the map")
  if table.suits_a_cloud(batch, fan) { @post_count } else { none }
}

test "wide lanes don't make poses that are 12,000 walls apart into a cloud" {
  options = Options { cell_size: 1, heading_count: 2, lane_width: 400 }
  expect Fence { post_count: 12_000, options }.steps_in_cloud() is none
  expect Fence { post_count: 100, options }.steps_in_cloud() == 100
}

// With about this many steps, a lookup takes as long as a search does.
const most_steps = 512

test "at any scale, a cloud has few walls to step through, and narrow lanes still get one" (
  seed: u32,
) {
  var rng = random.new(seed)
  post_count = 1 + rng.below(1 << rng.below(14))
  cell_size = 1 + rng.below(min(1 << rng.below(6), 16_000 / post_count))
  lane_width = 1 + rng.below(1 << rng.below(13))
  fence = Fence { post_count, options: Options { cell_size, heading_count: 2, lane_width } }

  steps = fence.steps_in_cloud()
  expect (steps else 0) <= most_steps
  if lane_width <= 8 * cell_size and 2 * post_count * cell_size <= 60 * lane_width {
    expect steps == post_count
  }
}

// A caller's batch only gets the method that's quickest for it, so this tries each on all of them.
test "every method that a batch could take gives the same scores" (seed: u32) {
  var rng = random.new(seed)
  (density, cell_size) = (rng.choice([0.0, 0.06, 0.4]) else 0.0, rng.choice([1, 5, 3275]) else 1)
  grid = Grid.filled_by(16, 12, (_, _) => rng.chance(density))
  heading_count = rng.choice([2, 12, 26, 360]) else 2
  lane_width = 1 + rng.below(3 * cell_size)
  table = Table.new(grid, Options { cell_size, heading_count, lane_width })

  (left, top) = (rng.below(16 * cell_size), rng.below(12 * cell_size))
  (reach, arc) = (1 + rng.below(8 * lane_width), 1 + rng.below(heading_count))
  poses = List.filled_by(rng.below(1 << rng.below(10)), _ => {
    Pose { x: left + rng.below(reach), y: top + rng.below(reach), heading: rng.below(arc) - 5 }
  })

  (spacing, longest) = (rng.below(7), rng.choice([50, 20_000, 32_700, 100_000]) else 1)
  scan = List.filled_by(1 + rng.below(70), _ => {
    range = if rng.chance(0.2) { none } else { u32(rng.below(longest)) }
    Beam { offset: spacing * rng.between(-30, 30), range }
  })

  sensor = Sensor { max_range: u32(longest), max_error: u16(rng.below(1 << rng.below(17))) }
  model = CostModel.new(longest, longest / 20, (_, _) => u16(rng.below(65_536)))
  for rule in [Rule.squared(sensor), Rule.modeled(model)] {
    scores = table.score_singly(poses, scan, rule, 0)
    expect table.score_singly_on_all_cores(poses, scan, rule) == scores

    fan = Fan.of(scan, rule, heading_count)
    batch = table.batch_of(poses, fan) else continue
    expect score_scattered(table.views, batch, fan) == scores
    if cloud.fits(batch, fan, lane_width) {
      expect cloud.score_cloud(table.views, lane_width, batch, fan) == scores
    }

    area = Area.around(left, top, rng.below(reach))
    near = table.batch_of(poses.filter(pose => area.has(pose)), fan) else continue
    if cloud.fits(near, fan, lane_width) {
      expect table.score_in_parts(poses, area, near, fan) == scores
    }
  }
}

// Names the method that one batch with no mount would take. A test that's meant for a method checks
// this, so that a change to the estimates can't quietly take its input elsewhere.
pub fn method_name(table: Table, poses: [Pose], scan: [Beam], rule: Rule) -> Str {
  if not table.is_worth_sorting(poses, scan) { return "singly" }

  fan = Fan.of(scan, rule, table.heading_count())
  batch = table.batch_of(poses, fan) else panic("some poses are on the map")
  match table.method_for(poses, batch, fan) {
    :singly => "singly"
    :scattered => "scattered"
    :cloud => "cloud"
    :in_parts(_, _) => "in parts"
  }
}
