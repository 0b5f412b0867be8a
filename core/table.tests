import random

// A row of posts, with a free cell after each, and poses spread evenly along it.
data Fence { post_count: Size, options: Options }

// A lookup in a cloud steps through the cloud's walls one by one, where a search would halve them.
// Returns how many that is for the fence, or none if its poses aren't scored as a cloud.
fn Fence.steps_in_cloud(self) -> Int? {
  grid = Grid.filled_by(2 * @post_count, 1, (column, _) => column % 2 == 0)
  table = Table.new(grid, @options) catch _ { panic("the fence fits") }
  poses =
    List.filled_by(101, at => Pose { x: at * (table.extent.width - 1) / 100, y: 0, heading: 0 })
  fan = Fan.of(
    [Beam { offset: 0, range: 5 }],
    :squared(Sensor { max_range: 100, max_error: 10 }),
    2,
  )
  batch = table.batch_of(poses, fan) else panic("they're on the map")
  if cloud.suits(batch, fan, table.lane_width(), table.cell_size) { @post_count } else { none }
}

test "wide lanes don't make poses that are 12,000 walls apart into a cloud" {
  options = Options { cell_size: 1, heading_count: 2, lane_width: 400 }
  expect Fence { post_count: 12_000, options }.steps_in_cloud() is none
  expect Fence { post_count: 100, options }.steps_in_cloud() == 100
}

// With about this many steps, a lookup takes as long as a search does.
const most_steps = 512

test "at any scale, a cloud has few walls to step through, and narrow lanes still get one" (
  seed: u32,
) {
  var rng = random.new(seed)
  post_count = 1 + rng.below(1 << rng.below(14))
  cell_size = 1 + rng.below(min(1 << rng.below(6), 16_000 / post_count))
  lane_width = 1 + rng.below(1 << rng.below(13))
  fence = Fence { post_count, options: Options { cell_size, heading_count: 2, lane_width } }

  steps = fence.steps_in_cloud()
  expect (steps else 0) <= most_steps
  if lane_width <= 8 * cell_size and 2 * post_count * cell_size <= 60 * lane_width {
    expect steps == post_count
  }
}
