import random
import walls { CostModel, Shares }

const usual = Shares { hit: 6, short: 2, miss: 1, stray: 1 }

test "the beam model has the costs that were worked out by hand" {
  model = CostModel.beam(20, 10, 10, usual)
  measured = [0, 10, 20]
  expect measured.map(it => model.cost(it, 0)) == [75, 119, 149]
  expect measured.map(it => model.cost(it, 10)) == [92, 119, 121]
  expect measured.map(it => model.cost(it, each(20, none))) == [155, 117, 74]
}

// The plain version hands out one share at a time, and adds up what it really gave.
fn plain_costs(ranges: [Int], e: Int, spread: Int, shares: Shares) -> List<F64> {
  var received = List.filled(ranges.size, 0.0)
  variance = F64(spread).powi(2)
  hand_out(
    edit received,
    shares.hit,
    ranges.map(m => (-F64(m - e).powi(2) / (2.0 * variance)).exp()),
  )
  if e > 0 {
    hand_out(edit received, shares.short, ranges.map(m => F64(max(e - m, 0))))
  }

  received[ranges.size - 1] += F64(shares.miss)
  hand_out(edit received, shares.stray, ranges.map(_ => 1.0))
  given = total_of(received)
  received.map(it => -100.0 * (it / given).ln())
}

fn hand_out(edit received: [F64], share: Int, proportions: [F64]) {
  whole = total_of(proportions)
  for at, part in proportions { received[at] += F64(share) * part / whole }
}

fn total_of(parts: [F64]) -> F64 {
  var total = 0.0
  for part in parts { total += part }
  total
}

fn expect_plain_costs(ranges: [Int], step: Int, spread: Int, shares: Shares) {
  model = CostModel.beam(ranges[ranges.size - 1], step, spread, shares)
  for e in ranges {
    for at, exact in plain_costs(ranges, e, spread, shares) {
      expect (F64(model.cost(ranges[at], e)) - exact).abs() <= 0.5 + 1e-9
    }
  }
}

test "its costs are the plain version's, rounded, at any scale" (seed: u32) {
  var rng = random.new(seed)
  step = 1 + rng.below(1 << rng.below(58))
  var ranges = List.filled_by(1 + rng.below(12), bin => bin * step)
  ranges.push(ranges[ranges.size - 1] + 1 + rng.below(step))
  spread = 1 + rng.below(step << rng.below(5))
  [hit, short, miss, stray] = List.filled_by(4, _ => rng.below(1 << rng.below(8))) else return
  expect_plain_costs(ranges, step, spread, Shares { hit, short, miss, stray: stray + 1 })
}

test "the largest and smallest numbers give costs too" {
  most = Int.max_value()
  shares = Shares {
    hit: each(0, most),
    short: each(0, most),
    miss: each(0, most),
    stray: each(1, most),
  }

  expect_plain_costs([0, 1, 2], 1, each(1, most), shares)
  expect_plain_costs([0, most - 1, most], most - 1, each(1, most), shares)
}

test "a bad number is refused, and the error says which" {
  expect CostModel.beam(0, 10, 10, usual) fails :bad_max_range
  expect CostModel.beam(20, 0, 10, usual) fails :bad_step
  expect CostModel.beam(4096, 1, 0, usual) fails :too_many_bins
  expect CostModel.beam(20, 10, each(0, -1), usual) fails :bad_spread
  expect CostModel.beam(20, 10, 10, Shares { ..usual, hit: -1 }) fails :bad_hit_share
  expect CostModel.beam(20, 10, 10, Shares { ..usual, short: -1 }) fails :bad_short_share
  expect CostModel.beam(20, 10, 10, Shares { ..usual, miss: -1 }) fails :bad_miss_share
  expect CostModel.beam(20, 10, 10, Shares { ..usual, stray: each(0, -1) }) fails :bad_stray_share
}
