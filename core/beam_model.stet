// The usual beam model, in which a reading is a noisy hit, is cut short by something that isn't on
// the map, misses altogether, or is a stray.

part of costs

// How often each kind of reading comes up. Only their proportions matter.
pub data Shares { hit: Int, short: Int, miss: Int, stray: Int }

// Builds a model whose costs are -100 × ln(chance). The spread is a hit's standard deviation.
pub fn CostModel.beam(max_range: Int, step: Int, spread: Int, shares: Shares) -> CostModel
    fails ModelError {
  claim succeeds
    == (are_bins(max_range, step)
      and spread >= 1
      and shares.stray >= 1
      and min(shares.hit, min(shares.short, shares.miss)) >= 0)

  bins = Bins.new(max_range, step)
  if spread < 1 { fail :bad_spread }
  if shares.hit < 0 { fail :bad_hit_share }
  if shares.short < 0 { fail :bad_short_share }
  if shares.miss < 0 { fail :bad_miss_share }
  if shares.stray < 1 { fail :bad_stray_share }

  ranges = bins.ranges()
  totals = ranges.map(expected => Totals.of(ranges, expected, spread))
  CostModel.new(max_range, step, (measured, expected) => {
    total = totals[bins.bin_of(expected)]
    var received = F64(shares.hit) * bell(measured - expected, spread) / total.bells
    if measured < expected {
      received += F64(shares.short) * F64(expected - measured) / total.shortfalls
    }

    if measured == max_range { received += F64(shares.miss) }
    received += F64(shares.stray) / F64(ranges.size)
    to_cost(received / shares.given_out(expected))
  })
}

// What the hit and the short share are divided by, for one expected bin.
data Totals { bells: F64, shortfalls: F64 }

fn Totals.of(ranges: [Int], expected: Int, spread: Int) -> Totals {
  var bells = 0.0, shortfalls = 0.0
  for measured in ranges {
    bells += bell(measured - expected, spread)
    if measured < expected { shortfalls += F64(expected - measured) }
  }

  Totals { bells, shortfalls }
}

fn bell(error: Int, spread: Int) -> F64 {
  deviations = F64(error) / F64(spread)
  (-deviations * deviations / 2.0).exp()
}

// No reading can fall short of zero.
fn Shares.given_out(self, expected: Int) -> F64 {
  F64(@hit) + F64(if expected > 0 { @short } else { 0 }) + F64(@miss) + F64(@stray)
}

fn to_cost(chance: F64) -> u16 {
  cost = (-100.0 * chance.ln()).round().to_int(0, u16.max_value())
  u16(cost else panic("the stray share keeps every chance above 2^-77"))
}
