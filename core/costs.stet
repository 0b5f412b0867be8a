// A sensor model as a table: what it costs to measure one range where the map expects another.

part beam_model

import ./lanes { Vector, vector_size }

const max_bins = 4096

// No wall is this far away, so a distance from a search that's this long or longer means nothing.
const no_wall = 0xffff

pub type Range = Int where it >= 0

pub type ModelError =
  | bad_max_range
  | bad_step
  | too_many_bins
  | bad_spread
  | bad_hit_share
  | bad_short_share
  | bad_miss_share
  | bad_stray_share

ModelError is Shown {
  fn text(self) -> Text {
    match self {
      :bad_max_range => "max_range has to be at least 1"
      :bad_step => "step has to be at least 1"
      :too_many_bins => "the model would have over {max_bins} bins: try a larger step"
      :bad_spread => "spread has to be at least 1"
      :bad_hit_share => "the hit share can't be negative"
      :bad_short_share => "the short share can't be negative"
      :bad_miss_share => "the miss share can't be negative"
      :bad_stray_share => "the stray share has to be at least 1"
    }
  }
}

// Each bin but the last holds a step's worth of the ranges under the maximum. The last holds every
// other range, and nothing.
pub type Bins {
  pub readonly max_range: Int where it >= 1,
  pub readonly step: Int where it >= 1,
  pub readonly last: Int where 1 <= it < max_bins,
}
  claim @last == @max_range.ceil_div(@step)

pub fn Bins.new(max_range: Int, step: Int) -> Bins fails ModelError {
  claim succeeds == are_bins(max_range, step)
  claim if succeeds { result.max_range == max_range and result.step == step }

  if max_range < 1 { fail :bad_max_range }
  if step < 1 { fail :bad_step }
  last = (max_range - 1) / step + 1
  if last >= max_bins { fail :too_many_bins }
  Bins { max_range, step, last }
}

pub inline fn Bins.count(self) -> Size { @last + 1 }

pub inline fn Bins.bin_of(self, range: Range?) -> Size {
  claim result <= @last and @range_of(result) == binned(range, @max_range, @step)

  if range is some(it) and it < @max_range { it / @step } else { @last }
}

// Returns the range that each bin stands for.
pub fn Bins.ranges(self) -> List<Int> {
  claim result.size == @count() and every bin, range in result { range == @range_of(bin) }

  List.filled_by(@count(), bin => if bin < @last { bin * @step } else { @max_range })
}

// `costs` has a row for each measured bin, so that all that one beam can cost is close together.
// It's frozen so that a call can keep the model without copying it.
pub type CostModel { bins: Bins, costs: Frozen<List<u16>>, factor: u32 }
  where costs.size == bins.count() * bins.count()
  claim @factor == 0x1_0000 / min(@bins.step, no_wall)

// Builds a model by asking cost_of(measured, expected) about each pair of bins' ranges.
pub fn CostModel.new(max_range: Int, step: Int, cost_of: fn(Int, Int) -> u16) -> CostModel
    fails ModelError {
  claim succeeds == are_bins(max_range, step)
  claim if fails :bad_max_range { max_range < 1 }
  claim if fails :bad_step { step < 1 }
  claim if fails :too_many_bins { max_range >= 1 and step >= 1 }
  claim if succeeds {
    every measured: Range? {
      every expected: Range? {
        result.cost(measured, expected)
          == cost_of(binned(measured, max_range, step), binned(expected, max_range, step))
      }
    }
  } by {
    if succeeds {
      (row, column, size) =
        (result.bins.bin_of(measured), result.bins.bin_of(expected), result.bins.count())
      index_splits(row, column, size)
      prove row * size + column < size * size
      prove result.costs[row * size + column]
        == cost_of(result.bins.range_of(row), result.bins.range_of(column))
    }
  }

  bins = Bins.new(max_range, step)
  ranges = bins.ranges()
  count = bins.count()
  costs = List.filled_by(count * count, at => cost_of(ranges[at / count], ranges[at % count]))
  CostModel { bins, costs: Frozen.of(costs), factor: u32(0x1_0000 / min(step, no_wall)) }
}

// Returns what a beam costs. A range of none means that nothing was hit.
pub inline fn CostModel.cost(self, measured: Range?, expected: Range?) -> Int {
  claim never panics

  @costs[@bins.bin_of(measured) * @bins.count() + @bins.bin_of(expected)]
}

// All distances from this one up are in the last bin.
internal inline fn CostModel.reach(self) -> u32 { u32(min(@bins.max_range, no_wall)) }

// Returns where a measured range's row of costs begins.
internal inline fn CostModel.row_for(self, measured: u32?) -> u32 {
  u32(@bins.bin_of(measured) * @bins.count())
}

// Looks up what a row costs for a distance from a search.
internal inline fn CostModel.cost_at(self, row: u32, distance: u32) -> u32 {
  claim result == @cost_in_row(row, distance)

  bin = divide(distance, u32(min(@bins.step, no_wall)), @factor)
  @costs[row + if distance < @reach() { bin } else { u32(@bins.last) }]
}

// Looks up what a row costs for each of a vector of distances from a search.
internal inline fn CostModel.costs_in_row(self, row: u32, distances: Vector) -> Vector {
  claim every k in 0..vector_size { result[k] == @cost_in_row(row, distances[k]) }

  (reach, last, step, factor) = (@reach(), u32(@bins.last), u32(min(@bins.step, no_wall)), @factor)
  var bins = [u32(0); vector_size], found = [u32(0); vector_size]
  for k in 0..vector_size {
    bins[k] = if distances[k] < reach { divide(distances[k], step, factor) } else { last }
  }

  // A gather instruction is no quicker than this, and would need costs of 32 bits.
  costs = @costs[row..]
  for k in 0..vector_size { found[k] = costs[bins[k]] }
  found
}

// Vectors can't divide. Multiplying by the factor gives the quotient, or one less.
inline fn divide(distance: u32, step: u32, factor: u32) -> u32 {
  claim if distance < no_wall and 0 < step <= no_wall and factor == 0x1_0000 / step {
    result == distance / step
  }

  guess = (distance *% factor) >> 16
  guess +% u32(distance -% guess *% step >= step)
}

// The claims above are written in terms of these definitions.

// Whether there are at most 4,096 bins, counting the last.
spec fn are_bins(max_range: Int, step: Int) -> Bool { step >= 1 and 1 <= max_range <= 4095 * step }

// A range under the maximum is rounded down to a multiple of the step. Any other is the maximum.
spec fn binned(range: Int?, max_range: Int, step: Int) -> Int {
  if range is some(it) and it < max_range and step > 0 { it - it % step } else { max_range }
}

spec fn Bins.range_of(self, bin: Int) -> Int {
  if bin < @last { bin * @step } else { @max_range }
}

internal spec fn CostModel.cost_in_row(self, row: Int, distance: Int) -> Int {
  @costs.get(row + @bins.bin_of(if 0 <= distance < no_wall { distance } else { none })) else 0
}
