import walls { Beam, CostModel }

import ./samples { lopsided }

test "a cost is that of the measured and the expected bin" {
  model = lopsided()
  expect model.cost(4, 16) == 15
  expect model.cost(16, 4) == 150
  expect model.cost(15, 17) == 0
  expect model.cost(17, 18) == 3
  expect model.cost(none, 17) == 30
  expect model.cost(none, 500) == 0
  expect model.cost(Beam { offset: 0, range: 4 }.range, none) == 18
}

// Returns the pairs of ranges that a model's function is asked about.
fn questions(max_range: Int, step: Int) -> List<(Int, Int)> {
  var asked = List<(Int, Int)>()
  _ = CostModel.new(max_range, step, (measured, expected) => {
    asked.push((measured, expected))
    0
  })

  asked
}

fn pairs_of(ranges: [Int]) -> List<(Int, Int)> { ranges.flat_map(m => ranges.map(e => (m, e))) }

test "the function is asked once about each pair of bins, of which the last is the maximum" {
  expect questions(18, 5) == pairs_of([0, 5, 10, 15, 18])
  expect questions(20, 10) == pairs_of([0, 10, 20])
  expect questions(5, 9) == pairs_of([0, 5])
  expect questions(1, Int.max_value()) == pairs_of([0, 1])
  expect questions(Int.max_value(), 1 << 62) == pairs_of([0, 1 << 62, Int.max_value()])
}

test "every range is rounded down, or else counts as the maximum" {
  (max_range, step) = (each(1..14), each(1..16))
  model = CostModel.new(max_range, step, (m, e) => u16(100 * m + e))
  rounded = List.filled_by(20, it => if it < max_range { it - it % step } else { max_range })
  for measured, m in rounded {
    expect model.cost(measured, none) == 100 * m + max_range
    expect model.cost(none, measured) == 100 * max_range + m
    for expected, e in rounded { expect model.cost(measured, expected) == 100 * m + e }
  }
}

test "a bad maximum or step is refused, and the error says which" {
  bad = each(0, -1, Int.min_value())
  expect CostModel.new(bad, 1, (_, _) => 0) fails :bad_max_range
  expect CostModel.new(bad, bad, (_, _) => 0) fails :bad_max_range
  expect CostModel.new(10, bad, (_, _) => 0) fails :bad_step
}

test "a model may have 4,096 bins, and no more" {
  set_time_limit(120s)
  expect CostModel.new(4095, 1, (m, _) => u16(m)).cost(4094, none) == 4094
  expect CostModel.new(4096, 1, (_, _) => 0) fails :too_many_bins
  expect CostModel.new(4095 * 7 + 1, 7, (_, _) => 0) fails :too_many_bins
  expect CostModel.new(Int.max_value(), 1, (_, _) => 0) fails :too_many_bins
}
