import random

import ./sample_spans { spans_in }

fn expect_sorted(sizes: [Size], edit rng: random.Rng) {
  limit = rng.choice([3, 100, 0xffff]) else panic("there are choices")
  lanes = sizes.map(size => {
    List.filled_by(size, _ => Span {
      start: Position(rng.below(limit)),
      end: Position(rng.below(limit)),
    })
  })

  var spans = spans_in(lanes)
  spans.sort()
  for at, lane in lanes {
    expect spans.lane(at).map(it => it.start) == lane.map(it => it.start).sorted()
    expect spans.lane(at).map(it => it.end) == lane.map(it => it.end).sorted()
  }
}

test "starts and ends are sorted separately, in any number of uneven lanes" (seed: u32) {
  var rng = random.new(seed)
  sizes = List.filled_by(rng.below(40), _ => Size(rng.below(40)))
  expect_sorted(sizes, edit rng)
}

test "so are columns of every height, and lanes that are too long for one" {
  var rng = random.new(1)
  for height in 0..=130 { expect_sorted([height, height / 2, height], edit rng) }
  for height in [257, longest_column, longest_column + 1] { expect_sorted([3, height], edit rng) }
}
