import random

import ./sample_spans { spans_in }
import ./spans { Position }

fn spans_of(pairs: [(Position, Position)]) -> List<Span> {
  pairs.map(((start, end)) => Span { start, end })
}

fn crossings_after_pruning(spans: [Span]) -> List<u16> {
  var gaps = List<Gap>.filled(spans.size + 1, 0)
  count = prune(spans, edit gaps)
  ends = gaps[..count].flat_map(gap => [start_of(gap), stop_of(gap)].list())
  copy ends[1..ends.size - 1]
}

// The plain version: it walks over the unpruned spans a position at a time.
fn scan(spans: [Span], from: Int, step: Int) -> u32 {
  limit = Int(spans.map(span => span.end).max() else 0)
  var at = from
  while at >= 0 and (step < 0 or at < limit) {
    if spans.any(span => span.start <= at < span.end) { return u32((at - from).abs()) }
    at += step
  }

  nothing
}

fn Lanes.look(self, place: Place) -> Sight {
  Sight {
    ahead: u32(@distance(place, false) else nothing),
    behind: u32(@distance(place, true) else nothing),
  }
}

fn expect_plain_answers(lanes: [List<Span>], positions: [Position]) {
  packed = Lanes.of(spans_in(lanes), 1 + (positions.max() else 0))
  places = List.filled_by(lanes.size * positions.size, k => {
    Place { lane: u16(k % lanes.size), position: positions[k / lanes.size] }
  })

  var searches = Searches.new()
  searches.add(packed, places.size, k => places[min(k, places.size - 1)])
  searches.run(packed, packed)
  var sights = List.filled(places.size.round_up(vector_size), Sight { ahead: 0, behind: 0 })
  searches.add_sights(0, edit sights, (_, sight) => sight)
  for k, place in places {
    spans = lanes[place.lane]
    plain = Sight { ahead: scan(spans, place.position, 1), behind: scan(spans, place.position, -1) }
    expect packed.look(place) == plain
    expect sights[k] == plain
  }
}

test "pruning drops the crossings of spans that touch, overlap, nest or are empty" {
  spans = spans_of([(1, 3), (3, 5), (4, 9), (5, 6), (10, 10), (11, 12), (20, 15)])
  expect crossings_after_pruning(spans) == [1, 9, 11, 12]
  expect crossings_after_pruning([]).is_empty()
}

test "one search answers for both directions" {
  lanes = Lanes.of(spans_in([spans_of([(2, 4), (9, 10)]), []]), 13)
  expect lanes.look(Place { lane: 0, position: 0 }) == Sight { ahead: 2, behind: nothing }
  expect lanes.look(Place { lane: 0, position: 3 }) == Sight { ahead: 0, behind: 0 }
  expect lanes.look(Place { lane: 0, position: 4 }) == Sight { ahead: 5, behind: 1 }
  expect lanes.look(Place { lane: 0, position: 12 }) == Sight { ahead: nothing, behind: 3 }
  expect lanes.look(Place { lane: 1, position: 3 }) == Sight { ahead: nothing, behind: nothing }
}

type Near = u8 where it < 24
type FewLanes = List<List<(Near, Near)>> where it.size <= 4

test "pruned and packed lanes answer as a scan of the unpruned spans does" (drawn: FewLanes) {
  lanes = drawn.map(pairs => pairs.sorted().map(((start, end)) => Span { start, end }))
  expect_plain_answers(lanes, List.filled_by(26, i => Position(i)))
}

test "so do lanes of every length up to 200 crossings" {
  var rng = random.new(1)
  for count in 0..=100 {
    spans = List.filled_by(count, i => {
      Span { start: Position(4 * i + rng.below(2)), end: Position(4 * i + 2 + rng.below(2)) }
    })

    positions = List.filled_by(4 * count + 2, i => Position(i))
    expect_plain_answers([spans, spans_of([(1, 2)])], positions)
  }
}

test "so do the ends of the longest lane" {
  lanes = [spans_of([(0, 1)]), spans_of([(65_533, 65_534)]), spans_of([(0, 65_534)])]
  expect_plain_answers(lanes, [0, 1, 65_533, 65_534])
}

test "so do several bundles of uneven lanes, whose crossings come in clumps" (seed: u32) {
  var rng = random.new(seed)
  lanes = List.filled_by(1 + rng.below(3 * bundle_size), _ => {
    first = rng.below(200)
    List.filled_by(if rng.chance(0.2) { rng.below(50) } else { rng.below(3) }, i => {
      Span { start: Position(first + 2 * i), end: Position(first + 2 * i + 1) }
    })
  })

  expect_plain_answers(lanes, List.filled_by(8, _ => Position(rng.below(320))))
}

test "lanes can be packed even if they have no position to look from" {
  expect Lanes.of(spans_in([[]]), 0).directory == [1, 0]
}

// A row of evenly spaced posts, seen end on.
fn posts(count: Size) -> List<Span> {
  List.filled_by(count, i => Span { start: Position(2 * i), end: Position(2 * i + 1) })
}

test "one long lane among empty ones takes at most 16 times the room of its gaps" {
  spans = spans_in([posts(23_000)].list() + List.filled(45_999, List<Span>()))
  expect Lanes.of(spans, 46_000).size_in_bytes() <= 16 * 4 * (23_000 + 46_000)
}

test "however uneven the lanes are, the directory is no longer than their gaps" (seed: u32) {
  var rng = random.new(seed)
  (longest, rarity) = (1 << rng.below(12), 1 << rng.below(10))
  lanes = List.filled_by(1 + rng.below(1000), _ => {
    posts(if rng.below(rarity) == 0 { rng.below(longest) } else { 0 })
  })

  packed = Lanes.of(spans_in(lanes), u16(rng.between(2 * longest, 0xffff)))
  gap_count = lanes.sum(lane => lane.size + 1)

  // Even a single lane with one gap needs a length and a start.
  expect packed.directory.size <= max(gap_count, 2)
  expect packed.gaps.size <= bundle_size * gap_count + window
}
