// Sorted crossing positions for a set of parallel lanes, and the search through them. There's no
// geometry here: a lane is just a row of positions, each of which is blocked or free.

import masks

pub type Position = u16 where it < 0xffff

// The positions in start..end are blocked.
pub data Span { start: Position, end: Position }

// Turns spans that are sorted by their starts into crossings, which alternately enter and leave a
// wall. Where spans touch or overlap, the crossings between them are redundant, and are dropped.
pub fn prune(spans: [Span]) -> List<u16> {
  require every i in 1..spans.size { spans[i - 1].start <= spans[i].start }
  claim are_in_order(result)

  // Exactly the same positions are blocked.
  claim every position: Int { is_inside(result, position) == is_covered(spans, position) }

  var crossings = List<u16>()
  for span in spans {
    if span.start >= span.end { continue }
    if crossings.last() is some(end) and span.start <= end {
      crossings[crossings.size - 1] = max(end, span.end)
    } else {
      crossings.push(span.start)
      crossings.push(span.end)
    }
  }

  crossings
}

// This is greater than any position, so a search stops at it without testing for the lane's end.
const fence: u16 = 0xffff

// A search halves its lane until this many crossings are left, and then compares them all at once.
const window = 32

// Lane i starts at crossings[starts[i]]. It has a fence on each side, which it shares with its
// neighbor. More fences follow the last lane, so that a window can start at any crossing.
pub type Lanes {
  starts: List<Index>,
  crossings: List<u16>,
  // Every search starts with the stride that the longest lane needs, so all take the same steps.
  first_stride: Stride,
}
  claim @starts.size > 0 and every start in @starts { start + window <= @crossings.size }
  claim every lane in 0..@starts.size - 1 {
    is_packed(@crossings, @starts[lane], @starts[lane + 1] - 1, 2 * @first_stride)
  }

// The largest map has fewer crossings than this, and a stride can be added without overflow.
type Index = u32 where it < 0xfff0_0000
type Stride = u32 where window / 2 <= it <= 0x8000 and it.is_power_of_two()

pub data Place { lane: u16, position: u16 }

// How many positions away the nearest blocked one is, in each direction along a lane. These aren't
// optional, so that they fit in vectors.
pub data Sight { ahead: u16, behind: u16 }

// The distance when no position is blocked. No real distance is this long.
pub const nothing: u16 = 0xffff

// Prunes each lane's spans, and packs what's left.
pub fn Lanes.of(lanes: [List<Span>]) -> Lanes {
  claim result.lane_count() == lanes.size
  claim every lane, spans in lanes {
    every position: Int {
      is_inside(result.lane(lane), position) == is_covered(spans, position)
    }
  }

  var starts: List<Index> = [1], crossings: List<u16> = [fence], first_stride: Stride = window / 2
  for at, spans in lanes {
    invariant starts.size == at + 1 and starts[at] == crossings.size and crossings.last() == fence
    invariant every lane in 0..at {
      is_packed(crossings, starts[lane], starts[lane + 1] - 1, 2 * first_stride)
    }

    invariant every lane in 0..at {
      every position: Int {
        is_inside(crossings[starts[lane]..starts[lane + 1] - 1], position)
          == is_covered(lanes[lane], position)
      }
    }

    kept = prune(spans)
    while 2 * Int(first_stride) <= kept.size { first_stride *= 2 }
    crossings.extend(kept)
    crossings.push(fence)
    starts.push(Index(crossings.size))
  }

  crossings.grow_by(window, fence)
  Lanes { starts, crossings, first_stride }
}

pub fn Lanes.size_in_bytes(self) -> Int { 4 * @starts.size + 2 * @crossings.size }

pub fn Lanes.look(self, place: Place) -> Sight {
  require place.lane < @starts.size - 1, place.position < fence
  claim is_plain_scan(@lane(place.lane), place.position, result.ahead, result.behind)
  claim never panics

  start = @starts[place.lane]
  end = @end_of(place.lane)

  // On a large map the lane is seldom in the cache, and this saves waiting for it at each step.
  for line in Int(start)..Int(end) by window { @crossings.prefetch(line) }

  var at = start, stride = @first_stride
  while stride >= window {
    invariant stride.is_power_of_two() and stride <= @first_stride
    invariant @brackets(place.lane, place.position, at, 2 * stride)

    at = @narrow(at, end, place.position, stride)
    stride /= 2
  }

  at = @settle(at, place.position)
  proof sight_is_right(self, place.lane, place.position, at)
  sight_of(at - start, @crossings[Int(at) - 1], @crossings[at], place.position)
}

// Does what look does for many places. Each step is taken by all the searches before the next
// begins, so that their reads from memory overlap.
pub simd fn Lanes.look_from_each(
  self,
  lanes: [u16],
  positions: [u16],
  edit ahead: [u16],
  edit behind: [u16],
) {
  require positions.size == lanes.size, ahead.size == lanes.size, behind.size == lanes.size
  require positions.all(position => position < fence)
  claim every k in 0..lanes.size {
    is_plain_scan(@lane(lanes[k]), positions[k], ahead[k], behind[k])
  }

  var starts = List<u32>.filled(lanes.size, 0), ends = List<u32>.filled(lanes.size, 0)
  var cursors = List<u32>.filled(lanes.size, 0), stride = @first_stride
  for k, lane in lanes {
    (starts[k], cursors[k], ends[k]) = (@starts[lane], @starts[lane], @end_of(lane))
  }

  while stride >= window {
    invariant stride.is_power_of_two() and stride <= @first_stride
    invariant every k in 0..lanes.size { @brackets(lanes[k], positions[k], cursors[k], 2 * stride) }

    for k, position in positions { cursors[k] = @narrow(cursors[k], ends[k], position, stride) }

    stride /= 2
  }

  // The results hold the two nearest crossings for now. In a loop of its own, settle isn't
  // vectorized, and the whole batch takes three times as long.
  for k, position in positions {
    invariant every j in 0..k {
      @brackets(lanes[j], positions[j], cursors[j], 1)
        and behind[j] == @crossings[cursors[j] - 1]
        and ahead[j] == @crossings[cursors[j]]
    }

    cursors[k] = @settle(cursors[k], position)
    (behind[k], ahead[k]) = (@crossings[Int(cursors[k]) - 1], @crossings[cursors[k]])
  }

  for k, position in positions {
    proof sight_is_right(self, lanes[k], position, cursors[k])
    sight = sight_of(cursors[k] -% starts[k], behind[k], ahead[k], position)
    (ahead[k], behind[k]) = (sight.ahead, sight.behind)
  }
}

// Returns the index of the fence after a lane.
inline fn Lanes.end_of(self, lane: u16) -> u32 { @starts[Int(lane) + 1] - 1 }

// One step of the binary search: skips `stride` crossings if none of them is past the position.
inline fn Lanes.narrow(self, at: u32, end: u32, position: u16, stride: u32) -> u32 {
  next = at +% stride
  if @crossings[min(next -% 1, end)] <= position { next } else { at }
}

// The last step: finds the first crossing that's past the position, which is within a window.
inline fn Lanes.settle(self, at: u32, position: u16) -> u32 {
  near = @crossings[at..Int(at) + window]
  at +% u32(masks.first_set_bit(masks.bitmask_x32(k => near[k] > position)))
}

// After an odd number of crossings, the position is in a wall. Otherwise the previous crossing is
// one past a wall's last position, and the next is a wall's first.
inline fn sight_of(passed: u32, previous: u16, next: u16, position: u16) -> Sight {
  ahead = if next == fence { nothing } else { next -% position }
  behind = if previous == fence { nothing } else { position -% previous +% 1 }
  is_free = (passed & 1) == 0
  Sight { ahead: if is_free { ahead } else { 0 }, behind: if is_free { behind } else { 0 } }
}

// The claims above are written in terms of these definitions, which are never compiled.

pub spec fn is_covered(spans: [Span], position: Int) -> Bool {
  any span in spans { span.start <= position < span.end }
}

pub spec fn is_inside(crossings: [u16], position: Int) -> Bool {
  any pair in 0..crossings.size / 2 { crossings[2 * pair] <= position < crossings[2 * pair + 1] }
}

// They come in pairs, and each is past the ones before it, so none is redundant.
spec fn are_in_order(crossings: [u16]) -> Bool {
  crossings.size % 2 == 0 and every j in 0..crossings.size {
    crossings[j] < fence and every i in 0..j { crossings[i] < crossings[j] }
  }
}

pub spec fn Lanes.lane_count(self) -> Int { @starts.size - 1 }

pub spec fn Lanes.lane(self, lane: Int) -> [u16] {
  require 0 <= lane < @lane_count()

  @crossings[@starts[lane]..@starts[lane + 1] - 1]
}

// A lane of fewer than `limit` crossings lies at start..end, between two fences.
spec fn is_packed(crossings: [u16], start: Int, end: Int, limit: Int) -> Bool {
  1 <= start <= end < crossings.size
    and end - start < limit
    and crossings[start - 1] == fence
    and crossings[end] == fence
    and are_in_order(crossings[start..end])
}

// The first crossing or fence past the position is one of the `reach` that start at `at`.
spec fn Lanes.brackets(self, lane: Int, position: Int, at: Int, reach: Int) -> Bool {
  0 <= lane < @lane_count()
    and reach > 0
    and @starts[lane] <= at < @starts[lane + 1]
    and (at == @starts[lane] or @crossings[at - 1] <= position)
    and @crossings[min(at + reach, @starts[lane + 1]) - 1] > position
}

// In each direction, the way is free up to the distance given, and blocked there unless that's
// `nothing`, which reaches past both ends of any lane.
pub spec fn is_plain_scan(crossings: [u16], position: Int, ahead: Int, behind: Int) -> Bool {
  (ahead == nothing or is_inside(crossings, position + ahead))
    and (behind == nothing or is_inside(crossings, position - behind))
    and every other: Int {
      if position <= other < position + ahead or position - behind < other <= position {
        not is_inside(crossings, other)
      }
    }
}

proof fn sight_is_right(lanes: Lanes, lane: Int, position: u16, at: u32) {
  require lanes.brackets(lane, position, at, 1)

  spec sight =
    sight_of(at -% lanes.starts[lane], lanes.crossings[at - 1], lanes.crossings[at], position)
  claim is_plain_scan(lanes.lane(lane), position, sight.ahead, sight.behind)
}
