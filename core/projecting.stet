// Projects the walls' edges into an axis's lanes.
//
// A position is blocked if the lane's low side is in a wall there, or if an edge with the wall on
// its high side lies within the lane there. The first gives a span from each edge that enters a
// wall across the low side to the next that leaves it, stretched to take in all that the lane holds
// of both edges. The second only adds something in the lane where an edge has its low end.

part of axis

// Returns each lane's blocked spans, sorted by their starts. They may overlap.
pub simd fn Axis.spans(self, outline: Outline, cell_size: Length) -> Spans {
  claim result.lane_count() == @lane_count

  slopes = Direction.all.map(direction => @slope_of(direction))

  // First count each lane's starts, as a change from the lane before. It has as many ends, because
  // outlines are closed.
  var changes = List<Int>.filled(@lane_count + 2, 0)
  for slope in slopes {
    if not slope.is_entering and not slope.is_underside { continue }
    for edge in outline.edges_going(slope.direction) {
      it = @trace(edge, slope, cell_size)
      changes[if slope.is_underside { it.first_lane } else { it.first_crossed }] += 1
      changes[if slope.is_entering { it.end_lane } else { it.first_crossed }] -= 1
    }
  }

  var bounds = List<Size>.filled(@lane_count + 1, 0), size = 0
  for lane in 0..@lane_count {
    size += changes[lane]
    bounds[lane + 1] = bounds[lane] + size
  }

  var marks = Marks {
    items: List.filled(bounds[@lane_count], Span { start: 0, end: 0 }),
    starts: bounds,
    ends: bounds,
  }

  for slope in slopes {
    for edge in outline.edges_going(slope.direction) {
      marks.add(@trace(edge, slope, cell_size), slope)
    }
  }

  if marks.starts[..@lane_count] != bounds[1..] or marks.ends != marks.starts {
    panic("outlines are closed")
  }

  var spans = Spans { items: take marks.items, bounds }
  spans.sort()
  spans
}

// What the edges that go in one direction have in common.
data Slope {
  direction: Direction,
  // Whether they enter a wall across a lane's low side, rather than leave one.
  is_entering: Bool,
  // Whether the wall is on their high side.
  is_underside: Bool,
  // How far one unit of an edge goes along the lanes and across them, from its low end.
  run: Component,
  rise: Component,
  // Multiplying a number by this, and dropping 48 bits, divides it exactly by `rise`, as long as
  // the quotient has 16 bits.
  inverse: u64,
  // How far along an edge goes in crossing one lane, times `rise` and `inverse`.
  step: u64,
}

fn Axis.slope_of(self, direction: Direction) -> Slope {
  along = direction.columns * @cos + direction.rows * @sin
  across = direction.rows * @cos - direction.columns * @sin
  (run, rise) = if across < 0 { (-along, -across) } else { (along, across) }

  // An edge that's parallel to the lanes crosses no side, so any divisor will do.
  inverse = u64((1 << 48).ceil_div(max(rise, 1)))
  step = u64.wrap(run * @lane_width) *% inverse
  Slope { direction, is_entering: across < 0, is_underside: along > 0, run, rise, inverse, step }
}

// An edge's way through the lanes, which are first_lane..end_lane. It crosses the low side of those
// from first_crossed on.
data Trace {
  first_lane: Int,
  first_crossed: Int,
  end_lane: Int,
  // How far along the lanes its low and high ends are.
  low: Int,
  high: Int,
  // How far along it would cross the first lane's high side, times the slope's rise.
  crossing: Int,
}

inline fn Axis.trace(self, edge: Edge, slope: Slope, cell_size: Length) -> Trace {
  from = @project(edge.column * cell_size, edge.row * cell_size)
  length = Length(edge.length * cell_size)
  back = if slope.is_entering { length } else { 0 }
  low = Projected { along: from.along - back * slope.run, across: from.across - back * slope.rise }
  (first_lane, first_crossed) = @sides_around(low.across)
  Trace {
    first_lane,
    first_crossed,
    end_lane: @sides_around(low.across + length * slope.rise).1,
    low: low.along,
    high: low.along + length * slope.run,
    crossing: low.along * slope.rise
      + ((first_lane + 1) * @lane_width * one - low.across) * slope.run,
  }
}

// Returns the nearest sides of lanes below and above a point. They're the same if it's on one.
inline fn Axis.sides_around(self, across: Int) -> (Int, Int) {
  lane = Int(@lane_at(u64(across) >> fraction_bits))
  (lane, lane + Int(lane * @lane_width * one < across))
}

// The spans so far, and where each lane's next start and next end go.
type Marks { items: List<Span>, starts: List<Size>, ends: List<Size> }

inline fn Marks.add(edit self, trace: Trace, slope: Slope) {
  if trace.first_lane == trace.end_lane { return }

  // The edge enters a lane at its low end or at a side, and leaves at the next side or its high
  // end. These are rounded down for the start of a span, and up for the end. A crossing that's
  // beyond the edge may wrap, but it's never used, and stepping from it to a real one is exact.
  down = u64.wrap(trace.crossing >> fraction_bits) *% slope.inverse
  up = u64.wrap(((trace.crossing + one - 1) >> fraction_bits) + slope.rise - 1) *% slope.inverse
  (low_down, low_up) =
    (u16(trace.low >> fraction_bits), u16((trace.low + one - 1) >> fraction_bits))
  (high_down, high_up) =
    (u16(trace.high >> fraction_bits), u16((trace.high + one - 1) >> fraction_bits))

  if slope.is_underside and trace.first_lane < trace.first_crossed {
    is_last = trace.first_lane + 1 == trace.end_lane
    @add_start(trace.first_lane, min(low_down, if is_last { high_down } else { u16(down >> 48) }))
    @add_end(trace.first_lane, max(low_up, if is_last { high_up } else { u16(up >> 48) }))
  }

  // Each lane that it crosses into takes whichever end of its part gives the longer span.
  takes_far_end = slope.is_entering == (slope.run < 0)
  first = (if slope.is_entering { down } else { up })
    +% u64.wrap(trace.first_crossed - trace.first_lane - Int(not takes_far_end)) *% slope.step
  if slope.is_entering {
    each_mark(
      trace,
      first,
      slope.step,
      if takes_far_end { high_down } else { none },
      (lane, at) => @add_start(lane, at),
    )
  } else {
    each_mark(
      trace,
      first,
      slope.step,
      if takes_far_end { high_up } else { none },
      (lane, at) => @add_end(lane, at),
    )
  }
}

inline fn each_mark(trace: Trace, first: u64, step: u64, last: u16?, add: fn(Int, u16)) {
  var position = first
  for lane in trace.first_crossed..trace.end_lane {
    add(
      lane,
      if lane + 1 == trace.end_lane and last is some(at) { at } else { u16(position >> 48) },
    )
    position +%= step
  }
}

inline fn Marks.add_start(edit self, lane: Int, position: u16) {
  at = @starts[lane]
  (@items[at].start, @starts[lane]) = (Position(position), at + 1)
}

inline fn Marks.add_end(edit self, lane: Int, position: u16) {
  at = @ends[lane]
  (@items[at].end, @ends[lane]) = (Position(position), at + 1)
}
