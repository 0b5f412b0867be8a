// Projects the walls' edges into an axis's lanes.
//
// A position is blocked if the lane's low side is in a wall there, or if an edge with the wall on
// its high side lies within the lane there. The first gives a span from each edge that enters a
// wall across the low side to the next that leaves it, stretched to take in all that the lane holds
// of both edges. The second only adds something in the lane where an edge has its low end.

part of axis

// Returns each lane's blocked spans, sorted by their starts. They may overlap.
internal simd fn Axis.spans(self, outline: Outline, cell_size: Length) -> Spans {
  proved require every direction in Direction.all {
    every stroke in outline.strokes_going(direction) { @has_corners(stroke, cell_size) }
  }

  claim result.lane_count() == @lane_count
  claim every lane in 0..@lane_count { are_forward(result.lane(lane)) }

  // Each edge has put its starts and ends exactly where dividing would, and there are no others.
  claim every lane in 0..@lane_count {
    every position in 0..0xffff {
      depth_of(result.lane(lane), position)
        == @depth_from(outline.strokes(), cell_size, lane, position)
    }
  }

  slopes = Direction.all.map(direction => @slope_of(direction))

  // First count each lane's starts, as a change from the lane before. It has as many ends, because
  // outlines are closed.
  var changes = List<Int>.filled(@lane_count + 2, 0)
  for slope in slopes {
    if not slope.is_entering and not slope.is_underside { continue }
    for at, edge in outline.edges_going(slope.direction) {
      prove @has_corners(outline.strokes_going(slope.direction)[at], cell_size)
      it = @trace(edge, slope, cell_size)
      changes[if slope.is_underside { it.first_lane } else { it.first_crossed }] += 1
      changes[if slope.is_entering { it.end_lane } else { it.first_crossed }] -= 1
    }
  }

  var bounds = List<Size>.filled(@lane_count + 1, 0), size = 0
  for lane in 0..@lane_count {
    size += changes[lane]
    bounds[lane + 1] = bounds[lane] + size
  }

  var marks = Marks {
    items: List.filled(bounds[@lane_count], Span { start: 0, end: 0 }),
    starts: bounds,
    ends: bounds,
    bounds: proof_only(bounds),
    added: proof_only(bounds.map(_ => Added { starts: [], ends: [] })),
  }

  for done, slope in slopes {
    invariant marks.bounds == bounds
      and marks.are_from(self, outline.first_strokes(done), cell_size)

    spec strokes = outline.strokes_going(slope.direction)
    for at, edge in outline.edges_going(slope.direction) {
      invariant marks.bounds == bounds
      invariant marks.are_from(self, outline.first_strokes(done) + strokes[..at], cell_size)

      spec course = @course_of(strokes[at], cell_size)
      spec before = marks
      prove @has_corners(strokes[at], cell_size)
      marks.add(@trace(edge, slope, cell_size), slope, proof_only(course), proof_only(@lane_width))
      proof one_more_edge(
        marks,
        before,
        self,
        outline.first_strokes(done) + strokes[..at],
        strokes[at],
        cell_size,
      )
    }
  }

  if marks.starts[..@lane_count] != bounds[1..] or marks.ends != marks.starts {
    panic("outlines are closed")
  }

  proof marks_fill_their_lanes(marks)
  spec finished = marks
  var spans = Spans { items: marks.into_items(), bounds }
  spans.sort()

  // No proof covers the sort's order. A span that ran backward would leave free space blocked.
  if spans.items.count(span => span.end < span.start) > 0 { panic("sorting pairs up the marks") }

  prove every lane in 0..@lane_count {
    every position in 0..0xffff {
      depth_of(spans.lane(lane), position) == finished.added[lane].depth(position)
    }
  } by {
    prove are_same_marks(
      spans.lane(lane),
      finished.items[finished.bounds[lane]..finished.bounds[lane + 1]],
    )
  }

  spans
}

// What the edges that go in one direction have in common.
data Slope {
  direction: Direction,
  // Whether they enter a wall across a lane's low side, rather than leave one.
  is_entering: Bool,
  // Whether the wall is on their high side.
  is_underside: Bool,
  // How far one unit of an edge goes along the lanes and across them, from its low end.
  run: Component,
  rise: Component,
  // Multiplying a number by this, and dropping 48 bits, divides it exactly by `rise`, as long as
  // the quotient has 16 bits.
  inverse: u64,
  // How far along an edge goes in crossing one lane, times `rise` and `inverse`.
  step: u64,
}

fn Axis.slope_of(self, direction: Direction) -> Slope {
  claim @is_slope(result, direction)

  along = direction.columns * @cos + direction.rows * @sin
  across = direction.rows * @cos - direction.columns * @sin
  (run, rise) = if across < 0 { (-along, -across) } else { (along, across) }

  // An edge that's parallel to the lanes crosses no side, so any divisor will do.
  inverse = u64((1 << 48).ceil_div(max(rise, 1)))
  step = u64.wrap(run * @lane_width) *% inverse
  Slope { direction, is_entering: across < 0, is_underside: along > 0, run, rise, inverse, step }
}

// An edge's way through the lanes, which are first_lane..end_lane. It crosses the low side of those
// from first_crossed on.
data Trace {
  first_lane: Int,
  first_crossed: Int,
  end_lane: Int,
  // How far along the lanes its low and high ends are.
  low: Int,
  high: Int,
  // How far along it would cross the first lane's high side, times the slope's rise.
  crossing: Int,
}

inline fn Axis.trace(self, edge: Edge, slope: Slope, cell_size: Length) -> Trace {
  spec stroke = edge.stroke(slope.direction)
  spec course = @course_of(stroke, cell_size)
  proved require @is_slope(slope, slope.direction), @has_corners(stroke, cell_size)
  claim course.is_traced(result, slope, @lane_width)

  proof course_is_inside(self, stroke, cell_size)
  from = @project(edge.column * cell_size, edge.row * cell_size)
  length = Length(edge.length * cell_size)
  back = if slope.is_entering { length } else { 0 }
  low = Projected { along: from.along - back * slope.run, across: from.across - back * slope.rise }
  prove low.along == course.along and low.across == course.across
  (first_lane, first_crossed) = @sides_around(low.across)
  Trace {
    first_lane,
    first_crossed,
    end_lane: @sides_around(low.across + length * slope.rise).1,
    low: low.along,
    high: low.along + length * slope.run,
    crossing: low.along * slope.rise
      + ((first_lane + 1) * @lane_width * one - low.across) * slope.run,
  }
}

// Returns the nearest sides of lanes below and above a point. They're the same if it's on one.
inline fn Axis.sides_around(self, across: Int) -> (Int, Int) {
  spec lane_size = @lane_width * one
  claim if across < 1 << 33 {
    result == (across.floor_div(lane_size), across.ceil_div(lane_size))
  }

  lane = Int(@lane_at(u64(across) >> fraction_bits))
  (lane, lane + Int(lane * @lane_width * one < across))
}

// The spans so far, and where each lane's next start and next end go.
type Marks {
  items: List<Span>,
  starts: List<Size>,
  ends: List<Size>,
  bounds: ProofOnly<List<Size>>,
  added: ProofOnly<List<Added>>,
}
  claim @starts.size == @bounds.size and @ends.size == @bounds.size and @added.size == @bounds.size
  claim every lane, it in @added {
    @starts[lane] == @bounds[lane] + it.starts.size and @ends[lane] == @bounds[lane] + it.ends.size
  }
  // Nothing is overwritten, unless a lane has been given more than it has room for.
  claim if have_room(@bounds, @added) { are_stored(@items, @bounds, @added) }

inline fn Marks.into_items(take self) -> List<Span> { take @items }

inline fn Marks.add(
  edit self,
  trace: Trace,
  slope: Slope,
  course: ProofOnly<Course>,
  lane_width: ProofOnly<Length>,
) {
  proved require course.is_traced(trace, slope, lane_width)
  claim @bounds == old @bounds
  claim every lane in 0..@added.size {
    @added[lane] == (old @added)[lane].with_edge(course, lane, lane_width)
  }

  proof lanes_are_traced(course, trace, slope, lane_width)
  if trace.first_lane == trace.end_lane { return }

  // The edge enters a lane at its low end or at a side, and leaves at the next side or its high
  // end. These are rounded down for the start of a span, and up for the end. A crossing that's
  // beyond the edge may wrap, but it's never used, and stepping from it to a real one is exact.
  down = u64.wrap(trace.crossing >> fraction_bits) *% slope.inverse
  up = u64.wrap(((trace.crossing + one - 1) >> fraction_bits) + slope.rise - 1) *% slope.inverse
  (low_down, low_up) =
    (u16(trace.low >> fraction_bits), u16((trace.low + one - 1) >> fraction_bits))
  (high_down, high_up) =
    (u16(trace.high >> fraction_bits), u16((trace.high + one - 1) >> fraction_bits))

  if slope.is_underside and trace.first_lane < trace.first_crossed {
    is_last = trace.first_lane + 1 == trace.end_lane
    proof if not is_last {
      stepping_is_exact(course, trace, slope, lane_width, false, down, 0, 0)
      stepping_is_exact(course, trace, slope, lane_width, true, up, 0, 0)
    }

    @add_start(trace.first_lane, min(low_down, if is_last { high_down } else { u16(down >> 48) }))
    @add_end(trace.first_lane, max(low_up, if is_last { high_up } else { u16(up >> 48) }))
  }

  prove every lane in 0..@added.size {
    @added[lane]
      == if lane < trace.first_crossed {
        (old @added)[lane].with_edge(course, lane, lane_width)
      } else {
        (old @added)[lane]
      }
  }

  // Each lane that it crosses into takes whichever end of its part gives the longer span.
  takes_far_end = slope.is_entering == (slope.run < 0)
  hops = trace.first_crossed - trace.first_lane - Int(not takes_far_end)
  base = if slope.is_entering { down } else { up }
  first = base +% u64.wrap(hops) *% slope.step
  last = if takes_far_end {
    if slope.is_entering { high_down } else { high_up }
  } else {
    none
  }

  prove every lane in trace.first_crossed..trace.end_lane {
    stepped(trace, first, slope.step, last, lane)
      == if slope.is_entering {
        course.start_in(lane, lane_width)
      } else {
        course.end_in(lane, lane_width)
      }
  } by {
    marks_are_in_order(
      course,
      lane * lane_width * one,
      (lane + 1) * lane_width * one,
      not slope.is_entering,
    )
    if lane + 1 < trace.end_lane or not takes_far_end {
      stepping_is_exact(
        course,
        trace,
        slope,
        lane_width,
        not slope.is_entering,
        base,
        hops,
        lane - trace.first_crossed,
      )
    }
  }

  // Each call gets a loop of its own, with no test in it.
  if slope.is_entering {
    @add_each(trace, first, slope.step, last, are_starts: true)
  } else {
    @add_each(trace, first, slope.step, last, are_starts: false)
  }
}

inline fn Marks.add_each(
  edit self,
  trace: Trace,
  first: u64,
  step: u64,
  last: u16?,
  are_starts: Bool,
) {
  claim @bounds == old @bounds
  claim has_stepped(@added, old @added, trace, first, step, last, are_starts, trace.end_lane)

  var position = first
  for lane in trace.first_crossed..trace.end_lane {
    invariant position == (first + (lane - trace.first_crossed) * step).floor_mod(1 << 64)

    mark = if lane + 1 == trace.end_lane and last is some(at) { at } else { u16(position >> 48) }
    if are_starts { @add_start(lane, mark) } else { @add_end(lane, mark) }
    position +%= step
  }
}

inline fn Marks.add_start(edit self, lane: Int, position: u16) {
  claim @bounds == old @bounds and 0 <= lane < @added.size
  claim @added == (old @added).with_item_at(lane, (old @added)[lane].with_start(position))

  at = @starts[lane]
  (@items[at].start, @starts[lane]) = (Position(position), at + 1)
  @added = proof_only(@added.with_item_at(lane, @added[lane].with_start(position)))
  proof if have_room(@bounds, @added) { bounds_are_in_order(@bounds) }
}

inline fn Marks.add_end(edit self, lane: Int, position: u16) {
  claim @bounds == old @bounds and 0 <= lane < @added.size
  claim @added == (old @added).with_item_at(lane, (old @added)[lane].with_end(position))

  at = @ends[lane]
  (@items[at].end, @ends[lane]) = (Position(position), at + 1)
  @added = proof_only(@added.with_item_at(lane, @added[lane].with_end(position)))
  proof if have_room(@bounds, @added) { bounds_are_in_order(@bounds) }
}

// The claims above are written in terms of these definitions, which divide where the code
// multiplies.

// An edge in fixed-point units along the lanes and across them, from its low end.
spec data Course {
  along: Int,
  across: Int,
  run: Int,
  rise: Int,
  length: Int,
  is_entering: Bool,
  is_underside: Bool,
}

spec fn Course.high_along(self) -> Int { @along + @length * @run }
spec fn Course.high_across(self) -> Int { @across + @length * @rise }

spec fn Axis.course_of(self, stroke: Stroke, cell_size: Int) -> Course {
  along = stroke.direction.columns * @cos + stroke.direction.rows * @sin
  across = stroke.direction.rows * @cos - stroke.direction.columns * @sin
  low = if across < 0 { stroke.to() } else { stroke.from }
  Course {
    along: @along_of(low.column * cell_size, low.row * cell_size),
    across: @across_of(low.column * cell_size, low.row * cell_size),
    run: if across < 0 { -along } else { along },
    rise: across.abs(),
    length: stroke.length * cell_size,
    is_entering: across < 0,
    is_underside: along > 0,
  }
}

spec fn Axis.along_of(self, x: Int, y: Int) -> Int { x * @cos + y * @sin + @shift.along }
spec fn Axis.across_of(self, x: Int, y: Int) -> Int { y * @cos - x * @sin + @shift.across }

// The position at which an edge comes closest to a lane's side, rounded down or up.
spec fn Course.mark(self, side: Int, is_up: Bool) -> Int {
  opaque
  if side <= @across { return rounded_quotient(@along, one, is_up) }
  if side >= @high_across() or @rise <= 0 { return rounded_quotient(@high_along(), one, is_up) }
  rounded_quotient(@along * @rise + (side - @across) * @run, @rise * one, is_up)
}

spec fn rounded_quotient(n: Int, divisor: Int, is_up: Bool) -> Int {
  require divisor > 0

  if is_up { n.ceil_div(divisor) } else { n.floor_div(divisor) }
}

spec fn Course.start_in(self, lane: Int, lane_width: Int) -> Int? {
  (side, top) = (lane * lane_width * one, (lane + 1) * lane_width * one)
  if top <= @across or @high_across() <= side { return none }
  if not (if @across <= side { @is_entering } else { @is_underside }) { return none }
  min(@mark(side, false), @mark(top, false))
}

spec fn Course.end_in(self, lane: Int, lane_width: Int) -> Int? {
  (side, top) = (lane * lane_width * one, (lane + 1) * lane_width * one)
  if top <= @across or @high_across() <= side { return none }
  if not (if @across <= side { not @is_entering } else { @is_underside }) { return none }
  max(@mark(side, true), @mark(top, true))
}

spec fn Course.depth(self, lane: Int, lane_width: Int, position: Int) -> Int {
  opaque
  Int(@start_in(lane, lane_width) is some(start) and start <= position)
    - Int(@end_in(lane, lane_width) is some(end) and end <= position)
}

// How many more spans these edges start than end, up to a position of a lane.
pub spec fn Axis.depth_from(
  self,
  strokes: [Stroke],
  cell_size: Int,
  lane: Int,
  position: Int,
) -> Int {
  strokes.sum(stroke => @course_of(stroke, cell_size).depth(lane, @lane_width, position))
}

pub spec fn Axis.has_corners(self, stroke: Stroke, cell_size: Int) -> Bool {
  stroke.length > 0 and every corner in [stroke.from, stroke.to()] {
    0 <= corner.column * cell_size <= @extent.width
      and 0 <= corner.row * cell_size <= @extent.height
  }
}
