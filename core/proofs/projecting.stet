// Why stepping from lane to lane with wrapping products gives what dividing would, and why each
// mark is kept in its own lane.

part of axis

// The marks that a lane has been given.
spec data Added { starts: List<Int>, ends: List<Int> }

spec fn Added.with_start(self, position: Int?) -> Added {
  if position is some(it) { Added { starts: @starts + [it], ends: @ends } } else { self }
}

spec fn Added.with_end(self, position: Int?) -> Added {
  if position is some(it) { Added { starts: @starts, ends: @ends + [it] } } else { self }
}

spec fn Added.with_edge(self, course: Course, lane: Int, lane_width: Int) -> Added {
  @with_start(course.start_in(lane, lane_width)).with_end(course.end_in(lane, lane_width))
}

spec fn Added.depth(self, position: Int) -> Int {
  @starts.count(it => it <= position) - @ends.count(it => it <= position)
}

spec fn have_room(bounds: [Size], added: [Added]) -> Bool {
  added.size == bounds.size and every lane in 0..bounds.size - 1 {
    bounds[lane] + max(added[lane].starts.size, added[lane].ends.size) <= bounds[lane + 1]
  }
}

spec fn are_stored(items: [Span], bounds: [Size], added: [Added]) -> Bool {
  added.size == bounds.size and every lane in 0..bounds.size - 1 {
    (every k, start in added[lane].starts {
      bounds[lane] + k < items.size and items[bounds[lane] + k].start == start
    })
      and every k, end in added[lane].ends {
        bounds[lane] + k < items.size and items[bounds[lane] + k].end == end
      }
  }
}

spec fn Marks.are_from(self, axis: Axis, strokes: [Stroke], cell_size: Int) -> Bool {
  every lane, it in @added {
    every position in 0..0xffff {
      it.depth(position) == axis.depth_from(strokes, cell_size, lane, position)
    }
  }
}

spec fn stepped(trace: Trace, first: u64, step: u64, last: u16?, lane: Int) -> Int {
  if lane + 1 == trace.end_lane and last is some(at) { return at }
  (first + (lane - trace.first_crossed) * step).floor_mod(1 << 64) / (1 << 48)
}

spec fn has_stepped(
  added: [Added],
  before: [Added],
  trace: Trace,
  first: u64,
  step: u64,
  last: u16?,
  are_starts: Bool,
  end_lane: Int,
) -> Bool {
  added.size == before.size and every lane, it in added {
    mark: Int? = if trace.first_crossed <= lane < end_lane {
      stepped(trace, first, step, last, lane)
    } else {
      none
    }

    it == if are_starts { before[lane].with_start(mark) } else { before[lane].with_end(mark) }
  }
}

spec fn Axis.is_slope(self, slope: Slope, direction: Direction) -> Bool {
  course = @course_of(Stroke { from: Corner { column: 0, row: 0 }, direction, length: 0 }, 0)
  slope.direction == direction and course.has_slope(slope, @lane_width)
}

spec fn Course.has_slope(self, slope: Slope, lane_width: Int) -> Bool {
  slope.run == @run
    and slope.rise == @rise
    and slope.is_entering == @is_entering
    and slope.is_underside == @is_underside
    and slope.inverse == (1 << 48).ceil_div(max(@rise, 1))
    and slope.step == ((@run * lane_width).floor_mod(1 << 64) * slope.inverse).floor_mod(1 << 64)
}

spec fn Course.is_traced(self, trace: Trace, slope: Slope, lane_width: Int) -> Bool {
  lane_width > 0
    and @has_slope(slope, lane_width)
    and @rise >= 0
    and @length > 0
    and trace.first_lane == @across.floor_div(lane_width * one)
    and trace.first_crossed == @across.ceil_div(lane_width * one)
    and trace.end_lane == @high_across().ceil_div(lane_width * one)
    and trace.low == @along
    and trace.high == @high_along()
    and trace.crossing
      == @along * @rise + ((trace.first_lane + 1) * lane_width * one - @across) * @run
}

proof fn corner_is_inside(axis: Axis, x: Int, y: Int) {
  require 0 <= x <= axis.extent.width, 0 <= y <= axis.extent.height
  claim 0 <= axis.across_of(x, y) < 1 << 33
}

proof fn course_is_inside(axis: Axis, stroke: Stroke, cell_size: Int) {
  require axis.has_corners(stroke, cell_size)

  spec course = axis.course_of(stroke, cell_size)
  spec back = if course.is_entering { course.length } else { 0 }
  claim course.across < 1 << 33 and course.high_across() < 1 << 33
  claim course.along
    == axis.along_of(stroke.from.column * cell_size, stroke.from.row * cell_size)
      - back * course.run
  claim course.across
    == axis.across_of(stroke.from.column * cell_size, stroke.from.row * cell_size)
      - back * course.rise

  corner_is_inside(axis, stroke.from.column * cell_size, stroke.from.row * cell_size)
  corner_is_inside(axis, stroke.to().column * cell_size, stroke.to().row * cell_size)
  course_joins_corners(axis, stroke, cell_size)
}

proof fn course_joins_corners(axis: Axis, stroke: Stroke, cell_size: Int) {
  spec course = axis.course_of(stroke, cell_size)
  spec high = if course.is_entering { stroke.from } else { stroke.to() }
  claim course.high_along() == axis.along_of(high.column * cell_size, high.row * cell_size)
  claim course.high_across() == axis.across_of(high.column * cell_size, high.row * cell_size)
}

proof fn lanes_are_traced(course: Course, trace: Trace, slope: Slope, lane_width: Int) {
  require course.is_traced(trace, slope, lane_width)
  claim trace.first_lane <= trace.first_crossed <= min(trace.first_lane + 1, trace.end_lane)
  claim every lane: Int {
    (side, top) = (lane * lane_width * one, (lane + 1) * lane_width * one)
    (top <= course.across) == (lane < trace.first_lane)
      and (course.across <= side) == (lane >= trace.first_crossed)
      and (course.high_across() <= side) == (lane >= trace.end_lane)
      and (course.high_across() <= top) == (lane + 1 >= trace.end_lane)
  }
}

// `base` is the code's product for the first lane's high side. It hops to the first side that's
// wanted, and then takes some steps.
proof fn stepping_is_exact(
  course: Course,
  trace: Trace,
  slope: Slope,
  lane_width: Int,
  is_up: Bool,
  base: Int,
  hops: Int,
  steps: Int,
) {
  spec side = (trace.first_lane + 1 + hops + steps) * lane_width * one
  spec units = rounded_quotient(trace.crossing, one, is_up)
    + if is_up { course.rise - 1 } else { 0 }
  spec first = (base + hops.floor_mod(1 << 64) * slope.step).floor_mod(1 << 64)

  require course.is_traced(trace, slope, lane_width), course.across <= side < course.high_across()
  require base == (units.floor_mod(1 << 64) * slope.inverse).floor_mod(1 << 64)
  require 0 <= course.along <= 0xffff * one, 0 <= course.high_along() <= 0xffff * one

  claim (first + steps * slope.step).floor_mod(1 << 64) / (1 << 48) == course.mark(side, is_up)

  reach = course.along * course.rise + (side - course.across) * course.run
  n = units + (hops + steps) * (course.run * lane_width)
  reach_is_between(course, side)
  prove n == rounded_quotient(reach, one, is_up) + if is_up { course.rise - 1 } else { 0 }
  rounding_twice(reach, course.rise, is_up)
  inverse_divides(n, course.rise, slope.inverse)
  steps_wrap(units, course.run * lane_width, slope.inverse, slope.step, base, hops, steps)
  mark_is_reach(course, side, is_up)
}

proof fn steps_wrap(
  units: Int,
  stride: Int,
  inverse: Int,
  step: Int,
  base: Int,
  hops: Int,
  steps: Int,
) {
  require base == (units.floor_mod(1 << 64) * inverse).floor_mod(1 << 64)
  require step == (stride.floor_mod(1 << 64) * inverse).floor_mod(1 << 64)

  spec first = (base + hops.floor_mod(1 << 64) * step).floor_mod(1 << 64)
  claim (first + steps * step).floor_mod(1 << 64)
    == ((units + (hops + steps) * stride) * inverse).floor_mod(1 << 64)
}

proof fn inverse_divides(n: Int, rise: Int, inverse: Int) {
  require 0 < rise <= one, 0 <= n < one * rise, inverse == (1 << 48).ceil_div(rise)
  claim (n * inverse).floor_mod(1 << 64) / (1 << 48) == n / rise

  multiplying_divides(n, rise, inverse, 1 << 48)
}

proof fn rounding_twice(n: Int, divisor: Int, is_up: Bool) {
  require n >= 0, divisor > 0
  claim (rounded_quotient(n, one, is_up) + if is_up { divisor - 1 } else { 0 }) / divisor
    == rounded_quotient(n, divisor * one, is_up)
}

proof fn reach_is_between(course: Course, side: Int) {
  require course.rise > 0, course.across <= side <= course.high_across()

  spec reach = course.along * course.rise + (side - course.across) * course.run
  claim min(course.along, course.high_along()) * course.rise
    <= reach
    <= max(course.along, course.high_along()) * course.rise
}

// Beyond its ends, an edge comes closest at an end.
proof fn mark_is_reach(course: Course, side: Int, is_up: Bool) {
  require course.rise > 0, course.length > 0

  spec nearest = min(max(side, course.across), course.high_across())
  spec reach = course.along * course.rise + (nearest - course.across) * course.run
  claim course.mark(side, is_up) == rounded_quotient(reach, course.rise * one, is_up)

  unfold course.mark(side, is_up)
  rounding_cancels(course.along, course.rise, is_up)
  rounding_cancels(course.high_along(), course.rise, is_up)
}

proof fn rounding_cancels(n: Int, factor: Int, is_up: Bool) {
  require factor > 0
  claim rounded_quotient(n * factor, factor * one, is_up) == rounded_quotient(n, one, is_up)
}

proof fn marks_are_in_order(course: Course, side: Int, top: Int, is_up: Bool) {
  require course.across <= side < course.high_across(), side <= top, course.length > 0
  claim if course.run < 0 {
    course.mark(top, is_up) <= course.mark(side, is_up)
  } else {
    course.mark(side, is_up) <= course.mark(top, is_up)
  }

  nearest = min(top, course.high_across())
  mark_is_reach(course, side, is_up)
  mark_is_reach(course, top, is_up)
  mul_monotonic(side - course.across, nearest - course.across, course.run.abs())
}

proof fn one_more_edge(
  marks: Marks,
  before: Marks,
  axis: Axis,
  strokes: [Stroke],
  stroke: Stroke,
  cell_size: Int,
) {
  spec course = axis.course_of(stroke, cell_size)

  require before.are_from(axis, strokes, cell_size), marks.added.size == before.added.size
  require every lane, it in marks.added {
    it == before.added[lane].with_edge(course, lane, axis.lane_width)
  }

  claim marks.are_from(axis, strokes + [stroke], cell_size)

  prove every lane, it in marks.added {
    every position in 0..0xffff {
      it.depth(position)
        == before.added[lane].depth(position) + course.depth(lane, axis.lane_width, position)
    }
  }
}

proof fn bounds_are_in_order(bounds: [Size]) {
  require every lane in 0..bounds.size - 1 { bounds[lane] <= bounds[lane + 1] }
  claim every j in 0..bounds.size {
    every i in 0..j { bounds[i] <= bounds[j] }
  }

  if bounds.size > 1 { bounds_are_in_order(bounds[..bounds.size - 1]) }
}

proof fn marks_fill_their_lanes(marks: Marks) {
  spec (bounds, count) = (marks.bounds, marks.bounds.size - 1)

  require count >= 0,
    marks.starts[..count] == bounds[1..],
    marks.ends == marks.starts,
    marks.items.size == bounds[count]

  claim are_bounds(bounds, marks.items.size)
  claim every lane in 0..count {
    every position in 0..0xffff {
      depth_of(marks.items[bounds[lane]..bounds[lane + 1]], position)
        == marks.added[lane].depth(position)
    }
  }

  prove have_room(bounds, marks.added)
}
