// Why a position that has no wall in it is free.
//
// An edge has a wall beside it, so none passes through such a position. Each therefore adds exactly
// as much to the position's depth as it does to the count of crossings in winding.stet. And for a
// spot that isn't in a wall, that count is zero.

part of axis

// Whether no spot of a position is in a wall.
pub spec fn Axis.is_clear(self, lane: Int, position: Int, grid: Grid, cell_size: Int) -> Bool {
  opaque
  every spot: Spot {
    not (spot.is_in_wall(grid, cell_size) and @holds(lane, position, spot))
  }
}

pub proof fn clear_positions_have_no_depth(
  axis: Axis,
  outline: Outline,
  grid: Grid,
  cell_size: Int,
  lane: Int,
  position: Int,
) {
  require outline.is_outline_of(grid), cell_size > 0, axis.is_clear(lane, position, grid, cell_size)
  claim axis.depth_from(outline.strokes(), cell_size, lane, position) == 0

  // This spot may be on one of the grid's lines. A nudge takes it off, and keeps it in the
  // position.
  spot = axis.spot_inside(lane, position)
  nudge_is_held(axis, lane, position, spot, 1, 1)
  clear_spot_has_no_depth(axis, outline, grid, cell_size, lane, position, nudged(spot, 1, 1))
}

proof fn clear_spot_has_no_depth(
  axis: Axis,
  outline: Outline,
  grid: Grid,
  cell_size: Int,
  lane: Int,
  position: Int,
  spot: Spot,
) {
  spec size = cell_size * spot.scale

  require outline.is_outline_of(grid), cell_size > 0, axis.is_clear(lane, position, grid, cell_size)
  require spot.scale > 0, size > 0, spot.x.floor_mod(size) != 0, spot.y.floor_mod(size) != 0
  require axis.holds(lane, position, spot)

  claim axis.depth_from(outline.strokes(), cell_size, lane, position) == 0

  (column, row) = (spot.x.floor_div(size), spot.y.floor_div(size))
  prove not spot.is_in_wall(grid, cell_size)

  outline_is_closed(outline, grid, corner => region_of(axis, cell_size, lane, spot, corner))
  outline_encloses_walls(outline, grid, column, row)
  strokes_have_length(outline, grid)
  strokes_are_beside_walls(outline, grid)
  depths_add_up_exactly(axis, outline.strokes(), grid, cell_size, lane, position, spot)
}

proof fn depths_add_up_exactly(
  axis: Axis,
  strokes: [Stroke],
  grid: Grid,
  cell_size: Int,
  lane: Int,
  position: Int,
  spot: Spot,
) {
  spec size = cell_size * spot.scale

  require cell_size > 0, axis.is_clear(lane, position, grid, cell_size)
  require spot.scale > 0, size > 0, spot.x.floor_mod(size) != 0, spot.y.floor_mod(size) != 0
  require axis.holds(lane, position, spot)
  require every stroke in strokes { stroke.length > 0 and stroke.is_beside_walls(grid) }

  claim axis.depth_from(strokes, cell_size, lane, position)
    == strokes.sum(it => it.passes(spot.x.floor_div(size), spot.y.floor_div(size)))
      + strokes.sum(it => region_of(axis, cell_size, lane, spot, it.from))
      - strokes.sum(it => region_of(axis, cell_size, lane, spot, it.to()))

  if strokes.size > 0 {
    last = strokes[strokes.size - 1]
    depths_add_up_exactly(axis, strokes[..strokes.size - 1], grid, cell_size, lane, position, spot)
    stroke_adds_enough(axis, last, cell_size, lane, position, spot)
    if axis.course_of(last, cell_size).meets(lane, axis.lane_width, position) {
      edges_miss_clear_positions(axis, last, grid, cell_size, lane, position)
    }
  }
}

// Half a unit in from a position's back and from its low side.
spec fn Axis.spot_inside(self, lane: Int, position: Int) -> Spot {
  opaque
  along = position * one + one / 2 - @shift.along
  across = lane * @lane_width * one + one / 2 - @shift.across
  Spot {
    x: along * @cos - across * @sin,
    y: along * @sin + across * @cos,
    scale: @cos * @cos + @sin * @sin,
  }
}

// Like `holds`, but the spot isn't on the position's border.
spec fn Axis.surrounds(self, lane: Int, position: Int, spot: Spot) -> Bool {
  spot.scale > 0
    and position * one * spot.scale < @along_to(spot) < (position + 1) * one * spot.scale
    and lane * @lane_width * one * spot.scale
      < @across_to(spot)
      < (lane + 1) * @lane_width * one * spot.scale
}

// A step that's this much finer than a spot's scale can't take it over a position's border.
const fineness = 4 * one

spec fn nudged(spot: Spot, right: Int, down: Int) -> Spot {
  Spot { x: spot.x * fineness + right, y: spot.y * fineness + down, scale: spot.scale * fineness }
}

proof fn nudge_is_held(axis: Axis, lane: Int, position: Int, spot: Spot, right: Int, down: Int) {
  require axis.surrounds(lane, position, spot), right == 1 or right == -1, down == 1 or down == -1
  claim axis.holds(lane, position, nudged(spot, right, down))
}

proof fn nudge_is_in_cell(at: Int, size: Int, line: Int, way: Int) {
  require size > 0, line * size <= at <= (line + 1) * size
  require way == if at < (line + 1) * size { 1 } else { -1 }
  claim (at * fineness + way).floor_div(size * fineness) == line
  claim (at * fineness + way).floor_mod(size * fineness) != 0
}

spec fn is_on_cell(spot: Spot, cell: Corner, cell_size: Int) -> Bool {
  size = cell_size * spot.scale
  cell.column * size <= spot.x <= (cell.column + 1) * size
    and cell.row * size <= spot.y <= (cell.row + 1) * size
}

// Even a wall's border can't be inside a clear position, since a nudge would take it into the wall.
proof fn clear_of_borders(
  axis: Axis,
  lane: Int,
  position: Int,
  grid: Grid,
  cell_size: Int,
  spot: Spot,
  cell: Corner,
) {
  require cell_size > 0, axis.surrounds(lane, position, spot), is_on_cell(spot, cell, cell_size)
  require grid.has_wall(cell.column, cell.row)
  claim not axis.is_clear(lane, position, grid, cell_size)

  size = cell_size * spot.scale
  right = if spot.x < (cell.column + 1) * size { 1 } else { -1 }
  down = if spot.y < (cell.row + 1) * size { 1 } else { -1 }
  nudge_is_held(axis, lane, position, spot, right, down)
  nudge_is_in_cell(spot.x, size, cell.column, right)
  nudge_is_in_cell(spot.y, size, cell.row, down)
}

// Whether a position is between an edge's marks in a lane.
spec fn Course.meets(self, lane: Int, lane_width: Int, position: Int) -> Bool {
  (side, top) = (lane * lane_width * one, (lane + 1) * lane_width * one)
  @across < top
    and side < @high_across()
    and min(@mark(side, false), @mark(top, false)) <= position
    and position < max(@mark(side, true), @mark(top, true))
}

// The point that's steps / parts units along an edge, from its low end.
spec data Fraction { steps: Int, parts: Int }

// A line has the value base + at * slope. If it reaches into low..high somewhere in from..to, this
// is such a place.
spec fn place_within(from: Int, base: Int, slope: Int, low: Int, high: Int) -> Fraction {
  if slope == 0 { return Fraction { steps: 2 * from + 1, parts: 2 } }
  entry = if slope > 0 { low - base } else { base - high }
  Fraction { steps: 2 * max(from * slope.abs(), entry) + 1, parts: 2 * slope.abs() }
}

proof fn place_is_within(from: Int, to: Int, base: Int, slope: Int, low: Int, high: Int) {
  spec it = place_within(from, base, slope, low, high)

  require from < to, low < high
  require base + min(from * slope, to * slope) < high, low < base + max(from * slope, to * slope)

  claim it.parts > 0 and from * it.parts < it.steps < to * it.parts
  claim low * it.parts < base * it.parts + it.steps * slope < high * it.parts

  mul_monotonic(from + 1, to, slope.abs())
  if slope > 0 { mul_monotonic(2 * base + it.steps, 2 * high - 1, slope) }
}

spec fn Course.is_inside_at(self, it: Fraction, side: Int, top: Int, position: Int) -> Bool {
  it.parts > 0
    and 0 < it.steps < @length * it.parts
    and side * it.parts < @across * it.parts + it.steps * @rise < top * it.parts
    and position * one * it.parts
      < @along * it.parts + it.steps * @run
      < (position + 1) * one * it.parts
}

// A point of the edge that's strictly inside a position that it meets.
spec fn Course.point_in(self, side: Int, position: Int) -> Fraction {
  opaque
  (back, front) = (position * one, (position + 1) * one)
  if @rise <= 0 { return place_within(0, @along, @run, back, front) }
  it = place_within(max(side - @across, 0), @along * @rise, @run, back * @rise, front * @rise)
  Fraction { steps: it.steps, parts: it.parts * @rise }
}

proof fn rounding_is_tight(n: Int, factor: Int, position: Int) {
  require factor > 0
  claim (rounded_quotient(n, factor * one, false) <= position)
    == (n < (position + 1) * one * factor)
  claim (position < rounded_quotient(n, factor * one, true)) == (position * one * factor < n)
}

// An edge's marks are no further apart than they have to be.
proof fn course_has_point_in(course: Course, lane: Int, lane_width: Int, position: Int) {
  spec (side, top) = (lane * lane_width * one, (lane + 1) * lane_width * one)

  require course.length > 0,
    course.rise >= 0,
    lane_width > 0,
    course.meets(lane, lane_width, position)

  claim course.is_inside_at(course.point_in(side, position), side, top, position)

  if course.rise > 0 {
    slanted_has_point_in(course, side, top, position)
  } else {
    (back, front) = (position * one, (position + 1) * one)
    place_is_within(0, course.length, course.along, course.run, back, front)
  }
}

proof fn slanted_has_point_in(course: Course, side: Int, top: Int, position: Int) {
  require course.length > 0, course.rise > 0, side < top
  require course.across < top, side < course.high_across()
  require min(course.mark(side, false), course.mark(top, false)) <= position
  require position < max(course.mark(side, true), course.mark(top, true))
  claim course.is_inside_at(course.point_in(side, position), side, top, position)

  (from, to) = (max(side - course.across, 0), min(top, course.high_across()) - course.across)
  base = course.along * course.rise
  (low, high) = (position * one * course.rise, (position + 1) * one * course.rise)
  prove base + min(from * course.run, to * course.run) < high
      and low < base + max(from * course.run, to * course.run) by {
    mark_is_reach(course, side, false)
    mark_is_reach(course, side, true)
    mark_is_reach(course, top, false)
    mark_is_reach(course, top, true)
    rounding_is_tight(base + from * course.run, course.rise, position)
    rounding_is_tight(base + to * course.run, course.rise, position)
  }

  place_is_within(from, to, base, course.run, low, high)
  it = place_within(from, base, course.run, low, high)
  mul_monotonic(to, course.length * course.rise, it.parts)
  mul_monotonic(side - course.across, from, it.parts)
  mul_nonnegative(from, it.parts)
  mul_monotonic(course.across * it.parts + it.steps + 1, top * it.parts, course.rise)
}

// The spot that's steps / parts units from a stroke's start.
spec fn spot_on(stroke: Stroke, cell_size: Int, steps: Int, parts: Int) -> Spot {
  Spot {
    x: stroke.from.column * cell_size * parts + steps * stroke.direction.columns,
    y: stroke.from.row * cell_size * parts + steps * stroke.direction.rows,
    scale: parts,
  }
}

proof fn spot_is_on_cell_beside(stroke: Stroke, cell_size: Int, steps: Int, parts: Int) {
  spec step = steps.floor_div(cell_size * parts)

  require cell_size > 0,
    parts > 0,
    cell_size * parts > 0,
    0 < steps < stroke.length * cell_size * parts

  claim 0 <= step < stroke.length
  claim is_on_cell(spot_on(stroke, cell_size, steps, parts), stroke.cell_beside(step), cell_size)
}

proof fn spot_is_on_course(axis: Axis, stroke: Stroke, cell_size: Int, it: Fraction) {
  spec course = axis.course_of(stroke, cell_size)
  spec steps = if course.is_entering { course.length * it.parts - it.steps } else { it.steps }
  spec spot = spot_on(stroke, cell_size, steps, it.parts)
  claim axis.along_to(spot) == course.along * it.parts + it.steps * course.run
  claim axis.across_to(spot) == course.across * it.parts + it.steps * course.rise
}

proof fn edges_miss_clear_positions(
  axis: Axis,
  stroke: Stroke,
  grid: Grid,
  cell_size: Int,
  lane: Int,
  position: Int,
) {
  spec course = axis.course_of(stroke, cell_size)

  require cell_size > 0, stroke.length > 0, stroke.is_beside_walls(grid)
  require course.meets(lane, axis.lane_width, position)

  claim not axis.is_clear(lane, position, grid, cell_size)

  course_has_point_in(course, lane, axis.lane_width, position)
  it = course.point_in(lane * axis.lane_width * one, position)
  steps = if course.is_entering { course.length * it.parts - it.steps } else { it.steps }
  spot = spot_on(stroke, cell_size, steps, it.parts)
  spot_is_on_course(axis, stroke, cell_size, it)
  spot_is_on_cell_beside(stroke, cell_size, steps, it.parts)
  cell = stroke.cell_beside(steps.floor_div(cell_size * it.parts))
  clear_of_borders(axis, lane, position, grid, cell_size, spot, cell)
}
