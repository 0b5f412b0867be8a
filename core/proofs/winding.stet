// Why a position that has any wall in it is blocked.
//
// Take a spot in a wall, and a path to it that comes along its lane's low side and then turns to
// cross the lane. The path enters one more edge than it leaves, just as one along the spot's row of
// the grid does, because the outline is closed. And each edge adds at least as much to the depth of
// the spot's position as it does to that count.

part of axis

pub proof fn walls_are_blocked(
  axis: Axis,
  outline: Outline,
  grid: Grid,
  cell_size: Int,
  lane: Int,
  position: Int,
  spot: Spot,
) {
  require outline.is_outline_of(grid), cell_size > 0
  require axis.extent.width == grid.width * cell_size, axis.extent.height == grid.height * cell_size
  require spot.is_in_wall(grid, cell_size), axis.holds(lane, position, spot)
  claim 0 <= lane < axis.lane_count and 0 <= position < axis.position_count
  claim axis.depth_from(outline.strokes(), cell_size, lane, position) > 0

  size = cell_size * spot.scale
  (column, row) = (spot.x.floor_div(size), spot.y.floor_div(size))
  spot_is_inside(axis, lane, position, spot)

  outline_is_closed(outline, grid, corner => region_of(axis, cell_size, lane, spot, corner))
  outline_encloses_walls(outline, grid, column, row)
  strokes_have_length(outline, grid)
  depths_add_up(axis, outline.strokes(), cell_size, lane, position, spot)
}

proof fn spot_is_inside(axis: Axis, lane: Int, position: Int, spot: Spot) {
  spec (width, height) = (axis.extent.width * spot.scale, axis.extent.height * spot.scale)

  require spot.scale > 0, 0 < spot.x < width, 0 < spot.y < height, axis.holds(lane, position, spot)

  claim 0 <= lane < axis.lane_count and 0 <= position < axis.position_count

  (cos, sin) = (axis.cos, axis.sin)
  (ahead, aside) = if cos < 0 {
    (0, 0)
  } else {
    (axis.extent.width * cos, axis.extent.height * cos)
  }

  mul_nonnegative(axis.extent.width * cos - ahead + axis.shift.along, spot.scale)
  mul_monotonic(
    ahead + axis.extent.height * sin + axis.shift.along,
    axis.position_count * one,
    spot.scale,
  )
  mul_nonnegative(
    axis.extent.height * cos - aside - axis.extent.width * sin + axis.shift.across,
    spot.scale,
  )
  mul_monotonic(aside + axis.shift.across, axis.lane_count * axis.lane_width * one, spot.scale)
  prove 0 <= axis.across_to(spot) < axis.lane_count * (axis.lane_width * one * spot.scale)
}

// The two paths cut the plane into regions. A stroke that crosses one path and not the other goes
// from one region to the next.
spec fn region_of(axis: Axis, cell_size: Int, lane: Int, spot: Spot, corner: Corner) -> Int {
  opaque
  (x, y) = (corner.column * cell_size, corner.row * cell_size)
  (along, across) = (axis.along_of(x, y), axis.across_of(x, y))
  is_higher = across * spot.scale > axis.across_to(spot)
  Int(is_higher and y * spot.scale < spot.y) + Int(
    not is_higher
      and lane * axis.lane_width * one < across
      and along * spot.scale <= axis.along_to(spot)
  )
}

proof fn depths_add_up(
  axis: Axis,
  strokes: [Stroke],
  cell_size: Int,
  lane: Int,
  position: Int,
  spot: Spot,
) {
  spec size = cell_size * spot.scale

  require cell_size > 0,
    spot.scale > 0,
    size > 0,
    spot.x.floor_mod(size) != 0,
    spot.y.floor_mod(size) != 0
  require axis.holds(lane, position, spot), every stroke in strokes { stroke.length > 0 }

  claim axis.depth_from(strokes, cell_size, lane, position)
    >= strokes.sum(it => it.passes(spot.x.floor_div(size), spot.y.floor_div(size)))
      + strokes.sum(it => region_of(axis, cell_size, lane, spot, it.from))
      - strokes.sum(it => region_of(axis, cell_size, lane, spot, it.to()))

  if strokes.size > 0 {
    depths_add_up(axis, strokes[..strokes.size - 1], cell_size, lane, position, spot)
    stroke_adds_enough(axis, strokes[strokes.size - 1], cell_size, lane, position, spot)
  }
}

proof fn stroke_adds_enough(
  axis: Axis,
  stroke: Stroke,
  cell_size: Int,
  lane: Int,
  position: Int,
  spot: Spot,
) {
  spec size = cell_size * spot.scale

  require cell_size > 0,
    spot.scale > 0,
    size > 0,
    spot.x.floor_mod(size) != 0,
    spot.y.floor_mod(size) != 0
  require axis.holds(lane, position, spot), stroke.length > 0

  spec course = axis.course_of(stroke, cell_size)
  spec crossings = stroke.passes(spot.x.floor_div(size), spot.y.floor_div(size))
    + region_of(axis, cell_size, lane, spot, stroke.from)
    - region_of(axis, cell_size, lane, spot, stroke.to())
  claim course.depth(lane, axis.lane_width, position) >= crossings
  claim course.meets(lane, axis.lane_width, position)
    or course.depth(lane, axis.lane_width, position) == crossings

  target = Target { along: axis.along_to(spot), across: axis.across_to(spot), scale: spot.scale }
  (from, to) = (stroke.from, stroke.to())
  (start, end) = (offset_of(from, size, spot), offset_of(to, size, spot))
  offset_has_sign(from.column, size, spot.x)
  offset_has_sign(from.row, size, spot.y)
  offset_has_sign(to.row, size, spot.y)
  offset_has_sign(to.column, size, spot.x)
  course_joins_corners(axis, stroke, cell_size)
  course_adds_enough(course, lane, axis.lane_width, position, target)
  offsets_are_projected(axis, stroke, cell_size, spot)
  rays_cross_alike(axis.cos, axis.sin, start, end)

  // These put the stroke's passes and regions in the terms that the lemmas above use.
  prove stroke.passes(spot.x.floor_div(size), spot.y.floor_div(size))
    == if start.x == end.x and start.x < 0 { Int(end.y < 0) - Int(start.y < 0) } else { 0 }
  region_is_split(axis, cell_size, lane, spot, from)
  region_is_split(axis, cell_size, lane, spot, to)
}

proof fn region_is_split(axis: Axis, cell_size: Int, lane: Int, spot: Spot, corner: Corner) {
  spec (x, y) = (corner.column * cell_size, corner.row * cell_size)
  spec offset = offset_of(corner, cell_size * spot.scale, spot)
  spec target = Target {
    along: axis.along_to(spot),
    across: axis.across_to(spot),
    scale: spot.scale,
  }

  claim region_of(axis, cell_size, lane, spot, corner)
    == Int(offset.is_higher(axis.cos, axis.sin) and offset.y < 0) + Int(
      lane * axis.lane_width * one < axis.across_of(x, y)
        and target.is_over(axis.across_of(x, y))
        and target.is_past(axis.along_of(x, y))
    )
}

proof fn offset_has_sign(line: Int, size: Int, at: Int) {
  require size > 0, at.floor_mod(size) != 0
  claim line * size != at and (line * size < at) == (line <= at.floor_div(size))
}

// A corner's place in the grid, from a spot and at its scale.
spec data Offset { x: Int, y: Int }

spec fn offset_of(corner: Corner, size: Int, spot: Spot) -> Offset {
  Offset { x: corner.column * size - spot.x, y: corner.row * size - spot.y }
}

spec fn Offset.is_higher(self, cos: Int, sin: Int) -> Bool { @y * cos > @x * sin }

// Whether an edge's line meets the axis through the spot behind it.
spec fn Offset.is_behind(self, cos: Int, is_upright: Bool) -> Bool {
  if is_upright { (@x < 0) == (cos > 0) } else { @y < 0 }
}

// Compares the way to the spot along the axis with the way along its row.
proof fn rays_cross_alike(cos: Int, sin: Int, from: Offset, to: Offset) {
  require sin >= 0, cos != 0 or sin != 0, from.x != 0, from.y != 0, to.x != 0, to.y != 0
  require (from.x == to.x) != (from.y == to.y)

  spec is_upright = from.x == to.x
  claim (if from.is_behind(cos, is_upright) {
    Int(from.is_higher(cos, sin)) - Int(to.is_higher(cos, sin))
  } else {
    0
  })
    == Int(from.is_higher(cos, sin) and from.y < 0)
      - Int(to.is_higher(cos, sin) and to.y < 0)
      + if is_upright and from.x < 0 { Int(to.y < 0) - Int(from.y < 0) } else { 0 }
}

proof fn product_has_sign(a: Int, b: Int) {
  claim (a * b > 0) == ((a > 0 and b > 0) or (a < 0 and b < 0))
  claim (a * b == 0) == (a == 0 or b == 0)
}

proof fn offsets_are_projected(axis: Axis, stroke: Stroke, cell_size: Int, spot: Spot) {
  spec size = cell_size * spot.scale
  spec course = axis.course_of(stroke, cell_size)
  spec target = Target {
    along: axis.along_to(spot),
    across: axis.across_to(spot),
    scale: spot.scale,
  }

  spec (from, to) = (offset_of(stroke.from, size, spot), offset_of(stroke.to(), size, spot))

  require size > 0, stroke.length > 0, from.x != 0, from.y != 0

  claim (from.x == to.x) == (stroke.direction.rows != 0)
    and (from.y == to.y) == (stroke.direction.rows == 0)
  claim from.is_higher(axis.cos, axis.sin)
    == (axis.across_of(stroke.from.column * cell_size, stroke.from.row * cell_size) * spot.scale
      > target.across)
  claim to.is_higher(axis.cos, axis.sin)
    == (axis.across_of(stroke.to().column * cell_size, stroke.to().row * cell_size) * spot.scale
      > target.across)
  claim course.rise == 0
    or (course.lead(target, target.across) <= 0) == from.is_behind(axis.cos, from.x == to.x)

  norm = axis.cos * axis.cos + axis.sin * axis.sin
  side = from.x * stroke.direction.rows - from.y * stroke.direction.columns
  lead_is_offset(axis, stroke, cell_size, spot)
  product_has_sign(side, norm)
}

proof fn lead_is_offset(axis: Axis, stroke: Stroke, cell_size: Int, spot: Spot) {
  spec course = axis.course_of(stroke, cell_size)
  spec target = Target {
    along: axis.along_to(spot),
    across: axis.across_to(spot),
    scale: spot.scale,
  }

  spec from = offset_of(stroke.from, cell_size * spot.scale, spot)
  spec lead = (from.x * stroke.direction.rows - from.y * stroke.direction.columns)
    * (axis.cos * axis.cos + axis.sin * axis.sin)
  claim course.lead(target, target.across) == if course.is_entering { -lead } else { lead } by {
    unfold course.lead(target, target.across)
  }
}

// A spot that has been projected. It's at along / scale and across / scale.
spec data Target { along: Int, across: Int, scale: Int }

spec fn Target.is_past(self, along: Int) -> Bool { along * @scale <= @along }
spec fn Target.is_over(self, across: Int) -> Bool { across * @scale <= @across }

// How far ahead of the target an edge's line is at some height, times its rise and the scale.
spec fn Course.lead(self, target: Target, height: Int) -> Int {
  opaque
  (@along * target.scale - target.along) * @rise + (height - @across * target.scale) * @run
}

// Whether the target is past the point where the edge comes closest to a lane's side.
spec fn Course.is_passed(self, target: Target, side: Int) -> Bool {
  if side <= @across { return target.is_past(@along) }
  if side >= @high_across() or @rise <= 0 { return target.is_past(@high_along()) }
  @lead(target, side * target.scale) <= 0
}

// The right side counts the edge's crossings of the path along the lane's low side to the target.
proof fn course_adds_enough(
  course: Course,
  lane: Int,
  lane_width: Int,
  position: Int,
  target: Target,
) {
  spec (side, top) = (lane * lane_width * one, (lane + 1) * lane_width * one)
  spec has_low =
    side < course.across and target.is_over(course.across) and target.is_past(course.along)
  spec has_high = side < course.high_across()
    and target.is_over(course.high_across())
    and target.is_past(course.high_along())
  spec is_level = target.is_over(course.across) and not target.is_over(course.high_across())
  spec crossings =
    Int(is_level and course.lead(target, target.across) <= 0) + Int(has_high) - Int(has_low)

  require target.scale > 0, target.is_over(side), not target.is_over(top)
  require target.is_past(position * one), not target.is_past((position + 1) * one)
  require course.length > 0, course.rise >= 0, course.rise > 0 or not course.is_entering
  require course.is_underside == if course.is_entering { course.run < 0 } else { course.run > 0 }

  claim course.depth(lane, lane_width, position)
    >= if course.is_entering { crossings } else { -crossings }
  claim course.meets(lane, lane_width, position)
    or course.depth(lane, lane_width, position)
      == if course.is_entering { crossings } else { -crossings }

  marks_surround(course, side, position, target)
  marks_surround(course, top, position, target)
  passing_is_in_order(course, side, top, target)
}

proof fn marks_surround(course: Course, side: Int, position: Int, target: Target) {
  require target.scale > 0, target.is_past(position * one), not target.is_past((position + 1) * one)
  claim if course.is_passed(target, side) {
    course.mark(side, false) <= position
  } else {
    course.mark(side, true) > position
  }

  claim course.mark(side, false) <= course.mark(side, true)

  if course.across < side < course.high_across() and course.rise > 0 {
    rounding_surrounds(
      course.along * course.rise + (side - course.across) * course.run,
      course.rise,
      position,
      target,
    )
  }
}

proof fn rounding_surrounds(reach: Int, rise: Int, position: Int, target: Target) {
  require rise > 0,
    target.scale > 0,
    target.is_past(position * one),
    not target.is_past((position + 1) * one)
  claim if reach * target.scale <= target.along * rise {
    rounded_quotient(reach, rise * one, false) <= position
  } else {
    rounded_quotient(reach, rise * one, true) > position
  }

  mul_monotonic(position * one * target.scale, target.along, rise)
  mul_monotonic(target.along + 1, (position + 1) * one * target.scale, rise)
  product_has_sign(reach - position * one * rise, target.scale)
}

// Along an edge, the target is past each point until it's past none, or the other way round.
proof fn passing_is_in_order(course: Course, side: Int, top: Int, target: Target) {
  spec (near, far) = (course.is_passed(target, side), course.is_passed(target, top))
  spec is_level = target.is_over(course.across) and not target.is_over(course.high_across())
  spec level = course.lead(target, target.across) <= 0

  require target.scale > 0,
    target.is_over(side),
    not target.is_over(top),
    course.length > 0,
    course.rise >= 0

  claim side < top and course.across <= course.high_across()
  claim every it in [course.across, course.high_across()] {
    (it > side or target.is_over(it)) and (it < top or not target.is_over(it))
  }

  claim target.is_over(course.across) or not target.is_over(course.high_across())
  claim (course.rise == 0) == (course.across == course.high_across())
  claim if course.run >= 0 and target.is_past(course.high_along()) { target.is_past(course.along) }
  claim if course.run <= 0 and target.is_past(course.along) { target.is_past(course.high_along()) }
  claim if is_level and course.run >= 0 { (near or not level) and (level or not far) }
  claim if is_level and course.run <= 0 { (far or not level) and (level or not near) }

  if is_level { lead_at_ends(course, target) }
}

proof fn lead_at_ends(course: Course, target: Target) {
  require course.rise > 0
  claim (course.lead(target, course.across * target.scale) <= 0) == target.is_past(course.along)
  claim (course.lead(target, course.high_across() * target.scale) <= 0)
    == target.is_past(course.high_along())
}

pub proof fn spot_is_held(axis: Axis, spot: Spot) {
  require spot.scale > 0
  claim axis.holds(axis.place_at(spot).0, axis.place_at(spot).1, spot)
}

pub proof fn spot_is_placed(axis: Axis, lane: Int, position: Int, spot: Spot) {
  require spot.scale > 0, axis.holds(lane, position, spot)
  claim axis.place_at(spot) == (lane, position)
}

pub proof fn outline_is_on_the_map(axis: Axis, outline: Outline, grid: Grid, cell_size: Int) {
  require outline.is_within(grid), cell_size > 0
  require axis.extent.width == grid.width * cell_size, axis.extent.height == grid.height * cell_size
  claim every direction in Direction.all {
    every stroke in outline.strokes_going(direction) { axis.has_corners(stroke, cell_size) }
  }
}
