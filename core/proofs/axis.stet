// Why an axis's wrapping arithmetic, and its dividing by multiplying, are exact.

part of axis

// A rectangle's shadow is no longer than its diagonal, apart from the rounding of the bearing.
proof fn shadow_is_short(width: Int, height: Int, a: Int, b: Int, diagonal: Int) {
  require width * width + height * height <= diagonal * diagonal, diagonal >= 0
  require a * a + b * b <= (one + 1) * (one + 1)
  claim width * a + height * b <= diagonal * (one + 1)

  (shadow, rest) = (width * a + height * b, width * b - height * a)

  // The shadow and the rest are the sides of a right triangle.
  prove shadow * shadow + rest * rest == (width * width + height * height) * (a * a + b * b)
  root_is_less(shadow, rest, diagonal * (one + 1))
}

pub proof fn root_is_less(a: Int, b: Int, limit: Int) {
  require limit >= 0, a * a + b * b <= limit * limit
  claim a <= limit
}

proof fn middle_is_inside(axis: Axis, x: Int, y: Int) {
  require axis.extent.has(x, y)

  spec along = axis.middle_along(x, y)
  spec across = axis.middle_across(x, y)
  claim 0 <= along < axis.position_count * one
  claim 0 <= across - axis.margin * one < 1 << 32
  claim axis.place_of(x, y).position == along / one
  claim axis.place_of(x, y).lane == across / one / axis.lane_width
  claim axis.place_of(x, y).lane < axis.lane_count

  (width, height) = (axis.extent.width, axis.extent.height)

  // A middle is strictly inside the map's shadow, since a bearing is never zero.
  prove axis.cos != 0 or axis.sin != 0
  within_shadow(x, width, axis.cos)
  within_shadow(x, width, axis.sin)
  within_shadow(y, height, axis.cos)
  within_shadow(y, height, axis.sin)
  dividing_twice(across, axis.lane_width)
}

proof fn within_shadow(at: Int, size: Int, factor: Int) {
  require 0 <= at < size
  claim min(size * factor - factor, 0) <= at * factor <= max(size * factor - factor, 0)
  claim if factor >= 0 { size * factor >= factor } else { size * factor <= factor }
}

proof fn dividing_twice(n: Int, divisor: Int) {
  require n >= 0, divisor > 0
  claim n / one / divisor == n / (divisor * one)
}

proof fn wrapped_product(a: Int, b: Int, wrapped: Int) {
  require wrapped == b.floor_mod(1 << 64)
  claim (a * wrapped).floor_mod(1 << 64) == (a * b).floor_mod(1 << 64)
}

// The factor is rounded up, but by too little to carry the product to the next multiple of scale.
proof fn multiplying_divides(n: Int, divisor: Int, factor: Int, scale: Int) {
  require n >= 0, divisor > 0, n * (divisor - 1) < scale, factor == scale.ceil_div(divisor)
  claim n / divisor * scale <= n * factor < (n / divisor + 1) * scale

  (quotient, excess) = (n / divisor, factor * divisor - scale)
  prove 0 <= excess < divisor and scale > 0
}

// What `Axis.frame` works out, in exact arithmetic.
spec fn is_frame_of(axis: Axis, area: Area, frame: Frame) -> Bool {
  (back, front) = if axis.cos < 0 { (area.right, area.left) } else { (area.left, area.right) }
  (low_side, high_side) = if axis.cos < 0 {
    (area.bottom, area.top)
  } else {
    (area.top, area.bottom)
  }

  along = axis.middle_along(area.left, area.top) + moved(0, frame.low, frame.high) * one
  across = axis.middle_across(area.left, area.top) + (1 - frame.low.lane * axis.lane_width) * one
  frame.low.lane == axis.place_of(area.right, low_side).lane
    and frame.high.lane == axis.place_of(area.left, high_side).lane
    and frame.low.position == axis.place_of(back, area.top).position
    and frame.high.position == axis.place_of(front, area.bottom).position
    and frame.along.origin == along.floor_mod(1 << 32)
    and frame.across.origin == across.floor_mod(1 << 32)
    and frame.along.steps() == (axis.cos, axis.sin)
    and frame.across.steps() == (-axis.sin, axis.cos)
    and axis.lane_width < 2 << frame.lane_shift
    and frame.lane_factor == ((one << frame.lane_shift) - 1) / axis.lane_width
}

proof fn frame_is_exact(axis: Axis, area: Area, diagonal: Int, frame: Frame) {
  require area.is_on(axis.extent),
    area.is_within(diagonal),
    0 <= diagonal <= widest_frame - axis.lane_width
  require is_frame_of(axis, area, frame)
  claim frame.high.position - frame.low.position <= diagonal + 1
  claim every x in area.left..=area.right {
    every y in area.top..=area.bottom {
      frame.has_place(x - area.left, y - area.top, axis.place_of(x, y))
    }
  } by {
    point_is_framed(axis, area, diagonal, frame, x, y)
  }

  point_is_framed(axis, area, diagonal, frame, area.left, area.top)
}

proof fn point_is_framed(axis: Axis, area: Area, diagonal: Int, frame: Frame, x: Int, y: Int) {
  require area.is_on(axis.extent),
    area.is_within(diagonal),
    0 <= diagonal <= widest_frame - axis.lane_width
  require is_frame_of(axis, area, frame), area.left <= x <= area.right, area.top <= y <= area.bottom
  claim frame.high.position - frame.low.position <= diagonal + 1
  claim frame.has_place(x - area.left, y - area.top, axis.place_of(x, y))

  (back, front) = if axis.cos < 0 { (area.right, area.left) } else { (area.left, area.right) }
  (low_side, high_side) = if axis.cos < 0 {
    (area.bottom, area.top)
  } else {
    (area.top, area.bottom)
  }

  corners_are_extreme(axis, area, diagonal, x, y)
  middle_is_inside(axis, x, y)
  middle_is_inside(axis, back, area.top)
  middle_is_inside(axis, front, area.bottom)
  middle_is_inside(axis, area.right, low_side)
  middle_is_inside(axis, area.left, high_side)
  (along, across) = (axis.middle_along(x, y), axis.middle_across(x, y))
  prove frame.low.position <= along / one <= frame.high.position
  projection_is_exact(
    frame.along,
    axis.middle_along(area.left, area.top),
    moved(0, frame.low, frame.high),
    x - area.left,
    y - area.top,
    along,
  )
  lane_is_framed(
    frame,
    axis.lane_width,
    axis.middle_across(area.right, low_side) / one,
    across / one,
    axis.middle_across(area.left, high_side) / one,
  )
}

proof fn corners_are_extreme(axis: Axis, area: Area, diagonal: Int, x: Int, y: Int) {
  require area.is_within(diagonal),
    0 <= diagonal,
    area.left <= x <= area.right,
    area.top <= y <= area.bottom

  spec least_along = axis.middle_along(if axis.cos < 0 { area.right } else { area.left }, area.top)
  spec most_along =
    axis.middle_along(if axis.cos < 0 { area.left } else { area.right }, area.bottom)
  spec least_across =
    axis.middle_across(area.right, if axis.cos < 0 { area.bottom } else { area.top })
  spec most_across =
    axis.middle_across(area.left, if axis.cos < 0 { area.top } else { area.bottom })
  claim least_along <= axis.middle_along(x, y) <= most_along <= least_along + diagonal * (one + 1)
  claim least_across
    <= axis.middle_across(x, y)
    <= most_across
    <= least_across + diagonal * (one + 1)

  (width, height) = (area.right - area.left, area.bottom - area.top)
  shadow_is_short(width, height, axis.cos.abs(), axis.sin, diagonal)
  shadow_is_short(width, height, axis.sin, axis.cos.abs(), diagonal)
}

proof fn projection_is_exact(
  projection: Projection,
  corner: Int,
  move: Int,
  x: Int,
  y: Int,
  point: Int,
) {
  require projection.origin == (corner + move * one).floor_mod(1 << 32)
  require point == corner + x * projection.steps().0 + y * projection.steps().1
  require point >= 0, 0 <= point / one + move <= 0xffff
  claim projection.at(x, y) == point / one + move
}

proof fn lane_is_framed(frame: Frame, width: Int, least: Int, units: Int, most: Int) {
  require 0 < width < 2 << frame.lane_shift,
    frame.lane_factor == ((one << frame.lane_shift) - 1) / width
  require 0 <= least <= units <= most, units - least + width <= 1 << 15
  require frame.low.lane == least / width, frame.high.lane == most / width

  spec from_side = units - frame.low.lane * width
  claim frame.low.lane <= units / width <= frame.high.lane
  claim 0 <= from_side < 1 << 15 and frame.lane_at(from_side + 1) == units / width - frame.low.lane

  scale = 1 << frame.lane_shift
  prove frame.low.lane <= units / width <= frame.high.lane and 0 <= from_side < 1 << 15
  division_is_unique(from_side, width, units / width - frame.low.lane, units % width)
  multiplying_the_next_divides(from_side, width, frame.lane_factor, scale * one)
}

// Here the factor is rounded down, and adding one to the number makes up for that.
proof fn multiplying_the_next_divides(n: Int, divisor: Int, factor: Int, scale: Int) {
  require n >= 0, divisor > 0, (n + 1) * divisor <= scale, factor == (scale - 1) / divisor
  claim (n + 1) * factor / scale == n / divisor

  (quotient, lack) = (n / divisor, scale - factor * divisor)
  prove 0 < lack <= divisor and scale > 0
  prove quotient * scale * divisor <= (n + 1) * factor * divisor < (quotient + 1) * scale * divisor
}

pub proof fn place_is_inside(axis: Axis, x: Int, y: Int) {
  require axis.extent.has(x, y)
  claim axis.place_of(x, y).lane < axis.lane_count
  claim axis.place_of(x, y).position < axis.position_count

  middle_is_inside(axis, x, y)
}

pub proof fn ray_keeps_its_lane(axis: Axis, x: Int, y: Int, steps: Int, parts: Int) {
  require axis.extent.has(x, y), parts > 0

  spec reached = axis.place_at(axis.spot_along(x, y, steps, parts))
  spec gone = reached.1 - axis.place_of(x, y).position
  claim reached.0 == axis.place_of(x, y).lane
  claim (steps < 0 or gone >= 0) and (steps > 0 or gone <= 0)
  claim (gone.abs() - 1) * parts * one * one < steps.abs() * (one + 1) * (one + 1)

  spot = axis.spot_along(x, y, steps, parts)
  norm = axis.cos * axis.cos + axis.sin * axis.sin
  along = 2 * axis.along_of(x, y) + axis.cos + axis.sin
  across = 2 * axis.across_of(x, y) + axis.cos - axis.sin
  middle_is_inside(axis, x, y)
  prove axis.along_to(spot) == along * (one * parts) + 2 * steps * norm
  prove axis.across_to(spot) == across * (one * parts)
  prove across >= 0
    and across / 2 == axis.middle_across(x, y)
    and along >= 0
    and along / 2 == axis.middle_along(x, y)
  lane_is_kept(across, axis.lane_width, one * parts)
  product_grows(steps.abs(), norm, steps.abs(), (one + 1) * (one + 1))
  position_moves(along, steps * norm, parts)
}

proof fn lane_is_kept(across: Int, lane_width: Int, factor: Int) {
  require across >= 0, lane_width > 0, factor > 0
  claim (across * factor).floor_div(lane_width * one * (2 * factor))
    == across / 2 / one / lane_width
}

proof fn position_moves(along: Int, move: Int, parts: Int) {
  require along >= 0, parts > 0

  spec gone =
    (along * (one * parts) + 2 * move).floor_div(one * (2 * one * parts)) - along / 2 / one
  claim (move < 0 or gone >= 0) and (move > 0 or gone <= 0)
  claim (gone.abs() - 1) * parts * one * one < move.abs()
}
