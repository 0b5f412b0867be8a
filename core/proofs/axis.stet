// Why an axis's wrapping arithmetic, and its dividing by multiplying, are exact.

part of axis

// A rectangle's shadow is no longer than its diagonal, apart from the rounding of the bearing.
proof fn shadow_is_short(width: Int, height: Int, a: Int, b: Int, diagonal: Int) {
  require width * width + height * height <= diagonal * diagonal, diagonal >= 0
  require a * a + b * b <= (one + 1) * (one + 1)
  claim width * a + height * b <= diagonal * (one + 1)

  (shadow, rest) = (width * a + height * b, width * b - height * a)
  prove shadow * shadow + rest * rest == (width * width + height * height) * (a * a + b * b)
  product_grows(
    width * width + height * height,
    a * a + b * b,
    diagonal * diagonal,
    (one + 1) * (one + 1),
  )
  root_is_less(shadow, rest, diagonal * (one + 1))
}

proof fn root_is_less(a: Int, b: Int, limit: Int) {
  require limit >= 0, a * a + b * b <= limit * limit
  claim a <= limit

  product_grows(limit + 1, limit + 1, a, a)
}

proof fn middle_is_inside(axis: Axis, x: Int, y: Int) {
  require axis.extent.has(x, y)

  spec along = axis.middle_along(x, y)
  spec across = axis.middle_across(x, y)
  claim 0 <= along < axis.position_count * one
  claim 0 <= across - axis.margin * one < 1 << 32
  claim axis.place_of(x, y).position == along / one
  claim axis.place_of(x, y).lane == across / one / axis.lane_width
  claim axis.place_of(x, y).lane < axis.lane_count

  (width, height) = (axis.extent.width, axis.extent.height)
  prove axis.cos != 0 or axis.sin != 0
  within_shadow(x, width, axis.cos)
  within_shadow(x, width, axis.sin)
  within_shadow(y, height, axis.cos)
  within_shadow(y, height, axis.sin)
  prove 0 <= across < axis.lane_count * axis.lane_width * one
  quotient_bound(across, axis.lane_width * one, axis.lane_count)
  dividing_twice(across, axis.lane_width)
  unfold axis.place_of(x, y)
}

proof fn within_shadow(at: Int, size: Int, factor: Int) {
  require 0 <= at < size
  claim min(size * factor - factor, 0) <= at * factor <= max(size * factor - factor, 0)
  claim if factor >= 0 { size * factor >= factor } else { size * factor <= factor }
}

proof fn dividing_twice(n: Int, divisor: Int) {
  require n >= 0, divisor > 0
  claim n / one / divisor == n / (divisor * one)

  division_is_unique(n, divisor * one, n / one / divisor, n / one % divisor * one + n % one)
}

proof fn wrapped_product(a: Int, b: Int, wrapped: Int) {
  require wrapped == b.floor_mod(1 << 64)
  claim (a * wrapped).floor_mod(1 << 64) == (a * b).floor_mod(1 << 64)

  prove a * b == a * wrapped + a * b.floor_div(1 << 64) * (1 << 64)
}

// The factor is rounded up, but by too little to carry the product to the next multiple of scale.
proof fn multiplying_divides(n: Int, divisor: Int, factor: Int, scale: Int) {
  require n >= 0, divisor > 0, n * (divisor - 1) < scale, factor == scale.ceil_div(divisor)
  claim n / divisor * scale <= n * factor < (n / divisor + 1) * scale

  (quotient, excess) = (n / divisor, factor * divisor - scale)
  prove 0 <= excess < divisor and scale > 0
  product_grows(n, excess, n, divisor - 1)
  prove n * factor * divisor == n * scale + n * excess
  mul_monotonic(quotient * divisor, n, scale)
  mul_monotonic(n + 1, (quotient + 1) * divisor, scale)
  prove quotient * scale * divisor <= n * factor * divisor < (quotient + 1) * scale * divisor
}
