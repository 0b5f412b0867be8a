// The lanes that a heading and its opposite share, and the projection of wall edges into them.
//
// The plane is cut into lanes of equal width that run along the axis, and each lane into positions
// one unit long. The cuts are counted from the map's origin. A position is blocked if any of its
// area is wall. Once the direction has been rounded, all of the arithmetic is exact.

part projecting, proofs/axis, proofs/clearing, proofs/projecting, proofs/winding

import math { tau }

import ./batch { Area }
import ./grid {
  Corner, Direction, Edge, Grid, Outline, Spot, Stroke, outline_encloses_walls, outline_is_closed,
  strokes_are_beside_walls, strokes_have_length,
}
import ./lanes { Place, middle, moved }
import ./spans { Position, Span, Spans, are_bounds, are_forward, are_same_marks, depth_of }

// Positions have 16 bits, and rounding can make a lane a few units longer than the diagonal.
pub const max_diagonal = 65_500

// Directions and projected points are fixed-point numbers with this many bits after the point.
const fraction_bits = 16
pub const one = 1 << fraction_bits

pub type Length = Int where 1 <= it <= max_diagonal
pub type Coordinate = Int where 0 <= it <= max_diagonal
type Component = Int where -one <= it <= one

// The map's measurements, in units.
pub data Extent { width: Coordinate, height: Coordinate }
  where width * width + height * height <= max_diagonal * max_diagonal

// The way that an axis points, which is into the half turn where the sine isn't negative. No proof
// can follow the floats that it comes from, so this is checked as each one is made.
pub data Bearing { cos: Component, sin: Component }
  where sin >= 0, (one - 1) * (one - 1) <= cos * cos + sin * sin <= (one + 1) * (one + 1)

pub fn Bearing.of(heading: Size, heading_count: Size) -> Bearing {
  require 2 * heading < heading_count

  angle = tau * F64(heading) / F64(heading_count)
  Bearing { cos: to_component(angle.cos()), sin: to_component(angle.sin()) }
}

pub type Axis {
  pub readonly cos: Component,
  pub readonly sin: Component,
  pub readonly extent: ProofOnly<Extent>,
  pub readonly lane_width: Length,
  // The projection of a unit square's middle is origin + x * x_step + y * y_step. Each has the part
  // along the lanes in its low half, and the part across them in its high half.
  origin: u64,
  x_step: u64,
  y_step: u64,
  // Multiplying a 17-bit number by this, and dropping 33 bits, divides it exactly by lane_width.
  lane_factor: u64,
  // These whole numbers of positions and lanes move the map to where nothing is negative.
  shift: Projected,
  // How many whole units of the first lane's width lie outside the map.
  margin: u64,
  pub readonly lane_count: Size,
  pub readonly position_count: u16,
}
  // The cuts are counted from the map's origin.
  claim @shift.along % one == 0 and @shift.across % (@lane_width * one) == 0
  claim @is_unit() and @holds_the_map() and @is_packed()

// A point in fixed-point units along the lanes and across them.
data Projected { along: Fixed, across: Fixed }
type Fixed = Int where -(1 << 35) < it < 1 << 35

pub fn Axis.new(bearing: Bearing, extent: Extent, lane_width: Length) -> Axis {
  claim never panics
  claim result.has_bearing(bearing) and result.extent == extent and result.lane_width == lane_width

  (cos, sin) = (bearing.cos, bearing.sin)
  proof shadow_is_short(extent.width, extent.height, cos.abs(), sin, max_diagonal)
  proof shadow_is_short(extent.width, extent.height, sin, cos.abs(), max_diagonal)
  lane_size = lane_width * one
  least_along = min(extent.width * cos, 0) + min(extent.height * sin, 0)
  most_along = max(extent.width * cos, 0) + max(extent.height * sin, 0)
  least_across = min(extent.height * cos, 0) + min(-extent.width * sin, 0)
  most_across = max(extent.height * cos, 0) + max(-extent.width * sin, 0)
  shift = Projected {
    along: (-least_along).round_up(one),
    across: (-least_across).round_up(lane_size),
  }

  // With the margin, the part across the lanes might not fit its half, so that's added later.
  margin = (shift.across + least_across) / one
  origin = Projected {
    along: shift.along + ((cos + sin) >> 1),
    across: shift.across - margin * one + ((cos - sin) >> 1),
  }

  Axis {
    cos,
    sin,
    extent: proof_only(extent),
    lane_width,
    origin: origin.packed(),
    x_step: Projected { along: cos, across: -sin }.packed(),
    y_step: Projected { along: sin, across: cos }.packed(),
    lane_factor: u64((1 << 33).ceil_div(lane_width)),
    shift,
    margin: u64(margin),
    lane_count: (most_across + shift.across).ceil_div(lane_size),
    position_count: u16((most_along + shift.along).ceil_div(one)),
  }
}

fn Projected.packed(self) -> u64 {
  claim result == (@along + @across * (1 << 32)).floor_mod(1 << 64)

  u64.wrap(@along) +% (u64.wrap(@across) <<% 32)
}

fn to_component(ratio: F64) -> Component {
  (ratio * F64(one)).round().to_int(-one, one) else panic("a sine or cosine is within -1..=1")
}

inline fn Axis.project(self, x: Coordinate, y: Coordinate) -> Projected {
  Projected {
    along: x * @cos + y * @sin + @shift.along,
    across: y * @cos - x * @sin + @shift.across,
  }
}

// Returns the place of the middle of the unit square at (x, y), which has to be on the map. Unlike
// a corner, the middle is never on an edge, so a point in a wall is always at a blocked position.
pub inline fn Axis.locate(self, x: u64, y: u64) -> Place {
  claim never panics
  claim if @extent.has(x, y) {
    result == @place_of(x, y) and result.lane < @lane_count and result.position < @position_count
  }

  point = @packed_middle(x, y)
  proof if @extent.has(x, y) { middle_is_inside(self, x, y) }
  lane = @lane_at((point >> (32 + fraction_bits)) +% @margin)
  Place { lane: Int(lane), position: u16.wrap(point >> fraction_bits) }
}

// The terms may be negative, but each half's sum fits in it, so wrapping leaves both exact.
inline fn Axis.packed_middle(self, x: u64, y: u64) -> u64 {
  claim if @extent.has(x, y) {
    result == @middle_along(x, y) + (@middle_across(x, y) - @margin * one) * (1 << 32)
  }

  proof if @extent.has(x, y) {
    middle_is_inside(self, x, y)
    wrapped_product(x, @cos - @sin * (1 << 32), @x_step)
    wrapped_product(y, @sin + @cos * (1 << 32), @y_step)
  }

  @origin +% x *% @x_step +% y *% @y_step
}

inline fn Axis.lane_at(self, units_across: u64) -> u64 {
  claim if units_across < 1 << 17 { result == units_across / @lane_width }

  proof if units_across < 1 << 17 {
    multiplying_divides(units_across, @lane_width, @lane_factor, 1 << 33)
  }

  (units_across *% @lane_factor) >> 33
}

// A frame divides only 15 bits, which have to hold its area's diagonal and a lane's width.
pub const widest_frame = 0x7ffc

// How to locate a small area's points with 16-bit arithmetic, counting from its top left.
pub data Frame {
  // The least and greatest lane and position in the area.
  low: Place,
  high: Place,
  // This gives the position, moved as it is in the patch from low to high.
  along: Projection,
  // This gives the distance from the first lane's side, plus one. Multiplying that by lane_factor,
  // and dropping 16 + lane_shift bits, gives the lane exactly, if the distance has 15 bits.
  across: Projection,
  lane_factor: u16,
  lane_shift: Int where 0 <= it < 16,
}

// The whole units of origin + x * x_step + y * y_step. A step has 18 bits, so it's split into a
// whole number of units and a signed fraction.
pub data Projection { origin: u32, wholes: (i16, i16), fractions: (i16, i16) }

inline fn Projection.of(origin: u32, x_step: Component, y_step: Component) -> Projection {
  claim result.origin == origin and result.steps() == (x_step, y_step)

  Projection {
    origin,
    wholes: (i16((x_step + one / 2) >> fraction_bits), i16((y_step + one / 2) >> fraction_bits)),
    fractions: (i16.wrap(x_step), i16.wrap(y_step)),
  }
}

pub fn Frame.has_same_wholes(self, other: Frame) -> Bool {
  @along.wholes == other.along.wholes and @across.wholes == other.across.wholes
}

// The origins wrap on the way, but each point's result fits.
pub inline fn Axis.frame(self, area: Area) -> Frame {
  claim if area.is_on(@extent) and area.diagonal() + @lane_width <= widest_frame {
    result.locates(self, area)
  }

  (left, top, right, bottom) = (u64(area.left), u64(area.top), u64(area.right), u64(area.bottom))

  // An axis points into the half turn where the sine isn't negative.
  (back, front) = if @cos < 0 { (right, left) } else { (left, right) }
  (low_side, high_side) = if @cos < 0 { (bottom, top) } else { (top, bottom) }
  low = Place { lane: @locate(right, low_side).lane, position: @locate(back, top).position }
  high = Place { lane: @locate(left, high_side).lane, position: @locate(front, bottom).position }
  point = @packed_middle(left, top)
  along_move = middle - (low.position + high.position) / 2
  across_move = Int(@margin) + 1 - low.lane * @lane_width
  lane_shift = @lane_width.bit_width() - 1
  frame = Frame {
    low,
    high,
    along: Projection.of(u32.wrap(point) +% u32.wrap(along_move * one), @cos, @sin),
    across: Projection.of(u32(point >> 32) +% u32.wrap(across_move * one), -@sin, @cos),
    lane_factor: u16(((one << lane_shift) - 1) / @lane_width),
    lane_shift,
  }

  proof if area.is_on(@extent) and area.diagonal() + @lane_width <= widest_frame {
    middle_is_inside(self, left, top)
    frame_is_exact(self, area, area.diagonal(), frame)
  }

  frame
}

// The claims above are written in terms of these definitions, whose arithmetic is exact.

pub spec fn Extent.has(self, x: Int, y: Int) -> Bool { 0 <= x < @width and 0 <= y < @height }

pub spec fn Axis.has_bearing(self, bearing: Bearing) -> Bool {
  @cos == bearing.cos and @sin == bearing.sin
}

// The lane and the position that hold the middle of a unit square. The limits only matter off the
// map.
pub spec fn Axis.place_of(self, x: Int, y: Int) -> Place {
  opaque
  Place {
    lane: min(max(@middle_across(x, y).floor_div(@lane_width * one), 0), u32.max_value()),
    position: min(max(@middle_along(x, y).floor_div(one), 0), 0xffff),
  }
}

// The frame gives every point of the area the place that the axis does, between its corners.
pub spec fn Frame.locates(self, axis: Axis, area: Area) -> Bool {
  opaque
  every x in area.left..=area.right {
    every y in area.top..=area.bottom {
      @has_place(x - area.left, y - area.top, axis.place_of(x, y))
    }
  } and @high.position - @low.position <= area.diagonal() + 1
}

pub spec fn Frame.has_place(self, x: Int, y: Int, place: Place) -> Bool {
  @low.lane <= place.lane <= @high.lane
    and @low.position <= place.position <= @high.position
    and @along.at(x, y) == moved(place.position, @low, @high)
    and @lane_at(@across.at(x, y)) == place.lane - @low.lane
}

pub spec fn Frame.lane_at(self, units: Int) -> Int {
  units * @lane_factor / one / (1 << @lane_shift)
}

pub spec fn Projection.at(self, x: Int, y: Int) -> Int {
  (@origin + x * @steps().0 + y * @steps().1).floor_mod(1 << 32) / one
}

pub spec fn Projection.steps(self) -> (Int, Int) {
  (@wholes.0 * one + @fractions.0, @wholes.1 * one + @fractions.1)
}

// The lane and the position that hold a spot.
pub spec fn Axis.place_at(self, spot: Spot) -> (Int, Int) {
  if spot.scale <= 0 { return (0, 0) }
  (
    @across_to(spot).floor_div(@lane_width * one * spot.scale),
    @along_to(spot).floor_div(one * spot.scale),
  )
}

// The spot that's steps / parts units along the axis from the middle of a unit square.
pub spec fn Axis.spot_along(self, x: Int, y: Int, steps: Int, parts: Int) -> Spot {
  Spot {
    x: (2 * x + 1) * one * parts + 2 * steps * @cos,
    y: (2 * y + 1) * one * parts + 2 * steps * @sin,
    scale: 2 * one * parts,
  }
}

pub spec fn Axis.holds(self, lane: Int, position: Int, spot: Spot) -> Bool {
  (length, width) = (one * spot.scale, @lane_width * one * spot.scale)
  position * length <= @along_to(spot) < (position + 1) * length
    and lane * width <= @across_to(spot) < (lane + 1) * width
}

spec fn Axis.along_to(self, spot: Spot) -> Int {
  spot.x * @cos + spot.y * @sin + @shift.along * spot.scale
}

spec fn Axis.across_to(self, spot: Spot) -> Int {
  spot.y * @cos - spot.x * @sin + @shift.across * spot.scale
}

spec fn Axis.middle_along(self, x: Int, y: Int) -> Int {
  x * @cos + y * @sin + (@cos + @sin).floor_div(2) + @shift.along
}

spec fn Axis.middle_across(self, x: Int, y: Int) -> Int {
  y * @cos - x * @sin + (@cos - @sin).floor_div(2) + @shift.across
}

spec fn Axis.is_unit(self) -> Bool {
  @sin >= 0 and (one - 1) * (one - 1) <= @cos * @cos + @sin * @sin <= (one + 1) * (one + 1)
}

// The lanes take in the map's corners, and its shadow across them fits in half of a u64.
spec fn Axis.holds_the_map(self) -> Bool {
  (width, height) = (@extent.width, @extent.height)
  least_across = min(height * @cos, 0) - width * @sin + @shift.across
  most_across = max(height * @cos, 0) + @shift.across
  0 <= min(width * @cos, 0) + @shift.along
    and max(width * @cos, 0) + height * @sin + @shift.along <= @position_count * one
    and @position_count < 0xffff
    and @margin < @lane_width
    and @margin * one <= least_across
    and most_across - @margin * one < 1 << 32
    and most_across <= @lane_count * @lane_width * one
    and @lane_count < 1 << 17
}

spec fn Axis.is_packed(self) -> Bool {
  @origin == (@middle_along(0, 0) + (@middle_across(0, 0) - @margin * one) * (1 << 32)).floor_mod(
    1 << 64
  )
    and @x_step == (@cos - @sin * (1 << 32)).floor_mod(1 << 64)
    and @y_step == (@sin + @cos * (1 << 32)).floor_mod(1 << 64)
    and @lane_factor == (1 << 33).ceil_div(@lane_width)
}
