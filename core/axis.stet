// The lanes that a heading and its opposite share, and the projection of wall edges into them.
//
// The plane is cut into lanes of equal width that run along the axis, and each lane into positions
// one unit long. The cuts are counted from the map's origin. A position is blocked if any of its
// area is wall. Once the direction has been rounded, all of the arithmetic is exact.

part projecting

import math { tau }

import ./batch { Area }
import ./grid { Direction, Edge, Outline }
import ./lanes { Place, middle }
import ./spans { Position, Span, Spans }

// Positions have 16 bits, and rounding can make a lane a few units longer than the diagonal.
pub const max_diagonal = 65_500

// Directions and projected points are fixed-point numbers with this many bits after the point.
const fraction_bits = 16
const one = 1 << fraction_bits

pub type Length = Int where 1 <= it <= max_diagonal
pub type Coordinate = Int where 0 <= it <= max_diagonal
type Component = Int where -one <= it <= one

// The map's measurements, in units.
pub data Extent { width: Coordinate, height: Coordinate }

pub type Axis {
  cos: Component,
  sin: Component,
  pub readonly lane_width: Length,
  // The projection of a unit square's middle is origin + x * x_step + y * y_step. Each has the part
  // along the lanes in its low half, and the part across them in its high half.
  origin: u64,
  x_step: u64,
  y_step: u64,
  // Multiplying a 17-bit number by this, and dropping 33 bits, divides it exactly by lane_width.
  lane_factor: u64,
  // These whole numbers of positions and lanes move the map to where nothing is negative.
  shift: Projected,
  // How many whole units of the first lane's width lie outside the map.
  margin: u64,
  pub readonly lane_count: Size,
  pub readonly position_count: u16,
}

// A point in fixed-point units along the lanes and across them.
data Projected { along: Fixed, across: Fixed }
type Fixed = Int where -(1 << 35) < it < 1 << 35

pub fn Axis.new(heading: Size, heading_count: Size, extent: Extent, lane_width: Length) -> Axis {
  require heading < heading_count

  angle = tau * F64(heading) / F64(heading_count)
  cos = to_component(angle.cos())
  sin = to_component(angle.sin())

  lane_size = lane_width * one
  least_along = min(extent.width * cos, 0) + min(extent.height * sin, 0)
  most_along = max(extent.width * cos, 0) + max(extent.height * sin, 0)
  least_across = min(extent.height * cos, 0) + min(-extent.width * sin, 0)
  most_across = max(extent.height * cos, 0) + max(-extent.width * sin, 0)
  shift = Projected {
    along: (-least_along).round_up(one),
    across: (-least_across).round_up(lane_size),
  }

  // With the margin, the part across the lanes might not fit its half, so that's added later.
  margin = (shift.across + least_across) / one
  origin = Projected {
    along: shift.along + ((cos + sin) >> 1),
    across: shift.across - margin * one + ((cos - sin) >> 1),
  }

  Axis {
    cos,
    sin,
    lane_width,
    origin: origin.packed(),
    x_step: Projected { along: cos, across: -sin }.packed(),
    y_step: Projected { along: sin, across: cos }.packed(),
    lane_factor: u64((1 << 33).ceil_div(lane_width)),
    shift,
    margin: u64(margin),
    lane_count: (most_across + shift.across).ceil_div(lane_size),
    position_count: u16((most_along + shift.along).ceil_div(one)),
  }
}

fn Projected.packed(self) -> u64 { u64.wrap(@along) +% (u64.wrap(@across) <<% 32) }

fn to_component(ratio: F64) -> Component {
  (ratio * F64(one)).round().to_int(-one, one) else panic("a sine or cosine is within -1..=1")
}

inline fn Axis.project(self, x: Coordinate, y: Coordinate) -> Projected {
  Projected {
    along: x * @cos + y * @sin + @shift.along,
    across: y * @cos - x * @sin + @shift.across,
  }
}

// Returns the place of the middle of the unit square at (x, y), which has to be on the map. Unlike
// a corner, the middle is never on an edge, so a point in a wall is always at a blocked position.
pub inline fn Axis.locate(self, x: u64, y: u64) -> Place {
  // The terms may be negative, but each half's sum fits in it, so wrapping leaves both exact.
  point = @origin +% x *% @x_step +% y *% @y_step
  lane = @lane_at((point >> (32 + fraction_bits)) +% @margin)
  Place { lane: Int(lane), position: u16.wrap(point >> fraction_bits) }
}

inline fn Axis.lane_at(self, units_across: u64) -> u64 { (units_across *% @lane_factor) >> 33 }

// How to locate a small area's points with 16-bit arithmetic, counting from its top left.
pub data Frame {
  // The least and greatest lane and position in the area.
  low: Place,
  high: Place,
  // This gives the position, moved as it is in the patch from low to high.
  along: Projection,
  // This gives the distance from the first lane's side, plus one. Multiplying that by lane_factor,
  // and dropping 16 + lane_shift bits, gives the lane exactly, if the distance has 15 bits.
  across: Projection,
  lane_factor: u16,
  lane_shift: Int where 0 <= it < 16,
}

// The whole units of origin + x * x_step + y * y_step. A step has 18 bits, so it's split into a
// whole number of units and a signed fraction.
pub data Projection { origin: u32, wholes: (i16, i16), fractions: (i16, i16) }

inline fn Projection.of(origin: u32, x_step: Component, y_step: Component) -> Projection {
  Projection {
    origin,
    wholes: (i16((x_step + one / 2) >> fraction_bits), i16((y_step + one / 2) >> fraction_bits)),
    fractions: (i16.wrap(x_step), i16.wrap(y_step)),
  }
}

pub fn Frame.has_same_wholes(self, other: Frame) -> Bool {
  @along.wholes == other.along.wholes and @across.wholes == other.across.wholes
}

// The area has to be on the map. The origins wrap on the way, but each point's result fits.
pub inline fn Axis.frame(self, area: Area) -> Frame {
  (left, top, right, bottom) = (u64(area.left), u64(area.top), u64(area.right), u64(area.bottom))

  // An axis points into the half turn where the sine isn't negative.
  (back, front) = if @cos < 0 { (right, left) } else { (left, right) }
  (low_side, high_side) = if @cos < 0 { (bottom, top) } else { (top, bottom) }
  low = Place { lane: @locate(right, low_side).lane, position: @locate(back, top).position }
  high = Place { lane: @locate(left, high_side).lane, position: @locate(front, bottom).position }
  point = @origin +% left *% @x_step +% top *% @y_step
  along_move = middle - (low.position + high.position) / 2
  across_move = Int(@margin) + 1 - low.lane * @lane_width
  lane_shift = @lane_width.bit_width() - 1
  Frame {
    low,
    high,
    along: Projection.of(u32.wrap(point) +% u32.wrap(along_move * one), @cos, @sin),
    across: Projection.of(u32(point >> 32) +% u32.wrap(across_move * one), -@sin, @cos),
    lane_factor: u16(((one << lane_shift) - 1) / @lane_width),
    lane_shift,
  }
}
