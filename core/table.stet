// The table of distances: lanes for each pair of opposite headings.

part definitions, mounting, planning, scoring, singly, proofs/mounting, proofs/scoring, proofs/table

import math { tau }
import parallel
import cpu/simd512

import ./axis {
  Axis, Bearing, Extent, Length, clear_positions_have_no_depth, max_diagonal, one,
  outline_is_on_the_map, place_is_inside, ray_keeps_its_lane, spot_is_held, spot_is_placed,
  walls_are_blocked,
}
import ./batch { Area, Batch, row_size }
import ./cloud
import ./costs { CostModel }
import ./fan { Fan }
import ./grid { Grid, Outline, Spot, outline_of }
import ./lanes {
  Lanes, Place, cover_has_depth, depth_covers, nothing, scan_ends_at_a_wall, scan_stops_at_walls,
}
import ./pose { Pose }
import ./proofs/adding { headings_wrap, penalties_of_scan, turns_add }
import ./scan { Beam, Rule, Sensor }
import ./scattered { score_scattered }
import ./wrapping { wrap, wrap_signed }

const max_heading_count = 1_000_000

// Every length is a whole number of units, and cell_size says how large a unit is. If a cell is
// 5 cm wide, then a cell_size of 5 makes the unit a centimeter.
pub data Options {
  cell_size: Int,
  // It has to be even, so that each heading has an opposite, and at most 1,000,000.
  heading_count: Int = 360,
  // A lane is as wide as a cell unless this is set. Half the width takes twice the memory.
  lane_width: Int? = none,
}

pub type BuildError = bad_cell_size | bad_heading_count | bad_lane_width | map_too_large

BuildError is Shown {
  fn text(self) -> Text {
    match self {
      :bad_cell_size => "cell_size has to be from 1 to {max_diagonal}"
      :bad_heading_count => "heading_count has to be even, and from 2 to {max_heading_count}"
      :bad_lane_width => "lane_width has to be from 1 to {max_diagonal}"
      :map_too_large => "the map's diagonal is over {max_diagonal} units: try a smaller cell_size"
    }
  }
}

pub data OffMap { x: Int, y: Int }

OffMap is Shown {
  fn text(self) -> Text { "({@x}, {@y}) is outside the map" }
}

// views[i] serves heading i by looking ahead, and heading i + views.size by looking behind.
pub type Table { extent: Extent, cell_size: Length, views: List<View> } where views.size > 0
  claim every view in @views {
    view.axis.extent == @extent and view.axis.lane_width == @views[0].axis.lane_width
  }
  claim every heading, view in @views {
    view.axis.has_bearing(Bearing.of(heading, 2 * @views.size))
  }

pub type View { pub readonly axis: Axis, pub readonly lanes: Lanes }
  claim @lanes.lane_count == @axis.lane_count and @lanes.position_count == @axis.position_count

// Builds the table on all cores. It doesn't keep the grid.
pub fn Table.new(grid: Grid, options: Options) -> Table fails BuildError {
  spec width = grid.width * options.cell_size
  spec height = grid.height * options.cell_size
  spec wanted_width = options.lane_width else options.cell_size
  claim succeeds
    == (1 <= options.cell_size <= max_diagonal
      and 1 <= wanted_width <= max_diagonal
      and 2 <= options.heading_count <= 1_000_000
      and options.heading_count % 2 == 0
      and width * width + height * height <= max_diagonal * max_diagonal)
  claim if succeeds {
    result.extent.width == width
      and result.extent.height == height
      and result.heading_count() == options.heading_count
      and result.lane_width() == wanted_width
  }

  // In every view, a position is blocked if any wall is in it, and otherwise it's free.
  claim if succeeds { result.has_walls_of(grid, options.cell_size) }
  claim if succeeds { result.has_only_walls_of(grid, options.cell_size) }

  cell_size = Length.of(options.cell_size) else fail :bad_cell_size
  lane_width = Length.of(options.lane_width else cell_size) else fail :bad_lane_width
  heading_count = options.heading_count
  if heading_count < 2 or heading_count > max_heading_count or heading_count % 2 != 0 {
    fail :bad_heading_count
  }

  extent = extent_of(grid, cell_size) else fail :map_too_large

  outline = outline_of(grid)
  source: ProofOnly<Grid> = proof_only(grid)
  views = parallel.filled_by(heading_count / 2, heading => {
    axis = Axis.new(Bearing.of(heading, heading_count), extent, lane_width)
    View.of(axis, outline, cell_size, source)
  })

  Table { extent, cell_size, views }
}

fn View.of(axis: Axis, outline: Outline, cell_size: Length, grid: ProofOnly<Grid>) -> View {
  proved require outline.is_outline_of(grid)
  proved require axis.extent.width == grid.width * cell_size,
    axis.extent.height == grid.height * cell_size
  claim result.axis == axis and result.has_walls_of(grid, cell_size)
  claim result.has_only_walls_of(grid, cell_size)

  proof outline_is_on_the_map(axis, outline, grid, cell_size)
  spans = axis.spans(outline, cell_size)
  view = View { axis, lanes: Lanes.of(spans, axis.position_count) }
  prove every spot: Spot { not spot.is_in_wall(grid, cell_size) or view.blocks(spot) } by {
    (lane, position) = axis.place_at(spot)
    spot_is_held(axis, spot)
    walls_are_blocked(axis, outline, grid, cell_size, lane, position, spot)
    depth_covers(spans.lane(lane), position)
  }

  prove every lane in 0..axis.lane_count {
    every position in 0..0xffff {
      if axis.is_clear(lane, position, grid, cell_size) {
        not view.lanes.is_blocked(lane, position)
      }
    }
  } by {
    if axis.is_clear(lane, position, grid, cell_size) {
      clear_positions_have_no_depth(axis, outline, grid, cell_size, lane, position)
    }

    cover_has_depth(spans.lane(lane), position)
  }

  view
}

fn extent_of(grid: Grid, cell_size: Length) -> Extent? {
  spec diagonal_squared = (grid.width * cell_size) * (grid.width * cell_size)
    + (grid.height * cell_size) * (grid.height * cell_size)
  claim (result is none) == (diagonal_squared > max_diagonal * max_diagonal)
  claim if result is some(it) {
    it.width == grid.width * cell_size and it.height == grid.height * cell_size
  }

  spec longer = max(grid.width, grid.height) * cell_size
  proof product_grows(max_diagonal + 1, max_diagonal + 1, longer, longer)
  if max(grid.width, grid.height) > max_diagonal { return none }
  (width, height) = (grid.width * cell_size, grid.height * cell_size)
  if max(width, height) > max_diagonal { return none }
  if width * width + height * height > max_diagonal * max_diagonal { return none }
  Extent { width, height }
}

pub fn Table.heading_count(self) -> Int { 2 * @views.size }

// Returns the memory that the packed lanes take.
pub fn Table.size_in_bytes(self) -> Int { @views.sum(view => view.lanes.size_in_bytes()) }

// Returns the heading that's closest to an angle, or none if the angle isn't a finite number.
pub fn Table.nearest_heading(self, radians: F64) -> Int? {
  turns = radians / tau
  heading = try ((turns - turns.floor()) * F64(@heading_count())).round().to_int()
  heading % @heading_count()
}

pub fn Table.is_on_map(self, pose: Pose) -> Bool {
  claim result == @extent.has(pose.x, pose.y)

  // A negative coordinate wraps to a huge one, which saves a comparison.
  u64.wrap(pose.x) < u64(@extent.width) and u64.wrap(pose.y) < u64(@extent.height)
}

// Returns how many units away the next wall is along the pose's heading, which is 0 from inside a
// wall. Returns none if the ray leaves the map without hitting one.
pub inline fn Table.distance(self, pose: Pose) -> Int? fails OffMap {
  claim never panics
  claim terminates
  claim succeeds == @extent.has(pose.x, pose.y)
  claim if succeeds { result == @plain_distance(pose.x, pose.y, pose.heading) }

  if not @is_on_map(pose) { fail OffMap { x: pose.x, y: pose.y } }

  (at, is_reversed) = @facing(wrap(pose.heading, @heading_count()))
  view = @views[at]
  view.lanes.distance(view.axis.locate(u64.wrap(pose.x), u64.wrap(pose.y)), is_reversed)
}

// Returns which view serves a wrapped heading, and whether it does so by looking behind.
inline fn Table.facing(self, heading: Int) -> (Int, Bool) {
  is_reversed = heading >= @views.size
  (if is_reversed { heading - @views.size } else { heading }, is_reversed)
}

pub spec fn Table.has_walls_of(self, grid: Grid, cell_size: Int) -> Bool {
  every view in @views { view.has_walls_of(grid, cell_size) }
}

spec fn View.has_walls_of(self, grid: Grid, cell_size: Int) -> Bool {
  opaque
  every spot: Spot { not spot.is_in_wall(grid, cell_size) or @blocks(spot) }
}

pub spec fn Table.has_only_walls_of(self, grid: Grid, cell_size: Int) -> Bool {
  every view in @views { view.has_only_walls_of(grid, cell_size) }
}

spec fn View.has_only_walls_of(self, grid: Grid, cell_size: Int) -> Bool {
  opaque
  every lane in 0..@axis.lane_count {
    every position in 0..0xffff {
      if @axis.is_clear(lane, position, grid, cell_size) { not @lanes.is_blocked(lane, position) }
    }
  }
}

spec fn View.blocks(self, spot: Spot) -> Bool {
  (lane, position) = @axis.place_at(spot)
  @lanes.is_blocked(lane, position)
}

// The spot that's steps / parts units along a pose's ray, which starts in the middle of its square.
pub spec fn spot_along(table: Table, pose: Pose, steps: Int, parts: Int) -> Spot {
  (half, turned) = (table.views.size, pose.heading.floor_mod(2 * table.views.size))
  if turned < half {
    table.views[turned].axis.spot_along(pose.x, pose.y, steps, parts)
  } else {
    table.views[turned - half].axis.spot_along(pose.x, pose.y, -steps, parts)
  }
}

// How many positions ahead of a pose a spot is, or none if it isn't in the pose's lane.
pub spec fn steps_to(table: Table, pose: Pose, spot: Spot) -> Int? {
  (half, turned) = (table.views.size, pose.heading.floor_mod(2 * table.views.size))
  axis = table.views[if turned < half { turned } else { turned - half }].axis
  (here, (lane, position)) = (axis.place_of(pose.x, pose.y), axis.place_at(spot))
  if lane != here.lane { return none }
  if turned < half { position - here.position } else { here.position - position }
}
