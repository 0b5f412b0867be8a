// Guessed poses, sorted by heading. All the poses of one heading look along a given axis with the
// same beam, so they can be scored side by side.

import ./fan { Fan, wrap_heading }

// A place on the map in units, and a heading. Heading 0 points along +x, and a quarter of a turn
// later it points along +y. Headings wrap around, so -1 is the last one.
pub data Pose { x: Int, y: Int, heading: Int }

// The unit squares from (left, top) to (right, bottom), including both.
pub data Area { left: Int, top: Int, right: Int, bottom: Int }

pub fn Area.around(x: Int, y: Int, reach: Int) -> Area {
  Area { left: x - reach, top: y - reach, right: x + reach, bottom: y + reach }
}

pub fn Area.has(self, pose: Pose) -> Bool {
  (@left <= pose.x) & (pose.x <= @right) & (@top <= pose.y) & (pose.y <= @bottom)
}

// Returns the distance between the middles of opposite corners, or up to one unit more.
pub fn Area.diagonal(self) -> Int {
  (width, height) = (@right - @left, @bottom - @top)
  (width * width + height * height).isqrt() + 1
}

// Each heading's poses start a new row of slots, so that vector loops have no remainders.
pub const row_size = 32

// The slots from..to hold the poses of one heading. The rest of its last row is padding.
pub data Run { from: u32, to: u32 }

pub fn Run.size(self) -> Size { @to - @from }

pub type Batch {
  // The position in each slot. Padding is at the top left of the bounds, and its score is ignored.
  pub readonly xs: List<u16>,
  pub readonly ys: List<u16>,
  // The smallest area that holds the poses.
  pub readonly bounds: Area,
  // A run for each heading.
  runs: List<Run>,
  // The runs that aren't empty are among arc_size that end at last_heading, and may wrap around.
  last_heading: Size,
  arc_size: Size,
  // Each pose's slot, or off_map.
  slots: List<u32>,
}

const off_map = u32.max_value()

// Returns none if no pose is on the map.
pub fn Batch.of(poses: [Pose], width: Size, height: Size, heading_count: Size) -> Batch? {
  // For now, `slots` holds headings, and each run's `to` counts its poses.
  var slots = List<u32>.filled(poses.size, 0)
  var runs = List.filled(heading_count, Run { from: 0, to: 0 })
  var bounds = Area { left: width, top: height, right: -1, bottom: -1 }
  for at, pose in poses {
    if u64.wrap(pose.x) >= u64(width) or u64.wrap(pose.y) >= u64(height) {
      slots[at] = off_map
      continue
    }

    heading = wrap_heading(pose.heading, heading_count)
    slots[at] = u32(heading)
    runs[heading].to += 1
    bounds = Area {
      left: min(bounds.left, pose.x),
      top: min(bounds.top, pose.y),
      right: max(bounds.right, pose.x),
      bottom: max(bounds.bottom, pose.y),
    }
  }

  (last_heading, arc_size) = try shortest_arc(runs)
  var slot_count: u32 = 0
  for edit run in runs {
    size = run.to
    run = Run { from: slot_count, to: slot_count }
    slot_count += size.round_up(row_size)
  }

  var xs = List.filled(slot_count, u16(bounds.left)), ys = List.filled(slot_count, u16(bounds.top))
  for at, pose in poses {
    if slots[at] == off_map { continue }
    edit run = runs[slots[at]]
    (slots[at], xs[run.to], ys[run.to]) = (run.to, u16(pose.x), u16(pose.y))
    run.to += 1
  }

  Batch { xs, ys, bounds, runs, last_heading, arc_size, slots }
}

// Returns the last heading and the size of the shortest arc that has all the poses.
fn shortest_arc(runs: [Run]) -> (Size, Size)? {
  var previous = (try runs.find_last_where(run => run.to > 0)) - runs.size
  var last = 0, widest = 0
  for heading, run in runs {
    if run.to == 0 { continue }
    if heading - previous > widest { (last, widest) = (previous, heading - previous) }
    previous = heading
  }

  (last.floor_mod(runs.size), runs.size - widest + 1)
}

// Returns how many poses it was made from.
pub fn Batch.size(self) -> Size { @slots.size }

// Visits each run whose poses have a line of beams along the axis, once for each such line.
pub inline fn Batch.each_run(self, fan: Fan, axis: Size, visit: fn(Run, Int)) {
  count = @runs.size
  var offset = wrap_heading(axis - @last_heading, count), left = @arc_size
  while left > 0 {
    end = min(offset + left, count)
    for line in fan.starts[offset]..fan.starts[end] {
      heading = axis - fan.lines[line].offset
      run = @runs[heading + (count & (heading >> 63))]
      if run.from < run.to { visit(run, line) }
    }

    (offset, left) = (0, left - (end - offset))
  }
}

// Puts the slots' totals back in the order of the poses.
pub inline fn Batch.scores(self, total_at: fn(Int) -> Int) -> List<Int?> {
  @slots.map(slot => if slot == off_map { none } else { total_at(slot) })
}
