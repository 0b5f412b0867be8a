// Guessed poses, sorted by heading. All the poses of one heading look along a given axis with the
// same beam, so they can be scored side by side.
//
// If the beams are three headings apart, then a pose only looks along every third axis. Headings
// that share their axes in this way make a family, and a family's poses are kept together.

part sharing, proofs/sharing

import cpu/simd512

import ./axis { Extent }
import ./fan { Fan, line_has_offset }
import ./pose { Pose }
import ./proofs/adding {
  axes_make_the_score, penalties_along, penalties_among, penalties_of_axes, penalties_of_scan,
  sight_from,
}
import ./table { View }
import ./totals { Part, Total, add_up }
import ./wrapping { wrap_signed }

// The unit squares from (left, top) to (right, bottom), including both.
pub data Area { left: Int, top: Int, right: Int, bottom: Int }

pub fn Area.around(x: Int, y: Int, reach: Int) -> Area {
  Area { left: x - reach, top: y - reach, right: x + reach, bottom: y + reach }
}

pub fn Area.has(self, pose: Pose) -> Bool {
  (@left <= pose.x) & (pose.x <= @right) & (@top <= pose.y) & (pose.y <= @bottom)
}

// Returns the distance between the middles of opposite corners, or up to one unit more.
pub fn Area.diagonal(self) -> Int {
  claim result > 0 and @is_within(result)

  (width, height) = (@right - @left, @bottom - @top)
  (width * width + height * height).isqrt() + 1
}

pub spec fn Area.is_within(self, diagonal: Int) -> Bool {
  (@right - @left) * (@right - @left) + (@bottom - @top) * (@bottom - @top) <= diagonal * diagonal
}

pub spec fn Area.is_on(self, extent: Extent) -> Bool {
  0 <= @left <= @right < extent.width and 0 <= @top <= @bottom < extent.height
}

// Each heading's poses start a new row of slots, so that vector loops have no remainders.
pub const row_size = 32

// The poses of one heading. They fill these rows, apart from padding at the end of the last.
pub data Run { first_row: u32, end_row: u32, size: u32 }

pub spec fn Run.has(self, slot: Int) -> Bool { 0 <= slot - @first_row * row_size < @size }

// A position on the map, with x in the low half and y in the high.
pub type Point = u32

pub inline fn point_at(x: Int, y: Int) -> Point {
  claim if 0 <= x <= 0xffff and 0 <= y <= 0xffff { result == x + y * 0x1_0000 }

  u32.wrap(x) | (u32.wrap(y) <<% 16)
}

pub type Batch {
  // The position in each slot. Padding is at the top left of the bounds, and its score is ignored.
  pub readonly points: List<Point>,
  // The smallest area that holds the poses.
  pub readonly bounds: Area,
  // A run for each heading.
  runs: List<Run>,
  // Family i has the rows from family_rows[i] up to family_rows[i + 1].
  family_rows: List<u32>,
  // The runs that aren't empty are among arc_size that end at last_heading, and may wrap around.
  last_heading: Size,
  pub readonly arc_size: Size,
  // Each pose's slot. One that's off the map has a slot past the last point.
  slots: List<u32>,
  // The heading of each row.
  headings: ProofOnly<List<Int>>,
}
  claim @points.size == @headings.size * row_size and are_runs_of(@runs, @headings)
  claim every point in @points { @bounds.has_point(point) }
  claim @last_heading < @runs.size and @arc_size <= @runs.size
  claim every heading, run in @runs {
    run.size == 0 or is_on_arc(heading, @last_heading, @arc_size, @runs.size)
  }

// Returns none if no pose is on the map.
pub fn Batch.of(poses: [Pose], extent: Extent, fan: Fan) -> Batch? {
  claim (result is none) == every pose in poses { not extent.has(pose.x, pose.y) }
  claim if result is some(batch) {
    batch.holds(poses, extent) and batch.heading_count() == fan.heading_count()
  }

  heading_count = fan.heading_count()

  // For now, `slots` holds headings. A pose that's off the map gets one more than the last.
  var unsorted = List<Point>.filled(poses.size, 0), slots = List<u32>.filled(poses.size, 0)
  bounds = narrow(poses, extent, heading_count, edit unsorted, edit slots)
  spec pose_headings = slots

  var counts = List<u32>.filled(heading_count + 1, 0)
  for at, heading in slots {
    invariant every it, count in counts { count == slots[..at].count_of(it) }
    invariant every done in 0..at { counts[slots[done]] > 0 }
    invariant every it, count in counts {
      count == 0 or any done in 0..at { slots[done] == it }
    }

    counts[heading] += 1
  }

  (last_heading, arc_size) = try shortest_arc(counts[..heading_count])
  Layout { runs, family_rows, row_count, headings } =
    take Layout.of(counts[..heading_count], fan.spacing)

  // The counts become each heading's next slot.
  slot_count = row_count * row_size
  off_map = replace(edit counts[heading_count], slot_count)
  for heading, run in runs { counts[heading] = run.first_row * row_size }

  var points = List.filled(slot_count + off_map, point_at(bounds.left, bounds.top))
  for at, edit slot in slots {
    invariant counts[heading_count] >= slot_count
    invariant every it, run in runs {
      counts[it] == run.first_row * row_size + pose_headings[..at].count_of(it)
    }

    invariant every done in 0..at {
      it = pose_headings[done]
      if it == heading_count {
        slots[done] >= slot_count
      } else {
        runs[it].has(slots[done])
          and slots[done] < min(counts[it], slot_count)
          and headings[slots[done] / row_size] == it
          and points[slots[done]] == unsorted[done]
      }
    }

    heading = slot
    slot = counts[heading]
    prove pose_headings[..at].count_of(heading) < pose_headings.count_of(heading)
    prove heading == heading_count
      or (runs[heading].has(slot) and slot < slot_count and headings[slot / row_size] == heading)
    (counts[heading], points[slot]) = (slot + 1, unsorted[at])
  }

  points.truncate(slot_count)
  Batch { points, bounds, runs, family_rows, last_heading, arc_size, slots, headings }
}

// Which rows each heading and each family has.
data Layout {
  runs: List<Run>,
  family_rows: List<u32>,
  row_count: u32,
  headings: ProofOnly<List<Int>>,
}

// Takes the number of poses that each heading has.
inline fn Layout.of(counts: [u32], spacing: Size) -> Layout {
  proved require spacing > 0, counts.size % spacing == 0
  claim result.runs.size == counts.size and result.headings.size == result.row_count
  claim are_runs_of(result.runs, result.headings)
  claim every heading, run in result.runs { run.size == counts[heading] }

  var runs = List.filled(counts.size, Run { first_row: 0, end_row: 0, size: 0 })
  var family_rows: List<u32> = [0], row_count: u32 = 0
  spec var headings: List<Int> = []
  for family in 0..spacing {
    for turn in 0..counts.size / spacing {
      invariant every it, run in runs {
        run.size
          == if it % spacing < family or (it % spacing == family and it / spacing < turn) {
            counts[it]
          } else {
            0
          }
      }

      heading = family + turn * spacing
      (first_row, size) = (row_count, counts[heading])
      row_count += (size + row_size - 1) / row_size
      runs[heading] = Run { first_row, end_row: row_count, size }
      spec headings = headings + range_list(first_row, row_count).map(_ => heading)
    }

    family_rows.push(row_count)
  }

  Layout { runs, family_rows, row_count, headings: proof_only(headings) }
}

// Finds each pose's point and heading, and returns the bounds of those that are on the map.
simd fn narrow(
  poses: [Pose],
  extent: Extent,
  heading_count: Size,
  edit points: [Point],
  edit headings: [u32],
) -> Area {
  require points.size == poses.size, headings.size == poses.size, heading_count > 0
  claim every at, pose in poses {
    if extent.has(pose.x, pose.y) {
      result.is_on(extent)
        and result.has(pose)
        and points[at] == pose.x + pose.y * 0x1_0000
        and headings[at] == pose.heading.floor_mod(heading_count)
    } else {
      headings[at] == heading_count
    }
  }

  simd512.enable()
  (width, height) = (extent.width, extent.height)
  (off_map, turn) = (u32(heading_count), u64(heading_count))
  var left = Int(width), top = Int(height), right = -1, bottom = -1, furthest: u64 = 0
  for at, pose in poses {
    invariant 0 <= left and 0 <= top and right < width and bottom < height
    invariant every done, it in poses[..at] {
      if extent.has(it.x, it.y) {
        left <= it.x <= right
          and top <= it.y <= bottom
          and points[done] == it.x + it.y * 0x1_0000
          and (furthest >= turn or headings[done] == it.heading.floor_mod(heading_count))
      } else {
        headings[done] == heading_count
      }
    }

    is_on_map = (u64.wrap(pose.x) < u64(width)) & (u64.wrap(pose.y) < u64(height))
    left = min(left, if is_on_map { pose.x } else { width })
    top = min(top, if is_on_map { pose.y } else { height })
    right = max(right, if is_on_map { pose.x } else { -1 })
    bottom = max(bottom, if is_on_map { pose.y } else { -1 })

    // This brings a heading into range if it's within a turn of it. Unlike `wrap`, it has no branch
    // to stop the loop from being vectorized.
    raw = u64.wrap(pose.heading)
    heading = min(raw, min(raw +% turn, raw -% turn))
    prove if heading < turn { heading == pose.heading.floor_mod(heading_count) }
    furthest = max(furthest, heading)
    points[at] = point_at(pose.x, pose.y)
    headings[at] = if is_on_map { u32.wrap(heading) } else { off_map }
  }

  if furthest >= turn {
    for at, pose in poses {
      if 0 <= pose.x < width and 0 <= pose.y < height {
        headings[at] = u32(pose.heading.floor_mod(heading_count))
      }
    }
  }

  Area { left, top, right, bottom }
}

// Returns the last heading and the size of the shortest arc that has all the poses.
fn shortest_arc(counts: [u32]) -> (Size, Size)? {
  claim (result is none) == every count in counts { count == 0 }
  claim if result is some((end, size)) {
    end < counts.size and size <= counts.size and every heading, count in counts {
      count == 0 or is_on_arc(heading, end, size, counts.size)
    }
  }

  var previous = (try counts.find_last_where(count => count > 0)) - counts.size
  var last = 0, widest = 0
  for heading, count in counts {
    invariant -counts.size <= previous < heading
      and -counts.size <= last
      and last + widest <= heading
    invariant widest > 0 or every it in 0..heading { counts[it] == 0 }
    invariant every it in 0..counts.size {
      counts[it] == 0
        or (it - counts.size <= previous
          and not (previous < it < heading)
          and not (last < it < last + widest)
          and not (last < it - counts.size < last + widest))
    }

    if count == 0 { continue }
    if heading - previous > widest { (last, widest) = (previous, heading - previous) }
    previous = heading
  }

  (last.floor_mod(counts.size), counts.size - widest + 1)
}

// Returns how many poses it was made from.
pub fn Batch.size(self) -> Size { @slots.size }

pub fn Batch.count_on_map(self) -> Int { @runs.sum(run => Int(run.size)) }

// Returns how full the average row is.
pub fn Batch.poses_per_row(self) -> Int { @size() * row_size / @points.size }

// The claims above are written in terms of these definitions.

// Each pose on the map has a slot with its place and heading, and no other pose has a slot.
pub spec fn Batch.holds(self, poses: [Pose], extent: Extent) -> Bool {
  @bounds.is_on(extent) and @slots.size == poses.size and every at, pose in poses {
    if extent.has(pose.x, pose.y) {
      @is_used(@slots[at])
        and @pose_in(@slots[at]) == Pose { ..pose, heading: pose.heading.floor_mod(@runs.size) }
    } else {
      @slots[at] >= @points.size
    }
  }
}

pub spec fn Batch.heading_count(self) -> Int { @runs.size }

// Whether a slot has a pose, and isn't padding.
pub spec fn Batch.is_used(self, slot: Int) -> Bool {
  0 <= slot < @points.size and @runs[@headings[slot / row_size]].has(slot)
}

pub spec fn Batch.pose_in(self, slot: Int) -> Pose {
  if slot < 0 or slot >= @points.size { return Pose { x: 0, y: 0, heading: 0 } }
  Pose {
    x: @points[slot] % 0x1_0000,
    y: @points[slot] / 0x1_0000,
    heading: @headings[slot / row_size],
  }
}

spec fn Area.has_point(self, point: Point) -> Bool {
  @left <= point % 0x1_0000 <= @right and @top <= point / 0x1_0000 <= @bottom
}

// Each row is in its own heading's run, and in no other.
spec fn are_runs_of(runs: [Run], headings: [Int]) -> Bool {
  (every row, heading in headings {
    0 <= heading < runs.size and runs[heading].first_row <= row < runs[heading].end_row
  })
    and every heading, run in runs {
      run.end_row == run.first_row + (run.size + row_size - 1) / row_size
        and run.end_row <= headings.size
        and every row in run.first_row..run.end_row { headings[row] == heading }
    }
}

spec fn is_on_arc(heading: Int, last: Int, size: Int, count: Int) -> Bool {
  (if heading <= last { last - heading } else { last - heading + count }) < size
}
