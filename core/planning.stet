// Estimates how long each way of scoring a batch would take, so that none is used where single
// queries would be quicker.
//
// Times are in nanoseconds, as measured on one core of a 2 GHz Xeon, and only their ratios matter.
// test/speed.sh checks them. A wrong estimate can cost time, but it can't change a score.

part of table

// A single query and its error. It's rounded up, since a query may have to wait for memory.
const query_time = 28

// Sorting a batch may overrun by this much, and so may scoring it, as a call is allowed 0.05 ms.
const spare_time = 20_000

// How many of a cloud's axes are looked at to find how many walls it has.
const axis_sample_size = 4

// Each split takes several passes over the poses, which a shorter scan wouldn't repay.
const fewest_beams_to_split = 8

// Sorting makes a Fan and a Batch. That's wasted if single queries then turn out to be quicker, so
// it may only take a third of their time.
fn Table.is_worth_sorting(self, poses: [Pose], scan: [Beam]) -> Bool {
  if scan.is_empty() { return false }

  headings = @heading_count()
  sorting_time = 6 * headings + 30 * scan.size + 8 * poses.size + 30 * min(poses.size, headings)
  best_total_time = 17 * headings + 45 * scan.size + 8 * poses.size
  time_to_beat = max(best_total_time, 3 * (sorting_time - spare_time))

  // A pose that's off the map takes no queries.
  @has_on_map(poses, time_to_beat.ceil_div(scan.size * query_time))
}

// Returns whether at least so many poses are on the map, and stops looking as soon as it knows.
fn Table.has_on_map(self, poses: [Pose], wanted: Int) -> Bool {
  var found = 0, left = poses.size
  for group in poses.chunks(256) {
    if found >= wanted or found + left < wanted { break }
    found += @count_on_map(group)
    left -= group.size
  }

  found >= wanted
}

// This repeats `is_on_map` without its branch, so that the loop is vectorized.
simd fn Table.count_on_map(self, poses: [Pose]) -> Int {
  simd512.enable()
  (width, height) = (u64(@extent.width), u64(@extent.height))
  var count = 0
  for pose in poses {
    count += Int((u64.wrap(pose.x) < width) & (u64.wrap(pose.y) < height))
  }

  count
}

// The counts that a sorted batch's time depends on. A line of beams is tried from every heading on
// the batch's arc, and is then followed from each run, row and pose that's there.
data Work { axes: Int, lines: Int, arc: Int, rows: Int, poses: Int, singles_time: Int }

fn Work.of(batch: Batch, fan: Fan) -> Work {
  poses = batch.count_on_map()
  Work {
    axes: fan.heading_count() / 2,
    lines: fan.lines.size / 2,
    arc: batch.arc_size,
    rows: batch.points.size / row_size,
    poses,
    singles_time: poses * fan.scan.size * query_time + spare_time,
  }
}

fn is_scattered_quicker(batch: Batch, fan: Fan) -> Bool {
  work = Work.of(batch, fan)
  run_time = if fan.rule is :modeled(_) { 48 } else { 26 }
  line_time = 3 * work.arc + run_time * min(work.arc, work.rows) + 7 * work.poses
  22 * work.axes + 50 * work.rows + work.lines * line_time <= work.singles_time
}

// The batch has to suit a cloud. Its time depends on how many gaps its lanes have, so those are
// counted, unless it's quick enough even with a wall in every other cell.
fn Table.is_cloud_quicker(self, poses: [Pose], batch: Batch, fan: Fan) -> Bool {
  work = Work.of(batch, fan)
  lanes = batch.bounds.diagonal() / @lane_width() + 2
  projections = min(work.axes, 5 * fan.spacing)
  errors_time = if fan.rule is :modeled(_) { 90 } else { 15 }
  fixed_time = work.axes * lanes * 16
    + work.rows * (130 + projections)
    + work.lines * (4 * work.arc + errors_time * work.rows)
  gap_time = work.axes * lanes + work.lines * work.rows * 10
  gaps_allowed = (work.singles_time - fixed_time) / gap_time

  gaps_allowed > batch.bounds.diagonal() / @cell_size / 2
    or (gaps_allowed > 0 and gaps_allowed >= @typical_gap_count(poses, batch.bounds, fan.scan))
}

// Averages the most gaps that a lane has in an area, over the axes of a few poses' beams.
fn Table.typical_gap_count(self, poses: [Pose], area: Area, scan: [Beam]) -> Int {
  var total = 0
  for at in 0..axis_sample_size {
    (pose, beam) =
      (poses[at * poses.size / axis_sample_size], scan[at * scan.size / axis_sample_size])
    view = @views[(wrap(pose.heading, @views.size) + wrap(beam.offset, @views.size)) % @views.size]
    frame = view.axis.frame(area)
    total += view.lanes.most_gaps_between(frame.low, frame.high)
  }

  total.ceil_div(axis_sample_size)
}
