// Chooses how to score a batch. It estimates how long each method would take, so that none is used
// where single queries would be quicker.
//
// Times are in nanoseconds, as measured on one core of a 2 GHz Xeon, and only their ratios matter.
// test/speed.sh checks them. A wrong estimate can cost time, but it can't change a score.

part of table

// A single query and its error. It's rounded up, since a query may have to wait for memory.
const query_time = 28

// Sorting a batch may overrun by this much, and so may scoring it, as a call is allowed 0.05 ms.
const spare_time = 20_000

// How many of a cloud's axes are looked at to find how many walls it has.
const axis_sample_size = 4

// A cloud's lookup tries each gap of its lane in turn. Across more cells than this, a lane may have
// so many that a search is quicker.
const most_cells_in_a_cloud = 1024

// Cutting a patch costs about as much as a search for each of its lanes.
const fewest_searches_per_patch = cloud.wide_patch

// A cloud's row takes as long when it's nearly empty as when it's full.
const fewest_poses_per_row = 2

// Each split takes several passes over the poses, and leaves shorter runs in both parts. Less than
// these wouldn't repay that.
const fewest_beams_to_split = 8
const fewest_poses_per_row_to_split = 10

// How many poses are looked at to find a cloud among others.
const pose_sample_size = 32

type Method =
  | singly
  | scattered
  | cloud
  // The poses in an area, which make this batch, are a cloud. The rest are planned again.
  | in_parts(Area, Batch)

// Chooses a method for poses that were worth sorting into a batch.
fn Table.method_for(self, poses: [Pose], batch: Batch, fan: Fan) -> Method {
  proved require fan.heading_count() == @heading_count()
  claim if result is :cloud { cloud.is_cloud(batch, fan, @lane_width()) }
  claim if result is :in_parts(area, near) { @is_cloud_in(near, area, poses, fan) }

  if @suits_a_cloud(batch, fan) {
    if @is_cloud_quicker(poses, batch, fan) { return :cloud }
  } else if @split_for(poses, fan) is some((area, near)) {
    return :in_parts(area, near)
  }

  if is_scattered_quicker(batch, fan) { :scattered } else { :singly }
}

fn Table.suits_a_cloud(self, batch: Batch, fan: Fan) -> Bool {
  claim if result { cloud.is_cloud(batch, fan, @lane_width()) }

  repays_patches(batch.size(), fan)
    and batch.poses_per_row() >= fewest_poses_per_row
    and cloud.fits(batch, fan, @lane_width())
    and batch.bounds.diagonal() <= most_cells_in_a_cloud * @cell_size
}

fn repays_patches(pose_count: Size, fan: Fan) -> Bool {
  fan.searches_per_axis(pose_count) >= fewest_searches_per_patch
}

// A filter's guesses may have strays, or several clouds. This returns the densest part, or none if
// scoring that as a cloud wouldn't save time.
fn Table.split_for(self, poses: [Pose], fan: Fan) -> (Area, Batch)? {
  proved require fan.heading_count() == @heading_count()
  claim if result is some((area, near)) { @is_cloud_in(near, area, poses, fan) }

  if fan.scan.size < fewest_beams_to_split { return none }

  area = try @densest_area(poses, fan)
  near_poses = poses.filter(pose => area.has(pose))
  near = try @batch_of(near_poses, fan)
  if not is_enough_to_split(near.size(), poses.size) { return none }
  if near.poses_per_row() < fewest_poses_per_row_to_split { return none }
  if not @suits_a_cloud(near, fan) or not @is_cloud_quicker(near_poses, near, fan) { return none }

  (area, near)
}

// A split has to take a quarter of the poses, which also keeps the number of splits small.
fn is_enough_to_split(taken: Size, total: Size) -> Bool { 4 * taken >= total }

// Guesses from a sample which square of a cloud's size has the most poses, if any has many.
fn Table.densest_area(self, poses: [Pose], fan: Fan) -> Area? {
  if poses.size < pose_sample_size or not repays_patches(poses.size, fan) { return none }

  // A square's diagonal, squared, is 8 times its reach squared.
  longest = min(try cloud.longest_diagonal(fan, @lane_width()), most_cells_in_a_cloud * @cell_size)
  reach = (max(longest - 1, 0).pow(2) / 8).isqrt()
  sample = List
    .filled_by(pose_sample_size, at => poses[at * poses.size / pose_sample_size])
    .filter(pose => @is_on_map(pose))
  squares = sample.map(pose => Area.around(pose.x, pose.y, reach))
  best = try squares.max_by(square => sample.count(pose => square.has(pose)))
  found = sample.filter(pose => best.has(pose))
  if not is_enough_to_split(found.size, pose_sample_size) { return none }

  Area.around(found.sum(pose => pose.x) / found.size, found.sum(pose => pose.y) / found.size, reach)
}

// Sorting makes a Fan and a Batch. That's wasted if single queries then turn out to be quicker, so
// it may only take a third of their time.
fn Table.is_worth_sorting(self, poses: [Pose], scan: [Beam]) -> Bool {
  if scan.is_empty() { return false }

  headings = @heading_count()
  sorting_time = 6 * headings + 30 * scan.size + 8 * poses.size + 30 * min(poses.size, headings)
  best_total_time = 17 * headings + 45 * scan.size + 8 * poses.size
  time_to_beat = max(best_total_time, 3 * (sorting_time - spare_time))

  // A pose that's off the map takes no queries.
  @has_on_map(poses, time_to_beat.ceil_div(scan.size * query_time))
}

// Returns whether at least so many poses are on the map, and stops looking as soon as it knows.
fn Table.has_on_map(self, poses: [Pose], wanted: Int) -> Bool {
  var found = 0, left = poses.size
  for group in poses.chunks(256) {
    if found >= wanted or found + left < wanted { break }
    found += @count_on_map(group)
    left -= group.size
  }

  found >= wanted
}

// This repeats `is_on_map` without its branch, so that the loop is vectorized.
simd fn Table.count_on_map(self, poses: [Pose]) -> Int {
  simd512.enable()
  (width, height) = (u64(@extent.width), u64(@extent.height))
  var count = 0
  for pose in poses {
    count += Int((u64.wrap(pose.x) < width) & (u64.wrap(pose.y) < height))
  }

  count
}

// The counts that a sorted batch's time depends on. A line of beams is tried from every heading on
// the batch's arc, and is then followed from each run, row and pose that's there.
data Work { axes: Int, lines: Int, arc: Int, rows: Int, poses: Int, singles_time: Int }

fn Work.of(batch: Batch, fan: Fan) -> Work {
  poses = batch.count_on_map()
  Work {
    axes: fan.heading_count() / 2,
    lines: fan.lines.size / 2,
    arc: batch.arc_size,
    rows: batch.points.size / row_size,
    poses,
    singles_time: poses * fan.scan.size * query_time + spare_time,
  }
}

fn is_scattered_quicker(batch: Batch, fan: Fan) -> Bool {
  work = Work.of(batch, fan)
  run_time = if fan.rule is :modeled(_) { 48 } else { 26 }
  line_time = 3 * work.arc + run_time * min(work.arc, work.rows) + 7 * work.poses
  22 * work.axes + 50 * work.rows + work.lines * line_time <= work.singles_time
}

// The batch has to suit a cloud. Its time depends on how many gaps its lanes have, so those are
// counted, unless it's quick enough even with a wall in every other cell.
fn Table.is_cloud_quicker(self, poses: [Pose], batch: Batch, fan: Fan) -> Bool {
  work = Work.of(batch, fan)
  lanes = batch.bounds.diagonal() / @lane_width() + 2
  projections = min(work.axes, 5 * fan.spacing)
  errors_time = if fan.rule is :modeled(_) { 90 } else { 15 }
  fixed_time = work.axes * lanes * 16
    + work.rows * (130 + projections)
    + work.lines * (4 * work.arc + errors_time * work.rows)
  gap_time = work.axes * lanes + work.lines * work.rows * 10
  gaps_allowed = (work.singles_time - fixed_time) / gap_time

  gaps_allowed > batch.bounds.diagonal() / @cell_size / 2
    or (gaps_allowed > 0 and gaps_allowed >= @typical_gap_count(poses, batch.bounds, fan.scan))
}

// Averages the most gaps that a lane has in an area, over the axes of a few poses' beams.
fn Table.typical_gap_count(self, poses: [Pose], area: Area, scan: [Beam]) -> Int {
  var total = 0
  for at in 0..axis_sample_size {
    (pose, beam) =
      (poses[at * poses.size / axis_sample_size], scan[at * scan.size / axis_sample_size])
    view = @views[(wrap(pose.heading, @views.size) + wrap(beam.offset, @views.size)) % @views.size]
    frame = view.axis.frame(area)
    total += view.lanes.most_gaps_between(frame.low, frame.high)
  }

  total.ceil_div(axis_sample_size)
}
