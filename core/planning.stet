// Chooses how to score a batch. It estimates how long each method would take, so that none is used
// where single queries would be quicker.
//
// A wrong estimate can cost time, but it can't change a score. test/speed.sh checks the choices.
//
// Each time below is what one step takes, in nanoseconds, on one core of a 2 GHz Xeon with AVX-512.
// Only their ratios matter. To measure one:
// 1. Find the count that it's multiplied by, in the function that uses it.
// 2. Force the method, by having `is_worth_sorting` return true and `method_for` return that one.
//    For `query_time`, have the first return false. For sorting, return as soon as there's a Batch.
// 3. Run bench/load.stet on two loads that differ in that count, and as little as can be in others.
// 4. Divide the difference in time by the difference in the count.
//
// For `search_time`, force :scattered, and run `load 360 20000 360 500 90` and the same with 40000.
// Those differ by 20,000 poses for each of 90 lines. A faster Xeon with a warm cache gave about 3.
// Since machines differ so much, measure both before and after your change, and scale the old time.

part of table

// A single query and its penalty. It's rounded up, since a query may have to wait for memory.
const query_time = 28

// Sorting makes a Fan and a Batch. It takes these times for each of the table's headings, each
// beam, each pose and each run. `Work` below says what a run, a row, a line and the arc are.
const sort_heading_time = 6
const sort_beam_time = 30
const sort_pose_time = 8
const sort_run_time = 30

// The least that a heading and a beam take, counting both sorting and the quickest method after it.
const least_heading_time = 17
const least_beam_time = 45

// The scattered method sets out on each axis, and keeps totals for each row.
const scattered_axis_time = 22
const scattered_row_time = 50

// For each line, it tries each heading on the arc, sets up each run, and searches from each pose.
const scattered_turn_time = 3
const sensor_run_time = 26
const model_run_time = 48
const search_time = 7

// A cloud cuts each lane of each axis's patch, and each gap in that lane.
const cut_lane_time = 16
const cut_gap_time = 1

// It lays out each row and collects its totals, and projects it again whenever a frame's wholes
// change. They do that about five times in a family of axes.
const cloud_row_time = 130
const projection_time = 1
const projections_per_family = 5

// For each line, it tries each heading on the arc. Each row then looks at each gap, and adds its
// squared errors or its costs.
const cloud_turn_time = 4
const look_gap_time = 10
const sensor_row_time = 15
const model_row_time = 90

// Sorting a batch may overrun by this much, and so may scoring it, as a call is allowed 0.05 ms.
const spare_time = 20_000

// Sorting is wasted if single queries then turn out to be quicker, so they have to take this many
// times as long as it does.
const sorting_margin = 3

// How many of a cloud's axes are looked at to find how many walls it has.
const axis_sample_size = 4

// A cloud's lookup tries each gap of its lane in turn. Across more cells than this, a lane may have
// so many that a search is quicker.
const most_cells_in_a_cloud = 1024

// Cutting a patch costs about as much as a search for each of its lanes.
const fewest_searches_per_patch = cloud.wide_patch

// A cloud's row takes as long when it's nearly empty as when it's full.
const fewest_poses_per_row = 2

// Each split takes several passes over the poses, and leaves shorter runs in both parts. Less than
// these wouldn't repay that.
const fewest_beams_to_split = 8
const fewest_poses_per_row_to_split = 10

// How many poses are looked at to find a cloud among others.
const pose_sample_size = 32

// Poses on the map are counted this many at a time, so that the count can stop early.
const poses_per_count = 256

type Method =
  | singly
  | scattered
  | cloud
  // The poses in an area, which make this batch, are a cloud. The rest are planned again.
  | in_parts(Area, Batch)

// Chooses a method for poses that were worth sorting into a batch.
fn Table.method_for(self, poses: [Pose], batch: Batch, fan: Fan) -> Method {
  proved require fan.heading_count() == @heading_count()
  claim if result is :cloud { cloud.is_cloud(batch, fan, @lane_width()) }
  claim if result is :in_parts(area, near) { @is_cloud_in(near, area, poses, fan) }

  if @suits_a_cloud(batch, fan) {
    if @is_cloud_quicker(poses, batch, fan) { return :cloud }
  } else if @split_for(poses, fan) is some((area, near)) {
    return :in_parts(area, near)
  }

  if is_scattered_quicker(batch, fan) { :scattered } else { :singly }
}

fn Table.suits_a_cloud(self, batch: Batch, fan: Fan) -> Bool {
  claim if result { cloud.is_cloud(batch, fan, @lane_width()) }

  repays_patches(batch.size(), fan)
    and batch.poses_per_row() >= fewest_poses_per_row
    and cloud.fits(batch, fan, @lane_width())
    and batch.bounds.diagonal() <= most_cells_in_a_cloud * @cell_size
}

fn repays_patches(pose_count: Size, fan: Fan) -> Bool {
  fan.searches_per_axis(pose_count) >= fewest_searches_per_patch
}

// A filter's guesses may have strays, or several clouds. This returns the densest part, or none if
// scoring that as a cloud wouldn't save time.
fn Table.split_for(self, poses: [Pose], fan: Fan) -> (Area, Batch)? {
  proved require fan.heading_count() == @heading_count()
  claim if result is some((area, near)) { @is_cloud_in(near, area, poses, fan) }

  if fan.scan.size < fewest_beams_to_split { return none }

  area = try @densest_area(poses, fan)
  near_poses = poses.filter(pose => area.has(pose))
  near = try @batch_of(near_poses, fan)
  if not is_enough_to_split(near.size(), poses.size) { return none }
  if near.poses_per_row() < fewest_poses_per_row_to_split { return none }
  if not @suits_a_cloud(near, fan) or not @is_cloud_quicker(near_poses, near, fan) { return none }

  (area, near)
}

// A split has to take a quarter of the poses, which also keeps the number of splits small.
fn is_enough_to_split(taken: Size, total: Size) -> Bool { 4 * taken >= total }

// Guesses from a sample which square of a cloud's size has the most poses, if any has many.
fn Table.densest_area(self, poses: [Pose], fan: Fan) -> Area? {
  if poses.size < pose_sample_size or not repays_patches(poses.size, fan) { return none }

  // A square's diagonal, squared, is 8 times its reach squared.
  longest = min(try cloud.longest_diagonal(fan, @lane_width()), most_cells_in_a_cloud * @cell_size)
  reach = (max(longest - 1, 0).pow(2) / 8).isqrt()
  sample = List
    .filled_by(pose_sample_size, at => poses[at * poses.size / pose_sample_size])
    .filter(pose => @is_on_map(pose))
  squares = sample.map(pose => Area.around(pose.x, pose.y, reach))
  best = try squares.max_by(square => sample.count(pose => square.has(pose)))
  found = sample.filter(pose => best.has(pose))
  if not is_enough_to_split(found.size, pose_sample_size) { return none }

  Area.around(found.sum(pose => pose.x) / found.size, found.sum(pose => pose.y) / found.size, reach)
}

// Decides, before a Fan or a Batch is made, whether to make them.
fn Table.is_worth_sorting(self, poses: [Pose], scan: [Beam]) -> Bool {
  if scan.is_empty() { return false }

  headings = @heading_count()
  sorting_time = sort_heading_time * headings
    + sort_beam_time * scan.size
    + sort_pose_time * poses.size
    + sort_run_time * min(poses.size, headings)
  least_time =
    least_heading_time * headings + least_beam_time * scan.size + sort_pose_time * poses.size
  time_to_beat = max(least_time, sorting_margin * (sorting_time - spare_time))

  // A pose that's off the map takes no queries.
  @has_on_map(poses, time_to_beat.ceil_div(scan.size * query_time))
}

// Returns whether at least so many poses are on the map, and stops looking as soon as it knows.
fn Table.has_on_map(self, poses: [Pose], wanted: Int) -> Bool {
  var found = 0, left = poses.size
  for group in poses.chunks(poses_per_count) {
    if found >= wanted or found + left < wanted { break }
    found += @count_on_map(group)
    left -= group.size
  }

  found >= wanted
}

// This repeats `is_on_map` without its branch, so that the loop is vectorized.
simd fn Table.count_on_map(self, poses: [Pose]) -> Int {
  simd512.enable()
  (width, height) = (u64(@extent.width), u64(@extent.height))
  var count = 0
  for pose in poses {
    count += Int((u64.wrap(pose.x) < width) & (u64.wrap(pose.y) < height))
  }

  count
}

// The counts that a sorted batch's time depends on.
data Work {
  // A heading and its opposite make an axis.
  axes: Int,
  // A beam and its opposite make a line, and share a search.
  lines: Int,
  // How many headings the shortest arc has that takes in all the poses.
  arc: Int,
  // The poses of one heading make a run, which is cut into rows of 32.
  rows: Int,
  poses: Int,
  // What a method has to beat.
  singles_time: Int,
}

fn Work.of(batch: Batch, fan: Fan) -> Work {
  poses = batch.count_on_map()
  Work {
    axes: fan.heading_count() / 2,
    lines: fan.lines.size / 2,
    arc: batch.arc_size,
    rows: batch.points.size / row_size,
    poses,
    singles_time: poses * fan.scan.size * query_time + spare_time,
  }
}

fn is_scattered_quicker(batch: Batch, fan: Fan) -> Bool {
  work = Work.of(batch, fan)
  run_time = if fan.rule is :modeled(_) { model_run_time } else { sensor_run_time }
  line_time =
    scattered_turn_time * work.arc + run_time * min(work.arc, work.rows) + search_time * work.poses
  time = scattered_axis_time * work.axes + scattered_row_time * work.rows + line_time * work.lines
  time <= work.singles_time
}

// The batch has to suit a cloud. Its time depends on how many gaps its lanes have, so those are
// counted, unless it's quick enough even with a wall in every other cell.
fn Table.is_cloud_quicker(self, poses: [Pose], batch: Batch, fan: Fan) -> Bool {
  work = Work.of(batch, fan)

  // The cloud may reach partway into a lane on each side.
  lanes = batch.bounds.diagonal() / @lane_width() + 2
  projections = min(work.axes, projections_per_family * fan.spacing)
  adding_time = if fan.rule is :modeled(_) { model_row_time } else { sensor_row_time }
  fixed_time = work.axes * lanes * cut_lane_time
    + work.rows * (cloud_row_time + projection_time * projections)
    + work.lines * (cloud_turn_time * work.arc + adding_time * work.rows)
  gap_time = work.axes * lanes * cut_gap_time + work.lines * work.rows * look_gap_time
  gaps_allowed = (work.singles_time - fixed_time) / gap_time

  gaps_allowed > batch.bounds.diagonal() / @cell_size / 2
    or (gaps_allowed > 0 and gaps_allowed >= @typical_gap_count(poses, batch.bounds, fan.scan))
}

// Averages the most gaps that a lane has in an area, over the axes of a few poses' beams.
fn Table.typical_gap_count(self, poses: [Pose], area: Area, scan: [Beam]) -> Int {
  var total = 0
  for at in 0..axis_sample_size {
    (pose, beam) =
      (poses[at * poses.size / axis_sample_size], scan[at * scan.size / axis_sample_size])
    view = @views[(wrap(pose.heading, @views.size) + wrap(beam.offset, @views.size)) % @views.size]
    frame = view.axis.frame(area)
    total += view.lanes.most_gaps_between(frame.low, frame.high)
  }

  total.ceil_div(axis_sample_size)
}
