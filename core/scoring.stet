// Scores many guessed poses against one scan, by whichever method suits how they're spread.

part of table

// Poses are scored this many at a time, which bounds the scratch memory of a call.
const batch_size = 1 << 17

// How many poses are looked at to find a cloud among others.
const sample_size = 32

// Returns a score for each pose, or none for one that's outside the map. A score is the sum of the
// beams' squared errors, so 0 is a perfect match and lower is better. It runs on several cores.
pub fn Table.score(self, poses: [Pose], scan: [Beam], sensor: Sensor) -> List<Int?> {
  fan = Fan.of(scan, sensor, @heading_count())
  var scores = @score_batch(poses.first_items(batch_size), fan)
  for start in batch_size..poses.size by batch_size {
    scores.append(@score_batch(poses[start..].first_items(batch_size), fan))
  }

  scores
}

fn Table.score_batch(self, poses: [Pose], fan: Fan) -> List<Int?> {
  batch = @batch_of(poses, fan) else return List<Int?>.filled(poses.size, none)
  if cloud.suits(batch, fan, @lane_width()) {
    return cloud.score_cloud(@views, @lane_width(), batch, fan)
  }

  // allow(may-not-terminate): each split takes a quarter of the poses or more, so it goes under 50 deep
  @score_in_parts(poses, fan) else score_scattered(@views, batch, fan)
}

// A filter's guesses may have strays, or several clouds. This scores the densest part as a cloud,
// and starts again with the rest. It returns none if that wouldn't save time.
fn Table.score_in_parts(self, poses: [Pose], fan: Fan) -> List<Int?>? {
  area = try @densest_area(poses, fan)
  near = try @batch_of(poses.filter(pose => area.has(pose)), fan)

  // Splitting takes a few passes over all the poses, and leaves shorter runs in both parts.
  if 4 * near.size() < poses.size or near.poses_per_row() < 10 { return none }
  if not cloud.suits(near, fan, @lane_width()) { return none }

  near_scores = cloud.score_cloud(@views, @lane_width(), near, fan)
  far_scores = @score_batch(poses.filter(pose => not area.has(pose)), fan)
  var taken = 0
  List.filled_by(poses.size, at => {
    if not area.has(poses[at]) { return far_scores[at - taken] }
    taken += 1
    near_scores[taken - 1]
  })
}

// Guesses from a sample which square of a cloud's size has the most poses, if any has many.
fn Table.densest_area(self, poses: [Pose], fan: Fan) -> Area? {
  if poses.size < sample_size or not cloud.is_worthwhile(poses.size, fan) { return none }

  longest = try cloud.longest_diagonal(fan, @lane_width())
  reach = (max(longest - 1, 0).pow(2) / 8).isqrt()
  sample = List
    .filled_by(sample_size, at => poses[at * poses.size / sample_size])
    .filter(pose => @is_on_map(pose))
  squares = sample.map(pose => Area.around(pose.x, pose.y, reach))
  best = try squares.max_by(square => sample.count(pose => square.has(pose)))
  found = sample.filter(pose => best.has(pose))
  if 4 * found.size < sample_size { return none }

  Area.around(found.sum(pose => pose.x) / found.size, found.sum(pose => pose.y) / found.size, reach)
}

fn Table.batch_of(self, poses: [Pose], fan: Fan) -> Batch? { Batch.of(poses, @extent, fan) }

fn Table.lane_width(self) -> Length { @views[0].axis.lane_width }
