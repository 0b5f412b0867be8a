// Scores many guessed poses against one scan.

part of table

// Poses are scored this many at a time, which bounds the scratch memory of a call.
const batch_size = 1 << 17

// How many poses are looked at to find a cloud.
const sample_size = 32

// Returns a score for each pose, or none for one that's outside the map. A score is the sum of the
// beams' squared errors, so 0 is a perfect match and lower is better. It runs on several cores.
pub fn Table.score(self, poses: [Pose], scan: [Beam], sensor: Sensor) -> List<Int?> {
  fan = Fan.of(scan, sensor, @heading_count())
  var scores = @score_batch(poses.first_items(batch_size), fan)
  while scores.size < poses.size {
    scores.append(@score_batch(poses[scores.size..].first_items(batch_size), fan))
  }

  scores
}

// A filter's guesses may have strays, or several clouds. So if they're too spread out to be one
// cloud, this takes out the densest part, and starts again with the rest.
fn Table.score_batch(self, poses: [Pose], fan: Fan, may_split: Bool = true) -> List<Int?> {
  batch = Batch.of(poses, @extent.width, @extent.height, fan)
    else return List<Int?>.filled(poses.size, none)
  if cloud.suits(batch, fan, @lane_width()) {
    return cloud.score_cloud(@views, @lane_width(), batch, fan)
  }

  // A split has to take a good share, or it could take quadratic time to split them all.
  if may_split and @cloud_among(poses, fan) is some(area) {
    near = poses.filter(pose => area.has(pose))
    if near.size > poses.size / 16 {
      near_scores = @score_batch(near, fan, may_split: false)
      far_scores = @score_batch(poses.filter(pose => not area.has(pose)), fan)
      return merge(poses, area, near_scores, far_scores)
    }
  }

  score_scattered(@views, batch, fan)
}

fn merge(poses: [Pose], area: Area, near: [Int?], far: [Int?]) -> List<Int?> {
  var taken = 0
  List.filled_by(poses.size, at => {
    if not area.has(poses[at]) { return far[at - taken] }
    taken += 1
    near[taken - 1]
  })
}

// Guesses from a sample where the largest cloud is, if there's one that's worth scoring apart.
fn Table.cloud_among(self, poses: [Pose], fan: Fan) -> Area? {
  if poses.size < sample_size or not cloud.is_worthwhile(poses.size, fan) { return none }

  longest = try cloud.longest_diagonal(fan, @lane_width())
  reach = (max(longest - 1, 0).pow(2) / 8).isqrt()
  sample = List
    .filled_by(sample_size, at => poses[at * poses.size / sample_size])
    .filter(pose => @is_on_map(pose))
  around = try sample
    .map(pose => Area.around(pose.x, pose.y, reach))
    .max_by(area => sample.count(pose => area.has(pose)))
  found = sample.filter(pose => around.has(pose))
  if found.size < sample_size / 8
      or not cloud.is_worthwhile(poses.size * found.size / sample_size, fan) {
    return none
  }

  Area.around(found.sum(pose => pose.x) / found.size, found.sum(pose => pose.y) / found.size, reach)
}

fn Table.lane_width(self) -> Length { @views[0].axis.lane_width }
