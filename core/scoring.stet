// Scores many guessed poses against one scan.

part of table

// Poses are scored this many at a time, which bounds the scratch memory of a call.
const batch_size = 1 << 17

// Returns a score for each pose, or none for one that's outside the map. A score is the sum of the
// beams' squared errors, so 0 is a perfect match and lower is better. It runs on several cores.
pub fn Table.score(self, poses: [Pose], scan: [Beam], sensor: Sensor) -> List<Int?> {
  fan = Fan.of(scan, sensor, @heading_count())
  var scores = @score_batch(poses.first_items(batch_size), fan)
  while scores.size < poses.size {
    scores.append(@score_batch(poses[scores.size..].first_items(batch_size), fan))
  }

  scores
}

fn Table.score_batch(self, poses: [Pose], fan: Fan) -> List<Int?> {
  batch = Batch.of(poses, @extent.width, @extent.height, @heading_count())
    else return List<Int?>.filled(poses.size, none)
  lane_width = @views[0].axis.lane_width
  if cloud.longest_diagonal(fan, lane_width) is some(longest)
      and batch.bounds.diagonal() <= longest
      and cloud.is_worthwhile(poses.size, fan) {
    cloud.score_cloud(@views, lane_width, batch, fan)
  } else {
    score_scattered(@views, batch, fan)
  }
}
