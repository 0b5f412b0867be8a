// Scores many guessed poses against one scan.

part of table

// One reading of a scan. The offset counts headings from the one that the robot faces, and wraps
// around. The range is none if the beam hit nothing.
pub data Beam { offset: Int, range: u32? }

pub data Sensor {
  // A longer range counts as this long, and so does a beam that hits nothing.
  max_range: u32,
  // A larger error counts as this large, so that one passer-by can't rule out the right pose.
  max_error: u16,
}

// Returns a score for each pose, or none for one that's outside the map. A score is the sum of the
// beams' squared errors, so 0 is a perfect match and lower is better.
pub fn Table.score(self, poses: [Pose], scan: [Beam], sensor: Sensor) -> List<Int?> {
  poses.map(pose => @score_one(pose, scan, sensor))
}

fn Table.score_one(self, pose: Pose, scan: [Beam], sensor: Sensor) -> Int? {
  if not @is_on_map(pose) { return none }

  count = @heading_count()
  max_range = Int(sensor.max_range)
  scan.sum(beam => {
    heading = pose.heading.floor_mod(count) + beam.offset.floor_mod(count)
    expected = @distance(Pose { ..pose, heading }) catch _ { panic("the pose is on the map") }
    measured = Int(beam.range else sensor.max_range)
    error = min(expected else max_range, max_range) - min(measured, max_range)
    min(error.abs(), sensor.max_error).pow(2)
  })
}
