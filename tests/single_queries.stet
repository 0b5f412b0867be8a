// What a caller would write in place of a score: one query for each beam. Tests compare scores with
// this, and time them against it, so it uses only the public calls and does no needless work.

import walls { Beam, CostModel, OffMap, Pose, Sensor, Table }

pub fn score(
  table: Table,
  poses: [Pose],
  scan: [Beam],
  sensor: Sensor,
  mount: Int = 0,
) -> List<Int?> {
  add_up(table, poses, scan, mount, (beam, distance) => {
    expected = min(distance else sensor.max_range, sensor.max_range)
    measured = min(beam.range else sensor.max_range, sensor.max_range)
    error = min((expected - measured).abs(), sensor.max_error)
    error * error
  })
}

pub fn score_with(
  table: Table,
  poses: [Pose],
  scan: [Beam],
  model: CostModel,
  mount: Int = 0,
) -> List<Int?> {
  add_up(table, poses, scan, mount, (beam, distance) => model.cost(beam.range, distance))
}

fn add_up(
  table: Table,
  poses: [Pose],
  scan: [Beam],
  mount: Int,
  penalty_of: fn(Beam, Int?) -> Int,
) -> List<Int?> {
  poses.map(pose => some(sum_for(table, pose, scan, mount, penalty_of)) catch _ { none })
}

inline fn sum_for(
  table: Table,
  pose: Pose,
  scan: [Beam],
  mount: Int,
  penalty_of: fn(Beam, Int?) -> Int,
) -> Int fails OffMap {
  if mount == 0 {
    if not table.is_on_map(pose) { fail OffMap { x: pose.x, y: pose.y } }
    return scan.sum(beam => penalty_of(beam, table.distance(turned(table, pose, beam.offset))))
  }

  // Even with no beams, it takes a query to learn whether the laser is on the map.
  if scan.is_empty() { _ = table.beam_distance(pose, 0, mount) }
  scan.sum(beam => penalty_of(beam, table.beam_distance(pose, beam.offset, mount)))
}

// The heading and the offset are only divided if their plain sum would overflow.
inline fn turned(table: Table, pose: Pose, offset: Int) -> Pose {
  count = table.heading_count()
  Pose {
    ..pose,
    heading: pose.heading.checked_add(offset) else (pose.heading % count + offset % count),
  }
}
