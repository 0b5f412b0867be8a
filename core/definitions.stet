// What every answer has to be. The claims on the real calls are written in these terms. None of it
// is compiled, and it repeats some of the code's steps on purpose, so that no slip can change both.

part of table

// The one definition of a score: the sum of the beams' penalties, for the readings that they should
// have. There's none if the robot or its laser is off the map.
pub spec fn plain_score(table: Table, pose: Pose, scan: [Beam], rule: Rule, mount: Int) -> Int? {
  if table.plain_laser(pose, mount) is none { return none }
  scan.sum(beam => beam.penalty(rule, table.plain_beam(pose, beam.offset, mount)))
}

// Each pose has its own score, whatever else is in the batch.
spec fn Table.are_scores(
  self,
  scores: [Int?],
  poses: [Pose],
  scan: [Beam],
  rule: Rule,
  mount: Int,
) -> Bool {
  scores.size == poses.size
    and every at, pose in poses { scores[at] == plain_score(self, pose, scan, rule, mount) }
}

// Where the laser has to be, for a mount of any length. It's none if either place is off the map.
pub spec fn Table.plain_laser(self, pose: Pose, mount: Int) -> Pose? {
  claim if mount == 0 {
    result == if @extent.has(pose.x, pose.y) { pose } else { none }
  }

  (half, turned) = (@views.size, pose.heading.floor_mod(2 * @views.size))
  axis = @views[if turned < half { turned } else { turned - half }].axis
  ahead = if turned < half { mount } else { -mount }
  (x, y) =
    (pose.x + plain_nearest_unit(ahead * axis.cos), pose.y + plain_nearest_unit(ahead * axis.sin))
  if @extent.has(pose.x, pose.y) and @extent.has(x, y) { Pose { ..pose, x, y } } else { none }
}

// What a beam has to read, if the robot's center and its laser are on the map.
pub spec fn Table.plain_beam(self, pose: Pose, offset: Int, mount: Int) -> Int? {
  laser = try @plain_laser(pose, mount)
  if @is_plainly_walled_in(pose, mount) { return 0 }
  @plain_distance(laser.x, laser.y, pose.heading + offset)
}

// Whether the query from the center toward the laser reads no more than the mount's length.
spec fn Table.is_plainly_walled_in(self, pose: Pose, mount: Int) -> Bool {
  heading = pose.heading + if mount < 0 { @views.size } else { 0 }
  mount != 0
    and @plain_distance(pose.x, pose.y, heading) is some(distance)
    and distance <= mount.abs()
}

// Rounds a fixed-point length to whole units, with halves going away from zero.
spec fn plain_nearest_unit(length: Int) -> Int {
  claim (result * one - length).abs() <= one / 2
  claim if (result * one - length).abs() == one / 2 { result.abs() * one > length.abs() }

  units = (2 * length.abs() + one) / (2 * one)
  if length < 0 { -units } else { units }
}

// What a walk along the lane finds, from a place on the map.
pub spec fn Table.plain_distance(self, x: Int, y: Int, heading: Int) -> Int? {
  plain_distance(@views, x, y, heading)
}

// The plain scan from a point on the map. A heading in the first half of a turn looks ahead along
// its own axis, and one in the second half looks behind along its opposite's.
pub spec fn plain_distance(views: [View], x: Int, y: Int, heading: Int) -> Int? {
  if views.is_empty() { return none }
  turned = heading.floor_mod(2 * views.size)
  view = views[if turned < views.size { turned } else { turned - views.size }]
  view.lanes.scan(view.axis.place_of(x, y), turned >= views.size)
}
