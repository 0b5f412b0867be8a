// Finds a laser that's mounted ahead of a robot's center, or behind it.

part of table

// The sine or the cosine is over a half, so a longer mount puts the laser off any map.
const longest_mount = 2 * max_diagonal

// Returns what one beam would read, if the laser is `mount` units ahead of the robot's pose and
// faces the same way. It fails with the robot's place if either of them is off the map. Every beam
// reads 0 if the query from the center toward the laser finds a wall within the mount's length.
pub inline fn Table.beam_distance(self, pose: Pose, offset: Int, mount: Int) -> Int? fails OffMap {
  claim never panics
  claim terminates
  claim if @plain_laser(pose, mount) is not none {
    succeeds and result == @plain_beam(pose, offset, mount)
  } else {
    fails OffMap(place) and place.x == pose.x and place.y == pose.y
  }

  laser = @laser_of(pose, mount) else fail OffMap { x: pose.x, y: pose.y }
  if @is_walled_in(pose, mount) { return 0 }

  // Both are wrapped first, since their plain sum could overflow.
  heading = wrap(laser.heading, @heading_count()) + wrap(offset, @heading_count())
  proof turns_add(@views, laser.x, laser.y, laser.heading, offset)
  @distance(Pose { ..laser, heading })
}

// How a robot is scored. One that's off the map isn't, and one that's walled in expects 0 on every
// beam.
type Outlook = off_map | walled_in | from_laser(Pose)

// Every method of scoring asks this. `beam_distance` takes the same two steps itself, since the
// shortcuts here would make it slower.
inline fn Table.outlook_of(self, pose: Pose, scan: [Beam], mount: Int) -> Outlook {
  claim match result {
    :off_map => @plain_laser(pose, mount) is none
    :walled_in => @plain_laser(pose, mount) is not none and @is_plainly_walled_in(pose, mount)
    :from_laser(laser) => @plain_laser(pose, mount) == laser
      and (scan.is_empty() or not @is_plainly_walled_in(pose, mount))
  }

  if not @is_on_map(pose) { return :off_map }
  if mount == 0 { return :from_laser(pose) }
  laser = @laser_of(pose, mount) else return :off_map

  // With no beams, being walled in changes nothing, so it isn't worth a query.
  if not scan.is_empty() and @is_walled_in(pose, mount) { :walled_in } else { :from_laser(laser) }
}

// Returns none if the robot's center or its laser is off the map.
inline fn Table.laser_of(self, pose: Pose, mount: Int) -> Pose? {
  claim result == @plain_laser(pose, mount)

  proof long_mounts_leave_the_map(self, pose, mount)
  if not @is_on_map(pose) or mount < -longest_mount or mount > longest_mount { return none }

  (at, is_reversed) = @facing(wrap(pose.heading, @heading_count()))
  axis = @views[at].axis
  (cos, sin) = if is_reversed { (-axis.cos, -axis.sin) } else { (axis.cos, axis.sin) }
  laser = Pose {
    ..pose,
    x: pose.x + nearest_unit(mount * cos),
    y: pose.y + nearest_unit(mount * sin),
  }

  if @is_on_map(laser) { laser } else { none }
}

inline fn Table.is_walled_in(self, pose: Pose, mount: Int) -> Bool {
  proved require @extent.has(pose.x, pose.y), -longest_mount <= mount <= longest_mount
  claim result == @is_plainly_walled_in(pose, mount)

  if mount == 0 { return false }

  (at, is_reversed) = @facing(wrap(pose.heading, @heading_count()))
  view = @views[at]
  center = view.axis.locate(u64.wrap(pose.x), u64.wrap(pose.y))
  view.lanes.distance(center, is_reversed != (mount < 0)) is some(distance)
    and distance <= mount.abs()
}

fn walled_in_score(scan: [Beam], rule: Rule) -> Int {
  claim result == scan.sum(beam => beam.penalty(rule, 0))

  scan.sum(beam => Int(rule.penalty_of(beam, 0)))
}

// Rounds a fixed-point length, with halves going away from zero. Int.mul_div is much slower.
inline fn nearest_unit(length: Int) -> Int {
  claim result == plain_nearest_unit(length)

  (length + one / 2 - Int(length < 0)).floor_div(one)
}
