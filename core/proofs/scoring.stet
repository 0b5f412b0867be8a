// Two facts about splitting a batch, which show that its scores go back in the right order.

part of table

proof fn filter_keeps_order(poses: [Pose], at: Int, is_kept: fn(Pose) -> Bool) {
  require 0 <= at < poses.size
  claim if is_kept(poses[at]) {
    poses.filter(is_kept).get(poses[..at].count(is_kept)) == poses[at]
  }
}

proof fn filters_split(poses: [Pose], area: Area) {
  spec inside = poses.count(pose => area.has(pose))
  claim poses.filter(pose => area.has(pose)).size == inside
  claim poses.filter(pose => not area.has(pose)).size == poses.size - inside
}
