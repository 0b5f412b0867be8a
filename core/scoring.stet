// Scores many guessed poses against one scan, by whichever method planning.stet chooses.

part of table

// Poses are scored this many at a time, which bounds the scratch memory of a call.
const batch_size = 1 << 17

// Returns a score for each pose, or none if it or its laser is outside the map. The laser is
// `mount` units ahead. A score is the sum of the beams' squared errors, so 0 is a perfect match and
// lower is better. It runs on several cores.
pub fn Table.score(
  self,
  poses: [Pose],
  scan: [Beam],
  sensor: Sensor,
  mount: Int = 0,
) -> List<Int?> {
  claim @are_scores(result, poses, scan, :squared(sensor), mount)

  @score_in_batches(poses, scan, :squared(sensor), mount)
}

// Does the same with a model. A score is the sum of the beams' costs, where a beam's range is
// what's measured and the table's distance is what's expected.
pub fn Table.score_with(
  self,
  poses: [Pose],
  scan: [Beam],
  model: CostModel,
  mount: Int = 0,
) -> List<Int?> {
  claim @are_scores(result, poses, scan, :modeled(model), mount)

  @score_in_batches(poses, scan, :modeled(model), mount)
}

// Scores any number of robots, a batch at a time.
fn Table.score_in_batches(self, poses: [Pose], scan: [Beam], rule: Rule, mount: Int) -> List<Int?> {
  claim @are_scores(result, poses, scan, rule, mount)

  // Each batch is asked about again. Asking here spares a cheap batch from being copied.
  if not @is_worth_sorting(poses, scan) { return @score_singly(poses, scan, rule, mount) }

  var scores = @score_robots(poses.first_items(batch_size), scan, rule, mount)
  for start in batch_size..poses.size by batch_size {
    scores.append(@score_robots(poses[start..].first_items(batch_size), scan, rule, mount))
  }

  scores
}

// Scores one batch of robots. One that isn't walled in scores what its laser's own pose does, so a
// cloud is judged by where those lasers are.
fn Table.score_robots(self, poses: [Pose], scan: [Beam], rule: Rule, mount: Int) -> List<Int?> {
  claim @are_scores(result, poses, scan, rule, mount)

  // With no mount, each robot is its own laser.
  if mount == 0 { return @score_lasers(poses, scan, rule) }

  // This is only worked out if a robot needs it.
  var score_if_walled_in: Int? = none
  var scores = List<Int?>.filled(poses.size, none), lasers = List<Pose>(), owners = List<Size>()
  for at, pose in poses {
    invariant score_if_walled_in is none
      or score_if_walled_in == scan.sum(beam => beam.penalty(rule, 0))
    invariant scores.size == poses.size and lasers.size == owners.size
    invariant every k, owner in owners {
      owner < at
        and @plain_laser(poses[owner], mount) == lasers[k]
        and (scan.is_empty() or not @is_plainly_walled_in(poses[owner], mount))
    }

    // Each robot so far either has its score, or is waiting for its laser's.
    invariant every later in at..poses.size { scores[later] is none }
    invariant every done in 0..at {
      owners.has(done) or scores[done] == plain_score(self, poses[done], scan, rule, mount)
    }

    match @outlook_of(pose, scan, mount) {
      :off_map => {}
      :walled_in => {
        if score_if_walled_in is none { score_if_walled_in = walled_in_score(scan, rule) }
        scores[at] = score_if_walled_in
      }
      :from_laser(laser) => {
        lasers.push(laser)
        owners.push(at)
      }
    }
  }

  for at, score in @score_lasers(lasers, scan, rule) {
    invariant every it, pose in poses {
      owners[at..].has(it) or scores[it] == plain_score(self, pose, scan, rule, mount)
    }

    scores[owners[at]] = score
  }

  scores
}

// Scores one batch of lasers' own poses, which have no mount, by the quickest method.
fn Table.score_lasers(self, poses: [Pose], scan: [Beam], rule: Rule) -> List<Int?> {
  claim @are_scores(result, poses, scan, rule, 0)

  if not @is_worth_sorting(poses, scan) { return @score_singly(poses, scan, rule, 0) }

  fan = Fan.of(scan, rule, @heading_count())
  batch = @batch_of(poses, fan) else panic("some poses are on the map")
  match @method_for(poses, batch, fan) {
    :singly => @score_singly_on_all_cores(poses, scan, rule)
    :scattered => score_scattered(@views, batch, fan)
    :cloud => cloud.score_cloud(@views, @lane_width(), batch, fan)
    :in_parts(area, near) => @score_in_parts(poses, area, near, fan)
  }
}

// Scores the poses in an area as a cloud, and starts again with the rest.
fn Table.score_in_parts(self, poses: [Pose], area: Area, near: Batch, fan: Fan) -> List<Int?> {
  proved require fan.heading_count() == @heading_count(), @is_cloud_in(near, area, poses, fan)
  claim @are_scores(result, poses, fan.scan, fan.rule, 0)

  near_scores = cloud.score_cloud(@views, @lane_width(), near, fan)

  // allow(may-not-terminate): each split takes a quarter of the poses or more, so it goes under 50 deep
  far_scores = @score_lasers(poses.filter(pose => not area.has(pose)), fan.scan, fan.rule)
  prove @are_scores(near_scores, poses.filter(pose => area.has(pose)), fan.scan, fan.rule, 0)
  proof filters_split(poses, area)
  scores = merge(poses, area, near_scores, far_scores)
  prove every at, pose in poses {
    scores[at] == plain_score(self, pose, fan.scan, fan.rule, 0)
  } by {
    filter_keeps_order(poses, at, it => area.has(it))
    filter_keeps_order(poses, at, it => not area.has(it))
    prove poses[..at].count(it => not area.has(it)) == at - poses[..at].count(it => area.has(it))
  }

  scores
}

// Puts the scores from inside an area and those from outside it back in the order of the poses.
inline fn merge(poses: [Pose], area: Area, near: [Int?], far: [Int?]) -> List<Int?> {
  proved require near.size == poses.count(pose => area.has(pose)),
    near.size + far.size == poses.size
  claim result.size == poses.size
  claim every at, pose in poses {
    taken = poses[..at].count(it => area.has(it))
    result[at] == if area.has(pose) { near[taken] } else { far[at - taken] }
  }

  var taken = 0
  List.filled_by(poses.size, at => {
    invariant taken == poses[..at].count(pose => area.has(pose))

    if not area.has(poses[at]) { return far[at - taken] }
    taken += 1
    near[taken - 1]
  })
}

fn Table.batch_of(self, poses: [Pose], fan: Fan) -> Batch? {
  proved require fan.heading_count() == @heading_count()
  claim (result is none) == every pose in poses { not @extent.has(pose.x, pose.y) }
  claim if result is some(batch) { @is_batch_of(batch, poses, fan) }

  prove every pose in poses {
    penalties_of_scan(
      @views,
      Pose { ..pose, heading: pose.heading.floor_mod(@heading_count()) },
      fan.scan,
      fan.rule,
    ) == penalties_of_scan(@views, pose, fan.scan, fan.rule)
  } by {
    headings_wrap(@views, pose, fan.scan, fan.rule)
  }

  Batch.of(poses, @extent, fan)
}

fn Table.lane_width(self) -> Length { @views[0].axis.lane_width }

// Whether any method that's right about the batch gives these poses their scores.
spec fn Table.is_batch_of(self, batch: Batch, poses: [Pose], fan: Fan) -> Bool {
  batch.goes_with(@views, fan) and every scores: List<Int?> {
    if batch.has_scores(scores, @views, fan) { @are_scores(scores, poses, fan.scan, fan.rule, 0) }
  }
}

// Whether the batch has the poses that are in the area, and can be scored as a cloud.
spec fn Table.is_cloud_in(self, near: Batch, area: Area, poses: [Pose], fan: Fan) -> Bool {
  @is_batch_of(near, poses.filter(pose => area.has(pose)), fan)
    and cloud.is_cloud(near, fan, @lane_width())
}
