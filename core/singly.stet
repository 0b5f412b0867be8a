// Scores poses by a query for each beam. That needs no preparation, so it suits a batch that's
// small beside the number of headings.

part of table

// Queries are begun until there are this many, so that they wait for memory together.
const queue_size = 64

// Other cores are given about this many queries at a time.
const queries_per_job = 4000

// A query that has been begun, for one beam of the pose that's at `owner`.
data Query { owner: Size, beam: Beam, view: Size, place: Place, is_reversed: Bool }

// The scores so far, which lack the penalties of the queries that are still waiting.
type Tally { scores: List<Int?>, waiting: List<Query> }

fn Table.score_singly(self, poses: [Pose], scan: [Beam], rule: Rule, mount: Int) -> List<Int?> {
  claim @are_scores(result, poses, scan, rule, mount)

  var tally = Tally { scores: List.filled(poses.size, none), waiting: [] }
  tally.waiting.reserve(queue_size)
  for owner, pose in poses {
    invariant tally.scores.size == poses.size
    invariant every query in tally.waiting { query.owner < owner }
    invariant every later in owner..poses.size { tally.scores[later] is none }
    invariant every done in 0..owner {
      tally.settled(self, rule, done) == plain_score(self, poses[done], scan, rule, mount)
    }

    match @outlook_of(pose, scan, mount) {
      :off_map => {}
      :walled_in => tally.scores[owner] = walled_in_score(scan, rule)
      :from_laser(laser) => {
        tally.scores[owner] = 0
        tally.add_beams(self, rule, owner, laser, scan)
      }
    }
  }

  tally.settle(self, rule)
  tally.scores
}

fn Table.score_singly_on_all_cores(self, poses: [Pose], scan: [Beam], rule: Rule) -> List<Int?> {
  claim @are_scores(result, poses, scan, rule, 0)

  size = queries_per_job.ceil_div(scan.size)
  parts = parallel.filled_by(
    poses.size.ceil_div(size),
    job => @score_singly(poses[job * size..].first_items(size), scan, rule, 0),
  )

  var scores = List<Int?>()
  scores.reserve(poses.size)
  for job, part in parts {
    invariant @are_scores(scores, poses[..min(job * size, poses.size)], scan, rule, 0)

    scores.extend(part)
  }

  scores
}

inline fn Tally.add_beams(
  edit self,
  table: Table,
  rule: Rule,
  owner: Size,
  pose: Pose,
  scan: [Beam],
) {
  proved require table.extent.has(pose.x, pose.y), owner < @scores.size
  proved require @settled(table, rule, owner) == 0, every query in @waiting { query.owner <= owner }
  claim @scores.size == old @scores.size and every query in @waiting { query.owner <= owner }
  claim @settled(table, rule, owner) == penalties_of_scan(table.views, pose, scan, rule)
  claim every at in 0..@scores.size {
    at == owner or @settled(table, rule, at) == (old self).settled(table, rule, at)
  }

  for done, beam in scan {
    invariant @scores.size == old @scores.size and every query in @waiting { query.owner <= owner }
    invariant @settled(table, rule, owner)
      == penalties_of_scan(table.views, pose, scan[..done], rule)
    invariant every at in 0..@scores.size {
      at == owner or @settled(table, rule, at) == (old self).settled(table, rule, at)
    }

    @waiting.push(table.begin_query(owner, pose, beam))
    if @waiting.size == queue_size { @settle(table, rule) }
  }
}

inline fn Table.begin_query(self, owner: Size, pose: Pose, beam: Beam) -> Query {
  proved require @extent.has(pose.x, pose.y)
  claim result.owner == owner and result.beam == beam
  claim @answer_to(result) == @plain_distance(pose.x, pose.y, pose.heading + beam.offset)

  // The terms have opposite signs, so their sum can't overflow, and seldom has to be divided.
  count = @heading_count()
  own = wrap_signed(pose.heading, count)
  heading = wrap_signed(beam.offset + if beam.offset < 0 { own } else { own - count }, count)
  prove heading == (pose.heading + beam.offset).floor_mod(count)

  (view, is_reversed) = @facing(heading)
  place = @views[view].axis.locate(u64.wrap(pose.x), u64.wrap(pose.y))
  @views[view].lanes.prefetch(place)
  Query { owner, beam, view, place, is_reversed }
}

fn Tally.settle(edit self, table: Table, rule: Rule) {
  claim @waiting.is_empty() and @scores.size == old @scores.size
  claim every at, score in @scores { score == (old self).settled(table, rule, at) }

  for query in @waiting {
    sight = table.views[query.view].lanes.sight_at(query.place)
    penalty =
      rule.penalty_of(query.beam, if query.is_reversed { sight.behind } else { sight.ahead })
    prove penalty == query.beam.penalty(rule, table.answer_to(query))
    @scores[query.owner] =
      penalty + (@scores[query.owner] else panic("a pose that's queried has a score"))
  }

  @waiting.clear()
}

// What a pose's score will be once the waiting queries are answered.
spec fn Tally.settled(self, table: Table, rule: Rule, at: Int) -> Int? {
  if at < 0 or at >= @scores.size { return none }
  (try @scores[at]) + owed(@waiting, table, rule, at)
}

spec fn owed(queries: [Query], table: Table, rule: Rule, owner: Int) -> Int {
  queries.sum(it => if it.owner == owner { it.beam.penalty(rule, table.answer_to(it)) } else { 0 })
}

spec fn Table.answer_to(self, query: Query) -> Int? {
  view = try @views.get(query.view)
  view.lanes.scan(query.place, query.is_reversed)
}
