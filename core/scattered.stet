// Scores poses that may be anywhere on the map, with a search for each pose and line of beams.
//
// A large table doesn't fit in the cache, but one view does. So the work goes view by view, and
// handles every pair of a pose and a beam that looks along that view's axis.

import parallel
import cpu/simd512

import ./batch { Batch, Run, Share, penalties_of_turns, row_size }
import ./costs { CostModel }
import ./fan { Fan, Line }
import ./lanes { Lanes, Searches, vector_size }
import ./proofs/adding { penalties_of_axes, sight_from }
import ./scan { Rule }
import ./table { View }
import ./totals { Part, Total }

// The views are shared among jobs, each with totals of its own. A job needs a few dozen
// microseconds of searches to be worth starting.
const most_jobs = 8
const searches_per_job = 4000

// Searches are saved up until there are this many, so that short runs can wait for memory together.
const enough_searches = 100

internal fn score_scattered(views: [View], batch: Batch, fan: Fan) -> List<Int?> {
  proved require batch.goes_with(views, fan)
  claim batch.has_scores(result, views, fan)

  search_count = fan.searches_per_axis(batch.size()) * views.size
  job_count = (search_count / searches_per_job).clamp(1, most_jobs)

  // Narrow totals leave more of the cache for the views. They're only used if no score can wrap.
  if fan.worst_score <= u32.max_value() {
    score_in_jobs<u32>(views, batch, fan, job_count)
  } else {
    score_in_jobs<Int>(views, batch, fan, job_count)
  }
}

fn score_in_jobs<T: Total>(views: [View], batch: Batch, fan: Fan, job_count: Size) -> List<Int?> {
  proved require batch.goes_with(views, fan),
    T.wrapped(fan.worst_score) == fan.worst_score,
    job_count > 0
  claim batch.has_scores(result, views, fan)

  parts = parallel.filled_by(
    job_count,
    job => totals_of<T>(batch.share(fan, job, job_count), views, batch, fan),
  )
  batch.scores(parts, proof_only(views), proof_only(fan))
}

// A line of beams from a run's poses, and where their searches are among those that are saved up.
data Pending { run: Run, line: Size, first: Size }

type Job<T: Total> { part: Part<T>, searches: Searches, pending: List<Pending> = [] }

simd fn totals_of<T: Total>(share: Share, views: [View], batch: Batch, fan: Fan) -> Part<T> {
  proved require batch.goes_with(views, fan)
  claim batch.has_penalties(result, views, fan, share.axes)

  simd512.enable()
  totals = List.filled((share.end_row - share.first_row) * row_size, T.of_penalty(0))
  var job = Job {
    part: Part { first_slot: share.first_row * row_size, totals },
    searches: Searches.new(),
  }

  for at, axis in share.axes {
    invariant job.pending.is_empty() and batch.has_penalties(job.part, views, fan, share.axes[..at])

    (view, next) = (views[axis], views[share.axes.get(at + 1) else axis])
    job.searches.start_over()
    turns = batch.turns_along(fan, axis)
    for turn in turns.first..turns.end {
      invariant job.is_ready(view, batch, fan)
      invariant every slot in 0..batch.points.size {
        pose = batch.pose_in(slot)
        not batch.is_used(slot)
          or T.wrapped(job.part.at(slot) + owed(job.pending, view, batch, fan, slot)) == T.wrapped(
            penalties_of_axes(views, fan, pose, share.axes[..at])
              + penalties_of_turns(view, fan, pose, axis, turns.first, turn)
          )
      }

      (run, line) = batch.run_for(fan, axis, turn)
      if run.size == 0 { continue }

      // A repeated beam shares the searches that were made for the one before it.
      if job.pending.last() is some(last) and last.run == run {
        job.pending.push(Pending { run, line, first: last.first })
        continue
      }

      if job.searches.size >= enough_searches {
        job.finish(view, next.lanes, fan, proof_only(batch))
      }

      job.pending.push(Pending { run, line, first: job.searches.size })
      add_searches(edit job.searches, view, batch, run)
    }

    job.finish(view, next.lanes, fan, proof_only(batch))
  }

  job.part
}

inline fn padded_size(run: Run) -> Size { Int(run.size).round_up(vector_size) }

inline fn add_searches(edit searches: Searches, view: View, batch: Batch, run: Run) {
  proved require searches.are_for(view.lanes), batch.bounds.is_on(view.axis.extent)
  claim searches.are_for(view.lanes) and searches.size == old searches.size + run.size
  claim every k in 0..old searches.size { searches.place_of(k) == (old searches).place_of(k) }
  claim has_places(searches, old searches.size, view, batch, run)

  points = batch.points[Int(run.first_row) * row_size..][..padded_size(run)]
  axis = copy view.axis
  searches.add(view.lanes, run.size, k => {
    point = u64(points[k])
    axis.locate(point & 0xffff, point >> 16)
  })
}

inline fn Job.finish(edit self, view: View, next: Lanes, fan: Fan, batch: ProofOnly<Batch>) {
  proved require @is_ready(view, batch, fan)
  claim @searches.size == 0 and @pending.is_empty()
  claim every slot in 0..batch.points.size {
    not batch.is_used(slot)
      or @part.at(slot)
        == T.wrapped((old @part).at(slot) + owed(old @pending, view, batch, fan, slot))
  }

  @searches.run(view.lanes, next)
  for done, it in @pending {
    invariant every slot in 0..batch.points.size {
      not batch.is_used(slot)
        or @part.at(slot)
          == T.wrapped((old @part).at(slot) + owed(@pending[..done], view, batch, fan, slot))
    }

    prove every k in 0..it.run.size {
      @searches.sight(it.first + k)
        == sight_from(view, batch.pose_in(it.run.first_row * row_size + k))
    }

    add_penalties(edit @part, @searches, it, fan.lines[it.line], fan.rule)
  }

  @searches.clear()
  @pending.clear()
}

inline fn add_penalties<T: Total>(
  edit part: Part<T>,
  searches: Searches,
  it: Pending,
  line: Line,
  rule: Rule,
) {
  spec first_slot = it.run.first_row * row_size
  claim every slot: Int {
    if first_slot <= slot < first_slot + padded_size(it.run) {
      part.at(slot) == T.wrapped(
        (old part).at(slot) + line.penalties(rule, searches.sight(it.first + slot - first_slot))
      )
    } else {
      part.at(slot) == (old part).at(slot)
    }
  }

  edit totals =
    part.totals[Int(it.run.first_row) * row_size - part.first_slot..][..padded_size(it.run)]
  match rule {
    :squared(_) => {
      (ahead, behind) = (line.ahead, line.behind)
      searches.add_sights(it.first, edit totals, (total, sight) => {
        total.plus(
          T.of_penalty(ahead.squared_error(sight.ahead))
            .plus(T.of_penalty(behind.squared_error(sight.behind)))
        )
      })
    }
    :modeled(model) => add_costs(edit totals, searches, it.first, line, model)
  }
}

simd fn add_costs<T: Total>(
  edit totals: [T],
  searches: Searches,
  first: Size,
  line: Line,
  model: CostModel,
) {
  proved require totals.size % vector_size == 0
  claim every k, total in totals {
    total.value() == T.wrapped(
      (old totals)[k].value() + line.penalties(:modeled(model), searches.sight(first + k))
    )
  }

  simd512.enable()
  for vector in 0..totals.size / vector_size {
    (ahead, behind) = searches.sights(first + vector * vector_size)
    costs = line.costs(model, ahead, behind)
    edit own = totals[vector * vector_size..][..vector_size]
    for k in 0..vector_size { own[k] = own[k].plus(T.of_penalty(costs[k])) }
  }
}

// Each pending line has a search from each of its run's poses.
spec fn Job.is_ready(self, view: View, batch: Batch, fan: Fan) -> Bool {
  @searches.are_for(view.lanes) and every it in @pending {
    it.line < fan.lines.size
      and is_whole_run(batch, it.run)
      and has_places(@searches, it.first, view, batch, it.run)
  }
}

spec fn is_whole_run(batch: Batch, run: Run) -> Bool {
  every slot in run.first_row * row_size + run.size
      ..run.first_row * row_size + Int(run.size).round_up(vector_size) {
    not batch.is_used(slot)
  }
}

spec fn has_places(searches: Searches, first: Int, view: View, batch: Batch, run: Run) -> Bool {
  0 <= first and first + run.size <= searches.size and every k in 0..run.size {
    pose = batch.pose_in(run.first_row * row_size + k)
    searches.place_of(first + k) == view.axis.place_of(pose.x, pose.y)
  }
}

// What the pending lines will add to a slot's total.
spec fn owed(pending: [Pending], view: View, batch: Batch, fan: Fan, slot: Int) -> Int {
  pending.sum(it => {
    if it.run.has(slot) and it.line < fan.lines.size {
      fan.lines[it.line].penalties(fan.rule, sight_from(view, batch.pose_in(slot)))
    } else {
      0
    }
  })
}
