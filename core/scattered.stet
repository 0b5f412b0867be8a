// Scores poses that may be anywhere on the map, with a search for each pose and line of beams.
//
// A large table doesn't fit in the cache, but one view does. So the work goes view by view, and
// handles every pair of a pose and a beam that looks along that view's axis.

import parallel
import cpu/simd512

import ./batch { Batch, Run }
import ./fan { Fan }
import ./lanes { Lanes, Searches, vector_size }
import ./table { View }

// The views are shared among jobs, each with totals of its own. A job needs a few dozen
// microseconds of searches to be worth starting.
const most_jobs = 8
const searches_per_job = 4000

// Searches are saved up until there are this many, so that short runs can wait for memory together.
const enough_searches = 100

pub fn score_scattered(views: [View], batch: Batch, fan: Fan) -> List<Int?> {
  axes = fan.axes()
  job_count =
    (fan.searches_per_axis(batch.size()) * axes.size / searches_per_job).clamp(1, most_jobs)
  var parts = parallel.filled_by(job_count, job => {
    totals_along(
      axes[job * axes.size / job_count..(job + 1) * axes.size / job_count],
      views,
      batch,
      fan,
    )
  })

  var totals = parts.swap_remove(0)
  for part in parts {
    for slot, total in part { totals[slot] += total }
  }

  batch.scores(slot => totals[slot])
}

// A line of beams from a run's poses, whose searches start at `first` among those that are saved
// up.
data Pending { run: Run, line: Size, first: Size }

type Job { totals: List<Int>, searches: Searches, pending: List<Pending> = [] }

simd fn totals_along(axes: [Size], views: [View], batch: Batch, fan: Fan) -> List<Int> {
  simd512.enable()
  var job = Job { totals: List.filled(batch.xs.size, 0), searches: Searches.new() }
  for at, axis in axes {
    (view, next) = (views[axis], views[axes[min(at + 1, axes.size - 1)]])
    job.searches.start_over()
    batch.each_run(fan, axis, (run, line) => {
      // A repeated beam shares the searches that were made for the one before it.
      if job.pending.last() is some(last) and last.run == run {
        job.pending.push(Pending { run, line, first: last.first })
        return
      }

      if job.searches.size >= enough_searches { job.finish(fan, view.lanes, next.lanes) }
      job.pending.push(Pending { run, line, first: job.searches.size })
      job.add_searches(view, batch, run)
    })

    job.finish(fan, view.lanes, next.lanes)
  }

  job.totals
}

inline fn Job.add_searches(edit self, view: View, batch: Batch, run: Run) {
  size = run.size().round_up(vector_size)
  (xs, ys) = (batch.xs[run.from..][..size], batch.ys[run.from..][..size])
  axis = copy view.axis
  @searches.add(view.lanes, run.size(), k => axis.locate(xs[k], ys[k]))
}

inline fn Job.finish(edit self, fan: Fan, lanes: Lanes, next: Lanes) {
  @searches.run(lanes, next)
  for it in @pending {
    (ahead, behind) = (fan.lines[it.line].ahead, fan.lines[it.line].behind)
    edit totals = @totals[it.run.from..][..it.run.size().round_up(vector_size)]
    @searches.each_sight(it.first, totals.size, (k, sight) => {
      totals[k] += Int(ahead.squared_error(sight.ahead)) + behind.squared_error(sight.behind)
    })
  }

  @searches.clear()
  @pending.clear()
}
