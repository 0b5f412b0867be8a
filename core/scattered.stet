// Scores poses that may be anywhere on the map, with a search for each pose and line of beams.
//
// A large table doesn't fit in the cache, but one view does. So the work goes view by view, and
// handles every pair of a pose and a beam that looks along that view's axis.

import parallel
import cpu/simd512

import ./batch { Batch, Run }
import ./fan { Fan }
import ./lanes { Lanes, Searches, vector_size }
import ./table { View }

// The views are shared among jobs, each with totals of its own. A job needs a few dozen
// microseconds of searches to be worth starting.
const most_jobs = 8
const searches_per_job = 4000

// Searches are saved up until there are this many, so that short runs can wait for memory together.
const enough_searches = 100

pub fn score_scattered(views: [View], batch: Batch, fan: Fan) -> List<Int?> {
  // Narrow totals leave more of the cache for the views. They're only used if no score can wrap.
  if fan.worst_score <= u32.max_value() {
    totals = totals_of(views, batch, fan, u32(0), (a, b) => a +% b, error => error)
    batch.scores(slot => Int(totals[slot]))
  } else {
    totals = totals_of(views, batch, fan, 0, (a, b) => a + b, error => Int(error))
    batch.scores(slot => totals[slot])
  }
}

fn totals_of<Total: Plain>(
  views: [View],
  batch: Batch,
  fan: Fan,
  zero: Total,
  add: pure fn(Total, Total) -> Total,
  widen: pure fn(u32) -> Total,
) -> List<Total> {
  axes = fan.axes()
  search_count = fan.searches_per_axis(batch.size()) * axes.size
  job_count = (search_count / searches_per_job).clamp(1, most_jobs)
  var parts = parallel.filled_by(job_count, job => {
    var totals = List.filled(batch.points.size, zero)
    share = axes[job * axes.size / job_count..(job + 1) * axes.size / job_count]
    add_errors(
      edit totals,
      share,
      views,
      batch,
      fan,
      (total, ahead, behind) => add(total, add(widen(ahead), widen(behind))),
    )
    totals
  })

  var totals = parts.swap_remove(0)
  for part in parts {
    for slot, total in part { totals[slot] = add(totals[slot], total) }
  }

  totals
}

// A line of beams from a run's poses, whose searches start at `first` among those that are saved
// up.
data Pending { run: Run, line: Size, first: Size }

type Job { searches: Searches, pending: List<Pending> = [] }

// Adds the errors of the beams that lie along some axes. `add` takes a total and two squared
// errors.
simd fn add_errors<Total: Plain>(
  edit totals: [Total],
  axes: [Size],
  views: [View],
  batch: Batch,
  fan: Fan,
  add: pure fn(Total, u32, u32) -> Total,
) {
  simd512.enable()
  var job = Job { searches: Searches.new() }
  for at, axis in axes {
    (view, next) = (views[axis], views[axes[min(at + 1, axes.size - 1)]])
    job.searches.start_over()
    batch.each_run(fan, axis, (run, line) => {
      // A repeated beam shares the searches that were made for the one before it.
      if job.pending.last() is some(last) and last.run == run {
        job.pending.push(Pending { run, line, first: last.first })
        return
      }

      if job.searches.size >= enough_searches {
        job.finish(edit totals, fan, view.lanes, next.lanes, add)
      }

      job.pending.push(Pending { run, line, first: job.searches.size })
      job.add_searches(view, batch, run)
    })

    job.finish(edit totals, fan, view.lanes, next.lanes, add)
  }
}

inline fn Job.add_searches(edit self, view: View, batch: Batch, run: Run) {
  size = Int(run.size).round_up(vector_size)
  points = batch.points[run.first_slot()..][..size]
  axis = copy view.axis
  @searches.add(view.lanes, run.size, k => {
    point = u64(points[k])
    axis.locate(point & 0xffff, point >> 16)
  })
}

inline fn Job.finish<Total: Plain>(
  edit self,
  edit totals: [Total],
  fan: Fan,
  lanes: Lanes,
  next: Lanes,
  add: pure fn(Total, u32, u32) -> Total,
) {
  @searches.run(lanes, next)
  for it in @pending {
    (ahead, behind) = (fan.lines[it.line].ahead, fan.lines[it.line].behind)
    edit own = totals[it.run.first_slot()..][..Int(it.run.size).round_up(vector_size)]
    @searches.each_sight(it.first, own.size, (k, sight) => {
      own[k] = add(own[k], ahead.squared_error(sight.ahead), behind.squared_error(sight.behind))
    })
  }

  @searches.clear()
  @pending.clear()
}
