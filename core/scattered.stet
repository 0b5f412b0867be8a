// Scores poses that may be anywhere on the map, with a search for each pose and line of beams.
//
// A large table doesn't fit in the cache, but one view does. So the work goes view by view, and
// handles every pair of a pose and a beam that looks along that view's axis.

import parallel
import cpu/simd512

import ./batch { Batch, Run, Share, row_size }
import ./fan { Fan }
import ./lanes { Lanes, Searches, vector_size }
import ./table { View }
import ./totals { Part, Total }

// The views are shared among jobs, each with totals of its own. A job needs a few dozen
// microseconds of searches to be worth starting.
const most_jobs = 8
const searches_per_job = 4000

// Searches are saved up until there are this many, so that short runs can wait for memory together.
const enough_searches = 100

pub fn score_scattered(views: [View], batch: Batch, fan: Fan) -> List<Int?> {
  search_count = fan.searches_per_axis(batch.size()) * views.size
  job_count = (search_count / searches_per_job).clamp(1, most_jobs)

  // Narrow totals leave more of the cache for the views. They're only used if no score can wrap.
  if fan.worst_score <= u32.max_value() {
    score_in_jobs<u32>(views, batch, fan, job_count)
  } else {
    score_in_jobs<Int>(views, batch, fan, job_count)
  }
}

fn score_in_jobs<T: Total>(views: [View], batch: Batch, fan: Fan, job_count: Size) -> List<Int?> {
  parts = parallel.filled_by(
    job_count,
    job => totals_of<T>(batch.share(fan, job, job_count), views, batch, fan),
  )
  batch.scores(parts)
}

// A line of beams from a run's poses, and where their searches are among those that are saved up.
data Pending { run: Run, line: Size, first: Size }

type Job<T: Total> { part: Part<T>, searches: Searches, pending: List<Pending> = [] }

simd fn totals_of<T: Total>(share: Share, views: [View], batch: Batch, fan: Fan) -> Part<T> {
  simd512.enable()
  totals = List.filled((share.end_row - share.first_row) * row_size, T.of_error(0))
  var job = Job {
    part: Part { first_slot: share.first_row * row_size, totals },
    searches: Searches.new(),
  }

  for at, axis in share.axes {
    (view, next) = (views[axis], views[share.axes.get(at + 1) else axis])
    job.searches.start_over()
    turns = batch.turns_along(fan, axis)
    for turn in turns.first..turns.end {
      invariant job.searches.are_for(view.lanes)

      (run, line) = batch.run_for(fan, axis, turn)
      if run.size == 0 { continue }

      // A repeated beam shares the searches that were made for the one before it.
      if job.pending.last() is some(last) and last.run == run {
        job.pending.push(Pending { run, line, first: last.first })
        continue
      }

      if job.searches.size >= enough_searches { job.finish(fan, view.lanes, next.lanes) }
      job.pending.push(Pending { run, line, first: job.searches.size })
      add_searches(edit job.searches, view, batch, run)
    }

    job.finish(fan, view.lanes, next.lanes)
  }

  job.part
}

inline fn padded_size(run: Run) -> Size { Int(run.size).round_up(vector_size) }

inline fn add_searches(edit searches: Searches, view: View, batch: Batch, run: Run) {
  proved require searches.are_for(view.lanes)
  claim searches.are_for(view.lanes)

  points = batch.points[Int(run.first_row) * row_size..][..padded_size(run)]
  axis = copy view.axis
  searches.add(view.lanes, run.size, k => {
    point = u64(points[k])
    axis.locate(point & 0xffff, point >> 16)
  })
}

inline fn Job.finish(edit self, fan: Fan, lanes: Lanes, next: Lanes) {
  proved require @searches.are_for(lanes)
  claim @searches.size == 0

  @searches.run(lanes, next)
  for it in @pending {
    (ahead, behind) = (fan.lines[it.line].ahead, fan.lines[it.line].behind)
    edit totals =
      @part.totals[Int(it.run.first_row) * row_size - @part.first_slot..][..padded_size(it.run)]
    @searches.add_sights(it.first, edit totals, (total, sight) => {
      total.plus(
        T.of_error(ahead.squared_error(sight.ahead))
          .plus(T.of_error(behind.squared_error(sight.behind)))
      )
    })
  }

  @searches.clear()
  @pending.clear()
}
