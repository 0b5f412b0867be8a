// Scores poses that may be anywhere on the map, with a search for each pose and line of beams.
//
// A large table doesn't fit in the cache, but one view does. So the work goes view by view, and
// handles every pair of a pose and a beam that looks along that view's axis.

import cpu/simd512

import ./batch { Batch, Run, Share, row_size }
import ./fan { Fan }
import ./lanes { Lanes, Searches, vector_size }
import ./table { View }

// The views are shared among jobs, each with totals of its own. A job needs a few dozen
// microseconds of searches to be worth starting.
const most_jobs = 8
const searches_per_job = 4000

// Searches are saved up until there are this many, so that short runs can wait for memory together.
const enough_searches = 100

pub fn score_scattered(views: [View], batch: Batch, fan: Fan) -> List<Int?> {
  search_count = fan.searches_per_axis(batch.size()) * views.size
  job_count = (search_count / searches_per_job).clamp(1, most_jobs)

  // Narrow totals leave more of the cache for the views. They're only used if no score can wrap.
  if fan.worst_score <= u32.max_value() {
    totals = batch.add_up(
      fan,
      job_count,
      u32(0),
      (a, b) => a +% b,
      share => {
        totals_of(share, views, batch, fan, u32(0), (total, a, b) => total +% a +% b)
      },
    )

    batch.scores(slot => Int(totals[slot]))
  } else {
    totals = batch.add_up(
      fan,
      job_count,
      0,
      (a, b) => a + b,
      share => {
        totals_of(share, views, batch, fan, 0, (total, a, b) => total + (Int(a) + b))
      },
    )

    batch.scores(slot => totals[slot])
  }
}

// A line of beams from a run's poses, and where their searches are among those that are saved up.
data Pending { run: Run, line: Size, first: Size }

type Job<Total: Plain> {
  first_row: Size,
  totals: List<Total>,
  searches: Searches,
  pending: List<Pending> = [],
}

// `add` takes a total and two squared errors.
simd fn totals_of<Total: Plain>(
  share: Share,
  views: [View],
  batch: Batch,
  fan: Fan,
  zero: Total,
  add: pure fn(Total, u32, u32) -> Total,
) -> List<Total> {
  simd512.enable()
  totals = List.filled((share.end_row - share.first_row) * row_size, zero)
  var job = Job { first_row: share.first_row, totals, searches: Searches.new() }
  for at, axis in share.axes {
    (view, next) = (views[axis], views[share.axes.get(at + 1) else axis])
    job.searches.start_over()
    batch.each_run(fan, axis, (run, line) => {
      invariant job.searches.are_for(view.lanes)

      // A repeated beam shares the searches that were made for the one before it.
      if job.pending.last() is some(last) and last.run == run {
        job.pending.push(Pending { run, line, first: last.first })
        return
      }

      if job.searches.size >= enough_searches { job.finish(fan, view.lanes, next.lanes, add) }
      job.pending.push(Pending { run, line, first: job.searches.size })
      add_searches(edit job.searches, view, batch, run)
    })

    job.finish(fan, view.lanes, next.lanes, add)
  }

  job.totals
}

inline fn padded_size(run: Run) -> Size { Int(run.size).round_up(vector_size) }

inline fn add_searches(edit searches: Searches, view: View, batch: Batch, run: Run) {
  proved require searches.are_for(view.lanes)
  claim searches.are_for(view.lanes)

  points = batch.points[Int(run.first_row) * row_size..][..padded_size(run)]
  axis = copy view.axis
  searches.add(view.lanes, run.size, k => {
    point = u64(points[k])
    axis.locate(point & 0xffff, point >> 16)
  })
}

inline fn Job.finish(
  edit self,
  fan: Fan,
  lanes: Lanes,
  next: Lanes,
  add: pure fn(Total, u32, u32) -> Total,
) {
  proved require @searches.are_for(lanes)
  claim @searches.size == 0

  @searches.run(lanes, next)
  for it in @pending {
    (ahead, behind) = (fan.lines[it.line].ahead, fan.lines[it.line].behind)
    edit totals = @totals[(it.run.first_row - @first_row) * row_size..][..padded_size(it.run)]
    @searches.add_sights(it.first, edit totals, (total, sight) => {
      add(total, ahead.squared_error(sight.ahead), behind.squared_error(sight.behind))
    })
  }

  @searches.clear()
  @pending.clear()
}
