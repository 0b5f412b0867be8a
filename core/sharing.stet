// Shares a batch's work among jobs, finds what each has to do along an axis, and joins their
// totals.

part of batch

// One job's part of the work: some axes, and the rows of the poses that look along them.
pub data Share { axes: List<Size>, first_row: Size, end_row: Size }

// Splits the axes evenly, family by family, so that a job has as few rows as possible.
pub fn Batch.share(self, fan: Fan, job: Size, job_count: Size) -> Share {
  require job < job_count
  claim result.axes == axes_of_job(fan, job, job_count)

  axis_count = fan.heading_count() / 2
  (from, to) = (job * axis_count / job_count, (job + 1) * axis_count / job_count)
  family_size = axis_count / fan.spacing
  (first_family, end_family) = (from / family_size, to.ceil_div(family_size))

  var axes = List<Size>()
  axes.reserve(to - from)
  for family in first_family..end_family {
    invariant from + axes.size == max(from, min(to, family * family_size))
    invariant every at, axis in axes { axis == fan.axis_of(from + at) }

    (first_axis, passed) = ((family + fan.remainder) % fan.spacing, family * family_size)
    for turn in max(from - passed, 0)..min(to - passed, family_size) {
      invariant from + axes.size == passed + turn
      invariant every at, axis in axes { axis == fan.axis_of(from + at) }

      proof index_splits(family, turn, family_size)
      axes.push(first_axis + turn * fan.spacing)
    }
  }

  Share { axes, first_row: @family_rows[first_family], end_row: @family_rows[end_family] }
}

// The lines of beams that some pose may have along an axis. They wrap around, so a turn from first
// up to end may be past the last line.
pub data Turns { first: Size, end: Size }

pub inline fn Batch.turns_along(self, fan: Fan, axis: Size) -> Turns {
  require axis < fan.heading_count(), fan.heading_count() == @runs.size
  claim result.first <= result.end <= 2 * fan.lines.size

  // They have each of a pose's lines once.
  claim every views: List<View> {
    every slot in 0..@points.size {
      if 2 * views.size == @runs.size and axis < views.size {
        penalties_of_turns(views[axis], fan, @pose_in(slot), axis, result.first, result.end)
          == penalties_along(views, fan, @pose_in(slot), axis)
      }
    }
  } by {
    turns_have_each_line(views, fan, @pose_in(slot), axis, @last_heading, @arc_size, result)
  }

  offset = wrap_signed(axis - @last_heading, @runs.size)
  past = offset + @arc_size - @runs.size
  Turns {
    first: fan.starts[offset],
    end: if past <= 0 { fan.starts[offset + @arc_size] } else { fan.lines.size + fan.starts[past] },
  }
}

// Returns the run whose poses have a turn's line along the axis, and that line.
internal inline fn Batch.run_for(self, fan: Fan, axis: Size, turn: Size) -> (Run, Size) {
  proved require axis < fan.heading_count(),
    fan.heading_count() == @runs.size,
    turn < 2 * fan.lines.size
  claim result.1 == line_of(fan, turn) and result.1 < fan.lines.size
  claim @has_run(result.0, heading_of(fan, axis, turn))

  line = if turn < fan.lines.size { turn } else { turn - fan.lines.size }
  heading = axis - fan.offsets[line]
  proof line_has_offset(fan, line)
  (@runs[heading + (@runs.size & (heading >> 63))], line)
}

// Adds up the jobs' totals, and puts them back in the order of the poses.
internal inline fn Batch.scores<T: Total>(
  self,
  parts: [Part<T>],
  views: ProofOnly<List<View>>,
  fan: ProofOnly<Fan>,
) -> List<Int?> {
  proved require @goes_with(views, fan),
    T.wrapped(fan.worst_score) == fan.worst_score,
    parts.size > 0
  proved require every job, part in parts {
    @has_penalties(part, views, fan, axes_of_job(fan, job, parts.size))
  }

  claim @has_scores(result, views, fan)

  prove every slot in 0..@points.size {
    not @is_used(slot)
      or T.wrapped(parts.sum(part => part.at(slot)))
        == penalties_of_scan(views, @pose_in(slot), fan.scan, fan.rule)
  } by {
    parts_add_up(self, parts, views, fan, slot, parts.size)
    axes_make_the_score(views, fan, @pose_in(slot))
  }

  totals = add_up(parts, @points.size)
  @slots.map(slot => if slot < totals.size { totals[slot].value() } else { none })
}

// Whether the batch, the views and the fan are all for the same table.
pub spec fn Batch.goes_with(self, views: [View], fan: Fan) -> Bool {
  @runs.size == fan.heading_count()
    and @runs.size == 2 * views.size
    and every view in views { @bounds.is_on(view.axis.extent) }
}

// Each pose has the plain score of what's in its slot, or none if it has no slot.
pub spec fn Batch.has_scores(self, scores: [Int?], views: [View], fan: Fan) -> Bool {
  scores.size == @slots.size and every at, slot in @slots {
    (slot < @points.size or scores[at] is none)
      and (not @is_used(slot)
        or scores[at] == penalties_of_scan(views, @pose_in(slot), fan.scan, fan.rule))
  }
}

// Whether a job's totals are each pose's penalties along these axes.
pub spec fn Batch.has_penalties<T: Total>(
  self,
  part: Part<T>,
  views: [View],
  fan: Fan,
  axes: [Int],
) -> Bool {
  every slot in 0..@points.size {
    not @is_used(slot)
      or part.at(slot) == T.wrapped(penalties_of_axes(views, fan, @pose_in(slot), axes))
  }
}

pub spec fn axes_of_job(fan: Fan, job: Int, job_count: Int) -> [Int] {
  range_list(first_rank(fan, job, job_count), first_rank(fan, job + 1, job_count))
    .map(rank => fan.axis_of(rank))
}

spec fn first_rank(fan: Fan, job: Int, job_count: Int) -> Int {
  job * (fan.heading_count() / 2) / max(job_count, 1)
}

// Whether this is the run of all the poses that have the heading.
pub spec fn Batch.has_run(self, run: Run, heading: Int) -> Bool {
  run.end_row == run.first_row + (run.size + row_size - 1) / row_size
    and run.end_row * row_size <= @points.size
    and every slot in 0..@points.size {
      (@pose_in(slot).heading == heading) == (run.first_row <= slot / row_size < run.end_row)
        and (@pose_in(slot).heading == heading and @is_used(slot)) == run.has(slot)
    }
}

pub spec fn line_of(fan: Fan, turn: Int) -> Int {
  if turn < fan.lines.size { turn } else { turn - fan.lines.size }
}

// The heading of the poses that have a turn's line along the axis.
pub spec fn heading_of(fan: Fan, axis: Int, turn: Int) -> Int {
  (axis - (fan.offsets.get(line_of(fan, turn)) else 0)).floor_mod(fan.heading_count())
}

// What these turns add to a pose's score.
pub spec fn penalties_of_turns(
  view: View,
  fan: Fan,
  pose: Pose,
  axis: Int,
  first: Int,
  end: Int,
) -> Int {
  decreases end - first

  if end <= first { return 0 }
  earlier = penalties_of_turns(view, fan, pose, axis, first, end - 1)
  line = fan.lines.get(line_of(fan, end - 1)) else return earlier
  earlier
    + if heading_of(fan, axis, end - 1) == pose.heading {
      line.penalties(fan.rule, sight_from(view, pose))
    } else {
      0
    }
}
