// Scores many guessed poses against one scan.
//
// A large table doesn't fit in the cache, but one view does. So the work goes view by view, and
// handles every pair of a pose and a beam that looks along that view's axis. Poses and beams are
// grouped by axis to find those pairs.

part of table

// One reading of a scan. The offset counts headings from the one that the robot faces, and wraps
// around. The range is none if the beam hit nothing.
pub data Beam { offset: Int, range: u32? }

pub data Sensor {
  // A longer range counts as this long, and so does a beam that hits nothing.
  max_range: u32,
  // A larger error counts as this large, so that one passer-by can't rule out the right pose.
  max_error: u16,
}

// Poses are scored this many at a time, which bounds the scratch memory of a call.
const batch_size = 1 << 17

// The views are shared among this many jobs, each with scratch memory of its own.
const job_count = 8

// Returns a score for each pose, or none for one that's outside the map. A score is the sum of the
// beams' squared errors, so 0 is a perfect match and lower is better. It runs on several cores.
pub fn Table.score(self, poses: [Pose], scan: [Beam], sensor: Sensor) -> List<Int?> {
  groups = group_beams(scan, sensor, @views.size)
  var scores = List<Int?>.filled(poses.size, none)
  for start in 0..poses.size by batch_size {
    batch = @batch_of(poses[start..min(start + batch_size, poses.size)])
    tally = parallel.fold(
      @views.size,
      job_count,
      Tally.new(batch.indexes.size),
      (edit tally, axis) => tally.add_view(@views[axis], batch, batch.runs(axis, groups), sensor),
      (edit tally, take other) => {
        for at, total in other.totals { tally.totals[at] += total }
      },
    )

    for at, index in batch.indexes { scores[start + index] = tally.totals[at] }
  }

  scores
}

// Beams that point the same way or opposite ways, and so share one search. They're `turn` axes on
// from the one that the robot faces along.
data BeamGroup { turn: Size, readings: List<Reading> }
data Reading { is_reversed: Bool, range: u32 }

fn group_beams(scan: [Beam], sensor: Sensor, axis_count: Size) -> List<BeamGroup> {
  var by_turn = Map<Int, List<Reading>>()
  for beam in scan {
    offset = beam.offset.floor_mod(2 * axis_count)
    range = min(beam.range else sensor.max_range, sensor.max_range)
    reading = Reading { is_reversed: offset >= axis_count, range }
    by_turn.get_or_insert(offset % axis_count, []).push(reading)
  }

  by_turn.map((turn, readings) => BeamGroup { turn, readings })
}

// The poses that are on the map, sorted by the axis that they face along. Those of axis i are at
// starts[i]..starts[i + 1] in the other lists.
data Batch {
  starts: List<Size>,
  // Where each pose was before the sort.
  indexes: List<u32>,
  xs: List<u16>,
  ys: List<u16>,
  // 1 if the pose faces backward along its axis. A list of Bools would stop add_errors vectorizing.
  reversals: List<u16>,
}

fn Table.batch_of(self, poses: [Pose]) -> Batch {
  axis_count = @views.size
  var starts = List<Size>.filled(axis_count + 1, 0)
  for pose in poses {
    if @is_on_map(pose) { starts[pose.heading.floor_mod(axis_count) + 1] += 1 }
  }

  for axis in 0..axis_count { starts[axis + 1] += starts[axis] }

  zeros = List<u16>.filled(starts[axis_count], 0)
  indexes = List<u32>.filled(zeros.size, 0)
  var batch = Batch { starts, indexes, xs: zeros, ys: zeros, reversals: zeros }
  for index, pose in poses {
    if not @is_on_map(pose) { continue }
    edit at = starts[pose.heading.floor_mod(axis_count)]
    batch.indexes[at] = u32(index)
    batch.xs[at] = u16(pose.x)
    batch.ys[at] = u16(pose.y)
    batch.reversals[at] = u16(pose.heading.floor_mod(2 * axis_count) >= axis_count)
    at += 1
  }

  batch
}

// The poses at from..to in a batch, for which one group's beams lie along a given axis.
data Run {
  from: Size,
  to: Size,
  readings: [Reading],
  // Whether the group's turn passes the last axis, which reverses the beams once more.
  wraps: Bool,
}

// Each group has its own turn, so no pose is in two runs.
fn Batch.runs(self, axis: Size, groups: [BeamGroup]) -> List<Run> {
  var runs = List<Run>()
  for group in groups {
    wraps = axis < group.turn
    facing = axis - group.turn + if wraps { @starts.size - 1 } else { 0 }
    (from, to) = (@starts[facing], @starts[facing + 1])
    if from < to { runs.push(Run { from, to, readings: group.readings, wraps }) }
  }

  runs
}

// One job's totals for a batch's poses, and its scratch lists for the searches of one view.
type Tally {
  totals: List<Int>,
  lanes: List<u16>,
  positions: List<u16>,
  ahead: List<u16>,
  behind: List<u16>,
}

fn Tally.new(size: Size) -> Tally {
  zeros = List<u16>.filled(size, 0)
  Tally {
    totals: List.filled(size, 0),
    lanes: zeros,
    positions: zeros,
    ahead: zeros,
    behind: zeros,
  }
}

simd fn Tally.add_view(edit self, view: View, batch: Batch, runs: [Run], sensor: Sensor) {
  var used = 0
  for run in runs {
    end = used + run.to - run.from
    (xs, ys) = (batch.xs[run.from..run.to], batch.ys[run.from..run.to])
    locate_each(view.axis, xs, ys, edit @lanes[used..end], edit @positions[used..end])
    used = end
  }

  view.lanes.look_from_each(
    @lanes[..used],
    @positions[..used],
    edit @ahead[..used],
    edit @behind[..used],
  )

  used = 0
  for run in runs {
    end = used + run.to - run.from
    (ahead, behind) = (@ahead[used..end], @behind[used..end])
    reversals = batch.reversals[run.from..run.to]
    for reading in run.readings {
      turned = Reading { ..reading, is_reversed: reading.is_reversed != run.wraps }
      add_errors(edit @totals[run.from..run.to], ahead, behind, reversals, turned, sensor)
    }

    used = end
  }
}

inline fn locate_each(axis: Axis, xs: [u16], ys: [u16], edit lanes: [u16], edit positions: [u16]) {
  require ys.size == xs.size, lanes.size == xs.size, positions.size == xs.size

  for k in 0..xs.size {
    place = axis.locate(xs[k], ys[k])
    (lanes[k], positions[k]) = (u16.wrap(place.lane), u16(place.position))
  }
}

inline fn add_errors(
  edit totals: [Int],
  ahead: [u16],
  behind: [u16],
  reversals: [u16],
  reading: Reading,
  sensor: Sensor,
) {
  require ahead.size == totals.size, behind.size == totals.size, reversals.size == totals.size

  // Two reversals cancel out.
  reversal = u16(reading.is_reversed)
  for k in 0..totals.size {
    (forward, backward) = (ahead[k], behind[k])
    distance = if reversals[k] == reversal { forward } else { backward }
    totals[k] += squared_error(distance, reading.range, sensor)
  }
}

inline fn squared_error(distance: u16, range: u32, sensor: Sensor) -> u32 {
  expected = if distance == nothing {
    sensor.max_range
  } else {
    min(u32(distance), sensor.max_range)
  }

  error = min(max(expected, range) - min(expected, range), u32(sensor.max_error))
  error * error
}
