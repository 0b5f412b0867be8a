// Scores poses that are close together, as they are once the robot knows roughly where it is.
//
// Along any axis, such a cloud covers only a few dozen lanes, and few walls. So each of those lanes
// is searched once, and the poses then look up their gaps in registers, a row of 32 at a time.

part proofs/cloud

import parallel
import cpu/simd512

import ./axis { Frame, Length, Projection, root_is_less, widest_frame }
import ./batch { Batch, Share, penalties_of_turns, point_at, row_size }
import ./costs { CostModel }
import ./fan { Fan, Line }
import ./lanes { Patch, lookup_is_plain, middle, moved }
import ./proofs/adding { penalties_along, penalties_of_axes, sight_from }
import ./scan { Rule }
import ./table { View }
import ./totals { Part }

// A patch has to fit in one register or two.
const narrow_patch = 32
pub const wide_patch = 64

// The views are shared among this many jobs, each with rows of its own.
const job_count = 4

// Returns the longest diagonal that a cloud may have, or none if the scan's numbers are too large.
pub fn longest_diagonal(fan: Fan, lane_width: Length) -> Int? {
  if fan.worst_score > u32.max_value() { return none }

  // Every wall in range has to fit in a patch's positions, and a frame divides only 15 bits.
  in_range = 2 * (middle - 3 - Int(fan.longest_range))
  in_patch = diagonal_within(wide_patch, lane_width)
  Size.of(min(in_patch, min(in_range, widest_frame - lane_width)))
}

// The first lane may hold just one point of the cloud, and rounding may add a unit.
fn diagonal_within(lane_count: Int, lane_width: Length) -> Int { (lane_count - 1) * lane_width - 1 }

// Returns whether a batch can be scored as a cloud. planning.stet decides whether it should be.
pub fn fits(batch: Batch, fan: Fan, lane_width: Length) -> Bool {
  claim if result { is_cloud(batch, fan, lane_width) }

  longest_diagonal(fan, lane_width) is some(longest) and batch.bounds.diagonal() <= longest
}

internal fn score_cloud(views: [View], lane_width: Length, batch: Batch, fan: Fan) -> List<Int?> {
  proved require batch.goes_with(views, fan), is_cloud(batch, fan, lane_width)
  proved require every view in views { view.axis.lane_width == lane_width }
  claim batch.has_scores(result, views, fan)

  match fan.rule {
    :squared(_) =>
      score_bands(views, lane_width, batch, fan, fan.lines.map(line => ErrorBand.of(line)))
    :modeled(model) =>
      score_bands(views, lane_width, batch, fan, fan.lines.map(line => CostBand { line, model }))
  }
}

fn score_bands<B: Band>(
  views: [View],
  lane_width: Length,
  batch: Batch,
  fan: Fan,
  bands: [B],
) -> List<Int?> {
  proved require batch.goes_with(views, fan),
    is_cloud(batch, fan, lane_width),
    are_bands_of(bands, fan)
  proved require every view in views { view.axis.lane_width == lane_width }
  claim batch.has_scores(result, views, fan)

  is_narrow = batch.bounds.diagonal() <= diagonal_within(narrow_patch, lane_width)
  parts = parallel.filled_by(job_count, job => {
    share = batch.share(fan, job, job_count)
    if is_narrow {
      totals_of<narrow_patch, B>(share, views, batch, fan, bands)
    } else {
      totals_of<wide_patch, B>(share, views, batch, fan, bands)
    }
  })

  batch.scores(parts, proof_only(views), proof_only(fan))
}

// A row of 16-bit numbers, one for each pose.
type Words = [u16; row_size]

data Row {
  // Each pose's x and y from the top left of the cloud, side by side.
  offsets: [[i16; row_size]; 2],
  // The whole part of each pose's projections, which is the same for many axes.
  along: Words = [0; row_size],
  across: Words = [0; row_size],
  // These are in the order that `interleave` leaves.
  totals: [[u32; row_size / 2]; 2] = [[0; row_size / 2]; 2],
}

// A line, in the form that a row needs. Each rule has a type, and so its own copy of the hot loop.
trait Band: Copy {
  add_to(
    self,
    edit row: Row,
    ahead: Words,
    behind: Words,
    line: ProofOnly<Line>,
    rule: ProofOnly<Rule>,
  )
    proved require @is_for(line, rule)
    claim row.has_added_penalties(old row, line, rule, ahead, behind)

  spec is_for(self, line: Line, rule: Rule) -> Bool
}

data CostBand { line: Line, model: read CostModel }

CostBand is Band {
  inline fn add_to(
    self,
    edit row: Row,
    ahead: Words,
    behind: Words,
    _line: ProofOnly<Line>,
    _rule: ProofOnly<Rule>,
  ) {
    row.add_costs(ahead, behind, @line, @model)
  }

  spec fn is_for(self, line: Line, rule: Rule) -> Bool {
    @line == line and identical(rule, :modeled(@model))
  }
}

ErrorBand is Band {
  inline fn add_to(
    self,
    edit row: Row,
    ahead: Words,
    behind: Words,
    line: ProofOnly<Line>,
    _rule: ProofOnly<Rule>,
  ) {
    row.add_squared_errors(ahead, behind, self, line)
  }

  spec fn is_for(self, line: Line, rule: Rule) -> Bool { rule is :squared(_) and @holds(line) }
}

// A line's two readings, with the one ahead in the low half of each field.
data ErrorBand { range: u32, low: u32, high: u32 }

fn ErrorBand.of(line: Line) -> ErrorBand {
  claim if max(line.ahead.high, line.behind.high) < middle { result.holds(line) }

  ErrorBand {
    range: line.ahead.range | (line.behind.range << 16),
    low: line.ahead.low | (line.behind.low << 16),
    high: line.ahead.high | (line.behind.high << 16),
  }
}

simd fn totals_of<n, B: Band>(
  share: Share,
  views: [View],
  batch: Batch,
  fan: Fan,
  bands: [B],
) -> Part<u32> {
  proved require batch.goes_with(views, fan), are_bands_of(bands, fan), views.size > 0
  proved require every view in views { is_cloud(batch, fan, view.axis.lane_width) }
  claim batch.has_penalties(result, views, fan, share.axes)

  proof cloud_is_small(batch, fan, views[0].axis.lane_width)
  simd512.enable()
  (axes, first_row) = (share.axes[..], share.first_row)
  frames = axes.map(axis => views[axis].axis.frame(batch.bounds))
  var rows = List.filled_by(share.end_row - first_row, at => Row.of(batch, first_row + at))
  var patch = Patch<n>.new()
  if axes.first() is some(axis) { patch.aim(views[axis].lanes, frames[0].low, frames[0].high) }

  for at, axis in axes {
    invariant at == axes.size
      or patch.is_aimed_at(views[axes[at]].lanes, frames[at].low, frames[at].high)
    invariant have_points(rows, first_row, batch)
    invariant at == 0 or every row in rows { row.has_wholes(frames[at - 1]) }
    invariant every slot in 0..batch.points.size {
      total_at(rows, first_row, slot)
        == penalties_of_axes(views, fan, batch.pose_in(slot), axes[..at]).floor_mod(1 << 32)
    }

    frame = copy frames[at]
    patch.cut(views[axis].lanes, frame.low, frame.high)
    if frames.get(at + 1) is some(next) {
      patch.aim(views[axes[at + 1]].lanes, next.low, next.high)
    }

    if at == 0 or not frame.has_same_wholes(frames[at - 1]) { project_wholes(edit rows, frame) }

    add_axis(edit rows, first_row, batch, fan, bands, axis, frame, patch, proof_only(views))
  }

  Part { first_slot: first_row * row_size, totals: ordered_totals(rows) }
}

inline fn project_wholes(edit rows: [Row], frame: Frame) {
  claim every at, row in rows {
    row.has_wholes(frame)
      and row.offsets == (old rows)[at].offsets
      and row.totals == (old rows)[at].totals
  }

  for edit row in rows { row.project_wholes(frame) }
}

// Adds the penalties of every line of beams that lies along an axis.
inline fn add_axis<n, B: Band>(
  edit rows: [Row],
  first_row: Size,
  batch: Batch,
  fan: Fan,
  bands: [B],
  axis: Size,
  frame: Frame,
  patch: Patch<n>,
  views: ProofOnly<List<View>>,
) {
  proved require batch.goes_with(views, fan), are_bands_of(bands, fan), axis < views.size
  proved require covers(patch, frame, views[axis], batch, fan)
  proved require have_points(rows, first_row, batch), every row in rows { row.has_wholes(frame) }
  claim have_points(rows, first_row, batch), every row in rows { row.has_wholes(frame) }
  claim every slot in 0..batch.points.size {
    total_at(rows, first_row, slot)
      == (
        total_at(old rows, first_row, slot) + penalties_along(views, fan, batch.pose_in(slot), axis)
      ).floor_mod(1 << 32)
  }

  turns = batch.turns_along(fan, axis)
  for turn in turns.first..turns.end {
    invariant every slot in 0..batch.points.size {
      penalties = penalties_of_turns(views[axis], fan, batch.pose_in(slot), axis, turns.first, turn)
      total_at(rows, first_row, slot)
        == (total_at(old rows, first_row, slot) + penalties).floor_mod(1 << 32)
    }

    (run, line) = batch.run_for(fan, axis, turn)
    if run.size == 0 { continue }

    spec before = rows
    band = copy bands[line]
    edit own = rows[run.first_row - first_row..run.end_row - first_row]
    spec own_before = own
    for at, edit row in own {
      invariant every it in 0..own.size {
        if it < at {
          own[it].has_added(
            own_before[it],
            fan.lines[line],
            fan.rule,
            views[axis],
            batch,
            run.first_row + it,
          )
        } else {
          own[it] == own_before[it]
        }
      }

      spec unchanged = row
      (lanes, positions) = row.locate(frame)
      (ahead, behind) = patch.look(lanes, positions)
      band.add_to(edit row, ahead, behind, proof_only(fan.lines[line]), proof_only(fan.rule))
      proof row_sees_plainly(
        unchanged,
        row,
        run.first_row + at,
        patch,
        frame,
        views[axis],
        batch,
        fan,
        fan.lines[line],
        lanes,
        positions,
        ahead,
        behind,
      )
    }
  }
}

inline fn ordered_totals(rows: [Row]) -> List<u32> {
  claim result.size == rows.size * row_size
  claim every slot, total in result { total == rows[slot / row_size].total(slot % row_size) }

  var totals = List<u32>()
  totals.reserve(rows.size * row_size)
  for row in rows {
    var ordered = [u32(0); row_size]
    for k in 0..row_size { ordered[k] = row.totals[k / 4 % 2][k / 8 * 4 + k % 4] }
    totals.extend(ordered)
  }

  totals
}

inline fn Row.of(batch: Batch, at: Size) -> Row {
  claim if is_small(batch) { result.has_points(batch, at) }
  claim every k in 0..row_size { result.total(k) == 0 }

  (points, corner) =
    (batch.points.chunk(at, row_size), point_at(batch.bounds.left, batch.bounds.top))
  var offsets = [[i16(0); row_size]; 2]
  for half in 0..2 {
    var pairs = [u32(0); row_size / 2]
    for k in 0..row_size / 2 { pairs[k] = points[half * row_size / 2 + k] -% corner }
    for k in 0..row_size / 2 {
      (offsets[half][2 * k], offsets[half][2 * k + 1]) =
        (i16.wrap(pairs[k]), i16.wrap(pairs[k] >> 16))
    }
  }

  Row { offsets }
}

inline fn Row.project_wholes(edit self, frame: Frame) {
  claim @has_wholes(frame) and @offsets == old @offsets and @totals == old @totals

  (along, across) = (apply(@offsets, frame.along.wholes), apply(@offsets, frame.across.wholes))
  for k in 0..row_size {
    (@along[k], @across[k]) = (u16.wrap(along[k]), u16.wrap(across[k]))
  }
}

// Returns each pose's lane and position in the frame's patch.
inline fn Row.locate(self, frame: Frame) -> (Words, Words) {
  proved require @has_wholes(frame)
  claim @is_located(frame, result.0, result.1)

  offsets = @offsets
  var lanes = project(offsets, frame.across, @across)
  for k in 0..row_size {
    lanes[k] = u16((u32(lanes[k]) * frame.lane_factor) >> 16) >> frame.lane_shift
  }

  (lanes, project(offsets, frame.along, @along))
}

// The terms may be negative, but the result fits in 16 bits, so wrapping leaves it exact.
inline fn project(offsets: [[i16; row_size]; 2], projection: Projection, wholes: Words) -> Words {
  proved require are_wholes(wholes, offsets, projection.wholes)
  claim every k in 0..row_size {
    result[k] == projection.at(x_of(offsets, k), y_of(offsets, k))
  }

  sums = apply(offsets, projection.fractions, projection.origin)
  var units = [u16(0); row_size]
  for k in 0..row_size { units[k] = u16(sums[k] >> 16) +% wholes[k] }
  units
}

// Returns origin + x * steps.0 + y * steps.1 for each pose.
inline fn apply(
  offsets: [[i16; row_size]; 2],
  steps: (i16, i16),
  origin: u32 = 0,
) -> [u32; row_size] {
  claim every k in 0..row_size {
    result[k]
      == (origin + x_of(offsets, k) * steps.0 + y_of(offsets, k) * steps.1).floor_mod(1 << 32)
  }

  var factors = [i16(0); row_size], sums = [u32(0); row_size]
  for k in 0..row_size / 2 { (factors[2 * k], factors[2 * k + 1]) = steps }
  for half in 0..2 {
    products = multiply_pairs(offsets[half], factors)
    for k in 0..row_size / 2 { sums[half * row_size / 2 + k] = products[k] +% origin }
  }

  sums
}

inline fn Row.add_squared_errors(
  edit self,
  ahead: Words,
  behind: Words,
  band: ErrorBand,
  line: ProofOnly<Line>,
) {
  proved require band.holds(line)
  claim @has_added_squares(old self, line, ahead, behind)

  (range, low, high) = (repeat(band.range), repeat(band.low), repeat(band.high))
  for half in 0..2 {
    distances = interleave(ahead, behind, half)
    var errors = [i16(0); row_size]
    for k in 0..row_size {
      errors[k] = i16.wrap(min(max(distances[k], low[k]), high[k]) -% range[k])
    }

    prove every k in 0..row_size / 2 {
      errors[2 * k] == line.ahead.difference(distances[2 * k])
        and errors[2 * k + 1] == line.behind.difference(distances[2 * k + 1])
    }

    squares = multiply_pairs(errors, errors)

    for k in 0..row_size / 2 { @totals[half][k] +%= squares[k] }
  }
}

inline fn Row.add_costs(edit self, ahead: Words, behind: Words, line: Line, model: CostModel) {
  claim @has_added_penalties(old self, line, :modeled(model), ahead, behind)

  for half in 0..2 {
    distances = interleave(ahead, behind, half)
    var forward = [u32(0); row_size / 2], backward = [u32(0); row_size / 2]
    for k in 0..row_size / 2 {
      pair = u32(distances[2 * k]) | (u32(distances[2 * k + 1]) << 16)
      (forward[k], backward[k]) = (pair & 0xffff, pair >> 16)
    }

    costs = line.costs(model, forward, backward)
    for k in 0..row_size / 2 { @totals[half][k] +%= costs[k] }
  }
}

// Each of the helpers below is written to be one instruction.

// Alternates the two halves of a number.
inline fn repeat(pair: u32) -> Words {
  claim every k in 0..row_size {
    result[k] == if k % 2 == 0 { pair % 0x1_0000 } else { pair / 0x1_0000 }
  }

  pairs = [pair; row_size / 2]
  var words = [u16(0); row_size]
  for k in 0..row_size / 2 {
    (words[2 * k], words[2 * k + 1]) = (u16.wrap(pairs[k]), u16(pairs[k] >> 16))
  }

  words
}

// Pairs up the first or the last four of every eight items.
inline fn interleave(a: Words, b: Words, half: Size) -> Words {
  claim half >= 2 or every k in 0..row_size / 2 {
    result[2 * k] == a[k / 4 * 8 + 4 * half + k % 4]
      and result[2 * k + 1] == b[k / 4 * 8 + 4 * half + k % 4]
  }

  var both = [u16(0); row_size]
  for k in 0..row_size / 2 {
    from = k / 4 * 8 + 4 * half + k % 4
    (both[2 * k], both[2 * k + 1]) = (a[from], b[from])
  }

  both
}

// Multiplies item by item, and adds up each pair of products.
inline fn multiply_pairs(a: [i16; row_size], b: [i16; row_size]) -> [u32; row_size / 2] {
  claim every k in 0..row_size / 2 {
    result[k] == (Int(a[2 * k]) * b[2 * k] + Int(a[2 * k + 1]) * b[2 * k + 1]).floor_mod(1 << 32)
  }

  var sums = [u32(0); row_size / 2]
  for k in 0..row_size / 2 {
    sums[k] = u32.wrap(i32(a[2 * k]) * i32(b[2 * k]) +% i32(a[2 * k + 1]) * i32(b[2 * k + 1]))
  }

  sums
}

// Whether every number in the scoring of these poses fits the 16 or 32 bits that it's given.
pub spec fn is_cloud(batch: Batch, fan: Fan, lane_width: Int) -> Bool {
  fan.worst_score <= u32.max_value()
    and batch.bounds.diagonal() <= 2 * (middle - 3 - fan.longest_range)
    and batch.bounds.diagonal() + lane_width <= widest_frame
}
