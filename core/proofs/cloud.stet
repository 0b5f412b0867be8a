// What a cloud's rows hold, and why their 16-bit lookups give the plain scan's penalties.

part of cloud

spec fn x_of(offsets: [[i16; row_size]; 2], k: Int) -> Int {
  require 0 <= k < row_size

  offsets[k / 16][2 * (k % 16)]
}

spec fn y_of(offsets: [[i16; row_size]; 2], k: Int) -> Int {
  require 0 <= k < row_size

  offsets[k / 16][2 * (k % 16) + 1]
}

spec fn Row.total(self, k: Int) -> Int {
  require 0 <= k < row_size

  @totals[k / 4 % 2][k / 8 * 4 + k % 4]
}

// A job adds nothing to a slot that's outside its rows.
spec fn total_at(rows: [Row], first_row: Int, slot: Int) -> Int {
  at = slot / row_size - first_row
  if slot >= 0 and 0 <= at < rows.size { rows[at].total(slot % row_size) } else { 0 }
}

spec fn is_small(batch: Batch) -> Bool {
  bounds = batch.bounds
  0 <= bounds.left <= bounds.right <= min(bounds.left + 0x7fff, 0xffff)
    and 0 <= bounds.top <= bounds.bottom <= min(bounds.top + 0x7fff, 0xffff)
}

spec fn are_points(offsets: [[i16; row_size]; 2], batch: Batch, at: Int) -> Bool {
  opaque
  0 <= at < batch.points.size / row_size and every k in 0..row_size {
    pose = batch.pose_in(at * row_size + k)
    x_of(offsets, k) == pose.x - batch.bounds.left and y_of(offsets, k) == pose.y - batch.bounds.top
  }
}

spec fn Row.has_points(self, batch: Batch, at: Int) -> Bool { are_points(@offsets, batch, at) }

spec fn have_points(rows: [Row], first_row: Int, batch: Batch) -> Bool {
  every at, row in rows { row.has_points(batch, first_row + at) }
}

spec fn are_wholes(wholes: Words, offsets: [[i16; row_size]; 2], steps: (i16, i16)) -> Bool {
  opaque
  every k in 0..row_size {
    wholes[k] == (x_of(offsets, k) * steps.0 + y_of(offsets, k) * steps.1).floor_mod(1 << 16)
  }
}

spec fn Row.has_wholes(self, frame: Frame) -> Bool {
  are_wholes(@along, @offsets, frame.along.wholes)
    and are_wholes(@across, @offsets, frame.across.wholes)
}

spec fn Row.is_located(self, frame: Frame, lanes: Words, positions: Words) -> Bool {
  every k in 0..row_size {
    (x, y) = (x_of(@offsets, k), y_of(@offsets, k))
    lanes[k] == frame.lane_at(frame.across.at(x, y)) and positions[k] == frame.along.at(x, y)
  }
}

spec fn ErrorBand.holds(self, line: Line) -> Bool {
  max(line.ahead.high, line.behind.high) < middle
    and @range == line.ahead.range + line.behind.range * 0x1_0000
    and @low == line.ahead.low + line.behind.low * 0x1_0000
    and @high == line.ahead.high + line.behind.high * 0x1_0000
}

spec fn are_bands_of<B: Band>(bands: [B], fan: Fan) -> Bool {
  bands.size == fan.lines.size and every at, band in bands { band.is_for(fan.lines[at], fan.rule) }
}

// What has_added_penalties comes to for a sensor.
spec fn Row.has_added_squares(self, before: Row, line: Line, ahead: Words, behind: Words) -> Bool {
  @offsets == before.offsets
    and @along == before.along
    and @across == before.across
    and every k in 0..row_size {
      errors = line.ahead.exact_squared_error(ahead[k]) + line.behind.exact_squared_error(behind[k])
      @total(k) == (before.total(k) + errors).floor_mod(1 << 32)
    }
}

spec fn Row.has_added_penalties(
  self,
  before: Row,
  line: Line,
  rule: Rule,
  ahead: Words,
  behind: Words,
) -> Bool {
  @offsets == before.offsets
    and @along == before.along
    and @across == before.across
    and every k in 0..row_size {
      penalties = line.ahead.penalty(rule, ahead[k]) + line.behind.penalty(rule, behind[k])
      @total(k) == (before.total(k) + penalties).floor_mod(1 << 32)
    }
}

// Each pose of row `at` has had a line's penalties added, as a plain scan gives them.
spec fn Row.has_added(
  self,
  before: Row,
  line: Line,
  rule: Rule,
  view: View,
  batch: Batch,
  at: Int,
) -> Bool {
  @offsets == before.offsets
    and @along == before.along
    and @across == before.across
    and every slot in at * row_size..(at + 1) * row_size {
      k = slot.floor_mod(row_size)
      @total(k)
        == (
          before.total(k) + line.penalties(rule, sight_from(view, batch.pose_in(slot)))
        ).floor_mod(1 << 32)
    }
}

// The patch shows all that the batch's poses can see along the view, as far as any beam cares.
spec fn covers<n>(patch: Patch<n>, frame: Frame, view: View, batch: Batch, fan: Fan) -> Bool {
  (n == narrow_patch or n == wide_patch)
    and frame.locates(view.axis, batch.bounds)
    and patch.shows(view.lanes, frame.low, frame.high)
    and is_cloud(batch, fan, view.axis.lane_width)
}

proof fn cloud_is_small(batch: Batch, fan: Fan, lane_width: Int) {
  require is_cloud(batch, fan, lane_width), lane_width > 0
  require 0 <= batch.bounds.left <= batch.bounds.right <= 0xffff,
    0 <= batch.bounds.top <= batch.bounds.bottom <= 0xffff
  claim is_small(batch)

  (width, height) = (batch.bounds.right - batch.bounds.left, batch.bounds.bottom - batch.bounds.top)
  root_is_less(width, height, batch.bounds.diagonal())
}

proof fn row_sees_plainly<n>(
  before: Row,
  row: Row,
  at: Int,
  patch: Patch<n>,
  frame: Frame,
  view: View,
  batch: Batch,
  fan: Fan,
  line: Line,
  lanes: Words,
  positions: Words,
  ahead: Words,
  behind: Words,
) {
  require covers(patch, frame, view, batch, fan),
    max(line.ahead.high, line.behind.high) <= fan.longest_range,
    line.is_for(fan.rule)
  require before.has_points(batch, at), before.is_located(frame, lanes, positions)
  require patch.has_seen(lanes, positions, ahead, behind),
    row.has_added_penalties(before, line, fan.rule, ahead, behind)
  claim row.has_added(before, line, fan.rule, view, batch, at)

  unfold are_points(before.offsets, batch, at)
  unfold frame.locates(view.axis, batch.bounds)
  prove every slot in at * row_size..(at + 1) * row_size {
    k = slot.floor_mod(row_size)
    line.ahead.penalty(fan.rule, ahead[k]) + line.behind.penalty(fan.rule, behind[k])
      == line.penalties(fan.rule, sight_from(view, batch.pose_in(slot)))
  } by {
    (k, pose) = (slot.floor_mod(row_size), batch.pose_in(slot))
    (place, sight) = (view.axis.place_of(pose.x, pose.y), sight_from(view, pose))

    // The patch cuts a sight off, but only beyond every beam's range.
    prove fan.longest_range < positions[k] < 0xffff - fan.longest_range
    lookup_is_plain(patch, view.lanes, frame.low, frame.high, place)
  }
}
