// A scan, arranged so that it's quick to find the beams that lie along an axis.

// One reading of a scan. The offset counts headings from the one that the robot faces, and wraps
// around. The range is none if the beam hit nothing.
pub data Beam { offset: Int, range: u32? }

pub data Sensor {
  // A longer range counts as this long, and so does a beam that hits nothing.
  max_range: u32,
  // A larger error counts as this large, so that one passer-by can't rule out the right pose.
  max_error: u16,
}

// A beam's range, with the sensor's limits applied in advance: its error is the difference from a
// distance that's been clamped to low..=high. The default stands for no beam, and has no error.
pub data Reading { range: u32 = 0, low: u32 = 0, high: u32 = 0 }

fn Reading.of(beam: Beam, sensor: Sensor) -> Reading {
  range = min(beam.range else sensor.max_range, sensor.max_range)
  Reading {
    range,
    low: range.saturating_sub(sensor.max_error),
    high: min(range.saturating_add(sensor.max_error), sensor.max_range),
  }
}

// A distance of u32.max_value() means that there's no wall.
pub inline fn Reading.squared_error(self, distance: u32) -> u32 {
  // A negative error wraps, but its square is the same, and fits.
  error = min(max(distance, @low), @high) -% @range
  error *% error
}

// The beam at an offset and the one that's opposite it, which share a search.
pub data Line { ahead: Reading, behind: Reading }

pub type Fan {
  // Each beam is in two lines, ahead at its own offset and behind at the opposite one. They're
  // sorted by offset, and a beam that's repeated has lines of its own.
  pub readonly lines: List<Line>,
  // Each line's offset.
  pub readonly offsets: List<u32>,
  // The lines at offset i are starts[i]..starts[i + 1].
  pub readonly starts: List<u32>,
  // Every line's offset leaves the same remainder when it's divided by the spacing.
  pub readonly spacing: Size,
  pub readonly remainder: Size,
  // All distances from this one up have the same errors.
  pub readonly longest_range: u32,
  // No pose can score more.
  pub readonly worst_score: i128,
}

pub fn Fan.of(scan: [Beam], sensor: Sensor, heading_count: Size) -> Fan {
  half = heading_count / 2
  beam_offsets = scan.map(beam => wrap_heading(beam.offset, heading_count))
  var counts = List<u32>.filled(heading_count, 0), spacing = half
  for offset in beam_offsets {
    counts[offset] += 1
    apart = (offset - beam_offsets[0]).abs()
    if apart % spacing != 0 { spacing = spacing.gcd(apart) }
  }

  var starts = List<u32>.filled(heading_count + 1, 0), total: u32 = 0
  for offset in 0..half {
    starts[offset] = total
    total += max(counts[offset], counts[offset + half])
  }

  for offset in 0..half { starts[half + offset] = total + starts[offset] }
  starts[heading_count] = 2 * total

  var lines = List.filled(2 * total, Line { ahead: Reading {}, behind: Reading {} })
  var offsets = List<u32>.filled(2 * total, 0)
  var longest_range: u32 = 0, worst_score: i128 = 0
  for at, offset in beam_offsets {
    counts[offset] -= 1
    opposite = if offset < half { offset + half } else { offset - half }
    (own, other) = (starts[offset] + counts[offset], starts[opposite] + counts[offset])
    reading = Reading.of(scan[at], sensor)
    (offsets[own], lines[own].ahead) = (u32(offset), reading)
    (offsets[other], lines[other].behind) = (u32(opposite), reading)
    longest_range = max(longest_range, reading.high)
    worst_score += max(reading.squared_error(reading.low), reading.squared_error(reading.high))
  }

  remainder = (beam_offsets.first() else 0) % spacing
  Fan { lines, offsets, starts, spacing, remainder, longest_range, worst_score }
}

pub fn Fan.heading_count(self) -> Size { @starts.size - 1 }

// Returns how many searches so many poses need along the average axis.
pub fn Fan.searches_per_axis(self, pose_count: Size) -> Int {
  pose_count * @lines.size / @heading_count()
}

// Does what floor_mod does, but only divides a heading that's over a turn out of range.
pub inline fn wrap_heading(heading: Int, count: Size) -> Int {
  turned = heading +% (count & (heading >> 63))
  if u64.wrap(turned) < u64(count) { turned } else { heading.floor_mod(count) }
}
