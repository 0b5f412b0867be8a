// A scan, arranged so that it's quick to find the beams that lie along an axis.

part proofs/fan

import ./costs { CostModel }
import ./lanes { Sight, Vector, nothing, vector_size }
import ./scan { Beam, Rule }
import ./wrapping { wrap_signed }

// A beam's range, with the rule applied in advance. A squared error is the difference from a
// distance that's been clamped to low..=high, and a model's cost is in one of its rows. Either way,
// all distances from `high` up are alike. The default stands for no beam, and has no penalty.
pub type Reading {
  pub readonly range: u32 = 0,
  pub readonly low: u32 = 0,
  pub readonly high: u32 = 0,
  pub readonly row: u32 = 0,
}
  claim 0 <= @range - @low <= 0xffff and 0 <= @high - @range <= 0xffff

internal fn Reading.of(beam: Beam, rule: Rule) -> Reading {
  claim every distance: u32 {
    result.penalty(rule, distance) == beam.penalty(rule, distance)
  }

  claim result.is_for(rule)

  match rule {
    :squared(sensor) => {
      range = min(beam.range else sensor.max_range, sensor.max_range)
      Reading {
        range,
        low: range.saturating_sub(sensor.max_error),
        high: min(range.saturating_add(sensor.max_error), sensor.max_range),
      }
    }
    :modeled(model) => Reading { high: model.reach(), row: model.row_for(beam.range) }
  }
}

// No distance has a larger penalty.
inline fn Reading.worst_penalty(self, rule: Rule) -> u32 {
  match rule {
    :squared(_) => max(@squared_error(@low), @squared_error(@high))
    :modeled(_) => u16.max_value()
  }
}

// A distance of u32.max_value() means that there's no wall.
pub inline fn Reading.squared_error(self, distance: u32) -> u32 {
  claim result == @exact_squared_error(distance)

  // A negative error wraps, but its square is the same, and fits.
  error = min(max(distance, @low), @high) -% @range
  proof square_survives_wrapping(@difference(distance), error)
  error *% error
}

// The beam at an offset and the one that's opposite it, which share a search.
pub data Line { ahead: Reading, behind: Reading }

// Returns what the line costs for each of a vector of sights.
internal inline fn Line.costs(self, model: CostModel, ahead: Vector, behind: Vector) -> Vector {
  claim every k in 0..vector_size {
    result[k] == @penalties(:modeled(model), Sight { ahead: ahead[k], behind: behind[k] })
  }

  var costs = [u32(0); vector_size]
  if @ahead.high > 0 { costs = model.costs_in_row(@ahead.row, ahead) }
  if @behind.high > 0 {
    more = model.costs_in_row(@behind.row, behind)
    for k in 0..vector_size { costs[k] +%= more[k] }
  }

  costs
}

pub type Fan {
  // Each beam is in two lines, ahead at its own offset and behind at the opposite one. They're
  // sorted by offset, and a beam that's repeated has lines of its own.
  pub readonly lines: List<Line>,
  // Each line's offset.
  pub readonly offsets: List<u32>,
  // The lines at offset i are starts[i]..starts[i + 1].
  pub readonly starts: List<u32>,
  // Every line's offset leaves the same remainder when it's divided by the spacing.
  pub readonly spacing: Size,
  pub readonly remainder: Size,
  // All distances from this one up have the same penalties.
  pub readonly longest_range: u32,
  // No pose can score more.
  pub readonly worst_score: i128,
  pub readonly rule: Rule,
  pub readonly scan: List<Beam>,
}
  claim are_starts(@starts, @lines.size) and @offsets.size == @lines.size
  claim every offset in 0..@starts.size - 1 {
    every line in @starts[offset]..@starts[offset + 1] { @offsets[line] == offset }
  }
  claim @remainder < @spacing and (@starts.size - 1) / 2 % @spacing == 0
  claim every line in @lines { max(line.ahead.high, line.behind.high) <= @longest_range }
  claim every line in @lines { line.is_for(@rule) }
  // The lines at an offset have each beam that's there ahead, and each opposite one behind, once.
  claim has_beams(@lines, @starts, @scan, @rule)
  claim is_bound(@worst_score, @scan, @rule)

pub fn Fan.of(scan: [Beam], rule: Rule, heading_count: Size) -> Fan {
  require heading_count >= 2, heading_count % 2 == 0
  claim result.scan == scan and result.rule == rule and result.heading_count() == heading_count

  half = heading_count / 2
  beam_offsets = scan.map(beam => wrap_signed(beam.offset, heading_count))
  var counts = List<u32>.filled(heading_count, 0), spacing = half
  for at, offset in beam_offsets {
    invariant every it, count in counts { count == beam_offsets[..at].count_of(it) }
    invariant spacing > 0 and half % spacing == 0

    counts[offset] += 1
    apart = (offset - beam_offsets[0]).abs()
    if apart % spacing != 0 { spacing = spacing.gcd(apart) }
  }

  starts = starts_for(counts)
  var lines = List.filled(starts[heading_count], Line { ahead: Reading {}, behind: Reading {} })
  var offsets = List<u32>.filled(lines.size, 0)
  var longest_range: u32 = 0, worst_score: i128 = 0
  proof nothing_is_placed(lines, offsets, starts, counts, rule)
  for at, offset in beam_offsets {
    invariant every it, count in counts { count == beam_offsets[at..].count_of(it) }

    // The beams so far are in their lines, and there's room for the rest.
    invariant is_placed(lines, offsets, starts, counts, scan[..at], rule)

    spec (old_lines, old_offsets, old_counts, old_worst) = (lines, offsets, counts, worst_score)
    counts[offset] -= 1
    opposite = if offset < half { offset + half } else { offset - half }
    (own, other) = (starts[offset] + counts[offset], starts[opposite] + counts[offset])
    reading = Reading.of(scan[at], rule)
    (offsets[own], lines[own].ahead) = (u32(offset), reading)
    (offsets[other], lines[other].behind) = (u32(opposite), reading)
    longest_range = max(longest_range, reading.high)
    worst_score += reading.worst_penalty(rule)

    prove scan[..at + 1] == scan[..at] + [scan[at]]
    proof one_more_is_placed(
      old_lines,
      old_offsets,
      starts,
      old_counts,
      scan[..at],
      rule,
      scan[at],
      reading,
      lines,
      offsets,
      counts,
    )
    proof bound_grows(old_worst, scan[..at], rule, scan[at], reading)
  }

  proof all_are_placed(lines, offsets, starts, counts, scan, rule)
  remainder = (beam_offsets.first() else 0) % spacing
  Fan { lines, offsets, starts, spacing, remainder, longest_range, worst_score, rule, scan }
}

// An offset needs as many lines as it has beams, or as its opposite has.
inline fn starts_for(counts: [u32]) -> List<u32> {
  proved require counts.size >= 2, counts.size % 2 == 0
  claim result.size == counts.size + 1 and are_starts(result, result[counts.size])
  claim every offset, count in counts {
    result[offset + 1] == result[offset] + max(count, counts[opposite_of(offset, counts.size)])
  }

  half = counts.size / 2
  var starts = List<u32>.filled(counts.size + 1, 0), total: u32 = 0
  for offset in 0..half {
    invariant every done in 0..offset {
      starts[done + 1] == starts[done] + max(counts[done], counts[done + half])
    }

    total += max(counts[offset], counts[offset + half])
    starts[offset + 1] = total
  }

  spec first_half = starts[..=half]
  for offset in 1..half + 1 {
    invariant starts[..=half] == first_half

    starts[half + offset] = total + starts[offset]
  }

  starts
}

pub fn Fan.heading_count(self) -> Size { @starts.size - 1 }

// Returns how many searches so many poses need along the average axis.
pub fn Fan.searches_per_axis(self, pose_count: Size) -> Int {
  pose_count * @lines.size / @heading_count()
}

// The claims above are written in terms of these definitions.

// What a reading adds to a score. The default adds nothing under either rule.
pub spec fn Reading.penalty(self, rule: Rule, distance: Int) -> Int {
  claim result >= 0

  match rule {
    :squared(_) => @exact_squared_error(distance)
    :modeled(model) => if @high == 0 { 0 } else { model.cost_in_row(@row, distance) }
  }
}

// A model's readings all reach as far as it does.
spec fn Reading.is_for(self, rule: Rule) -> Bool {
  if rule is :modeled(model) { @high == 0 or @high == model.reach() } else { true }
}

pub spec fn Line.is_for(self, rule: Rule) -> Bool { @ahead.is_for(rule) and @behind.is_for(rule) }

pub spec fn Reading.exact_squared_error(self, distance: Int) -> Int {
  claim result >= 0

  @difference(distance) * @difference(distance)
}

pub spec fn Reading.difference(self, distance: Int) -> Int {
  min(max(distance, @low), @high) - @range
}

pub spec fn Line.penalties(self, rule: Rule, sight: Sight) -> Int {
  @ahead.penalty(rule, sight.ahead) + @behind.penalty(rule, sight.behind)
}

// The penalties of all the lines at an offset.
pub spec fn Fan.penalties_at(self, offset: Int, sight: Sight) -> Int {
  if offset < 0 or offset >= @starts.size - 1 { return 0 }
  @lines[@starts[offset]..@starts[offset + 1]].sum(line => line.penalties(@rule, sight))
}

// How many axes a pose looks along.
pub spec fn Fan.family_size(self) -> Int { (@starts.size - 1) / 2 / @spacing }

// The axes are ranked family by family.
pub spec fn Fan.axis_of(self, rank: Int) -> Int {
  opaque
  size = max(@family_size(), 1)
  (rank / size + @remainder) % @spacing + rank % size * @spacing
}

pub spec fn opposite_of(offset: Int, count: Int) -> Int {
  if offset < count / 2 { offset + count / 2 } else { offset - count / 2 }
}

// There's a start for each of an even number of offsets, and they share out all the lines in order.
spec fn are_starts(starts: [u32], line_count: Int) -> Bool {
  starts.size >= 3
    and starts.size % 2 == 1
    and starts[0] == 0
    and starts[starts.size - 1] == line_count
    and every j in 0..starts.size {
      every i in 0..j { starts[i] <= starts[j] }
    }
}

spec fn has_beams(lines: [Line], starts: [u32], scan: [Beam], rule: Rule) -> Bool {
  opaque
  are_starts(starts, lines.size) and every offset in 0..starts.size - 1 {
    every distance: u32 {
      has_beams_at(
        lines[starts[offset]..starts[offset + 1]],
        scan,
        rule,
        starts.size - 1,
        offset,
        distance,
      )
    }
  }
}

spec fn has_beams_at(
  lines: [Line],
  scan: [Beam],
  rule: Rule,
  count: Int,
  offset: Int,
  distance: Int,
) -> Bool {
  lines.sum(line => line.ahead.penalty(rule, distance))
      == penalties_of_beams(scan, rule, count, offset, distance)
    and lines.sum(line => line.behind.penalty(rule, distance))
      == penalties_of_beams(scan, rule, count, opposite_of(offset, count), distance)
}

// What the beams at one offset add to a score.
pub spec fn penalties_of_beams(
  scan: [Beam],
  rule: Rule,
  count: Int,
  offset: Int,
  distance: Int,
) -> Int {
  scan.sum(beam => if count > 0 and beam.offset.floor_mod(count) == offset {
    beam.penalty(rule, distance)
  } else {
    0
  })
}

// Whether no score of this scan can be more than the bound.
spec fn is_bound(bound: Int, scan: [Beam], rule: Rule) -> Bool {
  scan.sum(beam => beam.worst_penalty(rule)) <= bound
}
