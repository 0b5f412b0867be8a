// Why placing the beams one at a time leaves each in its two lines.

part of fan

// These beams are in their lines. Each offset's first lines are kept free for as many more as
// `counts` says.
spec fn is_placed(
  lines: [Line],
  offsets: [u32],
  starts: [u32],
  counts: [u32],
  scan: [Beam],
  rule: Rule,
) -> Bool {
  opaque
  offsets.size == lines.size
    and starts.size == counts.size + 1
    and are_starts(starts, lines.size)
    and has_beams(lines, starts, scan, rule)
    and every offset in 0..counts.size { has_room(lines, offsets, starts, counts, offset) }
}

spec fn has_room(lines: [Line], offsets: [u32], starts: [u32], counts: [u32], offset: Int) -> Bool {
  require offsets.size == lines.size,
    starts.size == counts.size + 1,
    are_starts(starts, lines.size),
    0 <= offset < counts.size

  (ahead, behind) = (counts[offset], counts[opposite_of(offset, counts.size)])
  starts[offset] + max(ahead, behind) <= starts[offset + 1]
    and every line in starts[offset]..starts[offset + 1] {
      (line >= starts[offset] + ahead or lines[line].ahead.high == 0)
        and (line >= starts[offset] + behind or lines[line].behind.high == 0)
        and (line < starts[offset] + max(ahead, behind) or offsets[line] == offset)
    }
}

proof fn nothing_is_placed(
  lines: [Line],
  offsets: [u32],
  starts: [u32],
  counts: [u32],
  rule: Rule,
) {
  require offsets.size == lines.size, starts.size == counts.size + 1, are_starts(starts, lines.size)
  require every line in lines { line.ahead.high == 0 and line.behind.high == 0 }
  require every offset, count in counts {
    starts[offset + 1] == starts[offset] + max(count, counts[opposite_of(offset, counts.size)])
  }

  claim is_placed(lines, offsets, starts, counts, [], rule)
}

proof fn one_more_is_placed(
  lines: [Line],
  offsets: [u32],
  starts: [u32],
  counts: [u32],
  scan: [Beam],
  rule: Rule,
  beam: Beam,
  reading: Reading,
  new_lines: [Line],
  new_offsets: [u32],
  new_counts: [u32],
) {
  require is_placed(lines, offsets, starts, counts, scan, rule)
  require offsets.size == lines.size, starts.size == counts.size + 1, are_starts(starts, lines.size)
  require every distance: u32 {
    reading.penalty(rule, distance) == beam.penalty(rule, distance)
  }

  spec offset = beam.offset.floor_mod(counts.size)
  spec opposite = opposite_of(offset, counts.size)
  spec own = starts[offset] + counts[offset] - 1
  spec other = starts[opposite] + counts[offset] - 1

  require counts[offset] > 0, new_counts == counts.with_item_at(offset, counts[offset] - 1)
  require new_lines.size == lines.size, new_offsets.size == lines.size
  require every at, line in new_lines {
    line.ahead == (if at == own { reading } else { lines[at].ahead })
      and line.behind == (if at == other { reading } else { lines[at].behind })
      and new_offsets[at]
        == if at == other { opposite } else if at == own { offset } else { offsets[at] }
  }

  claim is_placed(new_lines, new_offsets, starts, new_counts, scan + [beam], rule)

  unfold is_placed(lines, offsets, starts, counts, scan, rule)
  unfold has_beams(lines, starts, scan, rule)
  prove has_room(lines, offsets, starts, counts, offset)
    and has_room(lines, offsets, starts, counts, opposite)
  prove starts[offset] <= own < starts[offset + 1]
    and starts[opposite] <= other < starts[opposite + 1]
  prove lines[own].ahead.high == 0 and lines[other].behind.high == 0
  prove every it in 0..counts.size {
    (starts[it] <= own < starts[it + 1]) == (it == offset)
      and (starts[it] <= other < starts[it + 1]) == (it == opposite)
  }

  prove every it in 0..counts.size { has_room(new_lines, new_offsets, starts, new_counts, it) } by {
    prove has_room(lines, offsets, starts, counts, it)
  }

  prove every it in 0..counts.size {
    every distance: u32 {
      has_beams_at(
        new_lines[starts[it]..starts[it + 1]],
        scan + [beam],
        rule,
        counts.size,
        it,
        distance,
      )
    }
  } by {
    (before, after) = (lines[starts[it]..starts[it + 1]], new_lines[starts[it]..starts[it + 1]])
    penalty = reading.penalty(rule, distance)
    prove has_beams_at(before, scan, rule, counts.size, it, distance)
    prove lines[own].ahead.penalty(rule, distance) == 0
      and lines[other].behind.penalty(rule, distance) == 0
    one_line_changes(
      before,
      after,
      line => line.ahead.penalty(rule, distance),
      own - starts[it],
      penalty,
    )
    one_line_changes(
      before,
      after,
      line => line.behind.penalty(rule, distance),
      other - starts[it],
      penalty,
    )
  }

  prove has_beams(new_lines, starts, scan + [beam], rule)
}

proof fn one_line_changes(
  before: [Line],
  after: [Line],
  f: fn(Line) -> Int,
  at: Int,
  by_how_much: Int,
) {
  require after.size == before.size
  require every i, line in after {
    f(line) == f(before[i]) + if i == at { by_how_much } else { 0 }
  }

  claim after.sum(f) == before.sum(f) + if 0 <= at < before.size { by_how_much } else { 0 }

  if before.size > 0 {
    one_line_changes(before[..before.size - 1], after[..after.size - 1], f, at, by_how_much)
  }
}

proof fn all_are_placed(
  lines: [Line],
  offsets: [u32],
  starts: [u32],
  counts: [u32],
  scan: [Beam],
  rule: Rule,
) {
  require is_placed(lines, offsets, starts, counts, scan, rule),
    every count in counts { count == 0 }
  claim offsets.size == lines.size
    and starts.size == counts.size + 1
    and are_starts(starts, lines.size)
  claim has_beams(lines, starts, scan, rule)
  claim every offset in 0..counts.size {
    every line in starts[offset]..starts[offset + 1] { offsets[line] == offset }
  }
}

proof fn bound_grows(bound: Int, scan: [Beam], rule: Rule, beam: Beam, reading: Reading) {
  require is_bound(bound, scan, rule)
  require every distance: u32 {
    reading.penalty(rule, distance) == beam.penalty(rule, distance)
  }

  claim is_bound(bound + reading.worst_penalty(rule), scan + [beam], rule)

  if rule is :squared(sensor) {
    prove reading.penalty(rule, 0) == beam.penalty(rule, 0)
    prove reading.penalty(rule, sensor.max_range) == beam.penalty(rule, sensor.max_range)
  }
}

pub proof fn lines_have_their_beams(fan: Fan, offset: Int, sight: Sight) {
  spec count = fan.heading_count()

  require 0 <= offset < count

  claim fan.penalties_at(offset, sight)
    == penalties_of_beams(fan.scan, fan.rule, count, offset, sight.ahead)
      + penalties_of_beams(fan.scan, fan.rule, count, opposite_of(offset, count), sight.behind)

  lines = fan.lines[fan.starts[offset]..fan.starts[offset + 1]]
  prove has_beams_at(lines, fan.scan, fan.rule, count, offset, sight.ahead)
  prove has_beams_at(lines, fan.scan, fan.rule, count, offset, sight.behind)
}

pub proof fn line_has_offset(fan: Fan, line: Int) {
  require 0 <= line < fan.lines.size

  spec offset = fan.offsets[line]
  claim offset < fan.heading_count() and fan.starts[offset] <= line < fan.starts[offset + 1]

  prove every end in 0..fan.starts.size {
    line >= fan.starts[end]
      or (offset < end and fan.starts[offset] <= line < fan.starts[offset + 1])
  }
}

proof fn square_survives_wrapping(n: Int, wrapped: Int) {
  require -0xffff <= n <= 0xffff, wrapped == n.floor_mod(1 << 32)
  claim (wrapped * wrapped).floor_mod(1 << 32) == n * n

  product_grows(n.abs(), n.abs(), 0xffff, 0xffff)

  // A negative number has gained 2^32, which only adds a multiple of that to its square.
  if n < 0 {
    division_is_unique(wrapped * wrapped, 1 << 32, (1 << 32) + 2 * n, n * n)
  }
}
