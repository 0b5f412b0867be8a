// Why an axis's turns have each of a pose's lines once, and the jobs have each axis once.

part of batch

proof fn turns_have_each_line(
  views: [View],
  fan: Fan,
  pose: Pose,
  axis: Int,
  last: Int,
  arc_size: Int,
  turns: Turns,
) {
  spec count = fan.heading_count()
  spec first = (axis - last).floor_mod(count)

  require count == 2 * views.size, 0 <= axis < views.size, 0 <= last < count, 0 <= arc_size <= count
  require 0 <= pose.heading < count, is_on_arc(pose.heading, last, arc_size, count)
  require turns.first == fan.starts[first]
  require turns.end
    == if first + arc_size <= count {
      fan.starts[first + arc_size]
    } else {
      fan.lines.size + fan.starts[first + arc_size - count]
    }

  claim penalties_of_turns(views[axis], fan, pose, axis, turns.first, turns.end)
    == penalties_along(views, fan, pose, axis)

  offset = (axis - pose.heading).floor_mod(count)
  own = fan.lines[fan.starts[offset]..fan.starts[offset + 1]]
  own_first = fan.starts[offset] + if offset < first { fan.lines.size } else { 0 }
  prove turns.first <= own_first
    and own_first + own.size <= turns.end <= turns.first + fan.lines.size
  prove every turn in turns.first..turns.end {
    (heading_of(fan, axis, turn) == pose.heading) == (own_first <= turn < own_first + own.size)
  } by {
    line_has_offset(fan, line_of(fan, turn))
  }

  prove every turn in turns.first..turns.end + 1 {
    penalties_of_turns(views[axis], fan, pose, axis, turns.first, turn)
      == own[..min(max(turn - own_first, 0), own.size)].sum(
        line => line.penalties(fan.rule, sight_from(views[axis], pose))
      )
  }

  unfold penalties_along(views, fan, pose, axis)
}

proof fn parts_add_up<T: Total>(
  batch: Batch,
  parts: [Part<T>],
  views: [View],
  fan: Fan,
  slot: Int,
  count: Int,
) {
  require 0 <= count <= parts.size, batch.is_used(slot)
  require every job, part in parts {
    batch.has_penalties(part, views, fan, axes_of_job(fan, job, parts.size))
  }

  decreases count
  claim T.wrapped(parts[..count].sum(part => part.at(slot))) == T.wrapped(
    penalties_among(views, fan, batch.pose_in(slot), 0, first_rank(fan, count, parts.size))
  )

  if count > 0 {
    (from, to) = (first_rank(fan, count - 1, parts.size), first_rank(fan, count, parts.size))
    parts_add_up(batch, parts, views, fan, slot, count - 1)
    prove 0 <= from <= to
    prove parts[count - 1].at(slot)
      == T.wrapped(penalties_among(views, fan, batch.pose_in(slot), from, to))
  }
}
