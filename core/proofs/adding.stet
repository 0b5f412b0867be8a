// Why a score can be added up an axis at a time. None of this is compiled.

import ../fan { Fan, lines_have_their_beams, opposite_of, penalties_of_beams }
import ../lanes { Sight, nothing }
import ../pose { Pose }
import ../scan { Beam, Rule }
import ../table { View, plain_distance }

// What `plain_score` comes to for a laser's own pose, if that's on the map.
pub spec fn penalties_of_scan(views: [View], pose: Pose, scan: [Beam], rule: Rule) -> Int {
  scan.sum(
    beam => beam.penalty(rule, plain_distance(views, pose.x, pose.y, pose.heading + beam.offset))
  )
}

pub spec fn sight_from(view: View, pose: Pose) -> Sight {
  view.lanes.sight(view.axis.place_of(pose.x, pose.y))
}

// The penalties of the lines of beams that a pose has along an axis.
pub spec fn penalties_along(views: [View], fan: Fan, pose: Pose, axis: Int) -> Int {
  opaque
  if axis < 0 or axis >= views.size { return 0 }
  fan.penalties_at((axis - pose.heading).floor_mod(2 * views.size), sight_from(views[axis], pose))
}

pub spec fn penalties_of_axes(views: [View], fan: Fan, pose: Pose, axes: [Int]) -> Int {
  axes.sum(axis => penalties_along(views, fan, pose, axis))
}

// The same for a range of ranks, which number the axes in the order that jobs share them out.
pub spec fn penalties_among(views: [View], fan: Fan, pose: Pose, from: Int, to: Int) -> Int {
  range_list(from, to).sum(rank => penalties_along(views, fan, pose, fan.axis_of(rank)))
}

pub proof fn axes_make_the_score(views: [View], fan: Fan, pose: Pose) {
  require fan.heading_count() == 2 * views.size
  claim penalties_among(views, fan, pose, 0, views.size)
    == penalties_of_scan(views, pose, fan.scan, fan.rule)
  claim 0 <= penalties_of_scan(views, pose, fan.scan, fan.rule) <= fan.worst_score

  ranks = range_list(0, views.size)
  prove every rank in ranks {
    penalties_along(views, fan, pose, fan.axis_of(rank))
      == fan.scan.sum(beam => penalty_if_along(views, fan, pose, beam, fan.axis_of(rank)))
  } by {
    axis_has_its_beams(views, fan, pose, fan.axis_of(rank))
  }

  prove every beam in fan.scan {
    penalty_of(views, fan, pose, beam)
      == ranks.sum(rank => penalty_if_along(views, fan, pose, beam, fan.axis_of(rank)))
  } by {
    beam_is_along_one_axis(views, fan, pose, beam)
  }

  sum_by_rows_or_columns(
    ranks,
    fan.scan,
    (rank, beam) => penalty_if_along(views, fan, pose, beam, fan.axis_of(rank)),
    rank => penalties_along(views, fan, pose, fan.axis_of(rank)),
    beam => penalty_of(views, fan, pose, beam),
  )
  prove every beam in fan.scan {
    0 <= penalty_of(views, fan, pose, beam) <= beam.worst_penalty(fan.rule)
  } by {
    distance = plain_distance(views, pose.x, pose.y, pose.heading + beam.offset)
    prove penalty_of(views, fan, pose, beam) == beam.penalty(fan.rule, u32(distance else nothing))
  }
}

pub proof fn headings_wrap(views: [View], pose: Pose, scan: [Beam], rule: Rule) {
  require 0 < views.size < 1 << 62

  spec wrapped = pose.heading.floor_mod(2 * views.size)
  claim penalties_of_scan(views, Pose { ..pose, heading: wrapped }, scan, rule)
    == penalties_of_scan(views, pose, scan, rule)

  prove every beam in scan {
    plain_distance(views, pose.x, pose.y, wrapped + beam.offset)
      == plain_distance(views, pose.x, pose.y, pose.heading + beam.offset)
  } by {
    sum_wraps(pose.heading, beam.offset, 2 * views.size)
    sum_wraps(wrapped, beam.offset, 2 * views.size)
  }
}

pub proof fn turns_add(views: [View], x: Int, y: Int, heading: Int, offset: Int) {
  require views.size > 0

  spec count = 2 * views.size
  claim plain_distance(views, x, y, heading.floor_mod(count) + offset.floor_mod(count))
    == plain_distance(views, x, y, heading + offset)

  sum_wraps(heading, offset, count)
  sum_wraps(heading.floor_mod(count), offset.floor_mod(count), count)
}

spec fn penalty_of(views: [View], fan: Fan, pose: Pose, beam: Beam) -> Int {
  beam.penalty(fan.rule, plain_distance(views, pose.x, pose.y, pose.heading + beam.offset))
}

spec fn axis_of_beam(views: [View], pose: Pose, beam: Beam) -> Int {
  if views.is_empty() { return 0 }
  turned = (pose.heading + beam.offset).floor_mod(2 * views.size)
  if turned < views.size { turned } else { turned - views.size }
}

spec fn penalty_if_along(views: [View], fan: Fan, pose: Pose, beam: Beam, axis: Int) -> Int {
  if axis_of_beam(views, pose, beam) == axis { penalty_of(views, fan, pose, beam) } else { 0 }
}

proof fn axis_has_its_beams(views: [View], fan: Fan, pose: Pose, axis: Int) {
  require fan.heading_count() == 2 * views.size, 0 <= axis < views.size
  claim penalties_along(views, fan, pose, axis)
    == fan.scan.sum(beam => penalty_if_along(views, fan, pose, beam, axis))

  (count, sight) = (2 * views.size, sight_from(views[axis], pose))
  offset = (axis - pose.heading).floor_mod(count)
  lines_have_their_beams(fan, offset, sight)
  prove every beam in fan.scan {
    penalty_if_along(views, fan, pose, beam, axis)
      == (if beam.offset.floor_mod(count) == offset {
        beam.penalty(fan.rule, sight.ahead)
      } else {
        0
      })
        + (if beam.offset.floor_mod(count) == opposite_of(offset, count) {
          beam.penalty(fan.rule, sight.behind)
        } else {
          0
        })
  } by {
    sum_wraps(pose.heading, beam.offset, count)
    sum_wraps(pose.heading, axis - pose.heading, count)
  }
}

proof fn beam_is_along_one_axis(views: [View], fan: Fan, pose: Pose, beam: Beam) {
  require fan.heading_count() == 2 * views.size
  claim penalty_of(views, fan, pose, beam) == range_list(0, views.size)
    .sum(rank => penalty_if_along(views, fan, pose, beam, fan.axis_of(rank)))

  axis = axis_of_beam(views, pose, beam)
  prove every rank in 0..views.size {
    (fan.axis_of(rank) == axis) == (rank == rank_of(fan, axis))
  } by {
    ranks_match_axes(fan, rank, axis)
  }

  sum_differs_at(
    range_list(0, views.size),
    rank_of(fan, axis),
    rank => penalty_if_along(views, fan, pose, beam, fan.axis_of(rank)),
    _ => 0,
  )
}

spec fn rank_of(fan: Fan, axis: Int) -> Int {
  (axis % fan.spacing - fan.remainder).floor_mod(fan.spacing) * fan.family_size()
    + axis / fan.spacing
}

// The ranks number each axis once.
proof fn ranks_match_axes(fan: Fan, rank: Int, axis: Int) {
  spec half = fan.heading_count() / 2

  require 0 <= rank < half, 0 <= axis < half

  claim 0 <= fan.axis_of(rank) < half and rank_of(fan, fan.axis_of(rank)) == rank
  claim 0 <= rank_of(fan, axis) < half and fan.axis_of(rank_of(fan, axis)) == axis

  (spacing, size) = (fan.spacing, fan.family_size())
  prove half == spacing * size and size > 0
  quotient_bound(axis, spacing, size)
  (first_axis, family) =
    ((rank / size + fan.remainder) % spacing, (axis % spacing - fan.remainder).floor_mod(spacing))
  prove (first_axis - fan.remainder).floor_mod(spacing) == rank / size
  prove (family + fan.remainder) % spacing == axis % spacing
  index_splits(rank % size, first_axis, spacing)
  index_splits(family, axis / spacing, size)
}

proof fn sum_wraps(a: Int, b: Int, count: Int) {
  require count > 0

  spec sum = a.floor_mod(count) + b.floor_mod(count)
  claim (a + b).floor_mod(count) == if sum < count { sum } else { sum - count }
}
