// Why the gap that a search finds gives what a walk along the lane would.

part of lanes

proof fn gaps_are_in_order(gaps: [Gap]) {
  require every at in 1..gaps.size {
    stop_of(gaps[at - 1]) <= start_of(gaps[at]) <= stop_of(gaps[at])
  }

  claim every j in 0..gaps.size {
    every i in 0..j { stop_of(gaps[i]) <= start_of(gaps[j]) <= stop_of(gaps[j]) }
  }

  if gaps.size > 1 { gaps_are_in_order(gaps[..gaps.size - 1]) }
}

// The directory has an entry for every place, and it never points past the gap that's wanted.
proof fn window_is_safe(lanes: Lanes, place: Place) {
  require lanes.has(place)

  spec record = place.lane / bundle_size * lanes.record_size
  spec first = lanes.first_of(place.lane)
  claim record + 1 + (place.position >> lanes.block_shift) < lanes.directory.size
  claim first + lanes.directory[record] + window <= lanes.gaps.size
  claim is_lane(lanes.lane(place.lane))
  claim may_skip(lanes.lane(place.lane), lanes.window_of(place) - first, place.position)
}

proof fn found_gap_gives_scan(lanes: Lanes, place: Place, at: Int) {
  require lanes.is_found(place, at)
  claim every is_reversed: Bool {
    lanes.scan(place, is_reversed) == seen_from(lanes.gaps[at], place.position, is_reversed)
  }

  claim every is_reversed: Bool {
    is_plain_scan(
      lanes.lane(place.lane),
      place.position,
      is_reversed,
      lanes.scan(place, is_reversed),
    )
  }

  gap_gives_walk(lanes.lane(place.lane), at - lanes.first_of(place.lane), place.position)
  gap_gives_plain_scan(lanes.lane(place.lane), at - lanes.first_of(place.lane), place.position)
}

proof fn gap_gives_plain_scan(gaps: [Gap], at: Int, position: Int) {
  require is_lane(gaps), 0 <= position, is_first_past(gaps, at, position)
  claim is_plain_scan(gaps, position, false, seen_from(gaps[at], position, false))
  claim is_plain_scan(gaps, position, true, seen_from(gaps[at], position, true))

  gaps_are_in_order(gaps)
}

proof fn gap_gives_walk(gaps: [Gap], at: Int, position: Int) {
  require is_lane(gaps), 0 <= position, is_first_past(gaps, at, position)
  claim walk(gaps, position, false) == seen_from(gaps[at], position, false)
  claim walk(gaps, position, true) == seen_from(gaps[at], position, true)

  gaps_are_in_order(gaps)
  (start, stop) = (Int(start_of(gaps[at])), Int(stop_of(gaps[at])))
  if position >= start {
    prove every other in start..stop { walk(gaps, other, true) == seen_from(gaps[at], other, true) }
  }
}

pub proof fn depth_covers(spans: [Span], position: Int) {
  require depth_of(spans, position) > 0
  claim is_covered(spans, position)

  if spans.size > 0 and depth_of(spans[..spans.size - 1], position) > 0 {
    depth_covers(spans[..spans.size - 1], position)
  }
}

pub proof fn cover_has_depth(spans: [Span], position: Int) {
  require are_forward(spans)
  claim depth_of(spans, position) >= Int(is_covered(spans, position))

  if spans.size > 0 { cover_has_depth(spans[..spans.size - 1], position) }
}

pub proof fn scan_ends_at_a_wall(lanes: Lanes, place: Place, is_reversed: Bool) {
  require lanes.has(place)
  claim if lanes.scan(place, is_reversed) is some(distance) {
    lanes.is_blocked(place.lane, place.position + if is_reversed { -distance } else { distance })
  }

  walk_ends_at_a_wall(lanes.lane(place.lane), place.position, is_reversed)
}

proof fn walk_ends_at_a_wall(gaps: [Gap], position: Int, is_reversed: Bool) {
  spec step = if is_reversed { -1 } else { 1 }

  decreases if is_reversed { position + 1 } else { open_stop - position }

  claim if walk(gaps, position, is_reversed) is some(distance) {
    0 <= position + step * distance < open_stop and not is_free(gaps, position + step * distance)
  }

  if 0 <= position < open_stop { walk_ends_at_a_wall(gaps, position + step, is_reversed) }
}

pub proof fn scan_stops_at_walls(lanes: Lanes, place: Place, wall: Int, is_reversed: Bool) {
  spec apart = if is_reversed { place.position - wall } else { wall - place.position }

  require lanes.has(place), lanes.is_blocked(place.lane, wall), apart >= 0

  claim lanes.scan(place, is_reversed) is some(distance) and distance <= apart

  walk_stops_at_walls(lanes.lane(place.lane), place.position, wall, is_reversed)
}

proof fn walk_stops_at_walls(gaps: [Gap], position: Int, wall: Int, is_reversed: Bool) {
  spec apart = if is_reversed { position - wall } else { wall - position }

  require 0 <= position < open_stop, 0 <= wall < open_stop, not is_free(gaps, wall), apart >= 0
  decreases apart

  claim walk(gaps, position, is_reversed) is some(distance) and distance <= apart

  if apart > 0 {
    walk_stops_at_walls(
      gaps,
      if is_reversed { position - 1 } else { position + 1 },
      wall,
      is_reversed,
    )
  }
}
