// Why each layer of a patch takes a lookup one gap further along its lane.

part of lanes

// The layers show a lane up to the gap that's next, and no further.
spec fn is_under_way<n>(
  layers: [Layer<n>],
  lanes: Lanes,
  low: Place,
  high: Place,
  lane: Int,
  next: Int,
) -> Bool {
  opaque
  0 <= lane
    and low.lane + lane < lanes.lane_count
    and may_skip(lanes.lane(low.lane + lane), next - lanes.first_of(low.lane + lane), high.position)
    and every position in low.position..=high.position {
      at = moved(position, low, high)
      shows_place(layers, lanes, low, high, lane, position)
        or (look_up(layers, lane, at).after <= at
          and may_skip(
            lanes.lane(low.lane + lane),
            next - lanes.first_of(low.lane + lane),
            position,
          ))
    }
}

proof fn layer_goes_further<n>(
  layers: [Layer<n>],
  layer: Layer<n>,
  lanes: Lanes,
  low: Place,
  high: Place,
  lane: Int,
  next: Int,
) {
  require 0 <= lane < n, low.position <= high.position, lanes.has(high), 0 <= next < lanes.gaps.size
  require is_under_way(layers, lanes, low, high, lane, next)
  require layer.walls(lane) == walls_around(lanes.gaps[next], (low.position + high.position) / 2)

  spec is_last = stop_of(lanes.gaps[next]) > high.position
  claim is_last or next + 1 < lanes.gaps.size
  claim is_under_way(
    layers + [layer],
    lanes,
    low,
    high,
    lane,
    if is_last { next } else { next + 1 },
  )
  claim if is_last { shows_lane(layers + [layer], lanes, low, high, lane) }

  prove every position in low.position..=high.position {
    at = moved(position, low, high)
    shows_place(layers + [layer], lanes, low, high, lane, position)
      or (look_up(layers + [layer], lane, at).after <= at and stop_of(lanes.gaps[next]) <= position)
  } by {
    place = Place { lane: low.lane + lane, position }
    if lanes.is_found(place, next) { found_gap_gives_scan(lanes, place, next) }
  }
}

pub proof fn lookup_is_plain<n>(
  patch: Patch<n>,
  lanes: Lanes,
  low: Place,
  high: Place,
  place: Place,
) {
  spec at = moved(place.position, low, high)

  require patch.shows(lanes, low, high), at < 0xffff
  require low.lane <= place.lane <= high.lane, low.position <= place.position <= high.position

  claim patch.seen_from(place.lane - low.lane, at) == lanes.sight(place).cut_off(at)
}
