// This file is only here for its proofs. It joins the claims on pruning, packing and searching into
// one, which mentions only the unpruned spans.

import ./core/lanes { Lanes, Place, is_covered }
import ./core/spans { Spans }

pub fn pack_and_look(unpruned: Spans, place: Place, is_reversed: Bool) -> Int? {
  require place.lane < unpruned.lane_count(), place.position < 0xffff
  spec lane = unpruned.lane(place.lane)
  spec here = place.position
  spec step = if is_reversed { -1 } else { 1 }

  // The answer is zero from inside a wall, and from nowhere else.
  claim (result == 0) == is_covered(lane, here)

  // No wall is missed.
  claim every span in lane {
    every other in span.start..span.end {
      (other - here) * step < 0 or (result is some(distance) and distance <= (other - here) * step)
    }
  }

  // No wall is made up.
  claim if result is some(distance) { distance >= 0 and is_covered(lane, here + step * distance) }

  Lanes.of(unpruned, 0xffff).distance(place, is_reversed)
}
