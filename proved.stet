// This file is only here for its proofs. It joins the claims on pruning, packing and searching into
// one, which mentions only the unpruned spans.

import ./core/lanes { Lanes, Place, Sight, Span, is_covered, nothing }

pub fn pack_and_look(unpruned: [List<Span>], place: Place) -> Sight {
  require place.lane < unpruned.size
  spec spans = unpruned[place.lane]
  spec here = Int(place.position)

  // The answer is zero from inside a wall, and from nowhere else.
  claim (result.ahead == 0) == is_covered(spans, here)
  claim (result.behind == 0) == is_covered(spans, here)

  // No wall is missed.
  claim every span in spans {
    every other in span.start..span.end {
      (other < here or (result.ahead != nothing and result.ahead <= other - here))
        and (other > here or (result.behind != nothing and result.behind <= here - other))
    }
  }

  // No wall is made up.
  claim result.ahead == nothing or is_covered(spans, here + result.ahead)
  claim result.behind == nothing or is_covered(spans, here - result.behind)

  Lanes.of(unpruned).look(place)
}
