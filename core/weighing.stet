// Turns scores into the weights that a particle filter resamples by.

import math

pub data BadSoftness { softness: Int }

BadSoftness is Shown {
  fn text(self) -> Text { "softness has to be at least 1, and is {@softness}" }
}

pub fn weights(scores: [Int?], softness: Int) -> List<F64>? fails BadSoftness {
  claim fails == (softness < 1)
  claim if succeeds {
    (result is none) == every score in scores { score is none }
  }

  claim if succeeds and result is some(found) { found.size == scores.size }

  if softness < 1 { fail BadSoftness { softness } }

  // Counting from the best score keeps the total at 1 or more, however large the scores are.
  best = try scores.filter_map(score => score).min()
  ratios = scores.map(score => if score is some(it) { ratio_to(best, it, softness) } else { 0.0 })

  // A plain sum would lose millions of tiny ratios that follow a large one.
  total = math.exact_sum(ratios)
  ratios.map(ratio => ratio / total)
}

// exp only promises to be within a rounding error, so it could swap two exponents that are closer
// together than that. They're cut to this many parts of 1, which leaves them equal or well apart.
const exponent_parts = F64(1 << 40)

// Returns what a score weighs beside the best one.
fn ratio_to(best: Int, score: Int, softness: Int) -> F64 {
  // The difference may be too large for an Int, but it's exact in a u64.
  excess = u64.wrap(score) -% u64.wrap(best)
  exponent = (F64(excess) / F64(softness) * exponent_parts).floor() / exponent_parts
  (-exponent).exp()
}
