import math
import random
import walls { BadSoftness, weights }

fn to_six_places(scores: [Int?], softness: Int) -> List<Text>? {
  (try weights(scores, softness)).map(weight => weight.to_fixed(6))
}

test "weights keep the scores' order, and depend only on their differences" {
  expect to_six_places([5_000_000_100, none, 5_000_000_000, 5_000_000_100], 100)
    == ["0.211942", "0.000000", "0.576117", "0.211942"]
  expect to_six_places([-7, -8], 1) == ["0.268941", "0.731059"]
}

test "scores may be further apart than an Int can hold" {
  (least, most) = (Int.min_value(), Int.max_value())
  expect to_six_places([most, least], most) == ["0.119203", "0.880797"]
  expect weights([most, least, none], 1) == [0.0, 1.0, 0.0]
  expect weights([none, most, most], 1) == [0.0, 0.5, 0.5]
}

test "there are no weights if no pose has a score" {
  expect weights([none, none], 100) is none
  expect weights([], 100) is none
}

test "a softness under 1 is refused, with or without scores" {
  softness = each(0, -1, Int.min_value())
  expect weights([5], softness) fails BadSoftness { .. }
  expect weights([], softness) fails BadSoftness { .. }
}

fn expect_sound_weights(scores: [Int?], softness: Int) {
  found = weights(scores, softness) else {
    expect scores.all(score => score is none)
    return
  }

  expect found.size == scores.size and (math.exact_sum(found) - 1.0).abs() <= 1e-9
  for at, weight in found {
    expect weight.is_finite() and weight >= 0.0
    score = scores[at] else {
      expect weight == 0.0
      continue
    }

    for other_at, other in scores {
      if other is some(it) and score <= it { expect weight >= found[other_at] }
    }
  }
}

type Softness = Int where it >= 1

test "any scores get finite weights that add up to 1, and a lower one never weighs less" (
  scores: [Int?],
  softness: Softness,
) {
  expect_sound_weights(scores, softness)
}

test "so do scores that barely differ, at any distance from the best" (seed: u32) {
  var rng = random.new(seed)
  softness = 1 + rng.below(1 << rng.below(63))
  (far, gap) = (rng.below(min(softness, 1 << 52) * 760), 1 << rng.below(24))
  var scores = List<Int?>.filled_by(40, at => far + at * gap)
  scores.push(0)
  expect_sound_weights(scores, softness)
}

test "weights are in proportion to exp(-score / softness)" (scores: [u16], softness: u8) {
  found = weights(scores.map(score => some(Int(score))), 100 + Int(softness)) else return
  plain = scores.map(score => (-F64(score) / (100.0 + F64(softness))).exp())
  total = math.exact_sum(plain)
  for at, weight in found { expect (weight / (plain[at] / total) - 1.0).abs() <= 1e-11 }
}
