// A laser's scan, and what each of its beams adds to a score.

import ./costs { CostModel }
import ./fan { Reading }
import ./lanes { nothing }

// One reading of a scan. The offset counts headings from the one that the robot faces, and wraps
// around. The range is none if the beam hit nothing.
pub data Beam { offset: Int, range: u32? }

pub data Sensor {
  // A longer range counts as this long, and so does a beam that hits nothing.
  max_range: u32,
  // A larger error counts as this large, so that one passer-by can't rule out the right pose.
  max_error: u16,
}

// A beam's penalty is what it adds to a score: a squared error with a sensor, or a cost with a
// model.
pub type Rule = squared(Sensor) | modeled(CostModel)

// Works out one beam's penalty, from a distance that a search found.
internal inline fn Rule.penalty_of(self, beam: Beam, distance: u32) -> u32 {
  claim result == beam.penalty(self, distance)

  match self {
    :squared(_) => Reading.of(beam, self).squared_error(distance)
    :modeled(model) => model.cost_at(model.row_for(beam.range), distance)
  }
}

// What a beam adds to a score, if the map has a wall at this distance along it.
internal spec fn Beam.penalty(self, rule: Rule, distance: Int?) -> Int {
  match rule {
    :squared(sensor) => @squared_error(sensor, distance)
    :modeled(model) => model.cost_in_row(model.row_for(@range), distance else nothing)
  }
}

pub spec fn Beam.squared_error(self, sensor: Sensor, distance: Int?) -> Int {
  expected = min(distance else sensor.max_range, sensor.max_range)
  measured = min(@range else sensor.max_range, sensor.max_range)
  error = min((expected - measured).abs(), sensor.max_error)
  error * error
}

internal spec fn Beam.worst_penalty(self, rule: Rule) -> Int {
  claim every distance: u32 { 0 <= @penalty(rule, distance) <= result }

  match rule {
    :squared(sensor) => max(@squared_error(sensor, 0), @squared_error(sensor, sensor.max_range))
    :modeled(_) => u16.max_value()
  }
}
