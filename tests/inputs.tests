// Makes random inputs for the tests.

import random
import walls { Beam, CostModel, Grid, Options, Pose, Sensor }

pub data World { grid: Grid, options: Options }

// A small map that may be anything from empty to solid, with any kind of options.
pub fn any_world(edit rng: random.Rng) -> World {
  density = rng.choice([0.0, 0.05, 0.1, 0.2, 0.5, 0.9, 1.0]) else panic("there are choices")
  grid = Grid.filled_by(1 + rng.below(12), 1 + rng.below(12), (_, _) => rng.chance(density))
  options = Options {
    cell_size: 1 + rng.below(8),
    heading_count: rng.choice([2, 4, 6, 8, 12, 16, 50, 360]) else panic("there are choices"),
    lane_width: if rng.chance(0.3) { none } else { 1 + rng.below(12) },
  }

  World { grid, options }
}

pub fn World.any_pose(self, edit rng: random.Rng) -> Pose {
  Pose {
    x: rng.below(@grid.width * @options.cell_size),
    y: rng.below(@grid.height * @options.cell_size),
    heading: rng.below(3 * @options.heading_count) - @options.heading_count,
  }
}

// Returns poses in a square around a place, some of which may be off the map.
pub fn cloud_around(
  center: Pose,
  reach: Int,
  turn: Int,
  count: Size,
  edit rng: random.Rng,
) -> List<Pose> {
  List.filled_by(count, _ => {
    Pose {
      x: center.x + rng.between(-reach, reach),
      y: center.y + rng.between(-reach, reach),
      heading: center.heading + rng.between(-turn, turn),
    }
  })
}

pub fn any_scan(count: Size, longest: Int, edit rng: random.Rng) -> List<Beam> {
  List.filled_by(count, _ => {
    Beam {
      offset: rng.between(-50, 50),
      range: if rng.chance(0.2) { none } else { u32(rng.below(longest)) },
    }
  })
}

// Returns a model of up to 41 bins with the sensor's reach. Its costs are random, so that a wrong
// bin shows.
pub fn model_like(sensor: Sensor) -> CostModel {
  var rng = random.new(Int(sensor.max_range) + sensor.max_error)
  max_range = max(Int(sensor.max_range), 1)
  CostModel.new(max_range, max_range.ceil_div(1 + rng.below(40)), (_, _) => u16(rng.below(65_536)))
}
