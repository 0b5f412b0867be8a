// Tells a robot how far the nearest wall is along any of a fixed set of headings.
//
// Describe the map as a Grid, build a Table from it once, and then ask the table for distances,
// or have it score guessed poses against a scan, with a Sensor or a CostModel. `weights` turns the
// scores into a particle filter's weights.

pub module

import ./core/costs
import ./core/grid
import ./core/pose
import ./core/scan
import ./core/table
import ./core/weighing

pub type Grid = grid.Grid

pub type Table = table.Table
pub type Options = table.Options
pub type BuildError = table.BuildError
pub type Pose = pose.Pose
pub type OffMap = table.OffMap

pub type Beam = scan.Beam
pub type Sensor = scan.Sensor

pub type CostModel = costs.CostModel
pub type ModelError = costs.ModelError
pub type Range = costs.Range
pub type Shares = costs.Shares

pub type BadSoftness = weighing.BadSoftness

// Returns a weight for each score, in proportion to exp(-score / softness). They add up to 1, and
// a pose with no score weighs 0. Returns none if no pose has a score.
pub fn weights(scores: [Int?], softness: Int) -> List<F64>? fails BadSoftness {
  weighing.weights(scores, softness)
}
