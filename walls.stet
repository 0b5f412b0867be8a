// Tells a robot how far the nearest wall is along any of a fixed set of headings.

pub module

import ./core/grid

pub type Grid = grid.Grid
