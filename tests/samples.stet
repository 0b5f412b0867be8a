// The maps and the model that several tests use. It isn't a .tests file, so that the programs in
// optimized/ can use it too.

import walls { CostModel, Grid, Options, Pose, Table }

// README.md's room.
pub fn room_grid() -> Grid {
  Grid.from_drawing("""
    ######
    #.....
    #..#.#
    ######
    """)
}

pub fn room(heading_count: Int = 360) -> Table {
  Table.new(room_grid(), Options { cell_size: 10, heading_count })
}

// Only the outer cells are wall, so the one on the left ends at x = 10.
pub fn hall(lane_width: Int = 10) -> Table {
  grid = Grid.filled_by(100, 100, (column, row) => column % 99 == 0 or row % 99 == 0)
  Table.new(grid, Options { cell_size: 10, heading_count: 360, lane_width })
}

// What some beams would read in the room.
pub fn readings(x: Int, y: Int, heading: Int, mount: Int, offsets: [Int]) -> List<Int?> {
  table = room()
  offsets.map(offset => table.beam_distance(Pose { x, y, heading }, offset, mount))
}

// Its bins are 0, 5, 10, 15 and 18. A long reading costs ten times what a short one does.
pub fn lopsided() -> CostModel {
  CostModel.new(18, 5, (m, e) => u16(if m < e { e - m } else { 10 * (m - e) }))
}
