// A map and a model that several files of tests use.

import walls { CostModel, Grid, Options, Pose, Table }

const drawing = """
  ######
  #.....
  #..#.#
  ######
  """

// README.md's room.
pub fn room() -> Table {
  Table.new(Grid.from_drawing(drawing), Options { cell_size: 10, heading_count: 360 })
}

// What some beams would read in the room.
pub fn readings(x: Int, y: Int, heading: Int, mount: Int, offsets: [Int]) -> List<Int?> {
  table = room()
  offsets.map(offset => table.beam_distance(Pose { x, y, heading }, offset, mount))
}

// Its bins are 0, 5, 10, 15 and 18. A long reading costs ten times what a short one does.
pub fn lopsided() -> CostModel {
  CostModel.new(18, 5, (m, e) => u16(if m < e { e - m } else { 10 * (m - e) }))
}
