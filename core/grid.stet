// The map as its user gives it: square cells, each of which is a wall or free.

import masks

// `cells` has a bit for each cell, which is set for a wall. Each row starts a new word.
pub type Grid { pub readonly width: Size, pub readonly height: Size, cells: List<u64> }
  where cells.size == width.ceil_div(64) * height

// The border between wall and free space, as straight edges that are grouped by their direction. An
// edge has the wall on the side that you reach by turning as +x does toward +y.
pub type Outline { edges: [List<Edge>; 4] }

// It starts at a corner of a cell, and is so many cells long.
pub data Edge { column: u16, row: u16, length: u16 }

pub table Direction | columns: Int | rows: Int {
  right             | 1            | 0
  down              | 0            | 1
  left              | -1           | 0
  up                | 0            | -1
}

pub fn Outline.edges_going(self, direction: Direction) -> [Edge] { @edges[Int(direction)] }

// Makes a grid by asking is_wall(column, row) about each cell.
pub fn Grid.filled_by(width: Size, height: Size, is_wall: fn(Int, Int) -> Bool) -> Grid {
  var cells = List<u64>.filled(width.ceil_div(64) * height, 0)
  for row in 0..height {
    for column in 0..width {
      cells[row * width.ceil_div(64) + column / 64] |= u64(is_wall(column, row)) << (column % 64)
    }
  }

  Grid { width, height, cells }
}

// Reads a drawing with a line for each row, in which # is a wall and any other character is free.
// The grid is as wide as the longest line.
pub fn Grid.from_drawing(drawing: Str) -> Grid {
  rows = drawing.lines().map(line => line.char_list())
  width = rows.map(row => row.size).max() else 0
  Grid.filled_by(width, rows.size, (column, row) => rows[row].get(column) == '#')
}

// Everything outside the grid is free.
pub fn Grid.is_wall(self, column: Int, row: Int) -> Bool {
  ((@word_at(column >> 6, row) >> (column & 63)) & 1) == 1
}

// Returns the 64 cells of a row that start at column 64 * word.
inline fn Grid.word_at(self, word: Int, row: Int) -> u64 {
  per_row = (@width + 63) / 64
  if 0 <= word < per_row and 0 <= row < @height { @cells[row * per_row + word] } else { 0 }
}

// Returns the outline of the walls, with each straight stretch as one edge. The grid's width and
// height have to fit in 16 bits.
pub fn outline_of(grid: Grid) -> Outline {
  var outline = Outline { edges: [List<Edge>(), List<Edge>(), List<Edge>(), List<Edge>()] }

  // The last turn of the outline on each line of the grid, where any edge that's under way began.
  var turn_rows = List<Int>.filled(grid.width + 1, 0), turn_column = 0
  for row in 0..=grid.height {
    each_turn(grid, row, (column, from_left, from_above) => {
      (across, down) = (column - turn_column, row - turn_rows[column])
      if from_left > 0 { outline.add(:right, turn_column, row, across) }
      if from_left < 0 { outline.add(:left, column, row, across) }
      if from_above > 0 { outline.add(:down, column, turn_rows[column], down) }
      if from_above < 0 { outline.add(:up, column, row, down) }
      (turn_column, turn_rows[column]) = (column, row)
    })
  }

  outline
}

fn Outline.add(edit self, direction: Direction, column: Int, row: Int, length: Int) {
  @edges[Int(direction)].push(Edge { column: u16(column), row: u16(row), length: u16(length) })
}

// Visits each corner along the top of a row where the outline turns. It passes the column, and then
// for the lines to the left and above, 1 if an edge comes in, -1 if one goes out, and otherwise 0.
fn each_turn(grid: Grid, row: Int, visit: fn(Int, Int, Int)) {
  for word in 0..=grid.width / 64 {
    // These have the four cells around each of 64 corners.
    (upper_right, lower_right) = (grid.word_at(word, row - 1), grid.word_at(word, row))
    upper_left = (upper_right <<% 1) | (grid.word_at(word - 1, row - 1) >> 63)
    lower_left = (lower_right <<% 1) | (grid.word_at(word - 1, row) >> 63)

    var turns = ((upper_left ^ upper_right) | (lower_left ^ lower_right))
      & ((upper_left ^ lower_left) | (upper_right ^ lower_right))
    while turns != 0 {
      bit = masks.first_set_bit(turns)
      visit(
        64 * word + bit,
        Int((lower_left >> bit) & 1) - Int((upper_left >> bit) & 1),
        Int((upper_left >> bit) & 1) - Int((upper_right >> bit) & 1),
      )
      turns = masks.clear_first_set_bit(turns)
    }
  }
}

// Claims see an outline as one list of strokes between corners.

pub spec data Corner { column: Int, row: Int }
pub spec data Stroke { from: Corner, direction: Direction, length: Int }

pub spec fn Stroke.to(self) -> Corner {
  Corner {
    column: @from.column + @direction.columns * @length,
    row: @from.row + @direction.rows * @length,
  }
}

pub spec fn Edge.stroke(self, direction: Direction) -> Stroke {
  Stroke { from: Corner { column: @column, row: @row }, direction, length: @length }
}

pub spec fn Outline.strokes(self) -> [Stroke] { @first_strokes(4) }

pub spec fn Outline.strokes_going(self, direction: Direction) -> [Stroke] {
  @edges[Int(direction)].map(edge => edge.stroke(direction))
}

// The strokes that go in the first few directions.
pub spec fn Outline.first_strokes(self, count: Int) -> [Stroke] {
  if count <= 0 or count > 4 { return [] }
  @first_strokes(count - 1) + @strokes_going(Direction.all[count - 1])
}
