// The map as its user gives it: square cells, each of which is a wall or free.

part proofs/grid

import masks

// `cells` has a bit for each cell, which is set for a wall. Each row starts a new word.
pub type Grid { pub readonly width: Size, pub readonly height: Size, cells: List<u64> }
  where cells.size == width.ceil_div(64) * height
  claim every row in 0..@height {
    every column in @width..@width.round_up(64) { not is_set(@cells, @width, column, row) }
  }

// The border between wall and free space, as straight edges that are grouped by their direction. An
// edge has the wall on the side that you reach by turning as +x does toward +y.
pub type Outline { edges: [List<Edge>; 4] }

// It starts at a corner of a cell, and is so many cells long.
pub data Edge { column: u16, row: u16, length: u16 }

pub table Direction | columns: Int | rows: Int {
  right             | 1            | 0
  down              | 0            | 1
  left              | -1           | 0
  up                | 0            | -1
}

pub fn Outline.edges_going(self, direction: Direction) -> [Edge] { @edges[Int(direction)] }

// Makes a grid by asking is_wall(column, row) about each cell.
pub fn Grid.filled_by(width: Size, height: Size, is_wall: fn(Int, Int) -> Bool) -> Grid {
  claim result.width == width and result.height == height
  claim every row in 0..height {
    every column in 0..width { result.has_wall(column, row) == is_wall(column, row) }
  }

  var cells = List<u64>.filled(width.ceil_div(64) * height, 0)
  for row in 0..height {
    invariant is_clear_from(cells, width, height, 0, row)
    invariant every y in 0..row {
      every x in 0..width { is_set(cells, width, x, y) == is_wall(x, y) }
    }

    for column in 0..width {
      invariant is_clear_from(cells, width, height, column, row)
      invariant every y in 0..row + 1 {
        every x in 0..if y < row { width } else { column } {
          is_set(cells, width, x, y) == is_wall(x, y)
        }
      }

      set_cell(edit cells, width, column, row, is_wall(column, row))
    }
  }

  Grid { width, height, cells }
}

inline fn set_cell(edit cells: [u64], width: Size, column: Size, row: Size, is_wall: Bool) {
  require column < width
  claim every y: Size {
    every x in 0..width.round_up(64) {
      is_set(cells, width, x, y)
        == (is_set(old cells, width, x, y) or (is_wall and x == column and y == row))
    }
  } by {
    index_splits(row, column / 64, width.ceil_div(64))
    index_splits(y, x / 64, width.ceil_div(64))
  }

  cells[row * width.ceil_div(64) + column / 64] |= u64(is_wall) << (column % 64)
}

// Reads a drawing with a line for each row, in which # is a wall and any other character is free.
// The grid is as wide as the longest line.
pub fn Grid.from_drawing(drawing: Str) -> Grid {
  rows = drawing.lines().map(line => line.char_list())
  width = rows.map(row => row.size).max() else 0
  Grid.filled_by(width, rows.size, (column, row) => rows[row].get(column) == '#')
}

// Everything outside the grid is free.
pub fn Grid.is_wall(self, column: Int, row: Int) -> Bool {
  claim result == @has_wall(column, row)

  ((@word_at(column >> 6, row) >> (column & 63)) & 1) == 1
}

// Returns the 64 cells of a row that start at column 64 * word.
inline fn Grid.word_at(self, word: Int, row: Int) -> u64 {
  claim every bit in 0..64 { has_bit(result, bit) == @has_wall(64 * word + bit, row) }

  prove every bit in 0..64 {
    column = 64 * word + bit
    row < 0
      or row >= @height
      or column < @width
      or column >= @width.round_up(64)
      or not is_set(@cells, @width, column, row)
  }

  per_row = (@width + 63) / 64
  if 0 <= word < per_row and 0 <= row < @height { @cells[row * per_row + word] } else { 0 }
}

// Returns the outline of the walls, with each straight stretch as one edge. The grid's width and
// height have to fit in 16 bits.
pub fn outline_of(grid: Grid) -> Outline {
  claim result.is_outline_of(grid)

  var tracer = Tracer {
    outline: Outline { edges: [List<Edge>(), List<Edge>(), List<Edge>(), List<Edge>()] },
    turn_rows: List.filled(grid.width + 1, 0),
    turn_column: 0,
  }

  for row in 0..grid.height + 1 {
    for word in 0..grid.width / 64 + 1 {
      // Every edge that ends before this corner has been added.
      invariant tracer.has_reached(grid, min(64 * word, grid.width + 1), row)

      tracer.add_turns(grid, word, row)
    }

    proof row_is_finished(tracer, grid, row)
  }

  tracer.outline
}

// It has the last turn of the outline on each line of the grid, where any edge that's under way
// began.
type Tracer { outline: Outline, turn_rows: List<Int>, turn_column: Int }

// Finds where the outline turns, among 64 corners along the top of a row.
inline fn Tracer.add_turns(edit self, grid: Grid, word: Size, row: Size) {
  proved require 64 * word <= grid.width, row <= grid.height, @has_reached(grid, 64 * word, row)
  claim @has_reached(grid, min(64 * word + 64, grid.width + 1), row)

  // These have the four cells around each corner.
  (upper_left, upper_right) = grid.cells_beside(word, row - 1)
  (lower_left, lower_right) = grid.cells_beside(word, row)

  var turns = ((upper_left ^ upper_right) | (lower_left ^ lower_right))
    & ((upper_left ^ lower_left) | (upper_right ^ lower_right))
  spec var next = 64 * word
  while turns != 0 {
    invariant 64 * word <= next <= min(64 * word + 64, grid.width + 1)
      and @has_reached(grid, next, row)
    invariant every k in 0..64 {
      has_bit(turns, k) == (64 * word + k >= next and grid.is_turn(64 * word + k, row))
    }

    bit = masks.first_set_bit(turns)
    column = 64 * word + bit
    proof straight_corners_add_nothing(self, grid, next, column, row)
    from_left = Int((lower_left >> bit) & 1) - Int((upper_left >> bit) & 1)
    from_above = Int((upper_left >> bit) & 1) - Int((upper_right >> bit) & 1)
    @add_turn(column, row, from_left, from_above, proof_only(grid))
    turns = masks.clear_first_set_bit(turns)
    spec next = column + 1
  }

  // The outline goes straight on through the rest of these corners.
  prove every it in next..64 * word + 64 { not grid.is_turn(it, row) }
}

// Returns a row's cells to the left and to the right of the 64 corners from column 64 * word.
inline fn Grid.cells_beside(self, word: Size, row: Int) -> (u64, u64) {
  claim every bit in 0..64 {
    has_bit(result.0, bit) == @has_wall(64 * word + bit - 1, row)
      and has_bit(result.1, bit) == @has_wall(64 * word + bit, row)
  }

  (previous, right) = (@word_at(word - 1, row), @word_at(word, row))
  ((right <<% 1) | (previous >> 63), right)
}

// For the lines to the left and above, it takes 1 if an edge comes in, -1 if one goes out, and
// otherwise 0.
inline fn Tracer.add_turn(
  edit self,
  column: Size,
  row: Size,
  from_left: Int,
  from_above: Int,
  grid: ProofOnly<Grid>,
) {
  proved require column <= grid.width, row <= grid.height, @has_reached(grid, column, row)
  proved require from_left == grid.rightward(column - 1, row),
    from_above == grid.downward(column, row - 1)
  claim @has_reached(grid, column + 1, row)

  proof unfold @has_reached(grid, column, row)
  (across, down) = (column - @turn_column, row - @turn_rows[column])
  if from_left > 0 { @outline.add(:right, @turn_column, row, across) }
  if from_left < 0 { @outline.add(:left, column, row, across) }
  if from_above > 0 { @outline.add(:down, column, @turn_rows[column], down) }
  if from_above < 0 { @outline.add(:up, column, row, down) }
  (@turn_column, @turn_rows[column]) = (column, row)
}

fn Outline.add(edit self, direction: Direction, column: Int, row: Int, length: Int) {
  spec stroke = Stroke { from: Corner { column, row }, direction, length }
  claim every it in Direction.all {
    @strokes_going(it) == (old self).strokes_going(it) + if it == direction { [stroke] } else { [] }
  }

  @edges[Int(direction)].push(Edge { column: u16(column), row: u16(row), length: u16(length) })
}

pub spec fn Grid.has_wall(self, column: Int, row: Int) -> Bool {
  opaque

  claim if result { 0 <= column < @width and 0 <= row < @height }

  column < @width and row < @height and is_set(@cells, @width, column, row)
}

spec fn is_set(cells: [u64], width: Int, column: Int, row: Int) -> Bool {
  at = row * width.ceil_div(64) + column / 64
  column >= 0 and row >= 0 and 0 <= at < cells.size and has_bit(cells[at], column % 64)
}

// Claims see an outline as one list of strokes between corners.

pub spec data Corner { column: Int, row: Int }
pub spec data Stroke { from: Corner, direction: Direction, length: Int }

pub spec fn Stroke.to(self) -> Corner {
  Corner {
    column: @from.column + @direction.columns * @length,
    row: @from.row + @direction.rows * @length,
  }
}

pub spec fn Edge.stroke(self, direction: Direction) -> Stroke {
  Stroke { from: Corner { column: @column, row: @row }, direction, length: @length }
}

pub spec fn Outline.strokes(self) -> [Stroke] { @first_strokes(4) }

pub spec fn Outline.strokes_going(self, direction: Direction) -> [Stroke] {
  @edges[Int(direction)].map(edge => edge.stroke(direction))
}

// The strokes that go in the first few directions.
pub spec fn Outline.first_strokes(self, count: Int) -> [Stroke] {
  if count <= 0 or count > 4 { return [] }
  @first_strokes(count - 1) + @strokes_going(Direction.all[count - 1])
}

// At each corner, as many edges end and start as the four cells around it call for. That alone
// would allow two edges that cancel out in free space, so each also has to have a wall beside it.
pub spec fn Outline.is_outline_of(self, grid: Grid) -> Bool {
  @is_within(grid) and @is_beside_walls(grid) and every row in 0..=grid.height {
    every column in 0..=grid.width {
      @arrivals_across(column, row) == grid.turn(column, row)
        and @arrivals_down(column, row) == -grid.turn(column, row)
    }
  }
}

pub spec fn Outline.is_within(self, grid: Grid) -> Bool {
  every direction in Direction.all {
    every stroke in @strokes_going(direction) {
      stroke.length > 0 and grid.has_corner(stroke.from) and grid.has_corner(stroke.to())
    }
  }
}

spec fn Outline.is_beside_walls(self, grid: Grid) -> Bool {
  every direction in Direction.all {
    every stroke in @strokes_going(direction) { stroke.is_beside_walls(grid) }
  }
}

pub spec fn Stroke.is_beside_walls(self, grid: Grid) -> Bool {
  opaque
  every step in 0..@length {
    grid.has_wall(@cell_beside(step).column, @cell_beside(step).row)
  }
}

// The top left corner of the cell on a stroke's wall side, so many steps from its start.
pub spec fn Stroke.cell_beside(self, step: Int) -> Corner {
  (column, row) = (@from.column, @from.row)
  match @direction {
    :right => Corner { column: column + step, row }
    :down => Corner { column: column - 1, row: row + step }
    :left => Corner { column: column - step - 1, row: row - 1 }
    :up => Corner { column, row: row - step - 1 }
  }
}

spec fn Grid.has_corner(self, corner: Corner) -> Bool {
  0 <= corner.column <= @width and 0 <= corner.row <= @height
}

// How many more of the level edges, or of the upright ones, end at a corner than start there.
spec fn Outline.arrivals_across(self, column: Int, row: Int) -> Int {
  arrivals(@strokes_going(:right), column, row) + arrivals(@strokes_going(:left), column, row)
}

spec fn Outline.arrivals_down(self, column: Int, row: Int) -> Int {
  arrivals(@strokes_going(:down), column, row) + arrivals(@strokes_going(:up), column, row)
}

spec fn arrivals(strokes: [Stroke], column: Int, row: Int) -> Int {
  strokes.sum(it => Int(it.to() == Corner { column, row }) - Int(it.from == Corner { column, row }))
}

// These are 1 if an edge goes that way along a cell's top or left side, and -1 if it goes back.
spec fn Grid.rightward(self, column: Int, row: Int) -> Int {
  Int(@has_wall(column, row)) - Int(@has_wall(column, row - 1))
}

spec fn Grid.downward(self, column: Int, row: Int) -> Int {
  Int(@has_wall(column - 1, row)) - Int(@has_wall(column, row))
}

spec fn Grid.turn(self, column: Int, row: Int) -> Int {
  @rightward(column - 1, row) - @rightward(column, row)
}

// Any point of the plane, however finely it's placed. It's at x / scale and y / scale units.
pub spec data Spot { x: Int, y: Int, scale: Int }

// Whether a spot is inside a wall's cell, and not on its border.
pub spec fn Spot.is_in_wall(self, grid: Grid, cell_size: Int) -> Bool {
  size = cell_size * @scale
  @scale > 0
    and size > 0
    and @x.floor_mod(size) != 0
    and @y.floor_mod(size) != 0
    and grid.has_wall(@x.floor_div(size), @y.floor_div(size))
}
