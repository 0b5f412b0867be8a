// The map as its user gives it: square cells, each of which is a wall or free.

pub type Grid { pub readonly width: Size, pub readonly height: Size, cells: List<Bool> }
  where cells.size == width * height

// The border between wall and free space, as straight edges that are grouped by their direction. An
// edge has the wall on the side that you reach by turning as +x does toward +y.
pub type Outline { edges: [List<Edge>; 4] }

// It starts at a corner of a cell, and is so many cells long.
pub data Edge { column: u16, row: u16, length: u16 }

pub table Direction | columns: Int | rows: Int {
  right             | 1            | 0
  down              | 0            | 1
  left              | -1           | 0
  up                | 0            | -1
}

pub fn Outline.edges_going(self, direction: Direction) -> [Edge] { @edges[Int(direction)] }

// Makes a grid by asking is_wall(column, row) about each cell.
pub fn Grid.filled_by(width: Size, height: Size, is_wall: fn(Int, Int) -> Bool) -> Grid {
  var cells = List<Bool>()
  for row in 0..height {
    for column in 0..width { cells.push(is_wall(column, row)) }
  }

  Grid { width, height, cells }
}

// Reads a drawing with a line for each row, in which # is a wall and any other character is free.
// The grid is as wide as the longest line.
pub fn Grid.from_drawing(drawing: Str) -> Grid {
  rows = drawing.lines().map(line => line.char_list())
  width = rows.map(row => row.size).max() else 0
  Grid.filled_by(width, rows.size, (column, row) => rows[row].get(column) == '#')
}

// Everything outside the grid is free.
pub fn Grid.is_wall(self, column: Int, row: Int) -> Bool {
  0 <= column < @width and 0 <= row < @height and @cells[row * @width + column]
}

// Returns the outline of the walls, with each straight stretch as one edge. The grid's width and
// height have to fit in 16 bits.
pub fn outline_of(grid: Grid) -> Outline {
  var edges = [List<Edge>(), List<Edge>(), List<Edge>(), List<Edge>()]
  for row in 0..=grid.height {
    runs_in(
      grid.width,
      column => Int(grid.is_wall(column, row)) - Int(grid.is_wall(column, row - 1)),
      (way, start, end) => {
        (direction, column) = if way > 0 { (Direction.right, start) } else { (Direction.left, end) }
        edges[Int(direction)].push(Edge {
          column: u16(column),
          row: u16(row),
          length: u16(end - start),
        })
      },
    )
  }

  for column in 0..=grid.width {
    runs_in(
      grid.height,
      row => Int(grid.is_wall(column - 1, row)) - Int(grid.is_wall(column, row)),
      (way, start, end) => {
        (direction, row) = if way > 0 { (Direction.down, start) } else { (Direction.up, end) }
        edges[Int(direction)].push(Edge {
          column: u16(column),
          row: u16(row),
          length: u16(end - start),
        })
      },
    )
  }

  Outline { edges }
}

// Visits the edges that lie on one line of the grid. way_at(i) is 1 if an edge runs from corner i
// to corner i + 1, -1 if one runs the other way, and 0 if there's none.
fn runs_in(length: Size, way_at: fn(Int) -> Int, visit: fn(Int, Int, Int)) {
  var start = 0, way = 0
  for at in 0..=length {
    next_way = if at < length { way_at(at) } else { 0 }
    if next_way == way { continue }
    if way != 0 { visit(way, start, at) }
    (start, way) = (at, next_way)
  }
}
