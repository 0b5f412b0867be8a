// The map as its user gives it: square cells, each of which is a wall or free.

pub type Grid { pub readonly width: Size, pub readonly height: Size, cells: List<Bool> }
  where cells.size == width * height

// A straight stretch of the border between wall and free space, from one corner of a cell to
// another. The wall is on the side that you reach by turning as +x does toward +y.
pub data Edge { from: Corner, to: Corner }
pub data Corner { column: Int, row: Int }

pub fn Edge.length(self) -> Int {
  (@to.column - @from.column).abs() + (@to.row - @from.row).abs()
}

// Makes a grid by asking is_wall(column, row) about each cell.
pub fn Grid.filled_by(width: Size, height: Size, is_wall: fn(Int, Int) -> Bool) -> Grid {
  var cells = List<Bool>()
  for row in 0..height {
    for column in 0..width { cells.push(is_wall(column, row)) }
  }

  Grid { width, height, cells }
}

// Reads a drawing with a line for each row, in which # is a wall and any other character is free.
// The grid is as wide as the longest line.
pub fn Grid.from_drawing(drawing: Str) -> Grid {
  rows = drawing.lines().map(line => line.char_list())
  width = rows.map(row => row.size).max() else 0
  Grid.filled_by(width, rows.size, (column, row) => rows[row].get(column) == '#')
}

// Everything outside the grid is free.
pub fn Grid.is_wall(self, column: Int, row: Int) -> Bool {
  0 <= column < @width and 0 <= row < @height and @cells[row * @width + column]
}

// Returns the outline of the walls, with each straight stretch as one edge.
pub fn edges_of(grid: Grid) -> List<Edge> {
  var edges = List<Edge>()
  for row in 0..=grid.height {
    add_edges_along(
      edit edges,
      grid.width,
      column => Corner { column, row },
      column => Int(grid.is_wall(column, row)) - Int(grid.is_wall(column, row - 1)),
    )
  }

  for column in 0..=grid.width {
    add_edges_along(
      edit edges,
      grid.height,
      row => Corner { column, row },
      row => Int(grid.is_wall(column - 1, row)) - Int(grid.is_wall(column, row)),
    )
  }

  edges
}

// Adds the edges that lie on one line of the grid. way_at(i) is 1 if an edge runs from corner i to
// corner i + 1, -1 if one runs the other way, and 0 if there's none.
fn add_edges_along(
  edit edges: List<Edge>,
  length: Size,
  corner_at: fn(Int) -> Corner,
  way_at: fn(Int) -> Int,
) {
  var start = 0, way = 0
  for at in 0..=length {
    next_way = if at < length { way_at(at) } else { 0 }
    if next_way == way { continue }
    if way > 0 {
      edges.push(Edge { from: corner_at(start), to: corner_at(at) })
    }

    if way < 0 {
      edges.push(Edge { from: corner_at(at), to: corner_at(start) })
    }

    (start, way) = (at, next_way)
  }
}
