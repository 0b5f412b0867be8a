// Returns the corners that each edge goes from and to.
fn edges_of(grid: Grid) -> List<((Int, Int), (Int, Int))> {
  outline = outline_of(grid)
  Direction.all.flat_map(way => outline.edges_going(way).map(edge => {
    (column, row, length) = (Int(edge.column), Int(edge.row), Int(edge.length))
    ((column, row), (column + way.columns * length, row + way.rows * length))
  }))
}

test "a drawing's short lines are free beyond their ends" {
  grid = Grid.from_drawing("#\né.#\n")
  expect grid.width == 3 and grid.height == 2
  expect grid.cells == [true, false, false, false, false, true]
}

test "everything outside the grid is free" {
  grid = Grid.from_drawing("##\n##")
  (column, row) = each((-1, 1), (2, 0), (0, -1), (0, 2), (Int.max_value(), Int.min_value()))
  expect not grid.is_wall(column, row)
}

test "a solid block has four edges, and an empty grid has none" {
  expect edges_of(Grid.from_drawing("###\n###"))
    == [((0, 0), (3, 0)), ((3, 0), (3, 2)), ((3, 2), (0, 2)), ((0, 2), (0, 0))]

  expect edges_of(Grid.from_drawing(each("", "..\n.."))).is_empty()
}

// By the shoelace formula, which a missing, repeated or reversed edge would upset.
test "the edges enclose exactly the area of the walls" (cells: [Bool; 20]) {
  grid = Grid.filled_by(5, 4, (column, row) => cells[row * 5 + column])
  twice_the_area =
    edges_of(grid).sum(((from, to)) => { (from.0 + 1) * (to.1 + 1) - (to.0 + 1) * (from.1 + 1) })

  expect twice_the_area == 2 * cells.count(is_wall => is_wall)
}
