fn edge(from: (Int, Int), to: (Int, Int)) -> Edge {
  Edge { from: Corner { column: from.0, row: from.1 }, to: Corner { column: to.0, row: to.1 } }
}

test "a drawing's short lines are free beyond their ends" {
  grid = Grid.from_drawing("#\né.#\n")
  expect grid.width == 3 and grid.height == 2
  expect grid.cells == [true, false, false, false, false, true]
}

test "everything outside the grid is free" {
  grid = Grid.from_drawing("##\n##")
  (column, row) = each((-1, 1), (2, 0), (0, -1), (0, 2), (Int.max_value(), Int.min_value()))
  expect not grid.is_wall(column, row)
}

test "a solid block has four edges, and an empty grid has none" {
  expect edges_of(Grid.from_drawing("###\n###"))
    == [edge((0, 0), (3, 0)), edge((3, 2), (0, 2)), edge((0, 2), (0, 0)), edge((3, 0), (3, 2))]

  expect edges_of(Grid.from_drawing(each("", "..\n.."))).is_empty()
}

// By the shoelace formula, which a missing, repeated or reversed edge would upset.
test "the edges enclose exactly the area of the walls" (cells: [Bool; 20]) {
  grid = Grid.filled_by(5, 4, (column, row) => cells[row * 5 + column])
  twice_the_area = edges_of(grid).sum(it => {
    (it.from.column + 1) * (it.to.row + 1) - (it.to.column + 1) * (it.from.row + 1)
  })

  expect twice_the_area == 2 * cells.count(is_wall => is_wall)
}
