import random

// Returns the corners that each edge goes from and to.
fn edges_of(grid: Grid) -> List<((Int, Int), (Int, Int))> {
  outline = outline_of(grid)
  Direction.all.flat_map(way => outline.edges_going(way).map(edge => {
    (column, row, length) = (Int(edge.column), Int(edge.row), Int(edge.length))
    ((column, row), (column + way.columns * length, row + way.rows * length))
  }))
}

test "a drawing's short lines are free beyond their ends" {
  grid = Grid.from_drawing("#\né.#\n")
  expect grid.width == 3 and grid.height == 2
  expect List.filled_by(6, at => grid.is_wall(at % 3, at / 3))
    == [true, false, false, false, false, true]
}

test "a drawing may come from a file with CR LF and a byte order mark, and blank lines are rows" {
  grid = Grid.from_drawing("\u{feff}#.\r\n\r\n.#\r\n")
  expect grid.width == 2 and grid.height == 3
  expect List.filled_by(6, at => grid.is_wall(at % 2, at / 2))
    == [true, false, false, false, false, true]
}

test "everything outside the grid is free" {
  grid = Grid.from_drawing("##\n##")
  (column, row) = each((-1, 1), (2, 0), (0, -1), (0, 2), (Int.max_value(), Int.min_value()))
  expect not grid.is_wall(column, row)
}

test "a solid block has four edges, and an empty grid has none" {
  expect edges_of(Grid.from_drawing("###\n###"))
    == [((0, 0), (3, 0)), ((3, 0), (3, 2)), ((3, 2), (0, 2)), ((0, 2), (0, 0))]

  expect edges_of(Grid.from_drawing(each("", "..\n.."))).is_empty()
}

// By the shoelace formula, which a missing, repeated or reversed edge would upset.
test "the edges enclose exactly the area of the walls" (cells: [Bool; 20]) {
  grid = Grid.filled_by(5, 4, (column, row) => cells[row * 5 + column])
  twice_the_area =
    edges_of(grid).sum(((from, to)) => { (from.0 + 1) * (to.1 + 1) - (to.0 + 1) * (from.1 + 1) })

  expect twice_the_area == 2 * cells.count(is_wall => is_wall)
}

test "a grid keeps each cell, however its rows fall across words" (width: u8, seed: u64) {
  is_wall = List.filled_by(Int(width) * 3, at => ((seed >> (at % 61)) & 1) == 1)
  grid = Grid.filled_by(width, 3, (column, row) => is_wall[row * width + column])
  expect List.filled_by(is_wall.size, at => grid.is_wall(at % width, at / width)) == is_wall
}

test "each side of a wall that faces free space is in just one edge" (seed: u32) {
  var rng = random.new(seed)
  (width, density) = (rng.choice([1, 63, 64, 65, 128, 150]) else 0, rng.float())
  grid = Grid.filled_by(width, 4, (_, _) => rng.chance(density))
  outline = outline_of(grid)

  // A side is named by its direction and the corner that it starts from.
  for way, (column_step, row_step) in [(0, 0), (1, 0), (1, 1), (0, 1)] {
    direction = Direction.all[way]
    var sides = List<(Int, Int)>()
    for row in 0..4 {
      for column in 0..width {
        is_exposed = not grid.is_wall(column + direction.rows, row - direction.columns)
        if grid.is_wall(column, row) and is_exposed {
          sides.push((column + column_step, row + row_step))
        }
      }
    }

    traced = outline.edges_going(direction).flat_map(edge => {
      List.filled_by(
        edge.length,
        at => (edge.column + at * direction.columns, edge.row + at * direction.rows),
      )
    })

    expect traced.sorted() == sides.sorted()
  }
}
