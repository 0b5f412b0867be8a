// Why tracing the turns of a grid gives its outline.

part of grid

// Only the cells before this one have been filled in.
spec fn is_clear_from(cells: [u64], width: Int, height: Int, column: Int, row: Int) -> Bool {
  cells.size == width.ceil_div(64) * height and every y in 0..height {
    every x in 0..width.round_up(64) {
      not is_set(cells, width, x, y) or (x < width and (y < row or (y == row and x < column)))
    }
  }
}

spec fn Grid.is_turn(self, column: Int, row: Int) -> Bool { @turn(column, row) != 0 }

// The corners before this one are done, except where an edge that's under way began.
spec fn Tracer.has_reached(self, grid: Grid, column: Int, row: Int) -> Bool {
  opaque
  @outline.is_within(grid)
    and @turn_rows.size == grid.width + 1
    and (grid.rightward(column - 1, row) == 0 or 0 <= @turn_column < column)
    and every x in 0..=grid.width {
      reached = if x < column { row } else { row - 1 }
      (grid.downward(x, reached) == 0 or 0 <= @turn_rows[x] <= reached)
        and every y in 0..=grid.height {
          turn = if y <= reached { grid.turn(x, y) } else { 0 }
          across = if y == row and x == @turn_column { grid.rightward(column - 1, row) } else { 0 }
          down = if y == @turn_rows[x] { grid.downward(x, reached) } else { 0 }
          @outline.arrivals_across(x, y) == across + turn
            and @outline.arrivals_down(x, y) == down - turn
        }
    }
}

proof fn straight_corners_add_nothing(tracer: Tracer, grid: Grid, from: Int, to: Int, row: Int) {
  require 0 <= from <= to, tracer.has_reached(grid, from, row)
  require every column in from..to { not grid.is_turn(column, row) }
  decreases to - from
  claim tracer.has_reached(grid, to, row)

  if from < to {
    straight_corners_add_nothing(tracer, grid, from, to - 1, row)
    prove not grid.is_turn(to - 1, row)
    unfold tracer.has_reached(grid, to - 1, row)
    unfold tracer.has_reached(grid, to, row)
  }
}

proof fn row_is_finished(tracer: Tracer, grid: Grid, row: Int) {
  require tracer.has_reached(grid, grid.width + 1, row)
  claim tracer.has_reached(grid, 0, row + 1)

  unfold tracer.has_reached(grid, grid.width + 1, row)
  unfold tracer.has_reached(grid, 0, row + 1)
}

proof fn outline_is_finished(tracer: Tracer, grid: Grid) {
  require tracer.has_reached(grid, 0, grid.height + 1)
  claim tracer.outline.is_outline_of(grid)

  unfold tracer.has_reached(grid, 0, grid.height + 1)
}
