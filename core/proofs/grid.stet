// Why tracing the turns of a grid gives its outline.

part of grid

// Only the cells before this one have been filled in.
spec fn is_clear_from(cells: [u64], width: Int, height: Int, column: Int, row: Int) -> Bool {
  cells.size == width.ceil_div(64) * height and every y in 0..height {
    every x in 0..width.round_up(64) {
      not is_set(cells, width, x, y) or (x < width and (y < row or (y == row and x < column)))
    }
  }
}

spec fn Grid.is_turn(self, column: Int, row: Int) -> Bool { @turn(column, row) != 0 }

// The corners before this one are done, except where an edge that's under way began.
spec fn Tracer.has_reached(self, grid: Grid, column: Int, row: Int) -> Bool {
  opaque
  @outline.is_within(grid)
    and @outline.is_beside_walls(grid)
    and @turn_rows.size == grid.width + 1
    and @has_gone_straight(grid, column, row)
    and (grid.rightward(column - 1, row) == 0 or 0 <= @turn_column < column)
    and every x in 0..=grid.width {
      reached = if x < column { row } else { row - 1 }
      (grid.downward(x, reached) == 0 or 0 <= @turn_rows[x] <= reached)
        and every y in 0..=grid.height {
          turn = if y <= reached { grid.turn(x, y) } else { 0 }
          across = if y == row and x == @turn_column { grid.rightward(column - 1, row) } else { 0 }
          down = if y == @turn_rows[x] { grid.downward(x, reached) } else { 0 }
          @outline.arrivals_across(x, y) == across + turn
            and @outline.arrivals_down(x, y) == down - turn
        }
    }
}

// Each edge that's under way has had the same cells on its two sides since it began.
spec fn Tracer.has_gone_straight(self, grid: Grid, column: Int, row: Int) -> Bool {
  across = grid.rightward(column - 1, row)
  (across == 0 or every x in @turn_column..column { grid.rightward(x, row) == across })
    and every x, began in @turn_rows {
      reached = if x < column { row } else { row - 1 }
      down = grid.downward(x, reached)
      down == 0 or every y in began..=reached { grid.downward(x, y) == down }
    }
}

proof fn straight_corners_add_nothing(tracer: Tracer, grid: Grid, from: Int, to: Int, row: Int) {
  require 0 <= from <= to, tracer.has_reached(grid, from, row)
  require every column in from..to { not grid.is_turn(column, row) }
  decreases to - from
  claim tracer.has_reached(grid, to, row)

  if from < to {
    straight_corners_add_nothing(tracer, grid, from, to - 1, row)
  }
}

proof fn row_is_finished(tracer: Tracer, grid: Grid, row: Int) {
  require tracer.has_reached(grid, grid.width + 1, row)
  claim tracer.has_reached(grid, 0, row + 1)
}

// Whatever the corners are worth, going round the outline gains nothing.
pub proof fn outline_is_closed(outline: Outline, grid: Grid, worth: fn(Corner) -> Int) {
  require outline.is_outline_of(grid)
  claim outline.strokes().sum(it => worth(it.to())) == outline.strokes().sum(it => worth(it.from))

  (ends, starts) = (outline.strokes().map(it => it.to()), outline.strokes().map(it => it.from))
  prove every corner: Corner { ends.count_of(corner) == starts.count_of(corner) } by {
    corner_is_balanced(outline, grid, corner.column, corner.row)
    arrivals_are_counts(outline.strokes(), corner)
  }

  permutation_sum(ends, starts, worth)
}

proof fn arrivals_are_counts(strokes: [Stroke], corner: Corner) {
  claim arrivals(strokes, corner.column, corner.row)
    == strokes.map(it => it.to()).count_of(corner) - strokes.map(it => it.from).count_of(corner)

  if strokes.size > 0 { arrivals_are_counts(strokes[..strokes.size - 1], corner) }
}

proof fn corner_is_balanced(outline: Outline, grid: Grid, column: Int, row: Int) {
  require outline.is_outline_of(grid)
  claim arrivals(outline.strokes(), column, row) == 0
  claim outline.arrivals_down(column, row) == -grid.turn(column, row)

  strokes_are_joined(outline)
  if not grid.has_corner(Corner { column, row }) {
    prove every direction in Direction.all {
      arrivals(outline.strokes_going(direction), column, row) == 0
    }
  }
}

proof fn strokes_are_joined(outline: Outline) {
  claim outline.strokes()
    == outline.strokes_going(:right)
      + outline.strokes_going(:down)
      + outline.strokes_going(:left)
      + outline.strokes_going(:up)
}

// 1 if a stroke goes up past a cell, at its left side or further left, and -1 if it goes down.
pub spec fn Stroke.passes(self, column: Int, row: Int) -> Int {
  if @direction.rows == 0 or @from.column > column { return 0 }
  Int(@to().row <= row) - Int(@from.row <= row)
}

// Coming along a row from the left, one more edge is entered than left exactly in a wall.
pub proof fn outline_encloses_walls(outline: Outline, grid: Grid, column: Int, row: Int) {
  require outline.is_outline_of(grid)
  decreases max(column + 1, 0) + max(row + 1, 0)
  claim outline.strokes().sum(it => it.passes(column, row)) == Int(grid.has_wall(column, row))

  strokes_are_joined(outline)
  if column < 0 or row < 0 {
    sum_bounds(outline.strokes(), it => it.passes(column, row), 0, 0)
  } else {
    outline_encloses_walls(outline, grid, column - 1, row)
    outline_encloses_walls(outline, grid, column, row - 1)
    outline_encloses_walls(outline, grid, column - 1, row - 1)
    corner_is_balanced(outline, grid, column, row)
    passes_differ_at_ends(outline.strokes_going(:right), :right, column, row)
    passes_differ_at_ends(outline.strokes_going(:down), :down, column, row)
    passes_differ_at_ends(outline.strokes_going(:left), :left, column, row)
    passes_differ_at_ends(outline.strokes_going(:up), :up, column, row)
  }
}

proof fn passes_differ_at_ends(strokes: [Stroke], direction: Direction, column: Int, row: Int) {
  require every stroke in strokes { stroke.direction == direction }
  claim strokes.sum(it => it.passes(column, row))
      - strokes.sum(it => it.passes(column - 1, row))
      - strokes.sum(it => it.passes(column, row - 1))
      + strokes.sum(it => it.passes(column - 1, row - 1))
    == if direction.rows == 0 { 0 } else { arrivals(strokes, column, row) }

  if strokes.size > 0 {
    passes_differ_at_ends(strokes[..strokes.size - 1], direction, column, row)
  }
}

pub proof fn strokes_have_length(outline: Outline, grid: Grid) {
  require outline.is_within(grid)
  claim every stroke in outline.strokes() { stroke.length > 0 }
}

pub proof fn strokes_are_beside_walls(outline: Outline, grid: Grid) {
  require outline.is_outline_of(grid)
  claim every stroke in outline.strokes() { stroke.is_beside_walls(grid) }
}
