// A rectangle that's divided into equal cells.

import ./problem { Problem, is_in_range, min_cell_size }

// The solver stores a cell's index in a u32.
pub const max_cells = 1 << 32

// Rounding may move a point by at most this share of a cell, or the grid is refused.
const max_slack = 1e-3

pub data Point { x: F64, y: F64 }

pub fn Point.new(x: F64, y: F64) -> Point { Point { x, y } }

pub fn Point.is_in_range(self) -> Bool { is_in_range(@x) and is_in_range(@y) }

// Column 0 starts at low.x, and row 0 at low.y. A list of cells goes row by row.
pub type Grid {
  pub readonly columns: Int where 1 <= it <= max_cells,
  pub readonly rows: Int where 1 <= it <= max_cells,
  pub readonly low: Point,
  pub readonly high: Point,
} where columns * rows <= max_cells

// Divides the rectangle whose opposite corners are low and high.
pub fn Grid.new(columns: Int, rows: Int, low: Point, high: Point) -> Grid fails Problem {
  claim (fails :bad_cell_count) == not (columns >= 1 and rows >= 1 and columns * rows <= 1 << 32)
  claim if succeeds {
    result.columns == columns
      and result.rows == rows
      and result.low == low
      and result.high == high
      and -1e60 <= low.x < high.x <= 1e60
      and -1e60 <= low.y < high.y <= 1e60
  }

  if columns < 1 or rows < 1 or columns > max_cells / rows { fail :bad_cell_count }
  if not (low.is_in_range() and high.is_in_range() and low.x < high.x and low.y < high.y) {
    fail :bad_corners
  }

  grid = Grid { columns, rows, low, high }
  if min(grid.cell_width(), grid.cell_height()) < min_cell_size or grid.slack() > max_slack {
    fail :cells_too_small
  }

  grid
}

pub fn Grid.cell_count(self) -> Size { @columns * @rows }

pub fn Grid.cell_width(self) -> F64 { (@high.x - @low.x) / F64(@columns) }

pub fn Grid.cell_height(self) -> F64 { (@high.y - @low.y) / F64(@rows) }

pub fn Grid.has(self, column: Int, row: Int) -> Bool {
  claim result == (min(column, row) >= 0 and column < @columns and row < @rows)

  0 <= column < @columns and 0 <= row < @rows
}

// Returns a cell's position in a list of all the cells.
pub fn Grid.index(self, column: Int, row: Int) -> Size {
  require @has(column, row)

  claim result == row * @columns + column and result < @cell_count()
  claim result % @columns == column and result / @columns == row

  row * @columns + column
}

pub fn Grid.center(self, column: Int, row: Int) -> Point {
  require @has(column, row)

  Point {
    x: @low.x + (F64(column) + 0.5) * @cell_width(),
    y: @low.y + (F64(row) + 0.5) * @cell_height(),
  }
}

// How near a point has to be to a border to count as on it, as a share of a cell. It's a billionth,
// plus the rounding of the grid's own coordinates, which matters far from the origin.
pub fn Grid.slack(self) -> F64 {
  reach_x = max(@low.x.abs(), @high.x.abs()) / @cell_width()
  reach_y = max(@low.y.abs(), @high.y.abs()) / @cell_height()
  1e-9 + 4.0 * F64.epsilon() * (reach_x + reach_y)
}
