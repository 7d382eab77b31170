import ./grid { Point }

fn strip() -> Grid { Grid(3, 1, Point(0.0, 0.0), Point(6.0, 1.0)) }

fn known(column: Int, value: F64) -> Known { Known { column, row: 0, value } }

test "a cell may be given twice, but not with two values" {
  expect known_values(strip(), [known(2, 1.0), known(2, 1.0)]) == [none, none, 1.0]
  expect known_values(strip(), [known(2, 1.0), known(2, 1.5)]) fails :conflicting_known(1)
}

test "a known cell has to be in the grid, and have a usable value" {
  expect known_values(strip(), [known(each(-1, 3), 1.0)]) fails :known_outside_grid(0)
  expect known_values(strip(), [known(0, 1.0), known(1, F64.nan())]) fails :bad_known_value(1)
}
