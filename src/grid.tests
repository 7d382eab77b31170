test "cells are numbered row by row from the low corner" {
  grid = Grid(4, 2, Point(-2.0, 10.0), Point(2.0, 11.0))
  expect grid.cell_count() == 8
  expect grid.index(0, 0) == 0 and grid.index(3, 0) == 3 and grid.index(1, 1) == 5
  expect grid.center(0, 0) == Point(-1.5, 10.25) and grid.center(3, 1) == Point(1.5, 10.75)
  expect not grid.has(4, 0) and not grid.has(0, 2) and not grid.has(-1, 0)
}

test "a grid with no cells or too many is refused" {
  (columns, rows) = each((0, 1), (1, 0), (-2, -2), (65_537, 65_536), (Int.max_value(), 2))
  expect Grid(columns, rows, Point(0.0, 0.0), Point(1.0, 1.0)) fails :bad_cell_count
}

test "corners that aren't in order, or aren't usable numbers, are refused" {
  bad = each(0.0, -1.0, 1e61, F64.infinity(), F64.nan())
  expect Grid(2, 2, Point(0.0, 0.0), Point(bad, 1.0)) fails :bad_corners
  expect Grid(2, 2, Point(0.0, 0.0), Point(1.0, bad)) fails :bad_corners
}

test "cells that rounding would blur are refused, but map coordinates are fine" {
  expect Grid(100, 1, Point(1e15, 0.0), Point(1e15 + 1.0, 1.0)) fails :cells_too_small
  expect Grid(1, 1, Point(0.0, 0.0), Point(1e-70, 1.0)) fails :cells_too_small
  expect Grid(1000, 1000, Point(5e5, 6e6), Point(5e5 + 1.0, 6e6 + 1.0)) succeeds
}

test "a grid may have 2^32 cells" {
  (columns, rows) = each((65_536, 65_536), (1 << 32, 1), (1, 1 << 32))
  expect Grid(columns, rows, Point(0.0, 0.0), Point(1.0, 1.0)).cell_count() == 1 << 32
}

// Makes a grid of one cell, which spans this range on one axis and 0 to 1 on the other.
fn one_cell(is_upright: Bool, low: F64, high: F64) -> Grid {
  if is_upright { return Grid(1, 1, Point(0.0, low), Point(1.0, high)) }
  Grid(1, 1, Point(low, 0.0), Point(high, 1.0))
}

test "the limits on a grid's size and place are the same on both axes" {
  is_upright = each(false, true)
  expect one_cell(is_upright, -1e60, 1e60) succeeds
  expect one_cell(is_upright, -1.001e60, 1e60) fails :bad_corners
  expect one_cell(is_upright, 0.0, 1e-60) succeeds
  expect one_cell(is_upright, 0.0, 0.999e-60) fails :cells_too_small

  // The margin for rounding passes a thousandth of a cell at about 1.126e12 cells from the origin.
  expect one_cell(is_upright, 1.12e12, 1.12e12 + 1.0) succeeds
  expect one_cell(is_upright, 1.13e12, 1.13e12 + 1.0) fails :cells_too_small
}
