import math { pi }

fn unit_cells(columns: Int, rows: Int) -> Grid {
  Grid(columns, rows, Point(0.0, 0.0), Point(F64(columns), F64(rows)))
}

fn ray(x0: F64, y0: F64, x1: F64, y1: F64) -> Ray { Ray { from: Point(x0, y0), to: Point(x1, y1) } }

// Lists each cell with its length, to nine places.
fn traced(grid: Grid, line: Ray) -> List<(Int, F64)> {
  crossings(grid, line).map(it => (Int(it.cell), it.length.round_to(9))).sorted_by(it => it.0)
}

test "a ray only counts between its ends and inside the grid" {
  grid = unit_cells(3, 2)
  expect traced(grid, ray(-5.0, 1.5, 1.25, 1.5)) == [(3, 1.0), (4, 0.25)]
  expect traced(grid, ray(2.5, 0.75, 2.5, 0.25)) == [(2, 0.5)]
  expect traced(grid, ray(-1.0, 2.5, 4.0, 2.5)) == []
  expect traced(grid, ray(1.5, 1.5, 1.5, 1.5)) == []
}

test "a ray along a border is counted once" {
  grid = unit_cells(2, 2)
  expect traced(grid, ray(-1.0, 1.0, 3.0, 1.0)) == [(0, 0.5), (1, 0.5), (2, 0.5), (3, 0.5)]
  expect traced(grid, ray(0.0, 0.0, 2.0, 0.0)) == [(0, 1.0), (1, 1.0)]
  expect traced(grid, ray(2.0, 9.0, 2.0, -9.0)) == [(1, 1.0), (3, 1.0)]
}

test "an edge that's missed only by the rounding of a cosine still counts" {
  tilt = 5.0 * (pi / 2.0).cos()
  expect traced(unit_cells(2, 2), ray(-tilt, -5.0, tilt, 5.0)) == [(0, 1.0), (2, 1.0)]
  expect traced(unit_cells(2, 2), ray(-tilt, -5.0, -tilt, 5.0)) == [(0, 1.0), (2, 1.0)]
}

test "a ray through corners leaves nothing in the cells beside them" {
  grid = Grid(3, 3, Point(0.1, 0.7), Point(0.4, 1.0))
  side = 0.141421356
  expect traced(grid, ray(0.0, 0.6, 0.5, 1.1)) == [(0, side), (4, side), (8, side)]
  expect traced(grid, ray(0.0, 0.8, 0.2, 0.6)) == []
}

test "ends that are very far away cost no accuracy" {
  far = each(1e9, 1e18, 1e59)
  grid = Grid(2, 2, Point(3.0, 3.5), Point(5.0, 5.5))
  half = 0.707106781
  expect traced(grid, ray(-far, -far, far, far)) == [(0, half), (1, half), (3, half)]
}

// The model works in whole numbers, so it knows exactly when a ray meets a border. A cell is 2 by 3
// of its units.
type Side = Int where 1 <= it <= 4
type Spot = Int where -2 <= it <= 13

// Returns the part of a ray that's from low to high on one axis, as fractions of the ray that are
// over `whole`, and the share of that part that this span gets.
fn model_span(from: Int, to: Int, low: Int, high: Int, edge: Int, whole: Int) -> (Int, Int, F64) {
  if from != to {
    (a, b) = ((low - from) * whole / (to - from), (high - from) * whole / (to - from))
    return (max(min(a, b), 0), min(max(a, b), whole), 1.0)
  }

  if from < low or from > high { return (0, 0, 1.0) }
  (0, whole, if (from == low or from == high) and 0 < from < edge { 0.5 } else { 1.0 })
}

// Clips the ray to each cell in turn.
fn model(columns: Int, rows: Int, x0: Int, y0: Int, x1: Int, y1: Int) -> List<(Int, F64)> {
  whole = max((x1 - x0).abs(), 1) * max((y1 - y0).abs(), 1)
  length = F64(x1 - x0).hypot(F64(y1 - y0))
  var found = List<(Int, F64)>()
  for row in 0..rows {
    for column in 0..columns {
      x = model_span(x0, x1, 2 * column, 2 * column + 2, 2 * columns, whole)
      y = model_span(y0, y1, 3 * row, 3 * row + 3, 3 * rows, whole)
      part = min(x.1, y.1) - max(x.0, y.0)
      if part > 0 and length > 0.0 {
        found.push((row * columns + column, length * F64(part) / F64(whole) * x.2 * y.2))
      }
    }
  }

  found
}

// The grid is scaled and moved, so that its borders aren't exact in binary.
fn expect_model(columns: Int, rows: Int, ends: [Int], unit: F64, shift: F64) {
  at = ends.map(n => shift + unit * F64(n))
  high = Point(shift + unit * F64(2 * columns), shift + unit * F64(3 * rows))
  grid = Grid(columns, rows, Point(shift, shift), high)
  found = crossings(grid, ray(at[0], at[1], at[2], at[3])).sorted_by(it => it.cell)
  expected = model(columns, rows, ends[0], ends[1], ends[2], ends[3])
  expect found.map(it => Int(it.cell)) == expected.map(it => it.0)

  tolerance = 1e-13 * (unit + shift.abs())
  for i, crossing in found {
    expect (crossing.length - unit * expected[i].1).abs() <= tolerance
  }
}

test "every ray of a small world matches the model" {
  (unit, shift) = each((1.0, 0.0), (0.1, -0.3), (0.001, 6e6), (1e-40, 0.0))
  for from in 0..63 {
    for to in 0..63 {
      expect_model(2, 2, [from % 7 - 1, from / 7 - 1, to % 7 - 1, to / 7 - 1], unit, shift)
    }
  }
}

test "rays on grids of any shape match the model" (columns: Side, rows: Side, ends: [Spot; 4]) {
  expect_model(columns, rows, ends.map(n => Int(n)), 0.7, 1.1)
}

test "a ray that's almost along a border keeps its whole length" (from: i8, to: i8) {
  tilt = each(1e-17, 1e-11, 1e-10, 1e-9, 1e-6)
  found = crossings(unit_cells(8, 2), ray(0.0, 1.0 + tilt * F64(from), 8.0, 1.0 + tilt * F64(to)))
  expect found.all(it => it.length > 0.0)
  expect (math.sum_of(found, it => it.length) - 8.0.hypot(tilt * (F64(to) - F64(from)))).abs()
    < 1e-12
}
