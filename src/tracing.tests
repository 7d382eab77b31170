import math { pi }
import random

fn unit_cells(columns: Int, rows: Int) -> Grid {
  Grid(columns, rows, Point(0.0, 0.0), Point(F64(columns), F64(rows)))
}

fn ray(x0: F64, y0: F64, x1: F64, y1: F64) -> Ray { Ray { from: Point(x0, y0), to: Point(x1, y1) } }

// Lists each cell with its length, to nine places.
fn traced(grid: Grid, line: Ray) -> List<(Int, F64)> {
  crossings(grid, line).map(it => (Int(it.cell), it.length.round_to(9))).sorted_by(it => it.0)
}

test "a ray only counts between its ends and inside the grid" {
  grid = unit_cells(3, 2)
  expect traced(grid, ray(-5.0, 1.5, 1.25, 1.5)) == [(3, 1.0), (4, 0.25)]
  expect traced(grid, ray(2.5, 0.75, 2.5, 0.25)) == [(2, 0.5)]
  expect traced(grid, ray(-1.0, 2.5, 4.0, 2.5)) == []
  expect traced(grid, ray(1.5, 1.5, 1.5, 1.5)) == []
}

test "a ray along a border is counted once" {
  grid = unit_cells(2, 2)
  expect traced(grid, ray(-1.0, 1.0, 3.0, 1.0)) == [(0, 0.5), (1, 0.5), (2, 0.5), (3, 0.5)]
  expect traced(grid, ray(0.0, 0.0, 2.0, 0.0)) == [(0, 1.0), (1, 1.0)]
  expect traced(grid, ray(2.0, 9.0, 2.0, -9.0)) == [(1, 1.0), (3, 1.0)]
}

test "an edge that's missed only by the rounding of a cosine still counts" {
  tilt = 5.0 * (pi / 2.0).cos()
  expect traced(unit_cells(2, 2), ray(-tilt, -5.0, tilt, 5.0)) == [(0, 1.0), (2, 1.0)]
  expect traced(unit_cells(2, 2), ray(-tilt, -5.0, -tilt, 5.0)) == [(0, 1.0), (2, 1.0)]
}

test "a ray through corners leaves nothing in the cells beside them" {
  grid = Grid(3, 3, Point(0.1, 0.7), Point(0.4, 1.0))
  side = 0.141421356
  expect traced(grid, ray(0.0, 0.6, 0.5, 1.1)) == [(0, side), (4, side), (8, side)]
  expect traced(grid, ray(0.0, 0.8, 0.2, 0.6)) == []
}

test "ends that are very far away cost no accuracy" {
  far = each(1e9, 1e18, 1e59)
  grid = Grid(2, 2, Point(3.0, 3.5), Point(5.0, 5.5))
  half = 0.707106781
  expect traced(grid, ray(-far, -far, far, far)) == [(0, half), (1, half), (3, half)]
}

// The model works in whole numbers, so it knows exactly when a ray meets a border. A cell is 2 by 3
// of its units.
type Side = Int where 1 <= it <= 4
type Spot = Int where -2 <= it <= 13

// Returns the part of a ray that's from low to high on one axis, as fractions of the ray that are
// over `whole`, and the share of that part that this span gets.
fn model_span(from: Int, to: Int, low: Int, high: Int, edge: Int, whole: Int) -> (Int, Int, F64) {
  if from != to {
    (a, b) = ((low - from) * whole / (to - from), (high - from) * whole / (to - from))
    return (max(min(a, b), 0), min(max(a, b), whole), 1.0)
  }

  if from < low or from > high { return (0, 0, 1.0) }
  (0, whole, if (from == low or from == high) and 0 < from < edge { 0.5 } else { 1.0 })
}

// Clips the ray to each cell in turn.
fn model(columns: Int, rows: Int, x0: Int, y0: Int, x1: Int, y1: Int) -> List<(Int, F64)> {
  whole = max((x1 - x0).abs(), 1) * max((y1 - y0).abs(), 1)
  length = F64(x1 - x0).hypot(F64(y1 - y0))
  var found = List<(Int, F64)>()
  for row in 0..rows {
    for column in 0..columns {
      x = model_span(x0, x1, 2 * column, 2 * column + 2, 2 * columns, whole)
      y = model_span(y0, y1, 3 * row, 3 * row + 3, 3 * rows, whole)
      part = min(x.1, y.1) - max(x.0, y.0)
      if part > 0 and length > 0.0 {
        found.push((row * columns + column, length * F64(part) / F64(whole) * x.2 * y.2))
      }
    }
  }

  found
}

// The grid is scaled and moved, so that its borders aren't exact in binary.
fn expect_model(columns: Int, rows: Int, ends: [Int], unit: F64, shift: F64) {
  at = ends.map(n => shift + unit * F64(n))
  high = Point(shift + unit * F64(2 * columns), shift + unit * F64(3 * rows))
  grid = Grid(columns, rows, Point(shift, shift), high)
  found = crossings(grid, ray(at[0], at[1], at[2], at[3])).sorted_by(it => it.cell)
  expected = model(columns, rows, ends[0], ends[1], ends[2], ends[3])
  expect found.map(it => Int(it.cell)) == expected.map(it => it.0)

  tolerance = 1e-13 * (unit + shift.abs())
  for i, crossing in found {
    expect (crossing.length - unit * expected[i].1).abs() <= tolerance
  }
}

test "every ray of a small world matches the model" {
  (unit, shift) = each((1.0, 0.0), (0.1, -0.3), (0.001, 6e6), (1e-40, 0.0))
  for from in 0..63 {
    for to in 0..63 {
      expect_model(2, 2, [from % 7 - 1, from / 7 - 1, to % 7 - 1, to / 7 - 1], unit, shift)
    }
  }
}

test "rays on grids of any shape match the model" (columns: Side, rows: Side, ends: [Spot; 4]) {
  expect_model(columns, rows, ends.map(n => Int(n)), 0.7, 1.1)
}

test "a ray that's almost along a border keeps its whole length" (from: i8, to: i8) {
  tilt = each(1e-17, 1e-11, 1e-10, 1e-9, 1e-6)
  found = crossings(unit_cells(8, 2), ray(0.0, 1.0 + tilt * F64(from), 8.0, 1.0 + tilt * F64(to)))
  expect found.all(it => it.length > 0.0)
  expect (math.sum_of(found, it => it.length) - 8.0.hypot(tilt * (F64(to) - F64(from)))).abs()
    < 1e-12
}

// Returns a coordinate in or around a span of cells. Most are on a border or only just miss one.
fn any_coordinate(low: F64, cell_size: F64, cells: Int, edit rng: random.Rng) -> F64 {
  miss = if rng.chance(0.3) { 0.0 } else { rng.normal() * 0.1.powi(rng.below(18)) }
  low + (F64(rng.between(-2, cells + 2)) + miss) * cell_size
}

fn any_ray(grid: Grid, edit rng: random.Rng) -> Ray {
  xs = List.filled_by(2, _ => any_coordinate(grid.low.x, grid.cell_width(), grid.columns, edit rng))
  ys = List.filled_by(2, _ => any_coordinate(grid.low.y, grid.cell_height(), grid.rows, edit rng))
  ray(xs[0], ys[0], xs[1], ys[1])
}

fn any_grid(edit rng: random.Rng) -> Grid {
  (columns, rows) = (rng.between(1, 1 << rng.below(9)), rng.between(1, 1 << rng.below(9)))
  low = Point(rng.normal(), rng.normal())
  Grid(columns, rows, low, Point(low.x + 0.5 + 3.0 * rng.float(), low.y + 0.5 + 3.0 * rng.float()))
}

// Returns a ray's length inside the grid, when each side is moved out by that share of a cell.
fn length_inside(grid: Grid, line: Ray, margin: F64) -> F64 {
  var enters = 0.0, leaves = 1.0
  for (from, to, low, high, cell_size) in [
    (line.from.x, line.to.x, grid.low.x, grid.high.x, grid.cell_width()),
    (line.from.y, line.to.y, grid.low.y, grid.high.y, grid.cell_height()),
  ] {
    (before, after) = (low - margin * cell_size - from, high + margin * cell_size - from)
    if from == to {
      if before > 0.0 or after < 0.0 { return 0.0 }
    } else {
      (a, b) = (before / (to - from), after / (to - from))
      (enters, leaves) = (max(enters, min(a, b)), min(leaves, max(a, b)))
    }
  }

  max(leaves - enters, 0.0) * (line.to.x - line.from.x).hypot(line.to.y - line.from.y)
}

test "any ray's lengths add up to its length inside the grid" (seed: Int) {
  var rng = random.new(seed)
  grid = any_grid(edit rng)
  for _ in 0..20 {
    line = any_ray(grid, edit rng)
    found = crossings(grid, line)
    length = math.sum_of(found, it => it.length)

    // Each end, and each place where it meets the grid's edge, may be off by the margin.
    error = 3e-9 * grid.cell_width().hypot(grid.cell_height())
    expect length_inside(grid, line, -3e-9) - error <= length
    expect length <= length_inside(grid, line, 3e-9) + error
    expect found.all(it => it.length > 0.0)
  }
}

test "a piece that touches a lane is one that the lemmas on shares cover" (seed: Int) {
  var rng = random.new(seed)
  grid = any_grid(edit rng)
  for _ in 0..20 {
    course = course_of(grid, any_ray(grid, edit rng)) else continue
    (first, end) = cells_between(course.start, course.end, strip_count(grid, course.is_steep))
    for strip in first..end {
      piece = course.piece(strip)
      expect piece.low == piece.high or 1e-30 <= piece.high - piece.low <= 1.001
    }
  }
}

test "a point within a billionth of a cell of a border is on it" {
  grid = Grid(2, 1, Point(0.0, 0.0), Point(2000.0, 1.0))
  (miss, cells) = each((0.99e-6, 2), (-0.99e-6, 2), (1.01e-6, 1), (-1.01e-6, 1))
  expect crossings(grid, ray(1000.0 + miss, 0.0, 1000.0 + miss, 1.0)).size == cells
}

test "a ray is the same whichever end comes first" (seed: Int) {
  var rng = random.new(seed)
  grid = any_grid(edit rng)
  line = any_ray(grid, edit rng)
  back = Ray { from: line.to, to: line.from }
  expect crossings(grid, back) == crossings(grid, line)
  expect back.direction() == line.direction() and 0.0 <= line.direction() < pi
}
