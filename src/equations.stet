// Turns the rays and what's known into equations over the cells that are left to find.

import math
import ./grid { Grid }
import ./problem { Problem, is_in_range }
import ./readings { are_readings_of, group_readings }
import ./tracing { Crossing, Ray, crosses, crossings }

// A cell whose value the user already has.
pub data Known { column: Int, row: Int, value: F64 }

// What one ray says: `total` is `known_part` plus the sum of each length times its cell's value.
// Only the free cells are listed, which are those that aren't known. These lists take nearly all of
// the solver's memory, and as one list of pairs they'd take a third more.
pub type Equation {
  pub readonly cells: List<u32>,
  pub readonly lengths: List<F64>,
  pub readonly free_length: F64,
  pub readonly known_part: F64,
  pub readonly total: F64,
  pub readonly ray: Ray,
  pub readonly direction: F64,
} where cells.size == lengths.size
  claim every i in 0..@cells.size {
    every j in 0..i { @cells[i] != @cells[j] }
  }

// A ray as it's fitted: the equation of its first reading, and the mean of its readings' totals. If
// each reading pulled on the picture, a misread ray could outweigh the others by being repeated.
pub data MeanReading { equation: read Equation, total: F64 }

// The checked input. Each ray that the user lists is a reading, and those with the same ends are
// readings of one ray. In the code, a `reading` is a position in the user's list, and a `ray` or a
// `segment` is a `Ray`.
pub type Survey {
  pub readonly grid: Grid,
  pub readonly known: List<F64?>,

  // These have an item for each reading.
  pub readonly segments: List<Ray>,
  pub readonly equations: List<Equation>,

  // This has an item for each ray, which lists its readings. There's usually just one.
  pub readonly readings_by_ray: List<List<Size>>,
} where known.size == grid.cell_count() and equations.size == segments.size
  claim are_readings_of(@segments, @readings_by_ray)

  // An equation lists the free cells that its ray crosses.
  claim every reading, equation in @equations {
    every cell, value in @known {
      equation.lists(cell) == (value is none and crosses(@grid, @segments[reading], cell))
    }
  }

pub fn Survey.new(grid: Grid, take known: List<F64?>, rays: [Ray], totals: [F64]) -> Survey {
  require known.size == grid.cell_count(), totals.size == rays.size
  require rays.all(ray => ray.is_in_range())

  // A reading's equation has its own total, and no other.
  claim every at, equation in result.equations {
    identical(equation, Equation(grid, known, rays[at], totals[at]))
  }

  equations = List.filled_by(rays.size, at => Equation(grid, known, rays[at], totals[at]))
  Survey { grid, known, segments: rays, equations, readings_by_ray: group_readings(rays) }
}

// Returns the first of each ray's readings among those given, so that it isn't counted twice.
pub fn Survey.once_each(self, given: [Size]) -> List<Size> {
  var is_given = List.filled(@segments.size, false)
  for reading in given { is_given[reading] = true }

  @readings_by_ray.filter_map(readings => readings.first_where(reading => is_given[reading]))
}

// Returns each cell's known value, if it has one, row by row.
pub fn known_values(grid: Grid, known: [Known]) -> List<F64?> fails Problem {
  claim succeeds == are_usable(grid, known)
  claim if succeeds { result.size == grid.cell_count() }
  claim if succeeds {
    every cell in known {
      grid.has(cell.column, cell.row) and result[grid.index(cell.column, cell.row)] == cell.value
    }
  }

  claim if succeeds {
    every at, value in result {
      if value is not none {
        any cell in known { grid.index(cell.column, cell.row) == at }
      }
    }
  }

  var values = List<F64?>.filled(grid.cell_count(), none)
  for at, cell in known {
    if not grid.has(cell.column, cell.row) { fail :known_outside_grid(at) }
    if not is_in_range(cell.value) { fail :bad_known_value(at) }
    index = grid.index(cell.column, cell.row)
    if values[index] is some(earlier) and earlier != cell.value { fail :conflicting_known(at) }
    values[index] = cell.value
  }

  values
}

pub spec fn are_usable(grid: Grid, known: [Known]) -> Bool {
  every at, cell in known {
    grid.has(cell.column, cell.row) and is_in_range(cell.value) and every earlier in known[..at] {
      if earlier.column == cell.column and earlier.row == cell.row { earlier.value == cell.value }
    }
  }
}

pub fn Equation.new(grid: Grid, known: [F64?], ray: Ray, total: F64) -> Equation {
  require known.size == grid.cell_count(), ray.is_in_range()

  claim every cell, value in known {
    result.lists(cell) == (value is none and crosses(grid, ray, cell))
  }

  // Each crossing is counted once: in the lists if its cell is free, and else in the known part.
  spec listed = crossings(grid, ray).filter(crossing => known[crossing.cell] is none)
  claim result.cells.size == listed.size and every at, crossing in listed {
    result.cells[at] == crossing.cell and identical(result.lengths[at], crossing.length)
  }

  claim identical(result.known_part, known_part_of(crossings(grid, ray), known))
  claim identical(result.total, total)

  crossed = crossings(grid, ray)
  free = crossed.filter(crossing => known[crossing.cell] is none)
  var known_part = 0.0
  for crossing in crossed {
    if known[crossing.cell] is some(value) { known_part += crossing.length * value }
  }

  Equation {
    cells: free.map(crossing => u32(crossing.cell)),
    lengths: free.map(crossing => crossing.length),
    free_length: math.sum_of(free, crossing => crossing.length),
    known_part,
    total,
    ray,
    direction: ray.direction(),
  }
}

spec fn known_part_of(crossed: [Crossing], known: [F64?]) -> F64 {
  last = crossed.last() else return 0.0
  before = known_part_of(crossed[..crossed.size - 1], known)
  if known.get(last.cell) is some(some(value)) { before + last.length * value } else { before }
}

pub spec fn Equation.lists(self, cell: Int) -> Bool {
  any listed in @cells { listed == cell }
}

pub spec fn is_in_cell(equations: [Equation], reading: Int, cell: Int) -> Bool {
  0 <= reading < equations.size and equations[reading].lists(cell)
}

// Returns the total that the ray would have if the free cells had these values.
pub fn Equation.predict(self, values: [F64]) -> F64 {
  @known_part + math.sum_of_pairs(@cells, @lengths, (cell, length) => values[cell] * length)
}

pub fn Equation.mismatch(self, values: [F64]) -> F64 { @total - @predict(values) }

pub fn MeanReading.mismatch(self, values: [F64]) -> F64 { @total - @equation.predict(values) }

pub fn mean_readings(equations: [read Equation]) -> List<MeanReading> {
  claim every mean in result {
    any equation in equations { identical(equation, mean.equation) }
  }

  var means = List<MeanReading>()
  for readings in group_readings(equations.map(equation => equation.ray)) {
    total = math.sum_of(readings, at => equations[at].total) / F64(readings.size)
    means.push(MeanReading { equation: equations[readings[0]], total })
  }

  means
}

// Returns the value that would match the total if all the ray's free cells had it, if there are
// any.
pub fn Equation.mean_value(self) -> F64? {
  if @cells.is_empty() { none } else { (@total - @known_part) / @free_length }
}

// Returns the total that the ray would have if all its free cells were at a bound, which may be
// infinite.
pub fn Equation.total_at(self, bound: F64) -> F64 {
  if @cells.is_empty() { @known_part } else { @known_part + bound * @free_length }
}

// Adds to each free cell's sum the amount times the ray's length in that cell.
pub fn Equation.spread(self, amount: F64, edit sums: [F64]) {
  for at, cell in @cells { sums[cell] += amount * @lengths[at] }
}

// Adds the amount to the count of each free cell that the ray crosses.
pub fn Equation.tally(self, amount: Int, edit counts: [Int]) {
  claim every cell, count in counts {
    count == (old counts)[cell] + if @lists(cell) { amount } else { 0 }
  }

  for crossed in @cells { counts[crossed] += amount }
}

// Returns how many of the chosen readings cross each free cell.
pub fn count_readings(equations: [Equation], chosen: [Size], cell_count: Size) -> List<Int> {
  claim result.size == cell_count
  claim every cell, count in result {
    count == chosen.count(reading => is_in_cell(equations, reading, cell))
  }

  var counts = List.filled(cell_count, 0)
  for reading in chosen { equations[reading].tally(1, edit counts) }

  counts
}
