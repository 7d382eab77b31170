// Works out which of the cells that are left to find a ray crosses, and how far it runs in each.

import math
import ./grid { Grid }
import ./tracing { Crossing, Ray, crosses, crossings }

// A picture gives the ray a total of `known_part` plus the sum of each length times its cell's
// value. Only the free cells are listed, which are those that aren't known. These lists take nearly
// all of the solver's memory, and as one list of pairs they'd take a third more.
pub type Footprint {
  pub readonly cells: List<u32>,
  pub readonly lengths: List<F64>,
  pub readonly free_length: F64,
  pub readonly known_part: F64,
  pub readonly direction: F64,
} where cells.size == lengths.size
  claim every i in 0..@cells.size {
    every j in 0..i { @cells[i] != @cells[j] }
  }

pub fn Footprint.new(grid: Grid, known: [F64?], ray: Ray) -> Footprint {
  require known.size == grid.cell_count(), ray.is_in_range()

  claim every cell, value in known {
    result.lists(cell) == (value is none and crosses(grid, ray, cell))
  }

  // Each crossing is counted once: in the lists if its cell is free, and else in the known part.
  spec listed = crossings(grid, ray).filter(crossing => known[crossing.cell] is none)
  claim result.cells.size == listed.size and every at, crossing in listed {
    result.cells[at] == crossing.cell and identical(result.lengths[at], crossing.length)
  }

  claim identical(result.known_part, known_part_of(crossings(grid, ray), known))

  crossed = crossings(grid, ray)
  free = crossed.filter(crossing => known[crossing.cell] is none)
  var known_part = 0.0
  for crossing in crossed {
    if known[crossing.cell] is some(value) { known_part += crossing.length * value }
  }

  Footprint {
    cells: free.map(crossing => u32(crossing.cell)),
    lengths: free.map(crossing => crossing.length),
    free_length: math.sum_of(free, crossing => crossing.length),
    known_part,
    direction: ray.direction(),
  }
}

spec fn known_part_of(crossed: [Crossing], known: [F64?]) -> F64 {
  last = crossed.last() else return 0.0
  before = known_part_of(crossed[..crossed.size - 1], known)
  if known.get(last.cell) is some(some(value)) { before + last.length * value } else { before }
}

pub spec fn Footprint.lists(self, cell: Int) -> Bool {
  any listed in @cells { listed == cell }
}

pub spec fn is_in_cell(footprints: [Footprint], reading: Int, cell: Int) -> Bool {
  0 <= reading < footprints.size and footprints[reading].lists(cell)
}

// Returns the total that the ray would have if the free cells had these values.
pub fn Footprint.predict(self, values: [F64]) -> F64 {
  @known_part + math.sum_of_pairs(@cells, @lengths, (cell, length) => values[cell] * length)
}

// Returns the total that the ray would have if all its free cells were at a bound, which may be
// infinite.
pub fn Footprint.total_at(self, bound: F64) -> F64 {
  if @cells.is_empty() { @known_part } else { @known_part + bound * @free_length }
}

// Adds to each free cell's sum the amount times the ray's length in that cell.
pub fn Footprint.spread(self, amount: F64, edit sums: [F64]) {
  for at, cell in @cells { sums[cell] += amount * @lengths[at] }
}

// Adds the amount to the count of each free cell that the ray crosses.
pub fn Footprint.tally(self, amount: Int, edit counts: [Int]) {
  claim every cell, count in counts {
    count == (old counts)[cell] + if @lists(cell) { amount } else { 0 }
  }

  for crossed in @cells { counts[crossed] += amount }
}

// Returns how many of the chosen readings cross each free cell.
pub fn count_readings(footprints: [Footprint], chosen: [Size], cell_count: Size) -> List<Int> {
  claim result.size == cell_count
  claim every cell, count in result {
    count == chosen.count(reading => is_in_cell(footprints, reading, cell))
  }

  var counts = List.filled(cell_count, 0)
  for reading in chosen { footprints[reading].tally(1, edit counts) }

  counts
}
