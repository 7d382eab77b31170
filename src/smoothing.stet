// Draws cells toward their neighbors, in a way that evens out speckle and keeps edges.
//
// Each cell moves toward a weighted mean of the cells around it. A neighbor that's very different
// pulls no harder than one that's a little different, so a cell at an edge follows the side that
// most of its neighbors are on. What counts as a little comes from the picture itself, so the
// user's units don't matter.

import math
import ./grid { Grid }

// With one round, the rays would put back most of a streak in the next pass. More than two would
// mostly wear away small flaws.
const rounds = 2

// A neighbor has its full weight while it differs by at most this share of the mean difference.
const soft_share = 0.5

// These offsets in column and row reach each pair of cells that touch just once.
const neighbor_offsets = [(1, 0), (-1, 1), (0, 1), (1, 1)]

// A set of cells that may draw each other.
pub type Patch {
  pub readonly cells: List<Size>,

  // The positions in `cells` of each two that touch.
  pairs: List<(u32, u32)>,

  // The value that all the cells had before the first pass, and the solver's step for each one.
  start: F64,
  steps: List<F64>,
}

// There's an item in `steps` for every cell of the grid.
pub fn Patch.new(grid: Grid, take cells: List<Size>, start: F64, steps: [F64]) -> Patch {
  claim result.cells == old cells

  var positions = Map<Size, u32>()
  for at, cell in cells { positions[cell] = u32(at) }

  var pairs = List<(u32, u32)>()
  for at, cell in cells {
    for (across, up) in neighbor_offsets {
      (column, row) = (cell % grid.columns + across, cell / grid.columns + up)
      if grid.has(column, row) and positions.get(grid.index(column, row)) is some(other) {
        pairs.push((u32(at), other))
      }
    }
  }

  Patch { steps: cells.map(cell => steps[cell]), cells, pairs, start }
}

// Returns the new value of each of the patch's cells. In each round, a cell goes this share of the
// way to its weighted mean.
pub fn Patch.smoothed(self, picture: [F64], share: F64) -> List<F64> {
  @smooth_own(@cells.map(cell => picture[cell]), share)
}

fn Patch.smooth_own(self, take values: List<F64>, share: F64) -> List<F64> {
  if @pairs.is_empty() { return values }

  before = @distance_from_start(values)
  for _ in 0..rounds { draw_together(@pairs, share, edit values) }

  // This seldom happens. But if it did in every pass, the values could grow until they overflowed.
  after = @distance_from_start(values)
  if after > before {
    for edit value in values { value = @start + (value - @start) * (before / after) }
  }

  values
}

// What's outside a patch has no part in its smoothed values.
pub proof fn smoothing_reads_only_its_patch(patch: Patch, first: [F64], second: [F64], share: F64) {
  require every cell in patch.cells {
    cell < min(first.size, second.size) and identical(first[cell], second[cell])
  }

  require patch.smoothed(first, share) returns _, patch.smoothed(second, share) returns _

  claim identical(patch.smoothed(first, share), patch.smoothed(second, share))
}

// The cells are weighted so that the rays' updates can only add so much to this in a pass.
fn Patch.distance_from_start(self, values: [F64]) -> F64 {
  math.sum_of_pairs(values, @steps, (value, step) => (value - @start).powi(2) / step).sqrt()
}

fn draw_together(pairs: [(u32, u32)], share: F64, edit values: [F64]) {
  differences = math.sum_of(pairs, ((a, b)) => (values[b] - values[a]).abs())
  soft_limit = soft_share * differences / F64(pairs.size)

  // A cell's own weight of 1 keeps two neighbors from trading values.
  var pulls = List.filled(values.size, 0.0), weights = List.filled(values.size, 1.0)
  for (a, b) in pairs {
    difference = values[b] - values[a]
    weight = if difference.abs() <= soft_limit { 1.0 } else { soft_limit / difference.abs() }
    pulls[a] += weight * difference
    pulls[b] -= weight * difference
    weights[a] += weight
    weights[b] += weight
  }

  for at in 0..values.size { values[at] += share * pulls[at] / weights[at] }
}
