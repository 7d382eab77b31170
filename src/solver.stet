// The bounded algebraic update. This is SART with ordered subsets: each group of rays in turn
// spreads its mismatches back over the cells that it crosses. With smoothing, a pass then draws
// neighbors together.

import graph { UnionFind }
import math
import ./bounds { Bounds }
import ./equations { Equation }
import ./grid { Grid }
import ./groups
import ./smoothing { Patch }

// A group has about this many rays through each cell. Fewer would let single rays' noise in, and
// more would take more passes.
const rays_per_cell_in_group = 2

// The lists of floats have an item for every cell of the grid, but only those in `cells` are used.
pub type Solver {
  pub readonly values: List<F64>,
  pub readonly bounds: Bounds,
  fitted: List<Equation>,
  cells: List<Size>,
  groups: List<List<Size>>,
  steps: List<F64>,
  corrections: List<F64>,
  smoothing: F64,
  patches: List<Patch>,
}
  claim @bounds.low <= @bounds.high and @bounds.contain(@values)

  // A cell that's known or unknown is in no patch, and with no smoothing there are none at all.
  claim every patch in @patches {
    every cell in patch.cells {
      any equation in @fitted { equation.footprint.lists(cell) }
    }
  }

  claim if @smoothing == 0.0 { @patches.is_empty() }

// There's one equation for each fitted ray, which has to cross a free cell. A solver is given no
// others, so that their totals can't get into the picture.
pub fn Solver.new(fitted: [Equation], grid: Grid, bounds: Bounds, smoothing: F64 = 0.0) -> Solver {
  require bounds.is_valid()

  claim identical(result.bounds, bounds) and identical(result.smoothing, smoothing)

  cell_count = grid.cell_count()
  var counts = List.filled(cell_count, 0)
  for done, equation in fitted {
    invariant every cell, count in counts {
      if count > 0 {
        any earlier in fitted[..done] { earlier.footprint.lists(cell) }
      }
    }

    equation.footprint.tally(1, edit counts)
  }

  var cells = List<Size>()
  for cell, count in counts {
    if count > 0 { cells.push(cell) }
  }

  wanted = group_count(counts.sum(), cells.size)
  positions = List.filled_by(fitted.size, at => Size(at))
  groups = groups.well_separated(positions, wanted, at => fitted[at].footprint.direction)
  labels = patch_labels(fitted, cell_count)
  values = starting_values(fitted, labels).map(value => bounds.limit(value))
  steps = step_sizes(fitted, groups, cells, cell_count)
  Solver {
    corrections: List.filled(cell_count, 0.0),
    patches: if smoothing > 0.0 { patches_of(grid, cells, labels, values, steps) } else { [] },
    values,
    bounds,
    steps,
    smoothing,
    fitted,
    cells,
    groups,
  }
}

// Gives each group one turn. At a relaxation of 1, a ray that's alone is matched in one pass.
pub fn Solver.run_pass(edit self, relaxation: F64) {
  claim identical(@bounds, old @bounds)

  for group in @groups {
    for at in group { spread_mismatch(@fitted[at], @values, edit @corrections) }

    for cell in @cells {
      @values[cell] = @bounds.limit(@values[cell] + relaxation * @steps[cell] * @corrections[cell])
      @corrections[cell] = 0.0
    }
  }

  // A low relaxation slows the rays down, and smoothing at full speed would then drown them out.
  @smooth(@smoothing * min(relaxation, 1.0))
}

fn Solver.smooth(edit self, share: F64) {
  claim every cell, value in @values {
    identical(value, (old @values)[cell]) or any patch in @patches { patch.cells.has(cell) }
  }

  for patch in @patches {
    smoothed = patch.smoothed(@values, share)
    for at, cell in patch.cells { @values[cell] = @bounds.limit(smoothed[at]) }
  }
}

fn spread_mismatch(equation: Equation, values: [F64], edit corrections: [F64]) {
  equation.footprint.spread(
    equation.mismatch(values) / equation.footprint.free_length,
    edit corrections,
  )
}

// Returns the picture after one update from all the rays at once, so that none has the last word.
pub fn evened(fitted: [Equation], bounds: Bounds, values: [F64]) -> List<F64> {
  var corrections = List.filled(values.size, 0.0), lengths = List.filled(values.size, 0.0)
  for equation in fitted {
    spread_mismatch(equation, values, edit corrections)
    equation.footprint.spread(1.0, edit lengths)
  }

  List.filled_by(values.size, cell => {
    if lengths[cell] == 0.0 { return values[cell] }
    bounds.limit(values[cell] + corrections[cell] / lengths[cell])
  })
}

// A grid only tells apart about as many directions as it's cells wide. With more groups than that,
// the picture would follow the last few rays of a pass, and their noise wouldn't average out.
fn group_count(crossings: Size, cells: Size) -> Size {
  if cells == 0 {
    0
  } else {
    min(crossings / cells / rays_per_cell_in_group, cells.isqrt())
  }
}

// A patch is a set of cells that are linked by rays. This returns a label for each cell, which only
// those in the same patch share.
fn patch_labels(fitted: [Equation], cell_count: Size) -> List<Size> {
  var links = UnionFind.new()
  for equation in fitted {
    for cell in equation.footprint.cells { _ = links.union(equation.footprint.cells[0], cell) }
  }

  links.labels(cell_count)
}

fn patches_of(
  grid: Grid,
  cells: [Size],
  labels: [Size],
  starts: [F64],
  steps: [F64],
) -> List<Patch> {
  // Cells are in the same patch exactly when they have the same label.
  claim every patch in result {
    every cell in patch.cells {
      cells.has(cell)
        and every other in cells { patch.cells.has(other) == (labels[other] == labels[cell]) }
    }
  }

  cells
    .group_by(cell => labels[cell])
    .map((_, linked) => Patch(grid, linked, starts[linked[0]], steps))
}

// Each patch starts at the one value that gives its own rays the right grand total, since the
// passes never remove all trace of the start. A cell with no ray gets the mean of all the rays.
fn starting_values(fitted: [Equation], labels: [Size]) -> List<F64> {
  var means = List.filled(labels.size, mean_value(fitted))
  for label, linked in fitted.group_by(equation => labels[equation.footprint.cells[0]]) {
    means[label] = mean_value(linked)
  }

  labels.map(label => means[label])
}

fn mean_value(fitted: [Equation]) -> F64 {
  if fitted.is_empty() { return 0.0 }
  math.sum_of(fitted, equation => equation.total - equation.footprint.known_part)
    / math.sum_of(fitted, equation => equation.footprint.free_length)
}

// A cell's step is one over the most length that any group has in it. Dividing by each group's own
// length, as SART usually does, would let a ray that barely clips a cell move it by a full step,
// and the passes could then move away from a picture that fits every ray.
fn step_sizes(
  fitted: [Equation],
  groups: [List<Size>],
  cells: [Size],
  cell_count: Size,
) -> List<F64> {
  var steps = List.filled(cell_count, F64.infinity()), lengths = List.filled(cell_count, 0.0)
  for group in groups {
    for at in group { fitted[at].footprint.spread(1.0, edit lengths) }
    for cell in cells {
      if lengths[cell] > 0.0 { steps[cell] = min(steps[cell], 1.0 / lengths[cell]) }
      lengths[cell] = 0.0
    }
  }

  steps
}
