// The checked input, as the rest of the package uses it.

import ./equations { Equation }
import ./grid { Grid }
import ./problem { Problem, is_in_range }
import ./readings { are_readings_of, group_readings }
import ./tracing { Ray, crosses }

// A cell whose value the user already has.
pub data Known { column: Int, row: Int, value: F64 }

// Each ray that the user lists is a reading, and those with the same ends are readings of one ray.
// In the code, a `reading` is a position in the user's list, and a `ray` or a `segment` is a `Ray`.
pub type Survey {
  pub readonly grid: Grid,
  pub readonly known: List<F64?>,

  // These have an item for each reading.
  pub readonly segments: List<Ray>,
  pub readonly equations: List<Equation>,

  // This has an item for each ray, which lists its readings. There's usually just one.
  pub readonly readings_by_ray: List<List<Size>>,
} where known.size == grid.cell_count() and equations.size == segments.size
  claim are_readings_of(@segments, @readings_by_ray)

  // An equation lists the free cells that its ray crosses.
  claim every reading, equation in @equations {
    every cell, value in @known {
      equation.lists(cell) == (value is none and crosses(@grid, @segments[reading], cell))
    }
  }

pub fn Survey.new(grid: Grid, take known: List<F64?>, rays: [Ray], totals: [F64]) -> Survey {
  require known.size == grid.cell_count(), totals.size == rays.size
  require rays.all(ray => ray.is_in_range())

  // A reading's equation has its own total, and no other.
  claim every at, equation in result.equations {
    identical(equation, Equation(grid, known, rays[at], totals[at]))
  }

  equations = List.filled_by(rays.size, at => Equation(grid, known, rays[at], totals[at]))
  Survey { grid, known, segments: rays, equations, readings_by_ray: group_readings(rays) }
}

// Returns the first of each ray's readings among those given, so that it isn't counted twice.
pub fn Survey.once_each(self, given: [Size]) -> List<Size> {
  var is_given = List.filled(@segments.size, false)
  for reading in given { is_given[reading] = true }

  @readings_by_ray.filter_map(readings => readings.first_where(reading => is_given[reading]))
}

// Returns each cell's known value, if it has one, row by row.
pub fn known_values(grid: Grid, known: [Known]) -> List<F64?> fails Problem {
  claim succeeds == are_usable(grid, known)
  claim if succeeds { result.size == grid.cell_count() }
  claim if succeeds {
    every cell in known {
      grid.has(cell.column, cell.row) and result[grid.index(cell.column, cell.row)] == cell.value
    }
  }

  claim if succeeds {
    every at, value in result {
      if value is not none {
        any cell in known { grid.index(cell.column, cell.row) == at }
      }
    }
  }

  var values = List<F64?>.filled(grid.cell_count(), none)
  for at, cell in known {
    if not grid.has(cell.column, cell.row) { fail :known_outside_grid(at) }
    if not is_in_range(cell.value) { fail :bad_known_value(at) }
    index = grid.index(cell.column, cell.row)
    if values[index] is some(earlier) and earlier != cell.value { fail :conflicting_known(at) }
    values[index] = cell.value
  }

  values
}

pub spec fn are_usable(grid: Grid, known: [Known]) -> Bool {
  every at, cell in known {
    grid.has(cell.column, cell.row) and is_in_range(cell.value) and every earlier in known[..at] {
      if earlier.column == cell.column and earlier.row == cell.row { earlier.value == cell.value }
    }
  }
}
