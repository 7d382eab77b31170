// The checked input, as the rest of the package uses it.

import math
import ./bounds { Bounds }
import ./equations { Equation }
import ./footprints { Footprint }
import ./grid { Grid }
import ./problem { Problem, is_in_range }
import ./readings { are_readings_of, group_readings }
import ./scale { Scale }
import ./tracing { Ray, crosses }

// A cell whose value the user already has.
pub data Known { column: Int, row: Int, value: F64 }

// Each ray that the user lists is a reading, and those with the same ends are readings of one ray.
// In the code, a `reading` is a position in the user's list, and a `ray` or a `segment` is a `Ray`.
pub type Survey {
  pub readonly grid: Grid,
  pub readonly known: List<F64?>,
  pub readonly bounds: Bounds,
  pub readonly scale: Scale,

  // These have an item for each reading.
  pub readonly segments: List<Ray>,
  pub readonly footprints: List<Footprint>,
  pub readonly totals: List<F64>,

  // This has an item for each ray, which lists its readings. There's usually just one.
  pub readonly readings_by_ray: List<List<Size>>,
}
  where known.size == grid.cell_count()
    and footprints.size == segments.size
    and totals.size == segments.size
  claim are_readings_of(@segments, @readings_by_ray)

  // A footprint lists the free cells that its ray crosses.
  claim every reading, footprint in @footprints {
    every cell, value in @known {
      footprint.lists(cell) == (value is none and crosses(@grid, @segments[reading], cell))
    }
  }

pub fn Survey.new(
  grid: Grid,
  take known: List<F64?>,
  rays: [Ray],
  totals: [F64],
  bounds: Bounds,
) -> Survey {
  require known.size == grid.cell_count(), totals.size == rays.size
  require rays.all(ray => ray.is_in_range())

  claim identical(result.bounds, bounds)

  // Each reading has its own footprint and its own total.
  claim every reading, footprint in result.footprints {
    identical(footprint, Footprint(grid, known, rays[reading]))
      and identical(result.totals[reading], totals[reading])
  }

  footprints = List.filled_by(rays.size, reading => Footprint(grid, known, rays[reading]))
  equations = List.filled_by(rays.size, reading => Equation {
    footprint: footprints[reading],
    total: totals[reading],
  })

  scale = Scale(equations, bounds)
  Survey {
    grid,
    known,
    bounds,
    scale,
    segments: rays,
    footprints,
    totals,
    readings_by_ray: group_readings(rays),
  }
}

pub fn Survey.readings(self) -> List<Size> {
  List.filled_by(@totals.size, reading => Size(reading))
}

pub fn Survey.equation(self, reading: Size) -> Equation {
  claim identical(result.footprint, @footprints[reading])
  claim identical(result.total, @totals[reading])

  Equation { footprint: @footprints[reading], total: @totals[reading] }
}

pub fn Survey.equations(self) -> List<Equation> { @readings().map(reading => @equation(reading)) }

// Returns the size of each reading's mismatch with the picture.
pub fn Survey.misses(self, picture: [F64]) -> List<F64> {
  @readings().map(reading => @equation(reading).mismatch(picture).abs())
}

// Returns one equation for some readings of a ray, with the mean of their totals.
pub fn Survey.mean_equation(self, readings: [Size]) -> Equation {
  claim identical(result.total, mean(readings.map(reading => @totals[reading])))

  Equation {
    footprint: @footprints[readings[0]],
    total: mean(readings.map(reading => @totals[reading])),
  }
}

fn mean(totals: [F64]) -> F64 { math.sum(totals) / F64(totals.size) }

// Returns the first of each ray's readings among those given, so that it isn't counted twice.
pub fn Survey.once_each(self, given: [Size]) -> List<Size> {
  var is_given = List.filled(@segments.size, false)
  for reading in given { is_given[reading] = true }

  @readings_by_ray.filter_map(readings => readings.first_where(reading => is_given[reading]))
}

// Returns each cell's known value, if it has one, row by row.
pub fn known_values(grid: Grid, known: [Known]) -> List<F64?> fails Problem {
  claim succeeds == are_usable(grid, known)
  claim if succeeds { result.size == grid.cell_count() }
  claim if succeeds {
    every cell in known {
      grid.has(cell.column, cell.row) and result[grid.index(cell.column, cell.row)] == cell.value
    }
  }

  claim if succeeds {
    every at, value in result {
      if value is not none {
        any cell in known { grid.index(cell.column, cell.row) == at }
      }
    }
  }

  var values = List<F64?>.filled(grid.cell_count(), none)
  for at, cell in known {
    if not grid.has(cell.column, cell.row) { fail :known_outside_grid(at) }
    if not is_in_range(cell.value) { fail :bad_known_value(at) }
    index = grid.index(cell.column, cell.row)
    if values[index] is some(earlier) and earlier != cell.value { fail :conflicting_known(at) }
    values[index] = cell.value
  }

  values
}

pub spec fn are_usable(grid: Grid, known: [Known]) -> Bool {
  every at, cell in known {
    grid.has(cell.column, cell.row) and is_in_range(cell.value) and every earlier in known[..at] {
      if earlier.column == cell.column and earlier.row == cell.row { earlier.value == cell.value }
    }
  }
}
