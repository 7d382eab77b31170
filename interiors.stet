// Reconstructs a grid from totals that were measured along straight rays.
//
// A ray's total is taken to be the sum, over the cells that it crosses, of the cell's value times
// the ray's length in that cell. Start with `reconstruct`.

pub module

import ./src/bounds as bounding
import ./src/contradictions { leaves_no_contradiction }
import ./src/coverage as coverages
import ./src/grid as grids
import ./src/options as settings
import ./src/passes { Fit, is_best }
import ./src/problem { is_in_range }
import ./src/refitting { Attempt, settle }
import ./src/roles
import ./src/ruled_out { ruled_out_readings }
import ./src/survey as surveys { Survey, are_usable, known_values }
import ./src/tracing

pub type Grid = grids.Grid
pub type Point = grids.Point
pub type Ray = tracing.Ray
pub type Crossing = tracing.Crossing
pub type Known = surveys.Known
pub type Bounds = bounding.Bounds
pub type Coverage = coverages.Coverage
pub type Role = roles.Role
pub type Options = settings.Options
pub type Problem = problem.Problem

pub type Cell =
  | known(F64)      // The value that the user gave.
  | estimated(F64)  // A value within the bounds. The cell's coverage says how well it's supported.
  | unknown         // No ray crosses the cell, or only rays that were set aside.

pub fn Cell.value(self) -> F64? {
  match self {
    :known(value) | :estimated(value) => value
    :unknown => none
  }
}

// What a ray was used for, and the total that the returned picture gives it. An unknown cell counts
// there as the fitted rays' mean value, kept within the bounds.
pub data RayReport { role: Role, predicted: F64 }

pub data Reconstruction {
  // These have an item for each cell, at the position that `grid.index(column, row)` gives.
  cells: List<Cell>,
  coverage: List<Coverage>,

  // This has an item for each ray, in the order that they were given.
  rays: List<RayReport>,

  // The positions of the rays that disagree with the rest or were set aside, in rising order.
  disagreeing: List<Size>,

  // After each pass, how far the withheld rays' totals were from their predictions, on average. If
  // no ray could be withheld, these are all 0.
  withheld_errors: List<F64>,

  // The position in that list of the pass that the cells come from.
  best_pass: Size,
}

// Finds the cells' values from each ray's measured total. The same input gives the same result.
pub fn reconstruct(
  grid: Grid,
  rays: [Ray],
  totals: [F64],
  bounds: Bounds,
  known: [Known] = [],
  options: Options = Options {},
) -> Reconstruction fails Problem {
  // Only bad input is refused.
  claim succeeds
    == (rays.all(ray => ray.is_in_range())
      and totals.size == rays.size
      and totals.all(total => is_in_range(total))
      and bounds.is_valid()
      and options.problem() is none
      and are_usable(grid, known)
      and options.confirmed.all(reading => 0 <= reading < rays.size))

  claim if succeeds { result.cells.size == grid.cell_count() }

  // Known cells never change, and no other cell is passed off as known.
  claim if succeeds {
    every given in known {
      result.cells[grid.index(given.column, given.row)] is :known(value) and value == given.value
    }
  }

  claim if succeeds {
    every at, cell in result.cells {
      if cell is :known(_) {
        any given in known { grid.index(given.column, given.row) == at }
      }
    }
  }

  // All the others stay within the bounds.
  claim if succeeds {
    every cell in result.cells {
      if cell is :estimated(value) { bounds.low <= value <= bounds.high }
    }
  }

  // A cell that isn't known has an estimate exactly when a fitted ray crosses it.
  claim if succeeds { result.rays.size == rays.size }
  claim if succeeds {
    every at, cell in result.cells {
      cell is :known(_)
        or (cell is :estimated(_)) == any reading, report in result.rays {
          report.role == :fitted and tracing.crosses(grid, rays[reading], at)
        }
    }
  }

  // So that no cell is lost by withholding, only set-aside rays cross an unknown one. With no
  // refits, there are none of those.
  claim if succeeds {
    every at, cell in result.cells {
      every reading, report in result.rays {
        if cell is :unknown and tracing.crosses(grid, rays[reading], at) {
          report.role == :set_aside
        }
      }
    }
  }

  claim if succeeds and options.max_refits == 0 {
    every report in result.rays { report.role != :set_aside }
  }

  // A confirmed ray is never left out, and is fitted if it crosses a cell that isn't known.
  claim if succeeds {
    every reading in options.confirmed { result.rays[reading].role is :fitted | :no_free_cell }
  }

  claim if succeeds {
    every reading in options.confirmed {
      every at, cell in result.cells {
        if cell is not :known(_) and tracing.crosses(grid, rays[reading], at) {
          result.rays[reading].role == :fitted
        }
      }
    }
  }

  // If few rays are left to withhold, a bad one among them can't hide there or choose the pass.
  claim if succeeds {
    spec checked = Survey(grid, known_values(grid, known), rays, totals, bounds)
    if roles.is_mostly_confirmed(checked.footprints, options.confirmed) {
      every report in result.rays { report.role != :withheld }
    }
  }

  // No reading of a ray is withheld while another reading of it is fitted.
  claim if succeeds {
    every reading, report in result.rays {
      every other, again in result.rays {
        if rays[reading].has_same_ends(rays[other]) and report.role == :withheld {
          again.role != :fitted
        }
      }
    }
  }

  // No ray is dropped in silence, and each one that's named is named once, in rising order.
  claim if succeeds {
    every reading, report in result.rays {
      if report.role == :set_aside { result.disagreeing.has(reading) }
    }
  }

  claim if succeeds {
    every at in 1..result.disagreeing.size { result.disagreeing[at - 1] < result.disagreeing[at] }
  }

  // A total that's too small or too large is named whatever the other rays read, and is set aside
  // if it can be.
  claim if succeeds {
    spec checked = Survey(grid, known_values(grid, known), rays, totals, bounds)
    every reading in ruled_out_readings(checked, options) {
      result.disagreeing.has(reading)
        and if options.max_refits > 0
            and not options.confirmed.has(reading)
            and roles.shares_a_cell(checked.footprints, grid.cell_count(), reading) {
              result.rays[reading].role == :set_aside
            }
    }
  }

  // When two readings of one ray are far apart, at least one is named.
  claim if succeeds {
    spec checked = Survey(grid, known_values(grid, known), rays, totals, bounds)
    leaves_no_contradiction(result.disagreeing, checked, options)
  }

  // Every pass is run, and none predicts the withheld rays better than the one that's chosen. A
  // tie goes to the later pass.
  claim if succeeds {
    result.withheld_errors.size == options.passes
      and is_best(result.withheld_errors, result.best_pass)
  }

  // The picture is that pass's, and was made from the fitted rays alone.
  claim if succeeds {
    Survey(grid, known_values(grid, known), rays, totals, bounds) returns _
      and is_from_best_pass(
        result,
        Survey(grid, known_values(grid, known), rays, totals, bounds),
        options,
      )
  }

  check_rays(rays)
  check_totals(totals, rays.size)
  if not bounds.is_valid() { fail :bad_bounds }
  if options.problem() is some(reason) { fail reason }
  given_values = known_values(grid, known)
  check_confirmed(options.confirmed, rays.size)
  survey = Survey(grid, given_values, rays, totals, bounds)

  attempt = settle(survey, options)
  found = report_on(survey, attempt)
  prove is_from_best_pass(found, survey, options) by {
    prove identical(attempt_behind(found, attempt.fit.values, attempt.blamed), attempt)
  }

  found
}

// Returns the ray's length in each cell that it passes through. Two cells share equally a stretch
// that runs along their border, and whatever is outside the grid is left out.
pub fn crossings(grid: Grid, ray: Ray) -> List<Crossing> fails Problem {
  check_rays([ray])
  tracing.crossings(grid, ray)
}

// Returns how well the rays see each cell, row by row. It needs no measurements, so it can be used
// to plan them.
pub fn coverage(grid: Grid, rays: [Ray]) -> List<Coverage> fails Problem {
  check_rays(rays)
  coverages.coverage(grid, rays)
}

fn report_on(survey: Survey, attempt: Attempt) -> Reconstruction {
  require attempt.roles.size == survey.footprints.size
  require attempt.fit.values.size == survey.grid.cell_count()

  claim shows(result, survey, attempt.fit.values)
  claim result.rays.map(report => report.role) == attempt.roles
  claim every at, cell in result.cells {
    cell is :known(_)
      or (cell is :estimated(_)) == any reading, report in result.rays {
        report.role == :fitted and tracing.crosses(survey.grid, survey.segments[reading], at)
      }
  }

  values = attempt.fit.values
  fitted = roles.count_fitted(survey.footprints, attempt.roles, survey.grid.cell_count())
  Reconstruction {
    cells: List.filled_by(
      survey.grid.cell_count(),
      at => cell_of(survey.known[at], fitted[at], values[at]),
    ),
    coverage: coverages.coverage(survey.grid, survey.segments),
    rays: List.filled_by(survey.segments.size, at => RayReport {
      role: attempt.roles[at],
      predicted: survey.footprints[at].predict(values),
    }),
    disagreeing: attempt.named(),
    withheld_errors: attempt.fit.errors,
    best_pass: attempt.fit.best_pass,
  }
}

fn cell_of(given: F64?, fitted_readings: Int, estimate: F64) -> Cell {
  if given is some(value) { return :known(value) }
  if fitted_readings == 0 { :unknown } else { :estimated(estimate) }
}

fn check_rays(rays: [Ray]) fails Problem {
  if rays.find_where(ray => not ray.is_in_range()) is some(at) { fail :bad_ray(at) }
}

fn check_totals(totals: [F64], ray_count: Size) fails Problem {
  if totals.size != ray_count { fail :wrong_total_count }
  if totals.find_where(total => not is_in_range(total)) is some(at) { fail :bad_total(at) }
}

fn check_confirmed(confirmed: [Int], ray_count: Size) fails Problem {
  if confirmed.find_where(reading => not (0 <= reading < ray_count)) is some(at) {
    fail :bad_confirmed(at)
  }
}

// Says that the passes were made from the fitted rays alone, that the errors are those passes' on
// the withheld rays, and that the estimates, predictions and verdicts all go by the chosen pass.
// The picture isn't in the result as a whole, since it has guesses for the unknown cells. Nor are
// the blamed readings, since the set-aside ones are named along with them.
internal spec fn is_from_best_pass(
  found: Reconstruction,
  survey: Survey,
  options: Options,
) -> Bool {
  opaque

  any picture: List<F64> {
    any blamed: List<Size> {
      shows(found, survey, picture)
        and attempt_behind(found, picture, blamed).comes_from(survey, options)
        and attempt_behind(found, picture, blamed).is_reported_by(found.disagreeing)
    }
  }
}

spec fn attempt_behind(found: Reconstruction, picture: [F64], blamed: [Size]) -> Attempt {
  Attempt {
    roles: found.rays.map(report => report.role),
    fit: Fit { values: picture, best_pass: found.best_pass, errors: found.withheld_errors },
    blamed,
  }
}

// Says that the estimates and the predicted totals are this picture's.
spec fn shows(found: Reconstruction, survey: Survey, picture: [F64]) -> Bool {
  opaque

  found.cells.size == picture.size
    and found.rays.size == survey.footprints.size
    and (every at, cell in found.cells {
      if cell is :estimated(value) { identical(value, picture[at]) }
    })
    and every reading, report in found.rays {
      survey.footprints[reading].predict(picture) returns _
        and identical(report.predicted, survey.footprints[reading].predict(picture))
    }
}
