// Reconstructs a grid from totals that were measured along straight rays.
//
// A ray's total is taken to be the sum, over the cells that it crosses, of the cell's value times
// the ray's length in that cell. Start with `reconstruct`.

pub module

part src/promises

import ./src/bounds as bounding
import ./src/contradictions { leaves_no_contradiction }
import ./src/coverage as coverages
import ./src/grid as grids
import ./src/options as settings
import ./src/passes { Fit, is_best }
import ./src/problem { is_in_range }
import ./src/refitting { Attempt, settle }
import ./src/roles
import ./src/ruled_out { ruled_out_readings }
import ./src/survey as surveys { Survey, are_usable, known_values }
import ./src/tracing

pub type Grid = grids.Grid
pub type Point = grids.Point
pub type Ray = tracing.Ray
pub type Crossing = tracing.Crossing
pub type Known = surveys.Known
pub type Bounds = bounding.Bounds
pub type Coverage = coverages.Coverage
pub type Role = roles.Role
pub type Options = settings.Options
pub type Problem = problem.Problem

pub type Cell =
  | known(F64)      // The value that the user gave.
  | estimated(F64)  // A value within the bounds. The cell's coverage says how well it's supported.
  | unknown         // No ray crosses the cell, or only rays that were set aside.

pub fn Cell.value(self) -> F64? {
  match self {
    :known(value) | :estimated(value) => value
    :unknown => none
  }
}

// What a ray was used for, and the total that the returned picture gives it. An unknown cell counts
// there as the fitted rays' mean value, kept within the bounds.
pub data RayReport { role: Role, predicted: F64 }

pub data Reconstruction {
  // These have an item for each cell, at the position that `grid.index(column, row)` gives.
  cells: List<Cell>,
  coverage: List<Coverage>,

  // This has an item for each ray, in the order that they were given.
  rays: List<RayReport>,

  // The positions of the rays that disagree with the rest or were set aside, in rising order.
  disagreeing: List<Size>,

  // After each pass, how far the withheld rays' totals were from their predictions, on average. If
  // no ray could be withheld, these are all 0.
  withheld_errors: List<F64>,

  // The position in that list of the pass that the cells come from.
  best_pass: Size,
}

// Finds the cells' values from each ray's measured total. The same input gives the same result.
pub fn reconstruct(
  grid: Grid,
  rays: [Ray],
  totals: [F64],
  bounds: Bounds,
  known: [Known] = [],
  options: Options = Options {},
) -> Reconstruction fails Problem {
  // These are README.md's promises, under its headings. src/promises.stet spells each one out, and
  // proved.stet has the two that compare one call with another.
  spec checked = Survey(grid, known_values(grid, known), rays, totals, bounds)

  // Bad input
  claim succeeds == is_valid_input(grid, rays, totals, bounds, known, options)

  // Cells
  claim if succeeds { result.cells.size == grid.cell_count() }
  claim if succeeds { result.rays.size == rays.size }
  claim if succeeds { keeps_known_cells(result, grid, known) }
  claim if succeeds { calls_no_other_cell_known(result, grid, known) }
  claim if succeeds { stays_within_bounds(result, bounds) }
  claim if succeeds { estimates_just_the_fitted_cells(result, grid, rays) }
  claim if succeeds { loses_cells_only_by_setting_aside(result, grid, rays) }

  // The picture
  claim if succeeds { chooses_the_best_pass(result, options) }
  claim if succeeds {
    checked returns _ and is_from_best_pass(result, checked, options)
  }

  // Bad rays
  claim if succeeds { names_all_that_are_set_aside(result) }
  claim if succeeds { names_each_once_in_order(result) }
  claim if succeeds { sets_aside_only_what_others_can_check(result, checked) }
  claim if succeeds and options.max_refits == 0 { gives_no_ray_the_role(result, :set_aside) }
  claim if succeeds {
    names_and_sets_aside(result, ruled_out_readings(checked, options), checked, options)
  }

  // Readings of one ray
  claim if succeeds { withholds_readings_together(result, rays) }
  claim if succeeds {
    leaves_no_contradiction(result.disagreeing, checked, options)
  }

  // Confirmed rays
  claim if succeeds { never_leaves_out(result, options.confirmed) }
  claim if succeeds {
    fits_each_that_crosses_a_free_cell(result, options.confirmed, grid, rays)
  }

  claim if succeeds and roles.is_mostly_confirmed(checked.footprints, options.confirmed) {
    gives_no_ray_the_role(result, :withheld)
  }

  check_rays(rays)
  check_totals(totals, rays.size)
  if not bounds.is_valid() { fail :bad_bounds }
  if options.problem() is some(reason) { fail reason }
  given_values = known_values(grid, known)
  check_confirmed(options.confirmed, rays.size)
  survey = Survey(grid, given_values, rays, totals, bounds)

  attempt = settle(survey, options)
  found = report_on(survey, attempt)
  prove is_from_best_pass(found, survey, options) by {
    prove identical(attempt_behind(found, attempt.fit.values, attempt.blamed), attempt)
  }

  found
}

// Returns the ray's length in each cell that it passes through. Two cells share equally a stretch
// that runs along their border, and whatever is outside the grid is left out.
pub fn crossings(grid: Grid, ray: Ray) -> List<Crossing> fails Problem {
  check_rays([ray])
  tracing.crossings(grid, ray)
}

// Returns how well the rays see each cell, row by row. It needs no measurements, so it can be used
// to plan them.
pub fn coverage(grid: Grid, rays: [Ray]) -> List<Coverage> fails Problem {
  check_rays(rays)
  coverages.coverage(grid, rays)
}

fn report_on(survey: Survey, attempt: Attempt) -> Reconstruction {
  require attempt.roles.size == survey.footprints.size
  require attempt.fit.values.size == survey.grid.cell_count()

  claim shows(result, survey, attempt.fit.values)
  claim result.rays.map(report => report.role) == attempt.roles
  claim estimates_just_the_fitted_cells(result, survey.grid, survey.segments)

  values = attempt.fit.values
  fitted = roles.count_fitted(survey.footprints, attempt.roles, survey.grid.cell_count())
  Reconstruction {
    cells: List.filled_by(
      survey.grid.cell_count(),
      at => cell_of(survey.known[at], fitted[at], values[at]),
    ),
    coverage: coverages.coverage(survey.grid, survey.segments),
    rays: List.filled_by(survey.segments.size, at => RayReport {
      role: attempt.roles[at],
      predicted: survey.footprints[at].predict(values),
    }),
    disagreeing: attempt.named(),
    withheld_errors: attempt.fit.errors,
    best_pass: attempt.fit.best_pass,
  }
}

fn cell_of(given: F64?, fitted_readings: Int, estimate: F64) -> Cell {
  if given is some(value) { return :known(value) }
  if fitted_readings == 0 { :unknown } else { :estimated(estimate) }
}

fn check_rays(rays: [Ray]) fails Problem {
  if rays.find_where(ray => not ray.is_in_range()) is some(at) { fail :bad_ray(at) }
}

fn check_totals(totals: [F64], ray_count: Size) fails Problem {
  if totals.size != ray_count { fail :wrong_total_count }
  if totals.find_where(total => not is_in_range(total)) is some(at) { fail :bad_total(at) }
}

fn check_confirmed(confirmed: [Int], ray_count: Size) fails Problem {
  if confirmed.find_where(reading => not (0 <= reading < ray_count)) is some(at) {
    fail :bad_confirmed(at)
  }
}
