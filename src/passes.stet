// Runs the passes, and keeps the one that best predicts the withheld rays.

import math
import ./bounds { Bounds }
import ./equations { Equation }
import ./grid { Grid }
import ./options { Options }
import ./roles { Role, fitted_equations, withheld_equations }
import ./solver { Solver }
import ./survey { Survey }

pub data Fit {
  values: List<F64>,

  // The position in `errors` of the pass that the values come from.
  best_pass: Size,
  errors: List<F64>,
}

// A tie goes to the later pass, which is closer to the fitted rays. So if no ray is withheld, the
// last pass is returned.
pub fn best_pass(survey: Survey, roles: [Role], options: Options) -> Fit {
  require survey.bounds.is_valid(), options.passes >= 1

  claim survey.bounds.contain(result.values)
  claim result.errors.size == options.passes and is_best(result.errors, result.best_pass)

  claim result.comes_from(survey, roles, options)

  fitted = fitted_equations(survey, roles)
  withheld = withheld_equations(survey, roles)
  var solver = Solver(fitted, survey.grid, survey.bounds, options.smoothing)
  var fit = Fit { values: [], best_pass: 0, errors: [] }
  spec var seen = List<List<F64>>()
  for pass in 0..options.passes {
    invariant identical(
      solver,
      every_picture.given(fitted, survey.grid, survey.bounds, options).after(pass).solver,
    )
    invariant identical(
      seen,
      every_picture.given(fitted, survey.grid, survey.bounds, options).after(pass).pictures,
    )
    invariant seen.size == pass and fit.errors.size == pass
    invariant every done, error in fit.errors { is_error_of(error, withheld, seen[done]) }

    invariant if pass > 0 {
      is_best(fit.errors, fit.best_pass) and identical(fit.values, seen[fit.best_pass])
    }

    solver.run_pass(options.relaxation)
    spec seen = seen + [solver.values]
    error = mean_error(withheld, solver.values)
    if pass == 0 or error <= fit.errors[fit.best_pass] {
      fit.values = solver.values
      fit.best_pass = pass
    }

    fit.errors.push(error)
  }

  fit
}

// Says that the passes were made from the fitted rays alone, that the values are the chosen pass's,
// and that each error is the one that its pass earned on the withheld rays.
pub spec fn Fit.comes_from(self, survey: Survey, roles: [Role], options: Options) -> Bool {
  opaque

  if not can_be_replayed(survey, roles, options) { return false }
  fitted = fitted_equations(survey, roles)
  withheld = withheld_equations(survey, roles)
  pictures = every_picture(fitted, survey.grid, survey.bounds, options)
  @best_pass < pictures.size
    and identical(@values, pictures[@best_pass])
    and @errors.size == pictures.size
    and every pass, error in @errors { is_error_of(error, withheld, pictures[pass]) }
}

// Says that the calls which the claims make don't panic, so that no claim has to assume it.
spec fn can_be_replayed(survey: Survey, roles: [Role], options: Options) -> Bool {
  fitted_equations(survey, roles) returns _
    and withheld_equations(survey, roles) returns _
    and every_picture(
      fitted_equations(survey, roles),
      survey.grid,
      survey.bounds,
      options,
    ) returns _
}

spec fn is_error_of(error: F64, withheld: [Equation], picture: [F64]) -> Bool {
  mean_error(withheld, picture) returns _ and identical(error, mean_error(withheld, picture))
}

// Returns the picture after each pass. Only claims use this, to say what a pass's picture is.
fn every_picture(
  fitted: [Equation],
  grid: Grid,
  bounds: Bounds,
  options: Options,
) -> List<List<F64>> {
  claim result.size == max(options.passes, 0)
  claim every picture in result { picture.size == grid.cell_count() }

  var solver = Solver(fitted, grid, bounds, options.smoothing), pictures = List<List<F64>>()
  for _ in 0..options.passes {
    solver.run_pass(options.relaxation)
    pictures.push(solver.values)
  }

  pictures
}

// Says that no error is lower, and no later one as low. A NaN could only be chosen if it came
// first.
pub spec fn is_best(errors: [F64], at: Int) -> Bool {
  0 <= at < errors.size and (at == 0 or errors[at] <= errors[0]) and every other, error in errors {
    not error < errors[at] and not (other > at and error == errors[at])
  }
}

// The mismatches aren't squared, since one bad ray would then choose the pass by itself.
fn mean_error(equations: [Equation], values: [F64]) -> F64 {
  if equations.is_empty() { return 0.0 }
  math.sum_of(equations, equation => equation.mismatch(values).abs()) / F64(equations.size)
}
