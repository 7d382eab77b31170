// Runs the passes, and keeps the one that best predicts the withheld rays.

import math
import ./equations { Equation }
import ./roles { Role, equations_with }
import ./solver { Bounds, Solver }

pub data Fit {
  values: List<F64>,

  // The position in `errors` of the pass that the values come from.
  best_pass: Size,
  errors: List<F64>,
}

// A tie goes to the later pass, which is closer to the fitted rays. So if no ray is withheld, the
// last pass is returned.
pub fn best_pass(
  equations: [Equation],
  roles: [Role],
  cell_count: Size,
  bounds: Bounds,
  passes: Int,
  relaxation: F64,
) -> Fit {
  require bounds.is_valid(), passes >= 1

  claim bounds.contain(result.values)
  claim result.errors.size == passes and is_least(result.errors, result.best_pass)

  // The values are the ones that earned that error.
  claim identical(
    result.errors[result.best_pass],
    mean_error(equations_with(equations, roles, :withheld), result.values),
  )

  fitted = equations_with(equations, roles, :fitted)
  withheld = equations_with(equations, roles, :withheld)
  var solver = Solver(fitted, cell_count, bounds)
  var fit = Fit { values: [], best_pass: 0, errors: [] }
  for pass in 0..passes {
    invariant if pass > 0 {
      is_least(fit.errors, fit.best_pass)
        and identical(fit.errors[fit.best_pass], mean_error(withheld, fit.values))
    }

    solver.run_pass(relaxation)
    error = mean_error(withheld, solver.values)
    if pass == 0 or error <= fit.errors[fit.best_pass] {
      fit.values = solver.values
      fit.best_pass = pass
    }

    fit.errors.push(error)
  }

  fit
}

pub spec fn is_least(errors: [F64], at: Int) -> Bool {
  0 <= at < errors.size and not any error in errors { error < errors[at] }
}

// The mismatches aren't squared, since one bad ray would then choose the pass by itself.
fn mean_error(equations: [read Equation], values: [F64]) -> F64 {
  if equations.is_empty() { return 0.0 }
  math.sum_of(equations, equation => equation.mismatch(values).abs()) / F64(equations.size)
}
