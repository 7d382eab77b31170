// Rules that compare two reconstructions. This file is only here for its proofs.
//
// Any total may have a say in which rays are set aside, so both rules are about surveys whose rays
// end up in the same roles.

import ./interiors {
  Bounds, Grid, Known, Options, Ray, Reconstruction, is_from_best_pass, reconstruct,
}
import ./src/roles { Role, fitted_equations, withheld_equations }
import ./src/survey { Survey, known_values }

// Only the fitted rays' totals make a pass's picture. The others can at most choose another pass.
pub proof fn only_fitted_totals_make_the_picture(
  grid: Grid,
  rays: [Ray],
  totals: [F64],
  others: [F64],
  bounds: Bounds,
  known: [Known],
  options: Options,
) {
  require reconstruct(grid, rays, totals, bounds, known, options) returns _
  require reconstruct(grid, rays, others, bounds, known, options) returns _

  spec first = reconstruct(grid, rays, totals, bounds, known, options)
  spec second = reconstruct(grid, rays, others, bounds, known, options)
  spec used = roles_of(first)
  claim if roles_of(second) == used
      and agree_on(:fitted, used, totals, others)
      and first.best_pass == second.best_pass {
    first.cells == second.cells
  } by {
    spec survey = Survey(grid, known_values(grid, known), rays, totals, bounds)
    spec other = Survey(grid, known_values(grid, known), rays, others, bounds)

    // The passes see nothing but the fitted equations, and those are the same.
    same_fitted(survey, other, used)

    prove every reading, report in first.rays { report.role == second.rays[reading].role }
    prove every at, cell in first.cells { (cell is :unknown) == (second.cells[at] is :unknown) }
    same_estimates(first, second, survey, other, options)
  }
}

// What the set-aside rays read changes no cell, no pass's error and no choice of pass.
pub proof fn set_aside_totals_have_no_part(
  grid: Grid,
  rays: [Ray],
  totals: [F64],
  others: [F64],
  bounds: Bounds,
  known: [Known],
  options: Options,
) {
  require reconstruct(grid, rays, totals, bounds, known, options) returns _
  require reconstruct(grid, rays, others, bounds, known, options) returns _

  spec first = reconstruct(grid, rays, totals, bounds, known, options)
  spec second = reconstruct(grid, rays, others, bounds, known, options)
  spec used = roles_of(first)
  claim if roles_of(second) == used
      and agree_on(:fitted, used, totals, others)
      and agree_on(:withheld, used, totals, others) {
    identical(first.withheld_errors, second.withheld_errors)
      and first.best_pass == second.best_pass
      and first.cells == second.cells
  } by {
    spec survey = Survey(grid, known_values(grid, known), rays, totals, bounds)
    spec other = Survey(grid, known_values(grid, known), rays, others, bounds)

    // The same fitted equations give the same passes.
    same_fitted(survey, other, used)

    // The errors are the withheld rays', so their equations have to match too.
    same_withheld(survey, other, used)
    same_errors(first, second, survey, other, options)
    only_fitted_totals_make_the_picture(grid, rays, totals, others, bounds, known, options)
  }
}

spec fn roles_of(found: Reconstruction) -> [Role] { found.rays.map(report => report.role) }

spec fn agree_on(wanted: Role, roles: [Role], totals: [F64], others: [F64]) -> Bool {
  totals.size == roles.size and others.size == roles.size and every reading, role in roles {
    if role == wanted { identical(totals[reading], others[reading]) }
  }
}

// Says that two surveys measure the same rays on the same grid, within the same bounds.
spec fn have_same_layout(survey: Survey, other: Survey) -> Bool {
  identical(survey.grid, other.grid)
    and identical(survey.bounds, other.bounds)
    and identical(survey.footprints, other.footprints)
    and identical(survey.readings_by_ray, other.readings_by_ray)
}

spec fn fit_alike(survey: Survey, other: Survey, roles: [Role]) -> Bool {
  if fitted_equations(survey, roles) returns these
      and fitted_equations(other, roles) returns those {
    identical(these, those)
  }
}

spec fn withhold_alike(survey: Survey, other: Survey, roles: [Role]) -> Bool {
  if withheld_equations(survey, roles) returns these
      and withheld_equations(other, roles) returns those {
    identical(these, those)
  }
}

proof fn same_fitted(survey: Survey, other: Survey, roles: [Role]) {
  require have_same_layout(survey, other), agree_on(:fitted, roles, survey.totals, other.totals)

  claim fit_alike(survey, other, roles)
}

proof fn same_withheld(survey: Survey, other: Survey, roles: [Role]) {
  require have_same_layout(survey, other), agree_on(:withheld, roles, survey.totals, other.totals)

  claim withhold_alike(survey, other, roles)
}

proof fn same_estimates(
  first: Reconstruction,
  second: Reconstruction,
  survey: Survey,
  other: Survey,
  options: Options,
) {
  require is_from_best_pass(first, survey, options)
  require is_from_best_pass(second, other, options)
  require roles_of(first) == roles_of(second), first.best_pass == second.best_pass
  require have_same_layout(survey, other), fit_alike(survey, other, roles_of(first))

  claim first.cells.size == second.cells.size and every at, cell in first.cells {
    if cell is :estimated(value) and second.cells[at] is :estimated(again) {
      identical(value, again)
    }
  }
}

proof fn same_errors(
  first: Reconstruction,
  second: Reconstruction,
  survey: Survey,
  other: Survey,
  options: Options,
) {
  require is_from_best_pass(first, survey, options)
  require is_from_best_pass(second, other, options)
  require roles_of(first) == roles_of(second)
  require have_same_layout(survey, other), fit_alike(survey, other, roles_of(first))
  require withhold_alike(survey, other, roles_of(first))

  claim identical(first.withheld_errors, second.withheld_errors)
}
