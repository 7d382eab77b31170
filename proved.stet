// Rules that compare two reconstructions. This file is only here for its proofs.
//
// Any total may have a say in which rays are set aside, so both rules are about surveys whose rays
// end up in the same roles.

import ./interiors {
  Bounds, Grid, Known, Options, Ray, Reconstruction, is_from_best_pass, reconstruct,
}
import ./src/roles { Role, fitted_equations, withheld_equations }
import ./src/survey { Survey, known_values }

// Only the fitted rays' totals make a pass's picture. The others can at most choose another pass.
pub proof fn only_fitted_totals_make_the_picture(
  grid: Grid,
  rays: [Ray],
  totals: [F64],
  others: [F64],
  bounds: Bounds,
  known: [Known],
  options: Options,
) {
  require reconstruct(grid, rays, totals, bounds, known, options) returns _
  require reconstruct(grid, rays, others, bounds, known, options) returns _

  spec first = reconstruct(grid, rays, totals, bounds, known, options)
  spec second = reconstruct(grid, rays, others, bounds, known, options)
  spec used = roles_of(first)
  claim if roles_of(second) == used
      and agree_on(:fitted, used, totals, others)
      and first.best_pass == second.best_pass {
    first.cells == second.cells
  } by {
    // The passes see nothing but the fitted equations, and those are the same.
    same_equations(grid, known_values(grid, known), rays, totals, others, bounds, used, :fitted)

    prove every reading, report in first.rays { report.role == second.rays[reading].role }
    prove every at, cell in first.cells { (cell is :unknown) == (second.cells[at] is :unknown) }
    same_estimates(
      first,
      second,
      Survey(grid, known_values(grid, known), rays, totals, bounds),
      Survey(grid, known_values(grid, known), rays, others, bounds),
      options,
    )
  }
}

// What the set-aside rays read changes no cell, no pass's error and no choice of pass.
pub proof fn set_aside_totals_have_no_part(
  grid: Grid,
  rays: [Ray],
  totals: [F64],
  others: [F64],
  bounds: Bounds,
  known: [Known],
  options: Options,
) {
  require reconstruct(grid, rays, totals, bounds, known, options) returns _
  require reconstruct(grid, rays, others, bounds, known, options) returns _

  spec first = reconstruct(grid, rays, totals, bounds, known, options)
  spec second = reconstruct(grid, rays, others, bounds, known, options)
  spec used = roles_of(first)
  claim if roles_of(second) == used
      and agree_on(:fitted, used, totals, others)
      and agree_on(:withheld, used, totals, others) {
    identical(first.withheld_errors, second.withheld_errors)
      and first.best_pass == second.best_pass
      and first.cells == second.cells
  } by {
    // The same fitted equations give the same passes.
    same_equations(grid, known_values(grid, known), rays, totals, others, bounds, used, :fitted)

    // The errors are the withheld rays', so their equations have to match too.
    same_equations(grid, known_values(grid, known), rays, totals, others, bounds, used, :withheld)
    same_errors(
      first,
      second,
      Survey(grid, known_values(grid, known), rays, totals, bounds),
      Survey(grid, known_values(grid, known), rays, others, bounds),
      options,
    )
    only_fitted_totals_make_the_picture(grid, rays, totals, others, bounds, known, options)
  }
}

spec fn roles_of(found: Reconstruction) -> [Role] { found.rays.map(report => report.role) }

spec fn agree_on(wanted: Role, roles: [Role], totals: [F64], others: [F64]) -> Bool {
  totals.size == roles.size and others.size == roles.size and every reading, role in roles {
    if role == wanted { identical(totals[reading], others[reading]) }
  }
}

proof fn same_equations(
  grid: Grid,
  known: List<F64?>,
  rays: [Ray],
  totals: [F64],
  others: [F64],
  bounds: Bounds,
  roles: [Role],
  wanted: Role,
) {
  require known.size == grid.cell_count(), rays.all(ray => ray.is_in_range())
  require rays.size == roles.size, agree_on(wanted, roles, totals, others)

  claim if Survey(grid, known, rays, totals, bounds) returns survey
      and Survey(grid, known, rays, others, bounds) returns other {
    are_alike(survey, other, roles, wanted)
  }
}

// Says that two surveys have the same equations for the rays that have a role.
spec fn are_alike(survey: Survey, other: Survey, roles: [Role], wanted: Role) -> Bool {
  identical(survey.grid, other.grid)
    and identical(survey.bounds, other.bounds)
    and (if wanted == :fitted
        and fitted_equations(survey, roles) returns chosen
        and fitted_equations(other, roles) returns also_chosen {
          identical(chosen, also_chosen)
        })
    and if wanted == :withheld
        and withheld_equations(survey, roles) returns chosen
        and withheld_equations(other, roles) returns also_chosen {
          identical(chosen, also_chosen)
        }
}

proof fn same_estimates(
  first: Reconstruction,
  second: Reconstruction,
  survey: Survey,
  other: Survey,
  options: Options,
) {
  require is_from_best_pass(first, survey, options)
  require is_from_best_pass(second, other, options)
  require roles_of(first) == roles_of(second), first.best_pass == second.best_pass
  require are_alike(survey, other, roles_of(first), :fitted)

  claim first.cells.size == second.cells.size and every at, cell in first.cells {
    if cell is :estimated(value) and second.cells[at] is :estimated(again) {
      identical(value, again)
    }
  }
}

proof fn same_errors(
  first: Reconstruction,
  second: Reconstruction,
  survey: Survey,
  other: Survey,
  options: Options,
) {
  require is_from_best_pass(first, survey, options)
  require is_from_best_pass(second, other, options)
  require roles_of(first) == roles_of(second)
  require are_alike(survey, other, roles_of(first), :fitted)
  require are_alike(survey, other, roles_of(first), :withheld)

  claim identical(first.withheld_errors, second.withheld_errors)
}
