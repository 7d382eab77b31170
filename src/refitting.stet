// Fits the picture again without the rays that disagree.
//
// One bad ray leaves a streak that throws its neighbors off too. Each fit starts from nothing,
// because later passes can't remove all of a streak, and every ray is judged afresh against it, so
// that the neighbors are cleared.

import ./disagreement { borne_out, disagreeing, too_small, wild_rays }
import ./equations { Survey }
import ./options { Options }
import ./passes { Fit, best_pass, is_best }
import ./roles { Role, assign_roles, keeps_cells }
import ./solver { Bounds }

pub data Attempt { roles: List<Role>, fit: Fit, disagreeing: List<Size> }

// Says that the fit is the one for the attempt's own roles, and that the rays were judged by it.
pub spec fn Attempt.comes_from(self, survey: Survey, bounds: Bounds, options: Options) -> Bool {
  @fit.comes_from(
    survey.equations,
    @roles,
    survey.grid.cell_count(),
    bounds,
    options.passes,
    options.relaxation,
  )
    and disagreeing(
      survey, bounds, @roles, @fit.values, options.disagreement_factor, options.tolerance,
    ) returns _
    and @disagreeing == disagreeing(
      survey, bounds, @roles, @fit.values, options.disagreement_factor, options.tolerance,
    )
}

// Stops when the rays that disagree are the ones that were left out, or the refits are used up.
pub fn settle(survey: Survey, bounds: Bounds, options: Options) -> Attempt {
  claim bounds.contain(result.fit.values)
  claim result.fit.errors.size == options.passes
    and is_best(result.fit.errors, result.fit.best_pass)

  claim result.roles.size == survey.equations.size
    and keeps_cells(survey.equations, survey.grid.cell_count(), result.roles)

  claim if options.max_refits == 0 { not result.roles.has(:set_aside) }

  // Nothing is left over from an earlier fit.
  claim result.comes_from(survey, bounds, options)

  var attempt = first_attempt(survey, bounds, options)
  var tried = List<List<Role>>(), refits_left = options.max_refits
  while refits_left > 0 {
    decreases refits_left

    tried.push(attempt.roles)
    roles = roles_without(attempt.disagreeing, survey, options)

    // The same roles give the same fit, so once they come round again, whole rounds can be skipped.
    // If nothing changes any more, a round is one refit, and none are left.
    if tried.find_last_where(earlier => earlier == roles) is some(at) {
      refits_left %= tried.size - at
      if refits_left == 0 { break }
    }

    attempt = attempt_with(survey, roles, bounds, options)
    refits_left -= 1
  }

  attempt
}

// Leaves out the totals that are too small or wild, unless no refits are allowed.
fn first_attempt(survey: Survey, bounds: Bounds, options: Options) -> Attempt {
  roles = roles_without([], survey, options)
  if options.max_refits == 0 { return attempt_with(survey, roles, bounds, options) }

  small = too_small(survey, bounds, options.disagreement_factor, options.tolerance)
  wild = wild_rays(survey, bounds, roles, options.disagreement_factor, options.tolerance)
  attempt = attempt_with(survey, roles_without(small + wild, survey, options), bounds, options)
  cleared = Set.of(borne_out(survey, wild, attempt.roles, attempt.fit.values))
  if cleared.is_empty() { return attempt }

  still_wild = wild.filter(ray => not cleared.has(ray))
  attempt_with(survey, roles_without(small + still_wild, survey, options), bounds, options)
}

fn roles_without(suspects: [Size], survey: Survey, options: Options) -> List<Role> {
  assign_roles(
    survey.equations,
    survey.grid.cell_count(),
    options.withheld_share,
    options.seed,
    suspects,
  )
}

fn attempt_with(
  survey: Survey,
  take roles: List<Role>,
  bounds: Bounds,
  options: Options,
) -> Attempt {
  fit = best_pass(
    survey.equations,
    roles,
    survey.grid.cell_count(),
    bounds,
    options.passes,
    options.relaxation,
  )
  Attempt {
    disagreeing: disagreeing(
      survey, bounds, roles, fit.values, options.disagreement_factor, options.tolerance,
    ),
    roles,
    fit,
  }
}
