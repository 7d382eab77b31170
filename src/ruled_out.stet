// Finds the totals that are too small or too large for the bounds, as a dead or stuck sensor's are.
// No picture and no other ray can clear them.

import ./bounds { Bounds }
import ./equations { Equation }
import ./options { Options }
import ./survey { Survey }

pub fn ruled_out_readings(survey: Survey, options: Options) -> List<Size> {
  claim every reading in result { reading < survey.totals.size }

  if not options.can_name_rays() { return [] }

  allowed = options.tolerance * survey.scale.typical_total
  survey.readings().filter(reading => {
    equation = survey.equation(reading)
    is_too_small(equation, survey.bounds, allowed) or is_too_large(equation, survey.bounds, allowed)
  })
}

fn is_too_small(equation: Equation, bounds: Bounds, allowed: F64) -> Bool {
  equation.is_far_below(bounds)
    and equation.footprint.total_at(bounds.low) - equation.total > allowed
}

fn is_too_large(equation: Equation, bounds: Bounds, allowed: F64) -> Bool {
  equation.is_far_above(bounds)
    and equation.total - equation.footprint.total_at(bounds.high) > allowed
}
