// Evens out a picture that leans to one side, so that the rays can be judged by it.
//
// A pass ends on one group of directions, and a failed view in that group drags the whole picture
// its way. Every ray is then far off, so none stands out until that's undone.

import ./equations { Equation }
import ./roles { Role, fitted_equations }
import ./scale { Scale }
import ./solver { evened }
import ./survey { Survey }

// A mismatch of up to this share of a typical total doesn't show which way a picture leans. It
// isn't `tolerance`, since a view that's off by more than that moves the other rays by less.
const leaning_share = 0.02

// A picture that doesn't lean is left alone, since evening it out would get more of the good rays
// through a flaw named.
pub fn picture_to_judge_by(survey: Survey, roles: [Role], values: [F64]) -> List<F64> {
  fitted = fitted_equations(survey, roles)
  if leans(fitted, survey.scale, values) {
    evened(fitted, survey.bounds, values)
  } else {
    copy values
  }
}

fn leans(fitted: [Equation], scale: Scale, values: [F64]) -> Bool {
  limit = leaning_share * scale.typical_total
  misses = fitted.map(equation => equation.mismatch(values))
  lean = misses.count(miss => miss > limit) - misses.count(miss => miss < -limit)
  2 * lean.abs() > fitted.count(equation => equation.total != 0.0)
}
