// Works out how large a mismatch has to be to stand out from the rest.

import ./medians { median }
import ./options { Options }
import ./roles { Role, readings_with }
import ./survey { Survey }

// A total is only wild if it's off by more than this many typical totals.
const wild_tolerance = 3.0

// These apply to every reading, wherever it lies. The wild limit is never the lower of the two.
pub data Limits { ordinary: F64, wild: F64 }

// `misses` has the size of each reading's mismatch with the picture that it's judged by.
pub fn Limits.new(survey: Survey, roles: [Role], misses: [F64], options: Options) -> Limits {
  if not options.can_name_rays() {
    return Limits { ordinary: F64.infinity(), wild: F64.infinity() }
  }

  typical = survey.scale.typical_total
  ordinary = max(
    options.disagreement_factor * usual_miss(survey, roles, misses),
    options.tolerance * typical,
  )
  Limits { ordinary, wild: max(ordinary, wild_tolerance * typical) }
}

// A picture predicts the rays that made it better than it does others, so this takes the worst of
// the medians.
fn usual_miss(survey: Survey, roles: [Role], misses: [F64]) -> F64 {
  var usual = median(survey.readings_by_ray.map(readings => misses[readings[0]]))
  for role in [Role.fitted, Role.withheld] {
    counted = survey.once_each(readings_with(roles, role))
    usual = max(usual, median(counted.map(reading => misses[reading])))
  }

  usual
}
