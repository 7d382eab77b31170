// Judges the readings by a fit. One disagrees if the bounds rule it out, if it's out of line with
// the picture, or if another reading of the same ray contradicts it.

import ./contradictions { with_contradicted }
import ./leaning { picture_to_judge_by }
import ./limits { Limits }
import ./options { Options }
import ./out_of_line { out_of_line }
import ./roles { Role }
import ./ruled_out { ruled_out_readings }
import ./survey { Survey }

// Returns the readings that are blamed, given the values that were fitted with these roles.
pub fn judge(survey: Survey, roles: [Role], values: [F64], options: Options) -> List<Size> {
  picture = picture_to_judge_by(survey, roles, values)
  with_contradicted(misfits(survey, roles, picture, options), survey, options)
}

// Returns the readings that are ruled out or out of line with the picture, in rising order.
pub fn misfits(survey: Survey, roles: [Role], picture: [F64], options: Options) -> List<Size> {
  claim every reading in ruled_out_readings(survey, options) { result.has(reading) }

  ruled_out = ruled_out_readings(survey, options)
  misses = survey.misses(picture)
  limits = Limits(survey, roles, misses, options)
  (ruled_out + out_of_line(survey, picture, misses, limits, Set.of(ruled_out))).sorted()
}
