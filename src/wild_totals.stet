// Finds wild totals before the first fit. Where rays are few, a fit that included one would be so
// spoiled that it no longer stood out.

import ./limits { Limits }
import ./medians { median }
import ./options { Options }
import ./out_of_line { out_of_line }
import ./roles { Role, count_fitted }
import ./ruled_out { ruled_out_readings }
import ./survey { Survey }

// The other rays explain next to none of a wild reading. Even a few of them explain this share of
// the total along a real seam.
const borne_out_share = 0.25

// Returns the readings that are wildly off from even a uniform picture, and aren't ruled out.
pub fn wild_readings(survey: Survey, roles: [Role], options: Options) -> List<Size> {
  // No ray made this picture, so the withheld ones get no median of their own. There may be so few
  // of them that a wild one would be that median.
  pooled = roles.map(role => if role == :withheld { Role.fitted } else { role })
  picture = uniform_picture(survey)
  misses = survey.misses(picture)

  // Good rays miss a uniform picture too, so only a wild mismatch counts.
  wild = Limits(survey, pooled, misses, options).wild
  ruled_out = Set.of(ruled_out_readings(survey, options))
  out_of_line(survey, picture, misses, Limits { ordinary: wild, wild }, ruled_out)
}

// Returns the wild readings that deserve to be fitted after all, given a picture made without them.
// One that crosses an unknown cell can't be cleared in the usual way, since part of its prediction
// is a guess. So it's enough that the other cells bring the prediction nearer to its total.
pub fn borne_out(survey: Survey, wild: [Size], roles: [Role], values: [F64]) -> List<Size> {
  uniform = uniform_picture(survey)
  fitted = count_fitted(survey.footprints, roles, values.size)
  found = List.filled_by(values.size, at => if fitted[at] > 0 { values[at] } else { uniform[at] })
  wild.filter(reading => {
    equation = survey.equation(reading)
    equation.footprint.cells.any(cell => fitted[cell] == 0)
      and equation.mismatch(found).abs()
        <= (1.0 - borne_out_share) * equation.mismatch(uniform).abs()
  })
}

fn uniform_picture(survey: Survey) -> List<F64> {
  level = median(survey.equations().filter_map(equation => equation.mean_value()))
  List.filled(survey.grid.cell_count(), level)
}
