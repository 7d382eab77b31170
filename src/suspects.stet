// Finds the readings whose mismatch is too large to put down to the grid or to their own cells.

import ./footprints { Footprint, count_readings }
import ./survey { Survey }

// A reading that's out of line unless a cell that it shares is to blame, and the mismatch that's
// left to explain.
pub data Suspect { reading: Size, miss: F64 }

// Returns the readings that are off by more than the limit, even with those two excuses.
pub fn suspects_among(
  readings: [Size],
  survey: Survey,
  picture: [F64],
  limit: F64,
) -> List<Suspect> {
  lone = lone_repeats(survey)
  readings.filter_map(reading => {
    if lone.has(reading) and survey.equation(reading).miss_beyond(survey.bounds) <= limit {
      return none
    }

    miss = miss_beyond_resolution(survey, reading, picture)
    if miss > limit { Suspect { reading, miss } } else { none }
  })
}

// Returns the readings of the rays that were read more than once, but share no free cell with
// another ray. A picture has only their word for their cells, so only the bounds can speak against
// them.
fn lone_repeats(survey: Survey) -> Set<Size> {
  firsts = survey.readings_by_ray.map(readings => readings[0])
  counts = count_readings(survey.footprints, firsts, survey.grid.cell_count())
  lone = survey.readings_by_ray.filter(readings => {
    cells = survey.footprints[readings[0]].cells
    readings.size > 1 and not cells.is_empty() and cells.all(cell => counts[cell] == 1)
  })

  Set.of(lone.flat_map(readings => readings))
}

// A grid can't say where in a cell an edge lies, so even a perfect ray has a large mismatch if it
// grazes one. This returns the part that moving the ray half a cell to either side doesn't explain.
fn miss_beyond_resolution(survey: Survey, reading: Size, picture: [F64]) -> F64 {
  equation = survey.equation(reading)
  var lowest = equation.mismatch(picture), highest = lowest
  for side in [-0.5, 0.5] {
    moved = survey.segments[reading].moved(
      -side * equation.footprint.direction.sin() * survey.grid.cell_width(),
      side * equation.footprint.direction.cos() * survey.grid.cell_height(),
    )

    if moved.is_in_range() {
      mismatch = equation.total - Footprint(survey.grid, survey.known, moved).predict(picture)
      (lowest, highest) = (min(lowest, mismatch), max(highest, mismatch))
    }
  }

  max(max(lowest, -highest), 0.0)
}
