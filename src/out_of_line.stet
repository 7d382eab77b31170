// Finds the readings that are out of line with a picture.
//
// A large mismatch isn't enough. The rays through a small flaw that the picture hasn't caught up
// with have one too, and those are the rays that the user cares about most. So a ray is also
// compared with the others through each cell that it crosses. If most of them are far off in any
// one cell, that cell is to blame and not the ray, unless the bounds rule out any such flaw.

import ./footprints { count_readings }
import ./limits { Limits }
import ./survey { Survey }
import ./suspects { Suspect, suspects_among }

// A wrong cell throws each of its rays off in proportion to that ray's length in it, and the
// longest of those is seldom more than twice the median.
const cell_factor = 3.0

// Returns the readings that are above the limits, and that no cell is to blame for. The ruled-out
// ones aren't judged, and have no say in any cell.
pub fn out_of_line(
  survey: Survey,
  picture: [F64],
  misses: [F64],
  limits: Limits,
  ruled_out: Set<Size>,
) -> List<Size> {
  judged = survey.readings().filter(reading => not ruled_out.has(reading))
  far_off = judged.filter(reading => misses[reading] > limits.ordinary)
  suspects = suspects_among(far_off, survey, picture, limits.ordinary)

  // No flaw within the bounds could come near these totals, so no cell is to blame for them.
  impossible = Set.of(
    suspects
      .map(it => it.reading)
      .filter(reading => survey.equation(reading).miss_beyond(survey.bounds) > limits.wild)
  )

  // A wild total says nothing about a cell, so the others are judged again without it.
  var witnesses = judged.filter(reading => not impossible.has(reading))
  loop {
    decreases witnesses.size

    usual_in_cell = medians_by_cell(survey, witnesses, misses)
    at_fault =
      suspects.filter(it => impossible.has(it.reading) or stands_out(it, survey, usual_in_cell))
    wild = Set.of(at_fault.filter(it => it.miss > limits.wild).map(it => it.reading))
    trusted = witnesses.filter(reading => not wild.has(reading))
    if trusted.size == witnesses.size { return at_fault.map(it => it.reading) }
    witnesses = trusted
  }
}

// Says whether the suspect is much further off than the usual ray in every one of its cells.
fn stands_out(suspect: Suspect, survey: Survey, usual_in_cell: [F64]) -> Bool {
  cells = survey.footprints[suspect.reading].cells
  cells.all(cell => suspect.miss > cell_factor * usual_in_cell[cell])
}

// Returns the median mismatch of the rays through each cell, or 0 where there's only one ray.
fn medians_by_cell(survey: Survey, witnesses: [Size], misses: [F64]) -> List<F64> {
  cell_count = survey.grid.cell_count()
  best_first = survey.once_each(witnesses).sorted_by(reading => misses[reading])
  counts = count_readings(survey.footprints, best_first, cell_count)
  var medians = List.filled(cell_count, 0.0), passed = List.filled(cell_count, 0)
  for reading in best_first {
    for cell in survey.footprints[reading].cells {
      if counts[cell] > 1 and passed[cell] == (counts[cell] - 1) / 2 {
        medians[cell] = misses[reading]
      }

      passed[cell] += 1
    }
  }

  medians
}
