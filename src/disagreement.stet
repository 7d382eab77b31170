// Finds the rays that disagree with the rest.
//
// A large mismatch isn't enough. The rays through a small flaw that the picture hasn't caught up
// with have one too, and those are the rays that the user cares about most. So a ray is also
// compared with the others through each cell that it crosses. If most of them are far off in any
// one cell, that cell is to blame and not the ray, unless the bounds rule out any such flaw.

import ./footprints { Footprint, count_readings }
import ./medians { median }
import ./options { Options }
import ./roles { Role, count_fitted, readings_with }
import ./ruled_out { ruled_out_readings }
import ./survey { Survey }

// A wrong cell throws each of its rays off in proportion to that ray's length in it, and the
// longest of those is seldom more than twice the median.
const cell_factor = 3.0

// A total is only wild if it's off by more than this many typical totals.
const wild_tolerance = 3.0

// The other rays explain next to none of a wild reading. Even a few of them explain this share of
// the total along a real seam.
const borne_out_share = 0.25

// A ray that disagrees unless a cell is to blame, and the mismatch that's left to explain.
type Suspect { reading: Size, miss: F64 }

// Returns the rays whose totals are ruled out or out of line with the picture, in rising order.
pub fn misfits(survey: Survey, roles: [Role], values: [F64], options: Options) -> List<Size> {
  claim every reading in ruled_out_readings(survey, options) { result.has(reading) }

  ruled_out = ruled_out_readings(survey, options)
  (ruled_out + out_of_line(survey, roles, values, options, Set.of(ruled_out))).sorted()
}

// Returns the rays whose mismatch is more than `factor` times the usual one, and more than
// `tolerance` times a typical total. The `ruled_out` ones aren't judged, and have no say in any
// cell.
fn out_of_line(
  survey: Survey,
  roles: [Role],
  values: [F64],
  options: Options,
  ruled_out: Set<Size>,
) -> List<Size> {
  if not options.can_name_rays() { return [] }

  equations = survey.equations()
  misses = equations.map(equation => equation.mismatch(values).abs())
  typical = survey.scale.typical_total
  allowed_anywhere = max(
    options.disagreement_factor * usual_miss(survey, misses, roles),
    options.tolerance * typical,
  )
  judged = List
    .filled_by(equations.size, reading => Size(reading))
    .filter(reading => not ruled_out.has(reading))
  lone = lone_repeats(survey)
  suspects = judged
    .filter(reading => misses[reading] > allowed_anywhere)
    .filter(
      reading => not lone.has(reading)
        or equations[reading].miss_beyond(survey.bounds) > allowed_anywhere
    )
    .map(reading => Suspect { reading, miss: miss_beyond_resolution(survey, reading, values) })
    .filter(suspect => suspect.miss > allowed_anywhere)

  wild_miss = max(allowed_anywhere, wild_tolerance * typical)
  impossible = Set.of(
    suspects
      .map(it => it.reading)
      .filter(reading => equations[reading].miss_beyond(survey.bounds) > wild_miss)
  )

  // A wild total says nothing about a cell, so the others are judged again without it.
  var witnesses = judged.filter(reading => not impossible.has(reading))
  loop {
    decreases witnesses.size

    best_first = survey.once_each(witnesses).sorted_by(reading => misses[reading])
    usual_in_cell = medians_by_cell(survey.footprints, best_first, misses, values.size)
    named = suspects.filter(it => {
      impossible.has(it.reading)
        or equations[it.reading].footprint.cells.all(
          cell => it.miss > cell_factor * usual_in_cell[cell]
        )
    })

    wild = Set.of(named.filter(it => it.miss > wild_miss).map(it => it.reading))
    trusted = witnesses.filter(reading => not wild.has(reading))
    if trusted.size == witnesses.size { return named.map(it => it.reading) }
    witnesses = trusted
  }
}

// Returns the rays that are wildly off from even a uniform picture, apart from those whose totals
// are ruled out. Where rays are few, a fit that included one would be so spoiled that it no longer
// stood out.
pub fn wild_readings(survey: Survey, roles: [Role], options: Options) -> List<Size> {
  // No ray made this picture, so the withheld ones get no median of their own. There may be so few
  // of them that a wild one would be that median.
  pooled = roles.map(role => if role == :withheld { Role.fitted } else { role })
  out_of_line(
    survey,
    pooled,
    uniform_picture(survey),
    Options { ..options, tolerance: max(options.tolerance, wild_tolerance) },
    Set.of(ruled_out_readings(survey, options)),
  )
}

// Returns the wild rays that deserve to be fitted after all, given a picture made without them. One
// that crosses an unknown cell can't be cleared in the usual way, since part of its prediction is a
// guess. So it's enough that the other cells bring the prediction nearer to its total.
pub fn borne_out(survey: Survey, wild: [Size], roles: [Role], values: [F64]) -> List<Size> {
  uniform = uniform_picture(survey)
  fitted = count_fitted(survey.footprints, roles, values.size)
  found = List.filled_by(values.size, at => if fitted[at] > 0 { values[at] } else { uniform[at] })
  wild.filter(reading => {
    equation = survey.equation(reading)
    equation.footprint.cells.any(cell => fitted[cell] == 0)
      and equation.mismatch(found).abs()
        <= (1.0 - borne_out_share) * equation.mismatch(uniform).abs()
  })
}

fn uniform_picture(survey: Survey) -> List<F64> {
  level = median(survey.equations().filter_map(equation => equation.mean_value()))
  List.filled(survey.grid.cell_count(), level)
}

// A picture predicts the rays that made it better than it does others, so this takes the worst of
// the medians.
fn usual_miss(survey: Survey, misses: [F64], roles: [Role]) -> F64 {
  var usual = median(survey.readings_by_ray.map(readings => misses[readings[0]]))
  for role in [Role.fitted, Role.withheld] {
    usual = max(
      usual,
      median(survey.once_each(readings_with(roles, role)).map(reading => misses[reading])),
    )
  }

  usual
}

// Returns the readings of the rays that were read more than once, but share no free cell with
// another ray. No picture can speak against those, since it has only their word for their cells.
fn lone_repeats(survey: Survey) -> Set<Size> {
  firsts = survey.readings_by_ray.map(readings => readings[0])
  counts = count_readings(survey.footprints, firsts, survey.grid.cell_count())
  lone = survey.readings_by_ray.filter(readings => {
    cells = survey.footprints[readings[0]].cells
    readings.size > 1 and not cells.is_empty() and cells.all(cell => counts[cell] == 1)
  })

  Set.of(lone.flat_map(readings => readings))
}

// A grid can't say where in a cell an edge lies, so even a perfect ray has a large mismatch if it
// grazes one. This returns the part that moving the ray half a cell to either side doesn't explain.
fn miss_beyond_resolution(survey: Survey, at: Size, values: [F64]) -> F64 {
  equation = survey.equation(at)
  var lowest = equation.mismatch(values), highest = lowest
  for side in [-0.5, 0.5] {
    moved = survey.segments[at].moved(
      -side * equation.footprint.direction.sin() * survey.grid.cell_width(),
      side * equation.footprint.direction.cos() * survey.grid.cell_height(),
    )

    if moved.is_in_range() {
      mismatch = equation.total - Footprint(survey.grid, survey.known, moved).predict(values)
      (lowest, highest) = (min(lowest, mismatch), max(highest, mismatch))
    }
  }

  max(max(lowest, -highest), 0.0)
}

// Returns the median mismatch of the rays through each cell, or 0 where there's only one ray.
fn medians_by_cell(
  footprints: [Footprint],
  best_first: [Size],
  misses: [F64],
  cell_count: Size,
) -> List<F64> {
  counts = count_readings(footprints, best_first, cell_count)
  var medians = List.filled(cell_count, 0.0), passed = List.filled(cell_count, 0)
  for reading in best_first {
    for cell in footprints[reading].cells {
      if counts[cell] > 1 and passed[cell] == (counts[cell] - 1) / 2 {
        medians[cell] = misses[reading]
      }

      passed[cell] += 1
    }
  }

  medians
}
