// Decides which rays make the picture, and which are withheld to judge it.

import random
import ./equations { Equation }
import ./footprints { Footprint, count_readings, is_in_cell }
import ./readings { are_all_readings, narrowed }
import ./survey { Survey }
import ./tracing { Ray }

pub type Role =
  | fitted        // It was used to make the picture.
  | withheld      // It was only used to choose among the passes.
  | set_aside     // It disagreed with the rest, so it wasn't used.
  | no_free_cell  // It crosses only known cells or none at all, so it has nothing to add.

// Sets aside the suspects, and withholds the given share of the useful rays, rounded up. It
// withholds fewer if it has to, so that no cell loses its last fitted ray that way. A confirmed ray
// counts toward the share, but is neither set aside nor withheld. If most are confirmed, no ray is
// withheld. The readings of one ray are withheld together, since each would predict the others.
pub fn assign_roles(
  survey: Survey,
  withheld_share: F64,
  seed: Int,
  suspects: [Size] = [],
  confirmed: [Int] = [],
) -> List<Role> {
  require 0.0 <= withheld_share < 1.0

  // A suspect that isn't confirmed is set aside if any other ray can speak against it, and no other
  // ray is.
  claim result.size == survey.footprints.size
  claim every reading, role in result {
    (role == :set_aside)
      == (suspects.has(reading)
        and not confirmed.has(reading)
        and shares_a_cell(survey.footprints, survey.grid.cell_count(), reading))
  }

  claim keeps_cells(survey.footprints, survey.grid.cell_count(), result)
  claim fits_confirmed(survey.footprints, confirmed, result)
  claim withholds_none_if_mostly_confirmed(survey.footprints, confirmed, result)
  claim keeps_readings_together(survey.segments, result)

  footprints = survey.footprints
  cell_count = survey.grid.cell_count()
  var roles =
    footprints.map(it => if it.cells.is_empty() { Role.no_free_cell } else { Role.fitted })
  useful = readings_with(roles, :fitted)
  prove useful
    == range_list(0, footprints.size).filter(reading => has_free_cell(footprints, reading))
  var candidates =
    survey.readings_by_ray.filter(readings => readings.any(reading => roles[reading] == :fitted))
  confirmed_set = Set.of(confirmed)
  set_aside(
    footprints,
    cell_count,
    suspects.filter(reading => not confirmed_set.has(reading)),
    edit roles,
  )

  // The few that are left would nearly all be withheld, and a bad one would be judged by itself.
  prove useful.count(reading => confirmed_set.has(reading))
    == useful.count(reading => confirmed.has(reading))
  if 4 * useful.count(reading => confirmed_set.has(reading)) > 3 * useful.size { return roles }

  // A regular choice, such as every tenth ray, could fall in step with the survey's own layout.
  var rng = random.new(seed)
  rng.shuffle(edit candidates)

  // Confirmed rays are dropped after the shuffle, so that the others keep their order in the draw.
  candidates.retain(readings => not readings.any(reading => confirmed_set.has(reading)))
  withhold_in_order(survey, candidates, withheld_share * F64(useful.size), edit roles)
  roles
}

fn set_aside(footprints: [Footprint], cell_count: Size, suspects: [Size], edit roles: [Role]) {
  proved require roles.size == footprints.size
  proved require every reading, role in roles {
    role == :fitted or footprints[reading].cells.is_empty()
  }

  claim every reading, role in roles {
    role
      == if suspects.has(reading) and shares_a_cell(footprints, cell_count, reading) {
        :set_aside
      } else {
        (old roles)[reading]
      }
  }

  counts = count_fitted(footprints, roles, cell_count)
  for done, suspect in suspects {
    invariant every reading, role in roles {
      role
        == if suspects[..done].has(reading) and shares_a_cell(footprints, cell_count, reading) {
          :set_aside
        } else {
          (old roles)[reading]
        }
    }

    footprint = footprints[suspect]
    prove every cell in 0..cell_count {
      if is_in_cell(footprints, suspect, cell) {
        (counts[cell] > 1) == any other in 0..footprints.size {
          other != suspect and is_in_cell(footprints, other, cell)
        }
      }
    } by {
      one_fewer(footprints, old roles, suspect, cell)
    }

    if footprint.cells.any(cell => counts[cell] > 1) { roles[suspect] = :set_aside }
  }
}

// Withholds each candidate ray that its cells can spare, until enough readings are withheld.
fn withhold_in_order(survey: Survey, candidates: [List<Size>], wanted: F64, edit roles: [Role]) {
  proved require roles.size == survey.footprints.size and not roles.has(:withheld)
  proved require every readings in candidates { are_all_readings(survey.segments, readings) }

  claim every reading, role in roles {
    (role == :set_aside) == ((old roles)[reading] == :set_aside)
  }

  claim every reading, role in roles {
    role == (old roles)[reading] or any readings in candidates { readings.has(reading) }
  }

  claim every cell in 0..survey.grid.cell_count() {
    if fitted_count(survey.footprints, old roles, cell) > 0 {
      fitted_count(survey.footprints, roles, cell) > 0
    }
  }

  claim keeps_readings_together(survey.segments, roles)

  footprints = survey.footprints
  var counts = count_fitted(footprints, roles, survey.grid.cell_count()), withheld = 0
  for readings in candidates {
    // The counts stay true, and none falls to 0, so no cell loses its last fitted ray.
    invariant every cell, count in counts {
      count == fitted_count(footprints, roles, cell)
        and (count > 0 or fitted_count(footprints, old roles, cell) == 0)
    }

    invariant keeps_readings_together(survey.segments, roles)

    if F64(withheld) >= wanted { break }
    fitted = readings.filter(reading => roles[reading] == :fitted)
    if fitted.all(reading => footprints[reading].cells.all(cell => counts[cell] > fitted.size)) {
      withhold(footprints, fitted, edit roles, edit counts)
      withheld += fitted.size
    }
  }
}

// Withholds the readings, and takes them out of the cells' counts.
fn withhold(footprints: [Footprint], readings: [Size], edit roles: [Role], edit counts: [Int]) {
  proved require every cell, count in counts { count == fitted_count(footprints, roles, cell) }

  claim every reading, role in roles {
    role
      == if readings.has(reading) and (old roles)[reading] == :fitted {
        :withheld
      } else {
        (old roles)[reading]
      }
  }

  claim every cell, count in counts { count == fitted_count(footprints, roles, cell) }
  claim every cell, count in counts {
    count >= (old counts)[cell] - readings.size
      and (count == (old counts)[cell]
        or any reading in readings { is_in_cell(footprints, reading, cell) })
  }

  for done, reading in readings {
    invariant every cell, count in counts {
      count >= (old counts)[cell] - done
        and (count == (old counts)[cell]
          or any other in readings { is_in_cell(footprints, other, cell) })
    }

    if roles[reading] != :fitted { continue }
    prove every cell in 0..counts.size {
      fitted_count(footprints, roles.with_item_at(reading, :withheld), cell)
        == fitted_count(footprints, roles, cell)
          - Int(is_fitted_in(footprints, roles, reading, cell))
    } by {
      one_fewer(footprints, roles, reading, cell)
    }

    footprints[reading].tally(-1, edit counts)
    roles[reading] = :withheld
  }
}

// Returns how many fitted rays cross each free cell. The picture says nothing of a cell with none.
pub fn count_fitted(footprints: [Footprint], roles: [Role], cell_count: Size) -> List<Int> {
  claim result.size == cell_count
  claim every cell, count in result { count == fitted_count(footprints, roles, cell) }

  count_readings(footprints, readings_with(roles, :fitted), cell_count)
}

pub spec fn is_fitted_in(footprints: [Footprint], roles: [Role], reading: Int, cell: Int) -> Bool {
  0 <= reading < roles.size and roles[reading] == :fitted and is_in_cell(footprints, reading, cell)
}

pub spec fn fitted_count(footprints: [Footprint], roles: [Role], cell: Int) -> Int {
  claim result >= 0
  claim (result > 0)
    == any reading in 0..roles.size { is_fitted_in(footprints, roles, reading, cell) }

  range_list(0, roles.size).count(reading => is_fitted_in(footprints, roles, reading, cell))
}

pub fn readings_with(roles: [Role], wanted: Role) -> List<Size> {
  claim result == range_list(0, roles.size).filter(reading => roles.get(reading) == wanted)

  var readings = List<Size>()
  for reading, role in roles {
    if role == wanted { readings.push(reading) }
  }

  readings
}

// Returns an equation for each ray that's fitted, with the mean of its fitted readings. If each
// reading pulled on the picture, a misread ray could outweigh the others by being repeated.
pub fn fitted_equations(survey: Survey, roles: [Role]) -> List<Equation> {
  from survey

  spec by_ray = fitted_by_ray(survey.readings_by_ray, roles)
  claim result.size == by_ray.size
  claim every at, readings in by_ray {
    survey.mean_equation(readings) returns _
      and identical(result[at], survey.mean_equation(readings))
  }

  // No fitted reading is left out, and no other reading's footprint is used.
  claim every reading, role in roles {
    if role == :fitted and reading < survey.totals.size {
      any readings in by_ray { readings.has(reading) }
    }
  }

  claim every equation in result {
    any reading, footprint in survey.footprints {
      roles.get(reading) == :fitted and identical(equation.footprint, footprint)
    }
  }

  fitted_by_ray(survey.readings_by_ray, roles).map(readings => survey.mean_equation(readings))
}

fn fitted_by_ray(readings_by_ray: [List<Size>], roles: [Role]) -> List<List<Size>> {
  claim every readings in result {
    not readings.is_empty() and every reading in readings { roles.get(reading) == :fitted }
  }

  narrowed(readings_by_ray, roles.map(role => role == :fitted))
}

// Returns an equation for each reading that's withheld.
pub fn withheld_equations(survey: Survey, roles: [Role]) -> List<Equation> {
  from survey

  spec withheld = readings_with(roles, :withheld)
  claim result.size == withheld.size
  claim every at, reading in withheld {
    reading < survey.totals.size and identical(result[at], survey.equation(reading))
  }

  readings_with(roles, :withheld).map(reading => survey.equation(reading))
}

pub spec fn shares_a_cell(footprints: [Footprint], cell_count: Int, reading: Int) -> Bool {
  any cell in 0..cell_count {
    is_in_cell(footprints, reading, cell) and any other in 0..footprints.size {
      other != reading and is_in_cell(footprints, other, cell)
    }
  }
}

// Says that every free cell has a fitted ray, unless all its rays are set aside.
pub spec fn keeps_cells(footprints: [Footprint], cell_count: Int, roles: [Role]) -> Bool {
  every cell in 0..cell_count {
    every reading, role in roles {
      if role != :set_aside and is_in_cell(footprints, reading, cell) {
        fitted_count(footprints, roles, cell) > 0
      }
    }
  }
}

// Says that no reading of a ray is withheld while another is fitted.
pub spec fn keeps_readings_together(segments: [Ray], roles: [Role]) -> Bool {
  roles.size == segments.size and every reading, role in roles {
    every other, again in roles {
      if segments[reading].has_same_ends(segments[other]) and role == :withheld { again != :fitted }
    }
  }
}

// Says that each confirmed reading is fitted, unless it has nothing to add.
pub spec fn fits_confirmed(footprints: [Footprint], confirmed: [Int], roles: [Role]) -> Bool {
  roles.size == footprints.size and every reading, role in roles {
    if confirmed.has(reading) {
      role == if footprints[reading].cells.is_empty() { :no_free_cell } else { :fitted }
    }
  }
}

// Says that a few readings that weren't confirmed never get to choose the pass.
pub spec fn withholds_none_if_mostly_confirmed(
  footprints: [Footprint],
  confirmed: [Int],
  roles: [Role],
) -> Bool {
  if is_mostly_confirmed(footprints, confirmed) { not roles.has(:withheld) }
}

// Says that more than three quarters of the readings that have something to add are confirmed.
pub spec fn is_mostly_confirmed(footprints: [Footprint], confirmed: [Int]) -> Bool {
  useful = range_list(0, footprints.size).filter(reading => has_free_cell(footprints, reading))
  4 * useful.count(reading => confirmed.has(reading)) > 3 * useful.size
}

spec fn has_free_cell(footprints: [Footprint], reading: Int) -> Bool {
  0 <= reading < footprints.size and not footprints[reading].cells.is_empty()
}

proof fn one_fewer(footprints: [Footprint], roles: [Role], reading: Int, cell: Int) {
  require 0 <= reading < roles.size

  spec without = roles.with_item_at(reading, :withheld)
  claim fitted_count(footprints, without, cell)
    == fitted_count(footprints, roles, cell) - Int(is_fitted_in(footprints, roles, reading, cell))

  count_differs_at(
    range_list(0, roles.size),
    reading,
    it => is_fitted_in(footprints, roles, it, cell),
    it => is_fitted_in(footprints, without, it, cell),
  )
}
