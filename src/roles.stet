// Decides which rays make the picture, and which are withheld to judge it.

import random
import ./equations { Equation, count_readings, is_in_cell }
import ./readings { are_all_readings }
import ./survey { Survey }
import ./tracing { Ray }

pub type Role =
  | fitted        // It was used to make the picture.
  | withheld      // It was only used to choose among the passes.
  | set_aside     // It disagreed with the rest, so it wasn't used.
  | no_free_cell  // It crosses only known cells or none at all, so it has nothing to add.

// Sets aside the suspects, and withholds the given share of the useful rays, rounded up. It
// withholds fewer if it has to, so that no cell loses its last fitted ray that way. A confirmed ray
// counts toward the share, but is neither set aside nor withheld. If most are confirmed, no ray is
// withheld. The readings of one ray are withheld together, since each would predict the others.
pub fn assign_roles(
  survey: Survey,
  withheld_share: F64,
  seed: Int,
  suspects: [Size] = [],
  confirmed: [Int] = [],
) -> List<Role> {
  require 0.0 <= withheld_share < 1.0

  // A suspect that isn't confirmed is set aside if any other ray can speak against it, and no other
  // ray is.
  claim result.size == survey.equations.size
  claim every reading, role in result {
    (role == :set_aside)
      == (suspects.has(reading)
        and not confirmed.has(reading)
        and shares_a_cell(survey.equations, survey.grid.cell_count(), reading))
  }

  claim keeps_cells(survey.equations, survey.grid.cell_count(), result)
  claim fits_confirmed(survey.equations, confirmed, result)
  claim withholds_none_if_mostly_confirmed(survey.equations, confirmed, result)
  claim keeps_readings_together(survey.segments, result)

  equations = survey.equations
  cell_count = survey.grid.cell_count()
  var roles = equations.map(it => if it.cells.is_empty() { Role.no_free_cell } else { Role.fitted })
  useful = readings_with(roles, :fitted)
  prove useful == range_list(0, equations.size).filter(reading => has_free_cell(equations, reading))
  var candidates =
    survey.readings_by_ray.filter(readings => readings.any(reading => roles[reading] == :fitted))
  confirmed_set = Set.of(confirmed)
  set_aside(
    equations,
    cell_count,
    suspects.filter(reading => not confirmed_set.has(reading)),
    edit roles,
  )

  // The few that are left would nearly all be withheld, and a bad one would be judged by itself.
  prove useful.count(reading => confirmed_set.has(reading))
    == useful.count(reading => confirmed.has(reading))
  if 4 * useful.count(reading => confirmed_set.has(reading)) > 3 * useful.size { return roles }

  // A regular choice, such as every tenth ray, could fall in step with the survey's own layout.
  var rng = random.new(seed)
  rng.shuffle(edit candidates)

  // Confirmed rays are dropped after the shuffle, so that the others keep their order in the draw.
  candidates.retain(readings => not readings.any(reading => confirmed_set.has(reading)))
  withhold_in_order(survey, candidates, withheld_share * F64(useful.size), edit roles)
  roles
}

fn set_aside(equations: [Equation], cell_count: Size, suspects: [Size], edit roles: [Role]) {
  proved require roles.size == equations.size
  proved require every reading, role in roles {
    role == :fitted or equations[reading].cells.is_empty()
  }

  claim every reading, role in roles {
    role
      == if suspects.has(reading) and shares_a_cell(equations, cell_count, reading) {
        :set_aside
      } else {
        (old roles)[reading]
      }
  }

  counts = count_fitted(equations, roles, cell_count)
  for done, suspect in suspects {
    invariant every reading, role in roles {
      role
        == if suspects[..done].has(reading) and shares_a_cell(equations, cell_count, reading) {
          :set_aside
        } else {
          (old roles)[reading]
        }
    }

    equation = equations[suspect]
    prove every cell in 0..cell_count {
      if is_in_cell(equations, suspect, cell) {
        (counts[cell] > 1) == any other in 0..equations.size {
          other != suspect and is_in_cell(equations, other, cell)
        }
      }
    } by {
      one_fewer(equations, old roles, suspect, cell)
    }

    if equation.cells.any(cell => counts[cell] > 1) { roles[suspect] = :set_aside }
  }
}

// Withholds each candidate ray that its cells can spare, until enough readings are withheld.
fn withhold_in_order(survey: Survey, candidates: [List<Size>], wanted: F64, edit roles: [Role]) {
  proved require roles.size == survey.equations.size and not roles.has(:withheld)
  proved require every readings in candidates { are_all_readings(survey.segments, readings) }

  claim every reading, role in roles {
    (role == :set_aside) == ((old roles)[reading] == :set_aside)
  }

  claim every reading, role in roles {
    role == (old roles)[reading] or any readings in candidates { readings.has(reading) }
  }

  claim every cell in 0..survey.grid.cell_count() {
    if fitted_count(survey.equations, old roles, cell) > 0 {
      fitted_count(survey.equations, roles, cell) > 0
    }
  }

  claim keeps_readings_together(survey.segments, roles)

  equations = survey.equations
  var counts = count_fitted(equations, roles, survey.grid.cell_count()), withheld = 0
  for readings in candidates {
    // The counts stay true, and none falls to 0, so no cell loses its last fitted ray.
    invariant every cell, count in counts {
      count == fitted_count(equations, roles, cell)
        and (count > 0 or fitted_count(equations, old roles, cell) == 0)
    }

    invariant keeps_readings_together(survey.segments, roles)

    if F64(withheld) >= wanted { break }
    fitted = readings.filter(reading => roles[reading] == :fitted)
    if fitted.all(reading => equations[reading].cells.all(cell => counts[cell] > fitted.size)) {
      withhold(equations, fitted, edit roles, edit counts)
      withheld += fitted.size
    }
  }
}

// Withholds the readings, and takes them out of the cells' counts.
fn withhold(equations: [Equation], readings: [Size], edit roles: [Role], edit counts: [Int]) {
  proved require every cell, count in counts { count == fitted_count(equations, roles, cell) }

  claim every reading, role in roles {
    role
      == if readings.has(reading) and (old roles)[reading] == :fitted {
        :withheld
      } else {
        (old roles)[reading]
      }
  }

  claim every cell, count in counts { count == fitted_count(equations, roles, cell) }
  claim every cell, count in counts {
    count >= (old counts)[cell] - readings.size
      and (count == (old counts)[cell]
        or any reading in readings { is_in_cell(equations, reading, cell) })
  }

  for done, reading in readings {
    invariant every cell, count in counts {
      count >= (old counts)[cell] - done
        and (count == (old counts)[cell]
          or any other in readings { is_in_cell(equations, other, cell) })
    }

    if roles[reading] != :fitted { continue }
    prove every cell in 0..counts.size {
      fitted_count(equations, roles.with_item_at(reading, :withheld), cell)
        == fitted_count(equations, roles, cell) - Int(is_fitted_in(equations, roles, reading, cell))
    } by {
      one_fewer(equations, roles, reading, cell)
    }

    equations[reading].tally(-1, edit counts)
    roles[reading] = :withheld
  }
}

// Returns how many fitted rays cross each free cell. The picture says nothing of a cell with none.
pub fn count_fitted(equations: [Equation], roles: [Role], cell_count: Size) -> List<Int> {
  claim result.size == cell_count
  claim every cell, count in result { count == fitted_count(equations, roles, cell) }

  count_readings(equations, readings_with(roles, :fitted), cell_count)
}

pub spec fn is_fitted_in(equations: [Equation], roles: [Role], reading: Int, cell: Int) -> Bool {
  0 <= reading < roles.size and roles[reading] == :fitted and is_in_cell(equations, reading, cell)
}

pub spec fn fitted_count(equations: [Equation], roles: [Role], cell: Int) -> Int {
  claim result >= 0
  claim (result > 0)
    == any reading in 0..roles.size { is_fitted_in(equations, roles, reading, cell) }

  range_list(0, roles.size).count(reading => is_fitted_in(equations, roles, reading, cell))
}

pub fn readings_with(roles: [Role], wanted: Role) -> List<Size> {
  claim result == range_list(0, roles.size).filter(reading => roles.get(reading) == wanted)

  var readings = List<Size>()
  for reading, role in roles {
    if role == wanted { readings.push(reading) }
  }

  readings
}

// Returns the equations of the rays that have a role, without copying them.
pub fn equations_with(equations: [Equation], roles: [Role], wanted: Role) -> List<read Equation> {
  from equations

  spec readings = readings_with(roles, wanted)
  claim result.size == readings.size
  claim every at, reading in readings {
    reading < equations.size and identical(result[at], equations[reading])
  }

  var chosen = List<read Equation>()
  for reading in readings_with(roles, wanted) { chosen.push(equations[reading]) }
  chosen
}

pub spec fn shares_a_cell(equations: [Equation], cell_count: Int, reading: Int) -> Bool {
  any cell in 0..cell_count {
    is_in_cell(equations, reading, cell)
      and any other in 0..equations.size { other != reading and is_in_cell(equations, other, cell) }
  }
}

// Says that every free cell has a fitted ray, unless all its rays are set aside.
pub spec fn keeps_cells(equations: [Equation], cell_count: Int, roles: [Role]) -> Bool {
  every cell in 0..cell_count {
    every reading, role in roles {
      if role != :set_aside and is_in_cell(equations, reading, cell) {
        fitted_count(equations, roles, cell) > 0
      }
    }
  }
}

// Says that no reading of a ray is withheld while another is fitted.
pub spec fn keeps_readings_together(segments: [Ray], roles: [Role]) -> Bool {
  roles.size == segments.size and every reading, role in roles {
    every other, again in roles {
      if segments[reading].has_same_ends(segments[other]) and role == :withheld { again != :fitted }
    }
  }
}

// Says that each confirmed reading is fitted, unless it has nothing to add.
pub spec fn fits_confirmed(equations: [Equation], confirmed: [Int], roles: [Role]) -> Bool {
  roles.size == equations.size and every reading, role in roles {
    if confirmed.has(reading) {
      role == if equations[reading].cells.is_empty() { :no_free_cell } else { :fitted }
    }
  }
}

// Says that a few readings that weren't confirmed never get to choose the pass.
pub spec fn withholds_none_if_mostly_confirmed(
  equations: [Equation],
  confirmed: [Int],
  roles: [Role],
) -> Bool {
  if is_mostly_confirmed(equations, confirmed) { not roles.has(:withheld) }
}

// Says that more than three quarters of the readings that have something to add are confirmed.
pub spec fn is_mostly_confirmed(equations: [Equation], confirmed: [Int]) -> Bool {
  useful = range_list(0, equations.size).filter(reading => has_free_cell(equations, reading))
  4 * useful.count(reading => confirmed.has(reading)) > 3 * useful.size
}

spec fn has_free_cell(equations: [Equation], reading: Int) -> Bool {
  0 <= reading < equations.size and not equations[reading].cells.is_empty()
}

proof fn one_fewer(equations: [Equation], roles: [Role], reading: Int, cell: Int) {
  require 0 <= reading < roles.size

  spec without = roles.with_item_at(reading, :withheld)
  claim fitted_count(equations, without, cell)
    == fitted_count(equations, roles, cell) - Int(is_fitted_in(equations, roles, reading, cell))

  count_differs_at(
    range_list(0, roles.size),
    reading,
    it => is_fitted_in(equations, roles, it, cell),
    it => is_fitted_in(equations, without, it, cell),
  )
}
