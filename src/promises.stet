// What each of the claims on `reconstruct` means. None of this runs.

part of interiors

// Bad input

spec fn is_valid_input(
  grid: Grid,
  rays: [Ray],
  totals: [F64],
  bounds: Bounds,
  known: [Known],
  options: Options,
) -> Bool {
  rays.all(ray => ray.is_in_range())
    and totals.size == rays.size
    and totals.all(total => is_in_range(total))
    and bounds.is_valid()
    and options.problem() is none
    and are_usable(grid, known)
    and options.confirmed.all(reading => 0 <= reading < rays.size)
}

// Cells

spec fn keeps_known_cells(found: Reconstruction, grid: Grid, known: [Known]) -> Bool {
  every given in known {
    found.cells[grid.index(given.column, given.row)] is :known(value) and value == given.value
  }
}

spec fn calls_no_other_cell_known(found: Reconstruction, grid: Grid, known: [Known]) -> Bool {
  every at, cell in found.cells {
    if cell is :known(_) {
      any given in known { grid.index(given.column, given.row) == at }
    }
  }
}

spec fn stays_within_bounds(found: Reconstruction, bounds: Bounds) -> Bool {
  every cell in found.cells {
    if cell is :estimated(value) { bounds.low <= value <= bounds.high }
  }
}

// Says that a cell that isn't known has an estimate exactly when a fitted ray crosses it.
spec fn estimates_just_the_fitted_cells(found: Reconstruction, grid: Grid, rays: [Ray]) -> Bool {
  every at, cell in found.cells {
    cell is :known(_)
      or (cell is :estimated(_)) == any reading, report in found.rays {
        report.role == :fitted and tracing.crosses(grid, rays[reading], at)
      }
  }
}

// Says that only set-aside rays cross an unknown cell, so that none is lost by withholding.
spec fn loses_cells_only_by_setting_aside(found: Reconstruction, grid: Grid, rays: [Ray]) -> Bool {
  every at, cell in found.cells {
    every reading, report in found.rays {
      if cell is :unknown and tracing.crosses(grid, rays[reading], at) { report.role == :set_aside }
    }
  }
}

// The picture

// Says that every pass is run, and that none predicts the withheld rays better than the one that's
// chosen. A tie goes to the later pass.
spec fn chooses_the_best_pass(found: Reconstruction, options: Options) -> Bool {
  found.withheld_errors.size == options.passes and is_best(found.withheld_errors, found.best_pass)
}

// Says that the passes were made from the fitted rays alone, that the errors are those passes' on
// the withheld rays, and that the estimates, predictions and verdicts all go by the chosen pass.
// The picture isn't in the result as a whole, since it has guesses for the unknown cells. Nor are
// the blamed readings, since the set-aside ones are named along with them.
internal spec fn is_from_best_pass(
  found: Reconstruction,
  survey: Survey,
  options: Options,
) -> Bool {
  opaque

  any picture: List<F64> {
    any blamed: List<Size> {
      shows(found, survey, picture)
        and attempt_behind(found, picture, blamed).comes_from(survey, options)
        and attempt_behind(found, picture, blamed).is_reported_by(found.disagreeing)
    }
  }
}

spec fn attempt_behind(found: Reconstruction, picture: [F64], blamed: [Size]) -> Attempt {
  Attempt {
    roles: found.rays.map(report => report.role),
    fit: Fit { values: picture, best_pass: found.best_pass, errors: found.withheld_errors },
    blamed,
  }
}

// Says that the estimates and the predicted totals are this picture's.
spec fn shows(found: Reconstruction, survey: Survey, picture: [F64]) -> Bool {
  opaque

  found.cells.size == picture.size
    and found.rays.size == survey.footprints.size
    and (every at, cell in found.cells {
      if cell is :estimated(value) { identical(value, picture[at]) }
    })
    and every reading, report in found.rays {
      survey.footprints[reading].predict(picture) returns _
        and identical(report.predicted, survey.footprints[reading].predict(picture))
    }
}

// Bad rays

spec fn names_all_that_are_set_aside(found: Reconstruction) -> Bool {
  every reading, report in found.rays {
    if report.role == :set_aside { found.disagreeing.has(reading) }
  }
}

spec fn names_each_once_in_order(found: Reconstruction) -> Bool {
  every at in 1..found.disagreeing.size { found.disagreeing[at - 1] < found.disagreeing[at] }
}

spec fn sets_aside_only_what_others_can_check(found: Reconstruction, survey: Survey) -> Bool {
  every reading, report in found.rays {
    if report.role == :set_aside {
      roles.shares_a_cell(survey.footprints, survey.grid.cell_count(), reading)
    }
  }
}

spec fn gives_no_ray_the_role(found: Reconstruction, role: Role) -> Bool {
  every report in found.rays { report.role != role }
}

// Says that these readings are named whatever the others read, and are set aside if they can be.
spec fn names_and_sets_aside(
  found: Reconstruction,
  readings: [Size],
  survey: Survey,
  options: Options,
) -> Bool {
  every reading in readings {
    found.disagreeing.has(reading)
      and if options.max_refits > 0
          and not options.confirmed.has(reading)
          and roles.shares_a_cell(survey.footprints, survey.grid.cell_count(), reading) {
            found.rays[reading].role == :set_aside
          }
  }
}

// Readings of one ray

// Says that no reading of a ray is withheld while another reading of it is fitted.
spec fn withholds_readings_together(found: Reconstruction, rays: [Ray]) -> Bool {
  every reading, report in found.rays {
    every other, again in found.rays {
      if rays[reading].has_same_ends(rays[other]) and report.role == :withheld {
        again.role != :fitted
      }
    }
  }
}

// Confirmed rays

spec fn never_leaves_out(found: Reconstruction, confirmed: [Int]) -> Bool {
  every reading in confirmed { found.rays[reading].role is :fitted | :no_free_cell }
}

spec fn fits_each_that_crosses_a_free_cell(
  found: Reconstruction,
  confirmed: [Int],
  grid: Grid,
  rays: [Ray],
) -> Bool {
  every reading in confirmed {
    every at, cell in found.cells {
      if cell is not :known(_) and tracing.crosses(grid, rays[reading], at) {
        found.rays[reading].role == :fitted
      }
    }
  }
}
