// Fits the picture again without the rays that disagree.
//
// One bad ray leaves a streak that throws its neighbors off too. Each fit starts from nothing,
// because later passes can't remove all of a streak, and every ray is judged afresh against it, so
// that the neighbors are cleared.

import ./contradictions { leaves_no_contradiction, with_contradicted }
import ./disagreement { judge }
import ./options { Options }
import ./passes { Fit, best_pass, is_best }
import ./roles {
  Role, assign_roles, fits_confirmed, keeps_cells, keeps_readings_together, shares_a_cell,
  withholds_none_if_mostly_confirmed,
}
import ./ruled_out { ruled_out_readings }
import ./survey { Survey }
import ./wild_totals { borne_out, wild_readings }

// One fit, and the readings that were blamed when they were judged by it.
pub data Attempt { roles: List<Role>, fit: Fit, blamed: List<Size> }

// Says all that holds of each fit that may be returned.
spec fn Attempt.is_sound(self, ruled_out: [Size], survey: Survey, options: Options) -> Bool {
  survey.bounds.contain(@fit.values)
    and @fit.errors.size == options.passes
    and is_best(@fit.errors, @fit.best_pass)
    and @roles.size == survey.footprints.size
    and keeps_cells(survey.footprints, survey.grid.cell_count(), @roles)
    and (if options.max_refits == 0 { not @roles.has(:set_aside) })
    and (every reading, role in @roles {
      if role == :set_aside {
        shares_a_cell(survey.footprints, survey.grid.cell_count(), reading)
      }
    })
    and fits_confirmed(survey.footprints, options.confirmed, @roles)
    and withholds_none_if_mostly_confirmed(survey.footprints, options.confirmed, @roles)
    and keeps_readings_together(survey.segments, @roles)
    and @acts_on(ruled_out, survey, options)
    and leaves_no_contradiction(@blamed, survey, options)
    and @comes_from(survey, options)
}

// Says that the fit is the one for the attempt's own roles, and that the rays were judged by it. So
// nothing is left over from an earlier fit.
pub spec fn Attempt.comes_from(self, survey: Survey, options: Options) -> Bool {
  @fit.comes_from(survey, @roles, options)
    and judge(survey, @roles, @fit.values, options) returns _
    and @blamed == judge(survey, @roles, @fit.values, options)
}

// Says that these readings are blamed, and that they're set aside if the options and other rays
// allow it.
spec fn Attempt.acts_on(self, readings: [Size], survey: Survey, options: Options) -> Bool {
  every reading in readings {
    reading < @roles.size
      and @blamed.has(reading)
      and if options.max_refits > 0
          and not options.confirmed.has(reading)
          and shares_a_cell(survey.footprints, survey.grid.cell_count(), reading) {
            @roles[reading] == :set_aside
          }
  }
}

// Returns the readings to tell the user about. One that's set aside is among them even if this
// picture has cleared it, since it was still left out.
pub fn Attempt.named(self) -> List<Size> {
  claim @is_reported_by(result)
  claim every at in 1..result.size { result[at - 1] < result[at] }

  blamed = Set.of(@blamed)
  var named = List<Size>()
  for reading, role in @roles {
    if role == :set_aside or blamed.has(reading) { named.push(reading) }
  }

  named
}

pub spec fn Attempt.is_reported_by(self, named: [Size]) -> Bool {
  (every reading in named { reading < @roles.size }) and every reading, role in @roles {
    named.has(reading) == (role == :set_aside or @blamed.has(reading))
  }
}

// Refits until they come round in a circle or are used up. Refits that settle are a circle of one.
pub fn settle(survey: Survey, options: Options) -> Attempt {
  spec ruled_out = ruled_out_readings(survey, options)
  claim result.is_sound(ruled_out, survey, options)

  var tried: List<Attempt> = [first_attempt(survey, options)]
  loop {
    invariant every attempt in tried { attempt.is_sound(ruled_out, survey, options) }
    decreases options.max_refits - (tried.size - 1)

    last = tried[tried.size - 1]
    roles = roles_without(last.blamed, survey, options)

    // The same roles give the same fit, so from here on the refits would only repeat themselves.
    if tried.find_where(earlier => earlier.roles == roles) is some(start) {
      return fullest(tried[start..])
    }

    if tried.size > options.max_refits { return last }
    tried.push(fit_and_judge(survey, roles, options))
  }
}

// Returns the earliest of the attempts that set aside the fewest rays.
fn fullest(circle: [Attempt]) -> Attempt {
  claim any attempt in circle { identical(attempt, result) }

  circle.min_by(attempt => attempt.roles.count(role => role == :set_aside))
    else panic("a circle has at least one fit")
}

// Leaves out the totals that are ruled out, wild or contradicted, unless no refits are allowed.
fn first_attempt(survey: Survey, options: Options) -> Attempt {
  claim result.is_sound(ruled_out_readings(survey, options), survey, options)

  roles = roles_without([], survey, options)
  if options.max_refits == 0 { return fit_and_judge(survey, roles, options) }

  ruled_out = ruled_out_readings(survey, options)
  wild = wild_readings(survey, roles, options)
  attempt = fit_and_judge(survey, first_roles(ruled_out + wild, survey, options), options)
  cleared = Set.of(borne_out(survey, wild, attempt.roles, attempt.fit.values))
  if cleared.is_empty() { return attempt }

  still_wild = wild.filter(reading => not cleared.has(reading))
  fit_and_judge(survey, first_roles(ruled_out + still_wild, survey, options), options)
}

// Readings that are far apart are both left out, so that the other rays can show which is right.
fn first_roles(suspects: [Size], survey: Survey, options: Options) -> List<Role> {
  roles_without(with_contradicted(suspects, survey, options), survey, options)
}

fn roles_without(suspects: [Size], survey: Survey, options: Options) -> List<Role> {
  assign_roles(survey, options.withheld_share, options.seed, suspects, options.confirmed)
}

fn fit_and_judge(survey: Survey, take roles: List<Role>, options: Options) -> Attempt {
  // Every fit is made here, including those that aren't returned.
  proved require fits_confirmed(survey.footprints, options.confirmed, roles)
  proved require withholds_none_if_mostly_confirmed(survey.footprints, options.confirmed, roles)
  proved require keeps_readings_together(survey.segments, roles)

  fit = best_pass(survey, roles, options)
  Attempt { blamed: judge(survey, roles, fit.values, options), roles, fit }
}
