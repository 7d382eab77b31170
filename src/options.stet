// The settings of a reconstruction.

import ./problem { Problem }

pub data Options {
  // How many passes to run, at least 1. If the last one turns out best, more may help.
  passes: Int = 50,

  // How much of a mismatch each update corrects, above 0 and below 2.
  relaxation: F64 = 1.0,

  // The share of the rays to withhold, from 0 up to but not including 1.
  withheld_share: F64 = 0.1,

  // Chooses which rays are withheld.
  seed: Int = 0,

  // A ray only disagrees if its mismatch is more than this many times the median one. It's at least
  // 1. For normal noise, 6 is four standard deviations.
  disagreement_factor: F64 = 6.0,

  // A mismatch of less than this share of a typical total is never a disagreement. Without it,
  // nearly perfect data would have rays named for errors that are too small to matter.
  tolerance: F64 = 0.02,

  // How many times to start again without the rays that disagree. At 0 they're only reported.
  // Once the refits have settled or come round in a circle, allowing more changes nothing.
  max_refits: Int = 3,

  // How strongly each estimated cell is drawn toward its neighbors, from 0 for not at all to 1. If
  // there are fewer rays than cells and the picture is speckled, try 0.5.
  smoothing: F64 = 0.0,

  // The positions of the rays to believe, counted from 0, in any order. They're never withheld or
  // set aside, so a wrong total among them goes into the picture. Measure a ray again first. If
  // more than three quarters of the rays are confirmed, none of the others is withheld either.
  confirmed: List<Int> = [],
}

// Returns what's wrong with the first option that's out of range. `confirmed` is left out, since
// its range depends on the rays.
pub fn Options.problem(self) -> Problem? {
  claim (result is none)
    == (@passes >= 1
      and 0.0 < @relaxation < 2.0
      and 0.0 <= @withheld_share < 1.0
      and @disagreement_factor >= 1.0
      and @tolerance >= 0.0
      and @max_refits >= 0
      and 0.0 <= @smoothing <= 1.0)

  if @passes < 1 { return :bad_passes }
  if not (0.0 < @relaxation < 2.0) { return :bad_relaxation }
  if not (0.0 <= @withheld_share < 1.0) { return :bad_withheld_share }
  if not (@disagreement_factor >= 1.0) { return :bad_disagreement_factor }
  if not (@tolerance >= 0.0) { return :bad_tolerance }
  if @max_refits < 0 { return :bad_max_refits }
  if not (0.0 <= @smoothing <= 1.0) { return :bad_smoothing }
  none
}

// An infinite factor or tolerance turns all the judging off, even where it would multiply a 0.
pub fn Options.can_name_rays(self) -> Bool {
  @disagreement_factor.is_finite() and @tolerance.is_finite()
}
