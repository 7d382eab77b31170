// Draws parts of a survey at random, for the tests.

import interiors { Grid, Known, Options }
import random
import ./specimens { Specimen }
import ./surveys { with_noise }
import ./trunks { rot, sound_trunk }

pub fn pick<T: Copy>(edit rng: random.Rng, choices: [T]) -> T { choices[rng.below(choices.size)] }

// Makes the first cells known, from none of them to all, with values from 0 to 1.
pub fn any_known(grid: Grid, edit rng: random.Rng) -> List<Known> {
  List.filled_by(rng.below(grid.cell_count() + 1), at => {
    Known { column: at % grid.columns, row: at / grid.columns, value: rng.float() }
  })
}

// Multiplies about this share of the totals by a factor. `factors` gives the choices for one total,
// and may use a fraction that's drawn for it from 0 to 1.
pub fn misread(
  specimen: Specimen,
  share: F64,
  edit rng: random.Rng,
  factors: fn(F64) -> List<F64>,
) -> Specimen {
  var totals = copy specimen.totals
  for edit total in totals {
    if rng.chance(share) {
      choices = factors(rng.float())
      total *= pick(edit rng, choices)
    }
  }

  Specimen { ..specimen, totals }
}

// The deviation of the noise on every total, and the share that are multiplied by one of the
// factors.
pub data Faults { noise: F64, share_misread: F64, factors: List<F64> }

// Makes a rotten trunk with those faults, and options to go with it that confirm no ray.
pub fn any_trunk(
  sensors: Size,
  side: Int,
  faults: Faults,
  edit rng: random.Rng,
) -> (Specimen, Options) {
  exact = sound_trunk(sensors, side).with_disc(rot)
  noisy = Specimen { ..exact, totals: with_noise(exact.totals, faults.noise, rng.below(100)) }
  (
    misread(noisy, faults.share_misread, edit rng, _ => faults.factors),
    Options {
      passes: 10,
      seed: rng.below(100),
      max_refits: rng.below(4),
      smoothing: pick(edit rng, [0.0, 0.5]),
    },
  )
}
