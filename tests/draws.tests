// Draws parts of a survey at random, for the tests.

import interiors { Grid, Known }
import random
import ./specimens { Specimen }

pub fn pick<T: Copy>(edit rng: random.Rng, choices: [T]) -> T { choices[rng.below(choices.size)] }

// Makes the first cells known, from none of them to all, with values from 0 to 1.
pub fn any_known(grid: Grid, edit rng: random.Rng) -> List<Known> {
  List.filled_by(rng.below(grid.cell_count() + 1), at => {
    Known { column: at % grid.columns, row: at / grid.columns, value: rng.float() }
  })
}

// Multiplies about this share of the totals by a factor. `factors` gives the choices for one total,
// and may use a fraction that's drawn for it from 0 to 1.
pub fn misread(
  specimen: Specimen,
  share: F64,
  edit rng: random.Rng,
  factors: fn(F64) -> List<F64>,
) -> Specimen {
  var totals = copy specimen.totals
  for edit total in totals {
    if rng.chance(share) {
      choices = factors(rng.float())
      total *= pick(edit rng, choices)
    }
  }

  Specimen { ..specimen, totals }
}
