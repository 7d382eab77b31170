// Small surveys and pictures for the tests of judging.

import math
import ./bounds { Bounds }
import ./disagreement { misfits }
import ./grid { Grid, Point }
import ./options { Options }
import ./roles { Role }
import ./survey { Survey }
import ./tracing { Ray, crossings }

// A survey and a picture to judge it against. The picture isn't fitted, so a test can put each ray
// just as far off as it likes.
pub data Scene {
  grid: Grid,
  known: List<F64?>,
  rays: List<Ray>,
  totals: List<F64>,
  roles: List<Role>,
  values: List<F64>,
  bounds: Bounds = Bounds {},
}

pub fn Scene.survey(self) -> Survey { Survey(@grid, @known, @rays, @totals, @bounds) }

pub fn Scene.named(self, factor: F64, tolerance: F64) -> List<Size> {
  misfits(@survey(), @roles, @values, Options { disagreement_factor: factor, tolerance })
}

pub fn Scene.predict(self, line: Ray) -> F64 {
  math.sum_of(crossings(@grid, line), it => it.length * (@known[it.cell] else @values[it.cell]))
}

pub fn Scene.with_values(self, value: F64) -> Scene {
  Scene { ..self, values: List.filled(@values.size, value) }
}

// Makes a fitted ray for each column and total, which runs up the middle of that column of a row of
// unit cells. The cells are all 0, so each mismatch is the total itself, even half a cell aside.
// The rays start at different distances, so that none is another's reading.
pub fn upright(measured: [(Int, F64)]) -> Scene {
  Scene {
    grid: Grid(8, 1, Point(0.0, 0.0), Point(8.0, 1.0)),
    known: List<F64?>.filled(8, none),
    rays: List.filled_by(measured.size, at => {
      x = F64(measured[at].0) + 0.5
      Ray { from: Point(x, -F64(at)), to: Point(x, 1.0) }
    }),
    totals: measured.map(it => it.1),
    roles: List.filled(measured.size, Role.fitted),
    values: List.filled(8, 0.0),
  }
}

pub fn apart(totals: [F64]) -> Scene {
  upright(List.filled_by(totals.size, at => (at, totals[at])))
}

// Two rays share the first cell. Three others match their cells, so the median mismatch is 0, and a
// typical total is 4.
pub fn sharing(first: F64, second: F64) -> Scene {
  scene = upright([(0, first), (0, second), (5, 4.0), (6, 4.0), (7, 4.0)])
  Scene { ..scene, values: [0.0, 0.0, 0.0, 0.0, 0.0, 4.0, 4.0, 4.0] }
}
