import math
import random

import ./grid { Grid, Point }
import ./tracing { Ray, crossings }

// A survey and a picture to judge it against. The picture isn't fitted, so a test can put each ray
// just as far off as it likes.
data Scene {
  grid: Grid,
  known: List<F64?>,
  rays: List<Ray>,
  totals: List<F64>,
  roles: List<Role>,
  values: List<F64>,
}

fn Scene.survey(self) -> Survey { Survey(@grid, @known, @rays, @totals) }

fn Scene.named(self, factor: F64, tolerance: F64) -> List<Size> {
  disagreeing(@survey(), @roles, @values, factor, tolerance)
}

// The model follows the words of NOTES.md. It shares only `crossings` with the code.

fn middle(numbers: [F64]) -> F64 {
  if numbers.is_empty() { 0.0 } else { numbers.sorted_by(it => it)[(numbers.size - 1) / 2] }
}

fn Scene.all(self) -> List<Size> { List.filled_by(@rays.size, at => Size(at)) }

fn Scene.free_cells(self, at: Size) -> List<Size> {
  crossings(@grid, @rays[at]).map(it => it.cell).filter(cell => @known[cell] is none)
}

fn Scene.predict(self, line: Ray) -> F64 {
  math.sum_of(crossings(@grid, line), it => it.length * (@known[it.cell] else @values[it.cell]))
}

fn Scene.miss(self, at: Size) -> F64 { (@totals[at] - @predict(@rays[at])).abs() }

// Returns how far a total is outside the range that the picture gives its ray, when that's left in
// place or moved half a cell to either side.
fn Scene.unexplained(self, at: Size) -> F64 {
  line = @rays[at]
  (dx, dy) = (line.to.x - line.from.x, line.to.y - line.from.y)
  (right, up) = if line.from == line.to { (0.0, 1.0) } else { (-dy, dx) }
  predictions = [-0.5, 0.0, 0.5]
    .map(cells => {
      step = cells / right.hypot(up)
      @predict(line.moved(step * right * @grid.cell_width(), step * up * @grid.cell_height()))
    })
    .sorted_by(it => it)

  (@totals[at] - @totals[at].clamp(predictions[0], predictions[2])).abs()
}

// Returns how far each ray is above the highest of its limits. It disagrees if that's above 0.
fn Scene.excesses(self, factor: F64, tolerance: F64) -> List<F64> {
  misses = @all().map(at => @miss(at))
  cells = @all().map(at => @free_cells(at))
  common_limits: List<F64> = [
    factor * middle(misses),
    factor * middle(@all().filter(at => @roles[at] == :fitted).map(at => misses[at])),
    factor * middle(@all().filter(at => @roles[at] == :withheld).map(at => misses[at])),
    tolerance * middle(@totals.filter(total => total != 0.0).map(total => total.abs())),
  ]

  @all().map(at => {
    var limits = copy common_limits
    for cell in cells[at] {
      through = @all().filter(other => cells[other].has(cell))
      if through.size > 1 {
        limits.push(3.0 * middle(through.map(other => misses[other])))
      }
    }

    @unexplained(at) - (limits.max() else panic("there are always limits"))
  })
}

// The model rounds differently, so a ray that's at its limit may go either way. The examples below
// are exact, and cover those.
fn expect_above(found: [Size], excesses: [F64]) {
  expect found.is_sorted() and Set.of(found).size == found.size
  for at, excess in excesses {
    if excess.abs() > 1e-9 { expect found.has(at) == (excess > 0.0) }
  }
}

fn pick<T: Copy>(edit rng: random.Rng, choices: [T]) -> T { choices[rng.below(choices.size)] }

// Ends are on a lattice of half cells, which reaches just outside the grid.
fn any_point(grid: Grid, edit rng: random.Rng) -> Point {
  x = F64(rng.between(-1, 2 * grid.columns + 1)) * grid.cell_width() / 2.0
  Point(x, F64(rng.between(-1, 2 * grid.rows + 1)) * grid.cell_height() / 2.0)
}

// The cells are seldom square, some totals are 0, and the others are off by amounts of all sizes.
fn any_scene(edit rng: random.Rng) -> Scene {
  (columns, rows) = (rng.between(1, 5), rng.between(1, 5))
  (width, height) = (pick(edit rng, [0.5, 1.0, 3.0]), pick(edit rng, [0.5, 1.0, 3.0]))
  grid = Grid(columns, rows, Point(0.0, 0.0), Point(F64(columns) * width, F64(rows) * height))
  count = rng.below(20)
  var scene = Scene {
    grid,
    known: List.filled_by(grid.cell_count(), _ => if rng.chance(0.15) {
      rng.float()
    } else {
      none
    }),
    rays: List.filled_by(count, _ => {
      Ray { from: any_point(grid, edit rng), to: any_point(grid, edit rng) }
    }),
    totals: [],
    roles: List.filled_by(count, _ => if rng.chance(0.5) {
      :fitted
    } else {
      pick(edit rng, Role.all)
    }),
    values: List.filled_by(grid.cell_count(), _ => rng.float()),
  }

  share_empty = pick(edit rng, [0.0, 0.1, 0.6])
  scene.totals = scene.rays.map(line => {
    if rng.chance(share_empty) { return 0.0 }
    scene.predict(line) + rng.normal() * pick(edit rng, [0.01, 0.1, 0.1, 1.0, 5.0, 30.0])
  })

  scene
}

test "the rays that disagree are those that the model names" (seed: Int) {
  var rng = random.new(seed)
  for _ in 0..5 {
    scene = any_scene(edit rng)
    (factor, tolerance) = (pick(edit rng, [1.0, 2.0, 6.0]), pick(edit rng, [0.0, 0.02, 1.0]))
    expect_above(scene.named(factor, tolerance), scene.excesses(factor, tolerance))
  }
}

// Makes a fitted ray for each column and total, which runs up the middle of that column of a row of
// unit cells. The cells are all 0, so each mismatch is the total itself, even half a cell aside.
fn upright(measured: [(Int, F64)]) -> Scene {
  Scene {
    grid: Grid(8, 1, Point(0.0, 0.0), Point(8.0, 1.0)),
    known: List<F64?>.filled(8, none),
    rays: measured.map(((at, _)) => {
      Ray { from: Point(F64(at) + 0.5, 0.0), to: Point(F64(at) + 0.5, 1.0) }
    }),
    totals: measured.map(it => it.1),
    roles: List.filled(measured.size, Role.fitted),
    values: List.filled(8, 0.0),
  }
}

fn apart(totals: [F64]) -> Scene { upright(List.filled_by(totals.size, at => (at, totals[at]))) }

test "a ray has to be above the factor times the median mismatch, which is the lower of two" {
  expect apart([1.0, -1.0, 2.0, 6.0]).named(6.0, 0.0) == []
  expect apart([1.0, -1.0, 2.0, each(6.001, -6.001)]).named(6.0, 0.0) == [3]
}

test "the median is the largest of those for all, fitted and withheld rays" {
  scene = apart([1.0, 1.0, 1.0, 1.0, 2.0, 2.0, 12.0])
  expect scene.named(6.0, 0.0) == [6]

  (rest, pair) = each((Role.fitted, Role.withheld), (Role.withheld, Role.fitted))
  expect Scene { ..scene, roles: [rest, rest, rest, rest, pair, pair, rest] }.named(6.0, 0.0) == []

  // Set-aside rays have no median of their own, but they count among all the rays.
  aside = Role.set_aside
  few_aside = Scene { ..scene, roles: [rest, rest, rest, rest, aside, aside, aside] }
  expect few_aside.named(6.0, 0.0) == [6]
  most_aside = Scene { ..apart([1.0, 2.0, 2.0, 12.0]), roles: [rest, aside, aside, aside] }
  expect most_aside.named(6.0, 0.0) == []
}

test "a ray has to be above the tolerance times the median size of the totals that aren't 0" {
  expect apart([0.0, 0.0, 0.0, 0.0, -4.0, 4.0, 8.0]).named(1.0, 2.0) == []
  expect apart([0.0, 0.0, 0.0, 0.0, -4.0, 4.0, 8.001]).named(1.0, 2.0) == [6]
}

test "a ray has to be above three times the median in a free cell that it shares" {
  good = [(1, 0.0), (2, 0.0), (3, 0.0)]
  expect upright([(0, 2.0), (0, 6.0)] + good).named(6.0, 0.0) == []
  expect upright([(0, 2.0), (0, 6.001)] + good).named(6.0, 0.0) == [1]

  var through_known = upright([(0, 2.0), (0, 6.0)] + good)
  through_known.known[0] = 0.0
  expect through_known.named(6.0, 0.0) == [0, 1]
}

test "a total isn't blamed if the picture gives it within half a cell to either side" {
  // The cells are 4 by 1, so the first ray may move 2 to the left or right.
  grid = Grid(2, 1, Point(0.0, 0.0), Point(8.0, 1.0))
  outside = Ray { from: Point(20.0, 0.0), to: Point(20.0, 1.0) }
  (x, total, named) = each(
    (2.25, 9.0, false),
    (2.25, 5.0, false),
    (2.25, 9.001, true),
    (2.25, 0.999, true),
    (5.75, 1.0, false),
    (2.0, 5.0, false),
    (2.0, 5.001, true),
  )

  scene = Scene {
    grid,
    known: [none, none],
    rays: [Ray { from: Point(x, 0.0), to: Point(x, 1.0) }, outside, outside],
    totals: [total, 0.0, 0.0],
    roles: [:set_aside, :no_free_cell, :no_free_cell],
    values: [1.0, 9.0],
  }

  expect scene.named(6.0, 0.0).has(0) == named
}

test "an infinite factor or tolerance names nothing, even if the median mismatch is 0" {
  scene = apart([0.0, 0.0, 5.0])
  expect scene.named(6.0, 0.0) == [2]
  expect scene.named(F64.infinity(), 0.0) == [] and scene.named(6.0, F64.infinity()) == []
}
