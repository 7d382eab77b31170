import math
import random

import ./bounds { Bounds }
import ./grid { Grid, Point }
import ./tracing { Ray, crossings }

// A survey and a picture to judge it against. The picture isn't fitted, so a test can put each ray
// just as far off as it likes.
data Scene {
  grid: Grid,
  known: List<F64?>,
  rays: List<Ray>,
  totals: List<F64>,
  roles: List<Role>,
  values: List<F64>,
  bounds: Bounds = Bounds {},
}

fn Scene.survey(self) -> Survey { Survey(@grid, @known, @rays, @totals, @bounds) }

fn Scene.named(self, factor: F64, tolerance: F64) -> List<Size> {
  misfits(@survey(), @roles, @values, factor, tolerance)
}

// The model follows the words of NOTES.md. It shares only `crossings` with the code.

fn middle(numbers: [F64]) -> F64 {
  if numbers.is_empty() { 0.0 } else { numbers.sorted_by(it => it)[(numbers.size - 1) / 2] }
}

fn Scene.all(self) -> List<Size> { List.filled_by(@rays.size, at => Size(at)) }

fn Scene.is_same_ray(self, at: Size, other: Size) -> Bool {
  @rays[other] == @rays[at] or @rays[other] == Ray { from: @rays[at].to, to: @rays[at].from }
}

fn Scene.firsts(self, readings: [Size]) -> List<Size> {
  readings.filter(at => not readings.any(other => other < at and @is_same_ray(at, other)))
}

fn Scene.free_cells(self, at: Size) -> List<Size> {
  crossings(@grid, @rays[at]).map(it => it.cell).filter(cell => @known[cell] is none)
}

fn Scene.predict(self, line: Ray) -> F64 {
  math.sum_of(crossings(@grid, line), it => it.length * (@known[it.cell] else @values[it.cell]))
}

fn Scene.miss(self, at: Size) -> F64 { (@totals[at] - @predict(@rays[at])).abs() }

// Returns how far a total is outside the range that the picture gives its ray, when that's left in
// place or moved half a cell to either side.
fn Scene.unexplained(self, at: Size) -> F64 {
  line = @rays[at]
  (dx, dy) = (line.to.x - line.from.x, line.to.y - line.from.y)
  (right, up) = if line.from == line.to { (0.0, 1.0) } else { (-dy, dx) }
  predictions = [-0.5, 0.0, 0.5]
    .map(cells => {
      step = cells / right.hypot(up)
      @predict(line.moved(step * right * @grid.cell_width(), step * up * @grid.cell_height()))
    })
    .sorted_by(it => it)

  (@totals[at] - @totals[at].clamp(predictions[0], predictions[2])).abs()
}

// Returns how far a total is outside the range that pictures within the bounds give its ray.
fn Scene.out_of_reach(self, at: Size) -> F64 {
  if @free_cells(at).is_empty() { return 0.0 }
  lowest = @with_values(@bounds.low).predict(@rays[at])
  highest = @with_values(@bounds.high).predict(@rays[at])
  (@totals[at] - @totals[at].clamp(lowest, highest)).abs()
}

fn Scene.greatest(self, at: Size) -> F64 { @with_values(@bounds.high).predict(@rays[at]) }

fn Scene.counts_as_typical(self, at: Size) -> Bool {
  @totals[at] != 0.0 and not (@greatest(at) > 0.0 and @totals[at] > 2.0 * @greatest(at))
}

fn Scene.typical(self) -> F64 {
  middle(@all().filter(at => @counts_as_typical(at)).map(at => @totals[at].abs()))
}

fn Scene.too_small_or_large(self, tolerance: F64) -> List<Size> {
  allowed = tolerance * @typical()
  @all().filter(at => {
    (least, greatest) = (@with_values(@bounds.low).predict(@rays[at]), @greatest(at))
    (least > 0.0 and @totals[at] < least / 2.0 and least - @totals[at] > allowed)
      or (greatest > 0.0 and @totals[at] > 2.0 * greatest and @totals[at] - greatest > allowed)
  })
}

// Returns how far each ray is above the highest of its limits. It disagrees if that's above 0, or
// if it's one of the `ruled_out` ones.
fn Scene.excesses(self, factor: F64, tolerance: F64, ruled_out: [Size]) -> List<F64> {
  misses = @all().map(at => @miss(at))
  unexplained = @all().map(at => @unexplained(at))
  cells = @all().map(at => @free_cells(at))
  typical = @typical()
  common_limit = highest_of([
    factor * middle(@firsts(@all()).map(at => misses[at])),
    factor * middle(@firsts(@all().filter(at => @roles[at] == :fitted)).map(at => misses[at])),
    factor * middle(@firsts(@all().filter(at => @roles[at] == :withheld)).map(at => misses[at])),
    tolerance * typical,
  ])

  is_lone_repeat = @all().map(at => {
    meeting = @all().filter(other => cells[other].any(cell => cells[at].has(cell)))
    meeting.size > 1 and meeting.all(other => @is_same_ray(at, other))
  })

  // Wild rays have no part in the cells' limits. Those that the bounds don't give away are found
  // one at a time.
  var wild = @all().filter(at => {
    unexplained[at] > common_limit and @out_of_reach(at) > max(common_limit, 3.0 * typical)
  })

  loop {
    excesses = @all().map(at => {
      var limits: List<F64> = [common_limit]
      for cell in cells[at] {
        through = @firsts(@all().filter(other => {
          cells[other].has(cell) and not wild.has(other) and not ruled_out.has(other)
        }))

        if through.size > 1 and not wild.has(at) {
          limits.push(3.0 * middle(through.map(other => misses[other])))
        }
      }

      excess = unexplained[at] - highest_of(limits)
      if is_lone_repeat[at] { min(excess, @out_of_reach(at) - common_limit) } else { excess }
    })

    next = @all().find_where(at => {
      not wild.has(at) and excesses[at] > 1e-9 and unexplained[at] > 3.0 * typical
    }) else return excesses

    wild.push(next)
  }
}

fn highest_of(limits: [F64]) -> F64 { limits.max() else panic("there are always limits") }

// The model rounds differently, so a ray that's at its limit may go either way. The examples below
// are exact, and cover those.
fn expect_above(found: [Size], excesses: [F64], ruled_out: [Size]) {
  expect found.is_sorted() and Set.of(found).size == found.size
  for at, excess in excesses {
    if excess.abs() > 1e-9 and not ruled_out.has(at) { expect found.has(at) == (excess > 0.0) }
  }
}

fn pick<T: Copy>(edit rng: random.Rng, choices: [T]) -> T { choices[rng.below(choices.size)] }

// Ends are on a lattice of half cells, which reaches just outside the grid.
fn any_point(grid: Grid, edit rng: random.Rng) -> Point {
  x = F64(rng.between(-1, 2 * grid.columns + 1)) * grid.cell_width() / 2.0
  Point(x, F64(rng.between(-1, 2 * grid.rows + 1)) * grid.cell_height() / 2.0)
}

// The cells are seldom square, and rays may be repeated. Some totals are 0, and the others are off
// by amounts of all sizes.
fn any_scene(edit rng: random.Rng) -> Scene {
  (columns, rows) = (rng.between(1, 5), rng.between(1, 5))
  (width, height) = (pick(edit rng, [0.5, 1.0, 3.0]), pick(edit rng, [0.5, 1.0, 3.0]))
  grid = Grid(columns, rows, Point(0.0, 0.0), Point(F64(columns) * width, F64(rows) * height))
  count = rng.below(20)
  var scene = Scene {
    grid,
    known: List.filled_by(grid.cell_count(), _ => if rng.chance(0.15) {
      rng.float()
    } else {
      none
    }),
    rays: List.filled_by(count, _ => {
      Ray { from: any_point(grid, edit rng), to: any_point(grid, edit rng) }
    }),
    totals: [],
    roles: List.filled_by(count, _ => if rng.chance(0.5) {
      :fitted
    } else {
      pick(edit rng, Role.all)
    }),
    values: List.filled_by(grid.cell_count(), _ => rng.float()),
    bounds: pick(edit rng, [
      Bounds {},
      Bounds { low: 0.0 },
      Bounds { low: 0.0, high: 1.0 },
      Bounds { low: 0.3 },
    ]),
  }

  share_repeated = pick(edit rng, [0.0, 0.5])
  for at in 1..count {
    if rng.chance(share_repeated) {
      line = scene.rays[rng.below(at)]
      scene.rays[at] = pick(edit rng, [line, Ray { from: line.to, to: line.from }])
    }
  }

  share_empty = pick(edit rng, [0.0, 0.1, 0.6])
  scene.totals = scene.rays.map(line => {
    if rng.chance(share_empty) { return 0.0 }
    scene.predict(line) + rng.normal() * pick(edit rng, [0.01, 0.1, 0.1, 1.0, 5.0, 30.0])
  })

  scene
}

test "the rays that disagree are those that the model names" (seed: Int) {
  var rng = random.new(seed)
  for _ in 0..5 {
    scene = any_scene(edit rng)
    (factor, tolerance) = (pick(edit rng, [1.0, 2.0, 6.0]), pick(edit rng, [0.0, 0.02, 1.0]))
    (named, ruled_out) = (scene.named(factor, tolerance), scene.too_small_or_large(tolerance))
    expect ruled_out.all(at => named.has(at))
    expect_above(named, scene.excesses(factor, tolerance, ruled_out), ruled_out)
  }
}

// Makes a fitted ray for each column and total, which runs up the middle of that column of a row of
// unit cells. The cells are all 0, so each mismatch is the total itself, even half a cell aside.
// The rays start at different distances, so that none is another's reading.
fn upright(measured: [(Int, F64)]) -> Scene {
  Scene {
    grid: Grid(8, 1, Point(0.0, 0.0), Point(8.0, 1.0)),
    known: List<F64?>.filled(8, none),
    rays: List.filled_by(measured.size, at => {
      x = F64(measured[at].0) + 0.5
      Ray { from: Point(x, -F64(at)), to: Point(x, 1.0) }
    }),
    totals: measured.map(it => it.1),
    roles: List.filled(measured.size, Role.fitted),
    values: List.filled(8, 0.0),
  }
}

fn apart(totals: [F64]) -> Scene { upright(List.filled_by(totals.size, at => (at, totals[at]))) }

test "a ray has to be above the factor times the median mismatch, which is the lower of two" {
  expect apart([1.0, -1.0, 2.0, 6.0]).named(6.0, 0.0) == []
  expect apart([1.0, -1.0, 2.0, each(6.001, -6.001)]).named(6.0, 0.0) == [3]
}

test "the median is the largest of those for all, fitted and withheld rays" {
  scene = apart([1.0, 1.0, 1.0, 1.0, 2.0, 2.0, 12.0])
  expect scene.named(6.0, 0.0) == [6]

  (rest, pair) = each((Role.fitted, Role.withheld), (Role.withheld, Role.fitted))
  expect Scene { ..scene, roles: [rest, rest, rest, rest, pair, pair, rest] }.named(6.0, 0.0) == []

  // Set-aside rays have no median of their own, but they count among all the rays.
  aside = Role.set_aside
  few_aside = Scene { ..scene, roles: [rest, rest, rest, rest, aside, aside, aside] }
  expect few_aside.named(6.0, 0.0) == [6]
  most_aside = Scene { ..apart([1.0, 2.0, 2.0, 12.0]), roles: [rest, aside, aside, aside] }
  expect most_aside.named(6.0, 0.0) == []
}

test "a ray has to be above the tolerance times the median size of the totals that aren't 0" {
  expect apart([0.0, 0.0, 0.0, 0.0, -4.0, 4.0, 8.0]).named(1.0, 2.0) == []
  expect apart([0.0, 0.0, 0.0, 0.0, -4.0, 4.0, 8.001]).named(1.0, 2.0) == [6]
}

// Two rays share the first cell. Three others match their cells, so the median mismatch is 0, and a
// typical total is 4.
fn sharing(first: F64, second: F64) -> Scene {
  scene = upright([(0, first), (0, second), (5, 4.0), (6, 4.0), (7, 4.0)])
  Scene { ..scene, values: [0.0, 0.0, 0.0, 0.0, 0.0, 4.0, 4.0, 4.0] }
}

test "a ray has to be above three times the median in a free cell that it shares" {
  expect sharing(2.0, 6.0).named(6.0, 0.0) == []
  expect sharing(2.0, 6.001).named(6.0, 0.0) == [1]

  var through_known = sharing(2.0, 6.0)
  through_known.known[0] = 0.0
  expect through_known.named(6.0, 0.0) == [0, 1]
}

test "a named ray stops counting in its cells if it's off by more than three typical totals" {
  expect sharing(2.0, 12.0).named(6.0, 0.0) == [1]
  expect sharing(2.0, 12.001).named(6.0, 0.0) == [0, 1]
}

test "no cell is blamed for totals that are over three typical totals outside the bounds" {
  (sign, bounds) = each((1.0, Bounds { high: 16.0 }), (-1.0, Bounds { low: -16.0 }))
  expect Scene { ..sharing(sign * 28.0, sign * 28.0), bounds }.named(6.0, 0.0) == []

  beyond = Scene { ..sharing(sign * 28.001, sign * 28.001), bounds }
  expect beyond.named(6.0, 0.0) == [0, 1]

  // A higher limit for all the rays applies here too.
  expect beyond.named(6.0, 4.0) == []
}

fn Scene.small_totals(self, low: F64, tolerance: F64) -> List<Size> {
  ruled_out_readings(Scene { ..self, bounds: Bounds { low } }.survey(), 6.0, tolerance)
}

test "a total that's too small is below half of a least total that's above 0" {
  expect apart([2.0, 1.999, 0.0, -1.0]).small_totals(4.0, 0.0) == [1, 2, 3]
  expect apart([-1.0]).small_totals(0.001, 0.0) == [0]
  expect apart([-9.0]).small_totals(each(0.0, -1.0, -F64.infinity()), 0.0) == []
}

test "a total that's too small falls short by more than the tolerance times a typical total" {
  expect apart([1.0, 0.999, 6.0, 6.0, 6.0]).small_totals(4.0, 0.5) == [1]
}

test "a ray through known cells alone has a least total, even with no lower bound" {
  var scene = apart([1.0, 1.0])
  scene.known[0] = 4.0
  expect scene.small_totals(-F64.infinity(), 0.0) == [0]
}

test "a total that's too small doesn't count in a cell's median" {
  // The second total is only three times as far off as the first, which would shield it.
  scene = sharing(2.0, 6.0)
  expect Scene { ..scene, bounds: Bounds { low: 4.0 } }.named(6.0, 0.0) == []
  expect Scene { ..scene, bounds: Bounds { low: 4.001 } }.named(6.0, 0.0) == [0, 1]
}

fn Scene.large_totals(self, high: F64, tolerance: F64) -> List<Size> {
  ruled_out_readings(Scene { ..self, bounds: Bounds { high } }.survey(), 6.0, tolerance)
}

test "a total that's too large is above twice a greatest total that's above 0" {
  expect apart([8.0, 8.001, -9.0]).large_totals(4.0, 0.0) == [1]
  expect apart([9.0]).large_totals(each(0.0, -1.0, F64.infinity()), 0.0) == []
}

test "a total that's too large is over by more than the tolerance times a typical total" {
  // The last three totals are most of them, but a typical total is still 2.
  expect apart([2.0, 10.0, 10.001, 99.0]).large_totals(4.0, 3.0) == [2, 3]
  expect apart([9.0, 9.0]).large_totals(4.0, 1e9) == [0, 1]
}

test "a total that's too large doesn't count in a cell's median" {
  // The second total is further off than the first, which would otherwise shield it.
  scene = sharing(9.0, -10.0)
  expect Scene { ..scene, bounds: Bounds { high: 4.5 } }.named(6.0, 0.0) == []
  expect Scene { ..scene, bounds: Bounds { high: 4.499 } }.named(6.0, 0.0) == [0, 1]
}

test "an infinite factor or tolerance names nothing, even if every total is 0 and too small" {
  scene = Scene { ..apart([0.0, 0.0]), bounds: Bounds { low: 1.0 }, values: List.filled(8, 1.0) }

  expect scene.named(6.0, 0.02) == [0, 1]
  expect scene.named(F64.infinity(), 0.0) == [] and scene.named(6.0, F64.infinity()) == []
}

// Judges an upright ray on two cells that are 4 by 1, so it may move 2 to the left or right. They
// give it a total of 1 or 9, or 5 along their border. Two other rays set the median mismatch.
fn is_named_at(x: F64, total: F64, usual: F64 = 0.0) -> Bool {
  outside = Ray { from: Point(20.0, 0.0), to: Point(20.0, 1.0) }
  scene = Scene {
    grid: Grid(2, 1, Point(0.0, 0.0), Point(8.0, 1.0)),
    known: [none, none],
    rays: [Ray { from: Point(x, 0.0), to: Point(x, 1.0) }, outside, outside.moved(1.0, 0.0)],
    totals: [total, usual, usual],
    roles: [:set_aside, :no_free_cell, :no_free_cell],
    values: [1.0, 9.0],
  }

  scene.named(6.0, 0.0).has(0)
}

test "a total isn't blamed if the picture gives it within half a cell to either side" {
  expect not is_named_at(each(2.25, 5.75), each(1.0, 5.0, 9.0))
  expect is_named_at(each(2.25, 5.75), each(0.999, 9.001))
  expect not is_named_at(2.0, 5.0) and is_named_at(2.0, 5.001)
}

test "only the part of a mismatch that moving the ray doesn't explain counts toward a limit" {
  expect not is_named_at(2.25, 15.0, usual: 1.0) and is_named_at(2.25, 15.001, usual: 1.0)
}

test "a ray at the very end of the accepted range is still judged" {
  edge = Ray { from: Point(1e60, 0.0), to: Point(1e60, 1e60) }
  scene = Scene {
    grid: Grid(1, 1, Point(0.0, 0.0), Point(1e60, 1e60)),
    known: [none],
    rays: [edge.moved(0.0, -2e59), edge.moved(0.0, -1e59), edge],
    totals: [0.0, 0.0, 1.0],
    roles: [:fitted, :fitted, :fitted],
    values: [0.0],
  }

  expect scene.named(6.0, 0.0) == [2]
}

test "an infinite factor or tolerance names nothing, even if the median mismatch is 0" {
  scene = apart([0.0, 0.0, 5.0])
  expect scene.named(6.0, 0.0) == [2]
  expect scene.named(F64.infinity(), 0.0) == [] and scene.named(6.0, F64.infinity()) == []
}

fn Scene.judged_by(self) -> List<F64> { picture_to_judge_by(@survey(), @roles, @values) }

test "a picture is evened out if the rays that it misses on one side lead by over half" {
  sign = each(1.0, -1.0)
  level = apart([1.0, 1.0, 1.0, -1.0].map(total => sign * total))
  expect level.judged_by() == level.values

  // Totals of 0 don't count toward the half, and nor do rays that aren't fitted.
  var leaning = apart([1.0, 1.0, 1.0, 1.0, -1.0, 0.0, -1.0].map(total => sign * total))
  leaning.roles[6] = each(Role.withheld, Role.set_aside)
  expect leaning.judged_by() == [sign, sign, sign, sign, -sign, 0.0, 0.0, 0.0]
}

test "a mismatch only makes a picture lean if it's above a fiftieth of a typical total" {
  (value, judged) = each((49.0, 49.0), (48.5, 50.0))
  expect apart([50.0]).with_values(value).judged_by()[0] == judged
}

test "evening out moves each cell by the mean of what its rays ask for, within the bounds" {
  scene = Scene { ..upright([(0, 1.0), (0, 4.0), (1, 9.0)]), bounds: Bounds { high: 5.0 } }
  expect scene.judged_by()[..3] == [2.5, 5.0, 0.0]
}

// Returns the scene with the uniform picture that wild totals are judged against.
fn Scene.uniform(self) -> Scene {
  (empty, full) = (@with_values(0.0), @with_values(1.0))
  levels = @all().filter(at => not @free_cells(at).is_empty()).map(at => {
    known_part = empty.predict(@rays[at])
    (@totals[at] - known_part) / (full.predict(@rays[at]) - known_part)
  })

  @with_values(middle(levels))
}

fn Scene.with_values(self, value: F64) -> Scene {
  Scene { ..self, values: List.filled(@values.size, value) }
}

test "the rays that are wild are those that the model names" (seed: Int) {
  var rng = random.new(seed)
  for _ in 0..5 {
    scene = any_scene(edit rng)
    var judged = scene.uniform()
    for edit role in judged.roles {
      if role == :withheld { role = :fitted }
    }

    (factor, tolerance) = (pick(edit rng, [1.0, 2.0, 6.0]), pick(edit rng, [0.0, 0.02, 5.0]))
    wild = wild_readings(scene.survey(), scene.roles, factor, tolerance)
    ruled_out = scene.too_small_or_large(tolerance)
    expect not ruled_out.any(at => wild.has(at))
    expect_above(wild, judged.excesses(factor, max(tolerance, 3.0), ruled_out), ruled_out)
  }
}

test "a ray is wild if it's off by more than three typical totals, or a higher tolerance" {
  (total, tolerance, is_wild) = each(
    (8.0, 0.02, false),
    (8.001, 0.02, true),
    (-4.0, 0.02, false),
    (-4.001, 0.02, true),
    (12.0, 5.0, false),
    (12.001, 5.0, true),
  )

  scene = apart([2.0, 2.0, 2.0, total])
  expect wild_readings(scene.survey(), scene.roles, 6.0, tolerance).has(3) == is_wild
}

test "a ray that's alone in its role can still be wild" {
  (rest, alone) = each((Role.fitted, Role.withheld), (Role.withheld, Role.fitted))
  expect wild_readings(apart([2.0, 2.0, 2.0, 99.0]).survey(), [rest, rest, rest, alone], 6.0, 0.0)
    == [3]
}

// Three rays each measure a cell, at a level of 1. A wild one, which reads 18, runs on from the
// third cell into a fourth. The uniform picture gives it 2, and so is off by 16.
fn is_borne_out(third_cell: F64, fourth_cell: F64, fourth_role: Role) -> Bool {
  var scene = upright([(0, 1.0), (1, 1.0), (2, 1.0), (3, 1.0), (2, 18.0)])
  scene.rays[4] = Ray { from: Point(2.0, 0.5), to: Point(4.0, 0.5) }
  (scene.roles[3], scene.roles[4]) = (fourth_role, :set_aside)
  (scene.values[2], scene.values[3]) = (third_cell, fourth_cell)
  borne_out(scene.survey(), [4], scene.roles, scene.values) == [4]
}

test "a wild ray is borne out if the estimated cells explain a quarter of its mismatch" {
  expect is_borne_out(each(5.0, 17.0, 29.0), 1.0, :set_aside)
  expect not is_borne_out(each(1.0, 4.999, 29.001), 1.0, :set_aside)
}

test "the guess for an unknown cell neither bears a ray out nor stops that" {
  expect not is_borne_out(1.0, 17.0, :set_aside) and is_borne_out(5.0, -99.0, :set_aside)
}

test "a wild ray that leaves no cell unknown is left to the refits" {
  expect not is_borne_out(17.0, 1.0, :fitted)
}
