// Compares the judging with a plain model of it. The model follows the words of NOTES.md, and
// shares only `crossings` with the code.

import random
import ../tests/draws { pick }
import ./bounds { Bounds }
import ./grid { Grid, Point }
import ./options { Options }
import ./roles { Role }
import ./scenes { Scene }
import ./tracing { Ray, crossings }
import ./wild_totals { wild_readings }

fn middle(numbers: [F64]) -> F64 {
  if numbers.is_empty() { 0.0 } else { numbers.sorted_by(it => it)[(numbers.size - 1) / 2] }
}

fn Scene.all(self) -> List<Size> { List.filled_by(@rays.size, at => Size(at)) }

fn Scene.is_same_ray(self, at: Size, other: Size) -> Bool {
  @rays[other] == @rays[at] or @rays[other] == Ray { from: @rays[at].to, to: @rays[at].from }
}

fn Scene.firsts(self, readings: [Size]) -> List<Size> {
  readings.filter(at => not readings.any(other => other < at and @is_same_ray(at, other)))
}

fn Scene.free_cells(self, at: Size) -> List<Size> {
  crossings(@grid, @rays[at]).map(it => it.cell).filter(cell => @known[cell] is none)
}

fn Scene.miss(self, at: Size) -> F64 { (@totals[at] - @predict(@rays[at])).abs() }

// Returns how far a total is outside the range that the picture gives its ray, when that's left in
// place or moved half a cell to either side.
fn Scene.unexplained(self, at: Size) -> F64 {
  line = @rays[at]
  (dx, dy) = (line.to.x - line.from.x, line.to.y - line.from.y)
  (right, up) = if line.from == line.to { (0.0, 1.0) } else { (-dy, dx) }
  predictions = [-0.5, 0.0, 0.5]
    .map(cells => {
      step = cells / right.hypot(up)
      @predict(line.moved(step * right * @grid.cell_width(), step * up * @grid.cell_height()))
    })
    .sorted_by(it => it)

  (@totals[at] - @totals[at].clamp(predictions[0], predictions[2])).abs()
}

// Returns how far a total is outside the range that pictures within the bounds give its ray.
fn Scene.out_of_reach(self, at: Size) -> F64 {
  if @free_cells(at).is_empty() { return 0.0 }
  lowest = @with_values(@bounds.low).predict(@rays[at])
  highest = @with_values(@bounds.high).predict(@rays[at])
  (@totals[at] - @totals[at].clamp(lowest, highest)).abs()
}

fn Scene.greatest(self, at: Size) -> F64 { @with_values(@bounds.high).predict(@rays[at]) }

fn Scene.counts_as_typical(self, at: Size) -> Bool {
  @totals[at] != 0.0 and not (@greatest(at) > 0.0 and @totals[at] > 2.0 * @greatest(at))
}

fn Scene.typical(self) -> F64 {
  middle(@all().filter(at => @counts_as_typical(at)).map(at => @totals[at].abs()))
}

fn Scene.too_small_or_large(self, tolerance: F64) -> List<Size> {
  allowed = tolerance * @typical()
  @all().filter(at => {
    (least, greatest) = (@with_values(@bounds.low).predict(@rays[at]), @greatest(at))
    (least > 0.0 and @totals[at] < least / 2.0 and least - @totals[at] > allowed)
      or (greatest > 0.0 and @totals[at] > 2.0 * greatest and @totals[at] - greatest > allowed)
  })
}

// Returns how far each ray is above the highest of its limits. It disagrees if that's above 0, or
// if it's one of the `ruled_out` ones.
fn Scene.excesses(self, factor: F64, tolerance: F64, ruled_out: [Size]) -> List<F64> {
  misses = @all().map(at => @miss(at))
  unexplained = @all().map(at => @unexplained(at))
  cells = @all().map(at => @free_cells(at))
  typical = @typical()
  common_limit = highest_of([
    factor * middle(@firsts(@all()).map(at => misses[at])),
    factor * middle(@firsts(@all().filter(at => @roles[at] == :fitted)).map(at => misses[at])),
    factor * middle(@firsts(@all().filter(at => @roles[at] == :withheld)).map(at => misses[at])),
    tolerance * typical,
  ])

  is_lone_repeat = @all().map(at => {
    meeting = @all().filter(other => cells[other].any(cell => cells[at].has(cell)))
    meeting.size > 1 and meeting.all(other => @is_same_ray(at, other))
  })

  // Wild rays have no part in the cells' limits. Those that the bounds don't give away are found
  // one at a time.
  var wild = @all().filter(at => {
    unexplained[at] > common_limit and @out_of_reach(at) > max(common_limit, 3.0 * typical)
  })

  loop {
    excesses = @all().map(at => {
      var limits: List<F64> = [common_limit]
      for cell in cells[at] {
        through = @firsts(@all().filter(other => {
          cells[other].has(cell) and not wild.has(other) and not ruled_out.has(other)
        }))

        if through.size > 1 and not wild.has(at) {
          limits.push(3.0 * middle(through.map(other => misses[other])))
        }
      }

      excess = unexplained[at] - highest_of(limits)
      if is_lone_repeat[at] { min(excess, @out_of_reach(at) - common_limit) } else { excess }
    })

    next = @all().find_where(at => {
      not wild.has(at) and excesses[at] > 1e-9 and unexplained[at] > 3.0 * typical
    }) else return excesses

    wild.push(next)
  }
}

fn highest_of(limits: [F64]) -> F64 { limits.max() else panic("there are always limits") }

// Returns the scene with the uniform picture that wild totals are judged against.
fn Scene.uniform(self) -> Scene {
  (empty, full) = (@with_values(0.0), @with_values(1.0))
  levels = @all().filter(at => not @free_cells(at).is_empty()).map(at => {
    known_part = empty.predict(@rays[at])
    (@totals[at] - known_part) / (full.predict(@rays[at]) - known_part)
  })

  @with_values(middle(levels))
}

// The model rounds differently, so a ray that's at its limit may go either way. Each module's own
// examples are exact, and cover those.
fn expect_above(found: [Size], excesses: [F64], ruled_out: [Size]) {
  expect found.is_sorted() and Set.of(found).size == found.size
  for at, excess in excesses {
    if excess.abs() > 1e-9 and not ruled_out.has(at) { expect found.has(at) == (excess > 0.0) }
  }
}

// Ends are on a lattice of half cells, which reaches just outside the grid.
fn any_point(grid: Grid, edit rng: random.Rng) -> Point {
  x = F64(rng.between(-1, 2 * grid.columns + 1)) * grid.cell_width() / 2.0
  Point(x, F64(rng.between(-1, 2 * grid.rows + 1)) * grid.cell_height() / 2.0)
}

// The cells are seldom square, and rays may be repeated. Some totals are 0, and the others are off
// by amounts of all sizes.
fn any_scene(edit rng: random.Rng) -> Scene {
  (columns, rows) = (rng.between(1, 5), rng.between(1, 5))
  (width, height) = (pick(edit rng, [0.5, 1.0, 3.0]), pick(edit rng, [0.5, 1.0, 3.0]))
  grid = Grid(columns, rows, Point(0.0, 0.0), Point(F64(columns) * width, F64(rows) * height))
  count = rng.below(20)
  var scene = Scene {
    grid,
    known: List.filled_by(grid.cell_count(), _ => if rng.chance(0.15) {
      rng.float()
    } else {
      none
    }),
    rays: List.filled_by(count, _ => {
      Ray { from: any_point(grid, edit rng), to: any_point(grid, edit rng) }
    }),
    totals: [],
    roles: List.filled_by(count, _ => if rng.chance(0.5) {
      :fitted
    } else {
      pick(edit rng, Role.all)
    }),
    values: List.filled_by(grid.cell_count(), _ => rng.float()),
    bounds: pick(edit rng, [
      Bounds {},
      Bounds { low: 0.0 },
      Bounds { low: 0.0, high: 1.0 },
      Bounds { low: 0.3 },
    ]),
  }

  share_repeated = pick(edit rng, [0.0, 0.5])
  for at in 1..count {
    if rng.chance(share_repeated) {
      line = scene.rays[rng.below(at)]
      scene.rays[at] = pick(edit rng, [line, Ray { from: line.to, to: line.from }])
    }
  }

  share_empty = pick(edit rng, [0.0, 0.1, 0.6])
  scene.totals = scene.rays.map(line => {
    if rng.chance(share_empty) { return 0.0 }
    scene.predict(line) + rng.normal() * pick(edit rng, [0.01, 0.1, 0.1, 1.0, 5.0, 30.0])
  })

  scene
}

test "the rays that disagree are those that the model names" (seed: Int) {
  var rng = random.new(seed)
  for _ in 0..5 {
    scene = any_scene(edit rng)
    (factor, tolerance) = (pick(edit rng, [1.0, 2.0, 6.0]), pick(edit rng, [0.0, 0.02, 1.0]))
    (named, ruled_out) = (scene.named(factor, tolerance), scene.too_small_or_large(tolerance))
    expect ruled_out.all(at => named.has(at))
    expect_above(named, scene.excesses(factor, tolerance, ruled_out), ruled_out)
  }
}

test "the rays that are wild are those that the model names" (seed: Int) {
  var rng = random.new(seed)
  for _ in 0..5 {
    scene = any_scene(edit rng)
    var judged = scene.uniform()
    for edit role in judged.roles {
      if role == :withheld { role = :fitted }
    }

    (factor, tolerance) = (pick(edit rng, [1.0, 2.0, 6.0]), pick(edit rng, [0.0, 0.02, 5.0]))
    wild =
      wild_readings(scene.survey(), scene.roles, Options { disagreement_factor: factor, tolerance })
    ruled_out = scene.too_small_or_large(tolerance)
    expect not ruled_out.any(at => wild.has(at))
    expect_above(wild, judged.excesses(factor, max(tolerance, 3.0), ruled_out), ruled_out)
  }
}
