import interiors { Bounds, Known, Options, Point, Ray, reconstruct }
import math
import ./surveys {
  casting, mean_distance, measure_cells, measure_discs, picture_of, positive, ray, square,
  values_of, views, with_noise,
}

test "a casting's cavity and inclusion are found from its shadows" {
  (grid, rays) = (square(16), views(24, 24))
  found = reconstruct(grid, rays, measure_discs(casting, rays), positive)
  values = values_of(found)
  expect mean_distance(values, picture_of(casting, grid)) < 0.1
  expect (values[grid.index(10, 6)] - 0.3).abs() < 0.1
  expect (values[grid.index(5, 10)] - 2.0).abs() < 0.2
}

test "a known cell settles what the rays alone can't" {
  rays = views(2, 2)
  totals = measure_cells(square(2), [1.0, 2.0, 3.0, 9.0], rays)
  known = [Known { column: 1, row: 1, value: 9.0 }]
  found = reconstruct(square(2), rays, totals, Bounds { high: 5.0 }, known, Options {
    passes: 200,
    withheld_share: 0.0,
  })

  expect found.cells[3] == :known(9.0)
  expect mean_distance(values_of(found), [1.0, 2.0, 3.0, 9.0]) < 1e-9
}

test "a cell that no ray crosses is unknown, unless it was given" {
  known = [Known { column: 0, row: 1, value: 7.0 }]
  found = reconstruct(square(2), [ray(-1.0, -0.5, 1.0, -0.5)], [6.0], positive, known)
  expect found.cells == [:estimated(3.0), :estimated(3.0), :known(7.0), :unknown]
  expect found.coverage.map(cell => Int(cell.rays)) == [1, 1, 0, 0]
  expect reconstruct(square(2), [], [], positive).cells == [:unknown, :unknown, :unknown, :unknown]
}

test "coverage can be mapped before anything is measured" {
  (grid, rays) = (square(4), views(3, 4))
  found = reconstruct(grid, rays, measure_discs(casting, rays), positive)
  expect interiors.coverage(grid, rays) == found.coverage
}

test "noise makes the later passes worse, and the best one is returned" {
  (grid, rays) = (square(12), views(12, 16))
  totals = with_noise(measure_discs(casting, rays), 0.1, 1)
  options = Options { smoothing: each(0.0, 0.2) }
  found = reconstruct(grid, rays, totals, Bounds {}, [], options)
  expect found.best_pass < 25 and found.withheld_errors.size == 50
  expect found.withheld_errors.all(error => error >= found.withheld_errors[found.best_pass])

  predicted = measure_cells(grid, values_of(found), rays)
  expect mean_distance(predicted, found.rays.map(it => it.predicted)) < 1e-12
  var misses = List<F64>()
  for at, report in found.rays {
    if report.role == :withheld { misses.push((totals[at] - predicted[at]).abs()) }
  }

  expect misses.size == 20
  expect (math.sum(misses) / 20.0 - found.withheld_errors[found.best_pass]).abs() < 1e-12

  stopped = reconstruct(grid, rays, totals, Bounds {}, [], Options {
    ..options,
    passes: found.best_pass + 1,
  })

  expect stopped.cells == found.cells
}

test "withheld rays have no part in making a pass" {
  (grid, rays) = (square(8), views(8, 8))
  var totals = measure_discs(casting, rays)
  options = Options { passes: 1, smoothing: each(0.0, 0.5) }
  before = reconstruct(grid, rays, totals, positive, [], options)
  for at, report in before.rays {
    if report.role == :withheld { totals[at] += 0.01 }
  }

  after = reconstruct(grid, rays, totals, positive, [], options)
  expect after.cells == before.cells and after.withheld_errors != before.withheld_errors
}

// Ends on this lattice often put a ray along a border, through a corner or outside the grid.
type Spot = Int where -5 <= it <= 5
type Place = Int where 0 <= it <= 3
type Extreme = zero | one | minus_three | tiny | huge | minus_huge

fn Extreme.number(self) -> F64 { [0.0, 1.0, -3.0, 1e-300, 1e60, -1e60][Int(self)] }

test "the rules about cells hold for any survey, however wild" (
  measured: List<([Spot; 4], Extreme)>,
  given: Map<(Place, Place), Extreme>,
  limits: (Extreme?, Extreme?),
  seed: Int,
) {
  smoothing = each(0.0, 1.0)
  grid = square(4)
  rays = measured.map(
    ((at, _)) => ray(F64(at[0]) / 4.0, F64(at[1]) / 4.0, F64(at[2]) / 4.0, F64(at[3]) / 4.0)
  )
  known = given.map((at, value) => Known { column: at.0, row: at.1, value: value.number() })
  (a, b) = (limits.0?.number() else -F64.infinity(), limits.1?.number() else F64.infinity())
  bounds = Bounds { low: min(a, b), high: max(a, b) }
  options = Options { passes: 5, withheld_share: 0.5, seed, smoothing }
  found = reconstruct(grid, rays, measured.map(it => it.1.number()), bounds, known, options)

  var fitted = Set<Int>(), kept = Set<Int>(), crossed = List<Int>()
  for at, report in found.rays {
    cells = interiors.crossings(grid, rays[at]).map(it => Int(it.cell))
    crossed.extend(cells)
    if report.role == :fitted { fitted.extend(cells) }
    if report.role != :set_aside { kept.extend(cells) }
  }

  for at, cell in found.cells {
    expect found.coverage[at].rays == crossed.count(it => it == at)
    if given.get((at % 4, at / 4)) is some(value) {
      expect cell == :known(value.number())
    } else if fitted.has(at) {
      expect cell is :estimated(value) and value.is_finite() and bounds.low <= value <= bounds.high
    } else {
      expect cell == :unknown and not kept.has(at)
    }
  }

  expect found.rays.all(it => it.predicted.is_finite())
}

test "a number that isn't usable is refused, with its position" {
  (grid, rays) = (square(2), views(1, 2))
  bad = each(F64.nan(), F64.infinity(), -1e61)
  stray = ray(0.0, 0.0, 1.0, bad)
  expect interiors.crossings(grid, stray) fails :bad_ray(0)
  expect interiors.coverage(grid, [rays[0], stray]) fails :bad_ray(1)
  expect reconstruct(grid, [rays[0], stray], [1.0, 1.0], positive) fails :bad_ray(1)
  expect reconstruct(grid, rays, [1.0, bad], positive) fails :bad_total(1)
  expect reconstruct(grid, rays, [1.0, 1.0], Bounds { low: bad }) fails :bad_bounds
  expect reconstruct(grid, rays, [1.0], positive) fails :wrong_total_count
  expect "{interiors.Problem.bad_total(1)}" == "total 1 isn't a number within ±1e60"
}

fn try_options(options: Options) { _ = reconstruct(square(1), [], [], positive, [], options) }

test "an option that's out of range is refused" {
  expect try_options(Options { passes: 0 }) fails :bad_passes
  expect try_options(Options { relaxation: each(0.0, 2.0, F64.nan()) }) fails :bad_relaxation
  expect try_options(Options {
    withheld_share: each(-0.1, 1.0, F64.nan()),
  }) fails :bad_withheld_share

  expect try_options(Options {
    disagreement_factor: each(0.5, F64.nan()),
  }) fails :bad_disagreement_factor

  expect try_options(Options { tolerance: each(-0.1, F64.nan()) }) fails :bad_tolerance
  expect try_options(Options { max_refits: -1 }) fails :bad_max_refits
}

test "smoothing that's out of range is refused, after the other options" {
  smoothing = each(-0.01, 1.01, F64.infinity(), F64.nan())
  expect try_options(Options { smoothing }) fails :bad_smoothing
  expect try_options(Options { smoothing, passes: 0 }) fails :bad_passes
  expect try_options(Options { smoothing, max_refits: -1 }) fails :bad_max_refits
}

test "options at the very ends of their ranges are accepted" {
  expect try_options(
    each(
      Options { passes: 1, relaxation: 1e-300, withheld_share: 0.0, max_refits: 0 },
      Options { relaxation: 1.999_999, withheld_share: 0.999_999, smoothing: 1.0 },
      Options { disagreement_factor: 1.0, tolerance: 0.0 },
    )
  ) succeeds
}

test "the default options are those in the README" {
  expect Options {} == Options {
    passes: 50,
    relaxation: 1.0,
    withheld_share: 0.1,
    seed: 0,
    disagreement_factor: 6.0,
    tolerance: 0.02,
    max_refits: 3,
    smoothing: 0.0,
    confirmed: [],
  }
}

test "many noisy rays through a coarse grid average out" {
  (grid, rays) = (square(3), views(60, 50))
  truth = [1.0, 2.0, 3.0, 4.0, 5.0, 6.0, 7.0, 8.0, 1.0]
  found = reconstruct(grid, rays, with_noise(measure_cells(grid, truth, rays), 0.5, 1), positive)
  expect mean_distance(values_of(found), truth) < 0.05
}

test "the largest and smallest numbers that are accepted never overflow" {
  (width, height) = (each(4e-60, 1e60), each(4e-60, 1e60))
  grid = interiors.Grid.new(2, 2, Point.new(0.0, 0.0), Point.new(width, height))
  sliver = 0.5 + 1e-8
  rays = [
    ray(0.0, 0.0, width * sliver, 0.0),
    ray(0.0, 0.0, width, height),
    ray(width, 0.0, width, height),
    ray(0.0, height, width, height * sliver),
    ray(-1e60, -1e60, 1e60, 1e60),
  ]

  known = [Known { column: 0, row: 0, value: -1e60 }]
  options = Options { smoothing: each(0.0, 1e-300, 1.0) }
  found = reconstruct(grid, rays, [1e60, -1e60, 1e60, 0.0, 1e-300], Bounds {}, known, options)
  expect values_of(found).all(value => value.is_finite())
  expect found.withheld_errors.all(error => error.is_finite())
}

type Share = Int where 0 <= it <= 100

// Makes a ray in the left or the right half of the square. No cell of an even grid has both kinds.
fn ray_in_half(side: F64, at: [Share; 4]) -> Ray {
  across = [at[0], at[2]].map(it => side * (0.01 + 0.0099 * F64(it)))
  ray(across[0], F64(at[1]) / 50.0 - 1.0, across[1], F64(at[3]) / 50.0 - 1.0)
}

test "a pass's values in one half don't depend on the totals of rays that stay in the other" (
  left: List<([Share; 4], Extreme)>,
  right: List<([Share; 4], Extreme, Extreme)>,
  passes: Place,
) {
  rays = left.map(it => ray_in_half(-1.0, it.0)) + right.map(it => ray_in_half(1.0, it.0))
  options = Options { passes: passes + 1, withheld_share: 0.0, max_refits: 0 }
  [before, after] = [right.map(it => it.1), right.map(it => it.2)].map(readings => {
    totals = (left.map(it => it.1) + readings).map(it => it.number())
    reconstruct(square(4), rays, totals, Bounds {}, [], options).cells
  }) else panic("there are two surveys")

  for at, cell in before {
    if at % 4 < 2 { expect cell == after[at] }
  }
}
