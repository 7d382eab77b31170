import random
import ./grid { Point }
import ./survey { Known, Survey, known_values }
import ./tracing { Ray, crossings }

fn square(side: Int) -> Grid {
  Grid(side, side, Point(0.0, 0.0), Point(F64(side), F64(side)))
}

// Measures a picture exactly, along rays between random points in the grid.
fn random_survey(grid: Grid, truth: [F64], count: Size, edit rng: random.Rng) -> Survey {
  rays = List.filled_by(count, _ => {
    from = Point(rng.float() * grid.high.x, rng.float() * grid.high.y)
    Ray { from, to: Point(rng.float() * grid.high.x, rng.float() * grid.high.y) }
  })

  totals = rays.map(ray => math.sum_of(crossings(grid, ray), it => it.length * truth[it.cell]))
  Survey(grid, known_values(grid, []), rays, totals, Bounds {})
}

test "one pass spreads a mismatch evenly along its ray, as far as the bounds allow" {
  rays = [
    Ray { from: Point(0.0, 0.5), to: Point(2.0, 0.5) },
    Ray { from: Point(0.0, 1.5), to: Point(2.0, 1.5) },

    // This links the rows, so they start alike. Each cell then has a length of 1.5.
    Ray { from: Point(1.0, 0.0), to: Point(1.0, 2.0) },
  ]

  survey = Survey(square(2), known_values(square(2), []), rays, [2.0, 10.0, 6.0], Bounds {})
  var solver = Solver(survey.equations(), square(2), Bounds { high: 4.5 })
  expect solver.values == [3.0, 3.0, 3.0, 3.0]
  solver.run_pass(0.75)
  expect solver.values == [2.0, 2.0, 4.0, 4.0]
  solver.run_pass(1.5)
  expect solver.values == [1.0, 1.0, 4.5, 4.5]
}

test "enough exact rays give back the picture" (seed: u32) {
  var rng = random.new(seed)
  truth = List.filled_by(9, _ => rng.float())
  survey = random_survey(square(3), truth, 120, edit rng)
  var solver = Solver(survey.equations(), square(3), Bounds {})
  for _ in 0..100 { solver.run_pass(1.0) }
  for cell, value in truth { expect (solver.values[cell] - value).abs() < 1e-6 }
}

test "no pass moves away from a picture that fits every ray" (seed: u32, count: u8) {
  var rng = random.new(seed)
  truth = List.filled_by(16, _ => F64(rng.below(2)))
  survey = random_survey(square(4), truth, count, edit rng)
  var solver = Solver(survey.equations(), square(4), Bounds { low: 0.0, high: 1.0 })
  var before = F64.infinity()
  for _ in 0..8 {
    distance =
      math.sum_of(solver.cells, it => (solver.values[it] - truth[it]).powi(2) / solver.steps[it])

    // Once it has settled, only rounding is left.
    expect distance <= before * (1.0 + 1e-14) + 1e-20
    before = distance
    solver.run_pass(1.9)
  }
}

test "the start leaves out the known cells' part, and is 0 within the bounds if there are no rays" {
  known = known_values(square(2), [Known { column: 0, row: 0, value: 7.0 }])
  survey =
    Survey(square(2), known, [Ray { from: Point(0.0, 0.5), to: Point(2.0, 0.5) }], [9.0], Bounds {})
  expect Solver(survey.equations(), square(2), Bounds {}).values == [2.0; 4]

  (low, start) = each((-1.0, 0.0), (3.0, 3.0))
  expect Solver([], square(2), Bounds { low }).values == [start; 4]
}

test "rays are grouped by direction, in whatever order they come" (seed: u32) {
  var rng = random.new(seed)
  survey = random_survey(square(4), [0.0; 16], 100, edit rng)
  solver = Solver(survey.equations(), square(4), Bounds {})
  directions = solver.groups.map(group => group.map(at => survey.footprints[at].direction))
  expect directions.size == 3
  expect directions.sorted_by(group => group[0]).flat_map(group => group)
    == survey.footprints.map(it => it.direction).sorted_by(it => it)
}

test "a group has about two rays through each cell, but there are no more groups than a grid is wide" {
  expect group_count(600, 100) == 3 and group_count(6000, 100) == 10 and group_count(0, 0) == 0
}
