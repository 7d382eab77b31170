import ./bounds { Bounds }
import ./grid { Grid, Point }
import ./survey { Known, known_values }

type Border = Int where 0 <= it <= 6

// Makes rays along a row of six cells, each from one border to another. The last cell is known.
// They're at different heights, unless they're to be readings of one ray where their ends match.
fn spans(ends: [(Border, Border)], are_level: Bool = false) -> Survey {
  grid = Grid(6, 1, Point(0.0, 0.0), Point(6.0, 1.0))
  known = known_values(grid, [Known { column: 5, row: 0, value: 1.0 }])
  rays = List.filled_by(ends.size, at => {
    y = if are_level { 0.5 } else { 1.0 / F64(at + 2) }
    Ray { from: Point(F64(ends[at].0), y), to: Point(F64(ends[at].1), y) }
  })

  Survey(grid, known, rays, List.filled(ends.size, 1.0), Bounds {})
}

test "the share is rounded up, and the seed chooses the rays" {
  survey = spans(List<(Border, Border)>.filled(25, (0, 6)))
  expect readings_with(assign_roles(survey, 0.0, 1), :withheld) == []
  expect readings_with(assign_roles(survey, 0.1, 1), :withheld).size == 3
  expect readings_with(assign_roles(survey, 0.99, 1), :fitted).size == 1
  expect assign_roles(survey, 0.5, 1) == assign_roles(survey, 0.5, 1)
  expect assign_roles(survey, 0.5, 1) != assign_roles(survey, 0.5, 2)
}

test "only a ray that other rays can stand in for is withheld" (seed: Int) {
  roles = assign_roles(spans([(0, 3), (1, 2), (5, 6), (4, 4)]), 0.9, seed)
  expect roles == [:fitted, :withheld, :no_free_cell, :no_free_cell]
}

test "a suspect is set aside, unless it shares no free cell" {
  survey = spans([(0, 3), (0, 2), (1, 2), (5, 6), (4, 6)])
  expect assign_roles(survey, 0.0, 1, [0, 1, 3, 4])
    == [:set_aside, :set_aside, :fitted, :no_free_cell, :fitted]
}

test "a free cell keeps a fitted ray, unless all its rays are set aside" (
  ends: List<(Border, Border)>,
  seed: Int,
) {
  survey = spans(ends, each(false, true))
  suspects = List.filled_by(ends.size / 2, reading => Size(reading))
  roles = assign_roles(survey, 0.9, seed, suspects)
  fitted = readings_with(roles, :fitted)
  for at, footprint in survey.footprints {
    if roles[at] == :set_aside { continue }
    expect footprint.cells.all(
      cell => fitted.any(reading => survey.footprints[reading].cells.has(cell))
    )
  }
}

test "rays that have nothing to add don't count toward the share" {
  survey = spans(List<(Border, Border)>.filled_by(20, at => if at < 10 { (0, 6) } else { (5, 6) }))
  expect readings_with(assign_roles(survey, 0.2, 1), :withheld).size == 2
}

test "a confirmed suspect isn't set aside, but it can still speak against another" {
  survey = spans([(0, 3), (0, 2), (5, 6)])
  expect assign_roles(survey, 0.0, 1, [0, 1, 2], confirmed: [0, 2])
    == [:fitted, :set_aside, :no_free_cell]
}

test "confirmed rays count toward the share, and the first others in the draw replace them" (
  choices: List<u8>,
  seed: Int,
) {
  survey = spans(List<(Border, Border)>.filled(25, (0, 6)))
  confirmed = choices.map(choice => Int(choice % 25))
  before = readings_with(assign_roles(survey, 0.2, seed), :withheld)
  after = readings_with(assign_roles(survey, 0.2, seed, confirmed: confirmed), :withheld)
  if Set.of(confirmed).size >= 19 {
    expect after == []
    return
  }

  expect after.size == 5
  expect not after.any(reading => confirmed.has(reading))
  expect before.all(reading => confirmed.has(reading) or after.has(reading))
}

test "a cell's last fitted ray isn't withheld in place of a confirmed one" (seed: Int) {
  roles = assign_roles(spans([(0, 3), (1, 2)]), 0.9, seed, confirmed: [1])
  expect roles == [:fitted, :fitted]
}

test "rays are withheld with just three quarters confirmed, counting each useful one once" {
  survey = spans(List<(Border, Border)>.filled_by(12, at => if at < 8 { (0, 6) } else { (5, 6) }))
  at_limit = [0, 1, 2, 3, 4, 5, 5, 8, 9, 10, 11]
  expect readings_with(assign_roles(survey, 0.5, 1, confirmed: at_limit), :withheld) == [6, 7]

  beyond = [0, 1, 2, 3, 4, 5, 6]
  expect readings_with(assign_roles(survey, 0.5, 1, confirmed: beyond), :withheld) == []
}

test "a ray's readings are withheld together, and only if another ray can stand in for them" (
  seed: Int,
) {
  survey = spans([(0, 3), (1, 2), (3, 0), (2, 1), (1, 2)], are_level: true)
  expect readings_with(assign_roles(survey, 0.1, seed), :withheld) == [1, 3, 4]
  expect readings_with(assign_roles(survey, 0.1, seed, [3]), :withheld) == [1, 4]
  expect readings_with(assign_roles(survey, 0.1, seed, confirmed: [3]), :withheld) == []
}
