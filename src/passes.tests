import ./grid { Point }
import ./tracing { Ray }

// This relaxation takes each pass half of the way, since a cell has a fitted length of 1.5.
const halfway = 0.75

fn two_cells() -> Grid { Grid(2, 1, Point(0.0, 0.0), Point(2.0, 1.0)) }

// Two cells each have a fitted ray, which say 0 and 16, and the last ray links them. From a start
// of 8, the second cell is 12, 14, 15 and then 15.5. The third ray measures that cell again.
fn four_rays(third_total: F64) -> Survey {
  rays = [0.5, 1.5, 1.5, 1.0].map(x => Ray { from: Point(x, 0.0), to: Point(x, 1.0) })
  Survey(two_cells(), [none, none], rays, [0.0, 16.0, third_total, 8.0], Bounds {})
}

fn fit_with(third_total: F64, third_role: Role) -> Fit {
  best_pass(four_rays(third_total), [:fitted, :fitted, third_role, :fitted], Options {
    passes: 4,
    relaxation: halfway,
  })
}

test "the pictures that the claims speak of are those after each pass" {
  survey = four_rays(99.0)
  fitted = fitted_equations(survey, [:fitted, :fitted, :withheld, :fitted])
  options = Options { passes: 3, relaxation: halfway }
  expect every_picture(fitted, two_cells(), Bounds {}, options)
    == [[4.0, 12.0], [2.0, 14.0], [1.0, 15.0]]
}

test "a pass's error is the mean size of the mismatches, so they don't cancel" {
  survey = four_rays(9.0)
  withheld = withheld_equations(survey, [:withheld, :withheld, :withheld, :fitted])
  expect mean_error(withheld, [2.0, 12.0]) == (2.0 + 4.0 + 3.0) / 3.0
}

test "the picture is from the pass that came nearest to the withheld ray" {
  expect fit_with(14.25, :withheld)
    == Fit { values: [2.0, 14.0], best_pass: 1, errors: [2.25, 0.25, 0.75, 1.25] }
  expect fit_with(-100.0, :withheld).values == [4.0, 12.0]
  expect fit_with(100.0, :withheld).values == [0.5, 15.5]
}

test "a tie goes to the later pass" { expect fit_with(14.5, :withheld).best_pass == 2 }

test "with nothing withheld, the last pass is returned" {
  fit = fit_with(16.0, :fitted)
  expect fit.best_pass == 3 and fit.errors == [0.0; 4]
}
