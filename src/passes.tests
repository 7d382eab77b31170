import ./equations { known_values }
import ./grid { Grid, Point }
import ./tracing { Ray }

// Two cells each have a fitted ray, which say 0 and 16. From a start of 8, each pass goes half of
// the way, so the second cell is 12, 14, 15 and then 15.5. A third ray measures that cell again.
fn three_rays(third_total: F64) -> List<Equation> {
  grid = Grid(2, 1, Point(0.0, 0.0), Point(2.0, 1.0))
  [(0.5, 0.0), (1.5, 16.0), (1.5, third_total)].map(((x, total)) => {
    Equation(grid, known_values(grid, []), Ray { from: Point(x, 0.0), to: Point(x, 1.0) }, total)
  })
}

fn fit_with(third_total: F64, third_role: Role) -> Fit {
  best_pass(three_rays(third_total), [:fitted, :fitted, third_role], 2, Bounds {}, 4, 0.5)
}

test "the pictures that the claims speak of are those after each pass" {
  equations = three_rays(99.0)
  fitted = equations_with(equations, [:fitted, :fitted, :withheld], :fitted)
  expect every_picture(fitted, 2, Bounds {}, 3, 0.5) == [[4.0, 12.0], [2.0, 14.0], [1.0, 15.0]]
}

test "a pass's error is the mean size of the mismatches, so they don't cancel" {
  equations = three_rays(9.0)
  withheld = equations_with(equations, [Role.withheld; 3], :withheld)
  expect mean_error(withheld, [2.0, 12.0]) == (2.0 + 4.0 + 3.0) / 3.0
}

test "the picture is from the pass that came nearest to the withheld ray" {
  expect fit_with(14.25, :withheld)
    == Fit { values: [2.0, 14.0], best_pass: 1, errors: [2.25, 0.25, 0.75, 1.25] }
  expect fit_with(-100.0, :withheld).values == [4.0, 12.0]
  expect fit_with(100.0, :withheld).values == [0.5, 15.5]
}

test "a tie goes to the later pass" { expect fit_with(14.5, :withheld).best_pass == 2 }

test "with nothing withheld, the last pass is returned" {
  fit = fit_with(16.0, :fitted)
  expect fit.best_pass == 3 and fit.errors == [0.0; 4]
}
