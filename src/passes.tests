import ./equations { known_values }
import ./grid { Grid, Point }
import ./tracing { Ray }

// Two cells each have a fitted ray, which say 0 and 16. From a start of 8, each pass goes half of
// the way, so the second cell is 12, 14, 15 and then 15.5. A third ray measures that cell again.
fn fit_with(third_total: F64, third_role: Role) -> Fit {
  grid = Grid(2, 1, Point(0.0, 0.0), Point(2.0, 1.0))
  equations = [(0.5, 0.0), (1.5, 16.0), (1.5, third_total)].map(((x, total)) => {
    Equation(grid, known_values(grid, []), Ray { from: Point(x, 0.0), to: Point(x, 1.0) }, total)
  })

  best_pass(equations, [:fitted, :fitted, third_role], 2, Bounds {}, 4, 0.5)
}

test "the picture is from the pass that came nearest to the withheld ray" {
  expect fit_with(14.25, :withheld)
    == Fit { values: [2.0, 14.0], best_pass: 1, errors: [2.25, 0.25, 0.75, 1.25] }
  expect fit_with(-100.0, :withheld).values == [4.0, 12.0]
  expect fit_with(100.0, :withheld).values == [0.5, 15.5]
}

test "a tie goes to the later pass" { expect fit_with(14.5, :withheld).best_pass == 2 }

test "with nothing withheld, the last pass is returned" {
  fit = fit_with(16.0, :fitted)
  expect fit.best_pass == 3 and fit.errors == [0.0; 4]
}
