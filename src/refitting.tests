import ./equations { known_values }
import ./grid { Grid, Point }
import ./roles { rays_with }
import ./tracing { Ray }

// Makes a survey of a row of unit cells, from where each ray starts and ends and its total.
fn along_row(columns: Int, measured: [(F64, F64, F64)]) -> Survey {
  grid = Grid(columns, 1, Point(0.0, 0.0), Point(F64(columns), 1.0))
  rays = measured.map(((from, to, _)) => Ray { from: Point(from, 0.5), to: Point(to, 0.5) })
  Survey(grid, known_values(grid, []), rays, measured.map(it => it.2))
}

fn first_set_aside(survey: Survey, options: Options) -> List<Size> {
  attempt = first_attempt(survey, Bounds {}, Options { ..options, withheld_share: 0.0 })
  rays_with(attempt.roles, :set_aside)
}

test "the options say which totals are left out of the first fit" {
  // The uniform picture is 2, the median mismatch is 1, and a typical total is 2.
  survey = along_row(1, [1.0, 1.0, 2.0, 3.0, 12.0].map(total => (0.0, 1.0, total)))
  expect first_set_aside(survey, Options { disagreement_factor: 9.0, tolerance: 4.0 }) == [4]
  expect first_set_aside(survey, Options { disagreement_factor: 10.0 }) == []
  expect first_set_aside(survey, Options { tolerance: 5.0 }) == []
  expect first_set_aside(survey, Options { max_refits: 0 }) == []
}

test "when one wild ray is borne out, another stays out of the first fit" {
  // The first cell is 1, and a short ray shows that the second is 50. So the last ray is right,
  // though it looks wild and has the third cell to itself.
  sound = List.filled(5, (0.0, 1.0, 1.0)) + [(1.0, 1.02, 1.0)]
  survey = along_row(3, sound + [(0.0, 1.0, 1e6), (1.0, 3.0, 51.0)])
  expect wild_rays(survey, Bounds {}, [Role.fitted; 8], 6.0, 0.02) == [6, 7]
  expect first_set_aside(survey, Options {}) == [6]
}

test "a total that's too small is never borne out, as a wild one may be" {
  // The first cell is 10, and the second is 1. That explains much of why the last ray, which has
  // the third cell to itself, reads so much less than a uniform picture gives it.
  sound = List.filled(5, (0.0, 0.1, 1.0)) + [(1.0, 1.1, 0.1)]
  survey = along_row(3, sound + [(1.0, 3.0, 0.9)])
  (low, aside) = each((0.5, List<Size>()), (1.0, [6]))
  expect wild_rays(survey, Bounds {}, [Role.fitted; 7], 6.0, 0.02) == [6]
  attempt = first_attempt(survey, Bounds { low }, Options { withheld_share: 0.0 })
  expect rays_with(attempt.roles, :set_aside) == aside
}
