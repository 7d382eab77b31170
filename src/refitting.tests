import random
import ../tests/surveys { casting, measure_discs, square, views, with_noise }
import ./bounds { Bounds }
import ./grid { Grid, Point }
import ./roles { readings_with }
import ./survey { known_values }
import ./tracing { Ray }

// Makes a survey of a row of unit cells, from where each ray starts and ends and its total. They're
// a hair apart, so that none is another's reading.
fn along_row(columns: Int, measured: [(F64, F64, F64)], bounds: Bounds = Bounds {}) -> Survey {
  grid = Grid(columns, 1, Point(0.0, 0.0), Point(F64(columns), 1.0))
  rays = List.filled_by(measured.size, at => {
    y = 0.5 + 1e-12 * F64(at)
    Ray { from: Point(measured[at].0, y), to: Point(measured[at].1, y) }
  })

  Survey(grid, known_values(grid, []), rays, measured.map(it => it.2), bounds)
}

fn first_set_aside(survey: Survey, options: Options) -> List<Size> {
  attempt = first_attempt(survey, Options { ..options, withheld_share: 0.0 })
  readings_with(attempt.roles, :set_aside)
}

test "the options say which totals are left out of the first fit" {
  // The uniform picture is 2, the median mismatch is 1, and a typical total is 2.
  survey = along_row(1, [1.0, 1.0, 2.0, 3.0, 12.0].map(total => (0.0, 1.0, total)))
  expect first_set_aside(survey, Options { disagreement_factor: 9.0, tolerance: 4.0 }) == [4]
  expect first_set_aside(survey, Options { disagreement_factor: 10.0 }) == []
  expect first_set_aside(survey, Options { tolerance: 5.0 }) == []
  expect first_set_aside(survey, Options { max_refits: 0 }) == []
}

test "when one wild ray is borne out, another stays out of the first fit" {
  // The first cell is 1, and a short ray shows that the second is 50. So the last ray is right,
  // though it looks wild and has the third cell to itself.
  sound = List.filled(5, (0.0, 1.0, 1.0)) + [(1.0, 1.02, 1.0)]
  survey = along_row(3, sound + [(0.0, 1.0, 1e6), (1.0, 3.0, 51.0)])
  expect wild_readings(survey, [Role.fitted; 8], Options {}) == [6, 7]
  expect first_set_aside(survey, Options {}) == [6]
}

test "a total that's too small is never borne out, as a wild one may be" {
  // The first cell is 10, and the second is 1. That explains much of why the last ray, which has
  // the third cell to itself, reads so much less than a uniform picture gives it.
  sound = List.filled(5, (0.0, 0.1, 1.0)) + [(1.0, 1.1, 0.1)]
  measured = sound + [(1.0, 3.0, 0.9)]
  (low, aside) = each((0.5, List<Size>()), (1.0, [6]))
  expect wild_readings(along_row(3, measured), [Role.fitted; 7], Options {}) == [6]
  attempt = first_attempt(along_row(3, measured, Bounds { low }), Options { withheld_share: 0.0 })
  expect readings_with(attempt.roles, :set_aside) == aside
}

// The model follows the words of NOTES.md. It shares the making of a single fit with the code.

fn Attempt.aside(self) -> List<Size> { readings_with(@roles, :set_aside) }

// Returns the first fit and this many refits, without ever stopping early.
fn every_fit(survey: Survey, options: Options, refits: Size) -> List<Attempt> {
  var fits: List<Attempt> = [first_attempt(survey, options)]
  for at in 0..refits {
    roles = roles_without(fits[at].blamed, survey, options)
    fits.push(fit_and_judge(survey, roles, options))
  }

  fits
}

// Returns the position of the fit to return. There has to be one more fit than the refits allow.
fn chosen_fit(fits: [Attempt], max_refits: Size) -> Size {
  for next in 1..=max_refits + 1 {
    for start in 0..next {
      if fits[start].aside() == fits[next].aside() {
        circle = List.filled_by(next - start, step => Size(start + step))
        return circle.sorted_by(at => (fits[at].aside().size, at))[0]
      }
    }
  }

  max_refits
}

// Makes a small, noisy survey with a low factor, so that about one in twenty goes round in a
// circle.
fn any_survey(seed: Int) -> (Survey, Options) {
  var rng = random.new(seed)
  (grid, rays) = (square(3), views(5, 5))
  var totals = with_noise(measure_discs(casting, rays), 0.02, seed)
  for _ in 0..rng.below(12) { totals[rng.below(rays.size)] += 2.0 * rng.normal() }

  (
    Survey(grid, known_values(grid, []), rays, totals, Bounds { low: 0.0 }),
    Options { seed, passes: 4, withheld_share: 0.3, disagreement_factor: 1.5 + 2.0 * rng.float() },
  )
}

fn expect_chosen_fit(seed: Int, confirmed: [Int] = []) {
  (survey, drawn) = any_survey(seed)
  options = Options { ..drawn, confirmed }
  fits = every_fit(survey, options, 7)
  for fit in fits {
    expect confirmed.all(reading => fit.roles[reading] == :fitted)
  }

  for max_refits in 1..=6 {
    attempt = settle(survey, Options { ..options, max_refits })
    expect attempt == fits[chosen_fit(fits, max_refits)]
  }
}

test "the fit that's returned is the one that the model chooses, for each limit" (seed: Int) {
  var rng = random.new(seed)
  for _ in 0..10 { expect_chosen_fit(rng.below(1 << 40)) }
}

test "confirmed rays are in every fit, and the fit that's returned is the model's choice" (
  seed: Int,
  choices: List<u8>,
) {
  expect_chosen_fit(seed, choices.map(choice => Int(choice % 25)))
}

test "the model's choice is returned from the kinds of circle that are seldom drawn" {
  second_of_two = 0
  tie_of_two = 334
  tie_after_the_first_of_three = 2245
  last_of_five = 8098
  no_circle_yet = 11_467
  expect_chosen_fit(
    each(second_of_two, tie_of_two, tie_after_the_first_of_three, last_of_five, no_circle_yet)
  )
}
