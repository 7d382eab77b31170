// Scans of a casting in which every total of one view is wrong.

import interiors { Bounds, Options, Point, Reconstruction, reconstruct }
import math { pi }
import ./surveys {
  Disc, casting, mean_distance, measure_discs, picture_of, ray, rays_with, square, values_of, views,
}

// There are `side` rays in each view. The rays and the casting are both turned, so that the x axis
// points to `axis`.
data Scan { side: Size, view_count: Size, axis: Point = Point { x: 1.0, y: 0.0 } }

fn Scan.turned(self, at: Point) -> Point {
  Point.new(at.x * @axis.x - at.y * @axis.y, at.x * @axis.y + at.y * @axis.x)
}

fn Scan.discs(self) -> List<Disc> {
  casting.map(disc => {
    center = @turned(Point.new(disc.x, disc.y))
    Disc { ..disc, x: center.x, y: center.y }
  })
}

// Reconstructs the casting with one view's totals multiplied by the factor.
fn Scan.picture(self, view: Int, factor: F64, options: Options = Options {}) -> Reconstruction {
  rays = views(@view_count, @side).map(it => {
    (from, to) = (@turned(it.from), @turned(it.to))
    ray(from.x, from.y, to.x, to.y)
  })

  var totals = measure_discs(@discs(), rays)
  for at in view * @side..(view + 1) * @side { totals[at] *= factor }
  reconstruct(square(@side), rays, totals, Bounds { low: 0.0, high: 3.0 }, [], options)
}

const along_x = Scan { side: 32, view_count: 32 }
const along_y = Scan { ..along_x, axis: Point { x: 0.0, y: 1.0 } }

fn expect_caught(scan: Scan, view: Int, factor: F64, seed: Int = 0) {
  found = scan.picture(view, factor, Options { seed })
  expect rays_with(found, :set_aside).count(at => at / 32 == view) >= 24
  expect found.disagreeing.count(at => at / 32 != view) <= 3
  expect mean_distance(values_of(found), picture_of(scan.discs(), square(32))) <= 0.085
}

test "each view in turn is set aside when it reads 0" {
  set_time_limit(120s)
  expect_caught(each(along_x, along_y), each(0..32), 0.0)
}

test "each view in turn is set aside when it's doubled" {
  set_time_limit(120s)
  expect_caught(each(along_x, along_y), each(0..32), 2.0)
}

test "the views that end a pass are set aside whichever rays are withheld" {
  set_time_limit(120s)
  expect_caught(along_x, each(12, 13, 14), each(0.0, 2.0), each(0..10))
}

test "with no failed view, no ray is named" {
  expect each(along_x, along_y).picture(0, 1.0, Options { seed: each(0..10) }).disagreeing == []
}

test "with no refits, a failed view is named but not set aside" {
  view = each(5, 12, 13)
  found = along_x.picture(view, each(0.0, 2.0), Options { max_refits: 0 })
  expect found.disagreeing.count(at => at / 32 == view) >= 24 and rays_with(found, :set_aside) == []
}

test "a failed view isn't named if the factor or the tolerance is infinite" {
  options =
    each(Options { disagreement_factor: F64.infinity() }, Options { tolerance: F64.infinity() })

  expect along_x.picture(13, 0.0, options).disagreeing == []
}

type ManyViews = Int where 24 <= it <= 40
type Side = Int where 16 <= it <= 24
type Degrees = Int where 0 <= it < 360
type Failure = lost | doubled | tripled

test "with 24 views or more, any one that fails is set aside, however the scan is turned" (
  view_count: ManyViews,
  side: Side,
  turn: Degrees,
  failure: Failure,
  is_smoothed: Bool,
  choice: u8,
  seed: Int,
) {
  set_time_limit(120s)
  angle = pi * F64(turn) / 180.0
  scan = Scan { side, view_count, axis: Point.new(angle.cos(), angle.sin()) }
  options = Options { seed, smoothing: if is_smoothed { 0.5 } else { 0.0 } }
  view = choice % view_count
  found = scan.picture(view, [0.0, 2.0, 3.0][Int(failure)], options)

  // The grid can't check the rays that graze the casting's edge, so this leaves out a fifth of the
  // view at each end.
  for detector in 0..side {
    if side < 5 * detector + 2 < 4 * side {
      expect found.rays[view * side + detector].role == :set_aside
    }
  }

  // A grid this coarse can get a few good rays named even with no failed view.
  named_anyway = scan.picture(view, 1.0, options).disagreeing
  expect found.disagreeing.count(at => at / side != view and not named_anyway.has(at)) <= 3
}
