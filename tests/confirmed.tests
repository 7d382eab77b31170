// Surveys in which the user has confirmed some of the rays.

import interiors { Bounds, Grid, Known, Options, Point, Reconstruction, reconstruct }
import ./surveys { ray, rays_with, values_of }
import ./trunks { Trunk, blames, is_sound, rot, wood }

// Three cells of 1, 1 and 100. The last ray looks wild, and no other crosses the third cell.
fn strip() -> Trunk {
  Trunk {
    grid: Grid.new(3, 1, Point.new(0.0, 0.0), Point.new(3.0, 1.0)),
    rays: [
      ray(0.5, 0.0, 0.5, 1.0),
      ray(1.5, 0.0, 1.5, 1.0),
      ray(0.0, 0.5, 2.0, 0.5),
      ray(1.0, 0.5, 3.0, 0.5),
    ],
    totals: [1.0, 1.0, 2.0, 101.0],
  }
}

const wide = Bounds { low: 0.0, high: 1000.0 }

fn confirming(confirmed: [Int]) -> Options { Options { withheld_share: 0.0, confirmed } }

fn positions(first: Int, last: Int) -> List<Int> {
  List.filled_by(last - first + 1, step => first + step)
}

fn expect_true_strip(found: Reconstruction) {
  expect rays_with(found, :fitted) == [0, 1, 2, 3] and found.disagreeing == []
  for at, value in values_of(found) { expect (value - [1.0, 1.0, 100.0][at]).abs() <= 0.001 }
}

test "a ray that looks wild is fitted once it's confirmed" {
  expect_true_strip(strip().picture(wide, options: confirming([3])))

  doubted = strip().picture(wide, options: confirming([]))
  expect blames(doubted, [3]) and doubted.cells[2] == :unknown
}

test "a confirmed ray outside the grid has nothing to add, and order and repeats don't matter" {
  four = strip()
  five = Trunk { ..four, rays: four.rays + [ray(5.0, 0.0, 5.0, 1.0)], totals: four.totals + [0.0] }
  found = five.picture(wide, options: confirming([4, 3, 3]))
  expect_true_strip(found)
  expect found.rays[4].role == :no_free_cell
  expect found == five.picture(wide, options: confirming([3, 4]))
}

test "as many rays are withheld as ever, from those that aren't confirmed" {
  options = Options { seed: each(0..10), confirmed: positions(0, 32) }
  found = Trunk(12, 6).picture(wood, [], options)
  withheld = rays_with(found, :withheld)
  expect withheld.size == 7 and withheld.all(at => at >= 33)
  expect rays_with(found, :fitted).size == 59
}

test "with every ray confirmed, all are fitted and the last pass is returned" {
  trunk = Trunk(12, 20).with_disc(rot)
  found = trunk.picture(wood, options: Options { smoothing: 0.5, confirmed: positions(0, 65) })
  expect rays_with(found, :fitted).size == 66 and found.best_pass == 49
  expect found == trunk.picture(wood, options: Options { smoothing: 0.5, withheld_share: 0.0 })
}

test "a wild total is still caught when all the other rays are confirmed" {
  trunk = Trunk(12, 12).mistyped(0, 1000.0)
  found = trunk.picture(wood, options: Options { confirmed: positions(1, 65) })
  expect blames(found, [0]) and rays_with(found, :withheld) == []
  expect found.cells.count(cell => is_sound(cell)) == 132
}

test "a position that no ray has is refused, with its place in the list" {
  expect strip().picture(wide, options: confirming([3, 4, -1])) fails :bad_confirmed(1)

  stray = each(-1, 4, Int.min_value(), Int.max_value())
  expect strip().picture(wide, options: confirming([stray])) fails :bad_confirmed(0)
  expect strip().picture(wide, options: confirming([0, 0, stray])) fails :bad_confirmed(2)
  expect reconstruct(strip().grid, [], [], wide, [], confirming([0])) fails :bad_confirmed(0)
}

test "the confirmed rays are checked after all the other input" {
  options = confirming([-1])
  expect strip().picture(wide, [], Options { ..options, smoothing: 2.0 }) fails :bad_smoothing
  expect strip().picture(Bounds { low: 1.0, high: 0.0 }, [], options) fails :bad_bounds
  expect strip().reading([2], F64.nan()).picture(wide, [], options) fails :bad_total(2)

  outside = Known { column: 3, row: 0, value: 1.0 }
  expect strip().picture(wide, [outside], options) fails :known_outside_grid(0)
}
