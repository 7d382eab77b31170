import ./grid { Grid, Point }
import ./scenes { Scene }
import ./tracing { Ray }

// Judges an upright ray on two cells that are 4 by 1, so it may move 2 to the left or right. They
// give it a total of 1 or 9, or 5 along their border. Two other rays set the median mismatch.
fn is_named_at(x: F64, total: F64, usual: F64 = 0.0) -> Bool {
  outside = Ray { from: Point(20.0, 0.0), to: Point(20.0, 1.0) }
  scene = Scene {
    grid: Grid(2, 1, Point(0.0, 0.0), Point(8.0, 1.0)),
    known: [none, none],
    rays: [Ray { from: Point(x, 0.0), to: Point(x, 1.0) }, outside, outside.moved(1.0, 0.0)],
    totals: [total, usual, usual],
    roles: [:set_aside, :no_free_cell, :no_free_cell],
    values: [1.0, 9.0],
  }

  scene.named(6.0, 0.0).has(0)
}

test "a total isn't blamed if the picture gives it within half a cell to either side" {
  expect not is_named_at(each(2.25, 5.75), each(1.0, 5.0, 9.0))
  expect is_named_at(each(2.25, 5.75), each(0.999, 9.001))
  expect not is_named_at(2.0, 5.0) and is_named_at(2.0, 5.001)
}

test "only the part of a mismatch that moving the ray doesn't explain counts toward a limit" {
  expect not is_named_at(2.25, 15.0, usual: 1.0) and is_named_at(2.25, 15.001, usual: 1.0)
}

test "a ray at the very end of the accepted range is still judged" {
  edge = Ray { from: Point(1e60, 0.0), to: Point(1e60, 1e60) }
  scene = Scene {
    grid: Grid(1, 1, Point(0.0, 0.0), Point(1e60, 1e60)),
    known: [none],
    rays: [edge.moved(0.0, -2e59), edge.moved(0.0, -1e59), edge],
    totals: [0.0, 0.0, 1.0],
    roles: [:fitted, :fitted, :fitted],
    values: [0.0],
  }

  expect scene.named(6.0, 0.0) == [2]
}
