import ./equations { Equation }
import ./grid { Point }

test "a known cell counts toward the total, and takes no share of a mismatch" {
  ray = Ray { from: Point(0.0, 0.5), to: Point(5.0, 0.5) }
  grid = Grid(3, 1, Point(0.0, 0.0), Point(6.0, 1.0))
  footprint = Footprint(grid, [none, 10.0, none], ray)
  expect footprint.free_length == 3.0
  expect Equation { footprint, total: 30.0 }.mismatch([1.0, 999.0, 3.0]) == 5.0

  var sums = [1.0; 3]
  footprint.spread(0.5, edit sums)
  expect sums == [2.0, 1.0, 1.5]
  expect count_readings([footprint], [0], 3) == [1, 0, 1]
}
