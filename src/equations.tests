import ./grid { Point }

test "a known cell counts toward the total, and takes no share of a mismatch" {
  ray = Ray { from: Point(0.0, 0.5), to: Point(5.0, 0.5) }
  grid = Grid(3, 1, Point(0.0, 0.0), Point(6.0, 1.0))
  equation = Equation(grid, [none, 10.0, none], ray, 30.0)
  expect equation.free_length == 3.0
  expect equation.mismatch([1.0, 999.0, 3.0]) == 5.0

  var sums = [1.0; 3]
  equation.spread(0.5, edit sums)
  expect sums == [2.0, 1.0, 1.5]
  expect count_readings([equation], [0], 3) == [1, 0, 1]
}
