test "a ray whose end isn't a usable number is refused" {
  grid = Grid.new(2, 2, Point.new(0.0, 0.0), Point.new(2.0, 2.0))
  bad = Point.new(1.0, each(F64.nan(), F64.infinity(), -1e61))
  expect crossings(grid, Ray { from: grid.low, to: bad }) fails :bad_ray(0)
  expect coverage(grid, [Ray { from: bad, to: grid.low }]) fails :bad_ray(0)
  expect crossings(grid, Ray { from: grid.low, to: grid.high }).map(it => it.cell) == [0, 3]
}
