fn ray(x0: F64, y0: F64, x1: F64, y1: F64) -> Ray { Ray { from: Point(x0, y0), to: Point(x1, y1) } }

test "rays are readings of one if their ends are exactly the same, either way round" {
  rays = [
    ray(0.0, 1.0, 2.0, 3.0),
    ray(0.0, 3.0, 2.0, 1.0),
    ray(2.0, 3.0, -0.0, 1.0),
    ray(1e-300, 1.0, 2.0, 3.0),
    ray(0.0, 1.0, 2.0, 3.0),
  ]

  expect group_readings(rays) == [[0, 2, 4], [1], [3]]
}

test "narrowing the groups orders them by the readings that are kept" {
  is_kept = [false, true, true, false, true]
  expect narrowed([[0, 2, 4], [1], [3]], is_kept) == [[1], [2, 4]]
}
