import interiors { Bounds, Known, Options, Ray, reconstruct }
import ./surveys {
  Disc, casting, mean_distance, measure_cells, measure_discs, picture_of, positive, ray, ring,
  square, values_of, views, with_noise,
}

test "clean or evenly noisy totals have no ray that disagrees" {
  rays = views(16, 16)
  totals = with_noise(measure_discs(casting, rays), each(0.0, 0.03, 0.3), 1)
  expect reconstruct(square(12), rays, totals, positive).disagreeing == []
}

test "a misread ray is named, whether it reads high or low" {
  rays = views(16, 16)
  var totals = with_noise(measure_discs(casting, rays), 0.02, 1)
  misread = each(7, 100, 201)
  totals[misread] += each(1.5, -1.5)
  expect reconstruct(square(12), rays, totals, positive).disagreeing == [misread]
}

test "rays that agree on a small flaw aren't blamed, even before the picture shows it" {
  (grid, rays) = (square(16), views(16, 16))
  var truth = List.filled(256, each(0.0, 1.0))
  truth[grid.index(5, 9)] = 50.0
  options = Options { passes: each(1, 20), relaxation: 0.01 }
  found = reconstruct(grid, rays, measure_cells(grid, truth, rays), positive, [], options)
  expect found.disagreeing == []
}

test "a ray disagrees if it has a total that the known cells or empty space can't give" {
  rays = [ray(-1.0, 0.0, 1.0, 0.0), ray(0.0, -1.0, 0.0, 1.0), ray(5.0, 0.0, 5.0, 1.0)]
  known = [Known { column: 0, row: 0, value: 3.0 }]
  expect reconstruct(square(1), rays, [6.0, 6.0, 0.0], positive, known).disagreeing == []
  expect reconstruct(square(1), rays, [6.0, 9.0, 0.0], positive, known).disagreeing == [1]
  expect reconstruct(square(1), rays, [6.0, 6.0, 2.0], positive, known).disagreeing == [2]
}

test "the factor and the tolerance say how far off a ray may be" {
  rays = views(16, 16)
  var totals = measure_discs(casting, rays)
  totals[100] += 1.5
  options = each(Options { disagreement_factor: F64.infinity() }, Options { tolerance: 2.0 })
  expect reconstruct(square(12), rays, totals, positive, [], options).disagreeing == []
}

test "a wild total doesn't spoil the picture, or get its neighbors blamed" {
  (grid, rays) = (square(12), views(16, 16))
  var totals = measure_discs(casting, rays)
  misread = each(7, 100, 201)
  totals[misread] = each(1e4, -1e30)
  found = reconstruct(grid, rays, totals, Bounds {})
  expect found.disagreeing == [misread] and found.rays[misread].role == :set_aside
  expect mean_distance(values_of(found), picture_of(casting, grid)) < 0.15
  expect (found.rays[misread].predicted - measure_discs(casting, rays)[misread]).abs() < 0.2
}

test "a dozen misread rays of all sizes are named together" {
  rays = views(24, 24)
  var totals = with_noise(measure_discs(casting, rays), 0.02, 1)
  misread = List.filled_by(12, i => Size(5 + 47 * i))
  for i, at in misread { totals[at] += F64(2 + i * i) }
  expect reconstruct(square(16), rays, totals, positive).disagreeing == misread
}

test "with no refits, a ray that disagrees is only reported" {
  rays = views(16, 16)
  var totals = measure_discs(casting, rays)
  totals[100] += 5.0
  found = reconstruct(square(12), rays, totals, positive, [], Options { max_refits: 0 })
  expect found.disagreeing.has(100) and found.rays.all(it => it.role != :set_aside)
}

test "a wild total is caught among the few rays of a ring of twelve sensors" {
  trunk = [
    Disc { x: 0.0, y: 0.0, radius: 1.0, value: 1.0 },
    Disc { x: 0.3, y: 0.2, radius: 0.3, value: 1.0 },
  ]
  var totals = measure_discs(trunk, ring(12))
  misread = each(0..66)
  totals[misread] = 1e4
  found = reconstruct(square(10), ring(12), totals, positive)
  expect found.disagreeing.has(misread) and found.rays[misread].role == :set_aside
  expect found.cells.all(cell => (cell.value() else 0.0) < 3.0)
}

test "totals that are wild on many different scales don't hide each other" {
  rays = views(16, 16)
  var totals = measure_discs(casting, rays)
  misread = List.filled_by(8, i => Size(5 + 30 * i))
  for i, at in misread { totals[at] = 1e5.powi(i + 1) }
  expect reconstruct(square(12), rays, totals, positive).disagreeing == misread
}

test "a thin, dense seam is recovered, though the ray along it looks wild at first" {
  (grid, rays) = (square(8), views(24, 16))
  var truth = List.filled(64, 1.0)
  for column in 1..7 { truth[grid.index(column, 3)] = 20.0 }
  found = reconstruct(grid, rays, measure_cells(grid, truth, rays), positive)
  expect found.disagreeing == [] and found.rays.all(it => it.role != :set_aside)
  expect mean_distance(values_of(found), truth) < 0.01
}

test "a ray along a seam that others bear out is fitted, though it has a cell to itself" {
  grid = square(12)
  lone = grid.index(11, 3)
  (directions, rays_in_each) = each((12, 8), (16, 12))
  others = views(directions, rays_in_each)
    .filter(line => { interiors.crossings(grid, line).all(it => it.cell != lone) })

  rays = others + [Ray { from: grid.center(0, 3), to: grid.center(11, 3) }]
  var truth = List.filled(144, 1.0)
  for column in 1..10 { truth[grid.index(column, 3)] = 20.0 }
  totals = measure_cells(grid, truth, rays)
  found = reconstruct(grid, rays, totals, positive)
  expect found.disagreeing == [] and found.cells[lone] is :estimated(_)
  expect found == reconstruct(grid, rays, totals, positive, [], Options { max_refits: 0 })
}
