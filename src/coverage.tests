import ./grid { Point }

// Returns the coverage of one cell by rays through its middle, whose directions are in degrees.
fn seen_from(directions: [Int]) -> Coverage {
  rays = directions.map(degrees => {
    angle = F64(degrees).to_radians()
    Ray { from: Point(-angle.cos(), -angle.sin()), to: Point(angle.cos(), angle.sin()) }
  })

  coverage(Grid(1, 1, Point(-2.0, -2.0), Point(2.0, 2.0)), rays)[0]
}

fn gap_and_middle(directions: [Int]) -> (F64, F64) {
  seen = seen_from(directions)
  (seen.widest_gap.to_degrees().round_to(6), seen.missing_direction.to_degrees().round_to(6))
}

test "the widest gap may be between two rays, or round from the last to the first" {
  expect gap_and_middle([30]) == (180.0, 120.0)
  expect gap_and_middle([30, 210, 30]) == (180.0, 120.0)
  expect gap_and_middle([100, 0, 140, 20]) == (80.0, 60.0)
  expect gap_and_middle([60, 80, 100, 130]) == (110.0, 5.0)
  expect gap_and_middle([170, 10]) == (160.0, 90.0)
}

test "each cell only counts the rays that cross it" {
  grid = Grid(2, 2, Point(0.0, 0.0), Point(2.0, 2.0))
  across = Ray { from: Point(2.0, 0.5), to: Point(0.0, 0.5) }
  up = Ray { from: Point(0.5, 0.0), to: Point(0.5, 1.25) }
  cells = coverage(grid, [up, across])
  expect cells.map(cell => Int(cell.rays)) == [2, 1, 1, 0]
  expect cells.map(cell => cell.length) == [2.0, 1.0, 0.25, 0.0]
  expect cells.map(cell => cell.widest_gap) == [pi / 2.0, pi, pi, pi]
}

test "the widest gap is the longest run of degrees with no ray" (directions: List<u8>) {
  var longest = 1
  for start in 0..180 {
    var run = 1
    while run < 180 and not directions.any(it => Int(it) % 180 == (start + run) % 180) { run += 1 }
    longest = max(longest, run)
  }

  expect gap_and_middle(directions.map(it => Int(it))).0 == F64(longest)
}

test "the missing direction is as far as can be from every ray" (directions: List<u8>) {
  seen = seen_from(directions.map(it => Int(it)))
  expect 0.0 <= seen.missing_direction < pi
  for degrees in directions {
    apart = (F64(degrees).to_radians() - seen.missing_direction).floor_mod(pi)
    expect min(apart, pi - apart) >= seen.widest_gap / 2.0 - 1e-9
  }
}
