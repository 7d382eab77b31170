fn numbers(count: Size) -> List<Size> { List.filled_by(count, i => Size(i)) }

test "rays of like direction share a group" {
  directions = [2.0, 0.1, 1.0, 2.1, 0.0, 1.1]
  expect well_separated(numbers(6), 4, at => directions[at]) == [[4, 1], [0, 3], [2, 5]]
}

test "every ray is in exactly one group" (count: u8, wanted: u8) {
  groups = well_separated(numbers(count), wanted, at => F64(at * 7 % 11))
  expect groups.flat_map(group => group).sorted() == numbers(count)
  expect 1 <= groups.size <= max(wanted, 1)
}

test "each group is at least 55 degrees from the one before it, even from pass to pass" {
  groups = well_separated(numbers(180), each(2..=180), degrees => F64(degrees))
  for turn, group in groups {
    apart = (group[0] - groups[(turn + 1) % groups.size][0]).abs()
    expect min(apart, 180 - apart) >= 55
  }
}
