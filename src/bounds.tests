test "bounds have to leave room for a usable number" {
  (inf, nan) = (F64.infinity(), F64.nan())
  expect Bounds {}.is_valid() and Bounds { low: 2.0, high: 2.0 }.is_valid()
  (low, high) = each((1.0, 0.0), (nan, 1.0), (0.0, nan), (inf, inf), (-inf, -inf), (1e61, inf))
  expect not Bounds { low, high }.is_valid()
}
