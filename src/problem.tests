test "a message names the option or the item that's wrong" {
  (problem, start) = each(
    (Problem.bad_cell_count, "a grid needs"),
    (Problem.bad_corners, "a grid's corners"),
    (Problem.cells_too_small, "the cells are too small"),
    (Problem.bad_ray(7), "ray 7 "),
    (Problem.known_outside_grid(7), "known cell 7 is outside"),
    (Problem.bad_known_value(7), "known cell 7 has a value"),
    (Problem.conflicting_known(7), "known cell 7 was already"),
    (Problem.wrong_total_count, "there must be exactly one total"),
    (Problem.bad_total(7), "total 7 "),
    (Problem.bad_bounds, "each bound"),
    (Problem.bad_passes, "passes "),
    (Problem.bad_relaxation, "relaxation "),
    (Problem.bad_withheld_share, "withheld_share "),
    (Problem.bad_disagreement_factor, "disagreement_factor "),
    (Problem.bad_tolerance, "tolerance "),
    (Problem.bad_max_refits, "max_refits "),
    (Problem.bad_smoothing, "smoothing must be from 0 to 1"),
    (Problem.bad_confirmed(7), "item 7 of confirmed "),
  )

  expect "{problem}".starts_with(start)
}
