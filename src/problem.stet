// The reasons that input is refused.

// Products and quotients of a few numbers within these limits can't overflow an F64.
pub const max_magnitude = 1e60
pub const min_cell_size = 1e-60

// An Int in a case is a position in the list that the caller passed.
pub type Problem =
  | bad_cell_count
  | bad_corners
  | cells_too_small
  | bad_ray(Int)
  | known_outside_grid(Int)
  | bad_known_value(Int)
  | conflicting_known(Int)
  | wrong_total_count
  | bad_total(Int)
  | bad_bounds
  | bad_passes
  | bad_relaxation
  | bad_withheld_share
  | bad_disagreement_factor
  | bad_tolerance
  | bad_max_refits
  | bad_smoothing
  | bad_confirmed(Int)

Problem is Shown {
  fn text(self) -> Text {
    match self {
      :bad_cell_count => "a grid needs at least one row and one column, and at most 2^32 cells"
      :bad_corners => "a grid's corners must be within ±1e60, with low below high in x and in y"
      :cells_too_small => "the cells are too small for an F64 to tell their borders apart"
      :bad_ray(at) => "ray {at} has an end that isn't a number within ±1e60"
      :known_outside_grid(at) => "known cell {at} is outside the grid"
      :bad_known_value(at) => "known cell {at} has a value that isn't a number within ±1e60"
      :conflicting_known(at) => "known cell {at} was already given another value"
      :wrong_total_count => "there must be exactly one total for each ray"
      :bad_total(at) => "total {at} isn't a number within ±1e60"
      :bad_bounds => "each bound must be left out or within ±1e60, and low can't be above high"
      :bad_passes => "passes must be at least 1"
      :bad_relaxation => "relaxation must be above 0 and below 2"
      :bad_withheld_share => "withheld_share must be at least 0 and below 1"
      :bad_disagreement_factor => "disagreement_factor must be at least 1"
      :bad_tolerance => "tolerance can't be negative"
      :bad_max_refits => "max_refits can't be negative"
      :bad_smoothing => "smoothing must be from 0 to 1"
      :bad_confirmed(at) => "item {at} of confirmed isn't the position of a ray"
    }
  }
}

// This is false for NaN and the infinities too.
pub fn is_in_range(number: F64) -> Bool {
  claim result == (-1e60 <= number <= 1e60)

  number.abs() <= max_magnitude
}
