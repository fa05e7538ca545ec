// Why a request wasn't answered.
pub type Refusal =
  // The region has no sites, or no areas.
  | empty_region
  // There isn't exactly one travel time for each site and area.
  | wrong_matrix_size
  // The score wouldn't fit in 64 bits if every area had the slowest time in the matrix.
  | score_too_large
