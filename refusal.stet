// Why a request wasn't answered.
pub type Refusal =
  // The region has no sites, or no areas.
  | empty_region
  // There isn't exactly one travel time for each site and area.
  | wrong_matrix_size
  // The score wouldn't fit in 64 bits if every area had the slowest time in the matrix.
  | score_too_large
  // There isn't exactly one place to write each area's cover.
  | wrong_cover_size
  // A plan needs at least one van.
  | no_vans
  // This site isn't in the region.
  | unknown_site(Int)
  // Each van needs a site of its own.
  | more_vans_than_sites
  // Each pinned site needs a van.
  | more_pins_than_vans
  // A limit on swaps can be 0, but no less.
  | negative_max_swaps
