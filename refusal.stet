import ./region { Region }
import ./request { Request, distinct }

// Why a request wasn't answered.
pub type Refusal =
  // The region has no sites, or no areas.
  | empty_region
  // There isn't exactly one travel time for each site and area.
  | wrong_matrix_size
  // The score wouldn't fit in 64 bits if every area had the slowest time in the matrix, or the
  // total of the callouts wouldn't.
  | score_too_large
  // There isn't exactly one place to write each area's cover.
  | wrong_cover_size
  // A plan needs at least one van.
  | no_vans
  // This site isn't in the region.
  | unknown_site(Int)
  // Each van needs a site of its own.
  | more_vans_than_sites
  // Each pinned site needs a van.
  | more_pins_than_vans
  // A limit on swaps can be 0, but no less.
  | negative_max_swaps
  // The busy share isn't from 0 to 99.
  | busy_share_out_of_range
  // The least gain isn't from 0 to 10,000.
  | least_gain_out_of_range
  // Every area's callouts are 0, so all plans would score the same. Only placing refuses this.
  | no_callouts
  // There are several areas, and this site's time to each is 0, so it was never filled in.
  | site_without_times(Int)

// The reason names something that's really wrong with the region.
pub spec fn Refusal.is_true_of_region(self, region: Region) -> Bool {
  match self {
    :empty_region => region.site_count <= 0 or region.callouts.is_empty()
    :wrong_matrix_size => region.times.size != region.site_count * region.callouts.size
    :score_too_large => region.ceiling(region.callouts.size) > Int.max_value()
      or region.total_callouts(region.callouts.size) > Int.max_value()
    :busy_share_out_of_range => not 0 <= region.busy_share <= 99
    :site_without_times(site) => region.has_sites([site]) and region.lacks_times(site)
    else => false
  }
}

// The same, or with the current sites or the room for the covers.
pub spec fn Refusal.is_true_of_plan(self, region: Region, sites: [Int], cover_count: Int) -> Bool {
  match self {
    :wrong_cover_size => cover_count != region.callouts.size
    :unknown_site(site) => sites.has(site) and not region.has_sites([site])
    else => @is_true_of_region(region)
  }
}

// The reason names something that's really wrong with asking this of the region.
pub spec fn Refusal.is_true_of_request(self, region: Region, request: Request) -> Bool {
  match self {
    :no_vans => request.van_count <= 0
    :unknown_site(site) => request.pinned.has(site) and not region.has_sites([site])
    :more_vans_than_sites => request.van_count > region.site_count
    :more_pins_than_vans => distinct(request.pinned).size > request.van_count
    :negative_max_swaps => request.max_swaps is some(limit) and limit < 0
    :least_gain_out_of_range => not 0 <= request.least_gain <= 10_000
    :no_callouts => region.callouts.size > 0 and not region.has_callouts()
    else => false
  }
}
