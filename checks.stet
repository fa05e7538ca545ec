// Refuses a call that makes no sense, once `Scorer.new` has checked the region's shape and size.
// The order of the checks decides which reason a caller gets if several are true.

import ./refusal { Refusal }
import ./region { Region }
import ./request { Request, without_repeats }
import ./scorer { Scorer }

pub fn check_placement(scorer: Scorer, request: Request, current: [Int], cover_count: Int)
    fails Refusal {
  if cover_count != scorer.region.callouts.size { fail :wrong_cover_size }
  check_request(scorer.region, request)
  check_sites(scorer.region, current)
  if scorer.total_callouts == 0 { fail :no_callouts }
  check_times(scorer)
}

pub fn check_assessment(scorer: Scorer, sites: [Int], cover_count: Int) fails Refusal {
  if cover_count != scorer.region.callouts.size { fail :wrong_cover_size }
  if sites.is_empty() { fail :no_vans }
  check_sites(scorer.region, sites)
  check_times(scorer)
}

fn check_request(region: Region, request: Request) fails Refusal {
  claim succeeds == request.is_valid(region)
  claim if fails reason { reason.is_true_of_request(region, request) }

  if request.van_count <= 0 { fail :no_vans }
  if request.van_count > region.site_count { fail :more_vans_than_sites }
  check_sites(region, request.pinned)
  if without_repeats(request.pinned).size > request.van_count { fail :more_pins_than_vans }
  if request.max_swaps is some(limit) and limit < 0 { fail :negative_max_swaps }
  if not 0 <= request.least_gain <= 10_000 { fail :least_gain_out_of_range }
}

fn check_sites(region: Region, sites: [Int]) fails Refusal {
  claim succeeds == region.has_sites(sites)
  claim if fails reason {
    reason is :unknown_site(site) and sites.has(site) and not region.has_sites([site])
  }

  for site in sites {
    if not 0 <= site < region.site_count { fail :unknown_site(site) }
  }
}

fn check_times(scorer: Scorer) fails Refusal {
  claim succeeds == scorer.region.has_times()
  claim if fails reason { reason.is_true_of_region(scorer.region) }

  if scorer.region.callouts.size < 2 { return }
  for site in 0..scorer.region.site_count {
    if scorer.times_from(site).all(time => time == 0) { fail :site_without_times(site) }
  }
}
