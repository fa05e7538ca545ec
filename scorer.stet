// Checks a region once, so that the search can look up times and add up costs with no more checks.

import ./refusal { Refusal }
import ./region { Region, Time }

pub type Scorer {
  pub readonly region: Region,
  pub readonly slowest: Time,
  pub readonly total_callouts: Int,
}
  claim @region.is_valid()
  claim @slowest == @region.slowest()
  claim @total_callouts == @region.total_callouts(@region.callouts.size)

pub fn Scorer.new(region: Region) -> Scorer fails Refusal {
  claim succeeds == region.is_valid()
  claim if fails reason { reason.is_true_of_region(region) }
  claim if succeeds { identical(result.region, region) }

  if region.site_count <= 0 or region.callouts.is_empty() { fail :empty_region }
  if region.site_count.checked_mul(region.callouts.size) != region.times.size {
    fail :wrong_matrix_size
  }

  if not 0 <= region.busy_share <= 99 { fail :busy_share_out_of_range }

  slowest = region.times.max() else never
  var ceiling = 0, total_callouts = 0
  for area, callouts in region.callouts {
    invariant ceiling == region.ceiling(area) and total_callouts == region.total_callouts(area)

    cost = callout_cost(region, slowest).checked_mul(callouts) else fail :score_too_large
    ceiling = ceiling.checked_add(cost) else fail :score_too_large
    total_callouts = total_callouts.checked_add(callouts) else fail :score_too_large
  }

  Scorer { region, slowest, total_callouts }
}

// Returns a site's travel time to each area.
pub fn Scorer.times_from(self, site: Int) -> [Time] {
  proved require 0 <= site < @region.site_count
  claim result.size == @region.callouts.size
  claim every area, time in result { time == @region.time(site, area) }

  start = site * @region.callouts.size
  @region.times[start..start + @region.callouts.size]
}

// Returns what an area adds to the score if its callouts wait this long.
pub fn Scorer.cost(self, area: Int, wait: Time) -> Int {
  proved require 0 <= area < @region.callouts.size and wait <= @slowest
  claim result == @region.cost(area, wait)

  // So a running total that takes one cost from each area can't overflow.
  claim result >= 0
    and @region.ceiling(area) + result <= @region.ceiling(area + 1) <= Int.max_value()

  prove 0 <= @region.ceiling(area) and @region.ceiling(area + 1) <= Int.max_value()
  prove @region.cost(area, wait) <= @region.cost(area, @slowest) <= Int.max_value()
  callout_cost(@region, wait) * @region.callouts[area]
}

// Returns the score from the first vans' total and the backups'.
pub fn Scorer.blend(self, first: Int, backup: Int) -> Int {
  proved require first >= 0 and backup >= 0
  claim result == @region.blend(first, backup)

  Int((i128(first) * (100 - @region.busy_share) + i128(backup) * @region.busy_share) / 100)
}

fn callout_cost(region: Region, wait: Time) -> Int {
  overrun = max(Int(wait) - region.target, 0)
  overrun * region.penalty + wait
}
