// Counts the callouts that would be backed up if a site were added or given up. That settles a tie
// between choices with the same score.

import ./region { Region }
import ./scorer { Scorer }

pub spec fn are_counts(counts: [Int], region: Region, sites: [Int]) -> Bool {
  counts.size == region.callouts.size
    and every area, count in counts { count == region.vans_in_time(sites, area) }
}

// Returns, for each area, how many of the sites are within the target.
pub fn vans_in_time(scorer: Scorer, sites: [Int]) -> List<Int> {
  proved require scorer.region.has_sites(sites)
  claim are_counts(result, scorer.region, sites)

  var counts = List.filled(scorer.region.callouts.size, 0)
  for site in sites {
    for area, time in scorer.times_from(site) { counts[area] += Int(time <= scorer.region.target) }
  }

  counts
}

// Returns the callouts that are backed up if a van at `site` joins the others.
pub fn backed_up_with(scorer: Scorer, sites: [Int], counts: [Int], site: Int) -> Int {
  spec region = scorer.region

  proved require 0 <= site < region.site_count and are_counts(counts, region, sites)
  claim result == region.backed_up(sites + [site])

  var total = 0
  for area, time in scorer.times_from(site) {
    invariant total == region.backed_up_subtotal(sites + [site], area)
    invariant 0 <= total <= region.total_callouts(area)

    count = counts[area] + Int(time <= scorer.region.target)
    if count >= 2 { total += scorer.region.callouts[area] }
  }

  total
}

// Returns the callouts that are still backed up if this van leaves.
pub fn backed_up_without(scorer: Scorer, sites: [Int], counts: [Int], van: Int) -> Int {
  spec region = scorer.region

  proved require region.has_sites(sites) and are_counts(counts, region, sites)
  proved require 0 <= van < sites.size
  claim result == region.backed_up(sites.without(van))

  var total = 0
  for area, time in scorer.times_from(sites[van]) {
    invariant total == region.backed_up_subtotal(sites.without(van), area)
    invariant 0 <= total <= region.total_callouts(area)

    count = counts[area] - Int(time <= scorer.region.target)
    if count >= 2 { total += scorer.region.callouts[area] }
  }

  total
}
