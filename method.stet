// Says which sites the search should choose, as slowly and plainly as possible. Only claims use it.

import ./region { Region }
import ./request { Request, distinct }

// The sites once the search has made this many swaps, or none if it would finish in fewer.
pub spec fn plan(region: Region, request: Request, current: [Int], swap_count: Int) -> [Int]? {
  after_swaps(region, request.pinned, forced_plan(region, request, current), swap_count)
}

// The plan before any swaps: the forced sites, with each van at its own if that's among them.
pub spec fn forced_plan(region: Region, request: Request, current: [Int]) -> [Int] {
  sites = forced_sites(region, request, current)
  after_trades(current, sites, min(current.size, sites.size))
}

// Each of the first few vans in turn trades for its current site, unless an earlier van shares it.
pub spec fn after_trades(current: [Int], before: [Int], count: Int) -> [Int] {
  require count <= min(current.size, before.size)
  claim result.size == before.size

  if count <= 0 { return before }
  van = count - 1
  sites = after_trades(current, before, van)
  if current[..van].has(current[van]) { return sites }
  other = sites.find(current[van]) else return sites
  sites.with_item_at(van, sites[other]).with_item_at(other, sites[van])
}

// The current and pinned sites, cut down or topped up one site at a time, before the vans trade.
pub spec fn forced_sites(region: Region, request: Request, current: [Int]) -> [Int] {
  sites = distinct(current + request.pinned)
  if sites.size > request.van_count {
    after_removals(region, request.pinned, sites, sites.size - request.van_count)
  } else {
    after_additions(region, sites, request.van_count - sites.size)
  }
}

pub spec fn after_additions(region: Region, before: [Int], count: Int) -> [Int] {
  if count <= 0 { return before }
  sites = after_additions(region, before, count - 1)
  if best_addition(region, sites) is some(site) { sites + [site] } else { sites }
}

pub spec fn best_addition(region: Region, sites: [Int]) -> Int? {
  claim every site in 0..region.site_count {
    if helps_most(region, sites, site) { result == site }
  }

  range_list(0, region.site_count).find_where(site => helps_most(region, sites, site))
}

// Orders the choices for one site to add or give up, best first. That's by the score that each
// leaves, then by the most callouts backed up, and then by the choice's number.
pub spec fn rank(region: Region, sites_after: [Int], choice: Int) -> (Int, Int, Int) {
  (region.score(sites_after), -region.backed_up(sites_after), choice)
}

// No other free site would be a better one to add.
pub spec fn helps_most(region: Region, sites: [Int], site: Int) -> Bool {
  not sites.has(site) and every other in 0..region.site_count {
    sites.has(other) or rank(region, sites + [site], site) <= rank(region, sites + [other], other)
  }
}

pub spec fn after_removals(region: Region, pinned: [Int], before: [Int], count: Int) -> [Int] {
  if count <= 0 { return before }
  sites = after_removals(region, pinned, before, count - 1)
  if best_removal(region, pinned, sites) is some(van) { sites.without(van) } else { sites }
}

pub spec fn best_removal(region: Region, pinned: [Int], sites: [Int]) -> Int? {
  claim if result is some(van) { 0 <= van < sites.size }
  claim every van in 0..sites.size {
    if is_missed_least(region, pinned, sites, van) { result == van }
  }

  range_list(0, sites.size).find_where(van => is_missed_least(region, pinned, sites, van))
}

// No other van's unpinned site would be a better one to give up.
pub spec fn is_missed_least(region: Region, pinned: [Int], sites: [Int], van: Int) -> Bool {
  0 <= van < sites.size and not pinned.has(sites[van]) and every other, site in sites {
    pinned.has(site)
      or rank(region, sites.without(van), van) <= rank(region, sites.without(other), other)
  }
}

// Makes the best swap exactly `count` times. Returns none if the swaps that help run out first.
pub spec fn after_swaps(region: Region, pinned: [Int], before: [Int], count: Int) -> [Int]? {
  if count <= 0 { return before }
  after_best_swap(region, pinned, try after_swaps(region, pinned, before, count - 1))
}

pub spec fn after_best_swap(region: Region, pinned: [Int], sites: [Int]) -> [Int]? {
  claim every site in 0..region.site_count {
    every van in 0..sites.size {
      if is_best_swap(region, pinned, sites, van, site) { result == sites.with_item_at(van, site) }
    }
  }

  site = try range_list(0, region.site_count)
    .find_where(site => any van in 0..sites.size { is_best_swap(region, pinned, sites, van, site) })
  van = try range_list(0, sites.size)
    .find_where(van => is_best_swap(region, pinned, sites, van, site))
  sites.with_item_at(van, site)
}

// The swap helps, and no other helps more. A tie goes to the lower site, and then the earlier van.
pub spec fn is_best_swap(region: Region, pinned: [Int], sites: [Int], van: Int, site: Int) -> Bool {
  0 <= van < sites.size
    and not pinned.has(sites[van])
    and not sites.has(site)
    and region.score(sites.with_item_at(van, site)) < region.score(sites)
    and every other_site in 0..region.site_count {
      every other_van in 0..sites.size {
        pinned.has(sites[other_van])
          or sites.has(other_site)
          or (region.score(sites.with_item_at(van, site)), site, van)
            <= (region.score(sites.with_item_at(other_van, other_site)), other_site, other_van)
      }
    }
}

// These sites gain at least the request's least gain on the forced plan. Nothing is rounded.
pub spec fn gains_enough(region: Region, request: Request, forced: [Int], sites: [Int]) -> Bool {
  10_000 * (region.score(forced) - region.score(sites)) >= request.least_gain * region.score(forced)
}
