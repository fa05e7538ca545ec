// Orders the chosen sites so that no van is sent off from a site that another then drives to.

import ./method

// Each van whose current site is still chosen has it. If vans share one, the first of them does.
pub spec fn are_kept(current: [Int], sites: [Int]) -> Bool {
  every van in 0..min(current.size, sites.size) { is_kept(current, sites, van) }
}

spec fn is_kept(current: [Int], sites: [Int], van: Int) -> Bool {
  require 0 <= van < min(current.size, sites.size)

  sites[van] == current[van] or not sites.has(current[van]) or current[..van].has(current[van])
}

// Each van has the site that was planned for it, unless it gets its current one back instead, or
// the planned one is another van's current site.
pub spec fn only_trade_to_stay(current: [Int], planned: [Int], sites: [Int]) -> Bool {
  sites.size == planned.size and every van, site in planned {
    sites[van] == site
      or current.get(van) == sites[van]
      or current.first_items(sites.size).has(site)
  }
}

// How many of the vans that are in both lists have a different site in each.
pub spec fn moved_count(current: [Int], sites: [Int]) -> Int {
  range_list(0, min(current.size, sites.size)).count(van => sites[van] != current[van])
}

// How many of the sites aren't among the known ones.
pub spec fn new_count(known: [Int], sites: [Int]) -> Int {
  sites.count(site => not known.has(site))
}

pub fn keep(current: [Int], edit sites: [Int]) {
  claim is_permutation(sites, old sites)
  claim sites == method.after_trades(current, old sites, min(current.size, sites.size))
  claim are_kept(current, sites)
  claim only_trade_to_stay(current, old sites, sites)
  claim if old sites == current and current.all_distinct(site => site) { sites == current }
  claim if are_kept(current, old sites) and (old sites).all_distinct(site => site) {
    sites == old sites
  }

  claim if current.all_distinct(site => site) {
    moved_count(current, sites) <= moved_count(current, old sites)
  }

  for van in 0..min(current.size, sites.size) {
    if current[..van].has(current[van]) { continue }
    if sites.find(current[van]) is some(position) { sites.swap(van, position) }
  }
}
