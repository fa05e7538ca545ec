// Chooses the sites of the forced plan, by adding or giving up one site at a time.

import ./cover { Cover }
import ./method
import ./moves
import ./positions { new_count }
import ./region { Region, Time, more_sites_never_hurt, sharing_needs_a_busy_share }
import ./request { Request, distinct, repeats_add_nothing, without_repeats }
import ./scorer { Scorer }
import ./ties { Ranking }

// Returns the current and pinned sites, cut down or topped up to the number of vans.
pub fn forced_sites(scorer: Scorer, request: Request, current: [Int]) -> List<Int> {
  spec region = scorer.region

  proved require request.is_valid(region) and region.has_sites(current)
  claim result == method.forced_sites(region, request, current)
  claim request.is_met_by(region, result)
  claim if request.is_met_by(region, current) { result == current }
  claim new_count(current + request.pinned, result) <= request.spare_vans(current)
  claim if request.has_room_for(current) { request.is_no_worse(region, result, current) } by {
    more_sites_never_hurt(region, distinct(current), result)
    more_sites_never_hurt(region, distinct(current + request.pinned), result)
    if region.busy_share == 0 {
      sharing_needs_a_busy_share(region, current, distinct(current))
    }

    if current.all_distinct(site => site) { repeats_add_nothing(current, []) }
  }

  var sites = without_repeats(current + request.pinned)
  prove every site in current { sites.has(site) }
  prove if request.allows(region, current) { sites == current } by {
    repeats_add_nothing(current, request.pinned)
  }

  if sites.size > request.van_count {
    cut_down(scorer, request, edit sites)
  } else {
    top_up(scorer, request, edit sites)
  }

  sites
}

// Gives up whichever unpinned site is missed least, until there's one for each van.
fn cut_down(scorer: Scorer, request: Request, edit sites: List<Int>) {
  spec region = scorer.region

  proved require request.is_valid(region) and request.allows(region, sites)
  proved require sites.size >= request.van_count
  claim request.is_met_by(region, sites)
  claim every site in sites { (old sites).has(site) }
  claim sites
    == method.after_removals(region, request.pinned, old sites, (old sites).size - sites.size)

  var covers = List.filled(scorer.region.callouts.size, Cover.blank())
  while sites.size > request.van_count {
    invariant request.allows(region, sites) and sites.size >= request.van_count

    _ = cover.assign(scorer, sites, edit covers)
    _ = sites.remove(least_missed_van(scorer, request.pinned, sites, covers))
  }
}

fn least_missed_van(scorer: Scorer, pinned: [Int], sites: [Int], covers: [Cover]) -> Int {
  spec region = scorer.region

  proved require distinct(pinned).size < sites.size and cover.all_right(covers, region, sites)
  proved require region.has_sites(sites) and sites.all_distinct(site => site)
  claim method.is_missed_least(region, pinned, sites, result)

  scores = moves.scores_without(scorer, sites, covers)
  var ranking = Ranking(scorer, sites, :give_up)
  for van, site in sites {
    invariant match ranking.best_choice() {
      some(best) => 0 <= best < van and not pinned.has(sites[best]) and every other in 0..van {
        pinned.has(sites[other])
          or method.rank(region, sites.without(best), best)
            <= method.rank(region, sites.without(other), other)
      }
      none => every earlier in sites[..van] { pinned.has(earlier) }
    }

    if pinned.has(site) { continue }
    ranking.offer(van, scores[van])
  }

  // There are more sites than pins, so they can't all be pinned.
  prove ranking.best_choice() is not none by {
    if ranking.best_choice() is none { pigeonhole(sites, site => site, distinct(pinned)) }
  }

  ranking.best_choice() else never
}

// Adds whichever free site helps most, until there's one for each van.
fn top_up(scorer: Scorer, request: Request, edit sites: List<Int>) {
  spec region = scorer.region

  proved require request.is_valid(region) and request.allows(region, sites)
  proved require sites.size <= request.van_count
  claim request.is_met_by(region, sites)
  claim (old sites).is_prefix_of(sites)
  claim sites == method.after_additions(region, old sites, sites.size - (old sites).size)

  var waits = List.filled(scorer.region.callouts.size, scorer.slowest)
  var backup_waits = List.filled(scorer.region.callouts.size, scorer.slowest)
  for van, site in sites {
    invariant are_waits(waits, backup_waits, region, sites[..van])

    shorten(edit waits, edit backup_waits, scorer.times_from(site))
  }

  while sites.size < request.van_count {
    // The waits are kept up to date, so that no site's score has to be worked out from scratch.
    invariant are_waits(waits, backup_waits, region, sites)

    site = most_helpful_site(scorer, sites, waits, backup_waits)
    sites.push(site)
    shorten(edit waits, edit backup_waits, scorer.times_from(site))
  }
}

spec fn are_waits(waits: [Time], backup_waits: [Time], region: Region, sites: [Int]) -> Bool {
  waits.size == region.callouts.size
    and backup_waits.size == waits.size
    and (every area, wait in waits { wait == region.wait(sites, area) })
    and every area, wait in backup_waits { wait == region.backup_wait(sites, area) }
}

fn shorten(edit waits: [Time], edit backup_waits: [Time], times: [Time]) {
  require waits.size == times.size and backup_waits.size == times.size
  claim every area, wait in waits { wait == min((old waits)[area], times[area]) }
  claim every area, wait in backup_waits {
    wait == min((old backup_waits)[area], max((old waits)[area], times[area]))
  }

  for area, time in times {
    backup_waits[area] = min(backup_waits[area], max(waits[area], time))
    waits[area] = min(waits[area], time)
  }
}

fn most_helpful_site(scorer: Scorer, sites: [Int], waits: [Time], backup_waits: [Time]) -> Int {
  spec region = scorer.region

  proved require sites.size < region.site_count and are_waits(waits, backup_waits, region, sites)
  proved require region.has_sites(sites)
  claim 0 <= result < region.site_count and method.helps_most(region, sites, result)

  var ranking = Ranking(scorer, sites, :add)
  for site in 0..scorer.region.site_count {
    invariant match ranking.best_choice() {
      some(best) => 0 <= best < site and not sites.has(best) and every other in 0..site {
        sites.has(other)
          or method.rank(region, sites + [best], best)
            <= method.rank(region, sites + [other], other)
      }
      none => every earlier in 0..site { sites.has(earlier) }
    }

    if sites.has(site) { continue }
    ranking.offer(site, score_with(scorer, sites, waits, backup_waits, site))
  }

  // The region has more sites than are taken, so one is free.
  prove ranking.best_choice() is not none by {
    if ranking.best_choice() is none {
      pigeonhole(range_list(0, region.site_count), site => site, sites)
    }
  }

  ranking.best_choice() else never
}

// Returns the score if a van at `site` joins the others.
fn score_with(scorer: Scorer, sites: [Int], waits: [Time], backup_waits: [Time], site: Int) -> Int {
  spec region = scorer.region

  proved require 0 <= site < region.site_count and are_waits(waits, backup_waits, region, sites)
  claim result == region.score(sites + [site])

  var first = 0
  for area, time in scorer.times_from(site) {
    invariant first == region.subtotal(sites + [site], area)

    first += scorer.cost(area, min(time, waits[area]))
  }

  if scorer.region.busy_share == 0 { return first }

  var backup = 0
  for area, time in scorer.times_from(site) {
    invariant backup == region.backup_subtotal(sites + [site], area)

    backup += scorer.cost(area, min(backup_waits[area], max(waits[area], time)))
  }

  scorer.blend(first, backup)
}
