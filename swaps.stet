// Improves a plan by swaps. A swap moves one van from a site that isn't pinned to a free one.

import ./cover { Cover }
import ./method
import ./moves { Departures }
import ./positions { moved_count, new_count }
import ./region { Region, more_sites_never_hurt }
import ./request { Request }
import ./scorer { Scorer }

// Where the swaps led, and the score of the forced plan that they began with.
pub data Search {
  sites: List<Int>,
  score: Int,
  forced_score: Int,
  swap_count: Int,
  // This is false if the search reached `max_swaps` while a swap would still help.
  is_finished: Bool,
}

// A move of a van to a site, and the score after it.
type Swap { van: Int, site: Int, score: Int }

pub spec fn no_swap_improves(region: Region, pinned: [Int], sites: [Int]) -> Bool {
  every site in 0..region.site_count {
    every van in 0..sites.size {
      if not pinned.has(sites[van]) and not sites.has(site) {
        region.score(sites.with_item_at(van, site)) >= region.score(sites)
      }
    }
  }
}

// The swaps from the forced plan end after this many, since none helps or no more are allowed.
pub spec fn stops_after(region: Region, request: Request, forced: [Int], count: Int) -> Bool {
  0 <= count <= (request.max_swaps else count)
    and method.after_swaps(region, request.pinned, forced, count) is some(sites)
    and (request.max_swaps == count or no_swap_improves(region, request.pinned, sites))
}

// Makes the best swap again and again, until none helps or the request allows no more.
pub fn improve(scorer: Scorer, request: Request, forced: [Int]) -> Search {
  spec region = scorer.region

  proved require request.is_valid(region) and request.is_met_by(region, forced)
  claim request.is_met_by(region, result.sites)
  claim method.after_swaps(region, request.pinned, forced, result.swap_count) == result.sites
  claim result.score == region.score(result.sites) and result.forced_score == region.score(forced)
  claim (result.sites == forced) == (result.swap_count == 0)
  claim result.swap_count >= 0 and result.score + result.swap_count <= region.score(forced)
  claim moved_count(forced, result.sites) <= result.swap_count
  claim every known: [Int] {
    new_count(known, result.sites) <= new_count(known, forced) + result.swap_count
  }

  claim result.is_finished == no_swap_improves(region, request.pinned, result.sites)
  claim result.is_finished or request.max_swaps == result.swap_count
  claim if request.max_swaps is some(limit) { result.swap_count <= limit }

  // These let a caller speak of the search even if it then keeps the forced plan.
  claim if result.swap_count > 0 { not no_swap_improves(region, request.pinned, forced) } by {
    // The first swap that was made is one that improves the forced plan.
    went_on(region, request.pinned, forced, 0, result.swap_count)
  }

  claim every count: Int {
    stops_after(region, request, forced, count) == (count == result.swap_count)
  } by {
    if stops_after(region, request, forced, count) {
      stops_once(region, request, forced, count, result.swap_count)
    }
  }

  var covers = List.filled(scorer.region.callouts.size, Cover.blank())
  forced_score = cover.assign(scorer, forced, edit covers)
  var sites = copy forced, score = forced_score, swap_count = 0
  loop {
    // The search may stop after any swap, so every plan on the way has to be one that would do.
    invariant request.is_met_by(region, sites)
    invariant method.after_swaps(region, request.pinned, forced, swap_count) == sites
    invariant cover.all_right(covers, region, sites) and score == region.score(sites)
    invariant swap_count >= 0 and score + swap_count <= forced_score
    invariant moved_count(forced, sites) <= swap_count
    decreases region.score(sites)

    best = best_swap(scorer, request.pinned, sites, covers, score)
      else return Search { sites, score, forced_score, swap_count, is_finished: true }

    if request.max_swaps == swap_count {
      return Search { sites, score, forced_score, swap_count, is_finished: false }
    }

    // Each swap takes at least 1 off the score, so the count can't overflow.
    prove swap_count < forced_score
    prove method.after_best_swap(region, request.pinned, sites)
      == sites.with_item_at(best.van, best.site)
    sites[best.van] = best.site
    swap_count += 1
    score = cover.assign(scorer, sites, edit covers)
  }
}

// Returns the swap that lowers the score most, if any does. A tie goes to the earlier site, and
// then to the earlier van.
fn best_swap(scorer: Scorer, pinned: [Int], sites: [Int], covers: [Cover], score: Int) -> Swap? {
  spec region = scorer.region

  proved require region.has_sites(sites)
  proved require cover.all_right(covers, region, sites) and score == region.score(sites)
  claim match result {
    some(swap) => swap.improves(region, pinned, sites)
      and method.is_best_swap(region, pinned, sites, swap.van, swap.site)
    none => no_swap_improves(region, pinned, sites)
  }

  departures = Departures(scorer, sites, covers)
  var best: Swap? = none
  for site in 0..scorer.region.site_count {
    invariant if best is some(swap) {
      swap.improves(region, pinned, sites) and swap.beats_earlier(region, pinned, sites)
    }

    if sites.has(site) { continue }
    for van, moved in moves.scores_if_moved(scorer, sites, covers, departures, site) {
      invariant every tried in 0..site {
        sites.has(tried)
          or none_beats(best?.score else score, region, pinned, sites, tried, sites.size)
      }

      invariant none_beats(best?.score else score, region, pinned, sites, site, van)

      if moved < (best?.score else score) and not pinned.has(sites[van]) {
        best = Swap { van, site, score: moved }
      }
    }
  }

  best
}

spec fn Swap.improves(self, region: Region, pinned: [Int], sites: [Int]) -> Bool {
  0 <= @van < sites.size
    and not pinned.has(sites[@van])
    and 0 <= @site < region.site_count
    and not sites.has(@site)
    and @score == region.score(sites.with_item_at(@van, @site))
    and @score < region.score(sites)
}

// Every swap that's tried before this one gives a higher score.
spec fn Swap.beats_earlier(self, region: Region, pinned: [Int], sites: [Int]) -> Bool {
  none_beats(@score + 1, region, pinned, sites, @site, @van) and every site in 0..@site {
    sites.has(site) or none_beats(@score + 1, region, pinned, sites, site, sites.size)
  }
}

// None of the first few vans that may move would beat this score by moving to `site`.
spec fn none_beats(
  score: Int,
  region: Region,
  pinned: [Int],
  sites: [Int],
  site: Int,
  van_count: Int,
) -> Bool {
  every van in 0..min(van_count, sites.size) {
    pinned.has(sites[van]) or region.score(sites.with_item_at(van, site)) >= score
  }
}

// All that `improve` claims of its sites is still true once they're put in another order.
pub proof fn order_does_not_matter(
  region: Region,
  request: Request,
  sites: [Int],
  reordered: [Int],
) {
  require region.is_valid(), request.is_met_by(region, sites), is_permutation(sites, reordered)
  claim request.is_met_by(region, reordered)
  claim region.score(reordered) == region.score(sites)
  claim no_swap_improves(region, request.pinned, reordered)
    == no_swap_improves(region, request.pinned, sites)

  more_sites_never_hurt(region, sites, reordered)
  more_sites_never_hurt(region, reordered, sites)
  if no_swap_improves(region, request.pinned, sites) {
    stays_finished(region, request.pinned, sites, reordered)
  }

  // The same argument works in the other direction.
  if no_swap_improves(region, request.pinned, reordered) {
    stays_finished(region, request.pinned, reordered, sites)
  }
}

proof fn stays_finished(region: Region, pinned: [Int], sites: [Int], reordered: [Int]) {
  require region.is_valid()
  require no_swap_improves(region, pinned, sites), region.score(sites) == region.score(reordered)
  require reordered.all_distinct(site => site), every site in reordered { sites.has(site) }
  require every site in sites { reordered.has(site) }
  claim no_swap_improves(region, pinned, reordered)

  // Each swap in one order has a twin in the other, which gives up the same site.
  prove every site in 0..region.site_count {
    every van in 0..reordered.size {
      sites.has(site)
        or (sites.find(reordered[van]) is some(twin)
          and region.score(sites.with_item_at(twin, site))
            <= region.score(reordered.with_item_at(van, site)))
    }
  } by {
    if not sites.has(site) and sites.find(reordered[van]) is some(twin) {
      twin_scores_no_worse(region, sites, reordered, twin, van, site)
    }
  }
}

proof fn twin_scores_no_worse(
  region: Region,
  sites: [Int],
  reordered: [Int],
  twin: Int,
  van: Int,
  site: Int,
) {
  require region.is_valid(), reordered.all_distinct(other => other), not sites.has(site)
  require every other in reordered { sites.has(other) }
  require 0 <= twin < sites.size, 0 <= van < reordered.size, sites[twin] == reordered[van]
  claim region.score(sites.with_item_at(twin, site))
    <= region.score(reordered.with_item_at(van, site))

  more_sites_never_hurt(region, reordered.with_item_at(van, site), sites.with_item_at(twin, site))
}

// A search can only end in one place.
pub proof fn stops_once(region: Region, request: Request, forced: [Int], count: Int, other: Int) {
  require stops_after(region, request, forced, count), stops_after(region, request, forced, other)
  claim count == other

  if count < other { went_on(region, request.pinned, forced, count, other) }
  if other < count { went_on(region, request.pinned, forced, other, count) }
}

// A search only goes on from a plan that some swap improves.
proof fn went_on(region: Region, pinned: [Int], forced: [Int], earlier: Int, later: Int) {
  require 0 <= earlier < later, method.after_swaps(region, pinned, forced, later) is not none
  claim method.after_swaps(region, pinned, forced, earlier) is some(sites)
    and not no_swap_improves(region, pinned, sites)

  if earlier < later - 1 { went_on(region, pinned, forced, earlier, later - 1) }
}
