// Chooses the sites where patrol vans should wait for breakdowns.

must not panic

import ./cover { Cover }
import ./figures { Figures }
import ./greedy
import ./method
import ./positions
import ./refusal { Refusal }
import ./region { Region, sharing_needs_a_busy_share }
import ./request { Request, distinct, repeats_add_nothing, without_repeats }
import ./scorer { Scorer }
import ./swaps { Outcome, no_swap_improves }

// Rewrites `sites` from where the vans wait now to where they should, and fills in each area's
// cover and the figures. The current list may have any length, and may repeat a site. If it isn't
// empty, and the swaps gain less than the request's least gain, only the forced moves are made.
export fn place_vans(
  region: Region,
  request: Request,
  edit sites: List<Int>,
  edit covers: [Cover],
  edit figures: Figures,
) -> Outcome fails Refusal {
  claim terminates
  claim succeeds
    == (region.is_valid()
      and region.has_times()
      and region.has_callouts()
      and request.is_valid(region)
      and region.has_sites(old sites)
      and covers.size == region.callouts.size)
  claim if fails {
    sites == old sites and covers == old covers and figures == old figures
  }

  claim if fails reason {
    reason.is_true_of_plan(region, sites, covers.size) or reason.is_true_of_request(region, request)
  }

  // Vans are never sent anywhere on a forecast that gives them no work.
  claim if succeeds { figures.workloads.sum() > 0 }

  claim if succeeds { request.is_met_by(region, sites) }
  claim if succeeds { positions.are_kept(old sites, sites) }
  claim if succeeds { cover.all_right(covers, region, sites) }
  claim if succeeds { not cover.one_van_is_everywhere(covers) }
  claim if succeeds { figures.are_right(region, sites, covers) }
  claim if succeeds { result.score == region.score(sites) }
  claim if succeeds and request.has_room_for(old sites) {
    result.score <= region.score(distinct(old sites))
      and result.score <= region.score(distinct(old sites + request.pinned))
  }

  // Only vans that shared a site, and backed each other up there, can have scored better than that.
  claim if succeeds
      and request.has_room_for(old sites)
      and (region.busy_share == 0 or (old sites).all_distinct(site => site)) {
    result.score + result.swap_count <= region.score(old sites)
  }

  claim if succeeds {
    result.is_finished == no_swap_improves(region, request.pinned, sites)
  }

  claim if succeeds and not result.is_finished {
    request.max_swaps == result.swap_count or result.is_held_back
  }

  claim if succeeds and request.max_swaps is some(limit) { result.swap_count <= limit }

  // No van is moved without being counted, and no swap is counted that didn't lower the score.
  claim if succeeds { result.swap_count >= 0 }
  claim if succeeds and request.is_met_by(region, old sites) {
    positions.moved_count(old sites, sites) <= result.swap_count
  }

  claim if succeeds {
    positions.new_count(old sites + request.pinned, sites)
      <= request.spare_vans(old sites) + result.swap_count
  }

  claim if succeeds and request.has_room_for(old sites) {
    result.score + result.swap_count <= region.score(distinct(old sites))
  }

  // Each van starts the search at its own site, unless it has lost that.
  claim if succeeds {
    positions.are_kept(old sites, method.forced_plan(region, request, old sites))
  }

  // The sites are those of the forced plan after exactly as many best swaps as are reported, and
  // each van goes where its own swaps took it.
  claim if succeeds {
    method.plan(region, request, old sites, result.swap_count) is some(expected)
      and is_permutation(sites, expected)
      and positions.only_trade_to_stay(old sites, expected, sites)
  }

  // The swaps only improve on the forced plan, even if a current site had to be given up.
  claim if succeeds {
    result.score <= region.score(method.forced_plan(region, request, old sites))
  }

  // If the current plan would do, nobody is sent anywhere unless the score really improves.
  claim if succeeds and request.is_met_by(region, old sites) {
    sites == old sites or result.score < region.score(old sites)
  }

  // The search starts from the forced plan, which has only the moves that the request forces.
  spec forced = method.forced_plan(region, request, old sites)

  // With any current sites at all, an answer that differs from it gains at least the least gain.
  claim if succeeds and (old sites).size > 0 and sites != forced {
    10_000 * (region.score(forced) - result.score) >= request.least_gain * region.score(forced)
  }

  claim if succeeds and result.is_held_back {
    sites == forced and result.swap_count == 0 and not result.is_finished
  }

  claim if succeeds and result.is_held_back and request.is_met_by(region, old sites) {
    sites == old sites
  }

  claim if succeeds and (request.least_gain == 0 or (old sites).is_empty()) {
    not result.is_held_back
  }

  claim if succeeds and result.swap_count == 0 { sites == forced }

  // Unless it's held back, the answer is where the search ends, with the vans in a fixed order.
  claim if succeeds and not result.is_held_back {
    swaps.stops_after(region, request, forced, result.swap_count)
      and method.plan(region, request, old sites, result.swap_count) is some(found)
      and sites == method.after_trades(old sites, found, min((old sites).size, found.size))
      and result.score == region.score(found)
  }

  // It's held back exactly when there are current sites, and the swaps gain too little.
  claim if succeeds {
    every count: Int {
      if swaps.stops_after(region, request, forced, count)
          and method.plan(region, request, old sites, count) is some(found) {
        result.is_held_back
          == ((old sites).size > 0
            and count > 0
            and 10_000 * (region.score(forced) - region.score(found))
              < request.least_gain * region.score(forced))
      }
    }
  }

  scorer = Scorer(region)
  if covers.size != region.callouts.size { fail :wrong_cover_size }
  check_request(region, request)
  check_sites(region, sites)
  if scorer.total_callouts == 0 { fail :no_callouts }
  check_times(scorer)

  prove if region.busy_share == 0 or sites.all_distinct(site => site) {
    region.score(distinct(sites)) <= region.score(sites)
  } by {
    if region.busy_share == 0 {
      sharing_needs_a_busy_share(region, sites, distinct(sites))
    } else {
      repeats_add_nothing(sites, [])
    }
  }

  var chosen = greedy.forced_sites(scorer, request, sites)

  // A swap moves the van at that position, so the sites have to be in the vans' order first.
  spec forced_sites = chosen
  positions.keep(sites, edit chosen)
  proof swaps.order_does_not_matter(region, request, forced_sites, chosen)
  forced_plan = chosen
  spec known = sites + request.pinned
  var outcome = swaps.improve(scorer, request, edit chosen)

  // The claims can speak of where the search ends, even if that plan is then held back.
  prove every count: Int {
    not swaps.stops_after(region, request, forced, count) or count == outcome.swap_count
  } by {
    if swaps.stops_after(region, request, forced, count) {
      swaps.stops_once(region, request, forced, count, outcome.swap_count)
    }
  }

  // A swap may have gone to a site that another van had left, and then that van can stay.
  spec unordered = chosen
  positions.keep(sites, edit chosen)
  proof swaps.order_does_not_matter(region, request, unordered, chosen)

  // A new site came either from the forced plan or from a swap.
  prove positions.new_count(known, unordered) <= request.spare_vans(sites) + outcome.swap_count

  if request.least_gain > 0 and sites.size > 0 and outcome.swap_count > 0 {
    score = cover.assign(scorer, forced_plan, edit covers)
    if request.gains_too_little(score, outcome.score) {
      proof swaps.went_on(region, request.pinned, forced_plan, 0, outcome.swap_count)
      chosen = forced_plan
      outcome = Outcome { score, swap_count: 0, is_finished: false, is_held_back: true }
    }
  }

  sites = chosen
  _ = cover.assign(scorer, sites, edit covers)
  proof cover.no_van_is_everywhere(region, sites, covers)
  figures = Figures(scorer, sites, covers)
  outcome
}

// Returns the score of vans that wait at these sites, and fills in each area's cover and the
// figures. Several vans may share a site.
export fn assess(region: Region, sites: [Int], edit covers: [Cover], edit figures: Figures) -> Int
    fails Refusal {
  claim terminates
  claim succeeds
    == (region.is_valid()
      and region.has_times()
      and covers.size == region.callouts.size
      and sites.size > 0
      and region.has_sites(sites))
  claim if fails { covers == old covers and figures == old figures }
  claim if fails reason {
    reason.is_true_of_plan(region, sites, covers.size) or (reason is :no_vans and sites.is_empty())
  }

  claim if succeeds {
    result == region.score(sites) and cover.all_right(covers, region, sites)
  }

  claim if succeeds { not cover.one_van_is_everywhere(covers) }
  claim if succeeds { figures.are_right(region, sites, covers) }

  scorer = Scorer(region)
  if covers.size != region.callouts.size { fail :wrong_cover_size }
  if sites.is_empty() { fail :no_vans }
  check_sites(region, sites)
  check_times(scorer)
  score = cover.assign(scorer, sites, edit covers)
  proof cover.no_van_is_everywhere(region, sites, covers)
  figures = Figures(scorer, sites, covers)
  score
}

fn check_request(region: Region, request: Request) fails Refusal {
  claim succeeds == request.is_valid(region)
  claim if fails reason { reason.is_true_of_request(region, request) }

  if request.van_count <= 0 { fail :no_vans }
  if request.van_count > region.site_count { fail :more_vans_than_sites }
  check_sites(region, request.pinned)
  if without_repeats(request.pinned).size > request.van_count { fail :more_pins_than_vans }
  if request.max_swaps is some(limit) and limit < 0 { fail :negative_max_swaps }
  if not 0 <= request.least_gain <= 10_000 { fail :least_gain_out_of_range }
}

fn check_sites(region: Region, sites: [Int]) fails Refusal {
  claim succeeds == region.has_sites(sites)
  claim if fails reason {
    reason is :unknown_site(site) and sites.has(site) and not region.has_sites([site])
  }

  for site in sites {
    if not 0 <= site < region.site_count { fail :unknown_site(site) }
  }
}

fn check_times(scorer: Scorer) fails Refusal {
  claim succeeds == scorer.region.has_times()
  claim if fails reason { reason.is_true_of_region(scorer.region) }

  if scorer.region.callouts.size < 2 { return }
  for site in 0..scorer.region.site_count {
    if scorer.times_from(site).all(time => time == 0) { fail :site_without_times(site) }
  }
}
