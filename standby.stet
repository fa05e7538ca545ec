// Chooses the sites where patrol vans should wait for breakdowns.

must not panic

import ./checks { check_assessment, check_placement }
import ./cover { Cover }
import ./figures { Figures }
import ./gain { Outcome }
import ./greedy
import ./method
import ./positions
import ./refusal { Refusal }
import ./region { Region }
import ./request { Request }
import ./scorer { Scorer }
import ./swaps { no_swap_improves }

// Rewrites `sites` from where the vans wait now to where they should, and fills in each area's
// cover and the figures. The current list may have any length, and may repeat a site. If it isn't
// empty, and the swaps gain less than the request's least gain, only the forced moves are made.
export fn place_vans(
  region: Region,
  request: Request,
  edit sites: List<Int>,
  edit covers: [Cover],
  edit figures: Figures,
) -> Outcome fails Refusal {
  spec current = old sites
  spec forced = method.forced_plan(region, request, current)

  // Refusals: a valid call is answered, and any other gets a true reason and changes nothing.
  claim terminates
  claim succeeds
    == (region.is_valid()
      and region.has_times()
      and region.has_callouts()
      and request.is_valid(region)
      and region.has_sites(current)
      and covers.size == region.callouts.size)
  claim if fails {
    sites == current and covers == old covers and figures == old figures
  }

  claim if fails reason {
    reason.is_true_of_plan(region, sites, covers.size) or reason.is_true_of_request(region, request)
  }

  // Missing data: no answer leaves the vans without work, or has one in every area at once.
  claim if succeeds { figures.workloads.sum() > 0 }
  claim if succeeds { not cover.one_van_is_everywhere(covers) }

  // The answer: the sites meet the request, and the cover, figures and score are true of them.
  claim if succeeds { request.is_met_by(region, sites) }
  claim if succeeds { cover.all_right(covers, region, sites) }
  claim if succeeds { figures.are_right(region, sites, covers) }
  claim if succeeds { result.score == region.score(sites) }

  // Never worse: the forced plan loses nothing if no site is given up, each swap gains on it, and
  // if the current sites would do, nobody moves unless the score improves.
  claim if succeeds and request.has_room_for(current) {
    request.is_no_worse(region, forced, current)
  }

  claim if succeeds { result.score + result.swap_count <= region.score(forced) }
  claim if succeeds and request.is_met_by(region, current) {
    sites == current or result.score < region.score(current)
  }

  // The swaps: they keep to the limit, and every move that isn't forced is counted.
  claim if succeeds { result.swap_count >= 0 }
  claim if succeeds and request.max_swaps is some(limit) { result.swap_count <= limit }
  claim if succeeds and result.swap_count == 0 { sites == forced }
  claim if succeeds and request.is_met_by(region, current) {
    positions.moved_count(current, sites) <= result.swap_count
  }

  claim if succeeds {
    positions.new_count(current + request.pinned, sites)
      <= request.spare_vans(current) + result.swap_count
  }

  // Finishing: the search goes on until no swap helps, unless it's at the limit or is held back.
  claim if succeeds {
    result.is_finished == no_swap_improves(region, request.pinned, sites)
  }

  claim if succeeds and not result.is_finished {
    request.max_swaps == result.swap_count or result.is_held_back
  }

  claim if succeeds and not result.is_held_back {
    swaps.stops_after(region, request, forced, result.swap_count)
  }

  // Which van goes where: each starts at its own site unless it has lost that, follows exactly as
  // many best swaps as are reported, and then trades only so that a van can stay.
  claim if succeeds { positions.are_kept(current, forced) }
  claim if succeeds { positions.are_kept(current, sites) }
  claim if succeeds {
    method.plan(region, request, current, result.swap_count) is some(swapped)
      and sites == method.after_trades(current, swapped, min(current.size, swapped.size))
      and is_permutation(sites, swapped)
      and positions.only_trade_to_stay(current, swapped, sites)
      and result.score == region.score(swapped)
  }

  // The least gain: swaps are held back exactly when there are current sites and they gain too
  // little, and the answer is then the forced plan.
  claim if succeeds {
    every count: Int {
      if swaps.stops_after(region, request, forced, count)
          and method.plan(region, request, current, count) is some(swapped) {
        result.is_held_back
          == (current.size > 0
            and count > 0
            and not method.gains_enough(region, request, forced, swapped))
      }
    }
  }

  claim if succeeds and result.is_held_back {
    sites == forced and result.swap_count == 0 and not result.is_finished
  }

  claim if succeeds and result.is_held_back and request.is_met_by(region, current) {
    sites == current
  }

  claim if succeeds and (request.least_gain == 0 or current.is_empty()) { not result.is_held_back }
  claim if succeeds and current.size > 0 and sites != forced {
    method.gains_enough(region, request, forced, sites)
  }

  scorer = Scorer(region)
  check_placement(scorer, request, sites, covers.size)
  outcome = replan(scorer, request, edit sites)
  _ = fill_in(scorer, sites, edit covers, edit figures)
  outcome
}

// Returns the score of vans that wait at these sites, and fills in each area's cover and the
// figures. Several vans may share a site.
export fn assess(region: Region, sites: [Int], edit covers: [Cover], edit figures: Figures) -> Int
    fails Refusal {
  claim terminates
  claim succeeds
    == (region.is_valid()
      and region.has_times()
      and covers.size == region.callouts.size
      and sites.size > 0
      and region.has_sites(sites))
  claim if fails { covers == old covers and figures == old figures }
  claim if fails reason {
    reason.is_true_of_plan(region, sites, covers.size) or (reason is :no_vans and sites.is_empty())
  }

  claim if succeeds {
    result == region.score(sites) and cover.all_right(covers, region, sites)
  }

  claim if succeeds { not cover.one_van_is_everywhere(covers) }
  claim if succeeds { figures.are_right(region, sites, covers) }

  scorer = Scorer(region)
  check_assessment(scorer, sites, covers.size)
  fill_in(scorer, sites, edit covers, edit figures)
}

// Makes the forced moves, and then the swaps unless they're held back.
fn replan(scorer: Scorer, request: Request, edit sites: List<Int>) -> Outcome {
  proved require request.is_valid(scorer.region) and scorer.region.has_sites(sites)

  // A swap moves the van at that position, so the sites have to be in the vans' order first.
  forced = after_trades(scorer.region, request, sites, greedy.forced_sites(scorer, request, sites))
  (chosen, outcome) = gain.swap_or_hold_back(scorer, request, sites, forced)

  // A swap may have gone to a site that another van had left, and then that van can stay.
  sites = after_trades(scorer.region, request, sites, chosen)
  outcome
}

// Lets the vans trade for their current sites, which leaves the plan as good as it was.
fn after_trades(
  region: Region,
  request: Request,
  current: [Int],
  take sites: List<Int>,
) -> List<Int> {
  proved require region.is_valid() and request.is_met_by(region, sites)
  claim request.is_met_by(region, result) and region.score(result) == region.score(old sites)
  claim no_swap_improves(region, request.pinned, result)
    == no_swap_improves(region, request.pinned, old sites)
  claim every known: [Int] {
    positions.new_count(known, result) == positions.new_count(known, old sites)
  }

  positions.keep(current, edit sites)
  proof swaps.order_does_not_matter(region, request, old sites, sites)
  sites
}

// Fills in each area's cover and the figures, and returns the score.
fn fill_in(scorer: Scorer, sites: [Int], edit covers: [Cover], edit figures: Figures) -> Int {
  spec region = scorer.region

  proved require sites.size > 0 and region.has_sites(sites) and region.has_times()
  proved require covers.size == region.callouts.size
  claim result == region.score(sites)
  claim cover.all_right(covers, region, sites) and figures.are_right(region, sites, covers)
  claim figures.workloads.sum() == scorer.total_callouts
  claim not cover.one_van_is_everywhere(covers) by {
    cover.no_van_is_everywhere(region, sites, covers)
  }

  score = cover.assign(scorer, sites, edit covers)
  figures = Figures(scorer, sites, covers)
  score
}
