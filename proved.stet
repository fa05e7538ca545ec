// Rules that compare placements. Only the prover uses these functions.

import ./cover { Cover }
import ./figures { Figures }
import ./gain { Outcome }
import ./region { Region }
import ./request { Request }
import ./standby { place_vans }
import ./swaps

// Everything that a placement hands back.
data Answer { sites: List<Int>, covers: List<Cover>, figures: Figures, outcome: Outcome }

spec fn Answer.is_right(self, region: Region) -> Bool {
  cover.all_right(@covers, region, @sites) and @figures.are_right(region, @sites, @covers)
}

// The forced plan is the answer with a swap limit of 0. If there are current sites, swaps that gain
// too little on it are held back, and it's the answer. In every other case, the answer is exactly
// the one with no least gain.
pub fn least_gain_only_holds_back(
  region: Region,
  request: Request,
  current: [Int],
  blank_covers: [Cover],
) -> ProofOnly<Bool> {
  claim if succeeds { result }

  asked = answer(region, request, current, blank_covers)
  free = answer(region, Request { ..request, least_gain: 0 }, current, blank_covers)
  forced = answer(region, Request { ..request, max_swaps: 0 }, current, blank_covers)

  // The search never reads the least gain, so the first two calls start and end alike.
  prove swaps.stops_after(region, request, forced.sites, free.outcome.swap_count)
  if not asked.outcome.is_held_back {
    proof swaps.stops_once(
      region, request, forced.sites, asked.outcome.swap_count, free.outcome.swap_count,
    )
    proof sites_settle_the_rest(region, asked, free)
  } else {
    proof sites_settle_the_rest(region, asked, forced)
  }

  spec gains_too_little =
    10_000 * (forced.outcome.score - free.outcome.score) < request.least_gain * forced.outcome.score

  held_back = Outcome {
    score: forced.outcome.score,
    swap_count: 0,
    is_finished: false,
    is_held_back: true,
  }

  proof_only(
    if current.size > 0 and free.outcome.swap_count > 0 and gains_too_little {
      asked == Answer { ..forced, outcome: held_back }
    } else {
      asked == free and not asked.outcome.is_held_back
    }
  )
}

fn answer(region: Region, request: Request, current: [Int], blank_covers: [Cover]) -> Answer {
  var sites = copy current, covers = copy blank_covers, figures = Figures {}
  outcome = place_vans(region, request, edit sites, edit covers, edit figures)
  Answer { sites, covers, figures, outcome }
}

// There's only one right cover, and one right set of figures, for a list of sites.
proof fn sites_settle_the_rest(region: Region, one: Answer, other: Answer) {
  require one.sites == other.sites, one.is_right(region), other.is_right(region)
  claim one.covers == other.covers
  claim one.figures == other.figures
}
