// Rules that compare two placements. Only the prover uses these functions.

import ./cover { Cover }
import ./figures { Figures }
import ./method
import ./region { Region }
import ./request { Request, repeats_add_nothing }
import ./standby { place_vans }
import ./swaps { Outcome }

// Everything that a placement hands back.
data Answer { sites: List<Int>, covers: List<Cover>, figures: Figures, outcome: Outcome }

// A plan that gains less than the least gain is held back, if the vans may stay. In every other
// case, the answer is exactly the one with no least gain.
pub fn least_gain_only_holds_back(
  region: Region,
  request: Request,
  current: [Int],
  blank_covers: [Cover],
) -> ProofOnly<Bool> {
  claim if succeeds { result }

  asked = answer(region, request, current, blank_covers)
  free = answer(region, Request { ..request, least_gain: 0 }, current, blank_covers)

  // The search never reads the least gain, so both calls start and end in the same place.
  spec start = method.first_plan(region, request, current)
  prove swaps.stops_after(region, request, start, free.outcome.swap_count)
  if not asked.outcome.is_held_back {
    proof swaps.stops_once(
      region, request, start, asked.outcome.swap_count, free.outcome.swap_count,
    )
    prove asked.sites == free.sites
    prove asked.outcome == free.outcome
    prove asked.covers == free.covers
    prove asked.figures == free.figures
  }

  prove if request.is_met_by(region, current) {
    (free.sites != current) == (free.outcome.swap_count > 0)
  } by {
    repeats_add_nothing(current, request.pinned)
  }

  spec gains_too_little = 10_000 * (region.score(current) - free.outcome.score)
    < request.least_gain * region.score(current)

  proof_only(
    if request.is_met_by(region, current) and free.sites != current and gains_too_little {
      asked.outcome.is_held_back
    } else {
      asked == free and not asked.outcome.is_held_back
    }
  )
}

fn answer(region: Region, request: Request, current: [Int], blank_covers: [Cover]) -> Answer {
  var sites = copy current, covers = copy blank_covers, figures = Figures {}
  outcome = place_vans(region, request, edit sites, edit covers, edit figures)
  Answer { sites, covers, figures, outcome }
}
