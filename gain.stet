// Decides whether the swaps gain enough to be worth the move, and holds them back if they don't.

import ./request { Request }
import ./scorer { Scorer }
import ./swaps { Search }

pub data Outcome {
  score: Int,
  swap_count: Int,
  // This is false if a swap would still help: the search reached `max_swaps`, or was held back.
  is_finished: Bool,
  // The search's swaps gained less than `least_gain`, so only the forced moves were made, if any.
  is_held_back: Bool = false,
}

// Returns the sites after the swaps, or the forced plan if the swaps are held back.
pub fn swap_or_hold_back(
  scorer: Scorer,
  request: Request,
  current: [Int],
  take forced: List<Int>,
) -> (List<Int>, Outcome) {
  proved require request.is_valid(scorer.region) and request.is_met_by(scorer.region, forced)

  search = swaps.improve(scorer, request, forced)
  if current.size > 0 and search.swap_count > 0 and gains_too_little(search, request.least_gain) {
    return (
      forced,
      Outcome { score: search.forced_score, swap_count: 0, is_finished: false, is_held_back: true },
    )
  }

  (
    search.sites,
    Outcome { score: search.score, swap_count: search.swap_count, is_finished: search.is_finished },
  )
}

// Nothing is rounded, however large the scores are.
fn gains_too_little(search: Search, least_gain: Int) -> Bool {
  10_000 * (i128(search.forced_score) - search.score) < i128(least_gain) * search.forced_score
}
