// Calls the exports for the tests, and gives short names to requests and outcomes.

import ./cover { Cover }
import ./figures { Figures }
import ./gain { Outcome }
import ./plain { Sample }
import ./request { Request }
import ./standby { assess, place_vans }

// Everything that `place_vans` hands back.
pub data Placement { sites: List<Int>, outcome: Outcome, covers: List<Cover>, figures: Figures }

// Everything that `assess` hands back.
pub data Assessment { score: Int, covers: List<Cover>, figures: Figures }

// A refusal is passed on, after a check that it changed nothing.
pub fn placement(sample: Sample, request: Request, current: [Int]) -> Placement {
  var sites = copy current, covers = sample.blank_covers(), figures = Figures {}
  outcome = place_vans(sample.region(), request, edit sites, edit covers, edit figures) catch why {
    expect sites == current and covers == sample.blank_covers() and figures == Figures {}
    fail why
  }

  Placement { sites, outcome, covers, figures }
}

// A refusal is passed on, after a check that it changed nothing.
pub fn assessment(sample: Sample, sites: [Int]) -> Assessment {
  var covers = sample.blank_covers(), figures = Figures {}
  score = assess(sample.region(), sites, edit covers, edit figures) catch why {
    expect covers == sample.blank_covers() and figures == Figures {}
    fail why
  }

  Assessment { score, covers, figures }
}

pub fn sites_and_outcome(sample: Sample, request: Request, current: [Int]) -> (List<Int>, Outcome) {
  answer = placement(sample, request, current)
  (answer.sites, answer.outcome)
}

// The callouts in the areas that the covers show as backed up.
pub fn Assessment.backed_up_callouts(self, sample: Sample) -> Int {
  var total = 0
  for area, cover in @covers {
    if cover.strength == :backed_up { total += sample.callouts[area] }
  }

  total
}

pub fn vans(
  van_count: Int,
  pinned: [Int] = [],
  max_swaps: Int? = none,
  least_gain: Int = 0,
) -> Request {
  Request { van_count, pinned, max_swaps, least_gain }
}

pub fn finished(score: Int, swaps: Int) -> Outcome {
  Outcome { score, swap_count: swaps, is_finished: true }
}

// The search reached its limit while a swap would still help.
pub fn stopped(score: Int, swaps: Int) -> Outcome {
  Outcome { score, swap_count: swaps, is_finished: false }
}

pub fn held_back(score: Int) -> Outcome {
  Outcome { score, swap_count: 0, is_finished: false, is_held_back: true }
}
