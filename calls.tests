// Calls the exports for the tests.

import ./cover { Cover }
import ./figures { Figures }
import ./plain { Sample }
import ./request { Request }
import ./standby { assess, place_vans }
import ./swaps { Outcome }

// Everything that `place_vans` hands back.
pub data Placement { sites: List<Int>, outcome: Outcome, covers: List<Cover>, figures: Figures }

// Everything that `assess` hands back.
pub data Assessment { score: Int, covers: List<Cover>, figures: Figures }

// A refusal is passed on, after a check that it changed nothing.
pub fn placement(sample: Sample, request: Request, current: [Int]) -> Placement {
  var sites = copy current, covers = sample.blank_covers(), figures = Figures {}
  outcome = place_vans(sample.region(), request, edit sites, edit covers, edit figures) catch why {
    expect sites == current and covers == sample.blank_covers() and figures == Figures {}
    fail why
  }

  Placement { sites, outcome, covers, figures }
}

// A refusal is passed on, after a check that it changed nothing.
pub fn assessment(sample: Sample, sites: [Int]) -> Assessment {
  var covers = sample.blank_covers(), figures = Figures {}
  score = assess(sample.region(), sites, edit covers, edit figures) catch why {
    expect covers == sample.blank_covers() and figures == Figures {}
    fail why
  }

  Assessment { score, covers, figures }
}

pub fn vans(
  van_count: Int,
  pinned: [Int] = [],
  max_swaps: Int? = none,
  least_gain: Int = 0,
) -> Request {
  Request { van_count, pinned, max_swaps, least_gain }
}
