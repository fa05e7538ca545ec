// Scores the plans that are one move away, from each area's nearest two vans alone.

import ./cover { Cover }
import ./region { Region }
import ./scorer { Scorer }

// Returns, for each van, the score of the sites without that van's.
pub fn scores_without(scorer: Scorer, sites: [Int], covers: [Cover]) -> List<Int> {
  spec region = scorer.region

  proved require cover.all_right(covers, region, sites)
  claim result.size == sites.size
  claim every van, score in result { score == region.score(sites.without(van)) }

  var score = 0, losses = List.filled(sites.size, 0)
  for area, cover in covers {
    invariant score >= 0 and score <= region.ceiling(area)
    invariant every van, loss in losses {
      loss >= 0
        and score + loss == region.subtotal(sites.without(van), area)
        and score + loss <= region.ceiling(area)
    }

    prove every van in 0..sites.size {
      region.wait(sites.without(van), area) == wait_without(scorer, cover, van)
    } by {
      backup_takes_over(scorer, sites, area, cover, van)
    }

    cost = scorer.cost(area, cover.first.time)
    score += cost
    losses[cover.first.van] += scorer.cost(area, cover.backup_time(scorer)) - cost
  }

  losses.map(loss => score + loss)
}

// Takes what `scores_without` gave, and returns for each van the score if it moves to `site`. One
// pass over the areas does for all the vans.
pub fn scores_if_moved(
  scorer: Scorer,
  sites: [Int],
  covers: [Cover],
  without: [Int],
  site: Int,
) -> List<Int> {
  spec region = scorer.region

  proved require cover.all_right(covers, region, sites) and 0 <= site < region.site_count
  proved require without.size == sites.size
  proved require every van, score in without { score == region.score(sites.without(van)) }
  claim result.size == sites.size
  claim every van, score in result { score == region.score(sites.with_item_at(van, site)) }

  // The new site saves `saving` whichever van moves, and more in the areas that the van has left.
  var saving = 0, regained = List.filled(sites.size, 0)
  for area, time in scorer.times_from(site) {
    invariant 0 <= saving <= region.ceiling(area)
    invariant every van, more in regained {
      more >= 0
        and saving + more <= region.ceiling(area)
        and saving + more
          == region.subtotal(sites.without(van), area)
            - region.subtotal(sites.with_item_at(van, site), area)
    }

    cover = covers[area]
    prove every van in 0..sites.size {
      region.wait(sites.without(van), area) == wait_without(scorer, cover, van)
        and region.wait(sites.with_item_at(van, site), area)
          == min(Int(time), wait_without(scorer, cover, van))
    } by {
      backup_takes_over(scorer, sites, area, cover, van)
      moving_is_leaving_and_joining(region, sites, area, van, site)
    }

    backup = cover.backup_time(scorer)
    if time >= backup { continue }
    first = cover.first.time
    saving += scorer.cost(area, first) - scorer.cost(area, min(time, first))
    regained[cover.first.van] += scorer.cost(area, backup) - scorer.cost(area, max(time, first))
  }

  List.filled_by(sites.size, van => without[van] - (saving + regained[van]))
}

spec fn wait_without(scorer: Scorer, cover: Cover, van: Int) -> Int {
  if van == cover.first.van { cover.backup_time(scorer) } else { cover.first.time }
}

// When a van leaves, its areas wait for their backups, and no other area is affected.
proof fn backup_takes_over(scorer: Scorer, sites: [Int], area: Int, cover: Cover, van: Int) {
  require cover.is_right(scorer.region, sites, area), 0 <= van < sites.size
  claim scorer.region.wait(sites.without(van), area) == wait_without(scorer, cover, van)
}

proof fn moving_is_leaving_and_joining(
  region: Region,
  sites: [Int],
  area: Int,
  van: Int,
  site: Int,
) {
  require 0 <= van < sites.size
  claim region.wait(sites.with_item_at(van, site), area)
    == min(region.time(site, area), region.wait(sites.without(van), area))
}
