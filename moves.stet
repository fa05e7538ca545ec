// Scores the plans that are one move away, from each area's nearest two vans alone.

import ./cover { Cover }
import ./region { Time }
import ./scorer { Scorer }

// Returns, for each van, the score of the sites without that van's.
pub fn scores_without(scorer: Scorer, sites: [Int], covers: [Cover]) -> List<Int> {
  spec region = scorer.region

  proved require cover.all_right(covers, region, sites)
  claim result.size == sites.size
  claim every van, score in result { score == region.score(sites.without(van)) }

  var score = 0, losses = List.filled(sites.size, 0)
  for area, cover in covers {
    invariant score >= 0 and score <= region.ceiling(area)
    invariant every van, loss in losses {
      loss >= 0
        and score + loss == region.subtotal(sites.without(van), area)
        and score + loss <= region.ceiling(area)
    }

    prove every van in 0..sites.size {
      region.wait(sites.without(van), area) == wait_without(scorer, cover, van)
    } by {
      backup_takes_over(scorer, sites, area, cover, van)
    }

    cost = scorer.cost(area, cover.first.time)
    score += cost
    losses[cover.first.van] += scorer.cost(area, backup_time(scorer, cover)) - cost
  }

  losses.map(loss => score + loss)
}

// With no backup, the area has the wait that `Region.wait` gives to no sites.
fn backup_time(scorer: Scorer, cover: Cover) -> Time { cover.backup?.time else scorer.slowest }

spec fn wait_without(scorer: Scorer, cover: Cover, van: Int) -> Int {
  if van == cover.first.van { backup_time(scorer, cover) } else { cover.first.time }
}

// When a van leaves, its areas wait for their backups, and no other area is affected.
proof fn backup_takes_over(scorer: Scorer, sites: [Int], area: Int, cover: Cover, van: Int) {
  require cover.is_right(scorer.region, sites, area), 0 <= van < sites.size
  claim scorer.region.wait(sites.without(van), area) == wait_without(scorer, cover, van)
}
