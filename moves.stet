// Scores the plans that are one move away, from each area's nearest few vans alone.

import ./backups { Backups }
import ./cover { Cover }
import ./region { Region }
import ./scorer { Scorer }

// What each van's leaving would cost. It's worked out once for a plan, and serves for every move.
pub data Departures {
  // For each van, the first vans' total without it.
  firsts: List<Int>,
  // This is none if there's no busy share, so that the search spends no time on backups.
  backups: Backups?,
}

pub spec fn Departures.are_right(self, region: Region, sites: [Int], covers: [Cover]) -> Bool {
  @firsts.size == sites.size
    and (every van, total in @firsts { total == region.subtotal(sites.without(van), covers.size) })
    and match @backups {
      some(backups) => backups.are_right(region, sites, covers)
      none => region.busy_share == 0
    }
}

pub fn Departures.new(scorer: Scorer, sites: [Int], covers: [Cover]) -> Departures {
  proved require scorer.region.has_sites(sites) and cover.all_right(covers, scorer.region, sites)
  claim result.are_right(scorer.region, sites, covers)

  Departures {
    firsts: firsts_without(scorer, sites, covers),
    backups: if scorer.region.busy_share == 0 { none } else { Backups(scorer, sites, covers) },
  }
}

// Returns, for each van, the score of the sites without that van's.
pub fn scores_without(scorer: Scorer, sites: [Int], covers: [Cover]) -> List<Int> {
  spec region = scorer.region

  proved require region.has_sites(sites) and cover.all_right(covers, region, sites)
  claim result.size == sites.size
  claim every van, score in result { score == region.score(sites.without(van)) }

  departures = Departures(scorer, sites, covers)
  backups = departures.backups else return departures.firsts
  List.filled_by(
    sites.size,
    van => scorer.blend(departures.firsts[van], backups.totals_without[van]),
  )
}

// Returns, for each van, the score if it moves to `site`.
pub fn scores_if_moved(
  scorer: Scorer,
  sites: [Int],
  covers: [Cover],
  departures: Departures,
  site: Int,
) -> List<Int> {
  spec region = scorer.region

  proved require cover.all_right(covers, region, sites) and 0 <= site < region.site_count
  proved require departures.are_right(region, sites, covers)
  claim result.size == sites.size
  claim every van, score in result { score == region.score(sites.with_item_at(van, site)) }

  match departures.backups {
    some(backups) => backups.scores_if_moved(scorer, sites, covers, departures.firsts, site)
    none => firsts_if_moved(scorer, sites, covers, departures.firsts, site)
  }
}

// Returns, for each van, the first vans' total without it.
fn firsts_without(scorer: Scorer, sites: [Int], covers: [Cover]) -> List<Int> {
  spec region = scorer.region

  proved require cover.all_right(covers, region, sites)
  claim result.size == sites.size
  claim every van, total in result { total == region.subtotal(sites.without(van), covers.size) }

  var total = 0, losses = List.filled(sites.size, 0)
  for area, cover in covers {
    invariant total >= 0 and total <= region.ceiling(area)
    invariant every van, loss in losses {
      loss >= 0
        and total + loss == region.subtotal(sites.without(van), area)
        and total + loss <= region.ceiling(area)
    }

    prove every van in 0..sites.size {
      region.wait(sites.without(van), area) == wait_without(scorer, cover, van)
    } by {
      backup_takes_over(scorer, sites, area, cover, van)
    }

    cost = scorer.cost(area, cover.first.time)
    total += cost
    losses[cover.first.van] += scorer.cost(area, cover.backup_time(scorer)) - cost
  }

  losses.map(loss => total + loss)
}

// Takes what `firsts_without` gave, and returns for each van the first vans' total if it moves to
// `site`. One pass over the areas does for all the vans.
fn firsts_if_moved(
  scorer: Scorer,
  sites: [Int],
  covers: [Cover],
  without: [Int],
  site: Int,
) -> List<Int> {
  spec region = scorer.region

  proved require cover.all_right(covers, region, sites) and 0 <= site < region.site_count
  proved require without.size == sites.size
  proved require every van, total in without {
    total == region.subtotal(sites.without(van), covers.size)
  }

  claim result.size == sites.size
  claim every van, total in result {
    total == region.subtotal(sites.with_item_at(van, site), covers.size)
  }

  // The new site saves `saving` whichever van moves, and more in the areas that the van has left.
  var saving = 0, regained = List.filled(sites.size, 0)
  for area, time in scorer.times_from(site) {
    invariant 0 <= saving <= region.ceiling(area)
    invariant every van, more in regained {
      more >= 0
        and saving + more <= region.ceiling(area)
        and saving + more
          == region.subtotal(sites.without(van), area)
            - region.subtotal(sites.with_item_at(van, site), area)
    }

    cover = covers[area]
    prove every van in 0..sites.size {
      region.wait(sites.without(van), area) == wait_without(scorer, cover, van)
        and region.wait(sites.with_item_at(van, site), area)
          == min(Int(time), wait_without(scorer, cover, van))
    } by {
      backup_takes_over(scorer, sites, area, cover, van)

      // This is why one list of totals without each van serves for every site.
      moving_is_leaving_and_joining(region, sites, area, van, site)
    }

    backup = cover.backup_time(scorer)
    if time >= backup { continue }
    first = cover.first.time
    saving += scorer.cost(area, first) - scorer.cost(area, min(time, first))
    regained[cover.first.van] += scorer.cost(area, backup) - scorer.cost(area, max(time, first))
  }

  List.filled_by(sites.size, van => without[van] - (saving + regained[van]))
}

spec fn wait_without(scorer: Scorer, cover: Cover, van: Int) -> Int {
  if van == cover.first.van { cover.backup_time(scorer) } else { cover.first.time }
}

// When a van leaves, its areas wait for their backups, and no other area is affected.
proof fn backup_takes_over(scorer: Scorer, sites: [Int], area: Int, cover: Cover, van: Int) {
  require cover.is_right(scorer.region, sites, area), 0 <= van < sites.size
  claim scorer.region.wait(sites.without(van), area) == wait_without(scorer, cover, van)
}

proof fn moving_is_leaving_and_joining(
  region: Region,
  sites: [Int],
  area: Int,
  van: Int,
  site: Int,
) {
  require 0 <= van < sites.size
  claim region.wait(sites.with_item_at(van, site), area)
    == min(region.time(site, area), region.wait(sites.without(van), area))
}
