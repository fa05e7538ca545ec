// Totals what the backups would cost in the plans that are one move away. When a van leaves, an
// area's third-nearest van may become its backup, so this needs more than the covers.

import ./cover { Cover }
import ./region { Region, Time }
import ./scorer { Scorer }

pub data Backups {
  // For each area, the backup's time once either of its nearest two vans has left.
  third_times: List<Time>,
  // For each van, the backups' total without that van.
  totals_without: List<Int>,
}

pub spec fn Backups.are_right(self, region: Region, sites: [Int], covers: [Cover]) -> Bool {
  are_third_times(@third_times, region, sites, covers)
    and @totals_without.size == sites.size
    and every van, total in @totals_without {
      total == region.backup_subtotal(sites.without(van), covers.size)
    }
}

spec fn are_third_times(times: [Time], region: Region, sites: [Int], covers: [Cover]) -> Bool {
  times.size == covers.size
    and every area, time in times { is_third(time, region, sites, area, covers[area]) }
}

// This is the time of the nearest van that the cover doesn't name, or the slowest if there's none.
spec fn is_third(time: Int, region: Region, sites: [Int], area: Int, cover: Cover) -> Bool {
  time <= region.slowest()
    and (every van, site in sites { cover.names(van) or time <= region.time(site, area) })
    and (time == region.slowest()
      or any van, site in sites { not cover.names(van) and time == region.time(site, area) })
}

pub fn Backups.new(scorer: Scorer, sites: [Int], covers: [Cover]) -> Backups {
  spec region = scorer.region

  proved require region.has_sites(sites) and cover.all_right(covers, region, sites)
  claim result.are_right(region, sites, covers)

  third_times = List.filled_by(covers.size, area => third_time(scorer, sites, area, covers[area]))
  var total = 0, losses = List.filled(sites.size, 0)
  for area, cover in covers {
    backup = scorer.cost(area, cover.backup_time(scorer))
    loss = scorer.cost(area, third_times[area]) - backup
    total += backup
    losses[cover.first.van] += loss
    if cover.backup is some(second) { losses[second.van] += loss }
  }

  Backups { third_times, totals_without: losses.map(loss => total + loss) }
}

// Returns, for each van, the backups' total if it moves to `site`.
pub fn Backups.totals_if_moved(
  self,
  scorer: Scorer,
  sites: [Int],
  covers: [Cover],
  site: Int,
) -> List<Int> {
  spec region = scorer.region

  proved require cover.all_right(covers, region, sites) and 0 <= site < region.site_count
  proved require @are_right(region, sites, covers)
  claim result.size == sites.size
  claim every van, total in result {
    total == region.backup_subtotal(sites.with_item_at(van, site), covers.size)
  }

  // The new site saves `saving` whichever van moves, but for a difference in that van's own areas.
  var saving = 0, differences = List.filled(sites.size, 0)
  for area, time in scorer.times_from(site) {
    third = @third_times[area]
    if time >= third { continue }
    cover = covers[area]
    backup = cover.backup_time(scorer)

    // These are the savings from the third time down to the backup's, and from there down.
    far = scorer.cost(area, third) - scorer.cost(area, max(time, backup))
    near = scorer.cost(area, backup) - scorer.cost(area, min(max(time, cover.first.time), backup))
    saving += near
    differences[cover.first.van] += far - near
    if cover.backup is some(second) { differences[second.van] += far }
  }

  List.filled_by(sites.size, van => @totals_without[van] - (saving + differences[van]))
}

fn third_time(scorer: Scorer, sites: [Int], area: Int, cover: Cover) -> Time {
  spec region = scorer.region

  proved require region.has_sites(sites) and 0 <= area < region.callouts.size
  claim is_third(result, region, sites, area, cover)

  var third = scorer.slowest
  for van, site in sites {
    invariant is_third(third, region, sites[..van], area, cover)

    if not cover.names(van) { third = min(third, scorer.times_from(site)[area]) }
  }

  third
}
