// Scores the plans that are one move away when there's a busy share. If a van leaves, an area's
// third-nearest van may become its backup, so this needs more than the covers.

part proofs/backups

import ./cover { Cover, gives_both_waits }
import ./region { Region, Time, any_van_can_come_last }
import ./scorer { Scorer }

pub data Backups {
  // For each area, the backup's time once either of its nearest two vans has left.
  third_times: List<Time>,
  // For each van, the backups' total without that van.
  totals_without: List<Int>,
}

pub spec fn Backups.are_right(self, region: Region, sites: [Int], covers: [Cover]) -> Bool {
  are_third_times(@third_times, region, sites, covers)
    and @totals_without.size == sites.size
    and every van, total in @totals_without {
      total == region.backup_subtotal(sites.without(van), covers.size)
    }
}

spec fn are_third_times(times: [Time], region: Region, sites: [Int], covers: [Cover]) -> Bool {
  times.size == covers.size
    and every area, time in times { is_third(time, region, sites, area, covers[area]) }
}

// This is the time of the nearest van that the cover doesn't name, or the slowest if there's none.
spec fn is_third(time: Int, region: Region, sites: [Int], area: Int, cover: Cover) -> Bool {
  time <= region.slowest()
    and (every van, site in sites { cover.names(van) or time <= region.time(site, area) })
    and (time == region.slowest()
      or any van, site in sites { not cover.names(van) and time == region.time(site, area) })
}

pub fn Backups.new(scorer: Scorer, sites: [Int], covers: [Cover]) -> Backups {
  spec region = scorer.region

  proved require region.has_sites(sites) and cover.all_right(covers, region, sites)
  claim result.are_right(region, sites, covers)

  third_times = List.filled_by(covers.size, area => third_time(scorer, sites, area, covers[area]))
  var total = 0, losses = List.filled(sites.size, 0)
  for area, cover in covers {
    invariant total >= 0 and total <= region.ceiling(area)
    invariant every van, loss in losses {
      loss >= 0
        and total + loss == region.backup_subtotal(sites.without(van), area)
        and total + loss <= region.ceiling(area)
    }

    prove every van in 0..sites.size {
      region.backup_wait(sites.without(van), area)
        == if cover.names(van) { third_times[area] } else { cover.backup_time(scorer) }
    } by {
      third_takes_over(scorer, sites, area, cover, third_times[area], van)
    }

    prove cover.backup_time(scorer) <= third_times[area]
    backup = scorer.cost(area, cover.backup_time(scorer))
    loss = scorer.cost(area, third_times[area]) - backup
    total += backup
    losses[cover.first.van] += loss
    if cover.backup is some(second) { losses[second.van] += loss }
  }

  Backups { third_times, totals_without: losses.map(loss => total + loss) }
}

// Takes the first vans' total without each van, and returns for each van the score if it moves to
// `site`. The first vans and the backups share one pass over the areas, which is much quicker.
pub fn Backups.scores_if_moved(
  self,
  scorer: Scorer,
  sites: [Int],
  covers: [Cover],
  firsts: [Int],
  site: Int,
) -> List<Int> {
  spec region = scorer.region

  proved require cover.all_right(covers, region, sites) and 0 <= site < region.site_count
  proved require @are_right(region, sites, covers) and firsts.size == sites.size
  proved require every van, total in firsts {
    total == region.subtotal(sites.without(van), covers.size)
  }

  claim result.size == sites.size
  claim every van, score in result { score == region.score(sites.with_item_at(van, site)) }

  // The new site saves the same whichever van moves, but for a difference in that van's own areas.
  var first_saving = 0, first_differences = List.filled(sites.size, 0)
  var backup_saving = 0, backup_differences = List.filled(sites.size, 0)
  times = scorer.times_from(site)
  areas = areas_within(times, @third_times)
  for done, area in areas {
    invariant 0 <= first_saving <= ceiling_of(region, areas[..done])
    invariant 0 <= backup_saving <= ceiling_of(region, areas[..done])
    invariant every van, difference in first_differences {
      first_saving + difference == areas[..done].sum(at => first_gain(region, sites, van, site, at))
        and 0 <= first_saving + difference <= ceiling_of(region, areas[..done])
    }

    invariant every van, difference in backup_differences {
      backup_saving + difference
          == areas[..done].sum(at => backup_gain(region, sites, van, site, at))
        and 0 <= backup_saving + difference <= ceiling_of(region, areas[..done])
    }

    prove 0 <= area < covers.size and times[area] < @third_times[area]
    prove ceiling_of(region, areas[..done]) + region.cost(area, scorer.slowest)
        == ceiling_of(region, areas[..done + 1])
        <= Int.max_value() by {
      some_areas_fit(scorer, times, @third_times, areas, done + 1)
    }

    time = times[area]
    cover = covers[area]
    first = cover.first.time
    backup = cover.backup_time(scorer)

    // The site's saving has a part below the first van's time, below the backup's and above that.
    near = scorer.cost(area, first) - scorer.cost(area, min(time, first))
    middle = scorer.cost(area, backup) - scorer.cost(area, min(max(time, first), backup))
    far = scorer.cost(area, @third_times[area]) - scorer.cost(area, max(time, backup))
    prove first <= backup <= @third_times[area] <= scorer.slowest
    prove near >= 0
      and middle >= 0
      and far >= 0
      and near + middle + far <= region.cost(area, scorer.slowest)
    prove every van in 0..sites.size {
      first_gain(region, sites, van, site, area)
          == near + (if van == cover.first.van { middle } else { 0 })
        and backup_gain(region, sites, van, site, area)
          == (if van == cover.first.van {
            far
          } else if cover.names(van) {
            middle + far
          } else {
            middle
          })
    } by {
      waits_after_move(scorer, sites, area, cover, @third_times[area], van, site)
    }

    first_saving += near
    first_differences[cover.first.van] += middle
    backup_saving += middle
    backup_differences[cover.first.van] += far - middle
    if cover.backup is some(second) { backup_differences[second.van] += far }
  }

  prove every van in 0..sites.size {
    firsts[van] - (first_saving + first_differences[van])
        == region.subtotal(sites.with_item_at(van, site), covers.size)
      and @totals_without[van] - (backup_saving + backup_differences[van])
        == region.backup_subtotal(sites.with_item_at(van, site), covers.size)
  } by {
    other_areas_gain_nothing(scorer, sites, covers, times, @third_times, areas, van, site)
  }

  List.filled_by(
    sites.size,
    van => scorer.blend(
      firsts[van] - (first_saving + first_differences[van]),
      @totals_without[van] - (backup_saving + backup_differences[van]),
    ),
  )
}

// Returns the areas whose times are under their limits. Which those are is too hard for a
// processor to predict, so this has no branch, and that makes a search about a third quicker.
fn areas_within(times: [Time], limits: [Time]) -> List<Int> {
  require times.size == limits.size
  claim are_within(result, times, limits)

  var areas = List.filled(times.size, 0), count = 0
  for area, time in times {
    areas[count] = area
    count += Int(time < limits[area])
  }

  areas.truncate(count)
  areas
}

fn third_time(scorer: Scorer, sites: [Int], area: Int, cover: Cover) -> Time {
  spec region = scorer.region

  proved require region.has_sites(sites) and 0 <= area < region.callouts.size
  claim is_third(result, region, sites, area, cover)

  var third = scorer.slowest
  for van, site in sites {
    // This is the third time among the vans that have been looked at.
    invariant is_third(third, region, sites[..van], area, cover)

    if not cover.names(van) { third = min(third, scorer.times_from(site)[area]) }
  }

  third
}

spec fn are_within(areas: [Int], times: [Time], limits: [Time]) -> Bool {
  times.size == limits.size
    and areas == range_list(0, times.size).filter(area => times[area] < limits[area])
}
