// The lemmas behind the quick scores in backups.stet.

part of backups

// The most that these areas could add to any score.
spec fn ceiling_of(region: Region, areas: [Int]) -> Int {
  areas.sum(area => region.cost(area, region.slowest()))
}

// What a van that has left its own site saves an area's first van's cost by going to `site`.
spec fn first_gain(region: Region, sites: [Int], van: Int, site: Int, area: Int) -> Int {
  require 0 <= van < sites.size

  region.cost(area, region.wait(sites.without(van), area))
    - region.cost(area, region.wait(sites.with_item_at(van, site), area))
}

// The same, for the backup's cost.
spec fn backup_gain(region: Region, sites: [Int], van: Int, site: Int, area: Int) -> Int {
  require 0 <= van < sites.size

  region.cost(area, region.backup_wait(sites.without(van), area))
    - region.cost(area, region.backup_wait(sites.with_item_at(van, site), area))
}

// When one of an area's nearest two vans leaves, the other is first and the third is the backup.
proof fn third_takes_over(
  scorer: Scorer,
  sites: [Int],
  area: Int,
  cover: Cover,
  third: Int,
  van: Int,
) {
  spec region = scorer.region

  require cover.is_right(region, sites, area), is_third(third, region, sites, area, cover)
  require 0 <= van < sites.size

  claim cover.first.time <= cover.backup_time(scorer) <= third
  claim region.wait(sites.without(van), area)
    == if van == cover.first.van { cover.backup_time(scorer) } else { cover.first.time }
  claim region.backup_wait(sites.without(van), area)
    == if cover.names(van) { third } else { cover.backup_time(scorer) }

  gives_both_waits(scorer, sites, area, cover)
  any_van_can_come_last(region, sites, area, van)
  prove every other in 0..sites.size {
    other == van or sites.without(van)[if other < van { other } else { other - 1 }] == sites[other]
  }
}

proof fn waits_after_move(
  scorer: Scorer,
  sites: [Int],
  area: Int,
  cover: Cover,
  third: Int,
  van: Int,
  site: Int,
) {
  spec region = scorer.region

  require cover.is_right(region, sites, area), is_third(third, region, sites, area, cover)
  require 0 <= van < sites.size

  spec first =
    Int(if van == cover.first.van { cover.backup_time(scorer) } else { cover.first.time })
  spec backup = if cover.names(van) { third } else { Int(cover.backup_time(scorer)) }
  claim first <= backup <= third
  claim region.wait(sites.without(van), area) == first
  claim region.backup_wait(sites.without(van), area) == backup
  claim region.wait(sites.with_item_at(van, site), area) == min(first, region.time(site, area))
  claim region.backup_wait(sites.with_item_at(van, site), area)
    == min(backup, max(first, region.time(site, area)))

  third_takes_over(scorer, sites, area, cover, third, van)
  any_van_can_come_last(region, sites.with_item_at(van, site), area, van)
}

proof fn some_areas_fit(scorer: Scorer, times: [Time], limits: [Time], areas: [Int], count: Int) {
  spec region = scorer.region

  require are_within(areas, times, limits),
    times.size == region.callouts.size,
    0 <= count <= areas.size

  claim ceiling_of(region, areas[..count]) <= Int.max_value()

  prove ceiling_of(region, areas) <= region.ceiling(times.size)
}

// A site changes nothing in an area that has three vans as near.
proof fn other_areas_gain_nothing(
  scorer: Scorer,
  sites: [Int],
  covers: [Cover],
  times: [Time],
  thirds: [Time],
  areas: [Int],
  van: Int,
  site: Int,
) {
  spec region = scorer.region

  require cover.all_right(covers, region, sites), are_third_times(thirds, region, sites, covers)
  require are_within(areas, times, thirds), 0 <= van < sites.size
  require every area, time in times { time == region.time(site, area) }

  claim areas.sum(area => first_gain(region, sites, van, site, area))
    == region.subtotal(sites.without(van), covers.size)
      - region.subtotal(sites.with_item_at(van, site), covers.size)
  claim areas.sum(area => backup_gain(region, sites, van, site, area))
    == region.backup_subtotal(sites.without(van), covers.size)
      - region.backup_subtotal(sites.with_item_at(van, site), covers.size)

  prove every area in 0..covers.size {
    times[area] < thirds[area]
      or (first_gain(region, sites, van, site, area) == 0
        and backup_gain(region, sites, van, site, area) == 0)
  } by {
    waits_after_move(scorer, sites, area, covers[area], thirds[area], van, site)
  }

  prove areas.sum(area => first_gain(region, sites, van, site, area))
    == range_list(0, covers.size).sum(area => first_gain(region, sites, van, site, area))
  prove areas.sum(area => backup_gain(region, sites, van, site, area))
    == range_list(0, covers.size).sum(area => backup_gain(region, sites, van, site, area))
}
