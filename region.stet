// The caller's travel times and callouts, and the definition of a score that all the claims use.

// A travel time, in any unit as long as it's always the same one.
pub type Time = u32

// Sites and areas are numbered from 0.
pub data Region {
  site_count: Int,
  // A row for each site, one after another, with its travel time to each area.
  times: [Time],
  // The callouts that are expected in each area.
  callouts: [u32],
  // A wait is long if it's more than this.
  target: Time,
  // What each unit of time past the target costs, on top of the 1 that any unit costs.
  penalty: u16,
  // The percentage of callouts that find their first van out, and go to the backup.
  busy_share: Int = 0,
}

pub spec fn Region.time(self, site: Int, area: Int) -> Int {
  claim 0 <= result <= @slowest()

  @times.get(site * @callouts.size + area) else 0
}

pub spec fn Region.slowest(self) -> Int { @times.max() else 0 }

// How long an area waits for the nearest of some sites. With no sites it counts as the slowest
// time in the matrix, so that adding a site never makes a wait longer.
pub spec fn Region.wait(self, sites: [Int], area: Int) -> Int {
  claim 0 <= result <= @slowest()
  claim every site in sites { result <= @time(site, area) }
  claim sites.is_empty() or any site in sites { result == @time(site, area) }

  last = sites.last() else return @slowest()
  min(@wait(sites[..sites.size - 1], area), @time(last, area))
}

// How long an area waits for the second nearest of some sites, or the slowest time if there are
// fewer than two. A site that's named twice is its own backup.
pub spec fn Region.backup_wait(self, sites: [Int], area: Int) -> Int {
  claim @wait(sites, area) <= result <= @slowest()

  // At most one van is nearer than this, and two are as near.
  claim every van, site in sites {
    every other in 0..van { result <= max(@time(site, area), @time(sites[other], area)) }
  }

  claim if sites.size < 2 {
    result == @slowest()
  } else {
    any van, site in sites {
      any other in 0..van { result == max(@time(site, area), @time(sites[other], area)) }
    }
  }

  last = sites.last() else return @slowest()
  earlier = sites[..sites.size - 1]
  min(@backup_wait(earlier, area), max(@wait(earlier, area), @time(last, area)))
}

// What an area adds to the score if its callouts wait this long.
pub spec fn Region.cost(self, area: Int, wait: Int) -> Int {
  Int(@callouts.get(area) else 0) * (wait + @penalty * max(wait - @target, 0))
}

// The weighted response time of some sites. Lower is better.
pub spec fn Region.score(self, sites: [Int]) -> Int {
  opaque

  @blend(@subtotal(sites, @callouts.size), @backup_subtotal(sites, @callouts.size))
}

// Weighs the first vans' total and the backups' by the busy share. Nothing else is rounded.
pub spec fn Region.blend(self, first: Int, backup: Int) -> Int {
  ((100 - @busy_share) * first + @busy_share * backup) / 100
}

// What the first few areas would add to the score if every callout went to its first van.
pub spec fn Region.subtotal(self, sites: [Int], area_count: Int) -> Int {
  claim result >= 0

  range_list(0, area_count).sum(area => @cost(area, @wait(sites, area)))
}

// The same, if every callout went to the backup.
pub spec fn Region.backup_subtotal(self, sites: [Int], area_count: Int) -> Int {
  claim result >= 0

  range_list(0, area_count).sum(area => @cost(area, @backup_wait(sites, area)))
}

// The most that the first few areas could add to any score.
pub spec fn Region.ceiling(self, area_count: Int) -> Int {
  range_list(0, area_count).sum(area => @cost(area, @slowest()))
}

// The callouts in the first few areas.
pub spec fn Region.total_callouts(self, area_count: Int) -> Int {
  range_list(0, area_count).sum(area => @callouts.get(area) else 0)
}

// How many of some sites are within the target of an area.
pub spec fn Region.vans_in_time(self, sites: [Int], area: Int) -> Int {
  sites.count(site => @time(site, area) <= @target)
}

// The callouts in areas that have at least two vans within the target.
pub spec fn Region.backed_up(self, sites: [Int]) -> Int {
  opaque

  @backed_up_subtotal(sites, @callouts.size)
}

// The same, for the first few areas.
pub spec fn Region.backed_up_subtotal(self, sites: [Int], area_count: Int) -> Int {
  range_list(0, area_count).sum(area => {
    if @vans_in_time(sites, area) >= 2 { Int(@callouts.get(area) else 0) } else { 0 }
  })
}

pub spec fn Region.has_sites(self, sites: [Int]) -> Bool {
  every site in sites { 0 <= site < @site_count }
}

pub spec fn Region.has_callouts(self) -> Bool {
  any callouts in @callouts { callouts > 0 }
}

// A site can be in one area, but it can't be in all of several.
pub spec fn Region.lacks_times(self, site: Int) -> Bool {
  @callouts.size >= 2 and every area in 0..@callouts.size { @time(site, area) == 0 }
}

pub spec fn Region.has_times(self) -> Bool {
  every site in 0..@site_count { not @lacks_times(site) }
}

// The matrix is whole, and the score would fit in an Int even if every area had the slowest wait.
// So would all of the callouts together.
pub spec fn Region.is_valid(self) -> Bool {
  @site_count > 0
    and @callouts.size > 0
    and @times.size == @site_count * @callouts.size
    and @ceiling(@callouts.size) <= Int.max_value()
    and @total_callouts(@callouts.size) <= Int.max_value()
    and 0 <= @busy_share <= 99
}

// Adding sites never makes the score worse, and their order doesn't matter.
pub proof fn more_sites_never_hurt(region: Region, fewer: [Int], more: [Int]) {
  require 0 <= region.busy_share <= 99, fewer.all_distinct(site => site)
  require every site in fewer { more.has(site) }
  claim region.score(more) <= region.score(fewer)

  spec area_count = region.callouts.size
  prove region.subtotal(more, area_count) <= region.subtotal(fewer, area_count) by {
    prove every area in 0..area_count {
      region.cost(area, region.wait(more, area)) <= region.cost(area, region.wait(fewer, area))
    }
  }

  prove region.backup_subtotal(more, area_count) <= region.backup_subtotal(fewer, area_count) by {
    prove every area in 0..area_count {
      region.cost(area, region.backup_wait(more, area))
        <= region.cost(area, region.backup_wait(fewer, area))
    } by {
      more_sites_bring_backup_nearer(region, fewer, more, area)
    }
  }
}

// With no busy share, a second van at a site adds nothing.
pub proof fn sharing_needs_a_busy_share(region: Region, sites: [Int], others: [Int]) {
  require region.busy_share == 0
  require every site in sites { others.has(site) }
  claim region.score(others) <= region.score(sites)

  prove every area in 0..region.callouts.size {
    region.cost(area, region.wait(others, area)) <= region.cost(area, region.wait(sites, area))
  }
}

proof fn more_sites_bring_backup_nearer(region: Region, fewer: [Int], more: [Int], area: Int) {
  require fewer.all_distinct(site => site), every site in fewer { more.has(site) }
  claim region.backup_wait(more, area) <= region.backup_wait(fewer, area)
}

// A backup's wait can be built up from the others' and one van's time, wherever that van is listed.
pub proof fn any_van_can_come_last(region: Region, sites: [Int], area: Int, van: Int) {
  require 0 <= van < sites.size
  claim region.wait(sites, area)
    == min(region.wait(sites.without(van), area), region.time(sites[van], area))
  claim region.backup_wait(sites, area) == min(
    region.backup_wait(sites.without(van), area),
    max(region.wait(sites.without(van), area), region.time(sites[van], area)),
  )

  if van < sites.size - 1 {
    earlier = sites[..sites.size - 1]
    any_van_can_come_last(region, earlier, area, van)
    prove sites.without(van)[..sites.size - 2] == earlier.without(van)
  }
}
