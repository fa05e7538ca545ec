// Finds each area's nearest and second-nearest van.

import ./region { Region, Time }
import ./scorer { Scorer }

// A van, by its position in the list of sites, and how long it takes to reach an area.
pub data Responder { van: Int, time: Time }

pub type Strength =
  // No van can reach the area within the target.
  | late
  // Only one can, so the area has a long wait whenever that van is busy.
  | single
  // The backup can too.
  | backed_up

pub data Cover {
  first: Responder,
  // This is none only if there's just one van.
  backup: Responder?,
  strength: Strength,
}

// Returns a placeholder for `assign` to overwrite.
pub fn Cover.blank() -> Cover {
  Cover { first: Responder { van: 0, time: 0 }, backup: none, strength: :late }
}

// With no backup, this is the wait that `Region.wait` gives to no sites.
pub fn Cover.backup_time(self, scorer: Scorer) -> Time { @backup?.time else scorer.slowest }

pub fn Cover.names(self, van: Int) -> Bool { @first.van == van or @backup?.van == van }

// The cover names the area's nearest van and the nearest of the others, with their true times.
// Of two that are equally near, the earlier in the list counts as nearer.
pub spec fn Cover.is_right(self, region: Region, sites: [Int], area: Int) -> Bool {
  are_nearest_two(@first, @backup, region, sites, area)
    and @strength == match region.vans_in_time(sites, area) {
      0 => Strength.late
      1 => Strength.single
      else => Strength.backed_up
    }
}

pub spec fn all_right(covers: [Cover], region: Region, sites: [Int]) -> Bool {
  covers.size == region.callouts.size
    and every area, cover in covers { cover.is_right(region, sites, area) }
}

// The covers say that one van is already in every one of several areas.
pub spec fn one_van_is_everywhere(covers: [Cover]) -> Bool {
  covers.size >= 2 and every cover in covers {
    cover.first.time == 0 and cover.first.van == covers[0].first.van
  }
}

spec fn are_nearest_two(
  first: Responder,
  backup: Responder?,
  region: Region,
  sites: [Int],
  area: Int,
) -> Bool {
  first.is_among(region, sites, area)
    and (every van, site in sites { first.ranks_ahead_of(van, region.time(site, area)) })
    and match backup {
      none => sites.size == 1
      some(second) => second.is_among(region, sites, area)
        and second.van != first.van
        and every van, site in sites {
          van == first.van or second.ranks_ahead_of(van, region.time(site, area))
        }
    }
}

spec fn Responder.is_among(self, region: Region, sites: [Int], area: Int) -> Bool {
  0 <= @van < sites.size and @time == region.time(sites[@van], area)
}

// This is also true of the van itself.
spec fn Responder.ranks_ahead_of(self, van: Int, time: Int) -> Bool {
  @time < time or (@time == time and @van <= van)
}

// Fills in each area's cover, and returns the sites' score.
pub fn assign(scorer: Scorer, sites: [Int], edit covers: [Cover]) -> Int {
  spec region = scorer.region

  proved require sites.size > 0 and region.has_sites(sites)
  proved require covers.size == region.callouts.size
  claim all_right(covers, region, sites)
  claim result == region.score(sites)

  var first = 0, backup = 0
  for area in 0..covers.size {
    invariant first == region.subtotal(sites, area)
    invariant backup == region.backup_subtotal(sites, area)

    cover = cover_of(scorer, sites, area)
    proof gives_both_waits(scorer, sites, area, cover)
    covers[area] = cover
    first += scorer.cost(area, cover.first.time)
    backup += scorer.cost(area, cover.backup_time(scorer))
  }

  scorer.blend(first, backup)
}

fn cover_of(scorer: Scorer, sites: [Int], area: Int) -> Cover {
  spec region = scorer.region

  proved require sites.size > 0 and region.has_sites(sites) and 0 <= area < region.callouts.size
  claim result.is_right(region, sites, area)

  var first = Responder { van: 0, time: scorer.times_from(sites[0])[area] }
  var backup: Responder? = none
  for van in 1..sites.size {
    // These are the nearest two of the vans that have been looked at.
    invariant are_nearest_two(first, backup, region, sites[..van], area)

    next = Responder { van, time: scorer.times_from(sites[van])[area] }
    if next.time < first.time {
      backup = first
      first = next
    } else if not (backup is some(second) and second.time <= next.time) {
      backup = next
    }
  }

  Cover { first, backup, strength: strength_of(first, backup, scorer.region.target) }
}

fn strength_of(first: Responder, backup: Responder?, target: Time) -> Strength {
  if first.time > target { return :late }
  if backup is some(second) and second.time <= target { :backed_up } else { :single }
}

// The times in a cover are the two that the score uses.
pub proof fn gives_both_waits(scorer: Scorer, sites: [Int], area: Int, cover: Cover) {
  require cover.is_right(scorer.region, sites, area)
  claim scorer.region.wait(sites, area) == cover.first.time
  claim scorer.region.backup_wait(sites, area) == cover.backup_time(scorer)
}

// Only a site with no times could put a van in every area.
pub proof fn no_van_is_everywhere(region: Region, sites: [Int], covers: [Cover]) {
  require region.has_times(), region.has_sites(sites), all_right(covers, region, sites)
  claim not one_van_is_everywhere(covers)

  if one_van_is_everywhere(covers) { prove region.lacks_times(sites[covers[0].first.van]) }
}
