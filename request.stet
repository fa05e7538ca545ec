// What the caller asks for, and what it means for a list of sites to meet that.

import ./region { Region }

pub data Request {
  van_count: Int,
  // Sites that must have a van. Naming one twice is the same as naming it once.
  pinned: [Int],
  // The search stops after this many swaps. With none, it goes on until it's finished.
  max_swaps: Int? = none,
  // The swaps have to lower the forced plan's score by this many hundredths of a percent.
  least_gain: Int = 0,
}

pub spec fn Request.is_valid(self, region: Region) -> Bool {
  1 <= @van_count <= region.site_count
    and region.has_sites(@pinned)
    and distinct(@pinned).size <= @van_count
    and not (@max_swaps is some(limit) and limit < 0)
    and 0 <= @least_gain <= 10_000
}

pub spec fn Request.is_met_by(self, region: Region, sites: [Int]) -> Bool {
  sites.size == @van_count and @allows(region, sites)
}

// The sites meet the request, apart from how many there are.
pub spec fn Request.allows(self, region: Region, sites: [Int]) -> Bool {
  region.has_sites(sites)
    and sites.all_distinct(site => site)
    and every pin in @pinned { sites.has(pin) }
}

// There are vans enough for all of these sites and all of the pins.
pub spec fn Request.has_room_for(self, sites: [Int]) -> Bool {
  distinct(sites + @pinned).size <= @van_count
}

// How many vans are left once all of these sites and all of the pins have one.
pub spec fn Request.spare_vans(self, sites: [Int]) -> Int {
  max(@van_count - distinct(sites + @pinned).size, 0)
}

// The sites score no worse than the current ones, each counted once, with or without the pins. Only
// vans that share a site, and back each other up there, can score better as they are.
pub spec fn Request.is_no_worse(self, region: Region, sites: [Int], current: [Int]) -> Bool {
  score = region.score(sites)
  sharing_may_help = region.busy_share != 0 and not current.all_distinct(site => site)
  score <= region.score(distinct(current))
    and score <= region.score(distinct(current + @pinned))
    and (sharing_may_help or score <= region.score(current))
}

// The first mention of each site.
pub spec fn distinct(sites: [Int]) -> [Int] {
  claim result.all_distinct(site => site)
  claim every site: Int { result.has(site) == sites.has(site) }

  last = sites.last() else return []
  earlier = distinct(sites[..sites.size - 1])
  if earlier.has(last) { earlier } else { earlier + [last] }
}

pub fn without_repeats(sites: [Int]) -> List<Int> {
  claim result == distinct(sites)

  var kept = List<Int>()
  for site in sites { kept.push_unique(site) }
  kept
}

pub proof fn repeats_add_nothing(sites: [Int], repeats: [Int]) {
  require sites.all_distinct(site => site), every site in repeats { sites.has(site) }
  claim distinct(sites + repeats) == sites

  prove every count in 0..=sites.size { distinct(sites[..count]) == sites[..count] }
  prove every count in 0..=repeats.size { distinct(sites + repeats[..count]) == sites }
}
