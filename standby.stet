// Chooses the sites where patrol vans should wait for breakdowns.

must not panic

import ./cover { Cover }
import ./refusal { Refusal }
import ./region { Region }
import ./scorer { Scorer }

// Returns the score of vans that wait at these sites, and fills in each area's cover. Several vans
// may share a site.
export fn assess(region: Region, sites: [Int], edit covers: [Cover]) -> Int fails Refusal {
  claim succeeds
    == (region.is_valid()
      and covers.size == region.callouts.size
      and sites.size > 0
      and region.has_sites(sites))
  claim if fails { covers == old covers }
  claim if succeeds {
    result == region.score(sites) and cover.all_right(covers, region, sites)
  }

  scorer = Scorer(region)
  if covers.size != region.callouts.size { fail :wrong_cover_size }
  if sites.is_empty() { fail :no_vans }
  check_sites(region, sites)
  cover.assign(scorer, sites, edit covers)
}

fn check_sites(region: Region, sites: [Int]) fails Refusal {
  claim succeeds == region.has_sites(sites)

  for site in sites {
    if not 0 <= site < region.site_count { fail :unknown_site(site) }
  }
}
