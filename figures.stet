// Works out from each area's cover how the callouts are expected to be answered.

import ./cover { Cover }
import ./region { Region }
import ./scorer { Scorer }
import ./workloads

pub data Figures {
  // Each van's expected callouts, in the vans' order.
  workloads: List<Int> = [],
  // How many callouts are expected to wait longer than the target.
  late_callouts: Int = 0,
}

pub spec fn Figures.are_right(self, region: Region, sites: [Int], covers: [Cover]) -> Bool {
  @workloads.size == sites.size
    and workloads.are_fair(@workloads, region, covers)
    and workloads.favor_largest_fractions(@workloads, region, covers)
    and @late_callouts == late_hundredths(region, sites, region.callouts.size) / 100
}

// The late callouts in the first few areas, before they're rounded.
spec fn late_hundredths(region: Region, sites: [Int], area_count: Int) -> Int {
  range_list(0, area_count).sum(area => {
    callouts = Int(region.callouts.get(area) else 0)
    match region.vans_in_time(sites, area) {
      0 => callouts * 100
      1 => callouts * region.busy_share
      else => 0
    }
  })
}

pub fn Figures.new(scorer: Scorer, sites: [Int], covers: [Cover]) -> Figures {
  proved require cover.all_right(covers, scorer.region, sites)
  claim result.are_right(scorer.region, sites, covers)

  Figures {
    workloads: workloads.of(scorer, sites, covers),
    late_callouts: late_callouts(scorer, sites, covers),
  }
}

fn late_callouts(scorer: Scorer, sites: [Int], covers: [Cover]) -> Int {
  spec region = scorer.region

  proved require cover.all_right(covers, region, sites)
  claim result == late_hundredths(region, sites, covers.size) / 100

  var hundredths = i128(0)
  for area, cover in covers {
    invariant hundredths == late_hundredths(region, sites, area)
    invariant 0 <= hundredths <= 100 * region.total_callouts(area)

    percent = match cover.strength {
      :late => 100
      :single => scorer.region.busy_share
      :backed_up => 0
    }

    hundredths += percent * scorer.region.callouts[area]
  }

  Int(hundredths / 100)
}
