// Shares the region's callouts among the vans, in whole numbers that add up exactly.

import ./cover { Cover }
import ./region { Region }
import ./scorer { Scorer }

// A van's exact share of the callouts in the first few areas, in hundredths of a callout.
pub spec fn share(region: Region, covers: [Cover], van: Int, area_count: Int) -> Int {
  require area_count <= covers.size

  range_list(0, area_count).sum(area => {
    Int(region.callouts.get(area) else 0) * percent_for(van, covers[area], region.busy_share)
  })
}

spec fn percent_for(van: Int, cover: Cover, busy_share: Int) -> Int {
  backup = cover.backup else return 100
  if van == cover.first.van { 100 - busy_share } else if van == backup.van { busy_share } else { 0 }
}

// No callout is lost or counted twice, and each van is less than one from its exact share.
pub spec fn are_fair(workloads: [Int], region: Region, covers: [Cover]) -> Bool {
  workloads.sum() == region.total_callouts(region.callouts.size)
    and every van, workload in workloads {
      -100 < 100 * workload - share(region, covers, van, covers.size) < 100
    }
}

// A van that was rounded up had a larger fraction than any that wasn't, or the same and is earlier.
pub spec fn favor_largest_fractions(workloads: [Int], region: Region, covers: [Cover]) -> Bool {
  every up in 0..workloads.size {
    every down in 0..workloads.size {
      up_share = share(region, covers, up, covers.size)
      down_share = share(region, covers, down, covers.size)
      if 100 * workloads[up] > up_share and 100 * workloads[down] <= down_share {
        (down_share % 100, up) < (up_share % 100, down)
      }
    }
  }
}

// Returns each van's expected callouts.
pub fn of(scorer: Scorer, sites: [Int], covers: [Cover]) -> List<Int> {
  spec region = scorer.region

  proved require cover.all_right(covers, region, sites)
  claim result.size == sites.size
  claim are_fair(result, region, covers) and favor_largest_fractions(result, region, covers)

  rounded(exact_shares(scorer, sites, covers), scorer.total_callouts)
}

fn exact_shares(scorer: Scorer, sites: [Int], covers: [Cover]) -> List<i128> {
  spec region = scorer.region

  proved require cover.all_right(covers, region, sites)
  claim result.size == sites.size and result.sum() == 100 * scorer.total_callouts
  claim every van, exact in result {
    exact == share(region, covers, van, covers.size) and 0 <= exact <= 100 * scorer.total_callouts
  }

  var shares = List.filled(sites.size, i128(0))
  for area, cover in covers {
    invariant shares.sum() == 100 * region.total_callouts(area)
    invariant every van, exact in shares {
      exact == share(region, covers, van, area) and 0 <= exact <= 100 * region.total_callouts(area)
    }

    callouts = Int(scorer.region.callouts[area])
    passed_on = callouts * scorer.region.busy_share
    shares[cover.first.van] += 100 * callouts - passed_on

    // A lone van has nobody to pass its callouts to.
    shares[cover.backup?.van else cover.first.van] += passed_on
  }

  shares
}

// Rounds each share down, and hands out what's left of the total by the largest fraction lost.
fn rounded(hundredths: [i128], total: Int) -> List<Int> {
  proved require hundredths.sum() == 100 * total
  proved require every exact in hundredths { 0 <= exact <= 100 * total }
  claim result.size == hundredths.size and result.sum() == total
  claim every van, whole in result { -100 < 100 * whole - hundredths[van] < 100 }
  claim every up in 0..result.size {
    every down in 0..result.size {
      if 100 * result[up] > hundredths[up] and 100 * result[down] <= hundredths[down] {
        (hundredths[down] % 100, up) < (hundredths[up] % 100, down)
      }
    }
  }

  var wholes = hundredths.map(exact => Int(exact / 100))
  var lost = hundredths.map(exact => Int(exact % 100))
  var left_over = total - wholes.sum()
  prove hundredths.sum() == 100 * wholes.sum() + lost.sum()
  while left_over > 0 {
    invariant wholes.size == hundredths.size and lost.size == hundredths.size
    invariant left_over >= 0 and wholes.sum() + left_over == total and lost.sum() == 100 * left_over
    invariant every van, whole in wholes {
      whole >= 0 and 100 * whole + lost[van] == hundredths[van] and -100 < lost[van] < 100
    }

    // A van that has been rounded up has lost less than nothing, so it isn't picked again.
    invariant every up in 0..lost.size {
      every down in 0..lost.size {
        if lost[up] < 0 and lost[down] >= 0 { (lost[down], up) < (lost[up] + 100, down) }
      }
    }

    van = lost.find_max_by(fraction => fraction) else never
    prove lost[van] > 0
    wholes[van] += 1
    lost[van] -= 100
    left_over -= 1
  }

  wholes
}
