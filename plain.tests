// A slow, obvious reading of the spec, and regions to try it on. It calls none of the library.

import random
import ./cover { Cover, Responder, Strength }
import ./figures { Figures }
import ./gain { Outcome }
import ./region { Region }

// Owns the lists that a Region borrows.
pub data Sample {
  site_count: Int,
  times: List<u32>,
  callouts: List<u32>,
  target: u32,
  penalty: u16,
  busy_share: Int = 0,
}

pub fn Sample.region(self) -> Region {
  Region {
    site_count: @site_count,
    times: @times,
    callouts: @callouts,
    target: @target,
    penalty: @penalty,
    busy_share: @busy_share,
  }
}

// Sites and areas at these distances along one road.
pub fn road(
  sites: [Int],
  areas: [Int],
  callouts: [u32],
  target: u32 = 10,
  penalty: u16 = 0,
) -> Sample {
  times = sites.flat_map(site => areas.map(area => u32((site - area).abs())))
  Sample { site_count: sites.size, times, callouts, target, penalty }
}

// A row of times for each site, with a target of 15.
pub fn matrix(rows: [List<u32>], callouts: [u32]) -> Sample {
  Sample {
    site_count: rows.size,
    times: rows.flat_map(row => row),
    callouts,
    target: 15,
    penalty: 0,
  }
}

// Narrow ranges of times make ties, and the widest makes scores that need nearly 64 bits.
pub fn random_sample(edit rng: random.Rng) -> Sample {
  site_count = 1 + rng.below(10)
  area_count = 1 + rng.below(14)
  span = [1, 3, 100, 100, 1 << 32][rng.below(5)]
  Sample {
    site_count,
    times: List.filled_by(site_count * area_count, _ => u32(rng.below(span))),
    callouts: List.filled_by(area_count, _ => u32([0, 1, 2, 7, 2000][rng.below(5)])),
    target: u32(rng.below(span)),
    penalty: u16([0, 1, 5, 65535][rng.below(4)]),
    busy_share: [0, 0, 1, 50, 99, rng.below(100)][rng.below(6)],
  }
}

// Draws a sample, and fills in just one time for each site that has none.
pub fn assessable_sample(edit rng: random.Rng) -> Sample {
  var sample = random_sample(edit rng)
  for site in sample.sites_without_times() { sample.fill_in_one_time(site, edit rng) }
  sample
}

// This also gives the sample one callout if it has none.
pub fn placeable_sample(edit rng: random.Rng) -> Sample {
  var sample = assessable_sample(edit rng)
  if sample.callouts.max() == 0 { sample.callouts[rng.below(sample.callouts.size)] = 1 }
  sample
}

pub fn Sample.sites_without_times(self) -> List<Int> {
  area_count = @callouts.size
  List
    .filled_by(@site_count, site => site)
    .filter(site => area_count > 1 and @times[site * area_count..][..area_count].max() == 0)
}

pub fn Sample.fill_in_one_time(edit self, site: Int, edit rng: random.Rng) {
  @times[site * @callouts.size + rng.below(@callouts.size)] = 1
}

// The same site may come up more than once.
pub fn Sample.random_sites(self, count: Int, edit rng: random.Rng) -> List<Int> {
  List.filled_by(count, _ => rng.below(@site_count))
}

pub fn Sample.blank_covers(self) -> List<Cover> {
  List.filled(@callouts.size, Cover {
    first: Responder { van: -1, time: 0 },
    backup: none,
    strength: :late,
  })
}

fn Sample.nearest_first(self, sites: [Int], area: Int) -> List<Responder> {
  vans = List.filled_by(sites.size, van => Responder {
    van,
    time: @times[sites[van] * @callouts.size + area],
  })

  vans.sorted_by(responder => responder.time)
}

pub fn Sample.covers(self, sites: [Int]) -> List<Cover> {
  List.filled_by(@callouts.size, area => {
    vans = @nearest_first(sites, area)
    on_time = vans.count(responder => responder.time <= @target)
    strength = [Strength.late, Strength.single, Strength.backed_up][min(on_time, 2)]
    Cover { first: vans[0], backup: vans.get(1), strength }
  })
}

pub fn Sample.figures(self, sites: [Int]) -> Figures {
  var late = 0, single = 0, hundredths = List.filled(sites.size, 0)
  for area, cover in @covers(sites) {
    if cover.strength == :late { late += @callouts[area] }
    if cover.strength == :single { single += @callouts[area] }
    if cover.backup is some(backup) {
      hundredths[cover.first.van] += (100 - @busy_share) * @callouts[area]
      hundredths[backup.van] += @busy_share * @callouts[area]
    } else {
      hundredths[0] += 100 * Int(@callouts[area])
    }
  }

  var workloads = hundredths.map(exact => exact / 100)
  left_over = @callouts.sum(callouts => Int(callouts)) - workloads.sum()
  queue = List.filled_by(sites.size, van => van).sorted_by(van => -(hundredths[van] % 100))
  for van in queue[..left_over] { workloads[van] += 1 }

  Figures { workloads, late_callouts: late + single * @busy_share / 100 }
}

// The cost if every callout went to its first van, which has rank 0, or to its backup.
pub fn Sample.total(self, sites: [Int], rank: Int) -> Int {
  slowest = @times.max() else panic("the matrix is empty")
  var total = 0
  for area, callouts in @callouts {
    wait = Int(@nearest_first(sites, area).get(rank)?.time else slowest)
    total += wait * callouts
    if wait > @target { total += (wait - @target) * @penalty * callouts }
  }

  total
}

pub fn Sample.score(self, sites: [Int]) -> Int {
  first = i128(@total(sites, rank: 0))
  backup = i128(@total(sites, rank: 1))
  Int(((100 - @busy_share) * first + @busy_share * backup) / 100)
}

// The callouts in areas with at least two vans within the target.
fn Sample.backed_up(self, sites: [Int]) -> Int {
  var total = 0
  for area, callouts in @callouts {
    if @nearest_first(sites, area).count(van => van.time <= @target) >= 2 { total += callouts }
  }

  total
}

pub fn Sample.free_sites(self, sites: [Int]) -> List<Int> {
  List.filled_by(@site_count, site => site).filter(site => not sites.has(site))
}

pub fn Sample.forced_sites(self, van_count: Int, pinned: [Int], current: [Int]) -> List<Int> {
  var sites = List<Int>()
  for site in current + pinned { sites.push_unique(site) }
  while sites.size != van_count {
    plans = if sites.size < van_count {
      @free_sites(sites).map(site => sites + [site])
    } else {
      sites.filter(site => not pinned.has(site)).map(gone => sites.filter(site => site != gone))
    }

    sites =
      plans.min_by(plan => (@score(plan), -@backed_up(plan))) else panic("the request can't be met")
  }

  sites
}

// Each van in turn trades for its current site, if that's chosen and no earlier van shares it.
pub fn in_van_order(current: [Int], take sites: List<Int>) -> List<Int> {
  for van, site in current.first_items(sites.size) {
    if current.find(site) == van and sites.find(site) is some(other) { sites.swap(van, other) }
  }

  sites
}

// Scores every swap from scratch, and returns the best plan if it beats this one.
pub fn Sample.after_best_swap(self, pinned: [Int], sites: [Int]) -> List<Int>? {
  var plans = List<List<Int>>()
  for free in @free_sites(sites) {
    for gone in sites.filter(site => not pinned.has(site)) {
      plans.push(sites.map(site => if site == gone { free } else { site }))
    }
  }

  best = try plans.min_by(plan => @score(plan))
  if @score(best) < @score(sites) { best } else { none }
}

// Makes the best swap until none helps or the limit is reached.
pub fn Sample.search(self, pinned: [Int], forced: [Int], max_swaps: Int?) -> (List<Int>, Outcome) {
  var sites = copy forced, swap_count = 0
  while @after_best_swap(pinned, sites) is some(better) and max_swaps != swap_count {
    sites = better
    swap_count += 1
  }

  is_finished = @after_best_swap(pinned, sites) is none
  (sites, Outcome { score: @score(sites), swap_count, is_finished })
}

// Takes the sites with a swap limit of 0 and the answer with no least gain, and returns the answer
// with it.
pub fn Sample.after_least_gain(
  self,
  least_gain: Int,
  current: [Int],
  forced: [Int],
  answer: (List<Int>, Outcome),
) -> (List<Int>, Outcome) {
  (sites, outcome) = answer
  if current.is_empty() or outcome.swap_count == 0 { return answer }

  score = @score(forced)
  if 10_000 * i128(score - @score(sites)) >= least_gain * i128(score) { return answer }
  (forced, Outcome { score, swap_count: 0, is_finished: false, is_held_back: true })
}
