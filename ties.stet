// Ranks the sites to add or give up: by score, then by the callouts backed up, and then by order.

import ./method
import ./region { Region }
import ./scorer { Scorer }

// A step's choices are numbers: that of the site to add, or of the van whose site is given up.
pub type Step = add | give_up

// The score, the negated callouts that are backed up, and the choice. The lowest rank is the best.
type Rank = (Int, Int, Int)

// Keeps the best of the choices that it's offered for one step. Its work is inline so that each
// caller's loop is compiled for its own step, which is quicker when there are few areas.
pub type Ranking {
  pub readonly scorer: Scorer,
  pub readonly sites: [Int],
  pub readonly step: Step,
  vans_in_time: List<Int>,
  best: Rank? = none,
}
  claim @scorer.region.has_sites(@sites) and are_counts(@vans_in_time, @scorer.region, @sites)
  claim if @best is some(rank) {
    @step.has_choice(@scorer.region, @sites, rank.2)
      and rank == method.rank(@scorer.region, @step.sites_after(@sites, rank.2), rank.2)
  }

pub inline fn Ranking.new(scorer: Scorer, sites: [Int], step: Step) -> Ranking {
  proved require scorer.region.has_sites(sites)

  Ranking { scorer, sites, step, vans_in_time: vans_in_time(scorer, sites) }
}

// Takes a choice, and the score that it would leave.
pub inline fn Ranking.offer(edit self, choice: Int, score: Int) {
  proved require @step.has_choice(@scorer.region, @sites, choice)
  proved require score == @scorer.region.score(@step.sites_after(@sites, choice))

  // Counting backup takes a pass over the areas, so it's skipped for a choice that can't win.
  if @best is some((best_score, _, _)) and best_score < score { return }
  rank = (score, -@backed_up_after(choice), choice)
  if @best is some(best) and best < rank { return }
  @best = rank
}

pub fn Ranking.best_choice(self) -> Int? {
  (_, _, choice) = try @best
  choice
}

// Returns the callouts that are backed up once this choice is made.
inline fn Ranking.backed_up_after(self, choice: Int) -> Int {
  spec region = @scorer.region

  proved require @step.has_choice(region, @sites, choice)
  claim result >= 0 and result == region.backed_up(@step.sites_after(@sites, choice))

  (site, change) = match @step {
    :add => (choice, 1)
    :give_up => (@sites[choice], -1)
  }

  var total = 0
  for area, time in @scorer.times_from(site) {
    invariant total == region.backed_up_subtotal(@step.sites_after(@sites, choice), area)
    invariant 0 <= total <= region.total_callouts(area)

    count = @vans_in_time[area] + (if time <= @scorer.region.target { change } else { 0 })
    if count >= 2 { total += @scorer.region.callouts[area] }
  }

  total
}

// Returns, for each area, how many of the sites are within the target.
inline fn vans_in_time(scorer: Scorer, sites: [Int]) -> List<Int> {
  proved require scorer.region.has_sites(sites)
  claim are_counts(result, scorer.region, sites)

  var counts = List.filled(scorer.region.callouts.size, 0)
  for site in sites {
    for area, time in scorer.times_from(site) { counts[area] += Int(time <= scorer.region.target) }
  }

  counts
}

spec fn are_counts(counts: [Int], region: Region, sites: [Int]) -> Bool {
  counts.size == region.callouts.size
    and every area, count in counts { count == region.vans_in_time(sites, area) }
}

pub spec fn Step.has_choice(self, region: Region, sites: [Int], choice: Int) -> Bool {
  match self {
    :add => 0 <= choice < region.site_count
    :give_up => 0 <= choice < sites.size
  }
}

pub spec fn Step.sites_after(self, sites: [Int], choice: Int) -> [Int] {
  require self is :add or 0 <= choice < sites.size

  match self {
    :add => sites + [choice]
    :give_up => sites.without(choice)
  }
}
