import random
import ./plain { Sample, random_sample, road }

test "the third van becomes the backup when either of the nearest two leaves" {
  sample = road([1, 2, 5, 9], areas: [0], callouts: [10])
  sites: List<Int> = [0, 1, 2, 3]
  expect Backups(Scorer(sample.region()), sites, sample.covers(sites)).totals_without
    == [50, 50, 20, 20]
}

test "the slowest time stands in for a backup that has left" {
  sample = road([1, 2, 9], areas: [0], callouts: [10])
  expect Backups(Scorer(sample.region()), [0, 1], sample.covers([0, 1])).totals_without == [90, 90]
}

test "the scores after each move match the plain version" (seed: u32) {
  var rng = random.new(seed)
  sample = Sample { ..random_sample(edit rng), busy_share: 1 + rng.below(99) }
  sites = sample.random_sites(1 + rng.below(6), edit rng)
  site = rng.below(sample.site_count)

  scorer = Scorer(sample.region())
  covers = sample.covers(sites)
  backups = Backups(scorer, sites, covers)
  others = List.filled_by(sites.size, van => sites[..van] + sites[van + 1..])
  firsts = others.map(rest => sample.total(rest, rank: 0))
  for van, score in backups.scores_if_moved(scorer, sites, covers, firsts, site) {
    expect backups.totals_without[van] == sample.total(others[van], rank: 1)
    expect score == sample.score(others[van] + [site])
  }
}
