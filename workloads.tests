import random
import ./plain { Sample, random_sample, road }

fn workloads_of(sample: Sample, sites: [Int]) -> List<Int> {
  of(Scorer(sample.region()), sites, sample.covers(sites))
}

test "the backup gets the busy share of an area's callouts" {
  sample = road([0, 10, 50], areas: [0, 50], callouts: [100, 20])
  expect workloads_of(sample, [0, 1, 2]) == [100, 0, 20]
  expect workloads_of(Sample { ..sample, busy_share: 25 }, [0, 1, 2]) == [75, 30, 15]
}

test "a lone van gets every callout" {
  sample = road([0], areas: [0, 50], callouts: [100, 21])
  expect workloads_of(Sample { ..sample, busy_share: each(0, 25, 99) }, [0]) == [121]
}

test "callouts that are left over go to the largest fractions, and then to the earlier vans" {
  expect rounded([130, 290, 80], 5) == [1, 3, 1]
  expect rounded([100, 50, 250, 50, 50], 5) == [1, 1, 3, 0, 0]
}

test "a share may need more than 64 bits before it's rounded" {
  total = Int.max_value()
  expect rounded([i128(total) * 100 - 40, 40], total) == [total, 0]
}

test "the workloads match the plain version, and add up to the callouts" (seed: u32) {
  var rng = random.new(seed)
  sample = Sample { ..random_sample(edit rng), busy_share: rng.below(100) }
  sites = sample.random_sites(1 + rng.below(8), edit rng)
  expect workloads_of(sample, sites) == sample.figures(sites).workloads
  expect workloads_of(sample, sites).sum() == sample.callouts.sum(callouts => Int(callouts))
}
