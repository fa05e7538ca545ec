import random
import ./plain { Sample, random_sample, road }

fn forced(sample: Sample, van_count: Int, pinned: [Int], current: [Int]) -> List<Int> {
  forced_sites(Scorer(sample.region()), Request { van_count, pinned }, current)
}

// Each town has a site, and the last town is the busiest.
fn three_towns() -> Sample { road([0, 10, 20], areas: [0, 10, 20], callouts: [3, 2, 4]) }

test "each new van goes where it helps most" {
  expect forced(three_towns(), 3, pinned: [], current: []) == [1, 2, 0]
  expect forced(three_towns(), 2, pinned: [2, 2], current: []) == [2, 0]
}

test "two vans at one site are spread out" {
  expect forced(three_towns(), 2, pinned: [], current: [0, 0]) == [0, 2]
}

test "the unpinned site that's missed least is given up" {
  expect forced(three_towns(), 2, pinned: [], current: [0, 1, 2]) == [0, 2]
  expect forced(three_towns(), 2, pinned: [1], current: [0, 2]) == [2, 1]
}

test "the forced sites match the plain version" (seed: u32) {
  var rng = random.new(seed)
  sample = random_sample(edit rng)
  van_count = 1 + rng.below(sample.site_count)
  pinned = sample.random_sites(rng.below(van_count + 1), edit rng)
  current = sample.random_sites(rng.below(sample.site_count + 2), edit rng)
  expect forced(sample, van_count, pinned, current)
    == sample.forced_sites(van_count, pinned, current)
}

test "sites whose scores round to the same number tie" {
  // With site 0, site 1 scores 2.7 and site 2 scores 2.6.
  sample = Sample { ..road([2, 9, 8], areas: [0], callouts: [1]), busy_share: 10 }
  expect forced(sample, 2, pinned: [0], current: []) == [0, 1]
  expect forced(sample, 2, pinned: [0], current: [0, 2, 1]) == [0, 1]
}

test "backup settles a tie that comes from rounding" {
  sample = Sample { ..road([2, 9, 8], areas: [0], callouts: [1], target: 8), busy_share: 10 }
  expect forced(sample, 2, pinned: [0], current: []) == [0, 2]
  expect forced(sample, 2, pinned: [0], current: [0, 2, 1]) == [0, 2]
}
