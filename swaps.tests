import random
import ./gain { Outcome }
import ./plain { Sample, random_sample, road }

fn search(
  sample: Sample,
  forced: [Int],
  pinned: [Int] = [],
  max_swaps: Int? = none,
) -> (List<Int>, Outcome) {
  request = Request { van_count: forced.size, pinned, max_swaps }
  Search { sites, score, forced_score, swap_count, is_finished } =
    improve(Scorer(sample.region()), request, forced)
  expect forced_score == sample.score(forced)
  (sites, Outcome { score, swap_count, is_finished })
}

fn two_towns() -> Sample { road([0, 9, 11, 20], areas: [0, 20], callouts: [1, 2]) }

test "vans move out to where the callouts are" {
  expect search(two_towns(), [1, 2])
    == ([0, 3], Outcome { score: 0, swap_count: 2, is_finished: true })
}

test "a pinned van stays, however badly it's placed" {
  expect search(two_towns(), [1, 2], pinned: [1])
    == ([1, 3], Outcome { score: 9, swap_count: 1, is_finished: true })
}

test "a limited search makes the best swaps first, and says whether it finished" {
  expect search(two_towns(), [1, 2], max_swaps: 0)
    == ([1, 2], Outcome { score: 27, swap_count: 0, is_finished: false })
  expect search(two_towns(), [1, 2], max_swaps: 1)
    == ([1, 3], Outcome { score: 9, swap_count: 1, is_finished: false })
  expect search(two_towns(), [1, 2], max_swaps: 2).1.is_finished
}

test "a penalty for long waits draws a van toward a remote area" {
  sample = road([0, 10], areas: [0, 20], callouts: [3, 1])
  expect search(sample, [each(0, 1)]).0 == [0]
  expect search(Sample { ..sample, penalty: 3 }, [each(0, 1)]).0 == [1]
}

test "a van doesn't move to a site that's only as good" {
  site = each(0, 1)
  expect search(road([0, 10], areas: [5], callouts: [1]), [site]).0 == [site]
}

test "the search matches the plain version" (seed: u32) {
  var rng = random.new(seed)
  sample = random_sample(edit rng)
  forced = Set.of(sample.random_sites(1 + rng.below(6), edit rng)).keys()
  pinned = forced.filter(_ => rng.below(4) == 0)
  max_swaps: Int? = each(none, 0, 1, 2)
  expect search(sample, forced, pinned, max_swaps) == sample.search(pinned, forced, max_swaps)
}

test "a busy share draws a second van to a busy town" {
  sample = road([0, 1, 20], areas: [0, 20], callouts: [10, 1])
  expect search(sample, [0, 2]) == ([0, 2], Outcome { score: 0, swap_count: 0, is_finished: true })
  expect search(Sample { ..sample, busy_share: 25 }, [0, 2])
    == ([0, 1], Outcome { score: 21, swap_count: 1, is_finished: true })
}
