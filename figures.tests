import ./plain { Sample, road }

fn figures_of(sample: Sample, sites: [Int]) -> Figures {
  Figures(Scorer(sample.region()), sites, sample.covers(sites))
}

test "all callouts are late with no van in time, and the busy share of them with just one" {
  sample = road([0, 10], areas: [5, 20, 21], callouts: [1000, 200, 7])
  expect figures_of(sample, [0, 1]).late_callouts == 7
  expect figures_of(Sample { ..sample, busy_share: 25 }, [0, 1]).late_callouts == 7 + 50
  expect figures_of(Sample { ..sample, busy_share: 25 }, [1, 1]).late_callouts == 7
}

test "late callouts are rounded down once, and not for each area" {
  sample = road([0], areas: [1, 2, 3], callouts: [1, 1, 1])
  expect figures_of(Sample { ..sample, busy_share: 90 }, [0]).late_callouts == 2
}
