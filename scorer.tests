fn region_of(site_count: Int, times: [Time], callouts: [u32]) -> Region {
  Region { site_count, times, callouts, target: 30, penalty: 4 }
}

test "the matrix has a row for each site" {
  times: List<Time> = [1, 2, 3, 4, 5, 6]
  callouts: List<u32> = [1, 1, 1]
  scorer = Scorer(region_of(2, times, callouts))
  expect scorer.times_from(0) == [1, 2, 3]
  expect scorer.times_from(1) == [4, 5, 6]
}

test "only the time past the target costs extra" {
  scorer = Scorer(region_of(1, [60], [10]))
  expect scorer.cost(0, 0) == 0
  expect scorer.cost(0, 30) == 300
  expect scorer.cost(0, 31) == 350
  expect scorer.cost(0, 60) == 1800
}

test "a region needs sites, areas and a whole matrix" {
  expect Scorer(region_of(each(0, -1), [], [1])) fails :empty_region
  expect Scorer(region_of(1, [], [])) fails :empty_region
  expect Scorer(region_of(each(1, 2, Int.max_value()), [1, 2, 3], [1, 1])) fails :wrong_matrix_size
}

test "a region is refused only once its worst score doesn't fit" {
  // The largest Int is 2^31 times this, and a little more.
  slowest = u32.max_value()
  times: List<Time> = [0, slowest]
  region = Region { site_count: 1, times, callouts: [1 << 31, 0], target: 0, penalty: 0 }
  expect Scorer(region).cost(0, slowest) == Int(slowest) << 31
  expect Scorer(Region { ..region, callouts: [1 << 31, 1] }) fails :score_too_large
  expect Scorer(Region { ..region, penalty: 1 }) fails :score_too_large
}

test "the busy share may be from 0 to 99" {
  times: List<Time> = [60]
  callouts: List<u32> = [10]
  region = region_of(1, times, callouts)
  expect Scorer(region).region.busy_share == 0
  expect Scorer(Region { ..region, busy_share: 99 }).region.busy_share == 99

  busy_share = each(-1, 100, Int.min_value(), Int.max_value())
  expect Scorer(Region { ..region, busy_share }) fails :busy_share_out_of_range
}
