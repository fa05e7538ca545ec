import random
import ./calls { assessment, placement, vans }
import ./cover { Cover }
import ./figures { Figures }
import ./plain { Sample, matrix, random_sample, road }
import ./standby { assess, place_vans }

test "an assessment that makes no sense is refused" {
  sample = road([0, 10], areas: [4, 15], callouts: [1, 2])
  expect assessment(sample, []) fails :no_vans
  expect assessment(sample, [0, 2]) fails :unknown_site(2)
  expect assessment(sample, [-1]) fails :unknown_site(-1)
}

test "a request that can't be met is refused, and changes nothing" {
  sample = road([0, 10, 20], areas: [4, 15], callouts: [1, 2])
  expect placement(sample, vans(each(0, -1)), [0]) fails :no_vans
  expect placement(sample, vans(4), [0]) fails :more_vans_than_sites
  expect placement(sample, vans(2, pinned: [0, 1, 2]), [0]) fails :more_pins_than_vans
  expect placement(sample, vans(2, pinned: [3]), [0]) fails :unknown_site(3)
  expect placement(sample, vans(2, max_swaps: -1), [0]) fails :negative_max_swaps
  expect placement(sample, vans(2), [0, -1]) fails :unknown_site(-1)
}

test "a least gain may be from 0 to 10,000" {
  sample = road([0, 10], areas: [4], callouts: [1])
  expect placement(sample, vans(1, least_gain: each(0, 10_000)), [0]).sites == [0]

  out_of_range = vans(1, least_gain: each(-1, 10_001))
  expect placement(sample, out_of_range, [1]) fails :least_gain_out_of_range
}

test "both calls need a place for each area's cover" {
  sample = road([0, 10], areas: [4, 15], callouts: [1, 2])
  region = sample.region()
  blanks = List.filled(each(0, 1, 3), Cover.blank())
  var sites: List<Int> = [0], covers = copy blanks, figures = Figures {}
  expect place_vans(region, vans(1), edit sites, edit covers, edit figures) fails :wrong_cover_size
  expect assess(region, [0], edit covers, edit figures) fails :wrong_cover_size
  expect sites == [0] and covers == blanks and figures == Figures {}
}

test "no van is placed on a forecast of all zeros" {
  two_areas = matrix([[5, 60], [6, 60], [60, 5]], [0, 0])
  expect placement(two_areas, vans(2, pinned: [1]), [2, 0]) fails :no_callouts
  expect placement(two_areas, vans(2), [2, 0]) fails :no_callouts
  expect placement(road([0, 10, 20], areas: [0], callouts: [0]), vans(2), [2, 1]) fails :no_callouts
}

test "a region with no areas is refused for that, and not for its callouts" {
  expect placement(matrix([[]], []), vans(1), [0]) fails :empty_region
}

test "a site whose times were never filled in is refused, even if no van is there" {
  sample = matrix([[5, 60], [60, 5], [0, 0]], [100, 100])
  expect placement(sample, vans(2), [0, 1]) fails :site_without_times(2)
  expect assessment(sample, [0, 1]) fails :site_without_times(2)
}

test "a wrong request is named before missing callouts, and those before missing times" {
  sample = matrix([[5, 60], [0, 0], [0, 0]], [0, 0])
  expect placement(sample, vans(1, pinned: [3]), [0]) fails :unknown_site(3)
  expect placement(sample, vans(1), [0]) fails :no_callouts
  expect assessment(sample, [0]) fails :site_without_times(1)
  expect placement(Sample { ..sample, callouts: [1, 1] }, vans(1), [0]) fails :site_without_times(1)
}

test "a random region is refused for each gap in its data" (seed: u32) {
  var rng = random.new(seed)

  // Most samples have no gap, so each seed draws several.
  for _ in 0..10 {
    var sample = random_sample(edit rng)
    request = vans(1 + rng.below(sample.site_count))
    sites = sample.random_sites(1 + rng.below(3), edit rng)
    for site in sample.sites_without_times() {
      with_callouts = Sample { ..sample, callouts: List.filled(sample.callouts.size, u32(1)) }
      expect placement(with_callouts, request, sites) fails Refusal.site_without_times(site)
      expect assessment(sample, sites) fails Refusal.site_without_times(site)
      sample.fill_in_one_time(site, edit rng)
    }

    current = sample.random_sites(rng.below(4), edit rng)
    if sample.callouts.max() == 0 {
      expect placement(sample, request, current) fails :no_callouts
    }
  }
}
