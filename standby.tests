// Tests the answers of both exports, by topic. Refusals are in refusal.tests.

import random
import ./calls { assessment, finished, held_back, placement, sites_and_outcome, stopped, vans }
import ./cover { Responder }
import ./plain { Sample, assessable_sample, in_van_order, matrix, placeable_sample, road }

// Sites 0 and 1 are in the first town, and site 2 is in the second.
fn two_towns(callouts: [u32]) -> Sample { matrix([[5, 60], [6, 60], [60, 5]], callouts) }

// Three towns are far apart. Sites 0 to 2 are on their edges, and sites 3 to 5 are in their
// centers.
fn far_towns() -> Sample {
  road([0, 50, 100, 2, 52, 102], areas: [2, 52, 102], callouts: [1, 2, 3])
}

// Site 1 is only a little better than site 0, and site 3 is no use.
fn small_gain() -> Sample {
  matrix([[200, 900], [199, 900], [900, 10], [900, 900]], [1, 1])
}

// Assessing

test "an assessment gives each area's two nearest vans, and shows where cover is weak" {
  sample = road([0, 10, 50], areas: [4, 15, 30], callouts: [1, 2, 3], penalty: 2)
  answer = assessment(sample, [1, 0])
  expect answer.score == 4 + 2 * 5 + 3 * (20 + 2 * 10)
  expect answer.covers[0].first == Responder { van: 1, time: 4 }
  expect answer.covers[0].backup == Responder { van: 0, time: 6 }
  expect answer.covers.map(area => area.strength) == [:backed_up, :single, :late]
}

test "a lone van has no backup, and two at one site back each other up" {
  sample = road([0], areas: [10], callouts: [1])
  first = Responder { van: 0, time: 10 }
  expect assessment(sample, [0]).covers == [Cover { first, backup: none, strength: :single }]
  expect assessment(sample, [0, 0]).covers
    == [Cover { first, backup: Responder { van: 1, time: 10 }, strength: :backed_up }]
}

test "of vans that are equally near, the earlier is first and the next is the backup" {
  answer = assessment(road([0, 10, 20], areas: [5], callouts: [1]), [2, 1, 0, 1])
  expect answer.covers[0].first == Responder { van: 1, time: 5 }
  expect answer.covers[0].backup == Responder { van: 2, time: 5 }
}

test "an assessment matches the plain version" (seed: u32) {
  var rng = random.new(seed)
  sample = assessable_sample(edit rng)
  sites = sample.random_sites(1 + rng.below(5), edit rng)
  answer = assessment(sample, sites)
  expect answer.score == sample.score(sites)
  expect answer.covers == sample.covers(sites)
  expect answer.figures == sample.figures(sites)
}

// Whole placements

test "a better score can mean more late callouts, unless the penalty is high enough" {
  sample = matrix([[15, 15], [2, 60]], [110, 10])
  low = placement(Sample { ..sample, penalty: 2 }, vans(1), [0])
  expect (low.sites, low.outcome, low.figures.late_callouts) == ([1], finished(1720, swaps: 1), 10)
  high = placement(Sample { ..sample, penalty: 3 }, vans(1), [0])
  expect (high.sites, high.outcome, high.figures.late_callouts)
    == ([0], finished(1800, swaps: 0), 0)
}

test "a finished plan can be worse than one from other sites" {
  sample = matrix([[2, 2, 9, 9], [9, 9, 2, 2], [1, 9, 1, 9], [9, 1, 9, 1]], [1, 1, 1, 1])
  expect sites_and_outcome(sample, vans(2), [0, 1]) == ([0, 1], finished(8, swaps: 0))
  expect sites_and_outcome(sample, vans(2), []) == ([2, 3], finished(4, swaps: 0))
}

test "a placement keeps every rule, from any start" (seed: u32) {
  var rng = random.new(seed)
  sample = placeable_sample(edit rng)
  van_count = 1 + rng.below(sample.site_count)
  pinned = sample.random_sites(rng.below(van_count + 1), edit rng)
  current = sample.random_sites(rng.below(sample.site_count + 2), edit rng)
  max_swaps: Int? = if rng.below(2) == 0 { none } else { rng.below(3) }

  answer = placement(sample, vans(van_count, pinned, max_swaps), current)
  (sites, outcome) = (answer.sites, answer.outcome)
  expect sites.size == van_count and Set.of(sites).size == van_count
  expect pinned.all(pin => sites.has(pin))
  expect answer.covers == sample.covers(sites)
  expect answer.figures == sample.figures(sites)
  expect outcome.score == sample.score(sites)
  expect outcome.is_finished == (sample.after_best_swap(pinned, sites) is none)
  expect outcome.is_finished or max_swaps == outcome.swap_count
  if current.size > 0 and Set.of(current + pinned).size <= van_count {
    expect outcome.score <= sample.score(Set.of(current).keys())
    if sample.busy_share == 0 { expect outcome.score <= sample.score(current) }
  }

  for site in sites {
    if current.find(site) is some(van) and van < van_count { expect sites[van] == site }
  }
}

test "a whole placement matches the plain version" (seed: u32) {
  var rng = random.new(seed)
  sample = placeable_sample(edit rng)

  // Few vans and fewer pins leave room for several swaps.
  van_count = 1 + rng.below(sample.site_count.ceil_div(each(1, 2)))
  pinned = sample.random_sites(rng.below(van_count.ceil_div(2) + 1), edit rng)
  current = sample.random_sites(each(0, van_count - 1, van_count, van_count + 2), edit rng)

  forced = in_van_order(current, sample.forced_sites(van_count, pinned, current))
  limits: List<Int?> = [none, 0, 1, 2]
  for max_swaps in limits {
    (sites, outcome) = sample.search(pinned, forced, max_swaps)
    answer = (in_van_order(current, sites), outcome)
    expect sites_and_outcome(sample, vans(van_count, pinned, max_swaps), current) == answer

    for least_gain in [1, rng.below(10_001), 10_000] {
      expect sites_and_outcome(sample, vans(van_count, pinned, max_swaps, least_gain), current)
        == sample.after_least_gain(least_gain, current, forced, answer)
    }
  }
}

// Forced moves

test "adding or giving up a site isn't a swap, and a later swap can undo it" {
  // The middle site is best for one van, but not for two.
  sample = road([0, 10, 20], areas: [0, 10, 20], callouts: [3, 2, 4])
  expect sites_and_outcome(sample, vans(2, max_swaps: 0), []) == ([1, 2], stopped(30, swaps: 0))
  expect sites_and_outcome(sample, vans(2), []) == ([0, 2], finished(20, swaps: 1))

  expect sites_and_outcome(sample, vans(1, max_swaps: 0), [0, 1, 2]) == ([2], stopped(80, swaps: 0))
  expect sites_and_outcome(sample, vans(1), [0, 1, 2]) == ([1], finished(70, swaps: 1))
}

test "a new pin gets a van even if that makes the score worse" {
  sample = road([0, 50], areas: [0], callouts: [1])
  expect placement(sample, vans(1, pinned: [1, 1]), [0]).sites == [1]
}

// Ties between sites to add or give up

test "a spare van goes where it gives backup, but no van is swapped for that" {
  sample = matrix([[5], [90], [6]], [100])
  expect sites_and_outcome(sample, vans(2), []) == ([0, 2], finished(500, swaps: 0))
  expect sites_and_outcome(sample, vans(2), [0, 2, 1]) == ([0, 2], finished(500, swaps: 0))
  expect sites_and_outcome(sample, vans(2), [0, 1]) == ([0, 1], finished(500, swaps: 0))
}

test "backup is counted in callouts, and if that ties too, the lower site is added" {
  rows: List<List<u32>> = [[5, 5], [90, 90], [6, 40], [40, 15]]
  (uneven, even) = (matrix(rows, [10, 11]), matrix(rows, [10, 10]))
  expect sites_and_outcome(uneven, vans(2), [0]) == ([0, 3], finished(105, swaps: 0))
  expect sites_and_outcome(even, vans(2), [0]) == ([0, 2], finished(100, swaps: 0))
}

test "if backup ties too, the earlier van's site is given up" {
  sample = matrix([[5], [90], [6], [7]], [100])
  outcome = finished(500, swaps: 0)
  expect sites_and_outcome(sample, vans(2), [3, 2, 0]) == ([0, 2], outcome)
  expect sites_and_outcome(sample, vans(2), [2, 3, 0]) == ([0, 3], outcome)
  expect sites_and_outcome(sample, vans(2, pinned: [1]), [2, 3, 0]) == ([0, 1], outcome)
}

test "the score comes before backup" {
  sample = matrix([[5, 40], [90, 39], [6, 90]], [100, 1])
  expect sites_and_outcome(sample, vans(2), [0]) == ([0, 1], finished(539, swaps: 0))
}

test "no other site to add or give up scores better, or ties with more backup" (seed: u32) {
  var rng = random.new(seed)
  sample = placeable_sample(edit rng)
  current = Set.of(sample.random_sites(1 + rng.below(6), edit rng)).keys()
  pinned = current[..rng.below(2)]
  choices = if each(true, false) {
    sample.free_sites(current).map(site => current + [site])
  } else {
    current[pinned.size..].map(gone => current.filter(site => site != gone))
  }

  van_count = choices.first()?.size else return
  if van_count == 0 { return }
  sites = placement(sample, vans(van_count, pinned, max_swaps: 0), current).sites
  chosen = assessment(sample, sites)
  for choice in choices {
    other = assessment(sample, choice)
    expect chosen.score <= other.score
    if chosen.score == other.score {
      expect chosen.backed_up_callouts(sample) >= other.backed_up_callouts(sample)
    }
  }
}

// Which van goes where

test "a new pin in one town doesn't send the other towns' vans away" {
  expect placement(far_towns(), vans(3, pinned: [3]), [0, 1, 2]).sites == [3, 4, 5]
}

test "it's the van that shared a site that goes to the town with none" {
  expect placement(far_towns(), vans(3), [0, 0, 2]).sites == [3, 4, 5]
}

test "in a smaller fleet, only the van whose site is given up changes town" {
  expect placement(far_towns(), vans(2), [0, 1, 2]).sites == [5, 4]
}

test "new pins are dealt in the order that they're given, even if the vans then cross" {
  sample = matrix([[1, 60], [60, 1], [2, 60], [60, 2]], [1, 1])
  outcome = finished(4, swaps: 0)
  expect sites_and_outcome(sample, vans(2, pinned: [3, 2]), [0, 1]) == ([3, 2], outcome)
  expect sites_and_outcome(sample, vans(2, pinned: [2, 3]), [0, 1]) == ([2, 3], outcome)
}

test "allowing one more swap changes where just one van goes, from any start" (seed: u32) {
  var rng = random.new(seed)
  sample = placeable_sample(edit rng)
  van_count = 1 + rng.below(sample.site_count.ceil_div(2))
  pinned = sample.random_sites(rng.below(van_count.ceil_div(2) + 1), edit rng)
  current = sample.random_sites(van_count + each(-1, 0, 1), edit rng)

  var before = placement(sample, vans(van_count, pinned, max_swaps: 0), current).sites
  for max_swaps in 1..=van_count {
    after = placement(sample, vans(van_count, pinned, max_swaps), current).sites

    // A swap to a site that a van had left lets that van stay after all, so it changes two.
    if current.any(site => after.has(site) and not before.has(site)) { return }
    expect List.filled_by(van_count, van => van).count(van => after[van] != before[van]) <= 1
    before = after
  }
}

// The least gain

test "a least gain still counts with a smaller or larger fleet, a shared site or a new pin" {
  starts: List<(List<Int>, List<Int>)> = [([0, 2, 3], []), ([0], []), ([0, 0], []), ([0, 3], [2])]
  for (current, pinned) in starts {
    expect sites_and_outcome(small_gain(), vans(2, pinned, least_gain: 48), current)
      == ([0, 2], held_back(210))
    expect sites_and_outcome(small_gain(), vans(2, pinned, least_gain: 47), current)
      == ([1, 2], finished(209, swaps: 1))
  }
}

test "nothing is held back if no swap is allowed" {
  request = vans(2, max_swaps: 0, least_gain: 48)
  expect sites_and_outcome(small_gain(), request, [0]) == ([0, 2], stopped(210, swaps: 0))
}

test "swaps can be held back with one current site, but not with none" {
  sample = matrix([[1, 20], [10, 10], [20, 1]], [1, 1])
  request = vans(2, least_gain: 10_000)
  expect sites_and_outcome(sample, request, []) == ([2, 0], finished(2, swaps: 1))
  expect sites_and_outcome(sample, request, [1]) == ([1, 0], held_back(11))
}

test "a score of 0 is never held back" {
  sample = matrix([[0, 9], [9, 0], [5, 5]], [1, 1])
  request = vans(2, least_gain: 10_000)
  expect sites_and_outcome(sample, request, [0]) == ([0, 1], finished(0, swaps: 0))
  expect sites_and_outcome(sample, request, [2]) == ([1, 0], finished(0, swaps: 1))
}

test "long times may not move the van from a closed site, but taking its row out does" {
  request = vans(2, least_gain: 50)
  kept = placement(matrix([[5, 20], [120, 120], [30, 5]], [1000, 1]), request, [0, 1])
  expect (kept.sites, kept.outcome, kept.figures.late_callouts) == ([0, 1], held_back(5020), 1)
  gone = placement(matrix([[5, 20], [30, 5]], [1000, 1]), request, [0])
  expect (gone.sites, gone.outcome, gone.figures.late_callouts)
    == ([0, 1], finished(5005, swaps: 0), 0)
}

test "with a busy share, a site that's never used can hold a lone van back" {
  request = vans(1, least_gain: 200)
  near = Sample { ..matrix([[20], [19]], [100]), busy_share: 30 }
  with_far_site = Sample { ..matrix([[20], [19], [120]], [100]), busy_share: 30 }
  expect sites_and_outcome(near, request, [0]) == ([1], finished(1930, swaps: 1))
  expect sites_and_outcome(with_far_site, request, [0]) == ([0], held_back(5000))
}

test "a plan is held back from the first least gain that it falls short of" (seed: u32) {
  var rng = random.new(seed)
  sample = placeable_sample(edit rng)
  planned = Set.of(sample.random_sites(1 + rng.below(4), edit rng)).keys()
  request = vans(planned.size, pinned: planned[..rng.below(2)])
  others = sample.random_sites(1 + rng.below(5), edit rng)
  current = if each(true, false) { planned } else { others }
  free = placement(sample, request, current)
  forced = placement(sample, Request { ..request, max_swaps: 0 }, current).sites
  if free.sites == forced { return }

  score = sample.score(forced)
  gain = Int(10_000 * i128(score - free.outcome.score) / score)
  expect placement(sample, Request { ..request, least_gain: gain }, current) == free
  if gain == 10_000 { return }

  held = placement(sample, Request { ..request, least_gain: gain + 1 }, current)
  expect held.sites == forced and held.outcome == held_back(score)
  expect held.covers == sample.covers(forced) and held.figures == sample.figures(forced)
}

// Odd data that's still answered

test "one callout is enough to place vans" {
  expect sites_and_outcome(two_towns([0, 1]), vans(2, pinned: [1]), [2, 0])
    == ([2, 1], finished(5, swaps: 0))
}

test "a forecast of all zeros can still be assessed" {
  answer = assessment(two_towns([0, 0]), [2, 0])
  expect answer.score == 0
  expect answer.figures == Figures { workloads: [0, 0], late_callouts: 0 }
  expect answer.covers.map(area => area.strength) == [:single, :single]
}

test "a site may be 0 from some of the areas, or from the only one" {
  two_areas = matrix([[5, 60], [60, 5], [0, 1]], [100, 100])
  expect sites_and_outcome(two_areas, vans(2), [0, 1]) == ([2, 1], finished(100, swaps: 1))
  expect sites_and_outcome(matrix([[5], [0]], [100]), vans(1), [0]) == ([1], finished(0, swaps: 1))
}

// README.md advises against such a time, and this shows why: the island's one callout takes the van
// from a town with 800. A caller may still give it, so it has to count in full and not overflow.
test "an island gets a van if the largest time stands for no road" {
  far = u32.max_value()
  times: List<u32> = [0, 90, far, 90, 0, far, far, far, 5]
  sample = Sample { site_count: 3, times, callouts: [900, 800, 1], target: 30, penalty: 9 }
  expect placement(sample, vans(2), [0, 1]).sites == [0, 2]
}
