import random
import ./cover { Responder }
import ./plain { Sample, assessable_sample, in_van_order, matrix, placeable_sample, road }

test "an assessment gives each area's two nearest vans, and shows where cover is weak" {
  sample = road([0, 10, 50], areas: [4, 15, 30], callouts: [1, 2, 3], penalty: 2)
  var covers = sample.blank_covers(), figures = Figures {}
  expect assess(sample.region(), [1, 0], edit covers, edit figures) == 4 + 2 * 5 + 3 * (20 + 2 * 10)
  expect covers[0].first == Responder { van: 1, time: 4 }
  expect covers[0].backup == Responder { van: 0, time: 6 }
  expect covers.map(area => area.strength) == [:backed_up, :single, :late]
}

test "a lone van has no backup, and two at one site back each other up" {
  sample = road([0], areas: [10], callouts: [1])
  var covers = sample.blank_covers(), figures = Figures {}
  first = Responder { van: 0, time: 10 }
  _ = assess(sample.region(), [0], edit covers, edit figures)
  expect covers == [Cover { first, backup: none, strength: :single }]
  _ = assess(sample.region(), [0, 0], edit covers, edit figures)
  expect covers == [Cover { first, backup: Responder { van: 1, time: 10 }, strength: :backed_up }]
}

test "of vans that are equally near, the earlier is first and the next is the backup" {
  sample = road([0, 10, 20], areas: [5], callouts: [1])
  var covers = sample.blank_covers(), figures = Figures {}
  _ = assess(sample.region(), [2, 1, 0, 1], edit covers, edit figures)
  expect covers[0].first == Responder { van: 1, time: 5 }
  expect covers[0].backup == Responder { van: 2, time: 5 }
}

test "an assessment matches the plain version" (seed: u32) {
  var rng = random.new(seed)
  sample = assessable_sample(edit rng)
  sites = sample.random_sites(1 + rng.below(5), edit rng)
  var covers = sample.blank_covers(), figures = Figures {}
  expect assess(sample.region(), sites, edit covers, edit figures) == sample.score(sites)
  expect covers == sample.covers(sites)
  expect figures == sample.figures(sites)
}

test "a placement keeps every rule, from any start" (seed: u32) {
  var rng = random.new(seed)
  sample = placeable_sample(edit rng)
  van_count = 1 + rng.below(sample.site_count)
  pinned = sample.random_sites(rng.below(van_count + 1), edit rng)
  current = sample.random_sites(rng.below(sample.site_count + 2), edit rng)
  max_swaps: Int? = if rng.below(2) == 0 { none } else { rng.below(3) }

  var sites = copy current, covers = sample.blank_covers(), figures = Figures {}
  outcome = place_vans(
    sample.region(),
    Request { van_count, pinned, max_swaps },
    edit sites,
    edit covers,
    edit figures,
  )

  expect sites.size == van_count and Set.of(sites).size == van_count
  expect pinned.all(pin => sites.has(pin))
  expect covers == sample.covers(sites)
  expect figures == sample.figures(sites)
  expect outcome.score == sample.score(sites)
  expect outcome.is_finished == (sample.after_best_swap(pinned, sites) is none)
  expect outcome.is_finished or max_swaps == outcome.swap_count
  if current.size > 0 and Set.of(current + pinned).size <= van_count {
    expect outcome.score <= sample.score(Set.of(current).keys())
    if sample.busy_share == 0 { expect outcome.score <= sample.score(current) }
  }

  for site in sites {
    if current.find(site) is some(van) and van < van_count { expect sites[van] == site }
  }
}

fn placement(sample: Sample, request: Request, current: [Int]) -> (List<Int>, Outcome) {
  var sites = copy current, covers = sample.blank_covers(), figures = Figures {}
  outcome = place_vans(sample.region(), request, edit sites, edit covers, edit figures)
  (sites, outcome)
}

test "a whole placement matches the plain version" (seed: u32) {
  var rng = random.new(seed)
  sample = placeable_sample(edit rng)

  // Few vans and fewer pins leave room for several swaps.
  van_count = 1 + rng.below(sample.site_count.ceil_div(each(1, 2)))
  pinned = sample.random_sites(rng.below(van_count.ceil_div(2) + 1), edit rng)
  current = sample.random_sites(each(0, van_count - 1, van_count, van_count + 2), edit rng)

  start = in_van_order(current, sample.greedy(van_count, pinned, current))
  limits: List<Int?> = [none, 0, 1, 2]
  for max_swaps in limits {
    (sites, outcome) = sample.search(pinned, start, max_swaps)
    answer = (in_van_order(current, sites), outcome)
    expect placement(sample, Request { van_count, pinned, max_swaps }, current) == answer

    for least_gain in [1, rng.below(10_001), 10_000] {
      expect placement(sample, Request { van_count, pinned, max_swaps, least_gain }, current)
        == sample.after_least_gain(least_gain, current, start, answer)
    }
  }
}

test "a plan is held back from the first least gain that it falls short of" (seed: u32) {
  var rng = random.new(seed)
  sample = placeable_sample(edit rng)
  planned = Set.of(sample.random_sites(1 + rng.below(4), edit rng)).keys()
  request = Request { van_count: planned.size, pinned: planned[..rng.below(2)] }
  others = sample.random_sites(1 + rng.below(5), edit rng)
  current = if each(true, false) { planned } else { others }
  (sites, outcome) = placement(sample, request, current)
  forced = placed(sample, Request { ..request, max_swaps: 0 }, current)
  if sites == forced { return }

  score = sample.score(forced)
  gain = Int(10_000 * i128(score - outcome.score) / score)
  expect placement(sample, Request { ..request, least_gain: gain }, current) == (sites, outcome)
  if gain == 10_000 { return }

  var held = copy current, covers = sample.blank_covers(), figures = Figures {}
  too_much = Request { ..request, least_gain: gain + 1 }
  expect place_vans(sample.region(), too_much, edit held, edit covers, edit figures)
    == Outcome { score, swap_count: 0, is_finished: false, is_held_back: true }
  expect held == forced and covers == sample.covers(forced) and figures == sample.figures(forced)
}

test "adding or giving up a site isn't a swap, and a later swap can undo it" {
  // The middle site is best for one van, but not for two.
  sample = road([0, 10, 20], areas: [0, 10, 20], callouts: [3, 2, 4])
  request = Request { van_count: 2, pinned: [] }
  expect placement(sample, Request { ..request, max_swaps: 0 }, [])
    == ([1, 2], Outcome { score: 30, swap_count: 0, is_finished: false })
  expect placement(sample, request, [])
    == ([0, 2], Outcome { score: 20, swap_count: 1, is_finished: true })

  request_one = Request { van_count: 1, pinned: [] }
  expect placement(sample, Request { ..request_one, max_swaps: 0 }, [0, 1, 2])
    == ([2], Outcome { score: 80, swap_count: 0, is_finished: false })
  expect placement(sample, request_one, [0, 1, 2])
    == ([1], Outcome { score: 70, swap_count: 1, is_finished: true })
}

fn placed(sample: Sample, request: Request, current: [Int]) -> List<Int> {
  var sites = copy current, covers = sample.blank_covers(), figures = Figures {}
  _ = place_vans(sample.region(), request, edit sites, edit covers, edit figures) catch refusal {
    expect sites == current and covers == sample.blank_covers() and figures == Figures {}
    fail refusal
  }

  sites
}

test "a new pin gets a van even if that makes the score worse" {
  sample = road([0, 50], areas: [0], callouts: [1])
  expect placed(sample, Request { van_count: 1, pinned: [1, 1] }, [0]) == [1]
}

test "an island gets a van if the largest time stands for no road" {
  far = u32.max_value()
  times: List<u32> = [0, 90, far, 90, 0, far, far, far, 5]
  sample = Sample { site_count: 3, times, callouts: [900, 800, 1], target: 30, penalty: 9 }
  expect placed(sample, Request { van_count: 2, pinned: [] }, [0, 1]) == [0, 2]
}

// Three towns are far apart. Sites 0 to 2 are on their edges, and sites 3 to 5 are in their
// centers.
fn far_towns() -> Sample {
  road([0, 50, 100, 2, 52, 102], areas: [2, 52, 102], callouts: [1, 2, 3])
}

test "a new pin in one town doesn't send the other towns' vans away" {
  expect placed(far_towns(), Request { van_count: 3, pinned: [3] }, [0, 1, 2]) == [3, 4, 5]
}

test "it's the van that shared a site that goes to the town with none" {
  expect placed(far_towns(), Request { van_count: 3, pinned: [] }, [0, 0, 2]) == [3, 4, 5]
}

test "in a smaller fleet, only the van whose site is given up changes town" {
  expect placed(far_towns(), Request { van_count: 2, pinned: [] }, [0, 1, 2]) == [5, 4]
}

test "allowing one more swap changes where just one van goes, from any start" (seed: u32) {
  var rng = random.new(seed)
  sample = placeable_sample(edit rng)
  van_count = 1 + rng.below(sample.site_count.ceil_div(2))
  pinned = sample.random_sites(rng.below(van_count.ceil_div(2) + 1), edit rng)
  current = sample.random_sites(van_count + each(-1, 0, 1), edit rng)

  var before = placed(sample, Request { van_count, pinned, max_swaps: 0 }, current)
  for max_swaps in 1..=van_count {
    after = placed(sample, Request { van_count, pinned, max_swaps }, current)

    // A swap to a site that a van had left lets that van stay after all, so it changes two.
    if current.any(site => after.has(site) and not before.has(site)) { return }
    expect List.filled_by(van_count, van => van).count(van => after[van] != before[van]) <= 1
    before = after
  }
}

// Sites 0 and 1 are in the first town, and site 2 is in the second.
fn two_towns(callouts: [u32]) -> Sample { matrix([[5, 60], [6, 60], [60, 5]], callouts) }

test "one callout is enough to place vans" {
  request = Request { van_count: 2, pinned: [1] }
  expect placement(two_towns([0, 1]), request, [2, 0])
    == ([2, 1], Outcome { score: 5, swap_count: 0, is_finished: true })
}

test "a forecast of all zeros can still be assessed" {
  sample = two_towns([0, 0])
  var covers = sample.blank_covers(), figures = Figures {}
  expect assess(sample.region(), [2, 0], edit covers, edit figures) == 0
  expect figures == Figures { workloads: [0, 0], late_callouts: 0 }
  expect covers.map(area => area.strength) == [:single, :single]
}

// Site 1 is only a little better than site 0, and site 3 is no use.
fn small_gain() -> Sample {
  matrix([[200, 900], [199, 900], [900, 10], [900, 900]], [1, 1])
}

test "a least gain still counts with a smaller or larger fleet, a shared site or a new pin" {
  starts: List<(List<Int>, List<Int>)> = [([0, 2, 3], []), ([0], []), ([0, 0], []), ([0, 3], [2])]
  for (current, pinned) in starts {
    expect placement(small_gain(), Request { van_count: 2, pinned, least_gain: 48 }, current)
      == ([0, 2], Outcome { score: 210, swap_count: 0, is_finished: false, is_held_back: true })
    expect placement(small_gain(), Request { van_count: 2, pinned, least_gain: 47 }, current)
      == ([1, 2], Outcome { score: 209, swap_count: 1, is_finished: true })
  }
}

test "nothing is held back if no swap is allowed" {
  request = Request { van_count: 2, pinned: [], max_swaps: 0, least_gain: 48 }
  expect placement(small_gain(), request, [0])
    == ([0, 2], Outcome { score: 210, swap_count: 0, is_finished: false })
}

test "swaps can be held back with one current site, but not with none" {
  sample = matrix([[1, 20], [10, 10], [20, 1]], [1, 1])
  request = Request { van_count: 2, pinned: [], least_gain: 10_000 }
  expect placement(sample, request, [])
    == ([2, 0], Outcome { score: 2, swap_count: 1, is_finished: true })
  expect placement(sample, request, [1])
    == ([1, 0], Outcome { score: 11, swap_count: 0, is_finished: false, is_held_back: true })
}

fn assessed(sample: Sample, sites: [Int]) -> Int {
  var covers = sample.blank_covers(), figures = Figures {}
  assess(sample.region(), sites, edit covers, edit figures) catch refusal {
    expect covers == sample.blank_covers() and figures == Figures {}
    fail refusal
  }
}

test "a site may be 0 from some of the areas, or from the only one" {
  two_areas = matrix([[5, 60], [60, 5], [0, 1]], [100, 100])
  expect placement(two_areas, Request { van_count: 2, pinned: [] }, [0, 1])
    == ([2, 1], Outcome { score: 100, swap_count: 1, is_finished: true })
  expect placement(matrix([[5], [0]], [100]), Request { van_count: 1, pinned: [] }, [0])
    == ([1], Outcome { score: 0, swap_count: 1, is_finished: true })
}

fn two_vans(sample: Sample, current: [Int]) -> (List<Int>, Outcome) {
  placement(sample, Request { van_count: 2, pinned: [] }, current)
}

fn with_no_swaps(score: Int) -> Outcome { Outcome { score, swap_count: 0, is_finished: true } }

test "a spare van goes where it gives backup, but no van is swapped for that" {
  sample = matrix([[5], [90], [6]], [100])
  expect two_vans(sample, []) == ([0, 2], with_no_swaps(500))
  expect two_vans(sample, [0, 2, 1]) == ([0, 2], with_no_swaps(500))
  expect two_vans(sample, [0, 1]) == ([0, 1], with_no_swaps(500))
}

test "backup is counted in callouts, and if that ties too, the lower site is added" {
  rows: List<List<u32>> = [[5, 5], [90, 90], [6, 40], [40, 15]]
  expect two_vans(matrix(rows, [10, 11]), [0]) == ([0, 3], with_no_swaps(105))
  expect two_vans(matrix(rows, [10, 10]), [0]) == ([0, 2], with_no_swaps(100))
}

test "the score comes before backup" {
  expect two_vans(matrix([[5, 40], [90, 39], [6, 90]], [100, 1]), [0])
    == ([0, 1], with_no_swaps(539))
}

// The callouts in the areas that an assessment shows as backed up.
fn shown_backed_up(sample: Sample, sites: [Int]) -> Int {
  var covers = sample.blank_covers(), figures = Figures {}, total = 0
  _ = assess(sample.region(), sites, edit covers, edit figures)
  for area, cover in covers {
    if cover.strength == :backed_up { total += sample.callouts[area] }
  }

  total
}

test "no other site to add or give up scores better, or ties with more backup" (seed: u32) {
  var rng = random.new(seed)
  sample = placeable_sample(edit rng)
  current = Set.of(sample.random_sites(1 + rng.below(6), edit rng)).keys()
  pinned = current[..rng.below(2)]
  choices = if each(true, false) {
    sample.free_sites(current).map(site => current + [site])
  } else {
    current[pinned.size..].map(gone => current.filter(site => site != gone))
  }

  van_count = choices.first()?.size else return
  if van_count == 0 { return }
  sites = placed(sample, Request { van_count, pinned, max_swaps: 0 }, current)
  for other in choices {
    expect assessed(sample, sites) <= assessed(sample, other)
    if assessed(sample, sites) == assessed(sample, other) {
      expect shown_backed_up(sample, sites) >= shown_backed_up(sample, other)
    }
  }
}
