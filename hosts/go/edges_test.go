package standby

// These tests try what random regions don't reach: numbers that a narrower type would cut short,
// and the caller's own memory.

import (
	"math"
	"slices"
	"testing"
)

func TestTheLargestScore(t *testing.T) {
	// The largest int64 is 2^31 times the largest time, and then 2^31 - 1 more.
	region := Region{SiteCount: 1, Times: []uint32{math.MaxUint32}, Callouts: []uint32{1 << 31}}
	want := Plan{
		Sites:        []int{0},
		Cover:        []Cover{{Responder{0, math.MaxUint32}, nil, Late}},
		Score:        math.MaxInt64 - (1<<31 - 1),
		Workloads:    []int64{1 << 31},
		LateCallouts: 1 << 31,
	}

	placed, assessed := Plan{}, Plan{Sites: []int{0}}
	_, err := placed.Place(region, Request{VanCount: 1})
	expectEqual(t, err, nil)
	expectEqual(t, placed, want)
	expectEqual(t, assessed.Assess(region), nil)
	expectEqual(t, assessed, want)
}

func TestSiteAndVanNumbersBeyond16Bits(t *testing.T) {
	// There's one area, and each site is nearer to it than the one before.
	const count = 70_000
	region, everySite := Region{SiteCount: count, Callouts: []uint32{1}, Target: 1}, []int{}
	for site := range count {
		region.Times = append(region.Times, uint32(count-site))
		everySite = append(everySite, site)
	}

	plan := Plan{Sites: everySite}
	expectEqual(t, plan.Assess(region), nil)
	expectEqual(t, plan.Cover, []Cover{{Responder{count - 1, 1}, &Responder{count - 2, 2}, Single}})

	plan = Plan{Sites: []int{66_000, 67_000}}
	_, err := plan.Place(region, Request{VanCount: 2, Pinned: []int{66_000}})
	expectEqual(t, err, nil)
	expectEqual(t, plan.Sites, []int{66_000, count - 1})
}

func TestAreaNumbersBeyond16Bits(t *testing.T) {
	expectPlainPlacement(t, county(4, 70_000), Request{VanCount: 2}, []int{0, 1})
}

func TestHundredsOfSwaps(t *testing.T) {
	// Only site count+area is near an area, and every van starts somewhere else.
	const count = 300
	region := Region{SiteCount: 2 * count}
	var current, best []int
	for area := range count {
		region.Callouts = append(region.Callouts, 1)
		current, best = append(current, area), append(best, count+area)
	}
	for site := range region.SiteCount {
		for area := range count {
			region.Times = append(region.Times, 1)
			if site == count+area {
				region.Times[site*count+area] = 0
			}
		}
	}

	for _, limit := range []int{0, 257, count, beyond32Bits, math.MaxInt} {
		swaps := min(limit, count)
		plan := Plan{Sites: current}
		outcome, err := plan.Place(region, Request{VanCount: count, MaxSwaps: &limit})
		expectEqual(t, err, nil)
		expectEqual(t, outcome, Outcome{SwapCount: swaps, Finished: swaps == count})
		expectEqual(t, plan, plainPlan(region, slices.Concat(best[:swaps], current[swaps:])))
	}
}

func TestNothingOfTheCallersIsOverwritten(t *testing.T) {
	// The sites have room to grow into the pins.
	shared, limit := []int{0, 1, 2}, 5
	region, before := road(), plainPlan(road(), shared[:1])
	before.Sites = shared[:1]

	plan := before
	_, err := plan.Place(region, Request{VanCount: 2, Pinned: shared[1:], MaxSwaps: &limit})
	expectEqual(t, err, nil)
	expectEqual(t, sorted(plan.Sites), []int{1, 2})

	// Nor may a later call write over an earlier one's answer.
	later := plan
	later.Sites = []int{0}
	expectEqual(t, later.Assess(region), nil)
	_, err = later.Place(region, Request{VanCount: 3})
	expectEqual(t, err, nil)

	expectEqual(t, sorted(plan.Sites), []int{1, 2})
	expectEqual(t, plan, plainPlan(road(), plan.Sites))
	expectEqual(t, before, plainPlan(road(), []int{0}))
	expectEqual(t, shared, []int{0, 1, 2})
	expectEqual(t, limit, 5)
	expectEqual(t, region, road())
}

func sorted(sites []int) []int {
	sites = slices.Clone(sites)
	slices.Sort(sites)
	return sites
}
