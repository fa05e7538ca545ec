package standby

import (
	"fmt"
	"slices"
	"sync"
	"testing"
)

func TestNoSwapImprovesAFullSizePlan(t *testing.T) {
	region, pinned := county(300, 1000), []int{7, 250}
	var plan Plan
	outcome, err := plan.Place(region, Request{VanCount: 12, Pinned: pinned})
	expectEqual(t, err, nil)
	expectEqual(t, outcome.Finished, true)
	expectEqual(t, len(plan.Sites), 12)
	expectEqual(t, plan.Sites[:len(pinned)], pinned)
	expectEqual(t, plan, plainPlan(region, plan.Sites))

	for van := len(pinned); van < len(plan.Sites); van++ {
		moved := slices.Clone(plan.Sites)
		for site := range region.SiteCount {
			moved[van] = site
			if plainScore(region, moved) < plan.Score {
				t.Fatalf("van %d would do better at site %d", van, site)
			}
		}
	}
}

func TestAFullSizeReplanMatchesThePlainVersion(t *testing.T) {
	current := []int{0, 1, 2, 3, 4, 5, 6, 7, 8, 9, 10, 11}
	expectPlainPlacement(t, county(300, 1000), Request{VanCount: 12, Pinned: []int{7, 299}}, current)
}

func TestAFullSizeBusyPlanMatchesThePlainVersion(t *testing.T) {
	region := county(300, 1000)
	region.BusyShare = 25
	expectPlainPlacement(t, region, Request{VanCount: 12, Pinned: []int{7}}, nil)
}

func TestALimitedSearchCarriesOn(t *testing.T) {
	region, one := county(100, 300), 1
	plan := Plan{Sites: []int{0, 1, 2, 3, 4, 5}}
	whole := plan
	outcome, err := whole.Place(region, Request{VanCount: 6})
	expectEqual(t, err, nil)
	expectEqual(t, outcome.SwapCount > 1, true)

	for step := 1; step <= outcome.SwapCount; step++ {
		got, err := plan.Place(region, Request{VanCount: 6, MaxSwaps: &one})
		expectEqual(t, err, nil)
		expectEqual(t, got, Outcome{SwapCount: 1, Finished: step == outcome.SwapCount})
	}
	expectEqual(t, plan.Score, whole.Score)
}

func TestGoroutinesShareARegion(t *testing.T) {
	for _, busyShare := range []int{0, 25} {
		region := county(100, 300)
		region.BusyShare = busyShare
		expectGoroutinesShare(t, region)
	}
}

func expectGoroutinesShare(t *testing.T, region Region) {
	place := func(vanCount int) (plan Plan) {
		_, err := plan.Place(region, Request{VanCount: vanCount})
		expectEqual(t, err, nil)
		return plan
	}

	plans := make([]Plan, 16)
	var group sync.WaitGroup
	for i := range plans {
		group.Add(1)
		go func() {
			defer group.Done()
			plans[i] = place(i + 1)
			for range 50 {
				assessed := Plan{Sites: plans[i].Sites}
				expectEqual(t, assessed.Assess(region), nil)
				expectEqual(t, assessed, plans[i])
			}
		}()
	}
	group.Wait()

	for i, plan := range plans {
		expectEqual(t, plan, place(i+1))
	}
}

func BenchmarkPlaceADozenVans(b *testing.B) {
	for _, size := range []struct{ sites, areas int }{{300, 1000}, {500, 5000}, {1000, 20000}} {
		region := county(size.sites, size.areas)
		for _, region.BusyShare = range []int{0, 25, 99} {
			name := fmt.Sprintf("%d sites, %d areas, %d%% busy", size.sites, size.areas, region.BusyShare)
			b.Run(name, func(b *testing.B) {
				for range b.N {
					if _, err := new(Plan).Place(region, Request{VanCount: 12}); err != nil {
						b.Fatal(err)
					}
				}
			})
		}
	}
}
