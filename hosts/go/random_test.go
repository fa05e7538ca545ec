package standby

// These tests compare what Go callers get with the plain version, on random regions. The proofs
// stop at the library's edge, so only tests can catch a slip in bridge.go.

import (
	"math/rand"
	"slices"
	"testing"
)

func TestAssessMatchesThePlainVersion(t *testing.T) {
	for seed := range int64(2000) {
		random := rand.New(rand.NewSource(seed))
		region := assessableRegion(random)
		sites := randomSites(random, region, 1+random.Intn(14))

		for _, region.BusyShare = range []int{0, 1 + random.Intn(99)} {
			plan := Plan{Sites: slices.Clone(sites)}
			expectEqual(t, plan.Assess(region), nil)
			expectEqual(t, plan, plainPlan(region, sites))
			if t.Failed() {
				t.Fatalf("seed %d: %+v, sites %v", seed, region, sites)
			}
		}
	}
}

func TestPlaceMatchesThePlainVersion(t *testing.T) {
	zero, one, two := 0, 1, 2
	for seed := range int64(2000) {
		random := rand.New(rand.NewSource(seed))
		region := placeableRegion(random)
		vanCount := 1 + random.Intn(region.SiteCount)
		pinned := randomSites(random, region, random.Intn(1+random.Intn(vanCount+1)))
		current := randomSites(random, region, random.Intn(2*vanCount+2))

		for _, region.BusyShare = range []int{0, 1 + random.Intn(99)} {
			for _, limit := range []*int{nil, &zero, &one, &two} {
				request := Request{VanCount: vanCount, Pinned: pinned, MaxSwaps: limit}
				for _, request.LeastGain = range []int{0, 1 + random.Intn(10_000)} {
					expectPlainPlacement(t, region, request, current)
				}
			}
			if t.Failed() {
				t.Fatalf("seed %d: %+v, %d vans, pinned %v, current %v", seed, region, vanCount, pinned, current)
			}
		}
	}
}

// Few random starts meet their request, as most real ones do.
func TestAReplanWithALeastGainMatchesThePlainVersion(t *testing.T) {
	one := 1
	for seed := range int64(2000) {
		random := rand.New(rand.NewSource(seed))
		region := placeableRegion(random)
		region.BusyShare = random.Intn(2) * random.Intn(100)
		current := random.Perm(region.SiteCount)[:1+random.Intn(1+region.SiteCount/2)]
		request := Request{VanCount: len(current), Pinned: current[:random.Intn(2)]}

		for _, request.MaxSwaps = range []*int{nil, &one} {
			for _, request.LeastGain = range []int{1, random.Intn(10_001), 10_000} {
				expectPlainPlacement(t, region, request, current)
			}
		}
		if t.Failed() {
			t.Fatalf("seed %d: %+v, pinned %v, current %v", seed, region, request.Pinned, current)
		}
	}
}
