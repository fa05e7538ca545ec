package standby

// This file has a slow, obvious reading of the README, and compares what Go callers get with it.
// The proofs stop at the library's edge, so only tests can catch a slip in bridge.go.

import (
	"cmp"
	"math"
	"math/big"
	"math/bits"
	"math/rand"
	"slices"
	"testing"
)

func plainScore(region Region, sites []int) int64 {
	cost := func(wait uint32) uint64 {
		return uint64(wait) + uint64(region.Penalty)*uint64(max(wait, region.Target)-region.Target)
	}
	busy, slowest := uint64(region.BusyShare), uint32(math.MaxUint32)
	if len(sites) == 1 {
		slowest = slices.Max(region.Times)
	}

	// The total has 128 bits until it's divided.
	var high, low uint64
	for area, callouts := range region.Callouts {
		first, backup := slowest, slowest
		for _, site := range sites {
			if time := region.Times[site*len(region.Callouts)+area]; time < first {
				first, backup = time, first
			} else if time < backup {
				backup = time
			}
		}
		areaHigh, areaLow := bits.Mul64(uint64(callouts), (100-busy)*cost(first)+busy*cost(backup))
		sum, carry := bits.Add64(low, areaLow, 0)
		high, low = high+areaHigh+carry, sum
	}
	score, _ := bits.Div64(high, low, 100)
	return int64(score)
}

func plainCover(region Region, sites []int, area int) Cover {
	var vans []Responder
	onTime := 0
	for van, site := range sites {
		time := region.Times[site*len(region.Callouts)+area]
		vans = append(vans, Responder{van, time})
		if time <= region.Target {
			onTime++
		}
	}
	slices.SortStableFunc(vans, func(a, b Responder) int { return cmp.Compare(a.Time, b.Time) })

	cover := Cover{First: vans[0], Strength: []Strength{Late, Single, BackedUp}[min(onTime, 2)]}
	if len(vans) > 1 {
		cover.Backup = &vans[1]
	}
	return cover
}

func plainWorkloads(region Region, vanCount int, covers []Cover) []int64 {
	hundredths, busy, leftOver := make([]int64, vanCount), int64(region.BusyShare), int64(0)
	for area, cover := range covers {
		callouts := int64(region.Callouts[area])
		leftOver += callouts
		if cover.Backup == nil {
			hundredths[0] += 100 * callouts
		} else {
			hundredths[cover.First.Van] += (100 - busy) * callouts
			hundredths[cover.Backup.Van] += busy * callouts
		}
	}

	var workloads []int64
	var queue []int
	for van, exact := range hundredths {
		workloads, queue = append(workloads, exact/100), append(queue, van)
		leftOver -= exact / 100
	}
	slices.SortStableFunc(queue, func(a, b int) int {
		return cmp.Compare(hundredths[b]%100, hundredths[a]%100)
	})
	for _, van := range queue[:leftOver] {
		workloads[van]++
	}
	return workloads
}

func plainLateCallouts(region Region, covers []Cover) int64 {
	callouts := map[Strength]int64{}
	for area, cover := range covers {
		callouts[cover.Strength] += int64(region.Callouts[area])
	}
	return callouts[Late] + callouts[Single]*int64(region.BusyShare)/100
}

func plainPlan(region Region, sites []int) Plan {
	plan := Plan{Sites: slices.Clone(sites), Score: plainScore(region, sites)}
	for area := range region.Callouts {
		plan.Cover = append(plan.Cover, plainCover(region, sites, area))
	}
	plan.Workloads = plainWorkloads(region, len(sites), plan.Cover)
	plan.LateCallouts = plainLateCallouts(region, plan.Cover)
	return plan
}

// bestOf returns the first of the choices that has the lowest score.
func bestOf(region Region, choices [][]int) []int {
	return slices.MinFunc(choices, func(a, b []int) int {
		return cmp.Compare(plainScore(region, a), plainScore(region, b))
	})
}

func plainBackedUp(region Region, sites []int) (total int64) {
	for area, callouts := range region.Callouts {
		if plainCover(region, sites, area).Strength == BackedUp {
			total += int64(callouts)
		}
	}
	return total
}

// bestStep is bestOf for adding or giving up a site, where the most backup wins a tie.
func bestStep(region Region, choices [][]int) []int {
	return slices.MinFunc(choices, func(a, b []int) int {
		if order := cmp.Compare(plainScore(region, a), plainScore(region, b)); order != 0 {
			return order
		}
		return cmp.Compare(plainBackedUp(region, b), plainBackedUp(region, a))
	})
}

func plainStart(region Region, request Request, current []int) (sites []int) {
	for _, site := range slices.Concat(current, request.Pinned) {
		if !slices.Contains(sites, site) {
			sites = append(sites, site)
		}
	}
	for len(sites) < request.VanCount {
		var choices [][]int
		for site := range region.SiteCount {
			if !slices.Contains(sites, site) {
				choices = append(choices, append(slices.Clone(sites), site))
			}
		}
		sites = bestStep(region, choices)
	}
	for len(sites) > request.VanCount {
		var choices [][]int
		for van, site := range sites {
			if !slices.Contains(request.Pinned, site) {
				choices = append(choices, slices.Concat(sites[:van], sites[van+1:]))
			}
		}
		sites = bestStep(region, choices)
	}
	return sites
}

// inVanOrder has each van in turn trade for its current site, unless an earlier van shares that.
func inVanOrder(current, sites []int) []int {
	for van, site := range current[:min(len(current), len(sites))] {
		if other := slices.Index(sites, site); other >= 0 && slices.Index(current, site) == van {
			sites[van], sites[other] = site, sites[van]
		}
	}
	return sites
}

func plainSearch(region Region, request Request, current []int) ([]int, Outcome) {
	sites := inVanOrder(current, plainStart(region, request, current))
	for swapCount := 0; ; swapCount++ {
		// Staying put comes first, so it wins a tie.
		choices := [][]int{sites}
		for site := range region.SiteCount {
			for van := range sites {
				if !slices.Contains(sites, site) && !slices.Contains(request.Pinned, sites[van]) {
					choices = append(choices, slices.Concat(sites[:van], []int{site}, sites[van+1:]))
				}
			}
		}
		best := bestOf(region, choices)
		finished := slices.Equal(best, sites)
		if finished || request.MaxSwaps != nil && *request.MaxSwaps == swapCount {
			return inVanOrder(current, sites), Outcome{SwapCount: swapCount, Finished: finished}
		}
		sites = best
	}
}

func plainPlace(region Region, request Request, current []int) ([]int, Outcome) {
	sites, outcome := plainSearch(region, request, current)
	if len(current) == 0 || outcome.SwapCount == 0 {
		return sites, outcome
	}

	request.MaxSwaps = new(int)
	forced, _ := plainSearch(region, request, current)
	score := plainScore(region, forced)
	gain := big.NewRat(score-plainScore(region, sites), score)
	if gain.Cmp(big.NewRat(int64(request.LeastGain), 10_000)) < 0 {
		return forced, Outcome{HeldBack: true}
	}
	return sites, outcome
}

// Narrow times make ties, and each kind of number is sometimes as wide as its type.
func randomRegion(random *rand.Rand) Region {
	// A score has a bit for each bit of a time, a callout and the penalty, and 4 for the areas.
	widths := []struct{ time, callout, penalty int }{
		{1, 1, 1}, {2, 2, 0}, {7, 9, 3}, {32, 11, 16}, {11, 32, 16}, {32, 27, 0},
	}
	width := widths[random.Intn(len(widths))]
	number := func(bits int) uint32 { return uint32(random.Int63n(1 << bits)) }

	region := Region{
		SiteCount: 1 + random.Intn(16),
		Target:    number(width.time),
		Penalty:   uint16(number(width.penalty)),
	}
	for range 1 + random.Intn(16) {
		region.Callouts = append(region.Callouts, number(width.callout))
	}
	for range region.SiteCount * len(region.Callouts) {
		region.Times = append(region.Times, number(width.time))
	}
	return region
}

// For each site that's drawn with no times, assessableRegion checks that the region is refused, and
// then fills in just one of them.
func assessableRegion(t *testing.T, random *rand.Rand) Region {
	t.Helper()
	region := randomRegion(random)
	areaCount := len(region.Callouts)
	for site := range region.SiteCount {
		if row := region.Times[site*areaCount:][:areaCount]; areaCount > 1 && slices.Max(row) == 0 {
			expectEqual(t, (&Plan{Sites: []int{0}}).Assess(region), noTimesAt(site))
			row[random.Intn(areaCount)] = 1
		}
	}
	return region
}

// If the region that's drawn has no callouts, placeableRegion checks that it's refused, and then
// gives it one.
func placeableRegion(t *testing.T, random *rand.Rand) Region {
	t.Helper()
	region := assessableRegion(t, random)
	if slices.Max(region.Callouts) == 0 {
		expectRefused(t, region, Request{VanCount: 1}, ErrNoCallouts, 0)
		region.Callouts[random.Intn(len(region.Callouts))] = 1
	}
	return region
}

// The same site may come up more than once.
func randomSites(random *rand.Rand, region Region, count int) []int {
	sites := make([]int, count)
	for van := range sites {
		sites[van] = random.Intn(region.SiteCount)
	}
	return sites
}

func sorted(sites []int) []int {
	sites = slices.Clone(sites)
	slices.Sort(sites)
	return sites
}

func TestAssessMatchesThePlainVersion(t *testing.T) {
	for seed := range int64(2000) {
		random := rand.New(rand.NewSource(seed))
		region := assessableRegion(t, random)
		sites := randomSites(random, region, 1+random.Intn(14))

		for _, region.BusyShare = range []int{0, 1 + random.Intn(99)} {
			plan := Plan{Sites: slices.Clone(sites)}
			expectEqual(t, plan.Assess(region), nil)
			expectEqual(t, plan, plainPlan(region, sites))
			if t.Failed() {
				t.Fatalf("seed %d: %+v, sites %v", seed, region, sites)
			}
		}
	}
}

// expectPlainPlacement compares all that Place hands back with the plain version.
func expectPlainPlacement(t *testing.T, region Region, request Request, current []int) {
	t.Helper()
	wantSites, wantOutcome := plainPlace(region, request, current)

	plan := Plan{Sites: slices.Clone(current)}
	outcome, err := plan.Place(region, request)
	if err != nil {
		t.Error(err)
		return
	}
	expectEqual(t, outcome, wantOutcome)
	expectEqual(t, plan, plainPlan(region, wantSites))

	// A van whose site is still chosen stays there.
	for van, site := range plan.Sites {
		if first := slices.Index(current, site); 0 <= first && first < request.VanCount {
			expectEqual(t, van, first)
		}
	}
}

func TestPlaceMatchesThePlainVersion(t *testing.T) {
	zero, one, two := 0, 1, 2
	for seed := range int64(2000) {
		random := rand.New(rand.NewSource(seed))
		region := placeableRegion(t, random)
		vanCount := 1 + random.Intn(region.SiteCount)
		pinned := randomSites(random, region, random.Intn(1+random.Intn(vanCount+1)))
		current := randomSites(random, region, random.Intn(2*vanCount+2))

		for _, region.BusyShare = range []int{0, 1 + random.Intn(99)} {
			for _, limit := range []*int{nil, &zero, &one, &two} {
				request := Request{VanCount: vanCount, Pinned: pinned, MaxSwaps: limit}
				for _, request.LeastGain = range []int{0, 1 + random.Intn(10_000)} {
					expectPlainPlacement(t, region, request, current)
				}
			}
			if t.Failed() {
				t.Fatalf("seed %d: %+v, %d vans, pinned %v, current %v", seed, region, vanCount, pinned, current)
			}
		}
	}
}

// Few random starts meet their request, as most real ones do.
func TestAReplanWithALeastGainMatchesThePlainVersion(t *testing.T) {
	one := 1
	for seed := range int64(2000) {
		random := rand.New(rand.NewSource(seed))
		region := placeableRegion(t, random)
		region.BusyShare = random.Intn(2) * random.Intn(100)
		current := random.Perm(region.SiteCount)[:1+random.Intn(1+region.SiteCount/2)]
		request := Request{VanCount: len(current), Pinned: current[:random.Intn(2)]}

		for _, request.MaxSwaps = range []*int{nil, &one} {
			for _, request.LeastGain = range []int{1, random.Intn(10_001), 10_000} {
				expectPlainPlacement(t, region, request, current)
			}
		}
		if t.Failed() {
			t.Fatalf("seed %d: %+v, pinned %v, current %v", seed, region, request.Pinned, current)
		}
	}
}
