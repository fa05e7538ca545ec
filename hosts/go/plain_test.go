package standby

// This is the plain version: a slow, obvious reading of the README. It calls none of the library.

import (
	"cmp"
	"math"
	"math/big"
	"math/bits"
	"slices"
)

func plainScore(region Region, sites []int) int64 {
	cost := func(wait uint32) uint64 {
		return uint64(wait) + uint64(region.Penalty)*uint64(max(wait, region.Target)-region.Target)
	}
	busy, slowest := uint64(region.BusyShare), uint32(math.MaxUint32)
	if len(sites) == 1 {
		slowest = slices.Max(region.Times)
	}

	// The total has 128 bits until it's divided.
	var high, low uint64
	for area, callouts := range region.Callouts {
		first, backup := slowest, slowest
		for _, site := range sites {
			if time := region.Times[site*len(region.Callouts)+area]; time < first {
				first, backup = time, first
			} else if time < backup {
				backup = time
			}
		}
		areaHigh, areaLow := bits.Mul64(uint64(callouts), (100-busy)*cost(first)+busy*cost(backup))
		sum, carry := bits.Add64(low, areaLow, 0)
		high, low = high+areaHigh+carry, sum
	}
	score, _ := bits.Div64(high, low, 100)
	return int64(score)
}

func plainCover(region Region, sites []int, area int) Cover {
	var vans []Responder
	onTime := 0
	for van, site := range sites {
		time := region.Times[site*len(region.Callouts)+area]
		vans = append(vans, Responder{van, time})
		if time <= region.Target {
			onTime++
		}
	}
	slices.SortStableFunc(vans, func(a, b Responder) int { return cmp.Compare(a.Time, b.Time) })

	cover := Cover{First: vans[0], Strength: []Strength{Late, Single, BackedUp}[min(onTime, 2)]}
	if len(vans) > 1 {
		cover.Backup = &vans[1]
	}
	return cover
}

func plainWorkloads(region Region, vanCount int, covers []Cover) []int64 {
	hundredths, busy, leftOver := make([]int64, vanCount), int64(region.BusyShare), int64(0)
	for area, cover := range covers {
		callouts := int64(region.Callouts[area])
		leftOver += callouts
		if cover.Backup == nil {
			hundredths[0] += 100 * callouts
		} else {
			hundredths[cover.First.Van] += (100 - busy) * callouts
			hundredths[cover.Backup.Van] += busy * callouts
		}
	}

	var workloads []int64
	var queue []int
	for van, exact := range hundredths {
		workloads, queue = append(workloads, exact/100), append(queue, van)
		leftOver -= exact / 100
	}
	slices.SortStableFunc(queue, func(a, b int) int {
		return cmp.Compare(hundredths[b]%100, hundredths[a]%100)
	})
	for _, van := range queue[:leftOver] {
		workloads[van]++
	}
	return workloads
}

func plainLateCallouts(region Region, covers []Cover) int64 {
	callouts := map[Strength]int64{}
	for area, cover := range covers {
		callouts[cover.Strength] += int64(region.Callouts[area])
	}
	return callouts[Late] + callouts[Single]*int64(region.BusyShare)/100
}

func plainPlan(region Region, sites []int) Plan {
	plan := Plan{Sites: slices.Clone(sites), Score: plainScore(region, sites)}
	for area := range region.Callouts {
		plan.Cover = append(plan.Cover, plainCover(region, sites, area))
	}
	plan.Workloads = plainWorkloads(region, len(sites), plan.Cover)
	plan.LateCallouts = plainLateCallouts(region, plan.Cover)
	return plan
}

// bestOf returns the first of the choices that has the lowest score.
func bestOf(region Region, choices [][]int) []int {
	return slices.MinFunc(choices, func(a, b []int) int {
		return cmp.Compare(plainScore(region, a), plainScore(region, b))
	})
}

func plainBackedUp(region Region, sites []int) (total int64) {
	for area, callouts := range region.Callouts {
		if plainCover(region, sites, area).Strength == BackedUp {
			total += int64(callouts)
		}
	}
	return total
}

// bestStep is bestOf for adding or giving up a site, where the most backup wins a tie.
func bestStep(region Region, choices [][]int) []int {
	return slices.MinFunc(choices, func(a, b []int) int {
		if order := cmp.Compare(plainScore(region, a), plainScore(region, b)); order != 0 {
			return order
		}
		return cmp.Compare(plainBackedUp(region, b), plainBackedUp(region, a))
	})
}

func plainForcedSites(region Region, request Request, current []int) (sites []int) {
	for _, site := range slices.Concat(current, request.Pinned) {
		if !slices.Contains(sites, site) {
			sites = append(sites, site)
		}
	}
	for len(sites) < request.VanCount {
		var choices [][]int
		for site := range region.SiteCount {
			if !slices.Contains(sites, site) {
				choices = append(choices, append(slices.Clone(sites), site))
			}
		}
		sites = bestStep(region, choices)
	}
	for len(sites) > request.VanCount {
		var choices [][]int
		for van, site := range sites {
			if !slices.Contains(request.Pinned, site) {
				choices = append(choices, slices.Concat(sites[:van], sites[van+1:]))
			}
		}
		sites = bestStep(region, choices)
	}
	return sites
}

// inVanOrder has each van in turn trade for its current site, unless an earlier van shares that.
func inVanOrder(current, sites []int) []int {
	for van, site := range current[:min(len(current), len(sites))] {
		if other := slices.Index(sites, site); other >= 0 && slices.Index(current, site) == van {
			sites[van], sites[other] = site, sites[van]
		}
	}
	return sites
}

func plainSearch(region Region, request Request, current []int) ([]int, Outcome) {
	sites := inVanOrder(current, plainForcedSites(region, request, current))
	for swapCount := 0; ; swapCount++ {
		// Staying put comes first, so it wins a tie.
		choices := [][]int{sites}
		for site := range region.SiteCount {
			for van := range sites {
				if !slices.Contains(sites, site) && !slices.Contains(request.Pinned, sites[van]) {
					choices = append(choices, slices.Concat(sites[:van], []int{site}, sites[van+1:]))
				}
			}
		}
		best := bestOf(region, choices)
		finished := slices.Equal(best, sites)
		if finished || request.MaxSwaps != nil && *request.MaxSwaps == swapCount {
			return inVanOrder(current, sites), Outcome{SwapCount: swapCount, Finished: finished}
		}
		sites = best
	}
}

func plainPlace(region Region, request Request, current []int) ([]int, Outcome) {
	sites, outcome := plainSearch(region, request, current)
	if len(current) == 0 || outcome.SwapCount == 0 {
		return sites, outcome
	}

	request.MaxSwaps = new(int)
	forced, _ := plainSearch(region, request, current)
	score := plainScore(region, forced)
	gain := big.NewRat(score-plainScore(region, sites), score)
	if gain.Cmp(big.NewRat(int64(request.LeastGain), 10_000)) < 0 {
		return forced, Outcome{HeldBack: true}
	}
	return sites, outcome
}
