package standby

// These are the regions that several files of tests share.

import (
	"math"
	"math/rand"
	"slices"
	"testing"
)

// matrix takes a row of times for each site, and has a target of 15.
func matrix(rows [][]uint32, callouts ...uint32) Region {
	return Region{SiteCount: len(rows), Times: slices.Concat(rows...), Callouts: callouts, Target: 15}
}

// road has sites at 0, 10 and 32 along one road, and areas at 4, 15 and 30.
func road() Region {
	return Region{
		SiteCount: 3,
		Times: []uint32{
			4, 15, 30,
			6, 5, 20,
			28, 17, 2,
		},
		Callouts: []uint32{1, 2, 3},
		Target:   10,
		Penalty:  2,
	}
}

// busyRegion has two towns that are near each other, and a small one that's far from both.
func busyRegion(busyShare int) Region {
	return Region{
		SiteCount: 4,
		Times: []uint32{
			2, 8, 30,
			7, 3, 26,
			31, 25, 4,
			16, 12, 14,
		},
		Callouts:  []uint32{50, 31, 12},
		Target:    15,
		Penalty:   2,
		BusyShare: busyShare,
	}
}

// county scatters sites and areas over a square that takes two hours to cross. Times are seconds.
func county(siteCount, areaCount int) Region {
	random := rand.New(rand.NewSource(1))
	point := func() [2]float64 { return [2]float64{7200 * random.Float64(), 7200 * random.Float64()} }

	region := Region{SiteCount: siteCount, Target: 1200, Penalty: 3}
	areas := make([][2]float64, areaCount)
	for area := range areas {
		areas[area] = point()
		region.Callouts = append(region.Callouts, uint32(random.Intn(500)))
	}
	for range siteCount {
		site := point()
		for _, area := range areas {
			region.Times = append(region.Times, uint32(math.Hypot(site[0]-area[0], site[1]-area[1])))
		}
	}
	return region
}

// Narrow times make ties, and each kind of number is sometimes as wide as its type.
func randomRegion(random *rand.Rand) Region {
	// A score has a bit for each bit of a time, a callout and the penalty, and 4 for the areas.
	widths := []struct{ time, callout, penalty int }{
		{1, 1, 1}, {2, 2, 0}, {7, 9, 3}, {32, 11, 16}, {11, 32, 16}, {32, 27, 0},
	}
	width := widths[random.Intn(len(widths))]
	number := func(bits int) uint32 { return uint32(random.Int63n(1 << bits)) }

	region := Region{
		SiteCount: 1 + random.Intn(16),
		Target:    number(width.time),
		Penalty:   uint16(number(width.penalty)),
	}
	for range 1 + random.Intn(16) {
		region.Callouts = append(region.Callouts, number(width.callout))
	}
	for range region.SiteCount * len(region.Callouts) {
		region.Times = append(region.Times, number(width.time))
	}
	return region
}

// For each site that's drawn with no times, assessableRegion checks that the region is refused, and
// then fills in just one of them.
func assessableRegion(t *testing.T, random *rand.Rand) Region {
	t.Helper()
	region := randomRegion(random)
	areaCount := len(region.Callouts)
	for site := range region.SiteCount {
		if row := region.Times[site*areaCount:][:areaCount]; areaCount > 1 && slices.Max(row) == 0 {
			expectEqual(t, (&Plan{Sites: []int{0}}).Assess(region), noTimesAt(site))
			row[random.Intn(areaCount)] = 1
		}
	}
	return region
}

// If the region that's drawn has no callouts, placeableRegion checks that it's refused, and then
// gives it one.
func placeableRegion(t *testing.T, random *rand.Rand) Region {
	t.Helper()
	region := assessableRegion(t, random)
	if slices.Max(region.Callouts) == 0 {
		expectRefused(t, region, Request{VanCount: 1}, ErrNoCallouts, 0)
		region.Callouts[random.Intn(len(region.Callouts))] = 1
	}
	return region
}

// The same site may come up more than once.
func randomSites(random *rand.Rand, region Region, count int) []int {
	sites := make([]int, count)
	for van := range sites {
		sites[van] = random.Intn(region.SiteCount)
	}
	return sites
}
