package standby

// These are the regions that several files of tests share.

import (
	"math"
	"math/rand"
	"slices"
)

// matrix takes a row of times for each site, and has a target of 15.
func matrix(rows [][]uint32, callouts ...uint32) Region {
	return Region{SiteCount: len(rows), Times: slices.Concat(rows...), Callouts: callouts, Target: 15}
}

// road has sites at 0, 10 and 32 along one road, and areas at 4, 15 and 30.
func road() Region {
	return Region{
		SiteCount: 3,
		Times: []uint32{
			4, 15, 30,
			6, 5, 20,
			28, 17, 2,
		},
		Callouts: []uint32{1, 2, 3},
		Target:   10,
		Penalty:  2,
	}
}

// twoTowns has sites 0 and 1 in the first town, and site 2 in the second.
func twoTowns(callouts ...uint32) Region {
	return matrix([][]uint32{{5, 60}, {6, 60}, {60, 5}}, callouts...)
}

// busyRegion has two towns that are near each other, and a small one that's far from both.
func busyRegion(busyShare int) Region {
	return Region{
		SiteCount: 4,
		Times: []uint32{
			2, 8, 30,
			7, 3, 26,
			31, 25, 4,
			16, 12, 14,
		},
		Callouts:  []uint32{50, 31, 12},
		Target:    15,
		Penalty:   2,
		BusyShare: busyShare,
	}
}

// county scatters sites and areas over a square that takes two hours to cross. Times are seconds.
func county(siteCount, areaCount int) Region {
	random := rand.New(rand.NewSource(1))
	point := func() [2]float64 { return [2]float64{7200 * random.Float64(), 7200 * random.Float64()} }

	region := Region{SiteCount: siteCount, Target: 1200, Penalty: 3}
	areas := make([][2]float64, areaCount)
	for area := range areas {
		areas[area] = point()
		region.Callouts = append(region.Callouts, uint32(random.Intn(500)))
	}
	for range siteCount {
		site := point()
		for _, area := range areas {
			region.Times = append(region.Times, uint32(math.Hypot(site[0]-area[0], site[1]-area[1])))
		}
	}
	return region
}

// Narrow times make ties, and each kind of number is sometimes as wide as its type.
func randomRegion(random *rand.Rand) Region {
	// A score has a bit for each bit of a time, a callout and the penalty, and 4 for the areas.
	widths := []struct{ time, callout, penalty int }{
		{1, 1, 1}, {2, 2, 0}, {7, 9, 3}, {32, 11, 16}, {11, 32, 16}, {32, 27, 0},
	}
	width := widths[random.Intn(len(widths))]
	number := func(bits int) uint32 { return uint32(random.Int63n(1 << bits)) }

	region := Region{
		SiteCount: 1 + random.Intn(16),
		Target:    number(width.time),
		Penalty:   uint16(number(width.penalty)),
	}
	for range 1 + random.Intn(16) {
		region.Callouts = append(region.Callouts, number(width.callout))
	}
	for range region.SiteCount * len(region.Callouts) {
		region.Times = append(region.Times, number(width.time))
	}
	return region
}

// assessableRegion draws a region, and fills in just one time for each site that has none.
func assessableRegion(random *rand.Rand) Region {
	region := randomRegion(random)
	for _, site := range sitesWithoutTimes(region) {
		fillInOne(random, timesFrom(region, site))
	}
	return region
}

// placeableRegion also gives the region one callout if it has none.
func placeableRegion(random *rand.Rand) Region {
	region := assessableRegion(random)
	if slices.Max(region.Callouts) == 0 {
		fillInOne(random, region.Callouts)
	}
	return region
}

func sitesWithoutTimes(region Region) (sites []int) {
	for site := range region.SiteCount {
		if times := timesFrom(region, site); len(times) > 1 && slices.Max(times) == 0 {
			sites = append(sites, site)
		}
	}
	return sites
}

// timesFrom returns the site's own row of the matrix, and not a copy.
func timesFrom(region Region, site int) []uint32 {
	return region.Times[site*len(region.Callouts):][:len(region.Callouts)]
}

func fillInOne(random *rand.Rand, zeros []uint32) { zeros[random.Intn(len(zeros))] = 1 }

// The same site may come up more than once.
func randomSites(random *rand.Rand, region Region, count int) []int {
	sites := make([]int, count)
	for van := range sites {
		sites[van] = random.Intn(region.SiteCount)
	}
	return sites
}
