package standby

// These are worked examples of plans for vans that may be out on a job.

import (
	"math"
	"testing"
)

func TestWithNoBusyShareOneVanServesBothBusyTowns(t *testing.T) {
	plan := mustPlace(t, busyRegion(0), twoVans, finishedAtOnce, 0, 2)
	expectEqual(t, summaryOf(plan), summary{[]int{0, 2}, 396, []int64{81, 12}, 0})
}

func TestABusyShareBringsABackupNearer(t *testing.T) {
	region := busyRegion(30)
	current := mustAssess(t, region, 0, 2)
	expectEqual(t, summaryOf(current), summary{[]int{0, 2}, 1856, []int64{60, 33}, 27})

	plan := mustPlace(t, region, twoVans, Outcome{SwapCount: 1, Finished: true}, 0, 2)
	expectEqual(t, summaryOf(plan), summary{[]int{0, 1}, 933, []int64{48, 45}, 12})

	pinned := Request{VanCount: 2, Pinned: []int{2}}
	expectEqual(t, mustPlace(t, region, pinned, finishedAtOnce, 0, 2), current)
	expectEqual(t, mustPlace(t, region, twoNoSwaps, stoppedAtOnce, 0, 2), current)
}

func TestTheBusyShareDecidesWhichSiteIsAdded(t *testing.T) {
	plan := mustPlace(t, busyRegion(30), twoNoSwaps, finishedAtOnce, 1)
	expectEqual(t, summaryOf(plan), summary{[]int{1, 0}, 933, []int64{45, 48}, 12})

	plan = mustPlace(t, busyRegion(0), twoNoSwaps, stoppedAtOnce, 1)
	expectEqual(t, summaryOf(plan), summary{[]int{1, 2}, 491, []int64{81, 12}, 0})
}

func TestTheBusyShareDecidesWhichSiteIsGivenUp(t *testing.T) {
	expectEqual(t, mustPlace(t, busyRegion(30), twoNoSwaps, finishedAtOnce, 0, 1, 2).Sites, []int{0, 1})
	expectEqual(t, mustPlace(t, busyRegion(0), twoNoSwaps, finishedAtOnce, 0, 1, 2).Sites, []int{0, 2})
}

func TestBusyVansFromScratch(t *testing.T) {
	plan := mustPlace(t, busyRegion(30), Request{VanCount: 1}, finishedAtOnce)
	expectEqual(t, summaryOf(plan), summary{[]int{1}, 2471, []int64{93}, 36})
	for _, cover := range plan.Cover {
		expectEqual(t, cover.Backup, nil)
	}

	plan = mustPlace(t, busyRegion(30), Request{VanCount: 3}, finishedAtOnce)
	expectEqual(t, summaryOf(plan), summary{[]int{1, 0, 2}, 520, []int64{40, 44, 9}, 3})
}

func TestVansThatShareASiteArePartedEvenIfThatScoresWorse(t *testing.T) {
	plan := mustAssess(t, busyRegion(50), 1, 1)
	expectEqual(t, summaryOf(plan), summary{[]int{1, 1}, 1019, []int64{47, 46}, 12})

	plan = mustPlace(t, busyRegion(50), twoVans, finishedAtOnce, 1, 1)
	expectEqual(t, summaryOf(plan), summary{[]int{1, 0}, 1043, []int64{47, 46}, 12})
}

func TestASwapHasToLowerTheRoundedScore(t *testing.T) {
	// The plan scores 2.7, and would score 2.6 with site 2.
	region := Region{
		SiteCount: 3, Times: []uint32{2, 9, 8}, Callouts: []uint32{1},
		Target: 15, Penalty: 2, BusyShare: 10,
	}
	plan := mustPlace(t, region, twoVans, finishedAtOnce, 0, 1)
	expectEqual(t, summaryOf(plan), summary{[]int{0, 1}, 2, []int64{1, 0}, 0})
}

func TestAScoreThatNeedsMoreThan64BitsBeforeItIsDivided(t *testing.T) {
	region := Region{
		SiteCount: 2, Times: []uint32{1, 4_000_000_000}, Callouts: []uint32{2_000_000_001},
		BusyShare: 99,
	}
	expectEqual(t, summaryOf(mustAssess(t, region, 0, 1)), summary{
		[]int{0, 1}, 7_920_000_003_980_000_000, []int64{20_000_000, 1_980_000_001}, 2_000_000_001,
	})
}

func TestASearchAmongTheLargestScores(t *testing.T) {
	// One more callout would get this region refused, whatever the busy share.
	const far = math.MaxUint32
	region := Region{
		SiteCount: 4,
		Times:     []uint32{far, far, far - 1, 0, 0, far, 1, far - 2},
		Callouts:  []uint32{1 << 30, 1 << 30},
	}
	for _, region.BusyShare = range []int{1, 50, 99} {
		for vanCount := 1; vanCount <= 3; vanCount++ {
			for _, current := range [][]int{nil, {0}, {0, 1}, {3, 2, 1, 0}} {
				expectPlainPlacement(t, region, Request{VanCount: vanCount}, current)
			}
		}
	}
}

func TestFiguresBeyond32Bits(t *testing.T) {
	most := uint32(math.MaxUint32)
	region := matrix([][]uint32{{1, 1, 1}}, most, most, most)
	region.BusyShare = 99
	want := summary{[]int{0}, 12_884_901_885, []int64{12_884_901_885}, 12_756_052_866}
	expectEqual(t, summaryOf(mustAssess(t, region, 0)), want)
}
