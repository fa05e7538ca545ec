package standby

// These are worked examples of the limits that README.md tells a planner about.

import (
	"testing"
)

func TestAFinishedPlanCanBeWorseThanOneFromOtherSites(t *testing.T) {
	region := matrix([][]uint32{{2, 2, 9, 9}, {9, 9, 2, 2}, {1, 9, 1, 9}, {9, 1, 9, 1}}, 1, 1, 1, 1)
	plan := mustPlace(t, region, twoVans, finishedAtOnce, 0, 1)
	expectEqual(t, summaryOf(plan), summary{[]int{0, 1}, 8, []int64{2, 2}, 0})

	plan = mustPlace(t, region, twoVans, finishedAtOnce)
	expectEqual(t, summaryOf(plan), summary{[]int{2, 3}, 4, []int64{2, 2}, 0})
}

func TestABetterScoreCanMeanMoreLateCallouts(t *testing.T) {
	region := matrix([][]uint32{{15, 15}, {2, 60}}, 110, 10)
	region.Penalty = 2
	plan := mustPlace(t, region, oneVan, finishedAfterOne, 0)
	expectEqual(t, summaryOf(plan), summary{[]int{1}, 1720, []int64{120}, 10})

	region.Penalty = 3
	plan = mustPlace(t, region, oneVan, finishedAtOnce, 0)
	expectEqual(t, summaryOf(plan), summary{[]int{0}, 1800, []int64{120}, 0})
}

func TestLongTimesMayNotCloseASite(t *testing.T) {
	request := Request{VanCount: 2, LeastGain: 50}
	region := matrix([][]uint32{{5, 20}, {120, 120}, {30, 5}}, 1000, 1)
	plan := mustPlace(t, region, request, heldBack, 0, 1)
	expectEqual(t, summaryOf(plan), summary{[]int{0, 1}, 5020, []int64{1001, 0}, 1})

	region = matrix([][]uint32{{5, 20}, {30, 5}}, 1000, 1)
	plan = mustPlace(t, region, request, finishedAtOnce, 0)
	expectEqual(t, summaryOf(plan), summary{[]int{0, 1}, 5005, []int64{1000, 1}, 0})
}

func TestASiteThatIsNeverUsedCanHoldALoneVanBack(t *testing.T) {
	near, withFarSite := matrix([][]uint32{{20}, {19}}, 100), matrix([][]uint32{{20}, {19}, {120}}, 100)
	near.BusyShare, withFarSite.BusyShare = 30, 30
	request := Request{VanCount: 1, LeastGain: 200}
	plan := mustPlace(t, near, request, finishedAfterOne, 0)
	expectEqual(t, summaryOf(plan), summary{[]int{1}, 1930, []int64{100}, 100})

	plan = mustPlace(t, withFarSite, request, heldBack, 0)
	expectEqual(t, summaryOf(plan), summary{[]int{0}, 5000, []int64{100}, 100})
}

func TestNewPinsAreDealtInOrderEvenIfTheVansThenCross(t *testing.T) {
	region := matrix([][]uint32{{1, 60}, {60, 1}, {2, 60}, {60, 2}}, 1, 1)
	for _, pinned := range [][]int{{3, 2}, {2, 3}} {
		plan := mustPlace(t, region, Request{VanCount: 2, Pinned: pinned}, finishedAtOnce, 0, 1)
		expectEqual(t, summaryOf(plan), summary{pinned, 4, []int64{1, 1}, 0})
	}
}
