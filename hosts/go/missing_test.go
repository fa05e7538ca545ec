package standby

// These are worked examples of regions whose data didn't all load.

import (
	"testing"
)

func TestAForecastOfAllZerosCanBeAssessedButNotPlaced(t *testing.T) {
	times := [][]uint32{{5, 60}, {6, 60}, {60, 5}}
	pinned := Request{VanCount: 2, Pinned: []int{1}}
	for _, request := range []Request{pinned, twoVans, twoNoSwaps} {
		expectRefused(t, matrix(times, 0, 0), request, ErrNoCallouts, 2, 0)
	}

	plan := mustAssess(t, matrix(times, 0, 0), 2, 0)
	expectEqual(t, summaryOf(plan), summary{[]int{2, 0}, 0, []int64{0, 0}, 0})
	for _, cover := range plan.Cover {
		expectEqual(t, cover.Strength, Single)
	}

	plan = mustPlace(t, matrix(times, 0, 1), pinned, finishedAtOnce, 2, 0)
	expectEqual(t, summaryOf(plan), summary{[]int{2, 1}, 5, []int64{1, 0}, 0})
}

func TestASiteWithNoTimesIsRefused(t *testing.T) {
	region := matrix([][]uint32{{5, 60}, {60, 5}, {0, 0}}, 100, 100)
	expectRefused(t, region, twoVans, ErrNoTimes, 0, 1)

	plan := plainPlan(region, []int{0, 1})
	expectEqual(t, plan.Assess(region), noTimesAt(2))
	expectEqual(t, plan, plainPlan(region, []int{0, 1}))
}

func TestASiteMayBeInOneOfTheAreas(t *testing.T) {
	region := matrix([][]uint32{{5, 60}, {60, 5}, {0, 1}}, 100, 100)
	plan := mustPlace(t, region, twoVans, finishedAfterOne, 0, 1)
	expectEqual(t, summaryOf(plan), summary{[]int{2, 1}, 100, []int64{200, 0}, 0})

	plan = mustPlace(t, matrix([][]uint32{{5}, {0}}, 100), Request{VanCount: 1}, finishedAfterOne, 0)
	expectEqual(t, summaryOf(plan), summary{[]int{1}, 0, []int64{100}, 0})
}
