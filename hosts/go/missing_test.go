package standby

// These are worked examples of regions whose data didn't all load.

import (
	"errors"
	"slices"
	"testing"
)

// matrix takes a row of times for each site, and has a target of 15.
func matrix(rows [][]uint32, callouts ...uint32) Region {
	return Region{SiteCount: len(rows), Times: slices.Concat(rows...), Callouts: callouts, Target: 15}
}

// expectRefused checks that Place gives this reason, and leaves the whole plan as it was.
func expectRefused(t *testing.T, region Region, request Request, want error, current ...int) {
	t.Helper()
	plan := plainPlan(region, current)
	outcome, err := plan.Place(region, request)
	if !errors.Is(err, want) {
		t.Errorf("got %v, want %v", err, want)
	}
	expectEqual(t, outcome, Outcome{})
	expectEqual(t, plan, plainPlan(region, current))
}

func TestAForecastOfAllZerosCanBeAssessedButNotPlaced(t *testing.T) {
	times := [][]uint32{{5, 60}, {6, 60}, {60, 5}}
	pinned := Request{VanCount: 2, Pinned: []int{1}}
	for _, request := range []Request{pinned, twoVans, twoNoSwaps} {
		expectRefused(t, matrix(times, 0, 0), request, ErrNoCallouts, 2, 0)
	}

	plan := mustAssess(t, matrix(times, 0, 0), 2, 0)
	expectEqual(t, summaryOf(plan), summary{[]int{2, 0}, 0, []int64{0, 0}, 0})
	for _, cover := range plan.Cover {
		expectEqual(t, cover.Strength, Single)
	}

	plan = mustPlace(t, matrix(times, 0, 1), pinned, finishedAtOnce, 2, 0)
	expectEqual(t, summaryOf(plan), summary{[]int{2, 1}, 5, []int64{1, 0}, 0})
}
