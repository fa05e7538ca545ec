package standby

// These are the values and checks that several files of tests share.

import (
	"reflect"
	"slices"
	"testing"
)

// beyond32Bits is 0 in any type that's too narrow for it.
const beyond32Bits = 1 << 32

var (
	oneVan     = Request{VanCount: 1}
	twoVans    = Request{VanCount: 2}
	twoNoSwaps = Request{VanCount: 2, MaxSwaps: new(int)}

	finishedAtOnce   = Outcome{Finished: true}
	finishedAfterOne = Outcome{SwapCount: 1, Finished: true}
	stoppedAtOnce    = Outcome{Finished: false}
	heldBack         = Outcome{SwapCount: 0, Finished: false, HeldBack: true}
)

// A summary is a plan without its cover.
type summary struct {
	sites     []int
	score     int64
	workloads []int64
	late      int64
}

func summaryOf(plan Plan) summary {
	return summary{plan.Sites, plan.Score, plan.Workloads, plan.LateCallouts}
}

func expectEqual[T any](t *testing.T, got, want T) {
	t.Helper()
	if !reflect.DeepEqual(got, want) {
		t.Errorf("got %+v, want %+v", got, want)
	}
}

func mustAssess(t *testing.T, region Region, sites ...int) Plan {
	t.Helper()
	plan := Plan{Sites: sites}
	expectEqual(t, plan.Assess(region), nil)
	return plan
}

func mustPlace(t *testing.T, region Region, request Request, want Outcome, current ...int) Plan {
	t.Helper()
	plan := Plan{Sites: current}
	outcome, err := plan.Place(region, request)
	expectEqual(t, err, nil)
	expectEqual(t, outcome, want)
	return plan
}

// expectPlainPlacement compares all that Place hands back with the plain version.
func expectPlainPlacement(t *testing.T, region Region, request Request, current []int) {
	t.Helper()
	wantSites, wantOutcome := plainPlace(region, request, current)

	plan := Plan{Sites: slices.Clone(current)}
	outcome, err := plan.Place(region, request)
	if err != nil {
		t.Error(err)
		return
	}
	expectEqual(t, outcome, wantOutcome)
	expectEqual(t, plan, plainPlan(region, wantSites))

	// A van whose site is still chosen stays there.
	for van, site := range plan.Sites {
		if first := slices.Index(current, site); 0 <= first && first < request.VanCount {
			expectEqual(t, van, first)
		}
	}
}
