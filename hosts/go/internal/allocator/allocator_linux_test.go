package allocator

import (
	"math/rand"
	"reflect"
	"testing"

	"standby"
)

// A small call gets all its memory at once, so this has areas enough to need more partway through.
func largeRegion() standby.Region {
	random := rand.New(rand.NewSource(1))
	region := standby.Region{SiteCount: 20}
	for range 20_000 {
		region.Callouts = append(region.Callouts, 1)
		for range region.SiteCount {
			region.Times = append(region.Times, uint32(random.Intn(100)))
		}
	}
	return region
}

// Memory runs out at each allocation in turn, until there's enough for the call to succeed.
func expectCleanFailures(t *testing.T, call func(*standby.Plan) error) {
	start := func() standby.Plan {
		return standby.Plan{Sites: []int{2, 1, 0}, Score: 7, Workloads: []int64{4, 5, 6}, LateCallouts: 8}
	}
	answer := start()
	if err := call(&answer); err != nil {
		t.Fatal(err)
	}

	for count := range 1000 {
		plan, want := start(), answer
		var err error
		if held := Limit(count, func() { err = call(&plan) }); held != 0 {
			t.Errorf("with %d allocations, %d blocks weren't freed", count, held)
		}
		if err != nil {
			want = start()
		}
		if !reflect.DeepEqual(plan, want) {
			t.Errorf("with %d allocations, the plan is wrong, and the error is %v", count, err)
		}
		if err == nil {
			if count == 0 {
				t.Error("no allocation was refused, so nothing was tested")
			}
			return
		}
	}
	t.Error("the call never succeeded")
}

func TestPlaceSurvivesRunningOutOfMemory(t *testing.T) {
	region := largeRegion()
	for _, region.BusyShare = range []int{0, 25} {
		for _, vanCount := range []int{2, 3, 4} {
			expectCleanFailures(t, func(plan *standby.Plan) error {
				_, err := plan.Place(region, standby.Request{VanCount: vanCount})
				return err
			})
		}
	}
}

func TestAssessSurvivesRunningOutOfMemory(t *testing.T) {
	region := largeRegion()
	expectCleanFailures(t, func(plan *standby.Plan) error { return plan.Assess(region) })
}
