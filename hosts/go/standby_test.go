package standby

import (
	"errors"
	"math"
	"testing"
)

func TestAssess(t *testing.T) {
	plan := Plan{Sites: []int{1, 0}}
	expectEqual(t, plan.Assess(road()), nil)
	expectEqual(t, plan, Plan{
		Sites: []int{1, 0},
		Cover: []Cover{
			{Responder{1, 4}, &Responder{0, 6}, BackedUp},
			{Responder{0, 5}, &Responder{1, 15}, Single},
			{Responder{0, 20}, &Responder{1, 30}, Late},
		},
		Score:        4 + 2*5 + 3*(20+2*10),
		Workloads:    []int64{2 + 3, 1},
		LateCallouts: 3,
	})
}

func TestALoneVanHasNoBackup(t *testing.T) {
	plan := Plan{Sites: []int{0}}
	expectEqual(t, plan.Assess(road()), nil)
	expectEqual(t, plan.Cover[0], Cover{Responder{0, 4}, nil, Single})
}

func TestAssessRefusals(t *testing.T) {
	huge := []uint32{math.MaxUint32}
	for _, test := range []struct {
		region Region
		sites  []int
		want   error
	}{
		{Region{}, []int{0}, ErrEmptyRegion},
		{Region{SiteCount: 2, Times: huge, Callouts: huge}, []int{0}, ErrMatrixSize},
		{Region{SiteCount: 1, Times: huge, Callouts: huge}, []int{0}, ErrScoreTooLarge},
		{road(), nil, ErrNoVans},
		{road(), []int{0, 3}, ErrUnknownSite},
	} {
		plan := Plan{Sites: test.sites, Score: 7}
		if err := plan.Assess(test.region); !errors.Is(err, test.want) {
			t.Errorf("got %v, want %v", err, test.want)
		}
		expectEqual(t, plan, Plan{Sites: test.sites, Score: 7})
	}
}

func TestAnUnknownSiteIsNamed(t *testing.T) {
	plan := Plan{Sites: []int{-5}}
	expectEqual(t, plan.Assess(road()).Error(), "standby: unknown site -5")
}

func TestPlace(t *testing.T) {
	plan := Plan{Sites: []int{1, 0}}
	before := plan
	outcome, err := plan.Place(road(), Request{VanCount: 2})
	expectEqual(t, err, nil)
	expectEqual(t, outcome, Outcome{SwapCount: 1, Finished: true})
	expectEqual(t, plan, Plan{
		Sites: []int{1, 2},
		Cover: []Cover{
			{Responder{0, 6}, &Responder{1, 28}, Single},
			{Responder{0, 5}, &Responder{1, 17}, Single},
			{Responder{1, 2}, &Responder{0, 20}, Single},
		},
		Score:     6 + 2*5 + 3*2,
		Workloads: []int64{1 + 2, 3},
	})
	expectEqual(t, before.Sites, []int{1, 0})
}

func TestPlaceRefusals(t *testing.T) {
	negative := -1
	for want, request := range map[error]Request{
		ErrNoVans:      {},
		ErrTooManyVans: {VanCount: 4},
		ErrTooManyPins: {VanCount: 1, Pinned: []int{0, 1}},
		ErrUnknownSite: {VanCount: 1, Pinned: []int{3}},
		ErrMaxSwaps:    {VanCount: 1, MaxSwaps: &negative},
	} {
		plan := Plan{Sites: []int{1, 0}, Score: 7}
		if _, err := plan.Place(road(), request); !errors.Is(err, want) {
			t.Errorf("got %v, want %v", err, want)
		}
		expectEqual(t, plan, Plan{Sites: []int{1, 0}, Score: 7})
	}
}
