package standby

import (
	"testing"
)

func TestAssess(t *testing.T) {
	plan := Plan{Sites: []int{1, 0}}
	expectEqual(t, plan.Assess(road()), nil)
	expectEqual(t, plan, Plan{
		Sites: []int{1, 0},
		Cover: []Cover{
			{Responder{1, 4}, &Responder{0, 6}, BackedUp},
			{Responder{0, 5}, &Responder{1, 15}, Single},
			{Responder{0, 20}, &Responder{1, 30}, Late},
		},
		Score:        4 + 2*5 + 3*(20+2*10),
		Workloads:    []int64{2 + 3, 1},
		LateCallouts: 3,
	})
}

func TestALoneVanHasNoBackup(t *testing.T) {
	plan := Plan{Sites: []int{0}}
	expectEqual(t, plan.Assess(road()), nil)
	expectEqual(t, plan.Cover[0], Cover{Responder{0, 4}, nil, Single})
}

func TestPlace(t *testing.T) {
	plan := Plan{Sites: []int{1, 0}}
	before := plan
	outcome, err := plan.Place(road(), Request{VanCount: 2})
	expectEqual(t, err, nil)
	expectEqual(t, outcome, Outcome{SwapCount: 1, Finished: true})
	expectEqual(t, plan, Plan{
		Sites: []int{1, 2},
		Cover: []Cover{
			{Responder{0, 6}, &Responder{1, 28}, Single},
			{Responder{0, 5}, &Responder{1, 17}, Single},
			{Responder{1, 2}, &Responder{0, 20}, Single},
		},
		Score:     6 + 2*5 + 3*2,
		Workloads: []int64{1 + 2, 3},
	})
	expectEqual(t, before.Sites, []int{1, 0})
}

func TestAForecastOfAllZerosCanBeAssessed(t *testing.T) {
	plan := mustAssess(t, twoTowns(0, 0), 2, 0)
	expectEqual(t, summaryOf(plan), summary{[]int{2, 0}, 0, []int64{0, 0}, 0})
	for _, cover := range plan.Cover {
		expectEqual(t, cover.Strength, Single)
	}
}

func TestOneCalloutIsEnoughToPlaceVans(t *testing.T) {
	plan := mustPlace(t, twoTowns(0, 1), Request{VanCount: 2, Pinned: []int{1}}, finishedAtOnce, 2, 0)
	expectEqual(t, summaryOf(plan), summary{[]int{2, 1}, 5, []int64{1, 0}, 0})
}

func TestASiteMayBeInOneOfTheAreas(t *testing.T) {
	region := matrix([][]uint32{{5, 60}, {60, 5}, {0, 1}}, 100, 100)
	plan := mustPlace(t, region, twoVans, finishedAfterOne, 0, 1)
	expectEqual(t, summaryOf(plan), summary{[]int{2, 1}, 100, []int64{200, 0}, 0})

	plan = mustPlace(t, matrix([][]uint32{{5}, {0}}, 100), Request{VanCount: 1}, finishedAfterOne, 0)
	expectEqual(t, summaryOf(plan), summary{[]int{1}, 0, []int64{100}, 0})
}
