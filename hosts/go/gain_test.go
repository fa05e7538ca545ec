package standby

// These are worked examples of plans that have to gain enough to be worth the move.

import (
	"math"
	"testing"
)

func TestAPlanIsHeldBackOnlyIfItGainsTooLittle(t *testing.T) {
	region := busyRegion(30)
	plan := mustPlace(t, region, Request{VanCount: 2, LeastGain: 4973}, finishedAfterOne, 0, 2)
	expectEqual(t, summaryOf(plan), summary{[]int{0, 1}, 933, []int64{48, 45}, 12})

	request := Request{VanCount: 2, LeastGain: 4974}
	plan = mustPlace(t, region, request, heldBack, 0, 2)
	expectEqual(t, summaryOf(plan), summary{[]int{0, 2}, 1856, []int64{60, 33}, 27})
	expectEqual(t, plan, mustAssess(t, region, 0, 2))
	for _, cover := range plan.Cover {
		expectEqual(t, cover.Strength, Single)
	}

	// Calling again doesn't finish it.
	expectEqual(t, mustPlace(t, region, request, heldBack, plan.Sites...), plan)
}

func TestTheGainIsThatOfTheWholePlan(t *testing.T) {
	region, request := busyRegion(30), Request{VanCount: 2, LeastGain: 6000}
	expectEqual(t, mustAssess(t, region, 3, 2).Score, 2337)
	plan := mustPlace(t, region, request, Outcome{SwapCount: 2, Finished: true}, 3, 2)
	expectEqual(t, summaryOf(plan), summary{[]int{1, 0}, 933, []int64{45, 48}, 12})
}

func TestTheGainHasToComeWithinTheSwapLimit(t *testing.T) {
	region, limit := busyRegion(30), 1
	request := Request{VanCount: 2, MaxSwaps: &limit}
	expectEqual(t, mustPlace(t, region, request, Outcome{SwapCount: 1}, 3, 2).Score, 958)

	request.LeastGain = 6000
	plan := mustPlace(t, region, request, heldBack, 3, 2)
	expectEqual(t, summaryOf(plan), summary{[]int{3, 2}, 2337, []int64{60, 33}, 59})

	limit = 0
	expectEqual(t, mustPlace(t, region, request, stoppedAtOnce, 3, 2), plan)
}

func TestNothingIsHeldBackWithNoBetterPlanOrNoCurrentSites(t *testing.T) {
	region, request := busyRegion(30), Request{VanCount: 2, LeastGain: 10_000}
	plan := mustPlace(t, region, request, finishedAtOnce, 1, 0)
	expectEqual(t, summaryOf(plan), summary{[]int{1, 0}, 933, []int64{45, 48}, 12})
	expectEqual(t, mustPlace(t, region, request, finishedAtOnce), plan)
}

func TestAForcedMoveIsNeverHeldBack(t *testing.T) {
	for _, test := range []struct {
		request       Request
		current, want []int
	}{
		{Request{VanCount: 3}, []int{1, 0}, []int{1, 0, 2}},
		{Request{VanCount: 1}, []int{1, 0}, []int{1}},
		{Request{VanCount: 2, Pinned: []int{3}}, []int{1, 0}, []int{3, 0}},
		{Request{VanCount: 2}, []int{1, 1}, []int{1, 0}},
		{Request{VanCount: 2}, []int{1, 0, 0}, []int{1, 0}},
	} {
		free := Plan{Sites: test.current}
		outcome, err := free.Place(busyRegion(30), test.request)
		expectEqual(t, err, nil)
		expectEqual(t, free.Sites, test.want)

		test.request.LeastGain = 10_000
		expectEqual(t, mustPlace(t, busyRegion(30), test.request, outcome, test.current...), free)
	}
}

func TestVansArePartedEvenIfTheSwapAfterThatIsHeldBack(t *testing.T) {
	region := busyRegion(30)
	expectEqual(t, mustPlace(t, region, twoVans, finishedAfterOne, 3, 3).Sites, []int{1, 0})

	plan := mustPlace(t, region, Request{VanCount: 2, LeastGain: 10_000}, heldBack, 3, 3)
	expectEqual(t, plan, plainPlan(region, []int{3, 0}))
}

func TestTheGainIsMeasuredFromTheForcedPlan(t *testing.T) {
	region := matrix([][]uint32{{200, 900}, {199, 900}, {900, 10}, {900, 900}}, 1, 1)
	for _, test := range []struct{ current, pinned []int }{
		{[]int{0, 2, 3}, nil},
		{[]int{0}, nil},
		{[]int{0, 0}, nil},
		{[]int{0, 3}, []int{2}},
	} {
		request := Request{VanCount: 2, Pinned: test.pinned, LeastGain: 47}
		plan := mustPlace(t, region, request, finishedAfterOne, test.current...)
		expectEqual(t, summaryOf(plan), summary{[]int{1, 2}, 209, []int64{1, 1}, 1})

		request.LeastGain = 48
		plan = mustPlace(t, region, request, heldBack, test.current...)
		expectEqual(t, summaryOf(plan), summary{[]int{0, 2}, 210, []int64{1, 1}, 1})

		request.MaxSwaps = new(int)
		expectEqual(t, mustPlace(t, region, request, stoppedAtOnce, test.current...), plan)
	}
}

func TestSwapsAreOnlyHeldBackIfThereIsACurrentSite(t *testing.T) {
	region := matrix([][]uint32{{1, 20}, {10, 10}, {20, 1}}, 1, 1)
	request := Request{VanCount: 2, LeastGain: 10_000}
	plan := mustPlace(t, region, request, finishedAfterOne)
	expectEqual(t, summaryOf(plan), summary{[]int{2, 0}, 2, []int64{1, 1}, 0})

	plan = mustPlace(t, region, request, heldBack, 1)
	expectEqual(t, summaryOf(plan), summary{[]int{1, 0}, 11, []int64{1, 1}, 0})
}

func TestAScoreOfZeroIsNeverHeldBack(t *testing.T) {
	region := matrix([][]uint32{{0, 9}, {9, 0}, {5, 5}}, 1, 1)
	request := Request{VanCount: 2, LeastGain: 10_000}
	plan := mustPlace(t, region, request, finishedAtOnce, 0)
	expectEqual(t, summaryOf(plan), summary{[]int{0, 1}, 0, []int64{1, 1}, 0})

	plan = mustPlace(t, region, request, finishedAfterOne, 2)
	expectEqual(t, summaryOf(plan), summary{[]int{1, 0}, 0, []int64{1, 1}, 0})
}

func TestAPinThatHasAVanForcesNoMove(t *testing.T) {
	request := Request{VanCount: 2, Pinned: []int{0, 0}, LeastGain: 4974}
	expectEqual(t, mustPlace(t, busyRegion(30), request, heldBack, 2, 0).Sites, []int{2, 0})
}

func TestAGainIsComparedExactly(t *testing.T) {
	for _, test := range []struct {
		callouts  uint32
		times     []uint32
		leastGain int
		want      Outcome
		site      int
		score     int64
	}{
		{1, []uint32{200, 199}, 50, finishedAfterOne, 1, 199},
		{1, []uint32{200, 199}, 51, heldBack, 0, 200},
		{2_000_000_001, []uint32{4_000_000_000, 3_999_600_000}, 1, finishedAfterOne, 1, 7_999_200_003_999_600_000},
		{2_000_000_001, []uint32{4_000_000_000, 3_999_600_001}, 1, heldBack, 0, 8_000_000_004_000_000_000},

		// Only a score of 0 gains the whole 100%.
		{1 << 31, []uint32{math.MaxUint32, 0}, 10_000, finishedAfterOne, 1, 0},
		{1 << 31, []uint32{math.MaxUint32, 1}, 10_000, heldBack, 0, math.MaxUint32 << 31},
	} {
		region := Region{SiteCount: 2, Times: test.times, Callouts: []uint32{test.callouts}}
		for _, current := range [][]int{{0}, {0, 0}} {
			plan := mustPlace(t, region, Request{VanCount: 1, LeastGain: test.leastGain}, test.want, current...)
			expectEqual(t, plan.Sites, []int{test.site})
			expectEqual(t, plan.Score, test.score)
		}
	}
}

func TestAFullSizePlanIsHeldBack(t *testing.T) {
	region := county(300, 1000)
	region.BusyShare = 25
	current := []int{11, 10, 9, 8, 7, 6, 5, 4, 3, 2, 1, 0}
	plan := mustPlace(t, region, Request{VanCount: 12, LeastGain: 10_000}, heldBack, current...)
	expectEqual(t, plan, plainPlan(region, current))
}
