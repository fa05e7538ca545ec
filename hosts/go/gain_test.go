package standby

// These are worked examples of plans that have to gain enough to be worth the move.

import "testing"

func TestALeastGainOutOfRangeIsRefused(t *testing.T) {
	region := busyRegion(30)
	for _, leastGain := range []int{-1, 10_001, 1 << 16, beyond32Bits, -beyond32Bits} {
		plan := mustAssess(t, region, 0, 2)
		outcome, err := plan.Place(region, Request{VanCount: 2, LeastGain: leastGain})
		expectEqual(t, err, ErrLeastGain)
		expectEqual(t, outcome, Outcome{})

		expectEqual(t, summaryOf(plan), summary{[]int{0, 2}, 1856, []int64{60, 33}, 27})
		expectEqual(t, plan, plainPlan(region, []int{0, 2}))
	}
}
