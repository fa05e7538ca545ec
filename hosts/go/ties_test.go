package standby

// These are worked examples of sites to add or give up that leave the same score.

import (
	"math"
	"testing"
)

func TestBackupSettlesATie(t *testing.T) {
	oneArea := matrix([][]uint32{{5}, {90}, {6}}, 100)
	twoAreas := [][]uint32{{5, 5}, {90, 90}, {6, 40}, {40, 15}}
	for _, test := range []struct {
		region        Region
		current, want []int
		score         int64
	}{
		{oneArea, nil, []int{0, 2}, 500},
		{oneArea, []int{0, 2, 1}, []int{0, 2}, 500},
		{matrix(twoAreas, 10, 11), []int{0}, []int{0, 3}, 105},
		{matrix(twoAreas, 10, 10), []int{0}, []int{0, 2}, 100},

		// No van is swapped for backup alone, and the score comes first.
		{oneArea, []int{0, 1}, []int{0, 1}, 500},
		{matrix([][]uint32{{5, 40}, {90, 39}, {6, 90}}, 100, 1), []int{0}, []int{0, 1}, 539},

		// The callouts that site 2 backs up would be 0 in 32 bits.
		{matrix([][]uint32{{1, 1}, {90, 6}, {6, 6}}, math.MaxUint32, 1), []int{0}, []int{0, 2}, 1 << 32},
	} {
		plan := mustPlace(t, test.region, twoVans, finishedAtOnce, test.current...)
		expectEqual(t, plan, plainPlan(test.region, test.want))
		expectEqual(t, plan.Score, test.score)
	}
}

func TestTheEarlierVansSiteIsGivenUpIfBackupTiesToo(t *testing.T) {
	region := matrix([][]uint32{{5}, {90}, {6}, {7}}, 100)
	for _, test := range []struct{ current, pinned, want []int }{
		{[]int{3, 2, 0}, nil, []int{0, 2}},
		{[]int{2, 3, 0}, nil, []int{0, 3}},
		{[]int{2, 3, 0}, []int{1}, []int{0, 1}},
	} {
		plan := mustPlace(t, region, Request{VanCount: 2, Pinned: test.pinned}, finishedAtOnce, test.current...)
		expectEqual(t, plan, plainPlan(region, test.want))
		expectEqual(t, plan.Score, 500)
	}
}
