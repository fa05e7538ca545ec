package standby

// These are worked examples of plans for vans that may be out on a job.

import "testing"

// busyRegion has two towns that are near each other, and a small one that's far from both.
func busyRegion(busyShare int) Region {
	return Region{
		SiteCount: 4,
		Times: []uint32{
			2, 8, 30,
			7, 3, 26,
			31, 25, 4,
			16, 12, 14,
		},
		Callouts:  []uint32{50, 31, 12},
		Target:    15,
		Penalty:   2,
		BusyShare: busyShare,
	}
}

func TestABusyShareOutOfRangeIsRefused(t *testing.T) {
	for _, busyShare := range []int{100, -1, 256, beyond32Bits, -beyond32Bits} {
		plan, want := Plan{Sites: []int{0, 1}}, Plan{Sites: []int{0, 1}}
		expectEqual(t, plan.Assess(busyRegion(30)), nil)
		expectEqual(t, want.Assess(busyRegion(30)), nil)

		_, err := plan.Place(busyRegion(busyShare), Request{VanCount: 2})
		expectEqual(t, err, ErrBusyShare)
		expectEqual(t, plan.Assess(busyRegion(busyShare)), ErrBusyShare)
		expectEqual(t, plan, want)
	}
}
