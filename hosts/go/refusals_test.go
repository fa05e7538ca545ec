package standby

// These are all the tests of refusals. Each checks the reason, and that the plan is unchanged.

import (
	"cmp"
	"errors"
	"fmt"
	"math"
	"math/rand"
	"slices"
	"testing"
)

func expectPlaceRefused(t *testing.T, region Region, request Request, want error, current ...int) {
	t.Helper()
	expectRefused(t, region, want, current, func(plan *Plan) error {
		t.Helper()
		outcome, err := plan.Place(region, request)
		expectEqual(t, outcome, Outcome{})
		return err
	})
}

func expectAssessRefused(t *testing.T, region Region, want error, sites ...int) {
	t.Helper()
	expectRefused(t, region, want, sites, func(plan *Plan) error { return plan.Assess(region) })
}

func expectRefused(t *testing.T, region Region, want error, sites []int, call func(*Plan) error) {
	t.Helper()
	plan := markedPlan(region, sites)
	err := call(&plan)
	expectEqual(t, err, want)
	expectEqual(t, plan, markedPlan(region, sites))

	// Callers test for the reason with errors.Is, even if the error also names a site.
	if reason := cmp.Or(errors.Unwrap(want), want); !errors.Is(err, reason) {
		t.Errorf("got %v, which isn't %v", err, reason)
	}
}

// markedPlan fills a whole plan with figures that no call would give, so that any write shows.
func markedPlan(region Region, sites []int) Plan {
	plan := Plan{Sites: slices.Clone(sites), Score: -1, LateCallouts: -1}
	for range sites {
		plan.Workloads = append(plan.Workloads, -1)
	}
	for range region.Callouts {
		plan.Cover = append(plan.Cover, Cover{Responder{-1, 7}, &Responder{-2, 8}, Single})
	}
	return plan
}

func unknownSite(site int) error { return fmt.Errorf("%w %d", ErrUnknownSite, site) }

func noTimesAt(site int) error { return fmt.Errorf("%w (site %d)", ErrNoTimes, site) }

func TestARegionThatMakesNoSenseIsRefused(t *testing.T) {
	huge := []uint32{math.MaxUint32}
	for _, test := range []struct {
		region Region
		want   error
	}{
		{Region{}, ErrEmptyRegion},
		{Region{SiteCount: 2, Times: huge, Callouts: huge}, ErrMatrixSize},
		{Region{SiteCount: 3, Times: nil, Callouts: road().Callouts}, ErrMatrixSize},
		{Region{SiteCount: 1, Times: huge, Callouts: huge}, ErrScoreTooLarge},
	} {
		expectPlaceRefused(t, test.region, oneVan, test.want, 0)
		expectAssessRefused(t, test.region, test.want, 0)
	}
}

// Other tests get answers for these regions with one callout fewer.
func TestOneCalloutPastTheLargestScoreIsRefused(t *testing.T) {
	const far = math.MaxUint32
	for _, region := range []Region{
		{SiteCount: 1, Times: []uint32{far}, Callouts: []uint32{1<<31 + 1}},
		{
			SiteCount: 4,
			Times:     []uint32{far, far, far - 1, 0, 0, far, 1, far - 2},
			Callouts:  []uint32{1 << 30, 1<<30 + 1},
			BusyShare: 99,
		},
	} {
		expectPlaceRefused(t, region, oneVan, ErrScoreTooLarge, 0)
		expectAssessRefused(t, region, ErrScoreTooLarge, 0)
	}
}

func TestABusyShareOutOfRangeIsRefused(t *testing.T) {
	for _, busyShare := range []int{100, -1, 256, beyond32Bits, -beyond32Bits} {
		expectPlaceRefused(t, busyRegion(busyShare), twoVans, ErrBusyShare, 0, 1)
		expectAssessRefused(t, busyRegion(busyShare), ErrBusyShare, 0, 1)
	}
}

func TestAnAssessmentNeedsVansAtKnownSites(t *testing.T) {
	expectAssessRefused(t, road(), ErrNoVans)
	expectAssessRefused(t, road(), unknownSite(3), 0, 3)
}

func TestAnUnknownSiteIsNamed(t *testing.T) {
	expectAssessRefused(t, road(), unknownSite(-5), -5)
	expectEqual(t, unknownSite(-5).Error(), "standby: unknown site -5")
}

func TestARequestThatCannotBeMetIsRefused(t *testing.T) {
	negative := -1
	for want, request := range map[error]Request{
		ErrNoVans:      {},
		ErrTooManyVans: {VanCount: 4},
		ErrTooManyPins: {VanCount: 1, Pinned: []int{0, 1}},
		unknownSite(3): {VanCount: 1, Pinned: []int{3}},
		ErrMaxSwaps:    {VanCount: 1, MaxSwaps: &negative},
	} {
		expectPlaceRefused(t, road(), request, want, 1, 0)
	}
}

func TestALeastGainOutOfRangeIsRefused(t *testing.T) {
	for _, leastGain := range []int{-1, 10_001, 1 << 16, beyond32Bits, -beyond32Bits} {
		request := Request{VanCount: 2, LeastGain: leastGain}
		expectPlaceRefused(t, busyRegion(30), request, ErrLeastGain, 0, 2)
	}
}

// Cut to 32 bits or fewer, each of these numbers would be accepted.
func TestHugeNumbersAreRefused(t *testing.T) {
	hugeRegion, negative := road(), -beyond32Bits
	hugeRegion.SiteCount += beyond32Bits
	unknown := unknownSite(beyond32Bits)

	expectPlaceRefused(t, hugeRegion, oneVan, ErrMatrixSize)
	expectPlaceRefused(t, road(), Request{VanCount: 1 + beyond32Bits}, ErrTooManyVans)
	expectPlaceRefused(t, road(), Request{VanCount: 1 - beyond32Bits}, ErrNoVans)
	expectPlaceRefused(t, road(), Request{VanCount: 1, MaxSwaps: &negative}, ErrMaxSwaps)
	expectPlaceRefused(t, road(), Request{VanCount: 1, Pinned: []int{beyond32Bits}}, unknown)
	expectPlaceRefused(t, road(), oneVan, unknown, beyond32Bits)
}

func TestNoVanIsPlacedOnAForecastOfAllZeros(t *testing.T) {
	for _, request := range []Request{{VanCount: 2, Pinned: []int{1}}, twoVans, twoNoSwaps} {
		expectPlaceRefused(t, twoTowns(0, 0), request, ErrNoCallouts, 2, 0)
	}
}

func TestASiteWithNoTimesIsRefused(t *testing.T) {
	region := matrix([][]uint32{{5, 60}, {60, 5}, {0, 0}}, 100, 100)
	expectPlaceRefused(t, region, twoVans, noTimesAt(2), 0, 1)
	expectAssessRefused(t, region, noTimesAt(2), 0, 1)
}

func TestTheReasonThatIsGivenIfSeveralAreTrue(t *testing.T) {
	times := [][]uint32{{5, 60}, {0, 0}, {0, 0}}
	expectPlaceRefused(t, matrix(times, 0, 0), Request{VanCount: 1, Pinned: []int{3}}, unknownSite(3), 0)
	expectPlaceRefused(t, matrix(times, 0, 0), oneVan, ErrNoCallouts, 0)
	expectAssessRefused(t, matrix(times, 0, 0), noTimesAt(1), 0)
	expectPlaceRefused(t, matrix(times, 1, 1), oneVan, noTimesAt(1), 0)
}

// These are the regions that random_test.go draws, before their gaps are filled in.
func TestARandomRegionIsRefusedForEachGapInItsData(t *testing.T) {
	for seed := range int64(2000) {
		random := rand.New(rand.NewSource(seed))
		region := randomRegion(random)
		for _, site := range sitesWithoutTimes(region) {
			expectAssessRefused(t, region, noTimesAt(site), 0)
			fillInOne(random, timesFrom(region, site))
		}
		if slices.Max(region.Callouts) == 0 {
			expectPlaceRefused(t, region, oneVan, ErrNoCallouts, 0)
		}
		if t.Failed() {
			t.Fatalf("seed %d: %+v", seed, region)
		}
	}
}
