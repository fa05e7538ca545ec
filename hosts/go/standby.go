// Package standby chooses the sites where patrol vans should wait for breakdowns.
//
// Any number of goroutines may share a Region, as long as each has its own Plan.
package standby

import "errors"

// Region describes the sites and areas, which are numbered from 0. Times may be in any one unit.
// The library reads the slices in place, so don't change them during a call.
type Region struct {
	SiteCount int
	// Times[site*len(Callouts)+area] is the travel time from a site to an area. With two or more
	// areas, a site whose times are all 0 gets ErrNoTimes, even if it isn't used. A row that's only
	// partly filled in can't be detected, and nor can a matrix with a row for each area.
	Times []uint32
	// Callouts has the callouts that are expected in each area. If they're all 0, Place returns
	// ErrNoCallouts, but Assess still works.
	Callouts []uint32
	// A wait is long if it's more than Target.
	Target uint32
	// Penalty is what each unit of time past Target costs, on top of the 1 that any unit costs.
	Penalty uint16
	// BusyShare is the percentage of callouts that find their first van out, and go to the backup.
	// It may be from 0 to 99.
	BusyShare int
}

// Request says what a plan must have.
type Request struct {
	VanCount int
	// Pinned sites must have a van.
	Pinned []int
	// If MaxSwaps isn't nil, the search stops after that many swaps, which may be 0. Moves that
	// VanCount or Pinned force aren't swaps, and nor is parting vans that share a site.
	MaxSwaps *int
	// LeastGain is in hundredths of a percent, from 0 to 10,000. Gain is measured from the forced
	// plan, which is the one that a MaxSwaps of 0 would give. That's just the current sites if they
	// meet the request. If the swaps together lower its score by less, they're all held back. With
	// no current sites, nothing is held back.
	LeastGain int
}

// Outcome says how a search ended.
type Outcome struct {
	SwapCount int
	// Finished means that no single swap would improve the score. It's false only if the search
	// reached MaxSwaps, and then another call carries on from there, or if HeldBack is true.
	Finished bool
	// HeldBack means that the search's swaps gained less than LeastGain. The plan is the forced
	// plan, SwapCount is 0, and the same call again won't finish it.
	//
	// It only means that no van moved if the current sites met the request. A change of VanCount,
	// a new pin or a shared site can still move vans, so always act on Plan.Sites.
	HeldBack bool
}

// Plan says where the vans wait. Set Sites, and the library fills in the rest.
type Plan struct {
	// Sites[van] is where that van waits.
	Sites []int
	// Cover[area] says which vans serve that area.
	Cover []Cover
	// Score is the weighted response time, with BusyShare percent of it from the backups. Lower is
	// better.
	Score int64
	// Workloads[van] is that van's expected callouts. They add up to the region's.
	Workloads []int64
	// LateCallouts is how many callouts are expected to wait longer than the target: all of those in
	// Late areas, and BusyShare percent of those in Single ones.
	LateCallouts int64
}

// Cover has an area's nearest van, and the nearest of the others.
type Cover struct {
	First Responder
	// Backup is nil only if there's just one van.
	Backup   *Responder
	Strength Strength
}

// Responder is a van, by its position in Plan.Sites, and how long it takes to reach an area.
type Responder struct {
	Van  int
	Time uint32
}

// Strength says how many vans can reach an area within the target.
type Strength int

const (
	Late     Strength = iota // None can.
	Single                   // Only the first van can.
	BackedUp                 // The backup can too.
)

// These are the reasons for refusing a call. Test for them with errors.Is. ErrScoreTooLarge is also
// for a region whose total callouts don't fit in an int64.
var (
	ErrEmptyRegion   = errors.New("standby: the region has no sites or no areas")
	ErrMatrixSize    = errors.New("standby: there must be one time for each site and area")
	ErrScoreTooLarge = errors.New("standby: the score might not fit in 64 bits")
	ErrNoVans        = errors.New("standby: a plan needs at least one van")
	ErrUnknownSite   = errors.New("standby: unknown site")
	ErrTooManyVans   = errors.New("standby: there are more vans than sites")
	ErrTooManyPins   = errors.New("standby: there are more pinned sites than vans")
	ErrMaxSwaps      = errors.New("standby: MaxSwaps is negative")
	ErrBusyShare     = errors.New("standby: BusyShare must be from 0 to 99")
	ErrLeastGain     = errors.New("standby: LeastGain must be from 0 to 10,000")
	ErrNoCallouts    = errors.New("standby: every area's callouts are 0")
	ErrNoTimes       = errors.New("standby: a site's time to every area is 0")
)

// Place replaces Sites, which has where the vans wait now, with where they should, and fills in
// the rest. Sites may start with any length, and may repeat a site. The plan gets new slices, so a
// copy of it that was made earlier still has the old plan. If Place returns an error, the plan is
// unchanged.
//
// With vans enough for the current sites and the pins together, the score is no worse than that of
// those sites, each counted once. Vans that share a site are parted, even if they scored better
// as each other's backup. A smaller fleet loses its last vans.
func (plan *Plan) Place(region Region, request Request) (Outcome, error) {
	placed, outcome, err := placeVans(region, request, plan.Sites)
	if err == nil {
		*plan = placed
	}
	return outcome, err
}

// Assess fills in the rest of the plan for its Sites as they are. Several vans may share a site.
// If it returns an error, the plan is unchanged.
func (plan *Plan) Assess(region Region) error {
	assessed, err := assess(region, plan.Sites)
	if err == nil {
		*plan = assessed
	}
	return err
}
