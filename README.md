# standby

Chooses where a motoring club's patrol vans should wait. Give it the travel time from each site to each area, the expected callouts and the current sites. It rewrites the site list, and fills in each area's first and backup van, so that weak cover shows. It can allow for vans that are already out on a job, and gives each van's workload and the callouts that will be late. It can leave the vans where they are if a new plan would gain very little. It's written in Stet, and called from Go.

## Try it

You need Stet, Go 1.22 or later, and a C compiler for cgo.

```sh
stet release standby.stet --lib c -o hosts/go/lib
cd hosts/go
go run ./demo
go test ./...
```

To use it in your own module, build it as above, and then run this there, with the path to this folder in place of `PATH`:

```sh
go mod edit -require standby@v0.0.0 -replace standby=PATH/hosts/go
```

```go
package main

import (
	"fmt"
	"log"

	"standby"
)

func main() {
	region := standby.Region{
		SiteCount: 3,
		Times: []uint32{ // A row for each site, and a column for each area.
			4, 15, 30,
			6, 5, 20,
			28, 17, 2,
		},
		Callouts: []uint32{1, 2, 3},
		Target:   10, // Each minute past the tenth
		Penalty:  2,  // costs two extra.
	}

	plan := standby.Plan{Sites: []int{1, 0}}
	outcome, err := plan.Place(region, standby.Request{VanCount: 2, Pinned: []int{1}})
	if err != nil {
		log.Fatal(err)
	}

	fmt.Println(plan.Sites, plan.Score, outcome.Finished)          // [1 2] 22 true
	fmt.Println(plan.Cover[2].First.Van, plan.Cover[2].Backup.Van) // 1 0

	region.BusyShare = 25 // A quarter of callouts find their first van out.
	if err := plan.Assess(region); err != nil {
		log.Fatal(err)
	}
	fmt.Println(plan.Score, plan.Workloads, plan.LateCallouts) // 78 [3 3] 1

	// With a new forecast, only move if that lowers the score by half a percent.
	region.Callouts = []uint32{13, 6, 6}
	outcome, err = plan.Place(region, standby.Request{VanCount: 2, LeastGain: 50})
	if err != nil {
		log.Fatal(err)
	}
	fmt.Println(plan.Sites, plan.Score, outcome.HeldBack) // [1 2] 404 true, since [1 0] scores 403
}
```

`plan.Assess(region)` fills in the score, cover, workloads and late callouts without moving anyone. [hosts/go/standby.go](hosts/go/standby.go) documents the whole interface.

## What it does

**The score** adds this up over the areas, divides by 100, and rounds down once. Lower is better.

    callouts × ((100 − BusyShare) × cost(first van's time) + BusyShare × cost(backup's time))
    cost(wait) = wait + Penalty × max(wait − Target, 0)

The first van is the nearest. With only one van, the slowest time in the matrix stands in for the backup's.

Times and callouts are whole numbers, in any units. A region is refused if its score wouldn't fit in an `int64` with every area waiting the slowest time in the matrix, or if its total callouts wouldn't.

**If every area's callouts are 0,** the forecast most likely didn't load, so `Place` refuses the region with `ErrNoCallouts`. `Assess` still works, since the cover is useful.

**If a site's time to every area is 0,** and there are two or more areas, its row most likely wasn't filled in. `Place` and `Assess` both refuse the region with `ErrNoTimes`, whether or not the site is used, and the message names it. A row that's only partly filled in can't be detected, and nor can a matrix with a row for each area, so your service has to rule those out.

**Where there's no road,** give the longest wait that a member could really have, such as by ferry or from a contractor. That time counts in full like any other, for a backup too. So with a busy share, a huge stand-in value lets one area whose backup has no road outweigh all the others, and a small island with two sites can get two vans. It would swell the score as well, so that real gains look too small for a least gain.

**The busy share** is the whole percentage of callouts that find their first van out, and go to the backup. It's 0 unless you set it, and may be 0 to 99. To choose it, take dispatch records for a period like the one that you're planning. Count the callouts that came in while the van whose standby site was nearest was out on another job, divide by all the callouts, and round to a whole percentage. So 1,040 out of 4,000 is 26. Count those that waited for that van as well as those that were given to another. One share covers the whole region, so if days and nights differ much, plan them separately.

**The figures assume that the backup is free.** That goes for the score, the workloads and the late callouts. Where both vans are often out at once, real waits will be longer, and more callouts late.

**The search** starts from the current and pinned sites. While there are too few, it adds the site that helps most, and while there are too many, it gives up the unpinned one that's missed least. If several choices leave the same best score, it takes the one that leaves the most callouts in `BackedUp` areas, just after that one step. Then it makes the best swap of an unpinned site for a free one, until none lowers the score or it has made `MaxSwaps` of them. No van is swapped just to give backup. The result needn't be the best possible plan, since moving two vans at once might still help.

**The least gain** stops vans from moving for next to nothing. `LeastGain` is in hundredths of a percent, so 50 is half a percent. It's 0 unless you set it, and may be 0 to 10,000. Gain is measured from the **forced plan**, which is the one that you'd get with a `MaxSwaps` of 0. If your current sites meet the request, that's just those sites. The search runs as usual, within `MaxSwaps`. If it makes any swaps, they're all held back when, with no rounding,

    10,000 × (forced plan's score − new score) < LeastGain × forced plan's score

You then get the forced plan, van for van, with its own score, cover, workloads and late callouts. The outcome has 0 swaps, isn't `Finished`, and is `HeldBack`. Any other answer is the one that you'd get with no least gain.

- **`HeldBack` only means that no van moved if your current sites met the request.** If you change the number of vans, pin a new site or have two vans at one site, the forced moves are still made. So always act on `Sites`.
- **Calling again won't finish a plan that's held back,** since the same call gives the same answer. A loop that calls until `Finished` has to stop at `HeldBack` too. To get the plan anyway, lower `LeastGain`.
- The gain is that of the whole call, and not of each swap. So a low `MaxSwaps` can hold back a plan that more swaps would have made worth the move.
- With no current sites, nothing is held back, even if there are pins.

**A van** is a position in `Sites`. One whose site is still chosen stays there, or if several shared it, the first does. One whose site is swapped for another goes to that one. New pins and added sites go to the vans that have no site of their own. A smaller fleet loses its last positions, and if one of their sites is kept, another van goes there. The library doesn't know how far apart the sites are, so a different pairing of vans and sites may mean less driving.

**Cover** is `BackedUp` if two vans can reach the area within the target, `Single` if only one can, and `Late` if none can.

**Workloads** are each van's expected callouts, in the vans' order. A van gets (100 − `BusyShare`)% of the callouts where it's first, and `BusyShare`% of those where it's backup. A lone van gets them all. They're rounded so that they add up to the region's callouts, as [NOTES.md](NOTES.md) says.

**Late callouts** are all of those in `Late` areas, and `BusyShare`% of those in `Single` ones, rounded down once.

Placing a dozen vans from scratch takes about 20 ms on one core for 300 sites and 1,000 areas, and 150 ms for 500 and 5,000 (`go test -bench .`). With a busy share, the larger takes about 300 ms, and up to 500 ms at a share of 99. The matrix is read in place.

## What's proved

These hold for every input to the Stet library, at any busy share. The claims are in [standby.stet](standby.stet) and [proved.stet](proved.stet). Below, the current sites *meet the request* if there's one for each van, all different, with every pin among them.

**The answer**

- You get exactly the requested number of sites, all different, including every pinned one.
- Each area's first van is its nearest, its backup is the nearest of the others, and their times and the cover's strength are right. A tie goes to the earlier van.
- The score and the late callouts are exactly as described above, for the sites that you get.
- The workloads add up to exactly the region's callouts, and each is less than one callout from its exact share. Those that are rounded up had the largest fractions, and a tie goes to the earlier van.

**The search**

- The sites are exactly those of the search described above, after as many swaps as it reports. Ties go as [NOTES.md](NOTES.md) says.
- Each site that's added or given up is a best one for the score, and of those, none would leave more callouts backed up.
- Each swap lowers the score, and there are never more than `MaxSwaps`.
- It says `Finished` exactly when no move of one unpinned van to a free site would improve the score. It only stops short if it has made `MaxSwaps` swaps, or the plan is held back.
- A van whose site is still chosen stays there, unless it leaves the fleet or an earlier van shared the site. Any other goes where its own swaps take it, unless it trades with a van that can then stay.

**The least gain**

- If you have current sites, swaps are held back exactly when they gain less than the least gain on the forced plan, however large the scores are. With none, they never are.
- You then get the same sites, score, cover and figures as with a `MaxSwaps` of 0, van for van.
- An answer that isn't held back is exactly the one that you'd get with no least gain.

**If the current sites meet the request**

- They either come back unchanged, or the new plan scores strictly better.
- No more vans move than the count of swaps.
- If swaps are held back, every van stays at its current site.

**If they don't**

- Vans can move even if `MaxSwaps` is 0, or swaps are held back. Apart from pins, there's at most one new site for each swap, and one for each van that's left over once the current sites and the pins all have one.
- If there are vans enough for the current sites and the pins together, the plan scores no worse than the current sites, each counted once, with or without the pins.
- So the score can rise in just two cases. One is that a site has to be given up, for a smaller fleet or a new pin. The other is that there's a busy share, and vans that shared a site are parted.

**Every call**

- Every valid call is answered. Any other is refused, for a reason that's true of it, and changes nothing. [hosts/go/standby.go](hosts/go/standby.go) lists the reasons.
- No van is placed on a forecast whose callouts are all 0. With two or more areas, no call is answered if some site's times are all 0.
- It ends, and nothing overflows or panics. Running out of memory isn't covered.

**Where the proofs stop.** They take the formulas for the score and the callouts that are backed up from region.stet, the workloads' and late callouts' from workloads.stet and figures.stet, the search's steps from [method.stet](method.stet), and what's refused from region.stet and request.stet. That those say what this page does is only tested, by worked examples and a separate plain version. The proofs don't say which reason is given if several are true. They end at the library's C interface.

**The Go wrapper is only tested.** All that `Place` and `Assess` hand back is compared with a plain version in Go, on thousands of small random regions and at full size, with and without a busy share or a least gain. Other tests try each refusal (but not one for total callouts, which takes over 2 billion areas), numbers too wide for a narrower type, calls from several goroutines, and that the caller's slices are left alone. On Linux, one checks that a call frees its memory, and that if the library runs out, you get an error and your plan is unchanged.

**Speed** is only measured by hand.

## Where things are

| File | What it has |
|-|-|
| standby.stet | The two exports, and their claims |
| proved.stet | The claim that compares placing with a least gain, with none, and with no swaps |
| region.stet, request.stet, refusal.stet | The inputs, the definition of the score, and the reasons to refuse |
| scorer.stet, cover.stet | Costs that can't overflow, and each area's nearest two vans |
| greedy.stet, swaps.stet, moves.stet | The forced plan, the search, and quick scores for their moves |
| ties.stet | The ranking of sites to add or give up: by score, then backup, then order |
| backups.stet, proofs/backups.stet | The quick scores when there's a busy share, and their lemmas |
| figures.stet, workloads.stet | The late callouts, and each van's workload |
| method.stet | The same search, said plainly for the claims |
| positions.stet | Which van gets which site, and how many have moved |
| plain.tests | The plain version that the Stet tests compare with |
| hosts/go/ | The Go package, its tests with their own plain version, and the demo, which test/hosts.sh builds and runs |
