# standby

This library chooses where a motoring club's patrol vans should wait for breakdowns. You give it the travel time from each possible site to each area, the callouts that you expect in each area, and the sites where the vans wait now. It gives back a site for each van, and each area's first and backup van, so that weak cover shows. It's written in Stet, and called from Go.

## Replan two vans

Two vans wait at sites 0 and 1, but the busiest area is much nearer to site 2.

```go
package main

import (
	"fmt"
	"log"

	"standby"
)

func main() {
	region := standby.Region{
		SiteCount: 3,
		Times: []uint32{ // Minutes, with a row for each site and a column for each area.
			4, 15, 30,
			6, 5, 20,
			28, 17, 2,
		},
		Callouts: []uint32{1, 2, 3},
		Target:   10, // A wait of more than 10 minutes is late.
	}

	plan := standby.Plan{Sites: []int{0, 1}}
	if _, err := plan.Place(region, standby.Request{VanCount: 2}); err != nil {
		log.Fatal(err)
	}
	fmt.Println("sites", plan.Sites, "score", plan.Score, "late", plan.LateCallouts)
}
```

```text
sites [2 1] score 22 late 0
```

Van 0 moves to site 2, and van 1 stays. The six callouts then wait 22 minutes in all, and none is late.

To run it, you need Stet, Go 1.22 or later, and a C compiler for cgo. First build the library, in this folder:

```sh
stet release standby.stet --lib c -o hosts/go/lib
```

Then save the example as main.go in a new folder, and run this there, with the path to this folder in place of `PATH`:

```sh
go mod init example
go mod edit -require standby@v0.0.0 -replace standby=PATH/hosts/go
go run .
```

[hosts/go/standby.go](hosts/go/standby.go) documents the whole interface. For a longer example, run `go run ./demo` in hosts/go.

## How it chooses

`Place` takes a request, which has the number of vans and any *pinned* sites that must have one. Sites **meet the request** if there's one for each van, all different, with every pin among them. `Assess` gives the same figures as `Place`, but moves nobody.

### The score

The score adds this up over the areas, divides by 100, and rounds down once. Lower is better.

    callouts × ((100 − BusyShare) × cost(first van's time) + BusyShare × cost(backup's time))
    cost(wait) = wait + Penalty × max(wait − Target, 0)

An area's first van is its nearest, and its backup is the nearest of the others. A tie goes to the earlier van. With only one van, the slowest time in the matrix stands in for the backup's. Times and callouts are whole numbers, in any units.

The **busy share** is the percentage of callouts that find their first van out, and go to the backup. It's 0 unless you set it, and may be 0 to 99. To choose it, take dispatch records for a period like the one that you're planning. Count the callouts that came in while the van with the nearest standby site was out on a job, whether they waited for it or went to another, and divide by all the callouts. So 1,040 out of 4,000 is 26.

### The search

1. **It makes the forced plan,** which has only the moves that are needed to meet the request. It starts from the current and pinned sites, each counted once. While there are too few, it adds the site that helps most, and while there are too many, it gives up the unpinned one that's missed least. A tie goes to the choice that leaves the most callouts with two vans within the target, just after that one step. These moves aren't swaps, and they're always made.
2. **It makes swaps.** A swap moves one van from an unpinned site to a free one. It makes the best swap again and again, until none lowers the score, and the plan is then `Finished`. It stops early if it has made `MaxSwaps` of them, so a limit of 0 gives the forced plan. No van is swapped just to give backup.
3. **It holds the swaps back if they gain too little.** `LeastGain` is in hundredths of a percent, so 50 is half a percent. It's 0 unless you set it, and may be 0 to 10,000. If you gave any current sites and there were swaps, they're all held back when this is true, with no rounding:

       10,000 × (forced plan's score − new score) < LeastGain × forced plan's score

   You then get the forced plan, with its own figures. The outcome has 0 swaps, isn't `Finished`, and is `HeldBack`.

### The answer

- **`Sites`** has a position for each van. A van whose site is still chosen stays there, or if several shared it, the first does. One whose site is swapped goes to the new one. New pins and added sites go to the vans that have no site of their own. A smaller fleet loses its last positions, and if one of their sites is kept, another van goes there.
- **`Cover`** names each area's first and backup van. It's `BackedUp` if two vans can reach the area within the target, `Single` if only one can, and `Late` if none can.
- **`Workloads`** are each van's expected callouts. A van gets (100 − `BusyShare`)% of those where it's first, and `BusyShare`% of those where it's backup. A lone van gets them all.
- **`LateCallouts`** are all of those in `Late` areas, and `BusyShare`% of those in `Single` ones, rounded down once.

[NOTES.md](NOTES.md) has the finer rules for ties and rounding.

### Refusals

A call that makes no sense gets an error, and leaves your plan unchanged. [standby.go](hosts/go/standby.go) lists the reasons, and these three may not be obvious:

- `ErrNoCallouts` means that every area's callouts are 0, so the forecast most likely didn't load. `Assess` still works, since the cover is useful.
- `ErrNoTimes` means that there are two or more areas and some site's time to each is 0, so its row most likely wasn't filled in. The message names the site, which needn't be in use.
- `ErrScoreTooLarge` means that the total callouts don't fit in an `int64`, or that the score wouldn't if every area waited the slowest time in the matrix. The busy share plays no part in that.

## Limits that a planner should know

**How good the plan is**

- **A finished plan needn't be the best,** since moving two vans at once might still help. In made-up counties, it was often a few percent worse than the best of 20 calls from random sites, and once 7.5% worse. If that matters, make such calls too, and compare their scores.
- **A better score can mean more late callouts,** since many short waits can outweigh a few long ones. A higher `Penalty` counters that.
- **A forced move can raise the score,** and the outcome doesn't say so. That can happen with a smaller fleet, a new pin, or vans that shared a site and are parted. To see it, call `Assess` first and compare.
- **The figures assume that the backup is free.** Where both vans are often out at once, real waits will be longer, and more callouts late. One busy share covers the whole region, so if days and nights differ much, plan them separately.
- **Vans may drive further than they need to.** The library doesn't know how far apart the sites are, so another pairing of vans and sites may be shorter.

**The least gain**

- **`HeldBack` doesn't mean that no van moved,** unless your current sites met the request. Forced moves are still made, so always act on `Sites`.
- **Calling again won't finish a plan that's held back.** A loop that calls until `Finished` has to stop at `HeldBack` too. To get the plan anyway, lower `LeastGain`.
- **A low `MaxSwaps` can hold back a plan** that more swaps would have made worth the move, since the gain is that of the whole call.
- **With a busy share, a site that's never used can hold a lone van back.** The slowest time in the matrix stands in for its backup, so a far site swells the score, and a real gain then looks too small.

**Your data**

- **To close a site, take its row out** of `Times`, and take it out of `Sites` and `Pinned`. That renumbers the later sites. Giving it long times instead may not move its van.
- **Where there's no road, give the longest wait that a member could really have,** such as by ferry. That time counts in full, for a backup too. A huge stand-in lets one area outweigh all the others, so with a busy share a small island can get two vans. It also makes real gains look too small for a least gain.
- **Some bad matrices can't be detected.** Your service has to rule out a row that's only partly filled in, and a matrix with a row for each area.
- **Go's gob encoding turns a `MaxSwaps` of 0 into nil,** which means no limit. net/rpc uses gob, so send that limit some other way.

## What's proved

These hold for every input to the Stet library. The claims are in [standby.stet](standby.stet) and [proved.stet](proved.stet).

- **The sites** that `Place` gives meet the request. They're exactly those of the search above, after as many swaps as it reports, which is never more than `MaxSwaps`.
- **The score, cover and late callouts** are right for the sites that you get.
- **The workloads** add up to the region's callouts, and each is less than one callout from its exact share.
- **The plan scores no worse** than your current sites, each counted once, if there are vans enough for those and the pins.
- **If your sites meet the request,** no van moves unless the score improves, and no more vans move than there were swaps.
- **A van stays put** if its site is still chosen, unless it leaves the fleet or an earlier van shared the site.
- **`Finished`** is true exactly when no swap would improve the score. The search only stops short at `MaxSwaps`, or if it's held back.
- **Swaps are held back** exactly when step 3 says, and you then get the forced plan, van for van. Any other answer is the one that you'd get with no least gain.
- **Every valid call is answered.** Any other is refused, for a reason that's true of it, and changes nothing.
- **Every call ends,** and nothing overflows or panics, unless memory runs out.

## What's only tested

- **That the claims mean what this page says.** The proofs take the formulas, the search's steps and what's valid from spec functions, such as those in region.stet and method.stet. Worked examples and a separate plain version check the answers against this page.
- **Which reason a refusal gives** if several are true. Only a few such cases are tried.
- **The Go wrapper,** since the proofs end at the library's C interface. Its answers are compared with a plain version in Go, on thousands of small random regions and at full size. Other tests try very large numbers, calls from several goroutines, and that the caller's slices are left alone. They try every refusal but the one for total callouts, which takes over 2 billion areas.
- **Memory,** on Linux. A call frees what it takes, and if the library runs out, you get an error and your plan is unchanged.

Speed is only measured by hand, with `go test -bench .` in hosts/go. Placing a dozen vans from scratch takes about 20 ms on one core for 300 sites and 1,000 areas, and 150 ms for 500 and 5,000. With a busy share, the larger takes about 300 ms, and up to 500 ms at a share of 99. The matrix is read in place.

## Where things are

To check a change, run `stet prove --thorough`, and then `stet test --thorough --scripts`, which runs the Go tests too.

| File | What it has |
|-|-|
| standby.stet | The two exports, and their claims |
| proved.stet | The claim that compares placing with a least gain, with none, and with no swaps |
| method.stet | The search, said plainly for the claims |
| region.stet, request.stet | The inputs, and the definition of the score |
| refusal.stet, checks.stet | The reasons to refuse a call, and the checks that give them |
| scorer.stet | The check of a region's shape and size, and costs that then can't overflow |
| cover.stet | Each area's nearest two vans |
| greedy.stet, ties.stet | The forced plan's sites, and the ranking of those to add or give up |
| swaps.stet | The search by swaps |
| gain.stet | Holding swaps back, and a placement's outcome |
| moves.stet | Quick scores for plans that are one move away |
| backups.stet, proofs/backups.stet | The quick scores when there's a busy share, and their lemmas |
| positions.stet | Which van gets which site, and how many have moved |
| figures.stet, workloads.stet | The late callouts, and each van's workload |
| proofs/found/ | Slow proofs that `stet prove` has saved |
| plain.tests | The plain version that the Stet tests compare with, and regions to try it on |
| calls.tests | The helpers that the Stet tests call the exports through |
| The other .tests files | The tests of the module with the same name |
| hosts/go/ | The Go package, its demo, and its tests with their own plain version |
| test/hosts.sh | The script that builds the library, and runs the Go tests and this page's example |
