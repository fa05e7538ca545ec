# standby

Chooses where a motoring club's patrol vans should wait. Give it the travel time from each site to each area, the expected callouts and the current sites. It rewrites the site list, and fills in each area's first and backup van, so that weak cover shows. It's written in Stet, and called from Go.

## Try it

You need Stet, Go 1.22 or later, and a C compiler for cgo.

```sh
stet release standby.stet --lib c -o hosts/go/lib
cd hosts/go
go run ./demo
go test ./...
```

To use it in your own module, build it as above, and then run this there, with the path to this folder in place of `PATH`:

```sh
go mod edit -require standby@v0.0.0 -replace standby=PATH/hosts/go
```

```go
package main

import (
	"fmt"
	"log"

	"standby"
)

func main() {
	region := standby.Region{
		SiteCount: 3,
		Times: []uint32{ // A row for each site, and a column for each area.
			4, 15, 30,
			6, 5, 20,
			28, 17, 2,
		},
		Callouts: []uint32{1, 2, 3},
		Target:   10, // Each minute past the tenth
		Penalty:  2,  // costs two extra.
	}

	plan := standby.Plan{Sites: []int{1, 0}}
	outcome, err := plan.Place(region, standby.Request{VanCount: 2, Pinned: []int{1}})
	if err != nil {
		log.Fatal(err)
	}

	fmt.Println(plan.Sites, plan.Score, outcome.Finished)          // [1 2] 22 true
	fmt.Println(plan.Cover[2].First.Van, plan.Cover[2].Backup.Van) // 1 0
}
```

`plan.Assess(region)` fills in the score and cover without moving anyone. [hosts/go/standby.go](hosts/go/standby.go) documents the whole interface.

## What it does

**The score** adds this up over the areas, where `wait` is the time from the nearest van. Lower is better.

    callouts × (wait + Penalty × max(wait − Target, 0))

Times and callouts are whole numbers, in any units. Where there's no road, give a very large time. A region is refused if its score wouldn't fit in 64 bits with every area waiting the slowest time in the matrix.

**The search** starts from the current and pinned sites. While there are too few, it adds the site that helps most, and while there are too many, it gives up the unpinned one that's missed least. Then it makes the best swap of an unpinned site for a free one, until none helps or it has made `MaxSwaps` of them. The result needn't be the best possible plan, since moving two vans at once might still help.

**A van** is a position in `Sites`. One whose site is still chosen stays there, or if several shared it, the first does. One whose site is swapped for another goes to that one. New pins and added sites go to the vans that have no site of their own. A smaller fleet loses its last positions, and if one of their sites is kept, another van goes there. The library doesn't know how far apart the sites are, so a different pairing of vans and sites may mean less driving.

**Cover** is `BackedUp` if two vans can reach the area within the target, `Single` if only one can, and `Late` if none can.

Placing a dozen vans from scratch takes about 20 ms on one core for 300 sites and 1,000 areas, and 150 ms for 500 and 5,000 (`go test -bench .`). The matrix is read in place.

## What's proved

These hold for every input to the Stet library. The claims are in [standby.stet](standby.stet).

- You get exactly the requested number of sites, all different, including every pinned one.
- Each area's first van is its nearest, its backup is the nearest of the others, and their times and the cover's strength are right. A tie goes to the earlier van.
- The reported score is the formula above, for the sites that you get.
- If there are vans enough for the current sites and the pins together, the score never gets worse. Otherwise it can, since a site has to be given up, but the swaps never make it worse from there.
- If the current plan already meets the request, it either comes back unchanged or scores strictly better.
- The search says that it's finished exactly when no move of one unpinned van to a free site would improve the score. It only stops short when the count of swaps that it reports has reached `MaxSwaps`.
- The sites are exactly those of the search described above: the best site to add or give up at each step, and then the best swap, as many times as it reports. Ties go as [NOTES.md](NOTES.md) says.
- The count of swaps is never more than `MaxSwaps`, and each one lowers the score.
- If the current plan already meets the request, no more vans move than the count of swaps. Otherwise more can, even if `MaxSwaps` is 0, but there's at most one new unpinned site for each swap and each spare van.
- A van whose site is still chosen stays there, unless it leaves the fleet or an earlier van shared the site. Any other goes where its own swaps take it, unless it trades with a van that can then stay.
- Every valid request is answered. Any other is refused, for a reason that's true of it, and changes nothing.
- Every call ends, and nothing overflows or panics. Running out of memory isn't covered.

**Where the proofs stop.** They take the score's formula from region.stet and the search's steps from [method.stet](method.stet). Worked examples and a separate plain version test that those say what this page does. The proofs don't say which reason is given if several are true. They end at the library's C interface.

**The Go wrapper is only tested.** All that `Place` and `Assess` hand back is compared with a plain version in Go, on thousands of small random regions and at full size. Other tests try each refusal, numbers too wide for a narrower type, calls from several goroutines, and that the caller's slices are left alone. On Linux, one checks that a call frees its memory, and that if the library runs out, you get an error and your plan is unchanged.

**Speed** is only measured by hand.

## Where things are

| File | What it has |
|-|-|
| standby.stet | The two exports, and their claims |
| region.stet, request.stet, refusal.stet | The inputs, the definition of the score, and the reasons to refuse |
| scorer.stet, cover.stet | Costs that can't overflow, and each area's nearest two vans |
| greedy.stet, swaps.stet, moves.stet | The first plan, the search, and quick scores for their moves |
| method.stet | The same search, said plainly for the claims |
| positions.stet | Which van gets which site, and how many have moved |
| plain.tests | The plain version that the Stet tests compare with |
| hosts/go/ | The Go package, its tests with their own plain version, and the demo, which test/hosts.sh builds and runs |
