// The demo replans four vans in an invented county, with and without a busy share. It shows each
// van's workload, the late callouts and where cover is still weak.
package main

import (
	"fmt"
	"log"
	"math"

	"standby"
)

// Each town is both an area and a site. Its position is in km, and its callouts are for a year.
var towns = []struct {
	name     string
	x, y     float64
	callouts uint32
}{
	{"Ashby", 20, 20, 900},
	{"Brigg", 27, 24, 420},
	{"Colne", 13, 26, 310},
	{"Dunster", 24, 9, 260},
	{"Elham", 45, 30, 540},
	{"Frome", 54, 38, 180},
	{"Goole", 6, 46, 350},
	{"Hawes", 16, 52, 120},
	{"Ilkley", 42, 6, 280},
	{"Jarrow", 72, 14, 20},
}

// The depot is in Ashby, and always has a van.
const depot = 0

// In the county's dispatch records, this percentage of callouts found their nearest van out.
const busyShare = 30

var warnings = map[standby.Strength]string{
	standby.Late:   "  no van in time",
	standby.Single: "  no backup in time",
}

// county gives times in minutes, for straight roads at 60 km/h.
func county() standby.Region {
	region := standby.Region{SiteCount: len(towns), Target: 25, Penalty: 3}
	for _, site := range towns {
		region.Callouts = append(region.Callouts, site.callouts)
		for _, area := range towns {
			minutes := math.Round(math.Hypot(site.x-area.x, site.y-area.y))
			region.Times = append(region.Times, uint32(minutes))
		}
	}
	return region
}

func main() {
	region := county()
	fmt.Println("== If the nearest van is always free")
	unaware := replan(region)

	region.BusyShare = busyShare
	fmt.Printf("\n== If it's out for %d%% of callouts\n", busyShare)
	replan(region)

	if err := unaware.Assess(region); err != nil {
		log.Fatal(err)
	}
	fmt.Printf("\nAt this share the first plan scores %d, with %d late callouts.\n",
		unaware.Score, unaware.LateCallouts)
}

// replan prints where the vans should move to from their current sites.
func replan(region standby.Region) standby.Plan {
	current := standby.Plan{Sites: []int{depot, 1, 2, 3}}
	if err := current.Assess(region); err != nil {
		log.Fatal(err)
	}

	plan := current
	outcome, err := plan.Place(region, standby.Request{VanCount: 4, Pinned: []int{depot}})
	if err != nil {
		log.Fatal(err)
	}

	fmt.Printf("%d swaps took the score from %d to %d.\n", outcome.SwapCount, current.Score, plan.Score)
	fmt.Printf("Late callouts go from %d to %d.\n\n", current.LateCallouts, plan.LateCallouts)
	for van, site := range plan.Sites {
		if from := current.Sites[van]; from == site {
			fmt.Printf("Van %d stays in %s", van, towns[site].name)
		} else {
			fmt.Printf("Van %d moves from %s to %s", van, towns[from].name, towns[site].name)
		}
		fmt.Printf(", and expects %d callouts\n", plan.Workloads[van])
	}

	fmt.Println("\nArea     First          Backup")
	for area, cover := range plan.Cover {
		fmt.Printf("%-8s %s  %s%s\n",
			towns[area].name, describe(&cover.First), describe(cover.Backup), warnings[cover.Strength])
	}
	return plan
}

func describe(responder *standby.Responder) string {
	if responder == nil {
		return "none"
	}
	return fmt.Sprintf("van %d, %2d min", responder.Van, responder.Time)
}
