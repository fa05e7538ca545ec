# Notes

## Open questions
- **May the score get worse when the request rules out the current sites?** With fewer vans, or a new pin and no spare van, the spec's "never gets worse" can clash with its "exactly the requested number, including every pinned one". The number and the pins win. The sites that are missed least are given up, and the swaps never make it worse from there. So a new pin can leave the score worse even where moving two more vans at once would have avoided that. The alternative is to refuse a request whose plan scores worse.
- **Should `MaxSwaps` also limit the moves that the request forces?** It does not. A new pin, a change in the number of vans, or two vans at one site can move a van even with a limit of 0, and that isn't counted as a swap.
- **Should vans be paired with their new sites by distance?** They aren't, since the library has no times between sites. With two new pins, two vans may each be sent to the pin that's nearer the other. Dispatch can pair them differently and call `Assess`, or the library could take those times.
- **Which van should leave a smaller fleet?** The last in the list does, even if its site is kept, and then another van drives there. The alternative is to retire the van whose site is given up, which would renumber the rest.
- **What is the extra cost of a long wait?** The spec gives no formula. The caller gives a target time and a penalty, and each unit of time past the target costs that much extra.
- **Should weak backup cover count in the score?** The spec only asks to show it, so it does not. A van that can't lower the score stays put, or if it's new takes the lowest free site, even where another would give better backup.
- **Should there be a value for "no road"?** There isn't, and a very large time counts like any other. So a van with no road to an area can be named as its first or backup, with that time. The largest time can also get a region refused, once the total of callouts × (`Penalty` + 1) passes about 2 billion.
- **Are whole numbers enough?** Times and callouts are 32-bit whole numbers in units of the caller's choice, so that scores compare exactly. A fractional forecast has to be scaled, say to callouts a year.

## Rules that must always hold
1. I get exactly as many sites as I asked for, all different, and every site that I pinned is among them.
2. Each area's first van is its nearest, and its backup is the nearest of the others.
3. If there are vans enough for my current sites and my pins, the new plan never scores worse than my current one.
4. When the search says that it's finished, moving any one unpinned van to a free site wouldn't improve the score.
5. The score that I'm told is the true score of the sites that I'm given.
6. A request that makes sense is always answered. Any other is refused, and leaves my plan as it was.
7. If my current plan meets my request, no van moves unless the score improves.
8. The count of swaps that I'm told is the number that were made, and never more than my limit. If my current plan meets my request, no more vans move than that.
9. Each van starts the search at its own site, unless it has lost that, and goes where its own swaps take it. Vans only trade their new sites so that one of them can stay where it is.

## Other rules
- Of two vans that are equally near an area, the earlier in the list is first.
- Of two equally good sites to add or swap to, the lower number wins. Of two that are equally good to give up or swap from, the earlier van's goes.
- Before the swaps, the vans are dealt the current sites that are left, then the new pins, then the sites that were added. Each van in turn then trades for its current site, if that's among them and no earlier van shares it. They trade again after the swaps.
- If a request is wrong in several ways, the refusal names one of them.
- A wait of exactly the target is on time.
- Pinning a site twice is the same as pinning it once.
- A region with no areas is refused, since that most likely means that its data didn't load. One whose callouts are all 0 is accepted.
- A current site that isn't in the region is refused, and not dropped silently.
