# Notes

## Rules that must always hold
1. I get exactly as many sites as I asked for, all different, and every site that I pinned is among them.
2. Each area's first van is its nearest, and its backup is the nearest of the others.
3. If there are vans enough for my current sites and my pins, the new plan never scores worse than those sites, each counted once.
4. At any busy share, when the search says that it's finished, moving any one unpinned van to a free site wouldn't improve the score.
5. At any busy share, the score that I'm told is the true score of the sites that I'm given, however large the numbers are.
6. A request that makes sense is always answered. Any other is refused, and leaves my plan as it was, with its workloads and late callouts.
7. If my current plan meets my request, no van moves unless the score improves.
8. The count of swaps that I'm told is the number that were made, and never more than my limit. If my current plan meets my request, no more vans move than that.
9. Each van starts the search at its own site, unless it has lost that, and goes where its own swaps take it. Vans only trade their new sites so that one of them can stay where it is.
10. The workloads add up to exactly the region's callouts, and each is less than one callout from its exact share.
11. When swaps are held back, I get the forced plan, which is the one that a swap limit of 0 gives, van for van. All the figures are true of its sites.
12. If I have current sites, swaps are held back exactly when they gain less than my least gain on the forced plan, however large the scores are. With none, nothing is held back.
13. An answer that isn't held back is exactly the one that I'd get with no least gain.
14. No van is placed on a forecast whose callouts are all 0.
15. A region with two or more areas is never placed or assessed if some site's time to every area is 0.
16. Each site that's added or given up is a best one for the score, and of those, none would leave more callouts backed up.

## Other rules
- A busy share that's out of range is refused with a reason of its own. So is a least gain that isn't from 0 to 10,000.
- "No road" counts in full as a backup's time.
- Every step of the search compares the rounded score, so two plans that round to the same number tie.
- Two vans at one site back each other up in an assessment. Placing parts them, even if that scores worse.
- Each van's workload is rounded down, and the callouts left over go one each to the vans that lost the largest fractions, the earlier on a tie.
- A region whose total callouts don't fit in a signed 64-bit number is refused, for the same reason as one whose score doesn't. The busy share never makes a region too large.
- The number of vans and the pins outrank "never worse" and the least gain, and the moves that they force don't count toward `MaxSwaps`.
- Of two vans that are equally near an area, the earlier in the list is first.
- Of two equally good sites to add or swap to, the lower number wins. Of two that are equally good to give up or swap from, the earlier van's goes. To be equally good, two swaps only need the same score, but two sites to add or give up need the same callouts backed up too.
- Before the swaps, the vans are dealt the current sites that are left, then the new pins, then the sites that were added. Each van in turn then trades for its current site, if that's among them and no earlier van shares it. They trade again after the swaps.
- If a request is wrong in several ways, the refusal names one of them.
- A wait of exactly the target is on time.
- Pinning a site twice is the same as pinning it once.
- A region with no areas is refused, since that most likely means that its data didn't load.
- A current site that isn't in the region is refused, and not dropped silently.
