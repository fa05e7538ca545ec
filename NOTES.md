# Notes

## Rules that must always hold
README.md explains "meet the request" and "the forced plan".

1. **The sites.** I get exactly as many sites as I asked for, all different, and every site that I pinned is among them.
2. **The cover.** Each area's first van is its nearest, and its backup is the nearest of the others.
3. **The figures.** The score and the other figures are true of the sites that I'm given, at any busy share and however large the numbers are. The workloads add up to exactly the region's callouts, and each is less than one callout from its exact share.
4. **Never worse.** If there are vans enough for my current sites and my pins, the new plan never scores worse than those sites, each counted once. If they meet my request, no van moves unless the score improves.
5. **The forced plan.** Each site that's added or given up is a best one for the score, and of those, none would leave more callouts backed up.
6. **The swaps.** The count of swaps that I'm told is the number that were made, and never more than my limit. If my current sites meet my request, no more vans move than that.
7. **Finishing.** At any busy share, when the search says that it's finished, moving any one unpinned van to a free site wouldn't improve the score.
8. **Which van goes where.** Each van starts the search at its own site, unless it has lost that, and goes where its own swaps take it. Vans only trade their new sites so that one of them can stay where it is.
9. **The least gain.** Swaps are held back exactly when I have current sites and the swaps gain less than my least gain on the forced plan, however large the scores are. I then get the forced plan, van for van. Any other answer is exactly the one that I'd get with no least gain.
10. **Refusals.** A request that makes sense is always answered. Any other is refused, and leaves my whole plan as it was. It never makes sense to place vans on a forecast whose callouts are all 0, or to place or assess a region of two or more areas where some site's time to every area is 0.

## Other rules
### Scores and figures
- A wait of exactly the target is on time.
- Two vans at one site back each other up in an assessment.
- Each van's workload is rounded down, and the callouts left over go one each to the vans that lost the largest fractions, the earlier on a tie.

### Ties and order
- Every step of the search compares the rounded score, so two plans that round to the same number tie.
- Of two equally good sites to add or swap to, the lower number wins. Of two that are equally good to give up or swap from, the earlier van's goes. To be equally good, two swaps only need the same score, but two sites to add or give up need the same callouts backed up too.
- Before the swaps, the vans are dealt the current sites that are left, then the new pins, then the sites that were added. Each van in turn then trades for its current site, if that's among them and no earlier van shares it. They trade again after the swaps.
- Pinning a site twice is the same as pinning it once.

### Refusals
- If a request is wrong in several ways, the refusal names one of them.
- A busy share that's out of range is refused with a reason of its own, and so is a least gain. A region whose total callouts are too large gets the same reason as one whose score is.
- A region with no areas is refused, since that most likely means that its data didn't load.
- A current site that isn't in the region is refused, and not dropped silently.
