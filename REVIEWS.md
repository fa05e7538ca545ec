# Reviews

## 2027-01-08, at ca72379

**No bug found.** All of this was tried from a separate Go module, against a release build:

- 300,000 small random regions, compared with a new plain version of the score, cover and figures. They had many ties, numbers up to 2^32 − 1, pins, shared sites, changes of fleet and swap limits. Every refusal for size was right, and so was every `Finished`, by trying each swap.
- Each of those replans with the least gain at its exact edge, and one above. Calling again after a finished or held-back plan changed nothing, and one swap per call reached the same sites as one call with no limit.
- 200 regions built around a known best dozen sites. It found them every time.
- 200 goroutines on one region, a matrix in read-only mapped memory, in a global and inside a struct, the race detector and `cgocheck2`. README's example prints what it says.
- Speed, at 900 sites by 20,000 areas: a dozen vans took under 2 s, with or without a least gain or ties, and 100 vans took 2 to 6 s. The slowest call gave all 900 sites as current and asked for 12, and took 21 s, or 46 s with a busy share. No real fleet does that.

### For the owner to decide

Each of these follows README.md or NOTES.md, but could hurt a user. An earlier ticket accepted the rules behind 4 and 5, so those are only reminders. Times are given as a row for each site, and settings that aren't given are 0.

1. **Any change of fleet turns the least gain off for every van.** Take times [200 900], [199 900], [900 10] and [900 900], callouts [1 1], 2 vans and a least gain of 50. From [0 2], the move to site 1 is held back, since 210 to 209 is under half a percent. From [0 2 3], retiring the idle third van, van 0 makes that same move. At 300 sites by 1,000 areas, going from 12 vans to 11 made 4 swaps with a least gain of 10,000. A new pin or a shared site does likewise. This is the open question in NOTES.md. A `MaxSwaps` of 0 makes only the forced moves.
2. **A low swap limit with a least gain can leave a poor plan for good.** The ticket's case 3 stays at 2337 on every call, though 933 is two swaps away and gains enough. At 300 sites by 1,000 areas, calling with one swap at a time and a least gain of 200 stopped 6.7% above the score of one call with no limit. The outcome is the same as when there's nothing worth moving for.
3. **Waits that no plan can change count toward the current score, so they can hold back a large gain.**
   - With times [40 X] and [10 X], callouts [1000 1], one van at [0] and a least gain of 50, the van moves if X is 120. If X is 4,294,967,295 for "no road", it stays, and 1,000 callouts wait 40 instead of 10. README.md warns of this.
   - With times [20] and [19], 100 callouts, a busy share of 30, one van at [0] and a least gain of 200, the van moves (2000 to 1930). Add a site that's never used, with a time of 120, and it's held back at 5000. That's because a lone van's backup is the slowest time in the matrix. README.md's advice on "no road" doesn't help here.
4. **A forced move can make things much worse, and the outcome doesn't say so.** With times [5] and [60], 100 callouts, a target of 15, a busy share of 30 and two vans at [0 0], placing parts them even with a `MaxSwaps` of 0. The score goes from 500 to 2150 and late callouts from 0 to 30, with 0 swaps, finished. In the ticket's region, pinning site 2 takes [0 1] from 933 to 1856. A caller only sees this by assessing first.
5. **Vans may drive further than they need to.** In item 1's region, going from [3 2 1] to 2 vans retires the van at site 1, and sends van 0 there. With times [1 60], [60 1], [2 60] and [60 2], vans at [0 1] and pins [3 2], each van is sent to the pin in the other's town.
