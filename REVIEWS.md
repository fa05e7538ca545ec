# Reviews

## 2027-01-08, at ca72379

**No bug found.** All of this was tried from a separate Go module, against a release build:

- 300,000 small random regions, compared with a new plain version of the score, cover and figures. They had many ties, numbers up to 2^32 − 1, pins, shared sites, changes of fleet and swap limits. Every refusal for size was right, and so was every `Finished`, by trying each swap.
- Each of those replans with the least gain at its exact edge, and one above. Calling again after a finished or held-back plan changed nothing, and one swap per call reached the same sites as one call with no limit.
- 200 regions built around a known best dozen sites. It found them every time.
- 200 goroutines on one region, a matrix in read-only mapped memory, in a global and inside a struct, the race detector and `cgocheck2`. README's example prints what it says.
- Speed, at 900 sites by 20,000 areas: a dozen vans took under 2 s, with or without a least gain or ties, and 100 vans took 2 to 6 s. The slowest call gave all 900 sites as current and asked for 12, and took 21 s, or 46 s with a busy share. No real fleet does that.

### For the owner to decide

Each of these follows README.md or NOTES.md, but could hurt a user. An earlier ticket accepted the rules behind 4 and 5, so those are only reminders. Times are given as a row for each site, and settings that aren't given are 0.

1. **Any change of fleet turns the least gain off for every van.** Take times [200 900], [199 900], [900 10] and [900 900], callouts [1 1], 2 vans and a least gain of 50. From [0 2], the move to site 1 is held back, since 210 to 209 is under half a percent. From [0 2 3], retiring the idle third van, van 0 makes that same move. At 300 sites by 1,000 areas, going from 12 vans to 11 made 4 swaps with a least gain of 10,000. A new pin or a shared site does likewise. This is the open question in NOTES.md. A `MaxSwaps` of 0 makes only the forced moves.
2. **A low swap limit with a least gain can leave a poor plan for good.** The ticket's case 3 stays at 2337 on every call, though 933 is two swaps away and gains enough. At 300 sites by 1,000 areas, calling with one swap at a time and a least gain of 200 stopped 6.7% above the score of one call with no limit. The outcome is the same as when there's nothing worth moving for.
3. **Waits that no plan can change count toward the current score, so they can hold back a large gain.**
   - With times [40 X] and [10 X], callouts [1000 1], one van at [0] and a least gain of 50, the van moves if X is 120. If X is 4,294,967,295 for "no road", it stays, and 1,000 callouts wait 40 instead of 10. README.md warns of this.
   - With times [20] and [19], 100 callouts, a busy share of 30, one van at [0] and a least gain of 200, the van moves (2000 to 1930). Add a site that's never used, with a time of 120, and it's held back at 5000. That's because a lone van's backup is the slowest time in the matrix. README.md's advice on "no road" doesn't help here.
4. **A forced move can make things much worse, and the outcome doesn't say so.** With times [5] and [60], 100 callouts, a target of 15, a busy share of 30 and two vans at [0 0], placing parts them even with a `MaxSwaps` of 0. The score goes from 500 to 2150 and late callouts from 0 to 30, with 0 swaps, finished. In the ticket's region, pinning site 2 takes [0 1] from 933 to 1856. A caller only sees this by assessing first.
5. **Vans may drive further than they need to.** In item 1's region, going from [3 2 1] to 2 vans retires the van at site 1, and sends van 0 there. With times [1 60], [60 1], [2 60] and [60 2], vans at [0 1] and pins [3 2], each van is sent to the pin in the other's town.

## 2027-01-08, second review, at dcedeef

**No bug found.** This looked where the review above didn't, again from a separate Go module against a release build:

- Each kind of x86-64 processor. The build has separate code for AVX-512, for AVX2 and for older chips, so I forced each in turn. Each ran the same 60,000 regions, of up to 260 areas or 74 sites, with unaligned slices and numbers around 2^16, 2^31 and 2^32. Every answer matched a new plain version of the whole search, down to which van goes where. Slices that were put right against unreadable memory caused no fault. ARM wasn't tried.
- A service that runs for long. A million calls, refusals among them, ran under Go's profiler with a flood of signals, and 100,000 ran on threads that then ended. The answers were right and memory stayed flat. They were also right in 500 fresh processes whose first four calls came at once.
- Other ways to build the caller: static, position-independent, unoptimized, hardened with link-time optimization, as a plugin, and with the address sanitizer.
- The same region said another way. Reordering the areas, splitting each into single callouts, or adding one with no callouts and no road changed no site or figure in 3,000 regions with two or more vans. Giving seconds for minutes changed the plan in 64, all with a busy share, where NOTES.md says that rounded scores tie. Plans come back whole from JSON and gob.
- A dozen vans among 500 sites and 200,000 areas took 8 s, or 16 s with a busy share, and about 20 MB beyond the matrix.

### For the owner to decide

Each of these follows README.md or NOTES.md, but could hurt a user. They're numbered on from those above, and written the same way.

6. **A finished plan can be several percent worse than one that's quick to find.** I placed a dozen vans from scratch in made-up counties of 300 sites and 1,000 areas, and compared that with the best of 20 calls from random sites, which take under half a second in all. In 100 evenly spread counties with a target of 12 and a penalty of 2, it scored 2.5% worse at the median, and up to 7.5%. In 100 with ten towns, a target of 20, that penalty and a busy share of 30, the median was about 0, but the worst was 6.1%, with 1,108 late callouts against 901. README.md says that the plan needn't be the best, but not that the gap can be many times the half percent that it suggests as a least gain.
7. **A better score can mean more late callouts.** With times [15 15] and [2 60], callouts [110 10], a target of 15 and a penalty of 2, one van at [0] moves to [1]. The score falls from 1800 to 1720, and late callouts rise from 0 to 10. In evenly spread counties with a target of 20, that penalty and a busy share of 30, they rose in 58 of 195 replans that moved a van, by up to 7%. A penalty of 3 stops the small case, but README.md doesn't say how to choose one.
8. **A forecast of all zeros is accepted, and forced moves then ignore the map.** Take times [5 60], [6 60] and [60 5], a target of 15, two vans at [2 0] and a new pin at site 1. With callouts [10 10] they go to [2 1], and cover both towns. With [0 0], as from a forecast that failed to load, they go to [1 0], finished, with a score of 0 and nothing late. Only `Cover` shows that the second town is now 60 away.
9. **With no busy share, a van that can't lower the score takes the lowest free site, however useless.** With times [5], [90] and [6], 100 callouts and a target of 15, two vans go to [0 1] and the area is `Single`. Site 2 would make it `BackedUp` for the same score. A busy share of 1 gives [0 2].
10. **Giving a closed site "no road" to every area may leave its van there.** With times [5 20], [120 120] and [30 5], callouts [1000 1] and a least gain of 50, two vans at [0 1] are held back, though site 1 is closed. The only sure way to close a site is to take its row out, which renumbers the later ones. README.md doesn't mention closing one.
11. **Three slips by the caller get an answer and no error.** The library can't detect them, so the service has to.
    - Times that were never filled in are 0, which draws a van. With times [5 60], [60 5] and [0 0] and callouts [100 100], two vans go from [0 1] to [2 1], with a score of 0.
    - A matrix with a row for each area has the right size. Item 8's, given that way with callouts [10 10], puts one van at [0] with a score of 110 and nothing late. The truth is 650 and 10 late.
    - Go's gob encoding, which net/rpc uses, turns a `MaxSwaps` of 0 into nil, and that means no limit.
