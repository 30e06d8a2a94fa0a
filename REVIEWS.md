# Reviews

Bugs 1 to 5 have been fixed since. The owner has accepted the other findings, which README.md gives as limits.

## 2027-01-07, at f66f052
I read the library and the Go package, and tried them from a Go caller. I found three bugs.

Unless a case says otherwise, it has the ticket's plan: one wave of cap 2 that needs 2, an offer life of 72 hours, observation 48, the longest silence 36, reserve 24, faults 300% and 4, and failed installs 2% and 2. Cars A, B and C consent, and their clocks are true. At hour 0, A and B get offer 1, and A reports `Installed`.

### Bugs, worst first
**1. A critical fault from a failed install halts nothing if a newer report overtakes it.**
- Input: B tries the install in time, it fails, and B has a critical fault. B is out of reach until hour 96, when its messages arrive newest first: healthy on the old software, taken at hour 96; critical on the old software, taken at hour 60; and `Failed` for offer 1. At hour 97 there's a review, and C checks in.
- Right answer: a halt for a critical fault, and C is deferred with "halted". NOTES.md says that a car's first critical fault while it holds an offer halts its variant, and `ReportHealth` says that reports may be late or out of order. The program does halt if the same messages come oldest first, and in either order under a plan with no offer life.
- What it did: no call returned a halt, and C got offer 1.

**2. A wave makes an offer beyond its cap after it has been told that the cap's worth of cars have tried the update.**
- Input: B starts the install in time, and it fails. B sends its result and then a report, as README.md advises, but they arrive the other way round, both at hour 73: healthy on the old software, taken at hour 73, and then `Failed` for offer 1. At hour 74, C checks in, and installs if it's offered. At hour 75 a person allows B a retry, and B checks in.
- Right answer: C is deferred with "wave full", and B gets offer 2, as they do when the two messages arrive in order. Only an offer whose install wasn't started lapses, a car whose install failed keeps its place, and a wave never has more cars than its cap (rule 3). NOTES.md excuses a place that's given away because the planner can't know. Here it knew while the place was still free.
- What it did: C got offer 1, and the status then had 3 installs tried, under a cap of 2. B was failed with no place, and its retry was deferred with "wave full". A late `Installed` lets C in too.

**3. Dropped offers thin out the baseline, and halt a sound update.**
- Input: B reports healthy at hour 0, before it gets its offer, then a fault at hour 24 and healthy at hour 48. It drops the offer at hour 48, and reports healthy at hour 72. All are from the old software.
- Right answer: B adds at most 24 hours to the baseline. NOTES.md says that the reports of a car that holds an offer count on neither side, and that a waiting car's report adds the time since its last.
- What it did: the baseline had 72 hours and no fault.
- The harm: take a cap of 600 that needs 80, and no offer life. 550 cars report daily from day 0 to day 11, and from day 1 each has a fault every tenth day, staggered. 500 of them get offers on day 0, and drop them on day 10, as when a server calls offers back. On day 11 another 100 cars install, and on day 12 every tenth of those reports a fault, which is the usual rate. The baseline was 105 faults in 5,955 days, and the variant halted for excess faults. If the offers are kept, or lapse, it's 55 faults in 455 days, and nothing halts.

### For the owner to decide
Each of these follows the written rules, but could hurt.
- **A lost `Failed` looks like an unused offer.** The car reports the old software, so its place goes to another, and it gets offer 2 at hour 145 with no order to retry. When every install failed and every result was lost, a wave of cap 2 reached 22 cars in 40 days, with no halt and no install counted as tried. Should many lapses halt a variant, or show in `Status`?
- **A car that connects less often than every two offer lives never sits out.** If B connects weekly and ignores its offers, it gets offers 2, 3 and 4 at hours 168, 336 and 504. C is told "wave full" an hour before and after each. The same goes for a daily car and a life of 8 hours. Should the wait run from when the place is freed?
- **A car that checks in but sends no reports keeps its place for ever.** B got offers 2 and 3 at hours 145 and 290, while C was deferred. Its entry only says "offered", with no end of life, so a person can't tell which offers are overdue.
- **So does a car that has sent one wild date.** After a report dated 70 years ahead and another one second ahead, B's true daily reports were ignored. On day 30 it still had its place, and was missing.
- **An unused offer can use up a car's one halt.** B was told "offer lapsed" at hour 73, and its next report, critical at hour 130, halted the variant. After a resume and a recovery it got offer 2, and a critical fault while it held that one halted nothing.
- **An earlier wave's install can pass a later wave.** With a first wave that needs 1 and a second of cap 1, B checked in during the second, at hour 145, and got offer 2. It then reported `Installed` for offer 1. Its healthy reports opened the general release, though no car had installed in the second wave.

### Tried, with nothing found
- The microsecond on each side of a life's end and of the wait's, the longest and shortest lives, and the earliest and latest times, with a save and a load in between.
- Empty, invalid and odd names, and a snapshot cut short or with a bit flipped, at each byte.
- Five million cars, 20,000 variants, 5,000 segments and 100 waves. No pass over the fleet, lapsing every offer included, took over 5 seconds.
- The demo, with 0 and 10 cars, and over 100 seeds for each of seven mixes of `-ignores` and `-kills`. The harmed variant always halted, and owners who ignore offers brought no more false halts. Run for 40 days with `-ignores 0.25 -kills 0.1`, 89 of 90 variants with no other harm halted for missing cars, and the other never left its first wave.

I didn't try snapshots from earlier builds, or several goroutines, beyond what the project's tests do.

### What's called proved
Each of these slips, made in a scratch copy, left all 206 claims proved, though README.md called its rule proved. The tests catch both, and README.md now says that they're only tested.
- A check-in allows a failed car's retry by itself, with no order.
- The wait after a lapse runs from the report that frees the place, and not from the end of the offer's life.

## 2027-01-07, at 37cb8be
I looked where the last review didn't: snapshots from earlier builds, goroutines, memory, segments, retries, and reports that come in batches. All of it was from Go callers. I found four more bugs. The code hasn't changed since the three above were found.

Unless a case says otherwise, it has the plan above with no offer life, and its cars consent, have true clocks and are in one segment.

### Bugs, worst first
**4. A car whose clock was once far ahead stays silent for ever, if it's then put right to within a second.**
- Input: the ticket's plan. At hour 0, B sends a healthy report dated hour 48, and then A and B install. Both report healthy on the update every 24 hours, with a review after each. B's reports arrive as they're taken, dated one second ahead.
- Right answer: B recovers, and the release opens within days. NOTES.md says that a car recovers once its clock is put right, and the owner accepted silence only "until its highest date has passed". Its rule for setting dates back does give the program's answer, so one of those has to change. The release opens on day 5 if B's later dates are exact, and on day 2 if all of its dates are a second ahead, or all 48 hours.
- What it did: on day 365 B was still silent, though not missing, and the wave hadn't passed. Unlike the wild date above, this one had passed on day 2.

**5. No place is kept for a segment whose car still has an earlier wave's place, though that offer has ended.**
- Input: two waves, each of cap 2 that needs 1, and an offer life of 72 hours. B is the only arctic car, and A, C and D are in another segment. At hour 0, A and B get offers. A installs, and reports healthy daily. B sends no reports, and is told "offer lapsed" at hour 96. At hour 145 a review opens the second wave, and B, C and D check in, in that order.
- Right answer: B and C get offers, and D is deferred, as they are if B sent a report at hour 96. B's wait is over, and NOTES.md says that a segment's size includes its cars that could still get a place. README.md gives each segment one.
- What it did: B was deferred with "places reserved", with no place taken. C and D got both places, and at hour 170 B was told "wave full". With a second cap of 200 for those three cars, B was still deferred until the reserve ran out.

**6. After an upgrade from either of the first two layouts, one car can add 57 years to the baseline, and halt a sound update.**
- Input: a cap of 100 that needs 80. Under the build at 76b4c9b or ddbdff6, waiting car B, whose clock was reset, reports healthy at hour 0 with a date of 1970-01-01. The campaign is saved, and today's build loads it. At hour 24, B reports healthy with a true date.
- Right answer: B adds a day or so at most. NOTES.md starts a waiting car's time from a report that arrived within `MaxSilence` of being taken. It adds nothing if the snapshot is from 0b6d2c5 or today's build, and under two days if the old build carries on.
- What it did: B added 20,820 days.
- The harm: 100 other cars report daily from day 1 to day 12, and from day 2 each has a fault every tenth day, staggered. On day 11 another 100 install, and on day 12 every tenth of those reports a fault, which is the usual rate. The variant halted for excess faults, with a baseline of 110 faults in 21,730 days. From today's snapshot it's 110 in 910, and nothing halts.

**7. Listing each variant's missing cars takes minutes in a fleet with many variants.**
- Input: enroll five million cars evenly among 10,000 variants, and call `MissingCars` once for each, as README.md advises somebody to.
- Right answer: well under a second. It takes 0.04 s if the same cars are in one variant, and `Status` for all 10,000 takes 0.07 s.
- What it did: it took 107 s to return the empty lists, and 10 s with 1,000 variants. The campaign is locked during each call, so check-ins wait.

### For the owner to decide
Each of these follows the written rules, but could hurt. The first two matter most.
- **Reports that are sent newest first halt a sound update.** A late report's fault counts on the update. In the baseline it doesn't, though its time does. I gave 500 updated and 4,500 waiting cars the same 1% chance of a fault each day, for 28 days, and had each upload its daily reports every third day. Newest first, 50 of 50 runs halted, and oldest first none did. All 50 also halted when each car sent one report a week, since only the updated side's time is cut to `MaxSilence`. README.md's limits give neither. Should they, or should both sides count alike?
- **Failed retries never halt a variant.** 50 installs failed, and a person resumed and allowed each a retry. All 50 failed again, with no halt, and `Status` had no install tried or failed. Should a retry count, once the counts have started again?
- **Failed installs are compared with too few tries.** 5,000 cars installed and passed their wave. In the release, with no new install, every third rollback then halted the variant, as 3 failed of 0 tried. And with 5,000 offers out, three failures halt it if they come before the slower successes.
- **A later wave can be left with too few cars ever to pass.** Four cars had two waves of cap 2 that need 2, and a person raised the first cap to 3. That was accepted, and the second wave was stuck with one car. No order gets out of that, and no decision tells of it.
- **A repeat of a critical fault from before the offer halts the variant.** B reported one at hour 0, recovered at hour 10 and installed at hour 20. The first report came again at hour 93, when B was a success. The variant halted, and B became faulty.
- **A held-up report from a fast clock can clear a newer critical fault.** B's clock was 5 hours ahead. Its critical report, dated hour 6, arrived at hour 1, and its earlier healthy one, dated hour 5, at hour 6. B then got an offer, which rule 9 is meant to prevent.
- **The exception for the first two layouts shows in more than the lists and counts.** A waiting car reported healthy and then a fault, before the upgrade. After it, a repeat of the healthy report cleared the fault, and the car got an offer.

### Tried, with nothing found
- 20,000 random campaigns saved by each of five earlier builds (76b4c9b, ddbdff6, 0b6d2c5, b0501c0 and bdb2633), and by today's. Each loaded with the same orders and status, apart from the halts that `Load` is meant to make. Each then took 300 more random calls, with restarts, and none was lost.
- 32 goroutines on campaigns of their own, and on one that another was saving, all with the same results as one alone. `Close` during calls, and Go's recovery from a nil pointer with the library loaded.
- Memory, which stayed flat over 60,000 loads and closes and 600,000 rounds of calls, and 20,000 campaigns open at once.
- The build by `stet release`, with README.md's example, the demo and the Go package's tests.

I didn't check what's called proved, since this issue leaves that out.
