# Reviews

## 2027-01-07, at f66f052
I read the library and the Go package, and tried them from a Go caller. I found three bugs.

Unless a case says otherwise, it has the ticket's plan: one wave of cap 2 that needs 2, an offer life of 72 hours, observation 48, the longest silence 36, reserve 24, faults 300% and 4, and failed installs 2% and 2. Cars A, B and C consent, and their clocks are true. At hour 0, A and B get offer 1, and A reports `Installed`.

### Bugs, worst first
**1. A critical fault from a failed install halts nothing if a newer report overtakes it.**
- Input: B tries the install in time, it fails, and B has a critical fault. B is out of reach until hour 96, when its messages arrive newest first: healthy on the old software, taken at hour 96; critical on the old software, taken at hour 60; and `Failed` for offer 1. At hour 97 there's a review, and C checks in.
- Right answer: a halt for a critical fault, and C is deferred with "halted". NOTES.md says that a car's first critical fault while it holds an offer halts its variant, and `ReportHealth` says that reports may be late or out of order. The program does halt if the same messages come oldest first, and in either order under a plan with no offer life.
- What it did: no call returned a halt, and C got offer 1.

**2. A wave makes an offer beyond its cap after it has been told that the cap's worth of cars have tried the update.**
- Input: B starts the install in time, and it fails. B sends its result and then a report, as README.md advises, but they arrive the other way round, both at hour 73: healthy on the old software, taken at hour 73, and then `Failed` for offer 1. At hour 74, C checks in, and installs if it's offered. At hour 75 a person allows B a retry, and B checks in.
- Right answer: C is deferred with "wave full", and B gets offer 2, as they do when the two messages arrive in order. Only an offer whose install wasn't started lapses, a car whose install failed keeps its place, and a wave never has more cars than its cap (rule 3). NOTES.md excuses a place that's given away because the planner can't know. Here it knew while the place was still free.
- What it did: C got offer 1, and the status then had 3 installs tried, under a cap of 2. B was failed with no place, and its retry was deferred with "wave full". A late `Installed` lets C in too.

**3. Dropped offers thin out the baseline, and halt a sound update.**
- Input: B reports healthy at hour 0, before it gets its offer, then a fault at hour 24 and healthy at hour 48. It drops the offer at hour 48, and reports healthy at hour 72. All are from the old software.
- Right answer: B adds at most 24 hours to the baseline. NOTES.md says that the reports of a car that holds an offer count on neither side, and that a waiting car's report adds the time since its last.
- What it did: the baseline had 72 hours and no fault.
- The harm: take a cap of 600 that needs 80, and no offer life. 550 cars report daily from day 0 to day 11, and from day 1 each has a fault every tenth day, staggered. 500 of them get offers on day 0, and drop them on day 10, as when a server calls offers back. On day 11 another 100 cars install, and on day 12 every tenth of those reports a fault, which is the usual rate. The baseline was 105 faults in 5,955 days, and the variant halted for excess faults. If the offers are kept, or lapse, it's 55 faults in 455 days, and nothing halts.

### For the owner to decide
Each of these follows the written rules, but could hurt.
- **A lost `Failed` looks like an unused offer.** The car reports the old software, so its place goes to another, and it gets offer 2 at hour 145 with no order to retry. When every install failed and every result was lost, a wave of cap 2 reached 22 cars in 40 days, with no halt and no install counted as tried. Should many lapses halt a variant, or show in `Status`?
- **A car that connects less often than every two offer lives never sits out.** If B connects weekly and ignores its offers, it gets offers 2, 3 and 4 at hours 168, 336 and 504. C is told "wave full" an hour before and after each. The same goes for a daily car and a life of 8 hours. Should the wait run from when the place is freed?
- **A car that checks in but sends no reports keeps its place for ever.** B got offers 2 and 3 at hours 145 and 290, while C was deferred. Its entry only says "offered", with no end of life, so a person can't tell which offers are overdue.
- **So does a car that has sent one wild date.** After a report dated 70 years ahead and another one second ahead, B's true daily reports were ignored. On day 30 it still had its place, and was missing.
- **An unused offer can use up a car's one halt.** B was told "offer lapsed" at hour 73, and its next report, critical at hour 130, halted the variant. After a resume and a recovery it got offer 2, and a critical fault while it held that one halted nothing.
- **An earlier wave's install can pass a later wave.** With a first wave that needs 1 and a second of cap 1, B checked in during the second, at hour 145, and got offer 2. It then reported `Installed` for offer 1. Its healthy reports opened the general release, though no car had installed in the second wave.

### Tried, with nothing found
- The microsecond on each side of a life's end and of the wait's, the longest and shortest lives, and the earliest and latest times, with a save and a load in between.
- Empty, invalid and odd names, and a snapshot cut short or with a bit flipped, at each byte.
- Five million cars, 20,000 variants, 5,000 segments and 100 waves. No pass over the fleet, lapsing every offer included, took over 5 seconds.
- The demo, with 0 and 10 cars, and over 100 seeds for each of seven mixes of `-ignores` and `-kills`. The harmed variant always halted, and owners who ignore offers brought no more false halts. Run for 40 days with `-ignores 0.25 -kills 0.1`, 89 of 90 variants with no other harm halted for missing cars, and the other never left its first wave.

I didn't try snapshots from earlier builds, or several goroutines, beyond what the project's tests do.

### What's called proved
Each of these slips, made in a scratch copy, left all 206 claims proved, though README.md called its rule proved. The tests catch both, and README.md now says that they're only tested.
- A check-in allows a failed car's retry by itself, with no order.
- The wait after a lapse runs from the report that frees the place, and not from the end of the offer's life.
