# waveplan
A software update can work on most cars and fail on one rare combination of parts. This library helps a campaign server, written in Go, to roll an update out safely. It offers the update to a few cars of each hardware variant, and widens only once enough of them have stayed healthy. A variant in trouble halts until a person resumes it, and the others carry on.

The library only makes decisions. Your server keeps the connections, the packages and the clock, and the cars do their own installing.

## The words it uses
- A **campaign** is the rollout of one update. Each hardware **variant** in it has its own plan.
- A **wave** is one step of that plan. It has a cap, and a number of healthy cars that it needs. After the last wave comes the **general release**, which has no cap but can still halt.
- An **offer** lets one car install the update. The car takes a **place** in the wave as soon as it gets one, and a wave has as many places as its cap.
- An offer **lapses** if the car doesn't use it in time. A car **drops** one by giving it up untried.
- A **segment** is a label that early waves should be representative of, such as a climate.
- A car is **exposed** if it holds an offer or has tried the update. Otherwise it's **waiting**.
- The **baseline** is the waiting cars' faults and the time for which they were watched. It shows how many faults are normal.
- An updated car is **silent** after `MaxSilence` without a health report. Any car is **missing** once it hasn't been heard at all for longer than that.
- A **success** is a car that has stayed healthy on the update for `Observation`, and isn't silent.

## Run a campaign
You need Stet, Go and a C compiler. Build the library from this folder, and try the demo. For a build to ship, write `release` in place of `build`.

    stet build --lib c waveplan.stet -o hosts/go/lib
    cd hosts/go
    go run ./demo

The demo plays a server with 20,000 cars, where the update harms one rare variant. It takes `-cars` and `-seed`. With `-kills 0.1` the update also leaves one car in ten dead, and with `-ignores 0.25` a quarter of owners never start the install.

For a program of your own, make a new folder with this go.mod, where PATH is this project's folder.

```
module example

go 1.25

require waveplan v0.0.0

replace waveplan => PATH/hosts/go
```

Save this beside it as main.go, and `go run .` prints `widen van 1`. Waves count from 0.

```go
package main

import (
	"fmt"
	"log"
	"time"

	"waveplan"
)

func check(err error) {
	if err != nil {
		log.Fatal(err)
	}
}

func must[T any](value T, err error) T {
	check(err)
	return value
}

func main() {
	campaign := must(waveplan.New())
	defer campaign.Close()

	// Vans get a wave of 2 cars, then one of 200, and then the general release.
	check(campaign.AddVariant("van", waveplan.Plan{
		Waves:          []waveplan.Wave{{Cap: 2, HealthyNeeded: 1}, {Cap: 200, HealthyNeeded: 160}},
		Observation:    48 * time.Hour,
		MaxSilence:     36 * time.Hour,
		Reserve:        24 * time.Hour,
		Faults:         waveplan.Allowance{Percent: 300, Spare: 4},
		FailedInstalls: waveplan.Allowance{Percent: 2, Spare: 2},
		Missing:        &waveplan.MissingAllowance{Percent: 150, Spare: 4, UsualShare: 5},
		OfferLife:      72 * time.Hour,
	}))
	check(campaign.Enroll("VIN1", "van", "arctic"))
	check(campaign.SetConsent("VIN1", true))

	// The car asks for the update, installs it, and stays healthy for two days.
	now := time.Now()
	if decision := must(campaign.CheckIn("VIN1", now)); decision.Kind == waveplan.Offer {
		must(campaign.ReportInstall("VIN1", decision.Offer, waveplan.Installed, now))
	}
	for range 2 {
		now = now.Add(24 * time.Hour)
		report := waveplan.HealthReport{TakenAt: now, RunsUpdate: true, Health: waveplan.Healthy}
		if decision := must(campaign.ReportHealth("VIN1", report, now)); decision.Kind == waveplan.Halt {
			fmt.Println("tell a person:", decision.Reason)
		}
	}

	// The first wave needed one healthy car, so the next one opens.
	for _, decision := range must(campaign.Review(now)) {
		fmt.Println(decision.Kind, decision.Variant, decision.Wave)
	}
}
```

| When | Call | Decision |
|-|-|-|
| A car connects | `CheckIn` | `Offer`, or `Defer` with a reason |
| A car installs, fails to, or drops its offer | `ReportInstall` | maybe `Halt` |
| Any car reports, updated or still waiting | `ReportHealth` | maybe `Halt` |
| A timer fires | `Review` | `Halt` for each variant with too many missing cars, and `Widen` for each other that has passed |
| A person looks | `Status`, `Orders`, `Cars`, `CarsWithStanding`, `MissingCars`, `Car` | |
| A person gives an order | `Halt`, `Resume`, `RaiseCap`, `AllowRetry` | |

Goroutines may share a campaign, and take turns. `go doc -all` in hosts/go describes each call and field.

## What every server has to do
1. **Log each call durably before you act on its decision.** `Save` keeps the whole campaign, but a crash loses whatever came after it. So repeat the logged calls, in order, after `Load`.
2. **Pass on each car's reports oldest first.** A late fault counts against the update and never in the baseline, so batches that are sent newest first can halt a sound update.
3. **Have cars hold back their reports from the start of an install until they've sent its result.** A report from the old software after an offer's end is believed. If the car was still installing, or its clock was fast, its place may go to another car, and the wave then reaches more cars than its cap.
4. **Give true times.** The server's clock is believed, even if it goes back. If you know when a report was really taken, give that time and not the car's.
5. **Set `HealthyNeeded` near the cap, and have somebody look at `MissingCars`.** A loss within the allowance goes unnoticed. The example's lets 11 of 100 exposed cars die, and more while many waiting cars are missing. A plan with no `Missing` never halts for them.
6. **Check who gives an order.** The library records any name. Have them read `Status` and `Orders` before a resume, since it also lifts any halt that its own replaced, and may excuse faults that came since.
7. **Take a snapshot just before you upgrade the library, and read each `Status` afterward.** Builds may decide differently, and an older one may refuse a newer one's snapshot. `Load` halts a variant that was left running over today's allowance, and no decision tells of that.

## How it decides
**Places.** Each segment gets one of a wave's places if there are enough, and the rest are shared by size. After `Reserve`, any car may have a place that's left. A car with a fault gets no new offer until it's healthy, or in the general release only if the fault was critical.

**Lapses.** With an `OfferLife`, a wave's offer says in `EndsAt` when the car may last start the install. After that the car is deferred for one more life, or until the general release. It keeps its place until a report shows that it still runs the old software, since it may have started in time. Offers in the general release or for a retry never lapse. When a quarter of the demo's owners ignored their offers, none of 50 rollouts was stuck after 40 days, and without an offer life all were.

**Faults.** A variant halts on a critical fault from an exposed car, on too many failed installs, or on too many faults beside the baseline. `Faults: {300, 4}` allows three times the faults that the updated cars would have had at the baseline's rate, and four more. A tighter allowance halts sooner, and more often by chance. The demo's halted the harmed variant in all of 400 runs, and a sound one about one time in sixty.

**Missing cars.** `Missing: {150, 4, 5}` allows one and a half times the exposed cars that would be missing at the waiting cars' share, or at 5% if that's higher, and four more. In the demo this halted no sound variant in 400 runs. When the update killed one car in ten, it halted 296 of the 300 variants that had no other harm, 33 of them only in the general release.

NOTES.md has the finer rules.

## Limits
### Faults and halts
- Where few cars wait, their faults excuse less than their true rate would, so a rare variant is likelier to halt by chance.
- A few chronically faulty cars raise a rare variant's allowance, since a waiting car can add a fault in each observation period.
- Updated cars that report less often than `MaxSilence` look faultier than waiting ones that do the same, which can halt a sound update.
- In the general release the counts only start again on a resume, so late trouble is slow to show.
- Only a car's first critical fault with an offer halts, even if that offer went unused. A repeat of one from before the offer can be that first, and makes the car faulty.
- A car's failure is counted once, so failed retries never halt a variant. Failures are compared with the tries that have been heard of in this wave, so a few rollbacks from an earlier one, or quick failures among slow installs, can halt it.

### Missing cars
- An outage can halt a variant where few cars wait, since fewer than 20 count as 20. Late in the general release few do, and none counts just after a new wave or a resume from this halt.
- Cars that sit on their offers are exposed, so they raise the number of missing cars that's allowed.
- A car that dies is only missing after `MaxSilence`. If a wave opens before that, it counts against the new one.

### Waves and offers
- A wave that fills with silent or faulty cars waits. A person can raise its cap, but nobody can lower the number of healthy cars that it needs.
- Raising a cap can leave a later wave too few cars ever to pass, and no decision tells of that.
- A segment needs no success of its own. A wave can pass although its only arctic car had a fault, or never came.
- A car that sends no health report after its offer's life keeps its place, and so does one whose clock is far behind. `CarsWithStanding` lists those among the offered cars. Report `Dropped` for one that's known not to have started.
- A lost `Failed` looks like an unused offer. Its place goes to another car, the car needs no order to retry, and lapses never halt a variant.
- A car that connects less often than every two offer lives never waits after a lapse, so it can take a place again and again.
- A car that's given a later wave's offer, and then reports an earlier one installed, counts toward the later wave.

### Wrong clocks in cars
- A fast clock can fake a rollback, and one that's slow or was reset can hide one. Reports that are sent newest first can hide a brief one.
- A report that's held up until its date is believed. So a car can gain as much time as its clock is ahead, and such a healthy report can clear a newer critical fault.
- A car that dates a report far ahead can be silent, and keep an unused offer's place, until the highest date of its early reports has passed. If its clock then stays further ahead than the gap between its reports, that date keeps moving until the clock is put right or the car pauses for that long.

### Large fleets
- With a million updated cars, a check-in or a report takes under 1 µs, `Review` about 30 ms, `Status` 50 ms, a list of every car 0.2 s, and `Save` 0.2 s for 127 MB. While places are reserved, a check-in takes about 10 µs more for each thousand segments.
- Each list of cars looks at the whole fleet, with the campaign locked. Listing each of 10,000 variants among five million cars took nearly two minutes.

### Snapshots from early versions
Every earlier version's snapshot loads, and NOTES.md says what each layout leaves out.
- One from before missing cars were counted, or offers could lapse, loads without that part of the plan, and a running variant can't gain it.
- If one doesn't say when a place was freed, that car doesn't get it back, its late critical fault may halt nothing, and the time for which it held a dropped offer may join the baseline.
- After an upgrade from either of the first two layouts, a car whose clock was reset can add decades to the baseline and halt a sound update, and a repeated healthy report can clear a newer fault.

## What's proved, and what's only tested
Stet's prover shows that a rule holds for every plan and every order of calls, as long as each call returns. The proofs go by the dates and times that they're given, so they can't tell that a report which arrives after its date came from a fast clock. The rules below are the main ones, and `stet prove --list-claims` has them all.

### Successes
- A car counts as a success only after healthy reports on the update have covered the observation period, with no silence in them or since. One that has reported a fault on the update, or a failed install, never does.
- A report vouches for no time past its date or its first arrival, however often it's delivered.
- A report from the old software is a failed install if it's dated between the arrival of the install's result and its own.
- A variant advances by one wave exactly when it's reviewed, isn't halted, has no more missing cars than it's allowed, and has enough successes in the current wave.

That an honest car does succeed is proved for one that covers the period in two reports, and only tested for longer runs and wrong clocks.

### Offers
- Every car that's offered the update holds a place, and no wave has more places taken than its cap.
- No offer is made without consent, or by a halted variant.
- No car gets a new offer between reporting a critical fault and sending a newer healthy report.
- A car whose install is known to have failed only gets another offer as a retry.
- A running variant does offer the update to a consenting car that's well and hasn't tried it, if the wave has room, `Reserve` has run out and the car isn't waiting after a lapse.
- No offer is given after its end. Until then its car keeps its place, unless it drops the offer.
- A place is only freed by a drop, or by a report from the old software after the offer's end, and never if the car is known to have tried the update.
- When a car whose latest offer has lapsed turns out to have tried the update, it gets its place back exactly if that wave is the current one and isn't full.

The cap is proved for places, and not for the cars that try the update. If an install's result is lost, or comes after its lapsed place has gone to another car, the wave reaches more cars than its cap.

It's only tested that a retry needs a person's order, when `Reserve` runs out, and how places are shared until then. So is how long a car waits once its place has been freed, and which reports free a place when they're delayed or a clock is fast.

### Halts
- A car's first critical fault on the update halts its variant. So does its first while it holds an offer, however late it arrives, if it's dated no later than any drop or report that freed the place.
- A variant is never left running while its totals of faults or failed installs are over the allowance. The allowance's arithmetic and the choice of baseline are proved too.
- If a car was well when it got its offer, and doesn't drop it or let it lapse, its first fault on the update is counted. No car adds two.
- A report adds nothing to the baseline if it's repeated or isn't the car's newest, or if its car holds an offer or is known to have tried the update. None adds time from before its car's place was freed.
- No review or resume leaves a variant running with more missing cars than it's allowed. No order, review, drop, or repeated report or result ends a car's being missing.
- A variant halts only on an order, a critical fault, or a count that's over its allowance. The call that halts it returns that halt, unless it's `Load`.
- Only a named person's order to resume, which quotes the latest halt, lifts one.
- A check-in, a report or an order changes no other variant.

Where a report freed the place, the proofs about late critical faults and the baseline's time take it that none of the car's reports had arrived early. Fast clocks are only tested there.

These are only tested too:
- how much watched time a report on the update adds, apart from its limit of `MaxSilence`, and what wrong clocks and delayed reports add to the baseline;
- which faults count on a car that was already unwell, which other critical faults on the old software halt, and that a late report isn't taken for a rollback;
- when a car becomes missing and which side it's on, and that an offer's first result, or a new report from a fast clock, counts as hearing from it.

### Snapshots
- A snapshot from this version loads, with every variant, car and order as it was saved.
- No snapshot loads with a variant running over its allowance of faults or failed installs.

It's only tested that variants and segments keep their positions, by which cars are linked to them, that a damaged snapshot is refused, and that an earlier version's loads as it should.

### Everything else
The status, the lists, the log of orders, the widenings that `Review` returns and their order, the refusal of bad plans and names, and all of the Go code are only tested, including calls from several goroutines at once.

The tests also play random campaigns against a plain model, which has to give every answer that the library does. It's written from the same rules, so it shares any mistake in them.

Counters are checked for overflow at run time, and so is each car's link to its segment. If such a check fails, or memory runs out, the call returns `ErrLost`.
