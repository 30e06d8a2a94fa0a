# waveplan
A library that a Go campaign server calls to roll a software update out to a fleet of cars. Each hardware variant widens by itself, wave by wave, once enough of its own cars have stayed healthy, and only a variant in trouble halts. The server keeps the connections, the packages and the clock.

## Build it, and run the demo
You need Stet, Go and a C compiler.

    stet build --lib c waveplan.stet -o hosts/go/lib
    cd hosts/go
    go run ./demo

The demo plays a server with 20,000 cars, where the update harms one rare variant. It takes `-cars` and `-seed`, and with `-kills 0.1` the update also leaves one car in ten dead. With `-ignores 0.25`, a quarter of owners never start the install. For a build to ship, write `release` in place of `build`.

## Use it
The Go module is hosts/go. Point your go.mod at it, with `require waveplan v0.0.0` and `replace waveplan => PATH/hosts/go`.

```go
package main

import (
	"fmt"
	"log"
	"time"

	"waveplan"
)

func check(err error) {
	if err != nil {
		log.Fatal(err)
	}
}

func must[T any](value T, err error) T {
	check(err)
	return value
}

func main() {
	campaign := must(waveplan.New())
	defer campaign.Close()
	check(campaign.AddVariant("van", waveplan.Plan{
		Waves:          []waveplan.Wave{{Cap: 2, HealthyNeeded: 1}, {Cap: 200, HealthyNeeded: 160}},
		Observation:    48 * time.Hour,
		MaxSilence:     36 * time.Hour,
		Reserve:        24 * time.Hour,
		Faults:         waveplan.Allowance{Percent: 300, Spare: 4},
		FailedInstalls: waveplan.Allowance{Percent: 2, Spare: 2},
		Missing:        &waveplan.MissingAllowance{Percent: 150, Spare: 4, UsualShare: 5},
		OfferLife:      72 * time.Hour,
	}))
	check(campaign.Enroll("VIN1", "van", "arctic"))
	check(campaign.SetConsent("VIN1", true))

	now := time.Now()
	if decision := must(campaign.CheckIn("VIN1", now)); decision.Kind == waveplan.Offer {
		must(campaign.ReportInstall("VIN1", decision.Offer, waveplan.Installed, now))
	}
	for range 2 {
		now = now.Add(24 * time.Hour)
		report := waveplan.HealthReport{TakenAt: now, RunsUpdate: true, Health: waveplan.Healthy}
		if decision := must(campaign.ReportHealth("VIN1", report, now)); decision.Kind == waveplan.Halt {
			fmt.Println("tell a person:", decision.Reason)
		}
	}
	for _, decision := range must(campaign.Review(now)) {
		fmt.Println(decision.Kind, decision.Variant, decision.Wave) // widen van 1
	}
}
```

| When | Call | Decision |
|-|-|-|
| A car connects | `CheckIn` | `Offer`, with the end of its life if it can lapse, or `Defer` with a reason |
| A car installs, fails to, or drops its offer | `ReportInstall` | maybe `Halt` |
| Any car reports, updated or still waiting | `ReportHealth` | maybe `Halt` |
| A timer fires | `Review` | `Halt` for each variant with too many missing cars, and `Widen` for each other that has passed |
| A person looks | `Status`, `Orders`, `Cars`, `CarsWithStanding`, `MissingCars`, `Car` | |
| A person gives an order | `Halt`, `Resume`, `RaiseCap`, `AllowRetry` | |

**Reports.** Pass on each car's reports oldest first. A late fault counts against the update and never in the baseline, so batches that are sent newest first can halt a sound update.

**Waves.** Each segment, such as a climate, gets one of a wave's places if there are enough, and the rest are shared by size. After `Reserve`, any car may have a place that's left. After the last wave comes the general release, which has no cap but can still halt. A car with a fault waits until it's healthy, or in the general release only if the fault was critical.

**Offers that lapse.** With an `OfferLife`, a wave's offer has `CanLapse` set, and `EndsAt` is the last time at which the car may start the install. The life runs from the check-in that first gave the offer, even during a halt. After it the offer isn't repeated, and the car is deferred with `OfferLapsed` for one more life, or until the general release. Its place goes back to the wave with its first report from the old software that's taken after `EndsAt`. It's then waiting, and no install has failed. Until that report it keeps its place, since it may have started in time. If a later result or report shows that it did try the update, it gets its place back, so long as that wave is still the current one and isn't full. An offer that's made in the general release or for a retry never lapses, and nor does any if `OfferLife` is zero. When a quarter of the demo's owners ignored their offers, none of 50 rollouts was stuck after 40 days, and without an offer life all 50 were.

**Halts.** A variant halts on a critical fault, on too many failed installs, or when its updated cars have too many faults beside its waiting ones. A critical fault from the old software halts if its car held an offer when it was taken, however late it arrives, or if that offer's install turns out to have failed. The time for which a car held an offer isn't counted as waiting. `Faults: {300, 4}` allows three times the faults that they'd have had at the waiting cars' rate, and four more. Waiting cars that have been watched for less than 20 times `Observation` in all count as watched for that long. A tighter allowance halts sooner, and more often by chance. The demo's halted the harmed variant in all of 400 runs, and a sound one about one time in sixty.

**Missing cars.** A car is heard when it checks in, sends its newest health report, or gives the first result of its latest offer. It's missing once that was more than `MaxSilence` ago. `Review` compares the exposed cars, which hold an offer or have tried the update, with the waiting ones. `Missing: {150, 4, 5}` allows one and a half times the exposed cars that would be missing at the waiting cars' share, or at 5% if that's higher, and four more. Any more halts the variant, even in the general release. Cars that sit on their offers are exposed too, so they raise the number of missing cars that's allowed. Each new wave, the general release and a resume from this halt leave out the waiting cars and the missing ones, until each is next heard. In the demo this halted no sound variant in 400 runs. When the update killed one car in ten, it halted 296 of the 300 variants that had no other harm, 33 of them only in the general release.

**Who they are.** `Cars` lists a variant's cars in the order that they were enrolled, `CarsWithStanding` and `MissingCars` list some of them, and `Car` gives one by name. An entry's `HasPlace` tells no place from wave 0, and `WasHeard` tells whether it has a time. `Status` has each side's count. All of those work without the allowance.

**Restarts.** `Save` and `Load` keep the whole campaign, but a crash loses whatever came after the last snapshot. So log each call durably before you act on its decision, in the order that they're made, and repeat them after `Load`. An older build of the library may refuse a newer one's snapshot, and may decide differently, so take a snapshot just before you upgrade. `Load` halts a variant that an older build left running over today's allowance, so read each variant's `Status` afterward. A snapshot from before missing cars were counted loads with no allowance for them, and with no car heard yet. One from before offers could lapse loads with no offer life. In one that doesn't say when a place was freed, that car doesn't get it back, its late critical fault may halt nothing, and the time for which it held a dropped offer may join the baseline.

**Size.** Goroutines may share a campaign, and take turns. With a million cars, a check-in or a report took about 1 µs, `Review` 19 ms (or 38 ms with an allowance for missing cars), `Status` 60 ms, a list of every car 0.4 s, and `Save` 0.2 s for 120 MB (or 128 MB with an offer life), when all had the update. While places are reserved, a check-in takes about 10 µs more for each thousand segments.

## Limits
- The comparison is rough where few cars wait. Their faults excuse less than their true rate would, so a rare variant is likelier to halt by chance.
- A few chronically faulty cars raise a rare variant's allowance, since a waiting car can add a fault in each observation period.
- Wrong car clocks can gain time, or fake or hide a rollback. A server that knows when a report was really taken should give that time.
- A car that dates a report far ahead can be silent, and keep an unused offer's place, until the highest date of its early reports has passed. If its clock then stays further ahead than the gap between its reports, that date keeps moving.
- A healthy report from a fast clock that's held up until its date can clear a newer critical fault.
- The server's clock is believed, even if it goes back.
- A loss within the allowance for missing cars goes unnoticed. The example's lets 11 of 100 exposed cars die, and more while many waiting cars are missing. A plan without one never halts for them. So set `HealthyNeeded` near the cap, and have somebody look at `MissingCars`.
- An outage can halt a variant where few cars wait, since fewer than 20 count as 20, and so excuse less than their true share would. Late in the general release few do, and none does just after the sides start again.
- A car that dies is only missing after `MaxSilence`. If a wave opens before that, it counts against the new one.
- A car that sends no health report after its offer's life keeps its place, and so does one whose clock is far behind. `CarsWithStanding` lists those among the offered cars. Report `Dropped` for one that's known not to have started.
- A report from the old software after `EndsAt` is believed. If the car was still installing, or its clock was fast, its place may go to another car before the planner hears of the install, and the wave then reaches more cars than its cap. So have cars hold back their reports from the start of an install until they've sent its result.
- A lost `Failed` looks like an unused offer. Its place goes to another car, the car needs no order to retry, and lapses never halt a variant.
- A car that connects less often than every two offer lives never sits out, so it can take a place again and again.
- A car that's given a later wave's offer, and then reports an earlier one installed, counts toward the later wave.
- Only a car's first critical fault with an offer halts, even if that offer went unused. A repeat of one from before the offer can be that first, and makes the car faulty.
- Updated cars that report less often than `MaxSilence` look faultier than waiting ones that do the same, which can halt a sound update.
- A car's failure is counted once, so failed retries never halt a variant. Failures are compared with the tries that have been heard of in this wave, so a few rollbacks from an earlier one, or quick failures among slow installs, can halt it.
- Raising a cap can leave a later wave too few cars ever to pass, and no decision tells of that.
- After an upgrade from either of the first two snapshot layouts, a car whose clock was reset can add decades to the baseline and halt a sound update, and a repeated healthy report can clear a newer fault.
- Each list of cars looks at the whole fleet, with the campaign locked. Listing each of 10,000 variants among five million cars took nearly two minutes.
- A resume also lifts any halt that its own replaced, and may excuse faults that came since. So read `Status` and `Orders` first.

NOTES.md has the open questions and the finer rules.

## What's proved
These hold for every plan and every order of calls, as long as each call returns.

**Successes**
- A car counts as a success only after healthy reports on the update have covered the observation period, with no silence in them or since. A car that has reported a fault on the update, or a failed install, never does.
- A report from the old software is a failed install if it's dated between the arrival of the install's result and its own, whatever else has arrived.
- Once all of a car's dates have passed, however wrong they were, a healthy report from the update that arrives by its date ends its silence.
- A report vouches for no time past its date or its first arrival, and for no more when it's delivered again. So a car that spoke once is no success, if `Observation` is longer than `MaxSilence`.
- A variant advances by one wave exactly when it's reviewed, isn't halted, has no more missing cars than it's allowed, and has its required number of successes in the current wave. A car belongs to the variant that it was enrolled under.

The proofs go by the dates and the times that they're given. They can't tell that a report which arrives after its date came from a fast clock (see NOTES.md). That an honest car does succeed is proved for one that covers the period in two reports, and only tested for longer runs and wrong clocks.

**Offers**
- Every car that's offered the update holds a place, and no wave has more places taken than its cap.
- A place is only freed if its car isn't known to have tried the update. The car has to drop its latest offer, or send a report from the old software that's dated, and arrives, after the offer's life.
- When a car whose latest offer has lapsed turns out to have tried the update, it gets its place back exactly if that wave is the current one and isn't full. No other result or report gives a car a place.
- A check-in frees no place. If the car's offer has ended and it gets a new one, its place moves to the current wave.
- No offer is made without consent, or by a halted variant. A car starts without consent, and only `SetConsent` for that car changes it.
- A running variant offers the update to a consenting car that's well and hasn't tried it, if the wave has room, `Reserve` has run out and the car isn't waiting after a lapse. In the general release it does even if the car has ordinary faults.
- No car gets a new offer, even for a retry, between reporting a critical fault and sending a newer healthy report.
- A repeated report never clears a car's fault.
- A car whose install is known to have failed only gets another offer as a retry. A repeat of an earlier message doesn't undo an order to retry.
- A car that reports the old software, dated between its install and that report's arrival, stays failed and can be allowed a retry. Of its later messages, only a newest report from the update changes that.

The cap is proved for places, and not for the cars that try the update. If an install's result is lost, or comes after its lapsed place has gone to another car, the wave reaches more cars than its cap.

That a retry needs a person's order is only tested. So are when `Reserve` runs out, and how places are shared among segments until then.

**Offers that lapse**
- A new offer ends one offer life after the check-in that gave it, and each repeat says the same. It has no end if it's made in the general release, for a retry or under a plan with no life.
- Until its offer's end has passed, a car keeps its place and is told of no lapse, unless it drops the offer.
- No offer is given after its end. Once its car has checked in after that end, or lost its place, the offer is never given again, even if the server's clock goes back.
- A car that's waiting after a lapse is deferred with "offer lapsed", unless it doesn't consent, the variant is halted or the general release has opened. No other car is.
- An unused offer's place in the current wave is freed by a newest report from the old software that's taken after the life, if the car's clock is true and the report arrives at once. The car is then waiting, and no install is counted as tried or failed.

The wait lasts one offer life from the offer's end. That's only tested for a car whose place has been freed, by a report or a late drop. So is which reports free a place when they're delayed or a clock is fast.

**Halts**
- A car's first critical fault on the update halts its variant, whatever the car reported before.
- A car's first critical fault while it holds an offer halts its variant. So does one that arrives later, if it's dated no later than the drop or the report that freed the place. A car that reports both a critical fault and the failure of the offer that it held has halted its variant, whatever their order and dates, if it had no failure before and no new offer in between.
- A variant is never left running while its totals of faults or failed installs are over the allowance. The allowance's arithmetic and the choice of baseline are proved too. However soon a waiting car's fault came, it excuses at most `Percent` of one fault for each 20 observation periods on the update.
- If a car was well when it got its offer, and doesn't drop it or let it lapse, its first fault on the update is counted, whichever wave it's in. No car adds two. A car is counted once when it first tries the update, and once if that ever fails.
- A report adds nothing to the baseline if it's repeated or isn't the car's newest, or if its car holds an offer or is known to have tried the update.
- No report adds time to the baseline from before the drop or the report that freed its car's place.
- A waiting car that starts healthy and dates its reports truly adds its fault with all the time that led up to it, if each report arrives as it's taken. It then adds nothing until it's healthy an observation period or more after that fault, and is watched again from there.
- Each wave starts the totals of faults and failed installs again, and a resume clears only the one that caused the halt.
- A variant halts only on an order, a critical fault, or a total or a count of missing cars that's over its allowance. The call that halts it returns that halt, unless it's `Load`.
- Only a named person's order to resume, which quotes the latest halt, lifts one. Until then, a halt for a critical fault keeps that cause.
- A check-in, a report or an order changes no other variant, and a report changes no other car's record.

How much watched time a report on the update adds is only tested, apart from its limit of `MaxSilence`. So are what wrong clocks and a newest report that's delayed add to the baseline, which faults count on a car that was already unwell, which other critical faults on the old software halt, and that a late report isn't taken for a rollback.

Where a report freed the place, the proofs about late critical faults and about the baseline's time take it that none of the car's reports had arrived early by then. Fast clocks are only tested there.

**Missing cars**
- No review widens a variant, or leaves it running, with more missing cars than it's allowed, and no resume leaves it running so. A review halts exactly the running variants that have too many, and returns those halts. The counting and the allowance's arithmetic are proved too.
- However few cars wait, each one that's missing excuses at most `Percent` of one exposed car in 20. If 20 or more wait, and `Percent` is at least 100, an outage that's no worse for the exposed cars halts nothing.
- A check-in always counts as hearing from a car. No order or review does, and nor does a dropped offer, a repeated result, or a report that's repeated or isn't the car's newest. So a dead car stays missing, and if it was exposed it stays so, however often its last message is delivered again.
- A new wave, the general release or a resume from this halt leaves out exactly the waiting cars and the missing ones. A resume from another halt changes no car.

That a car is missing from just after `MaxSilence`, and which side it's on, are the definitions that these proofs go by, and are only tested. So is that each offer's first result is heard, and a new report from a fast clock.

**Snapshots**
- A snapshot from this version loads, with every variant, car and order as it was saved.
- No snapshot loads with a variant running over its allowance.

That variants and segments keep their positions, by which cars are linked to them, is only tested. So is refusing a damaged snapshot, and loading one from an earlier version.

## What's tested, and what's checked at run time
tests/play.tests plays random campaigns against a plain model, with several segments, wrong clocks, parked cars, offers that lapse, late and repeated reports, orders and restarts. The model works out every offer, deferral, halt, widening, status and list of cars for itself, and the library has to match. It's written from NOTES.md, so it shares any mistake in those rules.

Also only tested: the status, the lists of cars, the order of what `Review` returns and its widenings, the log of orders, the refusal of bad plans and names, and all of the Go code, including calls from several goroutines at once.

Counters are checked for overflow at run time, and so is each car's link to its segment. If such a check fails, or memory runs out, the call returns `ErrLost`.
