# Notes
README.md explains the words that are used here.

## Rules that must always hold
1. A silent car never counts as a success, and nor does one that has had a fault on the update.
2. A variant advances only after its own required number of cars stay healthy through the observation period.
3. A wave never has more cars than its cap, and offers that are still outstanding count. It never gives away the place of a car that it knows to have tried the update.
4. No car is offered the update without its owner's consent.
5. No offer lapses before its life has passed, or under a plan that gives none. One that has lapsed is never given again.
6. A variant in trouble halts at once, or for missing cars at its next review, and no other variant is affected. One waiting car's early fault can't stretch its allowance without limit.
7. A halted variant makes no offers and doesn't widen, and it resumes only on a person's order.
8. A car's first critical fault while it holds an offer halts its variant, however late the report arrives. No car gets a new offer between reporting a critical fault and sending a newer healthy report.
9. No repeated or late report adds to the baseline, and nor does time for which a car held an offer. A late report is one that isn't the car's newest.
10. No review widens a variant, or leaves it running, with more missing cars than it's allowed. Only hearing from a missing car ends its being missing, and no repeated report or result, dropped offer, order or restart does.
11. Saving and loading a campaign loses no halt, offer or report.

The only exceptions are for what an earlier snapshot doesn't say, under "Snapshots".

## Other rules
### Dates
- A report that arrives before its date shows that the car's clock is fast. Every date from the lowest to the highest of the car's early ones is set back by the most that any has been early, and other dates are believed. If an early report arrives once the highest date has come, only how early that one and later ones are counts from then on. Forgiving a clock sooner could let a repeated report gain time. Which report is newest, and when one was taken, go by the dates once they're set back.
- If the server's clock goes back, a review counts a car that has gone silent since, and a car was last heard at the time that the latest call gave.

### Places and offers
- A car can't change variant within a campaign.
- A segment's size is its cars that hold a place in the wave or could still get one, whether or not they consent. That includes a car with an earlier wave's untried offer that has a life, ended or not. What rounding takes from its share goes to the next segment, in the order that they were first enrolled. Within a segment, places go to the consenting cars that ask first.
- The time for which places are reserved runs from the first request for one, and starts again with each wave, and after a resume or a raised cap.
- An outstanding offer is repeated, even to a car with a fault, and counts only toward its own wave's cap. Withdrawing consent, or a halt, stops the repeats but doesn't free the place.
- A fault starts the wait for a new offer even if its report is late or repeated, and only a healthy report that's the car's newest ends it. An ordinary fault after a critical one doesn't make the wait an ordinary one.
- An offer's life runs from the check-in that first gives it, even during a halt or once the release has opened, and its last instant is still part of it. A plan has no offer life if that's left unset in Go, or is `none` in Stet, where zero is refused.
- Once a check-in, a drop or the report that frees its place has come after an untried offer's life, that offer is over, even if the server's clock then goes back. The wait lasts until more than another life has passed since the first ended, and only "halted" and "no consent" come before "offer lapsed" as reasons. A drop within the life brings no wait.
- Only a drop, or the car's newest report if that's from the old software and was taken after the life, frees an untried offer's place. If a car still has its place after the wait, its new offer uses that place, or if that's in an earlier wave, needs one in this wave instead.
- When a result or a report first shows that a car has tried the update, and its latest offer has lapsed or was dropped after its life, it may get its place back, as README.md says. That goes even for a reserved place, during a halt or without consent. It has no claim on a place that comes free later. Any other car that gets the update without holding an offer, as in a workshop or after a drop within the life, takes no place and is no success, but its faults count.

### Installs
- Observation starts when the server hears of the install, and again after a silence. A report from the update stands in for a result that's late or lost.
- A report from the old software is a rollback, which is a failed install, if it's dated after the server heard of the install, or after a report from the update that was the car's newest when it arrived. Here a date in the future counts as the time of arrival, and isn't set back further. It's a rollback even if the car reported `Failed` in between, so long as no retry has been allowed.
- A car whose install failed keeps its place, and gets no offer until a person allows a retry. It only counts as updated again on the result of the offer that it holds, or on a report from the update that's its newest. After a rollback, `Installed` for an offer that was made before it changes nothing, though it can count as hearing from the car.
- A retry's offer is a new one until a check-in has given it to the car, and again once the car drops it. So it waits for a critical fault in any wave, though the order is accepted. It doesn't wait for an ordinary fault if the car has a place.

### Faults
- A report from the old software that's taken no later than the drop or the report that last freed the car's place counts as if the car still held the offer. That includes the freeing report itself, and a drop is taken when it arrives.
- A critical fault halts if it's the car's first while it holds an offer (even an old fault), its first after a failed install, or its first on the update. After one of those, only a later one in that list halts again, even if the car has recovered in between, and the car is never a success. One that's taken after the place was freed counts as after a failed install once that offer's failure arrives, despite any recovery, unless the car has had another offer in between.
- A car adds at most one fault on the update, and each report there adds at most `MaxSilence` of watched time. A fault that it reported in its newest report while it was waiting is excused on the update, until it has reported healthy. An exposed car's reports from the old software count on neither side.
- A waiting car is watched from a healthy report that arrives within `MaxSilence` of being taken, and each newest report then adds all the time since the last. Once it has added a fault, it adds nothing until such a report is taken `Observation` or more after that. After a lapse or a drop it also needs one that's taken after its place was freed.
- Counts of faults and failed installs start again with each wave. The baseline is the waiting cars in the same wave, or in the whole campaign while those have been watched for less time than the updated cars. With no fault in it, only the spare faults are allowed.
- When the allowed faults are worked out, a baseline of less than 20 times `Observation` counts as exactly that long, with the same faults. Its true time still decides which baseline is chosen, and is what `Status` gives.

### Missing cars
- A car is heard, at the server's time, when it checks in (even to be deferred), sends a health report that's its newest, or gives the first result, installed or failed, of its latest offer (even one that was dropped). A retry's offer is the latest from when the order numbers it. A car that has never been heard isn't missing, and is on neither side.
- A car counts as exposed for as long as it has a place or has ever tried the update, in any wave, and after a drop, until it's next heard.
- When a wave or the general release opens, or a halt for missing cars is lifted, all waiting cars, and the exposed ones that are then missing, are left out of both sides until each is next heard.
- The number of missing cars that's allowed is rounded down only at the end.

### Halts and resumes
- A critical fault or an order to halt replaces the halt that's in force, under a new number. A halt for a critical fault keeps that cause until it's lifted.
- A resume clears only the count that caused the latest halt. Other trouble halts the variant again at once, for faults first, then for failed installs, and then for missing cars.

### Snapshots
Today's layout is the eighth, and tests/snapshots/ has a snapshot in each. An earlier one loads with these assumptions.

| Layouts | What they don't say | What follows |
|-|-|-|
| 1 to 2 | Which report was a car's newest | A report from before the snapshot can pass for new, once, and count as hearing from the car. If a waiting car's fault and a healthy report from before it are delivered again within `MaxSilence` of being taken, the fault counts a second time. These are exceptions to rules 9 and 10. |
| 1 to 3 | When a waiting car's fault was, whether a present fault is critical, and whether a failed install was a rollback | The fault is long past and ordinary, and the failure is no rollback. |
| 1 to 4 | When a car was heard, and whether its latest offer has had a result | No car has been heard. The result has come, unless the car hasn't tried the update or is waiting to retry in its own place. So one that really was still on its way doesn't count as hearing from it. |
| 1 to 5 | The plan's offer life, and up to layout 4 its allowance for missing cars | It has none. |
| 1 to 6 | When and in which wave a place was freed | The car doesn't get it back, and its reports from the old software are a waiting car's, whenever they were taken. These are exceptions to rules 3, 8 and 9. |
| 1 to 6 | Today's sizes of segments | They're counted again. |
