# Notes

## Rules that must always hold
1. A silent car never counts as a success, and nor does one that has had a fault on the update.
2. A variant advances only after its own required number of cars stay healthy through the observation period.
3. A wave never has more cars than its cap, and offers that are still outstanding count.
4. A halted variant makes no offers and doesn't widen, and it resumes only on a person's order.
5. No car is offered the update without its owner's consent.
6. A variant in trouble halts at once, or for missing cars at its next review, and no other variant is affected. One waiting car's early fault can't stretch its allowance without limit.
7. Saving and loading a campaign loses no halt, offer or report.
8. A repeated or late health report adds nothing to the baseline. A late one is one that isn't the car's newest. The owner has accepted one exception, below.
9. No car gets a new offer between reporting a critical fault and sending a newer healthy report.
10. No review widens a variant, or leaves it running, with more missing cars than it's allowed.
11. Only hearing from a missing car ends its being missing. No repeated report or result, dropped offer, order or restart does. The owner has accepted one exception, below.
12. No offer lapses before its life has passed, or under a plan that gives none.
13. An offer that has lapsed is never given again.
14. A car's first critical fault while it holds an offer halts its variant, however late the report arrives.
15. A wave never gives away the place of a car that it knows to have tried the update.
16. Time for which a car held an offer never joins the baseline.

## Other rules
- The server's time is believed, even if it goes back. A review at an earlier time counts a car that has gone silent since.
- A car stays healthy by an unbroken run of healthy reports on the update, as long as the observation period, whose latest report is still fresh. Observation starts when the server hears of the install.
- A wave that fills with silent or faulty cars waits. A person can raise its cap, but nobody can lower the number of healthy cars that it needs.
- A report that arrives before its date shows that the car's clock is fast. Every date from the lowest to the highest of the car's early ones is set back by the most that any has been early. Other dates are believed. If an early report arrives once the highest date has come, only how early that one and later ones are counts from then on. So a car recovers once its clock is put right, or nearly so, and a repeated report is still older than its newest.
- If a car's clock stays further ahead than the gap between its reports, each report raises its highest date before that has come. So if one date was ahead by `MaxSilence` more than the rest, the car stays silent until its clock is put right or it pauses for that long. Forgiving it sooner could let a repeated report gain time.
- A report from a car that runs the update stands in for an install result that's late or lost. One from the old software means that the car rolled back, which is a failed install, if it's dated after the server heard of the install, or after a report from the update that was the car's newest when it arrived. Here a date in the future counts as the time of arrival, and isn't set back further.
- When a result or a report first shows that a car has tried the update, and its latest offer has lapsed, it gets its place back if that wave is still the current one and has a place free, even a reserved one. A halt or a lack of consent doesn't stop that. An offer that was dropped after its life counts as lapsed. The car has no claim on a place that comes free later.
- Any other car that gets the update without holding an offer, as in a workshop or after a drop within the life, takes no place and is no success. Its faults count.
- Withdrawing consent, or a halt, stops an outstanding offer from being repeated, but doesn't free its place.
- An offer's life runs from the check-in that first gives it, even during a halt, and its last instant is still part of it. An offer that's made in the general release or for a retry has none. One from a wave keeps its life when the release opens.
- Once a check-in, a drop or the report that frees its place has come after an untried offer's life, that offer is over, even if the server's clock then goes back. Its car is deferred with "offer lapsed" until more than another life has passed since the first ended, or the general release opens. Only "halted" and "no consent" come before that reason. An offer that's dropped within its life brings no such wait.
- If a car still has its place after that wait, its new offer uses that place, or if that's in an earlier wave, needs one in this wave instead. Either way it's a new offer, which waits for a fault like any other.
- The report that frees a lapsed offer's place covers time in which the car held the offer. So a critical fault in it halts the variant, and it adds nothing to the baseline.
- After a lapse or a drop, a car is watched again as at first, from a healthy report that's taken after its place was freed. If it had added a fault to the baseline, it also waits out the time for that, as below.
- A car whose install failed keeps its place, gets no offer until a person allows a retry, and is never a success. It only counts as updated again on the result of the offer that it holds, or on a report from the update that's its newest. After a rollback, `Installed` for an offer that was made before it changes nothing, though it can count as hearing from the car. It's a rollback even if the car reported `Failed` in between, so long as no retry has been allowed. In a snapshot that doesn't say, a failed install is no rollback.
- Until the general release, a car that has reported a fault gets no new offer until it sends a healthy report that's newer than all of its others. In the general release that goes only for a critical fault, and an ordinary one in between doesn't end the wait. A fault's report starts the wait even if it's late or repeated, and an offer that the car already holds is still repeated.
- In a snapshot that doesn't say whether a car's present fault is critical, it's ordinary.
- A segment's size is its cars that hold a place in the wave or could still get one, whether or not they consent. That includes a car with an earlier wave's untried offer that has a life, ended or not. An earlier version's snapshot is sized so when it loads. What rounding takes from its share goes to the next segment, in the order that they were first enrolled.
- Within a segment, places go to the consenting cars that ask first.
- The time for which places are reserved runs from the first request for one, and starts again with each wave, and after a resume or a raised cap.
- A waiting car that has added a fault to the baseline is watched again from its first healthy report that's taken `Observation` or more after that fault, on the same terms as at first. Its reports in between add neither faults nor time. In a snapshot that doesn't say when the fault was, it's long past.
- A car adds at most one fault to the comparison on the update. A fault that it already had isn't counted until it has reported healthy. Only a fault that it reported while it held no offer is excused on the update in that way.
- A report on the update adds at most `MaxSilence` of watched time. A waiting car's adds all the time since its last, starting from a healthy one that arrived within `MaxSilence` of being taken.
- A car that holds an offer may be installing, so its reports from the old software count on neither side of the comparison.
- A waiting car's report adds to the baseline, or excuses a later fault, only if it's that car's newest.
- Counts of faults and failed installs start again with each wave. The baseline is the waiting cars in the same wave, or in the whole campaign while those have been watched for less time than the updated cars. With no fault in the baseline, only the spare faults are allowed.
- When the allowed faults are worked out, a baseline of less than 20 times `Observation` counts as exactly that long, with the same faults. Its true time still decides which baseline is chosen, and is what `Status` gives.
- A car's first critical fault while it holds an offer halts its variant, even if the fault is an old one. So does its first after a failed install, and its first on the update. After one of those three, only a later one in that list halts it again. Such a car may be offered the update again once it's healthy, but is never a success.
- A report from the old software that's taken no later than the drop or the report that last freed the car's place counts as if the car still held the offer. A drop is taken when it arrives, and a fast clock's dates are set back first. So a critical fault in it halts, and no fault in it joins the baseline or is excused on the update.
- A critical fault that's taken later counts as one after a failed install once the failure of that offer arrives, even if the car has recovered. It doesn't if the car has had another offer in between.
- A critical fault or an order to halt replaces the halt that's in force, under a new number. A halt for a critical fault keeps that cause until it's lifted. Resuming clears only the count that caused the latest halt, so other trouble halts the variant again at once.
- A car is heard, at the server's time, when it checks in (even to be deferred), sends a health report that's its newest, or gives the first result, installed or failed, of its latest offer (even one that was dropped). A retry's offer is the latest from when the order numbers it. Which report is newest goes by the dates once a fast clock's are set back, as above.
- A car is missing when it was last heard more than `MaxSilence` ago. One that has never been heard isn't, and in an earlier version's snapshot none has been.
- A car is exposed if it holds an offer or has ever tried the update, in any wave, and after its offer is dropped, until it's next heard. The others are waiting. Neither side counts a car that has never been heard, or is left out.
- When a wave or the general release opens, or a halt for missing cars is lifted, both sides start again: all waiting cars, and the exposed ones that are then missing, are left out until each is next heard. That resume clears no other count.
- The missing exposed cars that are allowed are `Spare` + `Percent` × exposed cars × the normal share, rounded down only at the end. The normal share is that of waiting cars that are missing, or `UsualShare` if that's higher. Fewer than 20 waiting cars count as 20.
- A resume from any other halt, even one that replaced a halt for missing cars, leaves both sides alone. It halts again at once if too many are missing, unless faults or failed installs do so first.

The owner has decided these:
- Time or a check-in frees no place, since a car may have started at the last minute, and then died or been out of reach. The place is only taken back on the car's newest report, if that's from the old software and was taken after the life ended. Until then the car keeps its place and stays exposed, though its offer isn't repeated.
- Such a report is believed, though the car may still be installing. If its place goes to another car before the planner hears of that, the wave has reached one more car than it counts.
- An offer life that's left unset in Go means that the plan has none. In Stet that's `none`, and zero is refused like a plan's other durations.
- Rules 14 to 16 don't cover a place that an earlier version freed, since its snapshot doesn't say when or in which wave. That car doesn't get the place back, and its reports from the old software are a waiting car's, whenever they were taken. After a drop, the time for which it held the offer can join the baseline.
- A plan without an allowance for missing cars never halts for them, and an earlier version's snapshot loads without one.
- In a snapshot that doesn't say, a car has given its latest offer's result, unless it hasn't tried the update, or is waiting to retry in its own place. So if its result really was still on its way, that doesn't count as hearing from it.
- If the server's clock goes back, a car was last heard at the time of the latest call that heard it, even if an earlier call gave a later time.
- Rule 11 has an exception. The first two layouts don't record a car's newest report, so after loading one, a report from before it can pass for new, once. That only shows in the lists and counts, since those plans have no allowance for missing cars.
- A retry's offer is a new one until a check-in has given it to the car, and again once the car drops it. So it waits for a critical fault, in any wave, though the car kept its place and the order is accepted. It doesn't wait for an ordinary fault if the car has a place.
- Loading a snapshot halts a variant that an earlier version left running over today's allowance of faults. `Load` returns no decision, so the server has to read `Status` to learn of that.
- The first two layouts of snapshots don't record a car's newest report, and a waiting car's fault in them is taken as long past. So if that fault and a healthy report from before it are delivered again within `MaxSilence` of being taken, the fault counts a second time.
- A segment needs no success of its own. A wave can pass although its only arctic car had a fault, or never came.
- The general release's counts only start again on a resume, so late trouble is slow to show.
- Under a plan without an offer life, an offer keeps its place until the server reports that the car dropped it. An earlier version's snapshot loads without one.
- A running variant's plan can't gain an allowance for missing cars or an offer life.
- An earlier wave's outstanding offers stay in their own wave, and don't count toward the next cap.
- A resume excuses every fault in the count that caused the halt, including those that came during it. If a critical fault has replaced somebody's order to halt, lifting the one lifts both.
- A car's second critical fault on the update doesn't halt again, even if the car had recovered in between.
- A report that's held up until its date has passed is believed, so a car can gain as much time as its clock is ahead. A car whose clock has been ahead by very different amounts can count as silent until its highest date has passed.
- A report's date decides whether one from the old software is late or a rollback. So a fast clock can fake a rollback, and one that's slow or was reset can hide one. Reports that are sent newest first can hide a brief one.
- A person is any name on an order, which is recorded. The server has to check who is asking.
- A car can't change variant within a campaign. Enrolling it again under another is refused.
