# Notes

## Open questions
The spec is a brief, so these were decided here, each toward caution.

- **What does it take to "stay healthy"?** An unbroken run of healthy reports on the update, as long as the observation period, whose latest report is still fresh. The plan says how long a gap may be.
- **Do offers expire?** No. A silent car may be installing, so its offer keeps its place until the server reports that the car dropped it.
- **What if a wave fills with silent or faulty cars?** It waits. A person can raise its cap, but nobody can lower the number of healthy cars that it needs.
- **Should silence halt a variant?** It doesn't, since parked cars are silent too. It only keeps a wave from widening, so after the last wave somebody has to watch the count of silent cars.
- **Who is a person?** The library wants a name on each order, and records it. The server has to check who is asking.
- **Can a car change variant, as after a repair?** Not within a campaign. Enrolling it again under another variant is refused.

## Rules that must always hold
1. A silent car never counts as a success, and nor does one that has had a fault on the update.
2. A variant advances only after its own required number of cars stay healthy through the observation period.
3. A wave never has more cars than its cap, and offers that are still outstanding count.
4. A halted variant makes no offers and doesn't widen, and it resumes only on a person's order.
5. No car is offered the update without its owner's consent.
6. A variant in trouble halts at once, and no other variant is affected.
7. Saving and loading a campaign loses no halt, offer or report.
