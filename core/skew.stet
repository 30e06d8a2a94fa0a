// Turns the dates that a car gives its reports into times that the server can believe.

import bytes { Bytes }

// The lowest and the highest date of an early report, and the most by which one has been early
// since all of their dates had last passed. Other dates are believed. So a car recovers once its
// clock is put right, or nearly so.
data Early { lowest: Moment, highest: Moment, lead: Duration }

// A report that arrives before its date shows that the car's clock is fast. That's remembered, or
// the same report would vouch for more time whenever it was delivered again. It's in a box because
// a review reads every car, and is quicker when they're small.
pub type Skew { early: Box<Early>? = none }
  claim if @early is some(early) { early.lead > 0s }

pub Skew is Bytes

pub fn Skew.new() -> Skew { Skew {} }

// When a report with this date counts as taken.
pub fn Skew.time_of(self, date: Moment) -> Moment {
  early = @early else return date
  if early.lowest <= date <= early.highest { date - early.lead } else { date }
}

// Every report that was early is dated before this time.
pub spec fn Skew.is_past(self, time: Moment) -> Bool {
  @early is not some(early) or early.highest < time
}

// Takes note of a report that arrives now.
pub fn Skew.note(edit self, date: Moment, now: Moment) {
  claim @time_of(date) <= now and @time_of(date) <= date
  claim if date <= now { self == old self }

  // A date only counts for more than it did if it's still older than this report, so a report
  // gains nothing by arriving again.
  claim every other: Moment {
    @time_of(other) <= (old self).time_of(other) or @time_of(other) < @time_of(date) == now
  }

  if date <= now { return }
  if edit @early is some(early) {
    early.lead = if early.highest <= now { date - now } else { max(early.lead, date - now) }
    early.lowest = min(early.lowest, date)
    early.highest = max(early.highest, date)
  } else {
    @early = Box.of(Early { lowest: date, highest: date, lead: date - now })
  }
}
