// Turns the dates that a car gives its reports into times that the server can believe.

import bytes { Bytes }

// A report that arrives before its date shows that the car's clock is fast. That's remembered, or
// the same report would vouch for more time whenever it was delivered again.
pub type Skew {
  // The most by which a report has been early.
  lead: Duration = 0s,
  // The lowest and the highest date of an early report. Those outside are believed, so that a car
  // recovers once its clock is put right.
  lowest: Moment = Moment.epoch(),
  highest: Moment = Moment.epoch(),
}

pub Skew is Bytes

pub fn Skew.new() -> Skew { Skew {} }

// When a report with this date counts as taken.
pub fn Skew.time_of(self, date: Moment) -> Moment {
  if @lead > 0s and @lowest <= date <= @highest { date - @lead } else { date }
}

// Takes note of a report that arrives now.
pub fn Skew.note(edit self, date: Moment, now: Moment) {
  claim @time_of(date) <= now and @time_of(date) <= date
  claim if date <= now { self == old self }

  // No date ever counts for more than it did, so a report gains nothing by arriving again.
  claim every other: Moment { @time_of(other) <= (old self).time_of(other) }

  if date <= now { return }
  is_first = @lead <= 0s
  @lowest = if is_first { date } else { min(@lowest, date) }
  @highest = if is_first { date } else { max(@highest, date) }
  @lead = max(@lead, date - now)
}
