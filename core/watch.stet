// Decides what a car's reports add to either side of the comparison of faults.

import ./evidence { Exposure }
import ./plan { Plan }

// A car is watched from a time when it's healthy until its next fault. So an old fault isn't
// counted, and nor is a repeated one. On the update the watch is then over. While the car waits
// it's only paused, from the time of that fault.
pub type Watch = not_yet | since(Moment) | over | paused(Moment)

// Starts it at this time, unless it has started already.
pub fn Watch.start(edit self, time: Moment) {
  if self is :not_yet { self = :since(time) }
}

// Forgets the time since the last report. A pause still has to be waited out.
pub fn Watch.interrupt(edit self) {
  if self is :since(_) { self = :not_yet }
}

// Returns what a report from the update adds to the updated cars' side.
pub fn Watch.hear_on_update(edit self, taken_at: Moment, is_fault: Bool, plan: Plan) -> Exposure {
  require plan.max_silence > 0s

  if not is_fault { @start(taken_at) }
  added = @advance(taken_at, is_fault)

  // Time that a car spent silent doesn't count in the update's favor.
  Exposure { ..added, seconds: min(added.seconds, plan.max_silence.seconds()) }
}

// Returns what a waiting car's newest report adds to the baseline. A snapshot in layouts 1 to 3 has
// `over` in place of `paused`, so its fault is taken as long past.
pub fn Watch.hear_while_waiting(
  edit self,
  taken_at: Moment,
  is_fault: Bool,
  plan: Plan,
  now: Moment,
) -> Exposure {
  if self is :paused(fault_at) and taken_at - fault_at < plan.observation { return Exposure {} }
  if self is not :since(_) {
    // A clock that was reset would start decades of time in which nobody watched the car.
    if is_fault or now - taken_at > plan.max_silence { return Exposure {} }
    self = :since(taken_at)
  }

  added = @advance(taken_at, is_fault)
  if is_fault { self = :paused(taken_at) }
  added
}

fn Watch.advance(edit self, taken_at: Moment, is_fault: Bool) -> Exposure {
  :since(since) = self else return Exposure {}
  until = max(since, taken_at)
  self = if is_fault { :over } else { :since(until) }
  Exposure { faults: if is_fault { 1 } else { 0 }, seconds: until.seconds() - since.seconds() }
}
