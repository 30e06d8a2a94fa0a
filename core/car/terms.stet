// The terms in which claims speak of a car. No working code calls these, so that one slip can't
// change both a rule and its check.

part of car

// The car has stayed healthy through the observation period, and hasn't gone silent since.
pub spec fn Car.is_success(self, plan: Plan, now: Moment) -> Bool {
  @installs.latest is :running(streak)
    and not @is_spoiled()
    and streak.until.micros() - streak.since.micros() >= plan.observation.micros()
    and now.micros() - streak.until.micros() <= plan.max_silence.micros()
}

pub spec fn Car.is_spoiled(self) -> Bool {
  @installs.has_failed or @condition.worst != :healthy or @condition.critical_at != :waiting
}

// A healthy report with this date can bring the car no nearer to success.
pub spec fn Car.is_used_up(self, date: Moment) -> Bool {
  @is_spoiled() or (@installs.latest is :running(streak) and @skew.time_of(date) <= streak.until)
}

// A critical fault in this report would be its first on the update, its first since an install
// failed, or its first while it held an offer.
pub spec fn Car.is_first_critical(self, report: HealthReport) -> Bool {
  if report.runs_update { return @condition.critical_at != :updated }
  if @installs.latest is :failed | :retrying {
    return @condition.critical_at is :waiting | :offered
  }

  @condition.critical_at == :waiting
    and (@offers.wave is not none
      or @installs.latest is :running(_)
      or @offers.was_freed_since(report.taken_at))
}

// It has added its one fault on the update to the comparison.
spec fn Car.has_added_fault(self) -> Bool {
  @watch is :over and @condition.worst != :healthy and @installs.latest is not :untried
}

// The update can't have touched it.
pub spec fn Car.is_waiting(self) -> Bool { @installs.latest is :untried and @offers.wave is none }

// Any place that it had was freed before this time.
spec fn Car.is_waiting_at(self, time: Moment) -> Bool {
  @is_waiting() and not @offers.was_freed_since(time)
}

// If it's being watched for the baseline, that began after this time.
pub spec fn Car.is_watched_after(self, time: Moment) -> Bool {
  not (@is_waiting() and @watch is :since(since) and since <= time)
}

// It's waiting, with a clock that has never been fast, and is in the baseline up to this time.
pub spec fn Car.has_waited_until(self, time: Moment) -> Bool {
  @is_waiting_at(time) and @skew == Skew.new() and @newest == time and @watch == :since(time)
}

// It's waiting, with a clock that has never been fast, and has been out of the baseline since its
// fault at this time.
pub spec fn Car.has_paused_since(self, time: Moment) -> Bool {
  @is_waiting_at(time) and @skew == Skew.new() and @watch == :paused(time)
}

// None of its reports has arrived before its date.
pub spec fn Car.has_true_clock(self) -> Bool { @skew == Skew.new() }

pub spec fn Car.has_past_dates(self, now: Moment) -> Bool { @skew.is_past(now) }

// Its latest offer is the same one, with the same life, and has got no further.
pub spec fn Car.has_same_offer(self, was: Car) -> Bool {
  @offers.latest == was.offers.latest
    and @offers.life == was.offers.life
    and @installs.latest == was.installs.latest
    and @lapsed_in() == was.lapsed_in()
}

// Its latest offer's life ended before this time, and it isn't known to have started the install.
pub spec fn Car.has_unused_offer_at(self, time: Moment) -> Bool {
  @installs.latest is :untried and @offers.life is :until(end) | :ended(end) and end < time
}

pub spec fn Car.has_outlived_offer(self, now: Moment) -> Bool {
  @has_ended_offer() or @has_unused_offer_at(now)
}

pub spec fn Car.has_freed_place(self) -> Bool { @offers.freed is not none }

pub spec fn Car.with_place(self, wave: Size) -> Car {
  Car { ..self, offers: Offers { ..@offers, wave } }
}

// It has just been heard, and is back in the comparison on the side that its record shows.
pub spec fn Car.is_just_heard(self, now: Moment) -> Bool {
  @heard_at() == now and @is_compared() and @is_exposed() == not @is_waiting()
}

// It hasn't been heard since it was like this, nor left out or let back in, nor made waiting.
pub spec fn Car.is_unheard_since(self, was: Car) -> Bool {
  @heard_at() == was.heard_at()
    and @is_compared() == was.is_compared()
    and (@is_exposed() or not was.is_exposed() or was.heard_at() is none)
}

// Nothing has changed of what the car has reported, apart from an order to retry.
pub spec fn Car.has_same_record(self, was: Car) -> Bool {
  installs = if was.installs.latest is :failed and @installs.latest is :retrying {
    Installs { ..was.installs, latest: :retrying, done_by: none, has_rolled_back: false }
  } else {
    was.installs
  }

  self == Car { ..was, installs, has_consent: @has_consent, offers: @offers, contact: @contact }
}

// Returns the car as it would be after this result.
pub fn Car.after_install(self, offer: Int, outcome: Outcome, now: Moment) -> Car {
  var car = self
  car.report_install(offer, outcome, now)
  car
}

// Returns the car as it would be after this report, and what that would add.
pub fn Car.after_health(self, report: HealthReport, plan: Plan, now: Moment) -> (Car, Exposure) {
  require plan.max_silence > 0s

  var car = self
  added = car.report_health(report, plan, now)
  (car, added)
}

// Returns the car as it would be once the comparison of missing cars has started again.
pub fn Car.after_restart(self, plan: Plan, now: Moment) -> Car {
  var car = self
  car.restart_comparison(plan, now)
  car
}
