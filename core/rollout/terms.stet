// The terms in which claims speak of a rollout. No working code calls these, so that one slip can't
// change both a rule and its check.

part of rollout

// Every car but this one is exactly as it was.
pub spec fn Rollout.spares_other_cars(self, was: Rollout, at: Size) -> Bool {
  @cars.size == was.cars.size
    and every other, car in was.cars { other == at or @cars[other] == car }
}

// The car is as a message left it, apart from any place that it was then owed.
pub spec fn Rollout.has_recorded(self, was: Rollout, at: Size, after: Car) -> Bool {
  @cars.get(at) == if was.owes_place(at, after) { after.with_place(was.wave) } else { after }
}

// The car's offer lapsed in this wave, which has a place free, and it turns out to have tried that.
pub spec fn Rollout.owes_place(self, at: Size, after: Car) -> Bool {
  @cars.get(at)?.lapsed_in() == @wave
    and after.installs.latest is not :untried
    and @plan.waves.get(@wave) is some(wave)
    and @taken < wave.cap
}

// The changed car has the place that it had, or none, or one that's free in the current wave.
spec fn Rollout.has_room_for(self, at: Size, car: Car) -> Bool {
  wave = car.offers.wave else return true
  @cars.get(at)?.offers.wave == wave
    or (wave == @wave and (@plan.waves.get(wave) is not some(limits) or @taken < limits.cap))
}

// What a report added has gone to its own side of the comparison, and nothing else has.
pub spec fn Rollout.has_counted_health(
  self,
  was: Rollout,
  added: Exposure,
  runs_update: Bool,
) -> Bool {
  updated = if runs_update { added } else { Exposure {} }
  waiting = if runs_update { Exposure {} } else { added }
  @evidence.updated.is_sum(was.evidence.updated, updated)
    and @evidence.waiting.is_sum(was.evidence.waiting, waiting)
    and @evidence.ever_waiting.is_sum(was.evidence.ever_waiting, waiting)
}

// The counts of installs have grown by exactly what has changed about this car.
pub spec fn Rollout.has_counted_install(self, was: Rollout, at: Size) -> Bool {
  before = was.cars.get(at) else return false
  car = @cars.get(at) else return false
  is_first_try = before.installs.latest is :untried and car.installs.latest is not :untried
  is_first_failure = car.installs.has_failed and not before.installs.has_failed
  @evidence.installs_tried == was.evidence.installs_tried + (if is_first_try { 1 } else { 0 })
    and @evidence.installs_failed
      == was.evidence.installs_failed + (if is_first_failure { 1 } else { 0 })
}

pub spec fn Rollout.has_grounds_to_halt(self, was: Rollout) -> Bool {
  cause = @halt else return false
  match cause {
    :ordered | :missing_cars => false
    :critical_fault => any at, car in was.cars {
      @cars.get(at)?.condition.critical_at != car.condition.critical_at
    }
    :excess_faults => @evidence.has_excess_faults(@plan)
    :failed_installs => @evidence.has_excess_failures(@plan)
  }
}

// Nothing stands between this car and an offer, not even a place that's kept for another segment.
pub spec fn Rollout.owes_offer(self, at: Size, now: Moment) -> Bool {
  car = @cars.get(at) else return false
  if @halt is not none or not car.has_consent or car.installs.latest is :running(_) | :failed {
    return false
  }

  is_over = car.has_outlived_offer(now)
  if car.condition.is_critical() and (is_over or not car.has_open_offer()) { return false }
  wave = @plan.waves.get(@wave) else return true
  if car.offers.wave is not none and not is_over { return true }
  if car.condition.is_unwell() or @bars_after_lapse(car, now) { return false }
  car.offers.wave == @wave
    or (@taken < wave.cap and @segments.kept_since is some(since) and now - since >= @plan.reserve)
}

// The car's unused offer ended no more than a life ago, and the general release hasn't opened.
pub spec fn Rollout.bars_after_lapse(self, car: Car, now: Moment) -> Bool {
  car.has_outlived_offer(now)
    and @wave < @plan.waves.size
    and @plan.offer_life is some(life)
    and car.offers.life is :until(end) | :ended(end)
    and now.micros() <= end.micros() + life.micros()
}

// A variant that has too many faults or failed installs isn't left running.
pub spec fn Rollout.halts_for_trouble(self) -> Bool {
  @halt is not none
    or not (@evidence.has_excess_faults(@plan) or @evidence.has_excess_failures(@plan))
}

pub spec fn Rollout.has_too_many_missing(self, now: Moment) -> Bool {
  allowance = @plan.missing else return false
  exposed = count_side(@cars, true)
  waiting = count_side(@cars, false)
  count_missing(@cars, true, @plan, now)
    > missing_allowed(allowance, exposed, waiting, count_missing(@cars, false, @plan, now))
}

// Too many cars are missing, and there's no other trouble.
pub spec fn Rollout.is_halted_for_missing(self, now: Moment) -> Bool {
  @halt == :missing_cars
    and @has_too_many_missing(now)
    and not (@evidence.has_excess_faults(@plan) or @evidence.has_excess_failures(@plan))
}

// The waiting cars and the missing ones have been left out, and no other car has.
pub spec fn Rollout.has_restarted_sides(self, was: Rollout, now: Moment) -> Bool {
  @cars.size == was.cars.size and every at, car in was.cars {
    @cars[at].is_exposed() == car.is_exposed()
      and @cars[at].is_compared()
        == (car.is_compared() and car.is_exposed() and not car.is_missing(was.plan, now))
  }
}

// The variant may advance: it's in a wave, it isn't halted, and enough of that wave's cars
// succeeded.
pub spec fn Rollout.has_passed(self, now: Moment) -> Bool {
  @halt is none
    and @wave < @plan.waves.size
    and @cars.count(car => car.offers.wave == @wave and car.is_success(@plan, now))
      >= @plan.waves[@wave].healthy_needed
}
