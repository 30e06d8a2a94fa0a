// The rollout of one hardware variant. It knows nothing of the others.

import ./car { Car, HealthReport, Outcome }
import ./plan { Plan }
import ./problem { Problem }

pub type Deferral = already_updated | install_failed | halted | no_consent | wave_full

// An offer has a number, which the car's result has to quote.
pub type Answer = offer(Int) | defer(Deferral)

pub type Cause = ordered | critical_fault

pub type Rollout {
  pub readonly plan: Plan,
  pub readonly cars: List<Car> = [],
  // An index into the plan's waves, or their number in the general release.
  pub readonly wave: Size = 0,
  // How many cars hold a place in that wave.
  pub readonly taken: Size = 0,
  pub readonly halt: Cause? = none,
  // Halts are numbered from 1, and an order to resume has to quote the latest.
  pub readonly last_halt: Size = 0,
}
  claim @wave <= @plan.waves.size
  claim @taken == @cars.count(car => car.wave == @wave)
  claim every car in @cars {
    if car.wave is some(number) { number <= @wave }
  }
  // No wave ever has more cars than its cap.
  claim every number, wave in @plan.waves { @cars.count(car => car.wave == number) <= wave.cap }

pub fn Rollout.new(plan: Plan) -> Rollout fails Problem {
  if plan.problem() is some(problem) { fail problem }
  Rollout { plan }
}

// Returns the car's position, by which the other methods know it.
pub fn Rollout.enroll(edit self) -> Size {
  @cars.push(Car.new())
  @cars.size - 1
}

pub fn Rollout.set_consent(edit self, at: Size, has_consent: Bool) {
  require at < @cars.size

  @cars[at].set_consent(has_consent)
}

// Returns why a car can't have the update now, if it can't.
fn Rollout.deferral(self, car: Car) -> Deferral? {
  if car.install is :running(_) { return :already_updated }
  if car.install is :failed { return :install_failed }
  if @halt is not none { return :halted }
  if not car.has_consent { return :no_consent }

  // An offer that's repeated takes no second place.
  if car.wave is not none { return none }
  wave = @plan.waves.get(@wave) else return none
  if @taken >= wave.cap { return :wave_full }
  none
}

pub fn Rollout.check_in(edit self, at: Size) -> Answer {
  require at < @cars.size

  if @deferral(@cars[at]) is some(reason) { return :defer(reason) }
  if @cars[at].wave is none {
    @cars[at].offer(@wave)
    @taken += 1
  }

  :offer(@cars[at].last_offer)
}

pub fn Rollout.report_install(edit self, at: Size, offer: Int, outcome: Outcome, now: Moment)
    fails Problem {
  require at < @cars.size

  if not 1 <= offer <= @cars[at].last_offer { fail :unknown_offer }
  was_in_wave = @cars[at].wave == @wave
  @cars[at].report_install(offer, outcome, now)
  if was_in_wave and @cars[at].wave is none { @taken -= 1 }
}

pub fn Rollout.report_health(edit self, at: Size, report: HealthReport, now: Moment) {
  require at < @cars.size

  was_critical = @cars[at].worst == :critical
  @cars[at].report_health(report, @plan, now)

  // This replaces a halt that's in force, so that nobody resumes without having heard of it.
  if @cars[at].worst == :critical and not was_critical { @stop(:critical_fault) }
}

// Returns how many of the current wave's cars count as successes.
pub fn Rollout.successes(self, now: Moment) -> Int {
  @cars.count(car => car.wave == @wave and car.standing(@plan, now) == :healthy)
}

// Opens the next wave if this one has passed, and returns whether it did.
pub fn Rollout.widen(edit self, now: Moment) -> Bool {
  wave = @plan.waves.get(@wave) else return false
  if @halt is not none or @successes(now) < wave.healthy_needed { return false }
  @wave += 1
  @taken = 0
  true
}

pub fn Rollout.stop(edit self, cause: Cause) {
  @halt = cause
  @last_halt += 1
}

pub fn Rollout.resume(edit self, halt: Int) fails Problem {
  if @halt is none { fail :not_halted }
  if halt != @last_halt { fail :stale_order }
  @halt = none
}
