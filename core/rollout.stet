// The rollout of one hardware variant. It knows nothing of the others.

import ./car { Car }
import ./plan { Plan }
import ./problem { Problem }

pub type Deferral = no_consent | wave_full

// An offer has a number, which the car's result has to quote.
pub type Answer = offer(Int) | defer(Deferral)

pub type Rollout {
  pub readonly plan: Plan,
  pub readonly cars: List<Car> = [],
  // An index into the plan's waves, or their number in the general release.
  pub readonly wave: Size = 0,
  // How many cars hold a place in that wave.
  pub readonly taken: Size = 0,
}
  claim @wave <= @plan.waves.size
  claim @taken == @cars.count(car => car.wave == @wave)
  // No wave ever has more cars than its cap.
  claim every number, wave in @plan.waves { @cars.count(car => car.wave == number) <= wave.cap }

pub fn Rollout.new(plan: Plan) -> Rollout fails Problem {
  if plan.problem() is some(problem) { fail problem }
  Rollout { plan }
}

// Returns the car's position, by which the other methods know it.
pub fn Rollout.enroll(edit self) -> Size {
  @cars.push(Car.new())
  @cars.size - 1
}

pub fn Rollout.set_consent(edit self, at: Size, has_consent: Bool) {
  require at < @cars.size

  @cars[at].set_consent(has_consent)
}

// Returns why a car can't have the update now, if it can't.
fn Rollout.deferral(self, car: Car) -> Deferral? {
  if not car.has_consent { return :no_consent }

  // An offer that's repeated takes no second place.
  if car.wave is not none { return none }
  wave = @plan.waves.get(@wave) else return none
  if @taken >= wave.cap { return :wave_full }
  none
}

pub fn Rollout.check_in(edit self, at: Size) -> Answer {
  require at < @cars.size

  if @deferral(@cars[at]) is some(reason) { return :defer(reason) }
  if @cars[at].wave is none {
    @cars[at].offer(@wave)
    @taken += 1
  }

  :offer(@cars[at].last_offer)
}
