// Counts the missing cars among those that the update may have touched, and among the others.

import ./car { Car }
import ./plan { MissingAllowance, Plan }

// No list is longer than this.
pub type Count = Int where 0 <= it <= 1 << 48

pub data Side { cars: Count = 0, missing: Count = 0 }

// A car that has never been heard, or is left out, is on neither side.
pub data Sides { exposed: Side, waiting: Side }

pub spec fn count_side(cars: [Car], is_exposed: Bool) -> Int {
  cars.count(car => car.is_compared() and car.is_exposed() == is_exposed)
}

pub spec fn count_missing(cars: [Car], is_exposed: Bool, plan: Plan, now: Moment) -> Int {
  cars.count(
    car => car.is_compared() and car.is_exposed() == is_exposed and car.is_missing(plan, now)
  )
}

// The spare cars, and a percentage of the exposed cars at the normal share, rounded down.
pub spec fn missing_allowed(
  allowance: MissingAllowance,
  exposed: Int,
  waiting: Int,
  parked: Int,
) -> Int {
  at_waiting_share = allowance.percent * exposed * parked / (100 * max(waiting, 20))
  at_usual_share = allowance.percent * exposed * allowance.usual_share / (100 * 100)
  allowance.spare + max(at_waiting_share, at_usual_share)
}

pub fn sides_of(cars: [Car], plan: Plan, now: Moment) -> Sides {
  claim result.exposed.cars == count_side(cars, true)
  claim result.waiting.cars == count_side(cars, false)
  claim result.exposed.missing == count_missing(cars, true, plan, now)
  claim result.waiting.missing == count_missing(cars, false, plan, now)

  var exposed = Side {}, waiting = Side {}
  for car in cars {
    if not car.is_compared() { continue }
    missing = if car.is_missing(plan, now) { 1 } else { 0 }
    if car.is_exposed() {
      exposed.cars += 1
      exposed.missing += missing
    } else {
      waiting.cars += 1
      waiting.missing += missing
    }
  }

  Sides { exposed, waiting }
}

pub fn Sides.exceeds(self, allowance: MissingAllowance) -> Bool {
  claim result
    == (@exposed.missing
      > missing_allowed(allowance, @exposed.cars, @waiting.cars, @waiting.missing))
  claim if @exposed.missing <= allowance.spare { not result }

  // However few cars wait, each missing one excuses at most the percentage of 1 exposed car in 20.
  claim if not result {
    (@exposed.missing - allowance.spare) * 100 * 100
      <= allowance.percent * @exposed.cars * max(Int(allowance.usual_share), 5 * @waiting.missing)
  }

  // An outage that's no worse for the exposed cars isn't blamed on the update, if enough cars wait.
  claim if allowance.percent >= 100 and @waiting.cars >= 20 {
    if @exposed.missing * @waiting.cars <= @waiting.missing * @exposed.cars { not result }
  }

  beyond_spare = i128(@exposed.missing) - allowance.spare
  scaled = i128(@exposed.cars) * allowance.percent

  // Or a few parked cars could excuse any loss.
  waiting = max(@waiting.cars, 20)

  // It's over the higher of the two shares if it's over both.
  beyond_spare * 100 * 100 > scaled * allowance.usual_share
    and beyond_spare * 100 * waiting > scaled * @waiting.missing
}
