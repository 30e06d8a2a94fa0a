// Counts the missing cars among those that the update may have touched, and among the others.

import ./car { Car }
import ./plan { MissingAllowance, Plan }

pub data Side { cars: Size = 0, missing: Size = 0 }

// A car that has never been heard, or is left out, is on neither side.
pub data Sides { exposed: Side, waiting: Side }

pub fn sides_of(cars: [Car], plan: Plan, now: Moment) -> Sides {
  var exposed = Side {}, waiting = Side {}
  for car in cars {
    if not car.is_compared() { continue }
    missing = if car.is_missing(plan, now) { 1 } else { 0 }
    if car.is_exposed() {
      exposed.cars += 1
      exposed.missing += missing
    } else {
      waiting.cars += 1
      waiting.missing += missing
    }
  }

  Sides { exposed, waiting }
}

pub fn Sides.exceeds(self, allowance: MissingAllowance) -> Bool {
  beyond_spare = i128(@exposed.missing) - allowance.spare
  scaled = i128(@exposed.cars) * allowance.percent

  // Or a few parked cars could excuse any loss.
  waiting = max(@waiting.cars, 20)

  // It's over the higher of the two shares if it's over both.
  beyond_spare * 100 * 100 > scaled * allowance.usual_share
    and beyond_spare * 100 * waiting > scaled * @waiting.missing
}
