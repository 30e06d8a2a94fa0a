// What a person needs to know about a variant before giving an order.

import ./evidence { Exposure }
import ./plan { Wave }
import ./rollout { Cause, Rollout }
import ./sides { Sides, sides_of }

// Each of the variant's cars is counted once, by its standing.
pub data Census {
  waiting: Int = 0,
  offered: Int = 0,
  failed: Int = 0,
  faulty: Int = 0,
  silent: Int = 0,
  observing: Int = 0,
  healthy: Int = 0,
}

pub data Status {
  wave: Int,
  // This is none in the general release.
  limits: Wave?,
  places_taken: Int,
  successes: Int,
  halt: Cause?,
  last_halt: Int,
  cars: Census,
  // The two sides of the comparison of faults.
  updated: Exposure,
  baseline: Exposure,
  installs_tried: Int,
  installs_failed: Int,
  // The two sides of the comparison of missing cars.
  sides: Sides,
}

pub fn status_of(rollout: Rollout, now: Moment) -> Status {
  var cars = Census {}
  for car in rollout.cars {
    match car.standing(rollout.plan, now) {
      :waiting => cars.waiting += 1
      :offered => cars.offered += 1
      :failed => cars.failed += 1
      :faulty => cars.faulty += 1
      :silent => cars.silent += 1
      :observing => cars.observing += 1
      :healthy => cars.healthy += 1
    }
  }

  Status {
    wave: rollout.wave,
    limits: rollout.limits(),
    places_taken: rollout.taken,
    successes: rollout.successes(now),
    halt: rollout.halt,
    last_halt: rollout.last_halt,
    cars,
    updated: rollout.evidence.updated,
    baseline: rollout.evidence.baseline(),
    installs_tried: rollout.evidence.installs_tried,
    installs_failed: rollout.evidence.installs_failed,
    sides: sides_of(rollout.cars, rollout.plan, now),
  }
}
