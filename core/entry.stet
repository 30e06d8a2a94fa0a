// What a person needs to know about one car, to call back its offer or phone its owner.

import ./car { Car, Standing }
import ./plan { Plan }
import ./rollout { Rollout }

pub data Entry {
  car: Text,
  variant: Text,
  segment: Text,
  standing: Standing,
  // The wave in which it holds a place.
  wave: Int?,
  last_offer: Int?,
  heard_at: Moment?,
  is_missing: Bool,
}

// Which of a variant's cars to list.
pub type Selection = all_cars | standing(Standing) | missing

pub fn Selection.has(self, car: Car, plan: Plan, now: Moment) -> Bool {
  match self {
    :all_cars => true
    :standing(standing) => car.standing(plan, now) == standing
    :missing => car.is_missing(plan, now)
  }
}

pub fn entry_of(name: Str, variant: Str, rollout: Rollout, at: Size, now: Moment) -> Entry {
  require at < rollout.cars.size

  car = rollout.cars[at]
  Entry {
    car: name,
    variant,
    segment: rollout.segments.name(car.segment),
    standing: car.standing(rollout.plan, now),
    wave: car.offers.wave,
    last_offer: if car.offers.latest == 0 { none } else { car.offers.latest },
    heard_at: car.heard_at(),
    is_missing: car.is_missing(rollout.plan, now),
  }
}
