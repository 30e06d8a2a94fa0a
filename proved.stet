// Claims about several calls in a row. Each tells a story that would hurt an owner if it ended
// another way, and proves its ending for every plan, date and time. Nothing calls these.
// The stories are in proved/, and this file has the helpers that they're told with.

part proved/one_car, proved/one_rollout

import ./core/car { Car, HealthReport, Outcome }
import ./core/condition { Health }
import ./core/evidence { Exposure }
import ./core/plan { Plan }
import ./core/rollout { Rollout }

// Anything that the server can hear from a car, and when.
pub type Message = result(Int, Outcome, Moment) | report(HealthReport, Moment)

fn healthy_at(taken_at: Moment) -> HealthReport {
  HealthReport { taken_at, runs_update: true, health: :healthy }
}

fn waiting_at(taken_at: Moment, health: Health) -> HealthReport {
  HealthReport { taken_at, runs_update: false, health }
}

// The message was sent at this time or later, and if it's a report, didn't arrive before its date.
fn is_sent_since(message: Message, time: Moment) -> Bool {
  match message {
    :result(_, _, arrival) => time <= arrival
    :report(report, arrival) => time <= report.taken_at <= arrival
  }
}

// Returns how many faults the message adds to the updated cars' side of the comparison.
fn deliver(edit car: Car, message: Message, plan: Plan) -> u32 {
  require plan.max_silence > 0s

  match message {
    :result(offer, outcome, now) => {
      car.report_install(offer, outcome, now)
      0
    }
    :report(report, now) => {
      added = car.report_health(report, plan, now)
      if report.runs_update { added.faults } else { 0 }
    }
  }
}

// Anything that can bear on whether one car gets an offer. A review is a `count_missing` and then a
// `widen`, and the stories allow either by itself too.
pub type Event =
  | heard(Message)
  | check_in(Moment)
  | retry
  | resume(Moment)
  | count_missing(Moment)
  | widen(Moment)

// Only a living car could cause this event, if that was its last message.
fn is_sign_of_life(event: Event, last: Message) -> Bool {
  match event {
    :heard(:report(report, _)) => not (last is :report(sent, _) and sent == report)
    :heard(:result(_, :dropped, _)) => false
    :heard(:result(offer, outcome, _)) =>
      not (last is :result(number, sent, _) and number == offer and sent == outcome)
    :check_in(_) => true
    :retry | :resume(_) | :count_missing(_) | :widen(_) => false
  }
}

// Makes the call that an event stands for, and carries on if it's refused. Each claim is what a
// story needs to know of a single event, to carry its invariant through any number of them.
fn befall(edit rollout: Rollout, at: Size, event: Event) {
  require at < rollout.cars.size

  // For every story: the car is still there.
  claim rollout.cars.size == old rollout.cars.size

  // For `reports_a_critical_fault_late`: when its place was freed is never forgotten.
  claim every time: Moment {
    rollout.cars[at].offers.was_freed_since(time)
      or not (old rollout.cars[at]).offers.was_freed_since(time)
  }

  // For the start of `tries_after_a_lapse`: a lapse records the wave whose place was lost.
  claim if (old rollout.cars[at]).offers.wave is some(wave)
      and rollout.cars[at].offers.wave is none {
    rollout.cars[at].lapsed_in() == wave or not rollout.cars[at].has_ended_offer()
  }

  // For the rest of it: any car keeps that record until it has a new offer, or turns out to have
  // tried the update. In that case it gets the place back exactly if it's owed it.
  claim every other, was in old rollout.cars {
    if was.lapsed_in() is some(wave) and rollout.cars[other].offers.latest == was.offers.latest {
      car = rollout.cars[other]
      if car.installs.latest is :untried {
        car.lapsed_in() == wave
      } else {
        car.offers.wave == if (old rollout).owes_place(other, car) { wave } else { none }
      }
    }
  }

  // For `lets_an_offer_lapse`: nothing but a check-in gives an offer more time.
  claim event is :check_in(_) or has_no_new_life(old rollout.cars[at], rollout.cars[at])

  // For `keeps_an_offer`: only a check-in, a drop or a report that arrives after an unused offer's
  // life can take the car's place, or change that life.
  claim event is :check_in(_) | :heard(:result(_, :dropped, _))
    or (loses_no_place(old rollout.cars[at], rollout.cars[at])
      and keeps_life(old rollout.cars[at], rollout.cars[at]))
    or (event is :heard(:report(_, now)) and (old rollout.cars[at]).has_unused_offer_at(now))

  match event {
    :heard(:report(report, now)) => rollout.report_health(at, report, now)
    :heard(:result(offer, outcome, now)) => rollout.report_install(
      at, offer, outcome, now,
    ) catch _ {}
    :check_in(now) => _ = rollout.check_in(at, now)
    :retry => rollout.allow_retry(at) catch _ {}
    :resume(now) => rollout.resume(rollout.last_halt, now) catch _ {}
    :count_missing(now) => rollout.stop_if_cars_are_missing(now)
    :widen(now) => _ = rollout.widen(now)
  }
}

// It has turned out to have tried the update, and has the place that it lost to a lapse.
spec fn has_place_back(was: Car, car: Car) -> Bool {
  was.lapsed_in() is some(wave)
    and car.offers.wave == wave
    and car.installs.latest is :running(_) | :failed
}

// It has whatever place it had, or has got back the one that it lost to a lapse.
spec fn loses_no_place(was: Car, car: Car) -> Bool {
  car.offers.wave == was.offers.wave or has_place_back(was, car)
}

// Its offer's life is as it was, unless that has given way to a retry's, which has no end.
spec fn keeps_life(was: Car, car: Car) -> Bool {
  car.offers.life == was.offers.life
    or (was.installs.latest is :failed and car.offers.life is :endless)
}

// The car's offer is as it was, or has been used or lost, or has given way to a retry's.
spec fn has_no_new_life(was: Car, car: Car) -> Bool {
  (loses_no_place(was, car) or car.offers.wave is none)
    and (car.installs.latest is not :untried or was.installs.latest is :untried)
    and (car.installs.has_failed or not was.installs.has_failed)
    and (car.installs.latest is not :failed
      or was.installs.latest is :failed
      or car.installs.has_failed)
    and if car.offers.latest == was.offers.latest {
      car.offers.wave is none
        or (car.offers.life == was.offers.life
          and (car.installs.latest is not :retrying or was.installs.latest is :retrying))
    } else {
      car.offers.latest > was.offers.latest
        and was.installs.latest is :failed
        and car.installs.latest is :retrying
    }
}
