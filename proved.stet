// Claims about several calls in a row. Each tells a story that would hurt an owner if it ended
// another way, and proves its ending for every plan, date and time. Nothing calls these.

import ./core/car { Car, HealthReport, Outcome }
import ./core/condition { Health }
import ./core/evidence { Exposure }
import ./core/plan { Plan }
import ./core/rollout { Rollout }

// A car that spoke once is no success, if the plan asks for more than one report can cover. That
// holds whatever the report's date, and however often and whenever it's delivered.
pub fn speaks_once(
  plan: Plan,
  installed_at: Moment,
  report: HealthReport,
  arrivals: [Moment],
  now: Moment,
) -> Bool {
  require plan.observation > plan.max_silence > 0s
  claim result

  var car = Car.new(0)
  car.offer(0, none)
  car.report_install(1, :installed, installed_at)
  for arrival in arrivals {
    // Only the first delivery can lengthen the streak.
    invariant if not car.is_spoiled() and car.installs.latest is :running(streak) {
      streak.since == streak.until
        or (car.is_used_up(report.taken_at) and streak.until - streak.since <= plan.max_silence)
    }

    _ = car.report_health(report, plan, arrival)
  }

  car.standing(plan, now) != :healthy
}

// A car that reports on time does succeed, so caution alone doesn't meet the other claims.
pub fn reports_on_time(plan: Plan, installed_at: Moment, first: Moment, second: Moment) -> Bool {
  require installed_at < first < second
  require first - installed_at <= plan.max_silence and second - first <= plan.max_silence
  require second - installed_at >= plan.observation
  claim result

  var car = Car.new(0)
  car.offer(0, none)
  car.report_install(1, :installed, installed_at)
  _ = car.report_health(healthy_at(first), plan, first)
  _ = car.report_health(healthy_at(second), plan, second)
  car.standing(plan, second) == :healthy
}

// Anything that the server can hear from a car, and when.
pub type Message = result(Int, Outcome, Moment) | report(HealthReport, Moment)

// Returns how many faults the message adds to the updated cars' side of the comparison.
fn deliver(edit car: Car, message: Message, plan: Plan) -> u32 {
  require plan.max_silence > 0s

  match message {
    :result(offer, outcome, now) => {
      car.report_install(offer, outcome, now)
      0
    }
    :report(report, now) => {
      added = car.report_health(report, plan, now)
      if report.runs_update { added.faults } else { 0 }
    }
  }
}

// Once all of a car's dates have passed, however wrong they were, a healthy report from the update
// ends its silence if it arrives by its date, however early.
pub fn outlives_wrong_dates(
  plan: Plan,
  earlier: [Message],
  dated: Moment,
  now: Moment,
  later: Moment,
) -> Bool {
  require plan.max_silence > 0s and now <= dated and later - now <= plan.max_silence
  require earlier.all(message => message is not :report(report, _) or report.taken_at < now)
  claim result

  var car = Car.new(0)
  car.offer(0, none)
  for message in earlier {
    invariant car.has_past_dates(now)

    _ = deliver(edit car, message, plan)
  }

  _ = car.report_health(healthy_at(dated), plan, now)
  car.standing(plan, later) != :silent
}

// If a car is well when it gets its offer, and keeps it, then a fault on the update is counted,
// whatever else is heard from the car, and in whatever order.
pub fn breaks_after_offer(plan: Plan, take car: Car, messages: [Message]) -> Bool {
  require plan.max_silence > 0s
  require car.offers.wave is not none
    and not car.condition.is_unwell()
    and car.condition.worst == :healthy
  require messages.all(message => message is not :result(_, :dropped, _))
  claim result

  var is_counted = false
  for message in messages {
    invariant car.offers.wave is not none and not car.condition.has_old_fault()

    if deliver(edit car, message, plan) > 0 { is_counted = true }

    // Its offer has lapsed, so from here on it may have a waiting car's faults.
    if car.offers.wave is none { return car.has_ended_offer() }
  }

  car.condition.worst == :healthy or is_counted
}

// A report that's delivered again does the update no favor, whatever was heard in between. It adds
// nothing to the baseline, makes no car well, and gives none an excuse for its faults.
pub fn repeats_a_report(
  plan: Plan,
  take car: Car,
  report: HealthReport,
  first: Moment,
  between: [Message],
  again: Moment,
) -> Bool {
  require plan.max_silence > 0s
  claim result

  _ = car.report_health(report, plan, first)
  for message in between {
    invariant not car.is_news(report.taken_at)

    _ = deliver(edit car, message, plan)
  }

  before = copy car
  added = car.report_health(report, plan, again)
  (report.runs_update or added == Exposure {})
    and (car.condition.is_unwell() or not before.condition.is_unwell())
    and (before.condition.has_old_fault() or not car.condition.has_old_fault())
}

// A report from the old software is a failed install if it's dated after the install's result
// arrived, or after a new report from the update. Nothing in between changes that.
pub fn rolls_back(
  plan: Plan,
  take car: Car,
  result_at: Moment?,
  first: HealthReport,
  first_arrival: Moment,
  between: [Message],
  rollback: HealthReport,
  now: Moment,
) -> Bool {
  require plan.max_silence > 0s
  require first.runs_update and not rollback.runs_update and rollback.taken_at <= now
  require car.installs.latest is :untried
  require (result_at is some(time) and time < rollback.taken_at)
    or (car.is_news(first.taken_at)
      and first.taken_at <= first_arrival
      and first.taken_at < rollback.taken_at)
  claim result

  if result_at is some(time) { car.report_install(car.offers.latest, :installed, time) }
  _ = car.report_health(first, plan, first_arrival)
  for message in between {
    invariant car.installs.has_failed
      or (car.installs.latest is :running(_)
        and car.installs.done_by is some(time)
        and time < rollback.taken_at)

    _ = deliver(edit car, message, plan)
  }

  _ = car.report_health(rollback, plan, now)
  car.installs.has_failed
}

// A car that has rolled back can be given a retry, whatever is heard from it short of a new report
// from the update. That holds even if it called its install a failure first.
pub fn stays_rolled_back(
  plan: Plan,
  take car: Car,
  failed_at: Moment?,
  rollback: HealthReport,
  now: Moment,
  later: [Message],
) -> Bool {
  require plan.max_silence > 0s
  require car.installs.latest is :running(_) and not rollback.runs_update
  require car.installs.done_by is some(time) and time < rollback.taken_at <= now
  claim result

  if failed_at is some(time) { car.report_install(car.offers.latest, :failed, time) }
  _ = car.report_health(rollback, plan, now)
  for message in later {
    invariant car.installs.latest is :failed
      and car.installs.has_failed
      and car.installs.has_rolled_back

    if message is :report(report, _) and report.runs_update and car.is_news(report.taken_at) {
      return true
    }

    _ = deliver(edit car, message, plan)
  }

  car.allow_retry() catch _ { return false }
  true
}

// An order to retry stands if any message from before it is delivered again.
pub fn repeats_after_a_retry(
  plan: Plan,
  take car: Car,
  message: Message,
  between: [Message],
  again: Moment,
) -> Bool {
  require plan.max_silence > 0s
  require car.installs.has_failed or car.installs.latest is not :failed
  require message is not :result(offer, _, _) or 1 <= offer <= car.offers.latest
  claim result

  _ = deliver(edit car, message, plan)
  spec offers = car.offers.latest
  for other in between {
    invariant car.offers.latest == offers
      and (car.installs.has_failed or car.installs.latest is not :failed)
    invariant if message is :report(report, _) { not car.is_news(report.taken_at) }

    _ = deliver(edit car, other, plan)
  }

  car.allow_retry() catch _ { return car.installs.latest is not :failed }
  repeat: Message = match message {
    :result(offer, outcome, _) => :result(offer, outcome, again)
    :report(report, _) => :report(report, again)
  }

  _ = deliver(edit car, repeat, plan)
  car.installs.latest is :retrying
}

// Anything that can bear on whether one car gets an offer.
pub type Event = heard(Message) | check_in(Moment) | retry | resume(Moment) | review(Moment)

// A car gets no new offer between reporting a critical fault and sending a newer healthy report,
// in any wave or the release, and whatever a person orders. An offer is new unless a check-in has
// given it to the car already, and the car hasn't dropped it.
pub fn asks_with_a_critical_fault(take rollout: Rollout, at: Size, events: [Event]) -> Bool {
  require at < rollout.cars.size and rollout.cars[at].offers.wave is none
  claim result

  var is_critical = false, held: Int? = none
  for event in events {
    invariant if is_critical {
      rollout.cars[at].condition.is_critical() and rollout.cars[at].condition.is_unwell()
    }

    invariant if rollout.cars[at].has_open_offer() { held == rollout.cars[at].offers.latest }

    match event {
      :heard(:report(report, now)) => {
        if report.health == :critical { is_critical = true }
        if report.health == :healthy and rollout.cars[at].is_news(report.taken_at) {
          is_critical = false
        }

        rollout.report_health(at, report, now)
      }
      :heard(:result(offer, outcome, now)) => {
        rollout.report_install(at, offer, outcome, now) catch _ { continue }
        if outcome == :dropped and held == offer { held = none }
      }
      :check_in(now) => if rollout.check_in(at, now) is :offer(offer) {
        if is_critical and held != offer.number { return false }
        held = offer.number
      }
      :retry => rollout.allow_retry(at) catch _ {}
      :resume(now) => rollout.resume(rollout.last_halt, now) catch _ {}
      :review(now) => _ = rollout.widen(now)
    }
  }

  true
}

// A car that's dead stays missing, and stays exposed. It makes no check-in, but its last message
// may be delivered again at any time, between dropped offers, orders and reviews.
pub fn dies_after_a_message(
  take rollout: Rollout,
  at: Size,
  last: Message,
  events: [Event],
  now: Moment,
) -> Bool {
  require at < rollout.cars.size
  require last is not :result(offer, _, _) or 1 <= offer <= rollout.cars[at].offers.latest
  claim result

  befall(edit rollout, at, :heard(last))
  if not rollout.cars[at].is_missing(rollout.plan, now) { return true }
  was_exposed = rollout.cars[at].is_exposed()
  for event in events {
    invariant at < rollout.cars.size and rollout.cars[at].is_missing(rollout.plan, now)
    invariant rollout.cars[at].is_exposed() or not was_exposed
    invariant if last is :report(report, _) { not rollout.cars[at].is_news(report.taken_at) }
    invariant if last is :result(offer, outcome, _) {
      1 <= offer <= rollout.cars[at].offers.latest
        and not rollout.cars[at].is_first_result(offer, outcome)
    }

    if not is_sign_of_life(event, last) { befall(edit rollout, at, event) }
  }

  rollout.cars[at].is_missing(rollout.plan, now)
    and (rollout.cars[at].is_exposed() or not was_exposed)
}

// Only a living car could cause this event, if that was its last message.
fn is_sign_of_life(event: Event, last: Message) -> Bool {
  match event {
    :heard(:report(report, _)) => not (last is :report(sent, _) and sent == report)
    :heard(:result(_, :dropped, _)) => false
    :heard(:result(offer, outcome, _)) =>
      not (last is :result(number, sent, _) and number == offer and sent == outcome)
    :check_in(_) => true
    :retry | :resume(_) | :review(_) => false
  }
}

// It has turned out to have tried the update, and has the place that it lost to a lapse.
spec fn has_place_back(was: Car, car: Car) -> Bool {
  was.lapsed_in() is some(wave)
    and car.offers.wave == wave
    and car.installs.latest is :running(_) | :failed
}

// The car's offer is as it was, or has been used or lost, or has given way to a retry's.
spec fn has_no_new_life(was: Car, car: Car) -> Bool {
  (car.offers.wave == was.offers.wave or car.offers.wave is none or has_place_back(was, car))
    and (car.installs.latest is not :untried or was.installs.latest is :untried)
    and (car.installs.has_failed or not was.installs.has_failed)
    and (car.installs.latest is not :failed
      or was.installs.latest is :failed
      or car.installs.has_failed)
    and if car.offers.latest == was.offers.latest {
      car.offers.wave is none
        or (car.offers.life == was.offers.life
          and (car.installs.latest is not :retrying or was.installs.latest is :retrying))
    } else {
      car.offers.latest > was.offers.latest
        and was.installs.latest is :failed
        and car.installs.latest is :retrying
    }
}

spec fn has_same_place(was: Car, car: Car) -> Bool {
  (car.offers.wave == was.offers.wave or has_place_back(was, car))
    and (car.offers.life == was.offers.life
      or (was.installs.latest is :failed and car.offers.life is :endless))
}

fn befall(edit rollout: Rollout, at: Size, event: Event) {
  require at < rollout.cars.size
  claim rollout.cars.size == old rollout.cars.size
  claim every time: Moment {
    rollout.cars[at].offers.was_freed_since(time)
      or not (old rollout.cars[at]).offers.was_freed_since(time)
  }

  claim if (old rollout.cars[at]).offers.wave is some(wave)
      and rollout.cars[at].offers.wave is none {
    rollout.cars[at].lapsed_in() == wave or not rollout.cars[at].has_ended_offer()
  }

  claim every other, was in old rollout.cars {
    if was.lapsed_in() is some(wave) and rollout.cars[other].offers.latest == was.offers.latest {
      car = rollout.cars[other]
      if car.installs.latest is :untried {
        car.lapsed_in() == wave
      } else {
        car.offers.wave == if (old rollout).owes_place(other, car) { wave } else { none }
      }
    }
  }

  claim event is :check_in(_) or has_no_new_life(old rollout.cars[at], rollout.cars[at])
  claim event is :check_in(_) | :heard(:result(_, :dropped, _))
    or has_same_place(old rollout.cars[at], rollout.cars[at])
    or (event is :heard(:report(_, now)) and (old rollout.cars[at]).has_unused_offer_at(now))

  match event {
    :heard(:report(report, now)) => rollout.report_health(at, report, now)
    :heard(:result(offer, outcome, now)) => rollout.report_install(
      at, offer, outcome, now,
    ) catch _ {}
    :check_in(now) => _ = rollout.check_in(at, now)
    :retry => rollout.allow_retry(at) catch _ {}
    :resume(now) => rollout.resume(rollout.last_halt, now) catch _ {}
    :review(now) => if not rollout.stop_if_cars_are_missing(now) { _ = rollout.widen(now) }
  }
}

// A new offer says when its life ends, unless it's in the release, for a retry or under a plan with
// no life. Until then, or for ever, the car keeps its place and is told of no lapse, if it doesn't
// drop the offer. Each repeat says the same.
pub fn keeps_an_offer(take rollout: Rollout, at: Size, given: Moment, events: [Event]) -> Bool {
  require at < rollout.cars.size and rollout.cars[at].installs.latest is :untried | :retrying
  require rollout.cars[at].offers.wave is none or rollout.cars[at].has_ended_offer()
  claim result

  can_lapse =
    rollout.wave < rollout.plan.waves.size and rollout.cars[at].installs.latest is :untried
  end = if can_lapse { rollout.plan.offer_life.map(life => given + life) } else { none }
  :offer(first) = rollout.check_in(at, given) else return true
  if first.ends_at != end { return false }
  wave = rollout.wave
  for event in events {
    invariant at < rollout.cars.size and rollout.cars[at].offers.wave == wave
    invariant rollout.cars[at].offers.life is not :ended(_)
    invariant rollout.cars[at].installs.latest is not :failed
      or rollout.cars[at].installs.has_failed
    invariant (rollout.cars[at].installs.has_failed
        and rollout.cars[at].installs.latest is not :untried)
      or (rollout.cars[at].offers.latest == first.number
        and rollout.cars[at].offers.ends_at() == end)

    if event is :heard(:result(_, :dropped, _)) { return true }
    if end is some(last) and event is :check_in(now) | :heard(:report(_, now)) and now > last {
      return true
    }

    if event is :check_in(now) {
      answer = rollout.check_in(at, now)
      if answer == :defer(:offer_lapsed) { return false }
      if answer is :offer(offer) and offer != first and not rollout.cars[at].installs.has_failed {
        return false
      }
    } else {
      befall(edit rollout, at, event)
    }
  }

  rollout.cars[at].offers.wave == wave
}

// An offer is never given after the end that it stated. Nor is it given again once its car has
// asked after that or lost its place, whatever happens in between, and even if the clock goes back.
pub fn lets_an_offer_lapse(
  take rollout: Rollout,
  at: Size,
  given: Moment,
  events: [Event],
) -> Bool {
  require at < rollout.cars.size and rollout.cars[at].installs.latest is :untried
  require if rollout.plan.offer_life is some(life) { life > 0s }
  claim result

  :offer(first) = rollout.check_in(at, given) else return true
  end = first.ends_at else return true
  var has_lapsed = false
  for event in events {
    invariant at < rollout.cars.size and rollout.cars[at].offers.latest >= first.number
    invariant if rollout.cars[at].offers.latest == first.number
        and rollout.cars[at].offers.wave is not none {
      rollout.cars[at].installs.latest is not :retrying
        and (rollout.cars[at].installs.latest is not :untried
          or rollout.cars[at].offers.life is :ended(_)
          or (rollout.cars[at].offers.life == :until(end) and not has_lapsed))
    }

    if rollout.cars[at].offers.wave is none { has_lapsed = true }
    if event is :check_in(now) {
      if now > end { has_lapsed = true }
      if rollout.check_in(at, now) is :offer(offer)
          and offer.number <= first.number
          and has_lapsed {
        return false
      }
    } else {
      befall(edit rollout, at, event)
    }
  }

  given <= end
}

// A car with a true clock that ignores its offer does give its place back, with its first report
// after the life has ended. It's waiting again, and no install has been tried or has failed.
pub fn ignores_an_offer(
  take rollout: Rollout,
  at: Size,
  end: Moment,
  report: HealthReport,
) -> ProofOnly<Bool> {
  require at < rollout.cars.size and not report.runs_update and end < report.taken_at
  require rollout.cars[at].offers.wave == rollout.wave
    and rollout.cars[at].installs.latest is :untried
  require rollout.cars[at].offers.life is :until(last) | :ended(last) and last == end
  require rollout.cars[at].is_news(report.taken_at)
  proved require rollout.cars[at].has_true_clock()
  claim result

  spec before = rollout
  rollout.report_health(at, report, report.taken_at)
  proof_only(
    rollout.cars[at].is_waiting()
      and rollout.taken == before.taken - 1
      and rollout.evidence.has_same_installs(before.evidence)
  )
}

// When a car turns out to have tried the update after its offer lapsed, it has its place again if
// that wave is still the current one and isn't full, whatever any car did in between. Otherwise it
// has none.
pub fn tries_after_a_lapse(
  take rollout: Rollout,
  at: Size,
  lapse: Message,
  events: [(Size, Event)],
) -> Bool {
  require at < rollout.cars.size
  claim result

  wave = rollout.cars[at].offers.wave else return true
  befall(edit rollout, at, :heard(lapse))
  if rollout.cars[at].offers.wave is not none or not rollout.cars[at].has_ended_offer() {
    return true
  }

  offer = rollout.cars[at].offers.latest
  for (car, event) in events {
    invariant at < rollout.cars.size and rollout.cars[at].lapsed_in() == wave
    invariant rollout.cars[at].offers.latest == offer

    has_room = rollout.wave == wave
      and rollout.plan.waves.get(wave) is some(limits)
      and rollout.taken < limits.cap
    if car < rollout.cars.size { befall(edit rollout, car, event) }
    if rollout.cars[at].offers.latest != offer { return true }
    if rollout.cars[at].installs.latest is not :untried {
      return rollout.cars[at].offers.wave == if has_room { wave } else { none }
    }
  }

  true
}

// The message was sent at this time or later, and if it's a report, didn't arrive before its date.
fn is_sent_since(message: Message, time: Moment) -> Bool {
  match message {
    :result(_, _, arrival) => time <= arrival
    :report(report, arrival) => time <= report.taken_at <= arrival
  }
}

// A critical fault is on a car's record if it's dated no later than the drop or the report that
// freed the car's place, whatever happens before it arrives. Putting it there halts the variant.
pub fn reports_a_critical_fault_late(
  take rollout: Rollout,
  at: Size,
  freeing: Message,
  between: [Event],
  critical: HealthReport,
  now: Moment,
) -> Bool {
  require at < rollout.cars.size and rollout.cars[at].offers.wave is not none
  require critical.health == :critical and is_sent_since(freeing, critical.taken_at)
  proved require freeing is :result(_, _, _) or rollout.cars[at].has_true_clock()
  claim result

  befall(edit rollout, at, :heard(freeing))
  if rollout.cars[at].offers.wave is not none { return true }
  for event in between {
    invariant at < rollout.cars.size and rollout.cars[at].offers.was_freed_since(critical.taken_at)

    befall(edit rollout, at, event)
  }

  rollout.report_health(at, critical, now)
  rollout.cars[at].condition.critical_at != :waiting
}

// So is one that comes with the failure of the offer that the car holds, whatever their order and
// dates, and whatever else is heard from the car.
pub fn fails_with_a_critical_fault(plan: Plan, take car: Car, messages: [Message]) -> Bool {
  require plan.max_silence > 0s and car.offers.wave is not none and not car.installs.has_failed
  claim result

  offer = car.offers.latest
  var is_critical = false, has_failed = false
  for message in messages {
    invariant car.offers.wave is not none or car.has_freed_place()
    invariant if has_failed or car.installs.has_failed { car.installs.latest is not :untried }
    invariant if is_critical and car.condition.critical_at == :waiting {
      car.offers.wave is none and car.offers.has_unexplained_critical() and not has_failed
    }

    if message is :report(report, _) and report.health == :critical { is_critical = true }
    if message is :result(number, :failed, _) and number == offer { has_failed = true }
    _ = deliver(edit car, message, plan)
  }

  not (is_critical and has_failed) or car.condition.critical_at != :waiting
}

// No report adds time to the baseline from before the drop or the report that freed its car's
// place, whatever else is heard from the car.
pub fn waits_after_an_offer(
  plan: Plan,
  take car: Car,
  held_at: Moment,
  freeing: Message,
  later: [Message],
) -> Bool {
  require plan.max_silence > 0s and car.offers.wave is not none and is_sent_since(freeing, held_at)
  proved require freeing is :result(_, _, _) or car.has_true_clock()
  claim result

  _ = deliver(edit car, freeing, plan)
  if car.offers.wave is not none { return true }
  for message in later {
    invariant car.offers.wave is none
      and car.offers.was_freed_since(held_at)
      and car.is_watched_after(held_at)

    if message is :report(report, now) and not report.runs_update {
      added = car.report_health(report, plan, now)
      if added.seconds > max(report.taken_at.seconds() - held_at.seconds(), 0) { return false }
    } else {
      _ = deliver(edit car, message, plan)
    }
  }

  true
}

// A waiting car that reports on time adds its fault to the baseline with all the time that it took
// to have one, however often or seldom it reports. Less would make faults look normal.
pub fn waits_until_a_fault(plan: Plan, first: Moment, healthy: [Moment], last: Moment) -> Bool {
  require plan.max_silence > 0s
  require first < last and healthy.all(time => time < last)
  claim result

  var car = Car.new(0), seconds = 0
  _ = car.report_health(waiting_at(first, :healthy), plan, first)
  spec var latest = first
  for time in healthy {
    invariant car.has_waited_until(latest) and latest < last
    invariant seconds == latest.seconds() - first.seconds()

    seconds += car.report_health(waiting_at(time, :healthy), plan, time).seconds
    spec latest = max(latest, time)
  }

  added = car.report_health(waiting_at(last, :fault), plan, last)
  added.faults == 1 and seconds + added.seconds == last.seconds() - first.seconds()
}

// A waiting car doesn't leave the baseline for good with a fault, or the faultiest cars would count
// only against the update. It adds nothing until it's healthy an observation period or more later,
// and is then watched as it was before.
pub fn waits_after_a_fault(
  plan: Plan,
  take car: Car,
  since: Moment,
  fault: HealthReport,
  between: [(HealthReport, Moment)],
  recovered: Moment,
) -> ProofOnly<Bool> {
  require plan.max_silence > 0s and plan.observation > 0s
  proved require car.has_waited_until(since)
  require not fault.runs_update and fault.health != :healthy and since < fault.taken_at
  require recovered - fault.taken_at >= plan.observation
  require between.all(
    ((report, arrival)) => not report.runs_update
      and report.taken_at <= arrival
      and report.taken_at < recovered
      and (report.health != :healthy or report.taken_at - fault.taken_at < plan.observation)
  )
  claim result

  first = car.report_health(fault, plan, fault.taken_at)
  for (report, arrival) in between {
    invariant car.has_paused_since(fault.taken_at) and car.is_news(recovered)

    if car.report_health(report, plan, arrival) != Exposure {} { return proof_only(false) }
  }

  last = car.report_health(waiting_at(recovered, :healthy), plan, recovered)
  proof_only(first.faults == 1 and last == Exposure {} and car.has_waited_until(recovered))
}

fn waiting_at(taken_at: Moment, health: Health) -> HealthReport {
  HealthReport { taken_at, runs_update: false, health }
}

fn healthy_at(taken_at: Moment) -> HealthReport {
  HealthReport { taken_at, runs_update: true, health: :healthy }
}
