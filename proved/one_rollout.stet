// Stories about a car in its rollout, where there are also check-ins, orders and reviews.

part of proved

// Critical faults.

// A car gets no new offer between reporting a critical fault and sending a newer healthy report,
// in any wave or the release, and whatever a person orders. An offer is new unless a check-in has
// given it to the car already, and the car hasn't dropped it.
pub fn asks_with_a_critical_fault(take rollout: Rollout, at: Size, events: [Event]) -> Bool {
  require at < rollout.cars.size and rollout.cars[at].offers.wave is none
  claim result

  var is_critical = false, held: Int? = none
  for event in events {
    invariant if is_critical { rollout.cars[at].condition.is_critical() }
    invariant if rollout.cars[at].offers.wave is not none
        and rollout.cars[at].installs.latest is :untried | :retrying {
      rollout.cars[at].offers.latest >= 1
    }

    invariant if rollout.cars[at].has_open_offer() { held == rollout.cars[at].offers.latest }

    if event is :heard(:report(report, _)) {
      if report.health == :critical { is_critical = true }
      if report.health == :healthy and rollout.cars[at].is_news(report.taken_at) {
        is_critical = false
      }
    }

    if event is :heard(:result(offer, :dropped, _)) and held == offer { held = none }
    if event is :check_in(now) {
      :offer(offer) = rollout.check_in(at, now) else continue
      if is_critical and held != offer.number { return false }
      held = offer.number
    } else {
      befall(edit rollout, at, event)
    }
  }

  true
}

// A critical fault is on a car's record if it's dated no later than the drop or the report that
// freed the car's place, whatever happens before it arrives. Putting it there halts the variant.
pub fn reports_a_critical_fault_late(
  take rollout: Rollout,
  at: Size,
  freeing: Message,
  between: [Event],
  critical: HealthReport,
  now: Moment,
) -> Bool {
  require at < rollout.cars.size and rollout.cars[at].offers.wave is not none
  require critical.health == :critical and is_sent_since(freeing, critical.taken_at)
  proved require freeing is :result(_, _, _) or rollout.cars[at].has_true_clock()
  claim result

  befall(edit rollout, at, :heard(freeing))
  if rollout.cars[at].offers.wave is not none { return true }
  for event in between {
    invariant at < rollout.cars.size and rollout.cars[at].offers.was_freed_since(critical.taken_at)

    befall(edit rollout, at, event)
  }

  rollout.report_health(at, critical, now)
  rollout.cars[at].condition.critical_at != :waiting
}

// Missing cars.

// A car that's dead stays missing, and stays exposed. It makes no check-in, but its last message
// may be delivered again at any time, between dropped offers, orders and reviews.
pub fn dies_after_a_message(
  take rollout: Rollout,
  at: Size,
  last: Message,
  events: [Event],
  now: Moment,
) -> Bool {
  require at < rollout.cars.size
  require last is not :result(offer, _, _) or 1 <= offer <= rollout.cars[at].offers.latest
  claim result

  befall(edit rollout, at, :heard(last))
  if not rollout.cars[at].is_missing(rollout.plan, now) { return true }
  was_exposed = rollout.cars[at].is_exposed()
  for event in events {
    invariant at < rollout.cars.size and rollout.cars[at].is_missing(rollout.plan, now)
    invariant rollout.cars[at].is_exposed() or not was_exposed
    invariant if last is :report(report, _) { not rollout.cars[at].is_news(report.taken_at) }
    invariant if last is :result(offer, outcome, _) {
      1 <= offer <= rollout.cars[at].offers.latest
        and not rollout.cars[at].is_first_result(offer, outcome)
    }

    if not is_sign_of_life(event, last) { befall(edit rollout, at, event) }
  }

  rollout.cars[at].is_missing(rollout.plan, now)
    and (rollout.cars[at].is_exposed() or not was_exposed)
}

// Offers that lapse.

// A new offer says when its life ends, unless it's in the release, for a retry or under a plan with
// no life. Until then, or for ever, the car keeps its place and is told of no lapse, if it doesn't
// drop the offer. Each repeat says the same.
pub fn keeps_an_offer(take rollout: Rollout, at: Size, given: Moment, events: [Event]) -> Bool {
  require at < rollout.cars.size and rollout.cars[at].installs.latest is :untried | :retrying
  require rollout.cars[at].offers.wave is none or rollout.cars[at].has_ended_offer()
  claim result

  can_lapse =
    rollout.wave < rollout.plan.waves.size and rollout.cars[at].installs.latest is :untried
  end = if can_lapse { rollout.plan.offer_life.map(life => given + life) } else { none }
  :offer(first) = rollout.check_in(at, given) else return true
  if first.ends_at != end { return false }
  wave = rollout.wave
  for event in events {
    invariant at < rollout.cars.size and rollout.cars[at].offers.wave == wave
    invariant rollout.cars[at].offers.life is not :ended(_)
    invariant rollout.cars[at].installs.latest is not :failed
      or rollout.cars[at].installs.has_failed
    invariant (rollout.cars[at].installs.has_failed
        and rollout.cars[at].installs.latest is not :untried)
      or (rollout.cars[at].offers.latest == first.number
        and rollout.cars[at].offers.ends_at() == end)

    if event is :heard(:result(_, :dropped, _)) { return true }
    if end is some(last) and event is :check_in(now) | :heard(:report(_, now)) and now > last {
      return true
    }

    if event is :check_in(now) {
      answer = rollout.check_in(at, now)
      if answer == :defer(:offer_lapsed) { return false }
      if answer is :offer(offer) and offer != first and not rollout.cars[at].installs.has_failed {
        return false
      }
    } else {
      befall(edit rollout, at, event)
    }
  }

  rollout.cars[at].offers.wave == wave
}

// An offer is never given after the end that it stated. Nor is it given again once its car has
// asked after that or lost its place, whatever happens in between, and even if the clock goes back.
pub fn lets_an_offer_lapse(
  take rollout: Rollout,
  at: Size,
  given: Moment,
  events: [Event],
) -> Bool {
  require at < rollout.cars.size and rollout.cars[at].installs.latest is :untried
  require if rollout.plan.offer_life is some(life) { life > 0s }
  claim result

  :offer(first) = rollout.check_in(at, given) else return true
  end = first.ends_at else return true
  var has_lapsed = false
  for event in events {
    invariant at < rollout.cars.size and rollout.cars[at].offers.latest >= first.number
    invariant if rollout.cars[at].offers.latest == first.number
        and rollout.cars[at].offers.wave is not none {
      rollout.cars[at].installs.latest is not :retrying
        and (rollout.cars[at].installs.latest is not :untried
          or rollout.cars[at].offers.life is :ended(_)
          or (rollout.cars[at].offers.life == :until(end) and not has_lapsed))
    }

    if rollout.cars[at].offers.wave is none { has_lapsed = true }
    if event is :check_in(now) {
      if now > end { has_lapsed = true }
      if rollout.check_in(at, now) is :offer(offer)
          and offer.number <= first.number
          and has_lapsed {
        return false
      }
    } else {
      befall(edit rollout, at, event)
    }
  }

  given <= end
}

// A car with a true clock that ignores its offer does give its place back, with its first report
// after the life has ended. It's waiting again, and no install has been tried or has failed.
pub fn ignores_an_offer(
  take rollout: Rollout,
  at: Size,
  end: Moment,
  report: HealthReport,
) -> ProofOnly<Bool> {
  require at < rollout.cars.size and not report.runs_update and end < report.taken_at
  require rollout.cars[at].offers.wave == rollout.wave
    and rollout.cars[at].installs.latest is :untried
  require rollout.cars[at].offers.life is :until(last) | :ended(last) and last == end
  require rollout.cars[at].is_news(report.taken_at)
  proved require rollout.cars[at].has_true_clock()
  claim result

  spec before = rollout
  rollout.report_health(at, report, report.taken_at)
  proof_only(
    rollout.cars[at].is_waiting()
      and rollout.taken == before.taken - 1
      and rollout.evidence.has_same_installs(before.evidence)
  )
}

// When a car turns out to have tried the update after its offer lapsed, it has its place again if
// that wave is still the current one and isn't full, whatever any car did in between. Otherwise it
// has none.
pub fn tries_after_a_lapse(
  take rollout: Rollout,
  at: Size,
  lapse: Message,
  events: [(Size, Event)],
) -> Bool {
  require at < rollout.cars.size
  claim result

  wave = rollout.cars[at].offers.wave else return true
  befall(edit rollout, at, :heard(lapse))
  if rollout.cars[at].offers.wave is not none or not rollout.cars[at].has_ended_offer() {
    return true
  }

  offer = rollout.cars[at].offers.latest
  for (car, event) in events {
    invariant at < rollout.cars.size and rollout.cars[at].lapsed_in() == wave
    invariant rollout.cars[at].offers.latest == offer

    has_room = rollout.wave == wave
      and rollout.plan.waves.get(wave) is some(limits)
      and rollout.taken < limits.cap
    if car < rollout.cars.size { befall(edit rollout, car, event) }
    if rollout.cars[at].offers.latest != offer { return true }
    if rollout.cars[at].installs.latest is not :untried {
      return rollout.cars[at].offers.wave == if has_room { wave } else { none }
    }
  }

  true
}
