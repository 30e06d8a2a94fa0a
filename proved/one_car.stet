// Stories about one car, and the messages that are heard from it.

part of proved

// Successes.

// A car that reports on time does succeed, so caution alone doesn't meet the other claims.
pub fn reports_on_time(plan: Plan, installed_at: Moment, first: Moment, second: Moment) -> Bool {
  require installed_at < first < second
  require first - installed_at <= plan.max_silence and second - first <= plan.max_silence
  require second - installed_at >= plan.observation
  claim result

  var car = Car.new(0)
  car.offer(0, none)
  car.report_install(1, :installed, installed_at)
  _ = car.report_health(healthy_at(first), plan, first)
  _ = car.report_health(healthy_at(second), plan, second)
  car.standing(plan, second) == :healthy
}

// A car that spoke once is no success, if the plan asks for more than one report can cover. That
// holds whatever the report's date, and however often and whenever it's delivered.
pub fn speaks_once(
  plan: Plan,
  installed_at: Moment,
  report: HealthReport,
  arrivals: [Moment],
  now: Moment,
) -> Bool {
  require plan.observation > plan.max_silence > 0s
  claim result

  var car = Car.new(0)
  car.offer(0, none)
  car.report_install(1, :installed, installed_at)
  for arrival in arrivals {
    // Only the first delivery can lengthen the streak.
    invariant if not car.is_spoiled() and car.installs.latest is :running(streak) {
      streak.since == streak.until
        or (car.is_used_up(report.taken_at) and streak.until - streak.since <= plan.max_silence)
    }

    _ = car.report_health(report, plan, arrival)
  }

  car.standing(plan, now) != :healthy
}

// Once all of a car's dates have passed, however wrong they were, a healthy report from the update
// ends its silence if it arrives by its date, however early.
pub fn outlives_wrong_dates(
  plan: Plan,
  earlier: [Message],
  dated: Moment,
  now: Moment,
  later: Moment,
) -> Bool {
  require plan.max_silence > 0s and now <= dated and later - now <= plan.max_silence
  require earlier.all(message => message is not :report(report, _) or report.taken_at < now)
  claim result

  var car = Car.new(0)
  car.offer(0, none)
  for message in earlier {
    invariant car.has_past_dates(now)

    _ = deliver(edit car, message, plan)
  }

  _ = car.report_health(healthy_at(dated), plan, now)
  car.standing(plan, later) != :silent
}

// Failed installs.

// A report from the old software is a failed install if it's dated after the install's result
// arrived, or after a new report from the update. Nothing in between changes that.
pub fn rolls_back(
  plan: Plan,
  take car: Car,
  result_at: Moment?,
  first: HealthReport,
  first_arrival: Moment,
  between: [Message],
  rollback: HealthReport,
  now: Moment,
) -> Bool {
  require plan.max_silence > 0s
  require first.runs_update and not rollback.runs_update and rollback.taken_at <= now
  require car.installs.latest is :untried
  require (result_at is some(time) and time < rollback.taken_at)
    or (car.is_news(first.taken_at)
      and first.taken_at <= first_arrival
      and first.taken_at < rollback.taken_at)
  claim result

  if result_at is some(time) { car.report_install(car.offers.latest, :installed, time) }
  _ = car.report_health(first, plan, first_arrival)
  for message in between {
    invariant car.installs.has_failed
      or (car.installs.latest is :running(_)
        and car.installs.done_by is some(time)
        and time < rollback.taken_at)

    _ = deliver(edit car, message, plan)
  }

  _ = car.report_health(rollback, plan, now)
  car.installs.has_failed
}

// A car that has rolled back can be given a retry, whatever is heard from it short of a new report
// from the update. That holds even if it called its install a failure first.
pub fn stays_rolled_back(
  plan: Plan,
  take car: Car,
  failed_at: Moment?,
  rollback: HealthReport,
  now: Moment,
  later: [Message],
) -> Bool {
  require plan.max_silence > 0s
  require car.installs.latest is :running(_) and not rollback.runs_update
  require car.installs.done_by is some(time) and time < rollback.taken_at <= now
  claim result

  if failed_at is some(time) { car.report_install(car.offers.latest, :failed, time) }
  _ = car.report_health(rollback, plan, now)
  for message in later {
    invariant car.installs.latest is :failed
      and car.installs.has_failed
      and car.installs.has_rolled_back

    if message is :report(report, _) and report.runs_update and car.is_news(report.taken_at) {
      return true
    }

    _ = deliver(edit car, message, plan)
  }

  car.allow_retry() catch _ { return false }
  true
}

// An order to retry stands if any message from before it is delivered again.
pub fn repeats_after_a_retry(
  plan: Plan,
  take car: Car,
  message: Message,
  between: [Message],
  again: Moment,
) -> Bool {
  require plan.max_silence > 0s
  require car.installs.has_failed or car.installs.latest is not :failed
  require message is not :result(offer, _, _) or 1 <= offer <= car.offers.latest
  claim result

  _ = deliver(edit car, message, plan)
  spec offers = car.offers.latest
  for other in between {
    invariant car.offers.latest == offers
      and (car.installs.has_failed or car.installs.latest is not :failed)
    invariant if message is :report(report, _) { not car.is_news(report.taken_at) }

    _ = deliver(edit car, other, plan)
  }

  car.allow_retry() catch _ { return car.installs.latest is not :failed }
  repeat: Message = match message {
    :result(offer, outcome, _) => :result(offer, outcome, again)
    :report(report, _) => :report(report, again)
  }

  _ = deliver(edit car, repeat, plan)
  car.installs.latest is :retrying
}

// If a car reports both a critical fault and the failure of the offer that it holds, the fault is
// on its record, whatever their order and dates, and whatever else is heard from the car. Putting
// it there halts the variant.
pub fn fails_with_a_critical_fault(plan: Plan, take car: Car, messages: [Message]) -> Bool {
  require plan.max_silence > 0s and car.offers.wave is not none and not car.installs.has_failed
  claim result

  offer = car.offers.latest
  var is_critical = false, has_failed = false
  for message in messages {
    invariant car.offers.wave is not none or car.has_freed_place()
    invariant if has_failed or car.installs.has_failed { car.installs.latest is not :untried }
    invariant if is_critical and car.condition.critical_at == :waiting {
      car.offers.wave is none and car.offers.has_unexplained_critical() and not has_failed
    }

    if message is :report(report, _) and report.health == :critical { is_critical = true }
    if message is :result(number, :failed, _) and number == offer { has_failed = true }
    _ = deliver(edit car, message, plan)
  }

  not (is_critical and has_failed) or car.condition.critical_at != :waiting
}

// The comparison of faults.

// If a car is well when it gets its offer, and keeps it, then a fault on the update is counted,
// whatever else is heard from the car, and in whatever order.
pub fn breaks_after_offer(plan: Plan, take car: Car, messages: [Message]) -> Bool {
  require plan.max_silence > 0s
  require car.offers.wave is not none
    and not car.condition.is_unwell()
    and car.condition.worst == :healthy
  require messages.all(message => message is not :result(_, :dropped, _))
  claim result

  var is_counted = false
  for message in messages {
    invariant car.offers.wave is not none and not car.condition.has_old_fault()

    if deliver(edit car, message, plan) > 0 { is_counted = true }

    // Its offer has lapsed, so from here on it may have a waiting car's faults.
    if car.offers.wave is none { return car.has_ended_offer() }
  }

  car.condition.worst == :healthy or is_counted
}

// A report that's delivered again does the update no favor, whatever was heard in between. It adds
// nothing to the baseline, makes no car well, and gives none an excuse for its faults.
pub fn repeats_a_report(
  plan: Plan,
  take car: Car,
  report: HealthReport,
  first: Moment,
  between: [Message],
  again: Moment,
) -> Bool {
  require plan.max_silence > 0s
  claim result

  _ = car.report_health(report, plan, first)
  for message in between {
    invariant not car.is_news(report.taken_at)

    _ = deliver(edit car, message, plan)
  }

  before = copy car
  added = car.report_health(report, plan, again)
  (report.runs_update or added == Exposure {})
    and (car.condition.is_unwell() or not before.condition.is_unwell())
    and (before.condition.has_old_fault() or not car.condition.has_old_fault())
}

// A waiting car that reports on time adds its fault to the baseline with all the time that it took
// to have one, however often or seldom it reports. Less would make faults look normal.
pub fn waits_until_a_fault(plan: Plan, first: Moment, healthy: [Moment], last: Moment) -> Bool {
  require plan.max_silence > 0s
  require first < last and healthy.all(time => time < last)
  claim result

  var car = Car.new(0), seconds = 0
  _ = car.report_health(waiting_at(first, :healthy), plan, first)
  spec var latest = first
  for time in healthy {
    invariant car.has_waited_until(latest) and latest < last
    invariant seconds == latest.seconds() - first.seconds()

    seconds += car.report_health(waiting_at(time, :healthy), plan, time).seconds
    spec latest = max(latest, time)
  }

  added = car.report_health(waiting_at(last, :fault), plan, last)
  added.faults == 1 and seconds + added.seconds == last.seconds() - first.seconds()
}

// A waiting car doesn't leave the baseline for good with a fault, or the faultiest cars would count
// only against the update. It adds nothing until it's healthy an observation period or more later,
// and is then watched as it was before.
pub fn waits_after_a_fault(
  plan: Plan,
  take car: Car,
  since: Moment,
  fault: HealthReport,
  between: [(HealthReport, Moment)],
  recovered: Moment,
) -> ProofOnly<Bool> {
  require plan.max_silence > 0s and plan.observation > 0s
  proved require car.has_waited_until(since)
  require not fault.runs_update and fault.health != :healthy and since < fault.taken_at
  require recovered - fault.taken_at >= plan.observation
  require between.all(
    ((report, arrival)) => not report.runs_update
      and report.taken_at <= arrival
      and report.taken_at < recovered
      and (report.health != :healthy or report.taken_at - fault.taken_at < plan.observation)
  )
  claim result

  first = car.report_health(fault, plan, fault.taken_at)
  for (report, arrival) in between {
    invariant car.has_paused_since(fault.taken_at) and car.is_news(recovered)

    if car.report_health(report, plan, arrival) != Exposure {} { return proof_only(false) }
  }

  last = car.report_health(waiting_at(recovered, :healthy), plan, recovered)
  proof_only(first.faults == 1 and last == Exposure {} and car.has_waited_until(recovered))
}

// No report adds time to the baseline from before the drop or the report that freed its car's
// place, whatever else is heard from the car.
pub fn waits_after_an_offer(
  plan: Plan,
  take car: Car,
  held_at: Moment,
  freeing: Message,
  later: [Message],
) -> Bool {
  require plan.max_silence > 0s and car.offers.wave is not none and is_sent_since(freeing, held_at)
  proved require freeing is :result(_, _, _) or car.has_true_clock()
  claim result

  _ = deliver(edit car, freeing, plan)
  if car.offers.wave is not none { return true }
  for message in later {
    invariant car.offers.wave is none
      and car.offers.was_freed_since(held_at)
      and car.is_watched_after(held_at)

    if message is :report(report, now) and not report.runs_update {
      added = car.report_health(report, plan, now)
      if added.seconds > max(report.taken_at.seconds() - held_at.seconds(), 0) { return false }
    } else {
      _ = deliver(edit car, message, plan)
    }
  }

  true
}
