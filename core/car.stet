// What's known about one car. Each group of its fields has a module with its own rules, and this
// one has the rules that join them.

part car/contact, car/reports, car/saved, car/terms

import bytes { Bytes }
import ./condition { Condition, Health, Stage, fault_of }
import ./evidence { Exposure }
import ./installs { Install, Installs }
import ./offers { Freed, Life, Offers }
import ./plan { Plan }
import ./problem { Problem }
import ./skew { Skew }
import ./watch { Watch }

// `dropped` means that the car has given up the offer untried, and can no longer act on it.
pub type Outcome = installed | failed | dropped

// Only a car that's `healthy` counts as a success.
pub type Standing = waiting | offered | failed | faulty | silent | observing | healthy

pub type Car {
  pub readonly segment: Size,
  pub readonly has_consent: Bool = false,
  pub readonly offers: Offers = Offers {},
  pub readonly installs: Installs = Installs {},
  pub readonly condition: Condition = Condition {},
  watch: Watch = :not_yet,
  pub readonly contact: Contact? = none,
  // When its newest report was taken, and how to correct its dates.
  newest: Moment? = none,
  skew: Skew = Skew.new(),
}
  // A car on the update is watched until it has had a fault there.
  claim if @installs.latest is :running(_) and @watch is :over { @condition.worst != :healthy }
  claim if @installs.latest is :running(_) { @watch is not :paused(_) }
  claim if @installs.has_rolled_back { @installs.has_failed }
  claim if @installs.latest is :running(streak) { streak.since <= streak.until }
  // A fault or a failure is never forgotten.
  claim every pub method {
    if (old self).is_spoiled() { @is_spoiled() }
  }
  claim every pub method except [set_consent] { @has_consent == old @has_consent }
  claim every pub method except [offer] {
    if @has_open_offer() {
      (old self).has_open_offer() and @offers.latest == old @offers.latest
    }
  }
  // Time alone earns nothing. Only a health report lengthens a streak.
  claim every pub method except [report_health] {
    if @installs.latest is :running(streak) {
      @installs.latest == old @installs.latest or streak.since == streak.until
    }
  }
  // A report that has vouched for the car is never forgotten, whatever happens in between.
  claim every pub method {
    every date: Moment {
      if (old self).is_used_up(date) { @is_used_up(date) }
    }
  }
  // A report that has been heard is never news again.
  claim every pub method {
    every date: Moment { (old self).is_news(date) or not @is_news(date) }
  }
  claim every pub method except [report_health] {
    @condition.worst == old @condition.worst and @condition.fault == old @condition.fault
  }
  claim every pub method except [report_install, report_health] {
    @condition.critical_at == old @condition.critical_at
  }
  // When its place was freed is never forgotten.
  claim every pub method {
    every time: Moment {
      @offers.was_freed_since(time) or not (old self).offers.was_freed_since(time)
    }
  }
  // So each car is counted once as having tried the update, and once as having failed.
  claim every pub method {
    (old @installs.latest is :untried or @installs.latest is not :untried)
      and (not old @installs.has_failed or @installs.has_failed)
  }
  claim every pub method {
    if (old self).has_added_fault() { @has_added_fault() }
  }
  claim every pub method except [hear, report_install, report_health] {
    @heard_at() == (old self).heard_at() and (@is_exposed() or not (old self).is_exposed())
  }
  // A result that has been given is never the first again.
  claim every pub method {
    every offer in 1..=old @offers.latest {
      (old self).is_first_result(offer, :installed) or not @is_first_result(offer, :installed)
    }
  }

pub fn Car.new(segment: Size) -> Car {
  claim not result.has_consent
    and result.installs.latest is :untried
    and not result.condition.is_critical()
  claim result.condition.critical_at == :waiting
    and not result.is_spoiled()
    and not result.condition.is_unwell()
  claim result.heard_at() is none and not result.is_exposed()

  Car { segment }
}

// Whether it has a place in this wave, or could still get one, as after an earlier offer ends.
pub fn Car.is_candidate(self, wave: Size) -> Bool {
  @offers.wave == wave
    or (@offers.wave is none and @installs.latest is :untried | :retrying)
    or (@installs.latest is :untried and @offers.life is not :endless)
}

// This would be the first result of its latest offer.
pub fn Car.is_first_result(self, offer: Int, outcome: Outcome) -> Bool {
  outcome != :dropped and offer == @offers.latest and not @offers.has_result
}

pub fn Car.standing(self, plan: Plan, now: Moment) -> Standing {
  claim (result == :healthy) == @is_success(plan, now)

  match @installs.latest {
    :untried => if @offers.wave is none { :waiting } else { :offered }
    :failed | :retrying => :failed
    :running(_)
      if @installs.has_failed
        or @condition.worst != :healthy
        or @condition.critical_at != :waiting => :faulty
    :running(streak) if now - streak.until > plan.max_silence => :silent
    :running(streak) if streak.until - streak.since < plan.observation => :observing
    :running(_) => :healthy
  }
}

pub fn Car.set_consent(edit self, has_consent: Bool) { @has_consent = has_consent }

// It has been given an offer that it can still act on, so giving it that again is no new offer.
pub fn Car.has_open_offer(self) -> Bool {
  @offers.wave is not none
    and not @has_ended_offer()
    and (@installs.latest is :untried or (@installs.latest is :retrying and @offers.is_retry_given))
}

// Its latest offer's life is over, and it isn't known to have started the install.
pub fn Car.has_ended_offer(self) -> Bool {
  @installs.latest is :untried and @offers.life is :ended(_)
}

pub fn Car.end_offer_if_due(edit self, now: Moment) {
  if @installs.latest is :untried { @offers.end_if_due(now) }
}

// It has to wait for one more life after an offer that it didn't use.
pub fn Car.is_sitting_out(self, plan: Plan, now: Moment) -> Bool {
  life = plan.offer_life else return false
  @installs.latest is :untried and @offers.life is :ended(end) and now - end <= life
}

// Gives it its offer. A new one takes a place in this wave, and ends at `ends_at` unless it's for a
// retry.
pub fn Car.offer(edit self, wave: Size, ends_at: Moment?) {
  @offers.is_retry_given = @installs.latest is :retrying
  if @offers.wave is not none and not @has_ended_offer() { return }
  @offers.wave = wave
  @offers.start_next()
  if @installs.latest is :untried and ends_at is some(end) { @offers.life = :until(end) }
}

// The car keeps its place, so the new offer exposes no further car to the update.
pub fn Car.allow_retry(edit self) fails Problem {
  @installs.allow_retry()
  @offers.is_retry_given = false
  if @offers.wave is not none { @offers.start_next() }
}

pub fn Car.report_install(edit self, offer: Int, outcome: Outcome, now: Moment) {
  claim if outcome == :failed { @is_spoiled() }
  claim if outcome == :failed and not old @installs.has_failed { @installs.latest is :failed }
  claim if outcome == :installed and old @installs.has_rolled_back {
    self == Car {
      ..old self,
      offers: Offers { ..old @offers, has_result: @offers.has_result },
      contact: @contact,
    }
  }

  claim if outcome == :installed
      and not old @installs.has_rolled_back
      and (not old @installs.has_failed or @offers.holds(offer)) {
    @installs.latest is :running(_)
  }

  claim @installs.has_rolled_back == old @installs.has_rolled_back

  // A failure only counts as critical if the car has reported such a fault.
  claim @condition.critical_at == old @condition.critical_at
    or (outcome == :failed
      and (old self).offers.has_unexplained_critical()
      and @condition.critical_at == :failed)

  claim if @installs.latest is :running(streak) and @installs.latest != old @installs.latest {
    streak.since == now
  }

  claim if (old self).is_first_result(offer, outcome) {
    @is_just_heard(now)
  } else {
    @is_unheard_since(old self)
  }

  claim not @is_first_result(offer, outcome)

  if @is_first_result(offer, outcome) {
    @hear(now)
    @offers.has_result = true
  }

  if outcome == :failed and offer == @offers.latest and @offers.has_unexplained_critical() {
    @condition.note_critical(:failed)
  }

  // Word of an offer from before a retry mustn't cancel that.
  if @installs.has_failed and not @offers.holds(offer) { return }
  match outcome {
    // After a rollback it can only be word of the install that was undone.
    :installed => if not @installs.has_rolled_back { @start_running(now) }
    :failed => @installs.note_failure()
    // A late answer to an older offer mustn't free the place of one that's still outstanding.
    :dropped => if @offers.holds(offer) {
      @offers.is_retry_given = false
      if @installs.latest is :untried { @give_up_place(now) }
      if edit @contact is some(contact) { contact.has_dropped = true }
    }
  }
}

fn Car.give_up_place(edit self, now: Moment) {
  @offers.free_place(now)

  // Its faults didn't join the baseline while it held the offer, so that time mustn't either.
  @watch.interrupt()
}

// The wave whose place it lost when its latest offer lapsed, unless it's known to have tried that.
pub fn Car.lapsed_in(self) -> Size? {
  if @offers.wave is none and @has_ended_offer() { @offers.freed?.wave } else { none }
}

pub fn Car.take_place_back(edit self, wave: Size) {
  require @installs.latest is :running(_) | :failed

  @offers.wave = wave
}

fn Car.start_running(edit self, now: Moment) {
  if @installs.latest is :running(_) { return }
  @watch_on_update(now)
  @installs.start_running(now)
}

fn Car.watch_on_update(edit self, now: Moment) {
  // It has already added its one fault on the update.
  if @watch is :over and @condition.worst != :healthy { return }
  @watch = if @condition.has_old_fault() { :not_yet } else { :since(now) }
}
