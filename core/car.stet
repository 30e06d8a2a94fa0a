// What's known about one car.

part car/saved, car/terms

import bytes { Bytes }
import ./condition { Condition, Health, Stage, fault_of }
import ./evidence { Exposure }
import ./installs { Install, Installs }
import ./offers { Freed, Life, Offers }
import ./plan { Plan }
import ./problem { Problem }
import ./skew { Skew }
import ./watch { Watch }

// `dropped` means that the car has given up the offer untried, and can no longer act on it.
pub type Outcome = installed | failed | dropped

pub data HealthReport { taken_at: Moment, runs_update: Bool, health: Health }

// Only a car that's `healthy` counts as a success.
pub type Standing = waiting | offered | failed | faulty | silent | observing | healthy

// When a car was last heard, by the server's clock, and what has become of it since.
pub data Contact { heard_at: Moment, has_dropped: Bool = false, is_left_out: Bool = false }

pub type Car {
  pub readonly segment: Size,
  pub readonly has_consent: Bool = false,
  pub readonly offers: Offers = Offers {},
  pub readonly installs: Installs = Installs {},
  pub readonly condition: Condition = Condition {},
  // When its newest report was taken.
  newest: Moment? = none,
  watch: Watch = :not_yet,
  skew: Skew = Skew.new(),
  pub readonly contact: Contact? = none,
}
  // A car on the update is watched until it has had a fault there.
  claim if @installs.latest is :running(_) and @watch is :over { @condition.worst != :healthy }
  claim if @installs.latest is :running(_) { @watch is not :paused(_) }
  claim if @installs.has_rolled_back { @installs.has_failed }
  claim if @installs.latest is :running(streak) { streak.since <= streak.until }
  // A fault or a failure is never forgotten.
  claim every pub method {
    if (old self).is_spoiled() { @is_spoiled() }
  }
  claim every pub method except [set_consent] { @has_consent == old @has_consent }
  claim every pub method except [offer] {
    if @has_open_offer() {
      (old self).has_open_offer() and @offers.latest == old @offers.latest
    }
  }
  // Time alone earns nothing. Only a health report lengthens a streak.
  claim every pub method except [report_health] {
    if @installs.latest is :running(streak) {
      @installs.latest == old @installs.latest or streak.since == streak.until
    }
  }
  // A report that has vouched for the car is never forgotten, whatever happens in between.
  claim every pub method {
    every date: Moment {
      if (old self).is_used_up(date) { @is_used_up(date) }
    }
  }
  // A report that has been heard is never news again.
  claim every pub method {
    every date: Moment { (old self).is_news(date) or not @is_news(date) }
  }
  claim every pub method except [report_health] {
    @condition.worst == old @condition.worst and @condition.fault == old @condition.fault
  }
  claim every pub method except [report_install, report_health] {
    @condition.critical_at == old @condition.critical_at
  }
  // When its place was freed is never forgotten.
  claim every pub method {
    every time: Moment {
      @offers.was_freed_since(time) or not (old self).offers.was_freed_since(time)
    }
  }
  // So each car is counted once as having tried the update, and once as having failed.
  claim every pub method {
    (old @installs.latest is :untried or @installs.latest is not :untried)
      and (not old @installs.has_failed or @installs.has_failed)
  }
  claim every pub method {
    if (old self).has_added_fault() { @has_added_fault() }
  }
  claim every pub method except [hear, report_install, report_health] {
    @heard_at() == (old self).heard_at() and (@is_exposed() or not (old self).is_exposed())
  }
  // A result that has been given is never the first again.
  claim every pub method {
    every offer in 1..=old @offers.latest {
      (old self).is_first_result(offer, :installed) or not @is_first_result(offer, :installed)
    }
  }

pub fn Car.new(segment: Size) -> Car {
  claim not result.has_consent
    and result.installs.latest is :untried
    and not result.condition.is_critical()
  claim result.condition.critical_at == :waiting
    and not result.is_spoiled()
    and not result.condition.is_unwell()
  claim result.heard_at() is none and not result.is_exposed()

  Car { segment }
}

// Whether it has a place in this wave, or could still get one, as after an earlier offer ends.
pub fn Car.is_candidate(self, wave: Size) -> Bool {
  @offers.wave == wave
    or (@offers.wave is none and @installs.latest is :untried | :retrying)
    or (@installs.latest is :untried and @offers.life is not :endless)
}

// A report with this date is newer than any so far, so it says how the car is now.
pub fn Car.is_news(self, date: Moment) -> Bool {
  newest = @newest else return true
  @skew.time_of(date) > newest
}

// This would be the first result of its latest offer.
pub fn Car.is_first_result(self, offer: Int, outcome: Outcome) -> Bool {
  outcome != :dropped and offer == @offers.latest and not @offers.has_result
}

pub fn Car.heard_at(self) -> Moment? { @contact?.heard_at }

pub fn Car.is_missing(self, plan: Plan, now: Moment) -> Bool {
  @heard_at() is some(heard_at) and now - heard_at > plan.max_silence
}

// It's on one side or the other in the comparison of missing cars.
pub fn Car.is_compared(self) -> Bool { @contact is some(contact) and not contact.is_left_out }

// The server may drop the offer of a car that the install killed, so that doesn't make it waiting.
pub fn Car.is_exposed(self) -> Bool {
  @offers.wave is not none or @installs.latest is not :untried or @contact?.has_dropped == true
}

pub fn Car.standing(self, plan: Plan, now: Moment) -> Standing {
  claim (result == :healthy) == @is_success(plan, now)

  match @installs.latest {
    :untried => if @offers.wave is none { :waiting } else { :offered }
    :failed | :retrying => :failed
    :running(_)
      if @installs.has_failed
        or @condition.worst != :healthy
        or @condition.critical_at != :waiting => :faulty
    :running(streak) if now - streak.until > plan.max_silence => :silent
    :running(streak) if streak.until - streak.since < plan.observation => :observing
    :running(_) => :healthy
  }
}

pub fn Car.set_consent(edit self, has_consent: Bool) { @has_consent = has_consent }

pub fn Car.hear(edit self, now: Moment) { @contact = Contact { heard_at: now } }

// Only the exposed cars that aren't missing stay in the comparison when it starts again.
pub fn Car.restart_comparison(edit self, plan: Plan, now: Moment) {
  if @is_exposed() and not @is_missing(plan, now) { return }
  if edit @contact is some(contact) { contact.is_left_out = true }
}

// It has been given an offer that it can still act on, so giving it that again is no new offer.
pub fn Car.has_open_offer(self) -> Bool {
  @offers.wave is not none
    and not @has_ended_offer()
    and (@installs.latest is :untried or (@installs.latest is :retrying and @offers.is_retry_given))
}

// Its latest offer's life is over, and it isn't known to have started the install.
pub fn Car.has_ended_offer(self) -> Bool {
  @installs.latest is :untried and @offers.life is :ended(_)
}

pub fn Car.end_offer_if_due(edit self, now: Moment) {
  if @installs.latest is :untried { @offers.end_if_due(now) }
}

// It has to wait for one more life after an offer that it didn't use.
pub fn Car.is_sitting_out(self, plan: Plan, now: Moment) -> Bool {
  life = plan.offer_life else return false
  @installs.latest is :untried and @offers.life is :ended(end) and now - end <= life
}

// Gives it its offer. A new one takes a place in this wave, and ends at `ends_at` unless it's for a
// retry.
pub fn Car.offer(edit self, wave: Size, ends_at: Moment?) {
  @offers.is_retry_given = @installs.latest is :retrying
  if @offers.wave is not none and not @has_ended_offer() { return }
  @offers.wave = wave
  @offers.start_next()
  if @installs.latest is :untried and ends_at is some(end) { @offers.life = :until(end) }
}

// The car keeps its place, so the new offer exposes no further car to the update.
pub fn Car.allow_retry(edit self) fails Problem {
  @installs.allow_retry()
  @offers.is_retry_given = false
  if @offers.wave is not none { @offers.start_next() }
}

pub fn Car.report_install(edit self, offer: Int, outcome: Outcome, now: Moment) {
  claim if outcome == :failed { @is_spoiled() }
  claim if outcome == :failed and not old @installs.has_failed { @installs.latest is :failed }
  claim if outcome == :installed and old @installs.has_rolled_back {
    self == Car {
      ..old self,
      offers: Offers { ..old @offers, has_result: @offers.has_result },
      contact: @contact,
    }
  }

  claim if outcome == :installed
      and not old @installs.has_rolled_back
      and (not old @installs.has_failed or @offers.holds(offer)) {
    @installs.latest is :running(_)
  }

  claim @installs.has_rolled_back == old @installs.has_rolled_back

  // A failure only counts as critical if the car has reported such a fault.
  claim @condition.critical_at == old @condition.critical_at
    or (outcome == :failed
      and (old self).offers.has_unexplained_critical()
      and @condition.critical_at == :failed)

  claim if @installs.latest is :running(streak) and @installs.latest != old @installs.latest {
    streak.since == now
  }

  claim if (old self).is_first_result(offer, outcome) {
    @is_just_heard(now)
  } else {
    @is_unheard_since(old self)
  }

  claim not @is_first_result(offer, outcome)

  if @is_first_result(offer, outcome) {
    @hear(now)
    @offers.has_result = true
  }

  if outcome == :failed and offer == @offers.latest and @offers.has_unexplained_critical() {
    @condition.note_critical(:failed)
  }

  // Word of an offer from before a retry mustn't cancel that.
  if @installs.has_failed and not @offers.holds(offer) { return }
  match outcome {
    // After a rollback it can only be word of the install that was undone.
    :installed => if not @installs.has_rolled_back { @start_running(now) }
    :failed => @installs.note_failure()
    // A late answer to an older offer mustn't free the place of one that's still outstanding.
    :dropped => if @offers.holds(offer) {
      @offers.is_retry_given = false
      if @installs.latest is :untried { @give_up_place(now) }
      if edit @contact is some(contact) { contact.has_dropped = true }
    }
  }
}

fn Car.give_up_place(edit self, now: Moment) {
  @offers.free_place(now)

  // Its faults didn't join the baseline while it held the offer, so that time mustn't either.
  @watch.interrupt()
}

// The wave whose place it lost when its latest offer lapsed, unless it's known to have tried that.
pub fn Car.lapsed_in(self) -> Size? {
  if @offers.wave is none and @has_ended_offer() { @offers.freed?.wave } else { none }
}

pub fn Car.take_place_back(edit self, wave: Size) {
  require @installs.latest is :running(_) | :failed

  @offers.wave = wave
}

fn Car.start_running(edit self, now: Moment) {
  if @installs.latest is :running(_) { return }
  @watch_on_update(now)
  @installs.start_running(now)
}

fn Car.watch_on_update(edit self, now: Moment) {
  // It has already added its one fault on the update.
  if @watch is :over and @condition.worst != :healthy { return }
  @watch = if @condition.has_old_fault() { :not_yet } else { :since(now) }
}

// Returns what the report adds to the comparison.
pub fn Car.report_health(edit self, report: HealthReport, plan: Plan, now: Moment) -> Exposure {
  require plan.max_silence > 0s
  claim if report.runs_update and report.health != :healthy { @is_spoiled() }

  // A streak only grows by a healthy report on the update. It never reaches past that report or
  // the server's clock, and never spans a silence.
  claim if @installs.latest is :running(streak)
      and @installs.latest != old @installs.latest
      and streak.since != streak.until {
    report.runs_update
      and report.health == :healthy
      and streak.until <= report.taken_at
      and streak.until <= now
      and old @installs.latest is :running(earlier)
      and streak.since == earlier.since
      and streak.until.micros() - earlier.until.micros() <= plan.max_silence.micros()
  }

  // A new streak isn't backdated. It starts when the server hears of the install, or after a
  // silence, with the report that ends it.
  claim if @installs.latest is :running(streak) and @installs.latest != old @installs.latest {
    if old @installs.latest is :running(_) {
      streak.until == @skew.time_of(report.taken_at)
    } else {
      streak.since == now
    }
  }

  // Only news counts as hearing from it.
  claim if not (old self).is_news(report.taken_at) { @is_unheard_since(old self) }
  claim if (old self).is_news(report.taken_at) and report.taken_at <= now { @is_just_heard(now) }

  // A report is news only once, and vouches only once.
  claim not @is_news(report.taken_at)
  claim if report.runs_update { @is_used_up(report.taken_at) }
  claim if (old self).is_used_up(report.taken_at) {
    @is_spoiled() or @installs.latest == old @installs.latest
  }

  // Word from the old software, dated within its streak or later, ends a car's chances.
  claim if not report.runs_update and old @installs.latest is :running(streak) {
    if streak.since < report.taken_at <= now { @installs.has_failed }
  }

  claim if @installs.has_rolled_back != old @installs.has_rolled_back {
    not report.runs_update and @installs.latest is :failed
  }

  // Only a critical fault on the update is recorded as one.
  claim (@condition.critical_at == :updated)
    == (old @condition.critical_at == :updated
      or (report.runs_update and report.health == :critical))

  claim report.health == :critical or @condition.critical_at == old @condition.critical_at

  // The other claims go by these fields, so they have to say what the car did.
  claim if report.runs_update and @installs.latest is not :running(_) {
    @installs.latest is :failed | :retrying and @newest == old @newest
  }

  claim if report.health != :healthy { @condition.is_unwell() }
  claim if report.health == :healthy and report.taken_at <= now {
    @condition.is_unwell()
      == ((old self).condition.is_unwell() and not (old self).is_news(report.taken_at))
  }

  // Only news that it's healthy ends a critical fault, and no other fault passes for one.
  claim if report.health != :healthy {
    @condition.is_critical() == ((old self).condition.is_critical() or report.health == :critical)
  }

  claim if report.health == :healthy {
    @condition.is_critical() == ((old self).condition.is_critical() and @condition.is_unwell())
  }

  claim (report.runs_update and report.health != :healthy)
    or @condition.worst == old @condition.worst
  claim if @condition.has_old_fault() {
    report.health != :healthy
      and ((old self).condition.has_old_fault()
        or ((old self).is_waiting() and not report.runs_update))
  }

  // A report adds at most one fault, only if it tells of one, and no silent time on the update.
  claim result.faults <= if report.health == :healthy { 0 } else { 1 }
  claim if report.runs_update { result.seconds <= plan.max_silence.seconds() }

  // One that's late or repeated adds nothing to the baseline.
  claim if not report.runs_update and not (old self).is_news(report.taken_at) {
    result == Exposure {}
  }

  // A car adds only one fault on the update.
  claim if report.runs_update and result.faults == 1 { @has_added_fault() }
  claim if (old self).has_added_fault() { result == Exposure {} }

  // A car whose clock runs fast can't vouch for time that hasn't passed.
  @skew.note(report.taken_at, now)
  taken_at = @skew.time_of(report.taken_at)
  is_news = @is_news(report.taken_at)
  if is_news {
    @newest = taken_at
    @hear(now)
  }

  if report.runs_update {
    @hear_of_update(report, is_news, plan, now)
  } else {
    // The date isn't set back here, which could hide a rollback.
    @installs.note_old_software(min(report.taken_at, now))
  }

  // An install that's under way or has failed can do harm too.
  stage = @stage_of(report)
  @condition.note(report.health, stage, is_news)
  if report.health == :critical and stage == :waiting { @offers.note_critical_while_waiting() }

  // A car that may be installing, or has tried to, no longer shows what waiting is like.
  shows_waiting = is_news and stage == :waiting
  is_fault = report.health != :healthy
  if report.runs_update { return @watch.hear_on_update(taken_at, is_fault, plan) }
  if is_news { @lapse_if_unused(taken_at) }
  if not shows_waiting { return Exposure {} }
  @watch.hear_while_waiting(taken_at, is_fault, plan, now)
}

// It still ran its old software at this time. Nothing less frees the place, since a car that's
// silent may have started the install in time, and been killed by it.
fn Car.lapse_if_unused(edit self, seen_at: Moment) {
  if @offers.wave is none or @installs.latest is not :untried { return }
  if @offers.life is :until(end) | :ended(end) and seen_at > end { @give_up_place(seen_at) }
}

fn Car.hear_of_update(edit self, report: HealthReport, is_news: Bool, plan: Plan, now: Moment) {
  if @installs.has_failed and not is_news and @installs.latest is :failed | :retrying {
    // It's from an install that has been undone since, but its fault counts.
    @watch_on_update(now)
  } else {
    // The install's own result may be late or lost.
    @start_running(now)
  }

  // An older date may be from a clock that was reset, and would make old reports into rollbacks.
  if is_news { @installs.note_update(report.taken_at) }

  // The report that it had got over an old fault may have arrived after the install.
  taken_at = @skew.time_of(report.taken_at)
  if not @condition.has_old_fault() { @watch.start(taken_at) }
  if report.health == :healthy { @installs.extend_streak(taken_at, plan) }
}

fn Car.stage_of(self, report: HealthReport) -> Stage {
  if report.runs_update { return :updated }
  match @installs.latest {
    :untried if @offers.wave is not none => :offered
    // It may be a late one, from before the place was freed.
    :untried => if @offers.was_freed_since(@skew.time_of(report.taken_at)) {
      :offered
    } else {
      :waiting
    }
    :failed | :retrying => :failed
    // It's a late one, from before the install.
    :running(_) => :offered
  }
}
