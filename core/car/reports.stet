// What a health report changes about a car, and in what order.

part of car

pub data HealthReport { taken_at: Moment, runs_update: Bool, health: Health }

// A report with this date is newer than any so far, so it says how the car is now.
pub fn Car.is_news(self, date: Moment) -> Bool {
  newest = @newest else return true
  @skew.time_of(date) > newest
}

// Returns what the report adds to the comparison.
pub fn Car.report_health(edit self, report: HealthReport, plan: Plan, now: Moment) -> Exposure {
  require plan.max_silence > 0s
  claim if report.runs_update and report.health != :healthy { @is_spoiled() }

  // A streak only grows by a healthy report on the update. It never reaches past that report or
  // the server's clock, and never spans a silence.
  claim if @installs.latest is :running(streak)
      and @installs.latest != old @installs.latest
      and streak.since != streak.until {
    report.runs_update
      and report.health == :healthy
      and streak.until <= report.taken_at
      and streak.until <= now
      and old @installs.latest is :running(earlier)
      and streak.since == earlier.since
      and streak.until.micros() - earlier.until.micros() <= plan.max_silence.micros()
  }

  // A new streak isn't backdated. It starts when the server hears of the install, or after a
  // silence, with the report that ends it.
  claim if @installs.latest is :running(streak) and @installs.latest != old @installs.latest {
    if old @installs.latest is :running(_) {
      streak.until == @skew.time_of(report.taken_at)
    } else {
      streak.since == now
    }
  }

  // Only news counts as hearing from it.
  claim if not (old self).is_news(report.taken_at) { @is_unheard_since(old self) }
  claim if (old self).is_news(report.taken_at) and report.taken_at <= now { @is_just_heard(now) }

  // A report is news only once, and vouches only once.
  claim not @is_news(report.taken_at)
  claim if report.runs_update { @is_used_up(report.taken_at) }
  claim if (old self).is_used_up(report.taken_at) {
    @is_spoiled() or @installs.latest == old @installs.latest
  }

  // Word from the old software, dated within its streak or later, ends a car's chances.
  claim if not report.runs_update and old @installs.latest is :running(streak) {
    if streak.since < report.taken_at <= now { @installs.has_failed }
  }

  claim if @installs.has_rolled_back != old @installs.has_rolled_back {
    not report.runs_update and @installs.latest is :failed
  }

  // Only a critical fault on the update is recorded as one.
  claim (@condition.critical_at == :updated)
    == (old @condition.critical_at == :updated
      or (report.runs_update and report.health == :critical))

  claim report.health == :critical or @condition.critical_at == old @condition.critical_at

  // The other claims go by these fields, so they have to say what the car did.
  claim if report.runs_update and @installs.latest is not :running(_) {
    @installs.latest is :failed | :retrying and @newest == old @newest
  }

  claim if report.health != :healthy { @condition.is_unwell() }
  claim if report.health == :healthy and report.taken_at <= now {
    @condition.is_unwell()
      == ((old self).condition.is_unwell() and not (old self).is_news(report.taken_at))
  }

  // Only news that it's healthy ends a critical fault, and no other fault passes for one.
  claim if report.health != :healthy {
    @condition.is_critical() == ((old self).condition.is_critical() or report.health == :critical)
  }

  claim if report.health == :healthy {
    @condition.is_critical() == ((old self).condition.is_critical() and @condition.is_unwell())
  }

  claim (report.runs_update and report.health != :healthy)
    or @condition.worst == old @condition.worst
  claim if @condition.has_old_fault() {
    report.health != :healthy
      and ((old self).condition.has_old_fault()
        or ((old self).is_waiting() and not report.runs_update))
  }

  // A report adds at most one fault, only if it tells of one, and no silent time on the update.
  claim result.faults <= if report.health == :healthy { 0 } else { 1 }
  claim if report.runs_update { result.seconds <= plan.max_silence.seconds() }

  // One that's late or repeated adds nothing to the baseline.
  claim if not report.runs_update and not (old self).is_news(report.taken_at) {
    result == Exposure {}
  }

  // A car adds only one fault on the update.
  claim if report.runs_update and result.faults == 1 { @has_added_fault() }
  claim if (old self).has_added_fault() { result == Exposure {} }

  // A car whose clock runs fast can't vouch for time that hasn't passed.
  @skew.note(report.taken_at, now)
  is_news = @is_news(report.taken_at)
  if is_news {
    @newest = @skew.time_of(report.taken_at)
    @hear(now)
  }

  if report.runs_update {
    @report_from_update(report, is_news, plan, now)
  } else {
    @report_from_old_software(report, is_news, plan, now)
  }
}

fn Car.report_from_update(
  edit self,
  report: HealthReport,
  is_news: Bool,
  plan: Plan,
  now: Moment,
) -> Exposure {
  require plan.max_silence > 0s

  taken_at = @skew.time_of(report.taken_at)

  // 1. The install.
  if @installs.has_failed and not is_news and @installs.latest is :failed | :retrying {
    // It's from an install that has been undone since, but its fault counts.
    @watch_on_update(now)
  } else {
    // The install's own result may be late or lost.
    @start_running(now)
  }

  // An older date may be from a clock that was reset, and would make old reports into rollbacks.
  if is_news { @installs.note_update(report.taken_at) }
  if report.health == :healthy { @installs.extend_streak(taken_at, plan) }

  // 2. The start of the watch, which goes by how the car was before this report. Word that it had
  // got over an old fault may have arrived after the install.
  if not @condition.has_old_fault() { @watch.start(taken_at) }

  // 3. Its health, and what that adds to the updated cars' side.
  @condition.note(report.health, :updated, is_news)
  @watch.hear_on_update(taken_at, report.health != :healthy, plan)
}

fn Car.report_from_old_software(
  edit self,
  report: HealthReport,
  is_news: Bool,
  plan: Plan,
  now: Moment,
) -> Exposure {
  taken_at = @skew.time_of(report.taken_at)

  // 1. A rollback, so that a fault in this report is put down to the failed install. The date isn't
  // set back here, which could hide one.
  @installs.note_old_software(min(report.taken_at, now))

  // 2. Its health. An install that's under way or has failed can do harm too.
  stage = @stage_on_old_software(taken_at)
  @condition.note(report.health, stage, is_news)
  if report.health == :critical and stage == :waiting { @offers.note_critical_while_waiting() }
  if not is_news { return Exposure {} }

  // 3. Its place, which is only freed now, since the report covers time in which the car held it.
  @lapse_if_unused(taken_at)

  // 4. The baseline. A car that may be installing, or has tried to, no longer shows what waiting is
  // like.
  if stage != :waiting { return Exposure {} }
  @watch.hear_while_waiting(taken_at, report.health != :healthy, plan, now)
}

fn Car.stage_on_old_software(self, taken_at: Moment) -> Stage {
  match @installs.latest {
    :untried if @offers.wave is not none => :offered
    // It may be a late report, from before the place was freed.
    :untried => if @offers.was_freed_since(taken_at) { :offered } else { :waiting }
    :failed | :retrying => :failed
    // It's a late report, from before the install.
    :running(_) => :offered
  }
}

// It still ran its old software at this time. Nothing less frees the place, since a car that's
// silent may have started the install in time, and been killed by it.
fn Car.lapse_if_unused(edit self, seen_at: Moment) {
  if @offers.wave is none or @installs.latest is not :untried { return }
  if @offers.life is :until(end) | :ended(end) and seen_at > end { @give_up_place(seen_at) }
}
