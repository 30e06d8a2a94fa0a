// What has come of a car's tries at installing the update.

import ./plan { Plan }
import ./problem { Problem }

// A stretch of time on the update that's covered by healthy reports, with no silence in it.
pub data Streak { since: Moment, until: Moment }

// `retrying` means that the install failed, and a person has allowed another try.
pub type Install = untried | running(Streak) | failed | retrying

pub data Installs {
  latest: Install = :untried,
  // The earliest that the latest is known to have been done, and whether the car has gone back to
  // its old software. An order to retry clears both.
  done_by: Moment? = none,
  has_rolled_back: Bool = false,
  // This is never reset, so a car can't live down a failure.
  has_failed: Bool = false,
}

// Observation starts when the server hears of the install, which can only be later than the truth.
pub fn Installs.start_running(edit self, now: Moment) {
  @latest = :running(Streak { since: now, until: now })
  @done_by = now
}

pub fn Installs.note_failure(edit self) {
  @latest = :failed
  @has_failed = true
}

pub fn Installs.allow_retry(edit self) fails Problem {
  if @latest is not :failed { fail :not_failed }
  @latest = :retrying
  @done_by = none
  @has_rolled_back = false
}

// The car ran the update at this date.
pub fn Installs.note_update(edit self, date: Moment) {
  if @latest is :running(streak) { @done_by = min(date, @done_by else streak.since) }
}

// The car ran its old software at this date. If it had the update before then, it has rolled back.
pub fn Installs.note_old_software(edit self, date: Moment) {
  if not @was_done_before(date) { return }
  @note_failure()
  @has_rolled_back = true
}

// The car is known to have had the update before this time, and has had no order to retry since.
fn Installs.was_done_before(self, time: Moment) -> Bool {
  if @latest is :running(streak) and streak.since < time { return true }
  @latest is :running(_) | :failed and @done_by is some(done) and done < time
}

// After a silence, the streak starts again.
pub fn Installs.extend_streak(edit self, healthy_at: Moment, plan: Plan) {
  :running(streak) = @latest else return
  if healthy_at <= streak.until { return }
  since = if healthy_at - streak.until > plan.max_silence { healthy_at } else { streak.since }
  @latest = :running(Streak { since, until: healthy_at })
}

// A snapshot holds just the values, since a record's names would be repeated for every car.
pub type SavedInstalls = (Install, Moment?, Bool, Bool)

pub Installs is StandIn {
  is_lossless = true

  fn stand_in(self) -> SavedInstalls { (@latest, @done_by, @has_rolled_back, @has_failed) }

  fn from_stand_in(take saved: SavedInstalls) -> Installs? {
    (latest, done_by, has_rolled_back, has_failed) = saved
    Installs { latest, done_by, has_rolled_back, has_failed }
  }
}
