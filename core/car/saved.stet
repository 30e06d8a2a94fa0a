// Reads the cars of earlier snapshots. NOTES.md lists the layouts, and what each leaves out.

part of car

pub Car is Bytes {
  is_saved = true
  version = 2

  fn upgrade(take old: CarV1) -> Car {
    has_result = old.has_result else old.may_have_result()

    // No version has set either of the other two flags on a car that's well.
    fault = if old.is_unwell {
      fault_of(old.is_critical, not old.is_fault_suspect)
    } else {
      :absent
    }

    Car {
      segment: old.segment,
      has_consent: old.has_consent,
      offers: Offers {
        wave: old.wave,
        latest: old.last_offer,
        life: old.life,
        has_result,
        is_retry_given: old.has_retry_offer,
        freed: old.freed,
      },
      installs: Installs {
        latest: old.install,
        done_by: old.installed_by,
        has_rolled_back: old.has_rolled_back,
        has_failed: old.has_failed,
      },
      condition: Condition { fault, worst: old.worst, critical_at: old.critical_at },
      newest: old.newest,
      skew: old.skew,
      watch: old.watch,
      contact: old.contact,
    }
  }
}

// A car in layouts 1 to 7. A snapshot from before a field came gets its default.
type CarV1 {
  segment: Size,
  has_consent: Bool = false,
  wave: Size? = none,
  last_offer: Size = 0,
  install: Install = :untried,
  has_failed: Bool = false,
  worst: Health = :healthy,
  is_unwell: Bool = false,
  watch: Watch = :not_yet,
  // Since layout 2.
  critical_at: Stage = :waiting,
  skew: Skew = Skew.new(),
  // Since layout 3.
  installed_by: Moment? = none,
  newest: Moment? = none,
  is_fault_suspect: Bool = false,
  // Since layout 4.
  has_retry_offer: Bool = false,
  has_rolled_back: Bool = false,
  is_critical: Bool = false,
  // Since layout 5.
  has_result: Bool? = none,
  contact: Contact? = none,
  // Since layout 6.
  life: Life = :endless,
  // Since layout 7.
  freed: Box<Freed>? = none,
}
  claim if @install is :running(_) and @watch is :over { @worst != :healthy }
  claim if @install is :running(_) { @watch is not :paused(_) }
  claim if @has_rolled_back { @has_failed }
  claim if @install is :running(streak) { streak.since <= streak.until }

pub CarV1 is Bytes

// Layouts 1 to 4 don't say, so a result that may have come is taken to have, or its repeat could
// pass for a sign of life.
fn CarV1.may_have_result(self) -> Bool {
  match @install {
    :untried => false
    :retrying => @wave is none
    :running(_) | :failed => true
  }
}
