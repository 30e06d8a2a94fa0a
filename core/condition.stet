// What a car has reported of its health.

// A report covers the time since the car's last one, so `healthy` means no fault since then.
// These are in order, from the best to the worst.
pub type Health = healthy | fault | critical

// How near the update a car was when it made a report, from the farthest to the nearest.
pub type Stage = waiting | offered | failed | updated

// Stands for all the faults that a car has told of since the last news that it was healthy. It's
// critical if one of them was. It's old if the car has been unwell ever since it was waiting, so
// that the update isn't to blame. A record would make each car a word larger, and a review slower.
pub type Fault = absent | ordinary | critical | old_ordinary | old_critical

pub table fault_of(is_critical: Bool, is_old: Bool) -> Fault {
  false | false => :ordinary
  true  | false => :critical
  false | true  => :old_ordinary
  true  | true  => :old_critical
}

pub data Condition {
  fault: Fault = :absent,
  // The worst that it has reported on the update. This is never reset, and nor is the next.
  worst: Health = :healthy,
  // The nearest to the update that it has had a critical fault. One at a nearer stage halts.
  critical_at: Stage = :waiting,
}

pub fn Condition.is_unwell(self) -> Bool { @fault != :absent }

pub fn Condition.is_critical(self) -> Bool { @fault is :critical | :old_critical }

pub fn Condition.has_old_fault(self) -> Bool { @fault is :old_ordinary | :old_critical }

// Records a report that was made at this stage. It's news if it's the car's newest.
pub fn Condition.note(edit self, health: Health, stage: Stage, is_news: Bool) {
  if stage == :updated and Int(health) > Int(@worst) { @worst = health }
  if health == :critical { @note_critical(stage) }

  if health != :healthy {
    // A report that seems old may be from a clock that was reset, so its fault is still believed.
    is_old = (is_news and stage == :waiting) or @has_old_fault()
    @fault = fault_of(health == :critical or @is_critical(), is_old)
  } else if is_news {
    @fault = :absent
  } else if @is_unwell() {
    // A late healthy report ends no fault, but the car may not have been unwell all along.
    @fault = fault_of(@is_critical(), is_old: false)
  }
}

pub fn Condition.note_critical(edit self, stage: Stage) {
  if Int(stage) > Int(@critical_at) { @critical_at = stage }
}

// A snapshot holds just the values, since a record's names would be repeated for every car. Each
// is its case's position, so a new case has to come last.
pub type SavedCondition = (Int, Int, Int)

pub Condition is StandIn {
  is_lossless = true

  fn stand_in(self) -> SavedCondition { (Int(@fault), Int(@worst), Int(@critical_at)) }

  fn from_stand_in(take saved: SavedCondition) -> Condition? {
    (fault, worst, critical_at) = saved
    Condition {
      fault: try Fault.all.get(fault),
      worst: try Health.all.get(worst),
      critical_at: try Stage.all.get(critical_at),
    }
  }
}
