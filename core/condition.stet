// What a car has reported of its health.

// A report covers the time since the car's last one, so `healthy` means no fault since then.
// These are in order, from the best to the worst.
pub type Health = healthy | fault | critical

// How near the update a car was when it made a report, from the farthest to the nearest.
pub type Stage = waiting | offered | failed | updated

// Stands for all the faults that a car has told of since the last news that it was healthy.
pub data Fault {
  // One of them was critical.
  is_critical: Bool,
  // The car has been unwell ever since it was waiting, so the update isn't to blame.
  is_old: Bool,
}

pub data Condition {
  fault: Fault? = none,
  // The worst that it has reported on the update. This is never reset, and nor is the next.
  worst: Health = :healthy,
  // The nearest to the update that it has had a critical fault. One at a nearer stage halts.
  critical_at: Stage = :waiting,
}

pub fn Condition.is_unwell(self) -> Bool { @fault is not none }

pub fn Condition.is_critical(self) -> Bool { @fault?.is_critical == true }

pub fn Condition.has_old_fault(self) -> Bool { @fault?.is_old == true }

// Records a report that was made at this stage. It's news if it's the car's newest.
pub fn Condition.note(edit self, health: Health, stage: Stage, is_news: Bool) {
  if stage == :updated and Int(health) > Int(@worst) { @worst = health }
  if health == :critical { @note_critical(stage) }

  if health != :healthy {
    // A report that seems old may be from a clock that was reset, so its fault is still believed.
    @fault = Fault {
      is_critical: health == :critical or @is_critical(),
      is_old: (is_news and stage == :waiting) or @has_old_fault(),
    }
  } else if is_news {
    @fault = none
  } else if edit @fault is some(fault) {
    // A late healthy report ends no fault, but the car may not have been unwell all along.
    fault.is_old = false
  }
}

pub fn Condition.note_critical(edit self, stage: Stage) {
  if Int(stage) > Int(@critical_at) { @critical_at = stage }
}
