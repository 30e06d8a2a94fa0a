// Totals of faults and failed installs, and the tests of whether there are too many.

import ./plan { Plan }

pub type Seconds = Int where it >= 0

// New faults, and the time for which cars were watched, added up over a group of cars. Rates are
// compared, and not shares of cars, because a waiting car has been watched for longer.
pub data Exposure { faults: u32 = 0, seconds: Seconds = 0 }

fn Exposure.add(edit self, more: Exposure) {
  @faults = add_count(@faults, more.faults)
  @seconds =
    @seconds.checked_add(more.seconds) else panic("cars are watched for under 2^63 s in all")
}

// This total is the earlier one with exactly this much more.
pub spec fn Exposure.is_sum(self, earlier: Exposure, more: Exposure) -> Bool {
  @faults == earlier.faults + more.faults and @seconds == earlier.seconds + more.seconds
}

fn add_count(count: u32, more: u32) -> u32 {
  count.checked_add(more) else panic("a variant has fewer than 2^32 cars, and fewer faults")
}

// All but `ever_waiting` start again with each wave, so that a long good record can't hide new
// trouble.
pub data Evidence {
  updated: Exposure = Exposure {},
  waiting: Exposure = Exposure {},
  ever_waiting: Exposure = Exposure {},
  installs_tried: u32 = 0,
  installs_failed: u32 = 0,
}

pub spec fn Evidence.has_same_faults(self, other: Evidence) -> Bool {
  @updated == other.updated and @waiting == other.waiting and @ever_waiting == other.ever_waiting
}

pub spec fn Evidence.has_same_installs(self, other: Evidence) -> Bool {
  @installs_tried == other.installs_tried and @installs_failed == other.installs_failed
}

// The counts of faults have started again, and the whole campaign's baseline is kept.
pub spec fn Evidence.has_fresh_faults(self, earlier: Evidence) -> Bool {
  @updated == Exposure {} and @waiting == Exposure {} and @ever_waiting == earlier.ever_waiting
}

pub spec fn Evidence.has_fresh_installs(self) -> Bool {
  @installs_tried == 0 and @installs_failed == 0
}

pub fn Evidence.add(edit self, exposure: Exposure, runs_update: Bool) {
  if runs_update {
    @updated.add(exposure)
  } else {
    @waiting.add(exposure)
    @ever_waiting.add(exposure)
  }
}

pub fn Evidence.count_try(edit self) { @installs_tried = add_count(@installs_tried, 1) }

pub fn Evidence.count_failure(edit self) { @installs_failed = add_count(@installs_failed, 1) }

pub fn Evidence.restart_faults(edit self) {
  @updated = Exposure {}
  @waiting = Exposure {}
}

pub fn Evidence.restart_installs(edit self) {
  @installs_tried = 0
  @installs_failed = 0
}

// Waiting cars from the same days are the fairest comparison, as both groups had the same weather.
// Where there are too few of those, the whole campaign's stand in.
pub fn Evidence.baseline(self) -> Exposure {
  claim result == if @waiting.seconds < @updated.seconds { @ever_waiting } else { @waiting }

  if @waiting.seconds >= @updated.seconds { @waiting } else { @ever_waiting }
}

// The spare faults, and a share of those that the updated cars would have had at the baseline's
// rate, rounded down. The baseline counts as at least 20 observation periods long.
spec fn faults_allowed(plan: Plan, updated: Exposure, baseline: Exposure) -> Int {
  micros = max(baseline.seconds * 1_000_000, 20 * plan.observation.micros())
  plan.faults.spare
    + plan.faults.percent * baseline.faults * updated.seconds * 1_000_000 / (100 * micros)
}

pub fn Evidence.has_excess_faults(self, plan: Plan) -> Bool {
  require plan.observation > 0s
  claim result == (@updated.faults > faults_allowed(plan, @updated, @baseline()))
  claim if @updated.faults <= plan.faults.spare { not result }

  // If no waiting car has had a fault, nothing excuses more than the spare ones.
  claim if @waiting.faults == 0 and @ever_waiting.faults == 0 {
    result == (@updated.faults > plan.faults.spare)
  }

  // However soon a waiting car's fault came, what it excuses has a limit: for each 20 observation
  // periods on the update, the plan's percentage of one fault.
  claim if not result {
    (@updated.faults - plan.faults.spare) * 100 * 20 * plan.observation.micros()
      <= plan.faults.percent * @baseline().faults * @updated.seconds * 1_000_000
  }

  // Updated cars that fare no worse than the waiting ones aren't blamed, given enough of those.
  claim if plan.faults.percent >= 100
      and @baseline().seconds * 1_000_000 >= 20 * plan.observation.micros() {
    if @updated.faults * @baseline().seconds <= @baseline().faults * @updated.seconds { not result }
  }

  baseline = @baseline()

  // A baseline counts as at least 20 observation periods, or one early fault could excuse any
  // number. Times here are in ticks of 20 µs, so that's a tick for each microsecond of a period.
  ticks_per_second = 50_000
  ticks = max(i128(baseline.seconds) * ticks_per_second, i128(plan.observation.micros()))

  // At the waiting cars' rate, the updated ones would have had this many, over `ticks`.
  expected = i128(baseline.faults) * @updated.seconds * ticks_per_second
  beyond_spare = i128(@updated.faults) - plan.faults.spare
  beyond_spare * 100 * ticks > expected * plan.faults.percent
}

pub fn Evidence.has_excess_failures(self, plan: Plan) -> Bool {
  spec allowed = plan.failed_installs.spare + plan.failed_installs.percent * @installs_tried / 100

  claim result == (@installs_failed > allowed)

  beyond_spare = Int(@installs_failed) - plan.failed_installs.spare
  beyond_spare * 100 > Int(@installs_tried) * plan.failed_installs.percent
}
