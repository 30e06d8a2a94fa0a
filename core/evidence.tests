import ./plan { Allowance }

fn allowing(percent: u16, spare: u32) -> Plan {
  allowance = Allowance { percent, spare }
  Plan {
    waves: [],
    observation: 1s,
    max_silence: 1h,
    reserve: 1h,
    faults: allowance,
    failed_installs: allowance,
  }
}

test "faults are allowed up to a share of the waiting cars' rate, and the spare ones" {
  // The updated cars would have had 4 faults at this rate, so 150% and 2 spare allow 8.
  waiting = Exposure { faults: 40, seconds: 1000 }
  faults = each<u32>(0, 8, 9)
  evidence = Evidence { updated: Exposure { faults, seconds: 100 }, waiting }
  expect evidence.has_excess_faults(allowing(150, 2)) == (faults == 9)
}

test "with nothing to compare with, only the spare faults are allowed" {
  faults = each<u32>(2, 3)
  evidence = Evidence { updated: Exposure { faults, seconds: each(0, 1_000_000) } }
  expect evidence.has_excess_faults(allowing(150, 2)) == (faults == 3)
}

test "a short baseline counts as 20 observation periods, even if those aren't whole seconds" {
  // One fault in 1.5 s would be 10 in the updated cars' 15 s.
  plan = Plan { ..allowing(100, 0), observation: 75ms }
  waiting = Exposure { faults: 1, seconds: each(0, 1) }
  faults = each<u32>(10, 11)
  evidence = Evidence { updated: Exposure { faults, seconds: 15 }, waiting, ever_waiting: waiting }
  expect evidence.has_excess_faults(plan) == (faults == 11)
}

test "an earlier bad spell only excuses faults while there are too few waiting cars" {
  seconds = each(99, 100)
  evidence = Evidence {
    updated: Exposure { faults: 5, seconds: 100 },
    waiting: Exposure { seconds },
    ever_waiting: Exposure { faults: 100, seconds: 1000 },
  }

  expect evidence.has_excess_faults(allowing(100, 2)) == (seconds == 100)
}

test "failed installs are allowed up to a share of those tried, and the spare ones" {
  installs_failed = each<u32>(0, 12, 13)
  evidence = Evidence { installs_tried: 200, installs_failed }
  expect evidence.has_excess_failures(allowing(5, 2)) == (installs_failed == 13)
}
