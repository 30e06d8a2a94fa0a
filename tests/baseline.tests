// Which of a waiting car's faults, and how much of its time, join the baseline.

import ./fleets { fleet, lapsing_plan, large_fleet, three_cars }
import ./scene { hour, offered }
import /core/condition { Health }
import /core/evidence { Exposure }
import /core/plan { Plan, Wave }

test "a waiting car is watched again once it's healthy an observation period after its fault" {
  var scene = large_fleet(50, 20)
  reports: List<(Int, Health)> = [
    (0, :healthy),
    (1, :fault),
    (47, :healthy),
    (48, :fault),
    (49, :healthy),
    (51, :fault),
  ]
  for (at, health) in reports[..4] { scene.report_health("a0", at, health) }
  expect scene.status("a", 48).baseline == Exposure { faults: 1, seconds: 3600 }
  for (at, health) in reports[4..] { scene.report_health("a0", at, health) }
  expect scene.status("a", 51).baseline == Exposure { faults: 2, seconds: 3 * 3600 }
  for (dated, health) in reports {
    scene.report_health("a0", 52, health, from: :old_software, dated: hour(dated))
  }

  expect scene.status("a", 52).baseline == Exposure { faults: 2, seconds: 3 * 3600 }
}

test "a new watch doesn't start from a report that's stale, overtaken or sent with an offer" {
  var scene = fleet()
  scene.report_health("a0", 0)
  scene.report_health("a0", 1, :fault)
  match each(0..3) {
    0 => scene.report_health("a0", 75, from: :old_software, dated: hour(50))
    1 => {
      scene.report_health("a0", 60, :fault)
      scene.report_health("a0", 61, from: :old_software, dated: hour(50))
    }
    else => {
      scene.report_health("a0", 2)
      expect scene.check_in("a0", 2) == offered(1)
      scene.report_health("a0", 50)
      scene.report_install("a0", 1, :dropped, 51)
    }
  }

  for (at, health) in [(76, Health.fault), (77, Health.healthy), (79, Health.fault)] {
    scene.report_health("a0", at, health)
  }

  expect scene.status("a", 79).baseline == Exposure { faults: 2, seconds: 3 * 3600 }
}

test "neither silence on the update nor a clock that was reset adds watched time" {
  var scene = fleet()
  scene.install(["a0"])
  scene.report_health("a1", 0, from: :old_software, dated: hour(each(-25, -500_000)))
  for at in [48, 49] {
    for car in ["a0", "a1"] { scene.report_health(car, at) }
  }

  status = scene.status("a", 49)
  expect (status.updated.seconds, status.baseline.seconds) == (25 * 3600, 3600)
}

test "a car that has tried the update adds nothing to the baseline" {
  var scene = fleet()
  scene.report_health("a0", 0)
  expect scene.check_in("a0") == offered(1)
  scene.report_install("a0", 1, each(:installed, :failed), 1)
  scene.report_health("a0", 24, each(:healthy, :fault), from: :old_software)
  expect scene.status("a", 24).baseline == Exposure {}
}

test "the time for which a car held a dropped offer doesn't join the baseline" {
  var scene = three_cars(lapsing_plan(each(72h, none)), first_report: 0)
  scene.report_health("B", 24, :fault, from: :old_software)
  scene.report_health("B", 48, from: :old_software)
  scene.report_install("B", 1, :dropped, 48)
  scene.report_health("B", 72, from: :old_software)
  expect scene.status("a", 72).baseline == Exposure {}
  scene.report_health("B", 96, from: :old_software)
  expect scene.status("a", 96).baseline == Exposure { seconds: 24 * 3600 }
}

test "a report that was taken by the time of a drop doesn't start the car's watch again" {
  var scene = three_cars(first_report: 0)
  scene.report_install("B", 1, :dropped, 48)
  scene.report_health("B", 49, from: :old_software, dated: hour(each(47, 48)))
  scene.report_health("B", 72, from: :old_software)
  expect scene.status("a", 72).baseline == Exposure {}
}

test "the time for which a car held a lapsed offer doesn't join the baseline" {
  var scene = three_cars(Plan { ..lapsing_plan(), waves: [Wave { cap: 3, healthy_needed: 2 }] })
  scene.report_health("C", 0)
  expect scene.check_in("C", 0) == offered(1, until: 72)
  for at in 24..=144 by 24 { scene.report_health("C", at) }
  expect scene.status("a", 144).baseline == Exposure { seconds: 24 * 3600 }
}
