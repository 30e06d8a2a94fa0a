// Which faults on the update are counted, and how many of them halt a variant.

import ./fleets { fleet, large_fleet, released_fleet, small_plan, three_cars }
import ./scene { Scene, Software, hour, offered }
import /core/condition { Health }
import /core/evidence { Exposure }
import /core/plan { Plan }
import /waveplan { Halt }

test "the same faults halt a variant only if its waiting cars don't have them too" {
  var scene = fleet(Plan { ..small_plan(), observation: 6h })
  for number in 3..9 {
    scene.report_health("a{number}", 0)
    scene.report_health("b{number}", 0)
  }

  scene.install(["a0", "a1", "a2", "b0", "b1", "b2"])
  for number in 3..9 {
    scene.report_health("a{number}", 24)
    scene.report_health("b{number}", 24, if number < 6 { :fault } else { :healthy })
  }

  for car in ["a0", "a0", "b0", "b1"] { expect scene.report_health(car, 24, :fault) is none }
  expect scene.report_health("a1", 24, :fault)
    == Halt { variant: "a", number: 1, cause: :excess_faults }
  expect scene.check_in("a9") == :defer(:halted)
  expect scene.check_in("b9") == :defer(:wave_full)
}

test "one unlucky waiting car doesn't excuse any number of faults" {
  var scene = large_fleet(100, 75)
  scene.report_health("a100", 0)
  scene.report_health("a100", 1, :fault)
  for number in 0..100 { scene.install(["a{number}"], 1) }
  for number in 0..100 {
    halt = scene.report_health("a{number}", 25, :fault)
    expect halt?.cause == if number == 4 { :excess_faults } else { none }
  }

  expect scene.status("a", 25).baseline == Exposure { faults: 1, seconds: 3600 }
}

test "a baseline of exactly 20 observation periods counts as it is" {
  var scene = large_fleet(100, 75)
  for number in 100..140 { scene.report_health("a{number}", 0) }
  scene.report_health("a100", 24, :fault)
  for number in 101..140 { scene.report_health("a{number}", 24) }
  for number in 0..100 { scene.install(["a{number}"], 24) }
  for number in 0..88 { scene.report_health("a{number}", 48) }
  for number in 88..99 { expect scene.report_health("a{number}", 48, :fault) is none }
  expect scene.report_health("a99", 48, :fault)?.cause == :excess_faults
}

// Cars "a1" to "a100" report in turn, and those from "a61" have a fault on every odd day.
fn report_day_of_chronic_faults(edit scene: Scene, day: Int) {
  for number in 1..=100 {
    health: Health = if number > 60 and day % 2 == 1 { :fault } else { :healthy }
    expect scene.report_health("a{number}", 24 * day, health) is none
  }
}

test "cars that have faults often whatever they run don't halt a sound update" {
  var scene = large_fleet(50, 20)
  day = 24 * 3600
  for number in 0..=20 { report_day_of_chronic_faults(edit scene, number) }
  expect scene.status("a", 480).baseline == Exposure { faults: 200, seconds: 1400 * day }
  for number in 1..100 by 2 { scene.install(["a{number}"], 480) }
  report_day_of_chronic_faults(edit scene, 21)
  status = scene.status("a", 504)
  expect status.updated == Exposure { faults: 20, seconds: 50 * day }
  expect status.baseline == Exposure { faults: 220, seconds: 1450 * day }
}

test "waiting cars that report seldom excuse no more than those that report daily" {
  var scene = fleet()
  days_apart = each(1, 7)
  for day in 0..=7 {
    if day % days_apart != 0 { continue }
    for number in 3..9 {
      scene.report_health(
        "a{number}",
        24 * day,
        if day == 7 and number < 6 { :fault } else { :healthy },
      )
    }
  }

  expect scene.status("a", 168).baseline == Exposure { faults: 3, seconds: 6 * 168 * 3600 }
  scene.install(["a0", "a1"], 168)
  expect scene.report_health("a0", 192, :fault) is none
  expect scene.report_health("a1", 192, :fault)?.cause == :excess_faults
}

test "waiting cars that were always faulty, or keep faulting, excuse little" {
  var scene = fleet()
  for at in 0..=24 {
    for number in 3..9 { scene.report_health("a{number}", at, :fault) }
    scene.report_health("a9", at, if at % 2 == 0 { :healthy } else { :fault })
    for number in 10..20 { scene.report_health("a{number}", at) }
  }

  expect scene.check_in("a3") == :defer(:has_fault)
  scene.install(["a0", "a1"])
  scene.report_health("a0", 24, :fault)
  expect scene.report_health("a1", 24, :fault)?.cause == :excess_faults
}

test "a car adds one fault on the update, however soon after one while it waited" {
  var scene = fleet()
  scene.report_health("a0", 0)
  scene.report_health("a0", 1, :fault)
  scene.report_health("a0", 2)
  scene.install(["a0"], 2)
  for at in [3, 60, 120] {
    scene.report_health("a0", at, :fault)
    scene.report_health("a0", at + 50)
  }

  expect scene.status("a", 170).updated == Exposure { faults: 1, seconds: 3600 }
}

test "faults that begin during the install don't pass for normal, or excuse those on the update" {
  var scene = fleet()
  for number in 0..4 { scene.report_health("a{number}", 0) }
  for car in ["a0", "a1"] {
    expect scene.check_in(car) == offered(1)
    scene.report_health(car, 1, :fault)
    scene.report_install(car, 1, :installed, 2)
  }

  scene.report_health("a3", 24)
  expect scene.report_health("a0", 24, :fault) is none
  expect scene.report_health("a1", 24, :fault)?.cause == :excess_faults
  expect scene.status("a", 24).baseline == Exposure { seconds: 24 * 3600 }
}

test "a fault on the update counts even if word of the rollback that it caused arrives first" {
  var scene = fleet()
  scene.install(["a0"])
  for (dated, from) in [(2, Software.old_software), (1, Software.update)] {
    scene.report_health("a0", 3, :fault, from: from, dated: hour(dated))
  }

  expect scene.status("a", 3).updated.faults == 1
}

test "in the release, a fault from before the update isn't blamed on it" {
  var scene = released_fleet()
  for car in ["a1", "a2"] {
    scene.report_health(car, 48, :fault)
    scene.install([car], 49)
    expect scene.report_health(car, 50, :fault) is none
  }

  scene.install(["a3"], 49)
  expect scene.report_health("a3", 50, :fault) is none
  scene.report_health("a1", 51)
  expect scene.report_health("a1", 52, :fault)?.cause == :excess_faults
}

test "a fault that was taken by the time of a drop doesn't excuse one on the update" {
  var scene = three_cars()
  scene.report_install("B", 1, :dropped, 50)
  (taken, counted) = each((50, 1), (51, 0))
  scene.report_health("B", 52, :fault, dated: hour(taken))
  scene.report_health("B", 60, :fault, from: :update)
  status = scene.status("a", 60)
  expect status.updated.faults == counted and status.baseline == Exposure {}
  expect scene.entry("B", 60).standing == :faulty
}

test "an old fault excuses nothing once the car is known to have recovered, however late" {
  var scene = released_fleet()
  scene.report_health("a1", 51, :fault)
  scene.install(["a1"], 53)
  scene.report_health("a1", 54, from: :old_software, dated: hour(52))
  scene.report_health("a1", 55, :fault)
  expect scene.status("a", 55).updated.faults == 1
}

test "a repeat of a fault that a car has got over doesn't join the baseline, or excuse a new one" {
  var scene = released_fleet()
  scene.report_health("a1", 50, :fault)
  scene.report_health("a1", 51)
  scene.report_health("a1", 52, :fault, from: :old_software, dated: hour(50))
  scene.install(["a1"], 52)
  scene.report_health("a1", 53, :fault)
  status = scene.status("a", 53)
  expect (status.updated.faults, status.baseline.faults) == (1, 0)
}

test "the time between a rollback and the next install isn't time on the update" {
  var scene = released_fleet()
  scene.report_health("a1", 50, :fault)
  scene.install(["a1"], 50)
  scene.report_health("a1", 51, :fault)
  scene.report_health("a1", 52)
  scene.report_health("a1", 53, from: :old_software)
  scene.allow_retry("a1", "Ines", 70)
  scene.install(["a1"], 70)
  scene.report_health("a1", 71)
  expect scene.status("a", 71).updated == Exposure { seconds: 3600 }
}

test "faults count on the cars of an earlier wave" {
  var scene = fleet()
  scene.succeed(["a0", "a1"])
  expect scene.review(48).size == 1
  expect scene.report_health("a0", 49, :fault) is none
  expect scene.report_health("a1", 49, :fault)?.cause == :excess_faults
}

test "each wave has its own spare fault" {
  var scene = fleet()
  scene.succeed(["a0", "a1", "a2"])
  expect scene.report_health("a2", 48, :fault) is none
  expect scene.review(48).size == 1
  scene.install(["a3", "a4"], 48)
  expect scene.report_health("a3", 49, :fault) is none
  expect scene.report_health("a4", 49, :fault)?.cause == :excess_faults
}
