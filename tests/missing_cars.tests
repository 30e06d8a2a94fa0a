// When a car is heard, which side it's on, and how many missing cars halt a variant.

import ./fleets { fleet, large_plan, watchful_plan }
import ./scene { Scene, first_offer, hour, offered, widened }
import /core/car { Outcome }
import /core/plan { Plan }
import /core/status { Status }
import /waveplan { Campaign, Halt, Verdict }

test "a car is missing once it has gone unheard for longer than the longest silence" {
  var scene = fleet()
  scene.set_consent("a0", each(true, false))
  expect not scene.entry("a0", 1000).is_missing
  _ = scene.check_in("a0", 1)
  expect not scene.entry("a0", 25).is_missing
  expect scene.at(25).entry("a0", hour(25) + 1us).is_missing
  expect scene.entry("c0", 0) fails :unknown_car
}

test "a car is heard by the server's clock, whatever its own says, and even if that goes back" {
  var scene = fleet()
  dated = each(-500_000, 10, 1_000_000)
  for at in [20, 60] {
    scene.report_health("a0", at, from: :old_software, dated: hour(dated))
  }

  expect scene.heard_at("a0") == hour(20)
  _ = scene.check_in("a0", 5)
  expect scene.heard_at("a0") == hour(5)
}

test "only the first result of a car's latest offer counts as hearing from it" {
  var scene = fleet()
  expect scene.check_in("a0") == offered(1)
  scene.report_install("a0", 1, :dropped, 1)
  expect scene.heard_at("a0") == hour(0)
  expect scene.check_in("a0", 2) == offered(2)
  scene.report_install("a0", 1, :installed, 3)
  expect scene.heard_at("a0") == hour(2)
  scene.report_install("a0", 2, each(:installed, :failed), 4)
  for outcome in Outcome.all { scene.report_install("a0", 2, outcome, 5) }
  scene.allow_retry("a0", "Ines", 6)
  scene.report_install("a0", 2, :failed, 7)
  expect scene.heard_at("a0") == hour(4)
  scene.report_install("a0", 3, :installed, 8)
  expect scene.heard_at("a0") == hour(8)
}

test "a first result is heard even after a drop, a report from the update or a rollback" {
  var scene = fleet()
  expect scene.check_in("a0") == offered(1)
  before = each(0..3)
  if before == 0 { scene.report_install("a0", 1, :dropped, 1) }
  if before > 0 { scene.report_health("a0", 1, from: :update) }
  if before > 1 { scene.report_health("a0", 2, from: :old_software) }
  for at in [3, 4] { scene.report_install("a0", 1, :installed, at) }
  expect scene.heard_at("a0") == hour(3)
}

test "a car whose offer is dropped stays exposed until it's next heard" {
  var scene = fleet()
  scene.report_health("a0", 0)
  expect scene.sides(0) == (0, 0, 0, 1)
  expect scene.check_in("a0") == offered(1)
  scene.report_install("a0", 1, :dropped, 30)
  scene.report_health("a0", 30, from: :old_software, dated: hour(0))
  expect scene.sides(30) == (1, 1, 0, 0)
  scene.report_health("a0", 31)
  scene.report_install("a0", 1, :dropped, 32)
  expect scene.sides(60) == (0, 0, 1, 1)
}

test "a new wave leaves out the waiting cars and the missing ones, until each is next heard" {
  var scene = fleet()
  scene.succeed(["a0", "a1"])
  scene.install(["a2"])
  scene.report_health("a3", 0)
  scene.report_health("a4", 48)
  expect scene.sides(48) == (1, 3, 1, 2)
  expect scene.review(48).size == 1
  scene.report_install("a2", 1, :installed, 49)
  scene.report_health("a4", 49, from: :old_software, dated: hour(48))
  expect scene.sides(49) == (0, 2, 0, 0)
  expect scene.entries("a", :missing, 49).map(entry => entry.car) == ["a2", "a3"]
  for car in ["a2", "a3"] { scene.report_health(car, 50) }
  expect scene.sides(73) == (2, 3, 0, 1)
}

// Cars 0 to 99 get offers at hour 0, and the first `lost` of them are never heard again. Those from
// 100 wait, and the first `parked` of them report only at hour 0.
data Trial { variant: Text = "a", lost: Int, waiting: Int = 100, parked: Int = 0 }

fn start_trial(edit scene: Scene, trial: Trial, plan: Plan = watchful_plan()) {
  scene.add_variant(trial.variant, plan)
  for number in 0..100 + trial.waiting {
    car = "{trial.variant}{number}"
    scene.enroll_with_consent(car, trial.variant, "city")
    if number >= 100 {
      scene.report_health(car, 0)
    } else if number >= trial.lost {
      scene.install([car])
    } else {
      expect scene.check_in(car) == first_offer(plan)
    }
  }

  report_day(edit scene, trial, 24)
}

fn report_day(edit scene: Scene, trial: Trial, at: Int) {
  for number in trial.lost..100 + trial.waiting {
    if not 100 <= number < 100 + trial.parked { scene.report_health("{trial.variant}{number}", at) }
  }
}

// The trial has run up to the review at hour 48.
fn after_two_days(trial: Trial, plan: Plan = watchful_plan()) -> Scene {
  var scene = Scene()
  start_trial(edit scene, trial, plan)
  expect scene.review(36).is_empty()
  report_day(edit scene, trial, 48)
  scene
}

fn missing_halt(number: Int) -> Halt { Halt { variant: "a", number, cause: :missing_cars } }

test "too many missing cars halt a variant, and a resume leaves them out but still lists them" {
  var scene = after_two_days(Trial { lost: 12 })
  expect scene.sides(48) == (12, 100, 0, 100)
  expect scene.review(48) == [:halt(missing_halt(1))]
  expect scene.review(48).is_empty()
  before = scene.status("a", 49)
  expect scene.resume("a", 1, "Ines", 49) is none
  expect scene.sides(49) == (0, 88, 0, 0)
  after = scene.status("a", 49)
  expect after == Status { ..before, halt: none, sides: after.sides }
  expect scene.entries("a", :missing, 49).map(entry => entry.car)
    == List.filled_by(12, number => "a{number}")

  expect scene.review(49) == [widened("a", 1)]
}

test "a loss within the allowance, or under a plan with none, halts nothing" {
  (lost, plan) = each((11, watchful_plan()), (12, large_plan(100, 75)))
  var scene = after_two_days(Trial { lost }, plan)
  expect scene.review(48) == [widened("a", 1)]
}

test "an outage among the waiting cars excuses more, and cars never heard don't dilute it" {
  lost = each(64, 65)
  var scene = after_two_days(Trial { lost, parked: 40 })
  for number in 200..500 { scene.enroll("a{number}", "a", "city") }
  expect scene.review(48) == if lost == 64 { [] } else { [:halt(missing_halt(1))] }
}

test "fewer than 20 waiting cars count as 20" {
  lost = each(19, 20)
  var scene = after_two_days(Trial { lost, waiting: 2, parked: 2 })
  expect scene.review(48) == [if lost == 19 { widened("a", 1) } else { :halt(missing_halt(1)) }]
}

test "dropping the offers of missing cars doesn't hide them" {
  var scene = Scene()
  start_trial(edit scene, Trial { lost: 12 })
  for number in 0..12 { scene.report_install("a{number}", 1, :dropped, 40) }
  report_day(edit scene, Trial { lost: 12 }, 48)
  if each(false, true) {
    scene.report_health("a0", 48)
    expect scene.sides(48) == (11, 99, 0, 101)
    expect scene.review(48) == [widened("a", 1)]
  } else {
    expect scene.review(48) == [:halt(missing_halt(1))]
  }
}

test "an update that kills cars before they report gets no more of them, and still halts" {
  var scene = Scene()
  trial = Trial { lost: 12 }
  start_trial(edit scene, trial, Plan { ..watchful_plan(), offer_life: 12h })
  report_day(edit scene, trial, 48)
  expect scene.check_in("a100", 48) == :defer(:wave_full)
  expect scene.review(48) == [:halt(missing_halt(1))]
}

test "lifting another halt doesn't excuse missing cars" {
  var scene = Scene()
  start_trial(edit scene, Trial { lost: 12 })
  _ = scene.halt("a", "Omar", 30)
  report_day(edit scene, Trial { lost: 12 }, 48)
  expect scene.review(48).is_empty()
  expect scene.resume("a", 1, "Ines", 49) == missing_halt(2)
}

test "on a resume, faults and failed installs come before missing cars, and each needs its own" {
  var scene = after_two_days(Trial { lost: 12 })
  expect scene.review(48) == [:halt(missing_halt(1))]
  _ = scene.halt("a", "Omar", 48)
  for number in 20..25 { scene.report_health("a{number}", 49, :fault) }
  for number in 30..35 { scene.report_install("a{number}", 1, :failed, 49) }
  expect scene.resume("a", 2, "Ines", 49)?.cause == :excess_faults
  expect scene.resume("a", 3, "Ines", 49)?.cause == :failed_installs
  expect scene.resume("a", 4, "Ines", 49) == missing_halt(5)
  for number in 40..45 { scene.report_health("a{number}", 50, :fault) }
  expect scene.resume("a", 5, "Ines", 50)?.cause == :excess_faults
}

test "missing cars halt the general release too" {
  var scene = after_two_days(Trial { lost: 11 })
  expect scene.review(48) == [widened("a", 1)]
  expect scene.sides(48) == (0, 89, 0, 0)
  report_day(edit scene, Trial { lost: 22 }, 72)
  expect scene.review(84).is_empty()
  expect scene.sides(85) == (11, 89, 0, 100)
  expect scene.review(85) == [:halt(missing_halt(1))]
  expect scene.check_in("a100", 85) == :defer(:halted)
}

test "a review returns halts among widenings, in the order that the variants were added" {
  var trials: List<Trial> = [Trial { lost: 12 }, Trial { variant: "b", lost: 0 }]
  var verdicts: List<Verdict> = [:halt(missing_halt(1)), widened("b", 1)]
  if each(false, true) {
    trials.reverse()
    verdicts.reverse()
  }

  var scene = Scene()
  for trial in trials { start_trial(edit scene, trial) }
  for trial in trials { report_day(edit scene, trial, 48) }
  expect scene.review(48) == verdicts
  expect Campaign.load(scene.campaign.save()) == scene.campaign
}
