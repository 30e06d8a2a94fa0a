// Halts for a critical fault or on an order, and what it takes to lift one.

import ./fleets {
  expect_a_halt_only_for_a_fault_taken_by_the_drop, three_cars_after_a_fast_clock_and_a_drop, fleet,
  small_plan, three_cars,
}
import ./scene { Scene, critical_halt, hour, offered, widened }
import /core/plan { Allowance, Plan }
import /waveplan { Halt, Order }

test "a critical fault halts just its own variant, until a person resumes it" {
  var scene = fleet()
  scene.succeed(["a0", "a1", "b0", "b1"])
  expect scene.check_in("a2") == offered(1)
  expect scene.report_health("a3", 48, :critical) is none
  expect scene.report_health("a2", 48, :critical)
    == Halt { variant: "a", number: 1, cause: :critical_fault }

  scene.report_health("a2", 49)
  expect scene.check_in(each("a2", "a4")) == :defer(:halted)
  expect scene.review(49) == [widened("b", 1)]

  expect scene.resume("a", 1, each("", " "), 50) fails :empty_name
  scene.resume("a", 1, "Ines", 50)
  expect scene.report_health("a2", 50, :critical) is none
  expect scene.review(50) == [widened("a", 1)]
}

// Car "a0" has had a critical fault on its old software, which a person has excused, and now holds
// a second offer.
fn fleet_after_old_critical_fault() -> Scene {
  var scene = fleet(Plan { ..small_plan(), faults: Allowance { percent: 300, spare: 4 } })
  scene.report_health("a0", 0)
  expect scene.check_in("a0") == offered(1)
  expect scene.report_health("a0", 1, :critical)?.number == 1
  scene.report_install("a0", 1, :dropped, 1)
  scene.resume("a", 1, "Ines", 2)
  scene.report_health("a0", 3)
  expect scene.check_in("a0", 3) == offered(2)
  scene
}

test "a critical fault on the old software doesn't excuse one on the update or in its install" {
  var scene = fleet_after_old_critical_fault()
  scene.report_install("a0", 2, each(:installed, :failed), 4)
  expect scene.report_health("a0", 5, :critical)
    == Halt { variant: "a", number: 2, cause: :critical_fault }

  scene.resume("a", 2, "Ines", 6)
  expect scene.report_health("a0", 7, :critical) is none
}

test "after a critical fault on its old software, a car is no success, and its faults count" {
  var scene = fleet_after_old_critical_fault()
  scene.succeed(["a0"], 4)
  expect scene.report_health("a0", 52, :critical, from: :old_software, dated: hour(1)) is none
  expect scene.status("a", 52).successes == 0
  scene.report_health("a0", 53, :fault)
  expect scene.status("a", 53).updated.faults == 1
}

test "a critical fault from a failed install halts its variant once, in any order of arrival" {
  var scene = three_cars(), halts = List<Halt>()
  (healthy_at, critical_at) = each((96, 60), (80, 96))
  for letter in each("hcf", "hfc", "chf", "cfh", "fhc", "fch").chars {
    halt = match letter {
      'h' => scene.report_health("B", 96, from: :old_software, dated: hour(healthy_at))
      'c' => scene.report_health("B", 96, :critical, from: :old_software, dated: hour(critical_at))
      else => scene.report_install("B", 1, :failed, 96)
    }

    if halt is some(told) { halts.push(told) }
  }

  expect halts == [critical_halt(1)]
  expect scene.check_in("C", 97) == :defer(:halted)
}

test "a critical fault that arrives after a drop halts only if it was taken by then" {
  var scene = three_cars()
  scene.report_install("B", 1, :dropped, 50)
  if each(true, false) {
    expect scene.report_health("B", 60, :critical, from: :old_software, dated: hour(50))
      == critical_halt(1)
  } else {
    expect scene.report_health("B", 60, :critical, from: :old_software, dated: hour(51)) is none
    expect scene.check_in("C", 61) == offered(1, until: 133)
  }
}

test "a fast clock's date is set back before a critical fault is compared with a drop" {
  var scene = three_cars_after_a_fast_clock_and_a_drop()
  expect_a_halt_only_for_a_fault_taken_by_the_drop(edit scene)
}

test "a critical fault after a drop halts when that offer's failure arrives, despite a recovery" {
  var scene = three_cars()
  scene.report_install("B", 1, :dropped, 50)
  scene.report_health("B", 51, :critical, from: :old_software)
  scene.report_health("B", 52, from: :old_software)
  expect scene.report_install("B", 1, :failed, 53) == critical_halt(1)
  scene.resume("a", 1, "Ines", 54)
  expect scene.report_install("B", 1, :failed, 55) is none
  expect scene.report_health("B", 56, :critical, from: :old_software) is none
}

test "a critical fault between two offers isn't blamed on an install once the second is made" {
  var scene = three_cars()
  scene.report_install("B", 1, :dropped, 50)
  scene.report_health("B", 51, :critical, from: :old_software)
  scene.report_health("B", 52, from: :old_software)
  expect scene.check_in("B", 53) == offered(2, until: 125)
  if each(false, true) { scene.report_install("B", 2, :dropped, 54) }
  expect scene.report_install("B", each(1, 2), :failed, 55) is none
}

test "an order to resume can't lift a halt that its giver hasn't seen" {
  var scene = fleet()
  scene.install(["a0"])
  expect scene.resume("a", 0, "Ines", 0) fails :not_halted
  expect scene.halt("a", "Omar", 1) == Halt { variant: "a", number: 1, cause: :ordered }
  expect scene.report_health("a0", 2, :critical)?.number == 2
  expect scene.resume("a", 1, "Ines", 3) fails :stale_order
  scene.resume("a", 2, "Ines", 4)
  expect scene.campaign.order_log() == [
    Order { person: "Omar", variant: "a", action: :halt, given_at: hour(1) },
    Order { person: "Ines", variant: "a", action: :resume(2), given_at: hour(4) },
  ]
}

test "an order to halt doesn't hide a critical fault from whoever resumes" {
  var scene = fleet()
  scene.install(["a0"])
  expect scene.report_health("a0", 1, :critical)?.number == 1
  expect scene.halt("a", "Omar", 1) == Halt { variant: "a", number: 2, cause: :critical_fault }

  expect scene.status("a", 2).halt == :critical_fault
  expect scene.resume("a", 1, "Ines", 2) fails :stale_order
  expect scene.resume("a", 2, "Omar", 2) is none
  expect scene.halt("a", "Omar", 3).cause == :ordered
}

test "lifting one halt doesn't excuse trouble that came up during it" {
  var scene = fleet()
  scene.install(["a0", "a1"])
  _ = scene.halt("a", "Omar", 0)
  for car in ["a0", "a1"] { expect scene.report_health(car, 1, :fault) is none }
  expect scene.resume("a", 1, "Ines", 2)?.cause == :excess_faults
  expect scene.check_in("a2") == :defer(:halted)
  expect scene.resume("a", 2, "Ines", 3) is none
  expect scene.check_in("a2") == offered(1)
}
