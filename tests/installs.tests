// Failed installs, rollbacks, and the orders to retry that follow them.

import ./fleets { fleet, fleet_with_one_observed, large_fleet, small_plan, three_cars }
import ./scene { hour, offered }
import /core/plan { Allowance, Plan }
import /core/rollout { Deferral }

test "failed installs halt a variant, counting each car once" {
  var scene = fleet()
  for car in ["a0", "a1"] { expect scene.check_in(car) == offered(1) }
  for _ in 0..3 { expect scene.report_install("a0", 1, :failed, 0) is none }

  expect scene.report_install("a1", 1, :failed, 0)?.cause == :failed_installs
  expect scene.resume("a", 1, "Ines", 1) is none
  expect scene.report_install("a1", 1, :failed, 2) is none
}

test "an earlier wave's good installs don't excuse this one's failures" {
  var scene = fleet(Plan { ..small_plan(), failed_installs: Allowance { percent: 50, spare: 0 } })
  scene.succeed(["a0", "a1"])
  expect scene.review(48).size == 1
  expect scene.check_in("a2", 48) == offered(1)
  expect scene.report_install("a2", 1, :failed, 48)?.cause == :failed_installs
}

test "an install that fails and then succeeds, with no rollback, leaves the car updated" {
  var scene = large_fleet(2, 1)
  expect scene.check_in("a0") == offered(1)
  scene.report_install("a0", 1, :failed, 1)
  if each(false, true) { scene.report_health("a0", 2, from: :old_software) }
  scene.report_install("a0", 1, :installed, 3)
  expect scene.check_in("a0", 3) == :defer(:already_updated)
  status = scene.status("a", 3)
  expect (status.cars.faulty, status.installs_tried, status.installs_failed) == (1, 1, 1)
}

test "going back to the old software is a failure, but a late report from before isn't" {
  var scene = fleet()
  scene.succeed(["a0"])
  for (at, reason) in [(-1, Deferral.already_updated), (49, Deferral.install_failed)] {
    scene.report_health("a0", 49, from: :old_software, dated: hour(at))
    expect scene.check_in("a0") == :defer(reason)
  }
}

test "a rollback counts even if its report is overtaken by a later one" {
  var scene = fleet()
  scene.succeed(["a0", "a1"])
  scene.report_health("a1", 49, from: :old_software, dated: hour(each(1, 30, 48)))
  expect scene.review(49).is_empty()
  expect scene.status("a", 49).installs_failed == 1
}

test "a rollback counts even if its report is overtaken by one that ends a silence" {
  var scene = fleet_with_one_observed()
  scene.report_health("a0", 40, from: :update)
  scene.report_health("a0", 41, from: :old_software, dated: hour(20))
  for at in [64, 88] { scene.report_health("a0", at, from: :update) }
  expect scene.review(88).is_empty()
  expect scene.status("a", 88).installs_failed == 1
}

test "a rollback counts even if the car was out of reach from before its install" {
  var scene = fleet()
  expect scene.check_in("a0") == offered(1)
  if each(true, false) { scene.report_install("a0", 1, :installed, 20) }
  scene.report_health("a0", 20, from: :update, dated: hour(5))
  scene.report_health("a0", 20, from: :old_software, dated: hour(10))
  for (dated, at) in [(15, 20), (44, 44), (68, 68)] {
    scene.report_health("a0", at, from: :update, dated: hour(dated))
  }

  status = scene.status("a", 68)
  expect (status.successes, status.installs_failed) == (0, 1)
}

test "a clock that's reset on the update doesn't make an old report into a rollback" {
  var scene = fleet()
  scene.report_health("a0", 0)
  scene.install(["a0"], 1)
  scene.report_health("a0", 2, from: :update, dated: hour(-500_000))
  scene.report_health("a0", 3, from: :old_software, dated: hour(0))
  expect scene.check_in("a0", 3) == :defer(:already_updated)
}

test "a car whose clock has been fast can still report a rollback" {
  var scene = fleet_with_one_observed()
  scene.report_health("a0", 1, from: :update, dated: hour(11))
  scene.report_health("a0", 20, from: :update, dated: hour(30))

  // Its clock has now been put right.
  scene.report_health("a0", 21, from: :old_software)
  expect scene.check_in("a0", 21) == :defer(:install_failed)
}

test "a repeated install result doesn't hide a rollback" {
  var scene = large_fleet(2, 1)
  scene.install(["a0"])
  if each(false, true) { scene.report_install("a0", 1, :failed, 4) }
  scene.report_health("a0", 5, from: :old_software)
  before = scene.campaign.save()
  scene.report_install("a0", 1, :installed, 6)
  expect scene.campaign.save() == before
  expect scene.check_in("a0", 7) == :defer(:install_failed)
  scene.allow_retry("a0", "Ines", 7)
  expect scene.check_in("a0", 8) == offered(2)
  scene.report_install("a0", 2, :installed, 8)
  expect scene.check_in("a0", 8) == :defer(:already_updated)
}

test "after a rollback, a car's newest report can still show that it's updated" {
  var scene = fleet()
  scene.install(["a0"])
  scene.report_health("a0", 5, from: :old_software)
  scene.report_health("a0", 6, from: :update)
  expect scene.check_in("a0", 6) == :defer(:already_updated)
  scene.report_install("a0", 1, :failed, 7)
  scene.report_install("a0", 1, :installed, 8)
  expect scene.check_in("a0", 8) == :defer(:install_failed)
}

test "a failed install is tried again only on an order, in its own place, and is no success" {
  var scene = fleet()
  scene.succeed(["a0"])
  for car in ["a1", "a2"] { expect scene.check_in(car) == offered(1) }
  expect scene.allow_retry("a1", "Ines", 0) fails :not_failed
  scene.report_install("a1", 1, :failed, 0)
  expect scene.check_in("a1") == :defer(:install_failed)

  expect scene.allow_retry("a1", "", 0) fails :empty_name
  scene.allow_retry("a1", "Ines", 0)
  scene.report_install("a1", 1, :failed, 0)
  scene.report_install("a1", 2, :dropped, 0)
  expect scene.check_in("a3") == :defer(:wave_full)
  expect scene.check_in("a1") == offered(2)
  scene.succeed(["a1"])
  expect scene.review(48).is_empty()
}

test "a retry that fails isn't counted again, and the next one needs another order" {
  var scene = three_cars()
  scene.report_install("B", 1, :failed, 1)
  scene.allow_retry("B", "Ines", 2)
  expect scene.check_in("B", 2) == offered(2)
  scene.report_install("B", 2, :failed, 3)
  expect scene.check_in("B", 4) == :defer(:install_failed)
  status = scene.status("a", 4)
  expect (status.installs_tried, status.installs_failed) == (2, 1)
  scene.allow_retry("B", "Ines", 5)
  expect scene.check_in("B", 5) == offered(3)
}

test "late word of an install that was rolled back doesn't undo an order to retry" {
  var scene = fleet()
  scene.install(["a0"])
  scene.report_health("a0", 1, from: :update)
  scene.report_health("a0", 3, from: :old_software)
  scene.allow_retry("a0", "Ines", 4)
  if each(true, false) {
    scene.report_install("a0", 1, :installed, 5)
  } else {
    scene.report_health("a0", 5, from: :update, dated: hour(each(1, 2)))
  }

  scene.report_health("a0", 6, from: :old_software)
  expect scene.check_in("a0", 6) == offered(2)
}

test "the old software's reports during a retry are no new rollback" {
  var scene = fleet()
  scene.install(["a0"])
  scene.report_health("a0", 5, from: :old_software)
  scene.allow_retry("a0", "Ines", 6)
  expect scene.check_in("a0", 6) == offered(2)
  if each(false, true) { scene.report_install("a0", 2, :failed, 7) }
  scene.report_health("a0", 8, from: :old_software, dated: hour(each(5, 8)))
  scene.report_install("a0", 2, :installed, 9)
  expect scene.check_in("a0", 9) == :defer(:already_updated)
}

test "a repeated failure doesn't undo the retry of a car that holds no place" {
  var scene = fleet()
  expect scene.check_in("a0") == offered(1)
  scene.report_install("a0", 1, :dropped, 0)
  scene.report_install("a0", 1, :failed, 1)
  scene.allow_retry("a0", "Ines", 2)
  scene.report_install("a0", 1, :failed, 3)
  expect scene.check_in("a0", 3) == offered(2)
}
