// How long a car that has reported a fault waits for an offer.

import ./fleets { fleet, large_fleet, released_fleet }
import ./scene { hour, offered }

test "a healthy report from before a car's fault doesn't get it an offer" {
  var scene = fleet()
  scene.report_health("a0", 0)
  scene.report_health("a0", 2, each(:fault, :critical))
  scene.report_health("a0", 3, from: :old_software, dated: hour(each(0, 1, 2)))
  expect scene.check_in("a0", 3) == :defer(:has_fault)
  scene.report_health("a0", 4)
  expect scene.check_in("a0", 4) == offered(1)
}

test "a fault keeps a car from getting an offer, even if it reset the car's clock" {
  var scene = fleet()
  scene.report_health("a0", 0)
  scene.report_health("a0", 1, :fault, from: :old_software, dated: hour(-500_000))
  expect scene.check_in("a0", 1) == :defer(:has_fault)
}

test "the release waits for a car with a critical fault to recover, but not for other faults" {
  var scene = large_fleet(1, 1)
  scene.succeed(["a0"])
  expect scene.review(48).size == 1
  scene.report_health("a1", 49, :critical)
  scene.report_health("a2", 49, :fault)
  expect scene.check_in("a1", 50) == :defer(:has_fault)
  expect scene.check_in("a2", 50) == offered(1)
  expect scene.report_health("a1", 51, :critical) is none
  scene.report_health("a1", 52, :fault)
  expect scene.check_in("a1", 53) == :defer(:has_fault)
  scene.report_health("a1", 54)
  expect scene.check_in("a1", 55) == offered(1)
}

test "only a car's newest report ends the wait for a critical fault, whenever that was dated" {
  var scene = released_fleet()
  scene.report_health("a1", 50)
  scene.report_health("a1", 51, :critical, from: :old_software, dated: hour(each(-500_000, 50)))
  scene.report_health("a1", 52, from: :old_software, dated: hour(each(49, 50)))
  expect scene.check_in("a1", 52) == :defer(:has_fault)
  scene.report_health("a1", 53)
  scene.report_health("a1", 54, :fault)
  expect scene.check_in("a1", 54) == offered(1)
}

test "a halt and a lack of consent come before a critical fault as reasons to defer" {
  var scene = released_fleet()
  scene.report_health("a1", 49, :critical)
  scene.set_consent("a1", false)
  expect scene.check_in("a1", 50) == :defer(:no_consent)
  _ = scene.halt("a", "Omar", 50)
  expect scene.check_in("a1", 50) == :defer(:halted)
}

test "an offer is repeated despite a critical fault, until the car drops it" {
  var scene = released_fleet()
  expect scene.check_in("a1", 49) == offered(1)
  offer = each(1, 2)
  if offer == 2 {
    scene.report_install("a1", 1, :failed, 49)
    scene.allow_retry("a1", "Ines", 49)
    expect scene.check_in("a1", 49) == offered(2)
  }

  expect scene.report_health("a1", 50, :critical)?.number == 1
  scene.resume("a", 1, "Ines", 51)
  expect scene.check_in("a1", 51) == offered(offer)
  scene.report_install("a1", offer, :dropped, 52)
  expect scene.check_in("a1", 52) == :defer(:has_fault)
}

test "a retry's offer is a new one, which waits for a critical fault in any wave" {
  var scene = if each(true, false) { fleet() } else { released_fleet() }
  expect scene.check_in("a1", 49) == offered(1)
  scene.report_install("a1", 1, :failed, 49)
  is_ordered_first = each(true, false)
  if is_ordered_first { scene.allow_retry("a1", "Ines", 49) }
  expect scene.report_health("a1", 50, :critical)?.number == 1
  scene.resume("a", 1, "Ines", 51)
  if not is_ordered_first { scene.allow_retry("a1", "Ines", 51) }
  expect scene.check_in("a1", 52) == :defer(:has_fault)
  scene.report_health("a1", 53)
  scene.report_health("a1", 54, :fault)
  expect scene.check_in("a1", 54) == offered(2)
}
