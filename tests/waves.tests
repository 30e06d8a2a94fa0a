// Who gets a place in a wave, and when the next wave opens.

import ./fleets { fleet, three_cars }
import ./scene { offered, widened }

test "only a car whose owner consents is offered the update" {
  var scene = fleet()
  scene.enroll("new", "a", "city")
  expect scene.check_in("new") == :defer(:no_consent)
  scene.set_consent("new", true)
  expect scene.check_in("new") == offered(1)
  scene.set_consent("new", false)
  expect scene.check_in("new") == :defer(:no_consent)
}

test "outstanding offers fill their own variant's wave, once each" {
  var scene = fleet()
  for car in ["a0", "a0", "a1", "a2", "a2"] { expect scene.check_in(car) == offered(1) }
  scene.set_consent("a0", false)
  expect scene.check_in("a3") == :defer(:wave_full)
  expect scene.check_in("b0") == offered(1)
}

test "only dropping the latest offer, untried, frees its place" {
  var scene = fleet()
  for car in ["a0", "a1", "a2"] { expect scene.check_in(car) == offered(1) }
  expect scene.report_install("a0", each(0, 2), :dropped, 0) fails :unknown_offer
  scene.report_install("a0", 1, :dropped, 0)
  expect scene.check_in("a0") == offered(2)

  scene.report_install("a1", 1, :failed, 0)
  scene.report_install("a2", 1, :installed, 0)
  for car in ["a0", "a1", "a2"] { scene.report_install(car, 1, :dropped, 1) }
  expect scene.check_in("a3") == :defer(:wave_full)
}

test "a variant widens on its own cars, wave by wave, up to the release" {
  var scene = fleet()
  scene.succeed(["a0", "b0"])
  expect scene.review(48).is_empty()
  scene.succeed(["a1", "a2"])
  expect scene.review(48) == [widened("a", 1)]

  // The first wave's cars don't count toward the second.
  scene.succeed(["a3", "a4", "a5"])
  expect scene.review(48).is_empty()
  scene.succeed(["a6", "a7"])
  expect scene.check_in("a8") == :defer(:wave_full)
  expect scene.review(48) == [widened("a", 2)]

  for number in 8..20 { expect scene.check_in("a{number}") == offered(1) }
  expect scene.check_in("a0") == :defer(:already_updated)
  expect scene.review(48).is_empty()
}

test "a person can make room in a wave that's stuck, but the wave still has to pass" {
  var scene = fleet()
  scene.succeed(["a0"])
  scene.install(["a1", "a2"])
  expect scene.raise_cap("a", 1, 4, "Ines", 48) fails :stale_order
  expect scene.raise_cap("a", 0, 4, "", 48) fails :empty_name
  scene.raise_cap("a", 0, 4, "Ines", 48)
  expect scene.raise_cap("a", 0, 4, "Ines", 48) fails :cap_too_low
  expect scene.review(48).is_empty()

  scene.succeed(["a3"])
  expect scene.check_in("a4") == :defer(:wave_full)
  expect scene.review(48).size == 1
}

test "no cap can be raised in the general release" {
  var scene = three_cars()
  scene.report_install("B", 1, :installed, 0)
  for at in [24, 48] { scene.report_health("B", at) }
  expect scene.review(48) == [widened("a", 1)]
  expect scene.raise_cap("a", each(0, 1), 3, "Ines", 49) fails :stale_order
  expect scene.campaign.order_log().is_empty()
}
