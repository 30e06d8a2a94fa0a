// What a campaign refuses, and what it shows a person. Each rule's tests have a file in tests/.

import ./core/evidence { Exposure }
import ./core/plan { Plan, Wave }
import ./core/sides { Side, Sides }
import ./core/status { Census, Status }
import ./tests/fleets { fleet, lapsing_plan, large_plan, small_plan, watchful_plan }
import ./tests/scene { Scene, hour, offered }

test "a plan that could pass untested, or never pass, is refused" {
  var scene = Scene()
  expect scene.add_variant("a", Plan { ..small_plan(), waves: [] }) fails :no_waves
  wave = Wave { cap: 3, healthy_needed: each(-1, 0, 4) }
  expect scene.add_variant("a", Plan { ..small_plan(), waves: [wave] }) fails :bad_wave
  expect scene.add_variant("a", Plan { ..small_plan(), observation: 0s }) fails :bad_duration
  expect scene.add_variant("a", Plan { ..small_plan(), max_silence: 0s }) fails :bad_duration
  expect scene.add_variant("a", Plan { ..small_plan(), reserve: 0s }) fails :bad_duration
}

test "a usual share over 100 is refused" {
  var scene = Scene()
  expect scene.add_variant("a", watchful_plan(each(101, 65_535))) fails :bad_share
  scene.add_variant("a", watchful_plan(each(0, 100)))
}

test "an offer life has to be positive" {
  var scene = Scene()
  expect scene.add_variant("a", lapsing_plan(each(-1h, 0s))) fails :bad_duration
  scene.add_variant("a", lapsing_plan(1us))
}

test "names have to be known, and can't be reused" {
  var scene = fleet()
  before = copy scene.campaign
  expect scene.add_variant("", small_plan()) fails :empty_name
  expect scene.add_variant("a", small_plan()) fails :variant_exists
  expect scene.enroll("", "a", "city") fails :empty_name
  expect scene.enroll("c0", "c", "city") fails :unknown_variant
  expect scene.enroll("a0", "b", "city") fails :car_exists
  expect scene.enroll("a0", "a", "farm") fails :car_exists
  expect scene.check_in("c0") fails :unknown_car
  scene.enroll("a0", "a", "city")
  expect scene.campaign == before
}

test "an order that's refused changes nothing, and isn't logged" {
  var scene = fleet()
  scene.install(["a0"])
  _ = scene.halt("a", "Omar", 0)
  before = scene.campaign.save()
  expect scene.halt("b", " ", 1) fails :empty_name
  expect scene.halt("c", "Ines", 1) fails :unknown_variant
  expect scene.resume("a", 2, "Ines", 1) fails :stale_order
  expect scene.resume("b", 0, "Ines", 1) fails :not_halted
  expect scene.raise_cap("a", 0, 3, "Ines", 1) fails :cap_too_low
  expect scene.allow_retry("a0", "Ines", 1) fails :not_failed
  expect scene.campaign.save() == before
}

test "the status accounts for every car" {
  var scene = fleet(Plan { ..small_plan(), waves: [Wave { cap: 9, healthy_needed: 5 }] })
  scene.succeed(["a0"])
  scene.install(["a1"])
  scene.install(["a2", "a3"], 47)
  scene.report_health("a3", 48, :fault)
  for car in ["a4", "a5"] { expect scene.check_in(car) == offered(1) }
  scene.report_install("a5", 1, :failed, 48)

  scene.report_health("a9", 0)
  scene.report_health("a9", 48)

  expect scene.status("a", 48) == Status {
    wave: 0,
    limits: Wave { cap: 9, healthy_needed: 5 },
    places_taken: 6,
    successes: 1,
    halt: none,
    last_halt: 0,
    cars: Census {
      waiting: 14,
      offered: 1,
      failed: 1,
      faulty: 1,
      silent: 1,
      observing: 1,
      healthy: 1,
    },
    updated: Exposure { faults: 1, seconds: 49 * 3600 },
    baseline: Exposure { faults: 0, seconds: 48 * 3600 },
    installs_tried: 5,
    installs_failed: 1,
    sides: Sides { exposed: Side { cars: 6, missing: 2 }, waiting: Side { cars: 1 } },
  }
}

test "the lists name a variant's cars in the order that they were enrolled" {
  var scene = Scene()
  for variant in ["van", "bus"] { scene.add_variant(variant, large_plan(100, 75)) }
  for (car, variant) in [("C", "van"), ("D", "bus"), ("A", "van"), ("B", "van")] {
    scene.enroll_with_consent(car, variant, "city")
  }

  expect scene.check_in("A") == offered(1)
  scene.report_install("A", 1, :installed, 10)
  expect scene.heard_at("A") == hour(10)
  scene.report_health("A", 20, from: :update, dated: hour(18))
  expect scene.check_in("B", 30) == offered(1)
  scene.report_install("A", 1, :installed, 50)
  for dated in [18, 15] {
    scene.report_health("A", 50, from: :update, dated: hour(dated))
  }

  expect not scene.entry("A", 56).is_missing

  c = Entry {
    car: "C",
    variant: "van",
    segment: "city",
    standing: :waiting,
    wave: none,
    last_offer: none,
    heard_at: none,
    is_missing: false,
  }

  b = Entry { ..c, car: "B", standing: :offered, wave: 0, last_offer: 1, heard_at: hour(30) }
  a = Entry { ..b, car: "A", standing: :silent, heard_at: hour(20), is_missing: true }
  expect scene.entries("van", :all_cars, 57) == [c, a, b]
  expect scene.entries("van", :missing, 57) == [a]
  expect scene.entries("van", :standing(:offered), 57) == [b]
  expect scene.entries("car", :all_cars, 57) fails :unknown_variant
  expect scene.check_in("A", 58) == :defer(:already_updated)
  expect scene.entry("A", 58) == Entry { ..a, heard_at: hour(58), is_missing: false }
}
