// How a wave keeps places for each segment of its variant.

import ./fleets {
  expect_a_place_for_the_arctic_car, fleet, fleet_with_arctic_car, second_wave, small_plan,
  three_cars,
}
import ./scene { Software, offered }
import /core/plan { Plan, Wave }

test "a wave keeps a place for a rare segment, but not once its cars are used up" {
  var scene = fleet_with_arctic_car()
  scene.succeed(["a0", "a1"])
  expect scene.check_in("a2", 11) == :defer(:places_reserved)
  expect scene.check_in("arctic", 11) == offered(1)
  expect scene.review(48).size == 1
  scene.install(["a2", "a3", "a4", "a5", "a6"], 48)
}

test "a place that's kept goes to anyone after a while" {
  var scene = fleet_with_arctic_car()
  scene.install(["a0", "a1"], 100)
  expect scene.check_in("a2", 111) == :defer(:places_reserved)
  expect scene.check_in("a2", 112) == offered(1)
  expect scene.check_in("arctic", 112) == :defer(:wave_full)
}

test "places are kept afresh after a resume or a raised cap" {
  var scene = fleet_with_arctic_car()
  scene.install(["a0", "a1"])
  if each(true, false) {
    scene.resume("a", scene.halt("a", "Omar", 1).number, "Ines", 100)
  } else {
    scene.raise_cap("a", 0, 4, "Ines", 100)
    scene.install(["a2"], 105)
  }

  expect scene.check_in("a3", 105) == :defer(:places_reserved)
  expect scene.check_in("a3", 116) == :defer(:places_reserved)
  expect scene.check_in("a3", 117) == offered(1)
}

test "a dropped offer's place goes back to its segment" {
  var scene = fleet_with_arctic_car()
  for car in ["a0", "a1"] { expect scene.check_in(car) == offered(1) }
  scene.report_install("a0", 1, :dropped, 0)
  expect scene.check_in("a2") == offered(1)
  expect scene.check_in("a3") == :defer(:places_reserved)
}

test "a car that drops an earlier wave's offer can have a place in this one" {
  var scene = fleet(Plan {
    ..small_plan(),
    waves: [small_plan().waves[0], Wave { cap: 18, healthy_needed: 1 }],
  })

  scene.succeed(["a0", "a1"])
  expect scene.check_in("a2") == offered(1)
  expect scene.review(48).size == 1
  for number in 3..20 { expect scene.check_in("a{number}", 48) == offered(1) }
  scene.report_install("a2", 1, :dropped, 48)
  expect scene.check_in("a2", 48) == offered(2)
}

test "no place is kept for a car that got the update some other way" {
  var scene = fleet_with_arctic_car()
  scene.report_health("arctic", 0, from: :update)
  scene.install(["a0", "a1", "a2"])
}

test "a car that failed outside any wave needs a place for its retry, and can get the last" {
  var scene = fleet(Plan { ..small_plan(), waves: [Wave { cap: 20, healthy_needed: 1 }] })
  for (at, from) in [(0, Software.update), (1, Software.old_software)] {
    scene.report_health("a0", at, from: from)
  }

  for number in 1..20 { expect scene.check_in("a{number}", 1) == offered(1) }
  scene.allow_retry("a0", "Ines", 1)
  expect scene.check_in("a0", 1) == offered(1)
  expect scene.status("a", 1).places_taken == 20
}

test "a car that gets its place back may have one that's reserved for another segment" {
  var scene = three_cars()
  scene.enroll_with_consent("D", "a", "arctic")
  scene.raise_cap("a", 0, 3, "Ines", 73)
  scene.report_health("B", 73, from: :old_software)
  expect scene.check_in("C", 73) == offered(1, until: 145)
  scene.report_install("B", 1, :installed, 74)
  expect scene.check_in("D", 74) == :defer(:wave_full)
}

test "a place is kept for a rare segment whose car still has an earlier wave's unused offer" {
  var scene = second_wave()
  expect_a_place_for_the_arctic_car(edit scene)
}
