// When an offer's life ends, what frees its place, and when its car gets that place back.

import ./fleets {
  expect_a_place_back_despite_the_halt, lapsing_plan, three_cars, three_cars_halted_after_a_lapse,
}
import ./scene { Scene, hour, offered, widened }
import /core/plan { Plan, Wave }

// Like "A", these cars report healthy every 24 hours, but only in this range.
fn report_daily(edit scene: Scene, first: Int, last: Int, cars: [Str] = ["B", "C"]) {
  for at in first..=last by 24 {
    for car in cars { scene.report_health(car, at) }
  }
}

// The first wave has passed on "A" alone at hour 48, while "B" holds its offer.
fn three_cars_after_a_wave(later: [Wave]) -> Scene {
  waves = [Wave { cap: 2, healthy_needed: 1 }] + later
  var scene = three_cars(Plan { ..lapsing_plan(), waves })
  report_daily(edit scene, 24, 48)
  expect scene.review(48) == [widened("a", 1)]
  scene
}

// "B" has ignored its offer up to hour 96.
fn three_cars_after_a_lapse() -> Scene {
  var scene = three_cars()
  for at in [24, 48, 72] {
    report_daily(edit scene, at, at)
    expect scene.check_in("B", at) == offered(1, until: 72)
  }

  expect scene.check_in("C", 72) == :defer(:wave_full)
  report_daily(edit scene, 96, 96)
  expect scene.check_in("B", 96) == :defer(:offer_lapsed)
  expect scene.review(96).is_empty()
  scene
}

test "repeating an offer doesn't extend its life, but one after a drop has its own" {
  var scene = three_cars()
  expect scene.check_in("B", 50) == offered(1, until: 72)
  scene.report_install("B", 1, :dropped, 72)
  expect scene.check_in("B", 73) == offered(2, until: 145)
}

test "an offer for a retry never lapses" {
  var scene = three_cars()
  scene.report_install("B", 1, :failed, 10)
  scene.allow_retry("B", "Ines", 20)
  report_daily(edit scene, 24, 24)
  expect scene.check_in("B", 24) == offered(2)
  report_daily(edit scene, 48, 192)
  expect scene.check_in("B", 200) == offered(2)
  expect scene.review(200).is_empty()
  expect scene.check_in("C", 200) == :defer(:wave_full)
}

test "no offer lapses under a plan with no offer life" {
  var scene = three_cars(lapsing_plan(none))
  report_daily(edit scene, 24, 96)
  expect scene.check_in("B", 96) == offered(1)
  expect scene.review(96).is_empty()
  expect scene.check_in("C", 96) == :defer(:wave_full)
}

test "a car that installs as its offer's life ends keeps its place, and can succeed" {
  var scene = three_cars()
  report_daily(edit scene, 24, 72)
  scene.report_install("B", 1, :installed, 72)
  report_daily(edit scene, 96, 96)
  expect scene.review(96).is_empty()
  expect scene.check_in("C", 96) == :defer(:wave_full)
  report_daily(edit scene, 120, 120)
  expect scene.review(120) == [widened("a", 1)]
  expect scene.check_in("C", 120) == offered(1)
}

test "an offer isn't repeated once its life has ended, even if the clock then goes back" {
  var scene = three_cars()
  expect scene.at(72).check_in("B", hour(72) + 1us) == :defer(:offer_lapsed)
  expect scene.check_in("B", 50) == :defer(:offer_lapsed)
}

test "only a halt and a lack of consent come before a lapsed offer as reasons to defer" {
  var scene = three_cars()
  scene.set_consent("B", false)
  expect scene.check_in("B", 73) == :defer(:no_consent)
  scene.set_consent("B", true)
  expect scene.report_health("B", 74, :critical)?.cause == :critical_fault
  expect scene.check_in("B", 74) == :defer(:halted)
  scene.resume("a", 1, "Ines", 75)
  expect scene.check_in("B", 144) == :defer(:offer_lapsed)
  expect scene.check_in("B", 145) == :defer(:has_fault)
}

test "dropping an offer after its life has ended doesn't spare a car the wait" {
  var scene = three_cars()
  scene.report_install("B", 1, :dropped, 73)
  expect scene.check_in("B", 144) == :defer(:offer_lapsed)
  expect scene.check_in("B", 145) == offered(2, until: 217)
}

test "an offer's life runs on during a halt" {
  var scene = three_cars()
  report_daily(edit scene, 24, 48)
  _ = scene.halt("a", "Omar", 50)
  report_daily(edit scene, 72, 96)
  expect scene.check_in("B", 96) == :defer(:halted)
  scene.resume("a", 1, "Ines", 97)
  expect scene.check_in("B", 97) == :defer(:offer_lapsed)
  expect scene.review(97).is_empty()
  expect scene.check_in("C", 97) == offered(1, until: 169)
}

test "a car that only checks in keeps its place, and gets its new offer there once it's well" {
  var scene = three_cars()
  scene.report_health("B", 72, :fault)
  expect scene.check_in("B", 144) == :defer(:offer_lapsed)
  expect scene.check_in("B", 145) == :defer(:has_fault)
  expect scene.check_in("C", 145) == :defer(:wave_full)

  scene = three_cars()
  expect scene.check_in("B", 145) == offered(2, until: 217)
  expect scene.status("a", 145).places_taken == 2
}

test "a new offer needs a place in this wave, though the last one's was in an earlier wave" {
  var scene = three_cars_after_a_wave([Wave { cap: 1, healthy_needed: 1 }])
  expect scene.check_in("C", 48) == offered(1, until: 120)
  expect scene.check_in("B", 145) == :defer(:wave_full)
  scene.report_install("C", 1, :dropped, 145)
  expect scene.check_in("B", 145) == offered(2, until: 217)
  expect scene.entry("B", 145).wave == 1
  expect scene.status("a", 145).places_taken == 1
}

test "a wave's offer keeps its life in the release, and is followed at once by one without" {
  var scene = three_cars_after_a_wave([])
  expect scene.check_in("B", 72) == offered(1, until: 72)
  expect scene.check_in("B", 73) == offered(2)
}

test "an offer that lapses leaves its car waiting, with no place and no failed install" {
  var scene = three_cars_after_a_lapse()
  entry = scene.entry("B", 96)
  expect entry.standing == :waiting and entry.wave is none and entry.last_offer == 1
  status = scene.status("a", 96)
  expect (status.places_taken, status.installs_tried, status.installs_failed) == (1, 1, 0)
  expect scene.sides(96) == (0, 1, 0, 2)
}

test "a lapsed offer's place goes to another car, and the release ends the first one's wait" {
  var scene = three_cars_after_a_lapse()
  expect scene.check_in("C", 96) == offered(1, until: 168)
  scene.report_install("C", 1, :installed, 96)
  report_daily(edit scene, 120, 144)
  expect scene.review(144) == [widened("a", 1)]
  expect scene.check_in("B", 144) == offered(2)
  report_daily(edit scene, 168, 288)
  expect scene.check_in("B", 300) == offered(2)
}

test "a car whose offer lapsed may have a new one after one more life" {
  var scene = three_cars_after_a_lapse()
  report_daily(edit scene, 120, 144)
  expect scene.check_in("B", 144) == :defer(:offer_lapsed)
  expect scene.check_in("B", 145) == offered(2, until: 217)
}

test "a car that may have installed in time keeps its place, and can still succeed" {
  var scene = three_cars()
  report_daily(edit scene, 24, 96, ["C"])

  // Neither a late report nor a check-in shows that it didn't start at the last minute.
  scene.report_health("B", 96, from: :old_software, dated: hour(72))
  expect scene.check_in("B", 96) == :defer(:offer_lapsed)
  expect scene.review(96).is_empty()
  expect scene.check_in("C", 96) == :defer(:wave_full)
  if each(false, true) {
    scene.report_install("B", 1, :installed, 96)
  } else {
    scene.report_health("B", 96, from: :update)
  }

  report_daily(edit scene, 120, 144)
  expect scene.review(144) == [widened("a", 1)]
}

test "a report from a fast clock doesn't lapse an offer early, or when it's repeated" {
  var scene = three_cars()
  for at in [10, 100] {
    scene.report_health("B", at, from: :old_software, dated: hour(90))
  }

  expect scene.check_in("C", 100) == :defer(:wave_full)
  scene.report_health("B", 101, from: :old_software, dated: hour(181))
  expect scene.check_in("C", 101) == offered(1, until: 173)
}

test "a car whose failure arrives just after its offer lapsed gets its place back, for a retry" {
  var scene = three_cars()
  scene.report_health("B", 73, from: :old_software)
  scene.report_install("B", 1, :failed, 73)
  expect scene.check_in("C", 74) == :defer(:wave_full)
  scene.allow_retry("B", "Ines", 75)
  expect scene.check_in("B", 75) == offered(2)
}

test "a car that turns out to have installed after a lapse gets its place back, and can succeed" {
  var scene = three_cars()
  if each(true, false) {
    scene.report_health("B", 73, from: :old_software)
  } else {
    scene.report_install("B", 1, :dropped, 73)
  }

  if each(true, false) {
    scene.report_install("B", 1, :installed, 73)
  } else {
    scene.report_health("B", 73, from: :update)
  }

  expect scene.check_in("C", 74) == :defer(:wave_full)
  for at in [97, 121] { scene.report_health("B", at) }
  expect scene.review(121) == [widened("a", 1)]
}

test "neither a halt nor a lack of consent keeps a car from getting its place back" {
  var scene = three_cars_halted_after_a_lapse()
  expect_a_place_back_despite_the_halt(edit scene)
}

test "a car whose lapsed place has gone to another has none when its failure arrives" {
  var scene = three_cars()
  scene.report_health("B", 73, from: :old_software)
  expect scene.check_in("C", 74) == offered(1, until: 146)
  scene.report_install("B", 1, :failed, 75)
  entry = scene.entry("B", 75)
  expect entry.standing == :failed and entry.wave is none
  status = scene.status("a", 75)
  expect (status.places_taken, status.installs_tried, status.installs_failed) == (2, 2, 1)
}

test "a retry doesn't lapse, though its car lost its place to a lapse before it failed" {
  var scene = three_cars_after_a_lapse()
  expect scene.check_in("C", 96) == offered(1, until: 168)
  scene.report_install("B", 1, :failed, 97)
  scene.report_install("C", 1, :dropped, 97)
  status = scene.status("a", 97)
  expect (status.places_taken, status.installs_tried, status.installs_failed) == (1, 2, 1)
  scene.allow_retry("B", "Ines", 98)
  expect scene.check_in("B", 98) == offered(2)
}

test "a car gets no place back in a wave that has passed, or after a drop within the life" {
  wave = Wave { cap: 2, healthy_needed: 1 }
  var scene = three_cars(Plan { ..lapsing_plan(), waves: [wave, wave] })
  if each(true, false) {
    scene.report_install("B", 1, :dropped, 72)
  } else if each(true, false) {
    scene.report_health("B", 73, from: :old_software)
    expect scene.review(73) == [widened("a", 1)]
  } else {
    expect scene.review(73) == [widened("a", 1)]
    scene.report_health("B", 73, from: :old_software)
  }

  scene.report_install("B", 1, each(:installed, :failed), 74)
  expect scene.entry("B", 74).wave is none
}
