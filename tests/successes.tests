// When a car counts as a success, even if its clock is wrong.

import ./fleets { fleet, fleet_with_one_observed, three_cars }
import ./scene { Scene, hour, offered, widened }

test "a car that's silent after, during or at the end of observation is no success" {
  var scene = fleet()
  scene.succeed(["a0"])
  scene.install(["a1"])
  for at in each<List<Int>>([], [24], [24, 47], [48], [23, 48]) { scene.report_health("a1", at) }
  expect scene.review(48).is_empty()
}

test "a success lapses while the car is silent" {
  var scene = fleet()
  scene.succeed(["a0", "a1"])
  expect scene.at(72).review(hour(72) + 1us).is_empty()
  expect scene.review(72).size == 1
}

test "a car that comes back from silence is observed afresh" {
  var scene = fleet()
  scene.install(["a0", "a1"])
  for at in [100, 124, 148] {
    for car in ["a0", "a1"] { scene.report_health(car, at) }
    expect scene.review(at).size == if at == 148 { 1 } else { 0 }
  }
}

test "a fault spoils a success, however late it's delivered" {
  var scene = fleet()
  scene.succeed(["a0", "a1"])
  scene.report_health("a1", 49, :fault, from: :update, dated: hour(each(-5, 1)))
  scene.report_health("a1", 50)
  expect scene.review(50).is_empty()
}

test "a health report stands in for an install result that was lost" {
  var scene = fleet()
  scene.succeed(["a0"])
  expect scene.check_in("a1") == offered(1)
  for at in [0, 24, 48] { scene.report_health("a1", at, from: :update) }

  expect scene.review(48).size == 1
}

test "reports that are dated in the future don't shorten observation" {
  var scene = fleet()
  scene.succeed(["a0"])
  scene.install(["a1"], 47)
  for at in [71, 95, 1_000_000] {
    scene.report_health("a1", 48, from: :update, dated: hour(at))
  }

  expect scene.review(48).is_empty()
}

test "a report that's dated in the future counts once, however often it's delivered" {
  var scene = fleet_with_one_observed()
  dated = each(2, 25, 48, 49, 1_000_000)
  for at in [1, 25, 49] {
    scene.report_health("a0", at, from: :update, dated: hour(dated))
  }

  expect scene.review(49).is_empty()
  expect scene.status("a", 49).cars.silent == 1
  expect scene.status("a", 49).updated.seconds == 3600
}

test "three hours of reports from a fast clock aren't enough, though they arrive over two days" {
  var scene = fleet_with_one_observed()
  lead = each(20, 48, 1_000_000)
  for (taken, at) in [(1, 1), (2, 25), (3, 49)] {
    scene.report_health("a0", at, from: :update, dated: hour(taken + lead))
  }

  expect scene.review(49).is_empty()
}

test "a car whose clock is steadily fast succeeds on time" {
  var scene = fleet_with_one_observed()
  lead = each(1, 30, 1_000_000)
  for at in [1, 24, 47, 48] {
    scene.report_health("a0", at, from: :update, dated: hour(at + lead))
    expect scene.review(at).size == if at == 48 { 1 } else { 0 }
  }
}

test "one wrong date doesn't keep a car from succeeding" {
  var scene = fleet_with_one_observed()
  scene.report_health("a0", 1, from: :update, dated: hour(each(-1_000_000, 20, 40, 1_000_000)))
  for at in [24, 48] { scene.report_health("a0", at, from: :update) }
  expect scene.review(48).size == 1
}

// "B" has dated one report 50 hours ahead, and its next three a second ahead.
fn after_one_wrong_date() -> Scene {
  var scene = three_cars(first_report: 50)
  scene.report_install("B", 1, :installed, 0)
  for at in [24, 48, 72] {
    scene.report_health("B", at, from: :update, dated: hour(at) + 1s)
    expect scene.review(at).is_empty()
  }

  scene
}

test "a car recovers from a wrong date once that has passed, though its clock is a second ahead" {
  var scene = after_one_wrong_date()
  scene.report_health("B", 96, from: :update, dated: hour(96) + 1s)
  expect scene.review(96).is_empty()
  scene.report_health("B", 120, from: :update, dated: hour(120) + 1s)
  expect scene.review(120) == [widened("a", 1)]
}

test "a car's early reports gain nothing by arriving again after a wrong date has passed" {
  var scene = after_one_wrong_date()
  for at in [96, 120] {
    for taken in [24, 48, 72] {
      scene.report_health("B", at, from: :update, dated: hour(taken) + 1s)
    }

    expect scene.review(at).is_empty()
  }

  entry = scene.entry("B", 120)
  expect entry.standing == :silent and entry.is_missing
}

test "a clock that stays further ahead than a car's reports are apart never outlives a wild date" {
  first_report = each(100, 30)
  var scene = three_cars(first_report: first_report)
  scene.report_install("B", 1, :installed, 0)
  for at in 24..=480 by 24 {
    scene.report_health("B", at, from: :update, dated: hour(at + 30))
    opens_release = first_report == 30 and at == 48
    expect scene.review(at) == if opens_release { [widened("a", 1)] } else { [] }
  }

  entry = scene.entry("B", 480)
  expect entry.standing == if first_report == 100 { :silent } else { :healthy }
  expect not entry.is_missing
}
