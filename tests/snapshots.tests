// Saving and loading, and going on from a snapshot that an earlier version saved.

import crc
import ./fleets {
  expect_a_halt_only_for_a_fault_taken_by_the_drop, expect_a_place_back_despite_the_halt,
  expect_a_place_for_the_arctic_car, fleet, fleet_with_arctic_car, large_plan,
}
import ./scene { Scene, hour, offered }
import /core/evidence { Exposure }
import /core/plan { Plan }
import /core/status { Census }
import /waveplan { Campaign }

test "a saved campaign loads as it was, and a damaged one doesn't load" {
  var scene = fleet_with_arctic_car()
  scene.succeed(["a0"])
  expect scene.check_in("a1") == offered(1)
  scene.report_health("a0", 49, :critical)
  _ = scene.halt("b", "Omar", 50)
  snapshot = scene.campaign.save()
  expect Campaign.load(snapshot) == scene.campaign

  // `==` ignores the order of a Map, which matters here, since cars are found by position.
  expect Campaign.load(snapshot).save() == snapshot

  for at in 0..snapshot.size {
    var damaged = copy snapshot
    damaged[at] ^= 1
    expect Campaign.load(damaged) fails :bad_snapshot
    expect Campaign.load(snapshot[..at]) fails :bad_snapshot
  }
}

test "a snapshot with a good checksum but no campaign in it doesn't load" {
  whole = fleet().campaign.save()
  var snapshot = copy whole[..each(0, whole.size - 5)]
  snapshot.put_le32(crc.crc32(0, snapshot))
  expect Campaign.load(snapshot) fails :bad_snapshot
}

// The first version saved this at hour 48. Car "a0" had succeeded, "a1" had halted the variant by a
// critical fault while it held an offer, and "a2" was waiting.
const first_layout: [u8] = embed "snapshots/first_layout.snapshot"

test "a snapshot from the first version keeps its halt, offer and reports" {
  var scene = Scene(Campaign.load(first_layout))
  expect scene.status("a", 48).cars == Census { waiting: 1, offered: 1, healthy: 1 }
  expect scene.check_in("a2", 48) == :defer(:halted)
  scene.resume("a", 1, "Ines", 48)
  scene.succeed(["a1"], 48)
  expect scene.status("a", 96).cars == Census { waiting: 1, silent: 1, faulty: 1 }
  expect scene.report_health("a1", 97, :critical)?.cause == :critical_fault
}

// The second version saved this at hour 48, in the general release. Car "a0" had succeeded, "a1"
// had just installed with a fault from before, and "a2" was waiting.
const second_layout: [u8] = embed "snapshots/second_layout.snapshot"

test "a snapshot from the second version keeps its old faults, installs and baseline" {
  var scene = Scene(Campaign.load(second_layout))
  scene.report_health("a0", 49, from: :old_software, dated: hour(-1))
  scene.report_health("a1", 49, :fault)
  scene.report_health("a2", 49)
  status = scene.status("a", 49)
  expect status.cars == Census { waiting: 1, faulty: 1, healthy: 1 }
  expect (status.updated, status.baseline) == (Exposure {}, Exposure { seconds: 3600 })
  scene.report_health("a0", 50, from: :old_software, dated: hour(30))
  expect scene.check_in("a0", 50) == :defer(:install_failed)
}

// The third version saved this at hour 49. Variant "a" was in the general release, where "a1" had
// just had a critical fault while it waited, "a2" had rolled back, and "a3" had had a fault. In
// variant "b", one waiting car's fault after an hour had excused the faults of both updated cars.
const third_layout: [u8] = embed "snapshots/third_layout.snapshot"

test "a variant that an earlier version left running over its allowance is halted when it loads" {
  var scene = Scene(Campaign.load(third_layout))
  expect scene.check_in("b3", 49) == :defer(:halted)
  expect scene.status("b", 49).halt == :excess_faults
  expect scene.status("a", 49).halt is none
  expect scene.resume("b", 1, "Ines", 50) is none
  expect scene.check_in("b3", 50) == offered(1)
}

test "a waiting car's fault in a snapshot from the third version is long past" {
  var scene = Scene(Campaign.load(third_layout))
  scene.report_health("a3", 50, from: :old_software, dated: hour(48))
  scene.report_health("a3", 50, :fault, from: :old_software, dated: hour(49))
  expect scene.status("a", 50).baseline == Exposure { faults: 2, seconds: 2 * 3600 }
  scene.report_health("a3", 50)
  scene.report_health("a3", 53, :fault)
  expect scene.status("a", 53).baseline == Exposure { faults: 3, seconds: 5 * 3600 }
}

test "a waiting car's critical fault in a snapshot from the third version is an ordinary one" {
  var scene = Scene(Campaign.load(third_layout))
  expect scene.check_in("a1", 50) == offered(1)
}

test "a failed install in a snapshot from the third version is no rollback" {
  var scene = Scene(Campaign.load(third_layout))
  expect scene.check_in("a2", 50) == :defer(:install_failed)
  scene.report_install("a2", 1, :installed, 50)
  expect scene.check_in("a2", 50) == :defer(:already_updated)
}

// The fourth version saved this at hour 1. Each car's name says how it stood, and "placeless" had
// failed after dropping its offer, and been allowed a retry.
const fourth_layout: [u8] = embed "snapshots/fourth_layout.snapshot"

const fourth_layout_cars: List<Text> = [
  "waiting", "offered", "installed", "failed", "retrying", "placeless",
]

test "no car in a snapshot from the fourth version has been heard, even if it repeats itself" {
  var scene = Scene(Campaign.load(fourth_layout))
  scene.report_health("waiting", 2, from: :old_software, dated: hour(1))
  scene.report_install("installed", 1, :installed, 2)
  for car in ["failed", "retrying", "placeless"] { scene.report_install(car, 1, :failed, 2) }

  for car in fourth_layout_cars { expect scene.heard_at(car) is none }
}

test "a snapshot from the fourth version counts missing cars, but has no allowance for them" {
  var scene = Scene(Campaign.load(fourth_layout))
  expect scene.sides(100) == (0, 0, 0, 0)
  for car in fourth_layout_cars { _ = scene.check_in(car, 2) }
  expect scene.sides(100) == (6, 6, 0, 0)
  expect scene.review(100).is_empty()
}

test "a result that was still to come in a snapshot from the fourth version is heard" {
  var scene = Scene(Campaign.load(fourth_layout))
  (car, offer) = each(("offered", 1), ("retrying", 2))
  if each(false, true) { scene.report_health(car, 2, from: :update) }
  for at in [3, 4] { scene.report_install(car, offer, :installed, at) }
  expect scene.heard_at(car) == hour(3)
}

// The fifth version saved this at hour 0. Car "a0" held one of two places, and the others waited.
const fifth_layout: [u8] = embed "snapshots/fifth_layout.snapshot"

test "a snapshot from the fifth version has no offer life" {
  var scene = Scene(Campaign.load(fifth_layout))
  expect scene.heard_at("a0") == hour(0)
  scene.report_health("a0", 1000)
  for car in ["a0", "a1"] { expect scene.check_in(car, 1000) == offered(1) }
  expect scene.check_in("a2", 1000) == :defer(:wave_full)
}

// The sixth version saved this at hour 145. Variant "a" was as `second_wave` leaves it. In variant
// "b", "dropped" had reported healthy at hour 0 and dropped its offer at hour 48, and "lapsed" had
// lost its place at hour 96.
const sixth_layout: [u8] = embed "snapshots/sixth_layout.snapshot"

test "a snapshot from the sixth version keeps a place for a car with an earlier wave's offer" {
  var scene = Scene { ..Scene(Campaign.load(sixth_layout)), next_daily_report: 168 }
  expect_a_place_for_the_arctic_car(edit scene)
}

test "no place is kept for a car in a snapshot from the sixth version once it has installed" {
  var scene = Scene(Campaign.load(sixth_layout))
  scene.report_install("B", 1, :installed, 145)
  for car in ["C", "D"] { expect scene.check_in(car, 145) == offered(1, until: 217) }
}

test "a snapshot from the sixth version doesn't say when or in which wave a place was freed" {
  var scene = Scene(Campaign.load(sixth_layout))
  scene.report_health("dropped", 146, from: :old_software)
  expect scene.status("b", 146).baseline == Exposure { seconds: 146 * 3600 }
  for car in ["lapsed", "dropped"] {
    scene.report_health(car, 147, :critical, from: :old_software, dated: hour(each(40, 147)))
    scene.report_install(car, 1, :failed, 147)
  }

  status = scene.status("b", 147)
  expect status.halt is none and status.places_taken == 0
}

// The seventh version and today's each saved one of these at the end of the next test's story.
const seventh_layout: [u8] = embed "snapshots/seventh_layout.snapshot"
const eighth_layout: [u8] = embed "snapshots/eighth_layout.snapshot"

// Saving and loading could agree with each other, and still mix up two of a car's fields.
test "each field of a car in a snapshot means what it did when that was saved" {
  var scene = fleet(Plan { ..large_plan(9, 9), offer_life: 72h }, 11)
  for number in 0..10 { scene.report_health("a{number}", 0) }
  scene.install(["a0", "a1", "a2"], 1)
  for car in ["a3", "a4", "a5", "a6", "a7"] { _ = scene.check_in(car, 1) }
  scene.report_health("a0", 24, dated: hour(30))
  scene.report_health("a1", 24, :fault)
  scene.report_health("a2", 24, from: :old_software)
  scene.report_install("a3", 1, :failed, 24)
  scene.allow_retry("a3", "Ines", 25)
  _ = scene.check_in("a3", 25)
  scene.report_install("a4", 1, :dropped, 25)
  scene.report_health("a4", 26, :critical)
  scene.report_install("a5", 1, :dropped, 26)
  scene.report_health("a8", 26, :fault)
  scene.report_health("a6", 80, :critical)
  expect Campaign.load(seventh_layout) == scene.campaign
  expect Campaign.load(eighth_layout) == scene.campaign
}

// The seventh version saved this as `three_cars_halted_after_a_lapse` leaves the campaign.
const after_a_lapse: [u8] = embed "snapshots/seventh_layout_after_a_lapse.snapshot"

test "a car in a snapshot from the seventh version gets its lapsed place back" {
  var scene = Scene { ..Scene(Campaign.load(after_a_lapse)), next_daily_report: 96 }
  expect_a_place_back_despite_the_halt(edit scene)
}

// The seventh version saved this as `three_cars_after_a_fast_clock_and_a_drop` leaves the campaign.
const after_a_drop: [u8] = embed "snapshots/seventh_layout_after_a_drop.snapshot"

test "a snapshot from the seventh version keeps a car's fast clock and the time of its drop" {
  var scene = Scene { ..Scene(Campaign.load(after_a_drop)), next_daily_report: 72 }
  expect_a_halt_only_for_a_fault_taken_by_the_drop(edit scene)
}
