// The plans and the starting points that the tests of several rules share.

import ./scene { Scene, critical_halt, first_offer, hour, offered, widened }
import /core/plan { Allowance, MissingAllowance, Plan, Wave }
import /waveplan { Campaign, Halt }

pub fn small_plan() -> Plan {
  Plan {
    waves: [Wave { cap: 3, healthy_needed: 2 }, Wave { cap: 5, healthy_needed: 4 }],
    observation: 48h,
    max_silence: 24h,
    reserve: 12h,
    faults: Allowance { percent: 200, spare: 1 },
    failed_installs: Allowance { percent: 10, spare: 1 },
  }
}

// Has one wave, and the demo's allowances of faults and failed installs.
pub fn large_plan(cap: Int, healthy_needed: Int) -> Plan {
  Plan {
    waves: [Wave { cap, healthy_needed }],
    observation: 48h,
    max_silence: 36h,
    reserve: 24h,
    faults: Allowance { percent: 300, spare: 4 },
    failed_installs: Allowance { percent: 2, spare: 2 },
  }
}

pub fn lapsing_plan(offer_life: Duration? = 72h) -> Plan { Plan { ..large_plan(2, 2), offer_life } }

pub fn watchful_plan(usual_share: u16 = 5) -> Plan {
  Plan { ..large_plan(100, 75), missing: MissingAllowance { percent: 150, spare: 4, usual_share } }
}

// Has the variants "a" and "b", with consenting cars "a0" to "a19" and "b0" to "b19".
pub fn fleet(plan: Plan = small_plan(), size: Int = 20) -> Scene {
  var campaign = Campaign.new()
  for variant in ["a", "b"] {
    campaign.add_variant(variant, plan)
    for number in 0..size {
      campaign.enroll("{variant}{number}", variant, "city")
      campaign.set_consent("{variant}{number}", true)
    }
  }

  Scene(campaign)
}

// Has cars up to "a139".
pub fn large_fleet(cap: Int, healthy_needed: Int) -> Scene {
  fleet(large_plan(cap, healthy_needed), 140)
}

// Car "a0" installed at hour 0, and the wave needs no other.
pub fn fleet_with_one_observed() -> Scene {
  waves: List<Wave> = [Wave { cap: 1, healthy_needed: 1 }]
  var scene = fleet(Plan { ..small_plan(), waves, max_silence: 36h })
  scene.install(["a0"])
  scene
}

// Car "a0" has taken its variant to the general release, at hour 48.
pub fn released_fleet() -> Scene {
  var scene = fleet(Plan { ..small_plan(), waves: [Wave { cap: 1, healthy_needed: 1 }] })
  scene.succeed(["a0"])
  expect scene.review(48).size == 1
  scene
}

// Variant "a" also has one car in a rare segment.
pub fn fleet_with_arctic_car() -> Scene {
  var scene = fleet()
  scene.enroll_with_consent("arctic", "a", "arctic")
  scene
}

// At hour 0, "A" and "B" have got offers, and "A" has installed. It reports healthy every 24 hours.
// "C" is waiting. Before its offer, "B" has sent a healthy report with the date `first_report`, if
// there is one. The cars are in one segment, unless "B" is given its own.
pub fn three_cars(
  plan: Plan = lapsing_plan(),
  first_report: Int? = none,
  segment_of_b: Str = "city",
) -> Scene {
  var scene = Scene()
  scene.add_variant("a", plan)
  for car in ["A", "B", "C"] {
    scene.enroll_with_consent(car, "a", if car == "B" { segment_of_b } else { "city" })
  }

  if first_report is some(dated) { scene.report_health("B", 0, dated: hour(dated)) }
  for car in ["A", "B"] { expect scene.check_in(car) == first_offer(plan) }
  scene.report_install("A", 1, :installed, 0)
  scene.next_daily_report = 24
  scene
}

// "B" is the only arctic car, and has let its offer end without reporting. "C" and "D" are waiting,
// and the second wave has just opened, at hour 145.
pub fn second_wave() -> Scene {
  wave = Wave { cap: 2, healthy_needed: 1 }
  var scene = three_cars(Plan { ..lapsing_plan(), waves: [wave, wave] }, segment_of_b: "arctic")
  scene.enroll_with_consent("D", "a", "city")
  expect scene.check_in("B", 96) == :defer(:offer_lapsed)
  expect scene.review(145) == [widened("a", 1)]
  scene
}

// From there, "B" gets one of the second wave's two places, whether it asks first or last.
pub fn expect_a_place_for_the_arctic_car(edit scene: Scene) {
  is_first = each(true, false)
  if is_first { expect scene.check_in("B", 145) == offered(2, until: 217) }
  expect scene.check_in("C", 145) == offered(1, until: 217)
  expect scene.check_in("D", 145) == :defer(if is_first { :wave_full } else { :places_reserved })
  expect scene.check_in("B", 145) == offered(2, until: 217)
}

// At hour 73, "B" has lost its place to a lapse, a person has halted the variant, and "B"'s owner
// has withdrawn consent.
pub fn three_cars_halted_after_a_lapse() -> Scene {
  var scene = three_cars()
  scene.report_health("B", 73)
  _ = scene.halt("a", "Omar", 73)
  scene.set_consent("B", false)
  scene
}

// From there, "B" turns out to have installed.
pub fn expect_a_place_back_despite_the_halt(edit scene: Scene) {
  expect scene.report_install("B", 1, :installed, 74) is none
  entry = scene.entry("B", 74)
  expect entry.standing == :observing and entry.wave == 0
  status = scene.status("a", 74)
  expect (status.places_taken, status.installs_tried) == (2, 2)
  expect status.halt == :ordered and status.last_halt == 1
}

// "B"'s clock was 10 hours fast at hour 24, and it has dropped its offer at hour 50.
pub fn three_cars_after_a_fast_clock_and_a_drop() -> Scene {
  var scene = three_cars()
  scene.report_health("B", 24, dated: hour(34))
  scene.report_install("B", 1, :dropped, 50)
  scene
}

// From there, "B" reports a critical fault, by a clock that's still as fast.
pub fn expect_a_halt_only_for_a_fault_taken_by_the_drop(edit scene: Scene) {
  (at, halt) = each<(Int, Halt?)>((50, critical_halt(1)), (51, none))
  expect scene.report_health("B", at, :critical, dated: hour(at + 10)) == halt
  expect scene.status("a", at).halt == halt?.cause
}
