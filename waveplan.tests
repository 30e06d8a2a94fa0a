import ./core/plan { Wave }

fn small_plan() -> Plan {
  Plan { waves: [Wave { cap: 3, healthy_needed: 2 }, Wave { cap: 5, healthy_needed: 4 }] }
}

// Has the variants "a" and "b", with consenting cars "a0" to "a19" and "b0" to "b19".
fn fleet(plan: Plan = small_plan()) -> Campaign {
  var campaign = Campaign.new()
  for variant in ["a", "b"] {
    campaign.add_variant(variant, plan)
    for number in 0..20 {
      campaign.enroll("{variant}{number}", variant)
      campaign.set_consent("{variant}{number}", true)
    }
  }

  campaign
}

test "a plan that could pass untested, or never pass, is refused" {
  var campaign = Campaign.new()
  expect campaign.add_variant("a", Plan { ..small_plan(), waves: [] }) fails :no_waves
  wave = Wave { cap: 3, healthy_needed: each(-1, 0, 4) }
  expect campaign.add_variant("a", Plan { ..small_plan(), waves: [wave] }) fails :bad_wave
}

test "names have to be known, and can't be reused" {
  var campaign = fleet()
  expect campaign.add_variant("", small_plan()) fails :empty_name
  expect campaign.add_variant("a", small_plan()) fails :variant_exists
  expect campaign.enroll("", "a") fails :empty_name
  expect campaign.enroll("c0", "c") fails :unknown_variant
  expect campaign.enroll("a0", "b") fails :car_exists
  expect campaign.check_in("c0") fails :unknown_car
  campaign.enroll("a0", "a")
  expect campaign == fleet()
}

test "only a car whose owner consents is offered the update" {
  var campaign = fleet()
  campaign.enroll("new", "a")
  expect campaign.check_in("new") == :defer(:no_consent)
  campaign.set_consent("new", true)
  expect campaign.check_in("new") == :offer(1)
  campaign.set_consent("new", false)
  expect campaign.check_in("new") == :defer(:no_consent)
}

test "outstanding offers fill their own variant's wave, once each" {
  var campaign = fleet()
  for car in ["a0", "a0", "a1", "a2", "a2"] { expect campaign.check_in(car) == :offer(1) }
  campaign.set_consent("a0", false)
  expect campaign.check_in("a3") == :defer(:wave_full)
  expect campaign.check_in("b0") == :offer(1)
}
