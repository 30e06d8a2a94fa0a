import ./core/car { Health }
import ./core/evidence { Exposure }
import ./core/plan { Allowance, MissingAllowance, Wave }
import ./core/rollout { Deferral, Offer }
import ./core/sides { Side, Sides }
import ./core/status { Census }

fn small_plan() -> Plan {
  Plan {
    waves: [Wave { cap: 3, healthy_needed: 2 }, Wave { cap: 5, healthy_needed: 4 }],
    observation: 48h,
    max_silence: 24h,
    reserve: 12h,
    faults: Allowance { percent: 200, spare: 1 },
    failed_installs: Allowance { percent: 10, spare: 1 },
  }
}

fn hour(number: Int) -> Moment { Moment.from_seconds(1_800_000_000) + 1h * number }

// Has the variants "a" and "b", with consenting cars "a0" to "a19" and "b0" to "b19".
fn fleet(plan: Plan = small_plan(), size: Int = 20) -> Campaign {
  var campaign = Campaign.new()
  for variant in ["a", "b"] {
    campaign.add_variant(variant, plan)
    for number in 0..size {
      campaign.enroll("{variant}{number}", variant, "city")
      campaign.set_consent("{variant}{number}", true)
    }
  }

  campaign
}

fn Campaign.ask(edit self, car: Str, at: Int = 0) -> Answer { @check_in(car, hour(at)) }

fn Campaign.install(edit self, cars: [Str], at: Int = 0) {
  for car in cars {
    :offer(offer) = @ask(car, at) else panic("{car} got no offer")
    @report_install(car, offer.number, :installed, hour(at))
  }
}

// The car reports on time, and truthfully says whether it has the update.
fn Campaign.hear(edit self, car: Str, at: Int, health: Health = :healthy) -> ignorable Halt? {
  home = @home(car)
  runs_update = @variants.value_at(home.variant).cars[home.at].install is :running(_)
  @report_health(car, HealthReport { taken_at: hour(at), runs_update, health }, hour(at))
}

// Each car installs, and then stays healthy for 48 hours.
fn Campaign.succeed(edit self, cars: [Str], from: Int = 0) {
  @install(cars, from)
  for car in cars {
    @hear(car, from + 24)
    @hear(car, from + 48)
  }
}

fn offered(number: Int, until: Int? = none) -> Answer {
  :offer(Offer { number, ends_at: until.map(end => hour(end)) })
}

// What a car gets if it asks at hour 0.
fn first_offer(plan: Plan) -> Answer { offered(1, until: plan.offer_life.map(life => life / 1h)) }

fn widened(variant: Str, wave: Int) -> Verdict { :widen(Widening { variant, wave }) }

test "a plan that could pass untested, or never pass, is refused" {
  var campaign = Campaign.new()
  expect campaign.add_variant("a", Plan { ..small_plan(), waves: [] }) fails :no_waves
  wave = Wave { cap: 3, healthy_needed: each(-1, 0, 4) }
  expect campaign.add_variant("a", Plan { ..small_plan(), waves: [wave] }) fails :bad_wave
  expect campaign.add_variant("a", Plan { ..small_plan(), observation: 0s }) fails :bad_duration
  expect campaign.add_variant("a", Plan { ..small_plan(), max_silence: 0s }) fails :bad_duration
  expect campaign.add_variant("a", Plan { ..small_plan(), reserve: 0s }) fails :bad_duration
}

test "names have to be known, and can't be reused" {
  var campaign = fleet()
  expect campaign.add_variant("", small_plan()) fails :empty_name
  expect campaign.add_variant("a", small_plan()) fails :variant_exists
  expect campaign.enroll("", "a", "city") fails :empty_name
  expect campaign.enroll("c0", "c", "city") fails :unknown_variant
  expect campaign.enroll("a0", "b", "city") fails :car_exists
  expect campaign.enroll("a0", "a", "farm") fails :car_exists
  expect campaign.ask("c0") fails :unknown_car
  campaign.enroll("a0", "a", "city")
  expect campaign == fleet()
}

// Delivers a healthy report from the update, with the date that the car gave it.
fn Campaign.deliver(edit self, car: Str, dated: Int, at: Int) {
  report = HealthReport { taken_at: hour(dated), runs_update: true, health: :healthy }
  @report_health(car, report, hour(at))
}

// Car "a0" installed at hour 0, and the wave needs no other.
fn fleet_with_one_observed() -> Campaign {
  waves: List<Wave> = [Wave { cap: 1, healthy_needed: 1 }]
  var campaign = fleet(Plan { ..small_plan(), waves, max_silence: 36h })
  campaign.install(["a0"])
  campaign
}

// Has one wave, and the demo's allowances of faults and failed installs.
fn large_plan(cap: Int, healthy_needed: Int) -> Plan {
  Plan {
    waves: [Wave { cap, healthy_needed }],
    observation: 48h,
    max_silence: 36h,
    reserve: 24h,
    faults: Allowance { percent: 300, spare: 4 },
    failed_installs: Allowance { percent: 2, spare: 2 },
  }
}

// Has cars up to "a139".
fn large_fleet(cap: Int, healthy_needed: Int) -> Campaign {
  fleet(large_plan(cap, healthy_needed), 140)
}

// Car "a0" has taken its variant to the general release, at hour 48.
fn released_fleet() -> Campaign {
  var campaign = fleet(Plan { ..small_plan(), waves: [Wave { cap: 1, healthy_needed: 1 }] })
  campaign.succeed(["a0"])
  expect campaign.review(hour(48)).size == 1
  campaign
}

// Delivers a report from the old software, with the date that the car gave it.
fn Campaign.deliver_old(edit self, car: Str, dated: Int, at: Int, health: Health = :healthy) {
  @report_health(car, HealthReport { taken_at: hour(dated), runs_update: false, health }, hour(at))
}

// Variant "a" also has one car in a rare segment.
fn fleet_with_arctic_car() -> Campaign {
  var campaign = fleet()
  campaign.enroll("arctic", "a", "arctic")
  campaign.set_consent("arctic", true)
  campaign
}

test "the status accounts for every car" {
  var campaign = fleet(Plan { ..small_plan(), waves: [Wave { cap: 9, healthy_needed: 5 }] })
  campaign.succeed(["a0"])
  campaign.install(["a1"])
  campaign.install(["a2", "a3"], 47)
  campaign.hear("a3", 48, :fault)
  for car in ["a4", "a5"] { expect campaign.ask(car) == offered(1) }
  campaign.report_install("a5", 1, :failed, hour(48))

  campaign.hear("a9", 0)
  campaign.hear("a9", 48)

  expect campaign.status("a", hour(48)) == Status {
    wave: 0,
    limits: Wave { cap: 9, healthy_needed: 5 },
    places_taken: 6,
    successes: 1,
    halt: none,
    last_halt: 0,
    cars: Census {
      waiting: 14,
      offered: 1,
      failed: 1,
      faulty: 1,
      silent: 1,
      observing: 1,
      healthy: 1,
    },
    updated: Exposure { faults: 1, seconds: 49 * 3600 },
    baseline: Exposure { faults: 0, seconds: 48 * 3600 },
    installs_tried: 5,
    installs_failed: 1,
    sides: Sides { exposed: Side { cars: 6, missing: 2 }, waiting: Side { cars: 1 } },
  }
}

fn Campaign.heard_at(self, car: Str) -> Moment? { @entry(car, hour(0)).heard_at }

test "the lists name a variant's cars in the order that they were enrolled" {
  var campaign = Campaign.new()
  for variant in ["van", "bus"] { campaign.add_variant(variant, large_plan(100, 75)) }
  for (car, variant) in [("C", "van"), ("D", "bus"), ("A", "van"), ("B", "van")] {
    campaign.enroll(car, variant, "city")
    campaign.set_consent(car, true)
  }

  expect campaign.ask("A") == offered(1)
  campaign.report_install("A", 1, :installed, hour(10))
  expect campaign.heard_at("A") == hour(10)
  campaign.deliver("A", 18, 20)
  expect campaign.ask("B", 30) == offered(1)
  if each(false, true) { campaign = Campaign.load(campaign.save()) }
  campaign.report_install("A", 1, :installed, hour(50))
  for dated in [18, 15] { campaign.deliver("A", dated, 50) }
  expect not campaign.entry("A", hour(56)).is_missing

  c = Entry {
    car: "C",
    variant: "van",
    segment: "city",
    standing: :waiting,
    wave: none,
    last_offer: none,
    heard_at: none,
    is_missing: false,
  }

  b = Entry { ..c, car: "B", standing: :offered, wave: 0, last_offer: 1, heard_at: hour(30) }
  a = Entry { ..b, car: "A", standing: :silent, heard_at: hour(20), is_missing: true }
  expect campaign.entries("van", :all_cars, hour(57)) == [c, a, b]
  expect campaign.entries("van", :missing, hour(57)) == [a]
  expect campaign.entries("van", :standing(:offered), hour(57)) == [b]
  expect campaign.entries("car", :all_cars, hour(57)) fails :unknown_variant
  expect campaign.ask("A", 58) == :defer(:already_updated)
  expect campaign.entry("A", hour(58)) == Entry { ..a, heard_at: hour(58), is_missing: false }
}

// Returns how many of variant "a"'s exposed cars are missing and of how many, and then the same of
// its waiting cars.
fn Campaign.sides(self, at: Int) -> (Int, Int, Int, Int) {
  Sides { exposed, waiting } = @status("a", hour(at)).sides
  (exposed.missing, exposed.cars, waiting.missing, waiting.cars)
}

fn watchful_plan(usual_share: u16 = 5) -> Plan {
  Plan { ..large_plan(100, 75), missing: MissingAllowance { percent: 150, spare: 4, usual_share } }
}

test "a usual share over 100 is refused" {
  var campaign = Campaign.new()
  expect campaign.add_variant("a", watchful_plan(each(101, 65_535))) fails :bad_share
  campaign.add_variant("a", watchful_plan(each(0, 100)))
}

fn lapsing_plan(offer_life: Duration? = 72h) -> Plan {
  Plan {
    waves: [Wave { cap: 2, healthy_needed: 2 }],
    observation: 48h,
    max_silence: 36h,
    reserve: 24h,
    faults: Allowance { percent: 300, spare: 4 },
    failed_installs: Allowance { percent: 2, spare: 2 },
    offer_life,
  }
}

// At hour 0, "A" and "B" have got offers, and "A" has installed. "C" is waiting. Before that, "B"
// has sent a healthy report with the date `first_report`, if there is one.
fn three_cars(plan: Plan = lapsing_plan(), first_report: Int? = none) -> Campaign {
  var campaign = Campaign.new()
  campaign.add_variant("a", plan)
  for car in ["A", "B", "C"] {
    campaign.enroll(car, "a", "city")
    campaign.set_consent(car, true)
  }

  if first_report is some(dated) { campaign.deliver_old("B", dated, 0) }
  for car in ["A", "B"] { expect campaign.ask(car) == first_offer(plan) }

  campaign.report_install("A", 1, :installed, hour(0))
  campaign
}

test "an offer life has to be positive" {
  var campaign = Campaign.new()
  expect campaign.add_variant("a", lapsing_plan(each(-1h, 0s))) fails :bad_duration
  campaign.add_variant("a", lapsing_plan(1us))
}

// A campaign in which "A" reports healthy every 24 hours, before anything else in that hour. Each
// test that uses one runs twice, the second time with a save and a load after every call.
data Scene { campaign: Campaign, restarts: Bool, next_report: Int = 24 }

fn Scene.new(take campaign: Campaign) -> Scene { Scene { campaign, restarts: each(false, true) } }

fn Scene.restart(edit self) {
  if @restarts { @campaign = Campaign.load(@campaign.save()) }
}

// Returns the campaign, ready for a call at this hour.
fn Scene.at(edit self, now: Int) -> edit Campaign fails Problem {
  @restart()
  while @next_report <= now {
    @campaign.hear("A", @next_report)
    @next_report += 24
    @restart()
  }

  @campaign
}

fn Scene.ask(edit self, car: Str, at: Int) -> Answer { @at(at).ask(car, at) }

// "B" reports from its old software.
fn Scene.report(edit self, taken: Int, at: Int, health: Health = :healthy) -> ignorable Halt? {
  report = HealthReport { taken_at: hour(taken), runs_update: false, health }
  @at(at).report_health("B", report, hour(at))
}

// The server hears what became of an offer to "B".
fn Scene.result(edit self, outcome: Outcome, at: Int, offer: Int = 1) -> ignorable Halt? {
  @at(at).report_install("B", offer, outcome, hour(at))
}

fn Scene.baseline(edit self, at: Int) -> Exposure { @at(at).status("a", hour(at)).baseline }

fn Scene.review(edit self, at: Int) -> List<Verdict> { @at(at).review(hour(at)) }

test "an order that's refused changes nothing, and isn't logged" {
  var campaign = fleet()
  campaign.install(["a0"])
  _ = campaign.halt("a", "Omar", hour(0))
  before = campaign.save()
  expect campaign.halt("b", " ", hour(1)) fails :empty_name
  expect campaign.halt("c", "Ines", hour(1)) fails :unknown_variant
  expect campaign.resume("a", 2, "Ines", hour(1)) fails :stale_order
  expect campaign.resume("b", 0, "Ines", hour(1)) fails :not_halted
  expect campaign.raise_cap("a", 0, 3, "Ines", hour(1)) fails :cap_too_low
  expect campaign.allow_retry("a0", "Ines", hour(1)) fails :not_failed
  expect campaign.save() == before
}
