// Plays random campaigns on the library and on the model. Neither is told what the other said.

import random
import ./model { Model, ModelCar, Report, hour, max_silence, observation }
import /core/car { HealthReport, Outcome, Standing }
import /core/condition { Health }
import /core/plan { Allowance, MissingAllowance, Plan, Wave }
import /core/rollout { Cause }
import /waveplan { Campaign, Halt, Verdict, Widening }

const first_cars = 7
const most_cars = 9
const segments: List<Text> = ["city", "city", "city", "farm", "farm", "arctic"]

// These are out of order, so that a snapshot which sorted them would mix their cars up.
const variants: List<Text> = ["b", "a"]

// `trouble` is how many times likelier a fault or a rollback is than in a calm campaign. `sent` has
// every health report so far, with its car's position, so that they can be delivered again. A car
// whose position is in `parked` makes no check-in and no new report.
data Fleet {
  variant: Text,
  model: Model,
  trouble: Int,
  sent: List<(Int, Report)> = [],
  parked: Set<Int> = Set(),
}

fn Fleet.park_or_wake(edit self, edit rng: random.Rng) {
  for at in 0..@model.cars.size {
    if rng.below(8) == 0 { _ = @parked.swap_remove(at) }
    if rng.below(12) == 0 { @parked.add(at) }
  }
}

fn Fleet.enroll(edit self, edit campaign: Campaign, edit rng: random.Rng) {
  segment = segments[rng.below(segments.size)]
  campaign.enroll("{@variant}{@model.cars.size}", @variant, segment)
  @model.cars.push(ModelCar { segment })
}

fn Fleet.set_consent(edit self, edit campaign: Campaign, at: Int, has_consent: Bool) {
  campaign.set_consent("{@variant}{at}", has_consent)
  @model.cars[at].has_consent = has_consent
}

fn Fleet.new_report(self, at: Int, is_odd: Bool, now: Int, edit rng: random.Rng) -> Report {
  dated = if is_odd { now + rng.below(41) - 20 } else { now }
  runs_update = @model.cars[at].is_running != (rng.below(60) < @trouble)
  health: Health = match rng.below(80) / @trouble {
    0 => :critical
    1..=2 => :fault
    else => :healthy
  }

  Report { dated, runs_update, health }
}

fn Fleet.deliver(edit self, edit campaign: Campaign, at: Int, report: Report, now: Int) -> Halt? {
  @model.report_health(at, report, now)
  sent = HealthReport {
    taken_at: hour(report.dated),
    runs_update: report.runs_update,
    health: report.health,
  }

  campaign.report_health("{@variant}{at}", sent, hour(now))
}

// If there are places enough for every segment, no car is refused its segment's first. This doesn't
// go by the model, which could share a mistake about sizes.
fn Fleet.check_reserve(self, campaign: Campaign, refused: Str, now: Int) {
  status = campaign.status(@variant, hour(now))
  cars = campaign.entries(@variant, :all_cars, hour(now))
  segment = campaign.entry(refused, hour(now)).segment
  limits = status.limits else panic("the release reserves no places")
  expect limits.cap < Set.of(cars.map(car => car.segment)).size
    or cars.any(car => car.segment == segment and car.wave == status.wave)
}

// Makes one call about one variant. Most are ordinary, so that waves pass, and the rest are odd.
fn Fleet.step(edit self, edit campaign: Campaign, now: Int, edit rng: random.Rng) {
  at = rng.below(@model.cars.size)
  name = "{@variant}{at}"
  is_odd = rng.below(12) == 0
  known = @model.halts.size
  var halt: Halt? = none
  match rng.below(20) {
    0..=3 if not @parked.has(at) => {
      answer = campaign.check_in(name, hour(now))
      if answer == :defer(:places_reserved) { @check_reserve(campaign, name, now) }
      expect answer == @model.check_in(at, now)
    }
    4 => @set_consent(edit campaign, at, not is_odd)
    5..=7 if @model.cars[at].offers > 0 => {
      offer = 1 + rng.below(@model.cars[at].offers)
      outcome: Outcome = if is_odd {
        :failed
      } else if rng.below(3) == 0 {
        :dropped
      } else {
        :installed
      }

      halt = campaign.report_install(name, offer, outcome, hour(now))
      @model.report_install(at, offer, outcome, now)
    }
    8 if @model.is_halted => {
      expect campaign.resume(@variant, known - 1, "Ines", hour(now)) fails :stale_order
      halt = campaign.resume(@variant, known, "Ines", hour(now))
      @model.resume(now)
    }
    9 if is_odd => {
      halt = campaign.halt(@variant, "Omar", hour(now))
      @model.stop(:ordered)
    }
    10 if is_odd and @model.wave < @model.waves.size => {
      cap = @model.waves[@model.wave].cap + 1
      campaign.raise_cap(@variant, @model.wave, cap, "Ines", hour(now))
      @model.raise_cap(cap)
    }
    11 if @model.cars[at].is_barred => {
      campaign.allow_retry(name, "Ines", hour(now))
      @model.allow_retry(at)
    }
    12 if (is_odd or @parked.has(at)) and not @sent.is_empty() => {
      (sender, report) = @sent[rng.below(@sent.size)]
      halt = @deliver(edit campaign, sender, report, now)
    }
    13 if is_odd and @model.cars.size < most_cars => @enroll(edit campaign, edit rng)
    _ if @parked.has(at) => {}
    else => {
      report = @new_report(at, is_odd, now, edit rng)
      @sent.push((at, report))
      halt = @deliver(edit campaign, at, report, now)
    }
  }

  expect campaign.entry(name, hour(now)) == @model.entry(@variant, at, now)
  expect halt
    == if @model.halts.size == known {
      none
    } else {
      Halt { variant: @variant, number: known + 1, cause: @model.halts[known] }
    }
}

fn Fleet.check_lists(self, campaign: Campaign, now: Int) {
  cars = List.filled_by(@model.cars.size, at => @model.entry(@variant, at, now))
  standing = Standing.all[now % Standing.all.size]
  expect campaign.entries(@variant, :all_cars, hour(now)) == cars
  expect campaign.entries(@variant, :missing, hour(now)) == cars.filter(car => car.is_missing)
  expect campaign.entries(@variant, :standing(standing), hour(now))
    == cars.filter(car => car.standing == standing)
}

fn any_allowance(edit rng: random.Rng) -> Allowance {
  Allowance { percent: u16(25 * rng.below(9)), spare: u32(rng.below(3)) }
}

fn any_missing_allowance(edit rng: random.Rng) -> MissingAllowance? {
  if rng.below(5) == 0 { return none }
  usual_share = u16(rng.below(4) * rng.below(8))
  MissingAllowance { percent: u16(50 * rng.below(9)), spare: u32(rng.below(2)), usual_share }
}

fn Fleet.review(edit self, now: Int) -> Verdict? {
  if @model.judge_missing(now) {
    return :halt(Halt { variant: @variant, number: @model.halts.size, cause: :missing_cars })
  }

  if @model.widen(now) { :widen(Widening { variant: @variant, wave: @model.wave }) } else { none }
}

fn Fleet.new(
  edit campaign: Campaign,
  variant: Str,
  trouble: Int,
  has_parking: Bool,
  offer_life: Int?,
  edit rng: random.Rng,
) -> Fleet {
  model = Model {
    waves: [
      Wave { cap: 2 + rng.below(3), healthy_needed: 1 },
      Wave { cap: 3 + rng.below(3), healthy_needed: 2 },
    ],
    faults: any_allowance(edit rng),
    failed_installs: any_allowance(edit rng),
    missing: if has_parking { any_missing_allowance(edit rng) } else { none },
    reserve: 1 + rng.below(6),
    offer_life,
  }

  campaign.add_variant(variant, Plan {
    waves: model.waves,
    observation: 1h * observation,
    max_silence: 1h * max_silence,
    reserve: 1h * model.reserve,
    faults: model.faults,
    failed_installs: model.failed_installs,
    missing: model.missing,
    offer_life: offer_life.map(hours => 1h * hours),
  })

  var fleet = Fleet { variant, model, trouble }
  for at in 0..first_cars {
    fleet.enroll(edit campaign, edit rng)
    fleet.set_consent(edit campaign, at, true)
  }

  fleet
}

// Returns how each variant ended.
fn play(
  seed: u64,
  trouble: Int,
  has_parking: Bool = false,
  offer_life: Int? = none,
) -> List<Model> {
  var campaign = Campaign.new(), fleets = List<Fleet>(), rng = random.new(seed)
  for variant in variants {
    fleets.push(Fleet.new(edit campaign, variant, trouble, has_parking, offer_life, edit rng))
  }

  for now in 0..60 {
    var verdicts = List<Verdict>()
    for at, edit fleet in fleets {
      other = campaign.status(variants[1 - at], hour(now))
      if has_parking { fleet.park_or_wake(edit rng) }
      for _ in 0..10 { fleet.step(edit campaign, now, edit rng) }
      expect campaign.status(variants[1 - at], hour(now)) == other
      expect campaign.status(fleet.variant, hour(now)) == fleet.model.status(now)
      fleet.check_lists(campaign, now)
      if fleet.review(now) is some(verdict) { verdicts.push(verdict) }
    }

    expect campaign.review(hour(now)) == verdicts
    if now % 8 == 0 { campaign = Campaign.load(campaign.save()) }
  }

  fleets.map(fleet => fleet.model)
}

test "the library agrees with the model, in campaigns that often reach the release" {
  set_time_limit(120s)
  var released = 0
  for seed in 0..300 {
    released += play(u64(seed), 1).count(model => model.wave == 2)
  }

  expect 100 < released < 600
}

test "the library agrees with the model, in campaigns that often halt for each cause" {
  set_time_limit(120s)
  var halts = List<Cause>()
  for seed in 0..200 {
    for model in play(u64(seed), 4) { halts.extend(model.halts) }
  }

  // The next test has the halts for missing cars.
  for cause in Cause.all {
    if cause != :missing_cars { expect halts.count(each => each == cause) >= 100 }
  }
}

test "the library agrees with the model, in campaigns whose cars often go missing" {
  set_time_limit(120s)
  var left_out = 0, halts = 0
  for seed in 0..200 {
    for model in play(u64(seed), 1 + seed % 3, true) {
      left_out += model.cars.count(car => car.has_tried and not car.leavings.is_empty())
      halts += model.halts.count(cause => cause == :missing_cars)
    }
  }

  expect left_out >= 100 and halts >= 100
}

test "the library agrees with the model, in campaigns whose offers often lapse" {
  set_time_limit(120s)
  var outlived = 0, lapsed = 0, regained = 0
  for seed in 0..200 {
    for model in play(u64(seed), 1 + seed % 3, seed % 2 == 0, 1 + seed % 5) {
      outlived += model.cars.count(car => not car.outlived.is_empty())
      lapsed += model.cars.sum(car => car.lapsed.size)
      regained += model.cars.count(car => car.lapsed.has(car.offers) and car.wave is not none)
    }
  }

  expect outlived >= 200 and lapsed >= 200 and regained >= 50
}

// `stet test --for` tries new campaigns here.
test "the library agrees with the model, in any campaign" (
  seed: u64,
  trouble: u8,
  has_parking: Bool,
  offer_life: u8?,
) {
  _ = play(seed, 1 + trouble % 8, has_parking, offer_life.map(hours => 1 + Int(hours) % 8))
}
