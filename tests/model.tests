// Plays random campaigns against a plain model, which is written from NOTES.md and sees only the
// library's answers. Times are whole hours.

import random
import /core/car { Health, HealthReport, Outcome }
import /core/plan { Allowance, Plan, Wave }
import /core/rollout { Answer }
import /waveplan { Campaign, Halt }

const observation = 4
const max_silence = 3
const cars_each = 7
const variants: List<Text> = ["a", "b"]

data ModelCar {
  has_consent: Bool = true,
  offers: Int = 0,
  wave: Int? = none,
  has_tried: Bool = false,
  is_running: Bool = false,
  is_barred: Bool = false,
  is_spoiled: Bool = false,
  has_failed: Bool = false,
  // How near the update it was at each critical fault: 1 if offered, 2 if failed, 3 if running it.
  criticals: List<Int> = [],
  is_unwell: Bool = false,
  // The hour of its install, and of each later healthy report.
  vouched: List<Int> = [],
  // The date and the arrival of each report that arrived before its date.
  early: List<(Int, Int)> = [],
}

data Model { waves: List<Wave>, cars: List<ModelCar>, wave: Int = 0, halt: Int? = none }

fn ModelCar.install(edit self, now: Int) {
  if not @is_running { @vouched = [now] }
  @has_tried = true
  @is_running = true
  @is_barred = false
}

fn ModelCar.break_down(edit self) {
  self = ModelCar {
    ..self,
    has_tried: true,
    is_running: false,
    is_barred: true,
    is_spoiled: true,
    has_failed: true,
  }
}

// The first hour of its latest unbroken run of healthy reports.
fn ModelCar.run_start(self) -> Int {
  var first = @vouched[@vouched.size - 1]
  for earlier in @vouched.reversed() {
    if first - earlier > max_silence { break }
    first = earlier
  }

  first
}

fn ModelCar.is_success(self, now: Int) -> Bool {
  if not @is_running or @is_spoiled { return false }
  last = @vouched[@vouched.size - 1]
  now - last <= max_silence and last - @run_start() >= observation
}

fn Model.check_in(edit self, at: Int) -> Answer {
  car = @cars[at]
  if car.is_running { return :defer(:already_updated) }
  if car.is_barred { return :defer(:install_failed) }
  if @halt is not none { return :defer(:halted) }
  if not car.has_consent { return :defer(:no_consent) }
  if car.wave is not none { return :offer(car.offers) }
  if @wave < @waves.size {
    if car.is_unwell { return :defer(:has_fault) }
    if @cars.count(each => each.wave == @wave) == @waves[@wave].cap { return :defer(:wave_full) }
  }

  @cars[at].wave = @wave
  @cars[at].offers += 1
  :offer(@cars[at].offers)
}

fn ModelCar.report_install(edit self, offer: Int, outcome: Outcome, now: Int) {
  is_latest = offer == @offers
  if outcome == :installed { @install(now) }
  if outcome == :failed and (is_latest or not @has_failed) { @break_down() }
  if outcome == :dropped and is_latest and not @has_tried { @wave = none }
}

// The hour at which a report with this date counts as taken.
fn ModelCar.believed(self, dated: Int) -> Int {
  if @early.all(((date, _)) => dated < date) { return dated }
  if @early.all(((date, _)) => dated > date) { return dated }
  @early.map(((date, arrival)) => dated - (date - arrival)).min() else panic("one was early")
}

// Returns whether the report has to halt the variant for a critical fault.
fn ModelCar.report_health(
  edit self,
  dated: Int,
  runs_update: Bool,
  health: Health,
  now: Int,
) -> Bool {
  if runs_update { @install(now) }
  if dated > now { @early.push((dated, now)) }
  taken = @believed(dated)
  if @is_running {
    last = @vouched[@vouched.size - 1]
    if not runs_update and min(dated, now) > @run_start() { @break_down() }
    if runs_update and health == :healthy and taken > last { @vouched.push(taken) }
  }

  if runs_update and health != :healthy { @is_spoiled = true }
  @is_unwell = health != :healthy
  if health != :critical or (@wave is none and not @has_tried) { return false }
  stage = if runs_update { 3 } else if @has_tried and not @is_running { 2 } else { 1 }
  is_first = @criticals.all(earlier => earlier < stage)
  @criticals.push(stage)
  @is_spoiled = true
  is_first
}

fn Model.widen(edit self, now: Int) -> Bool {
  if @halt is not none or @wave == @waves.size { return false }
  successes = @cars.count(car => car.wave == @wave and car.is_success(now))
  if successes < @waves[@wave].healthy_needed { return false }
  @wave += 1
  true
}

fn hour(number: Int) -> Moment { Moment.epoch() + 1h * number }

// Makes one call about one variant. Most are ordinary, so that waves pass, and the rest are odd.
fn step(edit campaign: Campaign, edit model: Model, variant: Str, now: Int, edit rng: random.Rng) {
  at = rng.below(cars_each)
  name = "{variant}{at}"
  is_odd = rng.below(12) == 0
  var halt: Halt? = none
  match rng.below(20) {
    0..=3 => expect campaign.check_in(name, hour(now)) == model.check_in(at)
    4 => {
      campaign.set_consent(name, not is_odd)
      model.cars[at].has_consent = not is_odd
    }
    5..=7 if model.cars[at].offers > 0 => {
      offer = 1 + rng.below(model.cars[at].offers)
      outcome: Outcome = if is_odd {
        :failed
      } else if rng.below(3) == 0 {
        :dropped
      } else {
        :installed
      }

      halt = campaign.report_install(name, offer, outcome, hour(now))
      model.cars[at].report_install(offer, outcome, now)
    }
    8 if model.halt is some(number) => {
      expect campaign.resume(variant, number - 1, "Ines", hour(now)) fails :stale_order
      halt = campaign.resume(variant, number, "Ines", hour(now))
      model.halt = none
    }
    9 if is_odd => halt = campaign.halt(variant, "Omar", hour(now))
    10 if is_odd and model.wave < model.waves.size => {
      model.waves[model.wave].cap += 1
      campaign.raise_cap(variant, model.wave, model.waves[model.wave].cap, "Ines", hour(now))
    }
    11 if model.cars[at].is_barred => {
      campaign.allow_retry(name, "Ines", hour(now))
      model.cars[at].is_barred = false
      if model.cars[at].wave is not none { model.cars[at].offers += 1 }
    }
    else => {
      dated = if is_odd { now + rng.below(41) - 20 } else { now }
      runs_update = model.cars[at].is_running != (rng.below(60) == 0)
      health: Health = match rng.below(80) {
        0 => :critical
        1..=2 => :fault
        else => :healthy
      }

      report = HealthReport { taken_at: hour(dated), runs_update, health }
      halt = campaign.report_health(name, report, hour(now))
      is_critical = model.cars[at].report_health(dated, runs_update, health, now)
      expect (halt?.cause == :critical_fault) == is_critical
    }
  }

  // The model takes the library's word for when there are too many faults or failures.
  if halt is some(news) {
    expect news.variant == variant
    model.halt = news.number
  }
}

// Returns how many variants reached the release.
fn play(seed: u64) -> Int {
  allowance = Allowance { percent: 50, spare: 1 }
  plan = Plan {
    waves: [Wave { cap: 2, healthy_needed: 1 }, Wave { cap: 3, healthy_needed: 2 }],
    observation: 1h * observation,
    max_silence: 1h * max_silence,
    reserve: 1h,
    faults: allowance,
    failed_installs: allowance,
  }

  var campaign = Campaign.new(), models = List<Model>(), rng = random.new(seed)
  for variant in variants {
    campaign.add_variant(variant, plan)
    models.push(Model { waves: plan.waves, cars: List.filled(cars_each, ModelCar {}) })
    for at in 0..cars_each {
      campaign.enroll("{variant}{at}", variant, "")
      campaign.set_consent("{variant}{at}", true)
    }
  }

  for now in 0..40 {
    var widened = List<(Text, Int)>()
    for at, variant in variants {
      other = campaign.status(variants[1 - at], hour(now))
      for _ in 0..10 { step(edit campaign, edit models[at], variant, now, edit rng) }
      expect campaign.status(variants[1 - at], hour(now)) == other
      if models[at].widen(now) { widened.push((variant, models[at].wave)) }
    }

    expect campaign.review(hour(now)).map(each => (each.variant, each.wave)) == widened
    if now % 8 == 0 { campaign = Campaign.load(campaign.save()) }
  }

  models.count(model => model.wave == 2)
}

test "the library agrees with the model, in campaigns that often reach the release" {
  var released = 0
  for seed in 0..300 { released += play(u64(seed)) }
  expect 100 < released < 600
}
