// A plain model of one variant, which is written from README.md and NOTES.md, and shares no
// logic with the library. It keeps histories where the library keeps totals. Times are whole hours.

import /core/car { Outcome, Standing }
import /core/condition { Health }
import /core/entry as listed
import /core/evidence { Exposure }
import /core/plan { Allowance, MissingAllowance, Wave }
import /core/rollout { Answer, Cause, Offer }
import /core/sides { Side, Sides }
import /core/status { Census, Status }

pub const observation = 4
pub const max_silence = 3

pub fn hour(number: Int) -> Moment { Moment.epoch() + 1h * number }

// A stretch for which a car is watched, on one side of the comparison.
pub data Spell { watched_until: Int? = none, fault_at: Int? = none }

pub data ModelCar {
  segment: Text,
  has_consent: Bool = false,
  offers: Int = 0,
  // The offer that a check-in last gave it, unless it has dropped that.
  given: Int? = none,
  // The hour at which each offer that can lapse ends, by its number.
  ends: Map<Int, Int> = Map(),
  // The offers that were seen to have outlived that hour, unused.
  outlived: List<Int> = [],
  // Those whose places were taken back, each with the wave that it was in.
  lapsed: Map<Int, Int> = Map(),
  // The hour of each drop or report that freed its place.
  freeings: List<Int> = [],
  wave: Int? = none,
  has_tried: Bool = false,
  is_running: Bool = false,
  is_barred: Bool = false,
  is_spoiled: Bool = false,
  has_failed: Bool = false,
  // How near the update it was at each critical fault: 1 if offered, 2 if failed, 3 if running it.
  criticals: List<Int> = [],
  // Its latest offer, at each critical fault that it had while it was waiting.
  waiting_criticals: List<Int> = [],
  // What it has reported since the last healthy report that was its newest.
  complaints: List<Health> = [],
  // It reported a fault while it was waiting, and nothing healthy since.
  has_old_fault: Bool = false,
  // The hour at which each report counts as taken.
  heard: List<Int> = [],
  // The hour of its install, and of each later healthy report.
  vouched: List<Int> = [],
  // The hour of its install, and the date of each report from it that was then the car's newest.
  seen_updated: List<Int> = [],
  // The number of its latest offer, when it was last installed and at each rollback.
  installed_under: Int = 0,
  rollbacks: List<Int> = [],
  // The date and the arrival of each report that arrived before its date.
  early: List<(Int, Int)> = [],
  // How many of those no longer count, since all their dates had passed when another came.
  forgiven: Int = 0,
  // The offer that each result, installed or failed, was for.
  results: List<Int> = [],
  // The server's hour, each time that it heard from the car.
  contacts: List<Int> = [],
  // How often it had been heard at each dropped offer, and each time that it was left out.
  drops: List<Int> = [],
  leavings: List<Int> = [],
  waiting: Spell = Spell {},
  updated: Spell = Spell {},
}

// What one report added to the comparison.
pub data Entry { is_updated: Bool, is_fault: Bool, hours: Int }

pub data Model {
  waves: List<Wave>,
  faults: Allowance,
  failed_installs: Allowance,
  missing: MissingAllowance?,
  reserve: Int,
  offer_life: Int?,
  cars: List<ModelCar> = [],
  wave: Int = 0,
  // The hour of each request for a new place, since the time for reserving them started again.
  requests: List<Int> = [],
  // The cause of every halt so far.
  halts: List<Cause> = [],
  is_halted: Bool = false,
  entries: List<Entry> = [],
  // What there was when each count last started again.
  old_entries: Int = 0,
  old_tries: Int = 0,
  old_failures: Int = 0,
}

fn ModelCar.install(edit self, now: Int) {
  if @is_running { return }
  @vouched = [now]
  @seen_updated = [now]
  @installed_under = @offers
  @updated.watched_until = if @has_old_fault { none } else { now }
  @has_tried = true
  @is_running = true
  @is_barred = false
}

fn ModelCar.break_down(edit self) {
  self = ModelCar {
    ..self,
    has_tried: true,
    is_running: false,
    is_barred: true,
    is_spoiled: true,
    has_failed: true,
  }
}

fn ModelCar.latest_offer(self) -> Answer {
  :offer(Offer { number: @offers, ends_at: @ends.get(@offers).map(end => hour(end)) })
}

fn ModelCar.look_at_clock(edit self, now: Int) {
  if @has_tried or @wave is none { return }
  if @ends.get(@offers) is some(end) and end < now { @outlived.push(@offers) }
}

fn ModelCar.lose_place(edit self, freed_at: Int) {
  if @outlived.has(@offers) and @wave is some(wave) { @lapsed[@offers] = wave }
  @freeings.push(freed_at)
  if @waiting.fault_at is none { @waiting = Spell {} }
  @wave = none
}

// The first hour of its latest unbroken run of healthy reports.
fn ModelCar.run_start(self) -> Int {
  var first = @vouched[@vouched.size - 1]
  for earlier in @vouched.reversed() {
    if first - earlier > max_silence { break }
    first = earlier
  }

  first
}

fn ModelCar.standing(self, now: Int) -> Standing {
  if not @has_tried {
    return if @wave is none { :waiting } else { :offered }
  }

  if not @is_running { return :failed }
  if @is_spoiled { return :faulty }
  last = @vouched[@vouched.size - 1]
  if now - last > max_silence { return :silent }
  if last - @run_start() >= observation { :healthy } else { :observing }
}

fn ModelCar.is_missing(self, now: Int) -> Bool {
  @contacts.last() is some(last) and last + max_silence < now
}

fn ModelCar.is_exposed(self) -> Bool {
  @has_tried or @wave is not none or @drops.has(@contacts.size)
}

// The hour at which a report with this date counts as taken.
fn ModelCar.believed(self, dated: Int) -> Int {
  if @early.all(((date, _)) => dated < date) { return dated }
  if @early.all(((date, _)) => dated > date) { return dated }
  leads = @early[@forgiven..].map(((date, arrival)) => date - arrival)
  dated - (leads.max() else panic("one was early"))
}

fn ModelCar.was_waiting(self, taken: Int) -> Bool {
  @wave is none and not @has_tried and @freeings.all(freed => freed < taken)
}

// Returns whether this critical fault has to halt the variant.
fn ModelCar.note_critical(edit self, runs_update: Bool) -> Bool {
  stage = if runs_update { 3 } else if @has_tried and not @is_running { 2 } else { 1 }
  is_first = @criticals.all(earlier => earlier < stage)
  @criticals.push(stage)
  @is_spoiled = true
  is_first
}

fn Spell.hear(edit self, taken: Int, is_fault: Bool, is_updated: Bool) -> Entry? {
  if @fault_at is not none or (is_fault and @watched_until is none) { return none }
  from = @watched_until else taken
  @watched_until = max(from, taken)
  if is_fault { @fault_at = taken }
  hours = max(taken - from, 0)
  Entry { is_updated, is_fault, hours: if is_updated { min(hours, max_silence) } else { hours } }
}

fn added_up(entries: [Entry], is_updated: Bool) -> Exposure {
  side = entries.filter(entry => entry.is_updated == is_updated)
  Exposure {
    faults: u32(side.count(entry => entry.is_fault)),
    seconds: 3600 * side.sum(entry => entry.hours),
  }
}

fn Model.updated(self) -> Exposure { added_up(@entries[@old_entries..], true) }

fn Model.baseline(self) -> Exposure {
  recent = added_up(@entries[@old_entries..], false)
  if recent.seconds < @updated().seconds { added_up(@entries, false) } else { recent }
}

fn Model.tries(self) -> Int { @cars.count(car => car.has_tried) - @old_tries }

fn Model.failures(self) -> Int { @cars.count(car => car.has_failed) - @old_failures }

fn Model.restart_installs(edit self) {
  @old_tries += @tries()
  @old_failures += @failures()
}

fn Model.side(self, is_exposed: Bool, now: Int) -> Side {
  cars = @cars
    .filter(car => not car.contacts.is_empty() and not car.leavings.has(car.contacts.size))
    .filter(car => car.is_exposed() == is_exposed)
  Side { cars: cars.size, missing: cars.count(car => car.is_missing(now)) }
}

fn Model.start_again(edit self, now: Int) {
  for edit car in @cars {
    if not car.is_exposed() or car.is_missing(now) { car.leavings.push(car.contacts.size) }
  }
}

pub fn Model.stop(edit self, cause: Cause) {
  is_still_critical = @is_halted and @halts.last() == :critical_fault
  @halts.push(if is_still_critical { :critical_fault } else { cause })
  @is_halted = true
}

fn Model.judge(edit self) {
  if @is_halted { return }
  updated = @updated()
  baseline = @baseline()
  seconds = max(baseline.seconds, 20 * observation * 3600)
  excused = Int(@faults.percent) * baseline.faults * updated.seconds / (100 * seconds)
  if updated.faults > excused + @faults.spare {
    @stop(:excess_faults)
  } else if @failures() > @tries() * @failed_installs.percent / 100 + @failed_installs.spare {
    @stop(:failed_installs)
  }
}

// Returns whether it halted.
pub fn Model.judge_missing(edit self, now: Int) -> Bool {
  allowance = @missing else return false
  exposed = @side(true, now)
  waiting = @side(false, now)

  // The normal share is `part` in `whole`.
  var part = Int(waiting.missing), whole = max(waiting.cars, 20)
  if allowance.usual_share * whole > part * 100 {
    part = allowance.usual_share
    whole = 100
  }

  allowed = allowance.spare + allowance.percent * exposed.cars * part / (100 * whole)
  if @is_halted or exposed.missing <= allowed { return false }
  @stop(:missing_cars)
  true
}

fn Model.taken(self) -> Int { @cars.count(car => car.wave == @wave) }

// How many of the wave's places are kept for a segment.
fn Model.share(self, segment: Str) -> Int {
  eligible = @cars.filter(
    car => car.wave == @wave
      or (car.wave is none and not car.is_running and not car.is_barred)
      or (not car.has_tried and car.ends.has(car.offers))
  )
  names = Set.of(@cars.map(car => car.segment)).keys()
  sizes = names.map(name => eligible.count(car => car.segment == name))
  at = names.find_where(name => name == segment) else panic("a car is in it")
  cap = @waves[@wave].cap
  if cap >= eligible.size { return sizes[at] }

  // The cars that compete for the other places stand in a line, with the places spread along it.
  sure = sizes.map(size => if size > 0 and cap >= sizes.count(each => each > 0) { 1 } else { 0 })
  places = cap - sure.sum()
  line = eligible.size - sure.sum()
  start = sizes[..at].sum() - sure[..at].sum()
  end = start + sizes[at] - sure[at]
  sure[at] + places * end / line - places * start / line
}

pub fn Model.check_in(edit self, at: Int, now: Int) -> Answer {
  @cars[at].contacts.push(now)
  @cars[at].look_at_clock(now)
  car = @cars[at]
  if car.is_running { return :defer(:already_updated) }
  if car.is_barred { return :defer(:install_failed) }
  if @is_halted { return :defer(:halted) }
  if not car.has_consent { return :defer(:no_consent) }
  is_over = not car.has_tried and car.outlived.has(car.offers)
  if is_over and @wave < @waves.size and car.ends.get(car.offers) is some(end) {
    if now <= end + (@offer_life else panic("it gave the end")) { return :defer(:offer_lapsed) }
  }

  is_new = car.wave is none or car.given != car.offers or is_over
  if is_new and car.complaints.has(:critical) { return :defer(:has_fault) }
  if car.wave is not none and not is_over {
    @cars[at].given = car.offers
    return car.latest_offer()
  }

  if @wave < @waves.size and not car.complaints.is_empty() { return :defer(:has_fault) }
  if @wave < @waves.size and car.wave != @wave {
    if @taken() == @waves[@wave].cap { return :defer(:wave_full) }
    @requests.push(now)
    held = @cars.count(each => each.wave == @wave and each.segment == car.segment)
    if now < @requests[0] + @reserve and held >= @share(car.segment) {
      return :defer(:places_reserved)
    }
  }

  @cars[at].wave = @wave
  @cars[at].offers += 1
  @cars[at].given = @cars[at].offers
  if @offer_life is some(life) and @wave < @waves.size and not car.has_tried {
    @cars[at].ends[car.offers + 1] = now + life
  }

  @cars[at].latest_offer()
}

// The car has just turned out to have tried the update.
fn Model.give_place_back(edit self, at: Int) {
  if @cars[at].lapsed.get(@cars[at].offers) == @wave and @taken() < @waves[@wave].cap {
    @cars[at].wave = @wave
  }
}

pub fn Model.report_install(edit self, at: Int, offer: Int, outcome: Outcome, now: Int) {
  edit car = @cars[at]
  had_tried = car.has_tried
  if outcome != :dropped {
    if offer == car.offers and not car.results.has(offer) { car.contacts.push(now) }
    car.results.push(offer)
  }

  is_latest = offer == car.offers and car.wave is not none
  is_undone = car.rollbacks.any(latest => offer <= latest)
  if outcome == :installed and not is_undone and (is_latest or not car.has_failed) {
    car.install(now)
  }

  if outcome == :failed and (is_latest or not car.has_failed) { car.break_down() }
  if outcome == :dropped and car.given == offer { car.given = none }
  if outcome == :dropped and is_latest { car.look_at_clock(now) }
  if outcome == :dropped and is_latest { car.drops.push(car.contacts.size) }
  if outcome == :dropped and is_latest and not car.has_tried { car.lose_place(now) }

  is_blamed = outcome == :failed and offer == car.offers and car.waiting_criticals.has(offer)
  if is_blamed and car.criticals.all(earlier => earlier < 2) {
    car.criticals.push(2)
    @stop(:critical_fault)
  }

  if @cars[at].has_tried and not had_tried { @give_place_back(at) }
  @judge()
}

pub data Report { dated: Int, runs_update: Bool, health: Health }

pub fn Model.report_health(edit self, at: Int, report: Report, now: Int) {
  edit car = @cars[at]
  had_tried = car.has_tried
  if report.dated > now {
    if car.early.all(((date, _)) => date <= now) { car.forgiven = car.early.size }
    car.early.push((report.dated, now))
  }

  taken = car.believed(report.dated)
  is_newest = car.heard.all(earlier => earlier < taken)
  car.heard.push(taken)
  if is_newest { car.contacts.push(now) }
  is_fault = report.health != :healthy
  var entry: Entry? = none
  if report.runs_update {
    if is_newest or not car.has_tried { car.install(now) }
    if not car.is_running {
      car.updated.watched_until = if car.has_old_fault { none } else { now }
    }

    if not is_fault and car.vouched.all(earlier => earlier < taken) { car.vouched.push(taken) }
    if is_newest { car.seen_updated.push(report.dated) }
    if is_fault { car.is_spoiled = true }
    if not car.has_old_fault {
      car.updated.watched_until = car.updated.watched_until else taken
    }

    entry = car.updated.hear(taken, is_fault, true)
  } else if car.was_waiting(taken) and is_newest {
    if is_fault { car.has_old_fault = true }
    if car.waiting.fault_at is some(then) and taken >= then + observation { car.waiting = Spell {} }
    if car.waiting.watched_until is not none or taken >= now - max_silence {
      entry = car.waiting.hear(taken, is_fault, false)
    }
  } else if car.seen_updated.any(seen => seen < min(report.dated, now)) {
    car.rollbacks.push(car.installed_under)
    if car.is_running { car.break_down() }
  }

  if is_fault { car.complaints.push(report.health) }
  if is_newest and not is_fault { car.complaints.clear() }
  if not is_fault { car.has_old_fault = false }
  is_critical = report.health == :critical
  if is_critical and car.was_waiting(taken) { car.waiting_criticals.push(car.offers) }
  must_halt = is_critical and not car.was_waiting(taken) and car.note_critical(report.runs_update)
  is_holding = car.wave is not none and not car.has_tried
  if is_holding and is_newest and car.ends.get(car.offers) is some(end) and end < taken {
    car.look_at_clock(now)
    car.lose_place(taken)
  }

  if car.has_tried and not had_tried { @give_place_back(at) }
  if must_halt { @stop(:critical_fault) }
  if entry is some(added) { @entries.push(added) }
  @judge()
}

pub fn Model.resume(edit self, now: Int) {
  if @halts.last() == :missing_cars { @start_again(now) }
  if @halts.last() == :excess_faults { @old_entries = @entries.size }
  if @halts.last() == :failed_installs { @restart_installs() }
  @is_halted = false
  @requests.clear()
  @judge()
  _ = @judge_missing(now)
}

pub fn Model.raise_cap(edit self, cap: Int) {
  @waves[@wave].cap = cap
  @requests.clear()
}

pub fn Model.allow_retry(edit self, at: Int) {
  @cars[at].is_barred = false
  if @cars[at].wave is not none { @cars[at].offers += 1 }
}

fn Model.successes(self, now: Int) -> Int {
  @cars.count(car => car.wave == @wave and car.standing(now) == :healthy)
}

pub fn Model.widen(edit self, now: Int) -> Bool {
  if @is_halted or @wave == @waves.size { return false }
  if @successes(now) < @waves[@wave].healthy_needed { return false }
  @wave += 1
  @requests.clear()
  @old_entries = @entries.size
  @restart_installs()
  @start_again(now)
  true
}

pub fn Model.status(self, now: Int) -> Status {
  standings = @cars.map(car => car.standing(now))
  Status {
    wave: @wave,
    limits: @waves.get(@wave),
    places_taken: @taken(),
    successes: @successes(now),
    halt: if @is_halted { @halts.last() } else { none },
    last_halt: @halts.size,
    cars: Census {
      waiting: standings.count(each => each == :waiting),
      offered: standings.count(each => each == :offered),
      failed: standings.count(each => each == :failed),
      faulty: standings.count(each => each == :faulty),
      silent: standings.count(each => each == :silent),
      observing: standings.count(each => each == :observing),
      healthy: standings.count(each => each == :healthy),
    },
    updated: @updated(),
    baseline: @baseline(),
    installs_tried: @tries(),
    installs_failed: @failures(),
    sides: Sides { exposed: @side(true, now), waiting: @side(false, now) },
  }
}

// A car's name is its variant's, followed by its position.
pub fn Model.entry(self, variant: Str, at: Int, now: Int) -> listed.Entry {
  car = @cars[at]
  listed.Entry {
    car: "{variant}{at}",
    variant,
    segment: car.segment,
    standing: car.standing(now),
    wave: car.wave,
    last_offer: if car.offers > 0 { car.offers } else { none },
    heard_at: car.contacts.last().map(last => hour(last)),
    is_missing: car.is_missing(now),
  }
}
