// The rollout of one hardware variant. It knows nothing of the others.

part rollout/terms

import bytes { Bytes }
import ./car { Car, HealthReport, Outcome }
import ./evidence { Evidence, Exposure }
import ./plan { Plan, Wave }
import ./problem { Problem }
import ./segments { Segments }
import ./sides { count_missing, count_side, missing_allowed, sides_of }

pub type Deferral =
  | already_updated
  | install_failed
  | halted
  | no_consent
  | has_fault
  | wave_full
  | places_reserved
  | offer_lapsed

// The car's result has to quote the number. An offer with no end to its life never lapses.
pub data Offer { number: Int, ends_at: Moment? }

pub type Answer = offer(Offer) | defer(Deferral)

pub type Cause = ordered | critical_fault | excess_faults | failed_installs | missing_cars

pub type Rollout {
  pub readonly plan: Plan,
  pub readonly cars: List<Car> = [],
  // An index into the plan's waves, or their number in the general release.
  pub readonly wave: Size = 0,
  // How many cars hold a place in that wave.
  pub readonly taken: Size = 0,
  pub readonly halt: Cause? = none,
  // Halts are numbered from 1, and an order to resume has to quote the latest.
  pub readonly last_halt: Size = 0,
  pub readonly evidence: Evidence = Evidence {},
  pub readonly segments: Segments,
}
  // No wave can pass without a car that has been observed for some time.
  claim @plan.observation > 0s and @plan.max_silence > 0s
  claim every wave in @plan.waves { wave.healthy_needed >= 1 }
  claim @wave <= @plan.waves.size
  claim @taken == @cars.count(car => car.offers.wave == @wave)
  claim every car in @cars {
    if car.offers.wave is some(number) { number <= @wave }
  }
  // No wave ever has more cars than its cap.
  // allow(slow-guard): Loading makes one pass over the cars for each wave, and plans have few.
  claim every number, wave in @plan.waves {
    @cars.count(car => car.offers.wave == number) <= wave.cap
  }
  claim every pub method except [widen] { @wave == old @wave }
  claim every pub method except [raise_cap] { @plan == old @plan }
  claim every pub method except [resume] {
    if old @halt is not none { @halt is not none }
  }
  // No count keeps a critical fault, so the halt has to show it until a person lifts that.
  claim every pub method except [resume] {
    if old @halt == :critical_fault { @halt == :critical_fault }
  }
  // Whichever call puts a critical fault on a car's record halts the variant.
  claim every pub method {
    every at, was in old @cars {
      if @cars[at].condition.critical_at != was.condition.critical_at {
        @halt == :critical_fault and @last_halt == old @last_halt + 1
      }
    }
  }
  claim every pub method {
    if (old self).halts_for_trouble() { @halts_for_trouble() }
  }
  claim every pub method {
    if not old @segments.has_old_sizes { not @segments.has_old_sizes }
  }
  // No car is forgotten, and time alone takes no place from one. The three calls that hear from a
  // car have their own claims.
  claim every pub method { @cars.size >= old @cars.size }
  claim every pub method except [check_in, report_install, report_health] {
    every at, was in old @cars {
      was.offers.wave is none or @cars[at].offers.wave == was.offers.wave
    }
  }
  claim every pub method except [check_in, report_install, report_health, allow_retry] {
    every at, was in old @cars { @cars[at].has_same_offer(was) }
  }
  // Only a check-in gives a car an offer.
  claim every pub method except [check_in] {
    every at, was in old @cars {
      if @cars[at].has_open_offer() {
        was.has_open_offer() and @cars[at].offers.latest == was.offers.latest
      }
    }
  }
  // It halts only on an order, or for a cause that's real.
  claim every pub method except [
    report_install,
    report_health,
    resume,
    stop,
    stop_if_cars_are_missing,
  ] {
    if (old self).halts_for_trouble() { @halt == old @halt and @last_halt == old @last_halt }
  }
  // The two that can halt it for missing cars have their own claims, since that needs the time.
  claim every pub method except [stop, stop_if_cars_are_missing, resume] {
    if @last_halt != old @last_halt { @has_grounds_to_halt(old self) }
  }
  claim every pub method except [resume, stop] {
    if @last_halt == old @last_halt { @halt == old @halt }
  }
  claim every pub method except [enroll] { @cars.size == old @cars.size }
  claim every pub method except [report_install, report_health] {
    every at, was in old @cars { @cars[at].has_same_record(was) }
  }
  claim every pub method except [set_consent] {
    every at, was in old @cars { @cars[at].has_consent == was.has_consent }
  }
  // Only a car itself can be heard, and only starting again leaves one out.
  claim every pub method except [check_in, report_install, report_health] {
    every at, was in old @cars { @cars[at].heard_at() == was.heard_at() }
  }
  claim every pub method except [check_in, report_install, report_health, widen, resume] {
    every at, was in old @cars { @cars[at].is_unheard_since(was) }
  }
  // Only reports add to the totals, and only a new wave or a resume takes from them.
  claim every pub method except [report_health, widen, resume] {
    @evidence.has_same_faults(old @evidence)
  }
  claim every pub method except [report_install, report_health, widen, resume] {
    @evidence.has_same_installs(old @evidence)
  }

pub Rollout is Bytes { is_saved = true }

pub fn Rollout.new(plan: Plan) -> Rollout fails Problem {
  claim if succeeds {
    result.halts_for_trouble()
      and not result.segments.has_old_sizes
      and result.wave == 0
      and result.plan == plan
  }

  claim if plan.offer_life is some(life) and life <= 0s { fails }

  if plan.problem() is some(problem) { fail problem }
  Rollout { plan, segments: Segments.new() }
}

// Every wave has passed, and the general release has opened.
fn Rollout.is_released(self) -> Bool { @wave == @plan.waves.size }

// The current wave's cap, and what it takes to pass.
pub fn Rollout.limits(self) -> Wave? {
  if @is_released() { none } else { @plan.waves[@wave] }
}

// The general release is never full.
fn Rollout.is_full(self) -> Bool { @limits() is some(wave) and @taken >= wave.cap }

// Returns the car's position, by which the other methods know it.
pub fn Rollout.enroll(edit self, segment: Str) -> Size {
  claim result == old @cars.size and @cars == old @cars + [Car.new(@cars[result].segment)]

  @cars.push(Car.new(@segments.enroll(segment)))
  @cars.size - 1
}

pub fn Rollout.set_consent(edit self, at: Size, has_consent: Bool) {
  require at < @cars.size
  claim @spares_other_cars(old self, at)

  @cars[at].set_consent(has_consent)
}

// Returns why a car can't have the update now, if it can't.
fn Rollout.deferral(self, car: Car, now: Moment) -> Deferral? {
  if car.installs.latest is :running(_) { return :already_updated }
  if car.installs.latest is :failed { return :install_failed }
  if @halt is not none { return :halted }
  if not car.has_consent { return :no_consent }
  if not @is_released() and car.is_sitting_out(@plan, now) { return :offer_lapsed }
  if car.condition.is_critical() and not car.has_open_offer() { return :has_fault }

  // An offer that's repeated takes no second place.
  if car.offers.wave is not none and not car.has_ended_offer() { return none }
  if @is_released() { return none }

  // It could never count as healthy, so it would waste a place.
  if car.condition.is_unwell() { return :has_fault }
  if @needs_place(car) and @is_full() { return :wave_full }
  none
}

// A new offer has to count toward this wave's cap, even if the car has a place in an earlier one.
fn Rollout.needs_place(self, car: Car) -> Bool {
  car.offers.wave is none or (car.has_ended_offer() and car.offers.wave != @wave)
}

pub fn Rollout.check_in(edit self, at: Size, now: Moment) -> Answer {
  require at < @cars.size
  claim if result is :offer(_) {
    (old @cars[at]).has_consent and old @halt is none and @cars[at].offers.wave is not none
  }

  claim if (old self).owes_offer(at, now) { result is :offer(_) }

  spec was = old @cars[at]

  claim (result == :defer(:offer_lapsed))
    == (@halt is none and was.has_consent and (old self).bars_after_lapse(was, now))

  // Asking never frees a place. It only moves one to this wave, for a new offer after one ended.
  claim @spares_other_cars(old self, at)
  claim was.offers.wave is none
    or @cars[at].offers.wave == was.offers.wave
    or (was.has_outlived_offer(now) and result is :offer(_) and @cars[at].offers.wave == @wave)

  @cars[at].hear(now)
  @cars[at].end_offer_if_due(now)
  if @deferral(@cars[at], now) is some(reason) { return :defer(reason) }
  if @needs_place(@cars[at])
      and @limits() is some(wave)
      and not @segments.admits(@cars[at].segment, wave.cap, @plan.reserve, now) {
    return :defer(:places_reserved)
  }

  life = if @is_released() { none } else { @plan.offer_life }
  var car = @cars[at]
  car.offer(@wave, life.map(length => now + length))
  @store(at, car)
  :offer(Offer { number: @cars[at].offers.latest, ends_at: @cars[at].offers.ends_at() })
}

pub fn Rollout.report_install(edit self, at: Size, offer: Int, outcome: Outcome, now: Moment)
    fails Problem {
  require at < @cars.size
  claim every other, was in old @cars {
    @cars[other].offers.wave == was.offers.wave
      or (other == at
        and outcome == :dropped
        and offer == was.offers.latest
        and was.installs.latest is :untried)
      or (other == at and (old self).owes_place(at, @cars[at]))
  }

  claim if succeeds {
    @has_recorded(old self, at, (old @cars[at]).after_install(offer, outcome, now))
  }

  claim @has_counted_install(old self, at)
  claim if succeeds and outcome == :failed { @cars[at].installs.has_failed }

  if not 1 <= offer <= @cars[at].offers.latest { fail :unknown_offer }
  var car = @cars[at]
  car.report_install(offer, outcome, now)
  if @regains_place(@cars[at], car) { car.take_place_back(@wave) }
  @weigh(at, car)
}

pub fn Rollout.report_health(edit self, at: Size, report: HealthReport, now: Moment) {
  require at < @cars.size
  claim if report.health == :critical and (old @cars[at]).is_first_critical(report) {
    @halt == :critical_fault and @last_halt == old @last_halt + 1
  }

  // The report counts, whichever wave its car is in.
  spec after = (old @cars[at]).after_health(report, old @plan, now)

  claim @has_recorded(old self, at, after.0) and @spares_other_cars(old self, at)
  claim @has_counted_health(old self, after.1, report.runs_update)
  claim @has_counted_install(old self, at)

  // A car that may have started its install in time keeps its place.
  claim @cars[at].offers.wave == old @cars[at].offers.wave
    or (old self).owes_place(at, @cars[at])
    or (not report.runs_update
      and (old @cars[at]).has_unused_offer_at(min(report.taken_at, now))
      and @cars[at].is_waiting()
      and @cars[at].is_just_heard(now))

  // A car's first fault on the update is never missed, unless it had one already.
  claim if report.runs_update and report.health != :healthy {
    (old @cars[at]).condition.has_old_fault()
      or old @cars[at].condition.worst != :healthy
      or @evidence.updated.faults == old @evidence.updated.faults + 1
  }

  // Harm that the update did is never taken for what's normal, where it would excuse more.
  claim if report.runs_update or not (old @cars[at]).is_waiting() {
    @evidence.waiting == old @evidence.waiting
      and @evidence.ever_waiting == old @evidence.ever_waiting
  }

  var car = @cars[at]
  @evidence.add(car.report_health(report, @plan, now), report.runs_update)
  if @regains_place(@cars[at], car) { car.take_place_back(@wave) }
  @weigh(at, car)
}

// A message has just shown that a car tried the update, after its offer lapsed in this wave. It's
// in the wave already, so it may have even a reserved place.
fn Rollout.regains_place(self, before: Car, car: Car) -> Bool {
  before.lapsed_in() == @wave
    and car.installs.latest is :running(_) | :failed
    and not @is_released()
    and not @is_full()
}

// Stores a car as a message has left it, counts any first try or failure, and halts if that calls
// for it.
fn Rollout.weigh(edit self, at: Size, take car: Car) {
  require at < @cars.size
  proved require @has_room_for(at, car)

  before = @cars[at]
  if before.installs.latest is :untried and car.installs.latest is not :untried {
    @evidence.count_try()
  }

  if car.installs.has_failed and not before.installs.has_failed { @evidence.count_failure() }
  is_critical = car.condition.critical_at != before.condition.critical_at
  @store(at, car)

  // This replaces a halt that's in force, so that nobody resumes without having heard of it.
  if is_critical { @stop(:critical_fault) }
  @stop_if_in_trouble()
}

// Puts a changed car back, and keeps the books. Within a wave, nothing else changes the number of
// places that are taken, in all or by a segment.
fn Rollout.store(edit self, at: Size, take car: Car) {
  require at < @cars.size
  proved require @has_room_for(at, car)

  before = @cars[at]
  places = change(before.offers.wave == @wave, car.offers.wave == @wave)
  candidates = change(before.is_candidate(@wave), car.is_candidate(@wave))
  if places != 0 { @segments.count_places(car.segment, places) }
  if candidates != 0 { @segments.count_cars(car.segment, candidates) }
  @taken += places
  @cars[at] = car
}

// What it adds to a count of cars when something that was or wasn't so of one now is or isn't.
fn change(was_so: Bool, is_so: Bool) -> i8 {
  if was_so == is_so { 0 } else if is_so { 1 } else { -1 }
}

fn Rollout.stop_if_in_trouble(edit self) {
  if @halt is not none { return }
  if @evidence.has_excess_faults(@plan) {
    @stop(:excess_faults)
  } else if @evidence.has_excess_failures(@plan) {
    @stop(:failed_installs)
  }
}

// Returns whether it halted. Cars go missing with no call to tell of it, so this needs the time.
pub fn Rollout.stop_if_cars_are_missing(edit self, now: Moment) -> ignorable Bool {
  claim result == (old @halt is none and (old self).has_too_many_missing(now))
  claim if result {
    @halt == :missing_cars and @last_halt == old @last_halt + 1 and @cars == old @cars
  } else {
    identical(self, old self)
  }

  allowance = @plan.missing else return false
  if @halt is not none or not sides_of(@cars, @plan, now).exceeds(allowance) { return false }
  @stop(:missing_cars)
  true
}

// Returns how many of the current wave's cars count as successes.
pub fn Rollout.successes(self, now: Moment) -> Int {
  @cars.count(car => car.offers.wave == @wave and car.standing(@plan, now) == :healthy)
}

// Opens the next wave if this one has passed, and returns whether it did.
pub fn Rollout.widen(edit self, now: Moment) -> Bool {
  claim result == (old self).has_passed(now)
  claim @wave == old @wave + if result { 1 } else { 0 }

  claim result or identical(self, old self)

  claim if result {
    @has_restarted_sides(old self, now) and not @has_too_many_missing(now)
  }

  // A good record in one wave can't hide trouble in the next.
  claim if result {
    @evidence.has_fresh_faults(old @evidence)
      and @evidence.has_fresh_installs()
      and @segments.kept_since is none
  }

  wave = @limits() else return false
  if @halt is not none or @successes(now) < wave.healthy_needed { return false }
  @wave += 1
  @taken = 0
  @segments.start_wave(@candidates())
  @evidence.restart_faults()
  @evidence.restart_installs()
  @restart_sides(now)
  true
}

// Returns the segment of each car that has a place in this wave, or could still get one.
fn Rollout.candidates(self) -> List<Size> {
  @cars.filter(car => car.is_candidate(@wave)).map(car => car.segment)
}

// Applies today's rules to what a snapshot held.
pub fn Rollout.catch_up(edit self) {
  claim @halts_for_trouble()
  claim not @segments.has_old_sizes
  claim if (old self).halts_for_trouble() and not old @segments.has_old_sizes {
    identical(self, old self)
  }

  if @segments.has_old_sizes { @segments.resize(@candidates()) }

  // The versions that saved layouts 1 to 3 allowed more faults.
  @stop_if_in_trouble()
}

fn Rollout.restart_sides(edit self, now: Moment) {
  claim self == Rollout { ..old self, cars: @cars }
  claim @cars == (old @cars).map(car => car.after_restart(@plan, now))
  claim @has_restarted_sides(old self, now)
  claim count_missing(@cars, true, @plan, now) == 0

  for edit car in @cars { car.restart_comparison(@plan, now) }
}

// Returns the new halt's cause.
pub fn Rollout.stop(edit self, cause: Cause) -> ignorable Cause {
  shown: Cause = if @halt == :critical_fault { :critical_fault } else { cause }
  @halt = shown
  @last_halt += 1
  shown
}

// The order excuses only what caused this halt. If there's other trouble, it halts again.
pub fn Rollout.resume(edit self, halt: Int, now: Moment) fails Problem {
  claim succeeds == (old @halt is not none and halt == old @last_halt)
  claim if fails { identical(self, old self) }
  claim if succeeds and old @halt == :excess_faults {
    @evidence.has_fresh_faults(old @evidence)
  } else {
    @evidence.has_same_faults(old @evidence)
  }

  claim if succeeds and old @halt == :failed_installs {
    @evidence.has_fresh_installs()
  } else {
    @evidence.has_same_installs(old @evidence)
  }

  claim if succeeds and old @halt == :missing_cars {
    @has_restarted_sides(old self, now)
  } else {
    @cars == old @cars
  }

  // It halts again only for a cause that's real, and for missing cars only if there's no other.
  claim if succeeds and @halt is none { not @has_too_many_missing(now) }
  claim if @last_halt != old @last_halt {
    @has_grounds_to_halt(old self) or @is_halted_for_missing(now)
  }

  // The time for which it was halted doesn't use up a rare segment's chance of a place.
  claim if succeeds { @segments.kept_since is none }

  if @halt is none { fail :not_halted }
  if halt != @last_halt { fail :stale_order }
  if @halt == :excess_faults { @evidence.restart_faults() }
  if @halt == :failed_installs { @evidence.restart_installs() }
  if @halt == :missing_cars { @restart_sides(now) }
  @halt = none
  @segments.keep_afresh()
  @stop_if_in_trouble()
  @stop_if_cars_are_missing(now)
}

// The order names the wave and its new cap, so repeating it adds no more places.
pub fn Rollout.raise_cap(edit self, wave: Int, cap: Int) fails Problem {
  claim if succeeds { @wave < @plan.waves.size and @plan.waves[@wave].cap == cap }
  claim if succeeds { @segments.kept_since is none }

  // No other wave gets more room.
  claim every number, was in old @plan.waves { number == wave or @plan.waves.get(number) == was }

  // Nobody can lower what it takes to pass.
  claim @plan == Plan { ..old @plan, waves: @plan.waves }
  claim @plan.waves.map(each => each.healthy_needed)
    == (old @plan.waves).map(each => each.healthy_needed)

  if wave != @wave or @is_released() { fail :stale_order }
  if cap <= @plan.waves[@wave].cap { fail :cap_too_low }
  @plan.waves[@wave].cap = cap
  @segments.keep_afresh()
}

pub fn Rollout.allow_retry(edit self, at: Size) fails Problem {
  require at < @cars.size

  var car = @cars[at]
  car.allow_retry()
  @store(at, car)
}
