// Plans a software rollout across a fleet of cars, in waves, for each hardware variant by itself.

// A panic would cost the server its campaign.
must only panic explicitly

import bytes { Bytes }
import crc
import ./core/car { Car, HealthReport, Outcome }
import ./core/entry { Entry, Selection, entry_of }
import ./core/plan { Plan }
import ./core/problem { Problem }
import ./core/rollout { Answer, Cause, Rollout }
import ./core/status { Status, status_of }

// Where a car is kept: its variant's position, and its own among that variant's cars.
data Home { variant: Size, at: Size }

pub data Halt { variant: Text, number: Int, cause: Cause }

// These hold the halt that was lifted, the new cap and the car.
pub type Action = halt | resume(Int) | raise_cap(Int) | retry(Text)
pub data Order { person: Text, variant: Text, action: Action, given_at: Moment }

// The rollout of one update.
pub type Campaign {
  variants: Map<Text, Rollout> = Map(),
  homes: Map<Text, Home> = Map(),
  orders: List<Order> = [],
}
  claim every _, home in @homes {
    home.variant < @variants.size and home.at < @variants.value_at(home.variant).cars.size
  }
  claim every pub method except [review] {
    every variant, was in old @variants { @variants.get(variant)?.wave == was.wave }
  }
  claim every pub method except [resume] {
    every variant, was in old @variants { was.halt is none or @is_halted(variant) }
  }
  claim every pub method {
    if (old self).halts_for_trouble() { @halts_for_trouble() }
  }
  claim every pub method {
    if (old self).has_current_sizes() { @has_current_sizes() }
  }
  // The two that can halt one for missing cars have their own claims, since that needs the time.
  claim every pub method except [halt, review, resume] {
    every variant, was in old @variants {
      @variants.get(variant) is some(rollout)
        and (rollout.last_halt == was.last_halt or rollout.has_grounds_to_halt(was))
    }
  }
  claim every pub method except [raise_cap] {
    every variant, was in old @variants { @variants.get(variant)?.plan == was.plan }
  }
  // A name always means the same car, whose consent and record only change by the calls for those.
  claim every pub method {
    every car, home in old @homes { @homes.get(car) == home }
  }
  claim every pub method except [enroll] { identical(@homes, old @homes) }
  claim every pub method except [set_consent] {
    every car, _ in old @homes { @car(car)?.has_consent == (old self).car(car)?.has_consent }
  }
  claim every pub method except [report_install, report_health] {
    every car, _ in old @homes {
      @car(car) is some(now) and (old self).car(car) is some(was) and now.has_same_record(was)
    }
  }
  // No order or review ends a car's being missing.
  claim every pub method except [check_in, report_install, report_health] {
    every car, _ in old @homes { @car(car)?.heard_at() == (old self).car(car)?.heard_at() }
  }

spec fn Campaign.car(self, car: Str) -> Car? {
  home = try @homes.get(car)
  @variants.value_at(home.variant).cars[home.at]
}

spec fn Campaign.is_halted(self, variant: Str) -> Bool {
  @variants.get(variant) is some(rollout) and rollout.halt is not none
}

// No variant is left running with too many faults or failed installs.
spec fn Campaign.halts_for_trouble(self) -> Bool {
  every _, rollout in @variants { rollout.halts_for_trouble() }
}

// No variant's segments are still sized by an earlier version's rule.
spec fn Campaign.has_current_sizes(self) -> Bool {
  every _, rollout in @variants { not rollout.segments.has_old_sizes }
}

// Every variant but this car's is exactly as it was.
spec fn spares_other_variants(was: Campaign, now: Campaign, car: Str) -> Bool {
  now.variants.size == was.variants.size and every position in 0..was.variants.size {
    was.homes.get(car)?.variant == position
      or identical(now.variants.value_at(position), was.variants.value_at(position))
  }
}

// So is every car but this one.
spec fn spares_others(was: Campaign, now: Campaign, car: Str) -> Bool {
  home = was.homes.get(car) else return identical(now, was)
  spares_other_variants(was, now, car)
    and now.variants.value_at(home.variant)
      .spares_other_cars(was.variants.value_at(home.variant), home.at)
}

// Every variant but this one is exactly as it was.
spec fn changes_only(was: Campaign, now: Campaign, variant: Str) -> Bool {
  every other, rollout in was.variants {
    other == variant or identical(now.variants.get(other), rollout)
  }
}

// The server is told of a new halt, with the number that an order to resume needs, and of no other.
spec fn tells_of_halt(was: Campaign, now: Campaign, position: Size, told: Halt?) -> Bool {
  rollout = now.variants.value_at(position)
  halt = told else return rollout.last_halt == was.variants.value_at(position).last_halt
  rollout.last_halt != was.variants.value_at(position).last_halt
    and halt.variant == now.variants.key_at(position)
    and halt.number == rollout.last_halt
    and halt.cause == rollout.halt
}

Campaign is Bytes { is_saved = true }

export fn Campaign.new() -> Campaign {
  claim result.halts_for_trouble() and result.has_current_sizes()

  Campaign {}
}

export fn Campaign.add_variant(edit self, variant: Str, plan: Plan) fails Problem {
  claim if succeeds {
    @variants.get(variant)?.plan == plan and @variants.get(variant)?.wave == 0
  }

  claim every other, was in old @variants { identical(@variants.get(other), was) }

  if variant.is_empty() { fail :empty_name }
  if @variants.has(variant) { fail :variant_exists }
  @variants[variant] = Rollout.new(plan)
}

fn Campaign.position(self, variant: Str) -> Size fails Problem {
  @variants.position(variant) else fail :unknown_variant
}

// Adds a car, whose owner hasn't consented yet. Repeating the call does nothing. Its segment is
// any label that early waves should be representative of, such as a climate and a kind of use.
export fn Campaign.enroll(edit self, car: Str, variant: Str, segment: Str) fails Problem {
  // A new car shares its record with no other, and starts with no consent and no reports.
  claim if not (old @homes).has(car) and @homes.get(car) is some(home) {
    every _, other in old @homes { other != home }
  }

  claim if not (old @homes).has(car) and @car(car) is some(new) { new == Car.new(new.segment) }

  // Its results go to the variant that was named.
  claim if succeeds {
    @homes.get(car) is some(home) and @variants.key_at(home.variant) == variant
  }

  if car.is_empty() { fail :empty_name }
  position = @position(variant)
  if @homes.get(car) is some(home) {
    rollout = @variants.value_at(home.variant)
    is_same_segment = rollout.segments.find(segment) == rollout.cars[home.at].segment
    if home.variant != position or not is_same_segment { fail :car_exists }
    return
  }

  at = @variants.value_at(position).enroll(segment)
  @homes[car] = Home { variant: position, at }
}

fn Campaign.home(self, car: Str) -> Home fails Problem { @homes.get(car) else fail :unknown_car }

// Withdrawing consent doesn't free an offer's place, since the car may be installing already.
export fn Campaign.set_consent(edit self, car: Str, has_consent: Bool) fails Problem {
  claim succeeds == @homes.has(car)
  claim if @homes.get(car) is some(home) {
    @variants.value_at(home.variant).cars[home.at].has_consent == has_consent
  }

  claim spares_others(old self, self, car)

  home = @home(car)
  @variants.value_at(home.variant).set_consent(home.at, has_consent)
}

// Decides whether to offer a car the update. One with an outstanding offer gets the same one again,
// until its life has ended.
export fn Campaign.check_in(edit self, car: Str, now: Moment) -> Answer fails Problem {
  claim if succeeds and result is :offer(_) and @homes.get(car) is some(home) {
    @variants.value_at(home.variant).halt is none
      and @variants.value_at(home.variant).cars[home.at].has_consent
      and @variants.value_at(home.variant).cars[home.at].offers.wave is not none
  }

  claim if @car(car) is some(heard) { heard.is_just_heard(now) }

  // The number is the one that its result has to quote, and a failed install needs a person first.
  claim if succeeds and result is :offer(offer) and @car(car) is some(offered) {
    offer.number == offered.offers.latest
      and offer.ends_at == offered.offers.ends_at()
      and offered.installs.latest is :untried | :retrying
  }

  claim if succeeds and result is :offer(_) and (old self).car(car) is some(was) {
    not was.condition.is_critical() or was.has_open_offer()
  }

  claim if @homes.get(car) is some(home)
      and (old @variants).value_at(home.variant).owes_offer(home.at, now) {
    succeeds and result is :offer(_)
  }

  claim succeeds == @homes.has(car)
  claim spares_others(old self, self, car)

  home = @home(car)
  @variants.value_at(home.variant).check_in(home.at, now)
}

// Records what became of an offer, and returns the halt that it caused, if any. `now` is the
// server's time, here and in every other call.
export fn Campaign.report_install(
  edit self,
  car: Str,
  offer: Int,
  outcome: Outcome,
  now: Moment,
) -> ignorable Halt? fails Problem {
  claim spares_others(old self, self, car)
  claim if @homes.get(car) is some(home)
      and (old self).car(car) is some(was)
      and 1 <= offer <= was.offers.latest {
    succeeds
      and @variants.value_at(home.variant).has_recorded(
        (old @variants).value_at(home.variant),
        home.at,
        was.after_install(offer, outcome, now),
      )
  } else {
    fails and identical(self, old self)
  }

  claim if @homes.get(car) is some(home) {
    @variants.value_at(home.variant)
      .has_counted_install((old @variants).value_at(home.variant), home.at)
  }

  claim if succeeds and @homes.get(car) is some(home) {
    tells_of_halt(old self, self, home.variant, result)
  }

  home = @home(car)
  known = @variants.value_at(home.variant).last_halt
  @variants.value_at(home.variant).report_install(home.at, offer, outcome, now)
  @halt_after(home.variant, known)
}

// Records a report from any car, updated or not. Returns the halt that it caused, if any.
export fn Campaign.report_health(
  edit self,
  car: Str,
  report: HealthReport,
  now: Moment,
) -> ignorable Halt? fails Problem {
  claim succeeds == @homes.has(car)
  claim if @homes.get(car) is some(home) and report.runs_update and report.health != :healthy {
    @variants.value_at(home.variant).cars[home.at].condition.worst != :healthy
  }

  claim if @homes.get(car) is some(home) and report.health == :critical {
    if (old @variants).value_at(home.variant).cars[home.at].is_first_critical(report) {
      @variants.value_at(home.variant).halt == :critical_fault
        and succeeds
        and result?.cause == :critical_fault
    }
  }

  claim if @homes.get(car) is some(home) {
    was = (old @variants).value_at(home.variant)
    rollout = @variants.value_at(home.variant)
    after = was.cars[home.at].after_health(report, was.plan, now)
    rollout.has_recorded(was, home.at, after.0)
      and rollout.has_counted_health(was, after.1, report.runs_update)
      and rollout.has_counted_install(was, home.at)
  }

  claim spares_others(old self, self, car)
  claim if succeeds and @homes.get(car) is some(home) {
    tells_of_halt(old self, self, home.variant, result)
  }

  home = @home(car)
  known = @variants.value_at(home.variant).last_halt
  @variants.value_at(home.variant).report_health(home.at, report, now)
  @halt_after(home.variant, known)
}

// Returns the variant's halt if it's newer than the one numbered `known`.
fn Campaign.halt_after(self, position: Size, known: Size) -> Halt? {
  require position < @variants.size

  rollout = @variants.value_at(position)
  if rollout.last_halt == known { return none }
  Halt { variant: @variants.key_at(position), number: rollout.last_halt, cause: try rollout.halt }
}

// `wave` is the one that has opened, counting from 0. One past the plan's last is the release.
pub data Widening { variant: Text, wave: Int }

pub type Verdict = widen(Widening) | halt(Halt)

// Halts each variant that has too many missing cars, and widens each other one whose wave has
// passed, in the order that they were added. It looks at every car, so call it on a timer.
export fn Campaign.review(edit self, now: Moment) -> List<Verdict> {
  claim every variant, was in old @variants {
    @variants.get(variant)?.wave
      == was.wave + if was.has_passed(now) and not was.has_too_many_missing(now) { 1 } else { 0 }
  }

  claim every variant, was in old @variants {
    @variants.get(variant) is some(rollout)
      and if was.halt is none and was.has_too_many_missing(now) {
        rollout.halt == :missing_cars and rollout.last_halt == was.last_halt + 1
      } else {
        rollout.halt == was.halt and rollout.last_halt == was.last_halt
      }
  }

  // No variant is left running with more missing cars than it's allowed.
  claim every _, rollout in @variants {
    rollout.halt is not none or not rollout.has_too_many_missing(now)
  }

  // The server is told of each halt.
  claim every variant, was in old @variants {
    if was.halt is none and was.has_too_many_missing(now) {
      result.any(
        verdict => verdict is :halt(halt)
          and halt.variant == variant
          and halt.number == was.last_halt + 1
          and halt.cause == :missing_cars
      )
    }
  }

  var verdicts = List<Verdict>()
  for variant, edit rollout in @variants {
    if rollout.stop_if_cars_are_missing(now) {
      verdicts.push(:halt(Halt { variant, number: rollout.last_halt, cause: :missing_cars }))
    } else if rollout.widen(now) {
      verdicts.push(:widen(Widening { variant, wave: rollout.wave }))
    }
  }

  verdicts
}

export fn Campaign.status(self, variant: Str, now: Moment) -> Status fails Problem {
  status_of(@variants.value_at(@position(variant)), now)
}

export fn Campaign.entry(self, car: Str, now: Moment) -> Entry fails Problem {
  home = @home(car)
  entry_of(car, @variants.key_at(home.variant), @variants.value_at(home.variant), home.at, now)
}

// Lists a variant's cars, in the order that they were enrolled. It looks at every car's name.
export fn Campaign.entries(self, variant: Str, selection: Selection, now: Moment) -> List<Entry>
    fails Problem {
  position = @position(variant)
  rollout = @variants.value_at(position)
  var entries = List<Entry>()
  for car, home in @homes {
    if home.variant == position and selection.has(rollout.cars[home.at], rollout.plan, now) {
      entries.push(entry_of(car, variant, rollout, home.at, now))
    }
  }

  entries
}

// Halts a variant on a person's order. This replaces any halt that's in force, but if that was for
// a critical fault, so is the new one.
export fn Campaign.halt(edit self, variant: Str, person: Str, now: Moment) -> Halt fails Problem {
  claim if @variants.has(variant) and not person.is_blank() { succeeds and @is_halted(variant) }
  claim changes_only(old self, self, variant)
  claim if succeeds and @variants.position(variant) is some(position) {
    tells_of_halt(old self, self, position, result)
  }

  if person.is_blank() { fail :empty_name }
  position = @position(variant)
  cause = @variants.value_at(position).stop(:ordered)
  @orders.push(Order { person, variant, action: :halt, given_at: now })
  Halt { variant, number: @variants.value_at(position).last_halt, cause }
}

// Lifts the halt with this number, so an order that's late or repeated can't lift a newer one.
// Returns a new halt if the variant has other trouble.
export fn Campaign.resume(
  edit self,
  variant: Str,
  halt: Int,
  person: Str,
  now: Moment,
) -> ignorable Halt? fails Problem {
  claim if succeeds { not person.is_blank() and @orders.last()?.person == person }
  claim succeeds
    == (not person.is_blank()
      and (old self).is_halted(variant)
      and (old @variants).get(variant)?.last_halt == halt)

  claim if succeeds and @variants.position(variant) is some(position) {
    tells_of_halt(old self, self, position, result)
  }

  claim every other, was in old @variants {
    (succeeds and other == variant) or identical(@variants.get(other), was)
  }

  claim if (old @variants).get(variant) is some(was) and @variants.get(variant) is some(rollout) {
    (rollout.last_halt == was.last_halt
        or rollout.has_grounds_to_halt(was)
        or rollout.is_halted_for_missing(now))
      and (rollout.halt is not none or fails or not rollout.has_too_many_missing(now))
  }

  if person.is_blank() { fail :empty_name }
  position = @position(variant)
  known = @variants.value_at(position).last_halt
  @variants.value_at(position).resume(halt, now)
  @orders.push(Order { person, variant, action: :resume(halt), given_at: now })
  @halt_after(position, known)
}

// Makes room in the current wave, when silent or faulty cars have left too few to pass it.
export fn Campaign.raise_cap(edit self, variant: Str, wave: Int, cap: Int, person: Str, now: Moment)
    fails Problem {
  claim changes_only(old self, self, variant)

  if person.is_blank() { fail :empty_name }
  position = @position(variant)
  @variants.value_at(position).raise_cap(wave, cap)
  @orders.push(Order { person, variant, action: :raise_cap(cap), given_at: now })
}

// Lets a car whose install failed be offered the update again. It still can't count as a success.
export fn Campaign.allow_retry(edit self, car: Str, person: Str, now: Moment) fails Problem {
  claim spares_others(old self, self, car)

  if person.is_blank() { fail :empty_name }
  home = @home(car)
  @variants.value_at(home.variant).allow_retry(home.at)
  variant = @variants.key_at(home.variant)
  @orders.push(Order { person, variant, action: :retry(car), given_at: now })
}

// Returns every order that was carried out, oldest first.
export fn Campaign.order_log(self) -> [Order] { @orders }

// Returns the whole campaign, followed by a checksum, since one flipped bit could lift a halt.
export fn Campaign.save(self) -> List<u8> {
  claim decode_snapshot(result) returns saved and saved == self

  var snapshot = bytes.encode(self)
  snapshot.put_le32(crc.crc32(0, snapshot))
  snapshot
}

fn decode_snapshot(snapshot: [u8]) -> Campaign fails Problem {
  if snapshot.size < 4 { fail :bad_snapshot }
  body = snapshot[..snapshot.size - 4]
  if snapshot.le32(body.size) != crc.crc32(0, body) { fail :bad_snapshot }
  bytes.try_decode<Campaign>(body) else fail :bad_snapshot
}

// An earlier version allowed more faults, so a variant that it left running may halt here. Its
// segments are sized again too.
export fn Campaign.load(snapshot: [u8]) -> Campaign fails Problem {
  claim if succeeds { result.halts_for_trouble() and result.has_current_sizes() }
  claim if decode_snapshot(snapshot) returns saved {
    succeeds and (result == saved or not saved.halts_for_trouble() or not saved.has_current_sizes())
  }

  var campaign = decode_snapshot(snapshot)
  campaign.catch_up()
  campaign
}

fn Campaign.catch_up(edit self) {
  claim @halts_for_trouble() and @has_current_sizes()
  claim if (old self).halts_for_trouble() and (old self).has_current_sizes() { self == old self }

  for _, edit rollout in @variants { rollout.catch_up() }
}
