// The helpers for tests that tell a story about a campaign. Times are whole hours.

import /core/car { HealthReport, Outcome }
import /core/condition { Health }
import /core/entry { Entry, Selection }
import /core/plan { Plan }
import /core/problem { Problem }
import /core/rollout { Answer, Offer }
import /core/sides { Sides }
import /core/status { Status }
import /waveplan { Campaign, Halt, Verdict, Widening }

pub fn hour(number: Int) -> Moment { Moment.from_seconds(1_800_000_000) + 1h * number }

// Has a campaign's calls, under the same names. A test that makes one runs twice, the second time
// with a save and a load between every two calls.
pub data Scene {
  campaign: Campaign,
  restarts: Bool,
  // If this is set, car "A" reports healthy then and every 24 hours after, before any other call.
  next_daily_report: Int? = none,
}

pub fn Scene.new(take campaign: Campaign = Campaign.new()) -> Scene {
  Scene { campaign, restarts: each(false, true) }
}

fn Scene.restarted(edit self) -> edit Campaign fails Problem {
  if @restarts { @campaign = Campaign.load(@campaign.save()) }
  @campaign
}

// Returns the campaign, ready for a call in this hour.
pub fn Scene.at(edit self, now: Int) -> edit Campaign fails Problem {
  while @next_daily_report is some(due) and due <= now {
    @next_daily_report = none
    @report_health("A", due)
    @next_daily_report = due + 24
  }

  @restarted()
}

pub fn Scene.add_variant(edit self, variant: Str, plan: Plan) {
  @restarted().add_variant(variant, plan)
}

pub fn Scene.enroll(edit self, car: Str, variant: Str, segment: Str) {
  @restarted().enroll(car, variant, segment)
}

pub fn Scene.set_consent(edit self, car: Str, has_consent: Bool) {
  @restarted().set_consent(car, has_consent)
}

pub fn Scene.check_in(edit self, car: Str, at: Int = 0) -> Answer {
  @at(at).check_in(car, hour(at))
}

pub fn Scene.report_install(
  edit self,
  car: Str,
  offer: Int,
  outcome: Outcome,
  at: Int,
) -> ignorable Halt? {
  @at(at).report_install(car, offer, outcome, hour(at))
}

pub type Software = old_software | update

// A report arrives at this hour. Unless the test says otherwise, it was taken just now, and is from
// the software that the campaign knows the car to run.
pub fn Scene.report_health(
  edit self,
  car: Str,
  at: Int,
  health: Health = :healthy,
  from: Software? = none,
  dated: Moment? = none,
) -> ignorable Halt? fails Problem {
  edit campaign = @at(at)
  is_updated = campaign.entry(car, hour(at)).standing is :faulty | :silent | :observing | :healthy
  runs_update = if from is none { is_updated } else { from == :update }
  campaign.report_health(
    car,
    HealthReport { taken_at: dated else hour(at), runs_update, health },
    hour(at),
  )
}

pub fn Scene.review(edit self, at: Int) -> List<Verdict> { @at(at).review(hour(at)) }

pub fn Scene.status(edit self, variant: Str, at: Int) -> Status {
  @at(at).status(variant, hour(at))
}

pub fn Scene.entry(edit self, car: Str, at: Int) -> Entry { @at(at).entry(car, hour(at)) }

pub fn Scene.entries(edit self, variant: Str, selection: Selection, at: Int) -> List<Entry> {
  @at(at).entries(variant, selection, hour(at))
}

pub fn Scene.halt(edit self, variant: Str, person: Str, at: Int) -> Halt {
  @at(at).halt(variant, person, hour(at))
}

pub fn Scene.resume(edit self, variant: Str, halt: Int, person: Str, at: Int) -> ignorable Halt? {
  @at(at).resume(variant, halt, person, hour(at))
}

pub fn Scene.raise_cap(edit self, variant: Str, wave: Int, cap: Int, person: Str, at: Int) {
  @at(at).raise_cap(variant, wave, cap, person, hour(at))
}

pub fn Scene.allow_retry(edit self, car: Str, person: Str, at: Int) {
  @at(at).allow_retry(car, person, hour(at))
}

pub fn Scene.enroll_with_consent(edit self, car: Str, variant: Str, segment: Str) {
  @enroll(car, variant, segment)
  @set_consent(car, true)
}

// Each car gets an offer, and installs it.
pub fn Scene.install(edit self, cars: [Str], at: Int = 0) {
  for car in cars {
    :offer(offer) = @check_in(car, at) else panic("{car} got no offer")
    @report_install(car, offer.number, :installed, at)
  }
}

// Each car installs, and then stays healthy for 48 hours.
pub fn Scene.succeed(edit self, cars: [Str], from: Int = 0) {
  @install(cars, from)
  for car in cars {
    @report_health(car, from + 24)
    @report_health(car, from + 48)
  }
}

pub fn Scene.heard_at(edit self, car: Str) -> Moment? { @entry(car, 0).heard_at }

// Returns how many of variant "a"'s exposed cars are missing and of how many, and then the same of
// its waiting cars.
pub fn Scene.sides(edit self, at: Int) -> (Int, Int, Int, Int) {
  Sides { exposed, waiting } = @status("a", at).sides
  (exposed.missing, exposed.cars, waiting.missing, waiting.cars)
}

pub fn offered(number: Int, until: Int? = none) -> Answer {
  :offer(Offer { number, ends_at: until.map(end => hour(end)) })
}

// What a car gets if it checks in at hour 0.
pub fn first_offer(plan: Plan) -> Answer {
  offered(1, until: plan.offer_life.map(life => life / 1h))
}

pub fn widened(variant: Str, wave: Int) -> Verdict { :widen(Widening { variant, wave }) }

pub fn critical_halt(number: Int) -> Halt { Halt { variant: "a", number, cause: :critical_fault } }
