// When a car was last heard, and where that puts it in the comparison of missing cars.

part of car

// When a car was last heard, by the server's clock, and what has become of it since.
pub data Contact { heard_at: Moment, has_dropped: Bool = false, is_left_out: Bool = false }

pub fn Car.hear(edit self, now: Moment) { @contact = Contact { heard_at: now } }

pub fn Car.heard_at(self) -> Moment? { @contact?.heard_at }

pub fn Car.is_missing(self, plan: Plan, now: Moment) -> Bool {
  @heard_at() is some(heard_at) and now - heard_at > plan.max_silence
}

// It's on one side or the other in the comparison of missing cars.
pub fn Car.is_compared(self) -> Bool { @contact is some(contact) and not contact.is_left_out }

// The server may drop the offer of a car that the install killed, so that doesn't make it waiting.
pub fn Car.is_exposed(self) -> Bool {
  @offers.wave is not none or @installs.latest is not :untried or @contact?.has_dropped == true
}

// Only the exposed cars that aren't missing stay in the comparison when it starts again.
pub fn Car.restart_comparison(edit self, plan: Plan, now: Moment) {
  if @is_exposed() and not @is_missing(plan, now) { return }
  if edit @contact is some(contact) { contact.is_left_out = true }
}
