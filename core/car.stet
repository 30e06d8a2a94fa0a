// What's known about one car.

pub type Car {
  pub readonly has_consent: Bool = false,
  // The wave in which it holds a place, from the moment that it's offered the update.
  pub readonly wave: Size? = none,
  // A car's offers are numbered from 1, so that a late answer to an old one can be told apart.
  pub readonly last_offer: Size = 0,
}

pub fn Car.new() -> Car { Car {} }

pub fn Car.set_consent(edit self, has_consent: Bool) { @has_consent = has_consent }

pub fn Car.offer(edit self, wave: Size) {
  @wave = wave
  @last_offer += 1
}
