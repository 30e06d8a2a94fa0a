// The offers that a car has been made, and the place that goes with them.

// The last time at which a car may start the install of its latest offer. `ended` means that the
// server's clock has been seen past that, with no word of an install.
pub type Life = endless | until(Moment) | ended(Moment)

// The last place that a drop or a report freed, and whether the car has had a critical fault since,
// which a late failure of that offer would explain.
pub data Freed { wave: Size, at: Moment, has_critical: Bool = false }

pub data Offers {
  // The wave in which the car holds a place, from the moment that it's offered the update.
  wave: Size? = none,
  // They're numbered from 1, so that a late answer to an old one can be told apart.
  latest: Size = 0,
  life: Life = :endless,
  // Whether the latest has had a result, installed or failed.
  has_result: Bool = false,
  // A check-in has given the car the offer that an order to retry numbered, and it hasn't dropped
  // that.
  is_retry_given: Bool = false,
  // It's in a box to keep cars small.
  freed: Box<Freed>? = none,
}

// This is the latest offer's number, and the car still has its place.
pub fn Offers.holds(self, offer: Int) -> Bool { @wave is not none and offer == @latest }

pub fn Offers.ends_at(self) -> Moment? {
  if @life is :until(end) { end } else { none }
}

// A drop or a report freed the car's place at this time, or later.
pub fn Offers.was_freed_since(self, time: Moment) -> Bool {
  @freed is some(freed) and time <= freed.at
}

// The car has had a critical fault since its latest offer's place was freed.
pub fn Offers.has_unexplained_critical(self) -> Bool { @freed?.has_critical == true }

pub fn Offers.note_critical_while_waiting(edit self) {
  if edit @freed is some(freed) { freed.has_critical = true }
}

// Numbers a new offer, which has no end unless it's given one.
pub fn Offers.start_next(edit self) {
  @latest += 1
  @has_result = false
  @life = :endless
  if edit @freed is some(freed) { freed.has_critical = false }
}

// This is remembered, or a clock that went back would bring the offer to life again.
pub fn Offers.end_if_due(edit self, now: Moment) {
  if @life is :until(end) and now > end { @life = :ended(end) }
}

// The car has left its latest offer untried up to this time, and gives up its place.
pub fn Offers.free_place(edit self, time: Moment) {
  wave = @wave.take() else return
  @freed = Box.of(Freed { wave, at: max(time, @freed?.at else time) })
  @end_if_due(time)

  // An offer that's given up in time can't lapse later.
  if @life is :until(_) { @life = :endless }
}

// A snapshot holds just the values, since a record's names would be repeated for every car.
pub type SavedOffers = (Size?, Size, Life, Bool, Bool, Box<Freed>?)

pub Offers is StandIn {
  is_lossless = true

  fn stand_in(self) -> SavedOffers {
    (@wave, @latest, @life, @has_result, @is_retry_given, @freed)
  }

  fn from_stand_in(take saved: SavedOffers) -> Offers? {
    (wave, latest, life, has_result, is_retry_given, freed) = take saved
    Offers { wave, latest, life, has_result, is_retry_given, freed }
  }
}
