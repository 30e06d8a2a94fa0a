// Makes a wave representative, by sharing its places among the segments of a variant's cars.

import bytes { Bytes }

// `cars` could have a place in this wave, and `taken` of those do.
data Segment { cars: u32 = 0, taken: Int = 0 }

pub type Segments {
  by_name: Map<Text, Segment> = Map(),
  // When a car first asked for one of the places that are now being kept.
  pub readonly kept_since: Moment? = none,
  // In snapshot layouts 1 to 6, the sizes leave out the cars that have an earlier wave's offer.
  // Those layouts don't have this field, so they get its default, and that's why it's true.
  pub readonly has_old_sizes: Bool = true,
}

pub Segments is Bytes

pub fn Segments.new() -> Segments { Segments { has_old_sizes: false } }

pub fn Segments.find(self, name: Str) -> Size? { @by_name.position(name) }

pub fn Segments.name(self, segment: Size) -> Str {
  if segment >= @by_name.size { panic("a car's segment comes from enroll") }
  @by_name.key_at(segment)
}

// Counts a new car, and returns its segment's position.
pub fn Segments.enroll(edit self, name: Str) -> Size {
  segment = @by_name.position_or_insert(name, Segment {})
  @count_cars(segment, 1)
  segment
}

fn Segments.at(self, segment: Size) -> edit Segment {
  if segment >= @by_name.size { panic("a car's segment comes from enroll") }
  @by_name.value_at(segment)
}

// Starts a wave. `candidates` has the segment of each car that could get a place.
pub fn Segments.start_wave(edit self, candidates: [Size]) {
  for _, edit segment in @by_name { segment.taken = 0 }
  @resize(candidates)
  @keep_afresh()
}

pub fn Segments.resize(edit self, candidates: [Size]) {
  for _, edit segment in @by_name { segment.cars = 0 }
  for segment in candidates { @count_cars(segment, 1) }
  @has_old_sizes = false
}

pub fn Segments.count_cars(edit self, segment: Size, change: i8) {
  edit counts = @at(segment)
  counts.cars =
    u32.of(Int(counts.cars) + change) else panic("a segment has from 0 to 2^32 - 1 cars")
}

pub fn Segments.count_places(edit self, segment: Size, change: i8) {
  edit counts = @at(segment)
  counts.taken = counts.taken.checked_add(change) else panic("a segment has under 2^63 places")
}

pub fn Segments.keep_afresh(edit self) { @kept_since = none }

// Says whether a segment may have one more of the wave's places. After `reserve` any may, so that
// cars which never turn up can't stall the wave.
pub fn Segments.admits(edit self, segment: Size, cap: Int, reserve: Duration, now: Moment) -> Bool {
  require cap >= 0
  claim @kept_since == ((old @kept_since) else now)
  claim if now - ((old @kept_since) else now) >= reserve { result }

  since = @kept_since else now
  @kept_since = since
  if now - since >= reserve { return true }
  @at(segment).taken < shares(cap, @by_name.map((_, each) => each.cars))[segment]
}

// Gives each segment that has cars one place, if there are enough, and shares the rest by size.
fn shares(places: Int, sizes: [u32]) -> List<Int> {
  require places >= 0
  claim result.size == sizes.size

  total = sizes.sum(size => i128(size))
  if places >= total { return sizes.map(size => Int(size)) }
  occupied = sizes.count(size => size > 0)
  floor = if places >= occupied { 1 } else { 0 }
  rest = places - floor * occupied
  whole = total - floor * occupied

  // What rounding takes from one segment is carried to the next, so that no place is lost.
  var given = List<Int>(), carry = i128(0)
  for size in sizes {
    first = min(floor, Int(size))
    due = i128(rest) * (Int(size) - first) + carry
    given.push(first + Int(due / whole))
    carry = due % whole
  }

  given
}
