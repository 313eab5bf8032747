// A model of one room. Its radiators add heat at a steady rate, and it loses heat in proportion to
// how much warmer it is than outside. As the heating takes the air ahead of the walls, they soak up
// more and more of that heat, and go on doing so for a while after it stops. Temperatures are in
// degrees Celsius.

pub data Rates {
  // Degrees an hour that the radiators add, before any loss. From 0.2 to 50.
  warming: F64 = 2.5,

  // The share of its lead over the outside that the room loses in an hour. From 0.002 to 2.
  cooling: F64 = 0.1,

  // How many measurements each rate rests on, counting up to 20. The fewer, the faster it changes.
  warming_samples: u8 = 0,
  cooling_samples: u8 = 0,

  // Degrees an hour that the walls take from the air after hours of heat, from 0 to 50, and how
  // many measurements that rests on. Leave both at 0 in rates that were saved without them.
  soak: F64 = 0.0,
  soak_samples: u8 = 0,
}

pub const remembered_samples: u8 = 20

// Returns a first guess for a room. It's a slow room, so the first bookings are heated early.
export fn Rates.unlearned() -> Rates { Rates {} }

// These ranges reach well past any real room, from a stone church to a tent.
pub fn is_possible_warming(rate: F64) -> Bool { 0.2 <= rate <= 50.0 }
pub fn is_possible_cooling(rate: F64) -> Bool { 0.002 <= rate <= 2.0 }
pub fn is_possible_soak(rate: F64) -> Bool { 0.0 <= rate <= 50.0 }

pub fn Rates.is_valid(self) -> Bool {
  is_possible_warming(@warming) and is_possible_cooling(@cooling) and is_possible_soak(@soak)
}

// The ranges that the header gives for the fields, for the claims to judge `is_valid` by.
pub spec fn Rates.is_possible(self) -> Bool {
  0.2 <= @warming <= 50.0 and 0.002 <= @cooling <= 2.0 and 0.0 <= @soak <= 50.0
}

// Returns the soak, plus all of `doubt` if it has never been measured and none once it's well
// known.
pub fn Rates.generous_soak(self, doubt: F64) -> F64 {
  @soak + doubt * max(1.0 - F64(@soak_samples) / F64(remembered_samples), 0.0)
}

pub fn hours(time: Duration) -> F64 { time.float_seconds() / 3600.0 }

// A room's *soaking* is the share of their soak that the walls are taking now. It's 0 in a room at
// rest, and heads for 1 while the heating is on, closing the gap at this rate an hour.
const soaking_rate = 0.5

pub fn soaking_after(soaking: F64, is_heated: Bool, time: Duration) -> F64 {
  settled = settled_soaking(is_heated)
  settled + (soaking - settled) * (-soaking_rate * hours(time)).exp()
}

fn settled_soaking(is_heated: Bool) -> F64 {
  if is_heated { 1.0 } else { 0.0 }
}

// Predicts the temperature after `time`, with the heating on or off throughout.
pub fn Rates.predict(
  self,
  from: F64,
  outside: F64,
  is_heated: Bool,
  time: Duration,
  soaking: F64,
) -> F64 {
  settles_at = if is_heated { outside + (@warming - @soak) / @cooling } else { outside }
  passing_soak = @soak * (soaking - settled_soaking(is_heated))
  settles_at
    + (from - settles_at) * (-@cooling * hours(time)).exp()
    - passing_soak * fading_total(soaking_rate, @cooling, time)
}

// Adds up a flow that starts at a degree an hour and fades at one rate, while what it has already
// brought fades at the other. It doesn't matter which rate is which.
fn fading_total(one: F64, other: F64, time: Duration) -> F64 {
  gap = (one - other).abs()
  total = if gap < 1e-9 { hours(time) } else { (1.0 - (-gap * hours(time)).exp()) / gap }
  total * (-min(one, other) * hours(time)).exp()
}

// Returns for how long the heating has to be on, at the end of `time_left`, to finish at `target`.
// That's none if heating for all of `time_left` wouldn't do.
pub fn Rates.heating_time(
  self,
  from: F64,
  outside: F64,
  target: F64,
  time_left: Duration,
  soaking: F64,
) -> Duration? {
  proved require time_left >= 0s

  // Heating for that long makes up what the room would lack if it were left alone.
  spec lack = target - @predict(from, outside, false, time_left, soaking)
  claim if result is some(time) {
    0s <= time <= time_left
      and (lack <= 0.0 or not (@predict(0.0, 0.0, true, time, soaking: 0.0) < lack))
  }

  claim (result is none)
    == (lack > 0.0 and @predict(0.0, 0.0, true, time_left, soaking: 0.0) < lack)

  shortfall = target - @predict(from, outside, false, time_left, soaking)
  if shortfall <= 0.0 { return 0s }
  if @gain(time_left) < shortfall { return none }

  var too_short = 0s, enough = time_left
  while enough - too_short > 100ms {
    middle = too_short + (enough - too_short) / 2
    if @gain(middle) < shortfall { too_short = middle } else { enough = middle }
  }

  enough
}

// Returns how much warmer than it'd otherwise be a room is left by heating it for `time`.
fn Rates.gain(self, time: Duration) -> F64 { @predict(0.0, 0.0, true, time, soaking: 0.0) }
