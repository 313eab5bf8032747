// A model of one room. Its radiators add heat at a steady rate, and it loses heat in proportion to
// how much warmer it is than outside. Temperatures are in degrees Celsius.

pub data Rates {
  // Degrees an hour that the radiators add, before any loss. From 0.2 to 50.
  warming: F64 = 2.5,

  // The share of its lead over the outside that the room loses in an hour. From 0.002 to 2.
  cooling: F64 = 0.1,

  // How many measurements each rate rests on, counting up to 20. The fewer, the faster it changes.
  warming_samples: u8 = 0,
  cooling_samples: u8 = 0,
}

pub const remembered_samples: u8 = 20

// Returns a first guess for a room. It's a slow room, so the first bookings are heated early.
export fn Rates.unlearned() -> Rates { Rates {} }

// These ranges reach well past any real room, from a stone church to a tent.
pub fn is_possible_warming(rate: F64) -> Bool { 0.2 <= rate <= 50.0 }
pub fn is_possible_cooling(rate: F64) -> Bool { 0.002 <= rate <= 2.0 }

pub fn Rates.is_valid(self) -> Bool {
  is_possible_warming(@warming) and is_possible_cooling(@cooling)
}

pub fn hours(time: Duration) -> F64 { time.float_seconds() / 3600.0 }

// Predicts the temperature after `time`, with the heating on or off throughout.
pub fn Rates.predict(self, from: F64, outside: F64, is_heated: Bool, time: Duration) -> F64 {
  settles_at = if is_heated { outside + @warming / @cooling } else { outside }
  settles_at + (from - settles_at) * (-@cooling * hours(time)).exp()
}

// Returns for how long the heating has to be on, at the end of `time_left`, to finish at `target`.
// That's more than `time_left` if it's already too late, and none if no amount would do.
pub fn Rates.heating_time(
  self,
  from: F64,
  outside: F64,
  target: F64,
  time_left: Duration,
) -> Duration? {
  shortfall = target - @predict(from, outside, false, time_left)
  if shortfall <= 0.0 { return 0s }

  // Heating for t hours leaves a room (1 - e^(-cooling t)) × warming / cooling warmer than it'd be.
  share = shortfall * @cooling / @warming
  if share >= 1.0 { return none }
  Duration.from_float_seconds(-(1.0 - share).ln() / @cooling * 3600.0)
}
