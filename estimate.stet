// Estimates the temperature of a room that has no believed reading.
//
// The rates are measured over hours, and can't be run for days as they stand. Walls give their heat
// back as a room cools, which hides some of its leak from the cooling rate. A room that was heated
// by that rate would slowly freeze. So the hidden leak is put back, in two stages:
//
// 1. At first the walls are still warm, and the room does cool about as slowly as was measured. So
//    the cooling is kept. Only heat is counted for less, which is what the soak does in the model.
// 2. Later the walls may have nothing left to give, and the room then loses its whole leak, heated
//    or not. So the cooling is raised to that leak, and the soak that stood in for it is dropped.
//
// The second stage asks for more heat. It isn't used from the start, since bookings still count
// then and each restart begins a new estimate, and both would overheat a well-insulated room.
//
// The figures were chosen in simulation. Less lets more leaky rooms freeze, and more overheats the
// well-insulated ones, whose rates can look just the same.

import ./thermal { Rates }

pub type Estimate {
  pub readonly degrees: F64 = 0.0,

  // When it last began, from a believed reading or from a guess. That's the sensor's `believed_at`
  // if it has one, but a sensor that's been dead since a restart doesn't.
  began_at: Duration = 0s,
}
  claim @degrees >= -40.0

// What a room went through between one step and the next.
pub data Interval {
  from: Duration,
  to: Duration,
  outside: F64,
  is_heated: Bool,
  is_door_open: Bool,

  // The walls' soaking as it began.
  soaking: F64,
}

// An estimate can be wrong, so a room without a sensor is kept this much further from frost.
pub const estimate_margin = 3.0

// The first stage lasts for this long. It only happens to equal the sensor's `recent_period`, which
// is how long bookings may be heated by an estimate. Either can be changed without the other.
const warm_walls_period = 48h

// An open door is taken to add this to the cooling rate.
const door_cooling = 1.0

pub fn Estimate.new() -> Estimate { Estimate {} }

pub fn Estimate.from_reading(degrees: F64, uptime: Duration) -> Estimate {
  proved require degrees >= -40.0

  Estimate { degrees, began_at: uptime }
}

// A room with no past is taken to have only just been kept from frost, with its walls at rest. To
// assume worse would have every restart add hours of heat, which heavy walls would keep until the
// next. To assume better would leave a chilled room freezing.
pub fn Estimate.guess(outside: F64, frost_limit: F64, uptime: Duration) -> Estimate {
  proved require outside >= -40.0 and frost_limit > 0.0

  Estimate { degrees: max(outside, frost_limit), began_at: uptime }
}

pub fn Estimate.carry_forward(edit self, interval: Interval, learned: Rates) {
  proved require interval.outside >= -40.0

  are_walls_warm = interval.to - @began_at <= warm_walls_period
  var rates = if are_walls_warm { with_warm_walls(learned) } else { with_cold_walls(learned) }
  if interval.is_door_open { rates.cooling += door_cooling }

  (outside, is_heated, time) = (interval.outside, interval.is_heated, interval.to - interval.from)
  predicted = rates.predict(@degrees, outside, is_heated, time, interval.soaking)

  // The model's walls would go on taking heat from air that's no warmer than outside, which would
  // burn oil in mild weather. And whatever it says, a room doesn't warm itself.
  degrees = predicted.max_ignoring_nan(min(@degrees, outside))
  @degrees = if is_heated { degrees } else { min(degrees, max(@degrees, outside)) }
}

// In both stages, walls that soak up all the heat are taken to hide this much of the cooling rate,
// and lighter ones their share of it.
const hidden_cooling = 0.1

// A soak that's seldom been measured may be this many degrees an hour more.
const soak_doubt = 1.0

// Returns the share of the radiators' heat that the walls may be soaking up.
fn walls_share(rates: Rates) -> F64 {
  // The first guess at the cooling has nothing hidden from it.
  doubt = if rates.cooling_samples == 0 { 0.0 } else { soak_doubt }
  min(rates.generous_soak(doubt) / rates.warming, 1.0)
}

// Each restart heats the room afresh, and by more the more of its leak is hidden. So in the first
// stage, the walls hide no more than five times what shows, or 0.05 if less than 0.01 does.
const most_hidden_ratio = 5.0
const least_shown = 0.01

// Returns the first stage's rates. Their soak has a heated room settle where it would if it had the
// whole of its leak.
fn with_warm_walls(rates: Rates) -> Rates {
  most_hidden = most_hidden_ratio * max(rates.cooling, least_shown)
  hidden = min(hidden_cooling * walls_share(rates), most_hidden)
  Rates { ..rates, soak: rates.warming * hidden / (rates.cooling + hidden) }
}

// In the second stage, a room is taken to leak this much more, and the limit is looser. The rates
// imply a leak of their own, which is the cooling over the share of the heat that the walls leave.
// The real one is taken to be no more than that plus twice the cooling.
const cold_walls_margin = 0.015
const most_leak_error = 2.0

// Returns the second stage's rates. A busy room's cooling was measured while its walls were full,
// and may be a twentieth of its leak.
fn with_cold_walls(rates: Rates) -> Rates {
  share = walls_share(rates)
  margin = if rates.cooling_samples == 0 { 0.0 } else { cold_walls_margin }
  leak = rates.cooling + hidden_cooling * share + margin
  most_leak = rates.cooling / (1.0 - share) + most_leak_error * rates.cooling
  Rates { ..rates, cooling: min(leak, most_leak), soak: 0.0 }
}
