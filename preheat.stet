// Says how long before a booking its heat has to come on. All of a preheat's margins are here. They
// bring the start forward, but the room is only ever heated to its goal.

import ./planner { Outlook }
import ./settings { Settings }
import ./thermal { Rates }

// Short runs say little of the walls, and a room whose bookings are cool has no others. Its first
// long one would fall degrees short if the soak were taken as it stands. Heavy walls take about
// this many degrees an hour for each degree that a room is heated above the outside.
const heavy_soak_per_degree = 0.3

// Even a soak that's well known was measured on the usual runs, and a longer one finds more.
const soak_margin = 0.07

// Where the walls take most of the heat, the last degree takes hours, so a few spare minutes are
// no margin. If they take it all, we plan for this many more degrees. What that puts into the walls
// early is partly still there for the next booking.
const heavy_wall_margin = 3.0

// Returns the head start for a booking that asks for `wanted` and begins after `time_left`. It may
// be more than the longest preheat.
pub fn head_start(
  wanted: F64,
  time_left: Duration,
  outlook: Outlook,
  settings: Settings,
) -> Duration {
  proved require time_left >= 0s

  // Squaring the walls' share leaves a light room, which doesn't need it, with next to no margin.
  rates = cautious_rates(outlook.rates, wanted - outlook.outside)
  target = wanted + heavy_wall_margin * (rates.soak / rates.warming).powi(2)
  needed =
    rates.heating_time(outlook.temperature, outlook.outside, target, time_left, outlook.soaking)
  heating = needed else settings.longest_preheat

  // The valve has to open, and another room's run may just have ended. The extra tenth is for the
  // radiators to get hot, and for errors in the rates.
  heating + heating / 10 + settings.valve_travel + settings.minimum_rest
}

// Returns the rates to plan by. Walls are taken to be heavy until they've been measured.
fn cautious_rates(measured: Rates, degrees_above_outside: F64) -> Rates {
  doubt = max(heavy_soak_per_degree * degrees_above_outside - measured.soak, 0.0)
  Rates { ..measured, soak: measured.generous_soak(doubt) + soak_margin * measured.soak }
}
