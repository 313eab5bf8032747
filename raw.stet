// The records that hold times, as the daemon gives them. Each time is a plain number here, since
// C's call would abort if it passed a Moment or a Duration that was out of that type's range.

import ./planner
import ./room { Reading }
import ./settings

// Times are in microseconds, and none may be over 2^59.
pub data Settings {
  // The least time for which the boiler is off between two runs. It must be more than zero.
  minimum_rest: Int,

  // How long valves are held open after a run, so that the boiler's heat has somewhere to go.
  overrun: Int,

  // The longest that a healthy valve takes to open.
  valve_travel: Int,

  // A door that's open for this long has been left open, and isn't just letting people in.
  door_grace: Int,

  // Heating never starts more than this long before a booking. It must be more than zero.
  longest_preheat: Int,

  // No room is left below this, in degrees Celsius. It must be above 0, and at most 40.
  frost_limit: F64,

  // The oil that the burner takes while it fires. From 0 to 100.
  litres_per_hour: F64,

  // With this many litres in the tank or fewer, oil is to be ordered. From 0 to 100,000.
  order_level: F64,

  // With this many or fewer, it's all kept for frost protection. From 0 to the order level.
  reserve: F64,

  // Once it's lit, the boiler runs on for this long even if no room wants heat, so that the burner
  // doesn't soot up. Take it from the burner's manual. From 0 to 30 minutes.
  shortest_run: Int,
}

// Times are in microseconds since 1970, in UTC, and within 2^59 of that.
pub data Booking {
  // The room's index, from 0.
  room: Int,
  start: Int,
  end: Int,

  // What its people want, in degrees Celsius. From 0 to 40.
  temperature: F64,

  // The number of the hirer who pays for its oil. From 0 to 9,999.
  hirer: Int,
}

// What the daemon sees now. Times are in microseconds, and within 2^59 of zero.
pub data Report {
  // The time on the calendar, since 1970 in UTC, for the bookings. It may jump.
  now: Int,

  // The time on a clock that's never set, such as CLOCK_MONOTONIC. It times the boiler's rest.
  uptime: Int,

  // The temperature outside, in degrees Celsius, or none if the sensor didn't answer.
  outside: F64?,

  // One reading for each room, in order.
  rooms: [Reading],
}

// The latest time that's taken, for a booking that never ends. Exporting it also keeps
// `preheater_Moment` in the header, for the callers that use that name.
export const latest_time: Moment = Moment.epoch() + (1 << 59) * 1us

// Returns a rest of 10 minutes, 3 each for the overrun and the valves, 5 for a door, a preheat of
// up to 8 hours and a frost limit of 5 degrees. The burner takes 3 litres an hour, oil is ordered
// at 400 litres, and the reserve is 100. The shortest run is 0.
export fn Settings.typical() -> Settings { Settings.from(settings.Settings {}) }

fn is_time(micros: Int) -> Bool {
  claim result == (-(1 << 59) <= micros <= 1 << 59)

  -latest_time.micros() <= micros <= latest_time.micros()
}

pub fn Settings.has_sound_times(self) -> Bool {
  is_time(@minimum_rest)
    and is_time(@overrun)
    and is_time(@valve_travel)
    and is_time(@door_grace)
    and is_time(@longest_preheat)
    and is_time(@shortest_run)
}

pub fn Booking.has_sound_times(self) -> Bool { is_time(@start) and is_time(@end) }
pub fn Report.has_sound_times(self) -> Bool { is_time(@now) and is_time(@uptime) }

// Each of these gives the record or the time that the rest of the library uses. Test the times
// first, since one that's out of range would be clamped.
pub fn Settings.typed(self) -> settings.Settings {
  claim if @has_sound_times() { identical(Settings.from(result), self) }

  settings.Settings {
    minimum_rest: @minimum_rest * 1us,
    overrun: @overrun * 1us,
    valve_travel: @valve_travel * 1us,
    door_grace: @door_grace * 1us,
    longest_preheat: @longest_preheat * 1us,
    frost_limit: @frost_limit,
    litres_per_hour: @litres_per_hour,
    order_level: @order_level,
    reserve: @reserve,
    shortest_run: @shortest_run * 1us,
  }
}

pub fn Booking.typed(self) -> planner.Booking {
  claim if @has_sound_times() {
    result.start.micros() == @start and result.end.micros() == @end
  }

  (start, end) = (Moment.epoch() + @start * 1us, Moment.epoch() + @end * 1us)
  planner.Booking { room: @room, start, end, temperature: @temperature, hirer: @hirer }
}

pub fn Report.typed_now(self) -> Moment {
  claim if @has_sound_times() { result.micros() == @now }

  Moment.epoch() + @now * 1us
}

pub fn Report.typed_uptime(self) -> Duration {
  claim if @has_sound_times() { result.micros() == @uptime }

  @uptime * 1us
}

pub fn Settings.from(typed: settings.Settings) -> Settings {
  Settings {
    minimum_rest: typed.minimum_rest.micros(),
    overrun: typed.overrun.micros(),
    valve_travel: typed.valve_travel.micros(),
    door_grace: typed.door_grace.micros(),
    longest_preheat: typed.longest_preheat.micros(),
    frost_limit: typed.frost_limit,
    litres_per_hour: typed.litres_per_hour,
    order_level: typed.order_level,
    reserve: typed.reserve,
    shortest_run: typed.shortest_run.micros(),
  }
}
