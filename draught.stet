// Notices an open door that has no switch, such as a fire exit. However cold the morning, a shut
// room cools no faster than its rate says. So one that cools far faster has something open.

import ./thermal { Rates }

data Mark { uptime: Duration, temperature: F64 }

pub type DraughtWatch {
  // The reading that the next ones are compared with.
  mark: Mark? = none,
  seen_at: Duration? = none,
  excused_at: Duration? = none,
}

const window = 10m

// A fall counts if it's this many times what the weather explains, plus this many degrees.
const fall_factor = 2.0
const fall_margin = 0.5

// Before this many measurements, a leaky room would be mistaken for an open one and never learned.
const least_cooling_samples = 4

// A sensor lags, so it goes on falling for a while after a door is shut.
const sensor_lag = 15m

// Nothing tells us when such a door is shut. We soon risk some oil, but wait far longer before we
// risk the rates, since a room that has finished falling looks just like one with poor radiators.
const heating_pause = 20m
const learning_pause = 12h

pub fn DraughtWatch.new() -> DraughtWatch { DraughtWatch {} }

// Call this in place of `observe` when a sensor has failed or a door is known to be open.
pub fn DraughtWatch.excuse(edit self, uptime: Duration) { (@mark, @excused_at) = (none, uptime) }

pub fn DraughtWatch.observe(
  edit self,
  uptime: Duration,
  temperature: F64,
  outside: F64,
  rates: Rates,
) {
  if rates.cooling_samples < least_cooling_samples or is_within(sensor_lag, @excused_at, uptime) {
    return
  }

  if @mark is some(mark) {
    // This leaves out the heating, so that a boiler that has failed isn't taken for a door.
    expected = rates.predict(mark.temperature, outside, false, uptime - mark.uptime)
    explained = max(mark.temperature - expected, 0.0)
    if mark.temperature - temperature > fall_factor * explained + fall_margin {
      @seen_at = uptime
    } else if uptime - mark.uptime < window {
      return
    }
  }

  @mark = Mark { uptime, temperature }
}

pub fn DraughtWatch.pauses_heating(self, uptime: Duration) -> Bool {
  is_within(heating_pause, @seen_at, uptime)
}

pub fn DraughtWatch.pauses_learning(self, uptime: Duration) -> Bool {
  is_within(learning_pause, @seen_at, uptime)
}

fn is_within(period: Duration, event: Duration?, uptime: Duration) -> Bool {
  event is some(time) and uptime - time < period
}
