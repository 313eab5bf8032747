// Notices an open door that has no switch, such as a fire exit. However cold the morning, a shut
// room loses no more than its rates say to the outside and to its walls. So one that cools far
// faster has something open.

import ./history { Seen, is_soon_after, is_sudden_fall, is_watched }
import ./thermal { Rates, hours }

data Mark { uptime: Duration, temperature: F64 }

pub type DraughtWatch {
  // The reading that the next ones are compared with.
  mark: Mark? = none,
  seen_at: Duration? = none,
  excused_at: Duration? = none,
}

const window = 10m

// A shut room may fall by these multiples of what the weather and the walls explain, plus a margin.
// Two readings from a cheap thermometer can differ by half a degree with no fall at all.
const weather_factor = 2.0
const walls_factor = 1.5
const fall_margin = 0.6

// Walls are taken for stone at first. This much is added to the soak, and fades as that's measured.
const unmeasured_soak = 3.0

// Before this many measurements, a leaky room would be mistaken for an open one and never learned.
const least_cooling_samples = 4

// A sensor lags, so it goes on falling for a while after a door is shut.
const sensor_lag = 15m

// Nothing tells us when such a door is shut. We soon risk some oil, but wait far longer before we
// risk the rates, since a room that has finished falling looks just like one with poor radiators.
const heating_pause = 20m
const learning_pause = 12h

// Its mark is a recent reading, and the draught that it last saw was a real fall.
pub spec fn DraughtWatch.agrees_with(self, history: [Seen]) -> Bool {
  (if @mark is some(mark) {
    any first in 0..history.size {
      history[first].uptime == mark.uptime
        and identical(history[first].temperature, some(mark.temperature))
        and is_watched(history, first, history.size - 1)
        and is_soon_after(history, first, history.size)
    }
  })
    and if @seen_at is some(time) {
      any last in 0..history.size {
        history[last].uptime == time
          and any first in 0..last { is_sudden_fall(history, first, last) }
      }
    }
}

pub fn DraughtWatch.new() -> DraughtWatch { DraughtWatch {} }

// Call this in place of `observe` when a sensor has failed or a door is known to be open.
pub fn DraughtWatch.excuse(edit self, uptime: Duration) { (@mark, @excused_at) = (none, uptime) }

pub fn DraughtWatch.observe(
  edit self,
  uptime: Duration,
  temperature: F64,
  outside: F64,
  rates: Rates,
  soaking: F64,
) {
  if rates.cooling_samples < least_cooling_samples or is_within(sensor_lag, @excused_at, uptime) {
    @mark = none
    return
  }

  if @mark is some(mark) {
    time = uptime - mark.uptime
    if mark.temperature - temperature > shut_fall(mark.temperature, outside, rates, soaking, time) {
      @seen_at = uptime
    } else if time < window {
      return
    }
  }

  @mark = Mark { uptime, temperature }
}

// Returns the most that a shut room's reading may fall in `time`. This leaves out the heating, so
// that a boiler that has failed isn't taken for a door.
fn shut_fall(from: F64, outside: F64, rates: Rates, soaking: F64, time: Duration) -> F64 {
  spec weather = max(from - rates.predict(from, outside, false, time, soaking: 0.0), 0.0)
  claim result.is_nan() or (result >= 0.6 and result >= 2.0 * weather + 0.6)

  to_outside = max(from - rates.predict(from, outside, false, time, soaking: 0.0), 0.0)
  to_walls = max(rates.generous_soak(unmeasured_soak) * soaking * hours(time), 0.0)
  weather_factor * to_outside + walls_factor * to_walls + fall_margin
}

pub fn DraughtWatch.pauses_heating(self, uptime: Duration) -> Bool {
  is_within(heating_pause, @seen_at, uptime)
}

pub fn DraughtWatch.pauses_learning(self, uptime: Duration) -> Bool {
  is_within(learning_pause, @seen_at, uptime)
}

fn is_within(period: Duration, event: Duration?, uptime: Duration) -> Bool {
  event is some(time) and uptime - time < period
}
