// What's been reported of one room since the last restart. Only the proofs keep it, to judge what
// the room is said to be suffering from by what the daemon really saw.

import ./thermal { Rates }

// One report of the room, and the rates that it had then. A temperature that wasn't believed is
// none.
pub data Seen {
  uptime: Duration,
  is_door_open: Bool,
  temperature: F64?,
  outside: F64?,
  rates: Rates,
}

// The door was first reported open at `first`, and hasn't been reported shut since.
pub spec fn is_open_since(history: [Seen], first: Int) -> Bool {
  0 <= first < history.size
    and (first == 0 or not history[first - 1].is_door_open)
    and every index in first..history.size { history[index].is_door_open }
}

pub spec fn is_left_open(history: [Seen], uptime: Duration, grace: Duration) -> Bool {
  any first in 0..history.size {
    is_open_since(history, first) and uptime - history[first].uptime >= grace
  }
}

// From `first` to `last`, no door was reported open, and both sensors worked.
pub spec fn is_watched(history: [Seen], first: Int, last: Int) -> Bool {
  0 <= first <= last < history.size and every index in first..last + 1 {
    seen = history[index]
    not seen.is_door_open and seen.temperature is not none and seen.outside is not none
  }
}

// `last` is no later than the first report to come 10 minutes or more after `first`.
pub spec fn is_soon_after(history: [Seen], first: Int, last: Int) -> Bool {
  0 <= first < last <= history.size
    and every index in first + 1..last { history[index].uptime - history[first].uptime < 10m }
}

// The reading fell by over 0.6 degrees, and by over twice what the room's rates put down to the
// weather.
pub spec fn has_fallen(from: Seen, to: Seen) -> Bool {
  from.temperature is some(before)
    and to.temperature is some(after)
    and to.outside is some(outside)
    and before - after > 0.6
    and before - after
      > 2.0 * weather_fall(before, outside, to.rates, to.uptime - from.uptime) + 0.6
}

spec fn weather_fall(from: F64, outside: F64, rates: Rates, time: Duration) -> F64 {
  max(from - rates.predict(from, outside, false, time, soaking: 0.0), 0.0)
}

pub spec fn is_sudden_fall(history: [Seen], first: Int, last: Int) -> Bool {
  is_watched(history, first, last)
    and is_soon_after(history, first, last)
    and has_fallen(history[first], history[last])
}

pub spec fn fell_suddenly_within(history: [Seen], period: Duration, uptime: Duration) -> Bool {
  any last in 0..history.size {
    uptime - history[last].uptime < period
      and any first in 0..last { is_sudden_fall(history, first, last) }
  }
}
