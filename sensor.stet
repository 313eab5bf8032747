// Decides whether to believe a thermometer, in a room or outside.

// What the sensor gave in one report. A temperature that only a broken one would give is none.
data Given { uptime: Duration, temperature: F64?, is_believed: Bool }

// The sensor's latest believable value, and when it began to give that.
data Value { degrees: F64, since: Duration }

pub type Sensor {
  // The reading in the latest report, or none if that was missing or stuck.
  pub readonly temperature: F64? = none,
  value: Value? = none,
  believed_at: Duration? = none,

  // Every report since the last restart, which only the proofs keep.
  pub readonly history: ProofOnly<List<Given>> = proof_only([]),
}
  claim if @temperature is some(degrees) { -40.0 <= degrees <= 60.0 }
  claim if @value is some(value) {
    any first in 0..@history.size {
      @is_unchanged_since(first, value.degrees) and @history[first].uptime == value.since
    }
  }
  claim every first in 0..@history.size {
    if @history[first].temperature is some(degrees) and @is_unchanged_since(first, degrees) {
      @value is some(value) and value.degrees == degrees and value.since <= @history[first].uptime
    }
  }
  claim if @believed_at is some(time) {
    any given in @history { given.is_believed and given.uptime == time }
  }
  claim every given in @history {
    if given.is_believed { @believed_at is some(time) and given.uptime <= time }
  }

// A still room or a dull day may really read the same for this long, but readings can't tell that
// from a fault.
const stuck_after = 12h

// An estimate that has run for this long may be too far out to heat a booking by. The estimate
// keeps its own time for its stages, in estimate.stet.
const recent_period = 48h

// A reading from -40 to 60 degrees. Any other counts as missing.
pub spec fn sound_reading(temperature: F64?) -> F64? {
  if temperature is some(degrees) and -40.0 <= degrees <= 60.0 { degrees } else { none }
}

// It gave `degrees` at `first`, and has given no other value since, though it may have been silent.
spec fn Sensor.is_unchanged_since(self, first: Int, degrees: F64) -> Bool {
  0 <= first < @history.size
    and @history[first].temperature == degrees
    and every index in first..@history.size {
      @history[index].temperature is none or @history[index].temperature == degrees
    }
}

// It gave this very value 12 hours or more before `uptime`, and has given no other since.
pub spec fn Sensor.is_stuck_at(self, temperature: F64?, uptime: Duration) -> Bool {
  temperature is some(degrees) and any first in 0..@history.size {
    @is_unchanged_since(first, degrees) and uptime - @history[first].uptime >= 12h
  }
}

// Its history has gained this report, whose reading is believed unless it's missing or stuck.
pub spec fn Sensor.has_read(self, before: Sensor, temperature: F64?, uptime: Duration) -> Bool {
  given = sound_reading(temperature)
  is_believed = @temperature is not none
  identical(@history, before.history + [Given { uptime, temperature: given, is_believed }])
    and identical(@temperature, if before.is_stuck_at(given, uptime) { none } else { given })
}

// One of its readings was believed less than 48 hours before `uptime`.
pub spec fn Sensor.has_recent_reading(self, uptime: Duration) -> Bool {
  any given in @history { given.is_believed and uptime - given.uptime < 48h }
}

// None of its readings will still be that recent once `wait` has passed.
pub spec fn Sensor.lapses_within(self, wait: Duration, uptime: Duration) -> Bool {
  every given in @history {
    if given.is_believed { uptime - given.uptime >= 48h - wait }
  }
}

pub spec fn Sensor.has_no_report_after(self, uptime: Duration) -> Bool {
  every given in @history { given.uptime <= uptime }
}

// It has no report after `latest`, or none at all if there's no such time.
pub spec fn Sensor.has_reports_only_until(self, latest: Duration?) -> Bool {
  if latest is some(uptime) { @has_no_report_after(uptime) } else { @history.size == 0 }
}

pub fn Sensor.new() -> Sensor { Sensor {} }

// Drops a temperature that only a broken sensor would give, such as NaN, -127 or 85.
fn believable(temperature: F64?) -> F64? {
  degrees = try temperature
  if -40.0 <= degrees <= 60.0 { degrees } else { none }
}

pub fn Sensor.observe(edit self, temperature: F64?, uptime: Duration) {
  proved require @has_no_report_after(uptime)
  claim @has_read(old self, temperature, uptime)

  given = believable(temperature)
  if given is some(degrees) and @value?.degrees != degrees {
    @value = Value { degrees, since: uptime }
  }

  is_stuck = @value is some(value) and uptime - value.since >= stuck_after
  @temperature = if is_stuck { none } else { given }
  if @temperature is not none { @believed_at = uptime }

  spec entry = Given { uptime, temperature: given, is_believed: @temperature is not none }
  @history = proof_only(@history + [entry])
}

// Returns how much longer its last believed reading counts as recent, which is zero if it has none.
pub fn Sensor.recent_for(self, uptime: Duration) -> Duration {
  claim (result > 0s) == @has_recent_reading(uptime)

  if @believed_at is some(time) { max(recent_period - (uptime - time), 0s) } else { 0s }
}
