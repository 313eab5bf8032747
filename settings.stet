// What the installer says about the plant.

// raw.stet describes each field.
pub data Settings {
  minimum_rest: Duration = 10m,
  overrun: Duration = 3m,
  valve_travel: Duration = 3m,
  door_grace: Duration = 5m,
  longest_preheat: Duration = 8h,
  frost_limit: F64 = 5.0,
  litres_per_hour: F64 = 3.0,
  order_level: F64 = 400.0,
  reserve: F64 = 100.0,
  shortest_run: Duration = 0s,
}

// Nobody wants a room warmer than this, so a higher number is a slip that would waste oil.
pub const warmest_request = 40.0

// Hirers are numbered from 0.
pub const hirer_count = 10_000

// These are in litres an hour, and in litres.
const largest_burner = 100.0
pub const largest_tank = 100_000.0

// The most that the shortest run may be set to.
const shortest_run_limit = 30m

// What the claims rely on. It's kept apart from `is_valid`, so that a slip there is caught.
pub spec fn Settings.is_safe(self) -> Bool {
  min(@minimum_rest, @longest_preheat) > 0s
    and min(@overrun, min(@valve_travel, @door_grace)) >= 0s
    and 0.0 < @frost_limit <= 40.0
    and 0.0 <= @litres_per_hour <= 100.0
    and 0.0 <= @reserve <= @order_level <= 100_000.0
    and 0s <= @shortest_run <= 30m
}

// C leaves a forgotten field at zero, which mustn't switch off the rest or the frost protection.
pub fn Settings.is_valid(self) -> Bool {
  @minimum_rest > 0s
    and @overrun >= 0s
    and @valve_travel >= 0s
    and @door_grace >= 0s
    and @longest_preheat > 0s
    and 0.0 < @frost_limit <= warmest_request
    and 0.0 <= @litres_per_hour <= largest_burner
    and 0.0 <= @reserve <= @order_level <= largest_tank
    and 0s <= @shortest_run <= shortest_run_limit
}
