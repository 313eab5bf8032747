// What the installer says about the plant.

pub data Settings {
  // The least time for which the boiler is off between two runs. It must be more than zero.
  minimum_rest: Duration = 10m,

  // How long valves are held open after a run, so that the boiler's heat has somewhere to go.
  overrun: Duration = 3m,

  // The longest that a healthy valve takes to open.
  valve_travel: Duration = 3m,

  // A door that's open for this long has been left open, and isn't just letting people in.
  door_grace: Duration = 5m,

  // Heating never starts more than this long before a booking. It must be more than zero.
  longest_preheat: Duration = 8h,

  // No room is left below this, in degrees Celsius. It must be above 0, and at most 40.
  frost_limit: F64 = 5.0,

  // The oil that the burner takes while it fires. From 0 to 100.
  litres_per_hour: F64 = 3.0,

  // With this many litres in the tank or fewer, oil is to be ordered. From 0 to 100,000.
  order_level: F64 = 400.0,

  // With this many or fewer, it's all kept for frost protection. From 0 to the order level.
  reserve: F64 = 100.0,

  // Once it's lit, the boiler runs on for this long even if no room wants heat, so that the burner
  // doesn't soot up. Take it from the burner's manual. From 0 to 30 minutes.
  shortest_run: Duration = 0s,
}

// Nobody wants a room warmer than this, so a higher number is a slip that would waste oil.
pub const warmest_request = 40.0

// Hirers are numbered from 0.
pub const hirer_count = 10_000

// These are in litres an hour, and in litres.
const largest_burner = 100.0
pub const largest_tank = 100_000.0

const longest_run_on = 30m

// Returns a rest of 10 minutes, 3 each for the overrun and the valves, 5 for a door, a preheat of
// up to 8 hours and a frost limit of 5 degrees. The burner takes 3 litres an hour, oil is ordered
// at 400 litres, and the reserve is 100. The shortest run is 0.
export fn Settings.typical() -> Settings { Settings {} }

// What the claims rely on. It's kept apart from `is_valid`, so that a slip there is caught.
pub spec fn Settings.is_safe(self) -> Bool {
  min(@minimum_rest, @longest_preheat) > 0s
    and min(@overrun, min(@valve_travel, @door_grace)) >= 0s
    and 0.0 < @frost_limit <= 40.0
    and 0.0 <= @litres_per_hour <= 100.0
    and 0.0 <= @reserve <= @order_level <= 100_000.0
    and 0s <= @shortest_run <= 30m
}

// C leaves a forgotten field at zero, which mustn't switch off the rest or the frost protection.
pub fn Settings.is_valid(self) -> Bool {
  @minimum_rest > 0s
    and @overrun >= 0s
    and @valve_travel >= 0s
    and @door_grace >= 0s
    and @longest_preheat > 0s
    and 0.0 < @frost_limit <= warmest_request
    and 0.0 <= @litres_per_hour <= largest_burner
    and 0.0 <= @reserve <= @order_level <= largest_tank
    and 0s <= @shortest_run <= longest_run_on
}
