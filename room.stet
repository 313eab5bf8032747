// Decides whether one room wants heat.

import ./settings { Settings }

// What the daemon sees in one room.
pub data Reading {
  // In degrees Celsius, or none if the sensor didn't answer.
  temperature: F64?,

  // Whether the valve's end switch confirms that it's open. Don't report what it was told.
  is_valve_open: Bool = false,
}

// What to do with one room's valve, and why.
pub data RoomInstruction {
  open_valve: Bool,
  wants_heat: Bool,

  // The room is heated when it's below this temperature.
  goal: F64,
}

pub type Room { pub readonly wants_heat: Bool = false, goal: F64 = 0.0 }

// Heating goes on until a room is this far above its goal, so that runs aren't too short.
const overshoot = 0.5

pub fn Room.new() -> Room { Room {} }

// Drops a temperature that only a broken sensor would give, such as NaN, -127 or 85.
pub fn believable(temperature: F64?) -> F64? {
  degrees = try temperature
  if -40.0 <= degrees <= 60.0 { degrees } else { none }
}

pub spec fn risks_frost(reading: Reading, settings: Settings) -> Bool {
  reading.temperature is some(degrees) and -40.0 <= degrees < settings.frost_limit
}

// The first half of a step, which works out `wants_heat` for the boiler to act on.
pub fn Room.decide(edit self, reading: Reading, settings: Settings) {
  proved require settings.is_valid()
  claim if risks_frost(reading, settings) { @wants_heat }

  @goal = settings.frost_limit
  @wants_heat =
    believable(reading.temperature) is some(degrees) and needs_heat(degrees, @goal, @wants_heat)
}

// The second half of a step, once it's known what the boiler will do.
pub fn Room.instruct(self, reading: Reading, is_overrun: Bool) -> RoomInstruction {
  open_valve = @wants_heat or (is_overrun and reading.is_valve_open)
  RoomInstruction { open_valve, wants_heat: @wants_heat, goal: @goal }
}

fn needs_heat(temperature: F64, goal: F64, was_heating: Bool) -> Bool {
  temperature < goal or (was_heating and temperature < goal + overshoot)
}
