// Decides whether one room wants heat.

import ./draught { DraughtWatch }
import ./estimate { Estimate, Interval, estimate_margin }
import ./history { Seen, fell_suddenly_within, is_left_open, is_open_since }
import ./learner { Learner, Sample }
import ./ledger { Payer }
import ./planner { Booking, Outlook, Plan, Purpose, has_booking_now, is_occupied, make_plan }
import ./sensor { Sensor, sound_reading }
import ./settings { Settings }
import ./thermal { Rates, soaking_after }

// What the daemon sees in one room.
pub data Reading {
  // In degrees Celsius, or none if the sensor didn't answer.
  temperature: F64?,

  // Whether the valve's end switch confirms that it's open. Don't report what it was told.
  is_valve_open: Bool = false,

  // Whether any door that chills this room is open.
  is_door_open: Bool = false,
}

pub type Condition =
  | fine
  // It's well below its goal with no sign of an open door, as on a cold morning. It needs more
  // heat.
  | just_cold
  // A door has been open too long. Heat would be wasted, so it only gets frost protection.
  | door_left_open
  // It's cooling far faster than the weather explains, so something without a switch is open. This
  // is treated like a door that's left open.
  | draught

// What to do with one room's valve, and why.
pub data RoomInstruction {
  open_valve: Bool,
  wants_heat: Bool,

  // The room is heated when it's below this temperature.
  goal: F64,
  purpose: Purpose,
  condition: Condition,

  // The sensor is missing or broken, or has read the same for 12 hours, so the room is being run on
  // an estimate. Its bookings only count within 48 hours of a believed reading since the last
  // restart.
  has_sensor_fault: Bool,

  // The valve was told to open, and has had time to, but its switch doesn't confirm it.
  is_valve_stuck: Bool,
}

// What's the same for every room in one step.
pub data Surroundings {
  now: Moment,
  uptime: Duration,
  outside: F64?,
  bookings: [Booking],
  is_on_reserve: Bool,
}

pub type Room {
  pub readonly learner: Learner,
  pub readonly sensor: Sensor = Sensor.new(),
  pub readonly wants_heat: Bool = false,
  pub readonly plan: Plan = Plan {},
  pub readonly condition: Condition = :fine,
  pub readonly goal: F64 = 0.0,

  // It knows of a booking that's in progress, whether or not that's being heated for.
  has_people: Bool = false,

  // This begins again from each believed reading.
  estimate: Estimate = Estimate.new(),
  last_step: LastStep? = none,

  // The walls' soaking is between these, since nobody knows what the heating did before the first
  // step. They follow the heating alone, so they hold no reading. We measure and estimate by the
  // least, as a restart usually finds a room at rest, and plan by the most, which errs toward more
  // heat.
  least_soaking: F64 = 0.0,
  most_soaking: F64 = 1.0,

  told_open_at: Duration? = none,
  door_opened_at: Duration? = none,
  draughts: DraughtWatch = DraughtWatch.new(),
  pub readonly history: ProofOnly<List<Seen>> = proof_only([]),
}
  claim @draughts.agrees_with(@history)
  claim (@door_opened_at is not none) == (@history.last() is some(last) and last.is_door_open)
  claim if @door_opened_at is not none {
    any first in 0..@history.size { is_open_since(@history, first) }
  }
  claim every first in 0..@history.size {
    if is_open_since(@history, first) { @door_opened_at == @history[first].uptime }
  }

data LastStep { uptime: Duration, is_heated: Bool }

// Heating goes on until a room is this far above its goal, so that runs aren't too short.
const overshoot = 0.5

// A room that's further than this below its goal feels cold.
const noticeable_shortfall = 1.0

// Without an outside reading we plan for a hard frost, which wastes some oil but harms nothing.
const assumed_outside = -5.0

pub fn Room.new(rates: Rates) -> Room {
  proved require rates.is_possible()

  Room { learner: Learner.new(rates) }
}

// Returns the latest temperature, which is an estimate if the sensor has failed.
pub fn Room.temperature(self) -> F64 { @estimate.degrees }

pub spec fn Room.risks_frost(self, settings: Settings) -> Bool {
  @sensor.temperature is some(degrees) and degrees < settings.frost_limit
}

pub spec fn Room.is_booked_and_cold(self, index: Int, bookings: [Booking], now: Moment) -> Bool {
  @sensor.temperature is some(degrees) and any booking in bookings {
    booking.is_in_progress(index, now) and degrees < booking.temperature
  }
}

pub spec fn would_lose_heat(condition: Condition, reading: Reading) -> Bool {
  condition is :draught or (condition is :door_left_open and reading.is_door_open)
}

// What the step that has just been taken had to go by, given the rates that it began with.
pub spec fn Room.outlook(
  self,
  rates: Rates,
  now: Moment,
  outside: F64?,
  settings: Settings,
) -> Outlook {
  Outlook {
    now,
    temperature: @sensor.temperature else @temperature(),
    outside: sound_reading(outside) else -5.0,
    rates,
    floor: @frost_goal(settings),
    soaking: @most_soaking,
  }
}

pub spec fn Room.frost_goal(self, settings: Settings) -> F64 {
  settings.frost_limit + if @sensor.temperature is none { 3.0 } else { 0.0 }
}

pub spec fn Room.is_fairly_charged_to(self, payer: Payer, goal: F64, settings: Settings) -> Bool {
  match payer {
    :nobody => true
    :frost => goal == @frost_goal(settings)
    :hirer(hirer) =>
      @plan.set_by is some(booking) and booking.hirer == hirer and booking.temperature == goal
  }
}

// The room is colder than a booking whose preheat has to have begun.
pub spec fn is_due_a_preheat(
  room: Int,
  outlook: Outlook,
  bookings: [Booking],
  settings: Settings,
) -> Bool {
  any booking in bookings {
    booking.is_to_come(room, outlook.now)
      and outlook.temperature < booking.temperature
      and booking.preheat_due(outlook, settings) <= outlook.now
  }
}

// The room is less than half a degree above its floor, or above a booking that it's time to heat
// for.
pub spec fn has_use_for_heat(
  room: Int,
  outlook: Outlook,
  bookings: [Booking],
  settings: Settings,
) -> Bool {
  outlook.temperature < outlook.floor + 0.5 or any booking in bookings {
    booking.may_have_heat(room, outlook, settings)
      and outlook.temperature < booking.temperature + 0.5
  }
}

// Its bookings count, and after `wait` either one of them is due, or its goal is a booking's and
// they have lapsed.
pub spec fn Room.has_something_due_in(
  self,
  wait: Duration,
  index: Int,
  outlook: Outlook,
  uptime: Duration,
  bookings: [Booking],
  settings: Settings,
) -> Bool {
  @sensor.has_recent_reading(uptime)
    and ((@plan.goal > outlook.floor and @sensor.lapses_within(wait, uptime))
      or any booking in bookings {
        booking.is_due_at(outlook.now + wait, index, outlook, settings)
      })
}

pub spec fn Room.has_past(self) -> Bool { @last_step is not none }

// It remembers no report, as after a restart.
pub spec fn Room.is_fresh(self) -> Bool {
  @history.size == 0 and @sensor.history.size == 0 and not @has_past()
}

// Its valve was reported open in the last step, and the boiler was told to fire.
pub spec fn Room.is_being_heated(self) -> Bool { @last_step is some(last) and last.is_heated }

// Its temperature is its reading, if that's believed. An estimate starts at the frost limit, or at
// the outside temperature if that's higher. It then only moves toward the outside, unless it's
// heated.
pub spec fn Room.is_tracked_from(self, before: Room, outside: F64?, settings: Settings) -> Bool {
  if @sensor.temperature is some(degrees) { return @temperature() == degrees }

  weather = sound_reading(outside) else -5.0
  if not before.has_past() { return @temperature() == max(weather, settings.frost_limit) }

  @temperature() >= min(before.temperature(), weather)
    and (before.is_being_heated() or @temperature() <= max(before.temperature(), weather))
}

// Its history has gained this report, and nothing else.
pub spec fn Room.has_seen(
  self,
  before: Room,
  reading: Reading,
  uptime: Duration,
  outside: F64?,
) -> Bool {
  identical(@history, before.history + [@seen(before.learner.rates, reading, uptime, outside)])
}

spec fn Room.seen(self, rates: Rates, reading: Reading, uptime: Duration, outside: F64?) -> Seen {
  Seen {
    uptime,
    is_door_open: reading.is_door_open,
    temperature: @sensor.temperature,
    outside: sound_reading(outside),
    rates,
  }
}

// The second half of a step leaves what the first half decided as it was.
pub spec fn Room.has_decision_of(self, before: Room) -> Bool {
  identical(self, Room {
    ..before,
    learner: @learner,
    last_step: @last_step,
    told_open_at: @told_open_at,
  })
}

// The rules that the first half of a step leaves a room with. Each is named for the claim on
// `Hall.step` that rests on it.
pub spec fn Room.is_decided(
  self,
  index: Int,
  reading: Reading,
  around: Surroundings,
  settings: Settings,
) -> Bool {
  outlook = @outlook(@learner.rates, around.now, around.outside, settings)
  @keeps_frost_rule(outlook, settings)
    and @keeps_comfort_rule(index, reading, around)
    and @keeps_preheat_rule(index, reading, outlook, around, settings)
    and @keeps_excuses_rule(around.uptime, settings)
    and @keeps_thrift_rule(index, outlook, around, settings)
    and @keeps_reserve_rule(around, settings)
    and @keeps_lapsed_bookings_rule(around, settings)
    and @keeps_waking_rule(index, outlook, around, settings)
}

// This is what `do_bookings_count` has to work out.
spec fn Room.may_heat_bookings(self, around: Surroundings) -> Bool {
  @sensor.has_recent_reading(around.uptime) and not around.is_on_reserve
}

// This covers a room without its sensor too, whose floor is higher.
spec fn Room.keeps_frost_rule(self, outlook: Outlook, settings: Settings) -> Bool {
  @plan.goal >= outlook.floor
    and if @risks_frost(settings) or outlook.temperature < outlook.floor { @wants_heat }
}

spec fn Room.keeps_comfort_rule(self, index: Int, reading: Reading, around: Surroundings) -> Bool {
  if not around.is_on_reserve and @is_booked_and_cold(index, around.bookings, around.now) {
    @wants_heat or would_lose_heat(@condition, reading)
  }
}

spec fn Room.keeps_preheat_rule(
  self,
  index: Int,
  reading: Reading,
  outlook: Outlook,
  around: Surroundings,
  settings: Settings,
) -> Bool {
  if @may_heat_bookings(around) and is_due_a_preheat(index, outlook, around.bookings, settings) {
    @wants_heat or would_lose_heat(@condition, reading)
  }
}

spec fn Room.keeps_excuses_rule(self, uptime: Duration, settings: Settings) -> Bool {
  (@condition is :door_left_open) == is_left_open(@history, uptime, settings.door_grace)
    and if @condition is :draught { fell_suddenly_within(@history, 20m, uptime) }
}

spec fn Room.keeps_thrift_rule(
  self,
  index: Int,
  outlook: Outlook,
  around: Surroundings,
  settings: Settings,
) -> Bool {
  if @wants_heat { has_use_for_heat(index, outlook, around.bookings, settings) }
}

spec fn Room.keeps_reserve_rule(self, around: Surroundings, settings: Settings) -> Bool {
  if @wants_heat and around.is_on_reserve { @temperature() < @frost_goal(settings) + 0.5 }
}

spec fn Room.keeps_lapsed_bookings_rule(self, around: Surroundings, settings: Settings) -> Bool {
  if @wants_heat and @temperature() >= settings.frost_limit + 3.0 + 0.5 {
    @may_heat_bookings(around)
      and @plan.changes_within(around.now, around.now + @sensor.recent_for(around.uptime))
  }
}

spec fn Room.keeps_waking_rule(
  self,
  index: Int,
  outlook: Outlook,
  around: Surroundings,
  settings: Settings,
) -> Bool {
  every booking in around.bookings {
    if @may_heat_bookings(around) { @plan.looks_again_in_time(booking, index, outlook, settings) }
  }
}

// Its plan's goal is set by one of its bookings, if they count, or else is that of frost
// protection. It's heated to that goal, unless something is letting the heat out.
pub spec fn Room.has_goal_from(self, index: Int, around: Surroundings, settings: Settings) -> Bool {
  outlook = @outlook(@learner.rates, around.now, around.outside, settings)
  is_open = @condition is :door_left_open | :draught
  @goal == (if is_open { outlook.floor } else { @plan.goal })
    and if @may_heat_bookings(around) {
      @plan.is_set_fairly(around.bookings, index, outlook, settings)
    } else {
      @plan.set_by is none and @plan.goal == outlook.floor
    }
}

// It knows of any booking that's in progress, unless it has no reading.
pub spec fn Room.expects_people(self, index: Int, around: Surroundings) -> Bool {
  if is_occupied(index, around.bookings, around.now) { @has_people or @sensor.temperature is none }
}

// Its plan only asks to be looked at again for something that's due.
pub spec fn Room.waits_for_cause(
  self,
  index: Int,
  around: Surroundings,
  settings: Settings,
) -> Bool {
  time = @plan.changes_at else return true
  outlook = @outlook(@learner.rates, around.now, around.outside, settings)
  not around.is_on_reserve
    and @has_something_due_in(
      time - around.now,
      index,
      outlook,
      around.uptime,
      around.bookings,
      settings,
    )
}

// The first half of a step, which works out `wants_heat` for the boiler to act on.
pub fn Room.decide(
  edit self,
  index: Size,
  reading: Reading,
  around: Surroundings,
  settings: Settings,
) {
  proved require settings.is_safe() and identical(around.outside, sound_reading(around.outside))
  proved require @sensor.has_no_report_after(around.uptime)
  claim @sensor.has_read(old @sensor, reading.temperature, around.uptime)
  claim @is_decided(index, reading, around, settings)
  claim @has_goal_from(index, around, settings) and @expects_people(index, around)
  claim @waits_for_cause(index, around, settings)
  claim @is_tracked_from(old self, around.outside, settings)
  claim identical(@learner, old @learner)
    and @has_seen(old self, reading, around.uptime, around.outside)

  @sensor.observe(reading.temperature, around.uptime)
  outside = around.outside else assumed_outside
  @follow_temperature(around.uptime, outside, settings.frost_limit)
  @follow_soaking(around.uptime)

  floor = settings.frost_limit + if @sensor.temperature is none { estimate_margin } else { 0.0 }
  rates = @learner.rates
  outlook = Outlook {
    now: around.now,
    temperature: @temperature(),
    outside,
    rates,
    floor,
    soaking: @most_soaking,
  }

  // On reserve, people may come though they get no heat. Otherwise a booking that doesn't count is
  // ignored, as its room has no reading to learn from.
  are_counted = @do_bookings_count(around)
  @has_people =
    (are_counted or around.is_on_reserve) and has_booking_now(around.bookings, index, around.now)
  if are_counted {
    @plan = make_plan(around.bookings, index, @has_people, outlook, settings, @plan)

    // A booking's heat has to stop as the room's last reading gets too old.
    if @plan.goal > floor {
      @plan.look_again_by(around.now + @sensor.recent_for(around.uptime))
    }
  } else {
    @plan = Plan { goal: floor }
  }

  opening = @watch_doors(reading, around, settings)
  @goal = if opening is none { @plan.goal } else { floor }
  @wants_heat = needs_heat(@temperature(), @goal, @wants_heat)
  @condition =
    opening else (if @temperature() < @goal - noticeable_shortfall { :just_cold } else { :fine })
}

// Bookings are only heated for while the room has a recent reading, and never from the reserve.
pub fn Room.do_bookings_count(self, around: Surroundings) -> Bool {
  not around.is_on_reserve and @sensor.recent_for(around.uptime) > 0s
}

// Returns what's letting the heat out, if anything is.
fn Room.watch_doors(
  edit self,
  reading: Reading,
  around: Surroundings,
  settings: Settings,
) -> Condition? {
  proved require identical(around.outside, sound_reading(around.outside))
  claim if result is some(:draught) { fell_suddenly_within(@history, 20m, around.uptime) }
  claim @has_seen(old self, reading, around.uptime, around.outside)
  claim (result is some(:door_left_open))
    == is_left_open(@history, around.uptime, settings.door_grace)

  spec seen = @seen(@learner.rates, reading, around.uptime, around.outside)
  if not reading.is_door_open
      and @sensor.temperature is some(temperature)
      and around.outside is some(outside) {
    @draughts.observe(around.uptime, temperature, outside, @learner.rates, @most_soaking)
  } else {
    @draughts.excuse(around.uptime)
  }

  @door_opened_at = if reading.is_door_open { @door_opened_at else around.uptime } else { none }
  @history = proof_only(@history + [seen])
  if @door_opened_at is some(opened) and around.uptime - opened >= settings.door_grace {
    return :door_left_open
  }

  if @draughts.pauses_heating(around.uptime) { :draught } else { none }
}

// What the boiler is doing as a result of a step. It's `running_on` if it only fires to finish its
// shortest run.
pub type Burner = firing | running_on | just_stopped | off

pub fn Burner.is_lit(self) -> Bool { self is :firing | :running_on }

// Returns whether a room's valve has to be open for the boiler's sake, whatever the room wants.
// `last_payer` paid for the room in the stretch that has just ended.
pub fn Burner.holds_valve_open(self, reading: Reading, last_payer: Payer) -> Bool {
  match self {
    :running_on => last_payer is not :nobody
    :just_stopped => reading.is_valve_open
    :firing | :off => false
  }
}

// The second half of a step, once it's known what the boiler will do.
pub fn Room.instruct(
  edit self,
  index: Size,
  reading: Reading,
  around: Surroundings,
  settings: Settings,
  burner: Burner,
  last_payer: Payer,
) -> RoomInstruction {
  proved require @expects_people(index, around)
  claim result.wants_heat == old @wants_heat and identical(result.goal, old @goal)
  claim result.open_valve == (@wants_heat or burner.holds_valve_open(reading, last_payer))
  claim result.condition == old @condition and @has_decision_of(old self)
  claim result.has_sensor_fault == (@sensor.temperature is none)
  claim @has_past() and @is_being_heated() == (burner.is_lit() and reading.is_valve_open)
  claim if reading.is_door_open { @learner.has_skipped_reading_since(old @learner) }
  claim if @sensor.temperature is none or is_occupied(index, around.bookings, around.now) {
    @learner.has_learned_nothing_since(old @learner)
  }

  is_heated = burner.is_lit() and reading.is_valve_open
  @last_step = LastStep { uptime: around.uptime, is_heated }
  @learn(reading, around, is_heated)

  open_valve = @wants_heat or burner.holds_valve_open(reading, last_payer)
  @told_open_at = if open_valve { @told_open_at else around.uptime } else { none }
  is_valve_due = @told_open_at is some(told) and around.uptime - told > settings.valve_travel

  RoomInstruction {
    open_valve,
    wants_heat: @wants_heat,
    goal: @goal,
    purpose: @plan.purpose,
    condition: @condition,
    has_sensor_fault: @sensor.temperature is none,
    is_valve_stuck: is_valve_due and not reading.is_valve_open,
  }
}

// Returns who pays for the heat that the room is sent from this step until the next, unless the
// boiler is running on.
pub fn Room.payer(self) -> Payer {
  if not (@wants_heat and @last_step is some(last) and last.is_heated) { return :nobody }
  if @condition is :door_left_open | :draught { return :frost }
  if @plan.set_by is some(booking) { :hirer(booking.hirer) } else { :frost }
}

// People warm a room too, so it's only measured while it's empty and shut.
fn Room.learn(edit self, reading: Reading, around: Surroundings, is_heated: Bool) {
  // A draught is first noticed with the door shut, so an open one finds nothing left to drop.
  if @draughts.pauses_learning(around.uptime) and not reading.is_door_open {
    @learner.keep_only_rates()
  } else if @has_people {
    @learner.keep_slower_warming()
  } else if reading.is_door_open {
    @learner.keep_heated_stretch(around.uptime, is_heated)
  } else if @sensor.temperature is some(temperature) and around.outside is some(outside) {
    soaking = @least_soaking
    @learner.observe(Sample { uptime: around.uptime, temperature, outside, is_heated, soaking })
  } else {
    @learner.keep_only_rates()
  }
}

fn Room.follow_temperature(edit self, uptime: Duration, outside: F64, frost_limit: F64) {
  proved require outside >= -40.0 and frost_limit > 0.0

  if @sensor.temperature is some(degrees) {
    @estimate = Estimate.from_reading(degrees, uptime)
  } else if @last_step is some(last) {
    interval = Interval {
      from: last.uptime,
      to: uptime,
      outside,
      is_heated: last.is_heated,
      is_door_open: @door_opened_at is not none,
      soaking: @least_soaking,
    }

    @estimate.carry_forward(interval, @learner.rates)
  } else {
    @estimate = Estimate.guess(outside, frost_limit, uptime)
  }
}

fn Room.follow_soaking(edit self, uptime: Duration) {
  last = @last_step else return
  @least_soaking = soaking_after(@least_soaking, last.is_heated, uptime - last.uptime)
  @most_soaking = soaking_after(@most_soaking, last.is_heated, uptime - last.uptime)
}

fn needs_heat(temperature: F64, goal: F64, was_heating: Bool) -> Bool {
  temperature < goal or (was_heating and temperature < goal + overshoot)
}
