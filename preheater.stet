// Runs the heating of a village hall. The daemon that owns the sensors and relays makes a `Hall`,
// calls `step` with what it sees, and does as it's told.

must not panic

import ./boiler { Boiler, Command }
import ./room { Reading, Room, RoomInstruction, risks_frost }
import ./settings { Settings }

// What the daemon sees now.
pub data Report {
  // The time on a clock that's never set, such as CLOCK_MONOTONIC. It times the boiler's rest.
  uptime: Duration,

  // One reading for each room, in order.
  rooms: [Reading],
}

pub data Instructions {
  fire_boiler: Bool,

  // One instruction for each room, in order.
  rooms: List<RoomInstruction>,

  // Call `step` again after this long, or sooner if a valve's switch changes.
  wake_in: Duration,
}

pub type BadSetup = bad_settings | no_rooms
pub type BadReport = wrong_room_count | uptime_went_back

pub type Hall { settings: Settings, boiler: Boiler, rooms: List<Room> }
  claim @settings.is_valid() and @boiler.minimum_rest == @settings.minimum_rest
  claim every method { identical(@settings, old @settings) }

const busy_interval = 1m
const quiet_interval = 5m

// The boiler begins with a rest, since it may have been running until the daemon started.
export fn Hall.new(settings: Settings, room_count: Size) -> Hall fails BadSetup {
  claim if succeeds {
    identical(result.settings, settings) and result.boiler.history.size == 0
  }

  if not settings.is_valid() { fail :bad_settings }
  if room_count == 0 { fail :no_rooms }

  rooms = List.filled(room_count, Room.new())
  Hall { settings, boiler: Boiler.new(settings.minimum_rest), rooms }
}

// Says what the boiler and the valves should do. If it fails, switch the boiler off and leave the
// valves alone. A full rest then begins at the next good report.
export fn Hall.step(edit self, report: Report) -> Instructions fails BadReport {
  claim fails
    == (report.rooms.size != old @rooms.size
      or (old @boiler.commanded_at is some(before) and report.uptime < before))
  claim if succeeds { result.rooms.size == report.rooms.size }

  // **Open valve.** The boiler only fires for a room that wants heat, whose valve is confirmed open
  // and will stay open.
  claim if succeeds and result.fire_boiler {
    any index, told in result.rooms {
      told.wants_heat and told.open_valve and report.rooms[index].is_valve_open
    }
  }

  // **Rest.** What the daemon is told is the history that Boiler's claim is about.
  claim if succeeds {
    @boiler.history
      == old @boiler.history + [Command { at: report.uptime, fire: result.fire_boiler }]
  } else {
    @boiler.history.size == 0
  }

  // **Frost.** Nothing but the two rules above keeps heat from a room that's below the limit.
  claim if succeeds {
    every index, reading in report.rooms {
      if risks_frost(reading, @settings) {
        result.rooms[index].open_valve
          and if reading.is_valve_open and (old @boiler).rest_left(report.uptime) <= 0s {
            result.fire_boiler
          }
      }
    }
  }

  if @fault_in(report) is some(fault) {
    @boiler = Boiler.new(@settings.minimum_rest)
    fail fault
  }

  has_demand = decide_rooms(edit @rooms, report, @settings)
  fire_boiler = @boiler.command(report.uptime, has_demand)
  is_overrun = @boiler.overrun_left(report.uptime, @settings.overrun) > 0s
  rooms = instruct_rooms(@rooms, report, is_overrun)
  wake_in = @time_to_wake(report, rooms)
  Instructions { fire_boiler, rooms, wake_in }
}

// Returns whether any room wants heat through a valve that's confirmed open.
fn decide_rooms(edit rooms: [Room], report: Report, settings: Settings) -> Bool {
  proved require rooms.size == report.rooms.size and settings.is_valid()
  claim result == any index, room in rooms { room.wants_heat and report.rooms[index].is_valve_open }
  claim every index, reading in report.rooms {
    if risks_frost(reading, settings) { rooms[index].wants_heat }
  }

  var has_demand = false
  for index, reading in report.rooms {
    invariant has_demand
      == any done in 0..index { rooms[done].wants_heat and report.rooms[done].is_valve_open }
    invariant every done in 0..index {
      if risks_frost(report.rooms[done], settings) { rooms[done].wants_heat }
    }

    rooms[index].decide(reading, settings)
    if rooms[index].wants_heat and reading.is_valve_open { has_demand = true }
  }

  has_demand
}

fn instruct_rooms(rooms: [Room], report: Report, is_overrun: Bool) -> List<RoomInstruction> {
  proved require rooms.size == report.rooms.size
  claim result.size == rooms.size
  claim every index, told in result {
    told.wants_heat == rooms[index].wants_heat and if told.wants_heat { told.open_valve }
  }

  List.filled_by(rooms.size, index => rooms[index].instruct(report.rooms[index], is_overrun))
}

fn Hall.fault_in(self, report: Report) -> BadReport? {
  if report.rooms.size != @rooms.size { return :wrong_room_count }
  if @boiler.commanded_at is some(before) and report.uptime < before { return :uptime_went_back }
  none
}

fn Hall.time_to_wake(self, report: Report, rooms: [RoomInstruction]) -> Duration {
  claim 0s < result <= 5m

  var wait = if rooms.any(told => told.open_valve) { busy_interval } else { quiet_interval }
  if rooms.any(told => told.wants_heat) { wait = sooner(wait, @boiler.rest_left(report.uptime)) }
  wait
}

// Cuts a wait short for an event, unless that has already happened.
fn sooner(wait: Duration, event_in: Duration) -> Duration {
  if 0s < event_in < wait { event_in } else { wait }
}
