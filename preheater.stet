// Runs the heating of a village hall. The daemon that owns the sensors and relays makes a `Hall`,
// calls `step` with what it sees, and does as it's told.

must not panic

import ./boiler { Boiler, Command }
import ./history { fell_suddenly_within, is_left_open }
import ./ledger {
  BadAccounts, BadLevel, HirerAccount, Ledger, Oil, Payer, Statement, are_listed_in_order,
  are_sound_accounts,
}
import ./planner { Booking, Outlook, is_occupied }
import ./raw { Report }
import ./room {
  Burner, Reading, Room, RoomInstruction, Surroundings, has_use_for_heat, is_due_a_preheat,
  would_lose_heat,
}
import ./sensor { Sensor, sound_reading }
import ./settings { Settings, hirer_count, warmest_request }
import ./thermal { Rates }

pub data Instructions {
  fire_boiler: Bool,

  // One instruction for each room, in order.
  rooms: List<RoomInstruction>,

  // Call `step` again after this long, or at once if a door, a valve, the bookings or the level
  // change.
  wake_in: Duration,

  // The outside sensor is missing or broken, or has read the same for 12 hours, so a hard frost is
  // being assumed.
  has_outside_fault: Bool,

  // How much oil is left, now that what was burned up to this report has been counted.
  oil: Oil,
}

// `bad_rates` holds the index of the room.
pub type BadSetup = bad_settings | no_rooms | bad_rates(Size)

// `index` is the booking's position in the list.
pub data BadBooking { index: Size, fault: BookingFault }
pub type BookingFault = unknown_room | bad_times | bad_temperature | bad_hirer

// It's `bad_time` if the calendar or the uptime is over 2^59 microseconds from zero. That's checked
// after the number of rooms, and before whether the uptime went back.
pub type BadReport = wrong_room_count | uptime_went_back | bad_time

// One boiler and the rooms that it heats, with their bookings, what's been learned of them and the
// oil accounts. Make one with `new` as the daemon starts, call `step` for as long as it runs, and
// then drop it.
pub type Hall {
  settings: Settings,
  boiler: Boiler,
  outside: Sensor = Sensor.new(),
  rooms: List<Room>,
  bookings: List<Booking> = [],
  ledger: Ledger,
}
  claim @settings.is_safe() and @boiler.minimum_rest == @settings.minimum_rest
  claim @boiler.shortest_run == @settings.shortest_run
  claim every booking in @bookings { booking.is_sound(@rooms.size) }
  claim @ledger.payers.size == @rooms.size and @ledger.counted_to == @boiler.commanded_at
  claim (@ledger.sharers() > 0) == @boiler.is_firing()
  claim @ledger.litres_per_hour == @settings.litres_per_hour
  claim @outside.has_reports_only_until(@boiler.commanded_at)
  claim every room in @rooms { room.sensor.has_reports_only_until(@boiler.commanded_at) }

const busy_interval = 1m
const quiet_interval = 5m

// Makes a hall with one room for each of `rates`. The boiler begins with a rest, since it may have
// been running until the daemon started.
export fn Hall.new(settings: raw.Settings, rates: [Rates]) -> Hall fails BadSetup {
  claim succeeds
    == (settings.has_sound_times()
      and settings.typed().is_safe()
      and rates.size > 0
      and every each in rates { each.is_possible() })
  claim if succeeds {
    identical(result.settings, settings.typed())
      and result.boiler.history.size == 0
      and result.outside.history.size == 0
      and result.bookings.size == 0
  }

  // Each room's learner starts with the rates that were given for it, and holds no reading.
  claim if succeeds {
    result.rooms.size == rates.size and every index, room in result.rooms {
      room.learner.holds_only(rates[index]) and room.is_fresh()
    }
  }

  // Its accounts are empty, and its level is unknown.
  claim if succeeds {
    result.ledger.has_accounts(rates.map(_ => 0.0), []) and result.ledger.level() is none
  }

  typed = settings.typed()
  if not (settings.has_sound_times() and typed.is_valid()) { fail :bad_settings }
  if rates.is_empty() { fail :no_rooms }
  if rates.find_where(each => not each.is_valid()) is some(index) { fail :bad_rates(index) }

  rooms = rates.map(each => Room.new(each))
  ledger = Ledger.new(typed.litres_per_hour, rooms.size)
  boiler = Boiler.new(typed.minimum_rest, typed.shortest_run)
  Hall { settings: typed, boiler, rooms, ledger }
}

// Replaces all the bookings. They may overlap, and be in any order. If one is bad, the old ones
// stay.
export fn Hall.set_bookings(edit self, bookings: [raw.Booking]) fails BadBooking {
  claim succeeds == every booking in bookings {
    booking.has_sound_times() and booking.typed().is_sound(@rooms.size)
  }

  claim identical(
    @bookings,
    if succeeds { bookings.map(each => each.typed()) } else { old @bookings },
  )
  claim identical(self, Hall { ..old self, bookings: @bookings })

  for index, booking in bookings {
    if fault_in_booking(booking, @rooms.size) is some(fault) { fail BadBooking { index, fault } }
  }

  @bookings = bookings.map(each => each.typed())
}

fn fault_in_booking(booking: raw.Booking, room_count: Size) -> BookingFault? {
  if not 0 <= booking.room < room_count { return :unknown_room }
  if not booking.has_sound_times() or booking.end <= booking.start { return :bad_times }
  if not 0.0 <= booking.temperature <= warmest_request { return :bad_temperature }
  if 0 <= booking.hirer < hirer_count { none } else { :bad_hirer }
}

// Returns what's been learned of a room, or none if there's no such room. Save it now and then, and
// give it to `new` after a restart.
export fn Hall.rates(self, room: Int) -> Rates? {
  // These are the rates that `step`'s claims are about, and `new` will take them back.
  claim (result is not none) == (0 <= room < @rooms.size)
  claim if result is some(rates) {
    identical(rates, @rooms[room].learner.rates) and rates.is_possible()
  }

  (try @rooms.get(room)).learner.rates
}

// Returns the accounts and the tank's level, with the oil counted up to the last report.
export fn Hall.statement(self) -> Statement {
  claim @ledger.has_accounts(result.frost, result.hirers) and result.level == @ledger.level()
  claim are_listed_in_order(result.hirers)

  @ledger.statement()
}

// Replaces all the accounts, with a statement's after a restart, or for a new quarter with a 0 for
// each room and no hirers. Hirers may be in any order. If anything is bad, the old accounts stay.
export fn Hall.set_accounts(edit self, frost: [F64], hirers: [HirerAccount]) fails BadAccounts {
  claim succeeds == are_sound_accounts(frost, hirers, @rooms.size)
  claim if succeeds { @ledger.has_accounts(frost, hirers) } else { identical(self, old self) }
  claim identical(self, Hall { ..old self, ledger: @ledger })
  claim @ledger.differs_only_in_accounts(old @ledger)

  @ledger.set_accounts(frost, hirers)
}

// Sets the tank's level after a dip or a delivery, from 0 to 100,000 litres, or makes it unknown.
export fn Hall.set_level(edit self, level: F64?) fails BadLevel {
  claim fails == (level is some(litres) and not 0.0 <= litres <= 100_000.0)
  claim if succeeds { @ledger.level() == level } else { identical(self, old self) }
  claim identical(self, Hall { ..old self, ledger: @ledger })
  claim @ledger.differs_only_in_level(old @ledger)

  @ledger.set_level(level)
}

// Says what the boiler and the valves should do. If it fails, switch the boiler off and leave the
// valves alone. A full rest then begins at the next good report.
export fn Hall.step(edit self, report: Report) -> Instructions fails BadReport {
  spec now = report.typed_now()
  spec uptime = report.typed_uptime()

  // **Refusals.** It fails for just these three reasons, and otherwise answers for every room.
  claim fails
    == (report.rooms.size != old @rooms.size
      or not report.has_sound_times()
      or (old @boiler.commanded_at is some(before) and uptime < before))
  claim if succeeds {
    result.rooms.size == report.rooms.size and 0s < result.wake_in <= 5m
  }

  claim identical(@settings, old @settings) and identical(@bookings, old @bookings)
  claim @rooms.size == old @rooms.size

  // **Open valve.** The boiler only fires for a room whose valve is confirmed open and will stay
  // open. That room wants heat, or is one that it may run on for.
  claim if succeeds and result.fire_boiler {
    any index, told in result.rooms {
      (told.wants_heat or @may_run_on_for(old self, uptime, result.oil, index))
        and told.open_valve
        and report.rooms[index].is_valve_open
    }
  }

  // **Shortest run.** Without demand, it fires exactly when its run is still too short and a room
  // that it may run on for has its valve confirmed open.
  claim if succeeds and not result.has_demand(report) {
    result.fire_boiler
      == ((old @boiler).was_lit_within(@settings.shortest_run, uptime)
        and any index, reading in report.rooms {
          reading.is_valve_open and @may_run_on_for(old self, uptime, result.oil, index)
        })
  }

  // So with sound valves and sensors, and oil to spare, nothing cuts a run short.
  claim if succeeds
      and (old @boiler).was_lit_within(@settings.shortest_run, uptime)
      and result.oil is not :on_reserve
      and every index, room in @rooms {
        if (old @ledger).payers[index] is not :nobody {
          report.rooms[index].is_valve_open and room.sensor.has_recent_reading(uptime)
        }
      } {
    result.fire_boiler
  }

  // It doesn't run on past the shortest run, or for a hirer past their room's 48 hours, for as long
  // as the daemon is told to sleep.
  claim if succeeds and result.is_running_on(report) {
    last = uptime + (result.wake_in - 1us)
    @settings.shortest_run > 0s
      and @boiler.was_lit_within(@settings.shortest_run, last)
      and every index, room in @rooms {
        if @ledger.payers[index] is :hirer(_) { room.sensor.has_recent_reading(last) }
      }
  }

  // **Rest.** What the daemon is told is the history that Boiler's claim is about.
  claim if succeeds {
    @boiler.history == old @boiler.history + [Command { at: uptime, fire: result.fire_boiler }]
  } else {
    @boiler.history.size == 0
  }

  // **No other delay.** Only those two rules keep heat from a room that wants it.
  claim if succeeds {
    every index, told in result.rooms {
      if told.wants_heat {
        told.open_valve
          and if report.rooms[index].is_valve_open and (old @boiler).is_ready(uptime) {
            result.fire_boiler
          }
      }
    }
  }

  // **Other valves.** A room that wants no heat is shut off from it, unless the boiler is running
  // on for it. The other exception is the overrun, for which every valve that's open is held so.
  claim if succeeds {
    every index, told in result.rooms {
      if not told.wants_heat {
        told.open_valve
          == if result.is_running_on(report) {
            @may_run_on_for(old self, uptime, result.oil, index)
          } else {
            report.rooms[index].is_valve_open
              and @boiler.has_stopped_within(@settings.overrun, uptime)
          }
      }
    }
  }

  // **Stuck sensor.** A room is flagged exactly when its reading is missing, or has stayed the same
  // for 12 hours.
  claim if succeeds {
    every index, told in result.rooms {
      given = sound_reading(report.rooms[index].temperature)
      told.has_sensor_fault
        == (given is none or (old @rooms)[index].sensor.is_stuck_at(given, uptime))
    }
  }

  // Any other reading is believed as it's given. The claims below go by what's believed.
  claim if succeeds {
    every index, room in @rooms {
      before = (old @rooms)[index].sensor
      room.sensor.has_read(before, report.rooms[index].temperature, uptime)
    }
  }

  // The same goes for the outside sensor.
  claim if succeeds {
    given = sound_reading(report.outside)
    result.has_outside_fault == (given is none or (old @outside).is_stuck_at(given, uptime))
      and @outside.has_read(old @outside, report.outside, uptime)
  } else {
    @outside.history.size == 0
  }

  // **Frost.** A room below the limit wants heat, whatever else is so.
  claim if succeeds {
    every index, room in @rooms {
      if room.risks_frost(@settings) { result.rooms[index].wants_heat }
    }
  }

  // **No sensor.** A flagged room teaches nothing, and wants heat if its estimate is less than 3
  // degrees above the limit.
  claim if succeeds {
    every index, told in result.rooms {
      room = @rooms[index]
      if told.has_sensor_fault {
        room.learner.has_learned_nothing_since((old @rooms)[index].learner)
          and if room.temperature() < @settings.frost_limit + 3.0 { told.wants_heat }
      }
    }
  }

  // The estimate follows on from the last reading, and counts only heat that the room was sent. How
  // fast it moves is only tested.
  claim if succeeds {
    every index, room in @rooms {
      room.is_tracked_from((old @rooms)[index], @outside.temperature, @settings)
        and room.has_past()
        and room.is_being_heated() == (result.fire_boiler and report.rooms[index].is_valve_open)
    }
  }

  // **Comfort.** A room that's colder than the people in it asked for wants heat, unless that
  // would go out of the door. This and the next claim give way to the reserve.
  claim if succeeds and result.oil is not :on_reserve {
    every index, reading in report.rooms {
      if @rooms[index].is_booked_and_cold(index, @bookings, now) {
        result.rooms[index].wants_heat or would_lose_heat(result.rooms[index].condition, reading)
      }
    }
  }

  // **Preheat.** So does one that's colder than a booking to come, once the time that's left is
  // no more than its rates say it needs. That takes a reading within the last 48 hours.
  claim if succeeds and result.oil is not :on_reserve {
    every index, told in result.rooms {
      if @rooms[index].sensor.has_recent_reading(uptime)
          and is_due_a_preheat(index, @outlook(old self, now, index), @bookings, @settings) {
        told.wants_heat or would_lose_heat(told.condition, report.rooms[index])
      }
    }
  }

  // **Excuses.** Doors and draughts are judged by each room's history, which is just what's been
  // reported.
  claim every index, room in @rooms {
    if succeeds {
      room.has_seen((old @rooms)[index], report.rooms[index], uptime, @outside.temperature)
    } else {
      room.is_fresh()
    }
  }

  // A door has been left open exactly when it's been reported open throughout the grace.
  claim if succeeds {
    every index, told in result.rooms {
      (told.condition is :door_left_open)
        == is_left_open(@rooms[index].history, uptime, @settings.door_grace)
    }
  }

  // There's only a draught for 20 minutes after a fall that the weather doesn't explain.
  claim if succeeds {
    every index, told in result.rooms {
      if told.condition is :draught { fell_suddenly_within(@rooms[index].history, 20m, uptime) }
    }
  }

  // **Thrift.** A room wants no heat if it's already warm enough, or if its booking can wait. This
  // goes by the estimate in a room without a reading.
  claim if succeeds {
    every index, told in result.rooms {
      if told.wants_heat {
        has_use_for_heat(index, @outlook(old self, now, index), @bookings, @settings)
      }
    }
  }

  // **Lapsed bookings.** After 48 hours without a believed reading, or with none since a restart, a
  // room only wants heat against frost. That holds for as long as the daemon is told to sleep.
  claim if succeeds {
    every index, room in @rooms {
      if result.rooms[index].wants_heat
          and room.temperature() >= @settings.frost_limit + 3.0 + 0.5 {
        room.sensor.has_recent_reading(uptime)
          and room.sensor.has_recent_reading(uptime + (result.wake_in - 1us))
      }
    }
  }

  // **Waking.** The daemon doesn't sleep past the start or the end of a booking that counts, or
  // past the time at which its preheat is due, unless the room's plan is already that warm.
  claim if succeeds and result.oil is not :on_reserve {
    every index, room in @rooms {
      if room.sensor.has_recent_reading(uptime) {
        every booking in @bookings {
          (if booking.is_in_progress(index, now) { result.wake_in <= booking.end - now })
            and if booking.is_to_come(index, now) {
              due = booking.preheat_due(@outlook(old self, now, index), @settings)
              result.wake_in <= booking.start - now
                and (room.plan.goal >= booking.temperature or result.wake_in <= due - now)
            }
        }
      }
    }
  }

  // Nor does it sleep past the end of a rest that's keeping heat from a room, or for more than a
  // minute while a valve is open.
  claim if succeeds and result.rooms.any(told => told.wants_heat) {
    @boiler.is_ready(uptime) or not @boiler.is_ready(uptime + (result.wake_in - 1us))
  }

  claim if succeeds and result.rooms.any(told => told.open_valve) { result.wake_in <= 1m }

  // **No needless waking.** It sleeps for that whole minute, or else for five, unless it's woken
  // for the end of such a rest or of running on or, unless it's on reserve, for something that's
  // due in a room.
  claim if succeeds {
    result.wake_in == (if result.rooms.any(told => told.open_valve) { 1m } else { 5m })
      or (result.rooms.any(told => told.wants_heat)
        and @boiler.has_rest_ending_in(result.wake_in, uptime))
      or (result.is_running_on(report) and @has_running_on_due_in(result.wake_in, uptime))
      or (result.oil is not :on_reserve and any index, room in @rooms {
        outlook = @outlook(old self, now, index)
        room.has_something_due_in(result.wake_in, index, outlook, uptime, @bookings, @settings)
      })
  }

  // **Open door.** Such a reading changes no rate now, and isn't kept to change one later.
  claim every index, room in @rooms {
    before = (old @rooms)[index].learner
    if fails {
      room.learner.holds_only(before.rates)
    } else {
      if report.rooms[index].is_door_open { room.learner.has_skipped_reading_since(before) }
    }
  }

  // **Counted once.** If the boiler was told to fire, the accounts together gain the time since
  // then, to within a tick for each room, and otherwise they gain nothing. The tank gives the same.
  claim if succeeds {
    counted = @ledger.charged() - (old @ledger).charged()
    @ledger.has_drawn(old @ledger, counted)
      and if (old @boiler).is_firing() {
        0 <= (old @ledger).stretch(uptime) - counted < @rooms.size
      } else {
        counted == 0
      }
  }

  // A refused report counts nothing, and keeps the accounts and the level.
  claim if fails { @ledger.has_figures_of(old @ledger) }

  // **Who pays.** The oil that's counted is shared equally among the payers that the step before
  // named.
  claim if succeeds { @ledger.has_shared_out(old @ledger, uptime) }

  // While the boiler runs on, each room that it may run on for keeps its payer.
  claim if succeeds and result.is_running_on(report) {
    every index, payer in @ledger.payers {
      is_kept = @may_run_on_for(old self, uptime, result.oil, index)
      payer == if is_kept { (old @ledger).payers[index] } else { :nobody }
    }
  }

  // Otherwise there's one for each room that's now heated. It's the hirer whose booking set the
  // room's goal, or its frost account if that goal is frost protection's.
  claim if succeeds and not result.is_running_on(report) {
    every index, told in result.rooms {
      payer = @ledger.payers[index]
      (payer is not :nobody)
          == (result.fire_boiler and told.wants_heat and report.rooms[index].is_valve_open)
        and @rooms[index].is_fairly_charged_to(payer, told.goal, @settings)
    }
  }

  // That booking is one that it's time to heat for, and it wins any tie.
  claim if succeeds {
    every index, room in @rooms {
      if room.plan.set_by is not none {
        room.plan.is_set_fairly(@bookings, index, @outlook(old self, now, index), @settings)
      }
    }
  }

  // **Oil left.** That goes by the level that a statement would now give.
  claim if succeeds {
    level = @ledger.level()
    match result.oil {
      :unknown => level is none
      :enough => level is some(litres) and litres > @settings.order_level
      :to_be_ordered =>
        level is some(litres) and @settings.reserve < litres <= @settings.order_level
      :on_reserve => level is some(litres) and litres <= @settings.reserve
    }
  }

  // **Reserve.** On reserve, a room only wants heat against frost, and no hirer pays for any.
  claim if succeeds and result.oil is :on_reserve {
    every index, room in @rooms {
      @ledger.payers[index] is not :hirer(_)
        and if result.rooms[index].wants_heat {
          room.temperature() < room.frost_goal(@settings) + 0.5
        }
    }
  }

  // **People.** Nothing is learned during a booking, whether or not it's being heated for.
  claim if succeeds {
    every index, room in @rooms {
      if is_occupied(index, @bookings, now) {
        room.learner.has_learned_nothing_since((old @rooms)[index].learner)
      }
    }
  }

  if @fault_in(report) is some(fault) {
    // The times that we hold can no longer be trusted, so this is treated like a restart.
    @boiler = Boiler.new(@settings.minimum_rest, @settings.shortest_run)
    @outside = Sensor.new()
    @rooms = @rooms.map(room => Room.new(room.learner.rates))
    @ledger.restart()
    fail fault
  }

  // A run that's still too short has a payer, whose room the boiler can run on for.
  prove if @boiler.was_lit_within(@settings.shortest_run, uptime) { @boiler.is_firing() }
  prove if @boiler.is_firing() {
    any payer in @ledger.payers { payer is not :nobody }
  }

  @ledger.count(report.typed_uptime())
  oil = @ledger.oil(@settings)

  @outside.observe(report.outside, report.typed_uptime())
  outside = @outside.temperature
  around = Surroundings {
    now: report.typed_now(),
    uptime: report.typed_uptime(),
    outside,
    bookings: @bookings,
    is_on_reserve: oil is :on_reserve,
  }

  // The rooms' claims speak of `around`, and this ties them to the times in the claims above.
  prove around.now == now and around.uptime == uptime
  has_demand = decide_rooms(edit @rooms, report.rooms, around, @settings)
  spec decided = @rooms
  release_hirers(edit @ledger, @rooms, around)
  can_run_on = has_valve_to_run_on_for(report.rooms, @ledger.payers)
  fire_boiler = @boiler.command(around.uptime, has_demand, can_run_on)

  is_overrun = @boiler.overrun_left(around.uptime, @settings.overrun) > 0s
  burner = burner_state(fire_boiler, has_demand, is_overrun)
  rooms = instruct_rooms(edit @rooms, report.rooms, around, @settings, burner, @ledger.payers)

  // Running on is charged just as the stretch before it was.
  if burner is not :running_on { @ledger.set_payers(@rooms.map(room => room.payer())) }

  // The boiler fires exactly when somebody pays. The search is too long without these steps.
  prove if burner is not :running_on {
    every index, payer in @ledger.payers {
      (payer is not :nobody)
        == (fire_boiler and rooms[index].wants_heat and report.rooms[index].is_valve_open)
    }
  }

  prove has_demand
    == any index, told in rooms { told.wants_heat and report.rooms[index].is_valve_open }
  prove fire_boiler == any payer in @ledger.payers { payer is not :nobody }
  prove (@ledger.sharers() > 0) == fire_boiler

  // A room may have learned since it decided, but it went by the outlook that the claims name.
  prove every index, room in decided {
    identical(
      @outlook(old self, now, index),
      room.outlook(room.learner.rates, now, outside, @settings),
    )
  }

  wake_in = @time_to_wake(around, rooms, burner)
  Instructions { fire_boiler, rooms, wake_in, has_outside_fault: outside is none, oil }
}

// What a room had to go by in the step that took the hall from `before` to this.
spec fn Hall.outlook(self, before: Hall, now: Moment, index: Int) -> Outlook {
  require 0 <= index < min(@rooms.size, before.rooms.size)

  rates = before.rooms[index].learner.rates
  @rooms[index].outlook(rates, now, @outside.temperature, @settings)
}

// A room wants heat through a valve that's confirmed open.
spec fn Instructions.has_demand(self, report: Report) -> Bool {
  require @rooms.size == report.rooms.size

  any index, told in @rooms { told.wants_heat and report.rooms[index].is_valve_open }
}

spec fn Instructions.is_running_on(self, report: Report) -> Bool {
  require @rooms.size == report.rooms.size

  @fire_boiler and not @has_demand(report)
}

// The room shared the oil of the stretch that the step from `before` to this has ended. If a hirer
// paid, the tank isn't on reserve and the room's bookings haven't lapsed.
spec fn Hall.may_run_on_for(self, before: Hall, uptime: Duration, oil: Oil, index: Int) -> Bool {
  require 0 <= index < min(@rooms.size, before.ledger.payers.size)

  match before.ledger.payers[index] {
    :nobody => false
    :frost => true
    :hirer(_) => oil is not :on_reserve and @rooms[index].sensor.has_recent_reading(uptime)
  }
}

// After `wait`, the shortest run ends, or the 48 hours do in a room that a hirer is paying for.
spec fn Hall.has_running_on_due_in(self, wait: Duration, uptime: Duration) -> Bool {
  @boiler.has_run_ending_in(wait, uptime) or any index, room in @rooms {
    @ledger.payers[index] is :hirer(_) and room.sensor.lapses_within(wait, uptime)
  }
}

// Returns whether any room wants heat through a valve that's confirmed open.
fn decide_rooms(
  edit rooms: [Room],
  readings: [Reading],
  around: Surroundings,
  settings: Settings,
) -> Bool {
  proved require rooms.size == readings.size and settings.is_safe()
  proved require identical(around.outside, sound_reading(around.outside))
  proved require every room in rooms { room.sensor.has_no_report_after(around.uptime) }
  claim result == any index, room in rooms { room.wants_heat and readings[index].is_valve_open }
  claim every index, room in rooms {
    room.sensor.has_read((old rooms)[index].sensor, readings[index].temperature, around.uptime)
  }

  claim every index, room in rooms { room.is_decided(index, readings[index], around, settings) }
  claim every index, room in rooms { room.has_goal_from(index, around, settings) }
  claim every index, room in rooms { room.expects_people(index, around) }
  claim every index, room in rooms { room.waits_for_cause(index, around, settings) }
  claim every index, room in rooms { identical(room.learner, (old rooms)[index].learner) }
  claim every index, room in rooms {
    room.is_tracked_from((old rooms)[index], around.outside, settings)
  }

  claim every index, room in rooms {
    room.has_seen((old rooms)[index], readings[index], around.uptime, around.outside)
  }

  var has_demand = false
  for index, reading in readings {
    rooms[index].decide(index, reading, around, settings)
    if rooms[index].wants_heat and reading.is_valve_open { has_demand = true }
  }

  has_demand
}

// Oil that a hirer pays for is burned for their booking, so the boiler mustn't run on for them once
// their room's bookings no longer count.
fn release_hirers(edit ledger: Ledger, rooms: [Room], around: Surroundings) {
  proved require rooms.size == ledger.payers.size
  claim ledger.differs_only_in_payers(old ledger) and ledger.payers.size == rooms.size
  claim every index, payer in ledger.payers {
    was = (old ledger).payers[index]
    is_barred = around.is_on_reserve or not rooms[index].sensor.has_recent_reading(around.uptime)
    payer == if was is :hirer(_) and is_barred { :nobody } else { was }
  }

  for index, room in rooms {
    if not room.do_bookings_count(around) { ledger.release_hirer(index) }
  }
}

// Returns whether any room that the boiler would run on for has its valve confirmed open.
fn has_valve_to_run_on_for(readings: [Reading], last_payers: [Payer]) -> Bool {
  proved require readings.size == last_payers.size
  claim result == any index, reading in readings {
    reading.is_valve_open and last_payers[index] is not :nobody
  }

  for index, reading in readings {
    if reading.is_valve_open and last_payers[index] is not :nobody { return true }
  }

  false
}

table burner_state(fire_boiler: Bool, has_demand: Bool, is_overrun: Bool) -> Burner {
  true  | true  | _     => :firing
  true  | false | _     => :running_on
  false | _     | true  => :just_stopped
  false | _     | false => :off
}

fn instruct_rooms(
  edit rooms: [Room],
  readings: [Reading],
  around: Surroundings,
  settings: Settings,
  burner: Burner,
  last_payers: [Payer],
) -> List<RoomInstruction> {
  proved require rooms.size == readings.size == last_payers.size
  proved require every index, room in rooms { room.expects_people(index, around) }
  claim result.size == rooms.size
  claim every index, told in result {
    told.wants_heat == (old rooms)[index].wants_heat
      and told.open_valve
        == (told.wants_heat or burner.holds_valve_open(readings[index], last_payers[index]))
  }

  claim every index, told in result { told.condition == (old rooms)[index].condition }
  claim every index, told in result { identical(told.goal, (old rooms)[index].goal) }
  claim every index, told in result {
    told.has_sensor_fault == (rooms[index].sensor.temperature is none)
  }

  claim every index, room in rooms {
    room.has_past()
      and room.is_being_heated() == (burner.is_lit() and readings[index].is_valve_open)
  }

  claim every index, room in rooms { room.has_decision_of((old rooms)[index]) }
  claim every index, room in rooms {
    if readings[index].is_door_open {
      room.learner.has_skipped_reading_since((old rooms)[index].learner)
    }
  }

  claim every index, room in rooms {
    if room.sensor.temperature is none or is_occupied(index, around.bookings, around.now) {
      room.learner.has_learned_nothing_since((old rooms)[index].learner)
    }
  }

  var instructions = List<RoomInstruction>()
  for index, reading in readings {
    told = rooms[index].instruct(index, reading, around, settings, burner, last_payers[index])
    instructions.push(told)
  }

  instructions
}

fn Hall.fault_in(self, report: Report) -> BadReport? {
  if report.rooms.size != @rooms.size { return :wrong_room_count }
  if not report.has_sound_times() { return :bad_time }
  if @boiler.commanded_at is some(before) and report.uptime < before.micros() {
    return :uptime_went_back
  }

  none
}

fn Hall.time_to_wake(
  self,
  around: Surroundings,
  rooms: [RoomInstruction],
  burner: Burner,
) -> Duration {
  claim 0s < result <= if rooms.any(told => told.open_valve) { 1m } else { 5m }
  claim if rooms.any(told => told.wants_heat) and @boiler.rest_left(around.uptime) > 0s {
    result <= @boiler.rest_left(around.uptime)
  }

  claim every room in @rooms {
    if room.plan.changes_at is some(time) and around.now < time { result <= time - around.now }
  }

  claim if burner is :running_on and @boiler.run_left(around.uptime) > 0s {
    result <= @boiler.run_left(around.uptime)
  }

  claim every index, room in @rooms {
    left = room.sensor.recent_for(around.uptime)
    if burner is :running_on and @ledger.payers[index] is :hirer(_) and left > 0s { result <= left }
  }

  claim result == (if rooms.any(told => told.open_valve) { 1m } else { 5m })
    or (rooms.any(told => told.wants_heat) and result == @boiler.rest_left(around.uptime))
    or (burner is :running_on and @has_running_on_due_in(result, around.uptime))
    or any room in @rooms {
      room.plan.changes_at is some(time) and result == time - around.now
    }

  var wait = if rooms.any(told => told.open_valve) { busy_interval } else { quiet_interval }
  if rooms.any(told => told.wants_heat) { wait = sooner(wait, @boiler.rest_left(around.uptime)) }
  if burner is :running_on { wait = sooner(wait, @boiler.run_left(around.uptime)) }
  for index, room in @rooms {
    if room.plan.changes_at is some(time) { wait = sooner(wait, time - around.now) }

    // Its booking may be gone, and then its plan doesn't look out for the end of the 48 hours.
    if burner is :running_on and @ledger.payers[index] is :hirer(_) {
      wait = sooner(wait, room.sensor.recent_for(around.uptime))
    }
  }

  wait
}

// Cuts a wait short for an event, unless that has already happened.
fn sooner(wait: Duration, event_in: Duration) -> Duration {
  if 0s < event_in < wait { event_in } else { wait }
}
