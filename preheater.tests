import ./helpers {
  TestHall, TypedReport, booking, class, cool, minutes, report_at, valve_and_door_open, valve_open,
  valve_shut,
}
import ./thermal { hours }

// Returns a hall with 0 degrees outside, whose boiler will have had its first rest by minute 10.
fn started_hall(room_count: Size = 1) -> TestHall {
  var hall = TestHall(rates: List.filled(room_count, Rates {}), outside: 0.0)
  _ = hall.at(0s, List.filled(room_count, valve_shut(10.0)))
  hall
}

test "frost opens the valve, and the boiler waits until that's confirmed" {
  var hall = started_hall()
  asked = hall.at(1h, [valve_shut(4.9)])
  expect asked.rooms[0].open_valve and not asked.fire_boiler
  expect hall.at(62m, [valve_open(4.9)]).fire_boiler

  // The end switch drops out.
  expect not hall.at(63m, [valve_shut(4.9)]).fire_boiler
}

test "a valve that's open but about to close doesn't let the boiler fire" {
  var hall = started_hall(2)
  told = hall.at(1h, [valve_shut(2.0), valve_open(10.0)])
  expect told.rooms.map(each => each.open_valve) == [true, false] and not told.fire_boiler
}

test "a run goes half a degree past its goal, and the valve closes after the overrun" {
  var hall = started_hall()
  expect not hall.at(50m, [valve_open(5.0)]).fire_boiler
  expect hall.at(60m, [valve_open(4.9)]).fire_boiler
  expect hall.at(65m, [valve_open(5.4)]).fire_boiler

  stopped = hall.at(70m, [valve_open(5.5)])
  expect not stopped.fire_boiler and stopped.rooms[0].open_valve
  expect hall.at(72m, [valve_open(5.5)]).rooms[0].open_valve
  expect not hall.at(73m, [valve_open(5.5)]).rooms[0].open_valve
}

test "with an overrun of 0, the step that stops the boiler tells the valve to shut" {
  var hall = TestHall(Settings { overrun: 0s })
  hall.book([class])
  _ = hall.at(0s, [cool])
  expect hall.at(10m, [cool]).fire_boiler

  stopped = hall.at(11m, [valve_open(21.0)])
  expect not stopped.fire_boiler and not stopped.rooms[0].open_valve
}

test "a booked room is only just_cold if it's over a degree below its goal" {
  var hall = TestHall()
  hall.book([class])
  (degrees, condition) = each((19.0, room.Condition.fine), (18.9, room.Condition.just_cold))
  told = hall.at(0s, [valve_open(degrees)]).rooms[0]
  expect told.wants_heat and told.condition == condition
}

test "frost protection goes by the limit in the settings, and 3 degrees more without a reading" {
  var hall = TestHall(Settings { frost_limit: 12.0 })
  (degrees, goal, wants_heat) =
    each<(F64?, F64, Bool)>((12.0, 12.0, false), (11.9, 12.0, true), (none, 15.0, true))
  told = hall.at(0s, [valve_open(degrees)]).rooms[0]
  expect told.goal == goal and told.wants_heat == wants_heat
}

test "even frost waits for the rest, and the daemon is woken as it ends" {
  var hall = started_hall()
  expect hall.at(1m, [valve_shut(10.0)]).wake_in == 5m
  expect hall.at(6m, [valve_open(1.0)]).wake_in == 1m

  waiting = hall.at(9m + 40s, [valve_open(1.0)])
  expect not waiting.fire_boiler and waiting.wake_in == 20s
  expect hall.at(10m, [valve_open(1.0)]).fire_boiler
}

test "a bad report counts as a stop, and the hall recovers from it" {
  var hall = started_hall()
  expect hall.at(1h, [valve_open(1.0)]).fire_boiler
  if each(true, false) {
    expect hall.at(61m, []) fails :wrong_room_count
  } else {
    expect hall.at(59m, [valve_open(1.0)]) fails :uptime_went_back
  }

  resumed = each(2m, 2h)
  expect not hall.at(resumed, [valve_open(1.0)]).fire_boiler
  expect not hall.at(resumed + 9m, [valve_open(1.0)]).fire_boiler
  expect hall.at(resumed + 10m, [valve_open(1.0)]).fire_boiler
}

test "a time that's out of range is refused before the uptime is compared, and the limits are taken" {
  var hall = Hall.new(raw.Settings.typical(), [Rates {}])
  rooms = [valve_shut(10.0)]
  _ = hall.step(Report { now: 0, uptime: 1h.micros(), outside: 0.0, rooms })
  limit = each(-(1 << 59), 1 << 59)
  (now, uptime) = each((limit + limit.sign(), 0), (0, limit + limit.sign()))
  expect hall.step(Report { now, uptime, outside: none, rooms }) fails :bad_time
  _ = hall.step(Report { now: limit, uptime: limit, outside: none, rooms })
}

test "settings that would switch off a protection are refused" {
  settings = each(
    Settings { minimum_rest: 0s },
    Settings { overrun: -1s },
    Settings { door_grace: -1s },
    Settings { longest_preheat: 0s },
    Settings { valve_travel: -1s },
    Settings { frost_limit: 0.0 },
    Settings { frost_limit: 50.0 },
    Settings { frost_limit: F64.nan() },
  )
  expect TestHall(settings) fails :bad_settings
  expect Hall.new(raw.Settings.typical(), []) fails :no_rooms
}

test "a burner and levels that are out of range are refused, and the ends of each range are taken" {
  settings = each(
    Settings { litres_per_hour: -0.1 },
    Settings { litres_per_hour: 100.1 },
    Settings { litres_per_hour: F64.nan() },
    Settings { order_level: 100_000.1 },
    Settings { order_level: F64.nan() },
    Settings { reserve: -0.1 },
    Settings { reserve: 400.1 },
    Settings { reserve: F64.nan() },
  )
  expect TestHall(settings) fails :bad_settings

  (litres_per_hour, level) = (each(0.0, 100.0), each(0.0, 100_000.0))
  _ = TestHall(Settings { litres_per_hour, order_level: level, reserve: level })
}

test "the shortest run is from 0 to 30 minutes, and typically 0" {
  expect raw.Settings.typical().shortest_run == 0
  _ = TestHall(Settings { shortest_run: each(0s, 30m) })
  expect TestHall(Settings { shortest_run: each(-1us, 30m + 1us) }) fails :bad_settings
}

test "rates that no room could have are refused" {
  rates = each(
    Rates { warming: 0.0 },
    Rates { cooling: 0.0 },
    Rates { cooling: F64.nan() },
    Rates { soak: -1.0 },
    Rates { soak: F64.nan() },
  )
  expect TestHall(rates: [Rates.unlearned(), rates]) fails :bad_rates(1)
}

test "the ends of each rate's range are taken and read back, and rates beyond them are refused" {
  for rates in [
    Rates { warming: 0.2, cooling: 0.002, soak: 0.0 },
    Rates { warming: 50.0, cooling: 2.0, soak: 50.0 },
  ] {
    expect TestHall(rates: [rates]).rates(0) == rates
  }

  beyond = each(
    Rates { warming: 0.19 },
    Rates { warming: 50.1 },
    Rates { cooling: 0.0019 },
    Rates { cooling: 2.1 },
    Rates { soak: 50.1 },
  )
  expect TestHall(rates: [beyond]) fails :bad_rates(0)
}

test "a new hall is refused for its settings first, and then for the first room with bad rates" {
  (restless, unheated) = (Settings { minimum_rest: 0s }, Rates { warming: 0.0 })
  expect TestHall(restless, []) fails :bad_settings
  expect TestHall(restless, [unheated]) fails :bad_settings
  expect TestHall(rates: [Rates {}, unheated, unheated]) fails :bad_rates(1)
}

test "a reading is believed from -40 to 60, and one sensor's fault doesn't flag the other" {
  (degrees, is_flagged) = each((-40.0, false), (60.0, false), (-40.1, true), (60.1, true))
  var hall = TestHall(), other = TestHall(outside: degrees)
  by_room = hall.at(0s, [valve_open(degrees)])
  expect by_room.rooms[0].has_sensor_fault == is_flagged and not by_room.has_outside_fault

  by_outside = other.at(0s, [cool])
  expect by_outside.has_outside_fault == is_flagged and not by_outside.rooms[0].has_sensor_fault
}

test "a room whose sensor fails is heated once it's estimated to be near frost" {
  var hall = started_hall()
  broken = valve_shut(each(none, some(85.0), some(-127.0), some(F64.nan())))

  // From 10 degrees, it takes about two and a quarter hours to fall to 8.
  early = hall.at(2h, [broken]).rooms[0]
  expect early.has_sensor_fault and not early.open_valve and early.goal == 8.0
  expect hall.at(150m, [broken]).rooms[0].open_valve
}

test "a broken sensor burns no oil in mild weather, unless the outside one has failed too" {
  var hall = started_hall()
  hall.outside = 12.0
  mild = hall.at(24h, [valve_shut(none)])
  expect not mild.rooms[0].open_valve and not mild.has_outside_fault

  hall.outside = each(none, some(85.0))
  unknown = hall.at(48h, [valve_shut(none)])
  expect unknown.rooms[0].open_valve and unknown.has_outside_fault
}

test "a sensor that fails as a booking ends burns no oil in mild weather, even with heavy walls" {
  var hall = TestHall(rates: [Rates { warming: 8.0, cooling: 0.02, soak: 7.0 }], outside: 9.0)
  hall.book([Booking { ..yoga, start: Moment.epoch(), temperature: 13.0 }])
  for count in 0..132 { _ = hall.at(5m * count, [valve_open(12.0)]) }
  for count in 132..288 {
    expect not hall.at(5m * count, [valve_open(none)]).fire_boiler
  }
}

test "a broken sensor doesn't leave the heat on for good, however heavy the walls are" {
  rates = Rates { warming: 4.0, cooling: 0.02, soak: each(3.9, 5.0) }
  var hall = TestHall(rates: [rates], outside: 0.0)
  _ = hall.at(0s, [valve_shut(7.0)])

  // The first day also makes up for starting below the goal.
  var fired_on_second_day = 0s
  for count in 1..=2 * 288 {
    told = hall.at(5m * count, [valve_open(none)])
    if told.fire_boiler and count > 288 { fired_on_second_day += 5m }
  }

  expect 0s < fired_on_second_day < 8h
}

test "a restart each day doesn't leave the heat on for good in a room without its sensor" {
  rates = Rates { warming: 8.0, cooling: 0.01, cooling_samples: 20, soak: 7.0, soak_samples: 20 }
  var hall = TestHall(rates: [rates], outside: -3.0), fired = 0s
  for count in 0..288 {
    if hall.at(5m * count, [valve_open(none)]).fire_boiler { fired += 5m }
  }

  // Even if it leaks as little as 0.04, an hour's firing each day keeps it 8 degrees warmer.
  expect 1h < fired < 4h
}

test "after 48 hours without a sensor, the heat makes up for the leak that heavy walls have hidden" {
  busy = Rates { warming: 5.0, cooling: 0.007, cooling_samples: 20, soak: 4.7, soak_samples: 20 }
  var hall = TestHall(rates: [busy], outside: 0.0), fired_on_fourth_day = 0s
  _ = hall.at(0s, [valve_shut(17.0)])
  hall.outside = none
  for minute in 1..4 * 1440 {
    told = hall.at(1m * minute, [valve_open(none)])
    if told.fire_boiler and minute >= 3 * 1440 { fired_on_fourth_day += 1m }
  }

  // It's held at about 8.25 against -5, and is taken to leak 0.007 + 0.094 + 0.015.
  expect hours(fired_on_fourth_day).is_near(24.0 * 13.25 * 0.116 / 5.0, 0.2)
}

// Reports the only room each minute from `first` to `last`, and returns what it's told at the last.
fn TestHall.keep_reading(
  edit self,
  temperature: F64?,
  first: Duration,
  last: Duration,
) -> RoomInstruction {
  @run(first, last - 1m, [valve_shut(temperature)])
  @at(last, [valve_shut(temperature)]).rooms[0]
}

test "a reading is stuck after 12 hours, even with a gap, and a new one is believed at once" {
  var hall = TestHall()
  _ = hall.keep_reading(15.0, 0s, 6h - 1m)
  _ = hall.keep_reading(each(none, some(85.0), some(F64.nan())), 6h, 6h + 30m)
  expect not hall.keep_reading(15.0, 6h + 31m, 12h - 1m).has_sensor_fault
  expect hall.keep_reading(15.0, 12h, 12h).has_sensor_fault
  expect hall.keep_reading(15.0, 12h + 1m, 13h - 1m).has_sensor_fault
  expect not hall.keep_reading(15.1, 13h, 13h).has_sensor_fault
}

test "a restart or a refused report starts a room's 12 hours toward a stuck reading again" {
  var hall = TestHall()
  _ = hall.keep_reading(15.0, 0s, 11h - 1m)
  if each(true, false) {
    hall = TestHall(rates: [hall.rates(0) else panic("there's one room")])
  } else {
    expect hall.at(11h, []) fails :wrong_room_count
  }

  expect not hall.keep_reading(15.0, 11h, 23h - 1m).has_sensor_fault
  expect hall.keep_reading(15.0, 23h, 23h).has_sensor_fault
}

test "a thermometer that rounds to 0 from both sides is giving one value" {
  var hall = TestHall()
  _ = hall.keep_reading(0.0, 0s, 6h)
  expect hall.keep_reading(-0.0, 6h + 1m, 12h).has_sensor_fault
}

test "a stuck reading is treated just like a missing one, even below the frost limit" {
  var stuck = TestHall()
  stuck.book([Booking { ..yoga, start: yoga.start + 10h, end: yoga.end + 10h }])
  degrees = each(0.0, 15.0, 20.0)
  stuck.outside = each(-2.0, 10.0)
  for count in 0..144 { _ = stuck.at(5m * count, [valve_open(degrees)]) }

  var missing = copy stuck
  for count in 144..432 {
    expect stuck.at(5m * count, [valve_open(degrees)]) == missing.at(5m * count, [valve_open(none)])
  }

  expect stuck.rates(0) == missing.rates(0)
}

// Reports `outside` each minute from `first` to `last`, and returns whether it's flagged at the
// last. The room's reading changes each hour, and is never flagged.
fn TestHall.flags_outside(edit self, outside: F64?, first: Duration, last: Duration) -> Bool {
  var is_flagged = false
  for time in minutes(first, last) {
    told = @send(report_at(time, [valve_shut(15.0 + F64(time / 1h % 2))], outside))
    expect not told.rooms[0].has_sensor_fault
    is_flagged = told.has_outside_fault
  }

  is_flagged
}

// Returns a hall that has read 10 outside from 0:00 to 10:59, but for a gap from 6:00 to 6:30.
fn hall_with_steady_outside() -> TestHall {
  var hall = TestHall()
  expect not hall.flags_outside(10.0, 0s, 6h - 1m)
  expect hall.flags_outside(each(none, some(85.0)), 6h, 6h + 30m)
  expect not hall.flags_outside(10.0, 6h + 31m, 11h - 1m)
  hall
}

test "the outside reading is stuck after 12 hours, and a new one is believed at once" {
  var hall = hall_with_steady_outside()
  expect not hall.flags_outside(10.0, 11h, 12h - 1m)
  expect hall.flags_outside(10.0, 12h, 12h)
  expect hall.flags_outside(10.0, 12h + 1m, 13h - 1m)
  expect not hall.flags_outside(10.1, 13h, 13h)
}

test "a restart or a refused report starts the outside's 12 hours toward a stuck reading again" {
  var hall = hall_with_steady_outside()
  if each(true, false) {
    hall = TestHall(rates: [hall.rates(0) else panic("there's one room")])
  } else {
    expect hall.at(11h, []) fails :wrong_room_count
  }

  expect not hall.flags_outside(10.0, 11h, 23h - 1m)
  expect hall.flags_outside(10.0, 23h, 23h)
}

test "a stuck outside reading is treated just like a missing one" {
  var stuck = hall_with_steady_outside()
  _ = stuck.flags_outside(10.0, 11h, 12h - 1m)
  stuck.book([booking(30h, 32h, 21.0)])

  var missing = copy stuck
  has_sensor = each(true, false)
  for count in 144..432 {
    rooms = [valve_open(if has_sensor { 22.0 - F64(count) / 24.0 } else { none })]
    time = 5m * count
    expect stuck.send(report_at(time, rooms, 10.0)) == missing.send(report_at(time, rooms, none))
  }

  expect stuck.rates(0) == missing.rates(0)
}

test "a valve that doesn't open in time is reported, and is still told to open" {
  var hall = started_hall()
  for time in [60m, 63m] {
    expect not hall.at(time, [valve_shut(1.0)]).rooms[0].is_valve_stuck
  }

  told = hall.at(64m, [valve_shut(1.0)])
  expect told.rooms[0].is_valve_stuck and told.rooms[0].open_valve and not told.fire_boiler
  expect not hall.at(65m, [valve_open(1.0)]).rooms[0].is_valve_stuck
}

test "with a valve travel of 0, a valve is reported stuck a microsecond after it's told to open" {
  var hall = TestHall(Settings { valve_travel: 0s })
  hall.book([class])
  expect not hall.at(0s, [valve_shut(15.0)]).rooms[0].is_valve_stuck
  expect hall.at(1us, [valve_shut(15.0)]).rooms[0].is_valve_stuck
}

test "a stuck valve doesn't wake the daemon more than once a minute" {
  var hall = TestHall(outside: 0.0)
  for minute in 0..=60 {
    told = hall.at(1m * minute, [valve_shut(1.0)])
    expect told.rooms[0].is_valve_stuck == (minute >= 4) and told.wake_in == 1m
  }
}

const yoga = booking(10h, 11h, 19.0)

test "only the booked room is heated, and the daemon is woken to start it" {
  var hall = started_hall(2)
  hall.book([yoga])

  // It's so cold that the preheat will be the longest, of 8 hours.
  hall.outside = -8.0
  rooms = [valve_open(6.0), valve_open(6.0)]
  waiting = hall.at(118m, rooms)
  expect not waiting.fire_boiler and waiting.wake_in == 2m

  told = hall.at(2h, rooms)
  expect told.fire_boiler and told.rooms.map(each => each.open_valve) == [true, false]
  expect told.rooms[0].purpose == :preheating
}

test "bookings stop counting 48 hours after the last reading, and count again with the next" {
  var hall = TestHall(outside: 5.0)
  hall.book([booking(47h, 50h, 21.0)])
  _ = hall.at(0s, [valve_shut(12.0)])

  before = hall.keep_reading(none, 1m, 48h - 1m)
  expect before.wants_heat and before.goal == 21.0

  after = hall.keep_reading(none, 48h, 48h)
  expect after.goal == 8.0 and after.purpose == :frost_protection

  expect hall.keep_reading(none, 48h + 1m, 49h - 1m).goal == 8.0
  expect hall.keep_reading(11.0, 49h, 49h).goal == 21.0
}

test "bookings don't count before the first reading since a restart or a refused report" {
  var hall = TestHall(outside: 0.0)
  hall.book([booking(0s, 2h, 21.0)])
  if each(false, true) {
    _ = hall.at(0s, [valve_shut(12.0)])
    expect hall.at(0s, []) fails :wrong_room_count
  }

  hall.outside = 10.0
  first = hall.at(0s, [valve_shut(none)]).rooms[0]
  expect first.has_sensor_fault and not first.wants_heat
  expect hall.at(1m, [valve_shut(12.0)]).rooms[0].wants_heat
}

test "a stuck sensor's 48 hours run from the last time that it was believed" {
  var hall = TestHall()
  hall.book([booking(0s, 100h, 21.0)])
  expect hall.keep_reading(15.0, 0s, 60h - 2m).goal == 21.0
  expect hall.keep_reading(15.0, 60h - 1m, 60h - 1m).goal == 8.0
}

test "the daemon is woken to stop a booking's heat at the 48 hours, but not if there's no booking" {
  var hall = started_hall()
  is_booked = each(true, false)
  if is_booked { hall.book([booking(47h, 50h, 21.0)]) }

  hall.outside = 10.0
  told = hall.at(48h - 20s, [valve_open(none)])
  expect told.fire_boiler == is_booked and told.wake_in == if is_booked { 20s } else { 5m }
  expect not hall.at(48h, [valve_open(none)]).fire_boiler
}

test "one room's bookings lapse without the other's" {
  var hall = started_hall(2)
  hall.book([booking(47h, 50h, 21.0), Booking { ..booking(47h, 50h, 21.0), room: 1 }])
  told = hall.at(48h, [valve_shut(none), valve_shut(12.0)])
  expect told.rooms.map(each => each.goal) == [8.0, 21.0]
}

test "a bad booking is named, and the old bookings stay" {
  var hall = started_hall()
  hall.book([yoga])
  (bad, expected) = each(
    (Booking { ..yoga, room: 1 }, BookingFault.unknown_room),
    (Booking { ..yoga, room: -1 }, BookingFault.unknown_room),
    (Booking { ..yoga, end: yoga.start }, BookingFault.bad_times),
    (Booking { ..yoga, temperature: 190.0 }, BookingFault.bad_temperature),
    (Booking { ..yoga, temperature: F64.nan() }, BookingFault.bad_temperature),
    (Booking { ..yoga, hirer: -1 }, BookingFault.bad_hirer),
    (Booking { ..yoga, hirer: 10_000 }, BookingFault.bad_hirer),
  )

  expect hall.book([Booking { ..yoga, temperature: 25.0 }, bad]) fails BadBooking {
    index: 1,
    fault,
  } and fault == expected

  expect hall.at(10h, [valve_shut(15.0)]).rooms[0].goal == 19.0
}

test "the first bad booking is named, for its room, its times, its temperature and then its hirer" {
  var hall = TestHall()
  (bad, expected) = each(
    (Booking { ..booking(1h, 0s, 41.0, hirer: -1), room: 1 }, BookingFault.unknown_room),
    (booking(1h, 0s, 41.0, hirer: -1), BookingFault.bad_times),
    (booking(0s, 1h, 41.0, hirer: -1), BookingFault.bad_temperature),
    (booking(0s, 1h, 20.0, hirer: -1), BookingFault.bad_hirer),
  )

  bookings = [class, bad, Booking { ..class, room: 5 }]
  expect hall.book(bookings) fails BadBooking { index: 1, fault } and fault == expected
}

test "hirers are numbered from 0 to 9,999" {
  var hall = started_hall()
  hall.book([Booking { ..yoga, hirer: each(0, 9_999) }])
  expect hall.at(10h, [valve_shut(15.0)]).rooms[0].goal == 19.0
}

test "setting the calendar forward doesn't shorten the boiler's rest" {
  var hall = started_hall()
  hall.book([yoga])
  told =
    hall.send(TypedReport { now: yoga.start, uptime: 1m, outside: 0.0, rooms: [valve_open(9.0)] })

  expect told.rooms[0].wants_heat and not told.fire_boiler
}

// Reports a room that loses half a degree an hour, every five minutes from `start` for four hours.
fn TestHall.cool_down(edit self, start: Duration) {
  for count in 0..48 {
    _ = @at(start + 5m * count, [valve_shut(22.0 - F64(count) / 24.0)])
  }
}

test "what's learned can be saved, and survives a restart or a bad report" {
  var hall = started_hall()
  hall.cool_down(1h)
  learned = hall.rates(0) else panic("there's one room")
  expect learned.cooling < 0.05
  expect hall.rates(1) is none and hall.rates(-1) is none

  expect TestHall(rates: [learned]).rates(0) == learned
  expect hall.at(6h, []) fails :wrong_room_count
  expect hall.rates(0) == learned
}

test "nothing is learned from a room with people in it, or without the outside temperature" {
  var hall = started_hall()
  hall.outside = none
  hall.cool_down(1h)
  hall.outside = 0.0
  hall.book([Booking { ..yoga, end: yoga.start + 4h }])
  hall.cool_down(10h)
  expect hall.rates(0) == Rates.unlearned()
}

test "heating carries on while people come in, and pauses for a door that's left open" {
  var hall = started_hall()
  hall.book([yoga])
  for time in [10h, 10h + 4m] {
    expect hall.at(time, [valve_and_door_open(17.0)]).fire_boiler
  }

  paused = hall.at(10h + 5m, [valve_and_door_open(17.0)])
  expect not paused.fire_boiler and paused.rooms[0].condition == :door_left_open

  shut = hall.at(10h + 20m, [valve_open(17.0)])
  expect shut.fire_boiler and shut.rooms[0].condition == :just_cold
  expect hall.at(10h + 50m, [valve_open(18.5)]).rooms[0].condition == :fine
}

test "with a door grace of 0, a door is left open from its first report" {
  var hall = TestHall(Settings { door_grace: 0s })
  hall.book([class])
  told = hall.at(0s, [valve_and_door_open(15.0)]).rooms[0]
  expect told.condition == :door_left_open and told.goal == 5.0 and not told.wants_heat
}

test "an open door brings frost protection forward in a room without a sensor" {
  var hall = started_hall()
  is_door_open = each(true, false)
  blind = Reading { temperature: none, is_door_open }
  expect not hall.at(5m, [blind]).rooms[0].wants_heat
  expect hall.at(20m, [blind]).rooms[0].wants_heat == is_door_open
}

test "frost protection goes on with the door open" {
  var hall = started_hall()
  _ = hall.at(1h, [valve_and_door_open(8.0)])
  told = hall.at(2h, [valve_and_door_open(4.0)])
  expect told.fire_boiler and told.rooms[0].condition == :door_left_open
}

// Returns the rates after a night in which the door is open now and then, with the given readings.
fn rates_after_visits(with_door: F64) -> Rates? {
  var hall = started_hall()
  for count in 0..144 {
    shut = valve_shut(22.0 - F64(count) / 24.0)
    _ = hall.at(1h + 5m * count, [
      if count % 40 == 30 { valve_and_door_open(with_door) } else { shut },
    ])
  }

  hall.rates(0)
}

test "what's learned doesn't depend on the readings that were taken with the door open" {
  expect rates_after_visits(20.0) != Rates.unlearned()
  expect rates_after_visits(each(-10.0, 8.0, 35.0)) == rates_after_visits(20.0)
}

const quick = Rates { warming: 10.0, warming_samples: 20, cooling_samples: 20 }

// Returns a hall whose room has warmed by `rise` a minute, from 9:25 until a minute before yoga.
fn hall_after_short_preheat(rise: F64) -> TestHall {
  var hall = TestHall(rates: [quick], outside: 0.0)
  hall.book([Booking { ..yoga, temperature: 25.0 }])
  _ = hall.at(9h, [valve_shut(12.0)])
  for minute in 0..35 {
    _ = hall.at(9h + 25m + 1m * minute, [valve_open(12.0 + rise * F64(minute))])
  }

  hall
}

// Reports the room as empty and shut after yoga, and returns its rates.
fn TestHall.rates_after_yoga(edit self) -> Rates {
  _ = @at(11h, [valve_shut(19.0)])
  @rates(0) else panic("there's one room")
}

test "a preheat that runs into its booking can show that a room is slower, but not quicker" {
  var slow = hall_after_short_preheat(0.05), fast = hall_after_short_preheat(0.2)
  _ = slow.at(10h, [valve_open(14.0)])
  _ = fast.at(10h, [valve_open(19.0)])
  expect slow.rates(0) == quick and fast.rates_after_yoga() == quick

  // It rose by 3 degrees an hour and lost 1.335, which counts as one measurement in 21.
  expect slow.rates_after_yoga().warming.is_near(10.0 - (10.0 - 4.335) / 21.0, 0.001)
}

test "a preheat that's cut short by the door can show that a room is slower, whatever is then read" {
  var by_door = hall_after_short_preheat(0.05), by_booking = hall_after_short_preheat(0.05)
  temperature = each(none, some(-10.0), some(14.0), some(35.0))
  _ = by_door.at(10h - 30s, [valve_and_door_open(temperature)])
  _ = by_booking.at(10h, [valve_open(14.0)])
  expect by_door.rates(0) == quick
  expect by_door.rates_after_yoga() == by_booking.rates_after_yoga() and by_door.rates(0) != quick
}

test "a preheat that runs into its booking teaches nothing if a draught is then noticed" {
  var hall = hall_after_short_preheat(0.05)
  _ = hall.at(10h, [valve_open(14.0)])
  expect hall.at(10h + 5m, [valve_open(10.0)]).rooms[0].condition == :draught
  _ = hall.at(24h, [valve_shut(10.0)])
  expect hall.rates(0) == quick
}

// Returns the rates after two hours in which a room that's heated for yoga warms by `rise` a
// minute, or one that has no booking cools. Its door is open for the first `open_for` of each 20
// minutes.
fn rates_with_door_in_use(rise: F64, open_for: Duration, with_door: F64?) -> Rates? {
  var hall = TestHall(outside: 0.0)
  if rise > 0.0 { hall.book([Booking { ..yoga, temperature: 30.0 }]) }
  for minute in 0..120 {
    door = valve_and_door_open(with_door)
    shut = valve_open(15.0 + rise * F64(minute))
    _ = hall.at(3h + 1m * minute, [if 1m * (minute % 20) < open_for { door } else { shut }])
  }

  hall.rates(0)
}

test "heating is measured across a door that lets people through, whatever is read meanwhile" {
  (open_for, with_door) = (each(1m, 4m), each(none, some(-10.0), some(25.0)))
  learned = rates_with_door_in_use(0.05, open_for, 15.0) else panic("there's one room")
  expect learned.warming_samples == 2 and learned.warming > 3.5
  expect rates_with_door_in_use(0.05, open_for, with_door) == learned
}

test "heating isn't measured across a door that's open for five minutes, nor cooling across any" {
  expect rates_with_door_in_use(0.05, 5m, 15.0) == Rates {}
  expect rates_with_door_in_use(-0.05, 0m, 15.0) != Rates {}
  expect rates_with_door_in_use(-0.05, 1m, 15.0) == Rates {}
}

test "a draught pauses the heat for a booking, but not for frost, and teaches nothing" {
  learned = Rates { cooling_samples: 20 }
  var hall = TestHall(rates: [learned], outside: 0.0)
  hall.book([yoga])
  _ = hall.at(10h, [valve_open(18.0)])

  paused = hall.at(10h + 5m, [valve_open(16.0)]).rooms[0]
  expect paused.condition == :draught and not paused.wants_heat

  frosty = hall.at(10h + 10m, [valve_open(4.0)])
  expect frosty.rooms[0].condition == :draught and frosty.fire_boiler

  hall.cool_down(12h)
  expect hall.rates(0) == learned
}
