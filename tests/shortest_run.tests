// The shortest run, as a caller sees it. Figures are in litres.

import ../helpers { book, make_hall, send }
import ../planner { Booking }
import ../preheater { Hall, Instructions, Report }
import ../room { Reading }
import ../settings { Settings }
import ../thermal { Rates, hours }

const class = Booking {
  room: 0,
  start: Moment.epoch(),
  end: Moment.epoch() + 2h,
  temperature: 20.0,
  hirer: 7,
}

fn reading(temperature: F64?) -> Reading { Reading { temperature, is_valve_open: true } }
fn unconfirmed(room: Reading) -> Reading { Reading { ..room, is_valve_open: false } }

const cool = reading(15.0)
const warm = reading(21.0)
const frosty = reading(3.0)
const thawed = reading(6.0)

fn new_hall(shortest_run: Duration = 10m, room_count: Size = 1) -> Hall {
  var hall = make_hall(Settings { shortest_run }, List.filled(room_count, Rates {}))
  book(edit hall, [class])
  hall.set_level(1_000.0)
  hall
}

// The outside reading creeps up by too little to matter, so that it's never taken to be stuck.
fn Hall.at(edit self, time: Duration, rooms: [Reading], put_back: Duration = 0s) -> Instructions {
  outside = 10.0 + 1e-9 * hours(time)
  send(edit self, Report { now: Moment.epoch() + time - put_back, uptime: time, outside, rooms })
}

// Reports each minute from `first` to `last`, and returns the minutes at which the boiler fires.
fn Hall.run(edit self, first: Int, last: Int, rooms: [Reading]) -> List<Int> {
  var fired = List<Int>()
  for minute in first..=last {
    if @at(1m * minute, rooms).fire_boiler { fired.push(minute) }
  }

  fired
}

fn minutes(first: Int, last: Int) -> List<Int> {
  List.filled_by(last + 1 - first, at => first + at)
}

// Returns a hall that has been reported up to 0:11, and whose boiler was lit at 0:10.
fn lit_hall(rooms: [Reading] = [cool], shortest_run: Duration = 10m) -> Hall {
  var hall = new_hall(shortest_run, rooms.size)
  expect hall.run(0, 11, rooms) == [10, 11]
  hall
}

fn Hall.hirers(self) -> List<(Int, F64)> {
  @statement().hirers.map(account => (account.hirer, account.litres))
}

fn valves(told: Instructions) -> List<Bool> { told.rooms.map(room => room.open_valve) }

test "the boiler runs on for a room that has got warm, and the overrun counts from the stop" {
  var hall = lit_hall()
  for minute in 12..=23 {
    told = hall.at(1m * minute, [warm])
    expect told.fire_boiler == (minute < 20) and valves(told) == [minute < 23]
    expect not told.rooms[0].wants_heat and told.rooms[0].goal == 20.0
    if minute >= 20 {
      expect hall.hirers() == [(7, 0.5)] and hall.statement().level == 999.5
    }
  }
}

test "with a shortest run of 0, it stops at once" {
  var hall = lit_hall(shortest_run: 0s)
  expect hall.run(12, 12, [warm]) == [] and hall.hirers() == [(7, 0.1)]
}

test "the rest counts from the stop too" {
  var hall = lit_hall()
  expect hall.run(12, 20, [warm]).last() == 19
  expect hall.run(21, 30, [cool]) == [30]
}

test "a room that wants heat again carries the same run on, and doesn't start the count again" {
  var hall = lit_hall()
  expect hall.run(12, 14, [warm]) + hall.run(15, 21, [cool]) == minutes(12, 21)
  expect hall.run(22, 22, [warm]) == [] and hall.hirers() == [(7, 0.6)]
}

test "a canceled booking pays for the rest of its run, even if the calendar is put back" {
  var hall = lit_hall()
  put_back = each(0s, 1h)
  _ = hall.at(12m, [cool])
  book(edit hall, [])
  for minute in 13..=20 {
    told = hall.at(1m * minute, [cool], if minute >= 15 { put_back } else { 0s })
    expect told.fire_boiler == (minute < 20)
    expect told.rooms[0].goal == 5.0 and told.rooms[0].purpose == :frost_protection
  }

  expect hall.hirers() == [(7, 0.5)] and hall.statement().frost == [0.0]
}

test "so does one whose door is left open" {
  var hall = new_hall()
  open = Reading { ..cool, is_door_open: true }
  expect hall.run(0, 7, [cool]) + hall.run(8, 20, [open]) == minutes(10, 19)
  expect hall.hirers() == [(7, 0.5)] and hall.statement().frost == [0.0]
}

test "it only runs on for the rooms that shared the stretch just before" {
  var hall = lit_hall([cool, frosty])
  for minute in 12..20 {
    told = hall.at(1m * minute, [warm, if minute < 14 { frosty } else { thawed }])
    expect told.fire_boiler and valves(told) == [false, true]
  }

  expect not hall.at(20m, [warm, thawed]).fire_boiler
  expect hall.hirers() == [(7, 0.05)] and hall.statement().frost == [0.0, 0.45]
}

test "rooms that get warm together go on sharing" {
  var hall = lit_hall([cool, frosty])
  for minute in 12..20 {
    told = hall.at(1m * minute, [warm, thawed])
    expect told.fire_boiler and valves(told) == [true, true]
  }

  expect not hall.at(20m, [warm, thawed]).fire_boiler
  expect hall.hirers() == [(7, 0.25)] and hall.statement().frost == [0.0, 0.25]
}

test "a room that wants heat takes the run over, but not until its valve is confirmed open" {
  var hall = lit_hall([cool, unconfirmed(thawed)])
  waiting = hall.at(12m, [warm, unconfirmed(frosty)])
  expect waiting.fire_boiler and valves(waiting) == [true, true]

  expect valves(hall.at(15m, [warm, frosty])) == [false, true]
  _ = hall.at(20m, [warm, frosty])
  expect hall.hirers() == [(7, 0.25)] and hall.statement().frost == [0.0, 0.25]
}

test "a refused report ends the run" {
  var hall = lit_hall()
  expect hall.run(12, 14, [warm]) == [12, 13, 14]
  expect hall.at(14m + 1s, []) fails :wrong_room_count
  expect hall.run(15, 60, [warm]) == [] and hall.hirers() == [(7, 0.2)]
}

test "so does a valve that's no longer confirmed open, though another room's is" {
  var hall = lit_hall([cool, thawed])
  expect hall.run(12, 12, [unconfirmed(each(cool, warm)), thawed]) == []
  expect hall.run(13, 30, [warm, thawed]) == [] and hall.hirers() == [(7, 0.1)]
}

test "if one of two such valves drops out, the run goes on as it was, and that valve is reported" {
  var hall = lit_hall([cool, frosty])
  for minute in 12..20 {
    told = hall.at(1m * minute, [unconfirmed(warm), thawed])
    expect told.fire_boiler and valves(told) == [true, true] and told.rooms[0].is_valve_stuck
  }

  expect not hall.at(20m, [unconfirmed(warm), thawed]).fire_boiler
  expect hall.hirers() == [(7, 0.25)] and hall.statement().frost == [0.0, 0.25]
}

test "the daemon is woken for the end of the shortest run, but only if the boiler is running on" {
  var hall = lit_hall(shortest_run: 10m + 30s), still_cool = copy hall
  _ = hall.run(12, 18, [warm])
  expect hall.at(19m, [warm]).wake_in == 1m

  last = hall.at(20m, [warm])
  expect last.fire_boiler and last.wake_in == 30s
  expect not hall.at(20m + 30s, [warm]).fire_boiler and hall.hirers() == [(7, 0.525)]

  _ = still_cool.run(12, 19, [cool])
  expect still_cool.at(20m, [cool]).wake_in == 1m
}

test "the reserve ends a booking's run, whether or not it's already running on" {
  var hall = lit_hall()
  hall.set_level(100.17)
  expect hall.run(12, 30, [each(cool, warm)]) == [12, 13, 14]
  expect hall.hirers() == [(7, 0.25)] and hall.statement().frost == [0.0]
}

test "on reserve it runs on for frost alone, and a delivery doesn't bring the hirer back" {
  var hall = lit_hall([cool, frosty])
  _ = hall.run(12, 13, [warm, thawed])
  hall.set_level(50.0)
  for minute in 14..20 {
    if minute == 17 { hall.set_level(1_000.0) }
    told = hall.at(1m * minute, [warm, thawed])
    expect told.fire_boiler and valves(told) == [false, true]
  }

  expect not hall.at(20m, [warm, thawed]).fire_boiler
  expect hall.hirers() == [(7, 0.1)] and hall.statement().frost == [0.0, 0.4]
}

test "nor does the valve of a hirer who has dropped out let it run on" {
  var hall = lit_hall([cool, frosty])
  hall.set_level(50.0)
  expect hall.run(12, 20, [warm, unconfirmed(thawed)]) == []
}

test "a booking's run ends with its room's 48 hours, and the daemon is woken for that" {
  var hall = new_hall()
  _ = hall.at(0s, [cool])
  book(edit hall, [Booking { ..class, end: class.start + each(48h - 3m, 50h) }])
  expect hall.at(48h - 5m, [reading(none)]).fire_boiler

  last = hall.at(48h - 20s, [reading(none)])
  expect last.fire_boiler and last.wake_in == 20s
  expect not hall.at(48h, [reading(none)]).fire_boiler and hall.hirers() == [(7, 0.25)]
}

test "a run against frost goes on past those 48 hours, and nobody is woken for them" {
  var hall = new_hall(30m)
  _ = hall.at(0s, [cool])

  // The estimate falls to 7.9, and the run soon lifts it over 8.5.
  for left in [20m, 20s, 0s] {
    uptime = 48h - left
    rooms = [reading(none)]
    told = send(edit hall, Report { now: Moment.epoch() + uptime, uptime, outside: 7.9, rooms })
    expect told.fire_boiler and told.wake_in == 1m and told.rooms[0].wants_heat == (left == 20m)
  }
}
