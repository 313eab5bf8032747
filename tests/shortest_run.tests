// The shortest run, as a caller sees it. Figures are in litres.

import ../helpers {
  TestHall, TypedReport, booking, cool, frosty, hall_with_oil, minutes, report_at,
  valve_and_door_open, valve_open,
}
import ../preheater { Instructions }
import ../room { Reading }

fn unconfirmed(room: Reading) -> Reading { Reading { ..room, is_valve_open: false } }

const warm = valve_open(21.0)
const thawed = valve_open(6.0)

// Reports each minute from `first` to `last`, and returns those at which the boiler fires.
fn TestHall.firing(edit self, first: Duration, last: Duration, rooms: [Reading]) -> List<Duration> {
  var fired = List<Duration>()
  for time in minutes(first, last) {
    if @at(time, rooms).fire_boiler { fired.push(time) }
  }

  fired
}

// Returns a hall that has been reported up to 0:11, and whose boiler was lit at 0:10.
fn lit_hall(rooms: [Reading] = [cool], shortest_run: Duration = 10m) -> TestHall {
  var hall = hall_with_oil(room_count: rooms.size, shortest_run: shortest_run)
  expect hall.firing(0s, 11m, rooms) == [10m, 11m]
  hall
}

fn valves(told: Instructions) -> List<Bool> { told.rooms.map(room => room.open_valve) }

test "the boiler runs on for a room that has got warm, and the overrun counts from the stop" {
  var hall = lit_hall()
  for minute in 12..=23 {
    told = hall.at(1m * minute, [warm])
    expect told.fire_boiler == (minute < 20) and valves(told) == [minute < 23]
    expect not told.rooms[0].wants_heat and told.rooms[0].goal == 20.0
    if minute >= 20 {
      expect hall.hirers() == [(7, 0.5)] and hall.statement().level == 999.5
    }
  }
}

test "with a shortest run of 0, the boiler stops as soon as its room is warm" {
  var hall = lit_hall(shortest_run: 0s)
  expect hall.firing(12m, 12m, [warm]) == [] and hall.hirers() == [(7, 0.1)]
}

test "the rest counts from the end of running on" {
  var hall = lit_hall()
  expect hall.firing(12m, 20m, [warm]).last() == 19m
  expect hall.firing(21m, 30m, [cool]) == [30m]
}

test "a room that wants heat again carries the same run on, and doesn't start the count again" {
  var hall = lit_hall()
  expect hall.firing(12m, 14m, [warm]) + hall.firing(15m, 21m, [cool]) == minutes(12m, 21m)
  expect hall.firing(22m, 22m, [warm]) == [] and hall.hirers() == [(7, 0.6)]
}

test "a canceled booking pays for the rest of its run, even if the calendar is put back" {
  var hall = lit_hall()
  put_back = each(0s, 1h)
  _ = hall.at(12m, [cool])
  hall.book([])
  for minute in 13..=20 {
    uptime = 1m * minute
    now = Moment.epoch() + uptime - if minute >= 15 { put_back } else { 0s }
    told = hall.send(TypedReport { now, uptime, outside: 10.0, rooms: [cool] })
    expect told.fire_boiler == (minute < 20)
    expect told.rooms[0].goal == 5.0 and told.rooms[0].purpose == :frost_protection
  }

  expect hall.hirers() == [(7, 0.5)] and hall.statement().frost == [0.0]
}

test "a booking whose door is left open pays for the rest of its run" {
  var hall = hall_with_oil(shortest_run: 10m)
  open = valve_and_door_open(15.0)
  expect hall.firing(0s, 7m, [cool]) + hall.firing(8m, 20m, [open]) == minutes(10m, 19m)
  expect hall.hirers() == [(7, 0.5)] and hall.statement().frost == [0.0]
}

test "the boiler only runs on for the rooms that shared the stretch just before" {
  var hall = lit_hall([cool, frosty])
  for minute in 12..20 {
    told = hall.at(1m * minute, [warm, if minute < 14 { frosty } else { thawed }])
    expect told.fire_boiler and valves(told) == [false, true]
  }

  expect not hall.at(20m, [warm, thawed]).fire_boiler
  expect hall.hirers() == [(7, 0.05)] and hall.statement().frost == [0.0, 0.45]
}

test "rooms that get warm together go on sharing the oil while the boiler runs on" {
  var hall = lit_hall([cool, frosty])
  for minute in 12..20 {
    told = hall.at(1m * minute, [warm, thawed])
    expect told.fire_boiler and valves(told) == [true, true]
  }

  expect not hall.at(20m, [warm, thawed]).fire_boiler
  expect hall.hirers() == [(7, 0.25)] and hall.statement().frost == [0.0, 0.25]
}

test "a room that wants heat takes the run over, but not until its valve is confirmed open" {
  var hall = lit_hall([cool, unconfirmed(thawed)])
  waiting = hall.at(12m, [warm, unconfirmed(frosty)])
  expect waiting.fire_boiler and valves(waiting) == [true, true]

  expect valves(hall.at(15m, [warm, frosty])) == [false, true]
  _ = hall.at(20m, [warm, frosty])
  expect hall.hirers() == [(7, 0.25)] and hall.statement().frost == [0.0, 0.25]
}

test "a refused report ends a run that's still too short" {
  var hall = lit_hall()
  expect hall.firing(12m, 14m, [warm]) == [12m, 13m, 14m]
  expect hall.at(14m + 1s, []) fails :wrong_room_count
  expect hall.firing(15m, 60m, [warm]) == [] and hall.hirers() == [(7, 0.2)]
}

test "a run ends if its valve is no longer confirmed open, though another room's is" {
  var hall = lit_hall([cool, thawed])
  expect hall.firing(12m, 12m, [unconfirmed(each(cool, warm)), thawed]) == []
  expect hall.firing(13m, 30m, [warm, thawed]) == [] and hall.hirers() == [(7, 0.1)]
}

test "if one of a run's two valves drops out, it goes on as it was, and that valve is reported" {
  var hall = lit_hall([cool, frosty])
  for minute in 12..20 {
    told = hall.at(1m * minute, [unconfirmed(warm), thawed])
    expect told.fire_boiler and valves(told) == [true, true] and told.rooms[0].is_valve_stuck
  }

  expect not hall.at(20m, [unconfirmed(warm), thawed]).fire_boiler
  expect hall.hirers() == [(7, 0.25)] and hall.statement().frost == [0.0, 0.25]
}

test "the daemon is woken for the end of the shortest run, but only if the boiler is running on" {
  var hall = lit_hall(shortest_run: 10m + 30s), still_cool = copy hall
  hall.run(12m, 18m, [warm])
  expect hall.at(19m, [warm]).wake_in == 1m

  last = hall.at(20m, [warm])
  expect last.fire_boiler and last.wake_in == 30s
  expect not hall.at(20m + 30s, [warm]).fire_boiler and hall.hirers() == [(7, 0.525)]

  still_cool.run(12m, 19m, [cool])
  expect still_cool.at(20m, [cool]).wake_in == 1m
}

test "the reserve ends a booking's run, whether or not it's already running on" {
  var hall = lit_hall()
  hall.set_level(100.17)
  expect hall.firing(12m, 30m, [each(cool, warm)]) == [12m, 13m, 14m]
  expect hall.hirers() == [(7, 0.25)] and hall.statement().frost == [0.0]
}

test "on reserve the boiler runs on for frost alone, and a delivery doesn't bring the hirer back" {
  var hall = lit_hall([cool, frosty])
  hall.run(12m, 13m, [warm, thawed])
  hall.set_level(50.0)
  for minute in 14..20 {
    if minute == 17 { hall.set_level(1_000.0) }
    told = hall.at(1m * minute, [warm, thawed])
    expect told.fire_boiler and valves(told) == [false, true]
  }

  expect not hall.at(20m, [warm, thawed]).fire_boiler
  expect hall.hirers() == [(7, 0.1)] and hall.statement().frost == [0.0, 0.4]
}

test "on reserve the open valve of a hirer's room doesn't let the boiler run on" {
  var hall = lit_hall([cool, frosty])
  hall.set_level(50.0)
  expect hall.firing(12m, 20m, [warm, unconfirmed(thawed)]) == []
}

test "a booking's run ends when its room's bookings lapse, and the daemon is woken for that" {
  var hall = hall_with_oil(shortest_run: 10m)
  _ = hall.at(0s, [cool])
  hall.book([booking(0s, each(48h - 3m, 50h), 20.0)])
  expect hall.at(48h - 5m, [valve_open(none)]).fire_boiler

  last = hall.at(48h - 20s, [valve_open(none)])
  expect last.fire_boiler and last.wake_in == 20s
  expect not hall.at(48h, [valve_open(none)]).fire_boiler and hall.hirers() == [(7, 0.25)]
}

test "a run against frost goes on when its room's bookings lapse, and nobody is woken for that" {
  var hall = hall_with_oil(shortest_run: 30m)
  _ = hall.at(0s, [cool])

  // The estimate falls to 7.9, and the run soon lifts it over 8.5.
  for left in [20m, 20s, 0s] {
    told = hall.send(report_at(48h - left, [valve_open(none)], outside: 7.9))
    expect told.fire_boiler and told.wake_in == 1m and told.rooms[0].wants_heat == (left == 20m)
  }
}
