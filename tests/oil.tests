// The accounts and the tank, as a caller sees them. Figures are in litres.

import ../helpers {
  TestHall, TypedReport, booking, class, cool, frosty, hall_with_oil, report_at,
  valve_and_door_open, valve_open, valve_shut,
}
import ../ledger { HirerAccount, Oil, Statement }
import ../planner { Booking }
import ../settings { Settings }
import ../thermal { Rates }

fn class_for(hirer: Int) -> Booking { Booking { ..class, hirer } }

test "a hirer pays for the time that the boiler fires for their booking" {
  var hall = hall_with_oil()
  hall.run(0s, 10m, [cool])
  expect hall.hirers() == [] and hall.statement().frost == [0.0]
  hall.run(11m, 69m, [cool])
  expect hall.at(70m, [cool]).oil == :enough
  expect hall.hirers() == [(7, 3.0)] and hall.statement().level == 997.0
  hall.run(71m, 3h, [cool])
  expect hall.hirers() == [(7, 5.5)] and hall.statement().frost == [0.0]
  expect hall.statement().level == 994.5
}

test "a hirer pays the same with a report each second, or if the calendar is put back" {
  var hall = hall_with_oil()
  (interval, put_back) = each((1s, 0s), (1m, 20m))
  for count in 0..=70m / interval {
    uptime = interval * count
    now = Moment.epoch() + uptime - if uptime >= 30m { put_back } else { 0s }
    _ = hall.send(TypedReport { now, uptime, outside: 10.0, rooms: [cool] })
  }

  expect hall.hirers() == [(7, 3.0)] and hall.statement().level == 997.0
}

test "oil is shared equally among the rooms that want heat and have a valve confirmed open" {
  var hall = hall_with_oil(room_count: 2)
  hall.run(0s, 39m, [cool, valve_shut(3.0)])
  hall.run(40m, 70m, [cool, frosty])
  expect hall.hirers() == [(7, 2.25)] and hall.statement().frost == [0.0, 0.75]
}

test "a room that's warm enough has no share, though its valve is still open" {
  var hall = hall_with_oil([class, Booking { ..class_for(8), room: 1 }], 2)
  hall.run(0s, 70m, [cool, valve_open(21.0)])
  expect hall.hirers() == [(7, 3.0)] and hall.statement().frost == [0.0, 0.0]
}

test "a microsecond can be shared among three rooms, and a hirer pays for each of theirs" {
  var hall = hall_with_oil([class_for(9_999), Booking { ..class_for(9_999), room: 1 }], 3)
  hall.set_level(100_000.0)
  _ = hall.at(0s, [cool, cool, frosty])
  for count in 0..=3_600 { _ = hall.at(10m + 1us * count, [cool, cool, frosty]) }
  expect hall.hirers() == [(9_999, 2e-6)] and hall.statement().frost == [0.0, 0.0, 1e-6]
  expect hall.statement().level == 100_000.0 - 3e-6
}

test "a booking to come pays for its preheat, even during a cooler one" {
  var hall = hall_with_oil([booking(0s, 1h, 14.0, hirer: 3), booking(1h, 2h, 21.0, hirer: 5)])
  hall.run(0s, 1h, [cool])
  expect hall.hirers() == [(5, 2.5)]
}

test "if bookings set the same goal, the earliest start pays, and then the lowest number" {
  (start, payer) = each((0s, 4), (-1h, 9))
  rival = booking(start, 2h, 20.0, hirer: 9)
  var hall = hall_with_oil(each([rival, class_for(4)], [class_for(4), rival]))
  hall.run(0s, 1h, [cool])
  expect hall.hirers() == [(payer, 2.5)]
}

test "the frost account pays once a door has been left open" {
  var hall = hall_with_oil()
  hall.run(0s, 24m, [frosty])
  hall.run(25m, 1h, [valve_and_door_open(3.0)])
  expect hall.hirers() == [(7, 1.0)] and hall.statement().frost == [1.5]
}

test "the frost account pays during a draught" {
  var hall = TestHall(rates: [Rates { cooling_samples: 20 }])
  hall.book([class])
  hall.run(0s, 29m, [cool])
  hall.run(30m, 40m, [frosty])
  expect hall.hirers() == [(7, 1.0)] and hall.statement().frost == [0.5]
}

test "the frost account pays if a booking asks for no more than frost protection does, or has lapsed" {
  (room, wanted) = each((frosty, 5.0), (valve_open(none), 20.0))
  var hall = hall_with_oil([booking(0s, 2h, wanted)])
  for time in [0s, 10m, 30m] { _ = hall.send(report_at(time, [room], outside: 0.0)) }
  expect hall.hirers() == [] and hall.statement().frost == [1.0]
}

// The booking is replaced just after 0:30, and a report is refused just after 0:40.
fn hall_after_mishaps() -> TestHall {
  var hall = hall_with_oil()
  hall.run(0s, 30m, [cool])
  hall.book([class_for(8)])
  hall.run(31m, 40m, [cool])

  before = hall.statement()
  expect hall.at(40m + 30s, []) fails :wrong_room_count
  expect hall.statement() == before

  hall.run(41m, 50m, [cool])
  expect hall.statement() == before and hall.at(51m, [cool]).fire_boiler
  hall.run(52m, 61m, [cool])
  hall
}

test "a booking pays for a stretch that it began, and one that ends in a refusal isn't counted" {
  hall = hall_after_mishaps()
  expect hall.hirers() == [(7, 1.05), (8, 0.95)] and hall.statement().level == 998.0
}

test "a burner that takes no oil lists no hirer" {
  var hall = TestHall(Settings { litres_per_hour: 0.0 })
  hall.book([class])
  hall.run(0s, 1h, [cool])
  expect hall.hirers() == []
}

test "the longest stretches that the clock allows are counted, however often it goes back" {
  var hall = hall_with_oil([])
  longest = (1 << 59) * 1us
  for _ in 0..10 {
    for time in [-longest, 10m - longest, longest] {
      _ = hall.send(TypedReport {
        now: Moment.epoch(),
        uptime: time,
        outside: 0.0,
        rooms: [valve_open(none)],
      })
    }

    expect hall.at(0s, [cool]) fails :uptime_went_back
  }

  fired = 2 * longest - 10m
  expect hall.statement().frost[0].is_near(10.0 * fired.float_seconds() / 1_200.0, 0.001)
}

test "a new hall has empty accounts and an unknown level" {
  var hall = TestHall(rates: [Rates {}, Rates {}])
  expect hall.statement() == Statement { frost: [0.0, 0.0], hirers: [], level: none }
  expect hall.at(0s, [cool, cool]).oil == :unknown
}

test "a step says how much oil is left, and a level that's just at a limit has reached it" {
  (level, expected) = each<(F64?, Oil)>(
    (none, :unknown),
    (100_000.0, :enough),
    (401.01, :enough),
    (401.0, :to_be_ordered),
    (101.01, :to_be_ordered),
    (101.0, :on_reserve),
    (0.0, :on_reserve),
  )

  // Each room burns a third of a litre.
  var hall = hall_with_oil([], 3)
  hall.set_level(level)
  hall.run(0s, 29m, [frosty, frosty, frosty])
  expect hall.at(30m, [frosty, frosty, frosty]).oil == expected
}

test "a level that's out of range is refused, and changes nothing" {
  var hall = hall_after_mishaps()
  before = hall.statement()
  expect hall.set_level(each(-1.0, 100_000.1, F64.nan(), F64.infinity())) fails :out_of_range
  expect hall.statement() == before
}

test "a level that's set while the boiler fires has that whole stretch taken from it" {
  var hall = hall_with_oil()
  hall.run(0s, 30m, [cool])
  hall.set_level(500.0)
  expect hall.statement().level == 500.0 and hall.hirers() == [(7, 1.0)]
  _ = hall.at(50m, [cool])
  expect hall.statement().level == 499.0 and hall.hirers() == [(7, 2.0)]
}

fn account(hirer: Int, litres: F64) -> HirerAccount { HirerAccount { hirer, litres } }

test "a new hall that's given a statement gives the same one, and carries on from it" {
  saved = hall_after_mishaps().statement()
  var hall = TestHall()
  hall.set_accounts(saved.frost, saved.hirers)
  hall.set_level(saved.level)
  expect hall.statement() == saved

  hall.book([class_for(8)])
  hall.run(0s, 30m, [cool])
  expect hall.hirers() == [(7, 1.05), (8, 1.95)] and hall.statement().level == 997.0
}

test "bad accounts are refused whole" {
  var hall = hall_after_mishaps()
  before = hall.statement()
  bad_figure = each(-0.01, F64.nan(), F64.infinity())
  expect hall.set_accounts([bad_figure], []) fails :bad_figure
  expect hall.set_accounts([1.0], [account(1, 1.0), account(2, bad_figure)]) fails :bad_figure
  expect hall.set_accounts([1.0], [account(each(-1, 10_000), 1.0)]) fails :bad_hirer
  expect hall.set_accounts(List.filled(each(0, 2), 1.0), []) fails :wrong_room_count

  twice = [account(7, each(0.0, 1.0)), account(8, 1.0), account(7, 1.0)]
  expect hall.set_accounts([1.0], twice) fails :repeated_hirer
  expect hall.statement() == before
}

test "empty accounts leave the level alone, and take the stretch that's under way" {
  var hall = hall_after_mishaps()
  hall.set_accounts([0.0], [])
  expect hall.statement() == Statement { frost: [0.0], hirers: [], level: 998.0 }
  _ = hall.at(81m, [cool])
  expect hall.hirers() == [(8, 1.0)] and hall.statement().level == 997.0
}

test "hirers are listed in order of number, and only if they've used any oil" {
  var hall = hall_with_oil()
  hall.set_accounts([0.0], [account(9_999, 1.0), account(5, 0.0), account(0, 5e-324)])
  expect hall.hirers() == [(0, 5e-324), (9_999, 1.0)]
}

test "even the largest figures can be added to, and given back" {
  var hall = hall_with_oil(room_count: 2)
  hall.set_accounts([0.0, F64.max_value()], [account(7, F64.max_value())])
  hall.run(0s, 1h, [cool, frosty])
  saved = hall.statement()
  hall.set_accounts(saved.frost, saved.hirers)
  expect hall.statement() == saved
}

test "on reserve a booking gets frost protection alone, until the level is higher or unknown" {
  var hall = hall_with_oil()
  hall.set_level(100.98)
  expect hall.at(0s, [cool]).oil == :to_be_ordered
  hall.run(1m, 28m, [cool])

  // The reserve is only 36 seconds away, but nobody is woken for it.
  last = hall.at(29m, [cool])
  expect last.fire_boiler and last.wake_in == 1m

  told = hall.at(30m, [cool])
  expect told.oil == :on_reserve and hall.statement().level == 99.98 and not told.fire_boiler
  expect told.rooms[0].goal == 5.0 and told.rooms[0].purpose == :frost_protection

  hall.run(31m, 32m, [cool])
  hall.set_level(each(some(900.0), none))
  expect hall.at(33m, [cool]).rooms[0].wants_heat
  for minute in 34..=40 {
    expect hall.at(1m * minute, [cool]).fire_boiler == (minute == 40)
  }
}

test "frost protection goes on at a level of 0, and no hirer pays for it" {
  var hall = hall_with_oil()
  hall.set_level(0.5)
  hall.run(0s, 69m, [frosty])
  expect hall.at(70m, [frosty]).fire_boiler
  expect hall.statement() == Statement { frost: [3.0], hirers: [], level: 0.0 }
}

test "on reserve nothing is learned during a booking, though another room still learns" {
  var hall = hall_with_oil([booking(0s, 6h, 20.0)], 2)
  hall.set_level(50.0)
  for minute in 0..360 {
    cooling = valve_open(20.0 - F64(minute / 10) / 10.0)
    expect not hall.at(1m * minute, [cooling, cooling]).fire_boiler
  }

  expect hall.rates(0) == Rates.unlearned() and hall.rates(1) != Rates.unlearned()
}

test "on reserve a hall is told just what it would be without bookings, and isn't woken for them" {
  var booked = hall_with_oil([booking(62m, 123m, 20.0)]), empty = hall_with_oil([])
  booked.set_level(100.0)
  empty.set_level(100.0)
  degrees = each(3.0, 15.0)
  for count in 0..36 {
    room = valve_open(if count < 18 { some(degrees) } else { none })
    expect booked.at(5m * count, [room]) == empty.at(5m * count, [room])
  }
}
