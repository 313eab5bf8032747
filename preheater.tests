fn reading(temperature: F64?, is_valve_open: Bool = false) -> Reading {
  Reading { temperature, is_valve_open }
}

fn Hall.at(edit self, time: Duration, rooms: [Reading]) -> Instructions {
  @step(Report { uptime: time, rooms })
}

// Returns a hall whose boiler will have had its first rest by minute 10.
fn started_hall(room_count: Size = 1) -> Hall {
  var hall = Hall.new(Settings {}, room_count)
  _ = hall.at(0s, List.filled(room_count, reading(10.0)))
  hall
}

test "frost opens the valve, and the boiler waits until that's confirmed" {
  var hall = started_hall()
  asked = hall.at(1h, [reading(4.9)])
  expect asked.rooms[0].open_valve and not asked.fire_boiler
  expect hall.at(62m, [reading(4.9, true)]).fire_boiler

  // The end switch drops out.
  expect not hall.at(63m, [reading(4.9)]).fire_boiler
}

test "a valve that's open but about to close doesn't let the boiler fire" {
  var hall = started_hall(2)
  told = hall.at(1h, [reading(2.0), reading(10.0, true)])
  expect told.rooms.map(each => each.open_valve) == [true, false] and not told.fire_boiler
}

test "a run goes half a degree past its goal, and the valve closes after the overrun" {
  var hall = started_hall()
  expect not hall.at(50m, [reading(5.0, true)]).fire_boiler
  expect hall.at(60m, [reading(4.9, true)]).fire_boiler
  expect hall.at(65m, [reading(5.4, true)]).fire_boiler

  stopped = hall.at(70m, [reading(5.5, true)])
  expect not stopped.fire_boiler and stopped.rooms[0].open_valve
  expect hall.at(72m, [reading(5.5, true)]).rooms[0].open_valve
  expect not hall.at(73m, [reading(5.5, true)]).rooms[0].open_valve
}

test "even frost waits for the rest, and the daemon is woken as it ends" {
  var hall = started_hall()
  expect hall.at(1m, [reading(10.0)]).wake_in == 5m
  expect hall.at(6m, [reading(1.0, true)]).wake_in == 1m

  waiting = hall.at(9m + 40s, [reading(1.0, true)])
  expect not waiting.fire_boiler and waiting.wake_in == 20s
  expect hall.at(10m, [reading(1.0, true)]).fire_boiler
}

test "a bad report counts as a stop, and the hall recovers from it" {
  var hall = started_hall()
  expect hall.at(1h, [reading(1.0, true)]).fire_boiler
  if each(true, false) {
    expect hall.at(61m, []) fails :wrong_room_count
  } else {
    expect hall.at(59m, [reading(1.0, true)]) fails :uptime_went_back
  }

  resumed = each(2m, 2h)
  expect not hall.at(resumed, [reading(1.0, true)]).fire_boiler
  expect not hall.at(resumed + 9m, [reading(1.0, true)]).fire_boiler
  expect hall.at(resumed + 10m, [reading(1.0, true)]).fire_boiler
}

test "settings that would switch off a protection are refused" {
  settings = each(
    Settings { minimum_rest: 0s },
    Settings { overrun: -1s },
    Settings { frost_limit: 0.0 },
    Settings { frost_limit: 50.0 },
    Settings { frost_limit: F64.nan() },
  )
  expect Hall.new(settings, 1) fails :bad_settings
  expect Hall.new(Settings.typical(), 0) fails :no_rooms
}
