const hall = Rates { warming: 3.0, cooling: 0.1 }

test "predictions agree with adding up the heat a second at a time" {
  is_heated = each(true, false)
  var temperature = 12.0
  for _ in 0..3 * 3600 {
    gain = if is_heated { 3.0 } else { 0.0 }
    temperature += (gain - 0.1 * (temperature - 2.0)) / 3600.0
  }

  expect hall.predict(12.0, 2.0, is_heated, 3h).is_near(temperature, 0.001)
}

test "a room settles where its loss equals its gain" {
  expect hall.predict(12.0, 2.0, true, 10_000h) == 32.0
  expect hall.predict(12.0, 2.0, false, 10_000h) == 2.0
}

test "coasting and then heating for the time that's given ends at the target" {
  (from, outside, target) = (each(4.0, 12.0, 21.0), each(-5.0, 8.0), each(14.0, 19.0))
  heating = hall.heating_time(from, outside, target, 24h) else panic("it can be reached")
  coldest = hall.predict(from, outside, false, 24h - heating)
  expect hall.predict(coldest, outside, true, heating).is_near(target, 0.001)
}

test "a room may need no heat, or more than its radiators have" {
  expect hall.heating_time(21.0, 10.0, 15.0, 1h) == 0s
  expect hall.heating_time(-12.0, -12.0, 19.0, 100h) is none
}
