const hall = Rates { warming: 3.0, cooling: 0.1 }

test "predictions agree with adding up the heat a second at a time" {
  is_heated = each(true, false)
  var temperature = 12.0
  for _ in 0..3 * 3600 {
    gain = if is_heated { 3.0 } else { 0.0 }
    temperature += (gain - 0.1 * (temperature - 2.0)) / 3600.0
  }

  expect hall.predict(12.0, 2.0, is_heated, 3h, soaking: 0.0).is_near(temperature, 0.001)
}

test "a room settles where its loss equals its gain" {
  expect hall.predict(12.0, 2.0, true, 10_000h, soaking: 0.0) == 32.0
  expect hall.predict(12.0, 2.0, false, 10_000h, soaking: 0.0) == 2.0
}

test "coasting and then heating for the time that's given ends at the target" {
  (from, outside, target) = (each(4.0, 12.0, 21.0), each(-5.0, 8.0), each(14.0, 19.0))
  heating =
    hall.heating_time(from, outside, target, 24h, soaking: 0.0) else panic("it can be reached")
  coldest = hall.predict(from, outside, false, 24h - heating, soaking: 0.0)
  expect hall.predict(coldest, outside, true, heating, soaking: 0.0).is_near(target, 0.001)
}

test "a room may need no heat, or more than its radiators have" {
  expect hall.heating_time(21.0, 10.0, 15.0, 1h, soaking: 0.0) == 0s
  expect hall.heating_time(-12.0, -12.0, 19.0, 100h, soaking: 0.0) is none
}

const stone = Rates { warming: 4.0, cooling: 0.02, soak: 3.0 }

test "predictions add up the heat that the walls soak up too, at any cooling rate" {
  rates = Rates { ..stone, cooling: each(0.02, soaking_rate, 2.0) }
  (is_heated, first_soaking) = (each(true, false), each(0.0, 0.7))
  var temperature = 12.0, soaking = first_soaking
  for _ in 0..3 * 3600 {
    gain = if is_heated { 4.0 } else { 0.0 }
    temperature += (gain - 3.0 * soaking - rates.cooling * (temperature - 2.0)) / 3600.0
    soaking = soaking_after(soaking, is_heated, 1s)
  }

  expect rates.predict(12.0, 2.0, is_heated, 3h, first_soaking).is_near(temperature, 0.001)
}

test "the heating time allows for what the walls are still taking, and for what they'll take" {
  (soaking, target) = (each(0.0, 0.9), each(14.0, 19.0))
  heating = stone.heating_time(15.0, 5.0, target, 12h, soaking) else panic("it can be reached")
  coldest = stone.predict(15.0, 5.0, false, 12h - heating, soaking)
  soaking_then = soaking_after(soaking, false, 12h - heating)
  expect stone.predict(coldest, 5.0, true, heating, soaking_then).is_near(target, 0.001)
}

test "there's no heating time if too little is left to reach the target" {
  expect stone.heating_time(12.0, 5.0, 21.0, 2h, soaking: 0.0) is none
}
