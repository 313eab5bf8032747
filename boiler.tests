fn rested_boiler() -> Boiler {
  var boiler = Boiler.new(10m)
  _ = boiler.command(0s, false)
  boiler
}

test "a new boiler rests first, since it may only just have stopped" {
  var boiler = Boiler.new(10m)
  expect not boiler.command(5h, true)
  expect not boiler.command(5h + 10m - 1us, true)
  expect boiler.command(5h + 10m, true)
}

test "it fires for as long as there is demand" {
  var boiler = rested_boiler()
  expect not boiler.command(1h, false)
  expect boiler.command(61m, true) and boiler.command(62m, true)
  expect not boiler.command(63m, false)
}

test "the rest counts from the stop, and asking early doesn't lengthen it" {
  var boiler = rested_boiler()
  expect boiler.command(1h, true)
  expect not boiler.command(2h, false)
  expect not boiler.command(2h + 9m, true)
  expect boiler.rest_left(2h + 9m) == 1m
  expect boiler.command(2h + 10m, true)
}
