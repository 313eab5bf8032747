// Commands a boiler that has no valve to run on for.
fn Boiler.on_demand(edit self, uptime: Duration, has_demand: Bool) -> Bool {
  @command(uptime, has_demand, can_run_on: false)
}

fn rested_boiler(shortest_run: Duration = 0s) -> Boiler {
  var boiler = Boiler.new(10m, shortest_run)
  _ = boiler.on_demand(0s, false)
  boiler
}

test "a new boiler rests first, since it may only just have stopped" {
  var boiler = Boiler.new(10m, 0s)
  expect not boiler.on_demand(5h, true)
  expect not boiler.on_demand(5h + 10m - 1us, true)
  expect boiler.on_demand(5h + 10m, true)
}

test "the boiler fires for as long as there is demand" {
  var boiler = rested_boiler()
  expect not boiler.on_demand(1h, false)
  expect boiler.on_demand(61m, true) and boiler.on_demand(62m, true)
  expect not boiler.on_demand(63m, false)
}

test "the rest counts from the stop, and asking early doesn't lengthen it" {
  var boiler = rested_boiler()
  expect boiler.on_demand(1h, true)
  expect not boiler.on_demand(2h, false)
  expect not boiler.on_demand(2h + 9m, true)
  expect boiler.rest_left(2h + 9m) == 1m
  expect boiler.on_demand(2h + 10m, true)
}

test "the boiler runs on until the shortest run has passed since it was lit, and rests from then" {
  var boiler = rested_boiler(5m)
  expect boiler.on_demand(60m, true) and boiler.on_demand(61m, true)
  expect boiler.command(62m, false, can_run_on: true) and boiler.run_left(62m) == 3m
  expect boiler.command(65m - 1us, false, can_run_on: true)
  expect not boiler.command(65m, false, can_run_on: true)
  expect boiler.rest_left(65m) == 10m
}

test "the boiler stops early if it can't run on, and isn't lit again to finish the run" {
  var boiler = rested_boiler(30m)
  expect boiler.on_demand(60m, true)
  expect not boiler.command(61m, false, can_run_on: false)
  expect not boiler.command(each(62m, 75m), false, can_run_on: true)
}

test "each run is timed from its own start" {
  var boiler = rested_boiler(5m)
  expect boiler.on_demand(1h, true) and not boiler.on_demand(2h, false)
  expect boiler.on_demand(3h, true) and boiler.run_left(3h + 1m) == 4m
}
