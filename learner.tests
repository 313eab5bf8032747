import ./thermal { soaking_after }

// Shows the learner a room that follows `truth` exactly, and returns its last temperature.
fn Learner.watch(
  edit self,
  truth: Rates,
  from: F64,
  is_heated: Bool,
  start: Duration,
  length: Duration,
  interval: Duration = 5m,
) -> F64 {
  for count in 0..=length / interval {
    temperature = truth.predict(from, 0.0, is_heated, interval * count, soaking: 0.0)
    @observe(Sample {
      uptime: start + interval * count,
      temperature,
      outside: 0.0,
      is_heated,
      soaking: 0.0,
    })
  }

  truth.predict(from, 0.0, is_heated, length, soaking: 0.0)
}

fn Learner.watch_days(edit self, truth: Rates, first_day: Int, days: Int) {
  var temperature = 10.0
  for day in first_day..first_day + days {
    temperature = @watch(truth, temperature, true, 24h * day, 4h)
    temperature = @watch(truth, temperature, false, 24h * day + 4h, 20h)
  }
}

test "the warming and the cooling are found, and are followed when the room changes" {
  var learner = Learner.new(Rates.unlearned())
  learner.watch_days(Rates { warming: 5.0, cooling: 0.2 }, 0, 14)
  expect learner.rates.warming.is_near(5.0, 0.05) and learner.rates.cooling.is_near(0.2, 0.002)

  // The roof is insulated, and a radiator is taken out.
  learner.watch_days(Rates { warming: 3.0, cooling: 0.05 }, 14, 21)
  expect learner.rates.warming.is_near(3.0, 0.05) and learner.rates.cooling.is_near(0.05, 0.002)
}

test "a measurement waits for the radiators, and then takes half an hour" {
  truth = Rates { warming: 4.5, cooling: 0.1 }
  var early = Learner.new(Rates {}), done = Learner.new(Rates {})
  _ = early.watch(truth, 10.0, true, 0s, 45m)
  _ = done.watch(truth, 10.0, true, 0s, 50m)
  expect early.latest_rates() == Rates {}
  expect done.latest_rates().warming.is_near(3.5, 0.001)
    and done.latest_rates().warming_samples == 1
}

test "a measurement is adopted after twenty quiet minutes, and dropped if trouble comes first" {
  truth = Rates { warming: 4.5, cooling: 0.1 }
  var learner = Learner.new(Rates {})
  temperature = learner.watch(truth, 10.0, true, 0s, 65m)
  expect learner.rates == Rates {}

  is_spoiled = each(true, false)
  if is_spoiled { learner.keep_only_rates() }
  _ = learner.watch(truth, temperature, true, 65m, 5m)
  expect learner.rates.warming.is_near(if is_spoiled { 2.5 } else { 3.5 }, 0.001)
}

test "a short run is measured as it ends, if it had ten minutes with hot radiators" {
  length = each(25m, 30m)
  var learner = Learner.new(Rates {})
  temperature = learner.watch(Rates { warming: 12.0 }, 10.0, true, 0s, length)
  learner.observe(Sample {
    uptime: length,
    temperature,
    outside: 0.0,
    is_heated: false,
    soaking: 0.0,
  })

  expect learner.latest_rates().warming.is_near(if length == 30m { 7.25 } else { 2.5 }, 0.001)
}

test "a leaky room is measured in mild weather, though it soon loses its lead" {
  var learner = Learner.new(Rates {})
  _ = learner.watch(Rates { cooling: 0.5 }, 8.0, false, 0s, 12h)
  expect learner.rates.cooling.is_near(0.3, 0.001)
}

test "an empty oil tank teaches nothing" {
  var learner = Learner.new(Rates {})
  _ = learner.watch(Rates { warming: 0.0 }, 15.0, true, 0s, 8h)
  expect learner.rates == Rates {}
}

test "a room that's hardly warmer than outside teaches nothing, and nor does one that's seldom read" {
  var learner = Learner.new(Rates {})
  _ = learner.watch(Rates { cooling: 0.01 }, 2.9, false, 0s, 24h)
  _ = learner.watch(Rates { cooling: 0.01 }, 20.0, false, 48h, 24h, interval: 16m)
  expect learner.rates == Rates {}
}

// Like `watch`, but it also tells the learner of the walls' soaking, and returns the last sample.
fn Learner.watch_walls(
  edit self,
  truth: Rates,
  from: Sample,
  is_heated: Bool,
  length: Duration,
) -> Sample {
  var sample = Sample { ..from, is_heated }
  for _ in 0..length / 5m {
    @observe(sample)
    sample.temperature = truth.predict(sample.temperature, 0.0, is_heated, 5m, sample.soaking)
    sample.soaking = soaking_after(sample.soaking, is_heated, 5m)
    sample.uptime += 5m
  }

  sample
}

const at_rest = Sample {
  uptime: 0s,
  temperature: 10.0,
  outside: 0.0,
  is_heated: false,
  soaking: 0.0,
}

const stone = Rates { warming: 4.0, cooling: 0.01, soak: 3.0 }

test "the soak is found along with the other rates, from long runs or only short ones" {
  truth = Rates { ..stone, soak: each(0.0, 3.0) }
  run = each(90m, 6h)
  var learner = Learner.new(Rates.unlearned()), sample = at_rest
  for _ in 0..120 {
    sample = learner.watch_walls(truth, sample, true, run)
    sample = learner.watch_walls(truth, sample, false, 12h - run)
  }

  expect learner.rates.soak.is_near(truth.soak, 0.05)
  expect learner.rates.warming.is_near(4.0, 0.05) and learner.rates.cooling.is_near(0.01, 0.0005)
}

test "an empty oil tank isn't taken for the walls, however long the heat is on" {
  var learner = Learner.new(stone)
  _ = learner.watch_walls(Rates { warming: 0.0, cooling: 0.01 }, at_rest, true, 8h)
  expect learner.rates == stone
}

test "a fall that's far beyond anything that the radiators put in isn't taken for the walls" {
  var learner = Learner.new(stone)
  just_heated = Sample { ..at_rest, temperature: 30.0, soaking: 1.0 }
  _ = learner.watch_walls(Rates { ..stone, soak: 12.0 }, just_heated, false, 2h)
  expect learner.rates == stone
}

data Change { minutes: u8, hundredths: i16, switches: Bool, soaks: Bool }

test "whatever the readings, the rates stay ones that a new hall would accept" (
  changes: List<Change>,
) {
  var learner = Learner.new(Rates {}), uptime = 0s, is_heated = false, soaking = 0.0
  for change in changes {
    is_heated = is_heated != change.switches
    for count in 0..12 {
      gap = 1m * Int(change.minutes % 17)
      uptime += gap
      soaking = if change.soaks { soaking_after(soaking, is_heated, gap) } else { 0.0 }
      temperature = 15.0 + F64(change.hundredths) / 100.0 * F64(count) / 12.0
      learner.observe(Sample { uptime, temperature, outside: 0.0, is_heated, soaking })
      expect learner.rates.is_valid()
    }
  }
}
