import random

fn at(time: Duration) -> Moment { Moment.epoch() + time }

fn booking(start: Duration, end: Duration, temperature: F64) -> Booking {
  Booking { room: 0, start: at(start), end: at(end), temperature, hirer: 7 }
}

fn plan_at(
  time: Duration,
  bookings: [Booking],
  temperature: F64,
  outside: F64 = 5.0,
  previous: Plan = Plan {},
) -> Plan {
  rates = Rates { warming: 4.0, cooling: 0.1, warming_samples: 20, soak_samples: 20 }
  outlook = Outlook { now: at(time), temperature, outside, rates, floor: 5.0, soaking: 0.0 }
  plan_by(outlook, bookings, previous)
}

fn plan_by(outlook: Outlook, bookings: [Booking], previous: Plan) -> Plan {
  is_booked = has_booking_now(bookings, 0, outlook.now)
  make_plan(bookings, 0, is_booked, outlook, Settings {}, previous)
}

const yoga = booking(10h, 11h, 19.0)

test "heating starts as late as it safely can" {
  // From 5 degrees it takes -10 ln(1 - 14/40) hours, or 258.5 minutes. With a tenth more, and 13
  // minutes for the valve and the rest, that's 297.3.
  waiting = plan_at(10h - 298m, [yoga], 5.0)
  expect waiting.purpose == :frost_protection and waiting.goal == 5.0
  expect waiting.changes_at is some(start) and at(10h - 298m) < start < at(10h - 297m)

  expect plan_at(10h - 297m, [yoga], 5.0)
    == Plan { purpose: :preheating, goal: 19.0, set_by: yoga, changes_at: at(10h) }
}

test "a colder room or a colder morning needs an earlier start" {
  expect plan_at(7h, [yoga], 12.0, outside: 10.0).purpose == :frost_protection
  expect plan_at(7h, [yoga], 12.0, outside: -2.0).purpose == :preheating
  expect plan_at(7h, [yoga], 8.0, outside: 10.0).purpose == :preheating
}

test "a temperature that can't be reached gets the longest preheat, and no more" {
  sauna = booking(100h, 101h, 40.0)
  expect plan_at(92h - 1s, [sauna], 5.0, outside: -10.0).goal == 5.0
  expect plan_at(92h, [sauna], 5.0, outside: -10.0).goal == 40.0
}

test "a preheat that's a little ahead carries on, and one that's far ahead pauses" {
  started = plan_at(6h, [yoga], 5.0)
  expect plan_at(8h, [yoga], 15.0).purpose == :frost_protection
  expect plan_at(8h, [yoga], 15.0, previous: started).purpose == :preheating
  expect plan_at(8h, [yoga], 18.0, previous: started).purpose == :frost_protection
}

test "a booking holds its temperature from its start until just before its end" {
  expect plan_at(each(10h, 11h - 1us), [yoga], 19.0)
    == Plan { purpose: :booked, goal: 19.0, set_by: yoga, changes_at: at(11h) }
  expect plan_at(11h, [yoga], 19.0) == Plan { goal: 5.0 }
}

test "the warmer booking wins, in whichever order they're listed" {
  badminton = booking(9h, each(10h, 11h), 13.0)
  plan = plan_at(9h + 30m, each([badminton, yoga], [yoga, badminton]), 13.0)
  expect plan.purpose == :booked and plan.goal == 19.0
}

test "the goal is set by the warmest booking, then the earliest, and then the lowest hirer" {
  winner = Booking { ..yoga, hirer: 5 }
  loser = each(
    Booking { ..booking(9h, 11h, 18.0), hirer: 4 },
    Booking { ..booking(10h + 1m, 11h, 19.0), hirer: 4 },
    Booking { ..yoga, hirer: 6 },
  )
  now = each(9h, 10h, 10h + 30m)
  expect plan_at(now, each([winner, loser], [loser, winner]), 13.0).set_by == winner
}

test "the lowest hirer sets the goal of a tied preheat that's only being carried on" {
  rival = Booking { ..yoga, hirer: 6 }
  started = plan_at(6h, [yoga], 5.0)
  expect plan_at(8h, each([yoga, rival], [rival, yoga]), 15.0, previous: started).set_by == rival
}

test "no booking sets a goal that's no more than the floor, or one that it isn't yet time for" {
  expect plan_at(10h, [booking(9h, 11h, each(1.0, 5.0))], 3.0).set_by is none
  expect plan_at(1h, [yoga], 3.0).set_by is none
}

test "canceled, distant and other rooms' bookings bring no heat, and none lowers the floor" {
  started = plan_at(6h, [yoga], 5.0)
  expect plan_at(7h, [], 8.0, previous: started).goal == 5.0
  expect plan_at(10h, [Booking { ..yoga, room: 1 }], 8.0).goal == 5.0
  expect plan_at(10h, [booking(9_000_000h, 9_000_001h, 19.0)], 8.0).goal == 5.0
  expect plan_at(10h, [booking(9h, 11h, 1.0)], 8.0).goal == 5.0
}

// Returns the plan as yoga ends, in a room that's booked again after `gap`.
fn plan_after_yoga(gap: Duration, temperature: F64 = 19.0, outside: F64 = 5.0) -> Plan {
  bookings = [yoga, booking(11h + gap, 13h + gap, temperature)]
  plan_at(11h, bookings, 19.0, outside, plan_at(11h - 1m, bookings, 19.0, outside))
}

test "a short gap is held, a long one is coasted, and the night is neither" {
  expect plan_after_yoga(45m) is Plan { purpose: :holding, .. }
    and plan_after_yoga(45m).goal == 19.0
  expect plan_after_yoga(3h) is Plan { purpose: :coasting, .. } and plan_after_yoga(3h).goal == 5.0
  expect plan_after_yoga(20h).purpose == :frost_protection
}

test "whether to coast depends on the weather, and on what the next people want" {
  expect plan_after_yoga(90m).purpose == :coasting
  expect plan_after_yoga(90m, outside: -5.0).purpose == :holding
  expect plan_after_yoga(90m, temperature: 21.0).purpose == :holding
  expect plan_after_yoga(90m, temperature: 13.0, outside: -5.0).purpose == :coasting
}

test "a coast goes on until it's time to preheat" {
  bookings = [yoga, booking(14h, 16h, 19.0)]
  coasting = plan_after_yoga(3h)
  expect plan_at(12h, bookings, 17.7, previous: coasting).purpose == :coasting
  expect plan_at(13h, bookings, 16.5, previous: coasting).purpose == :preheating
}

test "a preheat that's far ahead carries on while the warming rate is still a guess" {
  rates = Rates { soak_samples: 20 }
  outlook = Outlook {
    now: at(7h),
    temperature: 18.0,
    outside: 5.0,
    rates,
    floor: 5.0,
    soaking: 0.0,
  }

  started = Plan { purpose: :preheating, goal: 19.0 }
  expect plan_by(outlook, [yoga], started).goal == 19.0
  expect plan_by(outlook, [yoga], Plan {}).goal == 5.0
}

const stone = Rates {
  warming: 4.0,
  cooling: 0.01,
  warming_samples: 20,
  soak: 3.0,
  soak_samples: 20,
}

fn plan_in_stone(time: Duration, temperature: F64, soaking: F64, previous: Plan = Plan {}) -> Plan {
  outlook = Outlook { now: at(time), temperature, outside: 5.0, rates: stone, floor: 5.0, soaking }
  plan_by(outlook, [yoga], previous)
}

test "heavy walls bring the start forward, but don't raise the goal" {
  expect plan_in_stone(6h, 14.0, 0.0).purpose == :frost_protection
  expect plan_in_stone(7h, 14.0, 0.0)
    == Plan { purpose: :preheating, goal: 19.0, set_by: yoga, changes_at: at(10h) }
}

test "a preheat doesn't pause for air that has only run ahead of the walls" {
  started = plan_in_stone(7h, 14.0, 0.0)
  expect plan_in_stone(8h, 18.5, 0.8, previous: started).purpose == :preheating
  expect plan_in_stone(8h, 18.5, 0.0, previous: started).purpose == :frost_protection
}

test "walls that haven't been measured bring a warm booking's start forward, and hardly a cool one's" {
  rates = Rates { warming: 4.0, cooling: 0.05, warming_samples: 20 }
  unmeasured = Outlook {
    now: at(2h),
    temperature: 10.0,
    outside: 8.0,
    rates,
    floor: 5.0,
    soaking: 0.0,
  }

  light = Outlook { ..unmeasured, rates: Rates { ..rates, soak_samples: 20 } }

  toddlers = booking(10h, 12h, 21.0)
  expect preheat_start(toddlers, unmeasured, Settings {}, false) == at(2h)
  expect preheat_start(toddlers, light, Settings {}, false) > at(6h)

  badminton = booking(10h, 12h, 12.0)
  expect preheat_start(badminton, light, Settings {}, false)
      - preheat_start(badminton, unmeasured, Settings {}, false)
    < 10m
}

// `preheat_is_due_if_it_cannot_wait` proves this for the rates that a preheat is planned by. To
// carry it over to the measured ones, the prover would have to follow `exp`.
test "a preheat is due once the rates as they were measured say that it would fall short" (
  seed: u32,
) {
  var rng = random.new(Int(seed))
  warming = 0.2 + 12.0 * rng.float()
  rates = Rates {
    warming,
    cooling: 0.002 + 0.3 * rng.float(),
    soak: 1.2 * warming * rng.float(),
    soak_samples: u8(rng.below(21)),
  }

  time_left = 1m * (1 + rng.below(480))
  (temperature, outside, soaking) = (20.0 * rng.float(), 25.0 * rng.float() - 10.0, rng.float())
  outlook = Outlook { now: at(10h - time_left), temperature, outside, rates, floor: 5.0, soaking }
  unheated = rates.predict(temperature, outside, false, time_left, soaking)
  if unheated < 19.0 and rates.predict(0.0, 0.0, true, time_left, soaking: 0.0) < 19.0 - unheated {
    expect preheat_start(yoga, outlook, Settings {}, false) <= outlook.now
  }
}
