// Compares the boiler's runs, the accounts and the tank with a plain model of the rules in
// README.md and NOTES.md, over drawn days.

import random
import ../helpers { TestHall, TypedReport }
import ../ledger { Oil }
import ../planner { Booking }
import ../preheater { Instructions }
import ../room { Reading }
import ../settings { Settings }
import ../thermal { Rates }

const room_count = 3
const hirer_count = 3

// A preheat this short is always due from its start, so the model needs no predictions.
const brisk = Settings { longest_preheat: 10m, litres_per_hour: 6.0 }

data Sharer { room: Int, account: Int }

type Model {
  shortest_run: Duration,
  bookings: List<Booking> = [],
  level: F64? = none,

  // The hirers' accounts come first, and then the rooms'.
  accounts: List<F64> = List.filled(hirer_count + room_count, 0.0),
  paying: List<Sharer> = [],

  // When the latest run began, and when it ended, which is none until the first report.
  lit_at: Duration = 0s,
  stopped_at: Duration? = none,
}

fn Model.burn(edit self, time: Duration) {
  if @paying.is_empty() { return }

  litres = 6.0 * time.float_seconds() / 3600.0
  for sharer in @paying { @accounts[sharer.account] += litres / F64(@paying.size) }
  @level = @level.map(level => max(level - litres, 0.0))
}

fn Model.oil(self) -> Oil {
  level = @level else return :unknown
  if level > 400.0 { :enough } else if level > 100.0 { :to_be_ordered } else { :on_reserve }
}

// Returns the rooms that want heat through a valve that's confirmed open.
fn Model.demand(self, report: TypedReport, told: Instructions) -> List<Sharer> {
  var sharers = List<Sharer>()
  for index, room in told.rooms {
    is_open = room.condition is :door_left_open | :draught
    setter = @bookings
      .filter(each => each.room == index and each.start - 10m <= report.now < each.end)
      .filter(each => each.temperature > 5.0 and not is_open and @oil() is not :on_reserve)
      .min_by(each => (-each.temperature, each.start, each.hirer))
      .map(each => (each.temperature, each.hirer))
    (goal, account) = setter else (5.0, hirer_count + index)
    expect room.goal == goal

    if room.wants_heat and report.rooms[index].is_valve_open {
      sharers.push(Sharer { room: index, account })
    }
  }

  sharers
}

fn Model.choose_payers(edit self, report: TypedReport, told: Instructions) {
  (uptime, was_firing) = (report.uptime, not @paying.is_empty())
  demand = @demand(report, told)
  if not demand.is_empty() {
    has_rested = @stopped_at is some(stop) and uptime - stop >= 10m
    @paying = if was_firing or has_rested { demand } else { [] }
  } else {
    if @oil() is :on_reserve { @paying.retain(sharer => sharer.account >= hirer_count) }
    has_valve = @paying.any(sharer => report.rooms[sharer.room].is_valve_open)
    if not has_valve or uptime >= @lit_at + @shortest_run { @paying.clear() }
    if not @paying.is_empty() { expect told.wake_in <= @lit_at + @shortest_run - uptime }
  }

  is_firing = not @paying.is_empty()
  if is_firing and not was_firing { @lit_at = uptime }
  if not is_firing and (was_firing or @stopped_at is none) { @stopped_at = uptime }
  expect told.fire_boiler == is_firing
}

fn Model.check_valves(self, report: TypedReport, told: Instructions) {
  is_overrun = @paying.is_empty() and @stopped_at is some(stop) and report.uptime - stop < 3m
  for index, room in told.rooms {
    is_held = @paying.any(sharer => sharer.room == index)
      or (is_overrun and report.rooms[index].is_valve_open)
    expect room.open_valve == (room.wants_heat or is_held)
  }
}

fn Model.check(self, hall: TestHall) {
  statement = hall.statement()
  var accounts = List.filled(hirer_count, 0.0) + statement.frost
  for account in statement.hirers { accounts[account.hirer] = account.litres }
  for index, litres in accounts { expect litres.is_near(@accounts[index], 1e-9) }

  expect (statement.level is none) == (@level is none)
  if statement.level is some(level) and @level is some(due) { expect level.is_near(due, 1e-9) }
}

// There are few values of each field, so that bookings overlap and tie.
fn draw_booking(edit rng: random.Rng, now: Moment) -> Booking {
  start = now + 10m * (rng.below(4) - 1)
  Booking {
    room: rng.below(room_count),
    start,
    end: start + 20m * (1 + rng.below(4)),
    temperature: [4.0, 5.0, 20.0, 20.0, 21.0][rng.below(5)],
    hirer: rng.below(hirer_count),
  }
}

fn draw_reading(edit rng: random.Rng) -> Reading {
  Reading {
    temperature: [3.0, 5.2, 15.0, 20.2, 22.0][rng.below(5)] + rng.float() / 10.0,
    is_valve_open: rng.below(5) > 0,
    is_door_open: rng.below(4) == 0,
  }
}

// `unmetered` has no level and one hirer. It's told the same until the reserve is first reached.
test "a hall agrees with the model, and until it's on reserve heats as one without oil" (
  seed: u32,
) {
  shortest_run = each(0s, 12m + 30s, 30m)
  var rng = random.new(Int(seed)), model = Model { shortest_run }
  var hall = TestHall(Settings { ..brisk, shortest_run }, List.filled(room_count, Rates {}))
  var unmetered = copy hall, uptime = 0s, has_had_reserve = false
  for _ in 0..100 {
    wait = 1s * rng.below(600)
    uptime += wait
    now = Moment.epoch() + uptime
    match rng.below(40) {
      0..=4 => {
        model.bookings = List.filled_by(8, _ => draw_booking(edit rng, now))
        hall.book(model.bookings)
        unmetered.book(model.bookings.map(each => Booking { ..each, hirer: 0 }))
      }
      5 | 6 => {
        model.level = [none, some(0.0), some(101.0), some(401.0)][rng.below(4)].map(
          level => level + rng.float()
        )
        hall.set_level(model.level)
      }
      7 => {
        model.check(hall)
        model.accounts.fill(0.0)
        hall.set_accounts(List.filled(room_count, 0.0), [])
      }
      8 => {
        bad = TypedReport { now, uptime, outside: 10.0, rooms: [] }
        expect hall.send(bad) fails :wrong_room_count
        expect unmetered.send(bad) fails :wrong_room_count
        (model.paying, model.stopped_at) = ([], none)
      }
      else => {}
    }

    rooms = List.filled_by(room_count, _ => draw_reading(edit rng))
    report = TypedReport { now, uptime, outside: 10.0, rooms }
    told = hall.send(report)
    model.burn(wait)
    expect told.oil == model.oil()
    model.choose_payers(report, told)
    model.check_valves(report, told)

    if told.oil is :on_reserve { has_had_reserve = true }
    if not has_had_reserve {
      expect unmetered.send(report) == Instructions { ..told, oil: :unknown }
    }
  }

  model.check(hall)
}
