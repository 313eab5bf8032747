// What the tests of a whole hall share.

import ./ledger { HirerAccount, Statement }
import ./planner { Booking }
import ./preheater { Hall, Instructions }
import ./raw
import ./room { Reading }
import ./settings { Settings }
import ./thermal { Rates, hours }

pub fn valve_open(temperature: F64?) -> Reading { Reading { temperature, is_valve_open: true } }
pub fn valve_shut(temperature: F64?) -> Reading { Reading { temperature } }

pub fn valve_and_door_open(temperature: F64?) -> Reading {
  Reading { temperature, is_valve_open: true, is_door_open: true }
}

pub const cool = valve_open(15.0)
pub const frosty = valve_open(3.0)

// Times are from the start of the calendar, which is also when the uptime is 0.
pub fn booking(start: Duration, end: Duration, temperature: F64, hirer: Int = 7) -> Booking {
  Booking { room: 0, start: Moment.epoch() + start, end: Moment.epoch() + end, temperature, hirer }
}

pub const class = booking(0s, 2h, 20.0)

// The same as `raw.Report`, but with typed times.
pub data TypedReport { now: Moment, uptime: Duration, outside: F64?, rooms: [Reading] }

pub fn report_at(time: Duration, rooms: [Reading], outside: F64?) -> TypedReport {
  TypedReport { now: Moment.epoch() + time, uptime: time, outside, rooms }
}

// A hall that takes typed times, and the temperature outside it.
pub type TestHall { hall: Hall, pub outside: F64? }

pub fn TestHall.new(
  settings: Settings = Settings {},
  rates: [Rates] = [Rates {}],
  outside: F64? = 10.0,
) -> TestHall {
  TestHall { hall: Hall.new(raw.Settings.from(settings), rates), outside }
}

// Returns a hall with unlearned rooms, these bookings and 1,000 litres in its tank.
pub fn hall_with_oil(
  bookings: [Booking] = [class],
  room_count: Size = 1,
  shortest_run: Duration = 0s,
) -> TestHall {
  var hall = TestHall.new(Settings { shortest_run }, List.filled(room_count, Rates {}))
  hall.book(bookings)
  hall.set_level(1_000.0)
  hall
}

pub fn TestHall.book(edit self, bookings: [Booking]) {
  @hall.set_bookings(bookings.map(each => raw.Booking {
    room: each.room,
    start: each.start.micros(),
    end: each.end.micros(),
    temperature: each.temperature,
    hirer: each.hirer,
  }))
}

pub fn TestHall.send(edit self, report: TypedReport) -> Instructions {
  (now, uptime) = (report.now.micros(), report.uptime.micros())
  @hall.step(raw.Report { now, uptime, outside: report.outside, rooms: report.rooms })
}

// Reports `time` on both clocks. The outside reading creeps up by too little to matter, so that
// it's never taken to be stuck.
pub fn TestHall.at(edit self, time: Duration, rooms: [Reading]) -> Instructions {
  outside = @outside.map(degrees => degrees + 1e-9 * hours(time))
  @send(report_at(time, rooms, outside))
}

// Returns each minute from `first` to `last`, including both.
pub fn minutes(first: Duration, last: Duration) -> List<Duration> {
  List.filled_by((last - first) / 1m + 1, count => first + 1m * count)
}

// Reports each minute from `first` to `last`.
pub fn TestHall.run(edit self, first: Duration, last: Duration, rooms: [Reading]) {
  for time in minutes(first, last) { _ = @at(time, rooms) }
}

pub fn TestHall.hirers(self) -> List<(Int, F64)> {
  @statement().hirers.map(account => (account.hirer, account.litres))
}

pub fn TestHall.rates(self, room: Int) -> Rates? { @hall.rates(room) }
pub fn TestHall.statement(self) -> Statement { @hall.statement() }
pub fn TestHall.set_level(edit self, level: F64?) { @hall.set_level(level) }

pub fn TestHall.set_accounts(edit self, frost: [F64], hirers: [HirerAccount]) {
  @hall.set_accounts(frost, hirers)
}
