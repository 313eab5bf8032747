// Lets tests give a hall the records that have typed times.

import ./planner { Booking }
import ./preheater { Hall, Instructions, Report }
import ./raw
import ./settings { Settings }
import ./thermal { Rates }

pub fn make_hall(settings: Settings, rates: [Rates]) -> Hall {
  Hall.new(raw.Settings.from(settings), rates)
}

pub fn book(edit hall: Hall, bookings: [Booking]) {
  hall.set_bookings(bookings.map(each => raw.Booking {
    room: each.room,
    start: each.start.micros(),
    end: each.end.micros(),
    temperature: each.temperature,
    hirer: each.hirer,
  }))
}

pub fn send(edit hall: Hall, report: Report) -> Instructions {
  (now, uptime) = (report.now.micros(), report.uptime.micros())
  hall.step(raw.Report { now, uptime, outside: report.outside, rooms: report.rooms })
}
