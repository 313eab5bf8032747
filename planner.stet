// Turns the bookings into the temperature that one room should be heated to now.

import ./preheat { head_start }
import ./settings { Settings }
import ./thermal { Rates }

// raw.stet describes each field.
pub data Booking { room: Int, start: Moment, end: Moment, temperature: F64, hirer: Int }

// Why a room has the goal that it does.
pub type Purpose =
  // There's no booking to heat it for yet, or its bookings don't count for want of a reading or of
  // oil.
  | frost_protection
  // It's being got ready for a booking.
  | preheating
  // A booking is in progress.
  | booked
  // It's between bookings, and is kept warm because the gap is short.
  | holding
  // It's between bookings, and is left to cool because there's time to warm it again.
  | coasting

pub data Plan {
  purpose: Purpose = :frost_protection,
  goal: F64 = 0.0,

  // The booking that raised the goal above the floor, if any did. Its hirer pays for the heat.
  set_by: Booking? = none,

  // When a booking next begins, ends, needs its heating started or stops counting.
  changes_at: Moment? = none,
}

// What's known about the room now. `floor` is its goal when it has no booking to think of.
pub data Outlook {
  now: Moment,
  temperature: F64,
  outside: F64,
  rates: Rates,
  floor: F64,
  soaking: F64,
}

// Once a room is being heated, that only stops if it could stay off for at least this long. A
// shorter pause saves next to no oil, and costs the boiler a start.
const shortest_coast = 30m

// Until warming has been measured this often, a preheat never pauses. A room that's much quicker
// than the first guess would otherwise only be heated in bursts that are too short to measure.
const trial_samples = 3

pub spec fn Booking.is_sound(self, room_count: Int) -> Bool {
  0 <= @room < room_count and @start < @end and 0.0 <= @temperature <= 40.0 and 0 <= @hirer <= 9_999
}

pub spec fn Booking.is_in_progress(self, room: Int, now: Moment) -> Bool {
  @room == room and @start <= now < @end
}

pub spec fn is_occupied(room: Int, bookings: [Booking], now: Moment) -> Bool {
  any booking in bookings { booking.is_in_progress(room, now) }
}

pub spec fn Booking.is_near(self, room: Int, now: Moment, settings: Settings) -> Bool {
  @room == room and now < @end and (@start <= now or @start - settings.longest_preheat <= now)
}

pub spec fn Booking.is_to_come(self, room: Int, now: Moment) -> Bool {
  @room == room and now < min(@start, @end)
}

// The rates that NOTES.md says its preheat is planned by.
spec fn Booking.planned_rates(self, outlook: Outlook) -> Rates {
  rates = outlook.rates
  unmeasured = max(1.0 - F64(rates.soak_samples) / 20.0, 0.0)
  lacking = max(0.3 * (@temperature - outlook.outside) - rates.soak, 0.0)
  Rates { ..rates, soak: rates.soak + lacking * unmeasured + 0.07 * rates.soak }
}

// The rule in NOTES.md for when a preheat has to begin.
pub spec fn Booking.preheat_due(self, outlook: Outlook, settings: Settings) -> Moment {
  (rates, time_left) = (@planned_rates(outlook), @start - outlook.now)
  longest = @start - settings.longest_preheat
  if not 0s < time_left <= settings.longest_preheat { return longest }

  target = @temperature + 3.0 * (rates.soak / rates.warming).powi(2)
  heating = rates.heating_time(
    outlook.temperature, outlook.outside, target, time_left, outlook.soaking,
  ) else return longest
  max(@start - (heating + heating / 10 + settings.valve_travel + settings.minimum_rest), longest)
}

// Whatever that rule says, the room is sure to be late if its heat is put off any longer. Either
// the time that's left could all go on the valve and a rest, or those rates say that heating it for
// all of that time would fall short.
pub spec fn Booking.cannot_wait(self, outlook: Outlook, settings: Settings) -> Bool {
  (rates, time_left) = (@planned_rates(outlook), @start - outlook.now)
  unheated = rates.predict(outlook.temperature, outlook.outside, false, time_left, outlook.soaking)
  time_left <= settings.longest_preheat
    and (time_left <= settings.valve_travel + settings.minimum_rest
      or (unheated < @temperature
        and rates.predict(0.0, 0.0, true, time_left, soaking: 0.0) < @temperature - unheated))
}

pub proof fn preheat_is_due_if_it_cannot_wait(
  booking: Booking,
  outlook: Outlook,
  settings: Settings,
) {
  require outlook.now < booking.start and settings.is_safe() and outlook.rates.is_possible()
  require 0.0 <= booking.temperature <= 40.0 and -40.0 <= outlook.outside <= 60.0
  claim if booking.cannot_wait(outlook, settings) {
    booking.preheat_due(outlook, settings) <= outlook.now
  }

  spec rates = booking.planned_rates(outlook)
  spec target = booking.temperature + 3.0 * (rates.soak / rates.warming).powi(2)
  spec unheated = rates.predict(
    outlook.temperature,
    outlook.outside,
    false,
    booking.start - outlook.now,
    outlook.soaking,
  )
  prove 0.0 <= rates.soak / rates.warming <= 500.0
  prove target >= booking.temperature
  prove if unheated < booking.temperature { target - unheated >= booking.temperature - unheated }
  prove if unheated < booking.temperature { target - unheated > 0.0 }
}

// It's in progress, or its preheat is due within half an hour. While the warming rate is still a
// guess, it may be any time within the longest preheat.
pub spec fn Booking.may_have_heat(self, room: Int, outlook: Outlook, settings: Settings) -> Bool {
  @is_in_progress(room, outlook.now)
    or (@is_to_come(room, outlook.now)
      and @is_near(room, outlook.now, settings)
      and (@preheat_due(outlook, settings) - 30m <= outlook.now
        or outlook.rates.warming_samples < 3))
}

// At `time` it starts or ends, or its preheat is due. One that's under way is due half an hour
// sooner, though never before the longest preheat.
pub spec fn Booking.is_due_at(
  self,
  time: Moment,
  room: Int,
  outlook: Outlook,
  settings: Settings,
) -> Bool {
  if @is_in_progress(room, outlook.now) { return time == @end }

  due = @preheat_due(outlook, settings)
  @is_to_come(room, outlook.now)
    and (time == @start or time == due or time == max(due - 30m, @start - settings.longest_preheat))
}

// Until it's time to heat for each booking, the plan is looked at again by then.
pub spec fn Plan.looks_again_in_time(
  self,
  booking: Booking,
  room: Int,
  outlook: Outlook,
  settings: Settings,
) -> Bool {
  if booking.is_in_progress(room, outlook.now) { return @changes_within(outlook.now, booking.end) }
  if not booking.is_to_come(room, outlook.now) { return true }

  @changes_within(outlook.now, booking.start)
    and (not (booking.temperature > @goal)
      or @changes_within(outlook.now, booking.preheat_due(outlook, settings)))
}

pub spec fn Plan.changes_within(self, now: Moment, deadline: Moment) -> Bool {
  @changes_at is some(time) and now < time <= deadline
}

// Its goal is the floor, or else is above that and set by a booking that it's time to heat for. No
// booking that has to be heated now asks for the same from an earlier start, or a lower number.
pub spec fn Plan.is_set_fairly(
  self,
  bookings: [Booking],
  room: Int,
  outlook: Outlook,
  settings: Settings,
) -> Bool {
  @is_set_by_one_of(bookings, room, outlook, settings) and every rival in bookings {
    if rival.must_have_heat(room, outlook, settings) { @prevails_over(rival) }
  }
}

spec fn Plan.is_set_by_one_of(
  self,
  bookings: [Booking],
  room: Int,
  outlook: Outlook,
  settings: Settings,
) -> Bool {
  setter = @set_by else return @goal == outlook.floor
  @goal == setter.temperature
    and @goal > outlook.floor
    and setter.may_have_heat(room, outlook, settings)
    and any booking in bookings { identical(booking, setter) }
}

spec fn Booking.must_have_heat(self, room: Int, outlook: Outlook, settings: Settings) -> Bool {
  @is_in_progress(room, outlook.now)
    or (@is_to_come(room, outlook.now) and @preheat_due(outlook, settings) <= outlook.now)
}

spec fn Plan.prevails_over(self, rival: Booking) -> Bool {
  not (rival.temperature > @goal)
    and if rival.temperature == @goal and @set_by is some(setter) {
      setter.start < rival.start or (setter.start == rival.start and setter.hirer <= rival.hirer)
    }
}

pub fn has_booking_now(bookings: [Booking], room: Size, now: Moment) -> Bool {
  claim result == is_occupied(room, bookings, now)

  bookings.any(booking => booking.room == room and booking.start <= now < booking.end)
}

// `is_booked` says that one of the bookings is in progress, and `previous` is the plan from the
// step before.
pub fn make_plan(
  bookings: [Booking],
  room: Size,
  is_booked: Bool,
  outlook: Outlook,
  settings: Settings,
  previous: Plan,
) -> Plan {
  proved require outlook.floor > 0.0 and settings.is_safe()
  proved require is_booked == is_occupied(room, bookings, outlook.now)
  claim every booking in bookings { result.looks_again_in_time(booking, room, outlook, settings) }
  claim if is_occupied(room, bookings, outlook.now) { result.purpose is :booked }
  claim result.is_set_fairly(bookings, room, outlook, settings)
  claim if result.changes_at is some(time) {
    any booking in bookings { booking.is_due_at(time, room, outlook, settings) }
  }

  is_being_held = not is_booked and previous.purpose is :booked | :holding
  is_in_gap = is_being_held or previous.purpose is :coasting
  has_just_emptied = not is_booked and previous.purpose is :booked

  var plan = Plan {
    purpose: if is_booked { :booked } else { :frost_protection },
    goal: outlook.floor,
  }

  for booking in bookings {
    invariant if plan.changes_at is some(time) { outlook.now < time }

    if booking.room != room or booking.end <= outlook.now { continue }

    if booking.start <= outlook.now {
      plan.include(booking, until: booking.end)
      continue
    }

    is_under_way = has_just_emptied or previous.goal >= booking.temperature
    is_trial = is_under_way
      and previous.purpose is :preheating
      and outlook.rates.warming_samples < trial_samples
    start = if is_trial {
      booking.start - settings.longest_preheat
    } else {
      preheat_start(booking, outlook, settings, is_under_way)
    }

    if start <= outlook.now {
      if not is_booked {
        plan.purpose = if is_being_held { :holding } else { :preheating }
      }

      plan.include(booking, until: booking.start)
    } else {
      is_soon = booking.start - outlook.now <= settings.longest_preheat
      if is_in_gap and is_soon and plan.purpose is :frost_protection { plan.purpose = :coasting }
      plan.look_again_by(start)
    }
  }

  plan
}

// Returns the latest time at which heating can safely begin for a booking that's still to come.
fn preheat_start(
  booking: Booking,
  outlook: Outlook,
  settings: Settings,
  is_under_way: Bool,
) -> Moment {
  proved require outlook.now < booking.start and settings.is_safe()
  claim booking.start - settings.longest_preheat <= result
  claim booking.preheat_due(outlook, settings) - 30m
    <= result
    <= booking.preheat_due(outlook, settings)
  claim result == booking.preheat_due(outlook, settings)
    or result
      == max(booking.preheat_due(outlook, settings) - 30m, booking.start - settings.longest_preheat)

  time_left = booking.start - outlook.now
  if time_left > settings.longest_preheat { return booking.start - settings.longest_preheat }

  needed = head_start(booking.temperature, time_left, outlook, settings)
  allowed = if is_under_way { needed + shortest_coast } else { needed }
  booking.start - min(allowed, settings.longest_preheat)
}

// Where bookings disagree, the warmest wins.
fn Plan.include(edit self, booking: Booking, until: Moment) {
  wins_tie = booking.temperature == @goal and @set_by is some(rival) and booking.pays_before(rival)
  if booking.temperature > @goal or wins_tie { (@goal, @set_by) = (booking.temperature, booking) }
  @look_again_by(until)
}

fn Booking.pays_before(self, other: Booking) -> Bool {
  (@start, @hirer) < (other.start, other.hirer)
}

pub fn Plan.look_again_by(edit self, time: Moment) {
  @changes_at = min(time, @changes_at else time)
}
