# Notes

## Open questions
- Should a room without its sensor be heated harder still? About 2 in 1,000 busy rooms fall just below 4, and
  the rates can't tell them from well-insulated ones. More heat would make those rarer, though never rule
  them out, and would break the tests' limit of a fifth of rooms above 16, which is now just met.

## Rules that must always hold
1. The boiler is never told to fire unless a valve is confirmed open, and is told to stay open.
2. The boiler always gets its minimum rest between runs, even if the daemon restarts or the clock
   is changed.
3. A room that risks frost is heated, with or without bookings, and even with its door open. That goes
   by its reading if that's believed, and by its estimate if not.
4. Readings taken with a door reported open never change anything that's learned.
5. A booked room is warm when its people arrive, if the boiler can manage that within the longest
   preheat. Rules 8 and 10 are the exceptions, since a cold room that the daemon is told of is the lesser
   harm.
6. No oil is burned unless some room needs it, for a booking or against frost, or the boiler is running
   on to finish its shortest run. In a room without its sensor, rule 3 comes first.
7. A reading that has stayed the same for 12 hours, in a room or outside, is never trusted, and the daemon
   is told.
8. No oil is burned for a room's bookings once it has gone 48 hours without a believed reading.
9. All the oil that's counted is charged exactly once, and the tank falls by the same amount until it
   reads 0.
10. The reserve is never spent on a booking: no step that finds the tank on reserve heats for one. Frost
    protection never stops for want of oil, even at a level of 0.
11. Until the tank is on reserve, neither the oil nor the hirers make any difference to the heating.
12. A run isn't cut short of the shortest run just because its rooms have got warm or their bookings have
    ended. Rules 1, 8 and 10 come first.
13. The boiler never runs on past the shortest run. So with one of 0, it never runs on.
14. No time that the daemon gives can abort it.

## Other rules
- Where two bookings in one room disagree, the warmer wins.
- A door that's left open pauses all of its room's heat but frost protection and running on. An open door
  stops only its own room's learning, so the daemon should report it for each room that it chills.
- Frost overrides neither the boiler's rest nor an unconfirmed valve.
- The typical settings are a rest of 10 minutes, a frost limit of 5 °C, a preheat of at most 8 hours,
  3 minutes for a valve to open, and 5 for a door to count as left open.
- Heat comes on below a room's goal, and goes off half a degree above it.
- Valves that are open when the boiler stops are held open for the overrun, typically 3 minutes.
- The shortest run is from 0 to 30 minutes, and typically 0. A run begins at the step that first says to
  fire, and is timed by uptime. Until it has lasted that long, the boiler runs on whenever no room wants
  heat through a valve that's confirmed open. The overrun and the rest count from when it really stops.
- It runs on for the rooms that shared the oil of the stretch just before, even with a door left open or a
  draught. Their valves are told to stay open, and the oil is shared and charged just as in that stretch.
  Each room's goal, its purpose and whether it wants heat are worked out as at any other time.
- A room that a hirer was paying for drops out of those on reserve, or once its bookings have lapsed, and
  the others share all the oil. One whose valve is no longer confirmed open keeps its share. The boiler stops
  early if none of those that are left has a valve confirmed open, or at a restart or a refused report.
- While the boiler runs on, the daemon is woken for the end of the shortest run, and for the end of the 48
  hours in a room that a hirer is paying for.
- A preheat is due when the time that's left is a tenth more than the rates predict, plus the valve's
  travel and one rest. It also plans for 3 degrees more, times the square of the share of the heat that
  the walls soak up. That brings the start forward, and doesn't raise the goal. If the rates say that it
  can't be reached in time, it's due from the start of the longest preheat.
- A preheat is planned as if the walls soaked up 7% more than was measured. Walls that have never been
  measured are taken to soak up at least 0.3 degrees an hour for each degree that the booking is above the
  outside, and what that adds fades over their first twenty measurements.
- A room coasts between bookings if its heat can stay off for 30 minutes, and otherwise is held at the
  next booking's temperature. A preheat that gets 30 minutes ahead pauses, once warming has been
  measured three times.
- A room that's over a degree below its goal, with no sign of an open door, is reported as `just_cold`.
- A `draught`, which README.md defines, pauses a room's heat for 20 minutes and its learning for 12
  hours, or until a restart. Draughts aren't looked for until cooling has been measured four times, or
  for 15 minutes after a door shuts or a missing reading comes back.
- After a restart, plans and draughts assume that the heating had been on for hours. That wears off
  over a few hours.
- Nothing is learned during a booking, since people warm the room, or while a sensor is out. A
  measurement counts after 20 more undisturbed minutes, and old ones fade over about twenty new ones.
- Heating is measured across a door that's reported shut again in under 5 minutes, whatever the grace, if
  the heat stayed on. The readings with it open are left out, but the heat that it let out makes the room
  seem slower. Any other opening ends the measurement, and cooling is never measured across one.
- Heating whose measurement is ended by a booking or a door still counts up to then, if it had run for 30
  minutes and shows the room to be slower than was thought. That's once the room is empty and shut,
  unless a draught has been noticed meanwhile.
- A reading outside -40 to 60 °C counts as missing. A room without one runs on an estimate, and is kept
  3 degrees further from frost. A missing outside reading is taken as -5 °C.
- The estimate takes heavy walls to hide up to 0.1 of the cooling rate. Once it has run for over 48 hours, it
  counts on no heat in the walls, and they may hide up to 0.115. A believed reading or a restart starts that
  time again.
- A room's reading, or the outside one, is stuck once 12 hours of uptime have passed since it first gave
  that exact value, with no other believable value since. A missing reading doesn't start the count again,
  but a restart or a refused report does. A stuck reading counts as missing in every rule, and a different
  value is believed at once, even with the door open.
- A room's bookings count only while less than 48 hours of uptime have passed since its last believed
  reading. After that, or with none since a restart, it gets frost protection alone, even in the middle
  of one. They count again with its next believed reading. If its goal is a booking's as the 48 hours
  end, that's a change in its plan, and the daemon is woken for it.
- A booking needs a room that exists, an end after its start, 0 to 40 °C, and a hirer from 0 to 9,999.
  One bad booking refuses the whole list, and the old list stays.
- A step asks to be woken in a minute if a valve is told to open, and otherwise in five, unless the end of
  a rest or of running on, or something in a room's plan, is due sooner. So a stuck reading may be flagged
  five minutes late.
- A time that's more than 2^59 microseconds from zero is refused, as a bad setting, a booking's bad times
  or a report's bad time.
- A report is refused if it has the wrong number of rooms, a bad time, or an uptime that has gone back, which
  are checked in that order. That acts as a restart, which keeps the rates, the bookings, the accounts and the
  level.
- The burner takes 0 to 100 litres an hour, typically 3. The order level, typically 400 litres, and the
  reserve, typically 100, are from 0 to 100,000, and the reserve can't be the higher.
- If a step says to fire, oil burns at that rate until the next report, by uptime, and is counted at that
  report unless it's refused. So the whole stretch goes to any accounts or level that were set during it.
  Rounding never builds up to a hundredth of a litre, however often reports come.
- Unless the boiler is running on, a stretch's oil is shared equally among the rooms that wanted heat, with
  a valve confirmed open, at its start. A room's share goes to the hirer whose booking set its goal then,
  even if that has since been replaced. Among bookings that set the same goal, the earliest start pays, and
  then the lowest number.
- If no booking raised a room's goal above that of frost protection, its share goes to its frost account.
  That includes a door left open, a draught, lapsed bookings and the reserve.
- A statement gives each room's frost account, each hirer with more than 0 litres in order of number, and
  the level. It changes nothing, and what it gave can always be given back.
- New accounts replace all the old ones, and leave the level alone. They're refused whole if a figure is
  negative or not finite, a hirer is out of range or comes twice, or there isn't one frost figure for each
  room. So empty accounts are a 0 for each room, and no hirers. Hirers may be given in any order.
- The level can be set from 0 to 100,000 litres, or made unknown. A new hall has empty accounts and an
  unknown level.
- After counting, a step says whether the oil is unknown, enough, to be ordered (at or below the order
  level) or on reserve (at or below the reserve).
- On reserve, every room gets frost protection alone, even in the middle of a booking, and bookings wake
  nobody. Still nothing is learned during one. They count again once the level is higher or unknown.
- Nobody is woken early for the level, so a booking's last stretch can end up to a minute's oil below the
  reserve, and its hirer pays for that.
