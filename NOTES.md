# Notes

## Rules that must always hold
1. The boiler is never told to fire unless a valve is confirmed open, and is told to stay open.
2. The boiler always gets its minimum rest between runs, even if the daemon restarts or the clock
   is changed.
3. A room that risks frost is heated, with or without bookings or oil, and even with its door open. That
   goes by its reading if that's believed, and by its estimate if not. Rules 1 and 2 come first.
4. Readings taken with a door reported open never change anything that's learned.
5. A booked room is warm when its people arrive, if the boiler can manage that within the longest
   preheat. Rule 8 is the exception, since a cold room that the daemon is told of is the lesser harm.
6. No oil is burned unless some room needs it, for a booking or against frost, or the boiler is running
   on to finish its shortest run. In a room without its sensor, rule 3 comes first.
7. A reading that has stayed the same for 12 hours, in a room or outside, is never trusted, and the daemon
   is told.
8. No step heats a room for a booking if it finds the tank on reserve, or the room without a believed
   reading for 48 hours.
9. All the oil that's counted is charged exactly once, and the tank falls by the same amount until it
   reads 0.
10. Until the tank is on reserve, neither the oil nor the hirers make any difference to the heating.
11. The boiler runs on until its shortest run is over, and no longer, even if its rooms have got warm or
    their bookings have ended. Rules 1 and 8 come first.
12. No time that the daemon gives can abort it.

## Other rules
SPEC.md and README.md give the rest.

### Goals and preheats
- A room's goal is that of its warmest booking that it's time to heat for, unless frost protection's is
  higher. With a door left open, a draught, lapsed bookings or the tank on reserve, it's frost protection's,
  even in the middle of a booking. Bookings count again as soon as the cause has gone.
- Heat comes on below a room's goal, and goes off half a degree above it.
- A preheat is due when the time that's left is a tenth more than the rates predict, plus the valve's
  travel and one rest. It also plans for 3 degrees more, times the square of the share of the heat that
  the walls soak up. That brings the start forward, and doesn't raise the goal. If the rates say that it
  can't be reached in time, it's due from the start of the longest preheat.
- A preheat is planned as if the walls soaked up 7% more than was measured. Walls that have never been
  measured are taken to soak up at least 0.3 degrees an hour for each degree that the booking is above the
  outside, and what that adds fades over their first twenty measurements.
- A room coasts between bookings if its heat can stay off for 30 minutes, and otherwise is held at the
  next booking's temperature. A preheat that gets 30 minutes ahead pauses, once warming has been
  measured three times.
- A room that's over a degree below its goal, with no sign of an open door, is reported as `just_cold`.
- After a restart, plans and draughts assume that the heating had been on for hours. That wears off
  over a few hours.

### The boiler and the valves
- A run begins at the step that first says to fire. The overrun and the rest count from when it really stops.
- The boiler runs on for a room even if it has a door left open or a draught. If that room's valve is no
  longer confirmed open while another's is, it's still told to open, and the room keeps its share of the oil.
- A valve is reported stuck if it isn't confirmed open after being told to for longer than its travel.

### Learning and draughts
- No room learns while the outside sensor is flagged, but an open door stops only its own room's learning.
- A measurement counts after 20 more undisturbed minutes, and old ones fade over about twenty new ones.
- Heating is measured across a door that's reported shut again in under 5 minutes, whatever the grace, if
  the heat stayed on. The heat that it let out makes the room seem slower. Any other opening ends the
  measurement, and cooling is never measured across one.
- Heating whose measurement is ended by a booking or a door still counts up to then, if it had run for 30
  minutes and shows the room to be slower than was thought. That's once the room is empty and shut,
  unless a draught has been noticed meanwhile.
- A draught pauses a room's heat for 20 minutes and its learning for 12 hours, or until a restart.
  Draughts aren't looked for until cooling has been measured four times, or for 15 minutes after a door
  shuts or a missing reading comes back.

### Sensors
- A stuck reading counts as missing in every rule. Nobody is woken for it, so it may be flagged five
  minutes late. A different value is believed at once, even with the door open.
- If a room's goal is a booking's as its bookings lapse, the daemon is woken for that.
- The estimate takes heavy walls to hide up to 0.1 of the cooling rate. Once it has run for over 48 hours, it
  counts on no heat in the walls, and they may hide up to 0.115. A believed reading or a restart starts that
  time again. The room isn't heated any harder, though a rare leaky one still gets too cold.

### Oil
- If a step says to fire, its stretch of oil is counted at the next report. All of it goes to any accounts
  or level that were set meanwhile, and a hirer pays for it even if their booking has since been replaced.
- Nobody is woken for the level, so a booking's last stretch can end up to a minute's oil below the
  reserve, and its hirer pays for that.
- Rounding never builds up to a hundredth of a litre, however often reports come.

### Settings and bad input
- The typical settings are a rest of 10 minutes, a frost limit of 5 °C, a preheat of at most 8 hours, 3 minutes
  each for the overrun and for a valve to open, 5 for a door to count as left open, and a shortest run of 0. The
  burner takes 3 litres an hour, the order level is 400 litres, and the reserve is 100.
- No time in the settings may be negative, and the rest and the longest preheat may not be 0. The frost limit is
  above 0 and at most 40 °C, and the burner takes 0 to 100 litres an hour. The order level, the reserve and the
  tank's level are from 0 to 100,000 litres, and the reserve can't be above the order level.
- A new hall is refused for bad settings, no rooms, or a room's bad rates, which are checked in that order.
- A booking needs a room that exists, an end after its start, 0 to 40 °C, and a hirer from 0 to 9,999, which are
  checked in that order. The first bad booking is named, and refuses the whole list.
- A report is refused if it has the wrong number of rooms, a bad time, or an uptime that has gone back, which
  are checked in that order. That acts as a restart, which keeps the rates, the bookings, the accounts and the
  level.
- New accounts replace all the old ones, and may give the hirers in any order. They're refused whole if a figure
  is negative or not finite, a hirer is out of range or comes twice, or there isn't one frost figure for each room.
