# Reviews

## 2027-01-09, of 974aab2

### Bug: a room whose door is used at regular times is 2 to 3 degrees short for every booking, for months

**Input.** The sample caller and its simulated hall (hosts/c/daemon.c and plant.c), with typical settings,
unlearned rates and no restart. Change the main hall of `plant_new(outside)` as below, which is within the
ranges that README.md gives for drawn halls. Book it each day for two hours at 19. Set `is_door_open` for the
first 10 seconds of each interval, from the hour given until 22:00, as when classes change over.

| `outside` | `power` | `leak` | `air_to_walls` | `walls_to_air` | Booked at | Door | The room, as the booking starts | With the door never opened |
|-|-|-|-|-|-|-|-|-|
| 0 | 7 | 0.18 | 0.5 | 0.2 | 10:00 | Each half hour from 7:00 | 16.3 to 16.5 | 18.3 to 19.5 |
| 3 | 3 | 0.06 | 0.5 | 0.15 | 18:00 | Each half hour from 8:00 | About 16.8 | About 19 |
| 0 | 5 | 0.1 | 0.6 | 0.15 | 10:00 | Each hour from 7:00 | About 16.9 | About 19 |

**The right answer.** About 19, by rule 5 in NOTES.md. With the same door, each room reaches 19 within the longest
preheat if its heat is held on. The door is never open for its grace, and neither of the rule's exceptions applies.
README.md's tests allow a degree, and none of its accepted limits is about this.

**What it did.** The figures above, from the third week to the twentieth, with no improvement. The room is only
reported as `just_cold`. It isn't the heat that the door lets out: with openings of one second, the first room is still
at 16.3 to 16.6. The second room's boiler is lit at 14:30, against about 11:30 with the door shut.

**How often.** Of 2,000 rooms drawn from those ranges, with a door each 30 to 60 minutes, 58 had a booking start over
a degree short in the fifth week. None did with the door shut. With as many openings at random times, 2 did, by up
to 1.2.

### Gaps for the owner to decide

README.md, NOTES.md or a claim names each of these. The simulated figures are for a week of the fault, after two
weeks' learning, in the light hall of plant.c unless it's said to be the stone one. Worst first:

1. **A sensor that flickers between 20 and 20.1 lets the room freeze, with no warning.** At -2 outside, it fell to
   -3.0 and was never flagged.
2. **So does an outside sensor that's stuck at 10, if the room's own is dead.** It fell to -3.0, with only the room's
   sensor flagged. With a sound sensor in the room, a booking at 19 started at 16.4, against 18.5, and nothing was flagged.
3. **With both sensors dead, the assumed -5 may be too mild.** At -12 outside, the room fell to -0.5.
4. **A daily restart undoes the check for a stuck sensor.** Stuck at 20, the room fell to -1.2, against 1.1 without
   restarts. Stuck at 0, the stone hall rose to 45, with the boiler firing for 167 of 168 hours.
5. **A boiler that isn't burning goes unnoticed.** The room fell to -3.0, while 168 hours' oil was counted.
6. **A huge setting aborts the daemon.** A `shortest_run` of `INT64_MAX` or `INT64_MIN` does, though its ticket says that
   anything outside 0 to 30 minutes is a bad setting. So does a `door_grace` of `INT64_MAX`, which an installer might
   write for "never".
7. **The reserve and the 48 hours cut a run short,** which is the open question in NOTES.md. With a shortest run of 10
   minutes, a level of 100.04 gave a run of one minute, and a lapse gave one of two.
8. **A hirer pays for running on through a valve that has dropped out.** With two booked rooms, a shortest run of 30
   minutes and one valve unconfirmed after two, each hirer paid 0.75 litres.
9. **A dead sensor leaves its bookings cold after 48 hours.** One at 19 started at 8.0.
10. **A fire exit that's left open for a day is only a `draught` at first.** The heat then came back on, and the next
    booking started at 8.3.
11. **Whole-degree thermometers bring false draughts,** in both halls.

### What else was tried, without finding a bug

All of it was through callers in C, against a release.

- 8 million drawn reports against a separate model of the boiler, the valves, running on and the accounts. They had
  tied bookings, dead sensors, refused reports, calendar jumps, repeated uptimes and the reserve, and ran under
  AddressSanitizer. Reversing the bookings or shifting the uptime changed neither the boiler nor the valves.
- Five weeks in 60 to 200 drawn halls each, with back-to-back, all-day and weekly bookings, people's warmth, early
  arrivals, sunshine, changing weather, dropped readings, six days without oil, a preheat of 24 hours, a rest of 40
  minutes, and shortest runs of 10 and 30. No run or rest was too short, the boiler never fired with the valves shut, and
  no draught was reported. With the doors shut, no booking after the third week started more than 1.3 degrees short
  of what could be reached.
- Times at the ends of their range, 100,000 rooms (27 ms a step), and 100,000 bookings that are all within their
  preheat (0.2 s a step).
- Sleeping for exactly `wake_in`. As a preheat comes due, it can ask for about 300 wakes of under a second,
  down to a microsecond. That does no harm, and the sample caller rounds them up.
