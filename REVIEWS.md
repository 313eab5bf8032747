# Reviews

## 2027-01-09, of 974aab2

### Bug: a room whose door is used at regular times is 2 to 3 degrees short for every booking, for months

**Input.** The sample caller and its simulated hall (hosts/c/daemon.c and plant.c), with typical settings,
unlearned rates and no restart. Change the main hall of `plant_new(outside)` as below, which is within the
ranges that README.md gives for drawn halls. Book it each day for two hours at 19. Set `is_door_open` for the
first 10 seconds of each interval, from the hour given until 22:00, as when classes change over.

| `outside` | `power` | `leak` | `air_to_walls` | `walls_to_air` | Booked at | Door | The room, as the booking starts | With the door never opened |
|-|-|-|-|-|-|-|-|-|
| 0 | 7 | 0.18 | 0.5 | 0.2 | 10:00 | Each half hour from 7:00 | 16.3 to 16.5 | 18.3 to 19.5 |
| 3 | 3 | 0.06 | 0.5 | 0.15 | 18:00 | Each half hour from 8:00 | About 16.8 | About 19 |
| 0 | 5 | 0.1 | 0.6 | 0.15 | 10:00 | Each hour from 7:00 | About 16.9 | About 19 |

**The right answer.** About 19, by rule 5 in NOTES.md. With the same door, each room reaches 19 within the longest
preheat if its heat is held on. The door is never open for its grace, and neither of the rule's exceptions applies.
README.md's tests allow a degree, and none of its accepted limits is about this.

**What it did.** The figures above, from the third week to the twentieth, with no improvement. The room is only
reported as `just_cold`. It isn't the heat that the door lets out: with openings of one second, the first room is still
at 16.3 to 16.6. The second room's boiler is lit at 14:30, against about 11:30 with the door shut.

**How often.** Of 2,000 rooms drawn from those ranges, with a door each 30 to 60 minutes, 58 had a booking start over
a degree short in the fifth week. None did with the door shut. With as many openings at random times, 2 did, by up
to 1.2.

### Gaps for the owner to decide

README.md, NOTES.md or a claim names each of these. The simulated figures are for a week of the fault, after two
weeks' learning, in the light hall of plant.c unless it's said to be the stone one. Worst first:

1. **A sensor that flickers between 20 and 20.1 lets the room freeze, with no warning.** At -2 outside, it fell to
   -3.0 and was never flagged.
2. **So does an outside sensor that's stuck at 10, if the room's own is dead.** It fell to -3.0, with only the room's
   sensor flagged. With a sound sensor in the room, a booking at 19 started at 16.4, against 18.5, and nothing was flagged.
3. **With both sensors dead, the assumed -5 may be too mild.** At -12 outside, the room fell to -0.5.
4. **A daily restart undoes the check for a stuck sensor.** Stuck at 20, the room fell to -1.2, against 1.1 without
   restarts. Stuck at 0, the stone hall rose to 45, with the boiler firing for 167 of 168 hours.
5. **A boiler that isn't burning goes unnoticed.** The room fell to -3.0, while 168 hours' oil was counted.
6. **A huge setting aborts the daemon.** A `shortest_run` of `INT64_MAX` or `INT64_MIN` does, though its ticket says that
   anything outside 0 to 30 minutes is a bad setting. So does a `door_grace` of `INT64_MAX`, which an installer might
   write for "never".
7. **The reserve and the 48 hours cut a run short,** which is the open question in NOTES.md. With a shortest run of 10
   minutes, a level of 100.04 gave a run of one minute, and a lapse gave one of two.
8. **A hirer pays for running on through a valve that has dropped out.** With two booked rooms, a shortest run of 30
   minutes and one valve unconfirmed after two, each hirer paid 0.75 litres.
9. **A dead sensor leaves its bookings cold after 48 hours.** One at 19 started at 8.0.
10. **A fire exit that's left open for a day is only a `draught` at first.** The heat then came back on, and the next
    booking started at 8.3.
11. **Whole-degree thermometers bring false draughts,** in both halls.

### What else was tried, without finding a bug

All of it was through callers in C, against a release.

- 8 million drawn reports against a separate model of the boiler, the valves, running on and the accounts. They had
  tied bookings, dead sensors, refused reports, calendar jumps, repeated uptimes and the reserve, and ran under
  AddressSanitizer. Reversing the bookings or shifting the uptime changed neither the boiler nor the valves.
- Five weeks in 60 to 200 drawn halls each, with back-to-back, all-day and weekly bookings, people's warmth, early
  arrivals, sunshine, changing weather, dropped readings, six days without oil, a preheat of 24 hours, a rest of 40
  minutes, and shortest runs of 10 and 30. No run or rest was too short, the boiler never fired with the valves shut, and
  no draught was reported. With the doors shut, no booking after the third week started more than 1.3 degrees short
  of what could be reached.
- Times at the ends of their range, 100,000 rooms (27 ms a step), and 100,000 bookings that are all within their
  preheat (0.2 s a step).
- Sleeping for exactly `wake_in`. As a preheat comes due, it can ask for about 300 wakes of under a second,
  down to a microsecond. That does no harm, and the sample caller rounds them up.

## 2027-01-09, of a17751e

This looked where the review above didn't: at what months of one diary teach a room, and at what those rates then
do when something changes. Both bugs use the sample caller and its simulated hall (hosts/c/daemon.c and plant.c),
with typical settings, unlearned rates, shut doors and no restart. Only the main hall of `plant_new(outside)` is
changed, within the ranges that README.md gives for drawn halls. Bookings begin on the second day.

### Bug 1: a busy room with heavy walls freezes when its sensor dies

**Input.** Use `plant_new(3)`, with a `leak` of 0.15, an `air_to_walls` of 0.55 and a `walls_to_air` of 0.05. Book the
room as below on each of 70 days. At 22:00 on the last, set `is_sensor_dead`, change `mean_outside`, and leave the
hall empty for two weeks. The outside sensor, the valve and the boiler all work.

| `power` | Booked each day | Then outside | Coldest | Hours below 4, of 336 | Coldest if the sensor lives |
|-|-|-|-|-|-|
| 4 | 9:00 to 21:00 at 19 | -6 | -0.9, with 48 hours below 0 | 241 | 4.6 |
| 5 | 9:00 to 12:00 at 16, and 18:00 to 20:00 at 21 | -3 | -0.3 | 232 | 4.8 |
| 5 | 9:00 to 21:00 at 19 | -3 | 0.2 | 221 | 4.8 |

**The right answer.** The room stays above about 4. SPEC.md says that frost protection applies even with no bookings,
and NOTES.md that a room without its sensor is kept 3 degrees further from frost. README.md says that no such room
falls to 4 in its tests at -3, and that the coldest of 2,000 fell to 4.5. None of its accepted limits is about this.

**What it did.** The figures above. The sensor is flagged, but the room's condition is `fine` all the while that it's
below 0. The second room wanted heat for 9% of the fortnight, against 20% with its sensor. The diary matters: booked
only from 10:00 to 12:00 at 19, the same room stays at 5.6 or more. With its own diary, two weeks' learning is enough
to let it fall to 1.2.

**How often.** Each row is the same 300 drawn rooms, which learned at 0 to 12 outside and then lost their sensors at -3.

| Booked each day | Fell below 4, after 2 weeks' learning | After 10 weeks' | Below 2, after 10 weeks' |
|-|-|-|-|
| 10:00 to 12:00 at 19 | 0 | 5 | 0 |
| The demo's yoga, toddlers and badminton | 1 | 10 | 0 |
| 9:00 to 21:00 at 19 | 3 | 16 | 2 |
| 9:00 to 12:00 and 18:00 to 21:00, at 19 | 5 | 17 | 5 |
| 9:00 to 12:00 at 16, and 18:00 to 20:00 at 21 | 7 | 38 | 11 |

With the first diary for five weeks, and the door reported open from 0:00 to 2:00 each night, 20 of 200 fell below 4.

### Bug 2: a warm booking starts up to 2.5 degrees short in a room whose usual bookings are cool

**Input.** Use `plant_new(9)`, with a `power` of 5, a `leak` of 0.13, an `air_to_walls` of 0.55 and a `walls_to_air` of
0.1. Book it from 10:00 to 12:00 each day at 14, as for badminton, but at 21 on every 28th day.

**The right answer.** About 20.7, by rule 5 in NOTES.md, since heat for the longest preheat gets it there. README.md's
tests allow a degree once a hall has had two weeks to learn, and the weather hasn't changed.

**What it did.** The booking at 21 started at 18.2 on day 28, and at 19.6 on day 56. The third was within a degree.

**How often.** Of 200 drawn rooms with 34 days at 14 and then one at 21, 26 were over a degree short of what could be
reached, and 4 were over two. None was over a degree short when every day was at 19.

### More gaps for the owner to decide

README.md names each of these, and the review above doesn't list them.

1. **A restart can't tell that a room without its sensor is frozen.** From -3, the stone hall was still dipping below 0
   after 16 hours, and below 4 after 5 days. The light one stayed above 4 after 10 hours.
2. **A dead sensor and a daily restart overheat an empty room.** After two weeks at -3, 14 of 200 drawn rooms were above
   20, and the hottest at 30.
3. **A cold snap catches out old halls as well as new ones.** When 14 outside fell to 2, 9 of 200 rooms with two weeks'
   learning had a booking start over a degree short. So did 13 with ten weeks', by up to 2.1. README.md doesn't name
   the like after a summer break: after eight mild, empty weeks, 11 of 100 first bookings did, by up to 1.6.

### What else was tried, without finding a bug

- Five weeks in 200 drawn rooms each, with a cool booking that runs into a warm one, a standing booking at 10, a frost
  limit of 12, a valve seized open, a door left open for an hour or two each day, a heater that's used without a
  booking, and radiators that are weak for a fortnight. No booking in the last week was over a degree short of what
  could be reached. Nor was the first one after a fortnight's holiday, in 100 rooms.
- A sensor that dies after three empty weeks, in rooms that had been booked and in ones that never had. None fell below 4.
- Rooms that are too quick for their warming to be measured. In the sixth week, none was warm over two hours early.
- Thermometers that read to half a degree, in 200 rooms that were booked once a fortnight. No booking lapsed.
- From C: halls on four threads with 64 KB stacks, a `fork` during a preheat, freeing the bookings once they're set, a
  null list of bookings, and giving a statement straight back. The answers were the same, and memory didn't grow over
  20 halls of a year's reports each.
