# Limits and figures

These limits are accepted. README.md has a short list of those that can freeze or overheat a room.

The library hasn't met a real hall, so every figure here is from a simulated one. Those that are said to be *in the
tests* are checked each time that hosts/c/tests/ runs. The others come from single trials, and **those marked † weren't
measured on today's library.** The shortest run is 0 unless it's given.

## Being warm on time

The tests try the timing in these halls:

| Hall | Mean outside | Once it has learned |
|-|-|-|
| Light walls, and radiators that lag by 10 minutes | 0 to 12 | After a week, the main hall is no more than a degree short when its booking starts, and isn't yet warm 90 minutes before |
| Stone walls, and radiators that lag by 20 minutes | 5 and 10 | After two weeks, no booking starts more than a degree short. At 10, the next two weeks take at most 52 hours' firing, where the longest preheat every time takes 57† |
| 100 drawn halls, some with cheap thermometers or a daily restart | 0 to 12 | After two weeks, no booking starts more than a degree short of what it asked for, or of what the longest preheat could reach if that's less |
| 40 drawn rooms that are booked daily, with radiators of 5 to 20 degrees an hour that then lose half their heat | 5 to 14 | The same holds again in the sixth week after the loss |
| 100 drawn rooms that are booked daily, with a door that opens for up to 30 seconds each 10 to 90 minutes | 0 to 12 | The same holds in the third and fourth weeks |
| 60 drawn rooms that are booked daily at 12 to 16 | 0 to 12 | The same holds for a first booking at 19 to 22 after two to five weeks, and for a second after as long again |

In the drawn halls, the air loses 0.05 to 0.6 of its lead over the walls in an hour, and the walls gain
0.03 to 0.2 of it. Their radiators add 3 to 9 degrees an hour and lag by 5 to 25 minutes, and they leak
0.04 to 0.18. In the last two rows, half are drawn from the heaviest walls. Readings can't settle a room exactly,
so in larger draws a few do miss that degree:

| Drawn halls or rooms | Over a degree short | At worst |
|-|-|-|
| 1,000 with weekly classes | 3 | 1.03 |
| 1,000 with such a door | None | 0.92 |
| 500 with a door that opens for ½ to 4½ minutes each 30 to 90 | 3 | 1.46 |
| 1,000 with such warm bookings | 1 the first time, and 1 the second | 1.04 |

- **A cold snap can catch out a hall, new or old,** and there's no weather forecast. After two weeks' learning at
  14 and a sudden fall to 2, 3 of 200 halls had a booking start over a degree short. So did 2 after ten weeks', by
  up to 1.7. The first booking after a summer break can be caught out in the same way.
- **A restart rests the boiler,** so one in the hour before a booking may leave it short by that rest's heat.
- **A room with heavy walls is often warm a few hours early.** So is one whose walls are seldom measured, since they're
  taken to be heavy until they have been. That takes long runs, so it costs most oil in a room with only cool bookings,
  and now and then a great deal. In the tests, twelve weeks of badminton with three warm bookings take at most 165
  hours' firing in the last ten.

## The boiler

- **A boiler that isn't burning goes unnoticed.** If it has locked out or run dry, the rooms can freeze. They're
  only reported as `just_cold`, or as `fine` if they have no reading.
- **Running on costs oil, and changes what's learned.** In 1,000 drawn halls, a shortest run of 10 minutes added
  0.1% to the firing, and one of 30 added 2.5%. With the first, 5 had a booking start over a degree short, by up to
  1.12, and with the second none did. In the tests, a light hall that has runs of under 10 minutes has none below
  10½ or 30 minutes with those settings.
- **A daemon that sleeps for exactly `wake_in` may be woken often as a preheat comes due,** about 300† times for under
  a second. That does no harm, and the sample caller rounds up to whole seconds.

## A room without its sensor

The rates say only roughly where a room settles over days, and frost comes before oil, so the estimate
leans toward heat. A well-insulated heavy room can end up far too warm. **Mend a sensor soon, since it can
cost a lot of oil.**

In the tests, 100 drawn halls learn for two weeks and then stand empty for two more at -3, without their
rooms' sensors. No room falls to 4 degrees or ends at 33, and at most a fifth end above 16. Nor does any of 80
busy rooms fall to 4 or end at 33. Those are booked once a day, twice or all day, for two to twelve weeks, and
are drawn more often with heavy walls or a large leak. These are larger draws:

| | Fell to 4 or below | The coldest | Ended above 16 | Above 20 | The warmest |
|-|-|-|-|-|-|
| 1,000 busy rooms | 2 | 3.8 | 75 | 24 | 31 |
| 500 busy rooms, with a restart each day | 2 | 4.0 | 48 | 23 | 35 |
| 958 rooms with weekly classes | None | 4.8 or more | 191 | 83 | 38 |
| 1,042 such rooms, with a restart each day | None | 4.8 or more | 287 | 151 | 41 |

The rare room that still gets too cold is a leaky one with very heavy walls, or whose walls were never measured.
The worst that was seen, in 11,000 more on a coarser simulation, fell to 2.5.

A leaky room with heavy walls can learn much the same rates as a well-insulated one. So once an estimate has run
for 48 hours, each is heated as the leaky one would need. Heating harder still would overheat more of the others.

The room's bookings are heated by the estimate too, but only for 48 hours or until a restart. **After that, people
find it cold.** In 1,200 drawn halls, and 300 with restarts, the sensors died and the bookings went on for two weeks:

| | No restarts | A restart each day |
|-|-|-|
| Bookings that still counted | 14% started over a degree short, by up to 9. The hottest started at 28 | 18% did, by up to 6. None started above 25 |
| Later bookings | Half started below 10 degrees, and the hottest at 30 | Half started below 11. Frost protection alone took 0.4% above 25, and the hottest to 33 |
| The rooms, at any time | 4.9 to 30 | 4.9 to 35 |

The tests keep one well-insulated room with strong radiators and a nightly restart between 4 and 30. It
reaches 26. **Running on makes such a room hotter still:** that one reaches 29 with a shortest run of 10 minutes, and
32 with one of 30.

In the tests of 50 more halls, such a room's door stands open for a day, and it's never at 4 degrees or less without
wanting heat. That assumes a door like the simulated one, which adds 1 to the cooling rate.

A restart can't tell that such a room is already frozen. From -3, the light and the stone hall are above
0 within two hours, but take about 10 hours and over 3 days to stay above 4.

With the outside sensor out as well, -5 may be too mild a guess. At -12 outside, the light hall fell to 0.4.

## A stuck sensor

A stuck reading is believed for 12 hours, and the room is then one without its sensor. Its estimate starts
from the stuck value, so it stays wrong for a while longer. These halls stood empty for a week at -2 with a
stuck sensor. The tests try the light one at 20 and the stone one at 0, without restarts. The simulated
radiators never level off, so a real room wouldn't get as hot as the hottest here.

| | No restarts | A restart each day |
|-|-|-|
| Stuck at 20, the light hall fell to | 0.2, and was above 4 again after 29 hours | -1.4, and stayed below 4 |
| Stuck at 20, about 150 drawn rooms fell to | 3.2 typically, and -0.9 at worst. All recovered | -1.8 typically, and -2.9 at worst |
| Stuck at 0, the stone hall rose to | 24 | 44 |
| Stuck at 0, about 150 drawn rooms rose to | 30 typically, and 65 at worst | 49 typically, and 80 or more in a tenth |

- **Before it's noticed,** a room can go without frost protection, or have the heat full on, for all 12 hours.
  What it reads then may skew its rates. Its bookings count for 48 hours more, so one that sticks at a cool
  value can still be far too hot for them. Of 268 drawn rooms whose sensors stuck at their last true reading,
  7 had a booking start above 30, and the hottest at 48.†
- **Daily restarts undo most of this protection, so don't restart the daemon on a timer.** Each restart, or
  refused report, has the stuck value believed for 12 more hours. So the room is only flagged for half of
  each day, its estimate starts from that value again, and its bookings never lapse. With a restart every
  12 hours or less, it's never flagged.
- **A sensor that flickers between two values isn't noticed,** in a room or outside. So a room can freeze with no
  warning.
- **A sound sensor in a still room is sometimes flagged,** until its reading next changes. In a month, that
  happened in 2 of 300 drawn halls, for 15 minutes at most.† With thermometers that read to half a degree, it
  happened in 110, for up to 13 hours, or 47 in a hall that stood empty.† After 48, the room's bookings would
  lapse like any other's.

## A stuck outside sensor

It's believed for 12 hours too, and then taken as -5. In the tests it sticks at 10 as the light hall's weather
falls to -2. From the next day on, bookings at 19 start at 18 or more. If the room's own sensor dies as well, the
room is above 4 from the fifth day. The 200 rooms below are drawn ones.

- **Before it's noticed,** preheats are planned for the wrong weather, and what's measured skews the rates. The
  light hall's first booking started at 16.1. In 10 of 200 rooms it was over a degree short, by up to 3.9.
- **A room without its own sensor may get no heat for those 12 hours,** and its estimate stays too high for a
  while longer. The light hall fell to 2.2. Of 200 rooms, 20 fell to 4 or below, and the coldest to 0.3.
- **Each restart has it believed for 12 more hours.** With one a day, 164 of those rooms fell to 4 or below. With
  their own sensors, 11 still had a booking start over a degree short after the first day.
- **A sound one may be flagged on a still day,** until its reading next changes, and more often if it reads to half
  a degree. Meanwhile preheats start early, nothing is learned and draughts aren't looked for. Flagged for most of a
  week at 10, the 200 rooms burned 31% more oil. A room without its own sensor is then heated for a hard frost, and
  typically ended that week at 27, and at worst at 44.

## Doors and false draughts

- **Thermometers have to read to half a degree or better.** With whole degrees, all of 150 drawn halls were
  told of false draughts, which pause the heat and the learning. So were 88 of 150 whose thermometers read
  to half a degree and also wavered by 0.2, but none of 150 with steady ones.†
- **Very strong radiators can bring false draughts too.** At 6 to 18 degrees an hour, 14 of 200 halls had
  one in a month.†
- **A door that's in regular use is learned as part of the room,** if it opens while the heat is on. One that's
  never shut for an hour leaves the cooling unmeasured, and draughts aren't looked for in the 15 minutes after it shuts.
- **A door without a switch is only noticed while the room is falling.** If it stays open, the heat comes back
  on, and the room is reported as `just_cold`.

## How small a draught goes unnoticed

A door without a switch is only noticed if the room's reading falls, within about 10 minutes, by more
than 0.6 degrees, plus twice what the weather explains, plus one and a half times what the walls are
soaking up. With about 5 degrees outside, these falls in 10 minutes go unnoticed:

| | At rest, at 10 degrees | After hours of heat, at 20 |
|-|-|-|
| Light walls | Up to about 0.8 degrees | Up to about 1.3, or 1.6† in a leaky room |
| Stone walls | Up to about 0.6 | Up to about 1.4, or 1.6† with strong radiators |

The tests try the first figure in each cell: a fall of 0.15 less goes unnoticed, and one of 0.15 more is
noticed if it keeps up for 20 minutes. Falls are measured over one 10-minute window after another, so a
shorter one may be split between two, and missed.

Drawn halls with strong radiators may miss more. In the tests of 100, a door without a switch is opened seven
times. Unless the daemon restarts meanwhile, every fall of over 2.4 degrees in the first 10 minutes is
noticed within 20, and so are at least 85% of those from 1.6 to 2.4. In 1,000 halls,
that was 94%.† In the tests of 50 others, a door with a switch pauses the heat after its grace, teaches nothing,
and isn't taken for a draught once it's shut.

Until the walls have been measured twenty times, a room that has been heated may fall by up to 0.75 more.
In the tests, none of the stone or drawn halls is told of a draught while it's shut, even with thermometers
that waver by 0.2 degrees.

A door that goes unnoticed, as one may in mild weather or in a room that's already cold, looks like weak
radiators or heavy walls. It skews the rates until they're learned again.

## What the oil figures can't know

Nothing measures the oil. The figures are the time for which the boiler was told to fire, at the rate in
the settings. **Dip the tank now and then, and set the level.**

- **Whether it really burned.** A boiler that has locked out, run dry or been stopped by its own thermostat
  is still counted, and a worn nozzle takes more or less than its rate. Frost protection is still counted
  at a level of 0, so the accounts can add up to more than the tank held.
- **Where else oil goes or comes from.** A leak, a theft, hot water, a boiler that's run by hand and a
  delivery are all unseen. Until a delivery is entered, a tank on reserve stays so, and bookings go cold.
- **What burned while nobody was counting.** That's the stretch before a refused report, and after a crash
  everything since the last save. The level then reads too high. If it's unknown, there's no warning and no
  reserve.
- **Which room took the heat.** Shares are equal, however large the rooms or their radiators.
- **Who had the good of it.** The first hirer of the day pays to warm the walls for the next, and a warmer
  booking pays for all of a room that it shares. A preheat is paid for even if its booking is then canceled.
  A hirer pays to make up for a door that somebody else left open, and a frost account may hold that door's oil.
  A hirer also pays for running on, even once their booking has ended or been canceled, or their valve has dropped out.
- **When in a stretch something happened.** A level or accounts that are set while the boiler fires take the
  whole of that stretch, which is up to a minute's oil. Nobody is woken for the level, so a booking's last
  stretch may end that far below the reserve.

On reserve, bookings wake nobody either, so one that's under five minutes long can pass between two reports
without pausing the learning.

A restart or a refused report rounds each figure, by less than a billionth of a litre if it's under a million.
Without one, 108 million reports a microsecond apart gave the exact figures.†
