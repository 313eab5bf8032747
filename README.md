# Village Hall Preheater

A library, written in Stet, for the C daemon that runs a hall's heating. It learns how quickly each
room warms and cools, and how much heat its walls soak up, and starts the boiler just early enough for
the bookings. It decides whether to coast between them, keeps frost off, and tells a cold morning from
a door left open. It also says whose oil was burned, warns before the tank runs dry, and keeps the last
of it for frost. Given the burner's shortest run, it keeps the boiler lit for that long.

## Try it

    stet release preheater.stet --lib c -o dist/c
    cc -O2 -iquote dist/c hosts/c/demo.c hosts/c/daemon.c hosts/c/plant.c dist/c/libpreheater.a -pthread -lm -o dist/demo
    dist/demo

The demo runs a simulated hall for a week, and prints the last day and the week's statement.
hosts/c/daemon.c is the caller to start from, and dist/c/preheater.h describes each field. Temperatures
are in degrees Celsius, oil is in litres, and times are in microseconds. A time that's more than 2^59 from
zero, such as `INT64_MAX`, is refused, so write `preheater_latest_time` for "never".

| Call | When |
|-|-|
| `preheater_Hall_new` | At the start, with `preheater_Settings_typical()` or your own, and each room's saved rates or `preheater_Rates_unlearned()` |
| `preheater_Hall_set_bookings` | After that, since a new hall has none, and whenever the bookings change |
| `preheater_Hall_set_accounts` | Before the first step, with the saved accounts. For a new quarter, with a 0 for each room and no hirers |
| `preheater_Hall_set_level` | Before the first step, with the saved level, and after a dip or a delivery |
| `preheater_Hall_step` | After `wake_in`, and at once if a door, a valve's switch, the bookings or the level change. Set the relays as it says, and free the answer with `preheater_drop_Instructions` |
| `preheater_Hall_rates` | Now and then, to save what's been learned |
| `preheater_Hall_statement` | For the committee, and now and then to save the accounts and the level. Free it with `preheater_drop_Statement` |
| `preheater_drop_Hall` | At the end |

Save every field of the rates. Ones that were saved without `soak` and `soak_samples` still work, with
both at 0. If they were saved as bytes, each room's 24 go at the start of a zeroed `preheater_Rates`.

Oil is only counted at a report, so step once more before you save for a restart. C leaves a forgotten
field at zero, so settings without `litres_per_hour` count no oil, and a booking without `hirer` is hirer 0's.

A burner soots up if it's stopped soon after it's lit, so set `shortest_run` from its manual. That's from 0 to
30 minutes, and typically 0. If the boiler would stop sooner, it *runs on* for the rooms that it was heating,
at the cost of whoever was paying for them. So a valve may be told to open though its room wants no heat.

**The daemon has to switch the boiler off** if a step fails, and before it makes a new hall. It needs a
watchdog that does so if it dies. None of this replaces the boiler's own safety devices.

## What's proved

These hold for every sequence of reports. They're about what the library says, and take the reports to be
true. A room *wants heat* when a step says so, and *has no reading* when its sensor is flagged.

Several of the rules rest on two things that are only tested:

- **The predictions.** They say when a preheat is due, how far the weather may cool a room, and how fast an
  estimate moves. So it isn't proved that a room is warm on time, that its preheat doesn't start needlessly early,
  or that a room without its sensor is kept from frost.
- **The litres.** Oil is proved to be counted and shared as the burner's time. Turning that into litres isn't
  proved, and so nor is when the level reaches the order level or the reserve.

### The boiler and the valves

- **Open valve.** The boiler is only told to fire for a room whose valve is reported open and is told to
  stay open. That room wants heat, or is one that the boiler may run on for.
- **Rest.** The boiler is never told to fire until the minimum rest has passed on the daemon's uptime clock. That
  counts from each stop, and from the first report after a restart or a refused report.
- **No other delay.** A room that wants heat has its valve told to open. Once that's reported open and any rest
  is over, the boiler is told to fire.
- **Shortest run.** A run isn't cut short just because its rooms have got warm or their bookings have ended.
  When no room wants heat through a valve that's reported open, the boiler runs on exactly if the run is still
  too short, by uptime, and a room that it may run on for has its valve reported open. Those are the rooms that
  shared the oil since the last report. One that a hirer was paying for drops out on reserve, or once its bookings
  have lapsed. So those two can still cut a run short, as can a valve, a restart or a refused report.
- **No longer.** A step that runs on asks to be woken by the end of the shortest run, and by the time that bookings
  lapse in any room that a hirer is paying for. With a shortest run of 0, no step runs on.
- **Other valves.** A room that doesn't want heat has its valve told to shut, with two exceptions. While the
  boiler runs on, the rooms that it may run on for have theirs told to open. In the overrun after it stops,
  every valve that's reported open is told to stay so.

### When a room wants heat

- **Frost.** A room that reads below the frost limit wants heat, whatever its bookings and doors, and however
  little oil is left.
- **Comfort.** A room that reads below its current booking wants heat, unless it has a door left open or a
  draught, or the tank is on reserve.
- **Preheat.** With the same exceptions, a room that's below a booking to come wants heat once the rule in NOTES.md
  says that its preheat is due, unless its bookings have lapsed. Within the longest preheat, it's always due once the
  time that's left could all go on the valve and a rest, or once heating for all of it is predicted to fall short.
  That prediction allows for heavier walls than were measured. That it's never the more hopeful for it is only tested.
- **Excuses.** A door is `door_left_open` exactly when it's been reported open throughout the grace. A `draught` is
  only reported for 20 minutes after a sudden fall, with no door reported open and both sensors working. That's a
  fall of over 0.6 degrees plus twice what the weather is predicted to take, within 10 minutes or by the first
  report after them. The further allowance for the walls, and that a real draught is noticed, are only tested.
- **Thrift.** A room only wants heat while its reading or estimate is less than half a degree above one
  of these: the frost limit (3 degrees more without a reading), a booking in progress, or a booking
  within the longest preheat whose own preheat is due within 30 minutes. Until warming has been measured
  three times, any booking within the longest preheat counts.

### Sensors

- **Stuck sensor.** A room is flagged with `has_sensor_fault` exactly when its reading is missing, outside
  -40 to 60, or stuck. It's stuck if the room gave the same value 12 hours or more before, with no other
  believable value, restart or refused report since. Every other reading is believed. The outside reading is
  flagged with `has_outside_fault` by the same rule, and then counts as -5 in the other rules, and can't show a draught.
- **No sensor.** A room without a reading teaches nothing, and wants heat whenever its estimate is less
  than 3 degrees above the frost limit. The estimate starts from the last reading. With none since a restart, it
  starts at the limit, or at the outside temperature if that's higher. It's never NaN, and only moves
  toward the outside temperature, except that it may rise while the room is sent heat.
- **Lapsed bookings.** A room's bookings *lapse* when it has had no reading for 48 hours, or none since a restart or
  a refused report. It then only wants heat while its estimate is less than 3.5 degrees above the frost limit. A
  step that has it want more heat than that asks to be woken by the end of the 48 hours.

### Waking

Bookings that have lapsed wake nobody, and nor do any while the tank is on reserve.

- **Waking.** A step asks to be woken within five minutes, or one if a valve is told to open. That's no
  later than any booking's start or end, or the end of a rest while a room wants heat. Nor is it later
  than a preheat is due by that step's readings, unless the room's plan is already that warm.
- **No needless waking.** It only asks for less than that minute, or those five, for one of these:
  - the end of a rest, while a room wants heat
  - a booking's start or end, when its preheat is due, or up to half an hour before that
  - the end of the shortest run, while the boiler runs on
  - the end of the 48 hours, in a room whose goal is a booking's or whose running on a hirer is paying for.

### Learning

- **Open door.** A reading that comes with the room's door reported open changes none of its rates,
  including the soak, and isn't kept for later. What was read before and after may still count, once
  it's shut, and so may the heat that a door let out in under 5 minutes. Like any reading, it counts in deciding whether the sensor is stuck.
- **People.** A step during a room's booking changes none of its rates, even on reserve.
- **Saved rates.** `Hall_rates` returns a room's rates as they stand, and a new hall starts with the ones
  that it's given. They're always in the ranges that a new hall accepts, since a measurement that would
  take them out is checked for and dropped.

### Oil

- **Counted once.** After a step that says to fire, the time until the next report is added to the accounts
  once, and the same is taken from the tank if its level is known. No other time is. Sharing it out loses
  less than 2^-62 of a microsecond for each room. The level stays from 0 to 100,000. A refused report counts
  nothing, and keeps every figure.
- **Who pays.** That time is shared equally among the rooms that wanted heat, with a valve reported open, at its
  start. A room's share goes to its frost account if its goal was frost protection's, and otherwise to the hirer of a
  booking that it was time to heat for and that asked for that goal. If several did, the earliest start pays, and then
  the lowest number. That order is proved for bookings that are in progress or due a preheat, and only tested
  for a preheat that's being carried on ahead of time. While the boiler runs on, the rooms that it may run on for
  share equally instead, and each share goes to the same account as before.
- **Reserve.** A step says that the oil is unknown, enough, to be ordered or on reserve exactly by the level
  that a statement would then give. On reserve, a room only wants heat while it's less than half a degree
  above frost protection's goal, and no hirer pays for the oil from then until the next report.
- **Statement.** A statement gives every room's frost account, and each hirer who has used oil, in order of number.
  New accounts or a new level read back as they were given, and change nothing else. A new hall has empty
  accounts and an unknown level. What a statement gave can be given back if its figures are finite, and that
  they stay so is only tested.

### Bad input

- **Refusals.** Settings, rates, bookings, accounts, levels and reports are refused exactly when the header
  or NOTES.md says that they're bad, or a time in the settings is negative. Bad bookings, accounts or levels change
  nothing, new bookings change nothing else, and a step changes no setting or booking. That the limit of 2^59 is
  applied to each time, and to nothing else, is only tested.
- **No aborts.** No call panics, whatever times it's given, unless memory runs out. test/header.sh checks that
  none can be stopped at its entry point either.

## What's only tested

The fitted rates and the predictions that are made from them, and so whether a room really is warm on
time. Also the choice between coasting and holding, noticing draughts, the pauses in learning other than
for a reported door, a booking or a flagged room, stuck valves, the `goal` and `purpose` that are reported,
the reason that's given for a refusal, and the C caller.

So are the figures in litres, and that the oil makes no difference to the heating until the tank is on
reserve. tests/oil_model.tests tries both over drawn days, and the C tests check the accounts against the
time that the boiler fired. Tried once, 108 million reports a microsecond apart gave the exact figures. A
restart or a refused report rounds each figure, by less than a billionth of a litre if it's under a million.

That a shortest run of 0 changes nothing else was tried once: three million drawn reports got the same answers
as before there was such a setting. In the C tests, a light hall that has runs of two minutes without it has none
below 10½ or 30 minutes with those. Other simulated figures are for a shortest run of 0, unless they say so.

It hasn't met a real hall. hosts/c/tests/ tries the timing in these simulated ones:

| Hall | Mean outside | Once it has learned |
|-|-|-|
| Light walls, and radiators that lag by 10 minutes | 0 to 12 | After a week, the main hall is no more than a degree short when its booking starts, and isn't yet warm 90 minutes before |
| Stone walls, and radiators that lag by 20 minutes | 5 and 10 | After two weeks, no booking starts more than a degree short. At 10, the next two weeks take at most 52 hours' firing, where the longest preheat every time takes 57 |
| 100 drawn halls, some with cheap thermometers or a daily restart | 0 to 12 | After two weeks, no booking starts more than a degree short of what it asked for, or of what the longest preheat could reach if that's less |
| 40 drawn rooms that are booked daily, with radiators of 5 to 20 degrees an hour that then lose half their heat | 5 to 14 | The same holds again in the sixth week after the loss |
| 100 drawn rooms that are booked daily, with a door that opens for up to 30 seconds each 10 to 90 minutes | 0 to 12 | The same holds in the third and fourth weeks |
| 60 drawn rooms that are booked daily at 12 to 16 | 0 to 12 | The same holds for a first booking at 19 to 22 after two to five weeks, and for a second after as long again |

In the drawn halls, the air loses 0.05 to 0.6 of its lead over the walls in an hour, and the walls gain
0.03 to 0.2 of it. Their radiators add 3 to 9 degrees an hour and lag by 5 to 25 minutes, and they leak
0.04 to 0.18. In the last two rows, half are drawn from the heaviest walls. Readings can't settle a room exactly,
so a few do miss that degree. These were each tried once:

| Drawn halls or rooms | Over a degree short | At worst |
|-|-|-|
| 1,000 with weekly classes | 3 | 1.03 |
| 1,000 with such a door | None | 0.92 |
| 500 with a door that opens for ½ to 4½ minutes each 30 to 90 | 3 | 1.46 |
| 1,000 with such warm bookings | 1 the first time, and 1 the second | 1.04 |

Walls are taken to be heavy until they've been measured, which takes long runs. That costs about 2% more oil
with weekly classes. With only cool bookings it's about 6%, and over 40% in one room in a hundred. In the
tests, twelve weeks of badminton with three warm bookings take at most 165 hours' firing in the last ten.

A room with heavy walls, or whose walls are seldom measured, is often warm a few hours early. A restart rests the boiler, so one in the
hour before a booking may leave it short by that rest's heat as well.

## What the oil figures can't know

Nothing measures the oil. The figures are the time for which the boiler was told to fire, at the rate in
the settings. **Dip the tank now and then, and set the level.**

- **Whether it really burned.** A boiler that has locked out, run dry or been stopped by its own thermostat
  is still counted, and a worn nozzle takes more or less than its rate. Frost protection is still counted
  at a level of 0, so the accounts can add up to more than the tank held.
- **Where else oil goes or comes from.** A leak, a theft, hot water, a boiler that's run by hand and a
  delivery are all unseen. Until a delivery is entered, a tank on reserve stays so, and bookings go cold.
- **What burned while nobody was counting.** That's the stretch before a refused report, and after a crash
  everything since the last save. The level then reads too high. If it's unknown, there's no warning and no
  reserve.
- **Which room took the heat.** Shares are equal, however large the rooms or their radiators.
- **Who had the good of it.** The first hirer of the day pays to warm the walls for the next, and a warmer
  booking pays for all of a room that it shares. A preheat is paid for even if its booking is then canceled.
  A hirer pays to make up for a door that somebody else left open, and a frost account may hold that door's oil.
  A hirer also pays for running on, even once their booking has ended or been canceled, or their valve has dropped out.
- **When in a stretch something happened.** A level or accounts that are set while the boiler fires take the
  whole of that stretch, which is up to a minute's oil. Nobody is woken for the level, so a booking's last
  stretch may end that far below the reserve.

On reserve, bookings wake nobody either, so one that's under five minutes long can pass between two reports
without pausing the learning.

## Where it goes wrong

These limits are accepted. Each was tried once in simulation.

- **Thermometers have to read to half a degree or better.** With whole degrees, all of 150 drawn halls were
  told of false draughts, which pause the heat and the learning. So were 88 of 150 whose thermometers read
  to half a degree and also wavered by 0.2, but none of 150 with steady ones.
- **Very strong radiators can bring false draughts too.** At 6 to 18 degrees an hour, 14 of 200 halls had
  one in a month. Allowing for the heaviest walls stopped those, but missed 14% of strong draughts, against 2%.
- **A cold snap can catch out a hall, new or old,** and there's no weather forecast. After two weeks' learning at
  14 and a sudden fall to 2, 3 of 200 halls had a booking start over a degree short. So did 2 after ten weeks', by
  up to 1.7. The first booking after a summer break can be caught out in the same way.
- **A boiler that isn't burning goes unnoticed.** If it has locked out or run dry, the rooms can freeze. They're
  only reported as `just_cold`, or as `fine` if they have no reading.
- **With both sensors out, -5 may be too mild a guess.** At -12 outside, the light hall fell to 0.4.
- **Running on costs oil, and changes what's learned.** In 1,000 drawn halls, a shortest run of 10 minutes added
  0.1% to the firing, and one of 30 added 2.5%. With the first, 5 had a booking start over a degree short, by up to
  1.12, and with the second none did.
- **It makes a room without its sensor hotter still.** The one below that reaches 26 reaches 29 with a shortest
  run of 10 minutes, and 32 with one of 30.
- **A door that's in regular use is learned as part of the room,** if it opens while the heat is on. One that's
  never shut for an hour leaves the cooling unmeasured, and draughts aren't looked for in the 15 minutes after it shuts.
- **A door without a switch is only noticed while the room is falling.** If it stays open, the heat comes back
  on, and the room is reported as `just_cold`.

## A room without its sensor

The rates say only roughly where a room settles over days, and frost comes before oil, so the estimate
leans toward heat. A well-insulated heavy room can end up far too warm. **Mend a sensor soon, since it can
cost a lot of oil.**

In the tests, 100 drawn halls learn for two weeks and then stand empty for two more at -3, without their
rooms' sensors. No room falls to 4 degrees or ends at 33, and at most a fifth end above 16. Nor does any of 80
busy rooms fall to 4 or end at 33. Those are booked once a day, twice or all day, for two to twelve weeks, and
are drawn more often with heavy walls or a large leak. Larger draws were tried once:

| | Fell to 4 or below | The coldest | Ended above 16 | Above 20 | The warmest |
|-|-|-|-|-|-|
| 1,000 busy rooms | 2 | 3.8 | 75 | 24 | 31 |
| 500 busy rooms, with a restart each day | 2 | 4.0 | 48 | 23 | 35 |
| 958 rooms with weekly classes | None | 4.8 or more | 191 | 83 | 38 |
| 1,042 such rooms, with a restart each day | None | 4.8 or more | 287 | 151 | 41 |

The rare room that still gets too cold is a leaky one with very heavy walls, or whose walls were never measured.
The worst that was seen, in 11,000 more on a coarser simulation, fell to 2.5.

**What frost protection costs.** A leaky room with heavy walls can learn much the same rates as a well-insulated
one. So once an estimate has run for 48 hours, each is heated as the leaky one would need. Without that, 65 of
those 1,000 busy rooms fall to 4 or below. With it, the 958 rooms burn 6% more oil, and 191 end above 16 in place
of 122. The warmest ends at 38 in place of 28.

Its bookings are heated by the estimate too, but only for 48 hours or until a restart. **After that, people
find it cold.** In 1,200 drawn halls that were tried once, and 300 with restarts, the sensors died and the bookings
went on for two weeks:

| | No restarts | A restart each day |
|-|-|-|
| Bookings that still counted | 14% started over a degree short, by up to 9. The hottest started at 28 | 18% did, by up to 6. None started above 25 |
| Later bookings | Half started below 10 degrees, and the hottest at 30 | Half started below 11. Frost protection alone took 0.4% above 25, and the hottest to 33 |
| The rooms, at any time | 4.9 to 30 | 4.9 to 35 |

The tests keep one well-insulated room with strong radiators and a nightly restart between 4 and 30. It
reaches 26.

In 50 more halls, such a room's door stands open for a day, and it's never at 4 degrees or less without
wanting heat. That assumes a door like the simulated one, which adds 1 to the cooling rate.

A restart can't tell that such a room is already frozen. From -3, the light and the stone hall are above
0 within two hours, but take about 10 hours and over 3 days to stay above 4.

## A stuck sensor

A stuck reading is believed for 12 hours, and the room is then one without its sensor. Its estimate starts
from the stuck value, so it stays wrong for a while longer. These halls stood empty for a week at -2 with a
stuck sensor. The tests try the light one at 20 and the stone one at 0, without restarts, and the other
figures were tried once. The simulated radiators never level off, so a real room wouldn't get as hot as the
hottest here.

| | No restarts | A restart each day |
|-|-|-|
| Stuck at 20, the light hall fell to | 0.2, and was above 4 again after 29 hours | -1.4, and stayed below 4 |
| Stuck at 20, about 150 drawn rooms fell to | 3.2 typically, and -0.9 at worst. All recovered | -1.8 typically, and -2.9 at worst |
| Stuck at 0, the stone hall rose to | 24 | 44 |
| Stuck at 0, about 150 drawn rooms rose to | 30 typically, and 65 at worst | 49 typically, and 80 or more in a tenth |

- **Before it's noticed,** a room can go without frost protection, or have the heat full on, for all 12 hours.
  What it reads then may skew its rates. Its bookings count for 48 hours more, so one that sticks at a cool
  value can still be far too hot for them. Of 268 drawn rooms whose sensors stuck at their last true reading,
  7 had a booking start above 30, and the hottest at 48.
- **Daily restarts undo most of this protection, so don't restart the daemon on a timer.** Each restart, or
  refused report, has the stuck value believed for 12 more hours. So the room is only flagged for half of
  each day, its estimate starts from that value again, and its bookings never lapse. With a restart every
  12 hours or less, it's never flagged.
- **A sensor that flickers between two values isn't noticed,** in a room or outside. So a room can freeze with no
  warning.
- **A sound sensor in a still room is sometimes flagged,** until its reading next changes. In a month, that
  happened in 2 of 300 drawn halls, for 15 minutes at most. With thermometers that read to half a degree, it
  happened in 110, for up to 13 hours, or 47 in a hall that stood empty. After 48, the room's bookings would
  lapse like any other's.

## A stuck outside sensor

It's believed for 12 hours too, and then taken as -5. In the tests it sticks at 10 as the light hall's weather
falls to -2. From the next day on, bookings at 19 start at 18 or more. If the room's own sensor dies as well, the
room is above 4 from the fifth day. The figures below were tried once, and the 200 rooms are drawn ones.

- **Before it's noticed,** preheats are planned for the wrong weather, and what's measured skews the rates. The
  light hall's first booking started at 16.1. In 10 of 200 rooms it was over a degree short, by up to 3.9.
- **A room without its own sensor may get no heat for those 12 hours,** and its estimate stays too high for a
  while longer. The light hall fell to 2.2. Of 200 rooms, 20 fell to 4 or below, and the coldest to 0.3.
- **Each restart has it believed for 12 more hours.** With one a day, 164 of those rooms fell to 4 or below. With
  their own sensors, 11 still had a booking start over a degree short after the first day.
- **A sound one may be flagged on a still day,** until its reading next changes, and more often if it reads to half
  a degree. Meanwhile preheats start early, nothing is learned and draughts aren't looked for. Flagged for most of a
  week at 10, the 200 rooms burned 31% more oil. A room without its own sensor is then heated for a hard frost, and
  typically ended that week at 27, and at worst at 44.

## How small a draught goes unnoticed

A door without a switch is only noticed if the room's reading falls, within about 10 minutes, by more
than 0.6 degrees, plus twice what the weather explains, plus one and a half times what the walls are
soaking up. With about 5 degrees outside, these falls in 10 minutes go unnoticed:

| | At rest, at 10 degrees | After hours of heat, at 20 |
|-|-|-|
| Light walls | Up to about 0.8 degrees | Up to about 1.3, or 1.6 in a leaky room |
| Stone walls | Up to about 0.6 | Up to about 1.4, or 1.6 with strong radiators |

The tests try the first figure in each cell: a fall of 0.15 less goes unnoticed, and one of 0.15 more is
noticed if it keeps up for 20 minutes. Falls are measured over one 10-minute window after another, so a
shorter one may be split between two, and missed.

Drawn halls with strong radiators may miss more. In 100 of them, a door without a switch is opened seven
times. Unless the daemon restarts meanwhile, every fall of over 2.4 degrees in the first 10 minutes is
noticed within 20, and so are at least 85% of those from 1.6 to 2.4. In 1,000 halls that were tried
once, that was 94%. In 50 others, a door with a switch pauses the heat after its grace, teaches nothing,
and isn't taken for a draught once it's shut.

Until the walls have been measured twenty times, a room that has been heated may fall by up to 0.75 more.
None of the stone or drawn halls is told of a draught while it's shut, even with thermometers that waver
by 0.2 degrees.

A door that goes unnoticed, as one may in mild weather or in a room that's already cold, looks like weak
radiators or heavy walls. It skews the rates until they're learned again.
