# Village Hall Preheater

A library, written in Stet, for the C daemon that runs a hall's heating. It learns how quickly each
room warms and cools, and how much heat its walls soak up, and starts the boiler just early enough for
the bookings. It decides whether to coast between them, keeps frost off, and tells a cold morning from
a door left open.

## Try it

    stet release preheater.stet --lib c -o dist/c
    cc -O2 -iquote dist/c hosts/c/demo.c hosts/c/daemon.c hosts/c/plant.c dist/c/libpreheater.a -pthread -lm -o dist/demo
    dist/demo

The demo runs a simulated hall for a week, and prints the last day. hosts/c/daemon.c is the caller to
start from, and dist/c/preheater.h describes each field. Temperatures are in degrees Celsius, and
times are in microseconds.

| Call | When |
|-|-|
| `preheater_Hall_new` | At the start, with `preheater_Settings_typical()` or your own, and each room's saved rates or `preheater_Rates_unlearned()` |
| `preheater_Hall_set_bookings` | Whenever the bookings change |
| `preheater_Hall_step` | After `wake_in`, and at once if a door, a valve's switch or the bookings change. Set the relays as it says, and free the answer with `preheater_drop_Instructions` |
| `preheater_Hall_rates` | Now and then, to save what's been learned |
| `preheater_drop_Hall` | At the end |

Save every field of the rates. Ones that were saved without `soak` and `soak_samples` still work, with
both at 0. If they were saved as bytes, each room's 24 go at the start of a zeroed `preheater_Rates`.

**The daemon has to switch the boiler off** if a step fails, and before it makes a new hall. It needs a
watchdog that does so if it dies. None of this replaces the boiler's own safety devices.

## What's proved

These hold for every sequence of reports:

- **Open valve.** The boiler is only told to fire for a room that wants heat, whose valve is reported
  open and is told to stay open.
- **Rest.** It's never told to fire until the minimum rest has passed on the daemon's uptime clock. That
  counts from each stop, and from the first report after a restart or a refused report.
- **No other delay.** A room that wants heat has its valve told to open, and only those two rules keep
  the boiler off.
- **Frost.** A room that reads below the frost limit (down to -40) wants heat, whatever its bookings and
  doors.
- **Comfort.** So does one that reads below its current booking, unless its door is open or the library
  says there's a draught.
- **Thrift.** A room wants no heat if it reads half a degree above the frost limit, and above each
  booking that's in progress or within the longest preheat (up to a reading of 60).
- **Open door.** A reading that comes with the room's door reported open changes none of its rates,
  including the soak, and the learner doesn't keep it for later.
- A step asks to be woken within five minutes, and no call panics. A time that's more than 18,000 years
  out is caught on entry, and aborts the process unless the call is inside `preheater_TRY`.

## What's only tested

The fitted rates, when preheating starts, coasting, spotting draughts, how long a door may stay open,
the valves' overrun, running a room without its sensor, refusing bad settings and bookings, and the C
caller. It hasn't met a real hall. hosts/c/tests.c tries the timing in these simulated ones:

| Hall | Mean outside | Once it has learned |
|-|-|-|
| Light walls, and radiators that lag by 10 minutes | 0 to 12 | After a week, the main hall is no more than a degree short when its booking starts, and isn't yet warm 90 minutes before |
| Stone walls, and radiators that lag by 20 minutes | 5 and 10 | After two weeks, no booking starts more than a degree short. At 10, the next two weeks take at most 52 hours' firing, where the longest preheat every time takes 57 |
| 100 drawn halls, some with cheap thermometers or a daily restart | 0 to 12 | After two weeks, no booking starts more than a degree short of what it asked for, or of what the longest preheat could reach if that's less |

In the drawn halls, the air loses 0.05 to 0.6 of its lead over the walls in an hour, and the walls gain
0.03 to 0.2 of it. Their radiators add 3 to 9 degrees an hour and lag by 5 to 25 minutes, and they leak
0.04 to 0.18. Of 1,000 that were tried once, two missed that degree, by a twentieth at most.

A room with heavy walls is often warm a few hours early. A restart rests the boiler, so one in the
hour before a booking may leave it short by that rest's heat as well. There's no weather forecast, and
a sensor that sticks at a believable value isn't detected. A heavy room that's run for days without
its sensor may end up well above the frost limit, or below it.

## How small a draught goes unnoticed

A door without a switch is only noticed if the room's reading falls, within about 10 minutes, by more
than 0.6 degrees, plus twice what the weather explains, plus one and a half times what the walls are
soaking up. With about 5 degrees outside, these falls in 10 minutes go unnoticed:

| | At rest, at 10 degrees | After hours of heat, at 20 |
|-|-|-|
| Light walls | Up to about 0.8 degrees | Up to about 1.3, or 1.6 in a leaky room |
| Stone walls | Up to about 0.6 | Up to about 1.4, or 1.6 with strong radiators |

Until the walls have been measured twenty times, a room that has been heated may fall by up to 0.75 more.
None of the stone or drawn halls is told of a draught while it's shut, even with thermometers that waver
by 0.2 degrees.

A door that goes unnoticed, as one may in mild weather or in a room that's already cold, looks like weak
radiators or heavy walls. It skews the rates until they're learned again.
