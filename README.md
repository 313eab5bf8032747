# Village Hall Preheater

A library, written in Stet, for the C daemon that runs a hall's heating. It learns how quickly each
room warms and cools, and starts the boiler just early enough for the bookings. It decides whether to
coast between them, keeps frost off, and tells a cold morning from a door left open.

## Try it

    stet release preheater.stet --lib c -o dist/c
    cc -O2 -iquote dist/c hosts/c/demo.c hosts/c/daemon.c hosts/c/plant.c dist/c/libpreheater.a -pthread -lm -o dist/demo
    dist/demo

The demo runs a simulated hall for a week, and prints the last day. hosts/c/daemon.c is the caller to
start from, and dist/c/preheater.h describes each field. Temperatures are in degrees Celsius, and
times are in microseconds.

| Call | When |
|-|-|
| `preheater_Hall_new` | At the start, with `preheater_Settings_typical()` or your own, and each room's saved rates or `preheater_Rates_unlearned()` |
| `preheater_Hall_set_bookings` | Whenever the bookings change |
| `preheater_Hall_step` | After `wake_in`, and at once if a door, a valve's switch or the bookings change. Set the relays as it says, and free the answer with `preheater_drop_Instructions` |
| `preheater_Hall_rates` | Now and then, to save what's been learned |
| `preheater_drop_Hall` | At the end |

**The daemon has to switch the boiler off** if a step fails, and before it makes a new hall. It needs a
watchdog that does so if it dies. None of this replaces the boiler's own safety devices.

## What's proved

These hold for every sequence of reports:

- **Open valve.** The boiler is only told to fire for a room that wants heat, whose valve is reported
  open and is told to stay open.
- **Rest.** It's never told to fire until the minimum rest has passed on the daemon's uptime clock. That
  counts from each stop, and from the first report after a restart or a refused report.
- **No other delay.** A room that wants heat has its valve told to open, and only those two rules keep
  the boiler off.
- **Frost.** A room that reads below the frost limit (down to -40) wants heat, whatever its bookings and
  doors.
- **Comfort.** So does one that reads below its current booking, unless its door is open or the library
  says there's a draught.
- **Thrift.** A room wants no heat if it reads half a degree above the frost limit, and above each
  booking that's in progress or within the longest preheat (up to a reading of 60).
- **Open door.** A reading that comes with the room's door reported open changes none of its rates, and
  the learner doesn't keep it for later.
- A step asks to be woken within five minutes, and no call panics. A time that's more than 18,000 years
  out is caught on entry, and aborts the process unless the call is inside `preheater_TRY`.

## What's only tested

The fitted rates, when preheating starts, coasting, spotting draughts, how long a door may stay open,
the valves' overrun, running a room without its sensor, refusing bad settings and bookings, and the C
caller. hosts/c/tests.c tries the library on a simulated hall with slow radiators and heavy walls. There,
after a week of learning at 0 to 12 degrees outside, the main hall is no more than a degree short when
its booking starts, and isn't yet warm 90 minutes before. It hasn't met a real hall.

A door without a switch is only noticed if the room's temperature falls sharply. One that's opened in a
room that's already cold looks like weak radiators, and skews the rates until they're learned again.
There's no weather forecast, and a sensor that sticks at a believable value isn't detected.
