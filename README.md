# Village Hall Preheater

This library runs the oil heating of a village hall. It's written in Stet, and is called by a C daemon that
owns the sensors and the relays. The daemon reports the temperatures, the doors and the valves, and the library
says whether to fire the boiler, which valves to open, and when to report again.

It learns how quickly each room warms and cools, and starts the boiler just early enough for the bookings. It
decides whether to coast between them, keeps frost off, and tells a cold morning from a door left open. It also
says whose oil was burned, warns before the tank runs dry, and keeps the last of it for frost.

## A first program

This is hosts/c/first.c. Temperatures are in degrees Celsius, oil is in litres, and times are in microseconds.

```c
// Makes a hall with one room, books it, and takes one step.
#include <stdio.h>
#include "preheater.h"

int main(void) {
  const int64_t second = 1000000, hour = 3600 * second;
  const int64_t now = 1800000000 * second;  // A daemon reads this from CLOCK_REALTIME.

  preheater_Settings settings = preheater_Settings_typical();
  preheater_Rates rates = preheater_Rates_unlearned();
  preheater_HallOrBadSetup made = preheater_Hall_new(&settings, (preheater_RatesSlice){&rates, 1});
  if (made.kind != preheater_HallOrBadSetup_ok) return 1;
  preheater_Hall *hall = &made.ok;

  // Hirer 7 wants the room at 19 degrees, for an hour that starts in two.
  preheater_Booking yoga = {.room = 0, .start = now + 2 * hour, .end = now + 3 * hour, .temperature = 19, .hirer = 7};
  preheater_NothingOrBadBooking set = preheater_Hall_set_bookings(hall, (preheater_BookingSlice){&yoga, 1});
  if (set.kind != preheater_NothingOrBadBooking_ok) return 1;

  preheater_Reading room = {.temperature = {.is_some = true, .value = 12}, .is_valve_open = false, .is_door_open = false};
  preheater_Report report = {
      .now = now,
      .uptime = 0,  // A daemon reads this from CLOCK_MONOTONIC.
      .outside = {.is_some = true, .value = 4},
      .rooms = {&room, 1},
  };
  preheater_InstructionsOrBadReport answer = preheater_Hall_step(hall, &report);
  if (answer.kind != preheater_InstructionsOrBadReport_ok) return 1;

  const preheater_RoomInstruction *told = &answer.ok.rooms.data[0];
  printf("The goal is %.0f degrees, so %s the valve.\n", told->goal, told->open_valve ? "open" : "shut");
  printf("Switch the boiler %s, and step again in %d seconds.\n", answer.ok.fire_boiler ? "on" : "off",
         (int)(answer.ok.wake_in / second));

  preheater_drop_Instructions(&answer.ok);
  preheater_drop_Hall(hall);
}
```

Build and run it from the top of the project. The first command proves and tests the library, which takes a
minute or two the first time.

```sh
stet release preheater.stet --lib c -o dist/c
cc -O2 -iquote dist/c hosts/c/first.c dist/c/libpreheater.a -pthread -lm -o dist/first
dist/first
```

```text
The goal is 19 degrees, so open the valve.
Switch the boiler off, and step again in 60 seconds.
```

The preheat has begun, but the boiler stays off until the valve is reported open and it has had its first rest.

For a real hall, start from hosts/c/daemon.c, and read dist/c/preheater.h for each field. The demo runs that
caller in a simulated hall for a week, and prints the last day and the week's oil:

```sh
cc -O2 -iquote dist/c hosts/c/demo.c hosts/c/daemon.c hosts/c/plant.c dist/c/libpreheater.a -pthread -lm -o dist/demo
dist/demo
```

## What the daemon has to do

Each call's name begins with `preheater_`.

- **Switch the boiler off** if a step fails, and before making a new hall. The daemon needs a watchdog that does
  so if it dies. None of this replaces the boiler's own safety devices.
- **Start** with `Hall_new`, from `Settings_typical` or your own settings, and each room's saved rates or
  `Rates_unlearned`. A new hall has no bookings, empty accounts and an unknown level, so then call
  `Hall_set_bookings`, `Hall_set_accounts` and `Hall_set_level`. At the end, call `drop_Hall`.
- **Call `Hall_step`** after each `wake_in`, and at once if a door, a valve's switch, the bookings or the level
  change. Report an open door for each room that it chills. Set the relays as the answer says, and free it with
  `drop_Instructions`.
- **Keep the hall up to date.** Set the bookings whenever they change, and the level after a dip or a delivery.
  For a new quarter, set the accounts with a 0 for each room and no hirers. Nothing measures the oil, so dip the
  tank now and then.
- **Save** every field of `Hall_rates` now and then, and the accounts and the level from `Hall_statement`, which is
  freed with `drop_Statement`. Oil is only counted at a report, so step once more before saving for a restart.
  Rates that were saved without `soak` and `soak_samples` work with both at 0. If they were saved as bytes, each
  room's 24 go at the start of a zeroed `preheater_Rates`.
- **Set `shortest_run`** from the burner's manual, to at most 30 minutes, since a burner soots up if it's stopped
  soon after it's lit. The boiler then *runs on* for that long, so a valve may be told to open though its room
  wants no heat.
- **Fill in every field.** C leaves a forgotten one at zero, so settings without `litres_per_hour` count no oil,
  and a booking without `hirer` is hirer 0's. A time that's more than 2^59 from zero, such as `INT64_MAX`, is
  refused, so write `preheater_latest_time` for "never".

## What can freeze or overheat a room

[LIMITS.md](LIMITS.md) has every accepted limit, with figures from simulated halls. These matter most:

- **A boiler that isn't burning goes unnoticed.** If it has locked out or run dry, the rooms can freeze.
- **A room without its sensor is heated by an estimate, so mend a sensor soon.** A well-insulated room can get far
  too hot, and more so with a shortest run. A rare leaky one gets too cold. After 48 hours or a restart, no such
  room is heated for its bookings, and a restart can't tell that one is already frozen.
- **A stuck sensor is believed for 12 hours,** in a room or outside. Meanwhile a room can go without frost
  protection, or have the heat full on.
- **Each restart has a stuck sensor believed for 12 more hours, so don't restart the daemon on a timer.**
- **A sensor that flickers between two values isn't noticed,** so a room can freeze with no warning.
- **A flagged outside sensor is taken to read -5.** A room without its own sensor can then freeze in colder
  weather, or overheat in mild weather.

## What's proved

These rules hold for every sequence of reports. They're about what the library says, and take the reports to be
true. A room *wants heat* when a step says so, and *has no reading* when its sensor is flagged. The exact
statements are the claims in preheater.stet, and [NOTES.md](NOTES.md) has the finer rules.

### The boiler and the valves

- **Open valve.** The boiler is only told to fire for a room whose valve is reported open and is told to stay open.
- **Rest.** It's never told to fire until the minimum rest has passed on the uptime clock. That counts from each
  stop, and from the first report after a restart or a refused report.
- **No other delay.** A room that wants heat has its valve told to open. Once that's reported open and any rest
  is over, the boiler is told to fire.
- **Shortest run.** When no room wants heat through an open valve, the boiler runs on until its shortest run is
  over, and no longer. It does so for the rooms that shared the oil since the last report, while one of them has
  its valve reported open. A room that a hirer was paying for drops out on reserve, or once its bookings have
  lapsed. Only those things, a restart or a refused report can cut a run short.
- **Other valves.** A room that wants no heat has its valve told to shut, unless the boiler is running on for it.
  In the overrun after the boiler stops, every valve that's reported open is told to stay so.

### When a room wants heat

- **Frost.** A room that reads below the frost limit wants heat, whatever its bookings and doors, and however
  little oil is left.
- **Comfort.** A room that reads below its current booking wants heat, unless it has a door left open or a
  draught, or the tank is on reserve.
- **Preheat.** With the same exceptions, a room that's below a booking to come wants heat once the rule in NOTES.md
  says that its preheat is due, unless its bookings have lapsed. Within the longest preheat, it's always due once the
  time that's left could all go on the valve and a rest, or once heating for all of it is predicted to fall short.
  That prediction allows for heavier walls than were measured.
- **Excuses.** A door is `door_left_open` exactly when it's been reported open throughout the grace. A `draught` is
  only reported for 20 minutes after a sudden fall, with no door reported open and both sensors working. That's a
  fall of over 0.6 degrees plus twice what the weather is predicted to take, within 10 minutes or by the first
  report after them.
- **Thrift.** A room only wants heat while it's less than half a degree above the frost limit (3 degrees more
  without a reading), a booking in progress, or a booking within the longest preheat whose own preheat is due within
  30 minutes. Until warming has been measured three times, any booking within the longest preheat counts.

### Sensors and learning

- **Stuck sensor.** A room's sensor, or the outside one, is flagged exactly when its reading is missing, outside
  -40 to 60, or stuck. It's stuck if it gave the same value 12 hours of uptime or more before, with no other
  believable value, restart or refused report since. A flagged outside reading counts as -5.
- **No sensor.** A room without a reading teaches nothing, and wants heat whenever its estimate is less than 3
  degrees above the frost limit. The estimate starts from the last reading. With none since a restart, it starts at
  the limit, or at the outside temperature if that's higher. It only moves toward the outside temperature, except
  that it may rise while the room is sent heat.
- **Lapsed bookings.** A room's bookings *lapse* when it has had no reading for 48 hours of uptime, or none since a
  restart or a refused report. It then only wants heat while its estimate is less than 3.5 degrees above the limit.
- **Open door.** A reading that comes with the room's door reported open changes none of its rates, and isn't kept
  to change them later.
- **People.** A step during a room's booking changes none of its rates, even on reserve.
- **Saved rates.** `Hall_rates` returns a room's rates as they stand, and a new hall starts with the ones that it's
  given. They're always in the ranges that a new hall accepts, since each measurement is checked for that.

### Waking

- **Waking.** A step asks to be woken within five minutes, or one if a valve is told to open. It doesn't sleep past
  the end of a rest while a room wants heat, or past the end of running on. Nor does it sleep past a booking's start
  or end, or the time that its preheat is due, unless the room's plan is already that warm. Bookings that have lapsed
  wake nobody, and nor do any on reserve.
- **Waking for a lapse.** A step doesn't sleep past the end of a room's 48 hours while it wants more heat than a
  lapsed room may, or while a hirer is paying for the boiler to run on for it.
- **No needless waking.** A step only asks for less than that minute, or those five, for one of those events, for the
  end of the 48 hours in a room whose goal is a booking's, or up to half an hour before a preheat is due.

### Oil

- **Counted once.** After a step that says to fire, the uptime until the next report is added to the accounts
  once, and the same is taken from the tank if its level is known. No other time is, and a refused report counts
  nothing. Sharing it out loses less than 2^-62 of a microsecond for each room. The level never falls below 0.
- **Who pays.** That time is shared equally among the rooms that wanted heat, with a valve reported open, at its
  start. A room's share goes to its frost account if its goal was frost protection's, and otherwise to the hirer of
  the booking that set its goal. Among bookings that are in progress or due a preheat and ask for that goal, the
  earliest start pays, and then the lowest number. While the boiler runs on, the rooms that it runs on for share
  equally, and each share goes to the same account as before.
- **Reserve.** A step says that the oil is unknown, enough, to be ordered (at or below the order level) or on reserve
  (at or below the reserve) by the level that a statement would then give. On reserve, a room only wants heat while
  it's less than half a degree above frost protection's goal, and no hirer pays for that heat.
- **Statement.** A statement gives the level, every room's frost account, and each hirer who has used oil, in order
  of number. New accounts or a new level read back as they were given, and change nothing else. What a statement
  gave can be given back if its figures are finite.

### Bad input

- **Refusals.** Settings, rates, bookings, accounts, levels and reports are refused exactly when the header or
  NOTES.md says that they're bad. Bad bookings, accounts or levels change nothing, new bookings change nothing else,
  and a step changes no setting or booking.
- **No aborts.** No call panics, whatever times it's given, unless memory runs out.

## What's only tested

The library hasn't met a real hall. `stet test --scripts` runs its tests, which include simulated halls in C.

- **The rates and the predictions are only tested.** They say when a preheat is due, how far the weather may cool
  a room, and how fast an estimate moves. So it isn't proved that a room is warm on time, that its preheat doesn't
  start needlessly early, or that a room without its sensor is kept from frost.
- **That a preheat is due once the *measured* rates say that it would fall short is only tested,** on drawn rates.
  A proof would have to show that heavier walls never make a prediction more hopeful, and the prover can't follow the
  exponentials in one. Having each step make both predictions would slow it.
- **The litres are only tested.** Oil is proved to be counted and shared as the burner's time. Turning that into
  litres is compared with a plain model and with the simulated boiler. So it isn't proved when the level reaches the
  reserve, that the figures stay finite, or that the oil makes no difference to the heating until then.
- **Several choices are only tested.** They are whether to coast or hold, when a real draught is noticed and how much
  the walls excuse, when learning pauses for anything but a reported door, a booking or a flagged room, and who pays
  among tied preheats that are being carried on ahead of time.
- **Some of what's reported is only tested.** That covers stuck valves, `just_cold`, the `goal` and the `purpose`,
  and the reason for a refusal.
- **The way in from C is only tested.** That covers the sample caller, that no call can be stopped at its entry
  point, and that the limit of 2^59 is applied to each time and to nothing else.
