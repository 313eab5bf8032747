#include "daemon.h"
#include <stdio.h>

static bool restore_oil(preheater_Hall *hall, const Saved *saved) {
  if (saved->hirer_count > MOST_HIRERS) return false;

  preheater_F64Slice frost = {saved->frost, ROOM_COUNT};
  preheater_HirerAccountSlice hirers = {saved->hirers, saved->hirer_count};
  return preheater_Hall_set_accounts(hall, frost, hirers).kind == preheater_NothingOrBadAccounts_ok &&
         preheater_Hall_set_level(hall, saved->level).kind == preheater_NothingOrBadLevel_ok;
}

bool daemon_start(Daemon *daemon, Plant *plant, const Saved *saved) {
  preheater_Rates rates[ROOM_COUNT];
  for (int i = 0; i < ROOM_COUNT; i++) rates[i] = saved ? saved->rates[i] : preheater_Rates_unlearned();

  preheater_Settings settings = preheater_Settings_typical();
  settings.shortest_run = micros(plant->run_in_manual);
  preheater_HallOrBadSetup made = preheater_Hall_new(&settings, (preheater_RatesSlice){rates, ROOM_COUNT});
  if (made.kind != preheater_HallOrBadSetup_ok) return false;

  if (saved && !restore_oil(&made.ok, saved)) {
    preheater_drop_Hall(&made.ok);
    return false;
  }

  *daemon = (Daemon){.plant = plant, .hall = made.ok};
  return true;
}

bool daemon_set_bookings(Daemon *daemon, const preheater_Booking *bookings, size_t count) {
  preheater_NothingOrBadBooking set = preheater_Hall_set_bookings(&daemon->hall, (preheater_BookingSlice){bookings, count});
  daemon->wake_at = daemon->plant->seconds;
  return set.kind == preheater_NothingOrBadBooking_ok;
}

bool daemon_set_level(Daemon *daemon, double litres) {
  preheater_NothingOrBadLevel set = preheater_Hall_set_level(&daemon->hall, (preheater_F64OrNone){.is_some = true, .value = litres});
  daemon->wake_at = daemon->plant->seconds;
  return set.kind == preheater_NothingOrBadLevel_ok;
}

static preheater_InstructionsOrBadReport send_report(Daemon *daemon) {
  Plant *plant = daemon->plant;
  for (int i = 0; i < ROOM_COUNT; i++) {
    daemon->reported[i] = (preheater_Reading){
        .temperature = {.is_some = true, .value = plant_thermometer(&plant->rooms[i])},
        .is_valve_open = plant_is_valve_open(&plant->rooms[i]),
        .is_door_open = plant->rooms[i].is_door_open,
    };
  }

  // A real daemon reads CLOCK_REALTIME for `now`, and CLOCK_MONOTONIC for `uptime`.
  preheater_Report report = {
      .now = micros(plant->seconds),
      .uptime = micros(plant->seconds),
      .outside = {.is_some = true, .value = plant_outside_thermometer(plant)},
      .rooms = {daemon->reported, ROOM_COUNT},
  };

  return preheater_Hall_step(&daemon->hall, &report);
}

static void step(Daemon *daemon) {
  Plant *plant = daemon->plant;
  preheater_InstructionsOrBadReport answer = send_report(daemon);
  if (answer.kind != preheater_InstructionsOrBadReport_ok) {
    fprintf(stderr, "The report was refused (%d), so the boiler is off.\n", answer.failed);
    plant->boiler_relay = false;
    daemon->wake_at = plant->seconds + MINUTE;
    return;
  }

  plant->boiler_relay = answer.ok.fire_boiler;
  daemon->oil = answer.ok.oil;
  daemon->has_outside_fault = answer.ok.has_outside_fault;
  for (int i = 0; i < ROOM_COUNT; i++) {
    daemon->told[i] = answer.ok.rooms.data[i];
    plant->rooms[i].valve_relay = daemon->told[i].open_valve;
  }

  daemon->wake_at = plant->seconds + (long)((answer.ok.wake_in + micros(1) - 1) / micros(1));
  preheater_drop_Instructions(&answer.ok);
}

static bool has_switch_changed(const Daemon *daemon) {
  for (int i = 0; i < ROOM_COUNT; i++) {
    const PlantRoom *room = &daemon->plant->rooms[i];
    if (plant_is_valve_open(room) != daemon->reported[i].is_valve_open) return true;
    if (room->is_door_open != daemon->reported[i].is_door_open) return true;
  }

  return false;
}

void daemon_run_until(Daemon *daemon, long seconds) {
  while (daemon->plant->seconds < seconds) {
    if (daemon->plant->seconds >= daemon->wake_at || has_switch_changed(daemon)) step(daemon);
    plant_pass_second(daemon->plant);
  }
}

static void save(Daemon *daemon, Saved *saved) {
  for (int i = 0; i < ROOM_COUNT; i++) saved->rates[i] = preheater_Hall_rates(&daemon->hall, i).value;

  // Oil is only counted at a report, so the last stretch needs one more, whose answer is ignored.
  preheater_InstructionsOrBadReport answer = send_report(daemon);
  if (answer.kind == preheater_InstructionsOrBadReport_ok) preheater_drop_Instructions(&answer.ok);

  preheater_Statement statement = preheater_Hall_statement(&daemon->hall);
  saved->level = statement.level;
  for (int i = 0; i < ROOM_COUNT; i++) saved->frost[i] = statement.frost.data[i];
  saved->hirer_count = statement.hirers.size;
  for (size_t i = 0; i < statement.hirers.size; i++) saved->hirers[i] = statement.hirers.data[i];
  preheater_drop_Statement(&statement);
}

void daemon_stop(Daemon *daemon, Saved *saved) {
  daemon->plant->boiler_relay = false;
  if (saved) save(daemon, saved);
  preheater_drop_Hall(&daemon->hall);
}
