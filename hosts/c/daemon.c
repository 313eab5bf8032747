#include "daemon.h"
#include <stdio.h>

bool daemon_start(Daemon *daemon, Plant *plant, const preheater_Rates *saved) {
  preheater_Rates rates[ROOM_COUNT];
  for (int i = 0; i < ROOM_COUNT; i++) rates[i] = saved ? saved[i] : preheater_Rates_unlearned();

  preheater_Settings settings = preheater_Settings_typical();
  preheater_HallOrBadSetup made = preheater_Hall_new(&settings, (preheater_RatesSlice){rates, ROOM_COUNT});
  if (made.kind != preheater_HallOrBadSetup_ok) return false;

  *daemon = (Daemon){.plant = plant, .hall = made.ok};
  return true;
}

// The library aborts the process if it's given any other time, and a diary may hold anything.
static bool is_moment(int64_t time) {
  const int64_t limit = INT64_C(1) << 59;
  return -limit <= time && time <= limit;
}

bool daemon_set_bookings(Daemon *daemon, const preheater_Booking *bookings, size_t count) {
  for (size_t i = 0; i < count; i++) {
    if (!is_moment(bookings[i].start) || !is_moment(bookings[i].end)) return false;
  }

  preheater_NothingOrBadBooking set = preheater_Hall_set_bookings(&daemon->hall, (preheater_BookingSlice){bookings, count});
  daemon->wake_at = daemon->plant->seconds;
  return set.kind == preheater_NothingOrBadBooking_ok;
}

static void step(Daemon *daemon) {
  Plant *plant = daemon->plant;
  for (int i = 0; i < ROOM_COUNT; i++) {
    daemon->reported[i] = (preheater_Reading){
        .temperature = {.is_some = true, .value = plant_thermometer(&plant->rooms[i])},
        .is_valve_open = plant_is_valve_open(&plant->rooms[i]),
        .is_door_open = plant->rooms[i].is_door_open,
    };
  }

  // A real daemon reads CLOCK_REALTIME for `now`, and CLOCK_MONOTONIC for `uptime`.
  preheater_Report report = {
      .now = micros(plant->seconds),
      .uptime = micros(plant->seconds),
      .outside = {.is_some = true, .value = plant_outside(plant)},
      .rooms = {daemon->reported, ROOM_COUNT},
  };

  preheater_InstructionsOrBadReport answer = preheater_Hall_step(&daemon->hall, &report);
  if (answer.kind != preheater_InstructionsOrBadReport_ok) {
    fprintf(stderr, "The report was refused (%d), so the boiler is off.\n", answer.failed);
    plant->boiler_relay = false;
    daemon->wake_at = plant->seconds + MINUTE;
    return;
  }

  plant->boiler_relay = answer.ok.fire_boiler;
  for (int i = 0; i < ROOM_COUNT; i++) {
    daemon->told[i] = answer.ok.rooms.data[i];
    plant->rooms[i].valve_relay = daemon->told[i].open_valve;
  }

  daemon->wake_at = plant->seconds + (long)((answer.ok.wake_in + micros(1) - 1) / micros(1));
  preheater_drop_Instructions(&answer.ok);
}

static bool has_switch_changed(const Daemon *daemon) {
  for (int i = 0; i < ROOM_COUNT; i++) {
    const PlantRoom *room = &daemon->plant->rooms[i];
    if (plant_is_valve_open(room) != daemon->reported[i].is_valve_open) return true;
    if (room->is_door_open != daemon->reported[i].is_door_open) return true;
  }

  return false;
}

void daemon_run_until(Daemon *daemon, long seconds) {
  while (daemon->plant->seconds < seconds) {
    if (daemon->plant->seconds >= daemon->wake_at || has_switch_changed(daemon)) step(daemon);
    plant_pass_second(daemon->plant);
  }
}

void daemon_stop(Daemon *daemon, preheater_Rates *saved) {
  daemon->plant->boiler_relay = false;
  for (int i = 0; saved && i < ROOM_COUNT; i++) saved[i] = preheater_Hall_rates(&daemon->hall, i).value;
  preheater_drop_Hall(&daemon->hall);
}
