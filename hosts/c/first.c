// Makes a hall with one room, books it, and takes one step.
#include <stdio.h>
#include "preheater.h"

int main(void) {
  const int64_t second = 1000000, hour = 3600 * second;
  const int64_t now = 1800000000 * second;  // A daemon reads this from CLOCK_REALTIME.

  preheater_Settings settings = preheater_Settings_typical();
  preheater_Rates rates = preheater_Rates_unlearned();
  preheater_HallOrBadSetup made = preheater_Hall_new(&settings, (preheater_RatesSlice){&rates, 1});
  if (made.kind != preheater_HallOrBadSetup_ok) return 1;
  preheater_Hall *hall = &made.ok;

  // Hirer 7 wants the room at 19 degrees, for an hour that starts in two.
  preheater_Booking yoga = {.room = 0, .start = now + 2 * hour, .end = now + 3 * hour, .temperature = 19, .hirer = 7};
  preheater_NothingOrBadBooking set = preheater_Hall_set_bookings(hall, (preheater_BookingSlice){&yoga, 1});
  if (set.kind != preheater_NothingOrBadBooking_ok) return 1;

  preheater_Reading room = {.temperature = {.is_some = true, .value = 12}, .is_valve_open = false, .is_door_open = false};
  preheater_Report report = {
      .now = now,
      .uptime = 0,  // A daemon reads this from CLOCK_MONOTONIC.
      .outside = {.is_some = true, .value = 4},
      .rooms = {&room, 1},
  };
  preheater_InstructionsOrBadReport answer = preheater_Hall_step(hall, &report);
  if (answer.kind != preheater_InstructionsOrBadReport_ok) return 1;

  const preheater_RoomInstruction *told = &answer.ok.rooms.data[0];
  printf("The goal is %.0f degrees, so %s the valve.\n", told->goal, told->open_valve ? "open" : "shut");
  printf("Switch the boiler %s, and step again in %d seconds.\n", answer.ok.fire_boiler ? "on" : "off",
         (int)(answer.ok.wake_in / second));

  preheater_drop_Instructions(&answer.ok);
  preheater_drop_Hall(hall);
}
