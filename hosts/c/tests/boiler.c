// The boiler's valves, rests and shortest run. `end` checks the first two in every other test as well.
#include "../testing/harness.h"

static void seized_valve_keeps_the_boiler_off(void) {
  begin(10);
  hall->is_valve_seized = true;
  run_until(book_yoga());
  EXPECT(told->is_valve_stuck && plant.seconds_fired == 0);
  end();
}

static void begin_with_shortest_run(double mean_outside, long seconds) {
  Plant building = plant_new(mean_outside);
  building.run_in_manual = seconds;
  begin_in(building);
}

// Returns the length of the shortest run in a fortnight in which both rooms are booked each day.
static long shortest_run_in_a_fortnight(long run_in_manual) {
  begin_with_shortest_run(5, run_in_manual);
  for (long day = 0; day < 14; day++) {
    long start = day * DAY + 9 * HOUR;
    preheater_Booking both[] = {booking(MAIN_HALL, start, 3 * HOUR, 19), booking(SIDE_ROOM, start + 9 * HOUR, 2 * HOUR, 20)};
    EXPECT(daemon_set_bookings(&controller, both, 2));
    run_until(start);
    if (day >= 7) EXPECT(hall->air > 18);
    run_until((day + 1) * DAY);
  }
  end();
  return plant.shortest_run;
}

static void no_run_is_shorter_than_the_manual_allows(void) {
  EXPECT(shortest_run_in_a_fortnight(0) < 10 * MINUTE);
  EXPECT(shortest_run_in_a_fortnight(10 * MINUTE + 30) == 10 * MINUTE + 30);
  EXPECT(shortest_run_in_a_fortnight(30 * MINUTE) == 30 * MINUTE);
}

static void boiler_survives_a_chaotic_winter(long run_in_manual, uint64_t seed) {
  draw_from(seed);
  begin_with_shortest_run(3, run_in_manual);
  while (plant.seconds < 180L * DAY) {
    int room = (int)random_below(ROOM_COUNT);
    plant.mean_outside = fmax(-10, fmin(12, plant.mean_outside + (double)random_below(3) - 1));
    plant.rooms[room].is_door_open = random_below(8) == 0;
    plant.rooms[room].is_fire_exit_open = random_below(20) == 0;
    plant.rooms[room].is_sensor_dead = random_below(20) == 0;
    plant.rooms[room].is_valve_seized = random_below(20) == 0;

    if (random_below(10) == 0) restart();

    double wanted = (double)(12 + random_below(10));
    preheater_Booking next = booking(room, plant.seconds + random_below(4 * HOUR), HOUR, wanted);
    EXPECT(daemon_set_bookings(&controller, &next, 1));
    run_until(plant.seconds + 1 + random_below(3 * HOUR));
  }
  EXPECT(plant.seconds_fired > 30L * DAY);
  end();
}

int main(void) {
  seized_valve_keeps_the_boiler_off();
  no_run_is_shorter_than_the_manual_allows();
  boiler_survives_a_chaotic_winter(0, 1);
  boiler_survives_a_chaotic_winter(30 * MINUTE, 0xf792d5a7f0c2640e);
}
