#include "harness.h"

Plant plant;
Daemon controller;
Saved saved;
PlantRoom *const hall = &plant.rooms[MAIN_HALL];
const preheater_RoomInstruction *const told = &controller.told[MAIN_HALL];

void begin_in(Plant building) {
  plant = building;
  EXPECT(daemon_start(&controller, &plant, NULL));
}

void begin(double mean_outside) { begin_in(plant_new(mean_outside)); }

void end(void) {
  daemon_stop(&controller, &saved);
  EXPECT(plant.seconds_fired_shut == 0);
  EXPECT(plant.shortest_rest >= 10 * MINUTE);

  double charged = 0;
  for (int i = 0; i < ROOM_COUNT; i++) charged += saved.frost[i];
  for (size_t i = 0; i < saved.hirer_count; i++) charged += saved.hirers[i].litres;
  EXPECT(fabs(charged - litres_burned()) < 1e-6);
}

void restart(void) {
  daemon_stop(&controller, &saved);
  EXPECT(daemon_start(&controller, &plant, &saved));
}

void run_until(long seconds) { daemon_run_until(&controller, seconds); }
double litres_burned(void) { return 3.0 * (double)plant.seconds_fired / HOUR; }

preheater_Rates rates_of(int room) { return preheater_Hall_rates(&controller.hall, room).value; }

bool has_rates(int room, preheater_Rates before) {
  preheater_Rates now = rates_of(room);
  return now.warming == before.warming && now.cooling == before.cooling && now.soak == before.soak;
}

preheater_Booking booking(int room, long start, long length, double temperature) {
  return (preheater_Booking){
      .room = room, .start = micros(start), .end = micros(start + length), .temperature = temperature};
}

long book_yoga(void) {
  long start = plant.seconds / DAY * DAY + 9 * HOUR;
  preheater_Booking yoga = booking(MAIN_HALL, start, 2 * HOUR, 19);
  EXPECT(daemon_set_bookings(&controller, &yoga, 1));
  return start;
}

void learn_for_a_week(void) {
  for (int day = 0; day < 7; day++) run_until(book_yoga() + 15 * HOUR);
}

Plant plant_with_hall(double mean_outside, double power, double leak, double air_to_walls, double walls_to_air) {
  Plant building = plant_new(mean_outside);
  PlantRoom *room = &building.rooms[MAIN_HALL];
  room->power = power;
  room->leak = leak;
  room->air_to_walls = air_to_walls;
  room->walls_to_air = walls_to_air;
  return building;
}

static uint64_t state;

void draw_from(uint64_t seed) { state = seed; }

long random_below(long limit) {
  state = state * 6364136223846793005u + 1442695040888963407u;
  return (long)(state >> 33) % limit;
}

double random_between(double low, double high) { return low + (high - low) * (double)random_below(1001) / 1000; }
