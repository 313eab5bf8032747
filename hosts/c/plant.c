#include "plant.h"
#include <limits.h>
#include <math.h>

enum { VALVE_TRAVEL = 2 * MINUTE };

// The share of a difference in temperature that's exchanged in an hour.
static const double DOOR_LEAK = 1.0;

static PlantRoom room_new(double power, double leak) {
  return (PlantRoom){
      .power = power, .leak = leak, .air_to_walls = 0.08, .walls_to_air = 0.16, .radiator_lag = 10 * MINUTE,
      .air = 10, .walls = 10, .coldest = 10, .warmest = 10};
}

Plant plant_new(double mean_outside) {
  return (Plant){
      .mean_outside = mean_outside,
      .rooms = {[MAIN_HALL] = room_new(4.5, 0.12), [SIDE_ROOM] = room_new(7.0, 0.18)},
      .shortest_run = LONG_MAX,
      .shortest_rest = LONG_MAX,
  };
}

Plant plant_new_stone(double mean_outside) {
  Plant plant = plant_new(mean_outside);
  for (int i = 0; i < ROOM_COUNT; i++) {
    PlantRoom *room = &plant.rooms[i];
    room->power = i == MAIN_HALL ? 4 : 6;
    room->leak = 0.06;
    room->air_to_walls = 0.5;
    room->walls_to_air = 0.05;
    room->radiator_lag = 20 * MINUTE;
  }
  return plant;
}

// It's coldest at three in the morning.
double plant_outside(const Plant *plant) {
  return plant->mean_outside - 3 * cos(2 * M_PI * (double)(plant->seconds - 3 * HOUR) / DAY);
}

double plant_outside_thermometer(const Plant *plant) {
  return plant->is_outside_stuck ? plant->stuck_outside : plant_outside(plant);
}

// A dead DS18B20 reads -127.
double plant_thermometer(const PlantRoom *room) {
  if (room->is_sensor_dead) return -127;
  return room->is_sensor_stuck ? room->stuck_reading : round((room->air + room->sensor_error) * 10) / 10;
}

// Returns a number from -1 to 1. They're the same on every machine.
static double draw_error(Plant *plant) {
  plant->seed = plant->seed * 6364136223846793005u + 1442695040888963407u;
  return (double)(plant->seed >> 33) / (1 << 30) - 1;
}

bool plant_is_valve_open(const PlantRoom *room) { return room->valve_position == VALVE_TRAVEL; }

static void room_pass_second(PlantRoom *room, double outside, bool is_water_hot) {
  if (!room->is_valve_seized) {
    if (room->valve_relay && room->valve_position < VALVE_TRAVEL) room->valve_position++;
    if (!room->valve_relay && room->valve_position > 0) room->valve_position--;
  }

  double supply = is_water_hot && plant_is_valve_open(room) ? 1 : 0;
  room->radiator += (supply - room->radiator) / room->radiator_lag;

  double leak = room->leak + (room->is_door_open || room->is_fire_exit_open ? DOOR_LEAK : 0);
  double over_walls = room->air - room->walls;
  double loss = leak * (room->air - outside) + room->air_to_walls * over_walls;
  room->air += (room->power * room->radiator - loss) / HOUR;
  room->walls += room->walls_to_air * over_walls / HOUR;
  if (room->air < room->coldest) room->coldest = room->air;
  if (room->air > room->warmest) room->warmest = room->air;
}

void plant_pass_second(Plant *plant) {
  double outside = plant_outside(plant);
  bool has_open_valve = false;
  for (int i = 0; i < ROOM_COUNT; i++) {
    room_pass_second(&plant->rooms[i], outside, plant->boiler_relay && !plant->is_out_of_oil);
    plant->rooms[i].sensor_error = plant->rooms[i].waver * draw_error(plant);
    has_open_valve |= plant_is_valve_open(&plant->rooms[i]);
  }

  if (plant->boiler_relay) {
    bool is_start = plant->seconds_off > 0;
    if (is_start && plant->seconds_off < plant->shortest_rest) plant->shortest_rest = plant->seconds_off;
    if (!has_open_valve) plant->seconds_fired_shut++;
    plant->seconds_fired++;
    plant->seconds_on++;
    plant->seconds_off = 0;
  } else {
    bool is_stop = plant->seconds_on > 0;
    if (is_stop && plant->seconds_on < plant->shortest_run) plant->shortest_run = plant->seconds_on;
    plant->seconds_on = 0;
    plant->seconds_off++;
  }

  plant->seconds++;
}
