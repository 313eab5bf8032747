// A simulated hall, in place of real sensors and relays. It's deliberately messier than the
// library's model: radiators lag, walls store heat, valves are slow and the weather has a daily swing.
#ifndef PLANT_H
#define PLANT_H
#include <stdbool.h>
#include <stdint.h>

enum { MAIN_HALL, SIDE_ROOM, ROOM_COUNT };
enum { MINUTE = 60, HOUR = 60 * MINUTE, DAY = 24 * HOUR };

typedef struct {
  double power, leak;  // The truth that the library's `warming` and `cooling` approximate.
  double air, walls;

  // The share of the air's lead over the walls that it loses in an hour, and that they gain.
  double air_to_walls, walls_to_air;

  int radiator_lag;    // In seconds.
  double radiator;     // From 0 for cold to 1 for hot.
  int valve_position;  // In seconds of travel.
  bool valve_relay;

  bool is_door_open;
  bool is_fire_exit_open;  // This one has no switch.
  bool is_valve_seized;
  bool is_sensor_dead;
  bool is_sensor_stuck;
  double stuck_reading;
  double coldest, warmest;

  // The thermometer is off by up to `waver` degrees either way, which is drawn afresh each second.
  double waver, sensor_error;
} PlantRoom;

typedef struct {
  long seconds;  // Since midnight on the first day.
  double mean_outside;
  bool is_outside_stuck;
  double stuck_outside;
  PlantRoom rooms[ROOM_COUNT];
  bool boiler_relay;
  bool is_out_of_oil;
  uint64_t seed;
  long run_in_manual;  // The shortest run that the burner's manual allows, in seconds.

  // What an engineer standing by the boiler would note down.
  long seconds_fired, seconds_fired_shut, seconds_on, seconds_off, shortest_run, shortest_rest;
} Plant;

Plant plant_new(double mean_outside);

// The same hall with thick stone walls, which leak less but soak up most of the heat.
Plant plant_new_stone(double mean_outside);

void plant_pass_second(Plant *plant);
double plant_outside(const Plant *plant);
double plant_outside_thermometer(const Plant *plant);
double plant_thermometer(const PlantRoom *room);
bool plant_is_valve_open(const PlantRoom *room);

#endif
