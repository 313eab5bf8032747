// What every C test shares: one simulated hall, the daemon that runs it, and numbers to draw.
#ifndef HARNESS_H
#define HARNESS_H
#include <math.h>
#include <stdio.h>
#include <stdlib.h>
#include "../daemon.h"

#define EXPECT(condition)                                                           \
  do {                                                                              \
    if (!(condition)) {                                                             \
      printf("%s:%d: %s expected %s\n", __FILE__, __LINE__, __func__, #condition); \
      exit(1);                                                                      \
    }                                                                               \
  } while (0)

extern Plant plant;
extern Daemon controller;
extern Saved saved;

// The main hall, and what it was last told.
extern PlantRoom *const hall;
extern const preheater_RoomInstruction *const told;

// Starts the daemon in `building`, with nothing learned.
void begin_in(Plant building);

// The same, in the hall with light walls.
void begin(double mean_outside);

// Every test ends by checking that the boiler came to no harm, and that all its oil was charged.
void end(void);

// The daemon keeps what it saves, but not its bookings.
void restart(void);

void run_until(long seconds);
double litres_burned(void);

preheater_Rates rates_of(int room);
bool has_rates(int room, preheater_Rates before);

preheater_Booking booking(int room, long start, long length, double temperature);

// Books the main hall at 19 degrees from nine until eleven today, and returns when that starts.
long book_yoga(void);

// Runs seven days of yoga.
void learn_for_a_week(void);

// The hall with light walls, but for these figures in its main hall.
Plant plant_with_hall(double mean_outside, double power, double leak, double air_to_walls, double walls_to_air);

// Each drawn test begins with this, so that it draws the same on every machine and in any order. Its
// limits were set on those draws, and some have no slack, so another seed may well fail them.
void draw_from(uint64_t seed);

long random_below(long limit);
double random_between(double low, double high);

#endif
