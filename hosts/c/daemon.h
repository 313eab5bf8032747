// The part of a daemon that talks to the library. To run a real hall, replace the plant.
#ifndef DAEMON_H
#define DAEMON_H
#include "plant.h"
#include "preheater.h"

typedef struct {
  Plant *plant;
  preheater_Hall hall;
  long wake_at;
  preheater_Reading reported[ROOM_COUNT];
  preheater_RoomInstruction told[ROOM_COUNT];
} Daemon;

// `saved` has each room's rates from an earlier run, or is NULL. Returns false if they're refused.
bool daemon_start(Daemon *daemon, Plant *plant, const preheater_Rates *saved);

// Runs until the plant's clock reaches `seconds`.
void daemon_run_until(Daemon *daemon, long seconds);

// Returns false, and keeps the old bookings, if one is refused.
bool daemon_set_bookings(Daemon *daemon, const preheater_Booking *bookings, size_t count);

// Switches the boiler off, and writes each room's rates to `saved` unless that's NULL.
void daemon_stop(Daemon *daemon, preheater_Rates *saved);

// The library counts time in microseconds.
static inline int64_t micros(long seconds) { return (int64_t)seconds * 1000000; }

#endif
