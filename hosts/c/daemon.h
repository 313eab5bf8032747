// The part of a daemon that talks to the library. To run a real hall, replace the plant.
#ifndef DAEMON_H
#define DAEMON_H
#include "plant.h"
#include "preheater.h"

typedef struct {
  Plant *plant;
  preheater_Hall hall;
  long wake_at;
  preheater_Reading reported[ROOM_COUNT];
  preheater_RoomInstruction told[ROOM_COUNT];
  preheater_Oil oil;
  bool has_outside_fault;
} Daemon;

enum { MOST_HIRERS = 10000 };

// What's carried over a restart. With all but the rates left at zero, as for ones that were saved
// before oil was counted, the accounts are empty and the level is unknown.
typedef struct {
  preheater_Rates rates[ROOM_COUNT];
  preheater_F64OrNone level;
  double frost[ROOM_COUNT];
  size_t hirer_count;
  preheater_HirerAccount hirers[MOST_HIRERS];
} Saved;

// `saved` is from an earlier run, or is NULL. Returns false if any of it is refused.
bool daemon_start(Daemon *daemon, Plant *plant, const Saved *saved);

// Runs until the plant's clock reaches `seconds`.
void daemon_run_until(Daemon *daemon, long seconds);

// Returns false, and keeps the old bookings, if one is refused.
bool daemon_set_bookings(Daemon *daemon, const preheater_Booking *bookings, size_t count);

// Call this after a dip or a delivery. Returns false, and keeps the old level, if it's refused.
bool daemon_set_level(Daemon *daemon, double litres);

// Switches the boiler off, and fills in `saved` unless that's NULL.
void daemon_stop(Daemon *daemon, Saved *saved);

// The library counts time in microseconds.
static inline int64_t micros(long seconds) { return (int64_t)seconds * 1000000; }

#endif
