// Runs the simulated hall through weeks of bookings, restarts and doors. Days count from 1.
#ifndef DIARY_H
#define DIARY_H
#include "harness.h"

enum { DAILY, MOST_CLASSES = 12 };

// A booking that's repeated on a day of each week, or else DAILY. One that's left at zero isn't booked.
typedef struct {
  int day, room, from_hour, to_hour;
  double temperature;
} Class;

// A hall, and how it's used. A field that's left at zero does nothing.
typedef struct {
  Plant plant;
  const Saved *saved;  // What the daemon starts with.

  Class classes[MOST_CLASSES];
  int first_day, last_day;
  bool is_given_day_by_day;  // The daemon gets each day's bookings at midnight, and not all of them at once.

  // Every so many days, the classes ask for this in place of their usual temperature.
  int warm_every;
  double warm_temperature;

  bool restarts;
  long restarts_at;  // The time of day, in whole minutes.

  // The main hall's door is open for the first `door_for` seconds of each `door_every`, from `door_hour`
  // until 22:00. Its fire exit is opened once, for half an hour.
  long door_hour, door_every, door_for;
  long fire_exit_at;
} Diary;

// Four weeks of five classes in the stone hall.
Diary stone_diary(double mean_outside);

// One class in the main hall on each day from the second to `last_day`.
Diary daily_diary(Plant building, int from_hour, int to_hour, double temperature, int last_day);

// Draws anything from a timber hall to one that's heavier than the stone one, with its weather and four
// weeks of classes. Half of them have cheap thermometers, and half restart each day, at any time.
Diary draw_weekly_diary(int number);

// Draws such a hall with no classes yet, whose days are given one by one. Half of them have heavy walls,
// whose rates are the hardest to learn, and a third restart each midnight.
Diary draw_daily_diary(int number);

// Draws two hours in the main hall that start from 9:00 to 19:00, at a whole number of degrees.
Class draw_daily_class(int coolest, int warmest);

void begin_diary(const Diary *diary);
void follow_until(const Diary *diary, long seconds);
void pass_minute(const Diary *diary);
bool is_restart_due(const Diary *diary);

// Returns when the diary's first class starts on `day`.
long first_start_on(const Diary *diary, int day);

// Fills in the bookings of those days, and returns how many there are.
enum { MOST_BOOKINGS = 4 * MOST_CLASSES };
int list_bookings(const Diary *diary, int first_day, int last_day, preheater_Booking bookings[MOST_BOOKINGS]);

// Returns how warm a room would be if its heat were full on from now until `until`, with the same doors.
double warmest_possible(const Diary *diary, int room, long until);

// Runs until the day's first class starts in the main hall. Returns how far short it is of `wanted`, or of
// what the longest preheat could have reached, if that's less.
double needless_shortfall_on(const Diary *diary, int day, double wanted);

// Runs until a drawn minute on `day`, which is during a booking if there is one and `prefers_booking`.
// Returns the room that's booked then, or else any room.
int follow_until_drawn_time(const Diary *diary, int day, bool prefers_booking);

typedef struct {
  int arrivals;
  double worst_shortfall, hours_fired;
  double worst_needless_shortfall;    // This leaves out what the longest preheat couldn't have made up.
  long first_draught_at[ROOM_COUNT];  // This is 0 for a room that had none.
} Outcome;

// Runs a whole test of four weeks. The first two are for learning, and only their draughts are judged.
Outcome judge_month(Diary diary);

bool had_draught(Outcome outcome);

#endif
