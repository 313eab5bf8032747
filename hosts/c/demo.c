// Runs a simulated hall for a week in January, and prints what happened on the last day and the
// week's statement.
#include <stdio.h>
#include <string.h>
#include "daemon.h"

enum { DAYS = 7 };

// Each class has a hirer of its own, whose number is its place in this list.
static const struct {
  const char *name;
  int room;
  long start, end;
  double temperature;
} classes[] = {
    {"yoga", MAIN_HALL, 9 * HOUR, 10 * HOUR, 19},
    {"toddlers", MAIN_HALL, 10 * HOUR + 45 * MINUTE, 12 * HOUR, 21},
    {"badminton", MAIN_HALL, 19 * HOUR, 21 * HOUR, 14},
    {"committee", SIDE_ROOM, 19 * HOUR + 30 * MINUTE, 20 * HOUR + 30 * MINUTE, 20},
};
enum { CLASS_COUNT = sizeof classes / sizeof *classes };

static const char *const room_names[] = {[MAIN_HALL] = "main hall", [SIDE_ROOM] = "side room"};

static const char *describe(const preheater_RoomInstruction *told) {
  if (told->condition == preheater_Condition_door_left_open) return "door left open, heat paused";
  if (told->condition == preheater_Condition_draught) return "draught, so check the fire exits";

  switch (told->purpose) {
    case preheater_Purpose_preheating: return "preheating";
    case preheater_Purpose_booked: return "booked";
    case preheater_Purpose_holding: return "holding until the next booking";
    case preheater_Purpose_coasting: return "coasting";
    default: return "frost protection only";
  }
}

static void book_day(Daemon *daemon, long midnight) {
  preheater_Booking bookings[CLASS_COUNT];
  for (int i = 0; i < CLASS_COUNT; i++) {
    bookings[i] = (preheater_Booking){
        .room = classes[i].room,
        .start = micros(midnight + classes[i].start),
        .end = micros(midnight + classes[i].end),
        .temperature = classes[i].temperature,
        .hirer = i,
    };
  }

  if (!daemon_set_bookings(daemon, bookings, CLASS_COUNT)) fputs("The bookings were refused.\n", stderr);
}

static void print_event(const Plant *plant, long time, int room) {
  printf("%02ld:%02ld  %s  %4.1f C  ", time / HOUR, time % HOUR / MINUTE, room_names[room], plant->rooms[room].air);
}

static void narrate_day(Daemon *daemon, long midnight) {
  Plant *plant = daemon->plant;
  const char *said[ROOM_COUNT] = {"", ""};
  for (long time = 0; time < DAY; time += MINUTE) {
    // The pushchairs hold the front door open, and later somebody props the fire exit.
    plant->rooms[MAIN_HALL].is_door_open = time >= 11 * HOUR && time < 11 * HOUR + 8 * MINUTE;
    plant->rooms[MAIN_HALL].is_fire_exit_open = time >= 20 * HOUR && time < 20 * HOUR + 15 * MINUTE;
    daemon_run_until(daemon, midnight + time + 1);

    for (int room = 0; room < ROOM_COUNT; room++) {
      const char *state = describe(&daemon->told[room]);
      if (strcmp(state, said[room]) == 0) continue;
      said[room] = state;
      print_event(plant, time, room);
      printf("%s", state);
      for (int i = 0; i < CLASS_COUNT; i++) {
        if (classes[i].room != room || classes[i].start != time) continue;
        printf(" for %s, at %.0f C", classes[i].name, classes[i].temperature);
      }
      putchar('\n');
    }
  }
}

static void print_statement(const Daemon *daemon) {
  preheater_Statement statement = preheater_Hall_statement(&daemon->hall);
  puts("\nThe week's oil, in litres:");
  for (size_t i = 0; i < statement.hirers.size; i++) {
    preheater_HirerAccount account = statement.hirers.data[i];
    printf("%7.2f  hirer %d, %s\n", account.litres, (int)account.hirer, classes[account.hirer].name);
  }

  for (int room = 0; room < ROOM_COUNT; room++) printf("%7.2f  frost, %s\n", statement.frost.data[room], room_names[room]);
  if (statement.level.is_some) printf("%7.2f  left in the tank\n", statement.level.value);
  if (daemon->oil == preheater_Oil_to_be_ordered) puts("It's time to order oil.");
  if (daemon->oil == preheater_Oil_on_reserve) puts("The tank is on reserve, so no booking is being heated.");
  putchar('\n');
  preheater_drop_Statement(&statement);
}

int main(void) {
  Plant plant = plant_new(5);
  Daemon daemon;
  if (!daemon_start(&daemon, &plant, NULL) || !daemon_set_level(&daemon, 600)) return 1;

  for (long day = 0; day < DAYS - 1; day++) {
    book_day(&daemon, day * DAY);
    daemon_run_until(&daemon, (day + 1) * DAY);
  }

  long fired_before = plant.seconds_fired;
  book_day(&daemon, plant.seconds);
  narrate_day(&daemon, plant.seconds);
  printf("\nThe boiler ran for %.1f hours.\n", (double)(plant.seconds_fired - fired_before) / HOUR);
  print_statement(&daemon);

  static Saved saved;
  daemon_stop(&daemon, &saved);
  const preheater_Rates *rates = saved.rates;
  for (int room = 0; room < ROOM_COUNT; room++) {
    printf("The %s gains %.1f C an hour, less up to %.1f for its walls, and loses %.0f%% of its lead over the outside.\n",
           room_names[room], rates[room].warming, rates[room].soak, rates[room].cooling * 100);
  }
}
