#include "diary.h"

Diary stone_diary(double mean_outside) {
  return (Diary){
      .plant = plant_new_stone(mean_outside),
      .classes = {{1, MAIN_HALL, 10, 12, 21}, {2, SIDE_ROOM, 19, 21, 20}, {3, MAIN_HALL, 10, 12, 21},
                  {4, SIDE_ROOM, 14, 16, 20}, {5, MAIN_HALL, 19, 21, 19}},
      .last_day = 28,
  };
}

Diary daily_diary(Plant building, int from_hour, int to_hour, double temperature, int last_day) {
  return (Diary){
      .plant = building,
      .classes = {{DAILY, MAIN_HALL, from_hour, to_hour, temperature}},
      .first_day = 2,
      .last_day = last_day,
      .is_given_day_by_day = true,
  };
}

Diary draw_weekly_diary(int number) {
  Diary diary = {.plant = plant_new(random_between(0, 12)), .last_day = 28};
  diary.plant.seed = number;
  for (int i = 0; i < ROOM_COUNT; i++) {
    PlantRoom *room = &diary.plant.rooms[i];
    room->power = random_between(3, 9);
    room->leak = random_between(0.04, 0.18);
    room->air_to_walls = random_between(0.05, 0.6);
    room->walls_to_air = random_between(0.03, 0.2);
    room->radiator_lag = (int)random_between(5 * MINUTE, 25 * MINUTE);
    room->waver = number % 2 ? 0.2 : 0;
  }

  int class_count = 6 + (int)random_below(MOST_CLASSES - 5);
  for (int i = 0; i < class_count; i++) {
    int day = 1 + (int)random_below(7);
    int hour = 8 + (int)random_below(13);
    diary.classes[i] = (Class){day, i % ROOM_COUNT, hour, hour + 2, (double)(14 + random_below(8))};
  }

  diary.restarts = random_below(2);
  if (diary.restarts) diary.restarts_at = random_below(24 * 60) * MINUTE;
  return diary;
}

Diary draw_daily_diary(int number) {
  Plant building = draw_weekly_diary(number).plant;
  if (number / 2 % 2) building.rooms[MAIN_HALL].air_to_walls = random_between(0.4, 0.6);
  return (Diary){.plant = building, .first_day = 2, .is_given_day_by_day = true, .restarts = number % 3 == 0};
}

Class draw_daily_class(int coolest, int warmest) {
  int hour = 9 + (int)random_below(11);
  return (Class){DAILY, MAIN_HALL, hour, hour + 2, (double)(coolest + random_below(warmest - coolest + 1))};
}

static long start_on(Class class, int day) { return (day - 1L) * DAY + class.from_hour * HOUR; }
long first_start_on(const Diary *diary, int day) { return start_on(diary->classes[0], day); }

int list_bookings(const Diary *diary, int first_day, int last_day, preheater_Booking bookings[MOST_BOOKINGS]) {
  int count = 0;
  for (int day = first_day; day <= last_day; day++) {
    if (day < diary->first_day || day > diary->last_day) continue;

    for (int i = 0; i < MOST_CLASSES; i++) {
      Class class = diary->classes[i];
      if (!class.to_hour || (class.day != DAILY && class.day % 7 != day % 7)) continue;
      if (diary->warm_every && day % diary->warm_every == 0) class.temperature = diary->warm_temperature;

      EXPECT(count < MOST_BOOKINGS);
      long length = (class.to_hour - class.from_hour) * HOUR;
      bookings[count++] = booking(class.room, start_on(class, day), length, class.temperature);
    }
  }
  return count;
}

static void give_bookings(const Diary *diary) {
  preheater_Booking bookings[MOST_BOOKINGS];
  int today = (int)(plant.seconds / DAY) + 1;
  int count = diary->is_given_day_by_day ? list_bookings(diary, today, today, bookings)
                                         : list_bookings(diary, 1, diary->last_day, bookings);
  EXPECT(daemon_set_bookings(&controller, bookings, count));
}

// A door that the diary doesn't use is left for the test to open.
static void use_doors(const Diary *diary, Plant *building) {
  PlantRoom *room = &building->rooms[MAIN_HALL];
  if (diary->door_for) {
    long time = building->seconds % DAY, from = diary->door_hour * HOUR;
    room->is_door_open = from <= time && time < 22 * HOUR && (time - from) % diary->door_every < diary->door_for;
  }

  if (diary->fire_exit_at) {
    long since = building->seconds - diary->fire_exit_at;
    room->is_fire_exit_open = 0 <= since && since < 30 * MINUTE;
  }
}

void begin_diary(const Diary *diary) {
  plant = diary->plant;
  EXPECT(daemon_start(&controller, &plant, diary->saved));
  give_bookings(diary);
}

bool is_restart_due(const Diary *diary) { return diary->restarts && plant.seconds % DAY == diary->restarts_at; }

void follow_until(const Diary *diary, long seconds) {
  while (plant.seconds < seconds) {
    if (is_restart_due(diary)) restart();
    if (is_restart_due(diary) || (diary->is_given_day_by_day && plant.seconds % DAY == 0)) give_bookings(diary);
    use_doors(diary, &plant);

    // Only the door changes between one minute and the next.
    long next = diary->door_for ? plant.seconds + 1 : (plant.seconds / MINUTE + 1) * MINUTE;
    run_until(next < seconds ? next : seconds);
  }
}

void pass_minute(const Diary *diary) { follow_until(diary, plant.seconds + MINUTE); }

double warmest_possible(const Diary *diary, int room, long until) {
  Plant trial = plant;
  trial.boiler_relay = trial.rooms[room].valve_relay = true;
  while (trial.seconds < until) {
    use_doors(diary, &trial);
    plant_pass_second(&trial);
  }
  return trial.rooms[room].air;
}

double needless_shortfall_on(const Diary *diary, int day, double wanted) {
  long start = first_start_on(diary, day);
  follow_until(diary, start - 8 * HOUR);
  double due = fmin(wanted, warmest_possible(diary, MAIN_HALL, start));
  follow_until(diary, start);
  return due - hall->air;
}

int follow_until_drawn_time(const Diary *diary, int day, bool prefers_booking) {
  int room = (int)random_below(ROOM_COUNT);
  long time = (day - 1L) * DAY + random_below(23 * 60) * MINUTE;

  preheater_Booking bookings[MOST_BOOKINGS];
  int count = prefers_booking ? list_bookings(diary, day, day, bookings) : 0;
  for (int i = 0; i < count; i++) {
    room = (int)bookings[i].room;
    time = bookings[i].start / micros(1) + random_below(120) * MINUTE;
  }

  follow_until(diary, time);
  return room;
}

Outcome judge_month(Diary diary) {
  preheater_Booking judged[MOST_BOOKINGS];
  int count = list_bookings(&diary, 15, 28, judged);
  begin_diary(&diary);

  Outcome outcome = {0};
  long fired_learning = 0;
  double possible[MOST_BOOKINGS] = {0};
  for (long now = 0; now < 28 * DAY; now += MINUTE) {
    if (now == 14 * DAY) fired_learning = plant.seconds_fired;
    for (int i = 0; i < count; i++) {
      if (judged[i].start == micros(now + 8 * HOUR)) possible[i] = warmest_possible(&diary, judged[i].room, now + 8 * HOUR);
      if (judged[i].start != micros(now)) continue;

      const PlantRoom *room = &plant.rooms[judged[i].room];
      outcome.arrivals++;
      outcome.worst_shortfall = fmax(outcome.worst_shortfall, judged[i].temperature - room->air);

      // A restart rests the boiler, and there's no time to make up for that just before a booking.
      double due = fmin(judged[i].temperature, possible[i]);
      if (diary.restarts && (now - diary.restarts_at) % DAY < HOUR) due -= room->power * 10 * MINUTE / HOUR;
      outcome.worst_needless_shortfall = fmax(outcome.worst_needless_shortfall, due - room->air);
    }

    pass_minute(&diary);
    for (int i = 0; i < ROOM_COUNT; i++) {
      bool is_draught = controller.told[i].condition == preheater_Condition_draught;
      if (is_draught && !outcome.first_draught_at[i]) outcome.first_draught_at[i] = plant.seconds;
    }
  }

  outcome.hours_fired = (double)(plant.seconds_fired - fired_learning) / HOUR;
  end();
  return outcome;
}

bool had_draught(Outcome outcome) { return outcome.first_draught_at[MAIN_HALL] || outcome.first_draught_at[SIDE_ROOM]; }
