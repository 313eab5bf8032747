// Runs the library against the simulated hall, and judges it by what happens there.
#include <string.h>
#include "testing/diary.h"

static void room_is_warm_on_time_and_not_long_before(double outside, double power) {
  begin(outside);
  hall->power = power;
  learn_for_a_week();

  long start = book_yoga();
  run_until(start - 90 * MINUTE);
  EXPECT(hall->air < 18.9);
  run_until(start);
  EXPECT(hall->air > 18);
  end();
}

// In mild weather its preheat takes under an hour, and runs straight into the booking.
static void quick_room_is_learned_again_when_its_radiators_weaken(void) {
  begin(12);
  hall->power = 12;
  for (int week = 0; week < 2; week++) learn_for_a_week();
  hall->power = 6;
  for (int week = 0; week < 2; week++) learn_for_a_week();

  run_until(book_yoga());
  EXPECT(hall->air > 18);
  end();
}

static void empty_hall_is_kept_from_frost(bool is_sensor_dead) {
  begin(-6);
  hall->is_sensor_dead = is_sensor_dead;
  run_until(14 * DAY);
  EXPECT(told->has_sensor_fault == is_sensor_dead);
  for (int i = 0; i < ROOM_COUNT; i++) EXPECT(plant.rooms[i].coldest > 4);
  end();
}

static void ten_years_of_bookings_at_once(void) {
  enum { COUNT = 10 * 365 * 4 };
  static preheater_Booking decade[COUNT];
  for (long i = 0; i < COUNT; i++) decade[COUNT - 1 - i] = booking(i % ROOM_COUNT, 9 * HOUR + i * 6 * HOUR, HOUR, 19);

  begin(5);
  EXPECT(daemon_set_bookings(&controller, decade, COUNT));
  run_until(DAY + 9 * HOUR);
  EXPECT(hall->air > 18);
  end();
}

static void stone_hall_is_warm_on_arrival(bool restarts) {
  Diary diary = stone_diary(5);
  diary.restarts = restarts;
  diary.restarts_at = 23 * HOUR;
  Outcome outcome = judge_month(diary);
  EXPECT(outcome.arrivals == 10 && outcome.worst_shortfall <= 1);
}

// The longest preheat for every booking would take 57 hours.
static void stone_hall_is_warm_without_the_longest_preheat(void) {
  Outcome outcome = judge_month(stone_diary(10));
  EXPECT(outcome.arrivals == 10 && outcome.worst_shortfall <= 1);
  EXPECT(outcome.hours_fired <= 52);
}

// These were learned in the stone hall by a library that had no soak, and were saved as bytes.
static void rates_without_a_soak_are_still_usable(void) {
  const struct {
    double warming, cooling;
    uint8_t warming_samples, cooling_samples;
  } old[ROOM_COUNT] = {{1.67, 0.023, 20, 20}, {3.03, 0.017, 20, 20}};

  memset(&saved, 0, sizeof saved);
  for (int i = 0; i < ROOM_COUNT; i++) memcpy(&saved.rates[i], &old[i], sizeof old[i]);

  Diary diary = stone_diary(5);
  EXPECT(daemon_start(&controller, &diary.plant, &saved));
  preheater_Rates read = rates_of(MAIN_HALL);
  EXPECT(read.warming == 1.67 && read.cooling == 0.023 && read.soak == 0);
  EXPECT(read.warming_samples == 20 && read.cooling_samples == 20 && read.soak_samples == 0);
  daemon_stop(&controller, NULL);

  diary.saved = &saved;
  Outcome outcome = judge_month(diary);
  EXPECT(outcome.worst_shortfall <= 1 && !had_draught(outcome));
}

static void stone_hall_is_kept_from_frost_without_its_sensor(void) {
  begin_in(plant_new_stone(-4));
  learn_for_a_week();
  hall->is_sensor_dead = true;
  run_until(40 * DAY);
  EXPECT(hall->coldest > 4 && hall->air < 15);
  end();
}

// The daemon comes back after a long power cut, and can't tell how cold the room has become.
static void frozen_hall_is_thawed_without_its_sensor(bool is_stone) {
  begin_in(is_stone ? plant_new_stone(5) : plant_new(5));
  learn_for_a_week();

  daemon_stop(&controller, &saved);
  plant.mean_outside = hall->air = hall->walls = -3;
  hall->is_sensor_dead = true;
  EXPECT(daemon_start(&controller, &plant, &saved));
  run_until(plant.seconds + 2 * HOUR);
  hall->coldest = hall->air;
  run_until(plant.seconds + 4 * DAY);
  EXPECT(hall->coldest > 0 && hall->air > 4);
  end();
}

// Each restart forgets how warm the room is, while its walls keep the heat from the day before.
static void bookings_do_not_roast_a_room_without_its_sensor(void) {
  Diary diary = stone_diary(5);
  diary.restarts = true;
  diary.restarts_at = 2 * HOUR;
  PlantRoom *room = &diary.plant.rooms[MAIN_HALL];
  room->power = 8.9;
  room->radiator_lag = 16 * MINUTE;
  room->leak = 0.05;
  room->air_to_walls = 0.45;
  room->walls_to_air = 0.11;
  begin_diary(&diary);
  follow_until(&diary, 14 * DAY);

  hall->is_sensor_dead = true;
  hall->coldest = hall->warmest = hall->air;
  follow_until(&diary, 28 * DAY);
  EXPECT(hall->coldest > 4 && hall->warmest < 30);
  end();
}

static void any_shut_hall_is_warm_on_arrival_and_has_no_draught(int hall_count) {
  draw_from(0x941b7b48310a06db);
  int faults = 0;
  for (int i = 0; i < hall_count; i++) {
    Outcome outcome = judge_month(draw_weekly_diary(i));
    if (outcome.worst_needless_shortfall > 1) {
      printf("Hall %d was needlessly %.2f degrees short.\n", i, outcome.worst_needless_shortfall);
      faults++;
    }

    if (had_draught(outcome)) {
      printf("Hall %d was told of a draught.\n", i);
      faults++;
    }
  }
  EXPECT(faults == 0);
}

// After two weeks of learning, both sensors die and the hall stands empty for two weeks of frost.
static void any_hall_is_kept_from_frost_without_its_sensors(int hall_count) {
  draw_from(0xec53385c35613869);
  int faults = 0, warm_rooms = 0;
  for (int i = 0; i < hall_count; i++) {
    Diary diary = draw_weekly_diary(i);
    diary.last_day = 14;
    begin_diary(&diary);
    follow_until(&diary, 14 * DAY);

    plant.mean_outside = -3;
    for (int j = 0; j < ROOM_COUNT; j++) {
      plant.rooms[j].is_sensor_dead = true;
      plant.rooms[j].coldest = plant.rooms[j].air;
    }

    follow_until(&diary, 28 * DAY);
    for (int j = 0; j < ROOM_COUNT; j++) {
      const PlantRoom *room = &plant.rooms[j];
      warm_rooms += room->air > 16;
      if (room->coldest > 4 && room->air < 33) continue;
      printf("Hall %d fell to %.2f degrees, and ended at %.2f.\n", i, room->coldest, room->air);
      faults++;
    }
    end();
  }
  EXPECT(faults == 0);
  EXPECT(warm_rooms <= hall_count * ROOM_COUNT / 5);
}

// As before, but the main hall's door then stands open for a day, in weather from -3 to 3. A weak
// radiator can't keep up with that, so the room is judged by whether it's being given heat.
static void any_room_without_its_sensor_is_heated_with_its_door_open(int hall_count) {
  draw_from(0x71f3842952f1906d);
  int faults = 0;
  for (int i = 0; i < hall_count; i++) {
    Diary diary = draw_weekly_diary(i);
    diary.last_day = 14;
    begin_diary(&diary);
    follow_until(&diary, 14 * DAY);

    plant.mean_outside = random_between(-3, 3);
    hall->is_sensor_dead = true;

    int minutes_left_cold = 0;
    while (plant.seconds < 19 * DAY) {
      hall->is_door_open = plant.seconds / DAY == 16;
      pass_minute(&diary);
      minutes_left_cold += hall->air <= 4 && !told->wants_heat;
    }

    if (minutes_left_cold) {
      printf("Hall %d was left cold for %d minutes.\n", i, minutes_left_cold);
      faults++;
    }
    end();
  }
  EXPECT(faults == 0);
}

// The main hall is booked each morning, and its radiators may be far stronger than in the other drawn
// halls. They lose half their heat after two weeks, and the eighth week is judged. In every other
// pair of halls, people come in by the door up to a quarter of an hour early.
static void any_room_is_warm_on_arrival_again_after_its_radiators_weaken(int hall_count) {
  draw_from(0x4a673df9768d9740);
  int faults = 0;
  for (int i = 0; i < hall_count; i++) {
    Plant building = draw_weekly_diary(i).plant;
    building.mean_outside = random_between(5, 14);
    building.rooms[MAIN_HALL].power = random_between(5, 20);
    double wanted = (double)(16 + random_below(6)), worst_shortfall = 0;
    long early = (1 + random_below(15)) * MINUTE;
    Diary diary = daily_diary(building, 9, 11, wanted, 56);
    diary.first_day = 1;
    begin_diary(&diary);

    for (int day = 1; day <= 56; day++) {
      if (day == 15) hall->power /= 2;
      long start = first_start_on(&diary, day);
      follow_until(&diary, start - 8 * HOUR);
      double due = day < 50 ? -INFINITY : fmin(wanted, warmest_possible(&diary, MAIN_HALL, start));
      follow_until(&diary, start - early);
      hall->is_door_open = i / 2 % 2;
      follow_until(&diary, plant.seconds + 20);
      hall->is_door_open = false;
      follow_until(&diary, start);
      worst_shortfall = fmax(worst_shortfall, due - hall->air);
      follow_until(&diary, day * DAY);
    }

    if (worst_shortfall > 1) {
      printf("Hall %d was still needlessly %.2f degrees short.\n", i, worst_shortfall);
      faults++;
    }
    end();
  }
  EXPECT(faults == 0);
}

// The toddlers come once in four weeks of badminton. The longest preheat would reach 20.7.
static void warm_booking_is_warm_in_a_room_that_is_usually_cool(bool restarts) {
  Diary diary = daily_diary(plant_with_hall(9, 5, 0.13, 0.55, 0.1), 10, 12, 14, 84);
  diary.restarts = restarts;
  diary.warm_every = 28;
  diary.warm_temperature = 21;
  begin_diary(&diary);
  follow_until(&diary, 14 * DAY);
  long fired_learning = plant.seconds_fired;
  for (int day = 28; day <= 84; day += 28) {
    follow_until(&diary, first_start_on(&diary, day));
    EXPECT(hall->air >= 19.7);
  }

  follow_until(&diary, 84 * DAY);
  EXPECT(plant.seconds_fired - fired_learning <= 165 * HOUR);
  end();
}

// Its sensor dies at 22:00 on the last day, and it then stands empty for a fortnight with no restarts.
static void lose_sensor_after(const Diary *diary, double mean_outside) {
  begin_diary(diary);
  follow_until(diary, diary->last_day * DAY - 2 * HOUR);

  plant.mean_outside = mean_outside;
  hall->is_sensor_dead = true;
  hall->coldest = hall->warmest = hall->air;
  run_until(plant.seconds + 14 * DAY);
  end();
}

static void room_booked_twice_a_day_is_kept_from_frost_without_its_sensor(int last_day, bool restarts) {
  Diary diary = daily_diary(plant_with_hall(3, 5, 0.15, 0.55, 0.05), 9, 12, 16, last_day);
  diary.classes[1] = (Class){DAILY, MAIN_HALL, 18, 20, 21};
  diary.restarts = restarts;
  lose_sensor_after(&diary, -3);
  EXPECT(hall->coldest > 4 && hall->warmest < 30);
}

static void room_booked_all_day_is_kept_from_frost_without_its_sensor(double power, double mean_outside) {
  Diary diary = daily_diary(plant_with_hall(3, power, 0.15, 0.55, 0.05), 9, 21, 19, 70);
  lose_sensor_after(&diary, mean_outside);
  EXPECT(hall->coldest > 4 && hall->warmest < 30);
}

// A room that's booked each day at 12 to 16 is asked for 19 to 22 after two to five weeks, and again after as long.
static void any_room_is_warm_for_a_booking_that_is_warmer_than_usual(int hall_count) {
  draw_from(0xee568e6385cb37d2);
  int faults = 0;
  for (int i = 0; i < hall_count; i++) {
    Diary diary = draw_daily_diary(i);
    diary.classes[0] = draw_daily_class(12, 16);
    diary.warm_every = 15 + (int)random_below(21);
    diary.warm_temperature = (double)(19 + random_below(4));
    diary.last_day = 2 * diary.warm_every;
    begin_diary(&diary);

    double first = needless_shortfall_on(&diary, diary.warm_every, diary.warm_temperature);
    double second = needless_shortfall_on(&diary, diary.last_day, diary.warm_temperature);
    if (first > 1 || second > 1) {
      printf("Hall %d was needlessly %.2f and %.2f degrees short for its warm bookings.\n", i, first, second);
      faults++;
    }
    end();
  }
  EXPECT(faults == 0);
}

// A room is booked once a day, all day or twice a day, for two to twelve weeks, and then loses its sensor at -3.
// Half of them are leaky, since it's those that freeze if the leak is misjudged.
static void any_busy_room_is_kept_from_frost_without_its_sensor(int hall_count) {
  draw_from(0xd4ef6344b6e51bad);
  int faults = 0;
  for (int i = 0; i < hall_count; i++) {
    Diary diary = draw_daily_diary(i);
    if (i % 8 >= 4) diary.plant.rooms[MAIN_HALL].leak = random_between(0.12, 0.18);
    diary.last_day = 14 + (int)random_below(71);
    diary.classes[0] = draw_daily_class(14, 21);
    long diary_kind = random_below(4);
    if (diary_kind == 1) diary.classes[0] = (Class){DAILY, MAIN_HALL, 9, 21, diary.classes[0].temperature};
    if (diary_kind >= 2) {
      diary.classes[1] = (Class){DAILY, MAIN_HALL, 18, 20, (double)(19 + random_below(3))};
      diary.classes[0] = (Class){DAILY, MAIN_HALL, 9, 12, diary.classes[0].temperature};
    }

    lose_sensor_after(&diary, -3);
    if (hall->coldest > 4 && hall->air < 33) continue;
    printf("Busy hall %d fell to %.2f degrees, and ended at %.2f.\n", i, hall->coldest, hall->air);
    faults++;
  }
  EXPECT(faults == 0);
}

static void run_drawn_tests(void) {
  any_shut_hall_is_warm_on_arrival_and_has_no_draught(100);
  any_hall_is_kept_from_frost_without_its_sensors(100);
  any_room_without_its_sensor_is_heated_with_its_door_open(50);
  any_room_is_warm_on_arrival_again_after_its_radiators_weaken(40);
}

static void run_routine_tests(void) {
  any_room_is_warm_for_a_booking_that_is_warmer_than_usual(60);
  any_busy_room_is_kept_from_frost_without_its_sensor(80);
}

static void run_set_tests(void) {
  for (int outside = 0; outside <= 12; outside += 4) {
    room_is_warm_on_time_and_not_long_before(outside, 4.5);
    room_is_warm_on_time_and_not_long_before(outside, 12);
  }
  quick_room_is_learned_again_when_its_radiators_weaken();
  empty_hall_is_kept_from_frost(false);
  empty_hall_is_kept_from_frost(true);
  ten_years_of_bookings_at_once();
  stone_hall_is_warm_on_arrival(false);
  stone_hall_is_warm_on_arrival(true);
  stone_hall_is_warm_without_the_longest_preheat();
  rates_without_a_soak_are_still_usable();
  stone_hall_is_kept_from_frost_without_its_sensor();
  frozen_hall_is_thawed_without_its_sensor(false);
  frozen_hall_is_thawed_without_its_sensor(true);
  bookings_do_not_roast_a_room_without_its_sensor();
  warm_booking_is_warm_in_a_room_that_is_usually_cool(false);
  warm_booking_is_warm_in_a_room_that_is_usually_cool(true);
  room_booked_twice_a_day_is_kept_from_frost_without_its_sensor(70, false);
  room_booked_twice_a_day_is_kept_from_frost_without_its_sensor(14, false);
  room_booked_twice_a_day_is_kept_from_frost_without_its_sensor(70, true);
  room_booked_all_day_is_kept_from_frost_without_its_sensor(5, -3);
  room_booked_all_day_is_kept_from_frost_without_its_sensor(4, -6);
}

// Given the word `drawn`, it runs the tests on drawn halls, and given `routines`, those on halls with drawn
// routines. Otherwise it runs the rest.
int main(int argc, char **argv) {
  if (argc > 1 && strcmp(argv[1], "drawn") == 0) {
    run_drawn_tests();
  } else if (argc > 1 && strcmp(argv[1], "routines") == 0) {
    run_routine_tests();
  } else {
    run_set_tests();
  }
  puts("The C tests passed.");
}
