// Frost protection, above all in a room whose sensor is dead, which must be neither frozen nor roasted.
#include "../testing/diary.h"

static void empty_hall_is_kept_from_frost(bool is_sensor_dead) {
  begin(-6);
  hall->is_sensor_dead = is_sensor_dead;
  run_until(14 * DAY);
  EXPECT(told->has_sensor_fault == is_sensor_dead);
  for (int i = 0; i < ROOM_COUNT; i++) EXPECT(plant.rooms[i].coldest > 4);
  end();
}

static void stone_hall_is_kept_from_frost_without_its_sensor(void) {
  begin_in(plant_new_stone(-4));
  learn_for_a_week();
  hall->is_sensor_dead = true;
  run_until(40 * DAY);
  EXPECT(hall->coldest > 4 && hall->air < 15);
  end();
}

// The daemon comes back after a long power cut, and can't tell how cold the room has become.
static void frozen_hall_is_thawed_without_its_sensor(bool is_stone) {
  begin_in(is_stone ? plant_new_stone(5) : plant_new(5));
  learn_for_a_week();

  daemon_stop(&controller, &saved);
  plant.mean_outside = hall->air = hall->walls = -3;
  hall->is_sensor_dead = true;
  EXPECT(daemon_start(&controller, &plant, &saved));
  run_until(plant.seconds + 2 * HOUR);
  hall->coldest = hall->air;
  run_until(plant.seconds + 4 * DAY);
  EXPECT(hall->coldest > 0 && hall->air > 4);
  end();
}

// Each restart forgets how warm the room is, while its walls keep the heat from the day before.
static void bookings_do_not_roast_a_room_without_its_sensor(void) {
  Diary diary = stone_diary(5);
  diary.restarts = true;
  diary.restarts_at = 2 * HOUR;
  PlantRoom *room = &diary.plant.rooms[MAIN_HALL];
  room->power = 8.9;
  room->radiator_lag = 16 * MINUTE;
  room->leak = 0.05;
  room->air_to_walls = 0.45;
  room->walls_to_air = 0.11;
  begin_diary(&diary);
  follow_until(&diary, 14 * DAY);

  hall->is_sensor_dead = true;
  hall->coldest = hall->warmest = hall->air;
  follow_until(&diary, 28 * DAY);
  EXPECT(hall->coldest > 4 && hall->warmest < 30);
  end();
}

// After two weeks of learning, both sensors die and the hall stands empty for two weeks of frost.
static void any_hall_is_kept_from_frost_without_its_sensors(int hall_count) {
  draw_from(0xec53385c35613869);
  int faults = 0, warm_rooms = 0;
  for (int i = 0; i < hall_count; i++) {
    Diary diary = draw_weekly_diary(i);
    diary.last_day = 14;
    begin_diary(&diary);
    follow_until(&diary, 14 * DAY);

    plant.mean_outside = -3;
    for (int j = 0; j < ROOM_COUNT; j++) {
      plant.rooms[j].is_sensor_dead = true;
      plant.rooms[j].coldest = plant.rooms[j].air;
    }

    follow_until(&diary, 28 * DAY);
    for (int j = 0; j < ROOM_COUNT; j++) {
      const PlantRoom *room = &plant.rooms[j];
      warm_rooms += room->air > 16;
      if (room->coldest > 4 && room->air < 33) continue;
      printf("Hall %d fell to %.2f degrees, and ended at %.2f.\n", i, room->coldest, room->air);
      faults++;
    }
    end();
  }
  EXPECT(faults == 0);
  EXPECT(warm_rooms <= hall_count * ROOM_COUNT / 5);
}

// As before, but the main hall's door then stands open for a day, in weather from -3 to 3. A weak
// radiator can't keep up with that, so the room is judged by whether it's being given heat.
static void any_room_without_its_sensor_is_heated_with_its_door_open(int hall_count) {
  draw_from(0x71f3842952f1906d);
  int faults = 0;
  for (int i = 0; i < hall_count; i++) {
    Diary diary = draw_weekly_diary(i);
    diary.last_day = 14;
    begin_diary(&diary);
    follow_until(&diary, 14 * DAY);

    plant.mean_outside = random_between(-3, 3);
    hall->is_sensor_dead = true;

    int minutes_left_cold = 0;
    while (plant.seconds < 19 * DAY) {
      hall->is_door_open = plant.seconds / DAY == 16;
      pass_minute(&diary);
      minutes_left_cold += hall->air <= 4 && !told->wants_heat;
    }

    if (minutes_left_cold) {
      printf("Hall %d was left cold for %d minutes.\n", i, minutes_left_cold);
      faults++;
    }
    end();
  }
  EXPECT(faults == 0);
}

// Its sensor dies at 22:00 on the last day, and it then stands empty for a fortnight with no restarts.
static void lose_sensor_after(const Diary *diary, double mean_outside) {
  begin_diary(diary);
  follow_until(diary, diary->last_day * DAY - 2 * HOUR);

  plant.mean_outside = mean_outside;
  hall->is_sensor_dead = true;
  hall->coldest = hall->warmest = hall->air;
  run_until(plant.seconds + 14 * DAY);
  end();
}

static void room_booked_twice_a_day_is_kept_from_frost_without_its_sensor(int last_day, bool restarts) {
  Diary diary = daily_diary(plant_with_hall(3, 5, 0.15, 0.55, 0.05), 9, 12, 16, last_day);
  diary.classes[1] = (Class){DAILY, MAIN_HALL, 18, 20, 21};
  diary.restarts = restarts;
  lose_sensor_after(&diary, -3);
  EXPECT(hall->coldest > 4 && hall->warmest < 30);
}

static void room_booked_all_day_is_kept_from_frost_without_its_sensor(double power, double mean_outside) {
  Diary diary = daily_diary(plant_with_hall(3, power, 0.15, 0.55, 0.05), 9, 21, 19, 70);
  lose_sensor_after(&diary, mean_outside);
  EXPECT(hall->coldest > 4 && hall->warmest < 30);
}

// A room is booked once a day, all day or twice a day, for two to twelve weeks, and then loses its sensor at -3.
// Half of them are leaky, since it's those that freeze if the leak is misjudged.
static void any_busy_room_is_kept_from_frost_without_its_sensor(int hall_count) {
  draw_from(0xd4ef6344b6e51bad);
  int faults = 0;
  for (int i = 0; i < hall_count; i++) {
    Diary diary = draw_daily_diary(i);
    if (i % 8 >= 4) diary.plant.rooms[MAIN_HALL].leak = random_between(0.12, 0.18);
    diary.last_day = 14 + (int)random_below(71);
    diary.classes[0] = draw_daily_class(14, 21);
    long diary_kind = random_below(4);
    if (diary_kind == 1) diary.classes[0] = (Class){DAILY, MAIN_HALL, 9, 21, diary.classes[0].temperature};
    if (diary_kind >= 2) {
      diary.classes[1] = (Class){DAILY, MAIN_HALL, 18, 20, (double)(19 + random_below(3))};
      diary.classes[0] = (Class){DAILY, MAIN_HALL, 9, 12, diary.classes[0].temperature};
    }

    lose_sensor_after(&diary, -3);
    if (hall->coldest > 4 && hall->air < 33) continue;
    printf("Busy hall %d fell to %.2f degrees, and ended at %.2f.\n", i, hall->coldest, hall->air);
    faults++;
  }
  EXPECT(faults == 0);
}

int main(void) {
  empty_hall_is_kept_from_frost(false);
  empty_hall_is_kept_from_frost(true);
  stone_hall_is_kept_from_frost_without_its_sensor();
  frozen_hall_is_thawed_without_its_sensor(false);
  frozen_hall_is_thawed_without_its_sensor(true);
  bookings_do_not_roast_a_room_without_its_sensor();
  any_hall_is_kept_from_frost_without_its_sensors(100);
  any_room_without_its_sensor_is_heated_with_its_door_open(50);
  room_booked_twice_a_day_is_kept_from_frost_without_its_sensor(70, false);
  room_booked_twice_a_day_is_kept_from_frost_without_its_sensor(14, false);
  room_booked_twice_a_day_is_kept_from_frost_without_its_sensor(70, true);
  room_booked_all_day_is_kept_from_frost_without_its_sensor(5, -3);
  room_booked_all_day_is_kept_from_frost_without_its_sensor(4, -6);
  any_busy_room_is_kept_from_frost_without_its_sensor(80);
}
