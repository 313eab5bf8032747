// Doors that are left open, and doors that are in regular use.
#include "../testing/diary.h"

static void open_door_pauses_heat_and_teaches_nothing(bool has_switch) {
  begin(5);
  learn_for_a_week();
  long start = book_yoga();
  run_until(start - HOUR);

  preheater_Rates before = rates_of(MAIN_HALL);
  *(has_switch ? &hall->is_door_open : &hall->is_fire_exit_open) = true;
  run_until(plant.seconds + 15 * MINUTE);
  EXPECT(told->condition == (has_switch ? preheater_Condition_door_left_open : preheater_Condition_draught));
  EXPECT(!plant.boiler_relay);

  run_until(start + 8 * HOUR);
  EXPECT(has_rates(MAIN_HALL, before));
  end();
}

// The door is opened, and left so, at an hour of the toddlers' preheat or of the cooling after it.
static void open_door_teaches_the_stone_hall_nothing(bool has_switch, int hour) {
  Diary diary = daily_diary(plant_new_stone(5), 10, 12, 21, 8);
  diary.first_day = 1;
  begin_diary(&diary);
  follow_until(&diary, 7 * DAY + hour * HOUR);

  *(has_switch ? &hall->is_door_open : &hall->is_fire_exit_open) = true;

  // An unreported door may let in a measurement that was finished before it opened.
  if (!has_switch) run_until(plant.seconds + 20 * MINUTE);
  preheater_Rates before = rates_of(MAIN_HALL);
  run_until(plant.seconds + 8 * HOUR);
  EXPECT(has_rates(MAIN_HALL, before));
  end();
}

// A door with a switch is open for half an hour on each day of the third week.
static void any_hall_pauses_for_a_door_and_learns_nothing(int hall_count) {
  draw_from(0x538ec5babca7296a);
  int heated_at_first = 0;
  for (int i = 0; i < hall_count; i++) {
    Diary diary = draw_weekly_diary(i);
    diary.last_day = 21;
    begin_diary(&diary);
    for (int day = 15; day <= 21; day++) {
      int room = follow_until_drawn_time(&diary, day, day % 2 == 0);
      const preheater_RoomInstruction *said = &controller.told[room];
      preheater_Rates before = rates_of(room);

      // A restart begins the grace again.
      plant.rooms[room].is_door_open = true;
      for (int minute = 0, known_for = 0; minute < 30; minute++) {
        known_for = is_restart_due(&diary) ? 1 : known_for + 1;
        pass_minute(&diary);
        if (known_for <= 5) EXPECT(said->condition != preheater_Condition_door_left_open);
        if (known_for == 5) heated_at_first += said->wants_heat && said->goal > 5;
        if (known_for > 6) EXPECT(!said->wants_heat || said->goal == 5);
        if (known_for > 10) EXPECT(said->condition == preheater_Condition_door_left_open);
      }

      plant.rooms[room].is_door_open = false;
      EXPECT(has_rates(room, before));
      for (int minute = 0; minute < 30; minute++) {
        pass_minute(&diary);
        EXPECT(said->condition == preheater_Condition_fine || said->condition == preheater_Condition_just_cold);
      }
    }
    end();
  }
  EXPECT(heated_at_first > hall_count);
}

// Classes change over at regular times, and each opens the door for 10 seconds.
static void room_is_warm_on_arrival_with_its_door_in_use(Plant building, int hour, int door_hour, long door_every) {
  Diary diary = daily_diary(building, hour, hour + 2, 19, 35);
  diary.first_day = 1;
  diary.door_hour = door_hour;
  diary.door_every = door_every;
  diary.door_for = 10;
  begin_diary(&diary);
  for (int day = 15; day <= 35; day++) {
    follow_until(&diary, first_start_on(&diary, day));
    EXPECT(hall->air >= 18);
  }
  end();
}

// The door is open for up to 30 seconds in each 10 to 90 minutes. The third and fourth weeks are judged.
static void any_room_is_warm_on_arrival_with_its_door_in_use(int hall_count) {
  draw_from(1);
  int faults = 0;
  for (int i = 0; i < hall_count; i++) {
    Diary diary = draw_daily_diary(i);
    diary.classes[0] = draw_daily_class(16, 21);
    diary.last_day = 28;
    diary.door_hour = 6 + random_below(3);
    diary.door_every = (2 + random_below(17)) * 5 * MINUTE;
    diary.door_for = 1 + random_below(30);
    begin_diary(&diary);

    double worst = 0;
    for (int day = 15; day <= 28; day++) worst = fmax(worst, needless_shortfall_on(&diary, day, diary.classes[0].temperature));
    if (worst > 1) {
      printf("Hall %d was needlessly %.2f degrees short with its door in use.\n", i, worst);
      faults++;
    }
    end();
  }
  EXPECT(faults == 0);
}

int main(void) {
  open_door_pauses_heat_and_teaches_nothing(true);
  open_door_pauses_heat_and_teaches_nothing(false);
  for (int hour = 3; hour <= 15; hour++) {
    open_door_teaches_the_stone_hall_nothing(true, hour);
    open_door_teaches_the_stone_hall_nothing(false, hour);
  }
  any_hall_pauses_for_a_door_and_learns_nothing(50);
  room_is_warm_on_arrival_with_its_door_in_use(plant_with_hall(0, 7, 0.18, 0.5, 0.2), 10, 7, 30 * MINUTE);
  room_is_warm_on_arrival_with_its_door_in_use(plant_with_hall(3, 3, 0.06, 0.5, 0.15), 18, 8, 30 * MINUTE);
  room_is_warm_on_arrival_with_its_door_in_use(plant_with_hall(0, 5, 0.1, 0.6, 0.15), 10, 7, HOUR);
  any_room_is_warm_on_arrival_with_its_door_in_use(100);
}
