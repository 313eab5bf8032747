// Telling an open door that has no switch from a cold morning.
#include "../testing/diary.h"

static void cold_morning_is_not_a_door(void) {
  begin(8);
  learn_for_a_week();
  plant.mean_outside = -8;

  long start = book_yoga();
  while (plant.seconds < start + 6 * HOUR) {
    run_until(plant.seconds + MINUTE);
    EXPECT(told->condition != preheater_Condition_draught);
    if (plant.seconds == start - 4 * HOUR) EXPECT(told->condition == preheater_Condition_just_cold && plant.boiler_relay);
  }
  end();
}

static void empty_tank_is_not_a_door(void) {
  begin(0);
  learn_for_a_week();
  long start = book_yoga();
  run_until(start);

  plant.is_out_of_oil = true;
  while (plant.seconds < start + 110 * MINUTE) {
    run_until(plant.seconds + MINUTE);
    EXPECT(told->condition != preheater_Condition_draught);
  }
  EXPECT(told->condition == preheater_Condition_just_cold);
  end();
}

static void shut_stone_hall_has_no_draught(double outside, double waver, int seed) {
  Diary diary = stone_diary(outside);
  diary.plant.seed = seed;
  for (int i = 0; i < ROOM_COUNT; i++) diary.plant.rooms[i].waver = waver;
  EXPECT(!had_draught(judge_month(diary)));
}

static void fire_exit_is_noticed_in_the_stone_hall(void) {
  Diary diary = stone_diary(5);
  diary.fire_exit_at = 21 * DAY + 11 * HOUR;
  long noticed_at = judge_month(diary).first_draught_at[MAIN_HALL];
  EXPECT(noticed_at > diary.fire_exit_at && noticed_at <= diary.fire_exit_at + 15 * MINUTE);
}

// Holds the main hall's air steady from midnight, and at nine, when it's 5 degrees outside, has it
// fall steadily for 20 minutes. A booking keeps the heat on or off, and stops any learning.
static bool is_fall_noticed(bool is_stone, bool is_heated, double fall_in_10_minutes, int delay) {
  begin_in(is_stone ? plant_new_stone(5) : plant_new(5));
  for (int week = 0; week < 3; week++) learn_for_a_week();
  EXPECT(rates_of(MAIN_HALL).soak_samples == 20);

  long falls_at = plant.seconds + 9 * HOUR + delay * MINUTE;
  preheater_Booking all_day = booking(MAIN_HALL, plant.seconds, DAY, is_heated ? 25 : 0);
  EXPECT(daemon_set_bookings(&controller, &all_day, 1));

  bool is_noticed = false;
  while (plant.seconds <= falls_at + 25 * MINUTE) {
    double share = fmin(fmax((double)(plant.seconds - falls_at) / (10 * MINUTE), 0), 2);
    hall->air = (is_heated ? 20 : 10) - share * fall_in_10_minutes;
    run_until(plant.seconds + 1);
    is_noticed |= plant.seconds > falls_at && told->condition == preheater_Condition_draught;
  }
  end();
  return is_noticed;
}

// This is a figure from the table in LIMITS.md.
static void falls_go_unnoticed_up_to(double limit, bool is_stone, bool is_heated) {
  for (int delay = 0; delay < 10; delay += 3) {
    EXPECT(!is_fall_noticed(is_stone, is_heated, limit - 0.15, delay));
    EXPECT(is_fall_noticed(is_stone, is_heated, limit + 0.15, delay));
  }
}

// A door without one is open for half an hour on every other day of the last two weeks. It's judged
// by how far the air really fell in the first 10 minutes.
static void any_hall_notices_a_strong_draught(int hall_count) {
  draw_from(0x89432cfb284513aa);
  int strong = 0, middling = 0, middling_noticed = 0;
  for (int i = 0; i < hall_count; i++) {
    Diary diary = draw_weekly_diary(i);
    begin_diary(&diary);
    for (int day = 15; day <= 28; day += 2) {
      int room = follow_until_drawn_time(&diary, day, true);
      const preheater_RoomInstruction *said = &controller.told[room];
      double air_before = plant.rooms[room].air, fall = 0;
      preheater_Rates when_noticed = {0};
      int noticed_after = 0;

      // A restart forgets the readings before it, and any draught.
      bool has_restarted = false;
      plant.rooms[room].is_fire_exit_open = true;
      for (int minute = 1; minute <= 30; minute++) {
        has_restarted |= is_restart_due(&diary);
        pass_minute(&diary);
        if (minute == 10) fall = air_before - plant.rooms[room].air;
        if (said->condition != preheater_Condition_draught) continue;

        EXPECT(!said->wants_heat || said->goal == 5);
        if (noticed_after) continue;
        noticed_after = minute;
        when_noticed = rates_of(room);
      }

      plant.rooms[room].is_fire_exit_open = false;
      if (has_restarted) continue;
      if (noticed_after) EXPECT(has_rates(room, when_noticed));

      bool is_noticed = noticed_after && noticed_after <= 20;
      if (fall > 2.4) {
        strong++;
        EXPECT(is_noticed);
      } else if (fall > 1.6) {
        middling++;
        middling_noticed += is_noticed;
      }
    }
    end();
  }
  EXPECT(strong >= hall_count / 5 && middling >= hall_count);
  EXPECT(middling_noticed >= 0.85 * middling);
}

int main(void) {
  cold_morning_is_not_a_door();
  empty_tank_is_not_a_door();
  for (int outside = 0; outside <= 10; outside += 5) shut_stone_hall_has_no_draught(outside, 0, 0);
  for (int seed = 0; seed < 10; seed++) shut_stone_hall_has_no_draught(5, 0.2, seed);
  fire_exit_is_noticed_in_the_stone_hall();
  falls_go_unnoticed_up_to(0.8, false, false);
  falls_go_unnoticed_up_to(1.3, false, true);
  falls_go_unnoticed_up_to(0.6, true, false);
  falls_go_unnoticed_up_to(1.4, true, true);
  any_hall_notices_a_strong_draught(100);
}
