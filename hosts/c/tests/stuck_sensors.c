// A room's sensor, or the outside one, that goes on giving one reading.
#include "../testing/diary.h"

// After two weeks of learning, the main hall's sensor sticks, and the hall stands empty at -2.
static void stick_sensor_until_flagged(Plant building, double reading) {
  Diary diary = stone_diary(5);
  diary.plant = building;
  diary.last_day = 14;
  begin_diary(&diary);
  run_until(14 * DAY);

  plant.mean_outside = -2;
  hall->is_sensor_stuck = true;
  hall->stuck_reading = reading;
  hall->warmest = hall->air;
  run_until(14 * DAY + 12 * HOUR + 10 * MINUTE);
  EXPECT(told->has_sensor_fault);
}

static void sensor_that_sticks_warm_does_not_freeze_the_light_hall(void) {
  stick_sensor_until_flagged(plant_new(5), 20);
  run_until(18 * DAY);
  hall->coldest = hall->air;
  run_until(21 * DAY);
  EXPECT(hall->coldest > 4);
  end();
}

static void sensor_that_sticks_cold_does_not_roast_the_stone_hall(void) {
  stick_sensor_until_flagged(plant_new_stone(5), 0);
  run_until(21 * DAY);
  EXPECT(hall->warmest <= 27);
  end();
}

// After a fortnight's bookings, the mean falls to -2, and the outside sensor sticks at 10.
static Diary stick_outside_sensor_until_flagged(int last_day, bool is_sensor_dead) {
  Diary diary = daily_diary(plant_new(5), 10, 12, 19, last_day);
  begin_diary(&diary);
  follow_until(&diary, 14 * DAY);
  EXPECT(!controller.has_outside_fault);

  plant.mean_outside = -2;
  plant.is_outside_stuck = true;
  plant.stuck_outside = 10;
  hall->is_sensor_dead = is_sensor_dead;
  follow_until(&diary, 14 * DAY + 12 * HOUR + 10 * MINUTE);
  EXPECT(controller.has_outside_fault);
  return diary;
}

static void outside_sensor_that_sticks_does_not_leave_bookings_cold(void) {
  Diary diary = stick_outside_sensor_until_flagged(21, false);
  for (int day = 16; day <= 21; day++) {
    follow_until(&diary, first_start_on(&diary, day));
    EXPECT(hall->air >= 18);
  }
  end();
}

static void outside_sensor_that_sticks_does_not_freeze_a_room_without_its_own(void) {
  stick_outside_sensor_until_flagged(14, true);
  run_until(18 * DAY);
  hall->coldest = hall->air;
  run_until(21 * DAY);
  EXPECT(hall->coldest > 4);
  end();
}

int main(void) {
  sensor_that_sticks_warm_does_not_freeze_the_light_hall();
  sensor_that_sticks_cold_does_not_roast_the_stone_hall();
  outside_sensor_that_sticks_does_not_leave_bookings_cold();
  outside_sensor_that_sticks_does_not_freeze_a_room_without_its_own();
}
