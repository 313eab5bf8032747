// Whether a room is warm when its booking starts.
#include "../testing/diary.h"

static void room_is_warm_on_time_and_not_long_before(double outside, double power) {
  begin(outside);
  hall->power = power;
  learn_for_a_week();

  long start = book_yoga();
  run_until(start - 90 * MINUTE);
  EXPECT(hall->air < 18.9);
  run_until(start);
  EXPECT(hall->air > 18);
  end();
}

static void ten_years_of_bookings_at_once(void) {
  enum { COUNT = 10 * 365 * 4 };
  static preheater_Booking decade[COUNT];
  for (long i = 0; i < COUNT; i++) decade[COUNT - 1 - i] = booking(i % ROOM_COUNT, 9 * HOUR + i * 6 * HOUR, HOUR, 19);

  begin(5);
  EXPECT(daemon_set_bookings(&controller, decade, COUNT));
  run_until(DAY + 9 * HOUR);
  EXPECT(hall->air > 18);
  end();
}

static void stone_hall_is_warm_on_arrival(bool restarts) {
  Diary diary = stone_diary(5);
  diary.restarts = restarts;
  diary.restarts_at = 23 * HOUR;
  Outcome outcome = judge_month(diary);
  EXPECT(outcome.arrivals == 10 && outcome.worst_shortfall <= 1);
}

// The longest preheat for every booking would take 57 hours.
static void stone_hall_is_warm_without_the_longest_preheat(void) {
  Outcome outcome = judge_month(stone_diary(10));
  EXPECT(outcome.arrivals == 10 && outcome.worst_shortfall <= 1);
  EXPECT(outcome.hours_fired <= 52);
}

static void any_shut_hall_is_warm_on_arrival_and_has_no_draught(int hall_count) {
  draw_from(0x941b7b48310a06db);
  int faults = 0;
  for (int i = 0; i < hall_count; i++) {
    Outcome outcome = judge_month(draw_weekly_diary(i));
    if (outcome.worst_needless_shortfall > 1) {
      printf("Hall %d was needlessly %.2f degrees short.\n", i, outcome.worst_needless_shortfall);
      faults++;
    }

    if (had_draught(outcome)) {
      printf("Hall %d was told of a draught.\n", i);
      faults++;
    }
  }
  EXPECT(faults == 0);
}

// The toddlers come once in four weeks of badminton. The longest preheat would reach 20.7.
static void warm_booking_is_warm_in_a_room_that_is_usually_cool(bool restarts) {
  Diary diary = daily_diary(plant_with_hall(9, 5, 0.13, 0.55, 0.1), 10, 12, 14, 84);
  diary.restarts = restarts;
  diary.warm_every = 28;
  diary.warm_temperature = 21;
  begin_diary(&diary);
  follow_until(&diary, 14 * DAY);
  long fired_learning = plant.seconds_fired;
  for (int day = 28; day <= 84; day += 28) {
    follow_until(&diary, first_start_on(&diary, day));
    EXPECT(hall->air >= 19.7);
  }

  follow_until(&diary, 84 * DAY);
  EXPECT(plant.seconds_fired - fired_learning <= 165 * HOUR);
  end();
}

// A room that's booked each day at 12 to 16 is asked for 19 to 22 after two to five weeks, and again after as long.
static void any_room_is_warm_for_a_booking_that_is_warmer_than_usual(int hall_count) {
  draw_from(0xee568e6385cb37d2);
  int faults = 0;
  for (int i = 0; i < hall_count; i++) {
    Diary diary = draw_daily_diary(i);
    diary.classes[0] = draw_daily_class(12, 16);
    diary.warm_every = 15 + (int)random_below(21);
    diary.warm_temperature = (double)(19 + random_below(4));
    diary.last_day = 2 * diary.warm_every;
    begin_diary(&diary);

    double first = needless_shortfall_on(&diary, diary.warm_every, diary.warm_temperature);
    double second = needless_shortfall_on(&diary, diary.last_day, diary.warm_temperature);
    if (first > 1 || second > 1) {
      printf("Hall %d was needlessly %.2f and %.2f degrees short for its warm bookings.\n", i, first, second);
      faults++;
    }
    end();
  }
  EXPECT(faults == 0);
}

int main(void) {
  for (int outside = 0; outside <= 12; outside += 4) {
    room_is_warm_on_time_and_not_long_before(outside, 4.5);
    room_is_warm_on_time_and_not_long_before(outside, 12);
  }
  ten_years_of_bookings_at_once();
  stone_hall_is_warm_on_arrival(false);
  stone_hall_is_warm_on_arrival(true);
  stone_hall_is_warm_without_the_longest_preheat();
  any_shut_hall_is_warm_on_arrival_and_has_no_draught(100);
  warm_booking_is_warm_in_a_room_that_is_usually_cool(false);
  warm_booking_is_warm_in_a_room_that_is_usually_cool(true);
  any_room_is_warm_for_a_booking_that_is_warmer_than_usual(60);
}
