// Rooms whose rates are out of date, since their radiators have weakened or their rates were saved long ago.
#include <string.h>
#include "../testing/diary.h"

// In mild weather its preheat takes under an hour, and runs straight into the booking.
static void quick_room_is_learned_again_when_its_radiators_weaken(void) {
  begin(12);
  hall->power = 12;
  for (int week = 0; week < 2; week++) learn_for_a_week();
  hall->power = 6;
  for (int week = 0; week < 2; week++) learn_for_a_week();

  run_until(book_yoga());
  EXPECT(hall->air > 18);
  end();
}

// The main hall is booked each morning, and its radiators may be far stronger than in the other drawn
// halls. They lose half their heat after two weeks, and the eighth week is judged. In every other
// pair of halls, people come in by the door up to a quarter of an hour early.
static void any_room_is_warm_on_arrival_again_after_its_radiators_weaken(int hall_count) {
  draw_from(0x4a673df9768d9740);
  int faults = 0;
  for (int i = 0; i < hall_count; i++) {
    Plant building = draw_weekly_diary(i).plant;
    building.mean_outside = random_between(5, 14);
    building.rooms[MAIN_HALL].power = random_between(5, 20);
    double wanted = (double)(16 + random_below(6)), worst_shortfall = 0;
    long early = (1 + random_below(15)) * MINUTE;
    Diary diary = daily_diary(building, 9, 11, wanted, 56);
    diary.first_day = 1;
    begin_diary(&diary);

    for (int day = 1; day <= 56; day++) {
      if (day == 15) hall->power /= 2;
      long start = first_start_on(&diary, day);
      follow_until(&diary, start - 8 * HOUR);
      double due = day < 50 ? -INFINITY : fmin(wanted, warmest_possible(&diary, MAIN_HALL, start));
      follow_until(&diary, start - early);
      hall->is_door_open = i / 2 % 2;
      follow_until(&diary, plant.seconds + 20);
      hall->is_door_open = false;
      follow_until(&diary, start);
      worst_shortfall = fmax(worst_shortfall, due - hall->air);
      follow_until(&diary, day * DAY);
    }

    if (worst_shortfall > 1) {
      printf("Hall %d was still needlessly %.2f degrees short.\n", i, worst_shortfall);
      faults++;
    }
    end();
  }
  EXPECT(faults == 0);
}

// These were learned in the stone hall by a library that had no soak, and were saved as bytes.
static void rates_without_a_soak_are_still_usable(void) {
  const struct {
    double warming, cooling;
    uint8_t warming_samples, cooling_samples;
  } old[ROOM_COUNT] = {{1.67, 0.023, 20, 20}, {3.03, 0.017, 20, 20}};

  memset(&saved, 0, sizeof saved);
  for (int i = 0; i < ROOM_COUNT; i++) memcpy(&saved.rates[i], &old[i], sizeof old[i]);

  Diary diary = stone_diary(5);
  EXPECT(daemon_start(&controller, &diary.plant, &saved));
  preheater_Rates read = rates_of(MAIN_HALL);
  EXPECT(read.warming == 1.67 && read.cooling == 0.023 && read.soak == 0);
  EXPECT(read.warming_samples == 20 && read.cooling_samples == 20 && read.soak_samples == 0);
  daemon_stop(&controller, NULL);

  diary.saved = &saved;
  Outcome outcome = judge_month(diary);
  EXPECT(outcome.worst_shortfall <= 1 && !had_draught(outcome));
}

int main(void) {
  quick_room_is_learned_again_when_its_radiators_weaken();
  any_room_is_warm_on_arrival_again_after_its_radiators_weaken(40);
  rates_without_a_soak_are_still_usable();
}
