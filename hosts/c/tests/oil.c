// The oil that a hall burns, its accounts and its reserve.
#include "../testing/harness.h"

static void empty_hall_burns_nothing_in_spring(void) {
  begin(10);
  run_until(7 * DAY);
  EXPECT(plant.seconds_fired == 0);
  end();
}

static void coasting_burns_less_than_staying_warm(void) {
  long burned[2];
  for (int has_gap = 0; has_gap <= 1; has_gap++) {
    begin(5);
    learn_for_a_week();
    long start = book_yoga(), before = plant.seconds_fired;
    preheater_Booking day[] = {
        booking(MAIN_HALL, start, has_gap ? HOUR : 7 * HOUR, 19),
        booking(MAIN_HALL, start + 7 * HOUR, HOUR, 19),
    };
    EXPECT(daemon_set_bookings(&controller, day, 2));
    run_until(start + 7 * HOUR);
    EXPECT(hall->air > 18);
    burned[has_gap] = plant.seconds_fired - before;
    end();
  }
  EXPECT(burned[1] < burned[0] - 20 * MINUTE);
}

static void accounts_and_level_survive_a_restart_while_the_boiler_fires(void) {
  begin(10);
  EXPECT(daemon_set_level(&controller, 1000) && !daemon_set_level(&controller, NAN));
  for (int hirer = 8; hirer >= 7; hirer--) {
    preheater_Booking class = booking(MAIN_HALL, plant.seconds, 2 * HOUR, 20);
    class.hirer = hirer;
    EXPECT(daemon_set_bookings(&controller, &class, 1));
    run_until(plant.seconds + 30 * MINUTE + 36);
    EXPECT(plant.boiler_relay && controller.oil == preheater_Oil_enough);
    restart();
  }

  end();
  EXPECT(saved.hirer_count == 2 && saved.hirers[0].hirer == 7 && saved.hirers[1].hirer == 8);
  EXPECT(saved.hirers[0].litres == 1.03 && saved.hirers[1].litres == 1.03);
  EXPECT(saved.level.is_some && fabs(saved.level.value - 997.94) < 1e-9);

  saved.hirers[1].hirer = 7;
  EXPECT(!daemon_start(&controller, &plant, &saved));
}

static void every_hirer_survives_a_restart(void) {
  begin(10);
  end();
  saved.hirer_count = MOST_HIRERS;
  for (int i = 0; i < MOST_HIRERS; i++) saved.hirers[MOST_HIRERS - 1 - i] = (preheater_HirerAccount){.hirer = i, .litres = i + 1};

  EXPECT(daemon_start(&controller, &plant, &saved));
  daemon_stop(&controller, &saved);
  EXPECT(saved.hirer_count == MOST_HIRERS && !saved.level.is_some);
  for (int i = 0; i < MOST_HIRERS; i++) EXPECT(saved.hirers[i].hirer == i && saved.hirers[i].litres == i + 1);
}

// The daemon restarts each night, and the tank turns out to hold more than was thought.
static void reserve_is_kept_for_frost_until_a_delivery(void) {
  begin(0);
  EXPECT(daemon_set_level(&controller, 110));
  for (int day = 0; day < 14; day++) {
    run_until(book_yoga() + 15 * HOUR);
    EXPECT(controller.oil == preheater_Oil_on_reserve);
    restart();
  }

  EXPECT(saved.hirer_count == 1 && saved.hirers[0].litres <= 10.05);
  EXPECT(saved.level.is_some && saved.level.value == 0 && litres_burned() > 120);
  for (int i = 0; i < ROOM_COUNT; i++) EXPECT(plant.rooms[i].coldest > 4);

  EXPECT(daemon_set_level(&controller, 1000));
  run_until(book_yoga());
  EXPECT(hall->air > 18);
  end();
}

int main(void) {
  empty_hall_burns_nothing_in_spring();
  coasting_burns_less_than_staying_warm();
  accounts_and_level_survive_a_restart_while_the_boiler_fires();
  every_hirer_survives_a_restart();
  reserve_is_kept_for_frost_until_a_delivery();
}
