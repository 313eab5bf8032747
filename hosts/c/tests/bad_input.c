// Bad bookings, and times that are too far from zero.
#include "../testing/harness.h"

static const int64_t TIME_LIMIT = INT64_C(1) << 59;

static void bad_booking_is_refused(void) {
  begin(10);
  preheater_Booking slip = booking(MAIN_HALL, HOUR, HOUR, 190);
  EXPECT(!daemon_set_bookings(&controller, &slip, 1));
  end();
}

// Whatever times a booking holds, its list is taken or refused whole, and the hall is still heated for yoga.
static void any_times_in_a_booking_are_taken_or_refused(int room) {
  const int64_t year = micros(365L * DAY);
  const struct {
    int64_t time;
    bool is_allowed;
  } times[] = {
      {INT64_MIN, false}, {-TIME_LIMIT - 1, false}, {-TIME_LIMIT, true}, {-1, true}, {0, true},
      {micros(HOUR), true}, {57 * year, true}, {8030 * year, true}, {TIME_LIMIT, true},
      {TIME_LIMIT + 1, false}, {57 * year * 1000, false}, {INT64_MAX, false},
  };

  enum { COUNT = sizeof times / sizeof *times };
  for (int from = 0; from < COUNT; from++) {
    for (int to = 0; to < COUNT; to++) {
      begin(10);
      long start = book_yoga();
      preheater_Booking list[] = {
          booking(SIDE_ROOM, start, HOUR, 19),
          {.room = room, .start = times[from].time, .end = times[to].time, .temperature = 12},
          booking(MAIN_HALL, start, 2 * HOUR, 19),
      };
      bool is_sound = times[from].is_allowed && times[to].is_allowed && from < to;
      preheater_NothingOrBadBooking set = preheater_Hall_set_bookings(&controller.hall, (preheater_BookingSlice){list, 3});
      EXPECT((set.kind == preheater_NothingOrBadBooking_ok) == is_sound);
      if (!is_sound) EXPECT(set.failed.index == 1 && set.failed.fault == preheater_BookingFault_bad_times);
      EXPECT(daemon_set_bookings(&controller, list, 3) == is_sound);

      run_until(start);
      EXPECT(hall->air > 18 && told->goal == 19);
      EXPECT(controller.told[SIDE_ROOM].goal == (is_sound ? 19 : 5));
      end();
    }
  }
}

// Reports one room that reads 15, and checks its purpose and its goal. Returns how soon it asks to be woken.
static preheater_Duration expect_plan(preheater_Hall *small, preheater_Moment now, preheater_Duration uptime,
                                      preheater_Purpose purpose, double goal) {
  preheater_Reading room = {.temperature = {.is_some = true, .value = 15}, .is_valve_open = true};
  preheater_Report report = {.now = now, .uptime = uptime, .outside = {.is_some = true, .value = 10}, .rooms = {&room, 1}};
  preheater_InstructionsOrBadReport answer = preheater_Hall_step(small, &report);
  EXPECT(answer.kind == preheater_InstructionsOrBadReport_ok);
  EXPECT(answer.ok.rooms.data[0].purpose == purpose && answer.ok.rooms.data[0].goal == goal);

  preheater_Duration wake_in = answer.ok.wake_in;
  preheater_drop_Instructions(&answer.ok);
  return wake_in;
}

static void booking_may_last_until_the_latest_time(void) {
  EXPECT(preheater_latest_time == TIME_LIMIT);
  preheater_Settings settings = preheater_Settings_typical();
  preheater_Rates unlearned = preheater_Rates_unlearned();
  preheater_HallOrBadSetup made = preheater_Hall_new(&settings, (preheater_RatesSlice){&unlearned, 1});
  EXPECT(made.kind == preheater_HallOrBadSetup_ok);

  preheater_Booking endless = {.room = 0, .start = 0, .end = preheater_latest_time, .temperature = 12};
  EXPECT(preheater_Hall_set_bookings(&made.ok, (preheater_BookingSlice){&endless, 1}).kind == preheater_NothingOrBadBooking_ok);
  EXPECT(expect_plan(&made.ok, preheater_latest_time - 1, 0, preheater_Purpose_booked, 12) == 1);
  expect_plan(&made.ok, preheater_latest_time, 1, preheater_Purpose_frost_protection, 5);
  preheater_drop_Hall(&made.ok);
}

static bool are_settings_taken(preheater_Settings settings) {
  preheater_Rates unlearned = preheater_Rates_unlearned();
  preheater_HallOrBadSetup made = preheater_Hall_new(&settings, (preheater_RatesSlice){&unlearned, 1});
  if (made.kind == preheater_HallOrBadSetup_ok) {
    preheater_drop_Hall(&made.ok);
    return true;
  }

  EXPECT(made.failed.kind == preheater_BadSetup_bad_settings);
  return false;
}

static void huge_time_is_a_bad_setting(int64_t time) {
  preheater_Settings settings;
  preheater_Duration *times[] = {&settings.minimum_rest, &settings.overrun, &settings.valve_travel,
                                 &settings.door_grace, &settings.longest_preheat, &settings.shortest_run};
  for (size_t i = 0; i < sizeof times / sizeof *times; i++) {
    settings = preheater_Settings_typical();
    *times[i] = time;
    EXPECT(!are_settings_taken(settings));
  }

  settings = preheater_Settings_typical();
  settings.door_grace = TIME_LIMIT;
  EXPECT(are_settings_taken(settings));
}

// Reports frosty rooms with open valves. Returns whether the boiler is to fire, or else -1 and the reason.
static int report_frost(preheater_Moment now, preheater_Duration uptime, size_t room_count, preheater_BadReport *reason) {
  preheater_Reading frosty = {.temperature = {.is_some = true, .value = 2}, .is_valve_open = true};
  preheater_Reading rooms[ROOM_COUNT] = {frosty, frosty};
  preheater_Report report = {.now = now, .uptime = uptime, .rooms = {rooms, room_count}};
  preheater_InstructionsOrBadReport answer = preheater_Hall_step(&controller.hall, &report);
  if (answer.kind != preheater_InstructionsOrBadReport_ok) {
    *reason = answer.failed;
    return -1;
  }

  bool fires = answer.ok.fire_boiler;
  preheater_drop_Instructions(&answer.ok);
  return fires;
}

static void huge_time_is_a_bad_report(int64_t now, int64_t uptime) {
  const int64_t minute = micros(MINUTE);
  preheater_BadReport reason;
  begin(10);
  EXPECT(report_frost(0, 0, ROOM_COUNT, &reason) == 0 && report_frost(0, 10 * minute, ROOM_COUNT, &reason) == 1);
  EXPECT(report_frost(now, uptime, ROOM_COUNT, &reason) == -1);
  EXPECT(reason == preheater_BadReport_bad_time);

  EXPECT(report_frost(0, 12 * minute, ROOM_COUNT, &reason) == 0 && report_frost(0, 22 * minute - 1, ROOM_COUNT, &reason) == 0);
  EXPECT(report_frost(0, 22 * minute, ROOM_COUNT, &reason) == 1);
  EXPECT(report_frost(now, uptime, 1, &reason) == -1 && reason == preheater_BadReport_wrong_room_count);

  // The plant never fired, so this also checks that no oil was counted.
  end();
}

static void huge_time_is_refused_in_settings_and_reports(int64_t time) {
  huge_time_is_a_bad_setting(time);
  huge_time_is_a_bad_report(time, micros(11 * MINUTE));
  huge_time_is_a_bad_report(0, time);
}

int main(void) {
  bad_booking_is_refused();
  for (int room = 0; room < ROOM_COUNT; room++) any_times_in_a_booking_are_taken_or_refused(room);
  booking_may_last_until_the_latest_time();
  huge_time_is_refused_in_settings_and_reports(INT64_MAX);
  huge_time_is_refused_in_settings_and_reports(INT64_MIN);
  huge_time_is_refused_in_settings_and_reports(TIME_LIMIT + 1);
  huge_time_is_refused_in_settings_and_reports(-TIME_LIMIT - 1);
}
