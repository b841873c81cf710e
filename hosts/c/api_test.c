// Tests that values cross between C and the library as the header says.
#include <stdio.h>
#include <stdlib.h>
#include "spacing.h"

#define EXPECT(condition) \
  ((condition) ? (void)0 : (printf("FAILED at line %d: %s\n", __LINE__, #condition), exit(1)))

enum { STOP_COUNT = 11 };

// Eleven stops, 100 seconds apart, with a rider every ten seconds at each.
static spacing_Keeper keeper_with(spacing_Rules rules) {
  spacing_Stop stops[STOP_COUNT];
  for (int i = 0; i < STOP_COUNT; i++) {
    stops[i] = (spacing_Stop){.run = 100, .riders_per_hour = 360, .can_hold = true};
  }
  stops[3].turn = (spacing_TurnPointOrNone){true, {.rejoin_at = 7, .seconds = 100}};

  spacing_KeeperOrBadRoute made = spacing_Keeper_new((spacing_StopSlice){stops, STOP_COUNT}, 300, &rules);
  EXPECT(made.kind == spacing_KeeperOrBadRoute_ok);
  return made.ok;
}

static spacing_Keeper plain_keeper(void) { return keeper_with(spacing_Rules_usual()); }

static void start(spacing_Keeper *keeper, int64_t bus, int64_t stop, int64_t time) {
  spacing_Start start = {.bus = bus, .stop = stop, .time = time};
  EXPECT(spacing_Keeper_start_trip(keeper, &start).kind == spacing_NothingOrProblem_ok);
}

static spacing_InstructionOrNone arrive(spacing_Keeper *keeper, int64_t bus, int64_t stop, int64_t time,
                                        spacing_Count count) {
  spacing_Arrival arrival = {.bus = bus, .stop = stop, .time = time, .count = {true, count}};
  spacing_InstructionOrNoneOrProblem answer = spacing_Keeper_arrive(keeper, &arrival);
  EXPECT(answer.kind == spacing_InstructionOrNoneOrProblem_ok);
  return answer.ok;
}

static void test_bad_route(void) {
  spacing_Stop stops[] = {{.run = 100}, {.run = -1}};
  spacing_Rules rules = spacing_Rules_usual();
  spacing_KeeperOrBadRoute made = spacing_Keeper_new((spacing_StopSlice){stops, 1}, 300, &rules);
  EXPECT(made.kind == spacing_KeeperOrBadRoute_failed && made.failed == spacing_BadRoute_too_few_stops);

  // A number outside its range in the header stops the call, which spacing_TRY survives.
  EXPECT(spacing_TRY(NULL, spacing_Keeper_new((spacing_StopSlice){stops, 2}, 300, &rules)) != spacing_RETURNED);
}

static bool is_refused(spacing_Keeper *keeper, spacing_Arrival arrival, spacing_Problem problem) {
  spacing_InstructionOrNoneOrProblem answer = spacing_Keeper_arrive(keeper, &arrival);
  return answer.kind == spacing_InstructionOrNoneOrProblem_failed && answer.failed == problem;
}

static void test_garbled_reports(void) {
  spacing_Keeper keeper = plain_keeper();
  start(&keeper, 7, 0, 0);

  spacing_CountOrNone garbled = {.is_some = true, .value = {.aboard = INT64_MIN}};
  EXPECT(is_refused(&keeper, (spacing_Arrival){.bus = INT64_MIN}, spacing_Problem_unknown_bus));
  EXPECT(is_refused(&keeper, (spacing_Arrival){.bus = 7, .stop = INT64_MAX}, spacing_Problem_unknown_stop));
  EXPECT(is_refused(&keeper, (spacing_Arrival){.bus = 7, .time = INT64_MAX}, spacing_Problem_bad_time));
  EXPECT(is_refused(&keeper, (spacing_Arrival){.bus = 7, .count = garbled}, spacing_Problem_bad_count));
  spacing_drop_Keeper(&keeper);
}

static void test_repeat_from_the_previous_trip(void) {
  spacing_Keeper keeper = plain_keeper();
  start(&keeper, 1, 0, 0);
  arrive(&keeper, 1, 10, 1000, (spacing_Count){0});
  start(&keeper, 1, 0, 1000);

  EXPECT(is_refused(&keeper, (spacing_Arrival){.bus = 1, .stop = 10, .time = 1000}, spacing_Problem_stale_report));
  EXPECT(!arrive(&keeper, 1, 0, 1000, (spacing_Count){0}).is_some);
  spacing_drop_Keeper(&keeper);
}

static void test_hold(void) {
  spacing_Keeper keeper = plain_keeper();
  start(&keeper, 1, 5, 1000);
  start(&keeper, 2, 4, 1000);
  start(&keeper, 3, 0, 1000);

  spacing_InstructionOrNone given = arrive(&keeper, 2, 4, 1000, (spacing_Count){.aboard = 20});
  EXPECT(given.is_some && given.value.bus == 2 && given.value.order.kind == spacing_Order_hold);
  EXPECT(given.value.stop == 4 && given.value.order.hold == 90);
  EXPECT(given.value.saves == 9450 && given.value.delays == 1800);
  spacing_drop_Keeper(&keeper);
}

static void test_rounded_hold(void) {
  spacing_Rules rules = spacing_Rules_usual();
  EXPECT(rules.hold_step == 1);
  rules.hold_step = 30;
  spacing_Keeper keeper = keeper_with(rules);
  start(&keeper, 1, 4, 900);
  arrive(&keeper, 1, 4, 900, (spacing_Count){0});
  start(&keeper, 2, 2, 1000);
  start(&keeper, 3, 4, 1000);

  spacing_InstructionOrNone given = arrive(&keeper, 3, 4, 1000, (spacing_Count){.aboard = 10, .room = 60});
  EXPECT(given.is_some && given.value.order.kind == spacing_Order_hold && given.value.order.hold == 60);
  EXPECT(given.value.saves == 1200 && given.value.delays == 600);
  spacing_drop_Keeper(&keeper);
}

static bool is_step_accepted(int64_t hold_step) {
  spacing_Rules rules = spacing_Rules_usual();
  rules.hold_step = hold_step;
  spacing_Keeper keeper;
  if (spacing_TRY(NULL, keeper = keeper_with(rules)) != spacing_RETURNED) return false;
  spacing_drop_Keeper(&keeper);
  return true;
}

static void test_range_of_the_step(void) {
  EXPECT(is_step_accepted(1) && is_step_accepted(86400));
  EXPECT(!is_step_accepted(0) && !is_step_accepted(-1) && !is_step_accepted(86401));
}

static void test_turn_that_is_declined(void) {
  spacing_Keeper keeper = plain_keeper();
  start(&keeper, 9, 0, 400);
  arrive(&keeper, 9, 10, 1400, (spacing_Count){0});
  start(&keeper, 1, 3, 1990);
  start(&keeper, 2, 3, 1990);
  start(&keeper, 3, 2, 1950);
  arrive(&keeper, 3, 2, 1950, (spacing_Count){.aboard = 1000, .room = 30});

  spacing_InstructionOrNone given = arrive(&keeper, 2, 3, 2000, (spacing_Count){.aboard = 20});
  EXPECT(given.is_some && given.value.order.kind == spacing_Order_turn_back && given.value.saves > 0);
  spacing_TurnBack turn = given.value.order.turn_back;
  EXPECT(turn.rejoin_at == 7 && turn.passengers == 20 && turn.follower == 3);

  spacing_Decline decline = {.bus = 3, .stop = 3, .time = 2005};
  spacing_InstructionOrNoneOrProblem answer = spacing_Keeper_decline(&keeper, &decline);
  EXPECT(answer.kind == spacing_InstructionOrNoneOrProblem_ok && answer.ok.is_some);
  EXPECT(answer.ok.value.bus == 2 && answer.ok.value.order.kind == spacing_Order_cancel_turn);
  spacing_drop_Keeper(&keeper);
}

static void test_promise_and_rest(void) {
  spacing_Keeper keeper = plain_keeper();
  start(&keeper, 1, 4, 990);
  arrive(&keeper, 1, 4, 990, (spacing_Count){.aboard = 1000});
  start(&keeper, 2, 0, 1000);

  spacing_Start resumed = {.bus = 3, .stop = 4, .time = 1000, .rest_ends_at = {true, -1}};
  resumed.promise = (spacing_PromiseOrNone){true, {.stop = 4, .passengers = 20}};
  spacing_NothingOrProblem answer = spacing_Keeper_start_trip(&keeper, &resumed);
  EXPECT(answer.kind == spacing_NothingOrProblem_failed && answer.failed == spacing_Problem_bad_time);

  resumed.rest_ends_at.value = 1000;
  EXPECT(spacing_Keeper_start_trip(&keeper, &resumed).kind == spacing_NothingOrProblem_ok);
  spacing_InstructionOrNone given = arrive(&keeper, 3, 4, 1000, (spacing_Count){.aboard = 10, .room = 60});
  EXPECT(given.is_some && given.value.order.hold == 90 && given.value.delays == 2700);
  spacing_drop_Keeper(&keeper);
}

static void book(spacing_Keeper *keeper, int64_t bus, int64_t time) {
  EXPECT(spacing_Keeper_book(keeper, bus, time).kind == spacing_NothingOrProblem_ok);
}

static void test_booking(void) {
  spacing_Keeper keeper = plain_keeper();
  start(&keeper, 1, 4, 990);
  arrive(&keeper, 1, 4, 990, (spacing_Count){.aboard = 1000});
  start(&keeper, 2, 0, 1000);
  book(&keeper, 3, 1760);
  start(&keeper, 3, 4, 1000);
  spacing_InstructionOrNone given = arrive(&keeper, 3, 4, 1000, (spacing_Count){.aboard = 10, .room = 60});
  EXPECT(given.is_some && given.value.order.hold == 40 && given.value.saves == 7000);

  book(&keeper, 3, 1700);
  spacing_DepartureOrProblem answer = spacing_Keeper_departure(&keeper, 3, 1000);
  EXPECT(answer.kind == spacing_DepartureOrProblem_ok && answer.ok.booked == 1700);
  EXPECT(answer.ok.expected.is_some && answer.ok.expected.value == 1760);
  answer = spacing_Keeper_departure(&keeper, 3, 2000);
  EXPECT(answer.kind == spacing_DepartureOrProblem_ok && !answer.ok.expected.is_some);

  EXPECT(spacing_Keeper_cancel_booking(&keeper, 3).kind == spacing_NothingOrProblem_ok);
  answer = spacing_Keeper_departure(&keeper, 3, 1000);
  EXPECT(answer.kind == spacing_DepartureOrProblem_failed && answer.failed == spacing_Problem_unknown_bus);
  answer = spacing_Keeper_departure(&keeper, 3, INT64_MIN);
  EXPECT(answer.kind == spacing_DepartureOrProblem_failed && answer.failed == spacing_Problem_bad_time);
  spacing_drop_Keeper(&keeper);
}

// The longest route, with the most riders, gaps of hours, the latest times and a thousand buses in pairs.
// If they're booked, it's for the last time of all, which leaves each long enough to get back.
static void test_largest_route(bool is_booked, int64_t hold_step) {
  enum { STOPS = 1000, BUSES = 1000, SPARES = 20, DAY = 86400 };
  const int64_t end_of_time = 1000000000000, now = end_of_time - (is_booked ? 251 : 1) * DAY;
  static spacing_Stop stops[STOPS];
  for (int i = 0; i < STOPS; i++) {
    stops[i] = (spacing_Stop){.run = DAY / 4, .riders_per_hour = 100000, .can_hold = true};
    if (i % 100 == 2) stops[i].turn = (spacing_TurnPointOrNone){true, {.rejoin_at = i + 2, .seconds = DAY / 4}};
  }

  spacing_Rules rules = spacing_Rules_usual();
  rules.max_hold_per_stop = rules.max_hold_per_trip = rules.close_behind = rules.lost_after = DAY;
  rules.boarding_ms = 0;
  rules.hold_step = hold_step;
  spacing_KeeperOrBadRoute made = spacing_Keeper_new((spacing_StopSlice){stops, STOPS}, 600, &rules);
  EXPECT(made.kind == spacing_KeeperOrBadRoute_ok);

  int64_t holds = 0;
  for (int bus = 0; bus < BUSES; bus++) start(&made.ok, bus, bus / 2 * 2, now);
  for (int bus = 0; bus < BUSES + SPARES && is_booked; bus++) book(&made.ok, bus, end_of_time);
  for (int bus = 0; bus < BUSES; bus++) {
    spacing_Count count = {.aboard = 900, .room = 1000};
    spacing_InstructionOrNone given = arrive(&made.ok, bus, bus / 2 * 2, now, count);
    if (!given.is_some || given.value.order.kind != spacing_Order_hold) continue;
    EXPECT(given.value.order.hold % hold_step == 0);
    holds++;
  }
  EXPECT(holds > 0);

  for (int i = 0; i < SPARES; i++) {
    spacing_Spare spare = {.bus = BUSES + i, .stop = 40 * i + 2, .seconds = DAY / 5};
    EXPECT(spacing_Keeper_offer_spare(&made.ok, &spare).kind == spacing_NothingOrProblem_ok);
  }
  spacing_InstructionOrNoneOrProblem answer = spacing_Keeper_review(&made.ok, now);
  EXPECT(answer.kind == spacing_InstructionOrNoneOrProblem_ok && answer.ok.is_some);
  EXPECT(answer.ok.value.order.kind == spacing_Order_enter_service);
  spacing_drop_Keeper(&made.ok);
}

// A thousand buses call at a thousand stops and go out again, and then every arrival is repeated.
static void test_a_million_repeats(void) {
  enum { STOPS = 1000, BUSES = 1000 };
  static spacing_Stop stops[STOPS];
  spacing_Rules rules = spacing_Rules_usual();
  spacing_KeeperOrBadRoute made = spacing_Keeper_new((spacing_StopSlice){stops, STOPS}, 300, &rules);
  EXPECT(made.kind == spacing_KeeperOrBadRoute_ok);

  for (int bus = 0; bus < BUSES; bus++) {
    start(&made.ok, bus, 0, 1);
    for (int stop = 0; stop < STOPS; stop++) arrive(&made.ok, bus, stop, 1 + bus + stop, (spacing_Count){0});
    start(&made.ok, bus, 0, 0);
  }

  for (int bus = 0; bus < BUSES; bus++) {
    for (int stop = 0; stop < STOPS; stop++) {
      spacing_Arrival repeat = {.bus = bus, .stop = stop, .time = 1 + bus + stop};
      EXPECT(is_refused(&made.ok, repeat, spacing_Problem_stale_report));
    }
  }
  spacing_drop_Keeper(&made.ok);
}

// A thousand buses each start at a thousand stops and are withdrawn, and then every start is repeated.
static void test_a_million_repeated_starts(void) {
  enum { STOPS = 1000, BUSES = 1000 };
  static spacing_Stop stops[STOPS];
  spacing_Rules rules = spacing_Rules_usual();
  spacing_KeeperOrBadRoute made = spacing_Keeper_new((spacing_StopSlice){stops, STOPS}, 300, &rules);
  EXPECT(made.kind == spacing_KeeperOrBadRoute_ok);

  for (int i = 0; i < BUSES * STOPS; i++) {
    start(&made.ok, i / STOPS, i % STOPS, i);
    EXPECT(spacing_Keeper_withdraw(&made.ok, i / STOPS).kind == spacing_InstructionOrNoneOrProblem_ok);
  }

  for (int i = 0; i < BUSES * STOPS; i++) {
    spacing_Start repeat = {.bus = i / STOPS, .stop = i % STOPS, .time = i};
    repeat.promise = (spacing_PromiseOrNone){true, {.stop = STOPS - 1, .passengers = 1000}};
    repeat.rest_ends_at.is_some = true;
    repeat.rest_ends_at.value = 1000000000000;
    spacing_NothingOrProblem answer = spacing_Keeper_start_trip(&made.ok, &repeat);
    EXPECT(answer.kind == spacing_NothingOrProblem_failed && answer.failed == spacing_Problem_stale_report);
  }
  spacing_drop_Keeper(&made.ok);
}

// A thousand buses each use up a thousand bookings, and then every booking is repeated.
static void test_a_million_repeated_bookings(void) {
  enum { TRIPS = 1000, BUSES = 1000 };
  spacing_Keeper keeper = plain_keeper();
  for (int i = 0; i < BUSES * TRIPS; i++) {
    book(&keeper, i % BUSES, i);
    start(&keeper, i % BUSES, 0, i);
    EXPECT(spacing_Keeper_withdraw(&keeper, i % BUSES).kind == spacing_InstructionOrNoneOrProblem_ok);
  }

  for (int i = 0; i < BUSES * TRIPS; i++) {
    spacing_NothingOrProblem answer = spacing_Keeper_book(&keeper, i % BUSES, i);
    EXPECT(answer.kind == spacing_NothingOrProblem_failed && answer.failed == spacing_Problem_stale_report);
  }
  spacing_drop_Keeper(&keeper);
}

int main(void) {
  test_bad_route();
  test_garbled_reports();
  test_repeat_from_the_previous_trip();
  test_hold();
  test_rounded_hold();
  test_range_of_the_step();
  test_turn_that_is_declined();
  test_promise_and_rest();
  test_booking();
  test_largest_route(false, 1);
  test_largest_route(true, 1);
  test_largest_route(true, 7000);
  test_a_million_repeats();
  test_a_million_repeated_starts();
  test_a_million_repeated_bookings();
  puts("The C tests passed.");
}
