// Runs a busy line for twenty days, with and without the library, and prints what the riders get.
// The radio loses and repeats reports, and some drivers decline. Each instruction is checked against
// what the buses reported, and the program exits with 1 if one breaks a rule or waits don't fall.
// It first has a fresh bus for each trip, and then a fixed fleet, whose buses go round all day.
#include <stdio.h>
#include <stdlib.h>
#include <string.h>
#include "spacing.h"

#define CHECK(condition) \
  ((condition) ? (void)0 : (printf("FAILED at line %d: %s\n", __LINE__, #condition), exit(1)))

// The line goes out to FAR_END and back, so stop i faces stop FINAL - i across the road.
enum { FINAL = 60, FAR_END = 30, DRIVE = 80, BOARDING = 4, RIDERS_PER_HOUR = 40, CAPACITY = 100 };
enum { DAYS = 20, HEADWAY = 600, TRIPS = 96, SPARES = 3, BUSES = TRIPS + SPARES, MAX_QUEUE = 500 };
enum { TURN_TIME = 120, SPARE_STOP = 24, SPARE_DRIVE = 180, NOBODY = -1 };
enum { FLEET = 12, LATE = 60 };

typedef struct {
  const char *name;
  bool can_hold, can_turn, has_spares;
  int decline_percent;
  bool has_fixed_fleet, has_bookings;
} Policy;

typedef struct {
  long riders, waited, delayed, expected, long_gaps, bunches, holds, turns, spares, late_departures, lateness;
} Totals;

typedef struct { int since, destination; bool was_put_off; } Rider;
typedef struct { Rider queue[MAX_QUEUE]; int size, last_bus_at; } Stop;

typedef struct {
  bool is_running;
  int trip, next_stop, arrives_at, stops_made, held;
  int aboard, bound_for[FINAL + 1];
  int reported_room, reported_at;
  bool is_follower;
} Bus;

typedef struct {
  Policy policy;
  spacing_Rules rules;
  spacing_Keeper keeper;
  int day, now;
  Stop stops[FINAL + 1];
  Bus buses[BUSES];
  int next_trip[TRIPS], ready_at[BUSES];
  Totals *totals;
} City;

// Chance depends only on what it's drawn for, so each policy meets the same riders and traffic.
typedef enum { NEW_RIDER, DESTINATION, TRAFFIC, JAM, RADIO, DRIVER } Purpose;

static int draw(const City *city, Purpose purpose, int who, int stop, int below) {
  uint64_t x = (((uint64_t)city->day * 8 + purpose) * 100000 + who) * 100 + stop;
  for (int round = 0; round < 3; round++) x = (x ^ x >> 31) * 0x9e3779b97f4a7c15;
  return (int)((x >> 32) % below);
}

// ---- The daemon's side ----

// A fixed fleet's buses take the trips in turn.
static int fleet_size(const City *city) { return city->policy.has_fixed_fleet ? FLEET : TRIPS; }

static bool is_booked(const City *city, int id) { return city->policy.has_bookings && city->next_trip[id] < TRIPS; }

static void plan_trip(City *city, int id, int trip) {
  city->next_trip[id] = trip;
  if (!is_booked(city, id)) return;
  CHECK(spacing_Keeper_book(&city->keeper, id, trip * HEADWAY).kind == spacing_NothingOrProblem_ok);
}

static void open_keeper(City *city) {
  spacing_Stop stops[FINAL + 1];
  for (int i = 0; i <= FINAL; i++) {
    stops[i] = (spacing_Stop){
      .run = DRIVE + BOARDING * RIDERS_PER_HOUR * HEADWAY / 3600,
      .riders_per_hour = RIDERS_PER_HOUR,
      .can_hold = city->policy.can_hold && i % 3 == 0,
    };
    if (city->policy.can_turn && (i == 23 || i == 26)) {
      stops[i].turn = (spacing_TurnPointOrNone){true, {.rejoin_at = FINAL - i, .seconds = TURN_TIME}};
    }
  }

  city->rules = spacing_Rules_usual();
  city->rules.boarding_ms = BOARDING * 1000;
  spacing_KeeperOrBadRoute made = spacing_Keeper_new((spacing_StopSlice){stops, FINAL + 1}, HEADWAY, &city->rules);
  CHECK(made.kind == spacing_KeeperOrBadRoute_ok);
  city->keeper = made.ok;

  for (int id = 0; id < fleet_size(city); id++) plan_trip(city, id, id);
  for (int id = TRIPS; id < BUSES && city->policy.has_spares; id++) {
    spacing_Spare spare = {.bus = id, .stop = SPARE_STOP, .seconds = SPARE_DRIVE};
    CHECK(spacing_Keeper_offer_spare(&city->keeper, &spare).kind == spacing_NothingOrProblem_ok);
  }
}

static spacing_InstructionOrNone accepted(spacing_InstructionOrNoneOrProblem answer) {
  CHECK(answer.kind == spacing_InstructionOrNoneOrProblem_ok);
  return answer.ok;
}

static spacing_InstructionOrNone report_arrival(City *city, int id) {
  Bus *bus = &city->buses[id];
  int luck = draw(city, RADIO, bus->trip, bus->next_stop, 100);
  if (luck < 3 && bus->next_stop != FINAL) return (spacing_InstructionOrNone){.is_some = false};

  bus->reported_room = CAPACITY - bus->aboard;
  bus->reported_at = city->now;
  spacing_Count count = {.aboard = bus->aboard, .room = bus->reported_room};
  spacing_Arrival arrival = {.bus = id, .stop = bus->next_stop, .time = city->now, .count = {true, count}};
  spacing_InstructionOrNone given = accepted(spacing_Keeper_arrive(&city->keeper, &arrival));

  if (luck >= 95) {
    CHECK(spacing_Keeper_arrive(&city->keeper, &arrival).kind == spacing_InstructionOrNoneOrProblem_failed);
  }
  return given;
}

static void check_rules(City *city, const spacing_Instruction *given) {
  Bus *bus = &city->buses[given->bus];
  if (given->order.kind == spacing_Order_hold) {
    bus->held += given->order.hold;
    CHECK(given->order.hold <= city->rules.max_hold_per_stop && bus->held <= city->rules.max_hold_per_trip);
    if (is_booked(city, given->bus)) {
      spacing_DepartureOrProblem next = spacing_Keeper_departure(&city->keeper, given->bus, city->now);
      CHECK(next.kind == spacing_DepartureOrProblem_ok && next.ok.expected.is_some);
      CHECK(next.ok.expected.value == city->next_trip[given->bus] * HEADWAY);
    }
  } else if (given->order.kind == spacing_Order_turn_back) {
    const Bus *follower = &city->buses[given->order.turn_back.follower];
    CHECK(bus->trip != TRIPS - 1 && !bus->is_follower && !follower->is_follower);
    CHECK(follower->is_running && follower->reported_room >= bus->aboard);
    CHECK(city->now - follower->reported_at <= city->rules.max_count_age);
  }
}

// Radios an instruction and whatever follows from declining it, and returns the one that's obeyed.
static spacing_InstructionOrNone radio(City *city, spacing_InstructionOrNone given) {
  while (given.is_some && given.value.order.kind != spacing_Order_cancel_turn) {
    check_rules(city, &given.value);
    if (draw(city, DRIVER, city->now, given.value.bus, 100) >= city->policy.decline_percent) {
      city->totals->expected += given.value.saves;
      break;
    }

    spacing_Decline decline = {.bus = given.value.bus, .stop = given.value.stop, .time = city->now};
    given = accepted(spacing_Keeper_decline(&city->keeper, &decline));
  }
  return given;
}

// ---- The street ----

static void join_queue(City *city, int at, int destination, bool was_put_off) {
  Stop *stop = &city->stops[at];
  CHECK(stop->size < MAX_QUEUE);
  stop->queue[stop->size++] = (Rider){city->now, destination, was_put_off};
}

// Riders come from the day's first bus until the last one is due, and go up to ten stops.
static void add_riders(City *city) {
  for (int at = 0; at < FINAL; at++) {
    if (city->now < at * (DRIVE + 10) || city->now > (TRIPS - 1) * HEADWAY + at * DRIVE) continue;
    if (draw(city, NEW_RIDER, city->now, at, 3600) >= RIDERS_PER_HOUR) continue;

    int end = at < FAR_END ? FAR_END : FINAL;
    int destination = at + 1 + draw(city, DESTINATION, city->now, at, 10);
    join_queue(city, at, destination < end ? destination : end, false);
    city->totals->riders++;
  }
}

// Returns how many boarded.
static int board(City *city, Bus *bus, Stop *stop) {
  int gap = city->now - stop->last_bus_at;
  if (stop->last_bus_at > 0 && gap >= 2 * HEADWAY) city->totals->long_gaps++;
  if (stop->last_bus_at > 0 && gap < 60) city->totals->bunches++;
  stop->last_bus_at = city->now;

  int count = 0;
  for (; count < stop->size && bus->aboard < CAPACITY; count++, bus->aboard++) {
    bus->bound_for[stop->queue[count].destination]++;
    city->totals->waited += city->now - stop->queue[count].since;
  }
  stop->size -= count;
  memmove(stop->queue, stop->queue + count, stop->size * sizeof(Rider));
  return count;
}

static void turn_back(City *city, Bus *bus, spacing_TurnBack turn) {
  for (int destination = 0; destination <= FINAL; destination++) {
    for (int i = 0; i < bus->bound_for[destination]; i++) join_queue(city, bus->next_stop, destination, true);
    bus->bound_for[destination] = 0;
  }
  bus->aboard = 0;
  bus->next_stop = turn.rejoin_at;
  bus->arrives_at = city->now + TURN_TIME;
  city->buses[turn.follower].is_follower = true;
  city->totals->turns++;
}

static void call_at_stop(City *city, int id) {
  Bus *bus = &city->buses[id];
  int at = bus->next_stop;
  spacing_InstructionOrNone obeyed = radio(city, report_arrival(city, id));
  spacing_Order order = obeyed.value.order;

  bus->stops_made++;
  bus->aboard -= bus->bound_for[at];
  bus->bound_for[at] = 0;
  if (at == FINAL) {
    bus->is_running = false;
    city->ready_at[id] = city->now + city->rules.min_layover;
  } else if (obeyed.is_some && order.kind == spacing_Order_turn_back) {
    turn_back(city, bus, order.turn_back);
  } else {
    int hold = obeyed.is_some && order.kind == spacing_Order_hold ? order.hold : 0;
    int standing = BOARDING * board(city, bus, &city->stops[at]) + hold;
    int traffic = draw(city, TRAFFIC, bus->trip, at, 41) - 20 + (draw(city, JAM, bus->trip, at, 100) < 2 ? 180 : 0);
    bus->next_stop++;
    bus->arrives_at = city->now + standing + DRIVE + traffic;
    city->totals->delayed += hold * bus->aboard;
    city->totals->holds += hold > 0;
  }
}

// A bus leaves at the timetable's time, or after its layover if that's later.
static void send_buses(City *city) {
  for (int id = 0; id < fleet_size(city); id++) {
    int trip = city->next_trip[id], lateness = city->now - trip * HEADWAY;
    if (trip >= TRIPS || lateness < 0 || city->buses[id].is_running || city->now < city->ready_at[id]) continue;

    spacing_Start start = {.bus = id, .stop = 0, .time = city->now, .is_last = trip == TRIPS - 1};
    CHECK(spacing_Keeper_start_trip(&city->keeper, &start).kind == spacing_NothingOrProblem_ok);
    plan_trip(city, id, trip + fleet_size(city));
    city->buses[id] = (Bus){.is_running = true, .trip = trip, .arrives_at = city->now};
    city->totals->late_departures += lateness > LATE;
    city->totals->lateness += lateness;
  }

  if (city->now % 10 != 0) return;
  spacing_InstructionOrNone obeyed = radio(city, accepted(spacing_Keeper_review(&city->keeper, city->now)));
  if (!obeyed.is_some) return;
  int id = obeyed.value.bus;
  city->buses[id] =
    (Bus){.is_running = true, .trip = id, .next_stop = obeyed.value.stop, .arrives_at = city->now + SPARE_DRIVE};
  city->totals->spares++;
}

// Nobody is left overnight, apart from those who came to a stop after its last bus. That can happen
// with no control at all, since riders come until the day's last bus is due, and it may run early.
// It's no excuse for someone who was put off a bus there.
static void check_end_of_day(const City *city) {
  const Bus *last = &city->buses[(TRIPS - 1) % fleet_size(city)];
  CHECK(last->trip == TRIPS - 1 && last->stops_made == FINAL + 1);
  for (int at = 0; at <= FINAL; at++) {
    const Stop *stop = &city->stops[at];
    for (int i = 0; i < stop->size; i++) CHECK(!stop->queue[i].was_put_off && stop->queue[i].since > stop->last_bus_at);
  }
}

static void run_day(Policy policy, int day, Totals *totals) {
  static City city;
  city = (City){.policy = policy, .day = day, .totals = totals};
  open_keeper(&city);
  for (; city.now < TRIPS * HEADWAY + 4 * 3600; city.now++) {
    add_riders(&city);
    send_buses(&city);
    for (int id = 0; id < BUSES; id++) {
      if (city.buses[id].is_running && city.buses[id].arrives_at == city.now) call_at_stop(&city, id);
    }
  }

  check_end_of_day(&city);
  spacing_drop_Keeper(&city.keeper);
}

static Totals run(Policy policy) {
  Totals totals = {0};
  for (int day = 0; day < DAYS; day++) run_day(policy, day, &totals);

  if (policy.has_fixed_fleet) {
    printf("%-24s %4ld %5ld %27.1f %6ld %14ld\n", policy.name, totals.waited / totals.riders,
           totals.delayed / totals.riders, (double)totals.late_departures / DAYS, totals.holds / DAYS,
           totals.lateness / (DAYS * TRIPS));
    return totals;
  }

  printf("%-24s %4ld %5ld %9ld %11ld %8ld %6ld %6.1f %7.1f\n", policy.name, totals.waited / totals.riders,
         totals.delayed / totals.riders, totals.expected / totals.riders, totals.long_gaps / DAYS,
         totals.bunches / DAYS, totals.holds / DAYS, (double)totals.turns / DAYS, (double)totals.spares / DAYS);
  return totals;
}

static long time_lost(Totals totals) { return totals.waited + totals.delayed; }

// Returns whether the waiting that was saved is within a factor of three of what was promised.
static bool is_as_promised(Totals totals, Totals alone) {
  long saved = alone.waited - totals.waited;
  return saved < totals.expected * 3 && totals.expected < saved * 3;
}

int main(void) {
  // On day 31, the last bus is early at stop 1, and a rider just misses it. This isn't in the tables.
  run_day((Policy){.name = "No control"}, 31, &(Totals){0});

  printf("%-24s %-22s %s\n", "", "Seconds per rider", "Per day");
  printf("%-24s %s\n", "", "wait  held  promised   long gaps  bunches  holds  turns  spares");
  Totals alone = run((Policy){.name = "No control"});
  Totals holds = run((Policy){.name = "Holds", .can_hold = true});
  Totals turns = run((Policy){.name = "Turns", .can_turn = true});
  Totals spares = run((Policy){.name = "Spares", .has_spares = true});
  Totals all = run((Policy){"All three", true, true, true, .decline_percent = 0});
  Totals declining = run((Policy){"All three, 25% declined", true, true, true, .decline_percent = 25});

  CHECK(time_lost(holds) < time_lost(alone) && time_lost(turns) < time_lost(alone));
  CHECK(time_lost(spares) < time_lost(alone) && time_lost(all) < time_lost(holds));
  CHECK(time_lost(declining) < time_lost(alone) * 9 / 10 && declining.bunches < alone.bunches * 2 / 3);
  CHECK(is_as_promised(holds, alone) && is_as_promised(turns, alone) && is_as_promised(spares, alone));

  printf("\nA fleet of %-13d %-22s %-24s %s\n", FLEET, "Seconds per rider", "Per day", "Per trip");
  printf("%-24s %s\n", "", "wait  held             late departures  holds   seconds late");
  Totals fleet = run((Policy){.name = "No control", .has_fixed_fleet = true});
  Totals unbooked = run((Policy){.name = "Holds", .can_hold = true, .has_fixed_fleet = true});
  Totals booked = run((Policy){"Holds with bookings", .can_hold = true, .has_fixed_fleet = true, .has_bookings = true});

  // Holds do harm here, and bookings undo it. They gain little more, since a jam can follow a hold.
  CHECK(unbooked.waited > fleet.waited && booked.waited < fleet.waited);
  CHECK(time_lost(booked) < time_lost(unbooked) && booked.late_departures < unbooked.late_departures);
}
