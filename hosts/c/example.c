// The smallest useful caller: bus 2 is catching up with bus 1, and is told to wait.
#include <inttypes.h>
#include <stdio.h>
#include "spacing.h"

static void radio(spacing_InstructionOrNoneOrProblem answer) {
  if (answer.kind == spacing_InstructionOrNoneOrProblem_failed) {
    printf("The report was refused, with problem %d.\n", answer.failed);
    return;
  }
  if (!answer.ok.is_some) return;

  spacing_Instruction given = answer.ok.value;
  printf("Bus %" PRId64 " at stop %" PRId64 ": ", given.bus, given.stop);
  switch (given.order.kind) {
    case spacing_Order_hold:
      printf("hold for %" PRId64 " s.", given.order.hold);
      break;
    case spacing_Order_turn_back:
      printf("turn back to stop %" PRId64 ", and bus %" PRId64 " will take your passengers.",
             given.order.turn_back.rejoin_at, given.order.turn_back.follower);
      break;
    case spacing_Order_enter_service:
      printf("go into service.");
      break;
    case spacing_Order_cancel_turn:
      printf("carry on, since the turn with bus %" PRId64 " is off.", given.order.cancel_turn.follower);
      break;
  }
  printf(" This saves %" PRId64 " rider-minutes, and costs %" PRId64 " on board.\n", given.saves / 60, given.delays / 60);
}

static void start(spacing_Keeper *keeper, int64_t bus, int64_t time) {
  spacing_Start start = {.bus = bus, .stop = 0, .time = time};
  spacing_NothingOrProblem answer = spacing_Keeper_start_trip(keeper, &start);
  if (answer.kind == spacing_NothingOrProblem_failed) printf("The start was refused, with problem %d.\n", answer.failed);
}

static void arrive(spacing_Keeper *keeper, int64_t bus, int64_t stop, int64_t time, int64_t aboard) {
  spacing_Count count = {.aboard = aboard, .room = 80 - aboard};
  spacing_Arrival arrival = {.bus = bus, .stop = stop, .time = time, .count = {.is_some = true, .value = count}};
  radio(spacing_Keeper_arrive(keeper, &arrival));
}

int main(void) {
  // Twenty stops, two minutes apart, with a bus planned every ten minutes.
  spacing_Stop stops[20];
  for (int i = 0; i < 20; i++) stops[i] = (spacing_Stop){.run = 120, .riders_per_hour = 60, .can_hold = i > 0};

  spacing_Rules rules = spacing_Rules_usual();
  rules.max_hold_per_stop = 60;
  spacing_KeeperOrBadRoute made = spacing_Keeper_new((spacing_StopSlice){stops, 20}, 600, &rules);
  if (made.kind == spacing_KeeperOrBadRoute_failed) return 1;
  spacing_Keeper *keeper = &made.ok;

  start(keeper, 1, 0);
  arrive(keeper, 1, 0, 0, 0);
  arrive(keeper, 1, 1, 550, 45);  // It was stuck in traffic.
  start(keeper, 2, 600);
  arrive(keeper, 2, 0, 600, 0);
  arrive(keeper, 1, 2, 680, 60);
  arrive(keeper, 2, 1, 720, 12);
  radio(spacing_Keeper_review(keeper, 720));  // A daemon calls this every ten seconds or so.

  spacing_drop_Keeper(keeper);
}
