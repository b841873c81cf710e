#include <stdio.h>
#include "spacing.h"

int main(void) {
  // The route has twenty stops, two minutes apart, and a bus is planned every ten minutes.
  spacing_Stop stops[20];
  for (int i = 0; i < 20; i++) stops[i] = (spacing_Stop){.run = 120, .riders_per_hour = 60, .can_hold = true};
  spacing_Rules rules = spacing_Rules_usual();
  spacing_KeeperOrBadRoute made = spacing_Keeper_new((spacing_StopSlice){stops, 20}, 600, &rules);
  if (made.kind != spacing_KeeperOrBadRoute_ok) return 1;
  spacing_Keeper *keeper = &made.ok;

  // When bus 2 sets out, bus 1 is only one stop ahead of it.
  spacing_Start first = {.bus = 1, .stop = 1, .time = 600}, second = {.bus = 2, .stop = 0, .time = 600};
  if (spacing_Keeper_start_trip(keeper, &first).kind != spacing_NothingOrProblem_ok) return 1;
  if (spacing_Keeper_start_trip(keeper, &second).kind != spacing_NothingOrProblem_ok) return 1;

  // Bus 2 reports from stop 0, with 12 people aboard and room for 68 more.
  spacing_Arrival arrival = {.bus = 2, .stop = 0, .time = 600, .count = {true, {.aboard = 12, .room = 68}}};
  spacing_InstructionOrNoneOrProblem answer = spacing_Keeper_arrive(keeper, &arrival);
  if (answer.kind != spacing_InstructionOrNoneOrProblem_ok) return 1;
  if (answer.ok.is_some && answer.ok.value.order.kind == spacing_Order_hold) {
    spacing_Instruction given = answer.ok.value;
    printf("Hold bus %d for %d s. That saves %d minutes of waiting, and costs %d on board.\n",
           (int)given.bus, (int)given.order.hold, (int)(given.saves / 60), (int)(given.delays / 60));
  }

  spacing_drop_Keeper(keeper);
}
