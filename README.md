# Bus Spacing Keeper

Riders wait half an hour and then see three buses together, because a late bus collects more people and falls further behind. This library breaks up those bunches. The control room's C daemon tells it when each bus reaches a stop, and how many people are aboard. It answers with instructions to radio to the drivers: hold at this stop, turn back early, or take a spare bus into service. Each one comes with the waiting that it's expected to save, and the delay to the passengers already aboard. The library keeps no clock, files or radios of its own.

## Try it
This program, [hosts/c/first_hold.c](hosts/c/first_hold.c), reports an arrival and prints the answer.

```c
#include <stdio.h>
#include "spacing.h"

int main(void) {
  // The route has twenty stops, two minutes apart, and a bus is planned every ten minutes.
  spacing_Stop stops[20];
  for (int i = 0; i < 20; i++) stops[i] = (spacing_Stop){.run = 120, .riders_per_hour = 60, .can_hold = true};
  spacing_Rules rules = spacing_Rules_usual();
  spacing_KeeperOrBadRoute made = spacing_Keeper_new((spacing_StopSlice){stops, 20}, 600, &rules);
  if (made.kind != spacing_KeeperOrBadRoute_ok) return 1;
  spacing_Keeper *keeper = &made.ok;

  // When bus 2 sets out, bus 1 is only one stop ahead of it.
  spacing_Start first = {.bus = 1, .stop = 1, .time = 600}, second = {.bus = 2, .stop = 0, .time = 600};
  if (spacing_Keeper_start_trip(keeper, &first).kind != spacing_NothingOrProblem_ok) return 1;
  if (spacing_Keeper_start_trip(keeper, &second).kind != spacing_NothingOrProblem_ok) return 1;

  // Bus 2 reports from stop 0, with 12 people aboard and room for 68 more.
  spacing_Arrival arrival = {.bus = 2, .stop = 0, .time = 600, .count = {true, {.aboard = 12, .room = 68}}};
  spacing_InstructionOrNoneOrProblem answer = spacing_Keeper_arrive(keeper, &arrival);
  if (answer.kind != spacing_InstructionOrNoneOrProblem_ok) return 1;
  if (answer.ok.is_some && answer.ok.value.order.kind == spacing_Order_hold) {
    spacing_Instruction given = answer.ok.value;
    printf("Hold bus %d for %d s. That saves %d minutes of waiting, and costs %d on board.\n",
           (int)given.bus, (int)given.order.hold, (int)(given.saves / 60), (int)(given.delays / 60));
  }

  spacing_drop_Keeper(keeper);
}
```

These commands build the library and run the program.

```sh
stet release spacing.stet --lib c -o out
cc -O2 -iquote out hosts/c/first_hold.c out/libspacing.a -pthread -lm -o out/first_hold
out/first_hold
```

It prints this.

```text
Hold bus 2 for 90 s. That saves 175 minutes of waiting, and costs 18 on board.
```

[hosts/c/example.c](hosts/c/example.c) handles every kind of answer, and the header, out/spacing.h, explains each field.

## Run a day's service
Make one keeper for each route and each day, and use it from one thread at a time. List a line that goes out and back as one route, and give a `turn` to each stop where a bus can cross to the other direction. Start from `spacing_Rules_usual()`, which allows holds of 90 s a stop and 300 s a trip. Only the keeper needs freeing, with `spacing_drop_Keeper`.

| When | Call `spacing_Keeper_…` | It may return |
|-|-|-|
| The day begins | `new` | |
| A bus sets out. Set `is_last` for the day's last | `start_trip` | |
| A bus is given its next trip, or loses it | `book`, `cancel_booking` | |
| A bus pulls in at a stop | `arrive` | `hold`, `turn_back`, `cancel_turn` |
| A driver says no | `decline` | `cancel_turn`, another spare's `enter_service` |
| A spare is standing by | `offer_spare` | |
| Every ten seconds or so | `review` | `enter_service` |
| A bus breaks down | `withdraw` | `cancel_turn` |
| A bus on the road becomes the day's last | `make_last` | |
| The timetable or the crowds change | `set_headway`, `set_demand` | |
| A screen shows a bus's gaps, or its next departure | `gap`, `departure` | |

**Pass the time at which each thing really happened,** in seconds on the daemon's clock. The keeper knows a repeated start, arrival or decline by its bus, stop and time, and refuses it with a `spacing_Problem`, as it does a number that's out of range. `offer_spare`, `withdraw`, `cancel_booking` and `make_last` carry no time, so pass each only once.

**Radio `turn_back` and `cancel_turn` to the follower's driver too.** The follower is the bus that will take the passengers who are put off. If it has already passed the stop, or has filled up, its driver should decline. A driver who declines gets a rest, and is asked for nothing until it ends.

**If you book any bus, book them all,** including those that come from the depot. A booking says when a bus is next to leave stop 0, and the library then avoids making it late. A bus that isn't booked leaves a false gap, which others may be held, turned or sent to fill. A start at stop 0 uses a booking up and a withdrawal cancels it, so book again after each.

**To give holds in round numbers, set `hold_step`,** and choose limits that are multiples of it. A hold is never rounded up past a limit. So with a step of 60, the usual 90 s a stop only allows holds of 60 s, and a step of 120 allows none.

[NOTES.md](NOTES.md) has the finer rules.

## After a restart
The library saves nothing. So the daemon has to save the bookings, and each instruction before it's radioed, and tell a new keeper what still stands. Do all of this before passing any new report or calling `review`. Date each start with the time of the restart, except in step 3.

1. Call `new`, with the same stops and rules, and the headway and demand that are now in force.
2. Start each bus that's on a trip, at the stop after its latest arrival. One that's turning back starts at `rejoin_at`, and one that has yet to report starts at the stop that it was heading for. Fill in these fields.
   - Set `is_last` if it's the day's last.
   - `already_held` is the total of this trip's holds, declined or not.
   - If a `turn_back` on this trip named it as the follower, `promise` is that stop and those passengers, even if it has already taken them. Leave it out only if a `cancel_turn` came before it reported from that stop or beyond.
   - If its driver is resting, `rest_ends_at` is `rest_after_decline` after the latest accepted decline, or the latest arrival that ignored a turn.
3. If you book buses, pass on the layovers. Start each other bus that has reached the final stop today at that stop, with the time of its latest arrival there, and with `rest_ends_at` and `is_last` if they apply. Then pass that arrival again.
4. Of the buses that are left, take each one whose driver is resting, or that was the day's last. Start it at the final stop, and withdraw it at once. **Give it one start, with both `rest_ends_at` and `is_last` if both apply,** since a second would be refused as a repeat.
5. Offer each spare that's on standby.
6. Make each booking that hasn't been used up or canceled. This comes last, since the steps above could undo it.

The new keeper knows none of the old reports, so the daemon has to drop repeats of them, and of bookings that were used up. Nor does it know the old instructions, so it refuses a decline of one, and the daemon has to handle these cases itself.
- If either driver declines a turn that's under way, or the follower breaks down before it gets there, radio both drivers. Withdraw the turning bus, and start it again as in step 2, at the stop after its turning point. The follower may keep its promise. Don't name the turning bus as the day's last until it has rejoined or the turn is off.
- If a driver ignores such a turn, the bus's arrivals before `rejoin_at` are refused as stale. Withdraw it, start it again with the stop and time of the first one, and pass that arrival again.
- If a spare declines its run, withdraw it, give it its rest as in step 4, and offer it again.
- To give any other driver a rest, withdraw the bus and start it again with `rest_ends_at`.

The estimates begin afresh, from the planned running times and a guess at when each stop was last served. Until each bus has reported again, a saving can be out by one running time, and a turn into the gap ahead of the foremost bus may be missed.

## Its limits
**The library trusts each time and stop, so the daemon has to check them.**
- A time that's wrongly in the future makes that bus's true arrivals stale, and so can a wrong stop. The cure is to withdraw the bus and start it again, with the time of that new start. A wrong time can also sway other buses' orders, or rest a driver for too long.
- A wrong arrival at the final stop ends the trip, even the day's last. So does a late one from an earlier trip, if it was never accepted and isn't dated before the new start. A wrong layover is put right as in step 3 above.
- A booking that's far in the future is the next departure if no other is sooner, and can get evenly spaced buses held.
- A report that's more than `lost_after` late can put back a stop's last service, so that the gap there looks too long.

**The estimates can be wrong, and then a bus is held, turned or sent for nothing.** They haven't been tried on a real line.
- On a busy line, a saving can be absurd, and not just high. One spare was said to save 92 years of waiting. The savings don't allow for full buses either.
- A hold doesn't weigh the people who board at that stop, though they sit through it.
- A running time stops learning when it's 1 or 2 s out, which adds up along the line.
- Two spares at different stops may be sent for one gap.
- Without bookings, a dropped departure can get a spare sent in behind the next bus.
- A bus that's booked for the next departure itself may be held for nothing, since its own booking doesn't count in its gaps.
- A bus that turns back counts as having served its turning point, though it picks nobody up there.
- A follower that runs early and whose report is lost may be named after it has gone by. The same goes for the second bus that a turn needs at the end of the day.
- Rounding a hold up can let a bus that joins further on, such as a spare, go by.

**An order isn't reconsidered.**
- Nothing more is ordered if a follower turns out to be full, so the passengers may have to take the bus after it. `room_margin` is there to make that rare.
- A hold stands if its bus is then booked for earlier, and a jam after a hold can still make the bus late.
- A decline that comes after the bus's next report is refused, and begins no rest.

## What it does for riders
[hosts/c/simulation.c](hosts/c/simulation.c) runs a line of 61 stops, with a bus every ten minutes, traffic jams and a lossy radio.

    cc -O2 -iquote out hosts/c/simulation.c out/libspacing.a -pthread -lm -o out/simulation
    out/simulation

```
                         Seconds per rider      Per day
                         wait  held  promised   long gaps  bunches  holds  turns  spares
No control                495     0         0         656     1056      0    0.0     0.0
Holds                     401    16        38         277      408    452    0.0     0.0
Turns                     474     0        30         596      890      0    8.0     0.0
Spares                    478     0        15         622     1087      0    0.0     3.0
All three                 385    16        51         267      389    454    1.5     1.2
All three, 25% declined   410    12        58         358      541    301    1.9     2.1

A fleet of 12            Seconds per rider      Per day                  Per trip
                         wait  held             late departures  holds   seconds late
No control                549     0                        18.1      0             64
Holds                     629    16                        40.9    398            262
Holds with bookings       543    11                        33.5    330            164
```

A long gap is twenty minutes or more, a bunch is under one, and a departure is late after a minute. "Promised" is the sum of the savings that the instructions named. The first table has a fresh bus for each trip. In the second, 12 buses go round all day with little slack. There holds make the waits worse, and bookings only undo that harm.

## What's proved
`stet release` proves these for any order of calls on one keeper. They're about what the daemon reported and the library ordered, and the release's header has each call's exact claims.
- A bus gets at most one hold at each stop, and its holds stay within the limits per stop and per trip, declined or not. Each is a whole number of steps, and at least `min_hold`. None blocks the road, or keeps a bus from passengers who were put off for it.
- Rounding picks the nearest step if that hold is allowed, and otherwise the one below or none.
- A bus is only turned back if its follower is expected within `close_behind`, and its latest report is recent and shows room for everyone. Unless that turn is called off, the follower is neither turned back nor promised to another bus on that trip. The same goes for a bus that starts with a promise.
- The day's last bus is never turned back, and its trip only ends at the final stop or when the daemon withdraws it. Once it's named, a turn needs a second bus that's still expected at that stop.
- A hold or a turn names a saving that outweighs the delay to its passengers, by the operator's weights. A bus that has sent no count on its trip is taken to carry `assumed_aboard`.
- A spare is only sent from standby, into a gap of at least `spare_gap_percent` of the headway, and for a saving of more than `min_spare_saving`.
- A booked bus is only held, or sent as a spare, if it's then expected to finish its trip and its layover by the booked time.
- A declined instruction leaves the plan, and its driver isn't held, turned back, made a follower or sent as a spare during the rest that follows. A turn is called off just when its driver declines or ignores it, or its follower declines or is withdrawn before reporting from that stop or beyond.
- A repeated start or arrival is refused, and so is a repeat of a booking that was used up. A repeated decline is too, unless `rest_after_decline` is 0. Any other start that's in range is accepted if its bus is free, and any other such arrival if it comes after the last on its trip.
- A refused call changes nothing, and no report can cause an overflow or a bad index.
- Running times are learned, and a booked bus's departure is estimated, as NOTES.md says. No report puts back a stop's last service or the latest departure, unless it's more than `lost_after` older.

The proofs take each gap and saving as the library estimates it, and can't say that a follower will really come on time or still have room. After a restart, they depend on what the daemon passes on. They trust the code that passes values to and from C.

That the stops and rules are in range is checked when `new` is called. A bad one aborts the program, unless the call is inside `spacing_TRY`. Running out of memory stops a call too.

## What's only tested
- Only tests show that the gaps and savings are right, including how they use the next departure and cope with lost reports, garbled times and restarts.
- Only tests show that an instruction is given when one would help. The proofs would allow a library that never gave any.
- Among the orders that are allowed, only tests show that the library picks the best hold and passes it through that rounding, names the nearest follower, and sends the best spare at the right time.
- The steps after a restart, the C callers, and a route of 1,000 stops with 1,000 buses are only tested too.

`stet test --scripts` runs the tests. They include random days that are judged only by what was said on the radio, and a check that the header lists no claim as unproved.
