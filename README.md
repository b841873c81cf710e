# Bus Spacing Keeper

Riders wait half an hour and then see three buses together, because a late bus collects more people and falls further behind. This library breaks up those bunches. The control room's C daemon tells it when each bus reaches a stop, and how many people are aboard. It answers with instructions to radio to the drivers: hold at this stop, turn back early, or take a spare bus into service. Each one comes with the waiting that it's expected to save, and the delay to the passengers already aboard. The library keeps no clock, files or radios of its own.

## Try it
This program, [hosts/c/first_hold.c](hosts/c/first_hold.c), reports an arrival and prints the answer.

```c
#include <stdio.h>
#include "spacing.h"

int main(void) {
  // The route has twenty stops, two minutes apart, and a bus is planned every ten minutes.
  spacing_Stop stops[20];
  for (int i = 0; i < 20; i++) stops[i] = (spacing_Stop){.run = 120, .riders_per_hour = 60, .can_hold = true};
  spacing_Rules rules = spacing_Rules_usual();
  spacing_KeeperOrBadRoute made = spacing_Keeper_new((spacing_StopSlice){stops, 20}, 600, &rules);
  if (made.kind != spacing_KeeperOrBadRoute_ok) return 1;
  spacing_Keeper *keeper = &made.ok;

  // When bus 2 sets out, bus 1 is only one stop ahead of it.
  spacing_Start first = {.bus = 1, .stop = 1, .time = 600}, second = {.bus = 2, .stop = 0, .time = 600};
  if (spacing_Keeper_start_trip(keeper, &first).kind != spacing_NothingOrProblem_ok) return 1;
  if (spacing_Keeper_start_trip(keeper, &second).kind != spacing_NothingOrProblem_ok) return 1;

  // Bus 2 reports from stop 0, with 12 people aboard and room for 68 more.
  spacing_Arrival arrival = {.bus = 2, .stop = 0, .time = 600, .count = {true, {.aboard = 12, .room = 68}}};
  spacing_InstructionOrNoneOrProblem answer = spacing_Keeper_arrive(keeper, &arrival);
  if (answer.kind != spacing_InstructionOrNoneOrProblem_ok) return 1;
  if (answer.ok.is_some && answer.ok.value.order.kind == spacing_Order_hold) {
    spacing_Instruction given = answer.ok.value;
    printf("Hold bus %d for %d s. That saves %d minutes of waiting, and costs %d on board.\n",
           (int)given.bus, (int)given.order.hold, (int)(given.saves / 60), (int)(given.delays / 60));
  }

  spacing_drop_Keeper(keeper);
}
```

These commands build the library and run the program.

```sh
stet release spacing.stet --lib c -o out
cc -O2 -iquote out hosts/c/first_hold.c out/libspacing.a -pthread -lm -o out/first_hold
out/first_hold
```

It prints this.

```text
Hold bus 2 for 90 s. That saves 175 minutes of waiting, and costs 18 on board.
```

[hosts/c/example.c](hosts/c/example.c) handles every kind of answer, and the header, out/spacing.h, explains each field.

## Call it
Make one keeper for each route and each day of service, and use it from one thread at a time. Times are seconds on the daemon's own clock. List a line that goes out and back as one route, and give a `turn` to each stop where a bus can cross to the other direction. Start from `spacing_Rules_usual()`, which allows holds of 90 s a stop and 300 s a trip.

| When | Call `spacing_Keeper_…` | It may return |
|-|-|-|
| The day begins | `new` | |
| A bus sets out. Set `is_last` for the day's last | `start_trip` | |
| A bus is given its next trip, or loses it | `book`, `cancel_booking` | |
| A bus pulls in at a stop | `arrive` | `hold`, `turn_back`, `cancel_turn` |
| A driver says no | `decline` | `cancel_turn`, another spare's `enter_service` |
| A spare is standing by | `offer_spare` | |
| Every ten seconds or so | `review` | `enter_service` |
| A bus breaks down | `withdraw` | `cancel_turn` |
| A bus on the road becomes the day's last | `make_last` | |
| The timetable or the crowds change | `set_headway`, `set_demand` | |
| A screen shows a bus's gaps, or its next departure | `gap`, `departure` | |

Radio `turn_back` and `cancel_turn` to the follower's driver too. A follower that has already passed the stop, or has filled up, should decline. A decline is refused as `nothing_to_decline` if it's dated before the instruction, or has the same bus, stop and time as one that was accepted. So pass the time at which the driver declined, on the same clock as the arrivals. Only the keeper needs freeing, with `spacing_drop_Keeper`.

A repeated start or arrival, or a number that's out of range, is refused with a `spacing_Problem`. `offer_spare`, `withdraw`, `cancel_booking` and `make_last` carry no time, so pass each only once. In `new`, a setting outside its range in the header aborts the program, unless the call is inside `spacing_TRY`.

A start is a repeat if this keeper has already accepted one with the same bus, stop and time, whatever else it says and however that trip ended. It's refused as `stale_report`, or as `already_running` while the bus is on a trip. So when you withdraw a bus and start it again, pass the time of that new start. At the same stop, that has to be another second.

An arrival is a repeat if this keeper has already accepted one with the same bus, stop and time, on any trip and whatever its count. It's refused as `stale_report`, or as `unknown_bus` if the bus isn't on a trip. **The daemon has to pass the time at which the bus arrived, the same in each repeat,** since a repeat that carries a new time can't always be told from news. The keeper remembers every start and arrival until it's freed, which takes about 40 MB for a million.

## Give holds in round numbers
Set the rule `hold_step` to the step that drivers can count or a cab can show, such as 30 s. It may be from 1 s to a day, and is usually 1, which rounds nothing. Each hold is worked out to the second, and then rounded to the nearest multiple of the step, or up if it's halfway. So with a step of 30, 44 s becomes 30 and 45 s becomes 60. A hold that comes to 0 or to under `min_hold` isn't given. The instruction names the rounded hold's saving and delay, and the gaps, the expected departure and the trip's total go by it too. Nothing else is rounded, not even a start's `already_held`.

**A hold is never rounded up past the limit per stop, the limit per trip or its bus's booking, or to a length that isn't worth its delay.** The bus gets the multiple below instead, or no hold if that one is too short or isn't worth its delay. So choose limits that are multiples of the step. With a step of 60, the usual 90 s a stop only allows holds of 60 s, and a step that's longer than either limit allows none.

## Book each bus's next trip
**Book every bus, including those that come from the depot.** The next departure is the earliest that's expected of the other booked buses, and is only guessed from the headway if there's none. So a bus that isn't booked leaves a false gap, which buses may be held, turned or sent to fill.

`book` says when a bus, on a trip or not, is to leave stop 0, and replaces any booking that it has. **A start at stop 0 uses the booking up, however early or late, so book the next trip after that start.** A start at another stop leaves it. Withdrawing a bus cancels its booking, so book it again whenever you withdraw a bus and start it again.

A hold is shortened or left out, and a spare isn't sent, unless the bus is expected to finish its trip and its layover by the booked time. The layover is the rule `min_layover`, usually 120 s. A hold that was already given stands, and a booking never forbids a turn.

`departure` returns the booked time and the expected one, which is later if the layover won't be over by then, or the departure is overdue. There's no expected time for a bus that's lost on its trip, or a departure that's more than `lost_after` overdue. `departure` and `cancel_booking` are refused as `unknown_bus` if there's no booking.

A booking with the bus and time of one that was used up is refused as `stale_report`, and the keeper remembers those until it's freed. A repeat of one that was replaced or canceled is taken as new, so pass bookings in order.

## Its limits
- **The library has no clock, so the daemon has to check each time.** A time that's wrongly in the future is accepted. That bus's true arrivals are then stale, and a decline with such a time rests its driver until after it. If a wrong start or arrival gets in, withdraw the bus and start it again, as in step 2 below. A spare that's sent after a late decline is judged as of that decline's time.
- **That goes for bookings and layovers too.** A booking that's far in the future is the next departure if no other is sooner, and overstates the savings. After a wrong arrival at the final stop, the layover begins at that time, until you put it right as in step 3 below.
- **A wrong time can still sway other buses' orders.** A bus or a stop's last service is left out of the gaps and savings while it's dated more than `lost_after` in the future, but anything sooner counts as true. A garbled arrival may also lengthen the running time that leads to its stop, until other buses bring it back.
- **An arrival's stop is taken as given, so the daemon has to check that too.** A wrong one can make the bus's true reports stale, or end its trip if it's the final stop. The cure is to start the bus afresh, as in step 2 below, after withdrawing it if it's still on a trip.
- **A follower that runs early may have gone by unheard, and still be named.** If its report from the turning point is lost, it's taken to be on its way there until the second that it was due. The same goes for a turn's second bus.
- **A booking only limits the orders that come after it, by the estimates of that moment.** A jam after a hold can still make the bus late.
- **A late arrival that was never accepted is news, unless it's dated before the new start.** One from an earlier trip's final stop would end the new trip, even the day's last. So give a start the time at which the bus really set out, and not the timetable's.
- **A report that's very late can put back a stop's last service.** When arrivals at a stop, or starts at stop 0, come out of order, the later time stands. But one that's more than `lost_after` later than the new report's can't be told from a garbled one, so the new report replaces it. The gap there then looks too long until the next bus reports.
- **A decline that comes too late is refused, and begins no rest.** If the bus has already reported from its next stop, the driver may be asked again at once.
- **A repeated decline is refused, except when `rest_after_decline` is 0.** With that setting, pass each only once, since a repeat can take back a newer instruction from the same second.
- **Rounding up can let another bus go by.** A hold may then last up to half a step beyond the time when one that joins the route further on, such as a spare, would catch up.
- **The savings don't allow for full buses.** They run high on a crowded line, so a turn or a hold there may cost more than it saves.

## After a restart
The library saves nothing, so the daemon has to save each instruction before it radios it, and tell a new keeper what still stands. It has to save the bookings too. Do all of this before passing any new report or calling `review`, and date each start with the time of the restart, except in step 3.

1. Call `new`, with the same stops and rules, and the headway and demand that are now in force.
2. Start each bus that's on a trip, at the stop after its latest arrival. **A bus that's turning back** starts at `rejoin_at`, and one that has yet to report, such as a spare that was sent, starts at the stop that it was heading for. Give it:
   - `is_last`, if it's the day's last.
   - `already_held`: all the holds of this trip, declined or not.
   - `promise`, if a `turn_back` on this trip named it as the follower: that instruction's stop and passengers, even if it has already taken them. Leave it out only if a `cancel_turn` came before it reported from that stop or beyond.
   - `rest_ends_at`, if its driver is resting: `rest_after_decline` after the latest accepted decline, or the latest arrival that ignored a turn.
3. If you book buses, pass on the layovers. For each bus that isn't on a trip and has reached the final stop today, start it there with the time of its latest arrival there, and any `rest_ends_at`. Then pass that arrival again.
4. For each other resting driver who isn't on a trip, such as **a spare that declined,** start the bus at the final stop with `rest_ends_at`, and withdraw it at once. The rest stays, and `offer_spare` has no other way to learn of it.
5. If the day's last bus has finished or been withdrawn, do the same with `is_last`, so that no more departures are expected.
6. Offer each spare that's on standby.
7. Make each booking that hasn't been used up or canceled. **This comes last,** since a start at stop 0 would use it up, and a withdrawal would cancel it.

The new keeper knows none of the old one's reports, so drop any repeat of one that the old keeper accepted, or of a booking that was used up. Nor does it know the instructions, so a decline of one is `nothing_to_decline`, and begins no rest. That leaves the daemon to handle these, and to book each bus again after withdrawing it:
- **A turn that's under way** gets no `cancel_turn`. If either driver declines, or the follower breaks down before it gets there, radio both drivers. Then withdraw the turning bus, and start it again as in step 2, at the stop after its turning point. If it ignores the turn, its arrivals before `rejoin_at` are stale, so do the same with the stop and time of the first one, and then pass that arrival again. The follower may keep its promise. Don't name the turning bus as the day's last until it has rejoined or the turn is off.
- **A spare that declines its run** has to be withdrawn, given its rest as in step 4, and offered again.
- **Any other driver who declines** only gets a rest if the bus is withdrawn, and started again with `rest_ends_at`.

The estimates begin afresh, from the planned running times. To weigh a turn or a spare, the keeper has to guess what it missed, and has one rule for that: **a stop whose last service isn't known is taken to have been served one running time before the next stop was.** A bus that has been started and has yet to report counts as serving its stop when it's expected there. So each stop goes by the nearest bus beyond it, even one that turned or joined there, and stop 0's service stands in for the latest start until one is heard. Ahead of the foremost bus there's nothing to go by, so riders there are only counted from when it's due, as at the start of the day, and a turn into that gap may be missed. Until each bus has reported again, it's taken to be about to reach its stop, so a saving can still be out for one running time.

Gaps use no such guess, so neither do holds. For them, the next departure isn't expected until a bus has been booked, or has started at stop 0.

## What it does for riders
[hosts/c/simulation.c](hosts/c/simulation.c) runs a line of 61 stops, with a bus every ten minutes, traffic jams and a lossy radio.

    cc -O2 -iquote out hosts/c/simulation.c out/libspacing.a -pthread -lm -o out/simulation
    out/simulation

```
                         Seconds per rider      Per day
                         wait  held  promised   long gaps  bunches  holds  turns  spares
No control                495     0         0         656     1056      0    0.0     0.0
Holds                     401    16        38         277      408    452    0.0     0.0
Turns                     474     0        30         596      890      0    8.0     0.0
Spares                    478     0        15         622     1087      0    0.0     3.0
All three                 385    16        51         267      389    454    1.5     1.2
All three, 25% declined   410    12        58         358      541    301    1.9     2.1

A fleet of 12            Seconds per rider      Per day                  Per trip
                         wait  held             late departures  holds   seconds late
No control                549     0                        18.1      0             64
Holds                     629    16                        40.9    398            262
Holds with bookings       543    11                        33.5    330            164
```

A long gap is twenty minutes or more at a stop, and a bunch is under one. "Promised" is the sum of the savings that the instructions named. On this line a hold's is cautious, since it leaves out that the bunch would have got worse. On a crowded one they run high: with 120 riders an hour at each stop, a bus every four minutes and 120 places, turns promised 315 s a rider and saved 47, and holds promised 120 and saved 40. The estimates haven't been tried on a real line.

The first table has a fresh bus for each trip. In the second, 12 buses go round all day, with about eight minutes of slack in two hours, and a departure is late if it's over a minute behind the timetable. Holds make that fleet's waits worse, and bookings bring them back to about what they are with no control. More departures are still late, since a hold may use up time that a jam then needs.

## What's proved
These hold for any order of calls, and are about what the daemon reported and the library ordered. `stet release` proves the claims behind them, and its header lists those of each call. A header from `stet build` lists them as not proved, since that command tries no proofs.

A follower is the bus that's promised to the passengers of one that turns back. A bus that's withdrawn and started again is on a new trip, and only keeps the holds, the promise and the `is_last` that its new start gives.
- On a trip, a bus gets at most one hold at each stop, within the limit per stop. The holds of a trip, declined or not, stay within the limit per trip. No hold is given where it would block the road, or to a bus that's on its way to passengers who were put off for it.
- Every hold is a whole number of steps, and at least `min_hold`. What's said here of a hold's limits, its worth and its bus's booking is about the rounded hold.
- Rounding gives the nearest multiple of the step, and goes up from halfway. If that hold would be too short, pass a limit, make the bus late or not be worth its delay, the multiple below is tried, and failing that there's no hold. Rounding makes no hold where there was none, and changes none with a step of 1. That an arrival's hold is the one from this rounding, and names its saving, is only tested.
- A bus is only turned back if its follower has yet to report from that stop, and the follower's latest report is recent and shows room for all the passengers and `room_margin`. Unless that turn is called off, the follower is neither turned back nor promised to another bus on that trip.
- A bus that starts with a promise is a follower for the rest of that trip, and no decline or withdrawal calls off a turn for it. So it's never turned back or promised to another bus, and its holds count those passengers as any follower's do.
- The follower is expected within `close_behind`, and wasn't due at that stop before the second of the turn. That goes by its latest arrival, any hold that it was given there and hasn't declined, and the running times.
- A running time starts as planned, and stays between a third of that and three times it. It only changes when a bus reports from both ends of the run, was given no hold at the first and isn't turning back. It then moves a quarter of the way toward what that bus took, counted within those limits.
- A turn is called off just when its driver declines it or reports from a stop that it was to skip, or when the follower declines it or is withdrawn before reporting from that stop or beyond.
- The bus that's named as the day's last is never turned back. Its trip only ends when an arrival at the final stop is accepted, or the daemon withdraws it. Once it's named, a turn needs a bus besides the follower that has yet to report from that stop, wasn't due there before that second, and isn't turning back or lost. A bus is lost if it's more than `lost_after` overdue, or its latest report is dated more than that far ahead.
- A hold names a saving that's larger than the delay on board, weighted by `aboard_weight_percent`. That delay is for the bus's latest count, and any passengers that it has taken from a turned bus since. Until its first count on a trip, a bus is taken to carry `assumed_aboard`, even if it was sent as a spare.
- A turn names a saving that's larger than the sum of its passengers' delay, a `transfer_penalty` for each of them, and `min_turn_gain`.
- A decline is accepted just when it's in range, isn't a repeat, and names an instruction that had been given by its time and can still be taken back. That instruction leaves the plan. For `rest_after_decline` after that, or after ignoring a turn, the driver isn't held, turned back, made a follower or sent as a spare, on any trip. The same goes until a start's `rest_ends_at`, and no rest is ever shortened.
- A spare is only sent from standby, to the stop that it was offered for, and with a saving of more than `min_spare_saving`. Its trip begins there, at the time given in the review or the decline. Whichever call sends it, the estimates at that time show a bus or the next departure on each side, at least `spare_gap_percent` of the headway apart. Only `set_headway` changes that headway. A spare that declines goes back on standby.
- Whichever call holds a booked bus or sends it as a spare, it's then expected to finish its trip and its layover by the booked time, going by the learned running times.
- A booking stays until it's replaced or canceled, its bus is withdrawn, or a start at stop 0 uses it up. A repeat of one that was used up is always refused, and any other booking is accepted if its time is in range. Whether a start or an arrival is accepted doesn't depend on bookings.
- A booked bus is expected to leave at the booked time, or at the end of its layover if that's later. On a trip, that goes by its latest report, any hold or turn that stands and the running times, and a lost bus isn't expected. Off the road, it goes by the arrival at the final stop that was accepted last. If a bus that's off the road is overdue, it's expected after as long again, up to a headway, and not at all once it's more than `lost_after` overdue.
- For each bus, the next departure is the earliest that's expected of the other booked buses, if any is. There's none once the day's last bus is named. That the gaps and savings use it is only tested.
- An accepted arrival becomes its stop's last service, and a start at stop 0 the latest departure, unless the known time is later by up to `lost_after`, and then that stands. No call puts either back by `lost_after` or less.
- A repeated start is always refused, however its trip ended. Any other start is accepted if its numbers are in range and its bus isn't on a trip.
- A repeated arrival is always refused, and as stale while its bus is on a trip, however the earlier trip ended and the new one began. A repeat of an accepted decline is refused too, unless `rest_after_decline` is 0.
- Any other arrival of a bus on a trip is accepted if its numbers are in range, and it's further along than that trip's latest arrival and no earlier. A bus can start again as soon as it reports from the final stop. The first arrival after `start_trip` may be from the start's own stop and time, even in the second that the previous trip ended.
- A report with a number out of range is refused, a refused call changes nothing, and no report can cause an overflow or a bad index.

The proofs stop at the estimates. They take each gap and saving as the library works it out, and can't say that a follower will really come on time or still have room. **The estimates can still be wrong,** as the limits above say, and then a bus may be held, turned or sent for nothing ([REVIEWS.md](REVIEWS.md) has more cases). The proofs cover one keeper, so after a restart they depend on what the daemon passes on. They trust the code that passes values to and from C.

## What's checked at run time
`new` checks that the stops and rules are within their ranges, and aborts if they aren't. Running out of memory stops a call too.

## What's only tested
- That the estimates of gaps and savings are right, and that an instruction is given when one would help. The proofs would allow a library that never gave any.
- That the best hold, the best spare and the nearest follower are chosen, and that a spare waits until it would reach the middle of its gap.
- That before it's rounded, a hold is shortened no more than its booking needs, and that another spare goes in place of one that wouldn't be back in time.
- That a bus which turns back is expected to take the planned time to cross.
- That a booking doesn't forbid a turn, and that a bus's own booking doesn't count in its gaps or savings.
- That no bus is held with nobody behind it or, before rounding, beyond the time when the next would catch up.
- That the step doesn't change how turns and spares are chosen.
- That a bus on a trip, or a stop's last service, is left out of the gaps and savings while it's dated more than `lost_after` in the future.
- That a restart changes no turn of punctual buses, once each has reported again, if the day's first was still on the road.
- That a bus whose first arrival is dated far ahead gets no order given to evenly spaced buses, and doesn't change the next turn of punctual ones.
- That a punctual bus's lost reports don't change whether it's turned.
- That the steps after a restart keep the promises, the rests, the bookings, the layovers and the limit per trip.
- The C callers, and a route of 1,000 stops with 1,000 buses.

tests/logbook.tests also judges random days by what was said on the radio alone, with and without restarts, bookings and rounding. `test/hosts.sh` builds the library and runs the C programs. `test/header.sh` checks that a release's header has no unproved claim, and that each call that changes the keeper is proved to keep the records that the others rely on.
