# Reviews

## 2027-01-08, at e46ca48
I called the released C library from a driver that isn't committed. I tried the ticket's rounding cases, punctual days with one report late or garbled, restarts by README.md's steps, ties, 900,000 random steps with extreme settings and numbers, and 1,000 stops with about 1,000 buses and 100 spares (1.2 s a review). Nothing crashed, and no order broke the limits on holds, the step, the follower's room or the rule for the day's last bus. I found no bug in the rounding. The five below are elsewhere.

Unless a case says otherwise, it has stops 0 to 10, 100 s apart, 360 riders an hour at each, a headway of 300 and the usual rules. "Is placed" means that the bus starts at that stop and time, and reports its arrival there. A count is (aboard, room), and an arrival has none unless one is shown.

### Bugs, worst first

**1. A true report that comes late sends a spare into an ordinary gap.** Bus 1 starts at stop 4 at 700. Bus 2 is placed at stop 4 at 1000. Only now does bus 1's arrival at stop 4 at 700 come in, and then its arrival at stop 7 at 1000. Bus 3 is placed at stop 1 at 1000. Spare 9 is offered for stop 4, 150 s away. Call `review` at 1000.
- Right: no instruction. The buses are exactly 300 s apart, and a spare needs 600 (NOTES.md, rule 10). That's the answer if the late report comes on time, or never.
- Seen: spare 9 is sent, saving 93,955.
- A late start misleads too. Bus 2 starts at stop 0 at 1300, and then bus 1's start there at 1000 comes in. Bus 1 arrives at stop 3, and bus 2 at stop 0, both at 1300. As of 1300, bus 2's gap behind should be 300, a headway after the latest start. It's 0.

**2. Just after a restart, passengers are put off for a turn that gains nothing.** Take 61 stops, 100 s apart, with 40 riders an hour at each, no holds and a headway of 600. Stop 26 turns to stop 34 in 800 s, which is as long as driving there. Buses 1 to 24 leave stop 0 every 600 s from 0, except that bus 13 leaves at 7700. Each keeps to the running times, and reports (30, 70) at each stop. Restart by README.md's steps at 10200, before that second's arrivals.
- Right: no turn, since it gets bus 13 nowhere sooner. With no restart there's none, even if the buses are empty and `transfer_penalty` and `min_turn_gain` are 0. README.md says that the estimates begin afresh from the planned running times, and here those are exact.
- Seen: at 10300, bus 13 is turned at stop 26 and puts off 30 people, saving 45,585.
- With a turn from stop 28 to stop 32 in 300 s instead, a restart at 10100, 10200, 10300 or 10400 gets bus 13 turned, saving 13,356 to 34,034. With no restart it isn't turned.

**3. One bus's garbled time gets another bus's passengers held, even after it's withdrawn.** Bus 1 starts at stop 9 at 1000, and its arrival there is dated 1,000,000. It's withdrawn. Bus 3 is placed at stop 5 at 1200, and then bus 2 at stop 8 at 1200, with (10, 60).
- Right: no hold, as when the arrival is dated 1000. NOTES.md says that a bus with such a time is left out of the estimates, and README.md gives withdrawing it as the cure.
- Seen: bus 2 is held for 90 s, saving 1,890 and delaying 900, and its gap ahead is 0. It was evenly spaced, so the hold really adds waiting. On a punctual day with six buses, the same slip at stop 9 got the next bus held for 41 s at stop 6.

**4. A spare that sends no counts is held as if it were empty, for its whole trip.** Bus 1 is placed at stop 4 at 600, and arrives at stop 8 at 1000. Bus 2 is placed at stop 0 at 1000. Spare 9 is offered for stop 4, 0 s away, and `review` at 1000 sends it. Bus 1 arrives at stop 9 at 1200, and bus 9 at stop 8 at 1400.
- Right: a hold of 87 s, saving 2,505 and delaying 3,480. The header says that a bus is taken to carry `assumed_aboard` until it sends a count, and NOTES.md says the same of holds. That's the answer if bus 9 is put in by `start_trip` at the same stop and time.
- Seen: a hold of 90 s, saving 2,565 and delaying 0, though the spare has served four stops in a wide gap. Its passengers aren't weighed at all (rule 5).

**5. README.md's steps after a restart can lose the end of the day.** Bus 7 was the day's last and has been withdrawn, and its driver rests until 600. The restart is at 300. Step 4 starts it at stop 10 at 300 with `rest_ends_at`, and withdraws it. Step 5 does the same with `is_last`.
- Right: both steps work, and a turn then needs a second bus.
- Seen: step 5 is refused as `stale_report`, since both starts are dated with the time of the restart. The keeper doesn't know that the day is ending. Given the calls of the rounding ticket's case 6, it puts 30 people off with one bus still to come. Without step 4, it doesn't.

### Known gaps that could hurt, for the owner to decide
README.md or NOTES.md names each of these, and I saw each happen.
- **Savings on a busy line can be absurd, and not just high.** On case 2's line with one departure dropped, a spare at stop 5 is said to save 589,000 rider-seconds. With 120 riders an hour it's 6.7 million, and with 360 it's 2.9 billion, or 92 years. With `boarding_ms` at 0 those are 214,000, 642,000 and 1.9 million. `min_spare_saving` means little against such numbers.
- **A booking that's far in the future gets evenly spaced buses held.** Bus 1 is placed at stop 0 at 900, and arrives at stop 3 at 1200. Bus 2 is placed at stop 0 at 1200, with (10, 60), and gets no hold. If the only booking is another bus's for 50,000, it's held for 90 s, saving 3,921,210.
- **A late final arrival from an earlier trip ends the day's last trip,** if it's dated after the new start. The bus's true arrivals are then `unknown_bus`.
- **A follower that turns out to be full at the turning point can't decline** once it has reported from there, and nothing is ordered for the people who were put off.
- **An arrival that's dated in the future silences its bus,** whose true arrivals are stale until it's withdrawn and started again.
- **A late decline begins no rest,** if the bus has already reported from its next stop.
- **A step can cut holds, or let a bus go by** (NOTES.md's two open questions). With the usual limits, a step of 60 makes a 90 s hold 60 s, and a step of 120 allows none, with no warning from `new`. A step of 60 also made a hold of 35 s into 60, which is 25 s past a bus that joins further on.
