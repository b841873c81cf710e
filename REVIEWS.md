# Reviews

Each review is as it was written. Bugs 1 to 4 of the first and bug 1 of the second have since been fixed, and the two questions about rounding are settled as the program has them.

## 2027-01-08, at e46ca48
I called the released C library from a driver that isn't committed. I tried the ticket's rounding cases, punctual days with one report late or garbled, restarts by README.md's steps, ties, 900,000 random steps with extreme settings and numbers, and 1,000 stops with about 1,000 buses and 100 spares (1.2 s a review). Nothing crashed, and no order broke the limits on holds, the step, the follower's room or the rule for the day's last bus. I found no bug in the rounding. The five below are elsewhere.

Unless a case says otherwise, it has stops 0 to 10, 100 s apart, 360 riders an hour at each, a headway of 300 and the usual rules. "Is placed" means that the bus starts at that stop and time, and reports its arrival there. A count is (aboard, room), and an arrival has none unless one is shown.

### Bugs, worst first

**1. A true report that comes late sends a spare into an ordinary gap.** Bus 1 starts at stop 4 at 700. Bus 2 is placed at stop 4 at 1000. Only now does bus 1's arrival at stop 4 at 700 come in, and then its arrival at stop 7 at 1000. Bus 3 is placed at stop 1 at 1000. Spare 9 is offered for stop 4, 150 s away. Call `review` at 1000.
- Right: no instruction. The buses are exactly 300 s apart, and a spare needs 600 (NOTES.md, rule 10). That's the answer if the late report comes on time, or never.
- Seen: spare 9 is sent, saving 93,955.
- A late start misleads too. Bus 2 starts at stop 0 at 1300, and then bus 1's start there at 1000 comes in. Bus 1 arrives at stop 3, and bus 2 at stop 0, both at 1300. As of 1300, bus 2's gap behind should be 300, a headway after the latest start. It's 0.

**2. Just after a restart, passengers are put off for a turn that gains nothing.** Take 61 stops, 100 s apart, with 40 riders an hour at each, no holds and a headway of 600. Stop 26 turns to stop 34 in 800 s, which is as long as driving there. Buses 1 to 24 leave stop 0 every 600 s from 0, except that bus 13 leaves at 7700. Each keeps to the running times, and reports (30, 70) at each stop. Restart by README.md's steps at 10200, before that second's arrivals.
- Right: no turn, since it gets bus 13 nowhere sooner. With no restart there's none, even if the buses are empty and `transfer_penalty` and `min_turn_gain` are 0. README.md says that the estimates begin afresh from the planned running times, and here those are exact.
- Seen: at 10300, bus 13 is turned at stop 26 and puts off 30 people, saving 45,585.
- With a turn from stop 28 to stop 32 in 300 s instead, a restart at 10100, 10200, 10300 or 10400 gets bus 13 turned, saving 13,356 to 34,034. With no restart it isn't turned.

**3. One bus's garbled time gets another bus's passengers held, even after it's withdrawn.** Bus 1 starts at stop 9 at 1000, and its arrival there is dated 1,000,000. It's withdrawn. Bus 3 is placed at stop 5 at 1200, and then bus 2 at stop 8 at 1200, with (10, 60).
- Right: no hold, as when the arrival is dated 1000. NOTES.md says that a bus with such a time is left out of the estimates, and README.md gives withdrawing it as the cure.
- Seen: bus 2 is held for 90 s, saving 1,890 and delaying 900, and its gap ahead is 0. It was evenly spaced, so the hold really adds waiting. On a punctual day with six buses, the same slip at stop 9 got the next bus held for 41 s at stop 6.

**4. A spare that sends no counts is held as if it were empty, for its whole trip.** Bus 1 is placed at stop 4 at 600, and arrives at stop 8 at 1000. Bus 2 is placed at stop 0 at 1000. Spare 9 is offered for stop 4, 0 s away, and `review` at 1000 sends it. Bus 1 arrives at stop 9 at 1200, and bus 9 at stop 8 at 1400.
- Right: a hold of 87 s, saving 2,505 and delaying 3,480. The header says that a bus is taken to carry `assumed_aboard` until it sends a count, and NOTES.md says the same of holds. That's the answer if bus 9 is put in by `start_trip` at the same stop and time.
- Seen: a hold of 90 s, saving 2,565 and delaying 0, though the spare has served four stops in a wide gap. Its passengers aren't weighed at all (rule 5).

**5. README.md's steps after a restart can lose the end of the day.** Bus 7 was the day's last and has been withdrawn, and its driver rests until 600. The restart is at 300. Step 4 starts it at stop 10 at 300 with `rest_ends_at`, and withdraws it. Step 5 does the same with `is_last`.
- Right: both steps work, and a turn then needs a second bus.
- Seen: step 5 is refused as `stale_report`, since both starts are dated with the time of the restart. The keeper doesn't know that the day is ending. Given the calls of the rounding ticket's case 6, it puts 30 people off with one bus still to come. Without step 4, it doesn't.

### Known gaps that could hurt, for the owner to decide
README.md or NOTES.md names each of these, and I saw each happen.
- **Savings on a busy line can be absurd, and not just high.** On case 2's line with one departure dropped, a spare at stop 5 is said to save 589,000 rider-seconds. With 120 riders an hour it's 6.7 million, and with 360 it's 2.9 billion, or 92 years. With `boarding_ms` at 0 those are 214,000, 642,000 and 1.9 million. `min_spare_saving` means little against such numbers.
- **A booking that's far in the future gets evenly spaced buses held.** Bus 1 is placed at stop 0 at 900, and arrives at stop 3 at 1200. Bus 2 is placed at stop 0 at 1200, with (10, 60), and gets no hold. If the only booking is another bus's for 50,000, it's held for 90 s, saving 3,921,210.
- **A late final arrival from an earlier trip ends the day's last trip,** if it's dated after the new start. The bus's true arrivals are then `unknown_bus`.
- **A follower that turns out to be full at the turning point can't decline** once it has reported from there, and nothing is ordered for the people who were put off.
- **An arrival that's dated in the future silences its bus,** whose true arrivals are stale until it's withdrawn and started again.
- **A late decline begins no rest,** if the bus has already reported from its next stop.
- **A step can cut holds, or let a bus go by** (NOTES.md's two open questions). With the usual limits, a step of 60 makes a 90 s hold 60 s, and a step of 120 allows none, with no warning from `new`. A step of 60 also made a hold of 35 s into 60, which is 25 s past a bus that joins further on.

## 2027-01-08, at d220dfb
This review looks where the one above didn't, again from drivers that aren't committed. I tried single lost reports around a turn, several spares at once, dropped departures, long days of learning, wrong stop numbers, and 400 days of hosts/c/simulation.c with each turn checked against where the buses really were. The cases use the same route and words as above. "The long line" has 61 stops, 100 s apart, with 40 riders an hour at each and a headway of 600.

I found nothing wrong on the C side: Unix times, huge or negative bus numbers, garbage in unused fields, four keepers on four threads with small stacks, a fork, another rounding mode, `spacing_TRY` with README.md's link line, and valgrind. Nor did buses that start the day from both ends get a false turn. A turn straight to the final stop is sometimes ordered, but in the simulation that does cut the waiting.

### Bugs, worst first

**1. At the end of the day, a bus that has gone by counts as the second bus still to come.** On the long line with no holds, stop 26 turns to stop 34 in 120 s. Buses 1 to 4 leave stop 0 at 0, 1610, 1700 and 1790, and bus 4 is the day's last. Each keeps to the running times and reports every stop, bus 2 with (70, 10) and the others with (30, 40). One report is lost: bus 2's from stop 26, at 4210.
- Right: no turn, as when that report gets through. NOTES.md asks for "a second bus still to come, so that nobody is left overnight". Bus 2 was ahead at every stop, and by the library's own estimate passed stop 26 90 s ago.
- Seen: at 4300, bus 3 is turned at stop 26, and puts off 30 people who have only the day's last bus to come. README.md's narrower words, "has yet to report from that stop", allow this.

**2. Two spares are sent for one missing bus, and run 10 s apart.** There are no holds. Bus 1 is placed at stop 2 at 1000, and keeps to the running times. Bus 2 is booked for 1400, so the gap is 600. Spare 8 is offered for stop 5, 600 s away, and spare 9 for stop 3, 0 s away. Call `review` every 10 s from 1000.
- Right: one spare. NOTES.md sends a spare only "once it would reach the middle of the gap or later", and the library is there to break up bunches.
- Seen: spare 8 is sent at 1000, to reach stop 5 at 1600. Spare 9 is sent at 1390, before the middle of its gap (290 ahead, 310 behind), and is due at stop 5 at 1590. Spare 8's gap ahead is then 10.
- If spare 9 is offered for stop 2 instead, it's sent at 1210, with 210 ahead and 390 behind, and runs 90 s in front of spare 8. On its own, it rightly waits until 1300.

**3. Running times stop learning 1 or 2 s short, and that adds up along the line.** On the long line, 51 buses run in turn, 10,000 s apart from 0, and none is held. Bus 69 is then placed at stop 3 at 600,000. Bus 70 starts at stop 0 at 600,000, is booked for 606,210, and arrives there at 600,000 with (10, 60).
- If the first bus took 120 s a stop and the other 50 took 100: bus 70 should be expected to leave on time, and be held for 90 s, as it is when all 51 took 100. It's expected at 606,240, which is 120 s after it will be ready, and gets no hold.
- If all 51 took 101 s a stop: its hold should be at most 30 s (rule 11). It's held for 90 s and expected on time, though at the speed of every bus that day it leaves 60 s late. README.md says that a running time moves a quarter of the way toward what each bus took.

**4. A bus that turns back is counted as having picked up the riders at its turning point.** Take the rounding ticket's case 6, with bus 1 placed at stop 4 at 1900 and not 2090. Ask for bus 4's gaps as of 2100, before and after bus 3 is turned.
- Right: 250 ahead both times. Bus 3 leaves stop 4 empty, so the people there have been waiting since bus 1.
- Seen: 250, and then 50. I saw this only in `gap`, and not in an order.

### More gaps that could hurt, for the owner to decide
README.md or NOTES.md gives the rule behind each of these, and I saw each happen.
- **People are put off for a follower that has already gone by.** In the simulation's "Turns" policy, that was 40 of 3,839 turns, with 3% of reports lost. For a small case, take no holds, and let stop 4 turn to stop 8 in 100 s. Bus 9 is placed at stop 0 at 400, and arrives at stop 10 at 1400. Bus 5 starts at stop 0 at 2000. Bus 2 is placed at stop 3 at 2000 with (60, 40), bus 3 there at 2010, and bus 1 at stop 4 at 2080. Bus 2's report from stop 4 at 2085 is lost. Bus 3 arrives there at 2095 with (30, 10), and is turned with bus 2 as its follower, though bus 2 was last heard in front. Bus 2's arrival at stop 5 at 2170 returns no `cancel_turn`, and its decline after that is `nothing_to_decline`.
- **Without bookings, a dropped departure gets a spare sent in behind the next bus.** Bus 1 leaves stop 0 at 1000, the 1300 is dropped, and buses leave on time at 1600 and 1900. A spare for stop 0 that's 180 s away is sent at 1490, saving 796,791. It gets there at 1670, in an ordinary gap, since an overdue departure is "expected after as long again" even when that's past the next one in the timetable.
- **A wrong stop number is accepted, however far the bus would have had to jump.** README.md only tells the daemon to check times, but an out-and-back line has a stop just across the road. On a punctual day on the long line, bus 12's arrival at stop 3 was given as stop 57. Its true arrivals were then stale, and the evenly spaced bus in front was held for 90 s at stop after stop. The day's last bus has its trip ended if its arrival at stop 0 is given as the final stop.
- **A hold doesn't weigh the people who board at that stop,** though they sit through it (rule 5). With 1,800 riders an hour at stop 0 and 60 elsewhere, bus 1 is placed at stop 0 at 900, and arrives at stop 2 at 1100. Bus 2 is placed at stop 0 at 1100 with (0, 120). It's held for 50 s, saving 375 and delaying 0. About 100 people have just boarded, and lose 5,000.
- **True bookings get a punctual bus held when it runs the next departure itself.** With a headway of 1500 and 60 riders an hour, bus 1 runs the trips at 0, 1500 and 3000, booking each next one, and bus 2 is booked for 4500. At stop 0 at 1500, with (10, 60), bus 1 is held for 90 s, saving 19,035, since its own booking doesn't count in its gaps. With no bookings it isn't held.
