# Notes

## Rules that must always hold
1. My bus is never held for longer than the limit per stop, or in all for longer than the limit per trip. Each hold is a whole number of steps.
2. I'm only put off a bus that turns back if another is close behind, and has just reported room for all of us. That room isn't promised to anyone else, and that bus isn't turned back on that trip, even after a restart, so long as the daemon passes the promise on.
3. The day's last bus is never turned back. Once it's named, I'm only put off another bus if one besides the follower is still expected at my stop.
4. I'm only delayed on board when that's expected to save other riders more than it costs us, by the operator's weights. Until my bus sends a count, it's taken to carry `assumed_aboard`, however its trip began.
5. A driver who declines is left alone for a while, and the plan stops counting on what was declined.
6. No spare is sent into too small a gap, whichever call sends it.
7. No hold, and no run as a spare, is ordered that's expected to make my bus late for its booked trip, or to cut into the break before it.
8. A repeated report, a repeat of a booking that was used up, or a report with an impossible number changes nothing and never stops the daemon, even once that trip has ended. A true report is still accepted, even in the second that its bus's previous trip ended.
9. A report never puts back a stop's last service, or the latest departure, unless it's more than `lost_after` older.

## Other rules

### Trips and reports
- A trip is one run over the listed stops. On a line that goes out and back, the limit per trip covers both directions, and turning back early doesn't renew it. A bus that's withdrawn and started again is on a new trip, with only what that start gives.
- The library doesn't order a replacement if the day's last bus breaks down. The daemon starts one.
- An arrival has to be further along than its trip's latest, and no earlier. The first may be from the start's own stop and time.
- A repeated start is `already_running` while its bus is on a trip, and otherwise `stale_report`. A repeated arrival is `stale_report` while its bus is on a trip, and otherwise `unknown_bus`. The keeper remembers each until it's freed, which takes about 40 MB for a million.
- A number that's out of range is refused before an unknown bus or a repeat is. The exception is a repeated arrival of a bus on a trip, which is stale even with an impossible count.
- A start's promise may be for any stop on the route, and the day's last bus may have one. It has no turn to call off. It's `unknown_stop` if its stop is off the route, and `bad_count` if its passengers are out of range. A rest's end that's out of range is `bad_time`.
- So that nothing overflows, a route has up to 1,000 stops, a count up to 1,000 people, a stop up to 100,000 riders an hour, and a duration up to a day.

### Holds
- A bus with nobody behind it isn't held, and before it's rounded, no hold lasts beyond the time when the next bus would catch up.
- A hold's delay is for the bus's latest count, however old. It also counts passengers who were put off for the bus, until there's a count from a later stop than theirs.
- A hold is worked out to the second, shortened to fit the limits and any booking, and then rounded to the nearest multiple of `hold_step`, or up if it's halfway. Where that would break rule 1, 4 or 7, the bus gets the multiple below, or no hold. One that's under `min_hold` before or after rounding, or comes to 0, isn't given. Every answer goes by the rounded hold.

### Turns
- A turn needs a count in the latest report of both buses, and the follower's has to show `room_margin` to spare. Its saving has to exceed the passengers' wait, a `transfer_penalty` for each, and `min_turn_gain`.
- The follower is the first bus to come that qualifies. A hold that it already has stands, and counts toward the passengers' wait.
- A bus that should already have reached the turning point is neither a follower nor the second bus of rule 3, though one that's due in that very second may be. A bus that's only booked is neither, and a lost bus isn't a second bus.
- A bus that reports from a stop that it was told to skip has declined its turn.
- A turn can be called off until the turning bus reports again, and until then that bus can't be named as the day's last. Once the follower has reported from that stop or beyond, only the turning bus's driver can call it off, and the follower stays promised.

### Spares
- A spare is only sent between two other buses, of which one may be the next departure, once it would reach the middle of the gap or later. Of those that could go, the one that saves most is sent.
- One that declines goes back on standby, and another may be sent as of that decline's time. After a trip, a spare has to be offered again. One that has been named as the day's last can't decline its run.
- Sending a spare isn't a start. So it keeps its booking even if it's sent to stop 0, and a later start with the same bus, stop and time isn't a repeat.

### Declines
- A decline that's dated before its instruction is `nothing_to_decline`. With a `rest_after_decline` of 0, a repeat can take back a newer instruction from the same second, so the daemon has to pass each only once.
- A rest runs from the latest time of any decline, in whatever order they come. It outlasts the trip, and a start never shortens it.

### Bookings
- A bus has one booking, which `book` replaces. A start at stop 0 uses it up however early or late that is, and a start elsewhere leaves it. One that was replaced or canceled can be made again, so the daemon has to pass bookings in order. A booking doesn't limit turns.
- A booked bus is expected to leave at its booked time, or `min_layover` after it reaches the final stop if that's later. On a trip, that goes by its latest report, any hold or turn that stands, and the running times. Off the road, it goes by the arrival there that was accepted most recently, even if an earlier one had a later time, or the bus has since been withdrawn.
- A departure that's overdue is expected after as long again, up to one headway. A booked bus isn't expected if it's lost, or more than `lost_after` overdue, though its booking stays.

### Estimates
- The next departure is the earliest that's expected of the other booked buses. If there's none, it's due a headway after the latest start at stop 0, or in a headway if that's dated more than `lost_after` in the future. There's none once the day's last bus is named.
- A bus on a trip is lost, and left out of the estimates, if it's more than `lost_after` overdue, or its latest start or arrival is dated more than that far in the future. A stop's last service is left out too while it's dated that far ahead.
- When a bus reports from both ends of a run, the running time moves a quarter of the way toward what it took, counted between a third of the planned time and three times it. Nothing is learned from a run that began with a hold, even a declined one, or with a turn that still stood.
- A stop whose report was lost is taken to have been served by the running times back from the bus's next report. That never replaces a later time, however much later.
- For the saving of a turn or a spare, a stop whose last service isn't known goes by a bus whose latest report is from there, or else was served one running time before the next stop was. A bus that has been started and has yet to report counts as serving its stop when it's expected there. The guess never goes by the final stop's own service, a lost bus or a spare that's on its way, and there's none ahead of the foremost bus. Stop 0's service stands in for the latest start until one is heard. Gaps and holds use none of these guesses.
