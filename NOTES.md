# Notes

## Rules that must always hold
1. My bus is never held for longer than the limit per stop, or in all for longer than the limit per trip. Each hold is a whole number of steps.
2. I'm only put off a bus that turns back if another is close behind, and has just reported room for all of us. That room isn't promised to anyone else, and that bus isn't turned back on that trip, even after a restart, so long as the daemon passes the promise on.
3. The day's last bus is never turned back. Once it's named, I'm only put off another bus if one besides the follower is still expected at my stop.
4. I'm only delayed on board when that's expected to save other riders more than it costs us, by the operator's weights. Until my bus sends a count, it's taken to carry `assumed_aboard`, however its trip began.
5. A driver who declines is left alone for a while, and the plan stops counting on what was declined.
6. No spare is sent into too small a gap, whichever call sends it.
7. No hold, and no run as a spare, is ordered that's expected to make my bus late for its booked trip, or to cut into the break before it.
8. A repeated report, a repeat of a booking that was used up, or a report with an impossible number changes nothing and never stops the daemon, even once that trip has ended. A true report is still accepted, even in the second that its bus's previous trip ended.
9. A report never puts back a stop's last service, or the latest departure, unless it's more than `lost_after` older.

## Other rules

### Trips and reports
- A trip is one run over the listed stops. On a line that goes out and back, the limit per trip covers both directions, and turning back early doesn't renew it.
- The library doesn't order a replacement if the day's last bus breaks down. The daemon starts one.
- A start's promise may be for any stop on the route, and the day's last bus may have one.
- A call with several things wrong is refused for a number that's out of range before it's refused for its bus or as a repeat. The exception is a repeated arrival, which is a stale report while its bus is on a trip, even with an impossible count.
- A promise is `unknown_stop` if its stop is off the route, and `bad_count` if its passengers are out of range. A rest's end that's out of range is `bad_time`.
- So that nothing overflows, a route has up to 1,000 stops, a count up to 1,000 people, a stop up to 100,000 riders an hour, and a duration up to a day.

### Holds
- A bus that's on its way to passengers who were put off for it keeps any hold that it already has, which counts toward their wait.

### Turns
- A turn needs a count in the latest report of both buses, where a hold makes do with an older one.
- A turn can be called off until the turning bus reports again. Once the follower has reported from that stop or beyond, only the turning bus's driver can call it off, and the follower stays promised.
- A bus that has been told to turn back can't be named as the day's last until it reports again or the turn is called off.
- A bus that's only booked is never a follower or a turn's second bus.

### Spares
- A spare is sent once it would reach the middle of its gap or later. After a trip, it has to be offered again.
- Sending a spare isn't a start. So it keeps its booking even if it's sent to stop 0, and a later start with the same bus, stop and time isn't a repeat.
- A spare that has been named as the day's last can't decline its run.

### Estimates
- A stop whose report was lost is taken to have been served by the running times back from the bus's next report. That never replaces a later time, however much later.
- If no other booked bus is expected, the next departure is due a headway after the latest start at stop 0, or in a headway if that's dated more than `lost_after` in the future. When it's overdue, it's expected after as long again, up to one headway.
- A booking stays even once it's too overdue to be expected, and a layover stays even if its bus is withdrawn.
- While a stop's last service is more than `lost_after` in the future, a saving goes by a bus on the road whose latest report is from that stop, and otherwise takes the service as not known.
- README.md's guess at a last service that isn't known is used whether or not there was a restart, as for the stops behind a bus that started partway along. It never goes by the final stop's own service, a lost bus or a spare that's on its way.
