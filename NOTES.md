# Notes

## Rules that must always hold
1. My bus is never held at one stop for longer than the limit per stop, even if the radio repeats a report.
2. The holds on my bus's trip never add up to more than the limit per trip.
3. I'm only put off a bus that turns back if another is close behind, and has just reported room for all of us. That room isn't promised to anyone else, and that bus isn't turned back too.
4. The day's last bus is never turned back.
5. I'm only delayed on board when that's expected to save other riders more than it costs us, by the operator's weights.
6. A driver who declines is left alone for a while, and the plan stops counting on what was declined.
7. A repeated report, or one with an impossible number, changes nothing and never stops the daemon. A repeated arrival changes nothing even after my bus has begun another trip, and a repeated start changes nothing even after its trip has ended.
8. A bus that goes straight out again has its true reports accepted, even in the second that its previous trip ended.
9. Once my bus is promised to passengers who were put off, it isn't turned back on that trip, even after a restart, so long as the daemon passes the promise on.
10. No spare is sent into too small a gap, whichever call sends it.
11. No hold, and no run as a spare, is ordered that's expected to make my bus late for its booked trip, or to cut into the break before it.
12. Repeating a booking that was used up changes nothing.
13. A booking never gets a true start or arrival refused.
14. Every hold that my driver is given is a whole number of steps.
15. With a step of 1, rounding changes no answer.
16. Once the day's last bus is named, I'm only put off if a bus besides the follower is still expected at my stop.
17. A report never puts back a stop's last service, or the latest departure, unless it's more than `lost_after` older.
18. Until my bus sends a count, its holds allow for `assumed_aboard` passengers, however its trip began.

## Other rules
- A trip is one run over the listed stops. On a line that goes out and back, the limit per trip covers both directions, and turning back early doesn't renew it.
- A declined hold counts toward the limit, since the bus may have stood for part of it.
- The daemon names the day's last bus, and starts a replacement if it breaks down. The library doesn't order one.
- The caller sets the limits, and how close "close behind" is. The usual rules are in core/rules.stet.
- Nothing more is ordered if a follower fills up after the turn, so the passengers may have to take the bus after it. `room_margin` is there to make that rare.
- A bus with nobody behind it isn't held, and before it's rounded, no hold lasts beyond the time when the next bus would catch up.
- A hold is worked out to the second, and then rounded to the nearest multiple of `hold_step`, or up if it's halfway. Where rounding up would break rule 1, 2, 5 or 11, the bus gets the multiple below, or no hold. It may take a hold up to half a step past the time when the next bus would catch up. Rounding never makes a hold where there was none, and one that it leaves at 0 or under `min_hold` isn't given. The saving, the delay, the gaps, the expected departure and the trip's total all go by the rounded hold. Nothing else is rounded, not even `already_held`.
- A bus gets no new hold on its way to passengers who were put off for it. One that it already has stands, and counts toward their wait.
- A turn needs a count in the latest report of both buses. A hold makes do with an older count, or `assumed_aboard`. It also counts passengers who were put off for the bus, until there's a count from a later stop than theirs.
- A bus that should already have reached the turning point is neither a follower nor the second bus of rule 16, since it may have gone by unheard. One that's due there in that very second still counts, and a lost bus doesn't.
- A bus that reports from a stop that it was told to skip has declined its turn.
- A driver's rest runs from the latest time of any decline, in whatever order they come, and outlasts the trip.
- A turn can be called off until the bus reports again. That happens if either driver declines, or the follower is withdrawn. Once the follower has reported from that stop or beyond, only the turning bus's driver can call it off, and the follower stays promised.
- A bus that has been told to turn back can't be named as the day's last until it reports again or the turn is called off, and a spare that has been named can't decline its run.
- A spare is only sent between two other buses, once it would reach the middle of the gap or later. One that declines stays on standby. After a trip, it has to be offered again.
- A bus on a trip is lost, and left out of the estimates, if it's more than `lost_after` overdue, or its latest start or arrival is dated more than that far in the future.
- A stop whose report was lost is taken to have been served by the running times back from the bus's next report. That never replaces a later time, however much later.
- The next departure is the earliest that's expected of the other booked buses. If there's none, it's due a headway after the latest start at stop 0, or in a headway if that's dated more than `lost_after` in the future. Once the day's last bus is named there's no next departure, but bookings otherwise still work.
- A stop's last service is left out of every gap and saving while it's more than `lost_after` in the future. A saving then goes by a bus on the road whose latest report is from that stop, and otherwise takes the service as not known.
- README.md's guess at a last service that isn't known is used whether or not there was a restart, as for the stops behind a bus that started partway along. It never goes by the final stop's own service, a lost bus or a spare that's on its way.
- A departure that's overdue is expected after as long again, up to one headway. A booked one isn't expected once it's more than `lost_after` overdue, though the booking stays.
- A bus has one booking. An accepted start at stop 0 uses it up, and withdrawing the bus cancels it. One that was replaced or canceled can be made again. A spare that's sent to stop 0 keeps its booking.
- A booked bus is expected to leave at its booked time, or `min_layover` after it reaches the final stop if that's later. Off the road, that goes by the arrival there that was accepted most recently, even if an earlier one had a later time, or the bus has since been withdrawn.
- A hold is shortened to fit its bus's booking, and one that was already given stands. A spare that can't be back in time is passed over for the best of the others.
- A booking never forbids a turn, and a bus that's only booked is never a follower or a turn's second bus.
- Running times are learned from arrivals, between a third of the planned time and three times it. Nothing is learned from a run that began with a hold, even a declined one, or with a turn that still stood.
- A repeated arrival with an impossible count is a stale report while its bus is on a trip, and otherwise a bad count. A repeated start with an impossible number is always refused for that number.
- Sending a spare isn't a start, so a later start with the same bus, stop and time isn't a repeat.
- A start's promise may be for any stop on the route, and the day's last bus may have one. It's `unknown_stop` if its stop is off the route, and `bad_count` if its passengers are outside 0 to 1,000. A rest's end that's out of range is `bad_time`.
- So that nothing overflows, a route has up to 1,000 stops, a count up to 1,000 people, a stop up to 100,000 riders an hour, and a duration up to a day.
