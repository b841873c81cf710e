# Notes

## Open questions
- **What is a trip?** One run over the route's stops. A line that goes out and back is listed as one route, so the limit per trip covers both directions, and turning back early doesn't renew it.
- **Does a declined hold count toward the limit?** Yes, since the bus may have stood for part of it.
- **Which bus is the day's last?** The one that the daemon names. If it breaks down, the control room has to start a replacement, since the library doesn't order one.
- **How long are the limits, and how close is "close behind"?** The spec gives no numbers, so the caller sets them.

## Rules that must always hold
1. My bus is never held at one stop for longer than the limit per stop, even if the radio repeats a report.
2. The holds on my bus's trip never add up to more than the limit per trip.
3. I'm only put off a bus that turns back if another is close behind, and has just reported room for all of us. That room isn't promised to anyone else, and that bus isn't turned back too.
4. The day's last bus is never turned back.
5. I'm only delayed on board when that's expected to save other riders more than it costs us.
6. A driver who declines is left alone for a while, and the plan stops counting on what was declined.
7. A garbled or repeated report changes nothing, and never stops the control room's daemon.
