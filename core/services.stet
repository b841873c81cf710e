// Works out when each stop was last served, with a guess where no report says, as after a restart.

import ./route { Route }
import ./rules { Rules }
import ./trip { Trip }
import ./units { Time }

// Returns the last service of each stop but the final one. One that isn't known is taken to be a
// running time before the next stop's, so there's none only where no bus is known to have gone by.
pub fn last_services(route: Route, trips: Map<Int, Trip>, now: Time, rules: Rules) -> List<Time?> {
  proved require every _, trip in trips { trip.next_stop < route.stops.size }
  claim result.size == route.final_stop()

  // A bus that has been started and has yet to report counts as serving its stop when it's expected
  // there. A spare doesn't, since it comes from off the route.
  var started: List<Time?> = List.filled(route.stops.size, none)
  for _, trip in trips {
    if trip.run is not none or trip.entry is not none or trip.is_lost(now, rules) { continue }
    started[trip.next_stop] = max(started[trip.next_stop] else 0, max(trip.seen_at, now))
  }

  // The final stop's own service is no guide, since a restart passes on old layovers in any order.
  var services: List<Time?> = List.filled(route.final_stop(), none), at_next_stop: Time? = none
  for at in reverse 0..route.final_stop() {
    stop = route.stops[at]
    guess: Time? = (started[at + 1] else at_next_stop).map(time => max(time - stop.run, 0))
    services[at] = stop.served_at else guess
    at_next_stop = services[at]
  }

  services
}
